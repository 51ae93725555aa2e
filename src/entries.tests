test percent {
  0                 => "0%"
  1                 => "0.0000000001%"
  100_000_000_000   => "10%"
  254_700_000_000   => "25.47%"
  1_000_000_000_000 => "100%"
}

test "every throttle is printed exactly" (throttle: Throttle) {
  printed = percent(throttle).trim_suffix("%").to_float() else panic("it's a number")
  expect (printed * 1e10).round() == F64(throttle)
}
