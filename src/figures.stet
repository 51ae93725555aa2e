// Writes numbers for people.
import printf
import ./mesh { Vec }

// The number of decimal places that shows this many digits of a number as large as `size`.
pub fn places_for(size: F64, digits: Int) -> Int {
  digits - 1 - size.abs().log10().floor().to_int_clamped(-400, 400)
}

// Rounds to a number of places, or to a whole number if that's negative, and drops trailing zeros.
pub fn rounded(number: F64, places: Int) -> Text {
  if places > 20 or number.abs() >= 1e15 { return printf.format_double(number + 0.0, 'g', 6) }
  fixed = number.to_fixed(max(places, 0))
  shown: Str = if places > 0 { trimmed(fixed) } else { fixed }
  if shown == "-0" { "0" } else { shown }
}

// The number that `rounded` shows.
pub fn shortened(number: F64, places: Int) -> F64 {
  if not number.is_finite() { return number }
  rounded(number, places).to_float() else panic("a rounded number reads back")
}

// True if only zeros, and a point with nothing after it, are left off the exact number.
pub spec fn is_short_for(shown: [u8], exact: [u8]) -> Bool {
  shown.is_prefix_of(exact)
    and (shown.has('.') or exact.get(shown.size) == '.')
    and every byte in exact[shown.size..] { byte == '0' or byte == '.' }
}

// Takes a number that has a point.
pub fn trimmed(exact: Str) -> Str {
  claim if exact.has('.') { is_short_for(result.bytes, exact.bytes) }

  exact.trim_end_chars("0").trim_suffix(".")
}

pub fn figure(number: F64, digits: Int = 6) -> Text { rounded(number, places_for(number, digits)) }

pub fn triple(vector: Vec, places: Int) -> Text {
  "({rounded(vector.x, places)}, {rounded(vector.y, places)}, {rounded(vector.z, places)})"
}

// The three numbers share their last place, so that rounding noise in a small one isn't shown.
pub fn vector_figure(vector: Vec, digits: Int = 6) -> Text {
  triple(vector, places_for(vector.max_abs_component(), digits))
}

test "figures have six digits, and no noise" {
  expect [0.0, -0.0, 100.0, 1234.56789, 0.000123456789, 123456789.1, 1e20, 1.5e-30].map(
    n => figure(n)
  ) == ["0", "0", "100", "1234.57", "0.000123457", "123456789", "1e+20", "1.5e-30"]
  expect vector_figure(Vec { x: 10.0, y: -1e-15, z: 0.123456 }) == "(10, 0, 0.1235)"
}
