fn dot(a: [F64], b: [F64]) -> F64 { List.filled_by(a.size, i => a[i] * b[i]).sum() }

fn is_allowed(xs: [F64], bands: [Band], slack: F64) -> Bool {
  xs.all(x => -slack <= x <= 1.0 + slack)
    and bands.all(band => dot(band.weights, xs).abs() <= band.width + slack)
}

test "a seesaw is balanced with as much weight as possible" {
  expect maximize([1.0, 1.0], [Band { weights: [-1.0, 4.0], width: 0.0 }]) == [1.0, 0.25]
  expect maximize([1.0, 1.0], [Band { weights: [-1.0, 4.0], width: 1.0 }]) == [1.0, 0.5]
  expect maximize([1.0, 1.0], [Band { weights: [1.0, 4.0], width: 0.0 }]) == [0.0, 0.0]
  expect maximize([1.0, -1.0], [Band { weights: [0.0, 0.0], width: 0.0 }]) == [1.0, 0.0]
}

// Small whole numbers make ties and repeated rows common.
type Small = Int where -2 <= it <= 2

test "no point of a grid does better" (small_gains: [Small; 4], rows: [([Small; 4], Small); 3]) {
  gains = small_gains.map(gain => F64(gain))
  bands = rows.map(((weights, width)) => {
    Band { weights: weights.map(weight => F64(weight)), width: F64(width.abs()) / 4.0 }
  })

  best = maximize(gains, bands)
  expect is_allowed(best, bands, 1e-9)
  for code in 0..625 {
    xs = [code % 5, code / 5 % 5, code / 25 % 5, code / 125].map(digit => F64(digit) / 4.0)
    if is_allowed(xs, bands, 0.0) { expect dot(gains, xs) <= dot(gains, best) + 1e-9 }
  }
}
