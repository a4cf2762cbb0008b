test "numbers of any size are centered and scaled" {
  unit = each(1.0, 1e300, 1e-300)
  scaled = standardize([unit, 5.0 * unit, unit, 5.0 * unit])
  expect (scaled.scale.mean / unit).is_near(3.0, 1e-14)
    and (scaled.scale.spread / unit).is_near(2.0, 1e-14)
  for at, expected in [-0.5, 0.5, -0.5, 0.5] { expect scaled.values[at].is_near(expected, 1e-15) }
}

test "numbers far from zero are centered accurately" {
  scaled = standardize([1e14, 1e14 + 1.0, 1e14 + 1.0])
  expect math.sum(scaled.values).is_near(0.0, 1e-15)
  expect math.dot(scaled.values, scaled.values).is_near(1.0, 1e-15)
}

test "numbers that differ only by rounding are constant" {
  expect standardize([0.3, 0.1 + 0.2, 0.3]).values == [0.0, 0.0, 0.0]
  expect standardize([0.1, 0.1, 0.1]).scale.mean == 0.1
  expect standardize([0.0])
    == Standardized { values: [0.0], scale: Scale { mean: 0.0, spread: 1.0 } }
}

test "numbers that differ by a little more than rounding aren't constant" {
  expect standardize([1.0, 1.0 + 16.0 * F64.epsilon()]).scale.spread == 8.0 * F64.epsilon()
}

test "a spread that underflows is a failure, and not a zero to divide by" {
  expect standardize([0.0, 0.0, 5e-324, 0.0]) fails :out_of_range
}
