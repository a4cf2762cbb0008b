test "numbers of any size are centered and scaled" {
  unit = each(1.0, 1e300, 1e-300)
  scaled = standardize([unit, 5.0 * unit, unit, 5.0 * unit])
  expect (scaled.mean / unit).is_near(3.0, 1e-14) and (scaled.spread / unit).is_near(2.0, 1e-14)
  for at, expected in [-0.5, 0.5, -0.5, 0.5] { expect scaled.values[at].is_near(expected, 1e-15) }
}

test "numbers far from zero are centered accurately" {
  scaled = standardize([1e14, 1e14 + 1.0, 1e14 + 1.0])
  expect math.sum(scaled.values).is_near(0.0, 1e-15)
  expect math.dot(scaled.values, scaled.values).is_near(1.0, 1e-15)
}

test "numbers that differ only by rounding are constant" {
  expect standardize([0.3, 0.1 + 0.2, 0.3]).values == [0.0, 0.0, 0.0]
  expect standardize([0.1, 0.1, 0.1]).mean == 0.1
  expect standardize([0.0]) == Standardized { values: [0.0], mean: 0.0, spread: 1.0 }
}

test "numbers that differ by a little more than rounding aren't constant" {
  expect standardize([1.0, 1.0 + 16.0 * F64.epsilon()]).spread == 8.0 * F64.epsilon()
}

test "a spread that underflows is a failure, and not a zero to divide by" {
  expect standardize([0.0, 0.0, 5e-324, 0.0]) fails :out_of_range
}

test "a design holds the table by columns" {
  design = Design.new([[1.0, 10.0], [3.0, 30.0]], [0.0, 8.0], [1, 1])
  expect design.columns.map(column => column.mean) == [2.0, 20.0]
  expect design.is_required == [false, true]
  expect design.outcomes.spread == 4.0
}

test "a bad table is refused, and the failure says where" {
  bad = each(F64.nan(), F64.infinity(), -F64.infinity())
  expect Design.new([], [], []) fails :no_rows
  expect Design.new([[1.0], [1.0, 2.0]], [1.0, 2.0], []) fails :ragged_row(1)
  expect Design.new([[1.0]], [], []) fails :outcome_count(Mismatch { expected: 1, found: 0 })
  expect Design.new([[1.0, bad]], [1.0], []) fails :value_not_finite(Cell { row: 0, column: 1 })
  expect Design.new([[1.0], [2.0]], [1.0, bad], []) fails :outcome_not_finite(1)
  expect Design.new([[1.0]], [1.0], [1]) fails :no_such_column(1)
  expect Design.new([[1.0]], [1.0], [-1]) fails :no_such_column(-1)
}

fn yes_or_no(outcomes: [F64]) -> Design {
  Design.new(outcomes.map(_ => List<F64>()), outcomes, [], is_yes_or_no: true)
}

test "yes-or-no outcomes are exactly 1 or 0, with some of each" {
  expect yes_or_no([-0.0, 1.0]) succeeds
  bad = each(0.5, 2.0, -1.0, 5e-324, 1.0.nextafter(0.0), F64.nan(), F64.infinity())
  expect yes_or_no([0.0, bad, each(2.0, F64.nan()), 1.0]) fails :not_yes_or_no(1)
  expect yes_or_no([1.0, 1.0]) fails :lacks_no
  expect yes_or_no([0.0]) fails :lacks_yes
}
