fn check_numeric(rows: [List<F64>], outcomes: [F64], required: [Int] = []) {
  check_input(rows, outcomes, Options { required })
}

test "a bad table is refused, and the failure says where" {
  bad = each(F64.nan(), F64.infinity(), -F64.infinity())
  expect check_numeric([], []) fails :no_rows
  expect check_numeric([[1.0], [1.0, 2.0]], [1.0, 2.0]) fails :ragged_row(1)
  expect check_numeric([[1.0]], []) fails :outcome_count(Mismatch { expected: 1, found: 0 })
  expect check_numeric([[1.0, bad]], [1.0]) fails :value_not_finite(Cell { row: 0, column: 1 })
  expect check_numeric([[1.0], [2.0]], [1.0, bad]) fails :outcome_not_finite(1)
  expect check_numeric([[1.0]], [1.0], [1]) fails :no_such_column(1)
  expect check_numeric([[1.0]], [1.0], [-1]) fails :no_such_column(-1)
}

fn check_yes_or_no(outcomes: [F64]) {
  check_input(outcomes.map(_ => List<F64>()), outcomes, Options { yes_or_no: true })
}

test "yes-or-no outcomes are exactly 1 or 0, with some of each" {
  expect check_yes_or_no([-0.0, 1.0]) succeeds
  bad = each(0.5, 2.0, -1.0, 5e-324, 1.0.nextafter(0.0), F64.nan(), F64.infinity())
  expect check_yes_or_no([0.0, bad, each(2.0, F64.nan()), 1.0]) fails :not_yes_or_no(1)
  expect check_yes_or_no([1.0, 1.0]) fails :lacks_no
  expect check_yes_or_no([0.0]) fails :lacks_yes
}
