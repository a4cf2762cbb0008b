import random
import ./design { Design }
import ./options { Options }
import ./weighted { Weighted }

// Multiplies the solution by the matrix, and expects to get the right-hand side back.
fn expect_solves(curvature: Curvature, regression: Regression, penalty: Penalty, active: [Int]) {
  rates = active.map(column => F64(column) - 2.5)
  steps = curvature.solve(regression, active, rates) else panic("the ridge makes it solvable")
  for i, column in active {
    var total = penalty.on(regression, column).ridge * steps[i]
    for j, other in active {
      total += math.dot(regression.columns[column].values, regression.columns[other].values)
        * steps[j]
    }

    expect total.is_near(rates[i], 1e-6)
  }
}

test "either form solves the system, whichever penalized columns are removed" {
  var rng = random.new(1)
  (width, by_rows) = each((6, false), (12, true))
  rows = List.filled_by(6, _ => List.filled_by(width, _ => rng.normal()))
  required: List<Int> = if each(false, true) { [1, 4] } else { [] }
  var regression = Design.new(rows, List.filled(6, 0.0), Options { required }).regression
  var penalty = Penalty { lasso: 0.1, ridge: each(2.0, 1e-3) }
  var active = List.filled_by(width, column => column)
  if each(false, true) {
    weights = List.filled_by(6, row => 1e-15 * F64(row + 1))
    (pulls, start) = (List.filled(6, 0.0), List.filled(width, 0.0))
    regression = Weighted.of(regression, active, weights, pulls, start).regression
    penalty.ridge *= 1e-15
  }

  var curvature =
    Curvature.of(regression, penalty, active) else panic("the ridge makes it solvable")
  expect curvature.by_rows == by_rows
  expect_solves(curvature, regression, penalty, active)
  for position in [5, 2, 0] {
    curvature = curvature.without(regression, active, position) else panic("it stays solvable")
    _ = active.remove(position)
    expect_solves(curvature, regression, penalty, active)
  }
}
