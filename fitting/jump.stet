// A jump is a shortcut for when coordinate descent crawls, as it does on highly correlated columns.
// While no coefficient changes its sign the objective is quadratic, so one linear solve finds its
// minimum.

import math
import ./curvature { Curvature }
import ./penalty { Penalty }
import ./regression { Regression }
import ./vectors { nonzero_positions, subtract_multiple }

// Moves the coefficients that aren't zero to their joint minimum. One that reaches zero on the way
// stays there, and the rest go on without it.
pub fn to_minimum(
  regression: Regression,
  penalty: Penalty,
  edit coefficients: [F64],
  edit residuals: [F64],
) {
  require coefficients.size == regression.width() and residuals.size == regression.height()

  claim every column in 0..coefficients.size {
    if (old coefficients)[column] == 0.0 { coefficients[column] == 0.0 }
  }

  var active = nonzero_positions(coefficients)

  // If rounding defeats the solve, the jump ends there, and the descent carries on by itself.
  var curvature = Curvature.of(regression, penalty, active) else return
  loop {
    invariant every column in active { (old coefficients)[column] != 0.0 }
    decreases active.size

    rates = downhill(regression, penalty, active, coefficients, residuals)
    direction = curvature.solve(regression, active, rates) else return

    crossing = first_crossing(regression, active, coefficients, direction)
    distance = crossing?.distance else 1.0
    for at, column in active {
      coefficients[column] += distance * direction[at]
      subtract_multiple(edit residuals, distance * direction[at], regression.columns[column].values)
    }

    stopped = crossing?.position else return
    coefficients[active[stopped]] = 0.0
    curvature = curvature.without(regression, active, stopped) else return
    _ = active.remove(stopped)
  }
}

// About how many sweeps take as long as one jump. A sweep visits every candidate, and a jump only
// the active ones, with an unknown for each of those or for each row, whichever are fewer.
pub fn cost_in_sweeps(regression: Regression, active_count: Size, candidate_count: Size) -> i128 {
  require active_count <= candidate_count

  // However wide the table is, a slow descent soon gets its jump.
  claim result <= 2 + regression.height()

  unknowns = i128(min(active_count, regression.height()))
  2 + unknowns * active_count / (3 * candidate_count + 1)
}

// How fast the objective falls as each active coefficient grows.
fn downhill(
  regression: Regression,
  penalty: Penalty,
  active: [Int],
  coefficients: [F64],
  residuals: [F64],
) -> List<F64> {
  require coefficients.size == regression.width() and residuals.size == regression.height()
  proved require regression.has_columns(active)

  claim result.size == active.size

  var rates = List<F64>()
  for column in active {
    pull = math.dot(regression.columns[column].values, residuals)
    rates.push(pull - penalty.on(regression, column).slope(coefficients[column]))
  }

  rates
}

// The active column at `position` reaches zero after this share of a full step.
data Crossing { position: Int, distance: F64 }

fn first_crossing(
  regression: Regression,
  active: [Int],
  coefficients: [F64],
  direction: [F64],
) -> Crossing? {
  require coefficients.size == regression.width() and direction.size == active.size
  proved require regression.has_columns(active)

  claim if result is some(crossing) { 0 <= crossing.position < active.size }

  var first: Crossing? = none
  for position, column in active {
    // With no penalty, its sign doesn't matter.
    if regression.columns[column].is_required { continue }

    distance = -coefficients[column] / direction[position]
    if 0.0 <= distance <= (first?.distance else 1.0) { first = Crossing { position, distance } }
  }

  first
}
