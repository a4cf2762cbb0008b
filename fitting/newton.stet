// A shortcut for when coordinate descent crawls, as it does on highly correlated columns. While no
// coefficient changes its sign the objective is quadratic, so one linear solve finds its minimum.

import math
import ./cholesky { Cholesky }
import ./design { Design }
import ./penalty { Penalty }
import ./vectors { nonzero_positions, subtract_multiple }

// This keeps the system solvable when columns depend on each other. It shortens a step slightly,
// but doesn't move the minimum.
const damping = 1e-12

// Moves the coefficients that aren't zero to their joint minimum. One that reaches zero on the way
// stays there, and the rest go on without it.
pub fn jump(design: Design, penalty: Penalty, edit coefficients: [F64], edit residuals: [F64]) {
  require coefficients.size == design.columns.size and residuals.size == design.height()

  claim every column in 0..coefficients.size {
    if (old coefficients)[column] == 0.0 { coefficients[column] == 0.0 }
  }

  var active = nonzero_positions(coefficients)

  // Without a factor there's no shortcut, and the descent carries on by itself.
  var factor = curvature(design, penalty, active) else return
  loop {
    invariant every column in active { (old coefficients)[column] != 0.0 }
    decreases active.size

    var direction = downhill(design, penalty, active, coefficients, residuals)
    factor.solve(edit direction)

    crossing = first_crossing(design, active, coefficients, direction)
    distance = crossing?.distance else 1.0
    for at, column in active {
      coefficients[column] += distance * direction[at]
      subtract_multiple(edit residuals, distance * direction[at], design.columns[column].values)
    }

    stopped = crossing?.position else return
    coefficients[active.remove(stopped)] = 0.0
    factor.remove(stopped)
  }
}

// About how many sweeps take as long as one jump.
pub fn cost_in_sweeps(design: Design, candidate_count: Size) -> i128 {
  claim result > 0

  count = i128(candidate_count)
  2 + count / 4 + count * count / (12 * design.height())
}

// How fast the objective falls as each active coefficient grows.
fn downhill(
  design: Design,
  penalty: Penalty,
  active: [Int],
  coefficients: [F64],
  residuals: [F64],
) -> List<F64> {
  require coefficients.size == design.columns.size and residuals.size == design.height()
  proved require design.has_columns(active)

  claim result.size == active.size

  var rates = List<F64>()
  for column in active {
    pull = math.dot(design.columns[column].values, residuals)
    rates.push(pull - penalty.on(design, column).slope(coefficients[column]))
  }

  rates
}

fn curvature(design: Design, penalty: Penalty, active: [Int]) -> Cholesky? {
  require every column in active { 0 <= column < design.columns.size }

  Cholesky.of(active.size, (i, j) => {
    if i == j { return 1.0 + penalty.on(design, active[i]).ridge + damping }
    math.dot(design.columns[active[i]].values, design.columns[active[j]].values)
  })
}

// The active column at `position` reaches zero after this share of a full step.
data Crossing { position: Int, distance: F64 }

fn first_crossing(
  design: Design,
  active: [Int],
  coefficients: [F64],
  direction: [F64],
) -> Crossing? {
  require coefficients.size == design.columns.size and direction.size == active.size
  proved require design.has_columns(active)

  claim if result is some(crossing) { 0 <= crossing.position < active.size }

  var first: Crossing? = none
  for position, column in active {
    if design.is_required[column] { continue }  // With no penalty, its sign doesn't matter.

    distance = -coefficients[column] / direction[position]
    if 0.0 <= distance <= (first?.distance else 1.0) { first = Crossing { position, distance } }
  }

  first
}
