// Coordinate descent for one penalty, on a chosen set of columns, in standardized units.

import math
import ./jump
import ./penalty { Penalty }
import ./problem { Problem }
import ./regression { Regression }
import ./vectors { subtract_multiple }

// The search for one fit. It may take several descents, which share a budget of sweeps.
pub data Search { penalty: Penalty, tolerance: F64, sweeps_left: Int, has_jumped: Bool = false }

// Changes the coefficients of the `candidates` until all of them are balanced.
pub fn Search.descend(
  edit self,
  regression: Regression,
  candidates: [Int],
  edit coefficients: [F64],
) {
  require coefficients.size == regression.width()
  proved require regression.has_columns(candidates)

  claim succeeds or fails :not_converged
  claim moves_only(candidates, old coefficients, coefficients)

  var residuals = regression.linear_residuals(coefficients), sweeps_since_jump = 0
  while @sweeps_left > 0 {
    @sweeps_left -= 1
    if not @sweep(regression, candidates, edit coefficients, edit residuals) { return }

    // Waiting until the sweeps have cost as much as a jump keeps either from wasting much time.
    sweeps_since_jump += 1
    active_count = candidates.count(column => coefficients[column] != 0.0)
    if sweeps_since_jump >= jump.cost_in_sweeps(regression, active_count, candidates.size) {
      jump.to_minimum(regression, @penalty, edit coefficients, edit residuals)
      sweeps_since_jump = 0
      @has_jumped = true
    }
  }

  fail Problem.not_converged
}

// Visits each candidate once, and returns whether any was out of balance.
fn Search.sweep(
  self,
  regression: Regression,
  candidates: [Int],
  edit coefficients: [F64],
  edit residuals: [F64],
) -> Bool {
  require coefficients.size == regression.width() and residuals.size == regression.height()
  proved require regression.has_columns(candidates)

  claim moves_only(candidates, old coefficients, coefficients)

  var has_moved = false
  for column in candidates {
    values = regression.columns[column].values
    penalty = @penalty.on(regression, column)
    pull = math.dot(values, residuals)

    // Leaving a balanced column alone also keeps rounding from turning a zero into 1e-17.
    if penalty.is_balanced(coefficients[column], pull, @tolerance) { continue }

    best = penalty.best_coefficient(
      coefficients[column],
      pull,
      regression.columns[column].squared_length,
    )
    subtract_multiple(edit residuals, best - coefficients[column], values)
    coefficients[column] = best
    has_moved = true
  }

  has_moved
}

// A zero stays a zero unless its column is a candidate.
pub spec fn moves_only(candidates: [Int], before: [F64], after: [F64]) -> Bool {
  before.size == after.size and every column in 0..before.size {
    if before[column] == 0.0 and not candidates.has(column) { after[column] == 0.0 }
  }
}
