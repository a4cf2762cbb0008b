// Takes one step along a path. A cheap guess skips most columns, and a recheck of every column
// decides whether the fit stands, so neither the guess nor the descent has to be trusted.

import math
import ./descent { Search, residuals_of }
import ./design { Design }
import ./logistic
import ./newton
import ./penalty { Penalty }
import ./polish { without_traces }

// What the screen did with a column, for one fit.
pub type Screening =
  | kept      // The descent worked on it.
  | skipped   // It was screened out or left out as a copy, and the recheck agreed.
  | recalled  // It was screened out, and the recheck brought it back.

// A fit in standardized units, with an item in each list for each column.
pub data Solution {
  penalty: Penalty,
  intercept: F64,  // The outcome, or its log-odds, where each column is at its mean.
  coefficients: List<F64>,
  pulls: List<F64>,
  screening: List<Screening>,
  needed_jump: Bool = false,  // Whether the descent was too slow to find it alone.
} where pulls.size == coefficients.size and screening.size == coefficients.size

pub fn Solution.has_predictor(self, column: Int) -> Bool {
  0 <= column < @coefficients.size and @coefficients[column] != 0.0
}

// No column, whether it was screened out or not, is pulled away from the coefficient that it has,
// and nor is the intercept.
pub spec fn is_optimal(
  design: Design,
  intercept: F64,
  coefficients: [F64],
  penalty: Penalty,
  tolerance: F64,
) -> Bool {
  coefficients.size == design.columns.size
    and is_intercept_balanced(design, intercept, coefficients, tolerance)
    and every column in 0..coefficients.size {
      penalty.on(design, column).is_balanced(
        coefficients[column],
        pulls_at(design, intercept, coefficients)[column],
        tolerance_for(design, column, tolerance),
      )
    }
}

// For numeric outcomes the intercept is their mean, since the columns are centered.
fn is_intercept_balanced(
  design: Design,
  intercept: F64,
  coefficients: [F64],
  tolerance: F64,
) -> Bool {
  require coefficients.size == design.columns.size

  not design.is_yes_or_no
    or logistic.intercept_miss(residuals_at(design, intercept, coefficients)) <= tolerance
}

// A left-out copy's pull differs from its original's by up to its drift, and nothing can mend that.
// So it gets more room if its drift would take up over half of the tolerance.
fn tolerance_for(design: Design, column: Int, tolerance: F64) -> F64 {
  require 0 <= column < design.columns.size

  drift = design.drifts[column] else return tolerance
  max(tolerance, 2.0 * drift)
}

// The model with no predictors, from which a path sets out.
pub fn Solution.empty(design: Design) -> Solution {
  zeros = List.filled(design.columns.size, 0.0)
  mean = design.outcomes.mean
  intercept = if design.is_yes_or_no { (mean / (1.0 - mean)).ln() } else { mean }
  Solution {
    penalty: Penalty { lasso: design.pull_limit(), ridge: 0.0 },
    intercept,
    coefficients: zeros,
    pulls: pulls_at(design, intercept, zeros),
    screening: List.filled(zeros.size, Screening.kept),
  }
}

// A start for a penalty that's halfway between two solutions'. Their average has the predictors of
// both, and a jump drops those that don't belong, so it often leaves nothing for the descent to do.
// It's only for numeric outcomes, since a logistic search never reports that it needed a jump.
pub fn Solution.guess_between(
  design: Design,
  strong: Solution,
  weak: Solution,
  penalty: Penalty,
) -> Solution {
  proved require design.allows(strong.coefficients) and design.allows(weak.coefficients)

  claim design.allows(result.coefficients)

  var coefficients = List.filled_by(design.columns.size, column => {
    (strong.coefficients[column] + weak.coefficients[column]) / 2.0
  })

  var residuals = residuals_of(design, coefficients)
  newton.jump(design, penalty, edit coefficients, edit residuals)
  intercept = strong.intercept
  pulls = pulls_at(design, intercept, coefficients)
  Solution {
    penalty,
    intercept,
    coefficients,
    pulls,
    screening: List.filled(pulls.size, Screening.kept),
  }
}

// Finds the fit for a penalty, starting from the one before it. `is_unpenalized` says that no
// column that can enter has a penalty, so that separating the outcomes is a failure.
pub fn solve(
  design: Design,
  take previous: Solution,
  penalty: Penalty,
  tolerance: F64,
  max_sweeps: Int,
  is_unpenalized: Bool = false,
) -> Solution {
  proved require design.allows(previous.coefficients)

  claim succeeds
    or fails :not_converged
    or (design.is_yes_or_no and is_unpenalized and fails :separated)
  claim if succeeds {
    is_optimal(design, result.intercept, result.coefficients, penalty, tolerance)
  }

  claim if succeeds {
    skips_only_unused(design, result.coefficients, result.screening)
  }

  claim if succeeds { skips_copies(design, result.coefficients, result.screening) }
  claim if succeeds { identical(result.penalty, penalty) }

  var search = Search { penalty, tolerance, sweeps_left: max_sweeps }
  var screening = screen(design, previous, penalty)
  var intercept = previous.intercept, coefficients = previous.coefficients
  loop {
    invariant skips_only_unused(design, coefficients, screening)
    invariant skips_copies(design, coefficients, screening)
    decreases search.sweeps_left

    if design.is_yes_or_no {
      logistic.descend(
        edit search,
        design,
        candidates(screening),
        edit intercept,
        edit coefficients,
        is_unpenalized,
      )
    } else {
      search.descend(design, candidates(screening), edit coefficients)
    }

    // These come from the coefficients alone, and not from the descent's running residuals.
    pulls = pulls_at(design, intercept, coefficients)
    if is_intercept_balanced(design, intercept, coefficients, tolerance)
        and recheck(design, penalty, tolerance, coefficients, pulls) {
      found = Solution {
        penalty,
        intercept,
        coefficients,
        pulls,
        screening,
        needed_jump: search.has_jumped,
      }

      return without_traces(design, found, tolerance)
    }

    // If only a left-out copy is unbalanced, its original has to leave room for its drift.
    has_work = recall(design, search, coefficients, pulls, edit screening)
    if not has_work { search.tolerance = tolerance / 2.0 }
  }
}

// What holds of every solution that `solve` returns.
pub spec fn is_accepted(design: Design, solution: Solution, tolerance: F64) -> Bool {
  is_optimal(design, solution.intercept, solution.coefficients, solution.penalty, tolerance)
    and skips_only_unused(design, solution.coefficients, solution.screening)
    and skips_copies(design, solution.coefficients, solution.screening)
}

// Brings the pulls up to date with the coefficients, and returns none if they fail the recheck.
pub fn rechecked(design: Design, take solution: Solution, tolerance: F64) -> Solution? {
  require solution.coefficients.size == design.columns.size

  claim if result is some(found) {
    identical(found, Solution { ..old solution, pulls: found.pulls })
      and is_optimal(design, found.intercept, found.coefficients, found.penalty, tolerance)
  }

  pulls = pulls_at(design, solution.intercept, solution.coefficients)
  if not is_intercept_balanced(design, solution.intercept, solution.coefficients, tolerance)
      or not recheck(design, solution.penalty, tolerance, solution.coefficients, pulls) {
    return none
  }

  Solution { ..solution, pulls }
}

pub spec fn skips_only_unused(design: Design, coefficients: [F64], screening: [Screening]) -> Bool {
  screening.size == coefficients.size
    and screening.size == design.is_required.size
    and every column in 0..screening.size {
      if design.is_required[column] { screening[column] is :kept }
    }
    and every column in 0..screening.size {
      if screening[column] is :skipped { coefficients[column] == 0.0 }
    }
}

pub spec fn skips_copies(design: Design, coefficients: [F64], screening: [Screening]) -> Bool {
  design.allows(coefficients)
    and screening.size == coefficients.size
    and every column, verdict in screening {
      if design.is_left_out(column) { verdict is :skipped }
    }
}

// The sequential strong rule of Tibshirani et al. (2012). It supposes that a column's pull changes
// no faster than the penalty does, which is usually true.
fn screen(design: Design, previous: Solution, penalty: Penalty) -> List<Screening> {
  require previous.coefficients.size == design.columns.size

  threshold = 2.0 * penalty.lasso - previous.penalty.lasso
  List.filled_by(design.columns.size, column => {
    if design.is_left_out(column) { return Screening.skipped }

    is_in_use = design.is_required[column] or previous.coefficients[column] != 0.0
    if is_in_use or previous.pulls[column].abs() >= threshold { Screening.kept } else { :skipped }
  })
}

pub fn candidates(screening: [Screening]) -> List<Int> {
  claim every column in result {
    0 <= column < screening.size and screening[column] is not :skipped
  }

  var columns = List<Int>()
  for column, verdict in screening {
    if verdict is not :skipped { columns.push(column) }
  }

  columns
}

// Returns whether every column is balanced.
fn recheck(
  design: Design,
  penalty: Penalty,
  tolerance: F64,
  coefficients: [F64],
  pulls: [F64],
) -> Bool {
  require coefficients.size == design.columns.size and pulls.size == coefficients.size

  claim result == every column in 0..coefficients.size {
    penalty.on(design, column)
      .is_balanced(coefficients[column], pulls[column], tolerance_for(design, column, tolerance))
  }

  for column, coefficient in coefficients {
    allowed = tolerance_for(design, column, tolerance)
    if not penalty.on(design, column).is_balanced(coefficient, pulls[column], allowed) {
      return false
    }
  }

  true
}

// Returns whether any column that may move is unbalanced, and recalls the skipped ones that are.
fn recall(
  design: Design,
  search: Search,
  coefficients: [F64],
  pulls: [F64],
  edit screening: [Screening],
) -> Bool {
  require coefficients.size == design.columns.size
  require pulls.size == coefficients.size and screening.size == coefficients.size

  claim every column in 0..screening.size {
    may_return = (old screening)[column] is :skipped and not design.is_left_out(column)
    may_return or screening[column] == (old screening)[column]
  }

  var has_work = false
  for column, coefficient in coefficients {
    if design.is_left_out(column) { continue }

    penalty = search.penalty.on(design, column)
    if penalty.is_balanced(coefficient, pulls[column], search.tolerance) { continue }

    has_work = true
    if screening[column] is :skipped { screening[column] = :recalled }
  }

  has_work
}

fn pulls_at(design: Design, intercept: F64, coefficients: [F64]) -> List<F64> {
  require coefficients.size == design.columns.size

  residuals = residuals_at(design, intercept, coefficients)
  design.columns.map(column => math.dot(column.values, residuals))
}

pub fn residuals_at(design: Design, intercept: F64, coefficients: [F64]) -> List<F64> {
  require coefficients.size == design.columns.size

  claim result.size == design.height()

  if not design.is_yes_or_no { return residuals_of(design, coefficients) }
  logistic.residuals_at(design, logistic.log_odds_of(design, intercept, coefficients))
}
