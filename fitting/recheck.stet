// Decides whether a fit stands, by checking every column on freshly computed residuals.

import ./design { Design }
import ./logistic
import ./penalty { Penalty }
import ./screening { skips_copies, skips_only_unused }
import ./solution { Solution, pulls_at, residuals_at }

// What holds of every solution that `solve` returns.
pub spec fn is_accepted(design: Design, solution: Solution, tolerance: F64) -> Bool {
  is_optimal(design, solution.intercept, solution.coefficients, solution.penalty, tolerance)
    and skips_only_unused(design, solution.coefficients, solution.screening)
    and skips_copies(design, solution.coefficients, solution.screening)
}

// No column, whether it was screened out or not, is pulled away from the coefficient that it has,
// and nor is the intercept.
pub spec fn is_optimal(
  design: Design,
  intercept: F64,
  coefficients: [F64],
  penalty: Penalty,
  tolerance: F64,
) -> Bool {
  coefficients.size == design.width()
    and is_intercept_balanced(design, intercept, coefficients, tolerance)
    and every column in 0..coefficients.size {
      penalty.on(design.regression, column).is_balanced(
        coefficients[column],
        pulls_at(design, intercept, coefficients)[column],
        tolerance_for(design, column, tolerance),
      )
    }
}

// Brings the solution's pulls up to date, and returns whether it's optimal.
pub fn recheck(design: Design, edit solution: Solution, tolerance: F64) -> Bool {
  require solution.coefficients.size == design.width()

  claim identical(solution, Solution { ..old solution, pulls: solution.pulls })
  claim result
    == is_optimal(design, solution.intercept, solution.coefficients, solution.penalty, tolerance)

  // These come from the coefficients alone, and not from the descent's running residuals.
  solution.pulls = pulls_at(design, solution.intercept, solution.coefficients)
  is_intercept_balanced(design, solution.intercept, solution.coefficients, tolerance)
    and are_columns_balanced(
      design, solution.penalty, tolerance, solution.coefficients, solution.pulls,
    )
}

// For numeric outcomes the intercept is their mean, since the columns are centered.
fn is_intercept_balanced(
  design: Design,
  intercept: F64,
  coefficients: [F64],
  tolerance: F64,
) -> Bool {
  require coefficients.size == design.width()

  not design.is_yes_or_no
    or logistic.intercept_miss(residuals_at(design, intercept, coefficients)) <= tolerance
}

fn are_columns_balanced(
  design: Design,
  penalty: Penalty,
  tolerance: F64,
  coefficients: [F64],
  pulls: [F64],
) -> Bool {
  require coefficients.size == design.width() and pulls.size == coefficients.size

  claim result == every column in 0..coefficients.size {
    penalty.on(design.regression, column)
      .is_balanced(coefficients[column], pulls[column], tolerance_for(design, column, tolerance))
  }

  for column, coefficient in coefficients {
    allowed = tolerance_for(design, column, tolerance)
    if not penalty.on(design.regression, column).is_balanced(coefficient, pulls[column], allowed) {
      return false
    }
  }

  true
}

// A left-out copy's pull differs from its original's by up to its drift, and nothing can mend that.
// So it gets more room if its drift would take up over half of the tolerance.
fn tolerance_for(design: Design, column: Int, tolerance: F64) -> F64 {
  require 0 <= column < design.width()

  drift = design.drifts[column] else return tolerance
  max(tolerance, 2.0 * drift)
}
