// A fit as the solver sees it, in standardized units.

import math
import ./descent { Search, moves_only }
import ./design { Design }
import ./jump
import ./logistic
import ./penalty { Penalty }

// What the screen did with a column, for one fit.
pub type Screening =
  | kept      // The descent worked on it.
  | skipped   // It was screened out or left out as a copy, and the recheck agreed.
  | recalled  // It was screened out, and the recheck brought it back.

// Each list has an item for each column.
pub data Solution {
  penalty: Penalty,
  intercept: F64,  // The outcome, or its log-odds, where each column is at its mean.
  coefficients: List<F64>,
  pulls: List<F64>,
  screening: List<Screening>,
  needed_jump: Bool = false,  // Whether the descent was too slow to find it alone.
} where pulls.size == coefficients.size and screening.size == coefficients.size

pub fn Solution.has_predictor(self, column: Int) -> Bool {
  0 <= column < @coefficients.size and @coefficients[column] != 0.0
}

// The strongest pull on a column that isn't left out as a copy.
pub fn Solution.strongest_pull(self, design: Design) -> F64 {
  require @pulls.size == design.width()

  var strongest = 0.0
  for column, pull in @pulls {
    if not design.is_left_out(column) { strongest = max(strongest, pull.abs()) }
  }

  strongest
}

// The model with no predictors, from which a path sets out.
pub fn Solution.empty(design: Design) -> Solution {
  zeros = List.filled(design.width(), 0.0)
  mean = design.outcome_scale.mean
  intercept = if design.is_yes_or_no { (mean / (1.0 - mean)).ln() } else { mean }
  Solution {
    penalty: Penalty { lasso: design.pull_limit(), ridge: 0.0 },
    intercept,
    coefficients: zeros,
    pulls: pulls_at(design, intercept, zeros),
    screening: List.filled(zeros.size, Screening.kept),
  }
}

// A start for a penalty that's halfway between two solutions'. Their average has the predictors of
// both, and a jump drops those that don't belong, so it often leaves nothing for the descent to do.
// It's only for numeric outcomes, since a logistic search never reports that it needed a jump.
pub fn Solution.guess_between(
  design: Design,
  strong: Solution,
  weak: Solution,
  penalty: Penalty,
) -> Solution {
  proved require design.allows(strong.coefficients) and design.allows(weak.coefficients)

  claim design.allows(result.coefficients)

  var coefficients = List.filled_by(design.width(), column => {
    (strong.coefficients[column] + weak.coefficients[column]) / 2.0
  })

  var residuals = design.regression.linear_residuals(coefficients)
  jump.to_minimum(design.regression, penalty, edit coefficients, edit residuals)
  intercept = strong.intercept
  pulls = pulls_at(design, intercept, coefficients)
  Solution {
    penalty,
    intercept,
    coefficients,
    pulls,
    screening: List.filled(pulls.size, Screening.kept),
  }
}

// Balances these columns, by the descent that suits the outcomes. That leaves the pulls out of
// date.
pub fn Solution.descend(
  edit self,
  edit search: Search,
  design: Design,
  columns: [Int],
  is_unpenalized: Bool = false,
) {
  require @coefficients.size == design.width()
  proved require design.has_columns(columns)

  claim succeeds
    or fails :not_converged
    or (design.is_yes_or_no and is_unpenalized and fails :separated)
  claim moves_only(columns, old @coefficients, @coefficients)
  claim @screening == old @screening and identical(@penalty, old @penalty)

  if design.is_yes_or_no {
    logistic.descend(
      edit search,
      design,
      columns,
      edit @intercept,
      edit @coefficients,
      is_unpenalized,
    )
  } else {
    search.descend(design.regression, columns, edit @coefficients)
  }
}

// A column's pull is its dot product with the residuals.
pub fn pulls_at(design: Design, intercept: F64, coefficients: [F64]) -> List<F64> {
  require coefficients.size == design.width()

  residuals = residuals_at(design, intercept, coefficients)
  design.regression.columns.map(column => math.dot(column.values, residuals))
}

// The residuals for either kind of outcome.
pub fn residuals_at(design: Design, intercept: F64, coefficients: [F64]) -> List<F64> {
  require coefficients.size == design.width()

  claim result.size == design.height()

  if not design.is_yes_or_no { return design.regression.linear_residuals(coefficients) }
  logistic.probability_residuals(design, logistic.log_odds_of(design, intercept, coefficients))
}
