// Newton's method for yes-or-no outcomes, for one penalty, on a chosen set of columns. Each step is
// a weighted least-squares problem, which the ordinary descent solves. The units are those of a
// numeric fit, so penalties, pulls and tolerances mean the same for both.

import math
import ./bulk { Miss }
import ./descent { Search, moves_only }
import ./design { Design }
import ./penalty { Penalty }
import ./problem { Problem }
import ./vectors { subtract_multiple }
import ./weighted { Weighted }

// A row whose probability is near 0 or 1 has almost no weight. If a column only varies in such
// rows, its step could be endless, and set by rounding alone. So a row weighs at least this share
// of the imbalance that a step starts from. That shortens the step, but doesn't move the minimum.
const least_weight = 1e-9

// A step is only an estimate, so it's solved to this share of the imbalance that it starts from.
const step_precision = 0.01

// Near the minimum a step gains less than the objective's rounding, which is below this share of
// it.
const objective_rounding = 1e-12

// `exp` overflows to infinity for very low log-odds, which rightly gives 0.
pub fn probability(log_odds: F64) -> F64 { 1.0 / (1.0 + (-log_odds).exp()) }

// Changes the intercept and the coefficients of the `candidates` until all of them are balanced.
// If they're unpenalized and can separate the outcomes, the steps head for a fit that does.
pub fn descend(
  edit search: Search,
  design: Design,
  candidates: [Int],
  edit intercept: F64,
  edit coefficients: [F64],
  is_unpenalized: Bool = false,
) {
  require coefficients.size == design.width()
  proved require design.has_columns(candidates)

  claim succeeds or fails :not_converged or (is_unpenalized and fails :separated)
  claim moves_only(candidates, old coefficients, coefficients)

  while search.sweeps_left > 0 {
    search.sweeps_left -= 1
    log_odds = log_odds_of(design, intercept, coefficients)
    if is_unpenalized and separates(design, log_odds) { fail Problem.separated }
    worst = worst_miss(search, design, candidates, log_odds, coefficients) else return

    tolerance = max(step_precision * worst.size, worst.allowed / 2.0)
    var inner = Search { ..search, tolerance }
    step = newton_step(edit inner, design, candidates, log_odds, coefficients, worst.size)
    search.sweeps_left = inner.sweeps_left

    share = safe_share(design, search.penalty, log_odds, coefficients, step)
    intercept += share * step.intercept
    for column in candidates { coefficients[column] += share * step.coefficients[column] }
  }

  fail Problem.not_converged
}

// Whether the log-odds are higher in every yes row than in any no row.
fn separates(design: Design, log_odds: [F64]) -> Bool {
  require log_odds.size == design.height()

  var lowest_yes = F64.infinity(), highest_no = -F64.infinity()
  for row, outcome in design.regression.outcomes {
    if outcome > 0.0 {
      lowest_yes = min(lowest_yes, log_odds[row])
    } else {
      highest_no = max(highest_no, log_odds[row])
    }
  }

  lowest_yes > highest_no
}

// Returns none if the intercept and all the candidates are balanced.
fn worst_miss(
  search: Search,
  design: Design,
  candidates: [Int],
  log_odds: [F64],
  coefficients: [F64],
) -> Miss? {
  require coefficients.size == design.width() and log_odds.size == design.height()
  proved require design.has_columns(candidates)

  residuals = probability_residuals(design, log_odds)
  var worst: F64? = none
  if not (intercept_miss(residuals) <= search.tolerance) { worst = intercept_miss(residuals) }
  for column in candidates {
    penalty = search.penalty.on(design.regression, column)
    pull = math.dot(design.regression.columns[column].values, residuals)
    if penalty.is_balanced(coefficients[column], pull, search.tolerance) { continue }
    worst = max(worst else 0.0, penalty.miss(coefficients[column], pull))
  }

  if worst is some(size) { return Miss { size, allowed: search.tolerance } }

  // With far values, that isn't enough.
  bulk.first_miss(search, design.regression, candidates, residuals, coefficients)
}

// A change to the intercept and to each coefficient.
data Step { intercept: F64, coefficients: List<F64> }

// The step to the minimum of a quadratic that matches the objective where it is now.
fn newton_step(
  edit search: Search,
  design: Design,
  candidates: [Int],
  log_odds: [F64],
  coefficients: [F64],
  imbalance: F64,
) -> Step {
  require coefficients.size == design.width() and log_odds.size == design.height()
  proved require design.has_columns(candidates)

  claim succeeds or fails :not_converged
  claim if succeeds { result.coefficients.size == coefficients.size }
  claim search.sweeps_left <= old search.sweeps_left

  residuals = probability_residuals(design, log_odds)
  weights = residuals.map(residual => {
    wrong = residual.abs() * outcome_length(design)
    max(wrong * (1.0 - wrong), least_weight * imbalance)
  })

  var found = candidates.map(column => coefficients[column])
  weighted = Weighted.of(design.regression, candidates, weights, residuals, found)
  search.descend(weighted.regression, List.filled_by(found.size, at => at), edit found)

  var changes = List.filled(coefficients.size, 0.0), shift = math.sum(residuals) / math.sum(weights)
  for at, column in candidates {
    changes[column] = found[at] - coefficients[column]
    shift -= changes[column] * weighted.means[at]
  }

  Step { intercept: shift * outcome_length(design), coefficients: changes }
}

// A whole step can overshoot, so it's halved until it doesn't make the objective worse.
fn safe_share(
  design: Design,
  penalty: Penalty,
  log_odds: [F64],
  coefficients: [F64],
  step: Step,
) -> F64 {
  require coefficients.size == design.width() and log_odds.size == design.height()
  require step.coefficients.size == coefficients.size

  claim succeeds or fails :not_converged

  limit = objective(design, penalty, log_odds, coefficients) * (1.0 + objective_rounding)
  shifts = log_odds_of(design, step.intercept, step.coefficients)
  for halvings in 0..1075 {  // The last share is the smallest float.
    share = 1.0.ldexp(-halvings)
    var new_log_odds = copy log_odds, new_coefficients = copy coefficients
    subtract_multiple(edit new_log_odds, -share, shifts)
    subtract_multiple(edit new_coefficients, -share, step.coefficients)
    if objective(design, penalty, new_log_odds, new_coefficients) <= limit { return share }
  }

  fail Problem.not_converged
}

// README.md's objective, divided by the outcomes' variance.
fn objective(design: Design, penalty: Penalty, log_odds: [F64], coefficients: [F64]) -> F64 {
  require coefficients.size == design.width() and log_odds.size == design.height()

  loss = math.sum_of_pairs(design.regression.outcomes, log_odds, (outcome, for_yes) => {
    against = -outcome.sign() * for_yes
    max(against, 0.0) + (-against.abs()).exp().log1p()
  })

  var total = loss / outcome_length(design).powi(2)
  for column, coefficient in coefficients {
    if coefficient != 0.0 {
      total += penalty.on(design.regression, column).cost(coefficient)
    }
  }

  total
}

// The length of the centered outcomes, before they were standardized.
fn outcome_length(design: Design) -> F64 {
  design.outcome_scale.spread * F64(design.height()).sqrt()
}

pub fn log_odds_of(design: Design, intercept: F64, coefficients: [F64]) -> List<F64> {
  require coefficients.size == design.width()

  claim result.size == design.height()

  var log_odds = List.filled(design.height(), intercept)
  for column, coefficient in coefficients {
    if coefficient == 0.0 { continue }
    values = design.regression.columns[column].values
    subtract_multiple(edit log_odds, -coefficient * outcome_length(design), values)
  }

  log_odds
}

// Each outcome minus its probability, in standardized units.
pub fn probability_residuals(design: Design, log_odds: [F64]) -> List<F64> {
  require log_odds.size == design.height()

  claim result.size == design.height()

  length = outcome_length(design)
  List.filled_by(log_odds.size, row => {
    // A yes is above the outcomes' mean, and a no is below it.
    side = design.regression.outcomes[row].sign()
    side * probability(-side * log_odds[row]) / length
  })
}

// The size of the pull on a constant column of length 1.
pub fn intercept_miss(residuals: [F64]) -> F64 {
  math.sum(residuals).abs() / F64(residuals.size).sqrt()
}
