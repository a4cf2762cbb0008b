// Takes out of a fit the predictors that only rounding put there. A column whose pull just equals
// its penalty belongs at zero, but the search can stop at a leftover such as 1e-14, which passes
// the recheck. Leftovers also come from slack, which is what similar columns leave unfitted while
// each is within tolerance. No size tells a leftover from a small effect, so each suspect is put to
// the test of a fit without it.
//
// Few fits need that. `without_leftovers` decides which do, and `without_slack` decides for the
// start of a path.

import math
import ./design { Design }
import ./logistic { log_odds_of }
import ./recheck { is_accepted }
import ./refit { precision, refitted, same_fit }
import ./screening { candidates }
import ./solution { Solution, residuals_at }
import ./vectors { largest_magnitude, length, nonzero_positions }

// A coefficient that's no larger than this, in standardized units, is a suspect.
const usual_leftover = 1e-6

// Other columns can take up a fit's slack, so up to this many times that calls for a polish too.
const slack_reach = 10.0

// Standardized residuals that are no longer than this may be all the search's own error.
const nearly_perfect = 1e-3

// A polish that drives the largest log-odds this much further out has no minimum to head for.
const runaway_log_odds = 1.0

// Polishes a fit that may have leftovers. It's unchanged if its predictors were right.
pub fn without_leftovers(design: Design, take solution: Solution, tolerance: F64) -> Solution {
  proved require is_accepted(design, solution, tolerance)

  claim is_accepted(design, result, tolerance) and identical(result.penalty, old solution.penalty)

  predictors = nonzero_positions(solution.coefficients)
  if not may_have_leftovers(design, solution, predictors) { return solution }

  exact = polished(design, solution, tolerance)
  if nonzero_positions(exact.coefficients) == predictors { solution } else { exact }
}

fn may_have_leftovers(design: Design, solution: Solution, predictors: [Int]) -> Bool {
  require solution.coefficients.size == design.width()
  proved require design.has_columns(predictors)

  limit = max(usual_leftover, slack_reach * slack_of(design, solution))
  has_suspect = predictors.any(column => size_of(design, solution, column) <= limit)

  // A perfect fit leaves no pull at all, so similar columns can trade any amount within tolerance.
  may_be_perfect = solution.penalty.is_zero()
    and predictors.size < design.height()
    and unexplained(design, solution) <= nearly_perfect
  has_suspect or may_be_perfect
}

// Polishes the fit of just the required columns, if its strongest pull may come from no more than
// their slack. That pull sets the automatic penalties.
pub fn without_slack(design: Design, take start: Solution, tolerance: F64) -> Solution {
  proved require is_accepted(design, start, tolerance)

  claim is_accepted(design, result, tolerance)

  slack = slack_of(design, start)
  may_be_slack = slack > tolerance and start.strongest_pull(design) <= slack_reach * slack
  if not may_be_slack { return start }

  exact = polished(design, start, tolerance)
  if is_running_off(design, start, exact) { start } else { exact }
}

// Columns that separate the outcomes but for ties have no exact fit, so a polish just drives some
// log-odds further out. That could leave the path only the penalty 0, at which a fold may fail.
fn is_running_off(design: Design, rough: Solution, exact: Solution) -> Bool {
  require rough.coefficients.size == design.width()
  require exact.coefficients.size == design.width()

  if not design.is_yes_or_no { return false }
  before = log_odds_of(design, rough.intercept, rough.coefficients)
  after = log_odds_of(design, exact.intercept, exact.coefficients)
  largest_magnitude(after) > largest_magnitude(before) + runaway_log_odds
}

// The same fit, as exact as floats allow, and with a zero for each leftover.
fn polished(design: Design, take solution: Solution, tolerance: F64) -> Solution {
  proved require is_accepted(design, solution, tolerance)

  claim is_accepted(design, result, tolerance) and identical(result.penalty, old solution.penalty)

  var in_use = columns_to_polish(design, solution)
  var exact = refitted(design, solution, in_use, tolerance) else return solution

  // There can be hundreds of plain leftovers, so they're tried together.
  plain = in_use.filter(column => size_of(design, exact, column) <= same_fit)
  _ = take_out(design, plain, edit in_use, edit exact, tolerance)

  // A large coefficient's rounding can make a larger leftover.
  limit = usual_leftover * max(1.0, largest_magnitude(exact.coefficients))
  suspects = in_use.filter(column => {
    min(size_of(design, solution, column), size_of(design, exact, column)) <= limit
  })

  // A refit shrinks leftovers far below real coefficients, so the first real one ends the search.
  for suspect in suspects.sorted_by(column => size_of(design, exact, column)) {
    if not take_out(design, [suspect], edit in_use, edit exact, tolerance) { break }
  }

  exact
}

// The predictors and the required columns. With no penalty any other may be wanted too, if there's
// something left to explain, and there aren't so many that they could explain anything.
fn columns_to_polish(design: Design, solution: Solution) -> List<Int> {
  require solution.coefficients.size == design.width()

  claim are_kept(solution, result)

  kept = candidates(solution.screening)
  wants_all = solution.penalty.is_zero()
    and kept.size < design.height()
    and unexplained(design, solution)
      > max(same_fit, precision * largest_magnitude(solution.coefficients))
  kept.filter(column => wants_all or design.is_required(column) or solution.has_predictor(column))
}

spec fn are_kept(solution: Solution, columns: [Int]) -> Bool {
  every column in columns {
    0 <= column < solution.screening.size and solution.screening[column] is not :skipped
  }
}

// Takes the suspects out if the other columns give the same fit, and returns whether they do.
fn take_out(
  design: Design,
  suspects: [Int],
  edit in_use: List<Int>,
  edit exact: Solution,
  tolerance: F64,
) -> Bool {
  proved require is_accepted(design, exact, tolerance) and are_kept(exact, in_use)

  claim is_accepted(design, exact, tolerance) and are_kept(exact, in_use)
  claim identical(exact.penalty, old exact.penalty)

  others = in_use.filter(column => not suspects.has(column))
  if suspects.any(column => exact.has_predictor(column)) {
    coefficients = List.filled_by(design.width(), column => {
      if suspects.has(column) { 0.0 } else { exact.coefficients[column] }
    })

    without =
      refitted(design, Solution { ..exact, coefficients }, others, tolerance) else return false
    if not (distance(design, exact, without) <= same_fit) { return false }
    exact = without
  }

  in_use = others
  true
}

// How much of the residuals the required columns could still explain. If they're much alike, that
// can be far more than the pull on any one of them.
fn slack_of(design: Design, solution: Solution) -> F64 {
  require solution.coefficients.size == design.width()

  basis = design.required_basis else return 0.0
  length(basis.amounts_in(residuals_at(design, solution.intercept, solution.coefficients)))
}

fn unexplained(design: Design, solution: Solution) -> F64 {
  require solution.coefficients.size == design.width()

  length(residuals_at(design, solution.intercept, solution.coefficients))
}

// A strong ridge shrinks real coefficients and leftovers alike, so this undoes that.
fn size_of(design: Design, solution: Solution, column: Int) -> F64 {
  require 0 <= column < design.width() and solution.coefficients.size == design.width()

  solution.coefficients[column].abs() * (1.0 + solution.penalty.on(design.regression, column).ridge)
}

fn distance(design: Design, a: Solution, b: Solution) -> F64 {
  require a.coefficients.size == design.width() and b.coefficients.size == design.width()

  math
    .sum_of_pairs(
      residuals_at(design, a.intercept, a.coefficients),
      residuals_at(design, b.intercept, b.coefficients),
      (x, y) => (x - y).powi(2),
    )
    .sqrt()
}
