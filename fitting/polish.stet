// Takes out of a fit the predictors that only rounding put there. A column whose pull just equals
// its penalty belongs at zero, but the search can leave it a trace, which passes the recheck. No
// size tells a trace from a small effect, so each suspect is put to the test of a fit without it.

import math
import ./descent { Search, moves_only }
import ./design { Design }
import ./logistic
import ./screening { Solution, candidates, is_accepted, is_optimal, rechecked, residuals_at }
import ./vectors { largest_magnitude, nonzero_positions }

// A coefficient that's no larger than this, in standardized units, is a suspect.
const usual_trace = 1e-6

// Two polished fits are the same if their standardized residuals are no further apart than this.
const same_fit = 1e-9

// A polished fit aims to miss its conditions by at most this, for coefficients of up to 1.
const precision = 1e-14

// A polish starts so near the minimum that, if these aren't enough, rounding is in its way.
const polish_sweeps = 100

// The same fit, with a zero for each trace. It's unchanged if there are none.
pub fn without_traces(design: Design, take solution: Solution, tolerance: F64) -> Solution {
  proved require is_accepted(design, solution, tolerance)

  claim is_accepted(design, result, tolerance) and identical(result.penalty, old solution.penalty)

  predictors = nonzero_positions(solution.coefficients)
  if not predictors.any(column => size_of(design, solution, column) <= usual_trace) {
    return solution
  }

  exact = polished(design, solution, tolerance)
  if predictors.all(column => exact.has_predictor(column)) { solution } else { exact }
}

// The same fit, as exact as floats allow, and with a zero for each trace.
fn polished(design: Design, take solution: Solution, tolerance: F64) -> Solution {
  proved require is_accepted(design, solution, tolerance)

  claim is_accepted(design, result, tolerance) and identical(result.penalty, old solution.penalty)

  var in_use = candidates(solution.screening).filter(column => solution.has_predictor(column))
  var exact = refitted(design, solution, in_use, tolerance) else return solution

  suspects = in_use.filter(column => {
    min(size_of(design, solution, column), size_of(design, exact, column)) <= usual_trace
  })

  // Polishing shrinks traces far below real coefficients, so the first real one ends the search.
  for suspect in suspects.sorted_by(column => size_of(design, exact, column)) {
    invariant is_accepted(design, exact, tolerance) and identical(exact.penalty, solution.penalty)
    invariant every column in in_use {
      0 <= column < solution.screening.size and solution.screening[column] is not :skipped
    }

    invariant exact.screening == solution.screening

    in_use.retain(column => column != suspect)
    if not exact.has_predictor(suspect) { continue }

    var start = copy exact
    start.coefficients[suspect] = 0.0
    without = refitted(design, start, in_use, tolerance) else break
    if not (distance(design, exact, without) <= same_fit) { break }
    exact = without
  }

  exact
}

// A strong ridge shrinks real coefficients and traces alike, so this undoes that.
fn size_of(design: Design, solution: Solution, column: Int) -> F64 {
  require 0 <= column < design.columns.size and solution.coefficients.size == design.columns.size

  solution.coefficients[column].abs() * (1.0 + solution.penalty.on(design, column).ridge)
}

// Fits these columns as exactly as it can. Returns none if the result is no use.
fn refitted(design: Design, start: Solution, columns: [Int], tolerance: F64) -> Solution? {
  require start.coefficients.size == design.columns.size
  proved require design.has_columns(columns)

  claim if result is some(found) {
    is_optimal(design, found.intercept, found.coefficients, found.penalty, tolerance)
      and moves_only(columns, start.coefficients, found.coefficients)
      and found.screening == start.screening
      and identical(found.penalty, start.penalty)
  }

  var intercept = start.intercept, coefficients = start.coefficients
  largest = largest_magnitude(coefficients)
  var search = Search {
    penalty: start.penalty,
    tolerance: min(tolerance, precision * max(1.0, largest)),
    sweeps_left: polish_sweeps,
  }

  // Falling short of that aim does no harm, since the recheck decides whether the fit stands.
  if design.is_yes_or_no {
    logistic.descend(edit search, design, columns, edit intercept, edit coefficients) catch _ {}
  } else {
    search.descend(design, columns, edit coefficients) catch _ {}
  }

  // Columns that are all but copies can fit noise with huge coefficients, whose rounding would keep
  // the next steps from converging.
  if not (largest_magnitude(coefficients) <= 1.1 * largest + 100.0) { return none }
  rechecked(design, Solution { ..start, intercept, coefficients }, tolerance)
}

fn distance(design: Design, a: Solution, b: Solution) -> F64 {
  require a.coefficients.size == design.columns.size and b.coefficients.size == design.columns.size

  math
    .sum_of_pairs(
      residuals_at(design, a.intercept, a.coefficients),
      residuals_at(design, b.intercept, b.coefficients),
      (x, y) => (x - y).powi(2),
    )
    .sqrt()
}
