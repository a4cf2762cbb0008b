// Fits some of a solution's columns again, as exactly as floats allow, for the polish.

import ./descent { Search, moves_only }
import ./design { Design }
import ./least_squares { Basis }
import ./penalty { Penalty }
import ./recheck { is_optimal, recheck }
import ./solution { Solution }
import ./vectors { largest_magnitude }

// Two polished fits are the same if their standardized residuals are no further apart than this.
pub const same_fit = 1e-9

// A polished fit aims to miss its conditions by at most this.
pub const precision = 1e-14

// A polish starts so near the minimum that, if these aren't enough, rounding is in its way.
const polish_sweeps = 100

// A turn that leaves more than this share of the last one's slack has stalled.
const stalled_share = 0.9

// A refit has blown up if its largest coefficient is over this multiple of the one that it started
// from, plus this margin. In standardized units, an ordinary coefficient is about 1 or less.
const growth_ratio = 1.1
const growth_margin = 100.0

// Returns none if the result is no use.
pub fn refitted(design: Design, start: Solution, columns: [Int], tolerance: F64) -> Solution? {
  require start.coefficients.size == design.width()
  proved require design.has_columns(columns)

  claim if result is some(found) {
    is_optimal(design, found.intercept, found.coefficients, found.penalty, tolerance)
      and moves_only(columns, start.coefficients, found.coefficients)
      and found.screening == start.screening
      and identical(found.penalty, start.penalty)
  }

  var found = start
  descend_exactly(design, columns, min(tolerance, precision), edit found)

  // The recheck can't judge far values, so here a descent does have to finish, at `tolerance`.
  if design.is_yes_or_no {
    var search = Search { penalty: start.penalty, tolerance, sweeps_left: polish_sweeps }
    found.descend(edit search, design, columns) catch _ { return none }
  }

  if has_blown_up(start, found) or not recheck(design, edit found, tolerance) { return none }
  found
}

// Takes turns between fitting the unpenalized columns by least squares and balancing all the
// columns, while that helps. Falling short of the `aim` does no harm, since the recheck decides
// whether the fit stands.
fn descend_exactly(design: Design, columns: [Int], aim: F64, edit solution: Solution) {
  require solution.coefficients.size == design.width()
  proved require design.has_columns(columns)

  claim moves_only(columns, old solution.coefficients, solution.coefficients)
  claim solution.screening == old solution.screening
    and identical(solution.penalty, old solution.penalty)

  unpenalized = unpenalized_basis(design, solution.penalty, columns)
  var search = Search { penalty: solution.penalty, tolerance: aim, sweeps_left: polish_sweeps }
  var last_slack = F64.infinity()
  loop {
    decreases search.sweeps_left

    slack = if unpenalized is some(basis) {
      basis.refit(design.regression, edit solution.coefficients)
    } else {
      0.0
    }

    solution.descend(edit search, design, columns) catch _ { return }
    if slack <= same_fit or slack > stalled_share * last_slack { return }
    last_slack = slack
  }
}

// Least squares can't fit log-odds, so yes-or-no outcomes have none.
fn unpenalized_basis(design: Design, penalty: Penalty, columns: [Int]) -> Basis? {
  proved require design.has_columns(columns)

  claim if result is some(basis) {
    basis.height == design.height() and every column in basis.chosen { columns.has(column) }
  }

  if design.is_yes_or_no { return none }
  unpenalized = columns.filter(column => penalty.on(design.regression, column).is_zero())
  Basis.of(design.regression, unpenalized)
}

// Columns that are all but copies can fit noise with huge coefficients, whose rounding would keep
// the next steps from converging.
fn has_blown_up(start: Solution, found: Solution) -> Bool {
  ceiling = growth_ratio * largest_magnitude(start.coefficients) + growth_margin
  not (largest_magnitude(found.coefficients) <= ceiling)
}
