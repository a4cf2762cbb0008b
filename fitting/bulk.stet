// Stricter conditions for a logistic fit with far values. Those set their column's scale, so the
// bulk of its rows lie in a thin slice, and their whole pull can be within tolerance. Yet once the
// far rows are accounted for, it's the bulk that decides the coefficient.

import math
import ./descent { Search }
import ./design { Design }
import ./penalty { Miss }
import ./vectors { largest_magnitude }

// A bulk's reach, as a share of the column's largest value. The usual condition serves for a wider
// one, and a narrower one is only rounding, as in the rows that lack a mark.
const widest = 1e-3
const narrowest = 1e-14

// The fit is sure of a row whose residual is below this share of the largest.
const least_doubt = 1e-2

// A pull may miss by these shares of its own bulk's reach or another column's, of its penalty, and
// of its terms.
const own_share = 1e-5
const other_share = 1e-4
const penalty_share = 1e-3
const rounding_share = 1e-14

// Returns none if no candidate has far values, or all are balanced on the scale of the bulks.
pub fn first_miss(
  search: Search,
  design: Design,
  candidates: [Int],
  residuals: [F64],
  coefficients: [F64],
) -> Miss? {
  require coefficients.size == design.width() and residuals.size == design.height()
  proved require design.has_columns(candidates)

  // The usual condition is strict enough for all but the weakest penalties.
  weak = candidates.filter(column => {
    penalty_share * search.penalty.on(design.regression, column).lasso < search.tolerance
  })

  bulks = weak.map(column => Bulk.of(design.regression.columns[column].values, residuals))

  // Far rows that are still in doubt can pass a bulk's pull on to any column that marks them.
  var shared = F64.infinity()
  for bulk in bulks {
    if bulk is some(found) and found.leaves_doubt {
      shared = min(shared, other_share * found.reach)
    }
  }

  for at, column in weak {
    room = min(shared, bulks[at].map(bulk => own_share * bulk.reach) else shared)
    if room >= search.tolerance { continue }

    // Measuring from the bulk keeps the intercept's miss from drowning its pull.
    (values, center) = (design.regression.columns[column].values, bulks[at]?.center else 0.0)
    terms = List.filled_by(values.size, row => (values[row] - center) * residuals[row])
    (pull, penalty) = (math.sum(terms), search.penalty.on(design.regression, column))
    allowed =
      room + penalty_share * penalty.lasso + rounding_share * math.sum_of(terms, term => term.abs())
    if not penalty.is_balanced(coefficients[column], pull, allowed) {
      return Miss { size: penalty.miss(coefficients[column], pull), allowed }
    }
  }

  none
}

// Most of the rows that the fit is unsure of, or else most of all the rows, lie within `reach` of
// `center`. It `leaves_doubt` if the fit is unsure of any row that's further out.
data Bulk { center: F64, reach: F64, leaves_doubt: Bool = false }

fn Bulk.of(values: [F64], residuals: [F64]) -> Bulk? {
  require residuals.size == values.size

  sure = least_doubt * largest_magnitude(residuals)
  var unsure = List<F64>()
  for row, value in values {
    if residuals[row].abs() >= sure { unsure.push(value) }
  }

  largest = largest_magnitude(values)
  bulk = try (majority(unsure, largest) else majority(values, largest))
  Bulk { ..bulk, leaves_doubt: unsure.any(value => (value - bulk.center).abs() > bulk.reach) }
}

fn majority(values: [F64], largest: F64) -> Bulk? {
  // Boyer and Moore's vote, which ends on one of the majority if there is one.
  var center = 0.0, lead = 0
  for value in values {
    if lead == 0 { center = value }
    lead += if (value - center).abs() <= widest * largest { 1 } else { -1 }
  }

  offsets = values.map(value => value - center).filter(offset => offset.abs() <= widest * largest)
  reach = largest_magnitude(offsets)
  if 2 * offsets.size <= values.size or reach <= narrowest * largest { return none }
  Bulk { center, reach }
}
