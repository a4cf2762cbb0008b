// Stricter conditions for a logistic fit with far values. Those set their column's scale, so the
// bulk of its rows lie in a thin slice, and their whole pull can be within tolerance. Yet once the
// far rows are accounted for, it's the bulk that decides the coefficient.
//
// A pull that misses by some share of the bulk's reach leaves the log-odds across the bulk wrong by
// roughly ten times that share, or less with many rows. That estimate links the four shares below
// to README.md's 1%. It isn't proved, but tests/far_values.tests tries it.

import math
import ./descent { Search }
import ./penalty { Penalty }
import ./regression { Regression }
import ./vectors { largest_magnitude }

// A bulk's reach, as a share of the column's largest value. The usual condition serves for a wider
// one. A narrower one is only rounding, as among the zeros of a mark, which is a column of zeros
// and ones.
const widest = 1e-3
const narrowest = 1e-14

// The fit is sure of a row whose residual is below this share of the largest.
const least_doubt = 1e-2

// A pull may miss by this share of its own bulk's reach. That's about 1e-4 in log-odds, which is 1%
// of an effect as weak as 0.01 across the bulk.
const own_share = 1e-5

// It may miss by this share of another column's reach, which is 1% of an effect of 0.1. This one is
// looser because a mark's pull has large terms, whose rounding is about 1e-16. That's all the room
// it gets when the far values are 1e12 times further out.
const other_share = 1e-4

// It may also miss by this share of its lasso penalty, since that's the minimum for a penalty
// that's only 0.1% away.
const penalty_share = 1e-3

// And it may miss by this share of its terms, for their rounding. Far rows that are in doubt make
// that about 1% of the reach at 1e12, where it swamps the other shares and can hide a weak effect.
// That's why README.md's promise stops there.
const rounding_share = 1e-14

// An imbalance, and how small it has to get.
pub data Miss { size: F64, allowed: F64 }

// Returns none if no candidate has far values, or all are balanced on the scale of the bulks.
pub fn first_miss(
  search: Search,
  regression: Regression,
  candidates: [Int],
  residuals: [F64],
  coefficients: [F64],
) -> Miss? {
  require coefficients.size == regression.width() and residuals.size == regression.height()
  proved require regression.has_columns(candidates)

  weak =
    candidates.filter(column => is_weak(search.penalty.on(regression, column), search.tolerance))
  bulks = weak.map(column => Bulk.of(regression.columns[column].values, residuals))
  shared = shared_room(bulks)
  for at, column in weak {
    room = min(shared, own_room(bulks[at]))
    if room >= search.tolerance { continue }

    pull = Pull.about(bulks[at]?.center else 0.0, regression.columns[column].values, residuals)
    penalty = search.penalty.on(regression, column)
    if pull.miss(penalty, coefficients[column], room) is some(miss) { return miss }
  }

  none
}

// For any stronger penalty, the usual condition is already as strict as the one here.
fn is_weak(penalty: Penalty, tolerance: F64) -> Bool { penalty_share * penalty.lasso < tolerance }

// How far a column's own bulk lets its pull miss.
fn own_room(bulk: Bulk?) -> F64 {
  bulk.map(found => own_share * found.reach) else F64.infinity()
}

// How far all the bulks let any column's pull miss. Far rows that are still in doubt can pass a
// bulk's pull on to another column, such as a mark for those rows.
fn shared_room(bulks: [Bulk?]) -> F64 {
  var room = F64.infinity()
  for bulk in bulks {
    if bulk is some(found) and found.leaves_doubt { room = min(room, other_share * found.reach) }
  }

  room
}

// A column's pull, and how far rounding may have moved it.
data Pull { total: F64, rounding: F64 }

// Measuring from the bulk's center keeps the intercept's miss from drowning the bulk's pull.
fn Pull.about(center: F64, values: [F64], residuals: [F64]) -> Pull {
  require residuals.size == values.size

  terms = List.filled_by(values.size, row => (values[row] - center) * residuals[row])
  Pull { total: math.sum(terms), rounding: rounding_share * math.sum_of(terms, term => term.abs()) }
}

// Returns none if the penalty balances the pull, given this much room.
fn Pull.miss(self, penalty: Penalty, coefficient: F64, room: F64) -> Miss? {
  allowed = room + penalty_share * penalty.lasso + @rounding
  if penalty.is_balanced(coefficient, @total, allowed) { return none }
  Miss { size: penalty.miss(coefficient, @total), allowed }
}

// Most of the rows that the fit is unsure of, or else most of all the rows, lie within `reach` of
// `center`. It `leaves_doubt` if the fit is unsure of any row that's further out.
data Bulk { center: F64, reach: F64, leaves_doubt: Bool = false }

fn Bulk.of(values: [F64], residuals: [F64]) -> Bulk? {
  require residuals.size == values.size

  sure = least_doubt * largest_magnitude(residuals)
  var unsure = List<F64>()
  for row, value in values {
    if residuals[row].abs() >= sure { unsure.push(value) }
  }

  largest = largest_magnitude(values)
  bulk = try (majority(unsure, largest) else majority(values, largest))
  Bulk { ..bulk, leaves_doubt: unsure.any(value => (value - bulk.center).abs() > bulk.reach) }
}

fn majority(values: [F64], largest: F64) -> Bulk? {
  // Boyer and Moore's vote, which ends on one of the majority if there is one.
  var center = 0.0, lead = 0
  for value in values {
    if lead == 0 { center = value }
    lead += if (value - center).abs() <= widest * largest { 1 } else { -1 }
  }

  offsets = values.map(value => value - center).filter(offset => offset.abs() <= widest * largest)
  reach = largest_magnitude(offsets)
  if 2 * offsets.size <= values.size or reach <= narrowest * largest { return none }
  Bulk { center, reach }
}
