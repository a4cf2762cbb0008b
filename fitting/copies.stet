// Finds the columns that repeat another in other units, which the lasso leaves out.

import math
import ./standardizing { Standardized }
import ./vectors { largest_magnitude }

// A column that varies only in its last digits is nearly all rounding. Without this limit, it would
// pass for a copy of any column that's a little like it.
const coarsest_rounding = 1e-3

// How far rounding may have moved the standardized values. A conversion rounds each number in
// proportion to its size and not the spread, and the standardizing rounds once for each row.
fn rounding(column: Standardized) -> F64 {
  relative_size = (column.mean / column.spread).hypot(1.0)
  min((16.0 * relative_size + F64(column.values.size)) * F64.epsilon(), coarsest_rounding)
}

// Standardizing takes out a multiple and a constant, and leaves just a sign.
fn are_copies(a: Standardized, b: Standardized) -> Bool {
  require a.values.size == b.values.size

  sign = 1.0.copysign(math.dot(a.values, b.values))
  distance = math.sum_of_pairs(a.values, b.values, (x, y) => (x - sign * y).powi(2)).sqrt()
  distance <= rounding(a) + rounding(b)
}

// Of two copies, whether the first is left out for the sake of the other.
fn gives_way(is_required: [Bool], column: Int, other: Int) -> Bool {
  require 0 <= column < is_required.size and 0 <= other < is_required.size

  not is_required[column] and (is_required[other] or other < column)
}

// The column isn't required, and it's a copy of one that is, or of a lower-numbered one.
pub spec fn is_redundant(columns: [Standardized], is_required: [Bool], column: Int) -> Bool {
  if not (0 <= column < columns.size and is_required.size == columns.size) { return false }

  not is_required[column] and any other, original in columns {
    (is_required[other] or other < column)
      and original.values.size == columns[column].values.size
      and are_copies(columns[column], original)
  }
}

// Returns a drift for each column that's left out, and none for the others. That's how far rounding
// may have moved it from a column that stays, which it may copy by way of others that don't.
pub fn find_copies(columns: [Standardized], is_required: [Bool], height: Size) -> List<F64?> {
  require is_required.size == columns.size
  proved require every column in columns { column.values.size == height }

  claim result.size == columns.size
  claim every column, drift in result {
    drift is none or is_redundant(columns, is_required, column)
  }

  marks = marks_of(columns, height)
  sorted = marks.sorted_by(mark => mark.extent)
  coarsest = largest_magnitude(marks.map(mark => mark.rounding))

  var drifts = List<F64?>.filled(columns.size, none)
  for column, mark in marks {
    reach = mark.rounding + coarsest
    for other in sorted[sorted.partition_point(lower => lower.extent < mark.extent - reach)..] {
      if other.extent > mark.extent + reach { break }
      if (other.extent - mark.extent).abs() > mark.rounding + other.rounding { continue }
      if not gives_way(is_required, column, other.column) { continue }

      if are_copies(columns[column], columns[other.column]) {
        drifts[column] = mark.rounding + other.rounding + (drifts[other.column] else 0.0)
        break
      }
    }
  }

  drifts
}

// A column's extent in an arbitrary direction. Two extents are no further apart than their columns
// are, whatever their signs, so only columns with near extents have to be compared.
data Mark { column: Int, extent: F64, rounding: F64 }

fn marks_of(columns: [Standardized], height: Size) -> List<Mark> {
  proved require every column in columns { column.values.size == height }

  claim result.size == columns.size and every mark in result { 0 <= mark.column < columns.size }

  direction = List.filled_by(height, row => F64(row).powi(2).sin() / F64(height).sqrt())
  List.filled_by(columns.size, column => Mark {
    column,
    extent: math.dot(columns[column].values, direction).abs(),
    rounding: rounding(columns[column]),
  })
}
