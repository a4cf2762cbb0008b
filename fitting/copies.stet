// Finds the columns that repeat another in other units, which the lasso leaves out.

import math
import ./regression { Column, Regression }
import ./standardizing { Scale }
import ./vectors { largest_magnitude }

// A column that varies only in its last digits is nearly all rounding. Without this limit, it would
// pass for a copy of any column that's a little like it.
const coarsest_rounding = 1e-3

// How far rounding may have moved the standardized values. A conversion rounds each number in
// proportion to its size and not the spread, and the standardizing rounds once for each row.
fn rounding(scale: Scale, height: Size) -> F64 {
  relative_size = (scale.mean / scale.spread).hypot(1.0)
  min((16.0 * relative_size + F64(height)) * F64.epsilon(), coarsest_rounding)
}

// Standardizing takes out a multiple and a constant, and leaves just a sign.
fn are_copies(regression: Regression, scales: [Scale], column: Int, other: Int) -> Bool {
  require scales.size == regression.width()
  require 0 <= column < scales.size and 0 <= other < scales.size

  (a, b) = (regression.columns[column].values, regression.columns[other].values)
  sign = 1.0.copysign(math.dot(a, b))
  distance = math.sum_of_pairs(a, b, (x, y) => (x - sign * y).powi(2)).sqrt()
  distance <= rounding(scales[column], a.size) + rounding(scales[other], b.size)
}

// Of two copies, whether the first is left out for the sake of the other.
fn gives_way(columns: [Column], column: Int, other: Int) -> Bool {
  require 0 <= column < columns.size and 0 <= other < columns.size

  not columns[column].is_required and (columns[other].is_required or other < column)
}

// The column isn't required, and it's a copy of one that is, or of a lower-numbered one.
pub spec fn is_redundant(regression: Regression, scales: [Scale], column: Int) -> Bool {
  if not (0 <= column < regression.width() and scales.size == regression.width()) { return false }

  not regression.columns[column].is_required and any other, original in regression.columns {
    (original.is_required or other < column) and are_copies(regression, scales, column, other)
  }
}

// Returns a drift for each column that's left out, and none for the others. That's how far rounding
// may have moved it from a column that stays, which it may copy by way of others that don't.
pub fn find_copies(regression: Regression, scales: [Scale]) -> List<F64?> {
  require scales.size == regression.width()

  claim result.size == regression.width()
  claim every column, drift in result { drift is none or is_redundant(regression, scales, column) }

  projections = projections_of(regression, scales)
  sorted = projections.sorted_by(projection => projection.extent)
  coarsest = largest_magnitude(projections.map(projection => projection.rounding))

  var drifts = List<F64?>.filled(regression.width(), none)
  for column, own in projections {
    reach = own.rounding + coarsest
    for other in sorted[sorted.partition_point(lower => lower.extent < own.extent - reach)..] {
      if other.extent > own.extent + reach { break }
      if (other.extent - own.extent).abs() > own.rounding + other.rounding { continue }
      if not gives_way(regression.columns, column, other.column) { continue }

      if are_copies(regression, scales, column, other.column) {
        drifts[column] = own.rounding + other.rounding + (drifts[other.column] else 0.0)
        break
      }
    }
  }

  drifts
}

// A column's extent in an arbitrary direction. Two extents are no further apart than their columns
// are, whatever their signs, so only columns with near extents have to be compared.
data Projection { column: Int, extent: F64, rounding: F64 }

fn projections_of(regression: Regression, scales: [Scale]) -> List<Projection> {
  require scales.size == regression.width()

  claim result.size == scales.size
    and every projection in result { 0 <= projection.column < scales.size }

  height = regression.height()
  direction = List.filled_by(height, row => F64(row).powi(2).sin() / F64(height).sqrt())
  List.filled_by(scales.size, column => Projection {
    column,
    extent: math.dot(regression.columns[column].values, direction).abs(),
    rounding: rounding(scales[column], height),
  })
}
