// Takes the units out of columns and outcomes.

import math
import ./missing { filled }
import ./problem { in_range }
import ./regression { Column }
import ./vectors { Centered, centered }

// Numbers whose standard deviation is at most this share of their size differ only by rounding, as
// 0.1 + 0.2 and 0.3 do. Scaling that difference up would make a predictor out of nothing.
const rounding_noise = 2.0 * F64.epsilon()

// The mean and the standard deviation that numbers had in the caller's units.
pub data Scale { mean: F64, spread: F64 }

// Numbers that were centered on 0 and scaled to a vector of length 1, so that a dot product of two
// is their correlation. Constant numbers become zeros, with a spread of 1.
pub data Standardized { values: List<F64>, scale: Scale }

// A spread that underflows can't be divided by. The numbers then count as constant, unless they're
// required, as the outcomes always are.
pub fn standardize(numbers: [F64], is_required: Bool = true) -> Standardized {
  claim if succeeds { result.values.size == numbers.size }
  claim succeeds or fails :out_of_range

  Centered { deviations, exponent, mean } = centered(numbers)
  var values = deviations
  length = math.dot(values, values).sqrt()
  spread = length / F64(values.size).sqrt()
  underflows = spread.ldexp(exponent) < F64.smallest_normal()
  if spread <= rounding_noise or (underflows and not is_required) {
    return Standardized {
      values: List.filled(values.size, 0.0),
      scale: Scale { mean, spread: 1.0 },
    }
  }

  for edit value in values { value /= length }
  Standardized { values, scale: Scale { mean, spread: in_range(spread.ldexp(exponent)) } }
}

// The column was standardized from its known values as they are, with its mean for the others.
pub spec fn is_column_of(
  standardized: Column,
  scale: Scale,
  rows: [List<F64>],
  column: Int,
  means: [F64],
  is_required: Bool,
) -> Bool {
  opaque

  any values: List<F64> {
    values.size == rows.size
      and every at, row in rows {
        0 <= column < row.size
          and if row[column].is_nan() and 0 <= column < means.size {
            identical(values[at], means[column])
          } else {
            identical(values[at], row[column])
          }
      }
      and standardize(values, is_required) returns expected
      and identical(standardized.values, expected.values)
      and identical(scale, expected.scale)
      and standardized.squared_length == 1.0
  }
}

// Returns the columns, and a scale for each.
pub fn standardized_columns(
  rows: [List<F64>],
  width: Size,
  means: [F64],
  required: [Int],
) -> (List<Column>, List<Scale>) {
  proved require every row in rows { row.size == width }

  claim succeeds or fails :out_of_range
  claim if succeeds {
    result.0.size == width and result.1.size == width and every column, standardized in result.0 {
      standardized.values.size == rows.size
        and standardized.is_required == required.has(column)
        and is_column_of(standardized, result.1[column], rows, column, means, required.has(column))
    }
  }

  var columns = List<Column>(), scales = List<Scale>()
  for column in 0..width {
    is_required = required.has(column)
    Standardized { values, scale } =
      standardize(rows.map(row => filled(row[column], column, means)), is_required)

    // A constant column gets this length too, so that it's safe to divide by.
    columns.push(Column { values, squared_length: 1.0, is_required })
    scales.push(scale)
  }

  (columns, scales)
}
