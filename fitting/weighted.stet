// The least-squares problem that one step of a logistic fit solves.

import math
import ./regression { Column, Regression }
import ./vectors { subtract_multiple }

// `means` has the weighted mean that was taken out of each column.
pub data Weighted { regression: Regression, means: List<F64> }
  where means.size == regression.columns.size

// The problem in just the `chosen` columns, where each row counts by its weight. At these
// coefficients, which are one for each chosen column, a row's residual times its weight is its
// `pull`.
pub fn Weighted.of(
  plain: Regression,
  chosen: [Int],
  weights: [F64],
  pulls: [F64],
  coefficients: [F64],
) -> Weighted {
  require weights.size == plain.height() and pulls.size == plain.height()
  require coefficients.size == chosen.size
  proved require plain.has_columns(chosen)

  claim result.regression.width() == chosen.size

  roots = weights.map(weight => weight.sqrt())
  total = math.sum(weights)
  var columns = List<Column>(), means = List<F64>()
  columns.reserve(chosen.size)
  means.reserve(chosen.size)
  for at, column in chosen {
    invariant columns.size == at and means.size == at
    invariant every earlier in columns { earlier.values.size == roots.size }

    Column { values: unweighted, is_required, .. } = plain.columns[column]
    mean = math.dot(unweighted, weights) / total
    values = List.filled_by(roots.size, row => roots[row] * (unweighted[row] - mean))
    squared_length = math.dot(values, values)
    columns.push(Column { values, squared_length, is_required })
    means.push(mean)
  }

  var outcomes =
    List.filled_by(roots.size, row => if roots[row] == 0.0 { 0.0 } else { pulls[row] / roots[row] })
  for at, column in columns {
    subtract_multiple(edit outcomes, -coefficients[at], column.values)
  }

  Weighted { regression: Regression.new(columns, outcomes), means }
}
