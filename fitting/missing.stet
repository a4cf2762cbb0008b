// Stands a column's mean in for its missing values, which are NaNs.

import ./problem { Problem }
import ./vectors { centered }

// A column's value as the model sees it. `means` has one for each column, or is empty if missing
// values aren't filled in.
pub fn filled(value: F64, column: Int, means: [F64]) -> F64 {
  // A known value is never changed.
  claim if not value.is_nan() { identical(result, value) }

  if value.is_nan() and means.get(column) is some(mean) { mean } else { value }
}

// Each column has a finite mean, which was taken from that column of just these rows.
pub spec fn are_means_of(means: [F64], rows: [List<F64>]) -> Bool {
  every row in rows { row.size == means.size }
    and every mean in means { mean.is_finite() }
    and every column, mean in means { is_mean_of(mean, rows, column) }
}

spec fn is_mean_of(mean: F64, rows: [List<F64>], column: Int) -> Bool {
  opaque

  every row in rows { 0 <= column < row.size }
    and mean_of_known(rows.map(row => row[column])) returns found
    and identical(mean, found)
}

pub fn column_means(rows: [List<F64>], width: Size) -> List<F64> {
  proved require every row in rows { row.size == width }

  claim succeeds or fails :out_of_range
  claim if succeeds { result.size == width and are_means_of(result, rows) }

  var means = List<F64>()
  for column in 0..width { means.push(mean_of_known(rows.map(row => row[column]))) }

  means
}

// The mean of the values that aren't missing, or 0 if they all are.
fn mean_of_known(values: [F64]) -> F64 {
  claim succeeds or fails :out_of_range
  claim if succeeds { result.is_finite() }
  claim if every value in values { value.is_nan() } { succeeds and identical(result, 0.0) }

  known = values.filter(value => not value.is_nan())
  if known.is_empty() { return 0.0 }

  // No finite values fail this check. It's here because the prover can't follow the sums.
  mean = centered(known).mean
  if not mean.is_finite() { fail Problem.out_of_range }
  mean
}
