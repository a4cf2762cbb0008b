// Stands a column's mean in for its missing values, which are NaNs.

import ./problem { Problem }
import ./vectors { centered }

// A column's value as the model sees it. `means` has one for each column, or is empty if missing
// values aren't filled in.
pub fn filled(value: F64, column: Int, means: [F64]) -> F64 {
  if value.is_nan() and means.get(column) is some(mean) { mean } else { value }
}

// The mean of the values that aren't missing, or 0 if they all are.
pub fn mean_of_known(values: [F64]) -> F64 {
  known = values.filter(value => not value.is_nan())
  if known.is_empty() { return 0.0 }

  // No finite values fail this check. It's here because the prover can't follow the sums.
  mean = centered(known).mean
  if not mean.is_finite() { fail Problem.out_of_range }
  mean
}
