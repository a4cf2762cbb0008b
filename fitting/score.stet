// Pools the folds' errors at one penalty into its score.

import ./problem { positive_in_range }

pub data Score {
  penalty: F64,
  error: F64,  // The mean error over all the rows, each predicted without its fold.
  standard_error: F64,
  fold_errors: List<F64>,  // Each fold's mean error, from the lowest label to the highest.
} where 0.0 <= error <= F64.max_value() and 0.0 <= standard_error <= F64.max_value()

// `share` is the fold's share of the rows, and `errors` has an item for each penalty.
pub data FoldResult { share: F64, errors: List<F64> }

// The score has the penalty, and each fold's error at that step.
spec fn is_score_of(score: Score, results: [FoldResult], step: Int, penalty: F64) -> Bool {
  every fold in results { 0 <= step < fold.errors.size }
    and identical(score.penalty, penalty)
    and identical(score.fold_errors, results.map(fold => fold.errors[step]))
}

pub fn pool(results: [FoldResult], step: Int, penalty: F64) -> Score {
  proved require every fold in results { 0 <= step < fold.errors.size }

  claim succeeds or fails :out_of_range
  claim if succeeds { is_score_of(result, results, step, penalty) }

  error = pooled_error(results, step)
  Score.of(results, step, penalty, error, standard_error_of(results, step, error))
}

// Counts of mistakes often tie, with each other or with the limit of one standard error, and
// rounding mustn't break the tie.
pub fn pool_mistakes(results: [FoldResult], step: Int, penalty: F64, row_count: Size) -> Score {
  proved require every fold in results { 0 <= step < fold.errors.size }

  claim succeeds or fails :out_of_range
  claim if succeeds { is_score_of(result, results, step, penalty) }

  // The rows have a whole number of half mistakes between them.
  halves = 2.0 * F64(row_count)
  error = (pooled_error(results, step) * halves).round() / halves

  // The standard error is rounded up, by as much as its sums could have rounded it down.
  var standard_error = standard_error_of(results, step, error)
  if standard_error > 0.0 {
    standard_error += (F64(results.size) + 4.0) * F64.epsilon() * (error + standard_error)
  }

  Score.of(results, step, penalty, error, standard_error)
}

fn pooled_error(results: [FoldResult], step: Int) -> F64 {
  proved require every fold in results { 0 <= step < fold.errors.size }

  results.sum(fold => fold.share * fold.errors[step])
}

fn standard_error_of(results: [FoldResult], step: Int, error: F64) -> F64 {
  proved require every fold in results { 0 <= step < fold.errors.size }

  // The errors are squares already, and hypot doesn't overflow as squaring them again could.
  var deviation = 0.0
  for fold in results {
    deviation = deviation.hypot(fold.share.sqrt() * (fold.errors[step] - error))
  }

  deviation / F64(results.size - 1).sqrt()
}

fn Score.of(
  results: [FoldResult],
  step: Int,
  penalty: F64,
  error: F64,
  standard_error: F64,
) -> Score {
  proved require every fold in results { 0 <= step < fold.errors.size }

  Score {
    penalty,
    error: checked_error(error),
    standard_error: checked_error(standard_error),
    fold_errors: results.map(fold => fold.errors[step]),
  }
}

// Pooling can overflow or underflow, even though each fold's error is in range.
fn checked_error(error: F64) -> F64 {
  if error == 0.0 { 0.0 } else { positive_in_range(error) }
}
