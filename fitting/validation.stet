// Scores each penalty on rows that its models weren't fitted on.

import math
import ./fit { Fit }
import ./options { Options }
import ./path { trace_path }
import ./problem { Mismatch, Problem, in_range, positive_in_range }

pub data Score {
  penalty: F64,
  error: F64,  // The mean squared error over all the rows, each predicted without its fold.
  standard_error: F64,
  fold_errors: List<F64>,  // Each fold's mean squared error, from the lowest label to the highest.
} where 0.0 <= error <= F64.max_value() and 0.0 <= standard_error <= F64.max_value()

// Some of the table's rows.
data Subset { rows: List<List<F64>> = [], outcomes: List<F64> = [] }
  where outcomes.size == rows.size

fn Subset.add(edit self, take row: List<F64>, outcome: F64) {
  @rows.push(row)
  @outcomes.push(outcome)
}

// `share` is the fold's share of the rows, and `errors` has an item for each penalty.
data FoldResult { share: F64, errors: List<F64> }

pub fn score_penalties(
  rows: [List<F64>],
  outcomes: [F64],
  folds: [Int],
  penalties: [F64],
  options: Options,
) -> List<Score> {
  require outcomes.size == rows.size

  claim if succeeds { identical(result.map(score => score.penalty), penalties) }

  var results = List<FoldResult>()
  for label in fold_labels(folds, rows.size) {
    invariant every fold in results { fold.errors.size == penalties.size }

    results.push(score_fold(rows, outcomes, folds, label, penalties, options))
  }

  var scores = List<Score>()
  for step, penalty in penalties { scores.push(pool(results, step, penalty)) }
  scores
}

// Fits a path without one fold's rows, and tries each of its fits on them.
fn score_fold(
  rows: [List<F64>],
  outcomes: [F64],
  folds: [Int],
  label: Int,
  penalties: [F64],
  options: Options,
) -> FoldResult {
  require outcomes.size == rows.size and folds.size == rows.size

  claim if succeeds { result.errors.size == penalties.size }

  // Every fold takes the same penalties, so that their errors can be compared step by step.
  fold_options = Options { ..options, penalties: copy penalties }

  (training, held_out) = split(rows, outcomes, folds, label)
  path = trace_path(training.rows, training.outcomes, fold_options)
  errors = path.fits.map(fit => mean_squared_error(fit, held_out))
  FoldResult { share: F64(held_out.rows.size) / F64(rows.size), errors }
}

fn fold_labels(folds: [Int], row_count: Size) -> List<Int> {
  if folds.size != row_count {
    fail Problem.fold_count(Mismatch { expected: row_count, found: folds.size })
  }

  var labels = folds.sorted()
  labels.dedup()
  if labels.size < 2 { fail Problem.too_few_folds }
  labels
}

fn split(rows: [List<F64>], outcomes: [F64], folds: [Int], label: Int) -> (Subset, Subset) {
  require outcomes.size == rows.size and folds.size == rows.size

  var training = Subset {}, held_out = Subset {}
  for at, fold in folds {
    edit subset = if fold == label { held_out } else { training }
    subset.add(rows[at], outcomes[at])
  }

  (training, held_out)
}

fn mean_squared_error(fit: Fit, subset: Subset) -> F64 {
  var misses = List<F64>()
  for at, row in subset.rows { misses.push(subset.outcomes[at] - fit.predict(row)) }

  // An error that only underflowed to zero would make every penalty look perfect.
  if misses.all(miss => miss == 0.0) { return 0.0 }
  in_range(math.dot(misses, misses) / F64(misses.size))
}

fn pool(results: [FoldResult], step: Int, penalty: F64) -> Score {
  proved require every fold in results { 0 <= step < fold.errors.size }

  claim if succeeds { identical(result.penalty, penalty) }

  error = results.sum(fold => fold.share * fold.errors[step])

  // The errors are squares already, and hypot doesn't overflow as squaring them again could.
  var deviation = 0.0
  for fold in results {
    deviation = deviation.hypot(fold.share.sqrt() * (fold.errors[step] - error))
  }

  Score {
    penalty,
    error: checked_error(error),
    standard_error: checked_error(deviation / F64(results.size - 1).sqrt()),
    fold_errors: results.map(fold => fold.errors[step]),
  }
}

// Pooling can overflow or underflow, even though each fold's error is in range.
fn checked_error(error: F64) -> F64 {
  if error == 0.0 { 0.0 } else { positive_in_range(error) }
}
