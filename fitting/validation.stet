// Scores each penalty on rows that its models weren't fitted on.

import math
import ./fit { Fit }
import ./folds { are_good_folds, fold_labels, leave_yes_and_no, leaves }
import ./input { is_good_input }
import ./options { Options, are_falling }
import ./path { trace_fits }
import ./problem { Problem, in_range }
import ./score { FoldResult, Score, pool, pool_mistakes }

// For scoring, what happened is never less likely than this, so that one row can't outweigh the
// rest.
const least_probability = 0.00001

// A probability that's this near a half is no call, and counts as half a mistake.
const toss_up = 0.000001

// Some of the table's rows.
data Subset { rows: List<List<F64>> = [], outcomes: List<F64> = [] }
  where outcomes.size == rows.size

fn Subset.add(edit self, take row: List<F64>, outcome: F64) {
  @rows.push(row)
  @outcomes.push(outcome)
}

// What a cross-validation is given, gathered for its claims.
pub spec data Inputs {
  rows: List<List<F64>>,
  outcomes: List<F64>,
  folds: List<Int>,
  penalties: List<F64>,
  options: Options,
}

// Each score has an error for each fold, from the lowest label to the highest.
pub spec fn is_cross_validated(scores: [Score], inputs: Inputs) -> Bool {
  labels = inputs.folds.sorted().deduped()
  every step, score in scores {
    score.fold_errors.size == labels.size and every fold, label in labels {
      is_held_out_error(score.fold_errors[fold], inputs, label, step)
    }
  }
}

// The error was measured on exactly the rows that have the label. Its model is that step of a path
// that was traced from exactly the other rows, with the given penalties and options.
spec fn is_held_out_error(error: F64, inputs: Inputs, label: Int, step: Int) -> Bool {
  opaque

  any training: Subset, held_out: Subset, options: Options {
    holds_rows(training, outside(inputs.folds, label), inputs.rows, inputs.outcomes)
      and holds_rows(held_out, inside(inputs.folds, label), inputs.rows, inputs.outcomes)
      and options.penalties is some(given)
      and identical(given, inputs.penalties)
      and identical(options, Options { ..inputs.options, penalties: options.penalties })
      and trace_fits(training.rows, training.outcomes, options) returns path
      and 0 <= step < path.fits.size
      and mean_error(path.fits[step], held_out, options.score_by_mistakes) returns measured
      and identical(error, measured)
  }
}

spec fn inside(folds: [Int], label: Int) -> [Int] {
  range_list(0, folds.size).filter(row => folds[row] == label)
}

spec fn outside(folds: [Int], label: Int) -> [Int] {
  range_list(0, folds.size).filter(row => folds[row] != label)
}

// The subset is the rows at these positions, each with its own outcome.
spec fn holds_rows(subset: Subset, positions: [Int], rows: [List<F64>], outcomes: [F64]) -> Bool {
  subset.rows.size == positions.size and every index, at in positions {
    0 <= at < min(rows.size, outcomes.size)
      and identical(subset.rows[index], rows[at])
      and identical(subset.outcomes[index], outcomes[at])
  }
}

pub fn score_penalties(
  rows: [List<F64>],
  outcomes: [F64],
  folds: [Int],
  penalties: [F64],
  options: Options,
) -> List<Score> {
  require outcomes.size == rows.size

  spec inputs = Inputs { rows, outcomes, folds, penalties, options }

  claim if succeeds { are_good_folds(folds, rows.size) }
  claim if is_good_input(rows, outcomes, options)
      and are_falling(penalties)
      and are_good_folds(folds, rows.size)
      and if options.yes_or_no { leave_yes_and_no(folds, outcomes) } {
    succeeds
      or fails :not_converged | :out_of_range
      or (options.yes_or_no and fails :separated_in_fold(_))
  }

  claim if succeeds { identical(result.map(score => score.penalty), penalties) }
  claim if succeeds { is_cross_validated(result, inputs) }

  labels = fold_labels(folds, rows.size)
  var results = List<FoldResult>()
  for done, label in labels {
    invariant results.size == done
    invariant every fold in results { fold.errors.size == penalties.size }
    invariant every fold, scored in results {
      every step, error in scored.errors { is_held_out_error(error, inputs, labels[fold], step) }
    }

    results.push(score_fold(rows, outcomes, folds, label, penalties, options))
  }

  var scores = List<Score>()
  for step, penalty in penalties {
    scores.push(
      if options.score_by_mistakes {
        pool_mistakes(results, step, penalty, rows.size)
      } else {
        pool(results, step, penalty)
      }
    )
  }

  scores
}

// Fits a path without one fold's rows, and tries each of its fits on them.
fn score_fold(
  rows: [List<F64>],
  outcomes: [F64],
  folds: [Int],
  label: Int,
  penalties: [F64],
  options: Options,
) -> FoldResult {
  require outcomes.size == rows.size and folds.size == rows.size
  proved require folds.has(label)

  spec inputs = Inputs { rows, outcomes, folds, penalties, options }

  claim if is_good_input(rows, outcomes, options)
      and are_falling(penalties)
      and are_good_folds(folds, rows.size)
      and if options.yes_or_no { leave_yes_and_no(folds, outcomes) } {
    succeeds
      or fails :not_converged | :out_of_range
      or (options.yes_or_no and fails :separated_in_fold(_))
  }

  claim if succeeds { result.errors.size == penalties.size }
  claim if succeeds {
    every step, error in result.errors { is_held_out_error(error, inputs, label, step) }
  }

  // Every fold takes the same penalties, so that their errors can be compared step by step.
  fold_options = Options { ..options, penalties: copy penalties }

  (training, held_out) = split(rows, outcomes, folds, label)
  prove if leaves(folds, outcomes, label, 1.0) {
    any outcome in training.outcomes { outcome == 1.0 }
  }

  prove if leaves(folds, outcomes, label, 0.0) {
    any outcome in training.outcomes { outcome == 0.0 }
  }

  path = trace_fits(training.rows, training.outcomes, fold_options) catch :separated {
    fail Problem.separated_in_fold(label)
  }

  var errors = List<F64>()
  for fit in path.fits {
    errors.push(mean_error(fit, held_out, options.score_by_mistakes))
  }

  FoldResult { share: F64(held_out.rows.size) / F64(rows.size), errors }
}

fn split(rows: [List<F64>], outcomes: [F64], folds: [Int], label: Int) -> (Subset, Subset) {
  require outcomes.size == rows.size and folds.size == rows.size

  claim holds_rows(result.0, outside(folds, label), rows, outcomes)
  claim holds_rows(result.1, inside(folds, label), rows, outcomes)

  var training = Subset {}, held_out = Subset {}
  for at, fold in folds {
    invariant holds_rows(training, outside(folds[..at], label), rows, outcomes)
    invariant holds_rows(held_out, inside(folds[..at], label), rows, outcomes)

    edit subset = if fold == label { held_out } else { training }
    subset.add(rows[at], outcomes[at])
  }

  (training, held_out)
}

fn mean_error(fit: Fit, subset: Subset, by_mistakes: Bool) -> F64 {
  claim if every row in subset.rows { fit.accepts(row) } { succeeds or fails :out_of_range }

  if not fit.yes_or_no { return mean_squared_error(fit, subset) }

  var total = 0.0
  for at, row in subset.rows {
    (probability, is_yes) = (fit.predict(row), subset.outcomes[at] == 1.0)
    total += if by_mistakes { mistake(probability, is_yes) } else { deviance(probability, is_yes) }
  }

  total / F64(subset.rows.size)
}

fn deviance(probability: F64, is_yes: Bool) -> F64 {
  -2.0 * max(if is_yes { probability } else { 1.0 - probability }, least_probability).ln()
}

fn mistake(probability: F64, is_yes: Bool) -> F64 {
  if (probability - 0.5).abs() <= toss_up { return 0.5 }
  if (probability > 0.5) == is_yes { 0.0 } else { 1.0 }
}

fn mean_squared_error(fit: Fit, subset: Subset) -> F64 {
  claim if every row in subset.rows { fit.accepts(row) } { succeeds or fails :out_of_range }

  var misses = List<F64>()
  for at, row in subset.rows { misses.push(subset.outcomes[at] - fit.predict(row)) }

  // An error that only underflowed to zero would make every penalty look perfect.
  if misses.all(miss => miss == 0.0) { return 0.0 }
  in_range(math.dot(misses, misses) / F64(misses.size))
}
