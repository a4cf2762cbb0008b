// Checks the cross-validation of yes-or-no outcomes.
import random
import sparsepath { Options, Selection, cross_validate, trace_path }
import ./samples { Sample, extremes, in_turn, listed, relapses, staircase }

fn validated(sample: Sample, folds: [Int], options: Options = Options {}) -> Selection {
  cross_validate(sample.rows, sample.outcomes, folds, Options { ..options, yes_or_no: true })
}

const five_steps = Options { penalties: [0.5, 0.2, 0.1, 0.05, 0.01] }

test "a held-out row's error is its deviance" {
  Selection { scores, best, recommended, .. } = validated(relapses(), in_turn(12, 3), five_steps)
  expect listed(scores.map(score => score.error)) == "1.4293, 1.2977, 1.0311, 0.9032, 1.2001"
  expect listed(scores.map(score => score.standard_error))
    == "0.0215, 0.0392, 0.2127, 0.3991, 0.7727"
  expect best == 3 and recommended == 1
}

test "scoring by mistakes counts wrong calls, and changes no fit" {
  Selection { path, scores, best, recommended } =
    validated(relapses(), in_turn(12, 3), Options { ..five_steps, score_by_mistakes: true })
  expect listed(scores.map(score => score.error)) == "0.5000, 0.4167, 0.2500, 0.1667, 0.2500"
  expect listed(scores.map(score => score.standard_error)) == "0, 0.0833, 0.1443, 0.1667, 0.1443"
  expect best == 3 and recommended == 2
  expect path == validated(relapses(), in_turn(12, 3), five_steps).path
}

// Without fold 1 this is the staircase, and without fold 0 it's separated the other way.
fn with_outlier() -> (Sample, List<Int>) {
  Sample { rows, outcomes } = staircase()
  (Sample { rows: rows + [[1000.0], [3.0]], outcomes: outcomes + [0.0, 1.0] }, [0, 0, 0, 0, 1, 1])
}

test "a row that was thought impossible has a limited error" {
  (sample, folds) = with_outlier()
  score = validated(sample, folds, Options { penalties: [0.1] }).scores[0]
  expect listed(score.fold_errors) == "2.4141, 11.8417" and listed([score.error]) == "5.5566"
}

test "if only folds are separated, the failure names the lowest" {
  (sample, folds) = with_outlier()
  options = each(Options { penalties: [0.1], required: [0] }, Options { penalties: [0.1, 0.0] })
  expect trace_path(sample.rows, sample.outcomes, Options { ..options, yes_or_no: true }) succeeds
  expect validated(sample, folds, options) fails :separated_in_fold(0)
  expect validated(sample, [9, 9, 9, 9, -4, -4], options) fails :separated_in_fold(-4)
  expect validated(sample, [1, 2, 3, 4, 5, 6], options) fails :separated_in_fold(5)
  expect validated(staircase(), [0, 1, 2, 3], options) fails :separated
}

test "if no column would enter, the one penalty is 0, and a fold can be separated at it" {
  sample = Sample { ..staircase(), outcomes: [1.0, 0.0, 0.0, 1.0] }
  expect trace_path(sample.rows, sample.outcomes, Options { yes_or_no: true }).penalties() == [0.0]
  expect validated(sample, [0, 1, 2, 3]) fails :separated_in_fold(0)
  expect validated(sample, [0, 1, 2, 3], five_steps) succeeds
}

test "the rows outside each fold need a yes and a no, but those inside don't" {
  expect validated(staircase(), [7, 7, 3, 3]) fails :one_sided_fold(3)
  expect validated(staircase(), [7, 7, 3, 4]) fails :one_sided_fold(7)
  expect validated(staircase(), [0, 1, 2, 3]) succeeds
}

test "bad input is refused, though the table is separated too" {
  options = Options { required: [0] }
  expect validated(staircase(), [7, 7, 3, 3], options) fails :one_sided_fold(3)
  expect validated(staircase(), [7, 7, 7, 7], options) fails :too_few_folds
  expect validated(staircase(), [7, 3], options) fails :fold_count(_)

  // A bad table is named ahead of the folds that it spoils.
  expect validated(Sample { ..staircase(), outcomes: [1.0, 1.0, 1.0, 1.0] }, [
    0, 1, 2, 3,
  ]) fails :lacks_no
  expect validated(Sample { ..staircase(), outcomes: [0.0, 0.5, 2.0, 1.0] }, [
    0, 1, 2, 3,
  ]) fails :not_yes_or_no(1)
}

// A table with shuffled folds of unequal size. Two folds have a yes, and two have a no.
fn table_and_folds(seed: u64) -> (Sample, List<Int>) {
  var rng = random.new(seed)
  var sample = samples.correlated(rng.next(), rng.between(8, 20), 7, 0.4).split_at_median()
  fold_count = rng.between(2, 6)
  var folds = sample.rows.map(_ => 5 - 3 * rng.below(fold_count))
  for row in 0..4 {
    (sample.outcomes[row], folds[row]) = (F64(row % 2), 5 - 3 * (row / 2))
  }

  (sample, folds)
}

// For each fold and each step, the probability that each held-out row's outcome was given.
fn chances(sample: Sample, folds: [Int], options: Options) -> List<List<List<F64>>> {
  all = List.filled_by(folds.size, row => row)
  Set.of(folds).keys().sorted().map(label => {
    others = all.filter(row => folds[row] != label)
    path = trace_path(
      others.map(row => sample.rows[row]),
      others.map(row => sample.outcomes[row]),
      Options { ..options, yes_or_no: true },
    )
    path.fits.map(fit => all.filter(row => folds[row] == label).map(row => {
      (1.0 - sample.outcomes[row] - fit.predict(sample.rows[row])).abs()
    }))
  })
}

test "deviances match a plain version, on shuffled folds of unequal size" (
  seed: u64,
  is_lasso: Bool,
) {
  (sample, folds) = table_and_folds(seed)
  options = Options { lasso_share: if is_lasso { 1.0 } else { 0.4 }, penalties: [0.3, 0.05, 1e-4] }
  by_fold = chances(sample, folds, options)
  for step, score in validated(sample, folds, options).scores {
    totals =
      by_fold.map(steps => steps[step].sum(chance => (1.0 / chance.clamp(1e-5, 1.0).powi(2)).ln()))
    error = totals.sum() / F64(folds.size)
    expect score.error.is_near(error, 1e-12)

    var scatter = 0.0
    for fold, total in totals {
      size = F64(by_fold[fold][step].size)
      expect score.fold_errors[fold].is_near(total / size, 1e-12)
      scatter += size * (total / size - error).powi(2)
    }

    expect score.standard_error.is_near(
      (scatter / F64(folds.size * (totals.size - 1))).sqrt(),
      1e-12,
    )
  }
}

test "scored by mistakes, the best and recommended steps are those of exact arithmetic" (
  seed: u64,
) {
  (sample, folds) = table_and_folds(seed)
  selection =
    validated(sample, folds, Options { steps: 12, last_ratio: 0.05, score_by_mistakes: true })
  by_fold = chances(sample, folds, Options { penalties: selection.path.penalties() })
  halves = by_fold.map(steps => steps.map(rows => {
    rows.count(chance => chance < 0.499999) + rows.count(chance => chance <= 0.500001)
  }))

  n = folds.size
  totals = List.filled_by(selection.scores.size, step => halves.sum(counts => counts[step]))
  expect selection.scores.map(score => score.error) == totals.map(total => F64(total) / F64(2 * n))

  best = totals.find_min_by(total => total) else panic("there's a step")
  expect selection.best == best

  // In halves of a mistake, the squared standard error is `scatter / divisor`.
  sizes = by_fold.map(steps => steps[0].size)
  var product = 1, scatter = 0
  for size in sizes { product *= size }
  for fold, size in sizes {
    scatter += (n * halves[fold][best] - size * totals[best]).pow(2) * (product / size)
  }

  divisor = product * n * (sizes.size - 1)
  expect (F64(2 * n) * selection.scores[best].standard_error).is_near(
    (F64(scatter) / F64(divisor)).sqrt(),
    1e-12,
  )
  expect totals.find_where(total => (total - totals[best]).pow(2) * divisor <= scatter)
    == selection.recommended
}

test "ten folds of a wide table need few sweeps, and find the real predictors" {
  set_time_limit(120s)
  sample = samples.correlated(1, 100, 500, 0.3).split_at_median()
  selection = validated(sample, in_turn(100, 10), Options { max_sweeps: 200 })
  expect selection.scores.size == 100
  expect selection.path.entries[..2].map(entry => entry.column) == [0, 3]
  expect [0, 3].all(column => selection.model().predictors().has(column))
}

test "extreme numbers give finite deviances or say that they can't" (picks: [u8; 12]) {
  numbers = picks.map(pick => extremes[pick % 8])
  rows = List.filled_by(6, row => copy numbers[2 * row..2 * row + 2])
  sample = Sample { rows, outcomes: [0.0, 0.0, 0.0, 1.0, 1.0, 1.0] }
  selection = validated(sample, in_turn(6, 3), Options { steps: 4 }) catch problem {
    expect problem == :out_of_range
      or (problem is :separated_in_fold(_)
        and trace_path(rows, sample.outcomes, Options { yes_or_no: true }).penalties() == [0.0])
    return
  }

  expect selection.scores.all(score => score.fold_errors.all(error => 0.0 <= error < 23.03))
}
