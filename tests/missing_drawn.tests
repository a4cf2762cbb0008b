// Checks the rules of `fill_missing` on drawn tables, and in the folds.
import random
import sparsepath { Fit, FitPath, Options, Problem, Selection, cross_validate, trace_path }
import ./samples { Sample, extremes, in_turn }

fn without_means(path: FitPath) -> FitPath {
  FitPath { ..path, fits: path.fits.map(fit => Fit { ..fit, means: [] }) }
}

type Answer = selected(Selection) | refused(Problem)

// All that a cross-validation answers, apart from the means.
fn answer(sample: Sample, options: Options) -> Answer {
  selection = cross_validate(
    sample.rows,
    sample.outcomes,
    in_turn(sample.rows.size, 3),
    options,
  ) catch problem {
    return :refused(problem)
  }

  :selected(Selection { ..selection, path: without_means(selection.path) })
}

// A table that's ordinary, full of ties, or made of extreme numbers. Each of three folds leaves
// both a yes and a no.
fn table_and_options(edit rng: random.Rng) -> (Sample, Options) {
  var sample = samples.correlated(rng.next(), rng.between(6, 12), 7, 0.4)
  match rng.below(3) {
    0 => sample.rows = sample.rows.map(row => row.map(_ => F64(rng.between(-1, 1))))
    1 => sample.rows = sample.rows.map(row => row[..2].map(_ => extremes[rng.below(8)]))
    else => {}
  }

  yes_or_no = rng.below(2) == 0
  if yes_or_no {
    sample.outcomes = List.filled_by(sample.rows.size, row => F64(row % 2))
  }

  options = Options {
    lasso_share: [1.0, 0.5][rng.below(2)],
    required: List.filled_by(rng.below(2), _ => rng.below(2)),
    steps: 4,
    last_ratio: 0.05,
    yes_or_no,
  }

  (sample, options)
}

test "a table with no gaps gets exactly the same answer with the option" (seed: u64) {
  var rng = random.new(seed)
  (sample, options) = table_and_options(edit rng)
  expect answer(sample, Options { ..options, fill_missing: true }) == answer(sample, options)
}

fn filled_by_hand(row: [F64], means: [F64]) -> List<F64> {
  List.filled_by(row.size, column => if row[column].is_nan() { means[column] } else { row[column] })
}

test "a table with gaps gets exactly the path and predictions of one that's filled by hand" (
  seed: u64,
) {
  var rng = random.new(seed)
  (whole, options) = table_and_options(edit rng)
  sample = whole.with_gaps(rng.next(), rng.between(1, 6))
  filling = Options { ..options, fill_missing: true }

  // With these outcomes nothing is fitted, so nothing can fail.
  zeros = sample.rows.map(_ => 0.0)
  flat = trace_path(sample.rows, zeros, Options { fill_missing: true })
  means = flat.fits[0].means
  rows = sample.rows.map(row => filled_by_hand(row, means))
  path = trace_path(sample.rows, sample.outcomes, filling) catch problem {
    expect trace_path(rows, sample.outcomes, options) fails (found) and found == problem
    return
  }

  expected = trace_path(rows, sample.outcomes, options)
  expect without_means(path) == expected
  for step, fit in path.fits {
    expect fit.means == means
    for at, row in sample.rows {
      expect fit.predict(row) == expected.fits[step].predict(rows[at])
    }
  }
}

test "gaps are never refused, and put no NaN in a result, even if every value is one" (seed: u64) {
  var rng = random.new(seed)
  (whole, options) = table_and_options(edit rng)
  sample = whole.with_gaps(rng.next(), rng.between(1, 6))
  filling = Options { ..options, fill_missing: true }
  selection = cross_validate(
    sample.rows,
    sample.outcomes,
    in_turn(sample.rows.size, 3),
    filling,
  ) catch problem {
    is_extreme = whole.rows[0].size == 2
    expect (is_extreme and problem == :out_of_range)
      or (options.yes_or_no and problem is :separated | :separated_in_fold(_))
    return
  }

  for step, fit in selection.path.fits {
    score = selection.scores[step]
    blank = fit.predict(fit.means.map(_ => F64.nan()))
    numbers = [fit.penalty, fit.intercept, blank, score.error, score.standard_error]
    expect (fit.coefficients + fit.means + score.fold_errors + numbers).all(
      number => number.is_finite()
    )
  }
}

test "copies with the same gaps are still copies, in any units" (seed: u64) {
  var rng = random.new(seed)
  var sample = samples.correlated(rng.next(), rng.between(6, 200), 7, 0.4)
    .with_gaps(rng.next(), rng.between(2, 6))
  unit = [1.0, -1.0, 1.8, -0.3048, 1e-100, 1e100][rng.below(6)]
  origin = [0.0, 5.0, -273.15, 1e6, 1.7e9][rng.below(5)]
  for edit row in sample.rows { row.push((row[0] + origin) * unit) }

  path = trace_path(sample.rows, sample.outcomes, Options { steps: 5, fill_missing: true })
  expect path.fits.all(fit => fit.coefficients[7] == 0.0)
}

test "a held-out row has no say in the means that its fold is fitted and scored with" {
  yes_or_no = each(false, true)
  var sample = samples.relapses()
  options = Options { penalties: [0.1], yes_or_no, fill_missing: true }

  // Column 0 is only known in fold 0, and rows 1 and 3 lack column 2.
  for at in 0..12 {
    if at % 3 != 0 { sample.rows[at][0] = F64.nan() }
  }

  (sample.rows[1][2], sample.rows[3][2]) = (F64.nan(), F64.nan())
  found = cross_validate(sample.rows, sample.outcomes, in_turn(sample.rows.size, 3), options)

  // Outside fold 0, column 0 is all zeros, and column 2's known values are 3, 0, 1, 3, 3, 4, 3.
  for edit row in sample.rows { row = filled_by_hand(row, [0.0, 0.0, 17.0 / 7.0]) }
  expected = cross_validate(sample.rows, sample.outcomes, in_turn(sample.rows.size, 3), Options {
    ..options,
    fill_missing: false,
  })

  expect found.scores[0].fold_errors[0].is_near(expected.scores[0].fold_errors[0], 1e-9)
}

test "a wide table with hardly a complete row still shows its real predictors" {
  set_time_limit(120s)
  sample = samples.correlated(1, 100, 500, 0.3).with_gaps(2, 100)
  options = Options { steps: 30, last_ratio: 0.01, fill_missing: true }
  selection = cross_validate(sample.rows, sample.outcomes, in_turn(sample.rows.size, 10), options)
  expect selection.path.entries[..3].map(entry => entry.column) == [0, 3, 6]
}
