// Checks fits against the objective in README.md, in the caller's units, with none of the package's
// arithmetic. The objective is convex, so a fit that no one coefficient can improve is a minimum.
import random
import sparsepath { Fit, Options, trace_path }
import ./samples { Sample }

fn mean(numbers: [F64]) -> F64 { numbers.sum() / F64(numbers.size) }

fn covariance(a: [F64], b: [F64]) -> F64 {
  (mean_a, mean_b) = (mean(a), mean(b))
  mean(List.filled_by(a.size, at => (a[at] - mean_a) * (b[at] - mean_b)))
}

fn expect_minimum(sample: Sample, options: Options, fit: Fit) {
  var residuals = sample.outcomes
  for at, row in sample.rows {
    var total = fit.intercept
    for column, value in row { total += fit.coefficients[column] * value }
    residuals[at] -= if options.yes_or_no { (1.0 + (total / 2.0).tanh()) / 2.0 } else { total }
  }

  outcome_spread = covariance(sample.outcomes, sample.outcomes).sqrt()
  intercept_room = if options.yes_or_no { 1.01 * options.tolerance * outcome_spread } else { 1e-9 }
  expect mean(residuals).is_near(0.0, intercept_room)

  ridge_unit = if options.yes_or_no { 1.0 } else { outcome_spread }
  for column, coefficient in fit.coefficients {
    values = sample.rows.map(row => row[column])
    variance = covariance(values, values)
    is_required = options.required.has(column)
    penalty = if is_required { 0.0 } else { fit.penalty }
    lasso = penalty * options.lasso_share * variance.sqrt()
    gain = covariance(values, residuals)

    // The extra hundredth is for this test's own rounding.
    allowed = 1.01 * options.tolerance * variance.sqrt() * outcome_spread
    if coefficient == 0.0 {
      expect coefficient.bits() == 0 and gain.abs() <= lasso + allowed
    } else {
      ridge = penalty * (1.0 - options.lasso_share) * variance / ridge_unit
      expect gain.is_near(lasso * coefficient.sign() + ridge * coefficient, allowed)
    }

    if fit.screening[column] is :skipped { expect coefficient == 0.0 and not is_required }
  }
}

fn expect_optimal_path(sample: Sample, options: Options) {
  path = trace_path(sample.rows, sample.outcomes, options)
  for fit in path.fits { expect_minimum(sample, options, fit) }
}

test "every fit is a minimum, for wide and tall tables" {
  (height, width) = each((12, 40), (40, 10))
  sample = samples.correlated(1, height, width, each(0.0, 0.9))
  required: List<Int> = if each(false, true) { [2, 7] } else { [] }
  expect_optimal_path(sample, Options { lasso_share: each(1.0, 0.5, 0.01), required, steps: 25 })
}

test "every fit is a minimum, with ties and copied or constant columns" (
  seed: u64,
  is_lasso: Bool,
  required_count: u8,
) {
  sample = samples.degenerate(seed)
  required = List.filled_by(Int(required_count) % (sample.rows[0].size + 1), column => column)
  lasso_share = if is_lasso { 1.0 } else { 0.5 }
  expect_optimal_path(sample, Options { lasso_share, required, steps: 15 })
}

test "the screen skips most columns of a wide table" {
  sample = samples.correlated(1, 20, 100, 0.5)
  path = trace_path(sample.rows, sample.outcomes)
  verdicts = path.fits.flat_map(fit => fit.screening)
  expect verdicts.count(verdict => verdict is :skipped) > verdicts.size / 2
  for fit in path.fits { expect_minimum(sample, Options {}, fit) }
}

test "the screen's mistakes on a square table are mended" {
  sample = samples.correlated(1, 20, 20, 0.5)
  path = trace_path(sample.rows, sample.outcomes)
  expect path.fits.any(fit => fit.screening.has(:recalled))
  for fit in path.fits { expect_minimum(sample, Options {}, fit) }
}

test "a change of units changes no prediction" {
  sample = samples.correlated(2, 15, 20, 0.5)
  options = Options { lasso_share: each(1.0, 0.5), steps: 10 }
  (column_unit, outcome_unit) = each((1e200, 1e150), (1e-200, 1000.0))
  rows = sample.rows.map(row => row.map(value => value * column_unit))
  converted = trace_path(rows, sample.outcomes.map(outcome => outcome * outcome_unit), options)

  for step, fit in trace_path(sample.rows, sample.outcomes, options).fits {
    expect converted.fits[step].predictors() == fit.predictors()
    prediction = converted.fits[step].predict(rows[0]) / outcome_unit
    expect prediction.is_near(fit.predict(sample.rows[0]), 1e-6)
  }
}

test "nearly identical columns converge in few sweeps" {
  sample = samples.correlated(5, 15, 30, each(0.9999, 0.99999999))
  required: List<Int> = if each(false, true) { [10, 11, 12] } else { [] }
  expect_optimal_path(sample, Options {
    lasso_share: each(1.0, 0.5),
    required,
    steps: 20,
    max_sweeps: 500,
  })
}

test "every fit meets the caller's own tolerance" {
  sample = samples.correlated(6, 20, 12, 0.5)
  required: List<Int> = if each(false, true) { [1, 2] } else { [] }
  expect_optimal_path(sample, Options { tolerance: each(1e-3, 1e-12), required, steps: 10 })
}

test "a lasso converges on thousands of correlated columns, though the screen keeps them all" {
  expect_optimal_path(samples.alike(1, 12, 5000, 0.999), Options { steps: 5, max_sweeps: 1000 })
}

test "an elastic net converges with many more predictors than rows" {
  options = Options { lasso_share: 0.05, steps: 10, max_sweeps: 1000 }
  expect_optimal_path(samples.alike(1, 12, 900, 0.999), options)
}

test "the sweeps that a fit needs don't grow with the table's width" (seed: u64) {
  var rng = random.new(seed)
  (height, width) = (rng.between(4, 10), rng.between(7, 600))
  correlation = [0.0, 0.9, 0.999, 0.99999][rng.below(4)]
  expect_optimal_path(samples.alike(rng.next(), height, width, correlation), Options {
    lasso_share: [1.0, 0.999, 0.5, 0.01][rng.below(4)],
    required: List.filled_by(rng.below(3), _ => rng.below(width)),
    steps: rng.between(2, 10),
    max_sweeps: 200,
  })
}

test "nearly dependent required columns don't hold up a wide elastic net" {
  var sample = samples.alike(1, 12, 100, 0.9)
  for at in 0..12 {
    year = F64(2000 + 2 * at)
    sample.rows[at].extend([year, year.powi(2), year.powi(3)])
  }

  options = Options { lasso_share: 0.05, required: [100, 101, 102], steps: 5, max_sweeps: 200 }
  expect trace_path(sample.rows, sample.outcomes, options).fits[4].predictors().size > 15
}

test "a wide table of nearly identical columns converges with no penalty at all" {
  // Only their tiny differences can explain these outcomes.
  rows = samples.alike(1, 10, 60, 1.0 - 1e-11).rows
  outcomes = List.filled_by(10, at => F64(at % 3))
  [fit] = trace_path(rows, outcomes, Options { penalties: [0.0], max_sweeps: 200 }).fits
    else panic("one step")
  for at, row in rows { expect fit.predict(row).is_near(outcomes[at], 1e-2) }
}

test "a left-out copy meets the tolerance too, though its original only just does" {
  // Rounding gives the copy a pull that's about 1e-12 from the original's, to one side or the
  // other.
  var sample = samples.correlated(u64(each(0..8)), 10, 7, 0.0)
  for edit row in sample.rows { row = [row[0], row[0] + 5e4] }

  entry = trace_path(sample.rows, sample.outcomes).fits[0].penalty
  edge = entry - 0.9999e-9 * covariance(sample.outcomes, sample.outcomes).sqrt()
  fit = trace_path(sample.rows, sample.outcomes, Options { penalties: [edge] }).fits[0]
  expect fit.coefficients[1] == 0.0 and fit.screening[1] == :skipped
  expect_minimum(sample, Options {}, fit)

  // So the original has to enter just when the copy would have by itself.
  alone = trace_path(sample.rows.map(row => copy row[1..]), sample.outcomes, Options {
    penalties: [edge],
  })

  expect fit.predictors() == alone.fits[0].predictors()
}

test "every logistic fit is a minimum, for wide and tall tables" {
  (height, width) = each((16, 40), (60, 10))
  sample = samples.correlated(1, height, width, each(0.0, 0.9, 0.9999)).split_at_median()
  required: List<Int> = if each(false, true) { [2, 7] } else { [] }
  expect_optimal_path(sample, Options {
    yes_or_no: true,
    lasso_share: each(1.0, 0.5, 0.01),
    required,
    steps: 15,
    max_sweeps: 500,
  })
}

test "every logistic fit is a minimum, with ties and copied or constant columns" (
  seed: u64,
  is_lasso: Bool,
  required_count: u8,
) {
  var sample = samples.degenerate(seed).split_at_median()
  (sample.outcomes[0], sample.outcomes[1]) = (0.0, 1.0)
  required = List.filled_by(Int(required_count) % (sample.rows[0].size + 1), column => column)
  options = Options {
    yes_or_no: true,
    lasso_share: if is_lasso { 1.0 } else { 0.5 },
    required,
    steps: 30,
  }

  // separation.tests checks that this failure is deserved.
  expect_optimal_path(sample, options) catch :separated { expect not required.is_empty() }
}

test "every logistic fit meets the caller's own tolerance, even if a yes is rare" {
  var sample = samples.correlated(6, 40, 12, 0.5).split_at_median()
  if each(false, true) {
    sample.outcomes = List.filled_by(40, row => if row == 5 { 1.0 } else { 0.0 })
  }

  expect_optimal_path(sample, Options { yes_or_no: true, tolerance: each(1e-3, 1e-12), steps: 10 })
}

test "the screen skips most columns of a logistic fit" {
  sample = samples.correlated(3, 30, 60, 0.5).split_at_median()
  path = trace_path(sample.rows, sample.outcomes, Options { yes_or_no: true })
  verdicts = path.fits.flat_map(fit => fit.screening)
  expect verdicts.count(verdict => verdict is :skipped) > verdicts.size / 2
}

test "the screen's mistakes in a logistic fit are mended" {
  (sample, options) = (samples.alike(6, 60, 12, 0.9).split_at_median(), Options { yes_or_no: true })
  path = trace_path(sample.rows, sample.outcomes, options)
  expect path.fits.any(fit => fit.screening.has(:recalled))
  for fit in path.fits { expect_minimum(sample, options, fit) }
}

test "a required mark that only yes rows have doesn't derail a long path" {
  // Its coefficient has no best value, and each of the path's steps could push it further.
  var sample = samples.correlated(u64(each(0..6)), 30, 8, 0.5).split_at_median()
  for at, outcome in sample.outcomes {
    sample.rows[at].push(if at % 3 == 0 { outcome } else { 0.0 })
  }

  expect_optimal_path(sample, Options { yes_or_no: true, required: [8], max_sweeps: 500 })
}

test "a far outlier on either side doesn't hold up a logistic fit" {
  var sample = samples.relapses()
  sample.rows[each(0, 1)][2] = each(1e3, 1e6, -1e6)
  required: List<Int> = if each(false, true) { [2] } else { [] }
  expect_optimal_path(sample, Options { yes_or_no: true, required, steps: 10, max_sweeps: 500 })
}
