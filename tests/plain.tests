// Compares cross-validation with a slow, plain version of README.md's method. It works in the
// caller's units, screens nothing, starts each fit from zero, and calls none of the package.
import random
import sparsepath { Options, cross_validate }
import ./samples { Sample }

data Model { intercept: F64, coefficients: List<F64> }

fn mean(numbers: [F64]) -> F64 { numbers.sum() / F64(numbers.size) }

fn centered(numbers: [F64]) -> List<F64> {
  middle = mean(numbers)
  numbers.map(number => number - middle)
}

fn mean_product(a: [F64], b: [F64]) -> F64 {
  var total = 0.0
  for at, number in a { total += number * b[at] }
  total / F64(a.size)
}

// Fills a row's gaps with the means of the values that are known in `rows`.
fn filled(row: [F64], rows: [List<F64>]) -> List<F64> {
  List.filled_by(row.size, column => {
    if not row[column].is_nan() { return row[column] }
    mean(rows.map(other => other[column]).filter(value => not value.is_nan()))
  })
}

// Minimizes over one coefficient at a time, until none moves.
fn plain_fit(sample: Sample, options: Options, penalty: F64) -> Model {
  columns = List.filled_by(sample.rows[0].size, column => sample.rows.map(row => row[column]))
  deviations = columns.map(values => centered(values))
  var residuals = centered(sample.outcomes), coefficients = List.filled(columns.size, 0.0)
  outcome_spread = mean_product(residuals, residuals).sqrt()

  var has_moved = true
  while has_moved {
    has_moved = false
    for column, values in deviations {
      variance = mean_product(values, values)
      cost = if options.required.has(column) { 0.0 } else { penalty }
      lasso = cost * options.lasso_share * variance.sqrt()
      ridge = cost * (1.0 - options.lasso_share) * variance / outcome_spread
      gain = mean_product(values, residuals) + variance * coefficients[column]
      change =
        gain.sign() * max(gain.abs() - lasso, 0.0) / (variance + ridge) - coefficients[column]

      coefficients[column] += change
      for at, value in values { residuals[at] -= change * value }
      if change.abs() * variance.sqrt() > 1e-12 * outcome_spread { has_moved = true }
    }
  }

  var intercept = mean(sample.outcomes)
  for column, values in columns { intercept -= coefficients[column] * mean(values) }
  Model { intercept, coefficients }
}

// Returns each row's squared error, under a model of the other folds' rows.
fn squared_misses(sample: Sample, folds: [Int], options: Options, penalty: F64) -> List<F64> {
  var squares = List.filled(folds.size, 0.0)
  for label in Set.of(folds) {
    others = List.filled_by(folds.size, at => at).filter(at => folds[at] != label)
    seen = others.map(at => sample.rows[at])
    training = Sample {
      rows: seen.map(row => filled(row, seen)),
      outcomes: others.map(at => sample.outcomes[at]),
    }

    model = plain_fit(training, options, penalty)
    for at, row in sample.rows {
      if folds[at] != label { continue }

      var miss = sample.outcomes[at] - model.intercept
      for column, value in filled(row, seen) { miss -= model.coefficients[column] * value }
      squares[at] = miss * miss
    }
  }

  squares
}

// Shuffled folds of 1 to 6 rows, with labels that are neither consecutive nor in order.
fn uneven_folds(edit rng: random.Rng) -> List<Int> {
  var folds = List<Int>()
  for label in rng.sample([Int.min_value(), -7, 0, 1, 40, Int.max_value()], 6) {
    if folds.size < 14 { folds.grow_by(rng.between(1, 6), label) }
  }

  rng.shuffle(edit folds)
  folds
}

fn is_close(found: F64, expected: F64) -> Bool { found.is_near(expected, 1e-7 * (1.0 + expected)) }

test "errors match a plain version, on shuffled folds of unequal size" (
  seed: u64,
  is_lasso: Bool,
  has_required: Bool,
  has_gaps: Bool,
) {
  var rng = random.new(seed)
  folds = uneven_folds(edit rng)
  var sample = samples.correlated(rng.next(), folds.size, rng.between(7, 14), 0.4)
  if has_gaps {
    // Each column keeps enough known values to vary in every fold, as `plain_fit` needs.
    for column in 0..sample.rows[0].size {
      for _ in 0..3 { sample.rows[rng.below(folds.size)][column] = F64.nan() }
    }
  }

  options = Options {
    lasso_share: if is_lasso { 1.0 } else { 0.4 },
    required: if has_required { [rng.below(7)] } else { [] },
    steps: 4,
    last_ratio: 0.1,
    tolerance: 1e-12,
    fill_missing: has_gaps,
  }

  selection = cross_validate(sample.rows, sample.outcomes, folds, options)
  expect selection.scores.size == 4

  labels = Set.of(folds).keys().sorted()
  for step, score in selection.scores {
    squares = squared_misses(sample, folds, options, selection.path.fits[step].penalty)
    error = mean(squares)
    expect is_close(score.error, error)
    expect score.fold_errors.size == labels.size

    var scatter = 0.0
    for fold, label in labels {
      members = List.filled_by(folds.size, at => at).filter(at => folds[at] == label)
      fold_error = mean(members.map(at => squares[at]))
      expect is_close(score.fold_errors[fold], fold_error)
      scatter += F64(members.size) * (fold_error - error).powi(2)
    }

    expect is_close(score.standard_error, (scatter / F64(folds.size * (labels.size - 1))).sqrt())
  }
}
