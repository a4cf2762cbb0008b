// Checks that a column which the minimum leaves out is exactly zero, and that no other is.
import random
import sparsepath { Fit, Options, cross_validate, trace_path }
import ./samples { Sample, in_turn, shown }

test "a column whose pull just equals the penalty stays out" {
  rows: List<List<F64>> = [
    [1.0, 0.0, 0.0],
    [0.0, 0.0, 0.0],
    [1.0, 1.0, 1.0],
    [0.0, 0.0, 1.0],
    [1.0, 1.0, 0.0],
    [0.0, 1.0, 1.0],
  ]

  outcomes = [4.0, -1.0, 1.0, -1.0, 1.0, -2.0]
  options = Options { tolerance: each(1e-9, 1e-6, 1e-13) }
  selection = cross_validate(rows, outcomes, in_turn(6, 3), options)
  expect selection.path.fits.count(fit => fit.coefficients[2] == 0.0) == 100
  expect selection.path.entries.map(entry => entry.column) == [0, 1]
  expect selection.model().predictors() == [0, 1]

  fit = trace_path(rows, outcomes, Options { ..options, penalties: [0.1] }).fits[0]
  expect shown(fit) == "-0.6667; 3.7000, -1.7000, 0"
}

test "it stays out of a logistic fit too" {
  rows: List<List<F64>> = [
    [0.0, 1.0, 0.0],
    [0.0, 1.0, 1.0],
    [1.0, 0.0, 0.0],
    [1.0, 1.0, 1.0],
    [1.0, 0.0, 1.0],
    [0.0, 0.0, 0.0],
  ]

  options = Options { yes_or_no: true, penalties: [0.1] }
  fit = trace_path(rows, [0.0, 0.0, 0.0, 1.0, 0.0, 0.0], options).fits[0]
  expect shown(fit) == "-3.4448; 1.5833, 1.5833, 0"
}

test "a real coefficient stays, however small the penalty and the units make it" {
  (unit, margin) = (each(1.0, 1e15), each(1e-6, 1e-7, 1e-8))
  options = Options { penalties: [1.0 - margin] }
  fit = trace_path([[0.0], [0.0], [unit], [unit]], [0.0, 0.0, 2.0, 2.0], options).fits[0]
  expect fit.predictors() == [0] and (fit.coefficients[0] * unit / margin).is_near(2.0, 1e-3)
}

// Whether the best fit that lacks the column still pulls on it by more than its penalty.
fn is_needed(sample: Sample, options: Options, fit: Fit, column: Int) -> Bool {
  var rows = sample.rows
  for edit row in rows { row[column] = 0.0 }
  exactly = Options { ..options, penalties: [fit.penalty], tolerance: 1e-13 }
  without = trace_path(rows, sample.outcomes, exactly).fits[0]

  count = F64(rows.size)
  mean = sample.rows.sum(row => row[column]) / count
  spread = (sample.rows.sum(row => (row[column] - mean).powi(2)) / count).sqrt()
  var pull = 0.0
  for at, row in sample.rows {
    pull += (row[column] - mean) / spread * (sample.outcomes[at] - without.predict(row)) / count
  }

  penalty = if options.required.has(column) { 0.0 } else { fit.penalty }
  pull.abs() > penalty + 1e-11
}

// Such tables are full of pulls that tie with the penalty.
fn zeros_and_ones(edit rng: random.Rng) -> Sample {
  width = rng.between(3, 12)
  rows = List.filled_by(rng.between(6, 12), _ => List.filled_by(width, _ => F64(rng.below(3) / 2)))
  Sample { rows, outcomes: rows.map(row => 2.0 * row[0] - row[1] + F64(rng.between(-1, 1))) }
}

test "on tables of zeros and ones, the minimum needs each tiny coefficient" (
  seed: u64,
  yes_or_no: Bool,
) {
  var rng = random.new(seed)
  for _ in 0..5 {
    var sample = zeros_and_ones(edit rng), options = Options { yes_or_no, steps: 10 }
    if yes_or_no {
      sample = sample.split_at_median()
      (sample.outcomes[0], sample.outcomes[1]) = (0.0, 1.0)
    } else {
      options.required = List.filled_by(rng.below(3), _ => rng.below(3))
    }

    for fit in trace_path(sample.rows, sample.outcomes, options).fits {
      for column in fit.predictors() {
        expect fit.coefficients[column].abs() > 1e-8 or is_needed(sample, options, fit, column)
      }
    }
  }
}
