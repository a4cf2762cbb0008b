import sparsepath { Options, cross_validate, trace_path }
import ./samples { Sample, extremes, first_table, in_turn, listed, shown }

test "the recommended model finds three real predictors among two hundred" {
  sample = samples.correlated(3, 50, 200, 0.3)
  selection = cross_validate(sample.rows, sample.outcomes, in_turn(50, 5), Options {
    steps: 30,
    last_ratio: 0.01,
  })

  expect selection.path.entries[..3].map(entry => entry.column) == [0, 3, 6]

  chosen = selection.model().predictors()
  expect [0, 3, 6].all(column => chosen.has(column))
  expect chosen.size < selection.path.fits[selection.best].predictors().size
  expect selection.model().penalty == selection.scores[selection.recommended].penalty
}

test "a fold's errors are those of a path that never saw its rows" {
  sample = samples.correlated(4, 15, 20, 0.5)
  options = Options { lasso_share: 0.7, required: [1], steps: 12 }
  selection =
    cross_validate(sample.rows, sample.outcomes, List.filled_by(15, row => row / 5), options)
  expect selection.path == trace_path(sample.rows, sample.outcomes, options)

  for fold in 0..3 {
    (from, to) = (5 * fold, 5 * fold + 5)
    without = trace_path(
      sample.rows[..from] + sample.rows[to..],
      sample.outcomes[..from] + sample.outcomes[to..],
      Options { ..options, penalties: selection.path.penalties() },
    )

    for step, fit in without.fits {
      var total = 0.0
      for row in from..to {
        total += (fit.predict(sample.rows[row]) - sample.outcomes[row]).powi(2)
      }

      expect selection.scores[step].fold_errors[fold].is_near(total / 5.0, 1e-10)
    }
  }
}

test "a path of one step is the mean alone, which is both best and recommended" {
  Sample { rows, outcomes } = first_table()
  selection = cross_validate(rows, outcomes, in_turn(6, 3), Options { steps: 1 })
  expect selection.path.fits.map(fit => shown(fit)) == ["7.5333; 0, 0, 0"]
  expect selection.path.entries.is_empty() and selection.best == 0 and selection.recommended == 0

  [score] = selection.scores else panic("one step")
  expect listed([score.penalty, score.error, score.standard_error]) == "3.3083, 15.5896, 4.4383"
}

test "any tiny table gets a recommendation, even with one row to a fold" (
  seed: u64,
  leaves_one_out: Bool,
) {
  sample = samples.degenerate(seed)
  folds = in_turn(sample.rows.size, if leaves_one_out { sample.rows.size } else { 2 })
  selection = cross_validate(sample.rows, sample.outcomes, folds, Options { steps: 8 })
  expect selection.scores.map(score => score.penalty) == selection.path.penalties()

  best = selection.scores[selection.best]
  expect selection.scores.all(score => score.error >= best.error)
  expect selection.scores.find_where(score => score.error <= best.error + best.standard_error)
    == selection.recommended
}

test "extreme numbers give finite results or say that they can't" (picks: [u8; 12]) {
  numbers = picks.map(pick => extremes[pick % 8])
  rows = List.filled_by(4, row => copy numbers[2 * row..2 * row + 2])
  options = Options { steps: 4 }
  selection = cross_validate(rows, numbers[8..], in_turn(4, 2), options) catch problem {
    expect problem == :out_of_range
    return
  }

  expect selection.scores.all(score => score.error.is_finite() and score.standard_error.is_finite())
  for fit in selection.path.fits {
    expect fit.intercept.is_finite() and fit.coefficients.all(value => value.is_finite())
  }
}

test "penalties that are too close for a float to tell apart are fitted once" {
  sample = samples.correlated(4, 12, 8, 0.5)
  options = Options { last_ratio: each(0.999999999999999, 1.0.nextafter(0.0)) }
  selection = cross_validate(sample.rows, sample.outcomes, in_turn(12, 3), options)
  penalties = selection.path.penalties()
  expect selection.scores.map(score => score.penalty) == penalties
  for step in 1..penalties.size { expect penalties[step] < penalties[step - 1] }
  expect penalties.last() == penalties[0] * options.last_ratio
}

test "a pooled error that a float can't hold is a failure, though each fold's fits in one" {
  no_columns = List.filled(20, List<F64>())
  huge = List.filled_by(20, row => 1.2737417533445465e154 * if row % 2 == 0 { 1.0 } else { -1.0 })
  expect cross_validate(no_columns, huge, in_turn(20, 20)) fails :out_of_range

  tiny = [-1.1e-154, 0.0, 1.1e-154]
  expect cross_validate(no_columns[..3], tiny, in_turn(3, 3)) fails :out_of_range
}
