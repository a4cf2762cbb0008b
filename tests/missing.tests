// Checks `fill_missing` against figures that were worked out elsewhere.
import sparsepath { Cell, FitPath, Options, cross_validate, trace_path }
import ./samples { Sample, first_table, in_turn, listed, relapses, shown }

const gap = F64.nan()

// README.md's first table, with a value missing from each column.
fn three_gaps() -> Sample {
  var sample = first_table()
  (sample.rows[1][0], sample.rows[3][1], sample.rows[4][2]) = (gap, gap, gap)
  sample
}

fn filled_path(sample: Sample, options: Options = Options { penalties: [0.1] }) -> FitPath {
  trace_path(sample.rows, sample.outcomes, Options { ..options, fill_missing: true })
}

test "a missing value counts as its column's mean, which the fit remembers" {
  path = filled_path(three_gaps())
  expect listed(path.fits[0].means) == "3.8000, 3.2000, 0.4000"
  expect shown(path.fits[0]) == "-1.9955; 2.0631, 0.5304, -0.0206"
  expect path.entries.map(entry => entry.column) == [0, 1, 2]
}

test "a prediction fills in missing values, and still refuses an infinity" {
  fit = filled_path(three_gaps()).fits[0]
  expect fit.predict([gap, 3.0, 1.0]).to_fixed(4) == "7.4149"
  expect fit.predict([2.0, gap, 0.0]).to_fixed(4) == "3.8280"
  expect fit.predict([gap, gap, gap]).to_fixed(4) == "7.5333"

  infinity = each(F64.infinity(), -F64.infinity())
  expect fit.predict([infinity, 3.0, 1.0]) fails :value_not_finite(Cell { row: 0, column: 0 })
  expect fit.predict([gap, 3.0, infinity]) fails :value_not_finite(Cell { row: 0, column: 2 })
}

test "an elastic net and a required column take the filled values too" {
  path = filled_path(three_gaps(), Options { penalties: [0.5], lasso_share: 0.5, required: [2] })
  expect shown(path.fits[0]) == "0.1835; 1.7650, 0.2656, -0.5179"
}

test "a column with no known value, or only equal ones, is constant even if it's required" {
  sample = three_gaps()
    .with_column([gap, gap, gap, gap, gap, gap])
    .with_column([gap, gap, 7.0, gap, gap, gap])
    .with_column([0.1, 0.1, gap, 0.1, gap, gap])

  options = each(
    Options { penalties: [0.1], required: [3] },
    Options { penalties: [0.1], required: [3, 4, 5] },
  )
  fit = filled_path(sample, options).fits[0]
  expect fit.means[3..] == [0.0, 7.0, 0.1]
  expect shown(fit) == "-1.9955; 2.0631, 0.5304, -0.0206, 0, 0, 0"
}

test "the lasso leaves out a copy that has the same gaps" {
  fit = filled_path(three_gaps().with_column([33.8, gap, 37.4, 39.2, 41.0, 42.8])).fits[0]
  expect fit.means[3].to_fixed(4) == "38.8400" and fit.screening[3] == :skipped
  expect shown(fit) == "-1.9955; 2.0631, 0.5304, -0.0206, 0"
}

test "a logistic fit fills in its table and the rows that it predicts" {
  var sample = relapses()
  (sample.rows[2][2], sample.rows[5][1]) = (gap, gap)

  fit = filled_path(sample, Options { penalties: [0.1], yes_or_no: true }).fits[0]
  expect shown(fit) == "-1.2019; 0, -0.2166, 0.5320"
  expect fit.predict([5.0, 2.0, gap]).to_fixed(4) == "0.5265"
  expect fit.predict([5.0, gap, 6.0]).to_fixed(4) == "0.7436"
}

test "gaps, a required column and an elastic net work together, with either way of scoring" {
  var sample = relapses()
  (sample.rows[2][2], sample.rows[5][1]) = (gap, gap)
  options = Options {
    yes_or_no: true,
    fill_missing: true,
    lasso_share: 0.5,
    required: [0],
    penalties: [0.5, 0.2, 0.05],
  }

  by_deviance = cross_validate(sample.rows, sample.outcomes, in_turn(12, 3), options)
  expect listed(by_deviance.scores.map(score => score.error)) == "1.6060, 1.4091, 0.9169"

  counting = Options { ..options, score_by_mistakes: true }
  by_mistakes = cross_validate(sample.rows, sample.outcomes, in_turn(12, 3), counting)
  expect listed(by_mistakes.scores.map(score => score.error)) == "0.5833, 0.3333, 0.2500"
  expect listed(by_mistakes.scores.map(score => score.standard_error)) == "0.0833, 0.0833, 0"
  expect by_mistakes.best == 2 and by_mistakes.recommended == 2
  expect shown(by_mistakes.model()) == "-0.8052; -0.0708, -0.3846, 0.7205"
}

test "a column of gaps and tiny values counts as constant, or fails if it's required" {
  sample = first_table().with_column([0.0, gap, 1e-310, 0.0, gap, 0.0])
  expect shown(filled_path(sample).fits[0]) == "0.4578; 1.9024, 0, 0.8341, 0"
  expect filled_path(sample, Options { penalties: [0.1], required: [3] }) fails :out_of_range
}

test "a table with no gaps scores the same, but only the option lets its model take one" {
  sample = first_table()
  fill_missing = each(false, true)
  options = Options { penalties: [2.0, 0.5, 0.1], fill_missing }
  selection = cross_validate(sample.rows, sample.outcomes, in_turn(6, 3), options)
  expect listed(selection.scores.map(score => score.error)) == "7.7063, 1.5109, 0.7389"

  model = selection.model()
  expect selection.recommended == 2 and shown(model) == "0.4578; 1.9024, 0, 0.8341"
  if fill_missing {
    expect model.predict([gap, 9.0, 1.0]).to_fixed(4) == "7.9504"
  } else {
    expect model.predict([gap, 9.0, 1.0]) fails :value_not_finite(Cell { row: 0, column: 0 })
    expect model.means.is_empty()
  }
}

test "without the option, a missing value is refused" {
  Sample { rows, outcomes } = three_gaps()
  expect trace_path(rows, outcomes) fails :value_not_finite(Cell { row: 1, column: 0 })
}

test "an infinity is refused where it stands, and not at a gap in its column" {
  var sample = three_gaps()
  sample.rows[4][0] = each(F64.infinity(), -F64.infinity())
  expect filled_path(sample) fails :value_not_finite(Cell { row: 4, column: 0 })
}

test "a missing outcome is refused, and so is a row that's too short" {
  var sample = three_gaps()
  sample.outcomes[2] = gap
  expect filled_path(sample) fails :outcome_not_finite(2)

  sample.outcomes = [0.0, 1.0, gap, 0.0, 1.0, 0.0]
  expect filled_path(sample, Options { yes_or_no: true }) fails :not_yes_or_no(2)

  sample.rows[3].truncate(2)
  expect filled_path(sample) fails :ragged_row(3)
}
