// Checks which of several mistakes a cross-validation names, and in what words.
import sparsepath { Options, cross_validate }
import ./samples { Sample, first_table, in_turn, staircase }

fn message(sample: Sample, folds: [Int], options: Options) -> Text {
  _ = cross_validate(sample.rows, sample.outcomes, folds, options) catch problem {
    return "{problem}"
  }

  "accepted"
}

test "options are checked first, and then the table, outcomes, required columns and folds" {
  yes_or_no = each(false, true)
  var good = first_table()
  if yes_or_no { good.outcomes = [0.0, 1.0, 0.0, 1.0, 1.0, 0.0] }

  var sample = copy good, options = Options { yes_or_no, steps: 0, required: [7] }
  (sample.rows[4][1], sample.outcomes[2]) = (F64.nan(), F64.nan())
  one_fold = in_turn(6, 1)
  expect message(sample, one_fold, options) == "steps must be at least 1"

  options.steps = 100
  expect message(sample, one_fold, options) == "row 4, column 1 isn't a finite number"

  sample.rows = good.rows
  wanted = if yes_or_no { "1 for yes or 0 for no" } else { "a finite number" }
  expect message(sample, one_fold, options) == "the outcome of row 2 isn't {wanted}"
  expect message(good, one_fold, options) == "column 7 is required, but isn't in the table"

  options.required = []
  expect message(good, one_fold, options) == "the rows must be in at least two different folds"
}

test "a failure that comes from one fold names it" {
  options = Options { yes_or_no: true }
  expect message(staircase(), [7, 7, 3, 3], options)
    == "the rows outside fold 3 lack either a yes or a no"

  valley = Sample { ..staircase(), outcomes: [1.0, 0.0, 0.0, 1.0] }
  expect message(valley, [0, 1, 2, 3], options)
    == "without fold 0, columns with no penalty separate the outcomes"
}
