import ./problem { Mismatch }

const rows: List<List<F64>> = [[1.0], [2.0], [4.0], [3.0]]
const outcomes = [0.0, 2.0, 4.0, 10.0]

// This penalty is so strong that each fold is predicted by the mean of the other rows.
fn score_of_mean(folds: [Int]) -> Score {
  score_penalties(rows, outcomes, folds, [100.0], Options {})[0]
}

test "equal folds give the textbook mean and standard error" {
  score = score_of_mean([0, 0, 1, 1])
  expect score.fold_errors == [37.0, 45.0] and score.error == 41.0
  expect score.standard_error.is_near(4.0, 1e-12)
}

test "folds have any labels, and count by their rows" {
  score = score_of_mean([Int.max_value(), Int.max_value(), Int.max_value(), -7])
  expect score.fold_errors == [64.0, 200.0 / 3.0] and score.error.is_near(66.0, 1e-12)
  expect score.standard_error.is_near((4.0 / 3.0).sqrt(), 1e-12)
}

test "bad folds are refused" {
  expect score_of_mean([3, 3, 3, 3]) fails :too_few_folds
  expect score_of_mean([0, 1]) fails :fold_count(Mismatch { expected: 4, found: 2 })
}

test "an error that a float can't hold is a failure" {
  unit = each(1e200, 1e-200)
  converted = outcomes.map(outcome => outcome * unit)
  expect score_penalties(rows, converted, [0, 0, 1, 1], [unit], Options {}) fails :out_of_range
}

test "a row that's predicted exactly doesn't hide the misses in its fold" {
  // The mean of rows 0 and 2 is row 1's outcome.
  expect score_of_mean([0, 1, 0, 1]).fold_errors == [20.0, 32.0]
}

test "a call is a mistake if it's wrong, and half of one if it's a toss-up" {
  is_yes = each(false, true)
  expect mistake(each(0.4999991, 0.5, 0.5000009), is_yes) == 0.5
  expect mistake(each(0.5000011, 1.0), is_yes) == if is_yes { 0.0 } else { 1.0 }
  expect mistake(each(0.4999989, 0.0), is_yes) == if is_yes { 1.0 } else { 0.0 }
}
