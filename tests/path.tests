import sparsepath { Cell, Mismatch, Options, trace_path }

// The columns are uncorrelated, with standard deviations of 1 and 10, and the outcome is
// 5 + 4 * first - 0.3 * second. So the lasso just takes the penalty off the effects 4 and -3.
const rows: List<List<F64>> = [[2.0, 10.0], [2.0, -10.0], [0.0, 10.0], [0.0, -10.0]]
const outcomes = [10.0, 16.0, 2.0, 8.0]

test "a lasso path matches one worked out by hand" {
  path = trace_path(rows, outcomes, Options { penalties: [5.0, 3.5, 1.0, 0.0] })
  expect path.fits.map(fit => fit.predictors()) == [[], [0], [0, 1], [0, 1]]

  expected = [(9.0, 0.0, 0.0), (8.5, 0.5, 0.0), (6.0, 3.0, -0.2), (5.0, 4.0, -0.3)]
  for step, (intercept, first, second) in expected {
    fit = path.fits[step]
    expect fit.intercept.is_near(intercept, 1e-12)
    expect fit.coefficients[0].is_near(first, 1e-12) and fit.coefficients[1].is_near(second, 1e-12)
  }
}

test "a path starts where the first predictor is about to enter" {
  lasso_share = each(1.0, 0.3)
  path = trace_path(rows, outcomes, Options { lasso_share })
  expect path.fits.size == 100 and path.penalties().reversed().is_sorted()
  expect path.fits[0].penalty.is_near(4.0 / lasso_share, 1e-12)
  expect path.fits[99].penalty.is_near(0.004 / lasso_share, 1e-12)
  expect path.fits[0].predictors() == [] and path.fits[1].predictors() == [0]
}

test "a predictor enters as soon as its pull passes the penalty by more than the tolerance" {
  // The outcomes' standard deviation is 5, so the tolerance is worth 5e-9 of penalty.
  path = trace_path(rows, outcomes, Options { penalties: [4.0 - 4e-9, 4.0 - 6e-9] })
  expect path.fits.map(fit => fit.predictors()) == [[], [0]]
}

test "a path starts from the least-squares fit of the required predictors" {
  [fit] =
    trace_path(rows, outcomes, Options { required: [0], steps: 1 }).fits else panic("one step")
  expect fit.penalty.is_near(3.0, 1e-12)
  expect fit.predictors() == [0] and fit.coefficients[0].is_near(4.0, 1e-12)
}

test "with nothing to explain or nothing to choose, a path has one fit" {
  flat = trace_path(rows, [7.0, 7.0, 7.0, 7.0])
  expect flat.penalties() == [0.0] and flat.fits[0].predict([1.0, 1.0]) == 7.0
  expect trace_path(rows, outcomes, Options { required: [0, 1] }).penalties() == [0.0]
  expect trace_path([[], []], [1.0, 3.0]).fits.map(fit => fit.intercept) == [2.0]
  expect trace_path([[1.0]], [3.0]).fits.map(fit => fit.intercept) == [3.0]
}

test "a prediction reads only the model's own predictors" {
  fit = trace_path(rows, outcomes, Options { required: [0] }).fits[0]
  expect fit.predict([3.0, F64.nan()]).is_near(17.0, 1e-12)
  expect fit.predict([F64.nan(), 3.0]) fails :value_not_finite(Cell { row: 0, column: 0 })
  expect fit.predict([3.0]) fails :row_width(Mismatch { expected: 2, found: 1 })
  expect fit.predict([1e308, 0.0]) fails :out_of_range

  full = trace_path(rows, outcomes, Options { penalties: [0.0] }).fits[0]
  expect full.predict([3.0, F64.infinity()]) fails :value_not_finite(Cell { row: 0, column: 1 })
}

test "a coefficient that a float can't hold is a failure" {
  expect trace_path([[0.0], [1e-200]], [0.0, 1e200]) fails :out_of_range
  expect trace_path([[0.0], [1e200]], [0.0, 1e-200]) fails :out_of_range
}

test "an intercept or a penalty that a float can't hold is a failure" {
  expect trace_path([[1000.0], [1001.0]], [0.0, 1e306]) fails :out_of_range
  expect trace_path(rows, outcomes, Options { lasso_share: 1e-308, steps: 1 }) fails :out_of_range
  expect trace_path(rows, outcomes, Options { last_ratio: 1e-310 }) fails :out_of_range
}

fn refusal(options: Options) -> Text {
  _ = trace_path(rows, outcomes, options) catch problem { return "{problem}" }
  "accepted"
}

test "a bad option is refused by name" {
  bad = each(0.0, -1.0, 1.5, F64.nan())
  expect refusal(Options { lasso_share: bad }) == "lasso_share must be above 0 and at most 1"
  expect refusal(Options { last_ratio: bad }) == "last_ratio must be above 0 and below 1"
  expect refusal(Options { tolerance: bad }) == "tolerance must be above 0 and below 1"
  expect refusal(Options { steps: 0 }) == "steps must be at least 1"
  expect refusal(Options { max_sweeps: 0 }) == "max_sweeps must be at least 1"
  expect refusal(Options { score_by_mistakes: true })
    == "score_by_mistakes must be false for numeric outcomes"
}

test "bad penalties are refused" {
  expect refusal(Options { penalties: [] }) == "penalties must be at least one number"
  rising = Options { penalties: [1.0, each(1.0, 2.0)] }
  expect refusal(rising) == "penalties must be in decreasing order"
  impossible = Options { penalties: [each(-1.0, F64.infinity(), F64.nan())] }
  expect refusal(impossible) == "penalties must be finite and not negative"
}
