// Checks logistic paths against figures that were worked out elsewhere.
import sparsepath { Entry, Fit, FitPath, Options, trace_path }
import ./samples { Sample, relapses, shown, staircase }

fn traced(sample: Sample, options: Options = Options {}) -> FitPath {
  trace_path(sample.rows, sample.outcomes, Options { ..options, yes_or_no: true })
}

test "a path starts from the odds of a yes, where the first predictor is about to enter" {
  path = traced(relapses())
  expect path.fits.size == 100 and path.entries.map(entry => entry.column) == [2, 1, 0]
  expect path.fits[0].penalty.to_fixed(4) == "0.3057" and shown(path.fits[0]) == "-0.3365; 0, 0, 0"
}

test "a path starts from the logistic fit of the required predictors" {
  first = traced(relapses(), Options { required: [0] }).fits[0]
  expect first.penalty.to_fixed(4) == "0.2897" and shown(first) == "0.2406; -0.1129, 0, 0"
}

test "a fit is in the caller's units, and its predictors are listed as they entered" {
  path = traced(relapses(), Options { penalties: [0.1] })
  expect shown(path.fits[0]) == "-1.0387; 0, -0.2152, 0.4970"
  expect path.entries == [Entry { column: 2, step: 0 }, Entry { column: 1, step: 0 }]
}

test "a prediction is the probability of yes, however large the log-odds" {
  fit = traced(relapses(), Options { penalties: [0.1] }).fits[0]
  expect fit.predict([5.0, 2.0, 6.0]).to_fixed(4) == "0.8195"

  huge = each(1e6, F64.max_value())
  expect fit.predict([0.0, 0.0, huge]) == 1.0 and fit.predict([0.0, 0.0, -huge]).bits() == 0
}

test "any finite log-odds give a probability, and higher ones give no less" (a: F64, b: F64) {
  fit = Fit {
    penalty: 0.0,
    intercept: 0.0,
    coefficients: [1.0],
    screening: [:kept],
    yes_or_no: true,
  }

  if a.is_finite() and b.is_finite() {
    expect 0.0 <= fit.predict([min(a, b)]) <= fit.predict([max(a, b)]) <= 1.0
  } else {
    expect [a, b].map(value => fit.predict([value])) fails :value_not_finite(_)
  }
}

test "log-odds that overflow are a failure" {
  fit = traced(staircase(), Options { penalties: [0.1] }).fits[0]
  expect fit.predict([each(1e308, -1e308)]) fails :out_of_range
}

test "the lasso leaves out a copy" {
  var sample = relapses()
  for edit row in sample.rows { row.push(10.0 - 2.0 * row[2]) }

  fit = traced(sample, Options { penalties: [0.1] }).fits[0]
  expect shown(fit) == "-1.0387; 0, -0.2152, 0.4970, 0" and fit.screening[3] == :skipped
}

test "swapping yes with no, and changing a column's units, only swaps the probabilities" {
  (sample, unit) = (relapses(), each(1e200, -1e-200))
  rows = sample.rows.map(row => row.map(value => (value + 1000.0) * unit))
  options = Options { lasso_share: each(1.0, 0.5), steps: 10 }
  swapped =
    traced(Sample { rows, outcomes: sample.outcomes.map(outcome => 1.0 - outcome) }, options)
  path = traced(sample, options)
  expect swapped.entries == path.entries
  for step, fit in path.fits {
    expect (fit.predict(sample.rows[0]) + swapped.fits[step].predict(rows[0])).is_near(1.0, 1e-7)
  }
}

test "the order is found across any gap between penalties, and with any share for the lasso" {
  path = traced(relapses(), Options { penalties: [F64.max_value(), 0.0] })
  expect path.entries.map(entry => entry.column) == [2, 1, 0]

  // With so much ridge the columns barely affect each other, so they enter by their correlations.
  nearly_ridge = Options { penalties: [0.5], lasso_share: each(1e-9, 1e-300, 5e-324) }
  expect traced(relapses(), nearly_ridge).entries.map(entry => entry.column) == [2, 1, 0]
}

test "an elastic net's ridge is on the log-odds, and a required column has no penalty" {
  net = traced(relapses(), Options { penalties: [0.1], lasso_share: 0.5 })
  expect shown(net.fits[0]) == "-0.9127; 0, -0.2378, 0.4861"

  kept = traced(relapses(), Options { penalties: [0.1], required: [0] })
  expect shown(kept.fits[0]) == "-0.6148; -0.0668, -0.2240, 0.4857"
}

test "a penalized column may separate the outcomes" {
  expect shown(traced(staircase(), Options { penalties: [0.1] }).fits[0]) == "-4.7181; 1.8872"
  expect traced(staircase()).fits.size == 100
}

test "other outcomes are refused, and so are outcomes of one kind" {
  expect traced(Sample { ..staircase(), outcomes: [0.0, 0.5, 2.0, 1.0] }) fails :not_yes_or_no(1)
  expect traced(Sample { ..staircase(), outcomes: [1.0, 1.0, 1.0, 1.0] }) fails :lacks_no
  expect traced(Sample { ..staircase(), outcomes: [0.0, 0.0, 0.0, 0.0] }) fails :lacks_yes
}

test "ones and zeros are just numbers without the option" {
  fit = trace_path(staircase().rows, staircase().outcomes, Options { penalties: [0.0] }).fits[0]
  expect fit.predict([4.0]).is_near(1.1, 1e-12)
}
