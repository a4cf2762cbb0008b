// Checks that the caller's tolerance and limit on sweeps reach every fit, including the folds'.
import sparsepath { Options, cross_validate, trace_path }
import ./samples { Sample }

test "a path fails if its sweeps run out, and a looser tolerance needs fewer" {
  sample = samples.correlated(6, 20, 12, 0.5)
  options = Options { steps: 10, max_sweeps: 4 }
  expect trace_path(sample.rows, sample.outcomes, options) fails :not_converged
  expect trace_path(sample.rows, sample.outcomes, Options { ..options, tolerance: 0.1 }) succeeds
}

// The columns are uncorrelated, so a fit to all the rows takes one sweep, and one more to confirm
// it. Without any one row they're correlated, and that takes longer.
const rows: List<List<F64>> = [[1.0, 1.0], [1.0, -1.0], [-1.0, 1.0], [-1.0, -1.0]]
const outcomes = [1.0, 7.0, -7.0, -1.0]

test "the folds have the caller's limit on sweeps, and the caller's tolerance" {
  options = Options { penalties: [0.0], max_sweeps: 2 }
  expect trace_path(rows, outcomes, options) succeeds
  expect cross_validate(rows, outcomes, [0, 1, 2, 3], options) fails :not_converged

  loose = Options { ..options, tolerance: 0.4 }
  expect cross_validate(rows, outcomes, [0, 1, 2, 3], loose) succeeds
}

test "the fit of the required predictors, from which a path starts, has them too" {
  options = Options { required: [0, 1], max_sweeps: 2 }
  expect trace_path(rows[1..], outcomes[1..], options) fails :not_converged
  expect trace_path(rows[1..], outcomes[1..], Options { ..options, tolerance: 0.4 }) succeeds
}

test "a predictor is found when a required one explains all but a sliver of the outcome" {
  sliver = each(1e-3, 1e-6, 1e-8)
  faint = rows.map(row => row[0] + sliver * row[1])
  path = trace_path(rows, faint, Options { required: [0], steps: 3, last_ratio: 0.25 })
  expect path.fits.map(fit => fit.predictors()) == [[0], [0, 1], [0, 1]]
  expect (path.fits[0].penalty / sliver).is_near(1.0, 1e-6)
  expect (path.fits[2].coefficients[1] / sliver).is_near(0.75, 1e-6)
}

test "the caller's tolerance decides how faint a predictor is too faint" {
  tolerance = each(1e-2, 1e-12)
  options = Options { required: [0], steps: 3, tolerance }
  above = trace_path(rows, rows.map(row => row[0] + 2.0 * tolerance * row[1]), options)
  expect above.fits.size == 3 and above.fits[2].predictors() == [0, 1]

  below = trace_path(rows, rows.map(row => row[0] + 0.5 * tolerance * row[1]), options)
  expect below.penalties() == [0.0] and below.fits[0].predictors() == [0]
}

test "a logistic fit fails if its sweeps run out, and a looser tolerance needs fewer" {
  Sample { rows: patients, outcomes: relapsed } = samples.relapses()
  options = Options { yes_or_no: true, penalties: [0.1], max_sweeps: 10 }
  expect trace_path(patients, relapsed, options) fails :not_converged
  expect trace_path(patients, relapsed, Options { ..options, tolerance: 0.01 }) succeeds
}
