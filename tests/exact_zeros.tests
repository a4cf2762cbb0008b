// Checks that a column which the minimum leaves out is exactly zero, and that no other is.
import sparsepath { Options, cross_validate, trace_path }
import ./samples { shown }

const thirds = [0, 1, 2, 0, 1, 2]

test "a column whose pull just equals the penalty stays out" {
  rows: List<List<F64>> = [
    [1.0, 0.0, 0.0],
    [0.0, 0.0, 0.0],
    [1.0, 1.0, 1.0],
    [0.0, 0.0, 1.0],
    [1.0, 1.0, 0.0],
    [0.0, 1.0, 1.0],
  ]

  outcomes = [4.0, -1.0, 1.0, -1.0, 1.0, -2.0]
  options = Options { tolerance: each(1e-9, 1e-6, 1e-13) }
  selection = cross_validate(rows, outcomes, thirds, options)
  expect selection.path.fits.count(fit => fit.coefficients[2] == 0.0) == 100
  expect selection.path.entries.map(entry => entry.column) == [0, 1]
  expect selection.model().predictors() == [0, 1]

  fit = trace_path(rows, outcomes, Options { ..options, penalties: [0.1] }).fits[0]
  expect shown(fit) == "-0.6667; 3.7000, -1.7000, 0"
}

test "it stays out of a logistic fit too" {
  rows: List<List<F64>> = [
    [0.0, 1.0, 0.0],
    [0.0, 1.0, 1.0],
    [1.0, 0.0, 0.0],
    [1.0, 1.0, 1.0],
    [1.0, 0.0, 1.0],
    [0.0, 0.0, 0.0],
  ]

  options = Options { yes_or_no: true, penalties: [0.1] }
  fit = trace_path(rows, [0.0, 0.0, 0.0, 1.0, 0.0, 0.0], options).fits[0]
  expect shown(fit) == "-3.4448; 1.5833, 1.5833, 0"
}

test "a real coefficient stays, however small the penalty and the units make it" {
  (unit, margin) = (each(1.0, 1e15), each(1e-6, 1e-7, 1e-8))
  options = Options { penalties: [1.0 - margin] }
  fit = trace_path([[0.0], [0.0], [unit], [unit]], [0.0, 0.0, 2.0, 2.0], options).fits[0]
  expect fit.predictors() == [0] and (fit.coefficients[0] * unit / margin).is_near(2.0, 1e-3)
}
