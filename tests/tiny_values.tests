// Checks columns whose standard deviation is too small for a normal float.
import sparsepath { Options, cross_validate, trace_path }
import ./samples { shown }

fn with_speck(speck: F64) -> List<List<F64>> {
  [
    [1.0, 4.0, 0.0, 0.0],
    [2.0, 1.0, 1.0, 0.0],
    [3.0, 5.0, 1.0, speck],
    [4.0, 2.0, 0.0, 0.0],
    [5.0, 2.0, 1.0, 0.0],
    [6.0, 4.0, 0.0, 0.0],
  ]
}

const outcomes = [2.1, 5.2, 7.1, 7.8, 10.9, 12.1]
const thirds = [0, 1, 2, 0, 1, 2]

test "a column of tiny values counts as constant" {
  fit = trace_path(with_speck(1e-310), outcomes, Options { penalties: [100.0] }).fits[0]
  expect shown(fit) == "7.5333; 0, 0, 0, 0"
  expect cross_validate(with_speck(1e-310), outcomes, thirds)
    == cross_validate(with_speck(0.0), outcomes, thirds)
}

test "a required column or outcomes that small are a failure" {
  expect trace_path(with_speck(1e-310), outcomes, Options { required: [3] }) fails :out_of_range
  expect trace_path(with_speck(0.0), outcomes.map(outcome => outcome * 1e-310)) fails :out_of_range
}
