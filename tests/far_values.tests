// Checks that a far value never hides what the rest of its column says about yes-or-no outcomes.
import sparsepath { Fit, Options, trace_path }
import ./samples { Sample, shown }

// Returns none if the fit doesn't converge. More sweeps would only make that take longer.
fn fitted(sample: Sample, options: Options) -> Fit? {
  brief = Options { ..options, yes_or_no: true, max_sweeps: 1000 }
  path = trace_path(sample.rows, sample.outcomes, brief) catch :not_converged { return none }
  path.fits[0]
}

fn rising_to(far: F64) -> Sample {
  rows: List<List<F64>> = [[1.0], [2.0], [3.0], [4.0], [5.0], [6.0], [7.0], [far]]
  Sample { rows, outcomes: [0.0, 0.0, 1.0, 0.0, 0.0, 1.0, 1.0, 1.0] }
}

test "a far value that agrees with the rest doesn't change their fit" {
  fit = fitted(rising_to(each(100.0, 1e6)), Options { required: [0] })
  expect fit.map(found => shown(found)) == "-3.4800; 0.7605"
}

test "a very far one gives that fit to within 1%, or doesn't converge" {
  fit = fitted(rising_to(each(1e8, 1e9, 1e10, 1e12)), Options { required: [0] })
  expect fit is none or (fit is some(found) and 0.753 <= found.coefficients[0] <= 0.768)
}

test "a looser tolerance then gives the fit, and doesn't erase it" {
  fit = fitted(rising_to(each(1e8, 1e10)), Options { required: [0], tolerance: each(1e-6, 1e-3) })
  expect fit is some(found) and 0.753 <= found.coefficients[0] <= 0.768
}
