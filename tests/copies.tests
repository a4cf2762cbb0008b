// Checks that the lasso keeps just one copy of a column.
import sparsepath { Options, trace_path }
import ./samples { Sample }

// This is column 1 of `samples.close_race()`, in other units.
const fahrenheit = [39.2, 35.6, 41.0, 32.0, 39.2, 37.4]

fn with_column(values: [F64]) -> Sample {
  var sample = samples.close_race()
  for at, value in values { sample.rows[at].push(value) }
  sample
}

// The intercept and the coefficients at a penalty of 0.1. Only an exact zero is shown as 0.
fn fit_text(sample: Sample, options: Options = Options {}) -> Text {
  fit = trace_path(sample.rows, sample.outcomes, Options { ..options, penalties: [0.1] }).fits[0]
  coefficients =
    fit.coefficients.map(value => if value.bits() == 0 { "0" } else { value.to_fixed(4) })
  "{fit.intercept.to_fixed(4)}: {coefficients.join(" ")}"
}

test "the lasso gives a column's whole effect to its first copy" {
  five_minus_first = [3.0, 4.0, 5.0, 0.0, 0.0, 3.0]
  sample = with_column(each(fahrenheit, five_minus_first))
  expect fit_text(sample) == "10.3529: 0.4162 -1.0950 -1.4035 0"

  path = trace_path(sample.rows, sample.outcomes)
  expect path.fits.all(fit => fit.coefficients[3] == 0.0)
  expect path.entries.map(entry => entry.column) == [1, 2, 0]
}

test "a required copy takes the place of an earlier column" {
  expect fit_text(with_column(fahrenheit), Options { required: [3] })
    == "34.3022: 0.4209 0 -1.5741 -0.7179"
}

test "an elastic net shares an effect among copies" {
  expect fit_text(with_column(fahrenheit), Options { lasso_share: 0.5 })
    == "21.4501: 0.4578 -0.5971 -1.5272 -0.3317"
}
