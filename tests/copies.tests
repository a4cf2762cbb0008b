// Checks that the lasso keeps just one copy of a column.
import random
import sparsepath { Fit, Options, cross_validate, trace_path }
import ./samples { Sample, close_race, first_table, listed, shown }

// This is column 1 of `close_race()`, in other units.
const fahrenheit = [39.2, 35.6, 41.0, 32.0, 39.2, 37.4]

fn weak_fit(sample: Sample, options: Options = Options {}) -> Fit {
  trace_path(sample.rows, sample.outcomes, Options { ..options, penalties: [0.1] }).fits[0]
}

test "the lasso gives a column's whole effect to its first copy" {
  five_minus_first = [3.0, 4.0, 5.0, 0.0, 0.0, 3.0]
  sample = close_race().with_column(each(fahrenheit, five_minus_first))
  expect shown(weak_fit(sample)) == "10.3529; 0.4162, -1.0950, -1.4035, 0"

  path = trace_path(sample.rows, sample.outcomes)
  expect path.fits.all(fit => fit.coefficients[3] == 0.0)
  expect path.entries.map(entry => entry.column) == [1, 2, 0]
}

test "a required copy takes the place of an earlier column" {
  expect shown(weak_fit(close_race().with_column(fahrenheit), Options { required: [3] }))
    == "34.3022; 0.4209, 0, -1.5741, -0.7179"
}

test "two required copies are both kept, and have their column's effect between them" {
  plain = first_table()
  sample = plain.with_column(plain.rows.map(row => 32.0 + 1.8 * row[0]))
  fit = weak_fit(sample, Options { required: [3, 0, 3] })
  expect fit.screening[0] == :kept and fit.screening[3] == :kept

  effect = fit.coefficients[0] + 1.8 * fit.coefficients[3]
  expect listed([effect, fit.coefficients[1], fit.coefficients[2]]) == "1.9615, 0, 0.8538"
  expect fit.predict(sample.rows[0]).to_fixed(4) == "2.2026"
}

test "an elastic net shares an effect among copies" {
  expect shown(weak_fit(close_race().with_column(fahrenheit), Options { lasso_share: 0.5 }))
    == "21.4501; 0.4578, -0.5971, -1.5272, -0.3317"
}

test "adding copies of columns, in any units, changes nothing in a lasso path" (seed: u64) {
  var rng = random.new(seed)
  sample = samples.correlated(rng.next(), rng.between(6, 20), 8, [0.0, 0.9][rng.below(2)])
  var rows = copy sample.rows
  for _ in 0..rng.between(1, 6) {
    source = rng.below(8)
    unit = [1.0, -1.0, 1.8, -0.3048, 1e-100, 1e100][rng.below(6)]
    origin = [0.0, 5.0, -273.15, 1e6, 1.7e9][rng.below(5)]
    for edit row in rows { row.push((row[source] + origin) * unit) }
  }

  options = Options {
    required: List.filled_by(rng.below(3), _ => rng.below(8)),
    steps: rng.between(2, 20),
  }

  expected = trace_path(sample.rows, sample.outcomes, options)
  found = trace_path(rows, sample.outcomes, options)
  expect found.entries == expected.entries and found.penalties() == expected.penalties()
  for step, fit in found.fits {
    expect fit.predictors() == expected.fits[step].predictors()
    expect fit.predict(rows[0]).is_near(expected.fits[step].predict(sample.rows[0]), 1e-5)
  }
}

// For small whole numbers this is exact: the two columns have a correlation of 1 or -1.
fn are_copies(rows: [List<F64>], a: Int, b: Int) -> Bool {
  scatter(rows, a, b) != 0.0
    and scatter(rows, a, b).powi(2) == scatter(rows, a, a) * scatter(rows, b, b)
}

fn scatter(rows: [List<F64>], a: Int, b: Int) -> F64 {
  F64(rows.size) * rows.sum(row => row[a] * row[b])
    - rows.sum(row => row[a]) * rows.sum(row => row[b])
}

test "no lasso fit of a tiny table uses a copy of a required or an earlier column" (seed: u64) {
  var rng = random.new(seed)
  sample = samples.degenerate(rng.next())
  columns = List.filled_by(sample.rows[0].size, column => column)
  required = columns.filter(_ => rng.below(4) == 0)
  for fit in trace_path(sample.rows, sample.outcomes, Options { required, steps: 5 }).fits {
    for used in fit.predictors().filter(column => not required.has(column)) {
      expect not (required + columns[..used]).any(other => are_copies(sample.rows, used, other))
    }
  }
}

test "a fold leaves out a column that's a copy on just the rows that it's fitted to" {
  plain = close_race()
  var sample = close_race().with_column(fahrenheit)
  held_out = each(0..6)
  sample.rows[held_out][3] = 100.0

  (folds, options) = ([0, 1, 2, 3, 4, 5], Options { penalties: [0.1] })
  expected = cross_validate(plain.rows, plain.outcomes, folds, options).scores[0]
  found = cross_validate(sample.rows, sample.outcomes, folds, options).scores[0]
  expect found.fold_errors[held_out].is_near(expected.fold_errors[held_out], 1e-6)
}

test "a conversion that was rounded to a few decimals is an ordinary column" {
  thirds = close_race().with_column([1.333, 0.667, 1.667, 0.0, 1.333, 1.0])
  path = trace_path(thirds.rows, thirds.rows.map(row => row[3]))
  expect path.entries[0].column == 3
}

test "a coarse copy of a required column doesn't make a path of its rounding" {
  sample = close_race().with_column(fahrenheit.map(value => value + 1e12))
  expect trace_path(sample.rows, sample.outcomes, Options { required: [0, 1, 2] }).penalties()
    == [0.0]
}
