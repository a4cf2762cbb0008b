import random
import sparsepath { Entry, Fit, Options, trace_path }
import ./samples { Sample }

// Four uncorrelated columns, of which the last is constant. The others' effects are 1, 3 and 2.
const rows: List<List<F64>> = [
  [1.0, 100.0, 1.0, 5.0],
  [1.0, -100.0, -1.0, 5.0],
  [-1.0, 100.0, -1.0, 5.0],
  [-1.0, -100.0, 1.0, 5.0],
]

const outcomes = [6.0, -4.0, 0.0, -2.0]

fn columns_and_steps(options: Options) -> List<(Int, Int)> {
  trace_path(rows, outcomes, options).entries.map(entry => (entry.column, entry.step))
}

test "stronger predictors enter first" {
  expect columns_and_steps(Options { penalties: [3.5, 2.5, 1.5, 0.5] }) == [(1, 1), (2, 2), (0, 3)]
  expect columns_and_steps(Options { steps: 1 }) == []
}

test "within a step, required predictors come first, by column" {
  expect columns_and_steps(Options { penalties: [0.5] }) == [(1, 0), (2, 0), (0, 0)]
  expect columns_and_steps(Options { penalties: [0.5], required: [3, 0] })
    == [(0, 0), (1, 0), (2, 0)]
  expect columns_and_steps(Options { penalties: [0.5], required: [2, 0] })
    == [(0, 0), (2, 0), (1, 0)]
}

test "predictors that enter just over 0.1% apart are told apart, however weak they are" {
  weak = each(0.9, 1e-2, 1e-5)
  effects = rows.map(row => weak * row[0] + row[1] / 100.0 + 1.0011 * weak * row[2])
  path = trace_path(rows, effects, Options { penalties: [0.0] })
  expect path.entries.map(entry => entry.column) == [1, 2, 0]
}

test "predictors that enter together are both listed" {
  path = trace_path(rows, rows.map(row => row[0] - row[2]), Options { steps: 2 })
  expect path.entries.map(entry => entry.column).sorted() == [0, 2]
}

test "a predictor that leaves and returns is listed once, at its first step" {
  sample = samples.correlated(1, 20, 20, 0.5)
  path = trace_path(sample.rows, sample.outcomes)
  var has_returned = false
  for column in 0..20 {
    is_in = path.fits.map(fit => fit.predictors().has(column))
    expected: List<Entry> = if is_in.find(true) is some(step) {
      [Entry { column, step }]
    } else {
      []
    }

    expect path.entries.filter(entry => entry.column == column) == expected

    var spells = is_in
    spells.dedup()
    if spells.count(is_present => is_present) > 1 { has_returned = true }
  }

  expect has_returned
}

fn close_race_entries(options: Options) -> List<(Int, Int)> {
  sample = samples.close_race()
  trace_path(sample.rows, sample.outcomes, options).entries.map(entry => (entry.column, entry.step))
}

test "the first predictor to enter is listed first, though another outgrows it within the step" {
  options = each(Options {}, Options { steps: 2 }, Options { lasso_share: 0.5, steps: 2 })
  expect close_race_entries(options) == [(1, 1), (2, 1), (0, 1)]
}

test "predictors that are already in at step 0 are listed as they entered" {
  options = Options { penalties: [0.1] }
  expect close_race_entries(options) == [(1, 0), (2, 0), (0, 0)]

  sample = samples.close_race()
  [fit] = trace_path(sample.rows, sample.outcomes, options).fits else panic("one step")
  expect fit.intercept.to_fixed(4) == "10.3529"
  expect fit.coefficients.map(value => value.to_fixed(4)) == ["0.4162", "-1.0950", "-1.4035"]
}

test "the order is found across any gap between penalties, and with any share for the lasso" {
  sample = samples.close_race()
  small = sample.outcomes.map(outcome => outcome * 1e-9)
  path = trace_path(sample.rows, small, Options { penalties: [F64.max_value(), 0.0] })
  expect path.entries.map(entry => entry.column) == [1, 2, 0]

  nearly_ridge = Options { penalties: [0.5], lasso_share: each(1e-9, 1e-300, 5e-324) }
  expect columns_and_steps(nearly_ridge) == [(1, 0), (2, 0), (0, 0)]
}

// Fits at penalties that are 0.1% apart, from `strong` down to `weak`.
fn fine_fits(sample: Sample, options: Options, strong: F64, weak: F64) -> List<Fit> {
  var penalties = List<F64>(), penalty = strong
  while penalty > weak {
    penalties.push(penalty)
    penalty /= 1.001
  }

  penalties.push(weak)
  trace_path(sample.rows, sample.outcomes, Options { ..options, penalties }).fits
}

test "no predictor is listed before one that a much finer path shows entering first" (seed: u64) {
  var rng = random.new(seed)
  correlation = [0.0, 0.7, 0.95][rng.below(3)]
  sample = samples.correlated(rng.next(), rng.between(6, 12), rng.between(7, 10), correlation)
  options = drawn_options(edit rng)
  expect_true_order(sample, options, edit rng)
}

test "nor is one on a logistic path" (seed: u64) {
  var rng = random.new(seed)
  correlation = [0.0, 0.7, 0.95][rng.below(3)]
  sample = samples.correlated(rng.next(), rng.between(8, 12), 7, correlation).split_at_median()
  options = Options { ..drawn_options(edit rng), yes_or_no: true, last_ratio: 0.2 }
  expect_true_order(sample, options, edit rng) catch :separated {
    expect not options.required.is_empty()
  }
}

fn drawn_options(edit rng: random.Rng) -> Options {
  Options {
    lasso_share: [1.0, 0.5, 0.05][rng.below(3)],
    required: List.filled_by(rng.below(3), _ => rng.below(7)),
    steps: rng.between(2, 6),
    last_ratio: 0.05,
  }
}

fn expect_true_order(sample: Sample, given: Options, edit rng: random.Rng) {
  // The caller's own penalties start partway down the path.
  var options = given
  automatic = trace_path(sample.rows, sample.outcomes, options).penalties()
  if rng.below(2) == 0 { options.penalties = copy automatic[1..] }

  path = trace_path(sample.rows, sample.outcomes, options)
  for step, fit in path.fits {
    listed = path.entries.filter(entry => entry.step == step).map(entry => entry.column)
    others = listed.filter(column => not options.required.has(column))
    expect listed == listed.filter(column => options.required.has(column)).sorted() + others
    if others.size < 2 { continue }

    strong = if step == 0 { automatic[0] } else { path.fits[step - 1].penalty }
    fine = fine_fits(sample, options, strong, fit.penalty)
    for at, earlier in others {
      first_in = fine.find_where(finer => finer.coefficients[earlier] != 0.0) else panic("it's in")
      for later in others[at + 1..] {
        last_out =
          fine.find_last_where(finer => finer.coefficients[later] == 0.0) else panic("it was out")

        // Entries that are within 0.1% of each other can be one fine step apart.
        expect first_in <= (last_out + 1) + 1
      }
    }
  }
}
