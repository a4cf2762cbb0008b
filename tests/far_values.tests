// Checks that a far value never hides what the rest of its column says about yes-or-no outcomes.
import random
import sparsepath { Fit, Options, trace_path }
import ./samples { Sample, shown }

// Returns none if the fit doesn't converge. More sweeps would only make that take longer.
fn fitted(sample: Sample, options: Options) -> Fit? {
  brief = Options { ..options, yes_or_no: true, max_sweeps: 1000 }
  path = trace_path(sample.rows, sample.outcomes, brief) catch :not_converged { return none }
  path.fits[0]
}

fn rising_to(far: F64) -> Sample {
  rows: List<List<F64>> = [[1.0], [2.0], [3.0], [4.0], [5.0], [6.0], [7.0], [far]]
  Sample { rows, outcomes: [0.0, 0.0, 1.0, 0.0, 0.0, 1.0, 1.0, 1.0] }
}

test "a far value that agrees with the rest doesn't change their fit" {
  fit = fitted(rising_to(each(100.0, 1e6)), Options { required: [0] })
  expect fit.map(found => shown(found)) == "-3.4800; 0.7605"
}

test "a very far one gives that fit to within 1%, or doesn't converge" {
  fit = fitted(rising_to(each(1e8, 1e9, 1e10, 1e12)), Options { required: [0] })
  expect fit is none or (fit is some(found) and 0.753 <= found.coefficients[0] <= 0.768)
}

test "a looser tolerance then gives the fit, and doesn't erase it" {
  fit = fitted(rising_to(each(1e8, 1e10)), Options { required: [0], tolerance: each(1e-6, 1e-3) })
  expect fit is some(found) and 0.753 <= found.coefficients[0] <= 0.768
}

test "a far value that goes against the rest decides their fit" {
  var sample = rising_to(1e4)
  sample.outcomes[7] = 0.0
  fit = fitted(sample, Options { required: [0] }) else panic("it converges")
  expect fit.intercept.to_fixed(4) == "-0.2849" and fit.coefficients[0].to_fixed(7) == "-0.0007537"
}

test "a code on rows of both outcomes doesn't erase the rest, if a required mark accounts for it" {
  far = each(1e4, 1e8, 1e10, 1e12)
  Sample { rows, outcomes } = rising_to(far)
  marked = (rows + [[far]]).map(row => row + [if row[0] == far { 1.0 } else { 0.0 }])
  fit = fitted(Sample { rows: marked, outcomes: outcomes + [0.0] }, Options { required: [0, 1] })
  expect if fit is some(found) { 0.753 <= found.coefficients[0] <= 0.768 } else { far > 1e4 }
}

test "a second far value, whose row is nearly certain, doesn't loosen the fit" {
  first = [
    1e8, 1e4, 5.0, 1.0, 2.0, 4.0, 0.0, 1.0, 7.0, 2.0, 4.0, 3.0, 6.0, 9.0, 1.0, 8.0, 4.0, 8.0, 6.0,
    5.0, 0.0, 9.0, 0.0, 0.0, 9.0, 0.0,
  ]
  (second, outcomes) = ("55248593748962999447009009", "00001000101001010111000111")
  sample = Sample {
    rows: List.filled_by(first.size, at => [first[at], F64(second[at] - '0')]),
    outcomes: outcomes.bytes.map(digit => F64(digit - '0')),
  }

  // The figure is from Newton's method with 70 digits.
  fit = fitted(sample, Options { penalties: [0.0] })
  expect fit is some(found) and found.coefficients[0].is_near(-6.343272e-4, 1e-7)
}

// Two columns of whole numbers from 0 to 9. Three rows come with both outcomes, so that nothing
// separates them even with ties.
fn ordinary(edit rng: random.Rng) -> Sample {
  anchors: List<List<F64>> = [[0.0, 0.0], [9.0, 0.0], [0.0, 9.0]]
  others = List.filled_by(rng.between(6, 20), _ => List.filled_by(2, _ => F64(rng.below(10))))
  outcomes = others.map(row => if rng.float() < 0.2 + 0.07 * row[0] { 1.0 } else { 0.0 })
  Sample { rows: others + anchors + anchors, outcomes: outcomes + [0.0, 0.0, 0.0, 1.0, 1.0, 1.0] }
}

// With no penalty the residuals are uncorrelated with each column. This asks for that in the units
// of the ordinary values, or of a far one if the fit is unsure of its row.
fn expect_uncorrelated_residuals(sample: Sample, fit: Fit) {
  residuals = List.filled_by(sample.rows.size, at => {
    (row, side) = (sample.rows[at], 2.0 * sample.outcomes[at] - 1.0)
    log_odds = fit.intercept + fit.coefficients[0] * row[0] + fit.coefficients[1] * row[1]
    side / (1.0 + (side * log_odds).exp())
  })

  expect residuals.sum().is_near(0.0, 0.01)
  for column in 0..2 {
    terms = List.filled_by(residuals.size, at => residuals[at] * sample.rows[at][column])
    expect terms.sum().is_near(0.0, 0.01 + 1e-3 * terms.sum(term => term.abs()))
  }
}

type Stray = one | in_both_columns | in_two_rows | on_two_scales | in_most_rows

test "wherever far values are, a fit is the minimum or doesn't converge" (
  seed: u64,
  stray: Stray,
  is_required: Bool,
) {
  var rng = random.new(seed)
  var sample = ordinary(edit rng)
  power = rng.between(3, 12)
  far = 10.0.powi(power) * [1.0, -1.0][rng.below(2)]
  sample.rows[0][0] = far
  match stray {
    :one => {}
    :in_both_columns => sample.rows[0][1] = far
    :in_two_rows => sample.rows[1][1] = far
    :on_two_scales => sample.rows[1][0] = far.abs().sqrt()
    :in_most_rows => for _ in 0..30 {
      sample.rows.push([far, F64(rng.below(10))])
      sample.outcomes.push(sample.outcomes[0])
    }
  }

  options = if is_required { Options { required: [0, 1] } } else { Options { penalties: [0.0] } }
  if fitted(sample, options) is some(fit) {
    expect_uncorrelated_residuals(sample, fit)
  } else {
    expect power > 6
  }
}

test "a required mark that only yes rows have isn't taken for a far value" (seed: u64) {
  var rng = random.new(seed)
  var sample = ordinary(edit rng)
  (unit, origin) = [(1.0, 0.0), (0.1, 7.0), (1e10, 0.0)][rng.below(3)]
  for at, outcome in sample.outcomes {
    is_marked = at < 6 and rng.below(2) == 0
    sample.rows[at].push(origin + if is_marked { unit * outcome } else { 0.0 })
  }

  expect fitted(sample, Options { required: [0, 2], steps: 10 }) is not none
}
