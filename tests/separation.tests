// Checks that columns fail a call just when they separate the outcomes and have no penalty.
import random
import sparsepath { Options, trace_path }
import ./samples { Sample, staircase }

// Returns whether the call failed for separation. Any other failure fails the test.
fn is_separated(sample: Sample, options: Options) -> Bool {
  _ = trace_path(sample.rows, sample.outcomes, Options {
    ..options,
    yes_or_no: true,
  }) catch :separated {
    return true
  }

  false
}

test "a column that separates the outcomes is a failure if it has no penalty" {
  expect is_separated(staircase(), Options { penalties: [0.1, 0.0] })
  expect is_separated(staircase(), Options { required: [0] })
  expect is_separated(staircase(), Options { required: [0], penalties: [0.1], max_sweeps: 5 })
}

test "that holds though the step before is already within tolerance of no penalty" {
  expect is_separated(staircase(), Options { penalties: [1e-12, 0.0] })
}

test "the weakest penalty is still a penalty" {
  options = Options { penalties: [each(1e-12, 5e-324)], lasso_share: each(1.0, 0.5) }
  expect not is_separated(staircase(), options)
}

test "columns may separate together what none does alone" {
  rows: List<List<F64>> = [[0.0, 1.0], [5.0, 6.0], [1.0, 0.0], [6.0, 5.0], [3.0, 3.5]]
  sample = Sample { rows, outcomes: [1.0, 1.0, 0.0, 0.0, 1.0] }
  expect is_separated(sample, Options { required: [0, 1] })
  expect not is_separated(sample, Options { required: [each(0, 1)] })
}

test "a narrow gap separates, and a narrow overlap doesn't" {
  gap = each(1e-2, 1e-6, -1e-2, -1e-6)
  rows: List<List<F64>> = [
    [1.0, 5.0],
    [2.0, 0.0],
    [2.0 + gap, 0.0],
    [4.0, 5.0],
    [0.0, -3.0],
    [9.0, -4.0],
  ]
  sample = Sample { rows, outcomes: [0.0, 0.0, 1.0, 1.0, 0.0, 1.0] }
  expect is_separated(sample, Options { penalties: [0.0] }) == (gap > 0.0)
}

test "a wide table is separated at a penalty of 0, and not before" {
  sample = samples.correlated(1, 20, 60, each(0.0, 0.99)).split_at_median()
  expect is_separated(sample, Options { penalties: [0.1, 0.0] })
  expect not is_separated(sample, Options { required: [1], steps: 10, last_ratio: 1e-6 })
}

// The widest gap between the lowest yes and the highest no, over weighted sums that aren't
// constant. For two columns of whole numbers up to 3, these weights are enough to get its sign
// right.
fn widest_gap(sample: Sample) -> F64 {
  var widest = -F64.infinity()
  for a in -6..=6 {
    for b in -6..=6 {
      sums = sample.rows.map(row => F64(a) * row[0] + F64(b) * row[1])
      if sums.all(sum => sum == sums[0]) { continue }

      var gap = F64.infinity()
      for yes, high in sums {
        for no, low in sums {
          if sample.outcomes[yes] > sample.outcomes[no] { gap = min(gap, high - low) }
        }
      }

      widest = max(widest, gap)
    }
  }

  widest
}

test "separation is found just when trying every direction finds it" (
  seed: u64,
  is_required: Bool,
) {
  var rng = random.new(seed)
  rows = List.filled_by(rng.between(2, 9), _ => List.filled_by(2, _ => F64(rng.below(4))))
  outcomes = List.filled_by(rows.size, row => F64(if row < 2 { row } else { rng.below(2) }))
  sample = Sample { rows, outcomes }
  options = if is_required { Options { required: [0, 1] } } else { Options { penalties: [0.0] } }

  // If they'd separate but for rows that tie, either a fit or that failure will do.
  (found, gap) = (is_separated(sample, options), widest_gap(sample))
  expect gap == 0.0 or found == (gap > 0.0)
}
