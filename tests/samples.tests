// Tables and folds for the other tests, and a way to show their fits.
import random
import sparsepath { Fit }

pub data Sample { rows: List<List<F64>>, outcomes: List<F64> }

// Numbers to draw from, whose squares and sums overflow or underflow.
pub const extremes = [0.0, 1.0, -3.0, 1e-150, 1e150, 5e-324, F64.max_value(), -F64.max_value()]

// The table of README.md's first example.
pub fn first_table() -> Sample {
  rows: List<List<F64>> = [
    [1.0, 4.0, 0.0],
    [2.0, 1.0, 1.0],
    [3.0, 5.0, 1.0],
    [4.0, 2.0, 0.0],
    [5.0, 2.0, 1.0],
    [6.0, 4.0, 0.0],
  ]

  Sample { rows, outcomes: [2.1, 5.2, 7.1, 7.8, 10.9, 12.1] }
}

// Each column has its own units, and the given correlation with the one before it. The outcomes
// depend on columns 0, 3 and 6.
pub fn correlated(seed: u64, height: Size, width: Size, correlation: F64) -> Sample {
  var rng = random.new(seed), sample = Sample { rows: [], outcomes: [] }
  for _ in 0..height {
    var signals = List<F64>(), signal = rng.normal()
    for _ in 0..width {
      signal = correlation * signal + (1.0 - correlation * correlation).sqrt() * rng.normal()
      signals.push(signal)
    }

    sample.rows.push(List.filled_by(width, column => (signals[column] + 2.0) * F64(column + 1)))
    sample.outcomes.push(
      10.0 + 3.0 * signals[0] - 2.0 * signals[3] + signals[6] + 0.5 * rng.normal()
    )
  }

  sample
}

// A tiny table of -1, 0 and 1, which often has ties, constant columns and copies of columns.
pub fn degenerate(seed: u64) -> Sample {
  var rng = random.new(seed), sample = Sample { rows: [], outcomes: [] }
  width = rng.below(9)
  for _ in 0..rng.between(2, 7) {
    sample.rows.push(List.filled_by(width, _ => F64(rng.between(-1, 1))))
    sample.outcomes.push(F64(rng.between(-2, 2)))
  }

  sample
}

// Every column is a noisy reading of one signal, so each pair has the given correlation. The
// outcomes depend on columns 0, 3 and 6.
pub fn alike(seed: u64, height: Size, width: Size, correlation: F64) -> Sample {
  var rng = random.new(seed), sample = Sample { rows: [], outcomes: [] }
  for _ in 0..height {
    signal = correlation.sqrt() * rng.normal()
    row = List.filled_by(width, _ => signal + (1.0 - correlation).sqrt() * rng.normal())
    sample.outcomes.push(3.0 * row[0] - 2.0 * row[3] + row[6] + 0.5 * rng.normal())
    sample.rows.push(row)
  }

  sample
}

// Columns 1, 2 and 0 enter the lasso at penalties of 0.4082, 0.3941 and 0.3913, and column 2 soon
// has the largest effect.
pub fn close_race() -> Sample {
  rows: List<List<F64>> = [
    [2.0, 4.0, 3.0],
    [1.0, 2.0, 3.0],
    [0.0, 5.0, 0.0],
    [5.0, 0.0, 5.0],
    [5.0, 4.0, 2.0],
    [2.0, 3.0, 1.0],
  ]

  Sample { rows, outcomes: [1.0, 9.0, 1.0, 2.0, 8.0, 8.0] }
}

// The same rows, with a yes for each outcome that's above the median of the outcomes.
pub fn Sample.split_at_median(self) -> Sample {
  median = @outcomes.sorted_by(outcome => outcome)[(@outcomes.size - 1) / 2]
  Sample {
    rows: @rows,
    outcomes: @outcomes.map(outcome => if outcome > median { 1.0 } else { 0.0 }),
  }
}

// Twelve patients, and whether each relapsed. No weighted sum of the columns separates them.
pub fn relapses() -> Sample {
  rows: List<List<F64>> = [
    [6.0, 0.0, 2.0],
    [4.0, 4.0, 7.0],
    [2.0, 2.0, 3.0],
    [7.0, 1.0, 2.0],
    [3.0, 3.0, 0.0],
    [6.0, 8.0, 1.0],
    [2.0, 9.0, 9.0],
    [8.0, 6.0, 3.0],
    [8.0, 8.0, 3.0],
    [4.0, 7.0, 2.0],
    [9.0, 1.0, 4.0],
    [3.0, 6.0, 3.0],
  ]

  Sample { rows, outcomes: [0.0, 1.0, 1.0, 1.0, 0.0, 0.0, 1.0, 0.0, 0.0, 0.0, 1.0, 0.0] }
}

// The one column separates these outcomes.
pub fn staircase() -> Sample {
  Sample { rows: [[1.0], [2.0], [3.0], [4.0]], outcomes: [0.0, 0.0, 1.0, 1.0] }
}

// The same table, with about one value in `one_in` missing.
pub fn Sample.with_gaps(self, seed: u64, one_in: Int) -> Sample {
  var rng = random.new(seed)
  rows = @rows.map(row => row.map(value => if rng.below(one_in) == 0 { F64.nan() } else { value }))
  Sample { rows, outcomes: @outcomes }
}

// The same table, with one more column on the right.
pub fn Sample.with_column(self, values: [F64]) -> Sample {
  var rows = @rows
  for at, value in values { rows[at].push(value) }
  Sample { rows, outcomes: @outcomes }
}

// Deals the rows into folds 0, 1, 2 and so on, in turn.
pub fn in_turn(row_count: Size, fold_count: Int) -> List<Int> {
  List.filled_by(row_count, row => row % fold_count)
}

// Each number to four decimals. Only an exact zero is shown as 0.
pub fn listed(numbers: [F64]) -> Text {
  numbers.map(number => if number.bits() == 0 { "0" } else { number.to_fixed(4) }).join(", ")
}

// The intercept, and then the coefficients.
pub fn shown(fit: Fit) -> Text { "{fit.intercept.to_fixed(4)}; {listed(fit.coefficients)}" }
