// Times ten-fold cross-validation on tables of several shapes.
import random
import sparsepath { Options, cross_validate }

// Each column has the given correlation with the one before it, as in a spectrum.
fn time(
  height: Size,
  width: Size,
  correlation: F64,
  lasso_share: F64,
  steps: Int = 100,
  yes_or_no: Bool = false,
  has_gaps: Bool = false,
) {
  var rng = random.new(1), rows = List<List<F64>>(), outcomes = List<F64>()
  for _ in 0..height {
    var row = List<F64>(), value = rng.normal()
    for _ in 0..width {
      value = correlation * value + (1.0 - correlation * correlation).sqrt() * rng.normal()
      row.push(value)
    }

    outcome = 3.0 * row[0] - 2.0 * row[width / 2] + row[width - 1] + 0.5 * rng.normal()
    outcomes.push(
      if not yes_or_no { outcome } else if outcome + rng.normal() > 0.0 { 1.0 } else { 0.0 }
    )
    rows.push(row)
  }

  if has_gaps {
    rows = rows.map(row => row.map(value => if rng.below(100) == 0 { F64.nan() } else { value }))
  }

  kind = if yes_or_no { " yes or no" } else { "" }
  shape = "{height} x {width}{kind}{if has_gaps { " with gaps" } else { "" }}"
  label = "{shape}, correlation {correlation}, lasso share {lasso_share}, {steps} steps"
  folds = List.filled_by(height, row => row % 10)
  start = Clock.monotonic()
  selection = cross_validate(rows, outcomes, folds, Options {
    lasso_share,
    steps,
    yes_or_no,
    fill_missing: has_gaps,
  }) catch problem {
    Console.print("{label}: {problem}")
    return
  }

  elapsed = Clock.monotonic() - start
  Console.print("{label}: {selection.model().predictors().size} predictors in {elapsed.ms()} ms")
}

fn main() {
  for yes_or_no in [false, true] {
    for lasso_share in [1.0, 0.5, 0.05] {
      for correlation in [0.0, 0.9, 0.9999] {
        for steps in [100, 5] { time(100, 500, correlation, lasso_share, steps, yes_or_no) }
      }
    }

    time(100, 500, 0.0, 1.0, 100, yes_or_no, has_gaps: true)
    time(200, 10_000, 0.5, 1.0, 100, yes_or_no)
    time(200, 10_000, 0.5, 1.0, 100, yes_or_no, has_gaps: true)
    time(5000, 500, 0.5, 1.0, 100, yes_or_no)
  }
}
