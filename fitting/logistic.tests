import ./options { Options }

// A yes is three times as likely as a no where the first column is 1, and a third as likely where
// it's -1. The second column says nothing more.
fn two_groups() -> Design {
  rows: List<List<F64>> =
    List.filled_by(16, row => [if row < 8 { 1.0 } else { -1.0 }, F64(row % 2)])
  outcomes = List.filled_by(16, row => if row < 6 or row >= 14 { 1.0 } else { 0.0 })
  Design.new(rows, outcomes, Options { yes_or_no: true })
}

// Returns the log-odds of the first row and of the last.
fn descended(lasso: F64, start: (F64, F64), sweeps: Int = 1000) -> (F64, F64) {
  var search = Search {
    penalty: Penalty { lasso, ridge: 0.0 },
    tolerance: 1e-12,
    sweeps_left: sweeps,
  }

  var intercept = start.0, coefficients = [start.1, 0.0]
  descend(edit search, two_groups(), [0, 1], edit intercept, edit coefficients)
  log_odds = log_odds_of(two_groups(), intercept, coefficients)
  (log_odds[0], log_odds[15])
}

test "with no penalty each group gets its own odds, even from a start where a step overshoots" {
  (first, last) = descended(0.0, (each(0.0, 5.0, -40.0), each(0.0, -10.0, 100.0)))
  expect first.is_near(3.0.ln(), 1e-10) and last.is_near(-first, 1e-10)
}

test "the lasso draws the probabilities toward a half, and then holds them there" {
  (first, last) = descended(0.2, (0.0, 0.0))
  expect probability(first).is_near(0.65, 1e-10) and probability(last).is_near(0.35, 1e-10)

  (first_held, last_held) = descended(0.6, (1.0, 3.0))
  expect first_held == last_held and first_held.is_near(0.0, 1e-10)
}

test "all the steps share one budget of sweeps" {
  // Each step checks the columns once, and then its descent takes two sweeps.
  expect descended(0.0, (0.0, 0.0), sweeps: 13) succeeds
  expect descended(0.0, (0.0, 0.0), sweeps: 12) fails :not_converged
}

test "a NaN never converges" { expect descended(0.1, (F64.nan(), 0.0)) fails :not_converged }
