import ./options { Options }

// The outcomes are column 0 minus column 1. Column 1 is uncorrelated with them, so it only becomes
// useful once column 0 is in the model. Column 2 is never useful.
fn with_hidden_column(required: [Int]) -> Design {
  rows: List<List<F64>> = [[2.0, 1.0, 1.0], [0.0, -1.0, -1.0], [0.0, 1.0, -1.0], [-2.0, -1.0, 1.0]]
  Design.new(rows, [1.0, 1.0, -1.0, -1.0], Options { required })
}

// Solves from a start whose penalty is so near that the screen skips columns 1 and 2.
fn solve_after_bad_guess(design: Design, sweeps: Int = 1000) -> Solution {
  penalty = Penalty { lasso: 0.1, ridge: 0.0 }
  start = Solution { ..Solution.empty(design), penalty }
  solve(design, start, penalty, 1e-12, sweeps)
}

test "the recheck recalls a column that the screen was wrong about" {
  found = solve_after_bad_guess(with_hidden_column([]))
  expect found.screening == [:kept, :recalled, :skipped]

  shrinkage = 0.1 / (1.0 - 0.5.sqrt())
  expect found.coefficients[0].is_near(2.0.sqrt() - shrinkage, 1e-10)
  expect found.coefficients[1].is_near(shrinkage - 1.0, 1e-10)
  expect found.coefficients[2] == 0.0
}

test "a required column is kept even if it's useless" {
  expect solve_after_bad_guess(with_hidden_column([2])).screening[2] == :kept
}

test "a fit that fails its recheck isn't accepted when the sweeps run out" {
  // Two sweeps are enough for column 0 alone.
  expect solve_after_bad_guess(with_hidden_column([]), sweeps: 2) fails :not_converged
}
