// Returns the best and the recommended step, given each step's error and standard error.
fn choose(curve: [(F64, F64)]) -> (Int, Int) {
  var scores = List<Score>()
  for step, (error, standard_error) in curve {
    scores.push(Score { penalty: 1.0 / F64(step + 1), error, standard_error, fold_errors: [] })
  }

  best = best_step(scores)
  (best, recommended_step(scores, best))
}

test "an error exactly one standard error above the best is within it" {
  expect choose([(3.5, 0.0), (3.0, 0.0), (2.0, 1.0), (2.5, 0.0)]) == (2, 1)
}

test "only the best step's standard error counts" {
  expect choose([(3.0, 9.0), (2.0, 0.5)]) == (1, 1)
}

test "a bump in the errors doesn't hide a stronger penalty" {
  expect choose([(2.9, 0.0), (8.0, 0.0), (2.0, 1.0)]) == (2, 0)
}

test "a tie for the best goes to the stronger penalty" {
  expect choose([(3.0, 0.0), (2.0, 0.0), (2.0, 5.0)]) == (1, 1)
}
