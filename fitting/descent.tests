// The two columns are uncorrelated, and their correlations with the outcomes are 0.8 and -0.6.
fn uncorrelated(required: [Int]) -> Design {
  Design.new([[1.0, 1.0], [1.0, -1.0], [-1.0, 1.0], [-1.0, -1.0]], [1.0, 7.0, -7.0, -1.0], required)
}

fn descended(design: Design, penalty: Penalty, candidates: [Int], sweeps: Int = 1000) -> [F64; 2] {
  var search = Search { penalty, tolerance: 1e-12, sweeps_left: sweeps }, coefficients = [0.0, 0.0]
  search.descend(design, candidates, edit coefficients)
  coefficients
}

test "the lasso shrinks a strong column, and leaves a weak one at exactly zero" {
  found = descended(uncorrelated([]), Penalty { lasso: 0.7, ridge: 0.0 }, [0, 1])
  expect found[0].is_near(0.1, 1e-12) and found[1].bits() == 0
}

test "the ridge part shrinks in proportion" {
  found = descended(uncorrelated([]), Penalty { lasso: 0.2, ridge: 1.0 }, [0, 1])
  expect found[0].is_near(0.3, 1e-12) and found[1].is_near(-0.2, 1e-12)
}

test "a required column isn't shrunk" {
  found = descended(uncorrelated([1]), Penalty { lasso: 0.9, ridge: 1.0 }, [0, 1])
  expect found[0] == 0.0 and found[1].is_near(-0.6, 1e-12)
}

test "only the candidates move" {
  found = descended(uncorrelated([]), Penalty { lasso: 0.1, ridge: 0.0 }, [1])
  expect found[0] == 0.0 and found[1].is_near(-0.5, 1e-12)
}

test "with no penalty, correlated columns reach the least-squares fit" {
  design = Design.new([[1.0, 2.0], [2.0, 1.0], [3.0, 4.0], [4.0, 3.0]], [2.0, 1.0, 4.0, 3.0], [])
  free = Penalty { lasso: 0.0, ridge: 0.0 }
  found = descended(design, free, [0, 1])
  expect found[0].is_near(0.0, 1e-10) and found[1].is_near(1.0, 1e-10)
  expect descended(design, free, [0, 1], sweeps: 1) fails :not_converged
}

test "a NaN is never balanced" {
  penalty = Penalty { lasso: 0.5, ridge: 0.0 }
  expect not penalty.is_balanced(each(0.0, 1.0), F64.nan(), 1e-9)
  expect not penalty.is_balanced(F64.nan(), 0.5, 1e-9)
}
