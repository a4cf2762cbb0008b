import ./design { Design }
import ./options { Options }
import ./weighted { Weighted }

// The two columns are uncorrelated, and their correlations with the outcomes are 0.8 and -0.6.
fn uncorrelated(required: [Int]) -> Design {
  rows: List<List<F64>> = [[1.0, 1.0], [1.0, -1.0], [-1.0, 1.0], [-1.0, -1.0]]
  Design.new(rows, [1.0, 7.0, -7.0, -1.0], Options { required })
}

fn descended(design: Design, penalty: Penalty, candidates: [Int], sweeps: Int = 1000) -> [F64; 2] {
  var search = Search { penalty, tolerance: 1e-12, sweeps_left: sweeps }, coefficients = [0.0, 0.0]
  search.descend(design.regression, candidates, edit coefficients)
  coefficients
}

test "the lasso shrinks a strong column, and leaves a weak one at exactly zero" {
  found = descended(uncorrelated([]), Penalty { lasso: 0.7, ridge: 0.0 }, [0, 1])
  expect found[0].is_near(0.1, 1e-12) and found[1].bits() == 0
}

test "the ridge part shrinks in proportion" {
  found = descended(uncorrelated([]), Penalty { lasso: 0.2, ridge: 1.0 }, [0, 1])
  expect found[0].is_near(0.3, 1e-12) and found[1].is_near(-0.2, 1e-12)
}

test "a required column isn't shrunk" {
  found = descended(uncorrelated([1]), Penalty { lasso: 0.9, ridge: 1.0 }, [0, 1])
  expect found[0] == 0.0 and found[1].is_near(-0.6, 1e-12)
}

test "only the candidates move" {
  found = descended(uncorrelated([]), Penalty { lasso: 0.1, ridge: 0.0 }, [1])
  expect found[0] == 0.0 and found[1].is_near(-0.5, 1e-12)
}

test "with no penalty, correlated columns reach the least-squares fit" {
  rows: List<List<F64>> = [[1.0, 2.0], [2.0, 1.0], [3.0, 4.0], [4.0, 3.0]]
  design = Design.new(rows, [2.0, 1.0, 4.0, 3.0], Options {})
  free = Penalty { lasso: 0.0, ridge: 0.0 }
  found = descended(design, free, [0, 1])
  expect found[0].is_near(0.0, 1e-10) and found[1].is_near(1.0, 1e-10)
  expect descended(design, free, [0, 1], sweeps: 1) fails :not_converged
}

test "weighting a row is the same as repeating it, however small the weights are" {
  rows: List<List<F64>> = [[1.0, 2.0], [2.0, 1.0], [3.0, 4.0], [4.0, 3.0], [9.0, 0.0]]
  (outcomes, counts) = ([2.0, 1.0, 7.0, 3.0, 5.0], [1, 3, 2, 1, 0])
  picks = List.filled_by(5, row => List.filled(counts[row], row)).flat_map(same => same)
  repeated = Design.new(picks.map(row => rows[row]), picks.map(row => outcomes[row]), Options {})
  free = Penalty { lasso: 0.0, ridge: 0.0 }
  expected = descended(repeated, free, [0, 1])

  (design, unit) = (Design.new(rows, outcomes, Options {}), each(1.0, 1e-20))
  (start, weights) = ([0.3, -2.0], counts.map(count => unit * F64(count)))
  residuals = design.regression.linear_residuals(start)
  pulls = List.filled_by(5, row => weights[row] * residuals[row])
  var search = Search { penalty: free, tolerance: 1e-12 * unit, sweeps_left: 10 }
  var found = copy start
  weighted = Weighted.of(design.regression, [0, 1], weights, pulls, start)
  search.descend(weighted.regression, [0, 1], edit found)
  for column in 0..2 {
    slope = found[column] * design.outcome_scale.spread / design.scales[column].spread
    expect slope.is_near(
      expected[column] * repeated.outcome_scale.spread / repeated.scales[column].spread,
      1e-10,
    )
  }
}

test "a NaN is never balanced" {
  penalty = Penalty { lasso: 0.5, ridge: 0.0 }
  expect not penalty.is_balanced(each(0.0, 1.0), F64.nan(), 1e-9)
  expect not penalty.is_balanced(F64.nan(), 0.5, 1e-9)
}
