import random
import ./design { Design }
import ./options { Options }

fn lasso_design(rows: [List<F64>], required: [Int] = []) -> Design {
  Design.new(rows, rows.map(_ => 0.0), Options { required })
}

fn left_out(design: Design) -> List<Bool> { design.drifts.map(drift => drift is not none) }

test "the search finds what comparing every pair does, even at the edge of rounding" (seed: u64) {
  var rng = random.new(seed)
  var rows = List.filled_by(rng.between(2, 12), _ => List.filled_by(2, _ => rng.normal()))
  for _ in 0..20 {
    (source, unit) = (rng.below(2), rng.normal())
    (origin, noise) = (10.0.powi(rng.below(15)), 0.1.powi(rng.below(18)))
    for edit row in rows {
      row.push((row[source] + noise * rng.normal() + origin) * unit)
    }
  }

  design = lasso_design(rows, List.filled_by(rng.below(3), _ => rng.below(22)))
  all = List.filled_by(22, column => column)
  expect left_out(design) == all.map(column => all.any(other => {
    gives_way(design.regression.columns, column, other)
      and are_copies(design.regression, design.scales, column, other)
  }))
}

test "a difference in the last bits makes a copy, and one in the twelfth digit doesn't" {
  rows: List<List<F64>> = [[0.1, 0.1, 0.1], [0.3, 0.1 + 0.2, 0.300000000001], [0.7, 0.7, 0.7]]
  expect left_out(lasso_design(rows)) == [false, true, false]
}

test "a column that varies only in its last bits doesn't push out one that's just like it" {
  bit = F64.epsilon()
  rows: List<List<F64>> = [[1.0, 0.0], [1.0 + 8.0 * bit, 1.1], [1.0 + 16.0 * bit, 2.0]]
  expect left_out(lasso_design(rows)) == [false, false]
}

test "a copy is found in a tall table, whose sums round more" {
  var rows = List<List<F64>>()
  for row in 0..100_000 {
    rows.push(if row < 30_001 { [0.0, 0.7] } else { [1.0, -0.4] })
  }

  expect left_out(lasso_design(rows)) == [false, true]
}

test "a copy of a copy is left out, and its drift reaches back to the column that stays" {
  rows: List<List<F64>> = [[0.0, 1e9, 0.0], [1.0, 1e9 + 1.0, 1.000001], [2.0, 1e9 + 2.0, 2.0]]
  [none, some(near), some(far)] = lasso_design(rows).drifts else panic("two are left out")
  expect far.is_near(2.0 * near, 1e-12)
}
