// Checks columns whose standard deviation is too small for a normal float.
import random
import sparsepath { Options, cross_validate, trace_path }
import ./samples { first_table, in_turn, shown }

fn with_speck(speck: F64) -> List<List<F64>> {
  first_table().with_column([0.0, 0.0, speck, 0.0, 0.0, 0.0]).rows
}

const outcomes = first_table().outcomes

test "a column of tiny values counts as constant" {
  fit = trace_path(with_speck(1e-310), outcomes, Options { penalties: [100.0] }).fits[0]
  expect shown(fit) == "7.5333; 0, 0, 0, 0"
  expect cross_validate(with_speck(1e-310), outcomes, in_turn(6, 3))
    == cross_validate(with_speck(0.0), outcomes, in_turn(6, 3))
}

test "a required column or outcomes that small are a failure" {
  expect trace_path(with_speck(1e-310), outcomes, Options { required: [3] }) fails :out_of_range
  expect trace_path(with_speck(0.0), outcomes.map(outcome => outcome * 1e-310)) fails :out_of_range
}

test "the limit is a standard deviation of the smallest normal float" {
  (spread, options) = (F64.smallest_normal(), Options { penalties: [0.0] })
  expect trace_path([[-spread], [spread]], [0.0, 1.0], options).fits[0].predictors() == [0]
  expect trace_path([[0.0], [1.99 * spread]], [0.0, 1.0], options).fits[0].predictors() == []
}

test "a fold judges that on the rows that it's fitted to" {
  // Without its first row the column is tiny, so that row's fold does as well without the column.
  var rows = with_speck(1e-310), plain = with_speck(0.0)
  (rows[0][3], plain[0][3]) = (1.0, 1.0)
  expect cross_validate(rows, outcomes, in_turn(6, 3)).scores
    == cross_validate(plain, outcomes, in_turn(6, 3)).scores
}

test "any columns that small give exactly what zeros would" (seed: u64, yes_or_no: Bool) {
  var rng = random.new(seed), sample = samples.correlated(seed, 12, 7, 0.5)
  if yes_or_no { sample.outcomes = List.filled_by(12, row => F64(row % 2)) }

  var tiny = copy sample.rows, zeros = copy sample.rows
  for _ in 0..rng.between(1, 4) {
    (column, unit) = (rng.below(7), F64.smallest_normal().ldexp(-rng.below(53)))
    for row in 0..12 {
      (tiny[row][column], zeros[row][column]) = (unit * rng.float(), 0.0)
    }
  }

  folds = in_turn(12, 3)
  options = Options { yes_or_no, lasso_share: [1.0, 0.5][rng.below(2)], steps: 5 }
  expect cross_validate(tiny, sample.outcomes, folds, options)
    == cross_validate(zeros, sample.outcomes, folds, options)
}
