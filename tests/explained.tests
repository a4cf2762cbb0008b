// Checks that nothing else enters when columns with no penalty explain the outcomes.
import random
import sparsepath { Entry, Options, cross_validate, trace_path }
import ./samples { in_turn, shown }

const rows: List<List<F64>> = [
  [1000.0, 1004.0, 2.0],
  [8000.0, 8005.0, 1.0],
  [8000.0, 8009.0, 7.0],
  [1000.0, 1008.0, 6.0],
  [6000.0, 6009.0, 8.0],
  [7000.0, 7006.0, 2.0],
]

test "if similar required columns explain the outcomes, the path is just their fit" {
  outcomes = [2004.0, 16005.0, 16009.0, 2008.0, 12009.0, 14006.0]
  selection = cross_validate(rows, outcomes, in_turn(6, 3), Options { required: [0, 1] })
  expect selection.path.penalties() == [0.0]
  expect shown(selection.model()).ends_with("; 1.0000, 1.0000, 0")
  expect selection.path.entries.map(entry => entry.column) == [0, 1]
}

test "a column that explains what they leave still enters at once" {
  outcomes = rows.map(row => row.sum())
  path = cross_validate(rows, outcomes, in_turn(6, 3), Options { required: [0, 1] }).path
  expect path.fits.size == 100 and path.entries.last() == Entry { column: 2, step: 1 }
}

test "with no penalty, a column isn't left out for being like one that's in" {
  close = rows.map(row => copy [100.0 * row[0], 99.0 * row[0] + row[1]][..])
  fit = trace_path(close, close.map(row => row.sum()), Options { penalties: [0.0] }).fits[0]
  expect shown(fit).ends_with("; 1.0000, 1.0000")
}

// Whole numbers. The first `count` columns share a part that's up to `scale` times the rest.
fn similar_columns(edit rng: random.Rng, count: Int, scale: F64) -> List<List<F64>> {
  width = count + rng.between(1, 4)
  List.filled_by(rng.between(12, 30), _ => {
    common = scale * F64(rng.below(100))
    List.filled_by(width, column => F64(rng.below(100)) + if column < count { common } else { 0.0 })
  })
}

test "outcomes that are built from some columns get those predictors and no others" (
  seed: u64,
  are_required: Bool,
) {
  var rng = random.new(seed)
  count = rng.between(2, 4)
  table_rows = similar_columns(edit rng, count, 10.0.powi(rng.between(0, 5)))
  effects = List.filled_by(count, _ => F64(rng.between(-2, 2)))
  built_from = List.filled_by(count, column => column)
  outcomes = table_rows.map(row => 7.0 + built_from.sum(column => effects[column] * row[column]))

  options = if are_required {
    Options { required: built_from }
  } else {
    Options { penalties: [0.0] }
  }

  path = trace_path(table_rows, outcomes, options)
  expect path.penalties() == [0.0]
  expect path.fits[0].predictors() == built_from.filter(column => effects[column] != 0.0)
  for column, effect in effects {
    expect path.fits[0].coefficients[column].is_near(effect, 1e-3)
  }
}

test "the difference of two required columns never enters, with either kind of outcome" (
  seed: u64,
  yes_or_no: Bool,
) {
  var rng = random.new(seed)
  pairs = similar_columns(edit rng, 2, 10.0.powi(rng.between(0, 3)))
  distinct = pairs.map(row => copy [row[0], row[1], row[1] - row[0]][..])

  // Each row has both a yes and a no, so nothing separates them.
  outcomes = List.filled_by(
    3 * pairs.size,
    at => F64(if at / pairs.size < 2 { at / pairs.size } else { rng.below(2) }),
  )
  path =
    trace_path(distinct + distinct + distinct, outcomes, Options { required: [0, 1], yes_or_no })
  expect path.penalties() == [0.0] and path.fits[0].coefficients[2] == 0.0
}

test "required columns that separate the outcomes but for ties don't make a fold fail" {
  // In the limit nothing would enter, but at the penalty 0 the three columns separate a fold.
  tied = ["103", "110", "311", "020", "101", "100", "111", "201", "221", "201", "301"].map(
    digits => digits.bytes.map(digit => F64(digit - '0'))
  )
  outcomes = [0.0, 1.0, 0.0, 1.0, 0.0, 1.0, 1.0, 0.0, 0.0, 1.0, 1.0]
  options = Options { yes_or_no: true, required: [1, 2], steps: 10 }
  expect cross_validate(tied, outcomes, in_turn(11, 3), options) succeeds
}
