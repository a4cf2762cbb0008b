// Checks that nothing else enters when columns with no penalty explain the outcomes.
import sparsepath { Entry, Options, cross_validate }
import ./samples { shown }

const rows: List<List<F64>> = [
  [1000.0, 1004.0, 2.0],
  [8000.0, 8005.0, 1.0],
  [8000.0, 8009.0, 7.0],
  [1000.0, 1008.0, 6.0],
  [6000.0, 6009.0, 8.0],
  [7000.0, 7006.0, 2.0],
]

const thirds = [0, 1, 2, 0, 1, 2]

test "if similar required columns explain the outcomes, the path is just their fit" {
  outcomes = [2004.0, 16005.0, 16009.0, 2008.0, 12009.0, 14006.0]
  selection = cross_validate(rows, outcomes, thirds, Options { required: [0, 1] })
  expect selection.path.penalties() == [0.0]
  expect shown(selection.model()).ends_with("; 1.0000, 1.0000, 0")
  expect selection.path.entries.map(entry => entry.column) == [0, 1]
}

test "a column that explains what they leave still enters at once" {
  outcomes = rows.map(row => row.sum())
  path = cross_validate(rows, outcomes, thirds, Options { required: [0, 1] }).path
  expect path.fits.size == 100 and path.entries.last() == Entry { column: 2, step: 1 }
}
