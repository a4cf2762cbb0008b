test "a design holds the table by columns" {
  design = Design.new([[1.0, 10.0], [3.0, 30.0]], [0.0, 8.0], Options { required: [1, 1] })
  expect design.columns.map(column => column.mean) == [2.0, 20.0]
  expect design.is_required == [false, true]
  expect design.outcomes.spread == 4.0
}
