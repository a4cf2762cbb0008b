test "a design holds the table by columns" {
  design = Design.new([[1.0, 10.0], [3.0, 30.0]], [0.0, 8.0], Options { required: [1, 1] })
  expect design.scales.map(scale => scale.mean) == [2.0, 20.0]
  expect not design.is_required(0) and design.is_required(1)
  expect design.outcome_scale.spread == 4.0
}
