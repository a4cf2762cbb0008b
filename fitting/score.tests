test "a standard error that underflows is a failure" {
  results = [1e-307, 1.1e-307].map(error => FoldResult { share: 0.5, errors: [error] })
  expect pool(results, 0, 1.0) fails :out_of_range
}
