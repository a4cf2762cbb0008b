const matrix = [
  [4.0, 2.0, -2.0, 1.0],
  [2.0, 10.0, 2.0, 0.0],
  [-2.0, 2.0, 6.0, 1.0],
  [1.0, 0.0, 1.0, 3.0],
]

// Expects the factor to solve the system in the `kept` rows and columns of the matrix.
fn expect_solves(factor: Cholesky, kept: [Int]) {
  var values = kept.map(i => kept.sum(j => matrix[i][j] * F64(j + 1)))
  factor.solve(edit values)
  for at, i in kept { expect values[at].is_near(F64(i + 1), 1e-12) }
}

test "a factor solves its system, whichever unknowns are removed" {
  var factor = Cholesky.of(4, (i, j) => matrix[i][j]) else panic("it's positive definite")
  var kept: List<Int> = [0, 1, 2, 3]
  expect_solves(factor, kept)
  for index in [each(0..4), each(0..3), each(0..2), 0] {
    factor.remove(index)
    _ = kept.remove(index)
    expect_solves(factor, kept)
  }
}

test "a singular matrix has no factor" { expect Cholesky.of(2, (_, _) => 1.0) is none }

test "subtracting an outer product undoes adding it" {
  vector: List<F64> = [3.0, -1.0, 0.0, 2.0]
  sum = Cholesky.of(4, (i, j) => matrix[i][j] + vector[i] * vector[j]) else panic("it's definite")
  expect_solves(sum.minus_outer_product(vector) else panic("so is the rest"), [0, 1, 2, 3])
  expect sum.minus_outer_product([0.0, 0.0, 3.0, 0.0]) is none
}
