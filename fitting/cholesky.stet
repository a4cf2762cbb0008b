// Solves linear systems with a symmetric, positive definite matrix, from which unknowns can be
// removed cheaply.

import math
import ./vectors { subtract_multiple }

// The matrix is L times its transpose, and `rows[i]` is row i of L, up to the diagonal.
pub type Cholesky { pub readonly rows: List<List<F64>> }
  claim is_triangle(@rows)

spec fn is_triangle(rows: [List<F64>]) -> Bool {
  every i, row in rows { row.size == i + 1 }
}

// Returns none if the matrix isn't positive definite, as far as floats can tell.
pub fn Cholesky.of(size: Size, entry: fn(Int, Int) -> F64) -> Cholesky? {
  claim if result is some(factor) { factor.rows.size == size }

  var rows = List<List<F64>>()
  for i in 0..size {
    var row = List.filled_by(i + 1, j => entry(i, j))
    solve_lower(rows, edit row[..i])
    pivot = row[i] - math.dot(row[..i], row[..i])
    if not (pivot > 0.0) { return none }
    row[i] = pivot.sqrt()
    rows.push(row)
  }

  Cholesky { rows }
}

// Replaces the right-hand side with the solution.
pub fn Cholesky.solve(self, edit values: [F64]) {
  require values.size == @rows.size

  solve_lower(@rows, edit values)
  for i, row in reverse @rows {
    values[i] /= row[i]
    solved = values[i]
    subtract_multiple(edit values[..i], solved, row[..i])
  }
}

// Removes a row and its column from the matrix.
pub fn Cholesky.remove(edit self, index: Int) {
  require 0 <= index < @rows.size

  claim @rows.size == old @rows.size - 1

  _ = @rows.remove(index)

  // Each later row now ends one place past the diagonal. Rotating two columns of L clears that
  // place, and doesn't change the product.
  for i in index..@rows.size {
    invariant every at, row in @rows {
      row.size == if at < i { at + 1 } else { at + 2 }
    }

    length = @rows[i][i].hypot(@rows[i][i + 1])
    (cos, sin) = (@rows[i][i] / length, @rows[i][i + 1] / length)
    for edit row in @rows[i..] {
      (row[i], row[i + 1]) = (cos * row[i] + sin * row[i + 1], cos * row[i + 1] - sin * row[i])
    }

    @rows[i].truncate(i + 1)
  }
}

// Subtracts a vector times its transpose from the matrix. Returns none if what's left isn't
// positive definite, as far as floats can tell.
pub fn Cholesky.minus_outer_product(take self, take vector: List<F64>) -> Cholesky? {
  require vector.size == @rows.size

  claim if result is some(factor) { factor.rows.size == old @rows.size }

  // Each hyperbolic rotation clears one item of the vector against a column of L.
  var rows = take @rows, rest = vector
  for i in 0..rows.size {
    sin = rest[i] / rows[i][i]
    if not (sin.abs() < 1.0) { return none }
    cos = ((1.0 - sin) * (1.0 + sin)).sqrt()
    rows[i][i] *= cos
    for j in i + 1..rows.size {
      rows[j][i] = (rows[j][i] - sin * rest[j]) / cos
      rest[j] = cos * rest[j] - sin * rows[j][i]
    }
  }

  Cholesky { rows }
}

fn solve_lower(rows: [List<F64>], edit values: [F64]) {
  require values.size == rows.size
  proved require is_triangle(rows)

  for i, row in rows {
    values[i] = (values[i] - math.dot(row[..i], values[..i])) / row[i]
  }
}
