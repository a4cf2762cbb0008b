// The linear system that a jump solves. Its matrix is the active columns' dot products, with each
// one's ridge added to the diagonal.

import math
import ./cholesky { Cholesky }
import ./penalty { Penalty }
import ./regression { Column, Regression }
import ./vectors { largest_magnitude, subtract_multiple }

// This keeps the system solvable when columns depend on each other. It shortens a step slightly,
// but doesn't move the minimum. Like the next, it's a share of a column's squared length.
const damping = 1e-12

// Solving by rows divides by the ridge, so a weaker one would leave too few correct digits. Using
// this in its place acts as more damping.
const weakest_ridge = 1e-11

// With X for the penalized columns, a factor `by_rows` is of I + X Xᵀ / ridge, which has an unknown
// for each row. Otherwise it's of the matrix itself, which has one for each active column.
pub type Curvature { factor: Cholesky, by_rows: Bool, ridge: F64 }

// The factor has the right size for this many active columns.
pub spec fn Curvature.suits(self, regression: Regression, active_count: Int) -> Bool {
  @factor.rows.size == if @by_rows { regression.height() } else { active_count }
}

// Takes whichever form is smaller. Like `solve`, it returns none if rounding defeats it.
pub fn Curvature.of(regression: Regression, penalty: Penalty, active: [Int]) -> Curvature? {
  proved require regression.has_columns(active)

  claim if result is some(curvature) { curvature.suits(regression, active.size) }

  penalized = active.filter(column => not regression.columns[column].is_required)
  longest = largest_magnitude(penalized.map(column => regression.columns[column].squared_length))
  ridge = max(penalty.ridge, weakest_ridge * longest)
  by_rows = penalized.size > regression.height()
  factor = try if by_rows {
    factor_by_rows(regression, ridge, penalized)
  } else {
    factor_by_columns(regression, penalty, active)
  }

  Curvature { factor, by_rows, ridge }
}

// Takes the right-hand side, with an item for each active column, and returns the solution.
pub fn Curvature.solve(
  self,
  regression: Regression,
  active: [Int],
  take rates: List<F64>,
) -> List<F64>? {
  require rates.size == active.size
  proved require regression.has_columns(active) and @suits(regression, active.size)

  claim if result is some(steps) { steps.size == active.size }

  if @by_rows { return @solve_by_rows(regression, active, rates) }

  var steps = rates
  @factor.solve(edit steps)
  steps
}

// Removes the column at this position, which isn't required. Returns none if rounding defeats it.
pub fn Curvature.without(
  take self,
  regression: Regression,
  active: [Int],
  position: Int,
) -> Curvature? {
  require 0 <= position < active.size
  proved require regression.has_columns(active) and @suits(regression, active.size)

  claim if result is some(rest) { rest.suits(regression, active.size - 1) }

  Curvature { factor, by_rows, ridge } = take self
  if by_rows {
    scale = 1.0 / ridge.sqrt()
    scaled = regression.columns[active[position]].values.map(value => scale * value)
    return Curvature { factor: try factor.minus_outer_product(scaled), by_rows, ridge }
  }

  var smaller = factor
  smaller.remove(position)
  Curvature { factor: smaller, by_rows, ridge }
}

fn factor_by_columns(regression: Regression, penalty: Penalty, active: [Int]) -> Cholesky? {
  require every column in active { 0 <= column < regression.width() }

  Cholesky.of(active.size, (i, j) => {
    Column { values, squared_length, .. } = regression.columns[active[i]]
    if i != j {
      return math.dot(values, regression.columns[active[j]].values)
    }

    squared_length + penalty.on(regression, active[i]).ridge + damping * squared_length
  })
}

fn factor_by_rows(regression: Regression, ridge: F64, penalized: [Int]) -> Cholesky? {
  require every column in penalized { 0 <= column < regression.width() }

  var rows = List<List<F64>>()
  for row in 0..regression.height() {
    invariant every earlier in rows { earlier.size == penalized.size }

    rows.push(penalized.map(column => regression.columns[column].values[row]))
  }

  Cholesky.of(rows.size, (i, j) => {
    math.dot(rows[i], rows[j]) / ridge + if i == j { 1.0 } else { 0.0 }
  })
}

// The Woodbury identity. It finds how far each row's fitted value shifts, and a penalized column's
// step then follows from that alone.
fn Curvature.solve_by_rows(
  self,
  regression: Regression,
  active: [Int],
  rates: [F64],
) -> List<F64>? {
  require rates.size == active.size and @factor.rows.size == regression.height()
  proved require regression.has_columns(active)

  claim if result is some(steps) { steps.size == active.size }

  // This is the shift if the required columns stay as they are.
  var shift = List.filled(regression.height(), 0.0), required = List<Int>()
  for at, column in active {
    if regression.columns[column].is_required {
      required.push(at)
    } else {
      subtract_multiple(edit shift, -rates[at] / @ridge, regression.columns[column].values)
    }
  }

  @factor.solve(edit shift)

  // The required columns have no ridge to divide by, so they get a small system of their own.
  var columns = List<List<F64>>(), effects = List<List<F64>>()
  for at in required {
    invariant every column in columns { column.size == regression.height() }
    invariant every effect in effects { effect.size == regression.height() }

    values = regression.columns[active[at]].values
    columns.push(values)
    effects.push(@shift_from(values))
  }

  own = try Cholesky.of(required.size, (i, j) => {
    squared_length = regression.columns[active[required[i]]].squared_length
    math.dot(columns[i], effects[j]) + if i == j { damping * squared_length } else { 0.0 }
  })

  var required_steps =
    List.filled_by(required.size, i => rates[required[i]] - math.dot(columns[i], shift))
  own.solve(edit required_steps)
  for i, step in required_steps { subtract_multiple(edit shift, -step, effects[i]) }

  var steps = List.filled_by(active.size, at => {
    (rates[at] - math.dot(regression.columns[active[at]].values, shift)) / @ridge
  })

  for i, at in required { steps[at] = required_steps[i] }
  steps
}

// The shift from one unit of a required column, once the penalized ones have adjusted to it.
fn Curvature.shift_from(self, values: [F64]) -> List<F64> {
  require values.size == @factor.rows.size

  claim result.size == values.size

  var shift = copy values
  @factor.solve(edit shift)
  shift
}
