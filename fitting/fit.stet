// One fitted model, in the caller's own units.

import ./design { Design }
import ./input { are_finite, are_usable }
import ./logistic { probability }
import ./missing { filled }
import ./problem { Cell, Mismatch, Problem, in_range }
import ./solution { Screening, Solution }
import ./vectors { nonzero_positions }

pub data Fit {
  penalty: F64,
  intercept: F64,
  coefficients: List<F64>,  // One for each column. It's exactly 0 if the column is left out.
  screening: List<Screening>,  // One for each column.
  yes_or_no: Bool = false,  // If so, the intercept and the coefficients add up to log-odds.
  means: List<F64> = [],  // With `fill_missing`, what a missing value counts as in each column.
}

internal fn Fit.of(design: Design, solution: Solution, penalty: F64) -> Fit {
  require solution.coefficients.size == design.width()

  claim succeeds or fails :out_of_range
  claim if succeeds {
    result.screening == solution.screening and identical(result.penalty, penalty)
  }

  claim if succeeds {
    is_converted(design, solution.coefficients, result.coefficients)
      and identical(
        result.intercept,
        intercept_at_zero(design, solution.intercept, result.coefficients),
      )
      and result.yes_or_no == design.is_yes_or_no
      and identical(result.means, design.means)
  }

  var coefficients = List.filled(solution.coefficients.size, 0.0)
  for column, standardized in solution.coefficients {
    if standardized == 0.0 { continue }

    coefficient = standardized * (design.outcome_scale.spread / design.scales[column].spread)
    coefficients[column] = in_range(coefficient)
  }

  intercept = intercept_at_zero(design, solution.intercept, coefficients)
  if not intercept.is_finite() { fail Problem.out_of_range }
  Fit {
    penalty,
    intercept,
    coefficients,
    screening: solution.screening,
    yes_or_no: design.is_yes_or_no,
    means: design.means,
  }
}

// Moves an intercept from where each column is at its mean to where each is zero.
pub fn intercept_at_zero(design: Design, at_means: F64, coefficients: [F64]) -> F64 {
  require coefficients.size == design.width()

  var intercept = at_means
  for column, coefficient in coefficients {
    if coefficient != 0.0 { intercept -= coefficient * design.scales[column].mean }
  }

  intercept
}

// Each coefficient is just rescaled. That neither adds a predictor nor loses one, and a zero is
// never -0.
pub spec fn is_converted(design: Design, standardized: [F64], converted: [F64]) -> Bool {
  standardized.size == design.width()
    and converted.size == standardized.size
    and every column in 0..converted.size {
      if standardized[column] == 0.0 {
        identical(converted[column], 0.0)
      } else {
        scale = design.outcome_scale.spread / design.scales[column].spread
        converted[column] != 0.0 and identical(converted[column], standardized[column] * scale)
      }
    }
}

// No required column was screened out, and a column that stayed out has a coefficient of zero.
pub spec fn is_screened_safely(fit: Fit, required: [Int], width: Int) -> Bool {
  fit.coefficients.size == width
    and fit.screening.size == width
    and every column in required { 0 <= column < width and fit.screening[column] is :kept }
    and every column in 0..width {
      if fit.screening[column] is :skipped { fit.coefficients[column] == 0.0 }
    }
}

// The columns that are in the model, from left to right.
pub fn Fit.predictors(self) -> List<Int> {
  claim result == range_list(0, @coefficients.size).filter(column => @coefficients[column] != 0.0)

  nonzero_positions(@coefficients)
}

// The row is as wide as the table, and each value is finite, or is missing and has a mean.
pub spec fn Fit.accepts(self, row: [F64]) -> Bool {
  has_means = @means.size == @coefficients.size and are_finite(@means)
  row.size == @coefficients.size and are_usable(row, has_means)
}

// Predicts the outcome of a row that's as wide as the table, or for yes-or-no outcomes, the
// probability of yes. Columns that the model leaves out aren't read, so they may hold anything,
// even NaN. In the others, a NaN counts as the column's mean if the fit has `means`.
pub fn Fit.predict(self, row: [F64]) -> F64 fails Problem {
  claim if succeeds { row.size == @coefficients.size and result.is_finite() }
  claim if succeeds and @yes_or_no { 0.0 <= result <= 1.0 }
  claim if @accepts(row) { succeeds or fails :out_of_range }

  if row.size != @coefficients.size {
    fail Problem.row_width(Mismatch { expected: @coefficients.size, found: row.size })
  }

  var prediction = @intercept
  for column, coefficient in @coefficients {
    if coefficient == 0.0 { continue }

    // Finite values bypass `filled`, which would make this loop three times slower.
    var value = row[column]
    if not value.is_finite() {
      value = filled(value, column, @means)
      if not value.is_finite() { fail Problem.value_not_finite(Cell { row: 0, column }) }
    }

    prediction += coefficient * value
  }

  if not prediction.is_finite() { fail Problem.out_of_range }
  if not @yes_or_no { return prediction }

  // No finite log-odds fail this check. It's here because the prover can't follow `exp`.
  chance = probability(prediction)
  if not (0.0 <= chance <= 1.0) { fail Problem.out_of_range }
  chance
}
