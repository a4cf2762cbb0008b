// Puts the caller's table in the form that the solver works on.

import math
import ./copies { find_copies, is_redundant }
import ./input { is_good_table }
import ./least_squares { Basis }
import ./missing { are_means_of, column_means }
import ./options { Options }
import ./standardizing { Standardized, is_column_of, standardize, standardized_columns }
import ./vectors { subtract_multiple }

pub type Design {
  pub readonly columns: List<Standardized>,
  pub readonly is_required: List<Bool>,
  pub readonly outcomes: Standardized,
  pub readonly is_yes_or_no: Bool = false,

  // For each copy that the lasso leaves out, how far rounding may have moved it from its original.
  pub readonly drifts: List<F64?>,

  // What a missing value counts as in each column. It's empty if they aren't filled in.
  pub readonly means: List<F64> = [],

  // It spans the required columns, if there are any. A weighted design has no use for one.
  pub readonly required_basis: Basis? = none,
}
  where is_required.size == columns.size
    and drifts.size == columns.size
    and outcomes.values.size > 0
  claim every column in @columns { column.values.size == @outcomes.values.size }
  claim if @required_basis is some(basis) { basis.height == @outcomes.values.size }

  // A column is only left out for the sake of a copy, and never if it's required.
  claim every column, drift in @drifts {
    drift is none or is_redundant(@columns, @is_required, column)
  }

pub fn Design.height(self) -> Size { @outcomes.values.size }

// No column's pull is ever stronger than this. A logistic fit can have longer residuals than no fit
// at all, but it misses no row by more than 1.
pub fn Design.pull_limit(self) -> F64 {
  if @is_yes_or_no { 1.0 / @outcomes.spread } else { 1.0 }
}

// What a ridge is divided by in standardized units. Log-odds have no units to take out.
pub fn Design.ridge_unit(self) -> F64 {
  if @is_yes_or_no { 1.0 } else { @outcomes.spread }
}

pub fn Design.is_left_out(self, column: Int) -> Bool {
  require 0 <= column < @columns.size

  @drifts[column] is not none
}

// There's a coefficient for each column, and a left-out copy's is zero.
pub spec fn Design.allows(self, coefficients: [F64]) -> Bool {
  opaque

  claim if result { coefficients.size == @columns.size }

  coefficients.size == @columns.size and every column, coefficient in coefficients {
    if @is_left_out(column) { coefficient == 0.0 }
  }
}

pub fn Design.new(rows: [List<F64>], outcomes: [F64], options: Options) -> Design {
  proved require is_good_table(rows, outcomes, options)

  claim succeeds or fails :out_of_range
  claim if succeeds {
    result.columns.size == rows[0].size and result.is_yes_or_no == options.yes_or_no
  }

  claim if succeeds {
    every column, is_required in result.is_required { is_required == options.required.has(column) }
  }

  claim if succeeds and options.lasso_share != 1.0 {
    every drift in result.drifts { drift is none }
  }

  claim if succeeds {
    if options.fill_missing { are_means_of(result.means, rows) } else { result.means.is_empty() }
  }

  claim if succeeds {
    every column, standardized in result.columns {
      is_column_of(standardized, rows, column, result.means, options.required.has(column))
    }
  }

  width = rows[0].size
  means = if options.fill_missing { column_means(rows, width) } else { List<F64>() }
  columns = standardized_columns(rows, width, means, options.required)
  is_required = List.filled_by(width, column => options.required.has(column))
  required_basis: Basis? = if options.required.is_empty() {
    none
  } else {
    Basis.of(columns, options.required, rows.size)
  }

  drifts = if options.lasso_share == 1.0 {
    find_copies(columns, is_required, rows.size)
  } else {
    List<F64?>.filled(width, none)
  }

  Design {
    columns,
    is_required,
    outcomes: standardize(outcomes),
    is_yes_or_no: options.yes_or_no,
    drifts,
    means,
    required_basis,
  }
}

// The least-squares problem in just the `chosen` columns, where each row counts by its weight. At
// these coefficients, which are one for each chosen column, a row's residual times its weight is
// its `pull`. Each column's `mean` is the weighted mean that was taken out of it.
pub fn Design.weighted(
  self,
  chosen: [Int],
  weights: [F64],
  pulls: [F64],
  coefficients: [F64],
) -> Design {
  require weights.size == @height() and pulls.size == @height()
  require coefficients.size == chosen.size
  proved require @has_columns(chosen)

  claim result.columns.size == chosen.size

  roots = weights.map(weight => weight.sqrt())
  total = math.sum(weights)
  columns = chosen.map(column => {
    plain = @columns[column].values
    mean = math.dot(plain, weights) / total
    values = List.filled_by(roots.size, row => roots[row] * (plain[row] - mean))
    Standardized { values, mean, spread: 1.0, squared_length: math.dot(values, values) }
  })

  var values =
    List.filled_by(roots.size, row => if roots[row] == 0.0 { 0.0 } else { pulls[row] / roots[row] })
  for at, column in columns {
    subtract_multiple(edit values, -coefficients[at], column.values)
  }

  Design {
    columns,
    is_required: chosen.map(column => @is_required[column]),
    outcomes: Standardized { values, mean: 0.0, spread: 1.0 },
    drifts: List<F64?>.filled(chosen.size, none),
  }
}

pub spec fn Design.has_columns(self, columns: [Int]) -> Bool {
  every column in columns { 0 <= column < @columns.size }
}
