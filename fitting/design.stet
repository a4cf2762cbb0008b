// Puts the caller's table in the form that the solver works on.

import ./copies { find_copies, is_redundant }
import ./input { is_good_table }
import ./least_squares { Basis }
import ./missing { are_means_of, column_means }
import ./options { Options }
import ./regression { Regression }
import ./standardizing { Scale, Standardized, is_column_of, standardize, standardized_columns }

pub type Design {
  // The table in standardized units, and the caller's units of each column and of the outcomes.
  pub readonly regression: Regression,
  pub readonly scales: List<Scale>,
  pub readonly outcome_scale: Scale,
  pub readonly is_yes_or_no: Bool,

  // For each copy that the lasso leaves out, how far rounding may have moved it from its original.
  pub readonly drifts: List<F64?>,

  // What a missing value counts as in each column. It's empty if they aren't filled in.
  pub readonly means: List<F64>,

  // It spans the required columns, if there are any.
  pub readonly required_basis: Basis?,
} where scales.size == regression.columns.size and drifts.size == regression.columns.size
  claim if @required_basis is some(basis) { basis.height == @regression.height() }

  // A column is only left out for the sake of a copy, and never if it's required.
  claim every column, drift in @drifts {
    drift is none or is_redundant(@regression, @scales, column)
  }

pub fn Design.width(self) -> Size { @regression.width() }
pub fn Design.height(self) -> Size { @regression.height() }

pub spec fn Design.has_columns(self, columns: [Int]) -> Bool { @regression.has_columns(columns) }

pub fn Design.is_required(self, column: Int) -> Bool {
  require 0 <= column < @width()

  @regression.columns[column].is_required
}

// No column's pull is ever stronger than this. A logistic fit can have longer residuals than no fit
// at all, but it misses no row by more than 1.
pub fn Design.pull_limit(self) -> F64 {
  if @is_yes_or_no { 1.0 / @outcome_scale.spread } else { 1.0 }
}

// What a ridge is divided by in standardized units. Log-odds have no units to take out.
pub fn Design.ridge_unit(self) -> F64 {
  if @is_yes_or_no { 1.0 } else { @outcome_scale.spread }
}

pub fn Design.is_left_out(self, column: Int) -> Bool {
  require 0 <= column < @width()

  @drifts[column] is not none
}

// There's a coefficient for each column, and a left-out copy's is zero.
pub spec fn Design.allows(self, coefficients: [F64]) -> Bool {
  opaque

  claim if result { coefficients.size == @width() }

  coefficients.size == @width() and every column, coefficient in coefficients {
    if @is_left_out(column) { coefficient == 0.0 }
  }
}

pub fn Design.new(rows: [List<F64>], outcomes: [F64], options: Options) -> Design {
  proved require is_good_table(rows, outcomes, options)

  claim succeeds or fails :out_of_range
  claim if succeeds {
    result.width() == rows[0].size and result.is_yes_or_no == options.yes_or_no
  }

  claim if succeeds {
    every column in 0..result.width() { result.is_required(column) == options.required.has(column) }
  }

  claim if succeeds and options.lasso_share != 1.0 {
    every drift in result.drifts { drift is none }
  }

  claim if succeeds {
    if options.fill_missing { are_means_of(result.means, rows) } else { result.means.is_empty() }
  }

  claim if succeeds {
    every column, standardized in result.regression.columns {
      is_column_of(
        standardized,
        result.scales[column],
        rows,
        column,
        result.means,
        options.required.has(column),
      )
    }
  }

  width = rows[0].size
  means = if options.fill_missing { column_means(rows, width) } else { List<F64>() }
  (columns, scales) = standardized_columns(rows, width, means, options.required)
  Standardized { values, scale: outcome_scale } = standardize(outcomes)
  regression = Regression.new(columns, values)
  required_basis: Basis? = if options.required.is_empty() {
    none
  } else {
    Basis.of(regression, options.required)
  }

  drifts = if options.lasso_share == 1.0 {
    find_copies(regression, scales)
  } else {
    List<F64?>.filled(width, none)
  }

  Design {
    regression,
    scales,
    outcome_scale,
    is_yes_or_no: options.yes_or_no,
    drifts,
    means,
    required_basis,
  }
}
