// Checks the caller's options, table and outcomes.

import ./options { Options, are_good_options }
import ./problem { Cell, Mismatch, Problem }

pub spec fn is_good_input(rows: [List<F64>], outcomes: [F64], options: Options) -> Bool {
  is_good_table(rows, outcomes, options) and are_good_options(options)
}

// The table is a rectangle of usable values, with a finite outcome for each row, and it has each
// required column. Yes-or-no outcomes are ones and zeros, with some of each.
pub spec fn is_good_table(rows: [List<F64>], outcomes: [F64], options: Options) -> Bool {
  rows.size > 0
    and outcomes.size == rows.size
    and every row in rows {
      row.size == rows[0].size and are_usable(row, options.fill_missing)
    }
    and are_finite(outcomes)
    and every column in options.required { 0 <= column < rows[0].size }
    and if options.yes_or_no { are_yes_and_no(outcomes) }
}

spec fn are_yes_and_no(outcomes: [F64]) -> Bool {
  every outcome in outcomes { outcome == 1.0 or outcome == 0.0 }
    and any outcome in outcomes { outcome == 1.0 }
    and any outcome in outcomes { outcome == 0.0 }
}

pub spec fn are_finite(numbers: [F64]) -> Bool {
  every number in numbers { number.is_finite() }
}

// Each value is finite, or is missing and will be filled in.
pub spec fn are_usable(row: [F64], fills_missing: Bool) -> Bool {
  every value in row { value.is_finite() or (fills_missing and value.is_nan()) }
}

// Of several mistakes, it names the first that it comes to.
pub fn check_input(rows: [List<F64>], outcomes: [F64], options: Options) {
  claim succeeds == is_good_input(rows, outcomes, options)

  options.validate()
  width = checked_width(rows, options)
  check_outcomes(outcomes, rows.size, options)
  for column in options.required {
    if not (0 <= column < width) { fail Problem.no_such_column(column) }
  }
}

fn checked_width(rows: [List<F64>], options: Options) -> Size {
  claim succeeds
    == (rows.size > 0 and every row in rows {
      row.size == rows[0].size and are_usable(row, options.fill_missing)
    })

  claim if succeeds { result == rows[0].size }

  first = rows.first() else fail Problem.no_rows
  for row, values in rows {
    if values.size != first.size { fail Problem.ragged_row(row) }
    if values.find_where(value => not is_usable(value, options.fill_missing)) is some(column) {
      fail Problem.value_not_finite(Cell { row, column })
    }
  }

  first.size
}

fn is_usable(value: F64, fills_missing: Bool) -> Bool {
  value.is_finite() or (fills_missing and value.is_nan())
}

fn check_outcomes(outcomes: [F64], row_count: Size, options: Options) {
  if outcomes.size != row_count {
    fail Problem.outcome_count(Mismatch { expected: row_count, found: outcomes.size })
  }

  if options.yes_or_no {
    if outcomes.find_where(outcome => outcome != 1.0 and outcome != 0.0) is some(row) {
      fail Problem.not_yes_or_no(row)
    }

    if not outcomes.any(outcome => outcome == 1.0) { fail Problem.lacks_yes }
    if not outcomes.any(outcome => outcome == 0.0) { fail Problem.lacks_no }
  }

  if outcomes.find_where(outcome => not outcome.is_finite()) is some(row) {
    fail Problem.outcome_not_finite(row)
  }
}
