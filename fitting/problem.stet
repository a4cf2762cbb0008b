// The ways that a call can fail. Rows and columns are counted from 0.

pub data Cell { row: Int, column: Int }
pub data Mismatch { expected: Int, found: Int }
pub data BadOption { name: Text, must_be: Text }

pub type Problem =
  | no_rows
  | ragged_row(Int)
  | outcome_count(Mismatch)
  | value_not_finite(Cell)
  | outcome_not_finite(Int)
  | no_such_column(Int)
  | fold_count(Mismatch)
  | too_few_folds
  | bad_option(BadOption)
  | not_converged
  | out_of_range
  | row_width(Mismatch)
  | not_yes_or_no(Int)
  | lacks_yes
  | lacks_no
  | separated
  | one_sided_fold(Int)
  | separated_in_fold(Int)

pub Problem is Shown {
  fn text(self) -> Text {
    match self {
      :no_rows => "the table has no rows"
      :ragged_row(row) => "row {row} isn't as long as row 0"
      :outcome_count(count) => "there are {count.found} outcomes for {count.expected} rows"
      :value_not_finite(cell) => "row {cell.row}, column {cell.column} isn't a finite number"
      :outcome_not_finite(row) => "the outcome of row {row} isn't a finite number"
      :no_such_column(column) => "column {column} is required, but isn't in the table"
      :fold_count(count) => "there are {count.found} fold labels for {count.expected} rows"
      :too_few_folds => "the rows must be in at least two different folds"
      :bad_option(option) => "{option.name} must be {option.must_be}"
      :not_converged => "a fit didn't converge, so raise max_sweeps or tolerance"
      :out_of_range => "a result is too large or too small for a float, so use other units"
      :row_width(count) => "the row has {count.found} values for {count.expected} columns"
      :not_yes_or_no(row) => "the outcome of row {row} isn't 1 for yes or 0 for no"
      :lacks_yes => "the outcomes lack a yes"
      :lacks_no => "the outcomes lack a no"
      :separated => "columns with no penalty separate the outcomes, so they have no best fit"
      :one_sided_fold(label) => "the rows outside fold {label} lack either a yes or a no"
      :separated_in_fold(label) =>
        "without fold {label}, columns with no penalty separate the outcomes"
    }
  }
}

// Passes on a result that shouldn't be zero, unless it overflowed or underflowed.
pub fn in_range(number: F64) -> F64 {
  if not (F64.smallest_normal() <= number.abs() <= F64.max_value()) { fail Problem.out_of_range }
  number
}

// The same, for a result that can only be positive.
pub fn positive_in_range(number: F64) -> F64 {
  if number < 0.0 { fail Problem.out_of_range }
  in_range(number)
}
