// Guesses which columns a fit can do without, and recalls those that it was wrong about.

import ./descent { Search }
import ./design { Design }
import ./penalty { Penalty }
import ./solution { Screening, Solution }

pub spec fn skips_only_unused(design: Design, coefficients: [F64], screening: [Screening]) -> Bool {
  screening.size == coefficients.size
    and screening.size == design.width()
    and every column in 0..screening.size {
      if design.is_required(column) { screening[column] is :kept }
    }
    and every column in 0..screening.size {
      if screening[column] is :skipped { coefficients[column] == 0.0 }
    }
}

pub spec fn skips_copies(design: Design, coefficients: [F64], screening: [Screening]) -> Bool {
  design.allows(coefficients)
    and screening.size == coefficients.size
    and every column, verdict in screening {
      if design.is_left_out(column) { verdict is :skipped }
    }
}

// The sequential strong rule of Tibshirani et al. (2012). It supposes that a column's pull changes
// no faster than the penalty does, which is usually true.
pub fn screen(design: Design, previous: Solution, penalty: Penalty) -> List<Screening> {
  require previous.coefficients.size == design.width()

  threshold = 2.0 * penalty.lasso - previous.penalty.lasso
  List.filled_by(design.width(), column => {
    if design.is_left_out(column) { return Screening.skipped }

    is_in_use = design.is_required(column) or previous.coefficients[column] != 0.0
    if is_in_use or previous.pulls[column].abs() >= threshold { Screening.kept } else { :skipped }
  })
}

pub fn candidates(screening: [Screening]) -> List<Int> {
  claim every column in result {
    0 <= column < screening.size and screening[column] is not :skipped
  }

  var columns = List<Int>()
  for column, verdict in screening {
    if verdict is not :skipped { columns.push(column) }
  }

  columns
}

// Returns whether any column that may move is unbalanced, and recalls the skipped ones that are.
pub fn recall(
  design: Design,
  search: Search,
  coefficients: [F64],
  pulls: [F64],
  edit screening: [Screening],
) -> Bool {
  require coefficients.size == design.width()
  require pulls.size == coefficients.size and screening.size == coefficients.size

  claim every column in 0..screening.size {
    may_return = (old screening)[column] is :skipped and not design.is_left_out(column)
    may_return or screening[column] == (old screening)[column]
  }

  var has_work = false
  for column, coefficient in coefficients {
    if design.is_left_out(column) { continue }

    penalty = search.penalty.on(design.regression, column)
    if penalty.is_balanced(coefficient, pulls[column], search.tolerance) { continue }

    has_work = true
    if screening[column] is :skipped { screening[column] = :recalled }
  }

  has_work
}
