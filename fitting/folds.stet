// Checks the caller's fold labels.

import ./input { check_input, is_good_input }
import ./options { Options }
import ./problem { Mismatch, Problem }

// There's a label for each row, and they aren't all the same.
pub spec fn are_good_folds(folds: [Int], row_count: Int) -> Bool {
  folds.size == row_count and any label in folds { label != folds[0] }
}

// The rows outside each fold have both a yes and a no.
pub spec fn leave_yes_and_no(folds: [Int], outcomes: [F64]) -> Bool {
  every label in folds {
    leaves(folds, outcomes, label, 1.0) and leaves(folds, outcomes, label, 0.0)
  }
}

pub spec fn leaves(folds: [Int], outcomes: [F64], label: Int, outcome: F64) -> Bool {
  any row in 0..min(folds.size, outcomes.size) { folds[row] != label and outcomes[row] == outcome }
}

// Returns each label once, from the lowest to the highest.
pub fn fold_labels(folds: [Int], row_count: Size) -> List<Int> {
  claim succeeds == are_good_folds(folds, row_count)
  claim if succeeds { result == folds.sorted().deduped() }

  if folds.size != row_count {
    fail Problem.fold_count(Mismatch { expected: row_count, found: folds.size })
  }

  var labels = folds.sorted()
  labels.dedup()
  if labels.size < 2 { fail Problem.too_few_folds }
  labels
}

// Refuses bad input for yes-or-no outcomes. Each fold has to be checked before anything is fitted,
// or separation could be reported in place of a bad fold.
pub fn check_yes_or_no_input(rows: [List<F64>], outcomes: [F64], folds: [Int], options: Options) {
  require options.yes_or_no

  claim succeeds
    == (is_good_input(rows, outcomes, options)
      and are_good_folds(folds, rows.size)
      and leave_yes_and_no(folds, outcomes))

  check_input(rows, outcomes, options)
  for label in fold_labels(folds, rows.size) {
    if not (has_outside(folds, outcomes, label, 1.0) and has_outside(folds, outcomes, label, 0.0)) {
      fail Problem.one_sided_fold(label)
    }
  }
}

fn has_outside(folds: [Int], outcomes: [F64], label: Int, outcome: F64) -> Bool {
  require folds.size == outcomes.size

  claim result == leaves(folds, outcomes, label, outcome)

  for row, fold in folds {
    if fold != label and outcomes[row] == outcome { return true }
  }

  false
}
