// The order in which predictors enter a path.

import ./design { Design }
import ./fit { Fit }

// The first step at which a column is in the model. It may leave again later.
pub data Entry { column: Int, step: Int }

pub spec fn is_entry_order(entries: [Entry], fits: [Fit], width: Int) -> Bool {
  is_each_first = every entry in entries {
    0 <= entry.column < width and is_first_step(fits, entry.column, entry.step)
  }

  is_in_order = every at in 1..entries.size { entries[at - 1].step <= entries[at].step }
  is_each_once = every column in 0..width {
    entries.count(entry => entry.column == column) == if ever_enters(fits, column) { 1 } else { 0 }
  }

  is_each_first and is_in_order and is_each_once
}

spec fn is_in_model(fit: Fit, column: Int) -> Bool {
  0 <= column < fit.coefficients.size and fit.coefficients[column] != 0.0
}

spec fn ever_enters(fits: [Fit], column: Int) -> Bool {
  any fit in fits { is_in_model(fit, column) }
}

spec fn is_first_step(fits: [Fit], column: Int, step: Int) -> Bool {
  0 <= step < fits.size
    and is_in_model(fits[step], column)
    and every earlier in 0..step { not is_in_model(fits[earlier], column) }
}

pub fn entry_order(design: Design, fits: [Fit]) -> List<Entry> {
  require every fit in fits { fit.coefficients.size == design.columns.size }

  claim is_entry_order(result, fits, design.columns.size)

  var entries = List<Entry>()
  for column in 0..design.columns.size {
    invariant every other in 0..design.columns.size {
      entries.count(entry => entry.column == other)
        == if other < column and ever_enters(fits, other) { 1 } else { 0 }
    }

    step = fits.find_where(fit => fit.coefficients[column] != 0.0) else continue
    entries.push(Entry { column, step })
  }

  // The sorts are stable, so the first one orders the entries that share a step.
  entries.sort_by(entry => -head_start(design, fits[entry.step], entry.column))
  entries.sort_by(entry => entry.step)
  entries
}

// Required columns were there from the start. Of the others that entered since the last step, the
// one whose effect has grown most probably came first.
fn head_start(design: Design, fit: Fit, column: Int) -> F64 {
  require 0 <= column < design.columns.size and fit.coefficients.size == design.columns.size

  if design.is_required[column] { return F64.infinity() }
  fit.coefficients[column].abs() * design.columns[column].spread
}
