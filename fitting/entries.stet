// The order in which predictors enter a path.

import ./design { Design }
import ./fit { Fit }
import ./options { Options }
import ./ranking { Walk }
import ./screening { Solution }

// The first step at which a column is in the model. It may leave again later.
pub data Entry { column: Int, step: Int }

pub spec fn is_entry_order(entries: [Entry], fits: [Fit], width: Int) -> Bool {
  is_each_first = every entry in entries {
    0 <= entry.column < width and is_first_step(fits, entry.column, entry.step)
  }

  is_in_order = every at in 1..entries.size { entries[at - 1].step <= entries[at].step }
  is_each_once = every column in 0..width {
    entries.count(entry => entry.column == column) == if ever_enters(fits, column) { 1 } else { 0 }
  }

  is_each_first and is_in_order and is_each_once
}

spec fn is_in_model(fit: Fit, column: Int) -> Bool {
  0 <= column < fit.coefficients.size and fit.coefficients[column] != 0.0
}

spec fn ever_enters(fits: [Fit], column: Int) -> Bool {
  any fit in fits { is_in_model(fit, column) }
}

spec fn is_first_step(fits: [Fit], column: Int, step: Int) -> Bool {
  0 <= step < fits.size
    and is_in_model(fits[step], column)
    and every earlier in 0..step { not is_in_model(fits[earlier], column) }
}

// `solutions` has the one that the path started from, and then one for each fit.
pub fn entry_order(
  design: Design,
  options: Options,
  fits: [Fit],
  solutions: [Solution],
) -> List<Entry> {
  require every fit in fits { fit.coefficients.size == design.columns.size }
  require solutions.size == fits.size + 1

  claim if succeeds { is_entry_order(result, fits, design.columns.size) }

  first_steps = List.filled_by(design.columns.size, column => {
    fits.find_where(fit => fit.coefficients[column] != 0.0)
  })

  var entries = List<Entry>()
  for step in 0..fits.size {
    // Required columns were there from the start.
    var waiting = List<Int>()
    for column, first_step in first_steps {
      if first_step != step { continue }
      if design.is_required[column] {
        entries.push(Entry { column, step })
      } else {
        waiting.push(column)
      }
    }

    var walk = Walk { behind: solutions[step], ahead: [solutions[step + 1]] }
    while not waiting.is_empty() {
      next = walk.next_to_enter(design, options, waiting)
      entries.push(Entry { column: waiting.remove(next), step })
    }
  }

  entries
}
