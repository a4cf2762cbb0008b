// The order in which predictors enter a path.

import ./design { Design }
import ./fit { Fit, is_converted }
import ./options { Options }
import ./ranking { Span, enters_first, rank }
import ./solution { Solution }
import ./solver { solve }

// The first step at which a column is in the model. It may leave again later.
pub data Entry { column: Int, step: Int }

pub spec fn is_entry_order(entries: [Entry], fits: [Fit], width: Int) -> Bool {
  is_each_first = every entry in entries {
    0 <= entry.column < width and is_first_step(fits, entry.column, entry.step)
  }

  is_in_order = every at in 1..entries.size { entries[at - 1].step <= entries[at].step }
  is_each_once = every column in 0..width {
    entries.count(entry => entry.column == column) == if ever_enters(fits, column) { 1 } else { 0 }
  }

  is_each_first and is_in_order and is_each_once
}

spec fn is_in_model(fit: Fit, column: Int) -> Bool {
  0 <= column < fit.coefficients.size and fit.coefficients[column] != 0.0
}

spec fn ever_enters(fits: [Fit], column: Int) -> Bool {
  any fit in fits { is_in_model(fit, column) }
}

spec fn is_first_step(fits: [Fit], column: Int, step: Int) -> Bool {
  0 <= step < fits.size
    and is_in_model(fits[step], column)
    and every earlier in 0..step { not is_in_model(fits[earlier], column) }
}

// Within a step, the required columns come first, by column, and then the others as they enter.
pub spec fn is_ranked(
  entries: [Entry],
  design: Design,
  options: Options,
  solutions: [Solution],
) -> Bool {
  every j, second in entries {
    every i in 0..j {
      if entries[i].step == second.step {
        may_precede(design, options, solutions, second.step, entries[i].column, second.column)
      }
    }
  }
}

spec fn may_precede(
  design: Design,
  options: Options,
  solutions: [Solution],
  step: Int,
  first: Int,
  second: Int,
) -> Bool {
  if not (0 <= step < solutions.size - 1 and design.has_columns([first, second])) { return false }
  if design.is_required(second) { return design.is_required(first) and first < second }

  span = Span { design, options, start: solutions[step], end: solutions[step + 1] }
  design.is_required(first) or enters_first(span, first, second)
}

// `solutions` has the one that the path started from, and then one for each fit.
pub fn entry_order(
  design: Design,
  options: Options,
  fits: [Fit],
  solutions: [Solution],
) -> List<Entry> {
  require solutions.size == fits.size + 1
  proved require are_solutions_of(design, solutions, fits)

  claim succeeds or fails :not_converged
  claim if succeeds { is_entry_order(result, fits, design.width()) }
  claim if succeeds { is_ranked(result, design, options, solutions) }
  claim before solve(_, _, _, tolerance, max_sweeps) {
    identical(tolerance, options.tolerance) and max_sweeps == options.max_sweeps
  }

  first_steps = List.filled_by(design.width(), column => first_step(fits, column))
  var entries = List<Entry>()
  for step in 0..fits.size {
    invariant every entry in entries {
      0 <= entry.column < first_steps.size
        and entry.step == first_steps[entry.column]
        and entry.step < step
    }

    // So far the steps are in order, each column is listed once, and each step is ranked.
    invariant every at in 1..entries.size { entries[at - 1].step <= entries[at].step }
    invariant every column, first in first_steps {
      entries.count(entry => entry.column == column) == if first < step { 1 } else { 0 }
    }

    invariant is_ranked(entries, design, options, solutions)

    entries.append(entries_at(design, options, solutions, first_steps, step))
  }

  entries
}

pub spec fn are_solutions_of(design: Design, solutions: [Solution], fits: [Fit]) -> Bool {
  solutions.size == fits.size + 1
    and every solution in solutions { design.allows(solution.coefficients) }
    and every step, fit in fits {
      is_converted(design, solutions[step + 1].coefficients, fit.coefficients)
    }
}

// This is the number of fits if the column is in none.
fn first_step(fits: [Fit], column: Int) -> Int {
  proved require every fit in fits { 0 <= column < fit.coefficients.size }

  claim if ever_enters(fits, column) {
    is_first_step(fits, column, result)
  } else {
    result == fits.size
  }

  fits.find_where(fit => fit.coefficients[column] != 0.0) else fits.size
}

fn entries_at(
  design: Design,
  options: Options,
  solutions: [Solution],
  first_steps: [Int],
  step: Int,
) -> List<Entry> {
  require first_steps.size == design.width() and 0 <= step < solutions.size - 1
  proved require every solution in solutions { design.allows(solution.coefficients) }
  proved require every column, first in first_steps {
    if first == step { solutions[step + 1].has_predictor(column) }
  }

  claim succeeds or fails :not_converged
  claim if succeeds {
    every entry in result {
      0 <= entry.column < first_steps.size
        and entry.step == step
        and first_steps[entry.column] == step
    }
  }

  claim if succeeds {
    every column, first in first_steps {
      result.count(entry => entry.column == column) == if first == step { 1 } else { 0 }
    }
  }

  claim if succeeds { is_ranked(result, design, options, solutions) }

  var required = List<Int>(), others = List<Int>()
  for column, first in first_steps {
    invariant every other, its_first in first_steps {
      required.count(each => each == other) + others.count(each => each == other)
        == if other < column and its_first == step { 1 } else { 0 }
    }

    invariant every other in required {
      0 <= other < column and design.is_required(other) and first_steps[other] == step
    }

    invariant every other in others {
      0 <= other < column and not design.is_required(other) and first_steps[other] == step
    }

    invariant every j, later in required {
      every i in 0..j { required[i] < later }
    }

    if first != step { continue }
    if design.is_required(column) { required.push(column) } else { others.push(column) }
  }

  columns = required + rank(design, options, solutions[step], solutions[step + 1], others)
  columns.map(column => Entry { column, step })
}
