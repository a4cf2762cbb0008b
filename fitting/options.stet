import ./problem { BadOption, Problem }

pub data Options {
  // The lasso's share of the penalty. 1 is the lasso, and anything less is an elastic net.
  lasso_share: F64 = 1.0,

  // Columns that are never screened out or penalized.
  required: List<Int> = [],

  // The path has this many penalties, evenly spaced on a log scale. The first just keeps out every
  // column that isn't required, and the last is `last_ratio` times the first. Steps that round to
  // the same penalty count as one.
  steps: Int = 100,
  last_ratio: F64 = 0.001,

  // Your own penalties, strongest first, in place of those.
  penalties: List<F64>? = none,

  // How far a column may be from its optimality condition, on the scale of a correlation. For
  // yes-or-no outcomes, that goes for the intercept too.
  tolerance: F64 = 1e-9,

  // How many passes of coordinate descent the search for one fit may take. A polish, which a few
  // fits need after that, has passes of its own.
  max_sweeps: Int = 100_000,

  // Each outcome is 1 for yes or 0 for no, and the fits are logistic.
  yes_or_no: Bool = false,

  // Scores yes-or-no outcomes by the share of wrong calls, in place of the deviance.
  score_by_mistakes: Bool = false,

  // A NaN in the table, or in a row to predict, counts as the mean of its column's known values.
  fill_missing: Bool = false,
}

// There's at least one penalty, and each is a usable number that's below the one before it.
pub spec fn are_falling(penalties: [F64]) -> Bool {
  not penalties.is_empty()
    and every penalty in penalties { penalty.is_finite() and penalty >= 0.0 }
    and every step in 1..penalties.size { penalties[step] < penalties[step - 1] }
}

pub spec fn are_good_options(options: Options) -> Bool {
  0.0 < options.lasso_share <= 1.0
    and 0.0 < options.last_ratio < 1.0
    and 0.0 < options.tolerance < 1.0
    and options.steps >= 1
    and options.max_sweeps >= 1
    and if options.score_by_mistakes { options.yes_or_no }
    and if options.penalties is some(given) { are_falling(given) }
}

internal fn Options.validate(self) {
  claim succeeds == are_good_options(self)

  demand(0.0 < @lasso_share <= 1.0, "lasso_share", "above 0 and at most 1")
  demand(@steps >= 1, "steps", "at least 1")
  demand(0.0 < @last_ratio < 1.0, "last_ratio", "above 0 and below 1")
  demand(0.0 < @tolerance < 1.0, "tolerance", "above 0 and below 1")
  demand(@max_sweeps >= 1, "max_sweeps", "at least 1")
  demand(@yes_or_no or not @score_by_mistakes, "score_by_mistakes", "false for numeric outcomes")

  given = @penalties else return
  demand(not given.is_empty(), "penalties", "at least one number")
  for step, penalty in given {
    demand(penalty.is_finite() and penalty >= 0.0, "penalties", "finite and not negative")
    demand(step == 0 or penalty < given[step - 1], "penalties", "in decreasing order")
  }
}

fn demand(holds: Bool, name: Str, must_be: Str) {
  if not holds { fail Problem.bad_option(BadOption { name, must_be }) }
}
