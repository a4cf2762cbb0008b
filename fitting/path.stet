// Chooses the penalties, and fits them in turn, each starting from the one before.

import ./design { Design }
import ./entries { Entry, are_solutions_of, entry_order, is_entry_order, is_ranked }
import ./fit { Fit, intercept_at_zero, is_converted, is_screened_safely }
import ./input { check_input, is_good_input, is_good_table }
import ./missing { are_means_of }
import ./options { Options, are_falling }
import ./penalty { Penalty }
import ./polish { without_slack }
import ./problem { positive_in_range }
import ./recheck { is_optimal }
import ./screening { skips_copies }
import ./solution { Solution }
import ./solver { solve }

pub data FitPath {
  fits: List<Fit>,       // One for each step, from the strongest penalty to the weakest.
  entries: List<Entry>,  // The predictors, in the order that they enter.
}

pub spec fn is_sound(path: FitPath, required: [Int], width: Int) -> Bool {
  is_entry_order(path.entries, path.fits, width)
    and every fit in path.fits { is_screened_safely(fit, required, width) }
}

// The penalties fall from step to step, and if the caller gave any, they're exactly those.
pub spec fn has_right_penalties(fits: [Fit], options: Options) -> Bool {
  penalties = fits.map(fit => fit.penalty)
  are_falling(penalties)
    and if options.penalties is some(given) {
      identical(penalties, given)
    } else {
      penalties.size <= options.steps
    }
}

// With `fill_missing`, each fit remembers the means of this table's columns, and otherwise none.
pub spec fn has_right_means(fits: [Fit], rows: [List<F64>], options: Options) -> Bool {
  every fit in fits {
    if options.fill_missing { are_means_of(fit.means, rows) } else { fit.means.is_empty() }
  }
}

// Each fit passed the recheck on this table, with the copies that were found in it left out.
pub spec fn are_rechecked(
  fits: [Fit],
  rows: [List<F64>],
  outcomes: [F64],
  options: Options,
) -> Bool {
  opaque

  is_good_table(rows, outcomes, options)
    and Design.new(rows, outcomes, options) returns design
    and every fit in fits { is_rechecked(fit, design, options) }
    and every fit in fits { skips_copies(design, fit.coefficients, fit.screening) }
}

// The fit is a change of units of an intercept and coefficients that pass the recheck, at the fit's
// own penalty, and with these options' kind of outcome, lasso share and tolerance.
spec fn is_rechecked(fit: Fit, design: Design, options: Options) -> Bool {
  penalty = standardized_penalty(design, fit.penalty, options.lasso_share)
  fit.yes_or_no == options.yes_or_no and any at_means: F64, standardized: List<F64> {
    is_converted(design, standardized, fit.coefficients)
      and identical(fit.intercept, intercept_at_zero(design, at_means, fit.coefficients))
      and is_optimal(design, at_means, standardized, penalty, options.tolerance)
  }
}

// The entries that share a step are ranked between the solutions that these fits came from.
pub spec fn has_true_order(
  path: FitPath,
  rows: [List<F64>],
  outcomes: [F64],
  options: Options,
) -> Bool {
  opaque

  trace_fits(rows, outcomes, options) returns traced
    and identical(path.fits, traced.fits)
    and is_ranked(path.entries, traced.design, options, traced.solutions)
}

pub fn trace_path(rows: [List<F64>], outcomes: [F64], options: Options) -> FitPath {
  claim if succeeds or fails :separated { is_good_input(rows, outcomes, options) }
  claim if is_good_input(rows, outcomes, options) {
    succeeds or fails :not_converged | :out_of_range or (options.yes_or_no and fails :separated)
  }

  claim if succeeds { is_sound(result, options.required, rows[0].size) }
  claim if succeeds { has_right_penalties(result.fits, options) }
  claim if succeeds { has_right_means(result.fits, rows, options) }
  claim if succeeds { are_rechecked(result.fits, rows, outcomes, options) }
  claim if succeeds { has_true_order(result, rows, outcomes, options) }

  Trace { design, fits, solutions } = trace_fits(rows, outcomes, options)
  entries = entry_order(design, options, fits, solutions)
  FitPath { fits, entries }
}

// A path without its entry order, which takes more fits, and which a fold has no use for.
// `solutions` has the one that the path starts from, and then one for each fit.
pub data Trace { design: Design, fits: List<Fit>, solutions: List<Solution> }

pub fn trace_fits(rows: [List<F64>], outcomes: [F64], options: Options) -> Trace {
  claim if succeeds or fails :separated { is_good_input(rows, outcomes, options) }
  claim if is_good_input(rows, outcomes, options) {
    succeeds or fails :not_converged | :out_of_range or (options.yes_or_no and fails :separated)
  }

  claim if succeeds { result.design.width() == rows[0].size }
  claim if succeeds {
    are_solutions_of(result.design, result.solutions, result.fits)
  }

  claim if succeeds {
    every fit in result.fits { is_screened_safely(fit, options.required, rows[0].size) }
  }

  claim if succeeds { has_right_penalties(result.fits, options) }
  claim if succeeds { has_right_means(result.fits, rows, options) }
  claim if succeeds { are_rechecked(result.fits, rows, outcomes, options) }

  check_input(rows, outcomes, options)
  design = Design.new(rows, outcomes, options)

  start = required_only(design, options)
  penalties = options.penalties else automatic_penalties(design, start.penalty.lasso, options)
  var fits = List<Fit>(), solutions: List<Solution> = [start]
  for step, penalty in penalties {
    invariant identical(fits.map(fit => fit.penalty), penalties[..step])
    invariant every fit in fits { is_rechecked(fit, design, options) }
    invariant every fit in fits { skips_copies(design, fit.coefficients, fit.screening) }
    invariant solutions.size == step + 1 and fits.size == step

    scaled = standardized_penalty(design, penalty, options.lasso_share)
    solution = solve(
      design,
      solutions[step],
      scaled,
      options.tolerance,
      options.max_sweeps,
      is_unpenalized: penalty == 0.0,
    )
    fits.push(Fit.of(design, solution, penalty))
    solutions.push(solution)
  }

  Trace { design, fits, solutions }
}

pub fn FitPath.penalties(self) -> List<F64> { @fits.map(fit => fit.penalty) }

// Fits just the required columns, and finds the weakest penalty that keeps the others out.
fn required_only(design: Design, options: Options) -> Solution {
  claim succeeds or fails :not_converged or (design.is_yes_or_no and fails :separated)
  claim if succeeds { design.allows(result.coefficients) }

  empty = Solution.empty(design)
  found =
    solve(design, empty, empty.penalty, options.tolerance, options.max_sweeps, is_unpenalized: true)
  var solution = without_slack(design, found, options.tolerance)
  solution.penalty.lasso = solution.strongest_pull(design)
  solution
}

fn automatic_penalties(design: Design, first_pull: F64, options: Options) -> List<F64> {
  claim succeeds or fails :out_of_range
  claim if succeeds { are_falling(result) and result.size <= max(options.steps, 1) }

  // If no column would ever enter, every penalty gives the same fit.
  if first_pull <= options.tolerance { return [0.0] }

  first = first_pull * design.outcome_scale.spread / options.lasso_share
  var penalties: List<F64> = [positive_in_range(first)]
  for step in 1..options.steps {
    penalty = positive_in_range(first * options.last_ratio.pow(F64(step) / F64(options.steps - 1)))

    // With a ratio very near 1, several steps round to the same penalty.
    if penalty < penalties[penalties.size - 1] { penalties.push(penalty) }
  }

  penalties
}

fn standardized_penalty(design: Design, penalty: F64, lasso_share: F64) -> Penalty {
  Penalty {
    lasso: penalty * lasso_share / design.outcome_scale.spread,
    ridge: penalty * (1.0 - lasso_share) / design.ridge_unit(),
  }
}
