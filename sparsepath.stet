// Traces lasso and elastic-net fits from no predictors to many, and chooses a penalty by
// cross-validation. Start with `cross_validate`.

pub module

// This covers all of fitting/ too.
must not panic

import ./fitting/entries
import ./fitting/fit
import ./fitting/folds { are_good_folds, check_yes_or_no_input, leave_yes_and_no }
import ./fitting/input
import ./fitting/options as settings
import ./fitting/path
import ./fitting/problem
import ./fitting/score
import ./fitting/selection
import ./fitting/solution
import ./fitting/solver
import ./fitting/validation

pub type Options = settings.Options
pub type FitPath = path.FitPath
pub type Fit = fit.Fit
pub type Entry = entries.Entry
pub type Screening = solution.Screening
pub type Selection = selection.Selection
pub type Score = score.Score

pub type Problem = problem.Problem
pub type BadOption = problem.BadOption
pub type Cell = problem.Cell
pub type Mismatch = problem.Mismatch

// Fits a model at each penalty. Each row has a value for every candidate predictor, and one
// outcome.
pub fn trace_path(rows: [List<F64>], outcomes: [F64], options: Options = Options {}) -> FitPath
    fails Problem {
  claim terminates

  // Bad input is refused, and good input can only be too hard for the arithmetic, or separated.
  spec is_good = input.is_good_input(rows, outcomes, options)
  claim if succeeds or fails :separated { is_good }
  claim if is_good {
    succeeds or fails :not_converged | :out_of_range or (options.yes_or_no and fails :separated)
  }

  claim if succeeds { path.is_sound(result, options.required, rows[0].size) }
  claim if succeeds { path.has_right_penalties(result.fits, options) }
  claim if succeeds { path.has_right_means(result.fits, rows, options) }
  claim if succeeds { path.has_true_order(result, rows, outcomes, options) }
  claim if succeeds { path.are_rechecked(result.fits, rows, outcomes, options) }
  claim before solver.solve(_, _, _, tolerance, max_sweeps) {
    identical(tolerance, options.tolerance) and max_sweeps == options.max_sweeps
  }

  path.trace_path(rows, outcomes, options)
}

// Traces the path, scores each of its penalties, and recommends one. `folds` has a label for each
// row, and rows with the same label are held out together.
pub fn cross_validate(
  rows: [List<F64>],
  outcomes: [F64],
  folds: [Int],
  options: Options = Options {},
) -> Selection fails Problem {
  claim terminates

  // Bad input is refused, and good input can only be too hard for the arithmetic, or separated.
  spec is_good = input.is_good_input(rows, outcomes, options)
    and are_good_folds(folds, rows.size)
    and if options.yes_or_no { leave_yes_and_no(folds, outcomes) }
  claim if succeeds { is_good }
  claim if options.yes_or_no and fails :separated | :separated_in_fold(_) { is_good }
  claim if is_good {
    succeeds
      or fails :not_converged | :out_of_range
      or (options.yes_or_no and fails :separated | :separated_in_fold(_))
  }

  claim if succeeds { path.is_sound(result.path, options.required, rows[0].size) }
  claim if succeeds { path.has_right_penalties(result.path.fits, options) }
  claim if succeeds { path.has_right_means(result.path.fits, rows, options) }
  claim if succeeds { path.has_true_order(result.path, rows, outcomes, options) }
  claim if succeeds {
    path.are_rechecked(result.path.fits, rows, outcomes, options)
  }

  // This covers the folds' fits too.
  claim before solver.solve(_, _, _, tolerance, max_sweeps) {
    identical(tolerance, options.tolerance) and max_sweeps == options.max_sweeps
  }

  // Each fit has a score, and no row is scored by a model that saw it.
  claim if succeeds { selection.scores_each_fit(result.scores, result.path) }
  claim if succeeds {
    penalties = result.path.penalties()
    inputs = validation.Inputs { rows, outcomes, folds, penalties, options }
    validation.is_cross_validated(result.scores, inputs)
  }

  claim if succeeds { selection.is_best(result.scores, result.best) }
  claim if succeeds {
    selection.is_recommended(result.scores, result.scores[result.best], result.recommended)
  }

  claim if succeeds {
    identical(result.model().penalty, result.scores[result.recommended].penalty)
  }

  if options.yes_or_no { check_yes_or_no_input(rows, outcomes, folds, options) }

  whole = trace_path(rows, outcomes, options)
  scores = validation.score_penalties(rows, outcomes, folds, whole.penalties(), options)
  selection.select(whole, scores)
}
