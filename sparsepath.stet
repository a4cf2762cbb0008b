// Traces lasso and elastic-net fits from no predictors to many.

pub module

import ./fitting/entries
import ./fitting/fit
import ./fitting/options as settings
import ./fitting/path
import ./fitting/problem
import ./fitting/screening

pub type Options = settings.Options
pub type FitPath = path.FitPath
pub type Fit = fit.Fit
pub type Entry = entries.Entry
pub type Screening = screening.Screening

pub type Problem = problem.Problem
pub type BadOption = problem.BadOption
pub type Cell = problem.Cell
pub type Mismatch = problem.Mismatch

// Fits a model at each penalty. Each row has a value for every candidate predictor, and one
// outcome.
pub fn trace_path(rows: [List<F64>], outcomes: [F64], options: Options = Options {}) -> FitPath
    fails Problem {
  path.trace_path(rows, outcomes, options)
}
