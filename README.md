# sparsepath
A Stet package for regression with many candidate predictors and few rows. It traces lasso and elastic-net fits from no predictors to many, scores each by cross-validation, and recommends the simplest that does about as well as the best.

Add it to your project with `stet add DIR stats/sparsepath`, where DIR is this folder.

```stet
import stats/sparsepath { Options, cross_validate }

fn main() {
  rows: List<List<F64>> = [
    [1.0, 4.0, 0.0], [2.0, 1.0, 1.0], [3.0, 5.0, 1.0],
    [4.0, 2.0, 0.0], [5.0, 2.0, 1.0], [6.0, 4.0, 0.0],
  ]
  outcomes = [2.1, 5.2, 7.1, 7.8, 10.9, 12.1]
  folds = [0, 1, 2, 0, 1, 2]  // Rows with the same label are held out together.

  selection = cross_validate(rows, outcomes, folds, Options { required: [2] })
  model = selection.model()
  Console.print("{model.predictors()}")  // [0, 2]
  Console.print(model.predict([3.5, 9.0, 1.0]).to_fixed(1))  // 8.1
}
```
demo/main.stet is a longer example, which looks for three genes among 300. Build it with `stet build demo/main.stet -o tmp/demo`.

## Calls and results
`cross_validate(rows, outcomes, folds, options)` returns a `Selection`, and `trace_path(rows, outcomes, options)` returns just its `path`. The options can be left out. Both fail with a `Problem`, which prints as a message. Rows, columns and steps count from 0.

| In a `Selection` | What it is |
|-|-|
| `model()` | The recommended `Fit`. |
| `recommended`, `best` | The recommended step, and the step with the lowest error. |
| `scores[step]` | The `penalty`, its mean squared `error` on held-out rows, the `standard_error`, and the `fold_errors`. |
| `path.entries` | Each predictor's `column` and first `step`, in the order that they enter. |
| `path.fits[step]` | A `Fit` to all the rows, in your units: `penalty`, `intercept`, `coefficients`, `predictors()` and `predict(row)`. Its `screening` says whether each column was `:kept`, `:skipped`, or screened out and then `:recalled`. |

| Option | Default | What it does |
|-|-|-|
| `lasso_share` | 1 | 1 is the lasso, and between 0 and 1 is an elastic net. |
| `required` | none | Columns that are never screened out or penalized. |
| `steps`, `last_ratio` | 100, 0.001 | The number of penalties, and the last as a share of the first. If `best` is the last step, try a lower ratio. |
| `penalties` | automatic | Your own penalties instead, strongest first. |
| `tolerance` | 1e-9 | How far a column may be from its optimality condition, on the scale of a correlation. |
| `max_sweeps` | 100,000 | The passes that one fit may take before the call fails. |

## The method
With n rows, `a` for `lasso_share`, and `z[j]` for coefficient j times its column's standard deviation, each fit minimizes

    sum(residual²) / 2n + penalty * sum(a * |z[j]| + (1 - a) * z[j]² / (2 * sd(outcomes)))

The second sum leaves out the intercept and the required columns, and standard deviations divide by n. So the units of your columns and outcomes don't affect which model is chosen.

Each fit starts from the last, screens columns by the sequential strong rule, and runs coordinate descent on the rest. If that's slow, a linear solve on the predictors in use speeds it up. Ten folds of a 100 × 500 table take about 0.2 s for the lasso, and a few seconds if its columns are nearly identical (bench/main.stet).

## What's proved and what's tested
Proved, for every call that returns a result:
- A required predictor is never screened out.
- A column that stays screened out has a coefficient of exactly zero, and converting a fit to your units neither adds a predictor nor loses one.
- Of the scores returned, `best` has the lowest error, and `recommended` has the strongest penalty within one standard error of it. `model()` is the fit with that penalty.
- The entry order lists each predictor that enters exactly once, at its first step, in order of steps.

Checked on every call: the solver accepts a fit only when every column, screened out or not, meets its optimality condition on freshly computed residuals. It's proved that the solver can't return without that.

Only tested:
- That the condition is the right one, so that fits minimize the objective above, with exact zeros for the columns that the penalty leaves out. The tests recompute it independently, in the caller's units.
- The errors and standard errors, and that no row is scored by a model that saw it.
- The order of predictors that enter at the same step.
- That fits converge, that bad input is refused, and that nothing panics.
