# sparsepath
This Stet package is for regression with many candidate predictors and few rows, where a useful model has to leave most of them out. The outcomes can be numbers, or yes or no.

It fits a series of lasso or elastic-net models, which is called a *path*. A *penalty* holds predictors out of the model, and each *step* of the path weakens it, so the fits go from no predictors to many. The package scores each step by cross-validation, and recommends the simplest fit that does about as well as the best.

Start with the examples. The [limits](#limits), the [times](#times) and [what's proved](#whats-proved-and-whats-tested) each have a section further down.

## Getting started
Add the package to your project with `stet add DIR stats/sparsepath`, where DIR is this folder. Then pass `cross_validate` a table, an outcome for each row, and a fold label for each row.
```stet
import stats/sparsepath { Options, cross_validate }

fn main() {
  rows: List<List<F64>> = [
    [1.0, 4.0, 0.0], [2.0, 1.0, 1.0], [3.0, 5.0, 1.0],
    [4.0, 2.0, 0.0], [5.0, 2.0, 1.0], [6.0, 4.0, 0.0],
  ]
  outcomes = [2.1, 5.2, 7.1, 7.8, 10.9, 12.1]
  folds = [0, 1, 2, 0, 1, 2]  // Rows with the same label are held out together.

  selection = cross_validate(rows, outcomes, folds, Options { required: [2] })
  model = selection.model()
  Console.print("{model.predictors()}")  // [0, 2]
  Console.print(model.coefficients[0].to_fixed(2))  // 1.94
  Console.print(model.predict([3.5, 9.0, 1.0]).to_fixed(1))  // 8.1
  Console.print(selection.scores[selection.recommended].error.to_fixed(2))  // 0.26
}
```
The recommended model uses columns 0 and 2, and leaves column 1 out with a coefficient of exactly zero. One more unit of column 0 adds 1.94 to a prediction. On rows that they weren't fitted to, models with this penalty had a mean squared error of 0.26.

For a yes-or-no outcome, pass 1 for yes and 0 for no, and set `yes_or_no`.
```stet
import stats/sparsepath { Options, cross_validate }

fn main() {
  patients: List<List<F64>> = [
    [6.0, 0.0, 2.0], [4.0, 4.0, 7.0], [2.0, 2.0, 3.0], [7.0, 1.0, 2.0],
    [3.0, 3.0, 0.0], [6.0, 8.0, 1.0], [2.0, 9.0, 9.0], [8.0, 6.0, 3.0],
    [8.0, 8.0, 3.0], [4.0, 7.0, 2.0], [9.0, 1.0, 4.0], [3.0, 6.0, 3.0],
  ]
  relapsed = [0.0, 1.0, 1.0, 1.0, 0.0, 0.0, 1.0, 0.0, 0.0, 0.0, 1.0, 0.0]
  folds = [0, 1, 2, 0, 1, 2, 0, 1, 2, 0, 1, 2]

  selection = cross_validate(patients, relapsed, folds, Options { yes_or_no: true })
  model = selection.model()
  Console.print("{model.predictors()}")  // [2]
  Console.print(model.coefficients[2].exp().to_fixed(2))  // 1.20, the odds ratio for one unit
  Console.print(model.predict([5.0, 2.0, 6.0]).to_fixed(2))  // 0.54, the probability of yes
}
```

If the table has gaps, pass a NaN for each, and set `fill_missing`. This example calls `trace_path`, which fits the path without scoring it.
```stet
import stats/sparsepath { Options, trace_path }

fn main() {
  gap = F64.nan()
  rows: List<List<F64>> = [
    [1.0, 4.0, 0.0], [gap, 1.0, 1.0], [3.0, 5.0, 1.0],
    [4.0, gap, 0.0], [5.0, 2.0, gap], [6.0, 4.0, 0.0],
  ]
  outcomes = [2.1, 5.2, 7.1, 7.8, 10.9, 12.1]

  fit = trace_path(rows, outcomes, Options { penalties: [0.1], fill_missing: true }).fits[0]
  Console.print(fit.means[0].to_fixed(1))  // 3.8
  Console.print(fit.predict([gap, 3.0, 1.0]).to_fixed(2))  // 7.41, as for [3.8, 3.0, 1.0]
}
```

A longer example looks for three genes among 300. Run it in this folder with `stet run demo/main.stet`.

## Results and options
`cross_validate(rows, outcomes, folds, options)` returns a `Selection`, and `trace_path(rows, outcomes, options)` returns just its `path`. You can leave out the options. Both calls fail with a `Problem`, which prints as a message. Rows, columns and steps count from 0.

| In a `Selection` | What it holds |
|-|-|
| `model()` | This is the recommended `Fit`. |
| `best` | This is the step with the lowest error, or the first of those that tie. |
| `recommended` | This is the step with the strongest penalty whose error is within one standard error of the best, by the best step's `standard_error`. |
| `scores[step]` | A score has the `penalty`, its mean `error` on held-out rows, the `standard_error` and the `fold_errors`. For numeric outcomes, that's the squared error. |
| `path.entries` | These give each predictor's `column` and first `step`, in the order that they enter. |
| `path.fits[step]` | This is a `Fit` to all the rows, in your units. |

A `Fit` has a `penalty`, an `intercept` and `coefficients`, and the methods `predictors()` and `predict(row)`. To save time, the search screens out unlikely columns and rechecks them afterward. The fit's `screening` says whether each column was `:kept`, `:skipped`, or screened out and then `:recalled`.

| Option | Default | What it does |
|-|-|-|
| `lasso_share` | 1 | 1 is the lasso, and a share between 0 and 1 is an elastic net. |
| `required` | none | These columns are never screened out or penalized, so the path starts from them alone. |
| `steps`, `last_ratio` | 100, 0.001 | These are the number of penalties, and the last as a share of the first. If `best` is the last step, try a lower ratio. |
| `penalties` | automatic | You can give your own instead, strongest first. |
| `tolerance` | 1e-9 | A column may miss its optimality condition by this much, on the scale of a correlation. |
| `max_sweeps` | 100,000 | The call fails if the search for one fit takes more passes than this. A [polish](#fits-and-scores) doesn't count toward it. |
| `yes_or_no` | false | The outcomes are 1 for yes and 0 for no, and the fits are logistic. It's never guessed. |
| `score_by_mistakes` | false | Yes-or-no outcomes are scored by wrong calls, which [favors noise](#scoring-by-mistakes-favors-noise). It's refused for numeric outcomes. |
| `fill_missing` | false | A NaN in the table, or in a row to predict, counts as its column's mean instead of being refused. |

## What the answers mean
### Fits and scores
With n rows, `a` for `lasso_share`, and `z[j]` for coefficient j times its column's standard deviation, each fit to numeric outcomes minimizes

    sum(residual²) / 2n + penalty * sum(a * |z[j]| + (1 - a) * z[j]² / (2 * sd(outcomes)))

The second sum leaves out the intercept and the required columns, and standard deviations divide by n. So the units of your columns and outcomes don't affect which model is chosen.

A column that the minimum leaves out, even a required one, is exactly zero. A coefficient that the fit needs stays, however small your units make it. Where rounding may have left a tiny coefficient, the fit is *polished*: the column is dropped if the fit without it is the same to within 1e-9 in standardized units, and still within `tolerance`.

If no column would ever enter, to within `tolerance`, the automatic path is a single fit with a penalty of 0. That happens if the outcomes are constant, if every column is required, or if the required ones explain everything.

A score belongs to its penalty, and each fold chooses its own predictors at that penalty. So even at the first step, a fold's fit can hold predictors that the returned one doesn't.

### The entry order
Among predictors that share a first step, required ones come first, by column. The others are listed by the penalty at which each really enters, strongest first, even if they're already in at step 0. Finding that takes extra fits, which aren't returned. They use your options, and fail the call if they don't converge.

### Copies of a column
Two columns are copies if one is a nonzero multiple of the other plus a constant, as with Celsius and Fahrenheit. An elastic net shares an effect among copies. The lasso leaves out a column that isn't required if it's a copy of a required column or of a lower-numbered one. That column is `:skipped` and exactly zero in every fit, so it isn't in the entry order. Each fold judges this on the rows that it's fitted to.

### Missing values
With `fill_missing`, a NaN in the table counts as the mean of its column's known values. From there on it's like any other value, also for standard deviations and for copies. A column with no known value counts as all zeros, so its coefficient is zero even if it's required. Infinities and missing outcomes are refused, with the option or without it.

Each fit keeps the means in `means`, which is empty without the option, and `predict` uses them for a row's gaps. Each fold takes its means from the rows that it's fitted to, and fills its held-out rows with those. So the scores can differ from those of a table that you filled beforehand. A table with no gaps gets the same fits and scores either way, apart from `means`.

### Yes-or-no outcomes
A row's log-odds `t` is the intercept plus each coefficient times its value, and each fit minimizes

    mean(log(1 + exp(t)) - outcome * t) + penalty * sum(a * |z[j]| + (1 - a) * z[j]² / 2)

The intercept and the required columns have no penalty. `tolerance` bounds the miss in the intercept's condition and in each standardized column's, divided by the outcomes' standard deviation. Screening, copies and the entry order work as above. Such a `Fit` has `yes_or_no` set, and `predict` returns the probability of yes. Huge log-odds give 0 or 1, and only fail if they overflow a float.

A held-out row's error is its *deviance*, which is -2 times the natural log of the probability given to what happened. For scoring alone, a probability below 0.00001 counts as 0.00001. With `score_by_mistakes`, a row is called yes if its probability is above a half, and its error is 1 if that's wrong and otherwise 0. A probability within 0.000001 of a half has an error of 0.5.

Columns *separate* the outcomes if some weighted sum of them is higher in every yes row than in any no row. Without a penalty, they then have no best fit. Separation by penalized columns is normal on wide tables, and the path runs to its last step.

| `Problem` | When you get it |
|-|-|
| `:not_yes_or_no(row)` | This is the first row whose outcome isn't exactly 1 or 0. |
| `:lacks_yes`, `:lacks_no` | The outcomes are all of one kind. |
| `:one_sided_fold(label)` | This is the lowest fold that leaves the other rows all of one kind. Its own rows may be of one kind. |
| `:separated` | The required columns separate the outcomes, or all the columns do at a penalty of 0. |
| `:separated_in_fold(label)` | That only happens without some fold's rows, and this is the lowest such fold. |

## Limits
### Any fit
- A fit is a minimum only to within `tolerance`. If that's much looser than the default, a column that should be zero can keep a small coefficient.
- If two columns agree to about eight digits or more, as a start time and an end time can, an effect of their difference may be missed or may not converge. From about seven digits, other columns may enter in its place. Pass the difference as a column instead.
- If several fits share the minimum, you may not get the one with the fewest predictors. So the lasso may keep all the dummies of a factor, where one fewer would do.
- A column counts as constant, with a coefficient of zero, if its standard deviation is below the smallest normal float, about 2.2e-308. Each fold judges that on the rows that it's fitted to. A required column or outcomes that small fail with `:out_of_range`. So does a slightly larger column if it enters, and its coefficient or a held-out row's error overflows.

### The order of entries
- Two entries may be in either order if their penalties are within 0.1%, or if `tolerance` can't tell them apart.
- If a predictor enters more than once between two steps, any of those entries may count. One that's in no returned fit isn't listed.

### What counts as a copy
- Copies have to match to within floating-point rounding, which is about 14 digits on a small table. Many rows or values far from zero allow more rounding, up to 0.001 of each column's standard deviation. The formula is in fitting/copies.stet.
- A conversion that was rounded to a few decimals, or saved with 12 digits, is an ordinary column, and may share an effect with its original. Usually so is one with different gaps.
- A left-out copy may miss its optimality condition by twice the rounding between it and the column that stays. That only exceeds the default `tolerance` for values some 100,000 times their standard deviation, or for a million rows.

### Separation
- If the columns would separate but for rows that tie, or `tolerance` is too loose to tell, you may get either the failure or a fit within `tolerance`. A required column of zeros and ones that's 1 only in yes rows is an example. In such a fit its coefficient is large, and the size means nothing.
- If the automatic path is the single penalty 0, a fold that's separated there fails the call. To avoid that, pass your own `penalties`, all above 0.

### Far values with yes-or-no outcomes
- A far value, such as a stray code, is over 1,000 times further out than the rest of its column. Up to 1e12 times, you get the minimum to within 1%, or the call fails with `:not_converged`. From about 1e9 that failure is common. A looser `tolerance` often helps, but it's better to correct the value or pass it as missing.
- Beyond 1e12, the effect of the rest of the column can come out near zero, with no failure. Near 1e12, so can a very weak effect.

### Scoring by mistakes favors noise
With `score_by_mistakes`, the recommended model often has predictors that are only noise, above all if you leave one row out at a time. With as many yes rows as no rows, the model with no predictors then gets every call wrong, so any other beats it. On 40 × 200 tables of pure noise, that recommended about ten predictors in 40 of 40 tables.

To choose predictors, score by deviance, which is the default, and use about ten folds that each have the table's share of yes rows. That recommended predictors in 9 of 40.

## Times
These times are for ten folds, and bench/main.stet measures them.

| Rows × columns | Numeric outcomes | Yes-or-no outcomes |
|-|-|-|
| 100 × 500, with the lasso | about 0.2 s | about 0.3 s |
| 100 × 500, with an elastic net on nearly identical columns | up to a few seconds | up to a few seconds |
| 5,000 × 500, with the lasso | about 6 s | about 100 s |

- A call can take minutes with thousands of rows, with about as many rows as columns, or with tens of thousands of nearly identical columns. Those columns take longer with few `steps` than with many. Most of the time goes on the last steps, which a higher `last_ratio` leaves out.
- Polishing makes a path take several times as long if the required columns agree to five digits or more, or leave only a millionth of the outcomes to explain.
- The entry order can't be turned off, and a shorter path doesn't make it cheaper. At 100 × 500 it adds up to a third. It can double or triple the time of an elastic net that's mostly ridge and has few steps, and it's most of the time for `penalties: [0.0]`, though both stay under a second. At 5,000 × 500 it nearly doubles the time. At 100 × 20,000, with a `lasso_share` of 0.01, it can take minutes where the fits take seconds.

## What's proved and what's tested
All of this covers both kinds of outcome.

These are proved for every call:
- Nothing panics, short of running out of memory, and `trace_path` and `cross_validate` always end.
- A bad table, outcome, fold or option is refused, and bad yes-or-no input is never reported as separated. Good input can only fail with `:not_converged` or `:out_of_range`, or for separation of yes-or-no outcomes.
- With `fill_missing`, neither a table nor a row to predict is refused for a gap. A row of the right width with no infinity can only fail with `:out_of_range`.
- Every fit, in the folds and for the entry order too, is searched for with your `tolerance` and `max_sweeps`. A polish comes after that search.

These are proved for every call that returns a result:
- A required predictor is never screened out, and a column that stays screened out is exactly zero.
- Converting a fit to your units neither adds a predictor nor loses one, and `predictors()` lists exactly the columns that aren't zero.
- The penalties fall from step to step. If you gave any, they're exactly yours, and otherwise there are at most `steps`.
- Known values reach the fit unchanged. With `fill_missing`, each gap gets its column's entry in `means`, which is 0 if the column has no known value. Otherwise `means` is empty.
- No row is scored by a model that was fitted, scaled or filled in from it. Each fold's error is measured on exactly its rows, by a path from exactly the others, with your options. The folds use the returned path's penalties, and automatic ones come from the whole table.
- Each fit has one score, with its penalty and a finite `error` and `standard_error`. Of those scores, `best` is the first with the lowest error, `recommended` has the strongest penalty within one standard error of it, and `model()` is that fit.
- The entry order lists each column that's in some returned fit once, at its first step, in order of steps. Within a step, required predictors come first, by column. If any other is listed before another, there's a penalty at which it's in the model, and the later one is out at that penalty or one that ties with it.
- A copy that was found is `:skipped` and exactly zero in every fit. Only the lasso leaves out copies, and never a required one. Each was matched with a required or lower-numbered column.

These are checked on every call, with a proof that the check is never skipped:
- A fit is accepted, polished or not, only if every column meets its optimality condition to within `tolerance`. That includes screened columns, left-out copies (with room for their rounding) and a logistic fit's intercept. The check uses your table, your options and that fit's penalty, and afterward the fit is only converted to your units.
- No prediction, and none of the `means`, is NaN or infinite. A fit has your `yes_or_no`, and if that's set, its predictions are between 0 and 1.

The proofs stop at the arithmetic, which the claims share with the code, and they assume that Stet's library does what it says. So these are only tested, many against a plain version on drawn tables:
- Fits minimize the objectives above, with no penalty on required columns, and with far values too. That rests on the standardizing, the optimality condition and the intercept.
- A column that passes the screen, but that the minimum leaves out, is exactly zero. A real coefficient stays, and a column of tiny values counts as constant.
- Predictions, means, the folds' errors, and the `error` and `standard_error` behind the recommendation are worked out correctly. Rounding breaks no tie between counts of mistakes.
- `predict` fills in the right mean, gaps put no NaN in a coefficient or a fold's error, and `fill_missing` changes no fit or score of a table with no gaps.
- Separation is found when it's there and only then, and the right fold is named.
- The automatic penalties have the right values, and there's just one when nothing would enter.
- Predictors that share a step are listed as they really enter. It isn't proved that they're compared between that step's penalty and the one before, or that only close penalties tie.
- Every copy is found, columns are compared correctly, and a copy's recheck has the right room for rounding.
- All finite log-odds, and the mean of any finite values, pass the checks above.
- Fits converge, in few sweeps even on wide tables, and sweeps are counted correctly.
- Each bad input gets the right `Problem`, and `:out_of_range` comes only for extreme numbers.
