# sparsepath
A Stet package for regression with many candidate predictors and few rows. It traces lasso and elastic-net fits from no predictors to many, scores each by cross-validation, and recommends the simplest that does about as well as the best. The outcomes can be numbers, or yes or no.

Add it to your project with `stet add DIR stats/sparsepath`, where DIR is this folder.

```stet
import stats/sparsepath { Options, cross_validate }

fn main() {
  rows: List<List<F64>> = [
    [1.0, 4.0, 0.0], [2.0, 1.0, 1.0], [3.0, 5.0, 1.0],
    [4.0, 2.0, 0.0], [5.0, 2.0, 1.0], [6.0, 4.0, 0.0],
  ]
  outcomes = [2.1, 5.2, 7.1, 7.8, 10.9, 12.1]
  folds = [0, 1, 2, 0, 1, 2]  // Rows with the same label are held out together.

  selection = cross_validate(rows, outcomes, folds, Options { required: [2] })
  model = selection.model()
  Console.print("{model.predictors()}")  // [0, 2]
  Console.print(model.predict([3.5, 9.0, 1.0]).to_fixed(1))  // 8.1
}
```
demo/main.stet is a longer example, which looks for three genes among 300. Build it with `stet build demo/main.stet -o tmp/demo`.

For a yes-or-no outcome, pass 1 for yes and 0 for no, and say so:
```stet
import stats/sparsepath { Options, cross_validate }

fn main() {
  patients: List<List<F64>> = [
    [6.0, 0.0, 2.0], [4.0, 4.0, 7.0], [2.0, 2.0, 3.0], [7.0, 1.0, 2.0],
    [3.0, 3.0, 0.0], [6.0, 8.0, 1.0], [2.0, 9.0, 9.0], [8.0, 6.0, 3.0],
    [8.0, 8.0, 3.0], [4.0, 7.0, 2.0], [9.0, 1.0, 4.0], [3.0, 6.0, 3.0],
  ]
  relapsed = [0.0, 1.0, 1.0, 1.0, 0.0, 0.0, 1.0, 0.0, 0.0, 0.0, 1.0, 0.0]
  folds = [0, 1, 2, 0, 1, 2, 0, 1, 2, 0, 1, 2]

  selection = cross_validate(patients, relapsed, folds, Options { yes_or_no: true })
  model = selection.model()
  Console.print("{model.predictors()}")  // [2]
  Console.print(model.coefficients[2].exp().to_fixed(2))  // 1.20, the odds ratio for one unit
  Console.print(model.predict([5.0, 2.0, 6.0]).to_fixed(2))  // 0.54, the probability of yes
}
```

If the table has gaps, pass a NaN for each, and have them filled in:
```stet
import stats/sparsepath { Options, trace_path }

fn main() {
  gap = F64.nan()
  rows: List<List<F64>> = [
    [1.0, 4.0, 0.0], [gap, 1.0, 1.0], [3.0, 5.0, 1.0],
    [4.0, gap, 0.0], [5.0, 2.0, gap], [6.0, 4.0, 0.0],
  ]
  outcomes = [2.1, 5.2, 7.1, 7.8, 10.9, 12.1]

  fit = trace_path(rows, outcomes, Options { penalties: [0.1], fill_missing: true }).fits[0]
  Console.print(fit.means[0].to_fixed(1))  // 3.8
  Console.print(fit.predict([gap, 3.0, 1.0]).to_fixed(2))  // 7.41, as for [3.8, 3.0, 1.0]
}
```

## Calls and results
`cross_validate(rows, outcomes, folds, options)` returns a `Selection`, and `trace_path(rows, outcomes, options)` returns just its `path`. The options can be left out. Both fail with a `Problem`, which prints as a message. Rows, columns and steps count from 0.

| In a `Selection` | What it is |
|-|-|
| `model()` | The recommended `Fit`. |
| `recommended`, `best` | The recommended step, and the step with the lowest error. |
| `scores[step]` | The `penalty`, its mean `error` on held-out rows, which for numeric outcomes is the squared error, the `standard_error`, and the `fold_errors`. |
| `path.entries` | Each predictor's `column` and first `step`, in the order that they enter. |
| `path.fits[step]` | A `Fit` to all the rows, in your units: `penalty`, `intercept`, `coefficients`, `predictors()` and `predict(row)`. Its `screening` says whether each column was `:kept`, `:skipped`, or screened out and then `:recalled`. Its `means` has each column's mean with `fill_missing`, and is otherwise empty. |

| Option | Default | What it does |
|-|-|-|
| `lasso_share` | 1 | 1 is the lasso, and between 0 and 1 is an elastic net. |
| `required` | none | Columns that are never screened out or penalized. |
| `steps`, `last_ratio` | 100, 0.001 | The number of penalties, and the last as a share of the first. If `best` is the last step, try a lower ratio. |
| `penalties` | automatic | Your own penalties instead, strongest first. |
| `tolerance` | 1e-9 | How far a column may be from its optimality condition, on the scale of a correlation. |
| `max_sweeps` | 100,000 | The passes that one fit may take before the call fails. |
| `yes_or_no` | false | The outcomes are 1 for yes and 0 for no, and the fits are logistic. It's never guessed. |
| `score_by_mistakes` | false | Scores yes-or-no outcomes by wrong calls instead of deviance. That [favors noise](#scoring-by-mistakes-favors-noise). It's a bad option for numeric outcomes. |
| `fill_missing` | false | A NaN in the table, or in a row to predict, counts as its column's mean instead of being refused. |

## The method
With n rows, `a` for `lasso_share`, and `z[j]` for coefficient j times its column's standard deviation, each fit to numeric outcomes minimizes

    sum(residual²) / 2n + penalty * sum(a * |z[j]| + (1 - a) * z[j]² / (2 * sd(outcomes)))

The second sum leaves out the intercept and the required columns, and standard deviations divide by n. So the units of your columns and outcomes don't affect which model is chosen.

A fit is a minimum only to within `tolerance`. If two columns agree to about eight digits or more, as a start time and an end time can, an effect of their difference may be missed or may not converge. From about seven digits, other columns may enter in its place. Pass the difference as a column instead.

If several fits share the minimum, you get one of them, and not always the one with the fewest predictors. So the lasso may keep all the dummies of a factor, where one fewer would do as well.

A column that isn't required counts as constant, with a coefficient of zero, if its standard deviation is below the smallest normal float, about 2.2e-308. Each fold judges that on the rows that it's fitted to. A required column or outcomes that small fail with `:out_of_range`. So does a slightly larger column if it enters, and its coefficient or a held-out row's error overflows.

A score belongs to its penalty, and each fold chooses its own predictors at that penalty. That goes for the first step too, so a fold's first fit can hold predictors that the returned one doesn't.

Each fit starts from the last, screens columns by the sequential strong rule, and runs coordinate descent on the rest. If that's slow, a linear solve on the predictors in use speeds it up. Ten folds of a 100 × 500 table take about 0.2 s for the lasso, and up to a few seconds for an elastic net on nearly identical columns (bench/main.stet). Tens of thousands of nearly identical columns can take minutes, and longer with few `steps` than with many. So can thousands of rows, or about as many rows as columns. Most of that time goes on the last steps, which a higher `last_ratio` leaves out.

### Exact zeros
The search can leave a trace, such as 1e-14, on a column that the minimum leaves out. So a fit with a coefficient below about a millionth, in standardized units, is polished to nearly full precision, and fitted again without that column. If that's the same fit to within 1e-9, and still within `tolerance`, the coefficient is exactly zero. That goes for a required column too. Your units have no say in it, and a coefficient that the fit needs stays, however small it is. With a `tolerance` much looser than the default, a larger leftover can stay too.

A fit is also polished if similar required columns may have left something for others to explain, or if it's nearly perfect at a penalty of 0. So when the required columns explain everything, the path is one fit, with no other predictor.

Each polish takes up to a few hundred passes of its own, which don't count toward `max_sweeps`. It's seldom needed, but a path takes several times as long if the required columns agree to five digits or more, or leave only a millionth of the outcomes to explain.

### The entry order
Among predictors that share a first step, required ones come first, by column. The others are listed by the penalty at which each really enters, strongest first, even if they're already in at step 0. That's found by fitting more penalties between the steps. Those fits aren't returned, but they use your options, and like any other they fail the call if they don't converge. The limits are:
- If two entry penalties are within 0.1% of each other, or `tolerance` can't tell them apart, they may be in either order.
- If a predictor enters more than once between two steps, any of those entries may count.
- A predictor that's in no returned fit isn't listed.

It takes one or two extra fits for each predictor that shares a step, and none in the folds. With the default `steps`, that adds up to a third to ten folds of a 100 × 500 table. A shorter path doesn't make it cheaper. So it can double or triple the time of an elastic net that's mostly ridge and has few steps, and it's most of the time for `penalties: [0.0]`, though at that size both stay under a second. It nearly doubles the time for a 5,000 × 500 table. On a very wide table it can take minutes where the fits take seconds, as with 100 × 20,000 and a `lasso_share` of 0.01. It can't be turned off.

### Copies of a column
Two columns are copies if one is a nonzero multiple of the other plus a constant, as with Celsius and Fahrenheit. With a `lasso_share` of 1, a column that isn't required is left out if it's a copy of a required column or of a lower-numbered one. In every fit it's `:skipped`, with a coefficient of exactly zero, so it isn't in the entry order. Each fold judges this on the rows that it's fitted to. An elastic net shares an effect among copies.

Copies have to match to within floating-point rounding. With both scaled to a mean of 0, a standard deviation of 1 and the same sign, the root mean square of their difference is at most the sum of their roundings. A column's rounding is

    min((16 * root_mean_square / sd + n) * 2.2e-16, 0.001)

So on a small table they agree to about 14 digits, and a conversion that lost digits, by being rounded to a few decimals or saved with 12, is an ordinary column. It may share an effect with its original. The limit of 0.001 keeps a column that varies only in its last digits from passing for a copy of others.

A left-out copy is rechecked on its own values, like any column. It has to be within `tolerance`, or if that's smaller, within twice the roundings that lie between it and the column that stays. With the default `tolerance`, that only matters for values some 100,000 times their standard deviation, or for a million rows.

### Missing values
With `fill_missing`, a NaN in the table is a missing value, and counts as the mean of the known values in its column. From there on it's like any other value, also for standard deviations and for copies. So the same reading in two units is still a copy if both columns have the same gaps, and usually isn't if they don't. A column with no known value counts as all zeros, so its coefficient is zero even if it's required.

Each fit keeps the means in `means`, and `predict` uses them for a row's missing values. In cross-validation, each fold takes its means from the rows that it's fitted to, and fills its held-out rows with those. So the scores can differ from those of a table that you filled beforehand, where the held-out rows had a say in the means.

Infinities and missing outcomes are refused, as they are without the option. A table with no gaps gets the same fits and scores either way, apart from `means`.

### Yes-or-no outcomes
A row's log-odds `t` is the intercept plus each coefficient times its value, and each fit minimizes

    mean(log(1 + exp(t)) - outcome * t) + penalty * sum(a * |z[j]| + (1 - a) * z[j]² / 2)

The intercept and the required columns have no penalty. Screening, copies and the entry order work as above. Such a `Fit` has `yes_or_no` set, and `predict` returns the probability of yes. Huge log-odds give 0 or 1, and only fail if they overflow a float.

Each fit takes a few Newton steps, and solves each by the same descent. `max_sweeps` counts the passes of all the steps together. `tolerance` bounds the miss in the intercept's condition and in each standardized column's, divided by the outcomes' standard deviation.

Ten folds of a 100 × 500 table take about 0.3 s for the lasso, and up to a few seconds for an elastic net on nearly identical columns. A tall table is much slower than with numeric outcomes: 5,000 × 500 takes about 100 s, against 6 s.

A held-out row's error is its deviance, which is -2 times the natural log of the probability given to what happened. For scoring alone, a probability below 0.00001 counts as 0.00001. With `score_by_mistakes`, a row is called yes if its probability is above a half, and its error is 1 if that's wrong and otherwise 0. A probability within 0.000001 of a half has an error of 0.5.

| `Problem` | When |
|-|-|
| `:not_yes_or_no(row)` | This is the first row whose outcome isn't exactly 1 or 0. |
| `:lacks_yes`, `:lacks_no` | The outcomes are all of one kind. |
| `:one_sided_fold(label)` | This is the lowest fold that leaves the other rows all of one kind. Its own rows may be. |
| `:separated` | The required columns separate the outcomes, or all the columns do at a penalty of 0. |
| `:separated_in_fold(label)` | That only happens without some fold's rows, and this is the lowest such fold. |

Columns separate the outcomes if some weighted sum of them is higher in every yes row than in any no row. Without a penalty they then have no best fit. Separation by penalized columns is normal on wide tables, and the path runs to its last step.

If no column would ever enter, the automatic path is the single penalty 0. A fold that's separated there is a failure, though you asked for no such penalty. Passing your own `penalties`, all above 0, avoids it.

**The limit:** if the columns would separate but for rows that tie, or `tolerance` is too loose to tell, you may get either that failure or a fit within `tolerance`. A required mark that only yes rows have is an example. In such a fit its coefficient is large, and the size means nothing.

### Far values
With yes-or-no outcomes, a column with values over 1,000 times further out than the rest, such as a stray code, also has to meet its condition on the scale of the rest. For values up to 1e12 times further out, you get the minimum to within 1%, or the call fails with `:not_converged`. From about 1e9 that failure is common, because rounding is larger than the default `tolerance`. A looser one often helps, but it's better to correct the value or mark it as missing.

**The limit:** beyond 1e12, the rest of the column may be lost in rounding. Its effect can then come out near zero, with no failure. Near 1e12, that can also happen to a very weak effect.

### Scoring by mistakes favors noise
With `score_by_mistakes`, the recommended model often has predictors that are only noise, above all if you leave one row out at a time. With as many yes rows as no rows, a held-out row's kind is then always the rarer one in the others, so the model with no predictors scores an error of 1, and any other beats it. On 40 × 200 tables of pure noise, that recommended about ten predictors in 40 of 40 tables.

To choose predictors, score by deviance, which is the default, and use about ten folds that each have the table's share of yes rows. That recommended predictors in 9 of 40.

## What's proved and what's tested
All of this covers both kinds of outcome.

Proved for every call:
- Nothing in the package panics, short of running out of memory, and `trace_path` and `cross_validate` always end.
- A bad table, bad outcomes, bad folds or a bad option is refused. Good input is never called bad: it can only fail with `:not_converged` or `:out_of_range`, or with yes-or-no outcomes, for separation. Bad yes-or-no input is never reported as separated.
- With `fill_missing`, a missing value doesn't make a table bad, and `predict` doesn't refuse one. A row of the right width with no infinity can only fail with `:out_of_range`.
- Every fit, in the folds and for the entry order too, is searched for with your `tolerance` and `max_sweeps`. A polish comes after that search.

Proved for every call that returns a result:
- A required predictor is never screened out.
- A column that stays screened out has a coefficient of exactly zero, and converting a fit to your units neither adds a predictor nor loses one. `predictors()` lists exactly the columns that aren't zero.
- The penalties fall from step to step. If you gave any, they're exactly yours, and otherwise there are at most `steps`.
- Known values reach the fit unchanged. With `fill_missing`, each gap gets its column's mean, or 0 if the column has no known value, and the fit's `means` are those numbers. Without the option, `means` is empty.
- There's one score for each fit, with that fit's penalty.
- No row is scored by a model that was fitted or scaled on it, or that took its means from it. Each of the `fold_errors` is measured on exactly that fold's rows, by a path that was traced from exactly the other rows, with your options. The folds all use the returned path's penalties, and automatic ones are chosen from the whole table.
- Of the scores returned, `best` is the first with the lowest error, and `recommended` has the strongest penalty within one standard error of it. `model()` is the fit with that penalty. Each score's `error` and `standard_error` are finite.
- The entry order lists each column that isn't zero in some returned fit. It lists it once, at its first such step, in order of steps.
- Within a step, required predictors come first, by column. The order of the others is only partly proved: if A is listed before B, then there's a penalty at which A is in the model, and B is out at that penalty or one that ties with it.
- A copy that was found is `:skipped`, and exactly zero, in every fit. Only the lasso leaves out copies, and never a required one. Each was matched with a required or lower-numbered column.

Checked on every call, with a proof that the check is never skipped:
- A fit is accepted only when every column meets its optimality condition to within `tolerance`, on freshly computed residuals. That includes columns that were screened out, left-out copies (with room for their rounding) and a logistic fit's intercept. A polished fit is checked again. The check uses your table, your options and that fit's penalty, and afterward the fit is only converted to your units.
- No prediction, and none of the `means`, is NaN or infinite. A fit has your `yes_or_no`, and if that's set, its predictions are between 0 and 1.

The proofs stop at the arithmetic, which the claims share with the code, and they assume that Stet's library does what it says. These are only tested:
- That fits minimize the objective above, with no penalty on required columns. That rests on the standardizing of columns and outcomes, the optimality condition and the intercept. The tests recompute the condition independently, in the caller's units.
- That a column which passes the screen, but which the minimum leaves out, is exactly zero, and that a real coefficient stays. The tests refit drawn tables of zeros and ones without each tiny coefficient, and build outcomes from known effects of similar columns.
- That a fit with far values is the minimum. The tests recompute the condition in the units of the ordinary values.
- That a column of tiny values counts as constant. The tests compare the results exactly with those for zeros.
- The arithmetic of predictions, squared errors, deviances and mistakes, and how `fold_errors` are combined into the `error` and `standard_error` that the recommendation rests on. The tests compare it with a plain version, on drawn tables with shuffled folds of unequal size.
- The arithmetic of the means, that `predict` puts in the right one, and that gaps put no NaN in a coefficient or a fold's error. The tests compare paths and predictions exactly with those of a table that's filled by hand, and scores with a plain version.
- That a table with no gaps gets exactly the same fits and scores with `fill_missing` as without it.
- That separation is found when it's there and only then, and which fold is named. The tests compare it with trying every direction on small tables.
- That rounding breaks no tie between counts of mistakes. The tests compare the best and recommended steps with whole-number arithmetic.
- The values of the automatic penalties, and when there's just one.
- That predictors which share a step are listed as they really enter. It isn't proved that they're compared at penalties between that step's and the one before, or that only close penalties tie. The tests compare the order with a path whose penalties are 0.1% apart.
- That every copy is found, how two columns are compared, and the room that a copy's recheck has for rounding.
- That all finite log-odds, and the mean of any finite values, pass the checks above.
- That fits converge, in few sweeps even on wide tables, that the search counts its sweeps correctly, that `:out_of_range` comes only for extreme numbers, and which `Problem` a bad input gets.
