# Notes

## Open questions
None.

## Rules that must always hold
These hold for both numeric and yes-or-no outcomes.
1. A predictor that's left out has a coefficient of exactly zero. Rounding never makes a predictor of a column that the minimum leaves out, and a real coefficient stays, however small my units make it.
2. A predictor that I marked as required is never screened out.
3. Screening never costs me a predictor: every column, a left-out copy too, is rechecked before a fit is accepted.
4. The recommended penalty is the strongest whose error is within one standard error of the best.
5. A row is never scored by a model that was fitted, scaled or filled in from that row. So each fold takes its means from the rows that it's fitted to.
6. The entry order lists each predictor that enters once, at the first step where it's in the model.
7. Bad input, a fit that doesn't converge, or separation by columns that have no penalty, is a failure and never a wrong answer, within README.md's limit on separation.
8. Good input is never refused as bad, and no input causes a panic.
9. The penalties fall from step to step, and each fit has one score, with its penalty.
10. My options apply to every fit, including the folds'.
11. Of two predictors that share a step, the one that enters at the stronger penalty is listed first, within README.md's limits.
12. A lasso fit never uses two copies of a column, unless I required both.
13. A predicted probability is never below 0, above 1 or NaN.
14. With `fill_missing`, a missing value in the table or in a row to predict is never refused, and never puts a NaN in a result.
15. A known value is never changed, so a table with no gaps gets the same fits and scores with `fill_missing` as without it.
16. A fit that I'm given is the minimum, within README.md's limits. So a far value never erases the effect of the rest of its column.

## Other rules
- A required predictor has no penalty, so the path starts from the required predictors alone instead of from none.
- Each fold counts in proportion to its rows, in both the error and its standard error.
- If `last_ratio` is so near 1 that several steps round to the same penalty, they count as one, and the path has fewer than `steps`.
- An infinity in the table, or an outcome that's missing (NaN) or infinite, is refused. So is a missing value in the table, unless I set `fill_missing`.
- With `fill_missing`, a missing value counts as the mean of its column's known values, or as 0 if there are none. Each fit remembers those means, and predicts with them.
- A column whose values are the same, or differ only in their last two or three bits, has a coefficient of zero even if it's required. The intercept stands for it.
- If no column would ever enter, to within `tolerance`, as when the outcomes are constant, every column is required or the required ones explain everything, the automatic path is a single fit with a penalty of 0.
- A result that overflows a float is a failure. So is a coefficient, an automatic penalty or a squared error that underflows, but an intercept, a column's mean or a prediction may be as small as it likes. Log-odds that overflow are a failure too, and a deviance below about 1e-16 counts as 0.
- If steps tie for the lowest error, the one with the strongest penalty is the best, and its standard error sets the limit.
- If the required columns separate the outcomes but for ties, the automatic path can have penalties of about `tolerance`, in place of the single penalty 0.
- A left-out copy has no say in the automatic penalties.
- A copy of a lower-numbered column is left out even if that one is left out too.
- A required column that has no effect, or that other required ones already account for, can have a coefficient of zero, and then isn't in the entry order.
- Bad folds for yes-or-no outcomes are refused before anything is fitted, so separation never hides them.
- Two steps with the same number of mistakes tie, and a step that's exactly one standard error above the best is within it, whatever the rounding.
