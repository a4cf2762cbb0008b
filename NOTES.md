# Notes

## Open questions
None.

## Rules that must always hold
These hold for both numeric and yes-or-no outcomes.
1. A predictor that's left out has a coefficient of exactly zero. Rounding never makes a predictor of a column that the minimum leaves out, and a real coefficient stays, however small my units make it.
2. Screening never costs me a predictor. One that I marked as required is never screened out, and every column, a left-out copy too, is rechecked before a fit is accepted.
3. A fit that I'm given is the minimum, within README.md's limits, so a far value never erases the effect of the rest of its column. Bad input, a fit that doesn't converge, or separation by columns that have no penalty, is a failure and never a wrong answer.
4. Good input is never refused as bad, and no input causes a panic.
5. My options apply to every fit, including the folds'.
6. The penalties fall from step to step, and each fit has one score, with its penalty. The recommended penalty is the strongest whose error is within one standard error of the best.
7. A row is never scored by a model that was fitted, scaled or filled in from that row.
8. The entry order lists each predictor that enters once, at the first step where it's in the model. Of two that share a step, the one that enters at the stronger penalty is first, within README.md's limits.
9. A lasso fit never uses two copies of a column, unless I required both.
10. A predicted probability is never below 0, above 1 or NaN.
11. With `fill_missing`, a missing value in the table or in a row to predict is never refused, and never puts a NaN in a result. A known value is never changed.

## Other rules
- Each fold counts in proportion to its rows, in both the error and its standard error.
- Two steps with the same number of mistakes tie, and a step that's exactly one standard error above the best is within it, whatever the rounding.
- If `last_ratio` is so near 1 that several steps round to the same penalty, they count as one, and the path has fewer than `steps`.
- If the required columns separate the outcomes but for ties, the automatic path can have penalties of about `tolerance`, in place of the single penalty 0.
- A column whose values are the same, or differ only in their last two or three bits, has a coefficient of zero even if it's required. The intercept stands for it.
- A required column that other required ones already account for can have a coefficient of zero, and then isn't in the entry order.
- A copy of a lower-numbered column is left out even if that one is left out too. A left-out copy has no say in the automatic penalties.
- A result that overflows a float is a failure. So is a coefficient, an automatic penalty or a squared error that underflows, but an intercept, a column's mean or a prediction may be as small as it likes. A deviance below about 1e-16 counts as 0.
- Bad folds for yes-or-no outcomes are refused before anything is fitted, so separation never hides them.
