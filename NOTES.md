# Notes

## Open questions about the spec
None.

## Rules that must always hold
1. A predictor that's left out has a coefficient of exactly zero.
2. A predictor that I marked as required is never screened out.
3. Screening never costs me a predictor: every column is rechecked before a fit is accepted.
4. The recommended penalty is the strongest whose error is within one standard error of the best.
5. A row is never scored by a model that was fitted or scaled on that row.
6. The entry order lists each predictor that enters once, at the first step where it's in the model.
7. Bad input, or a fit that doesn't converge, is a failure and never a wrong answer.
8. Good input is never refused as bad, and no input causes a panic.
9. The penalties fall from step to step, and each fit has one score, with its penalty.
10. My options apply to every fit, including the folds'.

## Other rules
- A required predictor has no penalty, so the path starts from the required predictors alone instead of from none.
- Each fold counts in proportion to its rows, in both the error and its standard error.
- If `last_ratio` is so near 1 that several steps round to the same penalty, they count as one, and the path has fewer than `steps`.
- A missing value (NaN) or an infinity in the table or the outcomes is refused, and never filled in.
- A column whose values are the same, or differ only by rounding, has a coefficient of zero even if it's required. The intercept stands for it.
- If no column would ever enter, to within `tolerance`, as when the outcomes are constant or every column is required, the automatic path is a single fit with a penalty of 0.
- A result that overflows or underflows a float is a failure.
- Among predictors that enter at the same step, required ones come first, by column, and then the others by the size of their standardized coefficients.
- If steps tie for the lowest error, the one with the strongest penalty is the best, and its standard error sets the limit.
- If columns are copies of each other, several lasso fits are equally good, and the result is one of them. So a required column that other required ones already account for can have a coefficient of zero, and then isn't in the entry order.
