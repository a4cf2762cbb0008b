# Reviews

## 2027-01-06: independent review
Tried, through a built caller: tables from 3 × 10 to 40 × 20,000, with independent, correlated, copied and sparse 0/1 columns and simulated spectra; one option changed at a time, comparing answers and times; required dummies, powers of a year, timestamps, and more required columns than rows; and the entry order against a path of 3,000 steps. Read the guards, and each thing that README.md calls proved against its claims. No call panicked, and no claim was found to say less than README.md does.

### Bugs, both fixed
Times are for ten folds.
1. **A lasso on a wide table took minutes, or failed.** 20 × 900 spectra took 39 s with the default options, and 20 × 5,000 ran past 100 s. With `steps: 10`, 40 × 20,000 independent columns failed with `:not_converged` after 70 s, though 100 steps took 1.3 s. Each now takes under a second.
2. **An elastic net with many more predictors than rows took minutes.** With `lasso_share: 0.5`, 20 × 900 spectra took 74 s, and 20 × 5,000 ran past 100 s. They now take 1.1 s and 2.3 s.

### Put to the owner
The first two have since been fixed, and the owner chose to leave the others.
1. **The order within a step can be wrong.** On 40 × 200 tables with the default options, the first five entries differed from a fine path's in 5 of 100 tables. With a correlation of 0.9 between neighbors it was 12 of 100, and in one the very first differed.
2. **Copies of a column enter together.** With the three real predictors each repeated in other units or signs, the recommended model held both of some pair in 50 of 50 tables. In one it had 7 predictors in place of 4. Each such fit is a minimum.
3. **Nearly dependent required columns.** Take start and end times spread over a year, and an outcome that depends on the duration. Durations up to 1 s were found. Up to 0.1 s the call failed with `:not_converged`. Up to 0.01 s it succeeded and missed the effect, which is within `tolerance`. Of 1,200 deliberately hard calls, about one in eight didn't converge, before the fixes and after, and nearly all had such columns. Which ones fail depends on rounding.
4. **The first step's score isn't quite that of the model returned.** On pure noise, that changed the recommendation in 1 of 100 tables. The extreme is a 2 × 2 × 2 design with only a three-way interaction, leaving one out. Its path is the mean alone at a penalty of 0, and reports an error of 4.0, where the mean's is 1.31.
5. **Tens of thousands of nearly identical columns are still slow,** because a jump drops one predictor at a time. One path on 15 × 20,000 noiseless spectra takes 17 s, and over a minute with `steps: 3`. Both used to fail with `:not_converged`. The spec speaks of hundreds of columns, so this was left.

## 2027-01-07: independent review
Tried, through a built caller: 6,500 drawn cross-validations with both kinds of outcome, up to 95% gaps and extreme options, on dummies, genotypes, spectra, powers and outliers, with the optimality conditions recomputed separately. Compared 1,500 more with folds that were filled and scored by hand, and with the entry order of a much finer path. Also tried outcomes built from a known answer, small tables full of ties, times with one option changed, and the limits that README.md names. No call panicked, and no bug was found in missing values, scores or the order within a step.

### Bugs, both since fixed
Both name a predictor that has no effect. Predictions are hardly changed.
1. **A column that the lasso leaves out can get a coefficient like 1e-14, and is then reported as a predictor.**
   - Input: the rows [1, 0, 0], [0, 0, 0], [1, 1, 1], [0, 0, 1], [1, 1, 0] and [0, 1, 1], the outcomes 4, -1, 1, -1, 1, -2, the folds 0, 1, 2, 0, 1, 2, and the default options.
   - Right answer: column 2 is exactly zero at every step, so the entries and the recommended predictors are 0 and 1. The columns are independent, so each penalty has just one minimum. In exact fractions, its coefficients at a penalty of 0.1 are 3.7, -1.7 and 0. SPEC.md and rule 1 in NOTES.md promise exact zeros.
   - What it did: column 2 enters at step 14, and is in 85 fits, never above 3e-14 in size. The recommended `predictors()` are [0, 1, 2], with -8.5e-15 for column 2. With `penalties: [0.1]` it gets -3.5e-13. A `tolerance` of 1e-13 doesn't help.
   - It happens with yes-or-no outcomes too. Of 600 tables of 40 × 200 zeros and ones, with 5% ones and whole-number or yes-or-no outcomes, 18 listed an entry whose coefficient never passed 1e-11.
2. **If correlated required columns explain the outcomes exactly, an unrelated column can enter and be recommended.**
   - Input: the rows [1000, 1004, 2], [8000, 8005, 1], [8000, 8009, 7], [1000, 1008, 6], [6000, 6009, 8] and [7000, 7006, 2], the outcomes 2004, 16005, 16009, 2008, 12009, 14006, the folds 0, 1, 2, 0, 1, 2, and `required: [0, 1]`.
   - Right answer: each outcome is column 0 plus column 1, so column 2 would never enter. By NOTES.md the path is then a single fit with a penalty of 0, whose predictors are 0 and 1.
   - What it did: the path has 100 steps, column 2 enters at step 15, and the recommended step 18 gives it 2.2e-6.
   - Of 3,000 tables like this one, 202 got 100 steps, and 35 recommended column 2.

### Put to the owner
The third has since been fixed, and the owner chose to leave the others. README.md gives their limits.
1. **Copies with different gaps share an effect.** On 100 × 50 tables with a real predictor repeated in Fahrenheit and 2% of the values missing, the recommended lasso held both in 35 of 50. Should copies be judged on the rows where both are known?
2. **A required mark that only yes rows have gets a meaningless coefficient.** With five marked rows in 100 it was 31 to 37, an odds ratio above 1e13, and 24 to 30 with a `tolerance` of 1e-6. Nothing in the fit tells it from a real effect. Should it be a failure?
3. **One far outlier can erase a required column's effect on yes-or-no outcomes.** Take the values 1, 2, 3, 4, 5, 6, 7, x, with the outcomes 0, 0, 1, 0, 0, 1, 1, 1. The coefficient is 0.76 for x = 100 or 1e6, and 2e-9 for x = 1e10, where the minimum is still 0.76. That's within `tolerance`, but README.md's "miss by a few times that" doesn't prepare a user for it.
4. **With thousands of rows, or about as many rows as columns, most of the time goes on steps far past the best.** Ten folds of independent columns took 126 s for 5,000 × 500 and 55 s for 2,000 × 500 with yes-or-no outcomes, and 43 s for 1,000 × 900 with numeric ones. With `last_ratio: 0.01` they took 11 s, 6 s and 0.9 s, for the same best error to three digits. The spec speaks of few rows, so this isn't counted as a bug.

## 2027-01-07: second independent review
This one looked where the last didn't. Tried, through a built caller:
- 3,000 cross-validations on 15 kinds of table, including ratings, counts, shares, totals, lags, interactions, replicated rows, narrow peaks and copies that lost digits.
- 3,000 more, each run again with the rows shuffled and the folds relabeled, in other units, with the outcomes flipped, and with every row twice. Eight differed in a failure, the recommendation, or an error by over 2%. Four had narrow peaks, whose values span hundreds of powers of ten, three had required columns with near-copies, and one had a fold with more than one minimum.
- 200,000 cross-validations of whole-number tables, mostly tiny and yes-or-no, with required columns and penalties down to 0. Every fit converged, unless it was refused or separated.
- 6,000 yes-or-no paths with heavy-tailed required columns. Whenever the first of them separated the outcomes, that was reported.
- Pure noise, leaving one out, and times for extreme options and for tables up to 100 × 20,000 and 200,000 × 8.
- Adding the package to a new project as README.md says, and running its three examples there.

No call panicked. Six drawn tables didn't converge, all with yes-or-no outcomes and a required narrow peak, much like README.md's limit on far outliers.

### Bugs
No new one was found. The last review's two were still open.

### Put to the owner
The third has since been fixed. The owner chose to leave the others, and README.md warns of them.
1. **Scoring by mistakes favors predictors that are only noise.** Take 40 × 200 tables of noise, with 20 yes and 20 no.
   - Leaving one out, the recommended model had predictors in 100 of 100 tables. The model with none scores an error of 1, since the held-out row's kind is always the rarer one in the other rows. README.md doesn't warn of that.
   - With ten balanced folds it was 78 of 100, and 50 with an extra first penalty that keeps every fold's fit empty. That's item 4 of the first review, which you left when it changed 1 recommendation in 100. By deviance the two counts are 27 and 25.
2. **On very wide tables, the entry order can take minutes where the fits take seconds.** With yes-or-no outcomes, 100 × 20,000 independent columns and `lasso_share: 0.01`, the fits took 3 s and `trace_path` took 134 s, to rank 6,219 entries. With a share of 0.1 it was 0.8 s and 8 s, and for 100 × 5,000 at 0.01 it was 0.8 s and 19 s. README.md's worst figure for the default `steps` is nearly double. The spec speaks of hundreds of columns, so this isn't counted as a bug. Should a caller be able to skip the order, or rank only the first few?
3. **One column of tiny values fails the whole call, even if it would never enter.** Add the column 0, 0, 1e-310, 0, 0, 0 to README.md's first table, and trace it with `penalties: [100.0]`. It fails with `:out_of_range`, which blames a result and names no column. With 1e-307 it gives the mean alone. Simulated spectra meet this in a peak's tail: 40 mixtures of two peaks of the form exp(-((w - 500) / 10)²), at 480 and 500, failed for w from 400 to 800 by twos, and succeeded up to 760. A test shows that it's deliberate, but NOTES.md's list of underflows doesn't have it. Should such a column count as constant?
4. **The lasso can keep all the dummies of a factor, where one adds nothing.** Take the four rows [1, 0, 0, 0] to [0, 0, 0, 1] twice, with the outcomes 3, 2, -2, -3 twice, and `penalties: [0.1]`. The coefficients are 4.5185, 3.5185, -0.1351, -1.1351. But 4.6536, 3.6536, 0, -1 has the same predictions and the same cost, with three predictors. Both are minima. Among 46 columns of noise, the recommended model held all four in 50 of 50 tables. Does your wish for the simplest model, which led to the rule for copies, cover this?
5. **A copy that was saved with 12 digits can share the effect.** On 100 × 50 tables with a real predictor repeated in inches, the recommended lasso held both in 10 of 50, as with 0.41 and 0.37. With 10 digits it was 1 of 50. With 15 digits, as a 32-bit float, or with 2, 4 or 6 decimals, it was none. README.md says that copies agree to about 14 digits. Should columns that `tolerance` can't tell apart count as copies too?
