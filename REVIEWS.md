# Reviews

## 2027-01-06: independent review
Tried, through a built caller: tables from 3 × 10 to 40 × 20,000, with independent, correlated, copied and sparse 0/1 columns and simulated spectra; one option changed at a time, comparing answers and times; required dummies, powers of a year, timestamps, and more required columns than rows; and the entry order against a path of 3,000 steps. Read the guards, and each thing that README.md calls proved against its claims. No call panicked, and no claim was found to say less than README.md does.

### Bugs, both fixed
Times are for ten folds.
1. **A lasso on a wide table took minutes, or failed.** 20 × 900 spectra took 39 s with the default options, and 20 × 5,000 ran past 100 s. With `steps: 10`, 40 × 20,000 independent columns failed with `:not_converged` after 70 s, though 100 steps took 1.3 s. Each now takes under a second.
2. **An elastic net with many more predictors than rows took minutes.** With `lasso_share: 0.5`, 20 × 900 spectra took 74 s, and 20 × 5,000 ran past 100 s. They now take 1.1 s and 2.3 s.

### Put to the owner
The first two have since been fixed, and the owner chose to leave the others.
1. **The order within a step can be wrong.** On 40 × 200 tables with the default options, the first five entries differed from a fine path's in 5 of 100 tables. With a correlation of 0.9 between neighbors it was 12 of 100, and in one the very first differed.
2. **Copies of a column enter together.** With the three real predictors each repeated in other units or signs, the recommended model held both of some pair in 50 of 50 tables. In one it had 7 predictors in place of 4. Each such fit is a minimum.
3. **Nearly dependent required columns.** Take start and end times spread over a year, and an outcome that depends on the duration. Durations up to 1 s were found. Up to 0.1 s the call failed with `:not_converged`. Up to 0.01 s it succeeded and missed the effect, which is within `tolerance`. Of 1,200 deliberately hard calls, about one in eight didn't converge, before the fixes and after, and nearly all had such columns. Which ones fail depends on rounding.
4. **The first step's score isn't quite that of the model returned.** On pure noise, that changed the recommendation in 1 of 100 tables. The extreme is a 2 × 2 × 2 design with only a three-way interaction, leaving one out. Its path is the mean alone at a penalty of 0, and reports an error of 4.0, where the mean's is 1.31.
5. **Tens of thousands of nearly identical columns are still slow,** because a jump drops one predictor at a time. One path on 15 × 20,000 noiseless spectra takes 17 s, and over a minute with `steps: 3`. Both used to fail with `:not_converged`. The spec speaks of hundreds of columns, so this was left.
