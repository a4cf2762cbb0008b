// Finds one fit of a path, starting from the one before it:
// 1. A cheap guess screens out most columns (screening.stet).
// 2. A descent balances the rest (descent.stet, or logistic.stet for yes-or-no outcomes).
// 3. A recheck of every column accepts the fit (recheck.stet). Otherwise the columns that the guess
//    was wrong about are recalled, and the descent goes on.
// 4. A polish takes out the predictors that only rounding put there (polish.stet).
//
// So the guess needn't be trusted. Nor need the descent, for a fit to be within tolerance. But only
// the descent looks for separation, and judges the stricter conditions for far values (bulk.stet).

import ./descent { Search }
import ./design { Design }
import ./penalty { Penalty }
import ./polish { without_leftovers }
import ./recheck { is_optimal, recheck }
import ./screening { candidates, recall, screen, skips_copies, skips_only_unused }
import ./solution { Solution }

// Finds the fit for a penalty, starting from the one before it. `is_unpenalized` says that no
// column that can enter has a penalty, so that separating the outcomes is a failure.
pub fn solve(
  design: Design,
  take previous: Solution,
  penalty: Penalty,
  tolerance: F64,
  max_sweeps: Int,
  is_unpenalized: Bool = false,
) -> Solution {
  proved require design.allows(previous.coefficients)

  claim succeeds
    or fails :not_converged
    or (design.is_yes_or_no and is_unpenalized and fails :separated)
  claim if succeeds {
    is_optimal(design, result.intercept, result.coefficients, penalty, tolerance)
  }

  claim if succeeds {
    skips_only_unused(design, result.coefficients, result.screening)
  }

  claim if succeeds { skips_copies(design, result.coefficients, result.screening) }
  claim if succeeds { identical(result.penalty, penalty) }

  var search = Search { penalty, tolerance, sweeps_left: max_sweeps }
  screening = screen(design, previous, penalty)
  var found = Solution { ..previous, penalty, screening }
  loop {
    invariant skips_only_unused(design, found.coefficients, found.screening)
    invariant skips_copies(design, found.coefficients, found.screening)
    decreases search.sweeps_left

    found.descend(edit search, design, candidates(found.screening), is_unpenalized)
    found.needed_jump = search.has_jumped
    if recheck(design, edit found, tolerance) { return without_leftovers(design, found, tolerance) }

    // If only a left-out copy is unbalanced, its original has to leave room for its drift.
    has_work = recall(design, search, found.coefficients, found.pulls, edit found.screening)
    if not has_work { search.tolerance = tolerance / 2.0 }
  }
}
