// Ranks the predictors that enter between two steps of a path, by bisection. It fits penalties
// between the two until it finds one at which just one of those predictors has entered.

import ./design { Design }
import ./options { Options }
import ./penalty { Penalty }
import ./problem { Problem }
import ./screening { Solution, solve }

// Entry penalties that are within this factor of each other are a tie.
const tie_ratio = 1.001

// A gap of 1 is smaller than any float, and so than any tolerance, before it's halved this often.
const max_halvings = 1100

// A walk from one step's solution to the next one's. The predictors that are still to be ranked
// are out of the model `behind` it, and `ahead` has the solutions still to come, nearest last.
pub data Walk { behind: Solution, ahead: List<Solution> }

// Returns the position in `waiting` of the column that enters next.
pub fn Walk.next_to_enter(edit self, design: Design, options: Options, waiting: [Int]) -> Int {
  for _ in 0..max_halvings {
    @advance(waiting)
    nearest = @ahead[@ahead.size - 1]
    arrivals = waiting.count(column => nearest.has_predictor(column))
    if arrivals == 1 or is_tie(@behind.penalty, nearest.penalty, options.tolerance) {
      return waiting.find_where(column => nearest.has_predictor(column))
        else panic("one has entered")
    }

    @bisect(design, options)
  }

  fail Problem.not_converged
}

// Passes the solutions that use none of the waiting columns.
fn Walk.advance(edit self, waiting: [Int]) {
  while not waiting.any(column => @ahead[@ahead.size - 1].has_predictor(column)) {
    @behind = @ahead.remove(@ahead.size - 1)
  }
}

fn is_tie(strong: Penalty, weak: Penalty, tolerance: F64) -> Bool {
  strong.lasso <= tie_ratio * weak.lasso or strong.lasso - weak.lasso <= tolerance
}

// Adds the solution that's halfway to the nearest one.
fn Walk.bisect(edit self, design: Design, options: Options) {
  nearest = @ahead[@ahead.size - 1]
  penalty = halfway(@behind.penalty, nearest.penalty, options.lasso_share)

  // A guess costs a jump, which is wasted if the descent is quick on this step, as it is on a tall
  // table. Nor does it help if the nearest solution is much weaker, and has far more predictors.
  start = if @ahead[0].needed_jump and penalty.lasso < 2.0 * nearest.penalty.lasso {
    Solution.guess_between(design, @behind, nearest, penalty)
  } else {
    @behind
  }

  @ahead.push(solve(design, start, penalty, options.tolerance, options.max_sweeps))
}

fn halfway(strong: Penalty, weak: Penalty, lasso_share: F64) -> Penalty {
  // No pull is stronger than 1, so nothing enters above it, but a caller's penalty may be huge.
  lasso = (min(strong.lasso, 1.0) + weak.lasso) / 2.0

  // A ridge that's too large for a float gives the same order as the largest that isn't.
  Penalty { lasso, ridge: min(lasso * (1.0 - lasso_share) / lasso_share, F64.max_value()) }
}
