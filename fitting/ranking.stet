// Ranks the predictors that enter between two steps of a path, by bisection. It fits penalties
// between the two until it finds one at which just one of those predictors has entered.

import ./design { Design }
import ./options { Options }
import ./penalty { Penalty }
import ./problem { Problem }
import ./recheck { is_optimal }
import ./solution { Solution }
import ./solver { solve }

// Entry penalties that are within this factor of each other are a tie.
const tie_ratio = 1.001

// A gap of 1 is smaller than any float, and so than any tolerance, before it's halved this often.
const max_halvings = 1100

// The part of a path between two steps, gathered for its claims.
pub spec data Span { design: Design, options: Options, start: Solution, end: Solution }

// The solution is one of the span's ends, or passes the recheck with the span's options.
spec fn is_on_path(span: Span, solution: Solution) -> Bool {
  is_end = identical(solution, span.start) or identical(solution, span.end)
  is_rechecked = identical(
    solution.penalty,
    with_ridge(span.design, solution.penalty.lasso, span.options.lasso_share),
  )
    and is_optimal(
      span.design, solution.intercept, solution.coefficients, solution.penalty,
      span.options.tolerance,
    )
  span.design.allows(solution.coefficients) and (is_end or is_rechecked)
}

spec fn has_yet_to_enter(span: Span, solution: Solution, column: Int) -> Bool {
  identical(solution, span.start) or not solution.has_predictor(column)
}

// At some penalty, or two that tie, `first` is in the model while `second` has yet to enter.
pub spec fn enters_first(span: Span, first: Int, second: Int) -> Bool {
  opaque

  any strong: Solution, weak: Solution {
    is_on_path(span, strong)
      and is_on_path(span, weak)
      and (identical(strong, weak) or is_tie(strong.penalty, weak.penalty, span.options.tolerance))
      and weak.has_predictor(first)
      and has_yet_to_enter(span, strong, second)
  }
}

// A walk from one step's solution to the next one's. The predictors that are still to be ranked
// are out of the model `behind` it, and `ahead` has the solutions still to come, nearest last.
data Walk { behind: Solution, ahead: List<Solution> }

spec fn Walk.is_within(self, span: Span, waiting: [Int]) -> Bool {
  @ahead.size > 0
    and identical(@ahead[0], span.end)
    and is_on_path(span, @behind)
    and every solution in @ahead { is_on_path(span, solution) }
    and every column in waiting {
      has_yet_to_enter(span, @behind, column) and span.end.has_predictor(column)
    }
}

// Puts columns that enter between two solutions in the order that they do.
pub fn rank(
  design: Design,
  options: Options,
  start: Solution,
  end: Solution,
  columns: [Int],
) -> List<Int> {
  proved require design.allows(start.coefficients) and design.allows(end.coefficients)
  proved require every column in columns { end.has_predictor(column) }

  spec span = Span { design, options, start, end }

  claim succeeds or fails :not_converged
  claim if succeeds { is_permutation(result, columns) }
  claim if succeeds {
    every j, second in result {
      every i in 0..j { enters_first(span, result[i], second) }
    }
  }

  var walk = Walk { behind: start, ahead: [end] }, waiting = copy columns, ranked = List<Int>()
  while not waiting.is_empty() {
    invariant is_permutation(ranked + waiting, columns)
    invariant every first in ranked {
      every second in waiting { enters_first(span, first, second) }
    }

    decreases waiting.size

    next = walk.next_to_enter(design, options, waiting, proof_only(span))
    ranked.push(waiting.remove(next))
  }

  ranked
}

// Returns the position in `waiting` of the column that enters next.
fn Walk.next_to_enter(
  edit self,
  design: Design,
  options: Options,
  waiting: [Int],
  span: ProofOnly<Span>,
) -> Int {
  proved require identical(span.design, design) and identical(span.options, options)
  proved require @is_within(span, waiting) and not waiting.is_empty()

  claim succeeds or fails :not_converged
  claim if succeeds { @is_within(span, waiting) and 0 <= result < waiting.size }
  claim if succeeds {
    every at, other in waiting { at == result or enters_first(span, waiting[result], other) }
  }

  for _ in 0..max_halvings {
    invariant @is_within(span, waiting)

    first = @advance(waiting, span)
    nearest = @ahead[@ahead.size - 1]
    is_alone = not waiting[first + 1..].any(column => nearest.has_predictor(column))
    if is_alone or is_tie(@behind.penalty, nearest.penalty, options.tolerance) { return first }

    @ahead.push(solve_halfway(design, options, @behind, nearest, @ahead[0].needed_jump))
  }

  fail Problem.not_converged
}

// Passes the solutions that have none of the waiting columns. Returns the position in `waiting` of
// the first column that the nearest solution then has.
fn Walk.advance(edit self, waiting: [Int], span: ProofOnly<Span>) -> Int {
  proved require @is_within(span, waiting) and not waiting.is_empty()

  claim @is_within(span, waiting) and 0 <= result < waiting.size
  claim every at in 0..result + 1 {
    @ahead[@ahead.size - 1].has_predictor(waiting[at]) == (at == result)
  }

  loop {
    decreases @ahead.size

    nearest = @ahead.size - 1
    if waiting.find_where(column => @ahead[nearest].has_predictor(column)) is some(at) { return at }
    @behind = @ahead.remove(nearest)
  }
}

fn is_tie(strong: Penalty, weak: Penalty, tolerance: F64) -> Bool {
  strong.lasso <= tie_ratio * weak.lasso or strong.lasso - weak.lasso <= tolerance
}

fn solve_halfway(
  design: Design,
  options: Options,
  strong: Solution,
  weak: Solution,
  is_descent_slow: Bool,
) -> Solution {
  proved require design.allows(strong.coefficients) and design.allows(weak.coefficients)

  claim succeeds or fails :not_converged
  claim if succeeds {
    identical(result.penalty, with_ridge(design, result.penalty.lasso, options.lasso_share))
      and is_optimal(
        design, result.intercept, result.coefficients, result.penalty, options.tolerance,
      )
      and design.allows(result.coefficients)
  }

  // Nothing enters above the limit on pulls, but a caller's penalty may be huge.
  lasso = (min(strong.penalty.lasso, design.pull_limit()) + weak.penalty.lasso) / 2.0
  penalty = with_ridge(design, lasso, options.lasso_share)

  // A guess costs a jump, which is wasted if the descent is quick, as it is on a tall table. Nor
  // does it help if one solution is much weaker than the other, and has far more predictors.
  start = if is_descent_slow and lasso < 2.0 * weak.penalty.lasso {
    Solution.guess_between(design, strong, weak, penalty)
  } else {
    strong
  }

  solve(design, start, penalty, options.tolerance, options.max_sweeps)
}

fn with_ridge(design: Design, lasso: F64, lasso_share: F64) -> Penalty {
  ridge =
    lasso * (1.0 - lasso_share) / lasso_share * (design.outcome_scale.spread / design.ridge_unit())

  // A ridge that's too large for a float gives the same order as the largest that isn't.
  Penalty { lasso, ridge: min(ridge, F64.max_value()) }
}
