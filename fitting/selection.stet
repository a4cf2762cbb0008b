// Recommends a penalty by the one-standard-error rule.

import ./fit { Fit }
import ./path { FitPath }
import ./score { Score }

pub data Selection {
  path: FitPath,  // Fitted on all the rows.
  scores: List<Score>,  // One for each step of the path.
  best: Int,  // The step with the lowest error.
  recommended: Int,  // The step with the strongest penalty within one standard error of the best.
} where 0 <= recommended < path.fits.size

pub fn select(take path: FitPath, take scores: List<Score>) -> Selection {
  require scores.size == path.fits.size and not scores.is_empty()

  best = best_step(scores)
  recommended = recommended_step(scores, best)
  Selection { path, scores, best, recommended }
}

// The simplest model that does about as well as the best.
pub fn Selection.model(self) -> read Fit { @path.fits[@recommended] }

pub spec fn scores_each_fit(scores: [Score], path: FitPath) -> Bool {
  scores.size == path.fits.size
    and every step, score in scores { identical(score.penalty, path.fits[step].penalty) }
}

// No step has a lower error, and no earlier step has the same one.
pub spec fn is_best(scores: [Score], best: Int) -> Bool {
  0 <= best < scores.size
    and every score in scores { scores[best].error <= score.error }
    and every earlier in 0..best { scores[best].error < scores[earlier].error }
}

pub spec fn is_recommended(scores: [Score], best: Score, step: Int) -> Bool {
  limit = best.error + best.standard_error
  0 <= step < scores.size and scores[step].error <= limit and every score in scores {
    if score.penalty > scores[step].penalty { score.error > limit }
  }
}

fn best_step(scores: [Score]) -> Int {
  require not scores.is_empty()

  claim is_best(scores, result)

  scores.find_min_by(score => score.error) else panic("a path has at least one step")
}

fn recommended_step(scores: [Score], best: Int) -> Int {
  require 0 <= best < scores.size

  claim is_recommended(scores, scores[best], result)

  limit = scores[best].error + scores[best].standard_error
  var chosen = best
  for step, score in scores {
    if score.error <= limit and score.penalty > scores[chosen].penalty { chosen = step }
  }

  chosen
}
