// Ranks the rules that are safe enough, and sets the others aside.
import ./scores { Score }

// The greatest share of trials that may collapse. It's a decimal so that 29 of 100 is exactly 0.29.
pub type Limit = Decimal(9) where 0 <= it <= 1, "must be from 0 to 1"

const limit_scale = 1_000_000_000

pub data Ranking {
  ranked: List<Score>,    // the best is first
  excluded: List<Score>,  // in the order that they were given
}

pub fn allowed_collapses(limit: Limit, trials: Size) -> Int {
  Int(i128(limit.units) * trials / limit_scale)
}

spec fn is_above(score: Score, limit: Limit) -> Bool {
  score.collapses * 1_000_000_000 > limit.units * score.trials
}

// A tie in catch goes to fewer collapses, then to the smaller swing, and then to the earlier rule.
pub fn rank(scores: [Score], limit: Limit) -> Ranking {
  claim every score in result.ranked { not is_above(score, limit) }
  claim every score in result.excluded { is_above(score, limit) }
  claim is_permutation(result.ranked + result.excluded, scores)

  // With a limit of zero, no rule that ever collapsed is recommended.
  claim if limit == 0 {
    every score in result.ranked { score.collapses == 0 }
  }

  claim every at in 1..result.ranked.size {
    result.ranked[at - 1].average_catch >= result.ranked[at].average_catch
  }

  var ranked = List<Score>(), excluded = List<Score>()
  for score in scores {
    if score.collapses <= allowed_collapses(limit, score.trials) {
      ranked.push(score)
    } else {
      excluded.push(score)
    }
  }

  ranked.sort_by(score => (-score.average_catch, score.collapses, score.swing))
  Ranking { ranked, excluded }
}
