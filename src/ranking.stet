// Ranks the rules that are safe enough, and sets the others aside.
import ./scores { Score }

// The greatest share of trials that may collapse. It's a decimal so that 29 of 100 is exactly 0.29.
pub type Limit = Decimal(9) where 0 <= it <= 1, "must be from 0 to 1"

const limit_scale = 1_000_000_000

pub data Ranking {
  ranked: List<Score>,    // the best is first
  excluded: List<Score>,  // in the order that they were given
}

pub fn allowed_collapses(limit: Limit, trials: Size) -> Int {
  // The report prints this as the most trials that may collapse.
  claim result * 1_000_000_000 <= limit.units * trials < (result + 1) * 1_000_000_000

  Int(i128(limit.units) * trials / limit_scale)
}

pub spec fn is_above(score: Score, limit: Limit) -> Bool {
  score.collapses * 1_000_000_000 > limit.units * score.trials
}

// A tie in catch goes to fewer collapses, and then to the smaller swing.
pub spec fn beats(one: Score, other: Score) -> Bool {
  if one.average_catch != other.average_catch { return one.average_catch > other.average_catch }
  if one.collapses != other.collapses { return one.collapses < other.collapses }

  one.swing < other.swing
}

pub spec fn is_best_first(ranked: [Score]) -> Bool {
  every later in 0..ranked.size {
    every earlier in 0..later { not beats(ranked[later], ranked[earlier]) }
  }
}

pub fn rank(scores: [Score], limit: Limit) -> Ranking {
  claim every score in result.ranked { not is_above(score, limit) }
  claim every score in result.excluded { is_above(score, limit) }
  claim is_permutation(result.ranked + result.excluded, scores)

  // With a limit of zero, no rule that ever collapsed is recommended.
  claim if limit == 0 {
    every score in result.ranked { score.collapses == 0 }
  }

  claim every at in 1..result.ranked.size {
    result.ranked[at - 1].average_catch >= result.ranked[at].average_catch
  }

  claim is_best_first(result.ranked)

  // Scores that tie in every way stay in the order that they were given, as do the excluded ones.
  claim keeps_ties(
    result.ranked,
    scores.filter(score => not is_above(score, limit)),
    (a, b) => beats(a, b),
  )
  claim identical(result.excluded, scores.filter(score => is_above(score, limit)))

  var ranked = List<Score>(), excluded = List<Score>()
  for at, score in scores {
    invariant identical(ranked, scores[..at].filter(each => not is_above(each, limit)))
    invariant identical(excluded, scores[..at].filter(each => is_above(each, limit)))

    if score.collapses <= allowed_collapses(limit, score.trials) {
      ranked.push(score)
    } else {
      excluded.push(score)
    }
  }

  // Taking the split and the sort one at a time keeps the proofs quick.
  spec unsorted = ranked
  prove is_permutation(unsorted + excluded, scores)
  prove identical(unsorted, scores.filter(score => not is_above(score, limit)))
  ranked.sort_by(score => (-score.average_catch, score.collapses, score.swing))

  // The sort only reorders the safe rules, and it's stable.
  prove is_permutation(ranked + excluded, unsorted + excluded)
  prove keeps_ties(ranked, unsorted, (a, b) => beats(a, b))
  Ranking { ranked, excluded }
}
