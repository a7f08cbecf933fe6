// Ranks the rules that are safe enough, and sets the others aside.
import ./amounts { Limit }
import ./scores { Score }

const limit_scale = 1_000_000_000

// A rule's score under a stress, and that stress's limit.
pub data StressScore { score: Score, limit: Limit }

// All of one rule's scores. The stressed ones are in the order of the scenario's stresses.
pub data Scorecard { unstressed: Score, stressed: List<StressScore> }

// The excluded rules of each kind are in the order that they were given.
pub data Ranking {
  ranked: List<Scorecard>,                 // the best is first
  excluded_unstressed: List<Scorecard>,    // above the unstressed limit
  excluded_under_stress: List<Scorecard>,  // within that limit, but above a stress's
}

pub fn allowed_collapses(limit: Limit, trials: Size) -> Int {
  // The report prints this as the most trials that may collapse.
  claim result * 1_000_000_000 <= limit.units * trials < (result + 1) * 1_000_000_000

  Int(i128(limit.units) * trials / limit_scale)
}

pub spec fn is_above(score: Score, limit: Limit) -> Bool {
  score.collapses * 1_000_000_000 > limit.units * score.trials
}

pub fn is_within(score: Score, limit: Limit) -> Bool {
  claim result == not is_above(score, limit)

  score.collapses <= allowed_collapses(limit, score.trials)
}

pub spec fn is_safe(card: Scorecard, limit: Limit) -> Bool {
  not is_above(card.unstressed, limit)
    and every each in card.stressed { not is_above(each.score, each.limit) }
}

pub spec fn is_above_only_under_stress(card: Scorecard, limit: Limit) -> Bool {
  not is_above(card.unstressed, limit) and not is_safe(card, limit)
}

// A tie in catch goes to fewer collapses, and then to the smaller swing.
pub spec fn beats(one: Score, other: Score) -> Bool {
  if one.average_catch != other.average_catch { return one.average_catch > other.average_catch }
  if one.collapses != other.collapses { return one.collapses < other.collapses }

  one.swing < other.swing
}

pub spec fn is_best_first(ranked: [Scorecard]) -> Bool {
  every later in 0..ranked.size {
    every earlier in 0..later {
      not beats(ranked[later].unstressed, ranked[earlier].unstressed)
    }
  }
}

pub fn rank(cards: [Scorecard], limit: Limit) -> Ranking {
  claim every card in result.ranked { is_safe(card, limit) }
  claim every card in result.excluded_unstressed { is_above(card.unstressed, limit) }
  claim every card in result.excluded_under_stress { is_above_only_under_stress(card, limit) }
  claim is_permutation(
    result.ranked + result.excluded_unstressed + result.excluded_under_stress,
    cards,
  )

  // With a limit of zero, no rule that ever collapsed is recommended.
  claim if limit == 0 {
    every card in result.ranked { card.unstressed.collapses == 0 }
  }

  claim every at in 1..result.ranked.size {
    result.ranked[at - 1].unstressed.average_catch >= result.ranked[at].unstressed.average_catch
  }

  claim is_best_first(result.ranked)

  // Scores that tie in every way stay in the order that they were given, as do the excluded ones.
  claim keeps_ties(
    result.ranked,
    cards.filter(card => is_safe(card, limit)),
    (a, b) => beats(a.unstressed, b.unstressed),
  )
  claim identical(
    result.excluded_unstressed,
    cards.filter(card => is_above(card.unstressed, limit)),
  )
  claim identical(
    result.excluded_under_stress,
    cards.filter(card => is_above_only_under_stress(card, limit)),
  )

  var ranked = List<Scorecard>()
  var excluded_unstressed = List<Scorecard>(), excluded_under_stress = List<Scorecard>()
  for at, card in cards {
    invariant identical(ranked, cards[..at].filter(each => is_safe(each, limit)))
    invariant identical(
      excluded_unstressed,
      cards[..at].filter(each => is_above(each.unstressed, limit)),
    )
    invariant identical(
      excluded_under_stress,
      cards[..at].filter(each => is_above_only_under_stress(each, limit)),
    )

    if not is_within(card.unstressed, limit) {
      excluded_unstressed.push(card)
    } else if card.stressed.all(each => is_within(each.score, each.limit)) {
      ranked.push(card)
    } else {
      excluded_under_stress.push(card)
    }
  }

  // Taking the split and the sort one at a time keeps the proofs quick.
  spec unsorted = ranked
  prove is_permutation(unsorted + excluded_unstressed + excluded_under_stress, cards)
  prove identical(unsorted, cards.filter(card => is_safe(card, limit)))
  ranked.sort_by(card => {
    score = card.unstressed
    (-score.average_catch, score.collapses, score.swing)
  })

  // The sort only reorders the safe rules, and it's stable.
  prove is_permutation(
    ranked + excluded_unstressed + excluded_under_stress,
    unsorted + excluded_unstressed + excluded_under_stress,
  )
  prove keeps_ties(ranked, unsorted, (a, b) => beats(a.unstressed, b.unstressed))
  prove is_best_first(ranked)
  prove every at in 1..ranked.size { not beats(ranked[at].unstressed, ranked[at - 1].unstressed) }
  Ranking { ranked, excluded_unstressed, excluded_under_stress }
}
