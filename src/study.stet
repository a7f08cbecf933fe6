// Runs every rule through every trial, unstressed and under each stress, and compares them.
part proofs/fair_comparison, proofs/idle_stress, proofs/more_fish, proofs/rebuilding

import parallel
import ./danger { is_low }
import ./luck
import ./proofs/true_stock { breeding_after, fell_low, fish_after }
import ./quota_rules { Rule }
import ./ranking {
  Ranking, Scorecard, StressScore, beats, is_above, is_best_first, is_above_only_under_stress,
  is_safe,
}
import ./scenario { Scenario }
import ./scores { Outcome, Score }
import ./stock { breeding_weight }
import ./stresses { Stress, unstressed }
import ./trial { Year }

// Trials are numbered from 1. A trial's luck comes from its number and the seed, whatever the
// stress and the rule.
pub fn history(scenario: Scenario, stress: Stress, rule: Rule, number: Int) -> List<Year> {
  // The trial runs for all of the scenario's years, on luck that's drawn without either.
  claim if succeeds { result.size == scenario.years }
  claim if succeeds {
    identical(
      result,
      trial.run(
        scenario.fishery,
        stress,
        rule,
        luck.draw(scenario.odds, scenario.seed, number, scenario.years),
      ),
    )
  }

  spec start = scenario.fishery.start
  claim if succeeds {
    identical(result[0].breeding_at_start, breeding_weight(start.ages, start.fish))
  }

  claim if succeeds {
    every at, year in result {
      identical(
        year.breeding_at_end,
        breeding_weight(start.ages, fish_after(start, stress, result[..at + 1])),
      )
    }
  }

  years = luck.draw(scenario.odds, scenario.seed, number, scenario.years)
  trial.run(scenario.fishery, stress, rule, years)
}

fn outcome(scenario: Scenario, stress: Stress, rule: Rule, number: Int) -> Outcome {
  claim if succeeds {
    result.has_collapsed == fell_low(
      scenario.fishery.start,
      stress,
      history(scenario, stress, rule, number),
      scenario.danger,
    )
  }

  claim if succeeds {
    identical(
      result.landed,
      history(scenario, stress, rule, number).map(year => F64(year.landed)).sum()
        / F64(scenario.years),
    )
  }

  claim if succeeds {
    result.fell_short
      == any year in history(scenario, stress, rule, number) { year.landed < year.quota }
  }

  years = history(scenario, stress, rule, number)

  // Matching each year's figures to the true stock first keeps the proof about collapses quick.
  spec start = scenario.fishery.start
  spec level = scenario.danger.level
  prove every at, year in years {
    is_low(year.breeding_at_end, level)
      == is_low(breeding_after(start, stress, years[..at + 1]), level)
  }

  prove is_low(years[0].breeding_at_start, level)
    == is_low(breeding_weight(start.ages, start.fish), level)

  Outcome.of(years, scenario.danger)
}

spec fn has_collapsed(scenario: Scenario, stress: Stress, rule: Rule, number: Int) -> Bool {
  1 <= number <= scenario.trials
    and outcome(scenario, stress, rule, number) returns ended
    and ended.has_collapsed
}

spec fn fell_short(scenario: Scenario, stress: Stress, rule: Rule, number: Int) -> Bool {
  1 <= number <= scenario.trials
    and outcome(scenario, stress, rule, number) returns ended
    and ended.fell_short
}

spec fn landed_in(scenario: Scenario, stress: Stress, rule: Rule, number: Int) -> F64 {
  if 1 <= number <= scenario.trials and outcome(scenario, stress, rule, number) returns ended {
    ended.landed
  } else {
    0.0
  }
}

fn all_outcomes(scenario: Scenario, stress: Stress, rule: Rule) -> List<Outcome> {
  claim if succeeds { result.size == scenario.trials }
  claim if succeeds {
    every at in 0..scenario.trials { outcome(scenario, stress, rule, at + 1) returns _ }
  }

  claim if succeeds {
    every at, ended in result {
      outcome(scenario, stress, rule, at + 1) returns own and identical(ended, own)
    }
  }

  parallel.filled_by(scenario.trials, at => outcome(scenario, stress, rule, at + 1))
}

fn score(scenario: Scenario, stress: Stress, rule: Rule) -> Score {
  claim if succeeds { result.name == rule.name }

  // Each trial counts at most once as a collapse.
  claim if succeeds { result.collapses <= result.trials == scenario.trials }

  // Every trial that collapsed is counted, and no other.
  claim if succeeds {
    result.collapses
      == range_list(0, scenario.trials).count(at => has_collapsed(scenario, stress, rule, at + 1))
  }

  // The average catch is over every trial.
  claim if succeeds {
    identical(
      result.average_catch,
      range_list(0, scenario.trials).map(at => landed_in(scenario, stress, rule, at + 1)).sum()
        / F64(scenario.trials),
    )
  }

  // A quota that wasn't landed in full is noticed, whichever trial it's in.
  claim if succeeds {
    result.fell_short == any at in 0..scenario.trials { fell_short(scenario, stress, rule, at + 1) }
  }

  outcomes = all_outcomes(scenario, stress, rule)

  // Matching the outcomes to the trials one by one keeps the proof of the count quick.
  prove every at, ended in outcomes {
    ended.has_collapsed == has_collapsed(scenario, stress, rule, at + 1)
  }

  Score.of(rule.name, outcomes)
}

fn scorecard(scenario: Scenario, rule: Rule) -> Scorecard {
  claim if succeeds {
    identical(result.unstressed, score(scenario, unstressed, rule))
  }

  // Each stress is run by itself, and its score is paired with its own limit, or else the
  // scenario's.
  claim if succeeds { result.stressed.size == scenario.stresses.size }
  claim if succeeds {
    every at, stress in scenario.stresses {
      identical(result.stressed[at].score, score(scenario, stress, rule))
        and result.stressed[at].limit == (stress.limit else scenario.limit)
    }
  }

  claim if succeeds {
    fails_a_stress(scenario, result)
      == any each in result.stressed { is_above(each.score, each.limit) }
  }

  Scorecard {
    unstressed: score(scenario, unstressed, rule),
    stressed: scenario.stresses.map(stress => StressScore {
      score: score(scenario, stress, rule),
      limit: scenario.limit_under(stress),
    }),
  }
}

// The share of trials that collapsed under some stress is above that stress's limit.
spec fn fails_a_stress(scenario: Scenario, card: Scorecard) -> Bool {
  card.stressed.size != scenario.stresses.size or any at, stress in scenario.stresses {
    limit = stress.limit else scenario.limit
    card.stressed[at].score.collapses * 1_000_000_000 > limit.units * scenario.trials
  }
}

pub fn compare(scenario: Scenario) -> Ranking {
  // Each rule's own scorecard is there exactly once, and nothing else is.
  spec own = scenario.rules.map(rule => scorecard(scenario, rule))
  claim if succeeds {
    is_permutation(result.ranked + result.excluded_unstressed + result.excluded_under_stress, own)
  }

  claim if succeeds { is_best_first(result.ranked) }

  // Rules that tie in every way are in the scenario's order, and so are the excluded ones.
  spec safe = own.filter(card => is_safe(card, scenario.limit))
  claim if succeeds {
    keeps_ties(result.ranked, safe, (a, b) => beats(a.unstressed, b.unstressed))
  }

  claim if succeeds {
    identical(
      result.excluded_unstressed,
      own.filter(card => is_above(card.unstressed, scenario.limit)),
    )
  }

  claim if succeeds {
    identical(
      result.excluded_under_stress,
      own.filter(card => is_above_only_under_stress(card, scenario.limit)),
    )
  }

  claim if succeeds {
    result.ranked.size + result.excluded_unstressed.size + result.excluded_under_stress.size
      == scenario.rules.size
  }

  // No rule is ranked if its share of collapsed trials is above the scenario's limit or a stress's.
  spec most = scenario.limit.units * scenario.trials
  claim if succeeds {
    every card in result.ranked {
      card.unstressed.collapses * 1_000_000_000 <= most and not fails_a_stress(scenario, card)
    }
  }

  // No other rule is excluded, and each is excluded for the reason that's given.
  claim if succeeds {
    every card in result.excluded_unstressed { card.unstressed.collapses * 1_000_000_000 > most }
  }

  claim if succeeds {
    every card in result.excluded_under_stress {
      card.unstressed.collapses * 1_000_000_000 <= most and fails_a_stress(scenario, card)
    }
  }

  ranking.rank(scenario.rules.map(rule => scorecard(scenario, rule)), scenario.limit)
}
