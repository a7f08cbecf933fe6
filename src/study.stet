// Runs every rule through every trial, unstressed and under each stress, and compares them.
import parallel
import ./danger { a_smaller_stock_is_low_too, is_low }
import ./luck
import ./quota_rules { Rule }
import ./ranking {
  Ranking, Scorecard, StressScore, beats, is_above, is_best_first, is_fragile, is_safe,
}
import ./same_trials { an_idle_stress_leaves_a_trial_alone, changes_nothing }
import ./scenario { Scenario }
import ./scores { Outcome, Score }
import ./stock { breeding_weight }
import ./stresses { Stress, unstressed }
import ./trial { Year }
import ./true_stock { breeding_after, fell_low, fish_after, is_weighed }

// Trials are numbered from 1. A trial's luck comes from its number and the seed, whatever the
// stress and the rule.
pub fn history(scenario: Scenario, stress: Stress, rule: Rule, number: Int) -> List<Year> {
  // The trial runs for all of the scenario's years, on luck that's drawn without either.
  claim if succeeds { result.size == scenario.years }
  claim if succeeds {
    identical(
      result,
      trial.run(
        scenario.fishery,
        stress,
        rule,
        luck.draw(scenario.odds, scenario.seed, number, scenario.years),
      ),
    )
  }

  spec start = scenario.fishery.start
  claim if succeeds {
    identical(result[0].breeding_at_start, breeding_weight(start.ages, start.fish))
  }

  claim if succeeds {
    every at, year in result {
      identical(
        year.breeding_at_end,
        breeding_weight(start.ages, fish_after(start, stress, result[..at + 1])),
      )
    }
  }

  years = luck.draw(scenario.odds, scenario.seed, number, scenario.years)
  trial.run(scenario.fishery, stress, rule, years)
}

fn outcome(scenario: Scenario, stress: Stress, rule: Rule, number: Int) -> Outcome {
  claim if succeeds {
    result.has_collapsed == fell_low(
      scenario.fishery.start,
      stress,
      history(scenario, stress, rule, number),
      scenario.danger_tonnes,
      scenario.rebuild_years,
    )
  }

  claim if succeeds {
    identical(
      result.landed,
      history(scenario, stress, rule, number).map(year => F64(year.landed)).sum()
        / F64(scenario.years),
    )
  }

  claim if succeeds {
    result.fell_short
      == any year in history(scenario, stress, rule, number) { year.landed < year.quota }
  }

  years = history(scenario, stress, rule, number)

  // Matching each year's figures to the true stock first keeps the proof about collapses quick.
  spec start = scenario.fishery.start
  spec level = scenario.danger_tonnes
  prove every at, year in years {
    is_low(year.breeding_at_end, level)
      == is_low(breeding_after(start, stress, years[..at + 1]), level)
  }

  prove is_low(years[0].breeding_at_start, level)
    == is_low(breeding_weight(start.ages, start.fish), level)

  Outcome.of(years, scenario.danger_tonnes, scenario.rebuild_years)
}

spec fn has_collapsed(scenario: Scenario, stress: Stress, rule: Rule, number: Int) -> Bool {
  1 <= number <= scenario.trials
    and outcome(scenario, stress, rule, number) returns ended
    and ended.has_collapsed
}

spec fn fell_short(scenario: Scenario, stress: Stress, rule: Rule, number: Int) -> Bool {
  1 <= number <= scenario.trials
    and outcome(scenario, stress, rule, number) returns ended
    and ended.fell_short
}

spec fn landed_in(scenario: Scenario, stress: Stress, rule: Rule, number: Int) -> F64 {
  if 1 <= number <= scenario.trials and outcome(scenario, stress, rule, number) returns ended {
    ended.landed
  } else {
    0.0
  }
}

fn all_outcomes(scenario: Scenario, stress: Stress, rule: Rule) -> List<Outcome> {
  claim if succeeds { result.size == scenario.trials }
  claim if succeeds {
    every at in 0..scenario.trials { outcome(scenario, stress, rule, at + 1) returns _ }
  }

  claim if succeeds {
    every at, ended in result {
      outcome(scenario, stress, rule, at + 1) returns own and identical(ended, own)
    }
  }

  parallel.filled_by(scenario.trials, at => outcome(scenario, stress, rule, at + 1))
}

fn score(scenario: Scenario, stress: Stress, rule: Rule) -> Score {
  claim if succeeds { result.name == rule.name }

  // Each trial counts at most once as a collapse.
  claim if succeeds { result.collapses <= result.trials == scenario.trials }

  // Every trial that collapsed is counted, and no other.
  claim if succeeds {
    result.collapses
      == range_list(0, scenario.trials).count(at => has_collapsed(scenario, stress, rule, at + 1))
  }

  // The average catch is over every trial.
  claim if succeeds {
    identical(
      result.average_catch,
      range_list(0, scenario.trials).map(at => landed_in(scenario, stress, rule, at + 1)).sum()
        / F64(scenario.trials),
    )
  }

  // A quota that wasn't landed in full is noticed, whichever trial it's in.
  claim if succeeds {
    result.fell_short == any at in 0..scenario.trials { fell_short(scenario, stress, rule, at + 1) }
  }

  outcomes = all_outcomes(scenario, stress, rule)

  // Matching the outcomes to the trials one by one keeps the proof of the count quick.
  prove every at, ended in outcomes {
    ended.has_collapsed == has_collapsed(scenario, stress, rule, at + 1)
  }

  Score.of(rule.name, outcomes)
}

fn scorecard(scenario: Scenario, rule: Rule) -> Scorecard {
  claim if succeeds {
    identical(result.unstressed, score(scenario, unstressed, rule))
  }

  // Each stress is run by itself, and its score is paired with its own limit.
  claim if succeeds { result.stressed.size == scenario.stress_tests.size }
  claim if succeeds {
    every at, each in scenario.stress_tests {
      identical(result.stressed[at].score, score(scenario, each.stress, rule))
        and result.stressed[at].limit == each.limit
    }
  }

  claim if succeeds {
    fails_a_stress(scenario, result)
      == any each in result.stressed { is_above(each.score, each.limit) }
  }

  Scorecard {
    unstressed: score(scenario, unstressed, rule),
    stressed: scenario.stress_tests.map(each => StressScore {
      score: score(scenario, each.stress, rule),
      limit: each.limit,
    }),
  }
}

// The share of trials that collapsed under some stress is above that stress's limit.
spec fn fails_a_stress(scenario: Scenario, card: Scorecard) -> Bool {
  card.stressed.size != scenario.stress_tests.size or any at, each in scenario.stress_tests {
    card.stressed[at].score.collapses * 1_000_000_000 > each.limit.units * scenario.trials
  }
}

pub fn compare(scenario: Scenario) -> Ranking {
  // Each rule's own scorecard is there exactly once, and nothing else is.
  spec own = scenario.rules.map(rule => scorecard(scenario, rule))
  claim if succeeds {
    is_permutation(result.ranked + result.excluded + result.fragile, own)
  }

  claim if succeeds { is_best_first(result.ranked) }

  // Rules that tie in every way are in the scenario's order, and so are the excluded ones.
  spec safe = own.filter(card => is_safe(card, scenario.limit))
  claim if succeeds {
    keeps_ties(result.ranked, safe, (a, b) => beats(a.unstressed, b.unstressed))
  }

  claim if succeeds {
    identical(result.excluded, own.filter(card => is_above(card.unstressed, scenario.limit)))
  }

  claim if succeeds {
    identical(result.fragile, own.filter(card => is_fragile(card, scenario.limit)))
  }

  claim if succeeds {
    result.ranked.size + result.excluded.size + result.fragile.size == scenario.rules.size
  }

  // No rule is ranked if its share of collapsed trials is above the scenario's limit or a stress's.
  spec most = scenario.limit.units * scenario.trials
  claim if succeeds {
    every card in result.ranked {
      card.unstressed.collapses * 1_000_000_000 <= most and not fails_a_stress(scenario, card)
    }
  }

  // No other rule is excluded, and each is excluded for the reason that's given.
  claim if succeeds {
    every card in result.excluded { card.unstressed.collapses * 1_000_000_000 > most }
  }

  claim if succeeds {
    every card in result.fragile {
      card.unstressed.collapses * 1_000_000_000 <= most and fails_a_stress(scenario, card)
    }
  }

  ranking.rank(scenario.rules.map(rule => scorecard(scenario, rule)), scenario.limit)
}

// The comparison is fair: a rule's score is the same whichever other rules or stresses are listed.
pub proof fn other_entries_make_no_difference(
  one: Scenario,
  other: Scenario,
  stress: Stress,
  rule: Rule,
) {
  require identical(other, Scenario { ..one, rules: other.rules, stress_tests: other.stress_tests })

  claim if score(one, stress, rule) returns first and score(other, stress, rule) returns second {
    identical(first, second)
  }

  if all_outcomes(one, stress, rule) returns first
      and all_outcomes(other, stress, rule) returns second {
    prove every at in 0..first.size { identical(first[at], second[at]) }
  }
}

// A stress that changes nothing gives exactly the unstressed figures.
pub proof fn an_idle_stress_leaves_a_score_alone(scenario: Scenario, stress: Stress, rule: Rule) {
  require changes_nothing(scenario.fishery.programme, stress)

  // There's only a score if all of its trials finish, but the prover has to be told that they do.
  require every at in 0..scenario.trials {
    outcome(scenario, stress, rule, at + 1) returns _
      and outcome(scenario, unstressed, rule, at + 1) returns _
  }

  claim if score(scenario, stress, rule) returns stressed
      and score(scenario, unstressed, rule) returns usual {
    identical(stressed, usual)
  }

  if all_outcomes(scenario, stress, rule) returns stressed
      and all_outcomes(scenario, unstressed, rule) returns usual {
    prove every at in 0..usual.size { identical(stressed[at], usual[at]) } by {
      same_outcome(scenario, stress, rule, at + 1)
    }
  }
}

proof fn same_outcome(scenario: Scenario, stress: Stress, rule: Rule, number: Int) {
  require changes_nothing(scenario.fishery.programme, stress), 1 <= number <= scenario.trials

  claim if outcome(scenario, stress, rule, number) returns stressed
      and outcome(scenario, unstressed, rule, number) returns usual {
    identical(stressed, usual)
  }

  if luck.draw(scenario.odds, scenario.seed, number, scenario.years) returns years {
    an_idle_stress_leaves_a_trial_alone(scenario.fishery, stress, rule, years, years.size)
  }
}

// Leaving more fish never counts against a rule.
pub proof fn more_fish_never_count_against_a_rule(
  scenario: Scenario,
  stress: Stress,
  gentle: Rule,
  hard: Rule,
  number: Int,
) {
  require scenario.rebuild_years <= scenario.years, 1 <= number <= scenario.trials

  claim if history(scenario, stress, gentle, number) returns more
      and history(scenario, stress, hard, number) returns fewer
      and (every at in 0..scenario.years { more[at].breeding_at_end >= fewer[at].breeding_at_end })
      and outcome(scenario, stress, gentle, number) returns with_more
      and outcome(scenario, stress, hard, number) returns with_fewer
      and with_more.has_collapsed {
    with_fewer.has_collapsed
  }

  level = scenario.danger_tonnes
  if history(scenario, stress, gentle, number) returns more
      and history(scenario, stress, hard, number) returns fewer
      and (every at in 0..scenario.years {
        more[at].breeding_at_end >= fewer[at].breeding_at_end
      }) {
    prove every at in 0..scenario.years {
      if is_low(more[at].breeding_at_end, level) { is_low(fewer[at].breeding_at_end, level) }
    } by {
      a_smaller_stock_is_low_too(more[at].breeding_at_end, fewer[at].breeding_at_end, level)
    }
  }
}

// A depleted stock that's first back at the danger level at the end of year `back`, no later than
// the deadline, and never drops below it again, hasn't collapsed.
pub proof fn a_rebuilt_stock_has_not_collapsed(
  scenario: Scenario,
  stress: Stress,
  rule: Rule,
  number: Int,
  back: Int,
) {
  require 0 <= back <= scenario.rebuild_years <= scenario.years, 1 <= number <= scenario.trials

  claim if history(scenario, stress, rule, number) returns years
      and outcome(scenario, stress, rule, number) returns ended
      and (every year in 0..=years.size {
        is_low(
          breeding_after(scenario.fishery.start, stress, years[..year]),
          scenario.danger_tonnes,
        ) == (year < back)
      }) {
    not ended.has_collapsed
  }

  if history(scenario, stress, rule, number) returns years {
    prove identical(
      years[0].breeding_at_start,
      breeding_after(scenario.fishery.start, stress, years[..0]),
    )
  }
}

// No year before the deadline counts against a stock that starts low, whatever happens in it.
pub proof fn a_depleted_stock_is_judged_from_its_deadline(
  scenario: Scenario,
  stress: Stress,
  rule: Rule,
  number: Int,
) {
  require scenario.rebuild_years <= scenario.years, 1 <= number <= scenario.trials

  claim if history(scenario, stress, rule, number) returns years
      and outcome(scenario, stress, rule, number) returns ended
      and is_low(years[0].breeding_at_start, scenario.danger_tonnes)
      and (every at in scenario.rebuild_years - 1..scenario.years {
        not is_low(years[at].breeding_at_end, scenario.danger_tonnes)
      }) {
    not ended.has_collapsed
  }
}

// Time to rebuild never hides a low year of a stock that didn't start low, or one at the deadline
// or later.
pub proof fn rebuilding_hides_no_collapse(
  scenario: Scenario,
  stress: Stress,
  rule: Rule,
  number: Int,
  at: Int,
) {
  require 0 <= at < scenario.years, scenario.rebuild_years <= scenario.years
  require 1 <= number <= scenario.trials

  claim if history(scenario, stress, rule, number) returns years
      and outcome(scenario, stress, rule, number) returns ended
      and is_low(years[at].breeding_at_end, scenario.danger_tonnes)
      and (not is_low(years[0].breeding_at_start, scenario.danger_tonnes)
        or at + 1 >= scenario.rebuild_years) {
    ended.has_collapsed
  }
}

// More years to rebuild never give a rule more collapses, and change none of its other figures.
pub proof fn more_time_only_takes_collapses_away(
  sooner: Scenario,
  later: Scenario,
  stress: Stress,
  rule: Rule,
) {
  require identical(later, Scenario { ..sooner, rebuild_years: later.rebuild_years })
  require sooner.rebuild_years <= later.rebuild_years <= later.years

  claim if score(sooner, stress, rule) returns first and score(later, stress, rule) returns second {
    second.collapses <= first.collapses
  }

  claim if score(sooner, stress, rule) returns first and score(later, stress, rule) returns second {
    identical(second, Score { ..first, collapses: second.collapses })
  }

  if all_outcomes(sooner, stress, rule) returns first
      and all_outcomes(later, stress, rule) returns second {
    no_more_collapses(second, first)
    same_catch_figures(rule.name, second, first)
  }
}

// The second outcome is the same as the first, except that it may have escaped a collapse.
spec fn is_no_worse(second: Outcome, first: Outcome) -> Bool {
  identical(second, Outcome { ..first, has_collapsed: second.has_collapsed })
    and if second.has_collapsed { first.has_collapsed }
}

proof fn no_more_collapses(second: [Outcome], first: [Outcome]) {
  require second.size == first.size,
    every at in 0..first.size { is_no_worse(second[at], first[at]) }

  claim second.count(ended => ended.has_collapsed) <= first.count(ended => ended.has_collapsed)

  if first.size > 0 {
    no_more_collapses(second[..second.size - 1], first[..first.size - 1])
  }
}

proof fn same_catch_figures(name: Str, second: [Outcome], first: [Outcome]) {
  require second.size == first.size > 0,
    every at in 0..first.size { is_no_worse(second[at], first[at]) }

  claim if Score.of(name, first) returns one and Score.of(name, second) returns other {
    identical(other, Score { ..one, collapses: other.collapses })
  }

  prove identical(second.map(ended => F64(ended.landed)), first.map(ended => F64(ended.landed)))
  prove identical(second.map(ended => F64(ended.change)), first.map(ended => F64(ended.change)))
  prove identical(second.map(ended => F64(ended.quota)), first.map(ended => F64(ended.quota)))
}

// The deadline changes no survey, quota or catch, nor anything else that happens in a trial.
pub proof fn the_deadline_leaves_a_trial_alone(
  one: Scenario,
  other: Scenario,
  stress: Stress,
  rule: Rule,
  number: Int,
) {
  require identical(other, Scenario { ..one, rebuild_years: other.rebuild_years })

  claim if history(one, stress, rule, number) returns first
      and history(other, stress, rule, number) returns second {
    identical(first, second)
  }
}
