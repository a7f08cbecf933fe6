// What time to rebuild excuses, and that it changes nothing else.
part of study

// No year before the deadline counts against a stock that starts low, whatever happens in it.
pub proof fn a_depleted_stock_is_judged_from_its_deadline(
  scenario: Scenario,
  stress: Stress,
  rule: Rule,
  number: Int,
) {
  require scenario.danger.rebuild_years <= scenario.years, 1 <= number <= scenario.trials

  claim if history(scenario, stress, rule, number) returns years
      and outcome(scenario, stress, rule, number) returns ended
      and is_low(years[0].breeding_at_start, scenario.danger.level)
      and (every at in scenario.danger.rebuild_years - 1..scenario.years {
        not is_low(years[at].breeding_at_end, scenario.danger.level)
      }) {
    not ended.has_collapsed
  }
}

// Time to rebuild never hides a low year of a stock that didn't start low, or one at the deadline
// or later.
pub proof fn rebuilding_hides_no_collapse(
  scenario: Scenario,
  stress: Stress,
  rule: Rule,
  number: Int,
  at: Int,
) {
  require 0 <= at < scenario.years, scenario.danger.rebuild_years <= scenario.years
  require 1 <= number <= scenario.trials

  claim if history(scenario, stress, rule, number) returns years
      and outcome(scenario, stress, rule, number) returns ended
      and is_low(years[at].breeding_at_end, scenario.danger.level)
      and (not is_low(years[0].breeding_at_start, scenario.danger.level)
        or at + 1 >= scenario.danger.rebuild_years) {
    ended.has_collapsed
  }
}

spec fn differ_only_in_deadline(one: Scenario, other: Scenario) -> Bool {
  identical(other, Scenario { ..one, danger: other.danger })
    and identical(other.danger.level, one.danger.level)
}

// More years to rebuild never give a rule more collapses, and change none of its other figures.
pub proof fn more_time_only_takes_collapses_away(
  sooner: Scenario,
  later: Scenario,
  stress: Stress,
  rule: Rule,
) {
  require differ_only_in_deadline(sooner, later)
  require sooner.danger.rebuild_years <= later.danger.rebuild_years <= later.years

  claim if score(sooner, stress, rule) returns first and score(later, stress, rule) returns second {
    second.collapses <= first.collapses
  }

  claim if score(sooner, stress, rule) returns first and score(later, stress, rule) returns second {
    identical(second, Score { ..first, collapses: second.collapses })
  }

  if all_outcomes(sooner, stress, rule) returns first
      and all_outcomes(later, stress, rule) returns second {
    no_more_collapses(second, first)
    same_catch_figures(rule.name, second, first)
  }
}

// The second outcome is the same as the first, except that it may have escaped a collapse.
spec fn is_no_worse(second: Outcome, first: Outcome) -> Bool {
  identical(second, Outcome { ..first, has_collapsed: second.has_collapsed })
    and if second.has_collapsed { first.has_collapsed }
}

proof fn no_more_collapses(second: [Outcome], first: [Outcome]) {
  require second.size == first.size,
    every at in 0..first.size { is_no_worse(second[at], first[at]) }

  claim second.count(ended => ended.has_collapsed) <= first.count(ended => ended.has_collapsed)

  if first.size > 0 {
    no_more_collapses(second[..second.size - 1], first[..first.size - 1])
  }
}

proof fn same_catch_figures(name: Str, second: [Outcome], first: [Outcome]) {
  require second.size == first.size > 0,
    every at in 0..first.size { is_no_worse(second[at], first[at]) }

  claim if Score.of(name, first) returns one and Score.of(name, second) returns other {
    identical(other, Score { ..one, collapses: other.collapses })
  }

  prove identical(second.map(ended => F64(ended.landed)), first.map(ended => F64(ended.landed)))
  prove identical(second.map(ended => F64(ended.change)), first.map(ended => F64(ended.change)))
  prove identical(second.map(ended => F64(ended.quota)), first.map(ended => F64(ended.quota)))
}

// The deadline changes no survey, quota or catch, nor anything else that happens in a trial.
pub proof fn the_deadline_leaves_a_trial_alone(
  one: Scenario,
  other: Scenario,
  stress: Stress,
  rule: Rule,
  number: Int,
) {
  require differ_only_in_deadline(one, other)

  claim if history(one, stress, rule, number) returns first
      and history(other, stress, rule, number) returns second {
    identical(first, second)
  }
}
