// Why leaving more fish never counts against a rule.
part of study

import ../amounts { Amount }

pub proof fn more_fish_never_count_against_a_rule(
  scenario: Scenario,
  stress: Stress,
  gentle: Rule,
  hard: Rule,
  number: Int,
) {
  require scenario.danger.rebuild_years <= scenario.years, 1 <= number <= scenario.trials

  claim if history(scenario, stress, gentle, number) returns more
      and history(scenario, stress, hard, number) returns fewer
      and (every at in 0..scenario.years { more[at].breeding_at_end >= fewer[at].breeding_at_end })
      and outcome(scenario, stress, gentle, number) returns with_more
      and outcome(scenario, stress, hard, number) returns with_fewer
      and with_more.has_collapsed {
    with_fewer.has_collapsed
  }

  level = scenario.danger.level
  if history(scenario, stress, gentle, number) returns more
      and history(scenario, stress, hard, number) returns fewer
      and (every at in 0..scenario.years {
        more[at].breeding_at_end >= fewer[at].breeding_at_end
      }) {
    prove every at in 0..scenario.years {
      if is_low(more[at].breeding_at_end, level) { is_low(fewer[at].breeding_at_end, level) }
    } by {
      a_smaller_stock_is_low_too(more[at].breeding_at_end, fewer[at].breeding_at_end, level)
    }
  }
}

pub proof fn a_smaller_stock_is_low_too(more: Amount, fewer: Amount, level: Amount) {
  require fewer <= more

  claim if is_low(more, level) { is_low(fewer, level) }
}
