// Why a trial is exactly as it is unstressed for as long as its stress has changed nothing, and so
// why a stress that changes nothing gives exactly the unstressed figures.
part of study

import ../luck { YearLuck }
import ../surveys { Programme, published_years }
import ../trial { Fishery, run }
import ./known_stock { follows_rule, readings_of, records_latest_survey }
import ./true_stock { factor_in, has_bred, is_fished, is_weighed }

pub spec fn changes_nothing(programme: Programme, stress: Stress) -> Bool {
  stress.recruits_times == 1.0
    and stress.survival_times == 1.0
    and (stress.survey_bias else programme.bias) == programme.bias
    and stress.extra_delay_years == 0
}

claim every programme: Programme { changes_nothing(programme, unstressed) }

// The stress has changed nothing by the end of this year.
pub spec fn is_idle(programme: Programme, stress: Stress, year: Int) -> Bool {
  year < stress.from_year or changes_nothing(programme, stress)
}

pub proof fn an_idle_stress_leaves_a_score_alone(scenario: Scenario, stress: Stress, rule: Rule) {
  require changes_nothing(scenario.fishery.programme, stress)

  // There's only a score if all of its trials finish, but the prover has to be told that they do.
  require every at in 0..scenario.trials {
    outcome(scenario, stress, rule, at + 1) returns _
      and outcome(scenario, unstressed, rule, at + 1) returns _
  }

  claim if score(scenario, stress, rule) returns stressed
      and score(scenario, unstressed, rule) returns usual {
    identical(stressed, usual)
  }

  if all_outcomes(scenario, stress, rule) returns stressed
      and all_outcomes(scenario, unstressed, rule) returns usual {
    prove every at in 0..usual.size { identical(stressed[at], usual[at]) } by {
      same_outcome(scenario, stress, rule, at + 1)
    }
  }
}

proof fn same_outcome(scenario: Scenario, stress: Stress, rule: Rule, number: Int) {
  require changes_nothing(scenario.fishery.programme, stress), 1 <= number <= scenario.trials

  claim if outcome(scenario, stress, rule, number) returns stressed
      and outcome(scenario, unstressed, rule, number) returns usual {
    identical(stressed, usual)
  }

  if luck.draw(scenario.odds, scenario.seed, number, scenario.years) returns years {
    an_idle_stress_leaves_a_trial_alone(scenario.fishery, stress, rule, years, years.size)
  }
}

pub proof fn an_idle_stress_leaves_a_trial_alone(
  fishery: Fishery,
  stress: Stress,
  rule: Rule,
  luck: [YearLuck],
  year: Int,
) {
  require 0 <= year <= luck.size, is_idle(fishery.programme, stress, year)

  claim if run(fishery, stress, rule, luck) returns stressed
      and run(fishery, unstressed, rule, luck) returns usual {
    identical(stressed[..year], usual[..year])
  }

  if run(fishery, stress, rule, luck) returns stressed
      and run(fishery, unstressed, rule, luck) returns usual
      and year > 0 {
    an_idle_stress_leaves_a_trial_alone(fishery, stress, rule, luck, year - 1)
    same_last_year(fishery, stress, rule, luck, stressed[..year], usual[..year])
  }
}

// The last of these years is what the earlier ones lead to.
spec fn follows_on(
  fishery: Fishery,
  stress: Stress,
  rule: Rule,
  luck: [YearLuck],
  years: [Year],
) -> Bool {
  require 1 <= years.size <= luck.size

  now = years.size - 1
  is_weighed(years[now], fishery.start, stress, years[..now])
    and is_fished(years[now], fishery.start, stress, years[..now])
    and has_bred(
      years[now],
      fishery.curve,
      luck[now],
      factor_in(stress, now + 1, stress.recruits_times),
    )
    and follows_rule(fishery, stress, rule, years, luck)
    and records_latest_survey(fishery.programme, stress, years, luck)
}

proof fn same_last_year(
  fishery: Fishery,
  stress: Stress,
  rule: Rule,
  luck: [YearLuck],
  stressed: [Year],
  usual: [Year],
) {
  programme = fishery.programme
  now = stressed.size - 1

  require now >= 0, stressed.size == usual.size <= luck.size, is_idle(programme, stress, now + 1)
  require identical(stressed[..now], usual[..now])
  require follows_on(fishery, stress, rule, luck, stressed)
  require follows_on(fishery, unstressed, rule, luck, usual)

  claim identical(stressed, usual)

  same_fish(fishery, stress, usual[..now])
  same_publications(programme, stress, now + 1)
  prove identical(
    readings_of(programme, stress, stressed, luck),
    readings_of(programme, unstressed, usual, luck),
  )
}

proof fn same_fish(fishery: Fishery, stress: Stress, years: [Year]) {
  require is_idle(fishery.programme, stress, years.size)

  claim identical(
    fish_after(fishery.start, stress, years),
    fish_after(fishery.start, unstressed, years),
  )

  if years.size > 0 { same_fish(fishery, stress, years[..years.size - 1]) }
}

proof fn same_publications(programme: Programme, stress: Stress, year: Int) {
  require is_idle(programme, stress, year)

  claim published_years(programme, stress, year) == published_years(programme, unstressed, year)
}
