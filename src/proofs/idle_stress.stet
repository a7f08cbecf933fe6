// Why a stress that changes nothing gives exactly the unstressed figures.
part of study

import ./same_trials { an_idle_stress_leaves_a_trial_alone, changes_nothing }

pub proof fn an_idle_stress_leaves_a_score_alone(scenario: Scenario, stress: Stress, rule: Rule) {
  require changes_nothing(scenario.fishery.programme, stress)

  // There's only a score if all of its trials finish, but the prover has to be told that they do.
  require every at in 0..scenario.trials {
    outcome(scenario, stress, rule, at + 1) returns _
      and outcome(scenario, unstressed, rule, at + 1) returns _
  }

  claim if score(scenario, stress, rule) returns stressed
      and score(scenario, unstressed, rule) returns usual {
    identical(stressed, usual)
  }

  if all_outcomes(scenario, stress, rule) returns stressed
      and all_outcomes(scenario, unstressed, rule) returns usual {
    prove every at in 0..usual.size { identical(stressed[at], usual[at]) } by {
      same_outcome(scenario, stress, rule, at + 1)
    }
  }
}

proof fn same_outcome(scenario: Scenario, stress: Stress, rule: Rule, number: Int) {
  require changes_nothing(scenario.fishery.programme, stress), 1 <= number <= scenario.trials

  claim if outcome(scenario, stress, rule, number) returns stressed
      and outcome(scenario, unstressed, rule, number) returns usual {
    identical(stressed, usual)
  }

  if luck.draw(scenario.odds, scenario.seed, number, scenario.years) returns years {
    an_idle_stress_leaves_a_trial_alone(scenario.fishery, stress, rule, years, years.size)
  }
}
