// Runs every rule through every trial, and compares them.
import parallel
import ./luck
import ./quota_rules { Rule }
import ./ranking { Ranking }
import ./scenario { Scenario }
import ./scores { Outcome, Score }
import ./trial { Year }

// Trials are numbered from 1. A trial's luck comes from its number and the seed, whatever the rule.
pub fn history(scenario: Scenario, rule: Rule, number: Int) -> List<Year> {
  years = luck.draw(scenario.odds, scenario.seed, number, scenario.years)
  trial.run(scenario.fishery, rule, years)
}

fn outcome(scenario: Scenario, rule: Rule, number: Int) -> Outcome {
  Outcome.of(history(scenario, rule, number), scenario.danger_tonnes)
}

fn score(scenario: Scenario, rule: Rule) -> Score {
  // Each trial counts at most once as a collapse.
  claim if succeeds { result.collapses <= result.trials == scenario.trials }

  outcomes = parallel.filled_by(scenario.trials, at => outcome(scenario, rule, at + 1))
  Score.of(rule.name, outcomes)
}

pub fn compare(scenario: Scenario) -> Ranking {
  claim if succeeds {
    result.ranked.size + result.excluded.size == scenario.rules.size
  }

  // No rule is ranked if its share of collapsed trials is above the scenario's limit.
  claim if succeeds {
    every score in result.ranked {
      score.collapses * 1_000_000_000 <= scenario.limit.units * scenario.trials
    }
  }

  ranking.rank(scenario.rules.map(rule => score(scenario, rule)), scenario.limit)
}
