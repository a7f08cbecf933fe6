import ./samples { calm, cod }
import ./scenario { parse }

fn short_cod(seed: Int) -> Scenario { Scenario { ..parse(cod), years: 12, trials: 6, seed } }

fn scores_by_name(scenario: Scenario) -> List<Score> {
  ranking = compare(scenario)
  (ranking.ranked + ranking.excluded).sorted_by(score => score.name[..])
}

test "the calm scenario, worked out by hand" {
  ranking = compare(parse(calm))

  // "half" lands 16, 40 and 36 tonnes, and "greedy" lands 80, 40 and 40.
  expect ranking.ranked.map(score => (score.name, score.average_catch.round(), score.collapses))
    == [("half", 31.0, 0), ("modest", 10.0, 0)]
  expect ranking.excluded.map(score => (score.name, score.average_catch.round(), score.collapses))
    == [("greedy", 53.0, 4)]
}

test "a seed repeats its results, and another seed doesn't" {
  expect compare(short_cod(5)) == compare(short_cod(5))
  expect compare(short_cod(5)) != compare(short_cod(6))
}

test "a rule's score doesn't depend on the other rules, or on their order" {
  scenario = short_cod(each(1, -1, Int.max_value()))
  together = scores_by_name(scenario)
  expect scores_by_name(Scenario { ..scenario, rules: scenario.rules.reversed() }) == together
  for rule in scenario.rules {
    expect together.has(scores_by_name(Scenario { ..scenario, rules: [rule] })[0])
  }
}

// Returns each year's recruits as a multiple of the curve's, and each survey as one of the truth.
fn luck_met(scenario: Scenario, rule: Rule, number: Int) -> List<F64> {
  years = history(scenario, rule, number)
  var factors = List<F64>()
  for year in years {
    factors.push(year.recruits / scenario.fishery.curve.recruits(year.breeding_at_start))
    if year.latest_survey is some(survey) {
      factors.push(survey.tonnes / years[survey.year - 1].breeding_at_start)
    }
  }

  factors.map(factor => factor.round_to(8))
}

test "every rule meets the same luck in a trial, and the next trial's is different" {
  scenario = short_cod(3)
  first = luck_met(scenario, scenario.rules[0], 1)
  for rule in scenario.rules {
    expect luck_met(scenario, rule, 1) == first
    expect luck_met(scenario, rule, 2) != first
  }
}
