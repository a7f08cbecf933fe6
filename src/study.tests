import ./breeding { Shape }
import ./model
import ./report
import ./samples { calm, cod, cod_at }
import ./scenario { Invalid, parse }

fn short_cod(seed: Int) -> Scenario { Scenario { ..parse(cod.text), years: 12, trials: 6, seed } }

fn scores_by_name(scenario: Scenario) -> List<Scorecard> {
  ranking = compare(scenario)
  (ranking.ranked + ranking.excluded_unstressed + ranking.excluded_under_stress).sorted_by(
    card => card.unstressed.name[..]
  )
}

fn summary(score: Score) -> (Text, F64, Int) {
  (score.name, score.average_catch.round(), score.collapses)
}

const doubts: List<Stress> = [
  Stress { name: "High", survey_bias: 2.0, limit: 0 },
  Stress { name: "Late", to_year: 4, extra_delay_years: 3, limit: 0.5 },
  Stress { name: "Lean", recruits_times: 0.5, survival_times: 0.9, limit: 0 },
]

test "the calm scenario, worked out by hand" {
  ranking = compare(parse(calm.text))

  // "half" lands 16, 40 and 36 tonnes, and "greedy" lands 80, 40 and 40.
  expect ranking.ranked.map(card => summary(card.unstressed))
    == [("half", 31.0, 0), ("modest", 10.0, 0)]
  expect ranking.excluded_unstressed.map(card => summary(card.unstressed)) == [("greedy", 53.0, 4)]
}

test "a seed repeats its results, and another seed doesn't" {
  expect compare(short_cod(5)) == compare(short_cod(5))
  expect compare(short_cod(5)) != compare(short_cod(6))
}

test "a rule's score doesn't depend on the other rules, or on their order" {
  var scenario = short_cod(each(1, -1, Int.max_value()))
  if each(false, true) { scenario.stresses = doubts }
  together = scores_by_name(scenario)
  expect scores_by_name(Scenario { ..scenario, rules: scenario.rules.reversed() }) == together
  for rule in scenario.rules {
    expect together.has(scores_by_name(Scenario { ..scenario, rules: [rule] })[0])
  }
}

test "a rule's score under a stress doesn't depend on the other stresses" {
  scenario = Scenario { ..short_cod(2), stresses: doubts }
  at = each(0..doubts.size)
  expect scores_by_name(Scenario { ..scenario, stresses: [doubts[at]] })
    == scores_by_name(scenario).map(card => Scorecard { ..card, stressed: [card.stressed[at]] })
}

// Returns each year's recruits as a multiple of the curve's, and each survey as one of the truth.
fn luck_met(scenario: Scenario, stress: Stress, rule: Rule, number: Int) -> List<F64> {
  years = history(scenario, stress, rule, number)
  var factors = List<F64>()
  for year in years {
    factors.push(year.recruits / scenario.fishery.curve.recruits(year.breeding_at_start))
    if year.latest_survey is some(survey) {
      factors.push(survey.tonnes / years[survey.year - 1].breeding_at_start)
    }
  }

  factors.map(factor => factor.round_to(8))
}

test "every rule meets the same luck in a trial, and the next trial's is different" {
  scenario = short_cod(3)
  first = luck_met(scenario, unstressed, scenario.rules[0], 1)
  for rule in scenario.rules {
    expect luck_met(scenario, unstressed, rule, 1) == first
    expect luck_met(scenario, unstressed, rule, 2) != first
  }
}

test "a trial keeps its luck under a stress" {
  scenario = short_cod(3)
  rule = scenario.rules[2]
  expect luck_met(scenario, Stress { name: "Lean", survival_times: 0.9 }, rule, 1)
    == luck_met(scenario, unstressed, rule, 1)
}

type Few = Int where 0 <= it <= 4

fn expect_match_with_model(scenario: Scenario, stress: Stress) {
  for rule in scenario.rules {
    var totals = model.Totals {}
    for number in 1..=6 {
      years = luck.draw(scenario.odds, scenario.seed, number, 12)
      model.add_trial(edit totals, scenario, stress, rule, years)
    }

    actual = score(scenario, stress, rule)
    average_catch = totals.landed / (6.0 * 12.0)
    expect actual.collapses == totals.collapses
    expect actual.fell_short == totals.fell_short
    expect actual.average_catch.is_near(average_catch, 1e-6)
    expect (actual.swing * average_catch).is_near(totals.change / (6.0 * 11.0), 1e-6)
    expect ((actual.quota_caught else 0.0) * totals.quota).is_near(totals.landed, 1e-4)
  }
}

test "scores match a plain model" (seed: Int, shape: Shape, delay: Few, gap: Few, greed: Few) {
  var scenario = short_cod(seed)
  scenario.fishery.curve.shape = shape
  scenario.fishery.programme.delay_years = delay
  scenario.fishery.programme.every_years = gap + 1
  scenario.fishery.opening_quota = 12_000.0 * F64(greed)
  expect_match_with_model(scenario, unstressed)
}

// Small numbers from which to make a stress that falls in short_cod's years.
data Dials { start: Few, length: Few, recruits: Few, survival: Few, bias: Few?, delay: Few }

fn Dials.stress(self) -> Stress {
  Stress {
    name: "Drawn",
    from_year: 1 + 2 * @start,
    to_year: 1 + 2 * @start + @length * @length,
    recruits_times: F64(@recruits) / 2.0,
    survival_times: (F64(@survival) / 4.0).sqrt(),
    survey_bias: if @bias is some(step) { 0.5 + 0.3 * F64(step) } else { none },
    extra_delay_years: @delay,
  }
}

test "scores under a stress match the model" (seed: Int, delay: Few, gap: Few, dials: Dials) {
  var scenario = short_cod(seed)
  scenario.fishery.programme.delay_years = delay
  scenario.fishery.programme.every_years = gap + 1
  expect_match_with_model(scenario, dials.stress())
}

test "before a stress's first year, a trial is as it is unstressed" (seed: Int, dials: Dials) {
  scenario = short_cod(seed)
  stress = dials.stress()
  for rule in scenario.rules {
    expect history(scenario, stress, rule, 1)[..stress.from_year - 1]
      == history(scenario, unstressed, rule, 1)[..stress.from_year - 1]
  }
}

test "a stress that changes nothing gives the unstressed scores" {
  scenario = short_cod(4)
  stress = Stress {
    name: "Idle",
    from_year: 3,
    to_year: 9,
    survey_bias: scenario.fishery.programme.bias,
  }

  for rule in scenario.rules {
    expect score(scenario, stress, rule) == score(scenario, unstressed, rule)
  }
}

// The example, with a start from well below its danger level to a little above it.
fn depleted_cod(seed: Int, start: Few) -> Scenario {
  source = cod_at(8 + 2 * start, danger: 15).set("opening_quota", 4000).text
  Scenario { ..parse(source), years: 12, trials: 6, seed }
}

type Deadline = Int where 1 <= it <= 12

test "scores match the model when a stock has time to rebuild" (
  seed: Int,
  start: Few,
  rebuild_years: Deadline,
  dials: Dials?,
) {
  var scenario = depleted_cod(seed, start)
  scenario.danger.rebuild_years = rebuild_years
  expect_match_with_model(scenario, dials.map(each => each.stress()) else unstressed)
}

test "another year to rebuild can only take collapses away" (seed: Int, start: Few, at: Few) {
  var scenario = depleted_cod(seed, start)
  rule = scenario.rules[at + 2]
  var last = score(scenario, unstressed, rule)
  for rebuild_years in 2..=12 {
    scenario.danger.rebuild_years = rebuild_years
    next = score(scenario, unstressed, rule)
    expect next.collapses <= last.collapses
    expect Score { ..next, collapses: last.collapses } == last
    last = next
  }
}

table Extreme   | text: Str {
  zero          | "0"
  negative_zero | "-0.0"
  smallest      | "5e-324"
  tiny          | "1e-200"
  one           | "1"
  vast          | "1e200"
  largest       | "1.7976931348623157e308"
}

// Returns the example with some of its settings replaced. Only settings that are floats are chosen.
fn extreme_cod(changes: [(u8, Extreme)]) -> Text {
  var parts = cod.text.split(':').map(part => "{part}")
  whole_numbers = [`"years"`, `"trials"`, `"seed"`, `"delay_years"`, `"average_of"`, `"limit"`]
  var floats = List<Int>()
  for at in 1..parts.size {
    if parts[at][1].is_digit() and not whole_numbers.any(name => parts[at - 1].ends_with(name)) {
      floats.push(at)
    }
  }

  for (choice, extreme) in changes {
    at = floats[Int(choice) % floats.size]
    rest = parts[at].trim_start()
    end = rest.find_in(ascii_set(", \n")) else panic("something follows each number")
    parts[at] = " {extreme.text}{rest[end..]}"
  }

  parts.join(":")
}

fn expect_sound_report_or_refusal(source: Str) {
  text = {
    scenario = Scenario { ..parse(source), years: 6, trials: 2 }
    report.comparison(scenario, compare(scenario))
  } catch e {
    if e is Invalid(mistake) { expect not mistake.path.is_empty() }
    return
  }

  expect not text.contains("NaN") and not text.contains("inf")
}

test "any one extreme setting gives a report or a refusal" {
  set_time_limit(120s)
  extreme = each(Extreme.all)
  for choice in 0..60 {
    expect_sound_report_or_refusal(extreme_cod([(u8(choice), extreme)]))
  }
}

test "several extreme settings at once give a report or a refusal" (changes: List<(u8, Extreme)>) {
  expect_sound_report_or_refusal(extreme_cod(changes))
}
