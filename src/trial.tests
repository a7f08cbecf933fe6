import ./quota_rules { Fixed, Proportional }
import ./stock { Age }
import ./stresses { unstressed }
import ./surveys { Delay }

// Every fish weighs a tonne, and only the older age breeds or can be caught.
fn small_fishery(delay_years: Delay) -> Fishery {
  ages = [
    Age { survival: 0.5, weight_kg: 1000.0, maturity: 0.0, catchability: 0.0 },
    Age { survival: 0.5, weight_kg: 1000.0, maturity: 1.0, catchability: 1.0 },
  ]
  Fishery {
    start: Stock.new(copy ages[..], [80.0, 80.0]),
    curve: Curve { shape: :hockey_stick, max_recruits: 80.0, bend_tonnes: 40.0 },
    programme: Programme { delay_years, every_years: 1, bias: 1.0 },
    opening_quota: 16.0,
  }
}

const half = Rule { name: "half", method: :proportional(Proportional { rate: 0.5 }) }
const average_year = YearLuck { breeding: 1.0, survey: 1.0 }

test "three years, worked out by hand" {
  luck = [YearLuck { breeding: 2.0, survey: 1.5 }, average_year, average_year]
  years = run(small_fishery(1), unstressed, half, luck)

  // The first survey overestimates, which sets the second quota. The first year's good breeding
  // reaches the breeding stock at the end of the second.
  expect years.map(year => year.latest_survey)
    == [none, Survey { year: 1, tonnes: 120.0 }, Survey { year: 2, tonnes: 72.0 }]
  expect years.map(year => year.quota) == [16.0, 60.0, 36.0]
  expect years.map(year => year.landed) == [16.0, 60.0, 36.0]
  expect years.map(year => year.recruits) == [160.0, 80.0, 80.0]
  expect years.map(year => year.breeding_at_start) == [80.0, 72.0, 86.0]
  expect years.map(year => year.breeding_at_end.round_to(9)) == [72.0, 86.0, 65.0]
}

test "a greedy quota lands only the fish that are there" {
  greedy = Rule { name: "greedy", method: :fixed(Fixed { tonnes: 500.0 }) }
  years = run(small_fishery(1), unstressed, greedy, [average_year; 2])
  expect years.map(year => year.landed) == [80.0, 40.0]
}

test "the true stock can't sway a quota until a survey of it is published" {
  delay = each(0..5)
  usual = small_fishery(delay)
  depleted = Fishery { ..usual, start: Stock.new(usual.start.ages, [3.0, 3.0]) }
  quotas = run(usual, unstressed, half, [average_year; 6]).map(year => year.quota)
  depleted_quotas = run(depleted, unstressed, half, [average_year; 6]).map(year => year.quota)
  expect quotas[..delay] == depleted_quotas[..delay]
  expect quotas[delay] != depleted_quotas[delay]
}

test "a survey's error first reaches the quota when that survey is published" {
  delay = each(0..4)
  wrong_at = each(0..3)
  var luck = [average_year; 8]
  quotas = run(small_fishery(delay), unstressed, half, luck).map(year => year.quota)
  luck[wrong_at].survey = 3.0
  misled_quotas = run(small_fishery(delay), unstressed, half, luck).map(year => year.quota)
  expect quotas[..wrong_at + delay] == misled_quotas[..wrong_at + delay]
  expect misled_quotas[wrong_at + delay] == 3.0 * quotas[wrong_at + delay]
}

test "a stress changes the recruits and the survival of its own years alone" {
  closed = Rule { name: "closed", method: :fixed(Fixed { tonnes: 0.0 }) }
  stress = Stress {
    name: "Odd",
    from_year: 2,
    to_year: 3,
    recruits_times: 2.0,
    survival_times: 0.5,
  }

  years = run(small_fishery(1), stress, closed, [average_year; 4])
  expect years.map(year => year.recruits) == [80.0, 160.0, 160.0, 80.0]
  expect years.map(year => year.breeding_at_end) == [80.0, 40.0, 50.0, 105.0]
}
