const below_100 = Danger { level: 100.0, rebuild_years: 1 }

fn year_with(landed: Amount, breeding_at_end: Amount) -> Year {
  Year {
    breeding_at_start: 1.0,
    latest_survey: none,
    quota: 40.0,
    landed,
    recruits: 0.0,
    breeding_at_end,
  }
}

fn catching(catches: [F64]) -> Outcome {
  Outcome.of(catches.map(landed => year_with(landed, 500.0)), below_100)
}

fn ending_at(stocks: [F64]) -> Outcome {
  Outcome.of(stocks.map(tonnes => year_with(0.0, tonnes)), below_100)
}

test "a collapse is any year that ends below the danger level" {
  expect not ending_at([500.0, 100.0, 500.0]).has_collapsed
  expect ending_at([500.0, 99.0, 500.0]).has_collapsed
  expect ending_at([99.0, 500.0]).has_collapsed
  expect ending_at([500.0, 99.0]).has_collapsed
}

// `stocks` is the breeding stock at the start, and then at the end of each year.
fn collapses_by_year_3(stocks: [F64]) -> Bool {
  years = List.filled_by(stocks.size - 1, at => Year {
    ..year_with(0.0, stocks[at + 1]),
    breeding_at_start: stocks[at],
  })

  Outcome.of(years, Danger { ..below_100, rebuild_years: 3 }).has_collapsed
}

test "a depleted stock has until the deadline to get back to the danger level" {
  expect not collapses_by_year_3([50.0, 20.0, 99.0, 100.0, 100.0])
  expect not collapses_by_year_3([50.0, 100.0, 100.0, 100.0])
  expect collapses_by_year_3([50.0, 60.0, 70.0, 99.0, 500.0])
  expect collapses_by_year_3([50.0, 60.0, 70.0, 99.0])
  expect collapses_by_year_3([50.0, 60.0, 70.0, 500.0, 99.0, 500.0])
}

test "a stock that doesn't start low is judged from year 1" {
  expect collapses_by_year_3([100.0, 99.0, 500.0, 500.0])
  expect collapses_by_year_3([500.0, 500.0, 99.0, 500.0])
}

test "no year before the deadline counts against a stock that starts low" {
  expect not collapses_by_year_3([50.0, 100.0, 99.0, 500.0])
  expect not collapses_by_year_3([99.0, 500.0, 0.0, 100.0])
}

// A breeding stock in steps of 50 t, so that it's below, at or above the danger level.
type Step = Int where 1 <= it <= 3

test "a stock that ends every year at least as large collapses only if the smaller does" (
  start: Step,
  ends: [(Step, Step); 4],
) {
  fewer = [start] + ends.map(((one, other)) => min(one, other))
  more = [start] + ends.map(((one, other)) => max(one, other))
  if collapses_by_year_3(more.map(step => 50.0 * F64(step))) {
    expect collapses_by_year_3(fewer.map(step => 50.0 * F64(step)))
  }
}

test "a trial that falls again and again is one collapse" {
  score = Score.of("", [ending_at([9.0, 9.0, 500.0, 9.0]), ending_at([500.0; 4])])
  expect (score.collapses, score.trials) == (1, 2)
}

test "a score, worked out by hand" {
  expect Score.of("a", [catching([10.0, 30.0, 20.0]), catching([0.0, 0.0, 0.0])]) == Score {
    name: "a",
    average_catch: 10.0,
    poor_catch: 2.0,
    swing: 0.75,
    quota_caught: 0.25,
    fell_short: true,
    collapses: 0,
    trials: 2,
  }
}

test "steady catches have no swing, even if there's only one, or they're all nothing" {
  expect Score.of("", [catching([7.0, 7.0]), catching([9.0, 9.0])]).swing == 0.0
  expect Score.of("", [catching([7.0])]).swing == 0.0
  expect Score.of("", [catching([0.0, 0.0])]).swing == 0.0
}

test "a fishery that never opens has no share of quota caught" {
  closed = Outcome.of([Year { ..year_with(0.0, 500.0), quota: 0.0 }], below_100)
  expect Score.of("", [closed]).quota_caught is none
}
