// When a stock counts as below the danger level, which allows a billionth for rounding.
import server/scenarios { CommandResult }
import ../main { with_tool }
import ../samples { Percent, calm, closed, cod_at, one_age, stock_with_a_gap }
import ./running { report_on, run_on, verdicts }

test "a stock that starts exactly at the danger level isn't said to be below it" with scenarios {
  with_tool(() => {
    report = report_on(calm.set("collapse.below.tonnes", 80))
    expect report.contains("ends below 80.0 t") and not report.contains("starts below")
  })
}

test "a stock whose start and danger level are the same share isn't said to be low" with scenarios {
  with_tool(() => {
    report = report_on(cod_at(start: 35, danger: 35), "--years 1 --trials 1")
    expect report.contains("59,338 t at the start") and report.contains("ends below 59,338 t")
    expect not report.contains("starts below")
  })
}

test "a closed fishery that starts at the danger level isn't collapsed by rounding" with scenarios {
  sample = cod_at(start: 17, danger: 17).with_quotas([0])
  with_tool(() => { expect verdicts(report_on(sample)) == ["1: 0 t, 2"] })
}

test "a small catch from a stock that starts at the danger level is a collapse" with scenarios {
  sample = cod_at(start: 17, danger: 17)
    .with_quotas([0, 100])
    .set("breeding.noise.cv", 0)
    .set("breeding.good_years.chance", 0)
  with_tool(() => {
    report = report_on(sample, "--years 5 --trials 1")
    expect verdicts(report) == ["1: 0 t, 0", "-: 100 t, 1"]
    expect not report.contains("starts below")
  })
}

test "a stock that starts within a billionth of the danger level doesn't start low" with scenarios {
  sample =
    stock_with_a_gap(adults: 100, rebuild_years: 4).set("collapse.below.tonnes", "100.00000001")
  expected = """
    1 trial of 6 years, seed 1
    Breeding stock: 100 t at the start, 200 t if unfished
    Collapse: any year that ends below 100 t
    Limit: at most 0 of 1 trial may collapse

    No rule stays within the collapse limit.

    Rank  Rule        Average catch (t)  Poor trial (t)  Swing  Quota caught  Collapses

    Excluded, for collapsing too often:
       -  Closed                      0               0   0.0%             -          1
       -  Fixed 60 t               60.0            60.0   0.0%        100.0%          1

    """
  with_tool(() => { expect run_on(sample) == CommandResult { stdout: expected } })
}

test "a stock that's short by more than a billionth starts low, and collapses" with scenarios {
  sample =
    one_age(closed, fish: 100, recruits: 50, quota: 0).set("collapse.below.tonnes", "100.000001")
  expected = """
    1 trial of 3 years, seed 1
    Breeding stock: 100 t at the start, 100 t if unfished
    Collapse: any year that ends below 100 t
    Limit: at most 0 of 1 trial may collapse
    The stock starts below that level, so it has only the first year to get above it.

    No rule stays within the collapse limit.

    Rank  Rule    Average catch (t)  Poor trial (t)  Swing  Quota caught  Collapses

    Excluded, for collapsing too often:
       -  Closed                  0               0   0.0%             -          1

    """
  with_tool(() => {
    expect run_on(sample, "--years 3") == CommandResult { stdout: expected }
  })
}

type PositivePercent = Percent where it >= 1

test "no stock that stays at its danger level is collapsed by rounding" (
  share: PositivePercent,
  extra_recruits: u32,
) with scenarios {
  // The first year's recruits don't breed yet, so the stock should end that year as it began.
  sample = cod_at(start: share, danger: share).with_quotas([0]).with_extra_recruits(extra_recruits)
  with_tool(() => {
    report = report_on(sample, "--years 1 --trials 1")
    expect verdicts(report) == ["1: 0 t, 0"] and not report.contains("starts below")
  })
}

// Parts of the danger level in 10^11, so that 100 is a billionth.
type Shortfall = Int where -300 <= it <= 300

test "every comparison with the danger level allows a billionth, and no more" (
  drawn: Shortfall,
  drawn_size: u16,
) with scenarios {
  size = each(Int(drawn_size), 3582)
  shortfall = each(drawn, 100, 101)
  level = (1 + size) * 100_000_000_000
  tonnes = level - (1 + size) * shortfall

  // Fish are weighed in kg, which can round a vast stock down from exactly a billionth short.
  weighs_less = F64(tonnes) * 1000.0 / 1000.0 < F64(tonnes)
  is_low = shortfall > 100 or (shortfall == 100 and weighs_less)

  // No fish outlives its year, so each year ends with just its recruits.
  sample = one_age(closed, fish: tonnes, recruits: level, quota: 0)
    .set("ages[0].survival", 0)
    .set("collapse.below.tonnes", level)
  ends_short = sample.set("start.fish", [level]).set("breeding.curve.max_recruits", tonnes)

  // A poor first year is excused only if the stock started low.
  poor_year = sample.with_stresses(`{ "name": "Poor", "to_year": 1, "recruits_times": 0.5 }`)
    .set("collapse.rebuild_years", 2)
  with_tool(() => {
    expect report_on(sample).contains("starts below") == is_low
    expect report_on(ends_short).contains("Excluded") == is_low
    expect report_on(poor_year, "--years 2").contains("Excluded") != is_low
  })
}
