// A stock that starts below the danger level, and the time that rebuild_years gives it.
import server/scenarios { CommandResult }
import ../main { with_tool }
import ../samples { Sample, closed, cod, fixed_rule, one_age, stock_with_a_gap }
import ./running { report_on, run_on, traced_lines, traced_years, verdicts }

const light = `{ "name": "Light", "method": { "type": "fixed", "tonnes": 8 } }`
const medium = `{ "name": "Medium", "method": { "type": "fixed", "tonnes": 20 } }`
const heavy = `{ "name": "Heavy", "method": { "type": "fixed", "tonnes": 32 } }`

// Five years of a stock that's 128 t if unfished. Left alone from 16 t, it ends them at 72, 100,
// 114, 121 and 124.5 t, and its danger level is 100 t.
fn rebuilding_stock(rules: Str, rebuild_years: Str, fish: Int = 16) -> Sample {
  one_age(rules, fish: fish, recruits: 64, quota: 0)
    .set("years", 5)
    .set("collapse.rebuild_years", rebuild_years)
}

test "rebuild_years is a whole number from 1 to the last year that's run" with scenarios {
  (rebuild_years, options, reason) = each(
    ("0", "", "must be 1 or more"),
    ("-1", "", "must be 1 or more"),
    ("2.5", "", "must be a whole number"),
    ("6", "", "can't be after the last year, which is 5"),
    ("9223372036854775807", "", "can't be after the last year, which is 5"),
    ("4", "--years 3", "can't be after the last year, which is 3"),
  )
  sample = rebuilding_stock(closed, rebuild_years, fish: each(16, 128))
  refusal = CommandResult { exit_code: 1, stderr: "quota: collapse.rebuild_years: {reason}\n" }
  with_tool(() => {
    expect run_on(sample, options) == refusal
    expect run_on(sample, "{options} --trace 1") == refusal
  })
}

test "rebuild_years changes no trace" with scenarios {
  sample = rebuilding_stock(closed, each("1", "3", "4"))
  with_tool(() => {
    expect traced_lines(sample, "--years 4 --trace 1") == [
      "Closed,1,16,1,16,0,0,64,72",
      "Closed,2,72,2,72,0,0,64,100",
      "Closed,3,100,3,100,0,0,64,114",
      "Closed,4,114,4,114,0,0,64,121",
    ]
  })
}

test "by default, a depleted stock has only the first year" with scenarios {
  spelled_out = rebuilding_stock("{closed}, {light}", "1")
  sample = each(spelled_out.without("collapse.rebuild_years"), spelled_out)
  expected = """
    1 trial of 5 years, seed 1
    Breeding stock: 16.0 t at the start, 128 t if unfished
    Collapse: any year that ends below 100 t
    Limit: at most 0 of 1 trial may collapse
    The stock starts below that level, so it has only the first year to get above it.

    No rule stays within the collapse limit.

    Rank  Rule    Average catch (t)  Poor trial (t)  Swing  Quota caught  Collapses

    Excluded, for collapsing too often:
       -  Closed                  0               0   0.0%             -          1
       -  Light                8.00            8.00   0.0%        100.0%          1

    """
  with_tool(() => { expect run_on(sample) == CommandResult { stdout: expected } })
}

test "a stock that's exactly at the danger level by the deadline has rebuilt" with scenarios {
  sample = rebuilding_stock("{closed}, {light}, {medium}, {heavy}", "2")
  expected = """
    1 trial of 5 years, seed 1
    Breeding stock: 16.0 t at the start, 128 t if unfished
    Collapse: any year that ends below 100 t
    Limit: at most 0 of 1 trial may collapse
    The stock starts below that level, so it has only the first 2 years to get above it.

    Rank  Rule    Average catch (t)  Poor trial (t)  Swing  Quota caught  Collapses
       1  Closed                  0               0   0.0%             -          0

    Excluded, for collapsing too often:
       -  Light                8.00            8.00   0.0%        100.0%          1
       -  Medium               19.2            19.2   5.2%         96.0%          1
       -  Heavy                28.8            28.8  13.9%         90.0%          1

    """
  with_tool(() => { expect run_on(sample) == CommandResult { stdout: expected } })
}

test "the deadline may be the last year, counting --years" with scenarios {
  sample = rebuilding_stock("{closed}, {light}, {medium}, {heavy}", "5").set("years", 3)
  expected = """
    1 trial of 5 years, seed 1
    Breeding stock: 16.0 t at the start, 128 t if unfished
    Collapse: any year that ends below 100 t
    Limit: at most 0 of 1 trial may collapse
    The stock starts below that level, so it has only the first 5 years to get above it.

    Rank  Rule    Average catch (t)  Poor trial (t)  Swing  Quota caught  Collapses
       1  Medium               19.2            19.2   5.2%         96.0%          0
       2  Light                8.00            8.00   0.0%        100.0%          0
       3  Closed                  0               0   0.0%             -          0

    Excluded, for collapsing too often:
       -  Heavy                28.8            28.8  13.9%         90.0%          1

    """
  with_tool(() => {
    expect run_on(sample, "--years 5") == CommandResult { stdout: expected }
  })
}

test "a depleted stock may reach the danger level and slip back before its deadline"
    with scenarios {
  expected = """
    1 trial of 6 years, seed 1
    Breeding stock: 90.0 t at the start, 200 t if unfished
    Collapse: any year that ends below 100 t
    Limit: at most 0 of 1 trial may collapse
    The stock starts below that level, so it has only the first 4 years to get above it.

    Rank  Rule        Average catch (t)  Poor trial (t)  Swing  Quota caught  Collapses
       1  Fixed 60 t               60.0            60.0   0.0%        100.0%          0
       2  Closed                      0               0   0.0%             -          0

    """
  with_tool(() => {
    expect run_on(stock_with_a_gap(adults: 90, rebuild_years: 4))
      == CommandResult { stdout: expected }
  })
}

test "a depleted stock that has slipped back at its deadline has collapsed" with scenarios {
  expected = """
    1 trial of 6 years, seed 1
    Breeding stock: 90.0 t at the start, 200 t if unfished
    Collapse: any year that ends below 100 t
    Limit: at most 0 of 1 trial may collapse
    The stock starts below that level, so it has only the first 2 years to get above it.

    No rule stays within the collapse limit.

    Rank  Rule        Average catch (t)  Poor trial (t)  Swing  Quota caught  Collapses

    Excluded, for collapsing too often:
       -  Closed                      0               0   0.0%             -          1
       -  Fixed 60 t               60.0            60.0   0.0%        100.0%          1

    """
  with_tool(() => {
    expect run_on(stock_with_a_gap(adults: 90, rebuild_years: 2))
      == CommandResult { stdout: expected }
  })
}

test "a stock that doesn't start low isn't said to be rebuilding" with scenarios {
  sample = rebuilding_stock("{light}, {fixed_rule("Heavy", 40)}", "2", fish: 128)
  expected = """
    1 trial of 5 years, seed 1
    Breeding stock: 128 t at the start, 128 t if unfished
    Collapse: any year that ends below 100 t
    Limit: at most 0 of 1 trial may collapse

    Rank  Rule   Average catch (t)  Poor trial (t)  Swing  Quota caught  Collapses
       1  Light               8.00            8.00   0.0%        100.0%          0

    Excluded, for collapsing too often:
       -  Heavy               40.0            40.0   0.0%        100.0%          1

    """
  with_tool(() => { expect run_on(sample) == CommandResult { stdout: expected } })
}

test "closing the fishery on an ageing stock is as safe as fishing it" with scenarios {
  sample = cod.with_quotas([0, 2000])
    .set("collapse.rebuild_years", 12)
    .set("start", `{ "fish": [100000, 100000, 100000, 100000, 3400000, 500000, 300000] }`)
  with_tool(() => {
    expect verdicts(report_on(sample)) == ["1: 2000 t, 0", "2: 0 t, 0"]
  })
}

test "the same deadline applies under each stress" with scenarios {
  stresses = `
    { "name": "Slow start", "recruits_times": 0.75, "to_year": 2 },
    { "name": "Late die-off", "survival_times": 0.25, "from_year": 4, "to_year": 4, "limit": 1 }
    `
  sample = rebuilding_stock("{closed}, {light}, {medium}", "3").with_stresses(stresses)
  expected = """
    1 trial of 5 years, seed 1
    Breeding stock: 16.0 t at the start, 128 t if unfished
    Collapse: any year that ends below 100 t
    Limit: at most 0 of 1 trial may collapse
    The stock starts below that level, so it has only the first 3 years to get above it.

    Rank  Rule    Average catch (t)  Poor trial (t)  Swing  Quota caught  Collapses
       1  Closed                  0               0   0.0%             -          0

    Excluded, for collapsing too often:
       -  Medium               19.2            19.2   5.2%         96.0%          1

    Excluded, for collapsing too often under a stress:
       -  Light                8.00            8.00   0.0%        100.0%          0

    Stress: Slow start
    Limit: at most 0 of 1 trial may collapse
    Safe  Rule    Average catch (t)  Poor trial (t)  Swing  Quota caught  Collapses
     yes  Closed                  0               0   0.0%             -          0
      no  Medium               19.2            19.2   5.2%         96.0%          1
      no  Light                8.00            8.00   0.0%        100.0%          1

    Stress: Late die-off
    Limit: at most 1 of 1 trial may collapse
    Safe  Rule    Average catch (t)  Poor trial (t)  Swing  Quota caught  Collapses
     yes  Closed                  0               0   0.0%             -          1
     yes  Medium               19.2            19.2   5.2%         96.0%          1
     yes  Light                8.00            8.00   0.0%        100.0%          1

    """
  with_tool(() => { expect run_on(sample) == CommandResult { stdout: expected } })
}

test "under a stress too, an early fall is excused only if the stock started low" with scenarios {
  (fish, verdict) = each(
    (16, " yes  Closed                  0               0   0.0%             -          0\n"),
    (128, "  no  Closed                  0               0   0.0%             -          1\n"),
  )

  // Either stock is above the level after year 3, and below it after year 4 alone.
  stress = `{ "name": "Die-off", "survival_times": 0.5, "from_year": 4, "to_year": 4 }`
  sample = rebuilding_stock(closed, "5", fish: fish).with_stresses(stress)
  with_tool(() => {
    ends = traced_years(sample, "--trace 1 --stress Die-off").map(row => row.end_breeding_tonnes)
    expect ends[2..].map(tonnes => tonnes < 100.0) == [false, true, false]
    expect report_on(sample).ends_with(verdict)
  })
}
