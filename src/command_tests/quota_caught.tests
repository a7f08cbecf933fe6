// The report's "Quota caught", which is 100.0% only if every quota was landed in full.
import server/scenarios { CommandResult }
import ../main { with_tool }
import ../samples { calm, cod, one_age }
import ./running { report_on, run_on, traced_years, whole }

test "a fishery that never opens shows no share of its quota" with scenarios {
  with_tool(() => {
    report = report_on(calm.set("rules[1].method.tonnes", 0))
    expect report.lines()[7].words().list().join(" ") == "2 modest 0 0 0.0% - 0"
  })
}

test "a quota that's only just missed isn't shown as all caught" with scenarios {
  rules = `
    { "name": "Fixed 1,000 t", "method": { "type": "fixed", "tonnes": 1000 } },
    { "name": "A little over", "method": { "type": "fixed", "tonnes": 1000.25 } },
    { "name": "Fixed 1,500 t", "method": { "type": "fixed", "tonnes": 1500 } }
    `
  sample = one_age(rules, fish: 1000, recruits: 1000, quota: 0)
  expected = """
    1 trial of 4 years, seed 1
    Breeding stock: 1,000 t at the start, 2,000 t if unfished
    Collapse: any year that ends below 100 t
    Limit: at most 0 of 1 trial may collapse

    Rank  Rule           Average catch (t)  Poor trial (t)  Swing  Quota caught  Collapses
       1  Fixed 1,000 t              1,000           1,000   0.0%        100.0%          0
       2  A little over              1,000           1,000   0.0%         99.9%          0
       3  Fixed 1,500 t              1,000           1,000   0.0%         66.7%          0

    """
  with_tool(() => {
    expect run_on(sample, "--years 4") == CommandResult { stdout: expected }
  })
}

test "a quota that's missed in a few trials isn't shown as all caught" with scenarios {
  with_tool(() => {
    rows = traced_years(cod, "--trace 650").filter(row => row.rule == "Ramp to 15%, steadied")
    expect (whole(rows[29].catch_tonnes), whole(rows[29].quota_tonnes)) == ("16,133", "22,999")
    expect report_on(cod).ends_with(
      "Ramp to 15%, steadied             10,049           8,160  21.4%         99.9%         65\n"
    )
  })
}

type Halvings = Int where 0 <= it <= 53
type UpTo20Years = Int where 1 <= it <= 20

test "every table shows 100.0% exactly if its traces landed every quota" (
  halvings: Halvings,
  year: UpTo20Years,
  years_after: UpTo20Years,
  starts_short: Bool,
) with scenarios {
  // The stress takes anything from all of one year's 1,024 recruits to their last digit. The stock
  // may start short by as much, so that the unstressed table is tried too.
  kept = 1.0 - 0.5.powi(halvings)
  rules = `
    { "name": "All", "method": { "type": "fixed", "tonnes": 1024 } },
    { "name": "Half", "method": { "type": "fixed", "tonnes": 512 } }
    `
  sample = one_age(rules, fish: 1024, recruits: 1024, quota: 0)
    .set("start.fish", [if starts_short { 1024.0 * kept } else { 1024.0 }])
    .set("years", year + years_after)
    .with_stresses(`{ "name": "Dip" }`)
    .set("stresses[0].from_year", year)
    .set("stresses[0].to_year", year)
    .set("stresses[0].recruits_times", kept)
  with_tool(() => {
    lines = report_on(sample).lines().map(line => line.words().list())
    for name in ["All", "Half"] {
      shown = lines.filter(words => words.get(1) == name).map(words => words[5])
      for at, choice in ["", "--stress Dip"] {
        rows = traced_years(sample, "--trace 1 {choice}").filter(row => row.rule == name)
        share = rows.sum(row => row.catch_tonnes) / rows.sum(row => row.quota_tonnes)
        is_all_landed = rows.all(row => row.catch_tonnes == row.quota_tonnes)
        percent = if is_all_landed { 100.0 } else { min(share * 100.0, 99.9) }
        expect (shown[at] == "100.0%") == is_all_landed
        expect shown[at].trim_suffix("%").to_float() is some(figure)
          and figure.is_near(percent, 0.050_001)
      }
    }
  })
}
