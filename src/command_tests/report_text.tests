// What the report says, and that its figures follow from the trials.
import server/scenarios { CommandResult }
import ../main { with_tool }
import ../samples { calm, cod, one_age, risky_cod }
import ../scenario
import ./running { TracedYear, report_on, run_on, traced_years, verdicts, whole }

test "the calm scenario's whole report" with scenarios {
  expected = """
    4 trials of 3 years, seed 1
    Breeding stock: 80.0 t at the start, 80.0 t if unfished
    Collapse: any year that ends below 45.0 t
    Limit: at most 1 of 4 trials may collapse

    Rank  Rule    Average catch (t)  Poor trial (t)  Swing  Quota caught  Collapses
       1  half                 30.7            30.7  45.7%        100.0%          0
       2  modest               10.0            10.0   0.0%        100.0%          0

    Excluded, for collapsing too often:
       -  greedy               53.3            53.3  37.5%         53.3%          4

    """
  with_tool(() => { expect run_on(calm) == CommandResult { stdout: expected } })
}

test "the report says when no rule is safe, and when the stock starts too low" with scenarios {
  with_tool(() => {
    report = report_on(calm.set("collapse.below.tonnes", 90))
    expect report.contains("The stock starts below that level")
    expect report.contains("No rule stays within the collapse limit.")
    expect report.count("\n   -  ") == 3
  })
}

test "the report gives the stock at the start, and says if it dies out anyway" with scenarios {
  with_tool(() => {
    depleted = calm.set("start", `{ "fish": [3, 4] }`)
    expect report_on(depleted).lines()[1]
      == "Breeding stock: 4.00 t at the start, 80.0 t if unfished"

    dying = depleted.set("breeding.curve.bend_tonnes", 400)
    expect report_on(dying).lines()[1]
      == "Breeding stock: 4.00 t at the start, none in the end even if unfished"
  })
}

test "the whole report for a stock that dies out even without fishing" with scenarios {
  rules = `
    { "name": "Closed", "method": { "type": "fixed", "tonnes": 0 } },
    { "name": "Half", "method": { "type": "proportional", "rate": 0.5 } }
    `
  sample = one_age(rules, fish: 800, recruits: 100, quota: 0)
    .set("years", 3)
    .set("breeding.curve.bend_tonnes", 1600)
    .set("collapse.below.tonnes", 60)
  expected = """
    1 trial of 3 years, seed 1
    Breeding stock: 800 t at the start, none in the end even if unfished
    Collapse: any year that ends below 60.0 t
    Limit: at most 0 of 1 trial may collapse

    Rank  Rule    Average catch (t)  Poor trial (t)  Swing  Quota caught  Collapses
       1  Closed                  0               0   0.0%             -          0

    Excluded, for collapsing too often:
       -  Half                  188             188  96.0%        100.0%          1

    """
  with_tool(() => { expect run_on(sample) == CommandResult { stdout: expected } })
}

test "the whole report for a stock with a Ricker curve" with scenarios {
  ages = `
    [{ "survival": 0.5, "weight_kg": 0.5, "maturity": 0, "catchability": 0.1 },
     { "survival": 0.7, "weight_kg": 2, "maturity": 0.5, "catchability": 0.5 },
     { "survival": 0.6, "weight_kg": 4, "maturity": 1, "catchability": 0.8 }]
    `
  rules = `
    { "name": "Fifth", "method": { "type": "proportional", "rate": 0.2 } },
    { "name": "Keep 900", "method": { "type": "escapement", "rate": 0.5, "reserve": 900 } },
    { "name": "Fixed 700", "method": { "type": "fixed", "tonnes": 700 } }
    `
  sample = calm
    .set("ages", ages)
    .set("breeding.curve", `{ "shape": "ricker", "max_recruits": 600000, "bend_tonnes": 1500 }`)
    .set("start", `{ "share_of_unfished": 0.6 }`)
    .set("opening_quota", 50)
    .set("collapse", `{ "below": { "share_of_unfished": 0.3 }, "limit": 0 }`)
    .with_rules(rules)
  expected = """
    1 trial of 8 years, seed 1
    Breeding stock: 1,323 t at the start, 2,205 t if unfished
    Collapse: any year that ends below 662 t
    Limit: at most 0 of 1 trial may collapse

    Rank  Rule       Average catch (t)  Poor trial (t)  Swing  Quota caught  Collapses
       1  Keep 900                 271             271  23.1%        100.0%          0
       2  Fifth                    264             264  17.5%        100.0%          0

    Excluded, for collapsing too often:
       -  Fixed 700                553             553   8.9%         79.0%          1

    """
  with_tool(() => {
    expect run_on(sample, "--years 8 --trials 1") == CommandResult { stdout: expected }
  })
}

test "a tie in catch goes to the smaller swing, and then to the earlier rule" with scenarios {
  rules = `
    { "name": "Rising", "max_change": 0, "allow_rise_tonnes": 64,
      "method": { "type": "fixed", "tonnes": 1000 } },
    { "name": "Steady B", "method": { "type": "fixed", "tonnes": 384 } },
    { "name": "Light", "method": { "type": "fixed", "tonnes": 100 } },
    { "name": "Steady A", "method": { "type": "fixed", "tonnes": 384 } }
    `
  sample = one_age(rules, fish: 1024, recruits: 256, quota: 288)
    .set("collapse", `{ "below": { "tonnes": 257 }, "limit": 1 }`)
  expected = """
    3 trials of 2 years, seed 1
    Breeding stock: 1,024 t at the start, 512 t if unfished
    Collapse: any year that ends below 257 t
    Limit: at most 3 of 3 trials may collapse

    Rank  Rule      Average catch (t)  Poor trial (t)  Swing  Quota caught  Collapses
       1  Steady B                384             384   0.0%        100.0%          0
       2  Steady A                384             384   0.0%        100.0%          0
       3  Rising                  384             384  16.7%        100.0%          0
       4  Light                   100             100   0.0%        100.0%          0

    """
  with_tool(() => {
    expect run_on(sample, "--years 2 --trials 3") == CommandResult { stdout: expected }
  })
}

test "with no rule above the limit, there's no list of excluded ones" with scenarios {
  with_tool(() => {
    report = report_on(calm.set("collapse.limit", 1))
    expect report.contains("\n   1  greedy") and not report.contains("Excluded")
  })
}

test "a rule's name can't forge a line of the table" with scenarios {
  with_tool(() => {
    report = report_on(calm.set("rules[1].name", `"a\nb\r"`))
    expect report.contains("\n   2  a\u{FFFD}b\u{FFFD} ")
  })
}

// A rule's line of the report, without its rank.
data Line { average_catch: F64, collapses: Int, words: Text }

// Works out a rule's line from its rows in each of risky_cod's 11 trials of 12 years.
fn line_from(name: Str, traces: [List<TracedYear>]) -> Line {
  var averages = List<F64>(), change = 0.0, quota = 0.0, collapses = 0, most_caught = 1.0
  for all_rows in traces {
    rows = all_rows.filter(row => row.rule == name)
    catches = rows.map(row => row.catch_tonnes)
    quotas = rows.map(row => row.quota_tonnes)
    averages.push(catches.sum() / 12.0)
    for at in 1..12 { change += (catches[at] - catches[at - 1]).abs() / 11.0 }
    quota += quotas.sum() / 12.0
    if catches != quotas { most_caught = 0.999 }
    if rows.any(row => row.end_breeding_tonnes < 50_000.0) { collapses += 1 }
  }

  landed = averages.sum()
  poor = averages.sorted_by(average => average)[1]
  shares = [change / landed, min(landed / quota, most_caught)].map(
    share => "{(share * 100.0).to_fixed(1)}%"
  )
  Line {
    average_catch: landed / 11.0,
    collapses,
    words: "{name} {whole(landed / 11.0)} {whole(poor)} {shares.join(" ")} {collapses}",
  }
}

test "the whole table can be worked out from the traces of its trials" with scenarios {
  seed = each(1, 2, -3)
  with_tool(() => {
    sample = risky_cod()
    traces = List.filled_by(11, at => traced_years(sample, "--seed {seed} --trace {at + 1}"))
    lines = scenario.parse(sample.text).rules.map(rule => line_from(rule.name, traces))
    safe = lines.filter(line => line.collapses <= 5).sorted_by(line => -line.average_catch)
    expect 1 < safe.size < lines.size and safe.any(line => line.collapses > 0)

    var expected = List<Text>()
    for at, line in safe { expected.push("{at + 1} {line.words}") }
    expected.extend(["", "Excluded, for collapsing too often:"])
    for line in lines {
      if line.collapses > 5 { expected.push("- {line.words}") }
    }

    printed = report_on(sample, "--seed {seed}")
    expect printed.lines()[6..].map(line => line.words().list().join(" ")) == expected
  })
}

// README.md warns of this.
test "fish breed before they're caught, so landing every salmon looks safe" with scenarios {
  ages = `
    [{ "survival": 0.3, "weight_kg": 0.1, "maturity": 0, "catchability": 0 },
     { "survival": 0, "weight_kg": 2, "maturity": 1, "catchability": 1 }]
    `
  sample = cod.with_quotas([0, 1_000_000]).set("ages", ages).set("breeding.curve.bend_tonnes", 2000)
  with_tool(() => {
    expect verdicts(report_on(sample)) == ["1: 1000000 t, 2", "2: 0 t, 2"]
  })
}
