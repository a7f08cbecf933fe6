// These tests run the real main on a simulated machine.
import csv
import server/scenarios { CommandResult, run_command, start_command }
import ./command_tests/running { report_on, whole }
import ./samples { cod, risky_cod }

const calm: Str = samples.calm.text

fn calm_with(before: Str, after: Str) -> Text {
  require calm.contains(before)

  calm.replace(before, after)
}

fn with_stresses(source: Str, entries: Str) -> Text {
  source.replace(`"rules":`, `"stresses": [` + entries + `], "rules":`)
}

pub fn with_tool(scene: fn()) {
  scenarios.run(main, autostart: false, files: [("calm.json", calm)], scene)
}

test "the report is the same from a file as from standard input" with scenarios {
  with_tool(() => {
    expect run_command("calm.json") == CommandResult { stdout: report_on(samples.calm) }
  })
}

test "options replace the scenario's years, trials and seed" with scenarios {
  with_tool(() => {
    report = run_command("calm.json --years 1 --trials 9 --seed -7").stdout
    expect report.starts_with("9 trials of 1 year, seed -7\n")
    expect report.ends_with(
      "greedy               80.0            80.0   0.0%         80.0%          9\n"
    )
  })
}

test "a study that excludes every rule has still succeeded" with scenarios {
  with_tool(() => {
    expect run_command("-", input: calm_with(`"tonnes": 45`, `"tonnes": 90`)).exit_code == 0
  })
}

test "a stock that starts exactly at the danger level isn't said to be below it" with scenarios {
  with_tool(() => {
    report = run_command("-", input: calm_with(`"tonnes": 45`, `"tonnes": 80`)).stdout
    expect report.contains("ends below 80.0 t") and not report.contains("starts below")
  })
}

test "nor is one whose start and danger level are the same share" with scenarios {
  with_tool(() => {
    source = cod.text
      .replace(`"share_of_unfished": 0.5`, `"share_of_unfished": 0.35`)
      .replace(`"share_of_unfished": 0.15`, `"share_of_unfished": 0.35`)
    report = run_command("- --years 1 --trials 1", input: source).stdout
    expect report.contains("59,338 t at the start") and report.contains("ends below 59,338 t")
    expect not report.contains("starts below")
  })
}

test "a fishery that never opens shows no share of its quota" with scenarios {
  with_tool(() => {
    report = run_command("-", input: calm_with(`"tonnes": 10 `, `"tonnes": 0 `)).stdout
    expect report.lines()[7].words().list().join(" ") == "2 modest 0 0 0.0% - 0"
  })
}

fn traced_rows(arguments: Str, source: Str) -> List<List<Text>> {
  copy csv.rows(run_command(arguments, input: source).stdout, ',')[1..]
}

// A stock of one age with no luck in it. Each fish weighs a tonne, and the surveys aren't late.
fn one_age(rules: Str, fish: Int, recruits: Int, quota: Int) -> Text {
  `
    {
      "years": 1,
      "trials": 1,
      "ages": [{ "survival": 0.5, "weight_kg": 1000, "maturity": 1, "catchability": 1 }],
      "breeding": {
        "curve": { "shape": "hockey_stick", "max_recruits": RECRUITS, "bend_tonnes": 1 },
        "noise": { "cv": 0 }
      },
      "start": { "fish": [FISH] },
      "survey": { "noise": { "cv": 0 }, "delay_years": 0 },
      "opening_quota": QUOTA,
      "collapse": { "below": { "tonnes": 100 }, "limit": 0 },
      "rules": [RULES]
    }
    `
    .replace("RECRUITS", "{recruits}")
    .replace("FISH", "{fish}")
    .replace("QUOTA", "{quota}")
    .replace("RULES", rules)
}

fn column(rows: [List<Text>], at: Int) -> List<F64> {
  rows.map(row => row[at].to_float() else panic("this column has numbers"))
}

test "a seed gives the same report from the scenario as from --seed" with scenarios {
  with_tool(() => {
    printed = report_on(risky_cod().set("seed", 8))
    expect printed.starts_with("11 trials of 12 years, seed 8\n")
    expect report_on(risky_cod(), "--seed 8") == printed
  })
}

test "a mistake in the scenario exits with 1" with scenarios {
  with_tool(() => {
    expect run_command("-", input: calm_with(`"limit": 0.25`, `"limit": 25`))
      == CommandResult { exit_code: 1, stderr: "quota: collapse.limit: must be from 0 to 1\n" }
    expect run_command("-", input: "\{\n  \"years\": 3,,\n}") == CommandResult {
      exit_code: 1,
      stderr: "quota: must be JSON, but has a syntax error at line 2, column 14\n",
    }

    overflowing = calm_with(`"tonnes": 100`, `"tonnes": 1e308`)
    expect run_command("-", input: overflowing) == CommandResult {
      exit_code: 1,
      stderr: "quota: the scenario's numbers grow too large to calculate with\n",
    }
  })
}

test "a rate, a cv or a bias that's typed as a percentage is refused" with scenarios {
  with_tool(() => {
    expect run_command("-", input: calm_with(`"rate": 0.5`, `"rate": 12`)) == CommandResult {
      exit_code: 1,
      stderr: "quota: rules[2].method.rate: can't be more than 2. Write 12% as 0.12\n",
    }

    expect run_command("-", input: calm_with(`"cv": 0`, `"cv": 40`)) == CommandResult {
      exit_code: 1,
      stderr: "quota: breeding.noise.cv: can't be more than 3. Write 40% as 0.4\n",
    }

    biased = calm_with(`"delay_years": 1`, `"delay_years": 1, "bias": 110`)
    expect run_command("-", input: biased) == CommandResult {
      exit_code: 1,
      stderr: "quota: survey.bias: can't be more than 10. Write 110% as 1.1\n",
    }
  })
}

test "a missing file or a wrong option exits with 2" with scenarios {
  with_tool(() => {
    expect run_command("x")
      == CommandResult { exit_code: 2, stderr: "quota: \"x\": no such file or folder\n" }
    expect run_command("calm.json --trials 0").exit_code == 2
    expect run_command("").exit_code == 2
  })
}

test "more years or trials than any list could hold are refused" with scenarios {
  with_tool(() => {
    for name in ["years", "trials"] {
      refusal = run_command("calm.json --{name} 92337203685477580")
      expect refusal.exit_code == 2 and refusal.stderr.contains("can't be more than")
    }

    expect run_command("-", input: calm_with(`"years": 3`, `"years": 92337203685477580`))
      == CommandResult { exit_code: 1, stderr: "quota: years: can't be more than 1,000,000\n" }
  })
}

test "a reader that goes away ends the tool with 141" with scenarios {
  with_tool(() => {
    process = start_command("calm.json")
    process.close_output()
    expect process.wait_for_exit(1m) == 141
  })
}

const closed = `{ "name": "Closed", "method": { "type": "fixed", "tonnes": 0 } }`

// Five years of a stock that's 128 t if unfished. Left alone from 16 t, it ends them at 72, 100,
// 114, 121 and 124.5 t, and its danger level is 100 t.
fn rebuilding_stock(rules: Str, rebuild_years: Str, fish: Int = 16) -> Text {
  one_age(rules, fish: fish, recruits: 64, quota: 0)
    .replace(`"years": 1`, `"years": 5`)
    .replace(`"limit": 0`, `"limit": 0, "rebuild_years": ` + rebuild_years)
}

test "rebuild_years is a whole number from 1 to the last year that's run" with scenarios {
  (rebuild_years, options, reason) = each(
    ("0", "", "must be 1 or more"),
    ("-1", "", "must be 1 or more"),
    ("2.5", "", "must be a whole number"),
    ("6", "", "can't be after the last year, which is 5"),
    ("9223372036854775807", "", "can't be after the last year, which is 5"),
    ("4", "--years 3", "can't be after the last year, which is 3"),
  )
  source = rebuilding_stock(closed, rebuild_years, fish: each(16, 128))
  refusal = CommandResult { exit_code: 1, stderr: "quota: collapse.rebuild_years: {reason}\n" }
  with_tool(() => {
    expect run_command("- {options}", input: source) == refusal
    expect run_command("- {options} --trace 1", input: source) == refusal
  })
}

test "rebuild_years changes no trace" with scenarios {
  source = rebuilding_stock(closed, each("1", "3", "4"))
  with_tool(() => {
    expect traced_rows("- --years 4 --trace 1", source).map(row => row.join(",")) == [
      "Closed,1,16,1,16,0,0,64,72",
      "Closed,2,72,2,72,0,0,64,100",
      "Closed,3,100,3,100,0,0,64,114",
      "Closed,4,114,4,114,0,0,64,121",
    ]
  })
}

const light = `{ "name": "Light", "method": { "type": "fixed", "tonnes": 8 } }`
const medium = `{ "name": "Medium", "method": { "type": "fixed", "tonnes": 20 } }`
const heavy = `{ "name": "Heavy", "method": { "type": "fixed", "tonnes": 32 } }`

test "by default, a depleted stock has only the first year" with scenarios {
  source = rebuilding_stock("{closed}, {light}", "1")
    .replace(`, "rebuild_years": 1`, each("", `, "rebuild_years": 1`))
  expected = """
    1 trial of 5 years, seed 1
    Breeding stock: 16.0 t at the start, 128 t if unfished
    Collapse: any year that ends below 100 t
    Limit: at most 0 of 1 trial may collapse
    The stock starts below that level, so it has only the first year to get above it.

    No rule stays within the collapse limit.

    Rank  Rule    Average catch (t)  Poor trial (t)  Swing  Quota caught  Collapses

    Excluded, for collapsing too often:
       -  Closed                  0               0   0.0%             -          1
       -  Light                8.00            8.00   0.0%        100.0%          1

    """
  with_tool(() => {
    expect run_command("-", input: source) == CommandResult { stdout: expected }
  })
}

test "a stock that's exactly at the danger level by the deadline has rebuilt" with scenarios {
  source = rebuilding_stock("{closed}, {light}, {medium}, {heavy}", "2")
  expected = """
    1 trial of 5 years, seed 1
    Breeding stock: 16.0 t at the start, 128 t if unfished
    Collapse: any year that ends below 100 t
    Limit: at most 0 of 1 trial may collapse
    The stock starts below that level, so it has only the first 2 years to get above it.

    Rank  Rule    Average catch (t)  Poor trial (t)  Swing  Quota caught  Collapses
       1  Closed                  0               0   0.0%             -          0

    Excluded, for collapsing too often:
       -  Light                8.00            8.00   0.0%        100.0%          1
       -  Medium               19.2            19.2   5.2%         96.0%          1
       -  Heavy                28.8            28.8  13.9%         90.0%          1

    """
  with_tool(() => {
    expect run_command("-", input: source) == CommandResult { stdout: expected }
  })
}

test "the same deadline applies under each stress" with scenarios {
  stresses = `
    { "name": "Slow start", "recruits_times": 0.75, "to_year": 2 },
    { "name": "Late die-off", "survival_times": 0.25, "from_year": 4, "to_year": 4, "limit": 1 }
    `
  source = with_stresses(rebuilding_stock("{closed}, {light}, {medium}", "3"), stresses)
  expected = """
    1 trial of 5 years, seed 1
    Breeding stock: 16.0 t at the start, 128 t if unfished
    Collapse: any year that ends below 100 t
    Limit: at most 0 of 1 trial may collapse
    The stock starts below that level, so it has only the first 3 years to get above it.

    Rank  Rule    Average catch (t)  Poor trial (t)  Swing  Quota caught  Collapses
       1  Closed                  0               0   0.0%             -          0

    Excluded, for collapsing too often:
       -  Medium               19.2            19.2   5.2%         96.0%          1

    Excluded, for collapsing too often under a stress:
       -  Light                8.00            8.00   0.0%        100.0%          0

    Stress: Slow start
    Limit: at most 0 of 1 trial may collapse
    Safe  Rule    Average catch (t)  Poor trial (t)  Swing  Quota caught  Collapses
     yes  Closed                  0               0   0.0%             -          0
      no  Medium               19.2            19.2   5.2%         96.0%          1
      no  Light                8.00            8.00   0.0%        100.0%          1

    Stress: Late die-off
    Limit: at most 1 of 1 trial may collapse
    Safe  Rule    Average catch (t)  Poor trial (t)  Swing  Quota caught  Collapses
     yes  Closed                  0               0   0.0%             -          1
     yes  Medium               19.2            19.2   5.2%         96.0%          1
     yes  Light                8.00            8.00   0.0%        100.0%          1

    """
  with_tool(() => {
    expect run_command("-", input: source) == CommandResult { stdout: expected }
  })
}

test "the deadline may be the last year, counting --years" with scenarios {
  source = rebuilding_stock("{closed}, {light}, {medium}, {heavy}", "5")
    .replace(`"years": 5`, `"years": 3`)
  expected = """
    1 trial of 5 years, seed 1
    Breeding stock: 16.0 t at the start, 128 t if unfished
    Collapse: any year that ends below 100 t
    Limit: at most 0 of 1 trial may collapse
    The stock starts below that level, so it has only the first 5 years to get above it.

    Rank  Rule    Average catch (t)  Poor trial (t)  Swing  Quota caught  Collapses
       1  Medium               19.2            19.2   5.2%         96.0%          0
       2  Light                8.00            8.00   0.0%        100.0%          0
       3  Closed                  0               0   0.0%             -          0

    Excluded, for collapsing too often:
       -  Heavy                28.8            28.8  13.9%         90.0%          1

    """
  with_tool(() => {
    expect run_command("- --years 5", input: source) == CommandResult { stdout: expected }
  })
}

test "a stock that doesn't start low isn't said to be rebuilding" with scenarios {
  source = rebuilding_stock("{light}, {heavy.replace("32", "40")}", "2", fish: 128)
  expected = """
    1 trial of 5 years, seed 1
    Breeding stock: 128 t at the start, 128 t if unfished
    Collapse: any year that ends below 100 t
    Limit: at most 0 of 1 trial may collapse

    Rank  Rule   Average catch (t)  Poor trial (t)  Swing  Quota caught  Collapses
       1  Light               8.00            8.00   0.0%        100.0%          0

    Excluded, for collapsing too often:
       -  Heavy               40.0            40.0   0.0%        100.0%          1

    """
  with_tool(() => {
    expect run_command("-", input: source) == CommandResult { stdout: expected }
  })
}

test "under a stress too, an early fall is excused only if the stock started low" with scenarios {
  (fish, verdict) = each(
    (16, " yes  Closed                  0               0   0.0%             -          0\n"),
    (128, "  no  Closed                  0               0   0.0%             -          1\n"),
  )

  // Either stock is above the level after year 3, and below it after year 4 alone.
  stress = `{ "name": "Die-off", "survival_times": 0.5, "from_year": 4, "to_year": 4 }`
  source = with_stresses(rebuilding_stock(closed, "5", fish: fish), stress)
  with_tool(() => {
    ends = column(traced_rows("- --trace 1 --stress Die-off", source), 8)
    expect ends[2..].map(tonnes => tonnes < 100.0) == [false, true, false]
    expect run_command("-", input: source).stdout.ends_with(verdict)
  })
}

// The first example, with fixed quotas in place of its rules. Each is named for its tonnes.
fn cod_with_quotas(quotas: [Int]) -> Text {
  rules = quotas.map(tonnes => {
    `{ "name": "TONNES t", "method": { "type": "fixed", "tonnes": TONNES } }`.replace(
      "TONNES",
      "{tonnes}",
    )
  })

  cod.text.cut_text(`"rules"`).0 + "\"rules\": [{rules.join(", ")}] }"
}

// Returns the rank, the name and the collapses of each rule in a report on `cod_with_quotas`.
fn verdicts(report: Str) -> List<Text> {
  rows = report.lines().map(line => line.words().list()).filter(words => words.get(2) == "t")
  rows.map(words => "{words[0]}: {words[1]} t, {words[words.size - 1]}")
}

test "closing the fishery on an ageing stock is as safe as fishing it" with scenarios {
  source = cod_with_quotas([0, 2000])
    .replace(`"limit": 0.05`, `"limit": 0.05, "rebuild_years": 12`)
    .replace(
      `"share_of_unfished": 0.5`,
      `"fish": [100000, 100000, 100000, 100000, 3400000, 500000, 300000]`,
    )
  with_tool(() => {
    expect verdicts(run_command("-", input: source).stdout) == ["1: 2000 t, 0", "2: 0 t, 0"]
  })
}

// Six years of a stock that starts with `adults` t, and whose danger level is 100 t. Left alone
// from 90 t, it ends the first four years at 125, 62.5, 131.25 and 165.625 t.
fn stock_with_a_gap(adults: Int, rebuild_years: Int) -> Text {
  `
    {
      "years": 6,
      "trials": 1,
      "ages": [
        { "survival": 0.5, "weight_kg": 1000, "maturity": 0, "catchability": 1 },
        { "survival": 0.5, "weight_kg": 1000, "maturity": 0, "catchability": 1 },
        { "survival": 0.5, "weight_kg": 1000, "maturity": 1, "catchability": 1 }
      ],
      "breeding": {
        "curve": { "shape": "hockey_stick", "max_recruits": 400, "bend_tonnes": 1 },
        "noise": { "cv": 0 }
      },
      "start": { "fish": [0, 160, ADULTS] },
      "survey": { "noise": { "cv": 0 }, "delay_years": 0 },
      "opening_quota": 0,
      "collapse": { "below": { "tonnes": 100 }, "limit": 0, "rebuild_years": DEADLINE },
      "rules": [
        { "name": "Closed", "method": { "type": "fixed", "tonnes": 0 } },
        { "name": "Fixed 60 t", "method": { "type": "fixed", "tonnes": 60 } }
      ]
    }
    `
    .replace("ADULTS", "{adults}")
    .replace("DEADLINE", "{rebuild_years}")
}

test "a depleted stock may reach the danger level and slip back before its deadline"
    with scenarios {
  expected = """
    1 trial of 6 years, seed 1
    Breeding stock: 90.0 t at the start, 200 t if unfished
    Collapse: any year that ends below 100 t
    Limit: at most 0 of 1 trial may collapse
    The stock starts below that level, so it has only the first 4 years to get above it.

    Rank  Rule        Average catch (t)  Poor trial (t)  Swing  Quota caught  Collapses
       1  Fixed 60 t               60.0            60.0   0.0%        100.0%          0
       2  Closed                      0               0   0.0%             -          0

    """
  with_tool(() => {
    expect run_command("-", input: stock_with_a_gap(adults: 90, rebuild_years: 4))
      == CommandResult { stdout: expected }
  })
}

const both_collapse = """

  No rule stays within the collapse limit.

  Rank  Rule        Average catch (t)  Poor trial (t)  Swing  Quota caught  Collapses

  Excluded, for collapsing too often:
     -  Closed                      0               0   0.0%             -          1
     -  Fixed 60 t               60.0            60.0   0.0%        100.0%          1

  """

test "but it has collapsed if it has slipped back at its deadline" with scenarios {
  expected = """
    1 trial of 6 years, seed 1
    Breeding stock: 90.0 t at the start, 200 t if unfished
    Collapse: any year that ends below 100 t
    Limit: at most 0 of 1 trial may collapse
    The stock starts below that level, so it has only the first 2 years to get above it.

    """
  with_tool(() => {
    expect run_command("-", input: stock_with_a_gap(adults: 90, rebuild_years: 2))
      == CommandResult { stdout: expected + both_collapse }
  })
}

test "a closed fishery that starts at the danger level isn't collapsed by rounding" with scenarios {
  source = cod_with_quotas([0])
    .replace(`unfished": 0.5`, `unfished": 0.17`)
    .replace(`unfished": 0.15`, `unfished": 0.17`)
  with_tool(() => {
    expect verdicts(run_command("-", input: source).stdout) == ["1: 0 t, 2"]
  })
}

test "but a small catch from such a stock is a collapse" with scenarios {
  source = cod_with_quotas([0, 100])
    .replace(`unfished": 0.5`, `unfished": 0.17`)
    .replace(`unfished": 0.15`, `unfished": 0.17`)
    .replace(`"cv": 0.4`, `"cv": 0`)
    .replace(`"chance": 0.1`, `"chance": 0`)
  with_tool(() => {
    report = run_command("- --years 5 --trials 1", input: source).stdout
    expect verdicts(report) == ["1: 0 t, 0", "-: 100 t, 1"]
    expect not report.contains("starts below")
  })
}

test "a stock that starts within a billionth of the danger level doesn't start low" with scenarios {
  source = stock_with_a_gap(adults: 100, rebuild_years: 4)
    .replace(`"tonnes": 100 `, `"tonnes": 100.00000001 `)
  expected = """
    1 trial of 6 years, seed 1
    Breeding stock: 100 t at the start, 200 t if unfished
    Collapse: any year that ends below 100 t
    Limit: at most 0 of 1 trial may collapse

    """
  with_tool(() => {
    expect run_command("-", input: source) == CommandResult { stdout: expected + both_collapse }
  })
}

test "a stock that's short by more than a billionth starts low, and collapses" with scenarios {
  source = one_age(closed, fish: 100, recruits: 50, quota: 0)
    .replace(`"tonnes": 100 `, `"tonnes": 100.000001 `)
  expected = """
    1 trial of 3 years, seed 1
    Breeding stock: 100 t at the start, 100 t if unfished
    Collapse: any year that ends below 100 t
    Limit: at most 0 of 1 trial may collapse
    The stock starts below that level, so it has only the first year to get above it.

    No rule stays within the collapse limit.

    Rank  Rule    Average catch (t)  Poor trial (t)  Swing  Quota caught  Collapses

    Excluded, for collapsing too often:
       -  Closed                  0               0   0.0%             -          1

    """
  with_tool(() => {
    expect run_command("- --years 3", input: source) == CommandResult { stdout: expected }
  })
}

type Percent = Int where 1 <= it <= 100

test "no stock that stays at its danger level is collapsed by rounding" (
  share: Percent,
  extra_recruits: u32,
) with scenarios {
  // The first year's recruits don't breed yet, so the stock should end that year as it began.
  source = cod_with_quotas([0])
    .replace("20000000", "{20_000_000 + Int(extra_recruits)}")
    .replace(`unfished": 0.5`, "unfished\": {share}e-2")
    .replace(`unfished": 0.15`, "unfished\": {share}e-2")
  with_tool(() => {
    report = run_command("- --years 1 --trials 1", input: source).stdout
    expect verdicts(report) == ["1: 0 t, 0"] and not report.contains("starts below")
  })
}

// Parts of the danger level in 10^11, so that 100 is a billionth.
type Shortfall = Int where -300 <= it <= 300

test "every comparison with the danger level allows a billionth, and no more" (
  drawn: Shortfall,
  drawn_size: u16,
) with scenarios {
  size = each(Int(drawn_size), 3582)
  shortfall = each(drawn, 100, 101)
  level = (1 + size) * 100_000_000_000
  tonnes = level - (1 + size) * shortfall

  // Fish are weighed in kg, which can round a vast stock down from exactly a billionth short.
  weighs_less = F64(tonnes) * 1000.0 / 1000.0 < F64(tonnes)
  is_low = shortfall > 100 or (shortfall == 100 and weighs_less)

  // No fish outlives its year, so each year ends with just its recruits.
  source = one_age(closed, fish: tonnes, recruits: level, quota: 0)
    .replace(`"survival": 0.5`, `"survival": 0`)
    .replace(`"tonnes": 100 `, "\"tonnes\": {level} ")
  ends_short = source
    .replace("[{tonnes}]", "[{level}]")
    .replace("\"max_recruits\": {level}", "\"max_recruits\": {tonnes}")

  // A poor first year is excused only if the stock started low.
  poor_year = with_stresses(source, `{ "name": "Poor", "to_year": 1, "recruits_times": 0.5 }`)
    .replace(`"limit": 0 `, `"limit": 0, "rebuild_years": 2 `)
  with_tool(() => {
    expect run_command("-", input: source).stdout.contains("starts below") == is_low
    expect run_command("-", input: ends_short).stdout.contains("Excluded") == is_low
    expect run_command("- --years 2", input: poor_year).stdout.contains("Excluded") != is_low
  })
}

// README.md warns of this.
test "fish breed before they're caught, so landing every salmon looks safe" with scenarios {
  (before, some(rest)) =
    cod_with_quotas([0, 1_000_000]).cut_text(`"ages"`) else panic("it has ages")
  after = rest.cut_text("],").1 else panic("something follows the ages")
  ages = `
    "ages": [
      { "survival": 0.3, "weight_kg": 0.1, "maturity": 0, "catchability": 0 },
      { "survival": 0, "weight_kg": 2, "maturity": 1, "catchability": 1 }
    ],
    `
  source = before + ages + after.replace(`"bend_tonnes": 25000`, `"bend_tonnes": 2000`)
  with_tool(() => {
    expect verdicts(run_command("-", input: source).stdout) == ["1: 1000000 t, 2", "2: 0 t, 2"]
  })
}

test "a quota that's only just missed isn't shown as all caught" with scenarios {
  rules = `
    { "name": "Fixed 1,000 t", "method": { "type": "fixed", "tonnes": 1000 } },
    { "name": "A little over", "method": { "type": "fixed", "tonnes": 1000.25 } },
    { "name": "Fixed 1,500 t", "method": { "type": "fixed", "tonnes": 1500 } }
    `
  source = one_age(rules, fish: 1000, recruits: 1000, quota: 0)
  expected = """
    1 trial of 4 years, seed 1
    Breeding stock: 1,000 t at the start, 2,000 t if unfished
    Collapse: any year that ends below 100 t
    Limit: at most 0 of 1 trial may collapse

    Rank  Rule           Average catch (t)  Poor trial (t)  Swing  Quota caught  Collapses
       1  Fixed 1,000 t              1,000           1,000   0.0%        100.0%          0
       2  A little over              1,000           1,000   0.0%         99.9%          0
       3  Fixed 1,500 t              1,000           1,000   0.0%         66.7%          0

    """
  with_tool(() => {
    expect run_command("- --years 4", input: source) == CommandResult { stdout: expected }
  })
}

test "nor is one that's missed in a few of the example's trials" with scenarios {
  source = cod.text
  with_tool(() => {
    rows = traced_rows("- --trace 650", source).filter(row => row[0] == "Ramp to 15%, steadied")
    expect (whole(column(rows, 6)[29]), whole(column(rows, 5)[29])) == ("16,133", "22,999")
    expect run_command("-", input: source).stdout.ends_with(
      "Ramp to 15%, steadied             10,049           8,160  21.4%         99.9%         65\n"
    )
  })
}

type Halvings = Int where 0 <= it <= 53
type Few = Int where 1 <= it <= 20

test "every table shows 100.0% exactly if its traces landed every quota" (
  halvings: Halvings,
  year: Few,
  years_after: Few,
  starts_short: Bool,
) with scenarios {
  // The stress takes anything from all of one year's 1,024 recruits to their last digit. The stock
  // may start short by as much, so that the unstressed table is tried too.
  kept = 1.0 - 0.5.powi(halvings)
  rules = `
    { "name": "All", "method": { "type": "fixed", "tonnes": 1024 } },
    { "name": "Half", "method": { "type": "fixed", "tonnes": 512 } }
    `
  stress =
    "\{ \"name\": \"Dip\", \"from_year\": {year}, \"to_year\": {year}, \"recruits_times\": {kept} }"
  source = with_stresses(one_age(rules, fish: 1024, recruits: 1024, quota: 0), stress)
    .replace("[1024]", if starts_short { "[{1024.0 * kept}]" } else { "[1024]" })
  options = "- --years {year + years_after}"
  with_tool(() => {
    lines = run_command(options, input: source).stdout.lines().map(line => line.words().list())
    for name in ["All", "Half"] {
      shown = lines.filter(words => words.get(1) == name).map(words => words[5])
      for at, choice in ["", "--stress Dip"] {
        rows = traced_rows("{options} --trace 1 {choice}", source).filter(row => row[0] == name)
        share = column(rows, 6).sum() / column(rows, 5).sum()
        is_all_landed = column(rows, 6) == column(rows, 5)
        percent = if is_all_landed { 100.0 } else { min(share * 100.0, 99.9) }
        expect (shown[at] == "100.0%") == is_all_landed
        expect shown[at].trim_suffix("%").to_float() is some(figure)
          and figure.is_near(percent, 0.050_001)
      }
    }
  })
}

test "a mistyped number of trials or years is refused, even with --trace" with scenarios {
  source = one_age(closed, fish: 100, recruits: 50, quota: 0)
  with_tool(() => {
    expect run_command("- --trials 10000001 --trace 1", input: source) == CommandResult {
      exit_code: 2,
      stderr: "quota: --trials: can't be more than 10,000,000 (see --help)\n",
    }

    expect run_command("-", input: source.replace(`"years": 1`, `"years": 1000001`))
      == CommandResult { exit_code: 1, stderr: "quota: years: can't be more than 1,000,000\n" }
  })
}

test "any size above its limit is refused with that limit, however it's given" (
  excess: u16,
  zeros: Few,
) with scenarios {
  (name, limit, line) =
    each(("years", 1_000_000, `"years": 3`), ("trials", 10_000_000, `"trials": 4`))
  size = "{limit + 1 + Int(excess)}{"0".repeat(each(0, zeros))}"
  trace = each(" --trace 1", "")
  bound = if size.to_int() is none { "must be from 1 to" } else { "can't be more than" }
  reason = "{bound} {limit.with_commas()}"
  source = calm_with(line, "\"{name}\": {size}")
  mistake = CommandResult { exit_code: 1, stderr: "quota: {name}: {reason}\n" }
  with_tool(() => {
    expect run_command("calm.json --{name} {size}{trace}")
      == CommandResult { exit_code: 2, stderr: "quota: --{name}: {reason} (see --help)\n" }
    expect run_command("-{trace}", input: source) == mistake
    expect run_command("- --{name} 2{trace}", input: source) == mistake
  })
}
