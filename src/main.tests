// These tests run the real main on a simulated machine.
import csv
import server/scenarios { CommandResult, run_command, start_command }
import ./command_tests/running { report_on, whole }
import ./samples { closed, cod, risky_cod }

const calm: Str = samples.calm.text

fn calm_with(before: Str, after: Str) -> Text {
  require calm.contains(before)

  calm.replace(before, after)
}

fn with_stresses(source: Str, entries: Str) -> Text {
  source.replace(`"rules":`, `"stresses": [` + entries + `], "rules":`)
}

pub fn with_tool(scene: fn()) {
  scenarios.run(main, autostart: false, files: [("calm.json", calm)], scene)
}

test "the report is the same from a file as from standard input" with scenarios {
  with_tool(() => {
    expect run_command("calm.json") == CommandResult { stdout: report_on(samples.calm) }
  })
}

test "options replace the scenario's years, trials and seed" with scenarios {
  with_tool(() => {
    report = run_command("calm.json --years 1 --trials 9 --seed -7").stdout
    expect report.starts_with("9 trials of 1 year, seed -7\n")
    expect report.ends_with(
      "greedy               80.0            80.0   0.0%         80.0%          9\n"
    )
  })
}

test "a study that excludes every rule has still succeeded" with scenarios {
  with_tool(() => {
    expect run_command("-", input: calm_with(`"tonnes": 45`, `"tonnes": 90`)).exit_code == 0
  })
}

test "a fishery that never opens shows no share of its quota" with scenarios {
  with_tool(() => {
    report = run_command("-", input: calm_with(`"tonnes": 10 `, `"tonnes": 0 `)).stdout
    expect report.lines()[7].words().list().join(" ") == "2 modest 0 0 0.0% - 0"
  })
}

fn traced_rows(arguments: Str, source: Str) -> List<List<Text>> {
  copy csv.rows(run_command(arguments, input: source).stdout, ',')[1..]
}

// A stock of one age with no luck in it. Each fish weighs a tonne, and the surveys aren't late.
fn one_age(rules: Str, fish: Int, recruits: Int, quota: Int) -> Text {
  `
    {
      "years": 1,
      "trials": 1,
      "ages": [{ "survival": 0.5, "weight_kg": 1000, "maturity": 1, "catchability": 1 }],
      "breeding": {
        "curve": { "shape": "hockey_stick", "max_recruits": RECRUITS, "bend_tonnes": 1 },
        "noise": { "cv": 0 }
      },
      "start": { "fish": [FISH] },
      "survey": { "noise": { "cv": 0 }, "delay_years": 0 },
      "opening_quota": QUOTA,
      "collapse": { "below": { "tonnes": 100 }, "limit": 0 },
      "rules": [RULES]
    }
    `
    .replace("RECRUITS", "{recruits}")
    .replace("FISH", "{fish}")
    .replace("QUOTA", "{quota}")
    .replace("RULES", rules)
}

fn column(rows: [List<Text>], at: Int) -> List<F64> {
  rows.map(row => row[at].to_float() else panic("this column has numbers"))
}

test "a seed gives the same report from the scenario as from --seed" with scenarios {
  with_tool(() => {
    printed = report_on(risky_cod().set("seed", 8))
    expect printed.starts_with("11 trials of 12 years, seed 8\n")
    expect report_on(risky_cod(), "--seed 8") == printed
  })
}

test "a mistake in the scenario exits with 1" with scenarios {
  with_tool(() => {
    expect run_command("-", input: calm_with(`"limit": 0.25`, `"limit": 25`))
      == CommandResult { exit_code: 1, stderr: "quota: collapse.limit: must be from 0 to 1\n" }
    expect run_command("-", input: "\{\n  \"years\": 3,,\n}") == CommandResult {
      exit_code: 1,
      stderr: "quota: must be JSON, but has a syntax error at line 2, column 14\n",
    }

    overflowing = calm_with(`"tonnes": 100`, `"tonnes": 1e308`)
    expect run_command("-", input: overflowing) == CommandResult {
      exit_code: 1,
      stderr: "quota: the scenario's numbers grow too large to calculate with\n",
    }
  })
}

test "a rate, a cv or a bias that's typed as a percentage is refused" with scenarios {
  with_tool(() => {
    expect run_command("-", input: calm_with(`"rate": 0.5`, `"rate": 12`)) == CommandResult {
      exit_code: 1,
      stderr: "quota: rules[2].method.rate: can't be more than 2. Write 12% as 0.12\n",
    }

    expect run_command("-", input: calm_with(`"cv": 0`, `"cv": 40`)) == CommandResult {
      exit_code: 1,
      stderr: "quota: breeding.noise.cv: can't be more than 3. Write 40% as 0.4\n",
    }

    biased = calm_with(`"delay_years": 1`, `"delay_years": 1, "bias": 110`)
    expect run_command("-", input: biased) == CommandResult {
      exit_code: 1,
      stderr: "quota: survey.bias: can't be more than 10. Write 110% as 1.1\n",
    }
  })
}

test "a missing file or a wrong option exits with 2" with scenarios {
  with_tool(() => {
    expect run_command("x")
      == CommandResult { exit_code: 2, stderr: "quota: \"x\": no such file or folder\n" }
    expect run_command("calm.json --trials 0").exit_code == 2
    expect run_command("").exit_code == 2
  })
}

test "more years or trials than any list could hold are refused" with scenarios {
  with_tool(() => {
    for name in ["years", "trials"] {
      refusal = run_command("calm.json --{name} 92337203685477580")
      expect refusal.exit_code == 2 and refusal.stderr.contains("can't be more than")
    }

    expect run_command("-", input: calm_with(`"years": 3`, `"years": 92337203685477580`))
      == CommandResult { exit_code: 1, stderr: "quota: years: can't be more than 1,000,000\n" }
  })
}

test "a reader that goes away ends the tool with 141" with scenarios {
  with_tool(() => {
    process = start_command("calm.json")
    process.close_output()
    expect process.wait_for_exit(1m) == 141
  })
}

test "a quota that's only just missed isn't shown as all caught" with scenarios {
  rules = `
    { "name": "Fixed 1,000 t", "method": { "type": "fixed", "tonnes": 1000 } },
    { "name": "A little over", "method": { "type": "fixed", "tonnes": 1000.25 } },
    { "name": "Fixed 1,500 t", "method": { "type": "fixed", "tonnes": 1500 } }
    `
  source = one_age(rules, fish: 1000, recruits: 1000, quota: 0)
  expected = """
    1 trial of 4 years, seed 1
    Breeding stock: 1,000 t at the start, 2,000 t if unfished
    Collapse: any year that ends below 100 t
    Limit: at most 0 of 1 trial may collapse

    Rank  Rule           Average catch (t)  Poor trial (t)  Swing  Quota caught  Collapses
       1  Fixed 1,000 t              1,000           1,000   0.0%        100.0%          0
       2  A little over              1,000           1,000   0.0%         99.9%          0
       3  Fixed 1,500 t              1,000           1,000   0.0%         66.7%          0

    """
  with_tool(() => {
    expect run_command("- --years 4", input: source) == CommandResult { stdout: expected }
  })
}

test "nor is one that's missed in a few of the example's trials" with scenarios {
  source = cod.text
  with_tool(() => {
    rows = traced_rows("- --trace 650", source).filter(row => row[0] == "Ramp to 15%, steadied")
    expect (whole(column(rows, 6)[29]), whole(column(rows, 5)[29])) == ("16,133", "22,999")
    expect run_command("-", input: source).stdout.ends_with(
      "Ramp to 15%, steadied             10,049           8,160  21.4%         99.9%         65\n"
    )
  })
}

type Halvings = Int where 0 <= it <= 53
type Few = Int where 1 <= it <= 20

test "every table shows 100.0% exactly if its traces landed every quota" (
  halvings: Halvings,
  year: Few,
  years_after: Few,
  starts_short: Bool,
) with scenarios {
  // The stress takes anything from all of one year's 1,024 recruits to their last digit. The stock
  // may start short by as much, so that the unstressed table is tried too.
  kept = 1.0 - 0.5.powi(halvings)
  rules = `
    { "name": "All", "method": { "type": "fixed", "tonnes": 1024 } },
    { "name": "Half", "method": { "type": "fixed", "tonnes": 512 } }
    `
  stress =
    "\{ \"name\": \"Dip\", \"from_year\": {year}, \"to_year\": {year}, \"recruits_times\": {kept} }"
  source = with_stresses(one_age(rules, fish: 1024, recruits: 1024, quota: 0), stress)
    .replace("[1024]", if starts_short { "[{1024.0 * kept}]" } else { "[1024]" })
  options = "- --years {year + years_after}"
  with_tool(() => {
    lines = run_command(options, input: source).stdout.lines().map(line => line.words().list())
    for name in ["All", "Half"] {
      shown = lines.filter(words => words.get(1) == name).map(words => words[5])
      for at, choice in ["", "--stress Dip"] {
        rows = traced_rows("{options} --trace 1 {choice}", source).filter(row => row[0] == name)
        share = column(rows, 6).sum() / column(rows, 5).sum()
        is_all_landed = column(rows, 6) == column(rows, 5)
        percent = if is_all_landed { 100.0 } else { min(share * 100.0, 99.9) }
        expect (shown[at] == "100.0%") == is_all_landed
        expect shown[at].trim_suffix("%").to_float() is some(figure)
          and figure.is_near(percent, 0.050_001)
      }
    }
  })
}

test "a mistyped number of trials or years is refused, even with --trace" with scenarios {
  source = one_age(closed, fish: 100, recruits: 50, quota: 0)
  with_tool(() => {
    expect run_command("- --trials 10000001 --trace 1", input: source) == CommandResult {
      exit_code: 2,
      stderr: "quota: --trials: can't be more than 10,000,000 (see --help)\n",
    }

    expect run_command("-", input: source.replace(`"years": 1`, `"years": 1000001`))
      == CommandResult { exit_code: 1, stderr: "quota: years: can't be more than 1,000,000\n" }
  })
}

test "any size above its limit is refused with that limit, however it's given" (
  excess: u16,
  zeros: Few,
) with scenarios {
  (name, limit, line) =
    each(("years", 1_000_000, `"years": 3`), ("trials", 10_000_000, `"trials": 4`))
  size = "{limit + 1 + Int(excess)}{"0".repeat(each(0, zeros))}"
  trace = each(" --trace 1", "")
  bound = if size.to_int() is none { "must be from 1 to" } else { "can't be more than" }
  reason = "{bound} {limit.with_commas()}"
  source = calm_with(line, "\"{name}\": {size}")
  mistake = CommandResult { exit_code: 1, stderr: "quota: {name}: {reason}\n" }
  with_tool(() => {
    expect run_command("calm.json --{name} {size}{trace}")
      == CommandResult { exit_code: 2, stderr: "quota: --{name}: {reason} (see --help)\n" }
    expect run_command("-{trace}", input: source) == mistake
    expect run_command("- --{name} 2{trace}", input: source) == mistake
  })
}
