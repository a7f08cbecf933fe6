// Stresses: their traces, their tables, and the rules that they exclude.
import server/scenarios { CommandResult }
import ../main { with_tool }
import ../samples { Sample, calm, closed, cod, one_age, quarter }
import ./running { report_on, run_on, traced_lines, traced_years }

// A stock of one age that starts at its unfished level, and some stresses.
fn stressed_stock(rules: Str, stresses: Str, quota: Int = 0) -> Sample {
  one_age(rules, fish: 2048, recruits: 1024, quota: quota).with_stresses(stresses)
}

test "a stress has to start by the last year that's run, counting --years" with scenarios {
  sample = calm.with_stresses(`{ "name": "a" }, { "name": "b", "from_year": 4, "to_year": 99 }`)
  longer = sample.set("years", 5)
  refusal = CommandResult {
    exit_code: 1,
    stderr: "quota: stresses[1].from_year: can't be after the last year, which is 3\n",
  }

  with_tool(() => {
    expect run_on(sample) == refusal
    expect run_on(sample, "--trace 1") == refusal
    expect run_on(longer, "--years 3") == refusal
    expect run_on(sample, "--years 4").exit_code == 0
  })
}

test "a stress can't end before it starts" with scenarios {
  stresses = `{ "name": "Plain" }, { "name": "Backwards", "from_year": 3, "to_year": 2 }`
  with_tool(() => {
    expect run_on(stressed_stock(closed, stresses), "--years 5") == CommandResult {
      exit_code: 1,
      stderr: "quota: stresses[1].to_year: can't be before from_year\n",
    }
  })
}

test "--stress needs --trace, and the name of a stress" with scenarios {
  sample = stressed_stock(quarter, `{ "name": "Shift", "from_year": 4, "recruits_times": 0.5 }`)
  with_tool(() => {
    expect run_on(sample, "--years 5 --trace 1 --stress Storm") == CommandResult {
      exit_code: 2,
      stderr: "quota: --stress must name one of the scenario's stresses\n",
    }

    refusal = run_on(sample, "--years 5 --stress Shift")
    expect (refusal.exit_code, refusal.stdout) == (2, "")
    expect refusal.stderr.contains("--stress needs --trace")
  })
}

test "--stress finds a name as it reads" with scenarios {
  sample = stressed_stock(quarter, `{ "name": " El\u00A0Nin\u0303o", "recruits_times": 0.5 }`)
  with_tool(() => {
    rows = traced_years(sample, "--trace 1 --stress 'El Ni\u{F1}o'")
    expect rows.map(row => row.recruits) == [512.0]
  })
}

test "--stress traces a trial under that stress alone" with scenarios {
  stresses = `
    { "name": "Other", "survey_bias": 10 },
    { "name": "Heatwave", "from_year": 2, "to_year": 3,
      "recruits_times": 0.25, "survival_times": 0.5 }
    `
  expected = """
    rule,year,breeding_tonnes,survey_year,survey_tonnes,quota_tonnes,catch_tonnes,recruits,end_breeding_tonnes
    Quarter,1,2048,1,2048,512,512,1024,1792
    Quarter,2,1792,2,1792,448,448,256,592
    Quarter,3,592,3,592,148,148,256,367
    Quarter,4,367,4,367,91.75,91.75,1024,1161.625

    """
  sample = stressed_stock(quarter, stresses)
  with_tool(() => {
    expect run_on(sample, "--years 4 --trace 1 --stress Heatwave")
      == CommandResult { stdout: expected }
  })
}

test "a survey keeps its stress's bias when it's published after the stress" with scenarios {
  stress = `{ "name": "Reads high", "from_year": 2, "to_year": 2, "survey_bias": 2 }`
  sample =
    stressed_stock(quarter, stress, quota: 256).set("survey.delay_years", 1).set("survey.bias", 0.5)
  with_tool(() => {
    expect traced_lines(sample, "--years 4 --trace 1 --stress 'Reads high'") == [
      "Quarter,1,2048,,,256,256,1024,1920",
      "Quarter,2,1920,1,1024,256,256,1024,1856",
      "Quarter,3,1856,2,3840,960,960,1024,1472",
      "Quarter,4,1472,3,928,232,232,1024,1644",
    ]
  })
}

test "a rule averages the latest of the surveys that come out together" with scenarios {
  stress = `{ "name": "Late", "from_year": 2, "to_year": 2, "extra_delay_years": 2 }`
  sample = stressed_stock(quarter, stress).set("rules[0].average_of", 2)
  with_tool(() => {
    expect traced_lines(sample, "--years 5 --trace 1 --stress Late") == [
      "Quarter,1,2048,1,2048,512,512,1024,1792",
      "Quarter,2,1792,1,2048,512,512,1024,1664",
      "Quarter,3,1664,1,2048,512,512,1024,1600",
      "Quarter,4,1600,4,1600,408,408,1024,1620",
      "Quarter,5,1620,5,1620,402.5,402.5,1024,1632.75",
    ]
  })
}

test "a stress that meets no survey is run, and changes nothing" with scenarios {
  stress = `
    { "name": "Missed", "from_year": 2, "to_year": 3, "survey_bias": 2, "extra_delay_years": 2 }
    `
  sample = stressed_stock(quarter, stress).set("survey.every_years", 3)
  with_tool(() => {
    expect report_on(sample, "--years 6").contains("\nStress: Missed\n")
    expect traced_years(sample, "--years 6 --trace 1 --stress Missed")
      == traced_years(sample, "--years 6 --trace 1")
  })
}

// README.md warns of this.
test "a survey that's never published tests nothing" with scenarios {
  stresses = `
    { "name": "Last", "survey_bias": 10, "from_year": 5 },
    { "name": "Never", "extra_delay_years": 6 }
    `
  sample = stressed_stock(quarter, stresses, quota: 64).set("years", 6).set("survey.delay_years", 2)
  with_tool(() => {
    expect traced_lines(sample, "--trace 1 --stress Last") == traced_lines(sample, "--trace 1")
    expect traced_years(sample, "--trace 1 --stress Never").map(row => row.quota_tonnes)
      == [64.0; 6]
  })
}

// README.md warns of this.
test "a bias of 0.3 is accepted, and makes a rule look safer than 1.3 does" with scenarios {
  (bias, verdict) = each((0.3, "yes"), (1.3, "no"))
  sample = cod.with_stresses(`{ "name": "Biased" }`).set("stresses[0].survey_bias", bias)
  with_tool(() => {
    expect report_on(sample, "--trials 20").contains(" {verdict}  Take 25% ")
  })
}

test "a rule that's above only a stress's limit is excluded under its own heading" with scenarios {
  sample = calm.with_stresses(`{ "name": "Reads high", "survey_bias": 2 }`)
  expected = """
    Rank  Rule    Average catch (t)  Poor trial (t)  Swing  Quota caught  Collapses
       1  modest               10.0            10.0   0.0%        100.0%          0

    Excluded, for collapsing too often:
       -  greedy               53.3            53.3  37.5%         53.3%          4

    Excluded, for collapsing too often under a stress:
       -  half                 30.7            30.7  45.7%        100.0%          0

    """
  with_tool(() => { expect report_on(sample).contains(expected) })
}

test "the report has a table for each stress, in the main table's order" with scenarios {
  rules = `
    { "name": "Fixed 900", "method": { "type": "fixed", "tonnes": 900 } },
    { "name": "Quarter", "method": { "type": "proportional", "rate": 0.25 } },
    { "name": "Fixed 2000", "method": { "type": "fixed", "tonnes": 2000 } },
    { "name": "Keep 1400", "method": { "type": "escapement", "rate": 1, "reserve": 1400 } },
    { "name": "Fixed 400", "method": { "type": "fixed", "tonnes": 400 } }
    `
  stresses = `
    { "name": "Poor breeding", "recruits_times": 0.75 },
    { "name": "Die-off", "survival_times": 0, "from_year": 2, "to_year": 2, "limit": 1 }
    `
  sample =
    stressed_stock(rules, stresses).set("collapse.below.tonnes", 1050).set("collapse.limit", 0.25)
  expected = """
    4 trials of 3 years, seed 1
    Breeding stock: 2,048 t at the start, 2,048 t if unfished
    Collapse: any year that ends below 1,050 t
    Limit: at most 1 of 4 trials may collapse

    Rank  Rule        Average catch (t)  Poor trial (t)  Swing  Quota caught  Collapses
       1  Quarter                   461             461   9.5%        100.0%          0
       2  Keep 1400                 432             432  37.5%        100.0%          0
       3  Fixed 400                 400             400   0.0%        100.0%          0

    Excluded, for collapsing too often:
       -  Fixed 2000              1,357           1,357  36.0%         67.9%          4

    Excluded, for collapsing too often under a stress:
       -  Fixed 900                 900             900   0.0%        100.0%          0

    Stress: Poor breeding
    Limit: at most 1 of 4 trials may collapse
    Safe  Rule        Average catch (t)  Poor trial (t)   Swing  Quota caught  Collapses
     yes  Quarter                   411             411   21.4%        100.0%          0
     yes  Keep 1400                 261             261  111.0%        100.0%          0
     yes  Fixed 400                 400             400    0.0%        100.0%          0
      no  Fixed 2000              1,187           1,187   51.9%         59.3%          4
      no  Fixed 900                 900             900    0.0%        100.0%          4

    Stress: Die-off
    Limit: at most 4 of 4 trials may collapse
    Safe  Rule        Average catch (t)  Poor trial (t)   Swing  Quota caught  Collapses
     yes  Quarter                   405             405   31.6%        100.0%          4
     yes  Keep 1400                 324             324  100.0%        100.0%          4
     yes  Fixed 400                 400             400    0.0%        100.0%          4
     yes  Fixed 2000              1,357           1,357   36.0%         67.9%          4
     yes  Fixed 900                 900             900    0.0%        100.0%          4

    """
  with_tool(() => {
    expect run_on(sample, "--years 3 --trials 4") == CommandResult { stdout: expected }
  })
}

test "the stressed example's whole report, with another size and seed" with scenarios {
  stresses = `
    { "name": "Survey reads high", "survey_bias": 1.3, "limit": 0.1 },
    { "name": "Poorer breeding", "recruits_times": 0.85, "from_year": 10 }
    `
  sample = cod.with_stresses(stresses)
  expected = """
    40 trials of 25 years, seed -7
    Breeding stock: 84,769 t at the start, 169,537 t if unfished
    Collapse: any year that ends below 25,431 t
    Limit: at most 2 of 40 trials may collapse

    Rank  Rule                   Average catch (t)  Poor trial (t)  Swing  Quota caught  Collapses
       1  Ramp to 15%                       10,259           7,910  41.3%        100.0%          0
       2  Take 12%                          10,200           8,344  22.1%        100.0%          0
       3  Fixed 8,000 t                      8,000           8,000   0.0%        100.0%          0
       4  Keep 70,000 t                      7,724           5,210  57.7%        100.0%          0

    Excluded, for collapsing too often:
       -  Fixed 12,000 t                    11,127           8,747   1.4%         92.7%         23
       -  Take 25%                          11,835           9,502  28.0%         99.7%         31

    Excluded, for collapsing too often under a stress:
       -  Ramp to 15%, steadied              9,513           7,197  22.8%        100.0%          0

    Stress: Survey reads high
    Limit: at most 4 of 40 trials may collapse
    Safe  Rule                   Average catch (t)  Poor trial (t)  Swing  Quota caught  Collapses
     yes  Ramp to 15%                       11,092           8,807  40.0%        100.0%          4
     yes  Take 12%                          10,933           8,901  22.6%        100.0%          0
     yes  Fixed 8,000 t                      8,000           8,000   0.0%        100.0%          0
     yes  Keep 70,000 t                      9,042           6,367  54.7%        100.0%          0
      no  Fixed 12,000 t                    11,127           8,747   1.4%         92.7%         23
      no  Take 25%                          11,275           8,792  30.8%         98.5%         38
      no  Ramp to 15%, steadied             10,446           8,000  20.9%        100.0%          6

    Stress: Poorer breeding
    Limit: at most 2 of 40 trials may collapse
    Safe  Rule                   Average catch (t)  Poor trial (t)  Swing  Quota caught  Collapses
     yes  Ramp to 15%                        9,399           7,170  43.5%        100.0%          1
     yes  Take 12%                           9,627           7,918  22.2%        100.0%          0
     yes  Fixed 8,000 t                      8,000           8,000   0.0%        100.0%          0
     yes  Keep 70,000 t                      6,889           4,504  60.5%        100.0%          0
      no  Fixed 12,000 t                    10,653           8,242   2.4%         88.8%         28
      no  Take 25%                          11,045           8,969  28.4%         99.6%         36
     yes  Ramp to 15%, steadied              8,762           6,605  24.4%        100.0%          1

    """
  with_tool(() => {
    expect run_on(sample, "--years 25 --trials 40 --seed -7") == CommandResult { stdout: expected }
  })
}

test "a stress can exclude every rule, and doesn't lower the danger level" with scenarios {
  rules = "{closed}, {quarter}"
  sample = stressed_stock(rules, `{ "name": "Failed breeding", "recruits_times": 0.25 }`)
    .set("start", `{ "share_of_unfished": 0.5 }`)
    .set("collapse.below", `{ "share_of_unfished": 0.4 }`)
  expected = """
    1 trial of 2 years, seed 1
    Breeding stock: 1,024 t at the start, 2,048 t if unfished
    Collapse: any year that ends below 819 t
    Limit: at most 0 of 1 trial may collapse

    No rule stays within the collapse limit.

    Rank  Rule     Average catch (t)  Poor trial (t)  Swing  Quota caught  Collapses

    Excluded, for collapsing too often under a stress:
       -  Closed                   0               0   0.0%             -          0
       -  Quarter                304             304  31.6%        100.0%          0

    Stress: Failed breeding
    Limit: at most 0 of 1 trial may collapse
    Safe  Rule     Average catch (t)  Poor trial (t)  Swing  Quota caught  Collapses
      no  Closed                   0               0   0.0%             -          1
      no  Quarter                208             208  46.2%        100.0%          1

    """
  with_tool(() => {
    expect run_on(sample, "--years 2") == CommandResult { stdout: expected }
  })
}

test "a stress's name can't forge a line of the report" with scenarios {
  sample = calm.with_stresses(`{ "name": "a\nb\r\u001B\u202E\u200Ec" }`)
  with_tool(() => {
    report = report_on(sample)
    expect report.contains("\nStress: a\u{FFFD}b\u{FFFD}\u{FFFD}\u{FFFD}c\nLimit: ")
  })
}
