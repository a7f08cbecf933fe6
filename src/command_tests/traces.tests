// What --trace prints. Tracing under a stress is in under_stress.tests.
import csv
import server/scenarios { CommandResult, run_command }
import ../main { with_tool }
import ../samples { calm, one_age }
import ./running { run_on, traced_years }

const calm_trace = """
  rule,year,breeding_tonnes,survey_year,survey_tonnes,quota_tonnes,catch_tonnes,recruits,end_breeding_tonnes
  greedy,1,80,,,100,80,80,40
  greedy,2,40,1,80,100,40,80,40
  modest,1,80,,,10,10,80,75
  modest,2,75,1,80,10,10,80,72.5
  half,1,80,,,16,16,80,72
  half,2,72,1,80,40,40,80,56

  """

test "--trace prints one trial's years for each rule" with scenarios {
  with_tool(() => {
    expect run_command("calm.json --years 2 --trace 4") == CommandResult { stdout: calm_trace }
    expect run_command("calm.json --trace 5")
      == CommandResult { exit_code: 2, stderr: "quota: --trace must be a trial from 1 to 4\n" }
  })
}

test "--trace alone is unstressed" with scenarios {
  sample = calm.with_stresses(`{ "name": "Barren", "recruits_times": 0 }`)
  with_tool(() => {
    expect run_on(sample, "--years 2 --trace 4") == CommandResult { stdout: calm_trace }
  })
}

test "--trace dates a survey by the year that it was made" with scenarios {
  with_tool(() => {
    sample = calm.set("survey.delay_years", 2).set("survey.every_years", 3)
    rows = traced_years(sample, "--years 6 --trace 1").filter(row => row.rule == "modest")
    expect rows.map(row => row.survey_year) == [none, none, 1, 1, 1, 4]
    expect rows[4].survey_tonnes == rows[0].breeding_tonnes
    expect rows[5].survey_tonnes == rows[3].breeding_tonnes
  })
}

test "between rare, late surveys, each rule goes by those that are out" with scenarios {
  rules = `
    { "name": "Quarter", "method": { "type": "proportional", "rate": 0.25 } },
    { "name": "Quarter of two", "average_of": 2,
      "method": { "type": "proportional", "rate": 0.25 } },
    { "name": "Fixed 300", "method": { "type": "fixed", "tonnes": 300 } }
    `
  sample = one_age(rules, fish: 2048, recruits: 1024, quota: 128)
    .set("years", 7)
    .set("survey.delay_years", 2)
    .set("survey.every_years", 3)
  expected = """
    rule,year,breeding_tonnes,survey_year,survey_tonnes,quota_tonnes,catch_tonnes,recruits,end_breeding_tonnes
    Quarter,1,2048,,,128,128,1024,1984
    Quarter,2,1984,,,128,128,1024,1952
    Quarter,3,1952,1,2048,512,512,1024,1744
    Quarter,4,1744,1,2048,512,512,1024,1640
    Quarter,5,1640,1,2048,512,512,1024,1588
    Quarter,6,1588,4,1744,436,436,1024,1600
    Quarter,7,1600,4,1744,436,436,1024,1606
    Quarter of two,1,2048,,,128,128,1024,1984
    Quarter of two,2,1984,,,128,128,1024,1952
    Quarter of two,3,1952,1,2048,512,512,1024,1744
    Quarter of two,4,1744,1,2048,512,512,1024,1640
    Quarter of two,5,1640,1,2048,512,512,1024,1588
    Quarter of two,6,1588,4,1744,474,474,1024,1581
    Quarter of two,7,1581,4,1744,474,474,1024,1577.5
    Fixed 300,1,2048,,,300,300,1024,1898
    Fixed 300,2,1898,,,300,300,1024,1823
    Fixed 300,3,1823,1,2048,300,300,1024,1785.5
    Fixed 300,4,1785.5,1,2048,300,300,1024,1766.75
    Fixed 300,5,1766.75,1,2048,300,300,1024,1757.375
    Fixed 300,6,1757.375,4,1785.5,300,300,1024,1752.6875
    Fixed 300,7,1752.6875,4,1785.5,300,300,1024,1750.34375

    """
  with_tool(() => {
    expect run_on(sample, "--trace 1") == CommandResult { stdout: expected }
  })
}

test "a rule's name can't forge a row or a column of the trace" with scenarios {
  name = each(`"a,b"`, `"a\"b"`, `"a\nhalf,1"`, `"a\u0000b"`, `"=1+1"`)
  with_tool(() => {
    sample = calm.set("rules[1].name", name)
    rows = csv.rows(run_on(sample, "--trace 1").stdout, ',')
    expect rows.size == 1 + 9 and rows.all(row => row.size == 9)
    expect traced_years(sample, "--trace 1").count(row => row.rule == "half") == 3
  })
}
