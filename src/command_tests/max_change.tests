// How max_change and allow_rise_tonnes hold a quota, from the scenario to what's printed.
import server/scenarios { CommandResult }
import ../main { with_tool }
import ../samples { one_age }
import ./running { run_on, traced_lines }

test "the report has a ramp's held rise below full_above" with scenarios {
  rules = `
    { "name": "Steadied", "max_change": 0.15,
      "method": { "type": "ramp", "rate": 0.15, "closed_below": 35000, "full_above": 90000 } }
    `
  sample = one_age(rules, fish: 89000, recruits: 50000, quota: 5000)
  expected = """
    1 trial of 1 year, seed 1
    Breeding stock: 89,000 t at the start, 100,000 t if unfished
    Collapse: any year that ends below 100 t
    Limit: at most 0 of 1 trial may collapse

    Rank  Rule      Average catch (t)  Poor trial (t)  Swing  Quota caught  Collapses
       1  Steadied              5,750           5,750   0.0%        100.0%          0

    """
  with_tool(() => { expect run_on(sample) == CommandResult { stdout: expected } })
}

test "a cut is held, unless a ramp is below full_above" with scenarios {
  rules = `
    { "name": "below full", "max_change": 0.25,
      "method": { "type": "ramp", "rate": 0.125, "closed_below": 800, "full_above": 1600 } },
    { "name": "at full", "max_change": 0.25,
      "method": { "type": "ramp", "rate": 0.125, "closed_below": 800, "full_above": 1200 } },
    { "name": "closed", "max_change": 0.25, "allow_rise_tonnes": 200,
      "method": { "type": "ramp", "rate": 0.125, "closed_below": 1200, "full_above": 1600 } },
    { "name": "held cut", "max_change": 0.25, "allow_rise_tonnes": 200,
      "method": { "type": "fixed", "tonnes": 100 } }
    `
  sample = one_age(rules, fish: 1200, recruits: 800, quota: 400)
  with_tool(() => {
    expect traced_lines(sample, "--trace 1") == [
      "below full,1,1200,1,1200,75,75,800,1362.5",
      "at full,1,1200,1,1200,300,300,800,1250",
      "closed,1,1200,1,1200,0,0,800,1400",
      "held cut,1,1200,1,1200,300,300,800,1250",
    ]
  })
}

test "an escapement rule's held cut stops at its surplus" with scenarios {
  rules = `
    { "name": "small surplus", "max_change": 0.25,
      "method": { "type": "escapement", "rate": 0.25, "reserve": 1100 } },
    { "name": "large surplus", "max_change": 0.25,
      "method": { "type": "escapement", "rate": 0.25, "reserve": 400 } },
    { "name": "no surplus", "max_change": 0.25,
      "method": { "type": "escapement", "rate": 0.25, "reserve": 1200 } },
    { "name": "double", "max_change": 0.25,
      "method": { "type": "escapement", "rate": 2, "reserve": 1100 } }
    `
  sample = one_age(rules, fish: 1200, recruits: 800, quota: 400)
  with_tool(() => {
    expect traced_lines(sample, "--trace 1") == [
      "small surplus,1,1200,1,1200,100,100,800,1350",
      "large surplus,1,1200,1,1200,300,300,800,1250",
      "no surplus,1,1200,1,1200,0,0,800,1400",
      "double,1,1200,1,1200,200,200,800,1300",
    ]
  })
}

test "allow_rise_tonnes frees a tiny quota, year by year" with scenarios {
  rules = `
    { "name": "slow", "max_change": 0.5,
      "method": { "type": "fixed", "tonnes": 400 } },
    { "name": "freed", "max_change": 0.5, "allow_rise_tonnes": 100,
      "method": { "type": "fixed", "tonnes": 400 } }
    `
  sample = one_age(rules, fish: 1600, recruits: 800, quota: 4)
  with_tool(() => {
    expect traced_lines(sample, "--years 4 --trace 1") == [
      "slow,1,1600,1,1600,6,6,800,1597",
      "slow,2,1597,2,1597,9,9,800,1594",
      "slow,3,1594,3,1594,13.5,13.5,800,1590.25",
      "slow,4,1590.25,4,1590.25,20.25,20.25,800,1585",
      "freed,1,1600,1,1600,104,104,800,1548",
      "freed,2,1548,2,1548,204,204,800,1472",
      "freed,3,1472,3,1472,306,306,800,1383",
      "freed,4,1383,4,1383,400,400,800,1291.5",
    ]
  })
}

test "a reopened ramp is held from its second year" with scenarios {
  rules = `
    { "name": "slow", "max_change": 0.25,
      "method": { "type": "ramp", "rate": 0.25, "closed_below": 512, "full_above": 1536 } },
    { "name": "freed", "max_change": 0.25, "allow_rise_tonnes": 16,
      "method": { "type": "ramp", "rate": 0.25, "closed_below": 512, "full_above": 1536 } }
    `
  sample = one_age(rules, fish: 640, recruits: 1024, quota: 0)
  with_tool(() => {
    expect traced_lines(sample, "--years 2 --trace 1") == [
      "slow,1,640,1,640,20,20,1024,1334",
      "slow,2,1334,2,1334,25,25,1024,1678.5",
      "freed,1,640,1,640,20,20,1024,1334",
      "freed,2,1334,2,1334,36,36,1024,1673",
    ]
  })
}

test "allow_rise_tonnes without max_change is a mistake" with scenarios {
  rules = `
    { "name": "a", "allow_rise_tonnes": 50,
      "method": { "type": "fixed", "tonnes": 100 } }
    `
  sample = one_age(rules, fish: 1200, recruits: 800, quota: 400)
  with_tool(() => {
    expect run_on(sample) == CommandResult {
      exit_code: 1,
      stderr: "quota: rules[0]: allow_rise_tonnes needs a max_change\n",
    }
  })
}
