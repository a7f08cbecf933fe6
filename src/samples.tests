// Scenario files that several modules' tests share.

pub const cod: [u8] = embed "../examples/cod.json"

// A stock with no luck in it, whose results can be worked out by hand. Unfished, it has 80 fish of
// each age, and each weighs a tonne.
pub const calm = `
  {
    "years": 3,
    "trials": 4,
    "ages": [
      { "survival": 0.5, "weight_kg": 1000, "maturity": 0, "catchability": 0 },
      { "survival": 0.5, "weight_kg": 1000, "maturity": 1, "catchability": 1 }
    ],
    "breeding": {
      "curve": { "shape": "hockey_stick", "max_recruits": 80, "bend_tonnes": 40 },
      "noise": { "cv": 0 }
    },
    "survey": { "noise": { "cv": 0 }, "delay_years": 1 },
    "opening_quota": 16,
    "collapse": { "below": { "tonnes": 45 }, "limit": 0.25 },
    "rules": [
      { "name": "greedy", "method": { "type": "fixed", "tonnes": 100 } },
      { "name": "modest", "method": { "type": "fixed", "tonnes": 10 } },
      { "name": "half", "method": { "type": "proportional", "rate": 0.5 } }
    ]
  }
  `

// Returns the calm scenario with some of its text replaced.
pub fn calm_with(before: Str, after: Str) -> Text {
  require calm.contains(before)

  calm.replace(before, after)
}

// Adds a list of stresses to a scenario.
pub fn with_stresses(source: Str, entries: Str) -> Text {
  source.replace(`"rules":`, `"stresses": [` + entries + `], "rules":`)
}
