// The scenario files that the tests share, and the one way to change their settings.
import json { Tree }

pub data Sample { text: Text }

// Returns a copy with one setting added or replaced. The path is written as the program's messages
// write it, as in rules[2].method.rate. The value is a number, or JSON, whose digits are kept.
pub fn Sample.set<T: Shown>(self, path: Str, value: T) -> Sample {
  @changed(path, Tree.read_json("{value}") else panic("the new value isn't JSON"))
}

pub fn Sample.without(self, path: Str) -> Sample { @changed(path, none) }

pub fn Sample.with_rules(self, entries: Str) -> Sample { @set("rules", "[{entries}]") }

pub fn Sample.with_stresses(self, entries: Str) -> Sample { @set("stresses", "[{entries}]") }

// A path that leads nowhere stops the test. So would a misspelled setting at the end of a path,
// since the program refuses those.
fn Sample.changed(self, path: Str, value: Tree?) -> Sample {
  var tree = Tree.read_json(@text) else panic("a sample is JSON")
  change_in(edit tree, path.replace("[", ".").replace("]", ""), value)
  Sample { text: tree.json() }
}

fn change_in(edit tree: Tree, dotted_path: Str, value: Tree?) {
  (step, rest) = dotted_path.cut('.')
  if rest is some(further) {
    if edit tree is :list(items) {
      change_in(edit items[step.to_int() else panic("a list needs an index")], further, value)
    } else {
      _ = tree.edit_at([step], inner => change_in(edit inner, further, value))
        else panic("the sample has no such setting")
    }
  } else if value is some(new) {
    if not tree.put(step, new) { panic("only an object has settings") }
  } else {
    _ = tree.remove(step) else panic("the sample has no such setting")
  }
}

test "a change reaches just the setting that it names, and keeps its digits" {
  sample = Sample { text: `{ "a": 1, "b": [{ "a": 1 }, { "a": 1 }] }` }
  expect sample.set("b[1].a", "1e999").text == `{"a":1,"b":[{"a":1},{"a":1e999}]}`
  expect sample.set("c", 0.25).without("b").text == `{"a":1,"c":0.25}`
}

const cod_json: [u8] = embed "../examples/cod.json"

// The first example of README.md.
pub const cod = Sample { text: cod_json.utf8() else panic("the example is text") }

pub type Percent = Int where 0 <= it <= 100

// The example, with its start and its danger level at these percentages of the unfished stock.
pub fn cod_at(start: Percent, danger: Percent) -> Sample {
  cod
    .set("start.share_of_unfished", "{start}e-2")
    .set("collapse.below.share_of_unfished", "{danger}e-2")
}

// The example, short, and with a danger level that most rules fall below in only some trials.
pub fn risky_cod() -> Sample {
  cod
    .set("years", 12)
    .set("trials", 11)
    .set("collapse", `{ "below": { "tonnes": 50000 }, "limit": 0.5 }`)
}

// Puts fixed quotas in place of the rules. Each is named for its tonnes, as in "2000 t".
pub fn Sample.with_quotas(self, quotas: [Int]) -> Sample {
  @with_rules(quotas.map(tonnes => fixed_rule("{tonnes} t", tonnes)).join(", "))
}

// More recruits than the example has, so that its weights round differently.
pub fn Sample.with_extra_recruits(self, extra: u32) -> Sample {
  @set("breeding.curve.max_recruits", 20_000_000 + Int(extra))
}

// A stock with no luck in it, whose results can be worked out by hand. Unfished, it has 80 fish of
// each age, and each weighs a tonne.
pub const calm = Sample { text: calm_json }

const calm_json = `
  {
    "years": 3,
    "trials": 4,
    "ages": [
      { "survival": 0.5, "weight_kg": 1000, "maturity": 0, "catchability": 0 },
      { "survival": 0.5, "weight_kg": 1000, "maturity": 1, "catchability": 1 }
    ],
    "breeding": {
      "curve": { "shape": "hockey_stick", "max_recruits": 80, "bend_tonnes": 40 },
      "noise": { "cv": 0 }
    },
    "survey": { "noise": { "cv": 0 }, "delay_years": 1 },
    "opening_quota": 16,
    "collapse": { "below": { "tonnes": 45 }, "limit": 0.25 },
    "rules": [
      { "name": "greedy", "method": { "type": "fixed", "tonnes": 100 } },
      { "name": "modest", "method": { "type": "fixed", "tonnes": 10 } },
      { "name": "half", "method": { "type": "proportional", "rate": 0.5 } }
    ]
  }
  `

// A stock of one age with no luck in it. Each fish weighs a tonne, and the surveys aren't late.
pub fn one_age(rules: Str, fish: Int, recruits: Int, quota: Int) -> Sample {
  Sample { text: one_age_json }
    .set("breeding.curve.max_recruits", recruits)
    .set("start.fish", [fish])
    .set("opening_quota", quota)
    .with_rules(rules)
}

const one_age_json = `
  {
    "years": 1,
    "trials": 1,
    "ages": [{ "survival": 0.5, "weight_kg": 1000, "maturity": 1, "catchability": 1 }],
    "breeding": { "curve": { "shape": "hockey_stick", "bend_tonnes": 1 }, "noise": { "cv": 0 } },
    "start": {},
    "survey": { "noise": { "cv": 0 }, "delay_years": 0 },
    "collapse": { "below": { "tonnes": 100 }, "limit": 0 }
  }
  `

// Six years of a stock that starts with `adults` t, and whose danger level is 100 t. Left alone
// from 90 t, it ends the first four years at 125, 62.5, 131.25 and 165.625 t.
pub fn stock_with_a_gap(adults: Int, rebuild_years: Int) -> Sample {
  Sample { text: gap_json }
    .set("start.fish", [0, 160, adults])
    .set("collapse.rebuild_years", rebuild_years)
}

const gap_json = `
  {
    "years": 6,
    "trials": 1,
    "ages": [
      { "survival": 0.5, "weight_kg": 1000, "maturity": 0, "catchability": 1 },
      { "survival": 0.5, "weight_kg": 1000, "maturity": 0, "catchability": 1 },
      { "survival": 0.5, "weight_kg": 1000, "maturity": 1, "catchability": 1 }
    ],
    "breeding": {
      "curve": { "shape": "hockey_stick", "max_recruits": 400, "bend_tonnes": 1 },
      "noise": { "cv": 0 }
    },
    "start": {},
    "survey": { "noise": { "cv": 0 }, "delay_years": 0 },
    "opening_quota": 0,
    "collapse": { "below": { "tonnes": 100 }, "limit": 0 },
    "rules": [
      { "name": "Closed", "method": { "type": "fixed", "tonnes": 0 } },
      { "name": "Fixed 60 t", "method": { "type": "fixed", "tonnes": 60 } }
    ]
  }
  `

pub fn fixed_rule(name: Str, tonnes: Int) -> Text {
  Sample { text: `{ "method": { "type": "fixed" } }` }
    .set("name", json.quote(name))
    .set("method.tonnes", tonnes).text
}

// Two rules that several tests list.
pub const closed = `{ "name": "Closed", "method": { "type": "fixed", "tonnes": 0 } }`
pub const quarter = `{ "name": "Quarter", "method": { "type": "proportional", "rate": 0.25 } }`
