import ./amounts { TooLarge }
import ./breeding { Shape }
import ./quota_rules { Ramp }
import ./samples { calm, calm_with, cod, with_stresses }
import ./stresses { unstressed }

fn mistake_in(source: Str) -> Text {
  _ = parse(source) catch Invalid(e) { return "{e.path}: {e.reason}" }
  "none"
}

fn mistake(before: Str, after: Str) -> Text { mistake_in(calm_with(before, after)) }

test "each setting of the example goes where it belongs" {
  scenario = parse(cod)
  expect (scenario.years, scenario.trials, scenario.seed, scenario.limit) == (50, 1000, 1, 0.05)
  expect scenario.fishery.programme == Programme { delay_years: 2, every_years: 1, bias: 1.1 }
  expect scenario.fishery.opening_quota == 12000.0
  expect scenario.odds == Odds {
    breeding: Noise { cv: 0.4, persistence: 0.3 },
    good_years: GoodYears { chance: 0.1, boost: 3.0 },
    survey: Noise { cv: 0.25, persistence: 0.4 },
  }

  expect scenario.rules[5] == Rule {
    name: "Ramp to 15%, steadied",
    method: :ramp(Ramp { rate: 0.15, closed_below: 35000.0, full_above: 90000.0 }),
    average_of: 2,
    max_change: 0.15,
    allow_rise_tonnes: 2000.0,
  }
}

test "so do the settings that the example leaves at their defaults" {
  source = calm_with(`"years": 3`, `"years": 3, "seed": -9`)
    .replace(`"delay_years": 1`, `"delay_years": 1, "every_years": 5`)
  scenario = parse(source)
  expect (scenario.years, scenario.trials, scenario.seed) == (3, 4, -9)
  expect scenario.fishery.programme == Programme { delay_years: 1, every_years: 5, bias: 1.0 }
}

test "settings that are left out have the defaults in README.md" {
  scenario = parse(calm_with(`"years": 3,`, "").replace(`"trials": 4,`, ""))
  expect (scenario.years, scenario.trials, scenario.seed) == (50, 1000, 1)
  expect scenario.fishery.programme == Programme { delay_years: 1, every_years: 1, bias: 1.0 }
  expect scenario.odds.good_years.chance == 0.0
  expect scenario.odds.breeding.persistence == 0.0
  expect scenario.rules[0].allow_rise_tonnes == 0.0
  expect scenario.rebuild_years == 1
}

test "the stock starts unfished, at a share of that, or with given numbers" {
  (start, fish) = each(
    ("", [80.0, 80.0]),
    (`"start": { "share_of_unfished": 0.25 },`, [20.0, 20.0]),
    (`"start": { "fish": [3, 4] },`, [3.0, 4.0]),
  )
  expect parse(calm_with(`"years": 3,`, start)).fishery.start.fish == fish
}

test "a start that's written as a percentage is refused" {
  expect mistake(`"years": 3`, `"start": { "share_of_unfished": 50 }`)
    == "start.share_of_unfished: must be from 0 to 1"
}

type Hundredths = Int where -200 <= it <= 10_000

test "every kind of share is accepted from 0 to 1, and refused otherwise" (drawn: Hundredths) {
  (setting, path) = each(
    (`"survival": 0.55`, "ages[0].survival"),
    (`"maturity": 0.1`, "ages[1].maturity"),
    (`"catchability": 0.05`, "ages[0].catchability"),
    (`"persistence": 0.3`, "breeding.noise.persistence"),
    (`"chance": 0.1`, "breeding.good_years.chance"),
    (`"share_of_unfished": 0.5`, "start.share_of_unfished"),
    (`"persistence": 0.4`, "survey.noise.persistence"),
    (`"share_of_unfished": 0.15`, "collapse.below.share_of_unfished"),
    (`"limit": 0.05`, "collapse.limit"),
    (`"max_change": 0.15`, "rules[5].max_change"),
  )

  // A stock whose young all die has no unfished level, so it's given a start and a danger level.
  var source: Text = cod.utf8() else panic("the example is text")
  if setting.starts_with(`"survival"`) {
    source = source
      .replace(`"share_of_unfished": 0.5`, `"fish": [1, 1, 1, 1, 1, 1, 1]`)
      .replace(`"share_of_unfished": 0.15`, `"tonnes": 1`)
  }

  for hundredths in [drawn, -1, 0, 100, 101] {
    changed = source.replace(setting, "{setting.cut(':').0}: {F64(hundredths) / 100.0}")
    expect mistake_in(changed)
      == if 0 <= hundredths <= 100 { "none" } else { "{path}: must be from 0 to 1" }
  }
}

test "every rate is accepted from 0 to 2, and every cv from 0 to 3" (drawn: Hundredths) {
  (setting, path) = each(
    (`"proportional", "rate": 0.12`, "rules[2].method.rate"),
    (`"ramp", "rate": 0.15`, "rules[4].method.rate"),
    (`"escapement", "rate": 0.2`, "rules[6].method.rate"),
    (`"cv": 0.4`, "breeding.noise.cv"),
    (`"cv": 0.25`, "survey.noise.cv"),
  )
  (most, hint) = if path.ends_with("rate") { (2.0, "12% as 0.12") } else { (3.0, "40% as 0.4") }

  source = cod.utf8() else panic("the example is text")
  for number in [F64(drawn) / 100.0, -0.01, 0.0, most, most + 5e-16, 1e308] {
    found = mistake_in(source.replace(setting, "{setting.cut(':').0}: {number}"))
    if number < 0.0 {
      expect found == "{path}: must be 0 or more"
    } else if number > most {
      expect found == "{path}: can't be more than {most}. Write {hint}"
    } else {
      expect found == "none"
    }
  }
}

test "a bias is above 0 and at most 10" {
  (bias, expected) = each(
    ("-1", "survey.bias: must be more than 0"),
    ("0", "survey.bias: must be more than 0"),
    ("5e-324", "none"),
    ("10", "none"),
    ("10.000000000000002", "survey.bias: can't be more than 10. Write 110% as 1.1"),
  )
  expect mistake(`"delay_years": 1`, `"delay_years": 1, "bias": ` + bias) == expected
}

test "a boost has no upper limit" {
  expect mistake(`"curve"`, `"good_years": { "chance": 0.1, "boost": 1e300 }, "curve"`) == "none"
}

test "the danger level is in tonnes, or a share of the unfished breeding stock" {
  expect parse(calm).danger_tonnes == 45.0
  expect parse(calm_with(`"tonnes": 45`, `"share_of_unfished": 0.25`)).danger_tonnes == 20.0
}

test "a depleted start doesn't lower the danger level" {
  source = calm_with(`"tonnes": 45`, `"share_of_unfished": 0.25`)
    .replace(`"years": 3`, `"start": { "share_of_unfished": 0.5 }`)
  expect parse(source).danger_tonnes == 20.0
}

type Percent = Int where 0 <= it <= 100

test "a start and a danger level compare as their shares do" (
  shape: Shape,
  extra_recruits: u32,
  start: Percent,
  other: Percent,
) {
  danger = each(start, other)
  source = (cod.utf8() else panic("the example is text"))
    .replace("beverton_holt", shape.name)
    .replace("20000000", "{20_000_000 + Int(extra_recruits)}")
    .replace(`unfished": 0.5`, "unfished\": {start}e-2")
    .replace(`unfished": 0.15`, "unfished\": {danger}e-2")
  scenario = parse(source)
  start_tonnes = scenario.fishery.start.breeding_tonnes()
  expect (start_tonnes < scenario.danger_tonnes) == (start < danger)
  expect (start_tonnes == scenario.danger_tonnes) == (start == danger)

  unfished = scenario.unfished_tonnes else panic("this stock can sustain itself")
  expect scenario.danger_tonnes.is_near(unfished * F64(danger) / 100.0, unfished * 1e-12)
}

test "the collapse limit is read exactly, and refused if it can't be" {
  expect parse(calm_with(`"limit": 0.25`, `"limit": 0.290000001`)).limit.units == 290_000_001
  expect mistake(`"limit": 0.25`, `"limit": 0.2999999999`).starts_with("collapse.limit: ")
}

test "rebuild_years goes where it belongs, and moves nothing else" {
  expect parse(calm_with(`"limit": 0.25`, `"limit": 0.25, "rebuild_years": 2`))
    == Scenario { ..parse(calm), rebuild_years: 2 }
}

test "a name is blank or repeated whatever kind of space pads it" {
  space = each(" ", "\u{A0}", "\u{3000}")
  expect mistake("modest", space) == "rules[1].name: can't be blank"
  expect mistake("modest", "greedy{space}") == "rules[1].name: is the name of an earlier rule"
}

test "a name is blank or repeated if it would be printed that way" {
  expect mistake("modest", "\u{200B}") == "rules[1].name: can't be blank"

  (first, second) = each(
    ("Take 12%", "Take\u{A0}12%"),
    ("M\u{E5}l", "Ma\u{30A}l"),
    ("greedy", "greedy\u{200E}"),
    (`a\tb`, `a\u0001b`),
  )
  expect mistake_in(calm_with("greedy", first).replace("modest", second))
    == "rules[1].name: is the name of an earlier rule"
}

fn are_accepted(names: [Text]) -> Bool {
  check_names(names, "rules", "rule") catch _ { return false }
  true
}

// Two spellings that a reader can't tell apart, and the ink that they leave on the page.
table Glyph | one: Str   | other: Str         | ink: Str {
  small     | "a"        | "a\u{AD}"          | "a"
  capital   | "A"        | "\u{200E}A"        | "A"
  accented  | "\u{E5}"   | "a\u{30A}"         | "\u{E5}"
  split     | "\u{E9}"   | "e\u{200B}\u{301}" | "\u{E9}"
  sign      | "%"        | "%\u{FE0F}"        | "%"
  space     | " "        | "\u{A0}"           | ""
  thin      | "\u{2009}" | "\u{202F}"         | ""
  control   | "\t"       | "\u{1}"            | ""
  direction | "\u{202E}" | "\u{FFFD}"         | ""
  hidden    | ""         | "\u{FEFF}"         | ""
}

fn ink_of(glyphs: [Glyph]) -> Text { glyphs.map(glyph => glyph.ink).join("") }

test "names are accepted only if a reader can tell them apart" (
  glyphs: List<Glyph>,
  others: List<Glyph>,
) {
  name = glyphs.map(glyph => glyph.one).join("")
  expect not are_accepted([name, glyphs.map(glyph => glyph.other).join("")])
  expect are_accepted([name]) == (ink_of(glyphs) != "")

  if "" != ink_of(glyphs) and ink_of(glyphs) != ink_of(others) and ink_of(others) != "" {
    expect are_accepted([name, others.map(glyph => glyph.other).join("")])
  }
}

test "any name is the same name as the report's spelling of it" (name: Text, odd: Char) {
  typed = "a{odd}{name}b"
  printed = unicode.format_table([[typed]], [])
  expect not are_accepted([typed, printed.trim_suffix("\n")])
}

test "a stock that dies out anyway can be studied, but not in shares of its unfished level" {
  dying = calm_with(`"bend_tonnes": 40`, `"bend_tonnes": 400`)
  with_start = dying.replace(`"years": 3`, `"start": { "fish": [3, 4] }`)
  expect parse(with_start).unfished_tonnes is none
  expect mistake_in(dying).starts_with("start: there's no unfished level")
  expect mistake_in(with_start.replace(`"tonnes": 45`, `"share_of_unfished": 0.2`))
    .starts_with("collapse.below: there's no unfished level")
}

test mistake {
  `"years": 3`, `"years": 0`               => "years: must be 1 or more"
  `"years": 3`, `"years": 1000000`         => "none"
  `"trials": 4`, `"trials": 10000000`      => "none"
  `"trials": 4`, `"trails": 4`             => "trails: line 3: trails isn't allowed here. Did you mean trials?"
  `"maturity": 1`, `"maturity": 1.5`       => "ages[1].maturity: must be from 0 to 1"
  `"weight_kg": 1000`, `"weight_kg": 0`    => "ages[0].weight_kg: must be more than 0"
  `"survival": 0.5`, `"survival": 1`       => "ages[1].survival: must be below 1, or the oldest fish would never die"
  `"delay_years": 1`, `"delay_years": -1`  => "survey.delay_years: must be 0 or more"
  `"opening_quota": 16,`, ""               => "opening_quota: is needed"
  `"limit": 0.25`, `"limit": 5`            => "collapse.limit: must be from 0 to 1"
  `"rate": 0.5`, `"rate": -0.5`            => "rules[2].method.rate: must be 0 or more"
  `"rate": 0.5`, `"rate": 1e999`           => "rules[2].method.rate: is out of range"
  `"proportional"`, `"ramp", "closed_below": 9, "full_above": 8` => "rules[2].method: closed_below can't be more than full_above"
  `"proportional"`, `"guess"`              => "rules[2].method.type: must be fixed, proportional, ramp or escapement"
  `"modest"`, `" "`                        => "rules[1].name: can't be blank"
  `"modest"`, `"greedy"`                   => "rules[1].name: is the name of an earlier rule"
  `"years": 3`, `"start": { "fish": [3] }` => "start.fish: must have one number for each age"
}

test "allow_rise_tonnes is 0 or more, and above 0 it needs a max_change" {
  (settings, expected) = each(
    (`"allow_rise_tonnes": 0`, "none"),
    (`"allow_rise_tonnes": 50, "max_change": 0`, "none"),
    (`"allow_rise_tonnes": 50`, "rules[1]: allow_rise_tonnes needs a max_change"),
    (`"allow_rise_tonnes": -1, "max_change": 1`, "rules[1].allow_rise_tonnes: must be 0 or more"),
  )
  expect mistake(`"modest"`, `"modest", ` + settings) == expected
}

test "there has to be a rule" {
  expect mistake_in(calm.cut_text(`"rules"`).0 + `"rules": [] }`)
    == "rules: must have at least one rule"
}

test "an unfished stock that no float can hold is refused" {
  expect parse(calm_with(`"max_recruits": 80`, `"max_recruits": 1e308`)) fails TooLarge {}
}

const storm = `
  { "name": "Storm", "from_year": 2, "to_year": 7, "recruits_times": 1.5, "survival_times": 0.5,
    "survey_bias": 1.25, "extra_delay_years": 3, "limit": 0.75 }
  `

test "each setting of a stress goes where it belongs, or has its default" {
  stress = Stress {
    from_year: 2,
    to_year: 7,
    recruits_times: 1.5,
    survival_times: 0.5,
    survey_bias: 1.25,
    extra_delay_years: 3,
  }

  expect parse(with_stresses(calm, storm + `, { "name": "Plain" }`)).stress_tests == [
    StressTest { name: "Storm", stress, limit: 0.75 },
    StressTest { name: "Plain", stress: unstressed, limit: 0.25 },
  ]
}

test "a stress doesn't move the start, the unfished level, the danger level or anything else" {
  source = with_stresses(cod.utf8() else panic("the example is text"), each("", storm))
  expect Scenario { ..parse(source), stress_tests: [] } == parse(cod)
}

// Returns the mistake in a second stress that has these settings.
fn stress_mistake(settings: Str) -> Text {
  mistake_in(with_stresses(calm, storm + `, { "name": "Other", ` + settings + `}`))
}

test stress_mistake {
  `"from_year": 0`               => "stresses[1].from_year: must be 1 or more"
  `"to_year": 0`                 => "stresses[1].to_year: must be 1 or more"
  `"from_year": 3, "to_year": 2` => "stresses[1].to_year: can't be before from_year"
  `"from_year": 3, "to_year": 3` => "none"
  `"recruits_times": -0.01`      => "stresses[1].recruits_times: must be from 0 to 2"
  `"recruits_times": 0`          => "none"
  `"recruits_times": 2`          => "none"
  `"recruits_times": 2.01`       => "stresses[1].recruits_times: must be from 0 to 2"
  `"survival_times": -0.01`      => "stresses[1].survival_times: must be from 0 to 1"
  `"survival_times": 0`          => "none"
  `"survival_times": 1`          => "none"
  `"survival_times": 1.01`       => "stresses[1].survival_times: must be from 0 to 1"
  `"survey_bias": 0`             => "stresses[1].survey_bias: must be more than 0"
  `"survey_bias": 10`            => "none"
  `"survey_bias": 10.01`         => "stresses[1].survey_bias: can't be more than 10. Write 110% as 1.1"
  `"extra_delay_years": -1`      => "stresses[1].extra_delay_years: must be 0 or more"
  `"extra_delay_years": 0`       => "none"
  `"extra_delay_years": 1.5`     => "stresses[1].extra_delay_years: must be a whole number"
  `"limit": 1.01`                => "stresses[1].limit: must be from 0 to 1"
}

expect stress_mistake(`"limit": 0.2999999999`).starts_with("stresses[1].limit: ")
expect stress_mistake(`"bias": 2`).starts_with("stresses[1].bias: ")

test "a stress needs a name that no other stress has" {
  (entry, expected) = each(
    (`{}`, "stresses[1].name: is needed"),
    (`{ "name": " \u200B" }`, "stresses[1].name: can't be blank"),
    (`{ "name": "Storm\u00A0" }`, "stresses[1].name: is the name of an earlier stress"),
    (`{ "name": "storm" }`, "none"),
    (`{ "name": "greedy" }`, "none"),
  )
  expect mistake_in(with_stresses(calm, "{storm}, {entry}")) == expected
}
