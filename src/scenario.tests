import ./amounts { TooLarge }
import ./breeding { Shape }
import ./quota_rules { Ramp }
import ./samples { Percent, Sample, calm, cod, cod_at }
import ./stresses { unstressed }

fn parsed(sample: Sample) -> Scenario { parse(sample.text) }

fn mistake_in(sample: Sample) -> Text {
  _ = parsed(sample) catch Invalid(e) { return "{e.path}: {e.reason}" }
  "none"
}

// Returns the mistake in the calm scenario once one setting has this value.
fn mistake(path: Str, value: Str) -> Text { mistake_in(calm.set(path, value)) }

test "each setting of the example goes where it belongs" {
  scenario = parsed(cod)
  expect (scenario.years, scenario.trials, scenario.seed, scenario.limit) == (50, 1000, 1, 0.05)
  expect scenario.fishery.programme == Programme { delay_years: 2, every_years: 1, bias: 1.1 }
  expect scenario.fishery.opening_quota == 12000.0
  expect scenario.odds == Odds {
    breeding: Noise { cv: 0.4, persistence: 0.3 },
    good_years: GoodYears { chance: 0.1, boost: 3.0 },
    survey: Noise { cv: 0.25, persistence: 0.4 },
  }

  expect scenario.rules[5] == Rule {
    name: "Ramp to 15%, steadied",
    method: :ramp(Ramp { rate: 0.15, closed_below: 35000.0, full_above: 90000.0 }),
    average_of: 2,
    max_change: 0.15,
    allow_rise_tonnes: 2000.0,
  }
}

test "the settings that the example leaves at their defaults go where they belong" {
  scenario = parsed(calm.set("seed", -9).set("survey.every_years", 5))
  expect (scenario.years, scenario.trials, scenario.seed) == (3, 4, -9)
  expect scenario.fishery.programme == Programme { delay_years: 1, every_years: 5, bias: 1.0 }
}

test "settings that are left out have the defaults in README.md" {
  scenario = parsed(calm.without("years").without("trials"))
  expect (scenario.years, scenario.trials, scenario.seed) == (50, 1000, 1)
  expect scenario.fishery.programme == Programme { delay_years: 1, every_years: 1, bias: 1.0 }
  expect scenario.odds.good_years.chance == 0.0
  expect scenario.odds.breeding.persistence == 0.0
  expect scenario.rules[0].allow_rise_tonnes == 0.0
  expect scenario.danger.rebuild_years == 1
}

test "the stock starts unfished, at a share of that, or with given numbers" {
  (sample, fish) = each(
    (calm, [80.0, 80.0]),
    (calm.set("start", `{ "share_of_unfished": 0.25 }`), [20.0, 20.0]),
    (calm.set("start", `{ "fish": [3, 4] }`), [3.0, 4.0]),
  )
  expect parsed(sample).fishery.start.fish == fish
}

test "a start that's written as a percentage is refused" {
  expect mistake("start", `{ "share_of_unfished": 50 }`)
    == "start.share_of_unfished: must be from 0 to 1"
}

type Hundredths = Int where -200 <= it <= 10_000

test "every kind of share is accepted from 0 to 1, and refused otherwise" (drawn: Hundredths) {
  path = each(
    "ages[0].survival",
    "ages[1].maturity",
    "ages[0].catchability",
    "breeding.noise.persistence",
    "breeding.good_years.chance",
    "start.share_of_unfished",
    "survey.noise.persistence",
    "collapse.below.share_of_unfished",
    "collapse.limit",
    "rules[5].max_change",
  )

  // A stock whose young all die has no unfished level, so it's given a start and a danger level.
  sample = if path == "ages[0].survival" {
    cod.set("start", `{ "fish": [1, 1, 1, 1, 1, 1, 1] }`).set("collapse.below", `{ "tonnes": 1 }`)
  } else {
    cod
  }

  for hundredths in [drawn, -1, 0, 100, 101] {
    expect mistake_in(sample.set(path, F64(hundredths) / 100.0))
      == if 0 <= hundredths <= 100 { "none" } else { "{path}: must be from 0 to 1" }
  }
}

test "every rate is accepted from 0 to 2, and every cv from 0 to 3" (drawn: Hundredths) {
  path = each(
    "rules[2].method.rate",
    "rules[4].method.rate",
    "rules[6].method.rate",
    "breeding.noise.cv",
    "survey.noise.cv",
  )
  (most, hint) = if path.ends_with("rate") { (2.0, "12% as 0.12") } else { (3.0, "40% as 0.4") }

  for number in [F64(drawn) / 100.0, -0.01, 0.0, most, most + 5e-16, 1e308] {
    found = mistake_in(cod.set(path, number))
    if number < 0.0 {
      expect found == "{path}: must be 0 or more"
    } else if number > most {
      expect found == "{path}: can't be more than {most}. Write {hint}"
    } else {
      expect found == "none"
    }
  }
}

test "a bias is above 0 and at most 10" {
  (bias, expected) = each(
    ("-1", "survey.bias: must be more than 0"),
    ("0", "survey.bias: must be more than 0"),
    ("5e-324", "none"),
    ("10", "none"),
    ("10.000000000000002", "survey.bias: can't be more than 10. Write 110% as 1.1"),
  )
  expect mistake("survey.bias", bias) == expected
}

test "a boost has no upper limit" {
  expect mistake("breeding.good_years", `{ "chance": 0.1, "boost": 1e300 }`) == "none"
}

test "the danger level is in tonnes, or a share of the unfished breeding stock" {
  expect parsed(calm).danger.level == 45.0
  expect parsed(calm.set("collapse.below", `{ "share_of_unfished": 0.25 }`)).danger.level == 20.0
}

test "a depleted start doesn't lower the danger level" {
  sample = calm
    .set("collapse.below", `{ "share_of_unfished": 0.25 }`)
    .set("start", `{ "share_of_unfished": 0.5 }`)
  expect parsed(sample).danger.level == 20.0
}

test "a start and a danger level compare as their shares do" (
  shape: Shape,
  extra_recruits: u32,
  start: Percent,
  other: Percent,
) {
  danger = each(start, other)
  sample = cod_at(start, danger)
    .set("breeding.curve.shape", json.quote(shape.name))
    .with_extra_recruits(extra_recruits)
  scenario = parsed(sample)
  start_tonnes = scenario.fishery.start.breeding_tonnes()
  expect (start_tonnes < scenario.danger.level) == (start < danger)
  expect (start_tonnes == scenario.danger.level) == (start == danger)

  unfished = scenario.unfished_tonnes else panic("this stock can sustain itself")
  expect scenario.danger.level.is_near(unfished * F64(danger) / 100.0, unfished * 1e-12)
}

test "the collapse limit is read exactly, and refused if it can't be" {
  expect parsed(calm.set("collapse.limit", "0.290000001")).limit.units == 290_000_001
  expect mistake("collapse.limit", "0.2999999999").starts_with("collapse.limit: ")
}

test "rebuild_years goes where it belongs, and moves nothing else" {
  expect parsed(calm.set("collapse.rebuild_years", 2))
    == Scenario { ..parsed(calm), danger: Danger { level: 45.0, rebuild_years: 2 } }
}

fn mistake_in_names(first: Str, second: Str) -> Text {
  mistake_in(calm.set("rules[0].name", json.quote(first)).set("rules[1].name", json.quote(second)))
}

test "a name is blank or repeated whatever kind of space pads it" {
  space = each(" ", "\u{A0}", "\u{3000}")
  expect mistake_in_names("greedy", space) == "rules[1].name: can't be blank"
  expect mistake_in_names("greedy", "greedy{space}")
    == "rules[1].name: is the name of an earlier rule"
}

test "a name is blank or repeated if it would be printed that way" {
  expect mistake_in_names("greedy", "\u{200B}") == "rules[1].name: can't be blank"

  (first, second) = each(
    ("Take 12%", "Take\u{A0}12%"),
    ("M\u{E5}l", "Ma\u{30A}l"),
    ("greedy", "greedy\u{200E}"),
    ("a\tb", "a\u{1}b"),
  )
  expect mistake_in_names(first, second) == "rules[1].name: is the name of an earlier rule"
}

fn are_accepted(names: [Text]) -> Bool {
  check_names(names, "rules", "rule") catch _ { return false }
  true
}

// Two spellings that a reader can't tell apart, and the ink that they leave on the page.
table Glyph | one: Str   | other: Str         | ink: Str {
  small     | "a"        | "a\u{AD}"          | "a"
  capital   | "A"        | "\u{200E}A"        | "A"
  accented  | "\u{E5}"   | "a\u{30A}"         | "\u{E5}"
  split     | "\u{E9}"   | "e\u{200B}\u{301}" | "\u{E9}"
  sign      | "%"        | "%\u{FE0F}"        | "%"
  space     | " "        | "\u{A0}"           | ""
  thin      | "\u{2009}" | "\u{202F}"         | ""
  control   | "\t"       | "\u{1}"            | ""
  direction | "\u{202E}" | "\u{FFFD}"         | ""
  hidden    | ""         | "\u{FEFF}"         | ""
}

fn ink_of(glyphs: [Glyph]) -> Text { glyphs.map(glyph => glyph.ink).join("") }

test "names are accepted only if a reader can tell them apart" (
  glyphs: List<Glyph>,
  others: List<Glyph>,
) {
  name = glyphs.map(glyph => glyph.one).join("")
  expect not are_accepted([name, glyphs.map(glyph => glyph.other).join("")])
  expect are_accepted([name]) == (ink_of(glyphs) != "")

  if "" != ink_of(glyphs) and ink_of(glyphs) != ink_of(others) and ink_of(others) != "" {
    expect are_accepted([name, others.map(glyph => glyph.other).join("")])
  }
}

test "any name is the same name as the report's spelling of it" (name: Text, odd: Char) {
  typed = "a{odd}{name}b"
  printed = unicode.format_table([[typed]], [])
  expect not are_accepted([typed, printed.trim_suffix("\n")])
}

test "a stock that dies out anyway can be studied, but not in shares of its unfished level" {
  dying = calm.set("breeding.curve.bend_tonnes", 400)
  with_start = dying.set("start", `{ "fish": [3, 4] }`)
  expect parsed(with_start).unfished_tonnes is none
  expect mistake_in(dying).starts_with("start: there's no unfished level")
  expect mistake_in(with_start.set("collapse.below", `{ "share_of_unfished": 0.2 }`))
    .starts_with("collapse.below: there's no unfished level")
}

test mistake {
  "years", "0"                      => "years: must be 1 or more"
  "years", "1000000"                => "none"
  "trials", "10000000"              => "none"
  "ages[1].maturity", "1.5"         => "ages[1].maturity: must be from 0 to 1"
  "ages[0].weight_kg", "0"          => "ages[0].weight_kg: must be more than 0"
  "ages[0].survival", "1"           => "none"
  "ages[1].survival", "1"           => "ages[1].survival: must be below 1, or the oldest fish would never die"
  "survey.delay_years", "-1"        => "survey.delay_years: must be 0 or more"
  "collapse.limit", "5"             => "collapse.limit: must be from 0 to 1"
  "rules[2].method.rate", "-0.5"    => "rules[2].method.rate: must be 0 or more"
  "rules[2].method.rate", "1e999"   => "rules[2].method.rate: is out of range"
  "rules[2].method.type", `"guess"` => "rules[2].method.type: must be fixed, proportional, ramp or escapement"
  "rules[1].name", `" "`            => "rules[1].name: can't be blank"
  "rules[1].name", `"greedy"`       => "rules[1].name: is the name of an earlier rule"
  "rules", "[]"                     => "rules: must have at least one rule"
  "start", `{ "fish": [3] }`        => "start.fish: must have one number for each age"
}

test "a missing setting is named" {
  expect mistake_in(calm.without("opening_quota")) == "opening_quota: is needed"
}

test "a misspelled setting is refused with its line, and a suggestion" {
  expect mistake_in(Sample { text: "\{\n  \"years\": 3,\n  \"trails\": 4\n}" })
    == "trails: line 3: trails isn't allowed here. Did you mean trials?"
}

test "a ramp can't close above its full_above" {
  ramp = `{ "type": "ramp", "closed_below": 9, "full_above": 8, "rate": 0.5 }`
  expect mistake("rules[2].method", ramp)
    == "rules[2].method: closed_below can't be more than full_above"
}

test "allow_rise_tonnes is 0 or more, and above 0 it needs a max_change" {
  rise = "rules[1].allow_rise_tonnes"
  expect mistake(rise, "0") == "none"
  expect mistake(rise, "50") == "rules[1]: allow_rise_tonnes needs a max_change"
  expect mistake_in(calm.set(rise, 50).set("rules[1].max_change", 0)) == "none"
  expect mistake_in(calm.set(rise, -1).set("rules[1].max_change", 1)) == "{rise}: must be 0 or more"
}

test "an unfished stock that no float can hold is refused" {
  expect parsed(calm.set("breeding.curve.max_recruits", "1e308")) fails TooLarge {}
}

const storm = `
  { "name": "Storm", "from_year": 2, "to_year": 7, "recruits_times": 1.5, "survival_times": 0.5,
    "survey_bias": 1.25, "extra_delay_years": 3, "limit": 0.75 }
  `

test "each setting of a stress goes where it belongs, or has its default" {
  stress = Stress {
    name: "Storm",
    from_year: 2,
    to_year: 7,
    recruits_times: 1.5,
    survival_times: 0.5,
    survey_bias: 1.25,
    extra_delay_years: 3,
    limit: 0.75,
  }

  scenario = parsed(calm.with_stresses(storm + `, { "name": "Plain" }`))
  expect scenario.stresses == [stress, Stress { ..unstressed, name: "Plain" }]
  expect scenario.stresses.map(each => scenario.limit_under(each)) == [0.75, 0.25]
}

test "a stress doesn't move the start, the unfished level, the danger level or anything else" {
  sample = cod.with_stresses(each("", storm))
  expect Scenario { ..parsed(sample), stresses: [] } == parsed(cod)
}

// Returns the mistake in a second stress that has these settings.
fn stress_mistake(settings: Str) -> Text {
  mistake_in(calm.with_stresses(storm + `, { "name": "Other", ` + settings + `}`))
}

test stress_mistake {
  `"from_year": 0`               => "stresses[1].from_year: must be 1 or more"
  `"to_year": 0`                 => "stresses[1].to_year: must be 1 or more"
  `"from_year": 3, "to_year": 2` => "stresses[1].to_year: can't be before from_year"
  `"from_year": 3, "to_year": 3` => "none"
  `"recruits_times": -0.01`      => "stresses[1].recruits_times: must be from 0 to 2"
  `"recruits_times": 0`          => "none"
  `"recruits_times": 2`          => "none"
  `"recruits_times": 2.01`       => "stresses[1].recruits_times: must be from 0 to 2"
  `"survival_times": -0.01`      => "stresses[1].survival_times: must be from 0 to 1"
  `"survival_times": 0`          => "none"
  `"survival_times": 1`          => "none"
  `"survival_times": 1.01`       => "stresses[1].survival_times: must be from 0 to 1"
  `"survey_bias": 0`             => "stresses[1].survey_bias: must be more than 0"
  `"survey_bias": 10`            => "none"
  `"survey_bias": 10.01`         => "stresses[1].survey_bias: can't be more than 10. Write 110% as 1.1"
  `"extra_delay_years": -1`      => "stresses[1].extra_delay_years: must be 0 or more"
  `"extra_delay_years": 0`       => "none"
  `"extra_delay_years": 1.5`     => "stresses[1].extra_delay_years: must be a whole number"
  `"to_year": 0, "limit": 2`     => "stresses[1].to_year: must be 1 or more"
  `"limit": 2, "to_year": 0`     => "stresses[1].limit: must be from 0 to 1"
  `"limit": 1.01`                => "stresses[1].limit: must be from 0 to 1"
}

expect stress_mistake(`"limit": 0.2999999999`).starts_with("stresses[1].limit: ")
expect stress_mistake(`"bias": 2`).starts_with("stresses[1].bias: ")

test "a stress needs a name that no other stress has" {
  (entry, expected) = each(
    (`{}`, "stresses[1].name: is needed"),
    (`{ "name": " \u200B" }`, "stresses[1].name: can't be blank"),
    (`{ "name": "Storm\u00A0" }`, "stresses[1].name: is the name of an earlier stress"),
    (`{ "name": "storm" }`, "none"),
    (`{ "name": "greedy" }`, "none"),
  )
  expect mistake_in(calm.with_stresses("{storm}, {entry}")) == expected
}
