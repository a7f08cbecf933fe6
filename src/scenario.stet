// Reads the user's scenario file, and checks that it describes a study that can be run.
import json { Json }
import unicode
import ./amounts { Amount, Count, Limit, Share }
import ./breeding { Curve }
import ./danger { Danger }
import ./luck { GoodYears, Noise, Odds }
import ./quota_rules { Rule }
import ./sizes { SizeSetting, Trials, Years }
import ./stock { Ages, Stock }
import ./stresses { Stress }
import ./surveys { Bias, Delay, Programme }
import ./trial { Fishery }

pub data Scenario {
  years: Years,
  trials: Trials,
  seed: Int,
  fishery: Fishery,
  odds: Odds,
  unfished_tonnes: Amount?,  // none if the stock dies out even without fishing
  danger: Danger,
  limit: Limit,
  rules: List<Rule>,
  stresses: List<Stress>,
}

data File is Json {
  years: Years = 50,
  trials: Trials = 1000,
  seed: Int = 1,
  ages: Ages,
  breeding: Breeding,
  start: Start = :share_of_unfished(1.0),
  survey: Surveying,
  opening_quota: Amount,
  collapse: Collapse,
  rules: List<Rule>,
  stresses: List<Stress> = [],
}

data Breeding {
  curve: Curve,
  noise: Noise,
  good_years: GoodYears = GoodYears { chance: 0.0, boost: 1.0 },
}

type Start = share_of_unfished(Share) | fish(List<Amount>)

data Surveying { noise: Noise, bias: Bias = 1.0, delay_years: Delay, every_years: Count = 1 }

data Collapse { below: Level, limit: Limit, rebuild_years: Count = 1 }

type Level = share_of_unfished(Share) | tonnes(Amount)

// `path` says where in the file the mistake is, as in rules[2].name.
pub data Invalid { path: Text, reason: Text }

fn invalid(path: Str, reason: Str) -> Invalid { Invalid { path, reason } }

// The start and the danger level both come from here, so that equal shares round to equal weights.
fn part_of_unfished(unfished: Stock?, share: Share, path: Str) -> Stock {
  full = unfished else fail invalid(
    path,
    "there's no unfished level, since this stock dies out even without fishing",
  )

  Stock.new(full.ages, full.fish.map(fish => fish * share))
}

// Returns the words that a reader sees when the report's table prints a name. The table puts U+FFFD
// in place of each control character, so that only counts as a gap.
fn as_read(name: Str) -> Text {
  var visible = ""
  for c in unicode.format_table([[name]], []).chars {
    if unicode.is_default_ignorable(c) { continue }
    visible.push_char(if c == '\u{FFFD}' { ' ' } else { c })
  }

  unicode.words(unicode.nfc(visible)).join(" ")
}

// `path` is the list that the names are from, and `noun` is the word for one of its entries.
fn check_names(typed_names: [Text], path: Str, noun: Str) {
  var names = Set<Text>()
  for at, typed in typed_names {
    name = as_read(typed)
    if name.is_empty() { fail invalid("{path}[{at}].name", "can't be blank") }
    if names.has(name) {
      fail invalid("{path}[{at}].name", "is the name of an earlier {noun}")
    }

    names.add(name)
  }
}

fn Start.stock(self, ages: Ages, unfished: Stock?) -> Stock {
  match self {
    :fish(fish) => {
      if fish.size != ages.size {
        fail invalid("start.fish", "must have one number for each age")
      }

      Stock.new(ages, fish)
    }
    :share_of_unfished(share) => part_of_unfished(unfished, share, "start")
  }
}

fn Level.in_tonnes(self, unfished: Stock?) -> Amount {
  match self {
    :tonnes(tonnes) => tonnes
    :share_of_unfished(share) =>
      part_of_unfished(unfished, share, "collapse.below").breeding_tonnes()
  }
}

// Gives the limit of a size that was refused for being too large to read.
fn overflow_reason(refusal: json.Error, source: [u8]) -> Text? {
  if refusal.cause is not :invalid { return none }

  setting = try SizeSetting.from_name(refusal.path)
  value_at = try refusal.offset
  setting.overflow_reason(source[value_at..])
}

pub fn parse(source: [u8]) -> Scenario {
  file = json.decode_strict<File>(source, accepts_non_finite: false) catch e {
    fail invalid(e.path, overflow_reason(e, source) else "{e.reason}")
  }

  if file.rules.is_empty() { fail invalid("rules", "must have at least one rule") }
  check_names(file.rules.map(rule => rule.name), "rules", "rule")
  check_names(file.stresses.map(stress => stress.name), "stresses", "stress")
  oldest = file.ages.size - 1
  if file.ages[oldest].survival == 1.0 {
    fail invalid("ages[{oldest}].survival", "must be below 1, or the oldest fish would never die")
  }

  unfished = file.breeding.curve.unfished_stock(file.ages)
  survey = file.survey
  scenario = Scenario {
    years: file.years,
    trials: file.trials,
    seed: file.seed,
    fishery: Fishery {
      start: file.start.stock(file.ages, unfished),
      curve: file.breeding.curve,
      programme: Programme {
        delay_years: survey.delay_years,
        every_years: survey.every_years,
        bias: survey.bias,
      },
      opening_quota: file.opening_quota,
    },
    odds: Odds {
      breeding: file.breeding.noise,
      good_years: file.breeding.good_years,
      survey: survey.noise,
    },
    unfished_tonnes: unfished.map(stock => stock.breeding_tonnes()),
    danger: Danger {
      level: file.collapse.below.in_tonnes(unfished),
      rebuild_years: file.collapse.rebuild_years,
    },
    limit: file.collapse.limit,
    rules: file.rules,
    stresses: file.stresses,
  }

  if scenario.stresses.find_where(stress => stress.to_year < stress.from_year) is some(at) {
    fail invalid("stresses[{at}].to_year", "can't be before from_year")
  }

  scenario
}

// This isn't part of `parse`, since the command line may still change the number of years.
pub fn Scenario.check_years(self) {
  too_late = "can't be after the last year, which is {@years}"
  if @danger.rebuild_years > @years { fail invalid("collapse.rebuild_years", too_late) }
  if @stresses.find_where(stress => stress.from_year > @years) is some(at) {
    fail invalid("stresses[{at}].from_year", too_late)
  }
}

pub fn Scenario.stress_named(self, name: Str) -> Stress? {
  wanted = as_read(name)
  @stresses.first_where(stress => as_read(stress.name) == wanted)
}

pub fn Scenario.limit_under(self, stress: Stress) -> Limit { stress.limit else @limit }
