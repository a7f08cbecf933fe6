// Everything that chance decides in a trial. It's drawn before any rule acts and knows nothing of
// the rules, so they all meet the same years.
import json { Json }
import random { Rng }
import ./amounts { Amount, Share, checked }

// A coefficient of variation: a standard deviation over its mean.
pub type Cv = Amount where it <= 3.0, "can't be more than 3. Write 40% as 0.4"

// A lognormal factor whose average is 1.
pub data Noise is Json {
  cv: Cv,                    // its standard deviation
  persistence: Share = 0.0,  // the correlation between one year's logarithm and the next's
}

pub type Boost = F64 where 1.0 <= it <= F64.max_value(), "must be 1 or more"

// Each year has this chance of giving `boost` times the recruits of an ordinary year.
pub data GoodYears is Json { chance: Share, boost: Boost }

pub data Odds { breeding: Noise, good_years: GoodYears, survey: Noise }

// The factors by which a year's recruits and its survey differ from their averages.
pub data YearLuck { breeding: Amount, survey: Amount }

// A series of factors. `deviation` is the latest one, on a standard normal scale.
type Series { log_spread: Amount, persistence: Share, deviation: F64 }

fn Series.new(noise: Noise, edit rng: Rng) -> Series {
  log_spread = checked((noise.cv * noise.cv).log1p().sqrt())
  Series { log_spread, persistence: noise.persistence, deviation: rng.normal() }
}

fn Series.next(edit self, edit rng: Rng) -> Amount {
  fresh = (1.0 - @persistence * @persistence).sqrt() * rng.normal()
  @deviation = @persistence * @deviation + fresh
  checked((@log_spread * @deviation - @log_spread * @log_spread / 2.0).exp())
}

// The breeding curve is the average over good and ordinary years, so this factor averages 1 too.
fn GoodYears.draw(self, edit rng: Rng) -> Amount {
  average = 1.0 + @chance * (@boost - 1.0)
  factor = if rng.float() < @chance { @boost } else { 1.0 }
  checked(factor / average)
}

// Every year makes the same draws whatever the odds are, so that changing one setting leaves the
// rest of the luck as it was.
pub fn draw(odds: Odds, seed: Int, trial: Int, years: Size) -> List<YearLuck> {
  claim if succeeds { result.size == years }

  var rng = random.stream(seed, trial)
  var breeding = Series.new(odds.breeding, edit rng), survey = Series.new(odds.survey, edit rng)
  var luck = List<YearLuck>()
  luck.reserve(years)
  for _ in 0..years {
    good_year = odds.good_years.draw(edit rng)
    luck.push(YearLuck {
      breeding: checked(breeding.next(edit rng) * good_year),
      survey: survey.next(edit rng),
    })
  }

  luck
}
