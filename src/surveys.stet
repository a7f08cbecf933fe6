// The only link between the true stock and the rules: imperfect estimates, published late.
import ./amounts { Amount, Positive, checked }

pub type Count = Int where it >= 1, "must be 1 or more"
pub type Delay = Int where it >= 0, "must be 0 or more"

pub data Programme {
  delay_years: Delay,  // from a survey to the first quota that may use it
  every_years: Count,  // from one survey to the next
  bias: Positive,      // the average estimate, as a multiple of the truth
}

// An estimate of the breeding stock at the start of a year.
pub data Survey { year: Size, tonnes: Amount }

// What managers know in a year, oldest first. Only an Office can make one.
pub type Published {
  pub readonly year: Size,
  pub readonly delay_years: Delay,
  pub readonly surveys: [Survey],
}
  claim every survey in @surveys { survey.year + @delay_years <= @year }

// Holds every survey that has been made, and gives out only those that are due.
pub type Office {
  pub readonly programme: Programme,
  pub readonly year: Size = 0,
  surveys: List<Survey> = [],
  published_count: Size = 0,
} where published_count <= surveys.size
  // A survey is published as soon as its delay is over, and no sooner.
  claim every at, survey in @surveys {
    (at < @published_count) == (survey.year + @programme.delay_years <= @year)
  }
  claim every survey in @surveys { survey.year <= @year }
  claim every i in 0..@surveys.size {
    every j in 0..i { @surveys[j].year < @surveys[i].year }
  }

pub fn Office.new(programme: Programme) -> Office { Office { programme } }

// Moves on to the next year, makes a survey if it's a survey year, and publishes any that's due.
// The first year is 1, and it has a survey.
pub fn Office.start_year(edit self, true_tonnes: Amount, error: Amount) {
  claim @programme == old @programme
  claim if succeeds { @year == old @year + 1 }

  if @year % @programme.every_years == 0 {
    tonnes = checked(true_tonnes * @programme.bias * error)
    @surveys.push(Survey { year: @year + 1, tonnes })
  }

  @year += 1
  if @surveys.get(@published_count) is some(next) and @year - next.year >= @programme.delay_years {
    @published_count += 1
  }
}

pub fn Office.published(self) -> Published {
  claim result.year == @year and result.delay_years == @programme.delay_years

  Published {
    year: @year,
    delay_years: @programme.delay_years,
    surveys: @surveys[..@published_count],
  }
}
