// The only link between the true stock and the rules: imperfect estimates, published late.
import ./amounts { Amount, Positive, checked }

pub type Count = Int where it >= 1, "must be 1 or more"
pub type Delay = Int where it >= 0, "must be 0 or more"

// The average estimate, as a multiple of the truth.
pub type Bias = Positive where it <= 10.0, "can't be more than 10. Write 110% as 1.1"

pub data Programme {
  delay_years: Delay,  // from a survey to the first quota that may use it
  every_years: Count,  // from one survey to the next
  bias: Bias,
}

// An estimate of the breeding stock at the start of a year.
pub data Survey { year: Size, tonnes: Amount }

pub spec fn figures_of(surveys: [Survey]) -> [F64] { surveys.map(survey => F64(survey.tonnes)) }

// What managers know in a year, oldest first. Only an Office can make one.
pub type Published {
  pub readonly year: Size,
  pub readonly delay_years: Delay,
  pub readonly surveys: [Survey],
}
  claim every survey in @surveys { survey.year + @delay_years <= @year }

// The years that have a survey, from the first year to the one given.
pub spec fn survey_years(programme: Programme, through: Int) -> [Int] {
  claim every year in result {
    1 <= year <= through and (year - 1) % programme.every_years == 0
  }

  if through < 1 { return [] }
  earlier = survey_years(programme, through - 1)
  if (through - 1) % programme.every_years == 0 { earlier + [through] } else { earlier }
}

// Holds every survey that has been made, and gives out only those that are due.
pub type Office {
  pub readonly programme: Programme,
  pub readonly year: Size = 0,
  surveys: List<Survey> = [],
  published_count: Size = 0,
  // What a survey would have shown in each year so far, whether or not one was made.
  pub readonly readings: ProofOnly<List<F64>> = proof_only([]),
} where published_count <= surveys.size
  // A survey is published as soon as its delay is over, and no sooner.
  claim every at, survey in @surveys {
    (at < @published_count) == (survey.year + @programme.delay_years <= @year)
  }
  claim every survey in @surveys { survey.year <= @year }
  claim every i in 0..@surveys.size {
    every j in 0..i { @surveys[j].year < @surveys[i].year }
  }
  // Each survey year has its survey, whose figure is of that year.
  claim @readings.size == @year
  claim @surveys.map(survey => Int(survey.year)) == survey_years(@programme, @year)
  claim are_dated_rightly(@surveys, @readings)

pub spec fn are_dated_rightly(surveys: [Survey], readings: [F64]) -> Bool {
  every survey in surveys {
    1 <= survey.year <= readings.size and identical(survey.tonnes, readings[survey.year - 1])
  }
}

pub fn Office.new(programme: Programme) -> Office { Office { programme } }

// Moves on to the next year, makes a survey if it's a survey year, and publishes any that's due.
// The first year is 1, and it has a survey.
pub fn Office.start_year(edit self, true_tonnes: Amount, error: Amount) {
  claim @programme == old @programme
  claim if succeeds { @year == old @year + 1 }
  claim if succeeds {
    identical(@readings, old @readings + [true_tonnes * @programme.bias * error])
  }

  if @year % @programme.every_years == 0 {
    tonnes = checked(true_tonnes * @programme.bias * error)
    @surveys.push(Survey { year: @year + 1, tonnes })
  }

  @readings = proof_only(@readings + [true_tonnes * @programme.bias * error])
  @year += 1
  if @surveys.get(@published_count) is some(next) and @year - next.year >= @programme.delay_years {
    @published_count += 1
  }
}

pub fn Office.published(self) -> Published {
  claim result.year == @year and result.delay_years == @programme.delay_years

  // These are all the surveys whose delay has passed, in order, each with its own year's figure.
  claim result.surveys.map(survey => Int(survey.year))
      == survey_years(@programme, @year - @programme.delay_years) by {
    first_survey_years(@programme, @year, @year - @programme.delay_years, @published_count)
  }

  claim are_dated_rightly(result.surveys, @readings)

  Published {
    year: @year,
    delay_years: @programme.delay_years,
    surveys: @surveys[..@published_count],
  }
}

// If the first `count` survey years are those up to some year, they're that year's survey years.
proof fn first_survey_years(programme: Programme, through: Int, earlier: Int, count: Int) {
  years = survey_years(programme, through)

  require earlier <= through, 0 <= count <= years.size
  require every at, year in years { (at < count) == (year <= earlier) }

  claim years[..count] == survey_years(programme, earlier)

  if earlier < through and through >= 1 {
    first_survey_years(programme, through - 1, earlier, count)
  }
}
