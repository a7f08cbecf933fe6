// The only link between the true stock and the rules: imperfect estimates, published late.
part proofs/late_surveys

import ./amounts { Amount, Count, Positive, checked }
import ./stresses { Stress }

pub type Delay = Int where it >= 0, "must be 0 or more"

// The average estimate, as a multiple of the truth.
pub type Bias = Positive where it <= 10.0, "can't be more than 10. Write 110% as 1.1"

pub data Programme {
  delay_years: Delay,  // from a survey to the first quota that may use it
  every_years: Count,  // from one survey to the next
  bias: Bias,
}

// An estimate of the breeding stock at the start of a year.
pub data Survey { year: Size, tonnes: Amount }

pub spec fn figures_of(surveys: [Survey]) -> [F64] { surveys.map(survey => F64(survey.tonnes)) }

// What managers know in a year, oldest first. Only an Office can make one.
pub type Published {
  pub readonly year: Size,
  pub readonly delay_years: Delay,
  pub readonly surveys: [Survey],
}
  claim every survey in @surveys { survey.year + @delay_years <= @year }

// The years that have a survey, from the first year to the one given.
pub spec fn survey_years(programme: Programme, through: Int) -> [Int] {
  claim every year in result {
    1 <= year <= through and (year - 1) % programme.every_years == 0
  }

  claim every later in 0..result.size {
    every earlier in 0..later { result[earlier] < result[later] }
  }

  if through < 1 { return [] }
  earlier = survey_years(programme, through - 1)
  if (through - 1) % programme.every_years == 0 { earlier + [through] } else { earlier }
}

// The bias of a survey that's made in a year.
pub spec fn bias_in(programme: Programme, stress: Stress, made: Int) -> F64 {
  if stress.from_year <= made <= stress.to_year and stress.survey_bias is some(bias) { return bias }

  programme.bias
}

// The year in which a survey's own delay is over.
pub spec fn due_year(programme: Programme, stress: Stress, made: Int) -> Int {
  extra = if stress.from_year <= made <= stress.to_year { stress.extra_delay_years } else { 0 }
  made + programme.delay_years + extra
}

// The years whose surveys are out by a year. They come out in order, so these are all the ones
// before the first that isn't due.
pub spec fn published_years(programme: Programme, stress: Stress, year: Int) -> [Int] {
  claim every made in result { 1 <= made and due_year(programme, stress, made) <= year }

  years = survey_years(programme, year)
  years[..years.find_where(made => due_year(programme, stress, made) > year) else years.size]
}

// Holds every survey that has been made, and gives out only those that are due.
pub type Office {
  pub readonly programme: Programme,
  pub readonly stress: read Stress,
  pub readonly year: Size = 0,
  surveys: List<Survey> = [],
  published_count: Size = 0,
  // What a survey would have shown in each year so far, whether or not one was made.
  pub readonly readings: ProofOnly<List<F64>> = proof_only([]),
} where published_count <= surveys.size
  // A survey is published as soon as it and all the earlier ones are due, and no sooner.
  claim every at in 0..@published_count {
    due_year(@programme, @stress, @surveys[at].year) <= @year
  }
  claim if @published_count < @surveys.size {
    due_year(@programme, @stress, @surveys[@published_count].year) > @year
  }
  claim every survey in @surveys { survey.year <= @year }
  claim every i in 0..@surveys.size {
    every j in 0..i { @surveys[j].year < @surveys[i].year }
  }
  // Each survey year has its survey, whose figure is of that year.
  claim @readings.size == @year
  claim @surveys.map(survey => Int(survey.year)) == survey_years(@programme, @year)
  claim are_dated_rightly(@surveys, @readings)

pub spec fn are_dated_rightly(surveys: [Survey], readings: [F64]) -> Bool {
  every survey in surveys {
    1 <= survey.year <= readings.size and identical(survey.tonnes, readings[survey.year - 1])
  }
}

pub fn Office.new(programme: Programme, stress: Stress) -> Office { Office { programme, stress } }

// Makes room for the surveys of this many years.
pub fn Office.reserve(edit self, years: Size) {
  @surveys.reserve(years.ceil_div(@programme.every_years))
}

// Moves on to the next year, makes a survey if it's a survey year, and publishes any that are out.
// The first year is 1, and it has a survey.
pub fn Office.start_year(edit self, true_tonnes: Amount, error: Amount) {
  claim @programme == old @programme and identical(@stress, old @stress)
  claim if succeeds { @year == old @year + 1 }
  claim if succeeds {
    identical(
      @readings,
      old @readings + [true_tonnes * bias_in(@programme, @stress, @year) * error],
    )
  }

  bias = @stress.in_year(@year + 1).survey_bias else @programme.bias
  if @year % @programme.every_years == 0 {
    @surveys.push(Survey { year: @year + 1, tonnes: checked(true_tonnes * bias * error) })
  }

  @readings = proof_only(@readings + [true_tonnes * bias * error])
  @year += 1
  while @surveys.get(@published_count) is some(next) {
    // The two delays aren't added, since their sum could overflow.
    years_overdue = @year - next.year - @programme.delay_years
    if years_overdue < @stress.in_year(next.year).extra_delay_years { break }

    @published_count += 1
  }
}

pub fn Office.published(self) -> Published {
  claim result.year == @year and result.delay_years == @programme.delay_years

  // These are all the surveys that are out, in order, each with its own year's figure.
  claim result.surveys.map(survey => Int(survey.year))
    == published_years(@programme, @stress, @year)
  claim are_dated_rightly(result.surveys, @readings)

  Published {
    year: @year,
    delay_years: @programme.delay_years,
    surveys: @surveys[..@published_count],
  }
}
