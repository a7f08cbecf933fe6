// Why a survey waits for an earlier one only under a stress that adds a delay.
part of surveys

// With no extra delay, no survey waits for another: all those whose delay has passed are out.
pub proof fn only_an_extra_delay_holds_surveys_up(programme: Programme, stress: Stress, year: Int) {
  require stress.extra_delay_years == 0

  claim published_years(programme, stress, year)
    == survey_years(programme, year - programme.delay_years)

  count = published_years(programme, stress, year).size
  first_survey_years(programme, year, year - programme.delay_years, count)
}

// If the first `count` survey years are those up to some year, they're that year's survey years.
proof fn first_survey_years(programme: Programme, through: Int, earlier: Int, count: Int) {
  years = survey_years(programme, through)

  require earlier <= through, 0 <= count <= years.size
  require every at, year in years { (at < count) == (year <= earlier) }

  claim years[..count] == survey_years(programme, earlier)

  if earlier < through and through >= 1 {
    first_survey_years(programme, through - 1, earlier, count)
  }
}
