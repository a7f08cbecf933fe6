// What managers know of the stock in each year of a trial, and the quota that has to follow from
// it. Only claims use this module.
import ../luck { YearLuck }
import ../quota_rules { Rule }
import ../stresses { Stress }
import ../surveys { Programme, bias_in, published_years }
import ../trial { Fishery, Year, run }

// What a survey would show in each of these years, whether or not one is made.
pub spec fn readings_of(
  programme: Programme,
  stress: Stress,
  years: [Year],
  luck: [YearLuck],
) -> [F64] {
  require years.size <= luck.size

  range_list(0, years.size)
    .map(at => years[at].breeding_at_start * bias_in(programme, stress, at + 1) * luck[at].survey)
}

// The figures that have been published by the last of these years, oldest first.
pub spec fn known_figures(
  programme: Programme,
  stress: Stress,
  years: [Year],
  luck: [YearLuck],
) -> [F64] {
  require years.size <= luck.size

  readings = readings_of(programme, stress, years, luck)
  published_years(programme, stress, years.size).map(made => readings[made - 1])
}

pub spec fn quota_after(fishery: Fishery, years: [Year]) -> F64 {
  if years.last() is some(last) { last.quota } else { fishery.opening_quota }
}

// The last of these years has the rule's quota for the published figures and the quota before it.
pub spec fn follows_rule(
  fishery: Fishery,
  stress: Stress,
  rule: Rule,
  years: [Year],
  luck: [YearLuck],
) -> Bool {
  opaque

  require 1 <= years.size <= luck.size

  now = years.size - 1
  figures = known_figures(fishery.programme, stress, years, luck)
  identical(years[now].quota, rule.quota_for(figures, quota_after(fishery, years[..now])))
}

// The last of these years records the newest survey that had been published, if any had.
pub spec fn records_latest_survey(
  programme: Programme,
  stress: Stress,
  years: [Year],
  luck: [YearLuck],
) -> Bool {
  opaque

  require 1 <= years.size <= luck.size

  recorded = years[years.size - 1].latest_survey
  made = published_years(programme, stress, years.size).last() else return recorded is none
  recorded is some(survey)
    and survey.year == made
    and identical(survey.tonnes, readings_of(programme, stress, years, luck)[made - 1])
}

// Two trials had the same result from every survey that was published by this year.
spec fn look_alike(
  programme: Programme,
  stress: Stress,
  year: Int,
  one: [Year],
  luck: [YearLuck],
  other: [Year],
  other_luck: [YearLuck],
) -> Bool {
  year <= one.size == luck.size
    and year <= other.size == other_luck.size
    and every made in published_years(programme, stress, year) {
      bias = bias_in(programme, stress, made)
      identical(
        one[made - 1].breeding_at_start * bias * luck[made - 1].survey,
        other[made - 1].breeding_at_start * bias * other_luck[made - 1].survey,
      )
    }
}

// The true stock can't sway a quota. Two trials may have any fish, any breeding and any luck, and
// as long as their published surveys have agreed, so do their quotas.
pub proof fn only_published_surveys_sway_a_quota(
  stress: Stress,
  rule: Rule,
  fishery: Fishery,
  luck: [YearLuck],
  other_fishery: Fishery,
  other_luck: [YearLuck],
  year: Int,
) {
  require identical(fishery.programme, other_fishery.programme)
  require identical(fishery.opening_quota, other_fishery.opening_quota)
  require year >= 1

  claim if run(fishery, stress, rule, luck) returns one
      and run(other_fishery, stress, rule, other_luck) returns other
      and look_alike(fishery.programme, stress, year, one, luck, other, other_luck) {
    identical(one[year - 1].quota, other[year - 1].quota)
  }

  if run(fishery, stress, rule, luck) returns one
      and run(other_fishery, stress, rule, other_luck) returns other
      and look_alike(fishery.programme, stress, year, one, luck, other, other_luck) {
    if year > 1 {
      only_published_surveys_sway_a_quota(
        stress,
        rule,
        fishery,
        luck,
        other_fishery,
        other_luck,
        year - 1,
      )
    }

    prove identical(
      known_figures(fishery.programme, stress, one[..year], luck),
      known_figures(fishery.programme, stress, other[..year], other_luck),
    )
  }
}
