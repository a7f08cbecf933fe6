// What managers know of the stock in each year of a trial, and the quota that has to follow from
// it. Only claims use this module.
import ../luck { YearLuck }
import ../quota_rules { Rule }
import ../stresses { Stress }
import ../surveys { Programme, bias_in, published_years }
import ../trial { Fishery, Year }

// What a survey would show in each of these years, whether or not one is made.
pub spec fn readings_of(
  programme: Programme,
  stress: Stress,
  years: [Year],
  luck: [YearLuck],
) -> [F64] {
  require years.size <= luck.size

  range_list(0, years.size)
    .map(at => years[at].breeding_at_start * bias_in(programme, stress, at + 1) * luck[at].survey)
}

// The figures that have been published by the last of these years, oldest first.
pub spec fn known_figures(
  programme: Programme,
  stress: Stress,
  years: [Year],
  luck: [YearLuck],
) -> [F64] {
  require years.size <= luck.size

  readings = readings_of(programme, stress, years, luck)
  published_years(programme, stress, years.size).map(made => readings[made - 1])
}

pub spec fn quota_after(fishery: Fishery, years: [Year]) -> F64 {
  if years.last() is some(last) { last.quota } else { fishery.opening_quota }
}

// The last of these years has the rule's quota for the published figures and the quota before it.
pub spec fn follows_rule(
  fishery: Fishery,
  stress: Stress,
  rule: Rule,
  years: [Year],
  luck: [YearLuck],
) -> Bool {
  opaque

  require 1 <= years.size <= luck.size

  now = years.size - 1
  figures = known_figures(fishery.programme, stress, years, luck)
  identical(years[now].quota, rule.quota_for(figures, quota_after(fishery, years[..now])))
}

// The last of these years records the newest survey that had been published, if any had.
pub spec fn records_latest_survey(
  programme: Programme,
  stress: Stress,
  years: [Year],
  luck: [YearLuck],
) -> Bool {
  opaque

  require 1 <= years.size <= luck.size

  recorded = years[years.size - 1].latest_survey
  made = published_years(programme, stress, years.size).last() else return recorded is none
  recorded is some(survey)
    and survey.year == made
    and identical(survey.tonnes, readings_of(programme, stress, years, luck)[made - 1])
}
