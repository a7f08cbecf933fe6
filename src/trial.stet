// One rule's run through the years of one trial.
part proofs/only_surveys_count

import ./amounts { Amount, checked }
import ./breeding { Curve }
import ./luck { YearLuck }
import ./proofs/known_stock {
  follows_rule, known_figures, quota_after, readings_of, records_latest_survey,
}
import ./proofs/true_stock { factor_in, fish_after, has_bred, is_fished, is_weighed }
import ./quota_rules { Rule }
import ./stock { Stock, breeding_weight }
import ./stresses { Stress }
import ./surveys { Office, Programme, Survey, due_year, figures_of }

// All that a trial needs apart from its stress, its rule and its luck.
pub data Fishery {
  start: Stock,
  curve: Curve,
  programme: Programme,
  opening_quota: Amount,  // the quota in force before the first year
}

// What happened in one year. The stock figures are the true ones.
pub data Year {
  breeding_at_start: Amount,
  latest_survey: Survey?,  // the newest one that the rule could see
  quota: Amount,
  landed: Amount,
  recruits: Amount,
  breeding_at_end: Amount,
}

// In each year the stock is surveyed and breeds, then it's fished, and then it grows older.
pub fn run(fishery: Fishery, stress: Stress, rule: Rule, luck: [YearLuck]) -> List<Year> {
  claim if succeeds { result.size == luck.size }
  claim if succeeds {
    every year in result { year.landed <= year.quota }
  }

  // Every year's figures are those of one stock, which is fished exactly once a year.
  spec start = fishery.start
  claim if succeeds {
    every at, year in result { is_weighed(year, start, stress, result[..at]) }
  }

  claim if succeeds {
    every at, year in result { is_fished(year, start, stress, result[..at]) }
  }

  claim if succeeds {
    every at, year in result {
      has_bred(year, fishery.curve, luck[at], factor_in(stress, at + 1, stress.recruits_times))
    }
  }

  // The quota that's fished is the rule's answer to the published surveys and last year's quota.
  claim if succeeds {
    every at in 0..result.size { follows_rule(fishery, stress, rule, result[..at + 1], luck) }
  }

  spec programme = fishery.programme
  claim if succeeds {
    every at in 0..result.size {
      records_latest_survey(programme, stress, result[..at + 1], luck)
    }
  }

  // The rule is asked once a year, and is shown only surveys whose delay has passed by that year.
  claim if succeeds { Rule.quota.calls.size == luck.size }
  claim before Rule.quota(_, published, _) {
    every survey in published.surveys {
      due_year(fishery.programme, stress, survey.year) <= Rule.quota.calls.size + 1
    }
  }

  var stock = copy fishery.start, office = Office.new(fishery.programme, stress)
  var quota = fishery.opening_quota, breeding = stock.breeding_tonnes()
  var years = List<Year>()
  years.reserve(luck.size)
  office.reserve(luck.size)
  for year_luck in luck {
    invariant identical(stock.ages, start.ages)
      and identical(stock.fish, fish_after(start, stress, years))
    invariant identical(breeding, breeding_weight(stock.ages, stock.fish))
    invariant every at, year in years { is_weighed(year, start, stress, years[..at]) }
    invariant every at, year in years { is_fished(year, start, stress, years[..at]) }
    invariant identical(office.programme, programme) and office.year == years.size
    invariant identical(office.stress, stress)
    invariant identical(office.readings, readings_of(programme, stress, years, luck))
    invariant identical(quota, quota_after(fishery, years))
    invariant every at in 0..years.size {
      follows_rule(fishery, stress, rule, years[..at + 1], luck)
    }

    invariant every at in 0..years.size {
      records_latest_survey(programme, stress, years[..at + 1], luck)
    }

    breeding_at_start = breeding
    office.start_year(breeding_at_start, year_luck.survey)
    published = office.published()
    quota = rule.quota(published, quota)

    in_force = stress.in_year(years.size + 1)
    average_recruits = fishery.curve.recruits(breeding_at_start)
    recruits = checked(average_recruits * year_luck.breeding * in_force.recruits_times)
    landed = stock.harvest(quota).tonnes
    stock.grow_older(recruits, in_force.survival_times)
    breeding = stock.breeding_tonnes()

    years.push(Year {
      breeding_at_start,
      latest_survey: published.surveys.last(),
      quota,
      landed,
      recruits,
      breeding_at_end: breeding,
    })

    prove identical(office.readings, readings_of(programme, stress, years, luck))
    prove identical(figures_of(published.surveys), known_figures(programme, stress, years, luck))
    prove follows_rule(fishery, stress, rule, years, luck)
    prove records_latest_survey(programme, stress, years, luck)
  }

  years
}
