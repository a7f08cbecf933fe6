// What a trial's years have to say about the true stock. Only claims use this module.
import ../breeding { Curve }
import ../danger { Danger, is_low }
import ../luck { YearLuck }
import ../stock { Age, Stock }
import ../stresses { Stress }
import ../trial { Year }

// One of a stress's factors applies in the stress's own years, and in no others.
pub spec fn factor_in(stress: Stress, year: Int, factor: F64) -> F64 {
  if stress.from_year <= year <= stress.to_year { factor } else { 1.0 }
}

// In a year the fish are fished once, under that year's quota, and then grow older.
spec fn at_end_of(year: Year, ages: [Age], fish: [F64], survival_times: F64) -> [F64] {
  require ages.size == fish.size

  caught = stock.catch_at_age(ages, fish, year.quota)
  stock.a_year_older(ages, stock.uncaught(fish, caught), year.recruits, survival_times)
}

// The true fish of each age after some years. Only the years' quotas and recruits are read.
pub spec fn fish_after(start: Stock, stress: Stress, years: [Year]) -> [F64] {
  claim result.size == start.ages.size

  last = years.last() else return start.fish
  fish = fish_after(start, stress, years[..years.size - 1])
  at_end_of(last, start.ages, fish, factor_in(stress, years.size, stress.survival_times))
}

// The weight of the mature fish after some years.
pub spec fn breeding_after(start: Stock, stress: Stress, years: [Year]) -> F64 {
  stock.breeding_weight(start.ages, fish_after(start, stress, years))
}

// The mature fish were below the danger level at the end of one of these years, and either their
// time to rebuild was up, or they hadn't started below that level.
pub spec fn fell_low(start: Stock, stress: Stress, years: [Year], danger: Danger) -> Bool {
  any at in 0..years.size {
    is_low(breeding_after(start, stress, years[..at + 1]), danger.level)
      and (at + 1 >= danger.rebuild_years
        or not is_low(stock.breeding_weight(start.ages, start.fish), danger.level))
  }
}

// The year's breeding stocks are the weights of the mature fish that it began and ended with.
pub spec fn is_weighed(year: Year, start: Stock, stress: Stress, earlier: [Year]) -> Bool {
  opaque

  ages = start.ages
  fish = fish_after(start, stress, earlier)
  left = at_end_of(year, ages, fish, factor_in(stress, earlier.size + 1, stress.survival_times))
  identical(year.breeding_at_start, stock.breeding_weight(ages, fish))
    and identical(year.breeding_at_end, stock.breeding_weight(ages, left))
}

// The year landed its quota or all that could be caught. The catch at each age was there to be
// caught, and it weighs what was landed.
pub spec fn is_fished(year: Year, start: Stock, stress: Stress, earlier: [Year]) -> Bool {
  opaque

  ages = start.ages
  fish = fish_after(start, stress, earlier)
  caught = stock.catch_at_age(ages, fish, year.quota)
  identical(year.landed, min(year.quota, stock.catchable_weight(ages, fish)))
    and (every at in 0..fish.size { 0.0 <= caught[at] <= fish[at] })
    and if stock.is_lifelike(ages, fish) {
      stock.is_same_weight(year.landed, stock.total_weight(ages, caught))
    }
}

// The year's recruits come from its own breeding stock, its own luck and any stress on it.
pub spec fn has_bred(year: Year, curve: Curve, luck: YearLuck, recruits_times: F64) -> Bool {
  curve.recruits(year.breeding_at_start) returns average
    and identical(year.recruits, average * luck.breeding * recruits_times)
}
