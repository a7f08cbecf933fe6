// Why a rule never sees the true stock: only the published surveys can sway its quota.
part of trial

import ../surveys { bias_in, published_years }

// Two trials had the same result from every survey that was published by this year.
spec fn look_alike(
  programme: Programme,
  stress: Stress,
  year: Int,
  one: [Year],
  luck: [YearLuck],
  other: [Year],
  other_luck: [YearLuck],
) -> Bool {
  year <= one.size == luck.size
    and year <= other.size == other_luck.size
    and every made in published_years(programme, stress, year) {
      bias = bias_in(programme, stress, made)
      identical(
        one[made - 1].breeding_at_start * bias * luck[made - 1].survey,
        other[made - 1].breeding_at_start * bias * other_luck[made - 1].survey,
      )
    }
}

// The true stock can't sway a quota. Two trials may have any fish, any breeding and any luck, and
// as long as their published surveys have agreed, so do their quotas.
pub proof fn only_published_surveys_sway_a_quota(
  stress: Stress,
  rule: Rule,
  fishery: Fishery,
  luck: [YearLuck],
  other_fishery: Fishery,
  other_luck: [YearLuck],
  year: Int,
) {
  require identical(fishery.programme, other_fishery.programme)
  require identical(fishery.opening_quota, other_fishery.opening_quota)
  require year >= 1

  claim if run(fishery, stress, rule, luck) returns one
      and run(other_fishery, stress, rule, other_luck) returns other
      and look_alike(fishery.programme, stress, year, one, luck, other, other_luck) {
    identical(one[year - 1].quota, other[year - 1].quota)
  }

  if run(fishery, stress, rule, luck) returns one
      and run(other_fishery, stress, rule, other_luck) returns other
      and look_alike(fishery.programme, stress, year, one, luck, other, other_luck) {
    if year > 1 {
      only_published_surveys_sway_a_quota(
        stress,
        rule,
        fishery,
        luck,
        other_fishery,
        other_luck,
        year - 1,
      )
    }

    prove identical(
      known_figures(fishery.programme, stress, one[..year], luck),
      known_figures(fishery.programme, stress, other[..year], other_luck),
    )
  }
}
