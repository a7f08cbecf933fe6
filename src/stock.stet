// The true fish stock, and what fishing and a year's passing do to it.
part proofs/landed_weight

import json { Json }
import ./amounts { Amount, Positive, Share, checked }

const kg_per_tonne = 1000.0

// What the fish of one age are like.
pub data Age is Json {
  survival: Share,      // the share of those that weren't caught that live through the year
  weight_kg: Positive,  // the weight of one fish
  maturity: Share,      // the share that breed
  catchability: Share,  // the share that the fleet would catch in a year of fishing flat out
}

// The youngest age is first. The last one also holds all older fish.
pub type Ages = List<Age> where it.size > 0, "must have at least one age"

pub type Stock { pub readonly ages: Ages, pub readonly fish: List<Amount> }
  where fish.size == ages.size

pub data Catch { fish: List<Amount>, tonnes: Amount }

pub fn Stock.new(take ages: Ages, take fish: List<Amount>) -> Stock {
  require fish.size == ages.size

  Stock { ages, fish }
}

// Returns the weight in tonnes of a given share of each age.
fn Stock.weigh(self, share_of: fn(Age) -> Share) -> Amount {
  var kg = 0.0
  for at, age in @ages { kg += @fish[at] * share_of(age) * age.weight_kg }
  checked(kg / kg_per_tonne)
}

// The weight in tonnes of the mature fish.
pub spec fn breeding_weight(ages: [Age], fish: [F64]) -> F64 {
  require fish.size == ages.size

  range_list(0, ages.size).sum(at => fish[at] * ages[at].maturity * ages[at].weight_kg) / 1000.0
}

pub fn Stock.breeding_tonnes(self) -> Amount {
  claim if succeeds { identical(result, breeding_weight(@ages, @fish)) }

  @weigh(age => age.maturity)
}

// The tonnes that the fleet would catch in a year of fishing flat out.
pub spec fn catchable_weight(ages: [Age], fish: [F64]) -> F64 {
  require fish.size == ages.size

  range_list(0, ages.size).sum(at => fish[at] * ages[at].catchability * ages[at].weight_kg) / 1000.0
}

fn Stock.catchable_tonnes(self) -> Amount {
  claim if succeeds { identical(result, catchable_weight(@ages, @fish)) }

  @weigh(age => age.catchability)
}

// How hard the fleet fishes, from 0 for not at all to 1 for flat out.
spec fn effort_for(quota: F64, catchable: F64) -> F64 {
  if quota == 0.0 { 0.0 } else if quota < catchable { quota / catchable } else { 1.0 }
}

// The fish of each age that are caught under a quota.
pub spec fn catch_at_age(ages: [Age], fish: [F64], quota: F64) -> [F64] {
  require fish.size == ages.size

  effort = effort_for(quota, catchable_weight(ages, fish))
  range_list(0, ages.size).map(at => fish[at] * (ages[at].catchability * effort))
}

// The fish of each age that a catch leaves in the sea.
pub spec fn uncaught(fish: [F64], caught: [F64]) -> [F64] {
  require caught.size == fish.size

  range_list(0, fish.size).map(at => fish[at] - caught[at])
}

// The weight in tonnes of some fish of each age.
pub spec fn total_weight(ages: [Age], fish: [F64]) -> F64 {
  require fish.size == ages.size

  range_list(0, ages.size).sum(at => fish[at] * ages[at].weight_kg) / 1000.0
}

// The bound on rounding needs limits on the numbers. These are far beyond any real stock.
pub spec fn is_lifelike(ages: [Age], fish: [F64]) -> Bool {
  fish.size == ages.size <= 1000
    and (every count in fish { 0.0 <= count <= 1e20 })
    and (every age in ages { age.weight_kg <= 1e6 })
}

// Two weights in tonnes differ by at most a billionth, plus a microgram.
pub spec fn is_same_weight(a: F64, b: F64) -> Bool { (a - b).abs() <= 1e-9 * a + 1e-12 }

// Catches the quota, or all that the fleet can catch if that's less. Each age gives up fish in
// proportion to its catchability.
pub fn Stock.harvest(edit self, quota: Amount) -> Catch {
  claim identical(@ages, old @ages)
  claim if succeeds { result.tonnes <= quota }
  claim if succeeds {
    identical(result.tonnes, min(quota, catchable_weight(@ages, old @fish)))
  }

  claim if succeeds {
    identical(result.fish, catch_at_age(@ages, old @fish, quota))
  }

  claim if succeeds { result.fish.size == @fish.size == (old @fish).size }

  // The catch at any age never exceeds the fish present.
  claim if succeeds {
    every at, caught in result.fish { 0.0 <= caught <= (old @fish)[at] }
  }

  // The fish that are caught leave the stock, and no others do.
  claim if succeeds { identical(@fish, uncaught(old @fish, result.fish)) }

  // The tonnes landed are the weight of the fish caught.
  claim if succeeds and is_lifelike(@ages, old @fish) {
    is_same_weight(result.tonnes, total_weight(@ages, result.fish))
  } by {
    catch_weighs_what_is_landed(@ages, old @fish, quota)
  }

  // A closed fishery catches nothing.
  claim if succeeds and quota == 0.0 {
    every caught in result.fish { caught == 0.0 }
  }

  catchable = @catchable_tonnes()

  // Very light fish can round to no weight at all, and a quota of nothing mustn't take those.
  effort = if quota == 0.0 { 0.0 } else if quota >= catchable { 1.0 } else { quota / catchable }
  caught = List.filled_by(@fish.size, at => part_of(@fish[at], @ages[at].catchability * effort))
  for at, edit present in @fish { present -= caught[at] }
  Catch { fish: caught, tonnes: min(quota, catchable) }
}

fn part_of(whole: Amount, share: Share) -> Amount {
  claim result <= whole

  whole * share
}

// The number of fish that reach an age: the recruits, or the survivors of the age below.
spec fn reaching(ages: [Age], fish: [F64], recruits: F64, survival_times: F64, at: Int) -> F64 {
  require 0 <= at < ages.size == fish.size

  if at == 0 { recruits } else { fish[at - 1] * (ages[at - 1].survival * survival_times) }
}

// The fish of each age a year later. The last age also keeps its own survivors.
pub spec fn a_year_older(ages: [Age], fish: [F64], recruits: F64, survival_times: F64) -> [F64] {
  require fish.size == ages.size

  range_list(0, ages.size).map(at => {
    newcomers = reaching(ages, fish, recruits, survival_times, at)
    survivors = fish[at] * (ages[at].survival * survival_times)
    if at == ages.size - 1 { newcomers + survivors } else { newcomers }
  })
}

// Some fish die of natural causes, the rest grow a year older, and the recruits join as the
// youngest. Every age's survival is multiplied by `survival_times`.
pub fn Stock.grow_older(edit self, recruits: Amount, survival_times: Share) {
  claim identical(@ages, old @ages)
  claim if succeeds {
    identical(@fish, a_year_older(@ages, old @fish, recruits, survival_times))
  }

  var arriving = recruits
  oldest = @fish.size - 1
  for at in 0..oldest {
    invariant identical(arriving, reaching(@ages, old @fish, recruits, survival_times, at))
    invariant every i in 0..at {
      identical(@fish[i], reaching(@ages, old @fish, recruits, survival_times, i))
    }

    arriving = replace(edit @fish[at], arriving) * (@ages[at].survival * survival_times)
  }

  @fish[oldest] = checked(arriving + @fish[oldest] * (@ages[oldest].survival * survival_times))
}
