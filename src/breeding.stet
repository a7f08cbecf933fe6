// How many young fish a breeding stock gives on average, and where that leaves an unfished stock.
import json { Json }
import ./amounts { Amount, Positive, checked }
import ./stock { Ages, Stock }

pub type Shape = beverton_holt | ricker | hockey_stick

pub data Curve is Json {
  shape: Shape,
  max_recruits: Positive,
  // The breeding stock at which Beverton-Holt reaches half of its maximum, Ricker peaks and the
  // hockey stick levels off.
  bend_tonnes: Positive,
}

// Returns the average number of fish that join the youngest age a year later.
pub fn Curve.recruits(self, breeding_tonnes: Amount) -> Amount {
  size = checked(breeding_tonnes / @bend_tonnes)
  share_of_max = match @shape {
    :beverton_holt => size / (1.0 + size)
    :ricker => size * (1.0 - size).exp()
    :hockey_stick => min(size, 1.0)
  }

  checked(@max_recruits * share_of_max)
}

// Returns the stock that the same number of recruits every year builds up without fishing.
fn steady_stock(ages: Ages, recruits: Amount) -> Stock {
  var fish = List<Amount>(), arriving = recruits
  oldest = ages.size - 1
  for age in ages[..oldest] {
    fish.push(arriving)
    arriving *= age.survival
  }

  fish.push(checked(arriving / (1.0 - ages[oldest].survival)))
  Stock.new(ages, fish)
}

// Returns the stock that stays the same from year to year with no fishing and average breeding.
// Returns none if there isn't one, because the stock dies out even then.
pub fn Curve.unfished_stock(self, ages: Ages) -> Stock? {
  require ages[ages.size - 1].survival < 1.0

  tonnes_per_recruit = steady_stock(ages, 1.0).breeding_tonnes()

  // Each formula is the curve solved for recruits(tonnes) * tonnes_per_recruit == tonnes.
  max_size = checked(@max_recruits * tonnes_per_recruit / @bend_tonnes)
  size = match @shape {
    :beverton_holt => max_size - 1.0
    :ricker => 1.0 + max_size.ln()
    :hockey_stick => if max_size >= 1.0 { max_size } else { 0.0 }
  }

  if size <= 0.0 { return none }

  steady_stock(ages, @recruits(checked(size * @bend_tonnes)))
}
