// What counts as a collapse. It's the one place where a stock is compared with the danger level.
import ./amounts { Amount, Count }
import ./trial { Year }

pub data Danger {
  level: Amount,         // in tonnes of breeding stock
  rebuild_years: Count,  // a depleted stock has to be back at the level by this year's end
}

// To allow for rounding, a stock is low only if it's short by more than a billionth of the level.
pub fn is_low(tonnes: F64, level: Amount) -> Bool {
  claim if tonnes >= level { not result }

  // These two leave room for their own rounding, which needs limits on the numbers.
  spec is_lifelike = 1e-9 <= level <= 1e20 and 0.0 <= tonnes <= 1e20
  claim if is_lifelike and tonnes >= level * (1.0 - 0.999e-9) { not result }
  claim if is_lifelike and tonnes <= level * (1.0 - 1.001e-9) { result }

  (level - tonnes) * 1e9 > level
}

expect not is_low(999_999_999.0, 1e9) and is_low(999_999_998.999_999, 1e9)
expect not is_low(0.0, 0.0) and is_low(0.0, 5e-324) and is_low(0.0, F64.max_value())

// Returns the years that a stock has to get back to the level, or none if it doesn't start low.
pub fn Danger.time_to_rebuild(self, start_tonnes: Amount) -> Count? {
  if is_low(start_tonnes, @level) { @rebuild_years } else { none }
}

// A stock that starts low is judged from its deadline on, and any other from year 1.
pub fn Danger.has_collapsed(self, years: [Year]) -> Bool {
  require @rebuild_years <= years.size

  claim result == any at, year in years {
    is_low(year.breeding_at_end, @level)
      and (at + 1 >= @rebuild_years or not is_low(years[0].breeding_at_start, @level))
  }

  first_judged = @time_to_rebuild(years[0].breeding_at_start) else 1
  years[first_judged - 1..].any(year => is_low(year.breeding_at_end, @level))
}
