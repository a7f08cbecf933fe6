// The one place where a breeding stock is compared with the danger level.
import ./amounts { Amount }

// To allow for rounding, a stock is low only if it's short by more than a billionth of the level.
pub fn is_low(tonnes: F64, danger_tonnes: Amount) -> Bool {
  claim if tonnes >= danger_tonnes { not result }

  // These two leave room for their own rounding, which needs limits on the numbers.
  spec is_lifelike = 1e-9 <= danger_tonnes <= 1e20 and 0.0 <= tonnes <= 1e20
  claim if is_lifelike and tonnes >= danger_tonnes * (1.0 - 0.999e-9) { not result }
  claim if is_lifelike and tonnes <= danger_tonnes * (1.0 - 1.001e-9) { result }

  (danger_tonnes - tonnes) * 1e9 > danger_tonnes
}

expect not is_low(999_999_999.0, 1e9) and is_low(999_999_998.999_999, 1e9)
expect not is_low(0.0, 0.0) and is_low(0.0, 5e-324) and is_low(0.0, F64.max_value())
