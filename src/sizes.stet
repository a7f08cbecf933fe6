// The most years and the most trials that a study may have, in the scenario or as an option.
import ./amounts { Count }

const max_years = 1_000_000
const max_trials = 10_000_000

// These messages have to be literals. command_tests/size_limits.tests checks their figures.
pub type Years = Count where it <= max_years, "can't be more than 1,000,000"
pub type Trials = Count where it <= max_trials, "can't be more than 10,000,000"

// Each case has the name of its setting in the scenario.
pub table SizeSetting | option: Str | most: Int {
  years               | "--years"   | max_years
  trials              | "--trials"  | max_trials
}

// A number that no Int can hold is refused before it reaches those two types, in words that give no
// limit. If `written` begins with such a number, this returns a reason that does.
pub fn SizeSetting.overflow_reason(self, written: [u8]) -> Text? {
  start = if written.starts_with("-") { 1 } else { 0 }
  end = written.skip(start, ascii_set("0123456789"))
  if end == start or written[..end].to_int() is not none { return none }

  "must be from 1 to {@most.with_commas()}"
}

test "only a number that no Int can hold has a reason here" {
  expect SizeSetting.years.overflow_reason(each("9223372036854775808", "-9223372036854775809, "))
    == "must be from 1 to 1,000,000"
  expect SizeSetting.years.overflow_reason(each("9223372036854775807", "-1", "-", "x", "")) is none
}
