// A way in which the scenario's assumptions might be wrong for some years.
import json { Json }
import ./amounts { Count, Limit, Share }
import ./surveys { Bias, Delay }

pub type RecruitsFactor = F64 where 0.0 <= it <= 2.0, "must be from 0 to 2"

// Both of its years are included. By default it covers every year, and changes nothing.
pub data Stress is Json {
  name: Text,
  from_year: Count = 1,
  to_year: Count = Int.max_value(),
  recruits_times: RecruitsFactor = 1.0,
  survival_times: Share = 1.0,
  // These two go by the year in which a survey is taken, whenever it's published.
  survey_bias: Bias? = none,
  extra_delay_years: Delay = 0,
  limit: Limit? = none,  // with none, the scenario's own limit applies
}

pub const unstressed = Stress { name: "unstressed" }

// Returns what's in force in a year.
pub fn Stress.in_year(self, year: Int) -> read Stress {
  if @from_year <= year <= @to_year { self } else { unstressed }
}
