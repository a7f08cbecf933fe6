// Boils each trial down to an outcome, and a rule's outcomes down to a score.
import sorted
import ./amounts { Amount, checked }
import ./danger { Danger }
import ./trial { Year }

// The amounts are yearly averages, in tonnes.
pub data Outcome {
  landed: Amount,
  quota: Amount,
  change: Amount,
  fell_short: Bool,
  has_collapsed: Bool,
}

pub data Score {
  name: Text,
  average_catch: Amount,
  poor_catch: Amount,     // the tenth percentile of the trials' average catches
  swing: Amount,          // the average change from one year's catch to the next, over the average
  quota_caught: Amount?,  // the share of all quota that was landed, if any quota was set
  fell_short: Bool,       // some quota wasn't landed in full, if only by too little to show above
  collapses: Size,
  trials: Size,
}

fn mean(amounts: [F64]) -> Amount { checked(amounts.sum() / F64(amounts.size)) }

pub fn Outcome.of(years: [Year], danger: Danger) -> Outcome {
  require danger.rebuild_years <= years.size

  claim if succeeds { result.has_collapsed == danger.has_collapsed(years) }

  claim if succeeds {
    identical(result.landed, years.map(year => F64(year.landed)).sum() / F64(years.size))
  }

  claim if succeeds {
    result.fell_short == any year in years { year.landed < year.quota }
  }

  changes = List.filled_by(years.size - 1, at => (years[at + 1].landed - years[at].landed).abs())
  Outcome {
    landed: mean(years.map(year => F64(year.landed))),
    quota: mean(years.map(year => F64(year.quota))),
    change: if changes.is_empty() { 0.0 } else { mean(changes) },
    fell_short: years.any(year => year.landed < year.quota),
    has_collapsed: danger.has_collapsed(years),
  }
}

pub fn Score.of(name: Str, outcomes: [Outcome]) -> Score {
  require outcomes.size > 0

  claim if succeeds {
    result.collapses == outcomes.count(outcome => outcome.has_collapsed)
  }

  claim if succeeds { result.collapses <= result.trials == outcomes.size }
  claim if succeeds { result.name == name }
  claim if succeeds {
    result.fell_short == any outcome in outcomes { outcome.fell_short }
  }

  claim if succeeds {
    identical(
      result.average_catch,
      outcomes.map(outcome => F64(outcome.landed)).sum() / F64(outcomes.size),
    )
  }

  catches = outcomes.map(outcome => F64(outcome.landed))
  some([poor_catch]) = sorted.quantiles(catches, [0.1]) else panic("there are catches, and no NaN")
  average_catch = mean(catches)
  average_change = mean(outcomes.map(outcome => F64(outcome.change)))
  average_quota = mean(outcomes.map(outcome => F64(outcome.quota)))
  Score {
    name,
    average_catch,
    poor_catch,
    swing: if average_catch > 0.0 { checked(average_change / average_catch) } else { 0.0 },
    quota_caught: if average_quota > 0.0 { checked(average_catch / average_quota) } else { none },
    fell_short: outcomes.any(outcome => outcome.fell_short),
    collapses: outcomes.count(outcome => outcome.has_collapsed),
    trials: outcomes.size,
  }
}
