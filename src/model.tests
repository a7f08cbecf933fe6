// A slow, plain version of a whole study, written from README.md. It takes the trials' luck as
// given, and calls nothing else of the program's.
import ./luck { YearLuck }
import ./quota_rules { Rule }
import ./scenario { Scenario }
import ./stresses { Stress }

pub data Totals {
  landed: F64 = 0.0,
  change: F64 = 0.0,
  quota: F64 = 0.0,
  fell_short: Bool = false,
  collapses: Int = 0,
}

fn recruits(scenario: Scenario, tonnes: F64) -> F64 {
  curve = scenario.fishery.curve
  bend = curve.bend_tonnes
  match curve.shape {
    :beverton_holt => curve.max_recruits * tonnes / (bend + tonnes)
    :ricker => curve.max_recruits * tonnes / bend * (1.0 - tonnes / bend).exp()
    :hockey_stick => curve.max_recruits * min(tonnes, bend) / bend
  }
}

pub fn next_quota(rule: Rule, published: [F64], last: F64) -> F64 {
  if published.is_empty() and rule.method is not :fixed(_) { return last }

  recent = published[max(published.size - rule.average_of, 0)..]
  estimate = recent.sum() / F64(recent.size)
  wanted: F64 = match rule.method {
    :fixed(m) => m.tonnes
    :proportional(m) => m.rate * estimate
    :ramp(m) => {
      way_up = (estimate - m.closed_below) / (m.full_above - m.closed_below)
      m.rate * estimate * way_up.clamp(0.0, 1.0)
    }
    :escapement(m) => m.rate * max(estimate - m.reserve, 0.0)
  }

  change = rule.max_change else return wanted
  if last == 0.0 { return wanted }
  if wanted >= last {
    return min(wanted, max(last * (1.0 + change), last + rule.allow_rise_tonnes))
  }

  held = last * (1.0 - change)
  match rule.method {
    :ramp(m) if estimate < m.full_above => wanted
    :escapement(m) if held > estimate - m.reserve => max(wanted, estimate - m.reserve)
    else => max(wanted, held)
  }
}

pub fn add_trial(
  edit totals: Totals,
  scenario: Scenario,
  stress: Stress,
  rule: Rule,
  luck: [YearLuck],
) {
  ages = scenario.fishery.start.ages
  programme = scenario.fishery.programme
  var fish = scenario.fishery.start.fish.map(count => F64(count))
  var quota: F64 = scenario.fishery.opening_quota
  var truths = List<F64>(), catches = List<F64>()
  is_stressed = List.filled_by(luck.size, at => at >= stress.from_year - 1 and at < stress.to_year)

  // The last pass only measures the stock that the last year left.
  for year in 0..=luck.size {
    tonnes = List.filled_by(ages.size, at => fish[at] * ages[at].weight_kg / 1000.0)
    truths.push(List.filled_by(ages.size, at => tonnes[at] * ages[at].maturity).sum())
    if year == luck.size { break }

    var published = List<F64>()
    for made in 0..=year {
      if made % programme.every_years != 0 { continue }

      var delay: Int = programme.delay_years, bias: F64 = programme.bias
      if is_stressed[made] {
        delay += stress.extra_delay_years
        bias = stress.survey_bias else programme.bias
      }

      if made + delay > year { break }
      published.push(truths[made] * bias * luck[made].survey)
    }

    quota = next_quota(rule, published, quota)
    totals.quota += quota

    most = List.filled_by(ages.size, at => tonnes[at] * ages[at].catchability).sum()
    if quota > most { totals.fell_short = true }
    effort = if most == 0.0 { 0.0 } else { min(quota / most, 1.0) }
    var next = List.filled(ages.size, 0.0), landed = 0.0
    next[0] = recruits(scenario, truths[year]) * luck[year].breeding
    if is_stressed[year] { next[0] *= stress.recruits_times }
    for at, age in ages {
      landed += tonnes[at] * age.catchability * effort
      survival = if is_stressed[year] { age.survival * stress.survival_times } else { age.survival }
      next[min(at + 1, ages.size - 1)] += fish[at] * (1.0 - age.catchability * effort) * survival
    }

    fish = next
    catches.push(landed)
  }

  totals.landed += catches.sum()
  for at in 1..catches.size { totals.change += (catches[at] - catches[at - 1]).abs() }

  level = scenario.danger.level
  is_low = truths.map(tonnes => tonnes < level - level / 1e9)
  first_judged = if is_low[0] { scenario.danger.rebuild_years } else { 1 }
  if is_low[first_judged..].has(true) { totals.collapses += 1 }
}
