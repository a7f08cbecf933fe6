// The candidate rules. A quota depends on the published surveys and the last quota, and this module
// has no way to reach the stock itself.
part proofs/quota_arithmetic, proofs/worse_news

import json { Json }
import ./amounts { Amount, Count, Share, checked }
import ./surveys { Published, Survey, figures_of }

pub data Rule is Json {
  name: Text,
  method: Method,
  average_of: Count = 1,  // how many of the latest surveys go into the estimate
  // the most that the quota may move in a year, as a share of the last one
  max_change: Share? = none,
  // a yearly rise that's allowed even where `max_change` would allow less
  allow_rise_tonnes: Amount = 0.0,
} where allow_rise_tonnes == 0.0 or max_change is not none, "allow_rise_tonnes needs a max_change"

// A rate is tonnes of quota for each tonne of estimated breeding stock. It can be above 1, since
// fish that don't breed yet can be caught too.
pub type Rate = Amount where it <= 2.0, "can't be more than 2. Write 12% as 0.12"

pub type Method = fixed(Fixed) | proportional(Proportional) | ramp(Ramp) | escapement(Escapement)
pub Method is Json { tag = :member("type") }

pub data Fixed { tonnes: Amount }

pub data Proportional { rate: Rate }

// The rate rises in a straight line from nothing to its full value.
pub data Ramp { rate: Rate, closed_below: Amount, full_above: Amount }
  where closed_below <= full_above, "closed_below can't be more than full_above"

// The rate applies only to what's above the reserve.
pub data Escapement { rate: Rate, reserve: Amount }

data Advice {
  tonnes: Amount,  // what the method asks for
  // the highest that `max_change` may hold the quota, when it holds back a cut
  hold_at_most: Amount = F64.max_value(),
}

fn Ramp.advise(self, estimate: Amount) -> Advice {
  if estimate >= @full_above { return Advice { tonnes: checked(@rate * estimate) } }
  if estimate <= @closed_below { return Advice { tonnes: 0.0, hold_at_most: 0.0 } }

  way_up = (estimate - @closed_below) / (@full_above - @closed_below)
  Advice { tonnes: checked(@rate * way_up * estimate), hold_at_most: 0.0 }
}

fn Escapement.advise(self, estimate: Amount) -> Advice {
  if estimate <= @reserve { return Advice { tonnes: 0.0, hold_at_most: 0.0 } }

  surplus = estimate - @reserve
  Advice { tonnes: checked(@rate * surplus), hold_at_most: surplus }
}

spec fn Method.asks_for(self, estimate: F64) -> F64 {
  match self {
    :fixed(m) => m.tonnes
    :proportional(m) => m.rate * estimate
    :ramp(m) if estimate >= m.full_above => m.rate * estimate
    :ramp(m) if estimate <= m.closed_below => 0.0
    :ramp(m) => m.rate * ((estimate - m.closed_below) / (m.full_above - m.closed_below)) * estimate
    :escapement(m) => if estimate > m.reserve { m.rate * (estimate - m.reserve) } else { 0.0 }
  }
}

spec fn Method.holds_at_most(self, estimate: F64) -> F64 {
  match self {
    :ramp(m) if estimate < m.full_above => 0.0
    :escapement(m) => if estimate > m.reserve { estimate - m.reserve } else { 0.0 }
    else => F64.max_value()
  }
}

// Returns none if the method needs an estimate and there isn't one yet.
fn Method.advise(self, estimate: Amount?) -> Advice? {
  claim if succeeds {
    (result is none) == (estimate is none and self is not :fixed(_))
  }

  claim if succeeds and result is some(advice) {
    identical(advice.tonnes, @asks_for(estimate else 0.0))
      and identical(advice.hold_at_most, @holds_at_most(estimate else 0.0))
  }

  match self {
    :fixed(fixed) => Advice { tonnes: fixed.tonnes }
    :proportional(proportional) => Advice { tonnes: checked(proportional.rate * (try estimate)) }
    :ramp(ramp) => ramp.advise(try estimate)
    :escapement(escapement) => escapement.advise(try estimate)
  }
}

fn mean_tonnes(surveys: [Survey]) -> Amount? {
  claim if succeeds { (result is none) == surveys.is_empty() }
  claim if succeeds and result is some(mean) {
    identical(mean, figures_of(surveys).sum() / F64(surveys.size))
  } by {
    sum_of_figures(surveys)
  }

  if surveys.is_empty() { return none }

  checked(surveys.sum(survey => F64(survey.tonnes)) / F64(surveys.size))
}

// The mean of the latest figures, or none if there are none.
pub spec fn Rule.estimate(self, figures: [F64]) -> F64? {
  count = min(@average_of, figures.size)
  if count == 0 { return none }

  figures[figures.size - count..].sum() / F64(count)
}

// The quota as README.md gives it, from the published figures, oldest first, and the last quota.
pub spec fn Rule.quota_for(self, figures: [F64], last_quota: F64) -> F64 {
  opaque

  if figures.is_empty() and @method is not :fixed(_) { return last_quota }

  estimate = @estimate(figures) else 0.0
  wanted = @method.asks_for(estimate)
  max_change = @max_change else return wanted
  if last_quota == 0.0 { return wanted }

  lowest = min(last_quota - last_quota * max_change, @method.holds_at_most(estimate))
  highest = last_quota + max(last_quota * max_change, @allow_rise_tonnes)
  if wanted < lowest { lowest } else if wanted > highest { highest } else { wanted }
}

pub fn Rule.quota(self, published: Published, last_quota: Amount) -> Amount {
  spec figures = figures_of(published.surveys)
  claim if succeeds { identical(result, @quota_for(figures, last_quota)) }

  // A rule that's meant to close the fishery does, whatever the last quota was.
  claim if succeeds and @estimate(figures) is some(estimate) {
    (if @method is :ramp(ramp) and estimate < ramp.closed_below { result == 0.0 })
      and (if @method is :escapement(rule) and estimate <= rule.reserve { result == 0.0 })
  }

  // An escapement rule leaves its reserve alone, unless its own rate asks for more.
  claim if succeeds and @estimate(figures) is some(estimate) and @method is :escapement(rule) {
    if rule.rate <= 1.0 and estimate > rule.reserve { result <= estimate - rule.reserve }
  } by {
    if @estimate(figures) is some(estimate) and @method is :escapement(rule) {
      share_is_no_more(rule.rate, estimate - rule.reserve)
    }
  }

  // No estimate lets an open fishery's quota rise by more than it's allowed to.
  claim if succeeds and last_quota > 0.0 and @max_change is some(share) {
    result <= last_quota + max(last_quota * share, @allow_rise_tonnes)
  }

  // A limit only holds a change back. It never takes the quota past what the method asks for.
  spec wanted = @method.asks_for(@estimate(figures) else 0.0)
  claim if succeeds {
    last_quota <= result <= wanted or wanted <= result <= last_quota
  }

  estimate = mean_tonnes(published.surveys.last_items(min(@average_of, published.surveys.size)))
  prove identical(estimate else 0.0, @estimate(figures) else 0.0)
  advice = @method.advise(estimate) else return last_quota
  max_change = @max_change else return advice.tonnes

  // No share of a zero quota could ever reopen the fishery.
  if last_quota == 0.0 { return advice.tonnes }

  step = last_quota * max_change
  lowest = min(last_quota - step, advice.hold_at_most)
  highest = last_quota + max(step, @allow_rise_tonnes)
  checked(advice.tonnes.clamp(lowest, highest))
}
