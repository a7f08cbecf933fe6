// The candidate rules. A quota depends on the published surveys and the last quota, and this module
// has no way to reach the stock itself.
import json { Json }
import ./amounts { Amount, Share, checked }
import ./surveys { Count, Published, Survey }

pub data Rule is Json {
  name: Text,
  method: Method,
  average_of: Count = 1,  // how many of the latest surveys go into the estimate
  // the most that the quota may move in a year, as a share of the last one
  max_change: Share? = none,
}

// A rate is tonnes of quota for each tonne of estimated breeding stock. It can be above 1, since
// fish that don't breed yet can be caught too.
pub type Method = fixed(Fixed) | proportional(Proportional) | ramp(Ramp) | escapement(Escapement)
pub Method is Json { tag = :member("type") }

pub data Fixed { tonnes: Amount }

pub data Proportional { rate: Amount }

// The rate rises in a straight line from nothing to its full value.
pub data Ramp { rate: Amount, closed_below: Amount, full_above: Amount }
  where closed_below <= full_above, "closed_below can't be more than full_above"

// The rate applies only to what's above the reserve.
pub data Escapement { rate: Amount, reserve: Amount }

// What a method asks for. An urgent quota isn't held back by `max_change`.
data Advice { tonnes: Amount, is_urgent: Bool = false }

fn Ramp.advise(self, estimate: Amount) -> Advice {
  if estimate >= @full_above { return Advice { tonnes: checked(@rate * estimate) } }
  if estimate <= @closed_below { return Advice { tonnes: 0.0, is_urgent: true } }

  way_up = (estimate - @closed_below) / (@full_above - @closed_below)
  Advice { tonnes: checked(@rate * way_up * estimate), is_urgent: true }
}

fn Escapement.advise(self, estimate: Amount) -> Advice {
  if estimate <= @reserve { return Advice { tonnes: 0.0, is_urgent: true } }

  Advice { tonnes: checked(@rate * (estimate - @reserve)) }
}

// Returns none if the method needs an estimate and there isn't one yet.
fn Method.advise(self, estimate: Amount?) -> Advice? {
  match self {
    :fixed(fixed) => Advice { tonnes: fixed.tonnes }
    :proportional(proportional) => Advice { tonnes: checked(proportional.rate * (try estimate)) }
    :ramp(ramp) => ramp.advise(try estimate)
    :escapement(escapement) => escapement.advise(try estimate)
  }
}

fn mean_tonnes(surveys: [Survey]) -> Amount? {
  if surveys.is_empty() { return none }

  checked(surveys.sum(survey => F64(survey.tonnes)) / F64(surveys.size))
}

pub fn Rule.quota(self, published: Published, last_quota: Amount) -> Amount {
  estimate = mean_tonnes(published.surveys.last_items(min(@average_of, published.surveys.size)))
  advice = @method.advise(estimate) else return last_quota
  max_change = @max_change else return advice.tonnes

  // No share of a zero quota could ever reopen the fishery.
  if advice.is_urgent or last_quota == 0.0 { return advice.tonnes }

  step = last_quota * max_change
  checked(advice.tonnes.clamp(last_quota - step, last_quota + step))
}
