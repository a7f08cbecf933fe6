// Why, for the same rule and the same last quota, a lower estimate never gives a larger quota.
part of quota_rules

pub proof fn worse_news_never_raises_a_quota(
  rule: Rule,
  worse: Published,
  better: Published,
  last_quota: Amount,
) {
  claim if rule.estimate(figures_of(worse.surveys)) is some(low)
      and rule.estimate(figures_of(better.surveys)) is some(high)
      and low <= high
      and rule.quota(worse, last_quota) returns after_worse
      and rule.quota(better, last_quota) returns after_better {
    after_worse <= after_better
  }

  if rule.estimate(figures_of(worse.surveys)) is some(low)
      and rule.estimate(figures_of(better.surveys)) is some(high)
      and low <= high
      and rule.quota(worse, last_quota) returns _
      and rule.quota(better, last_quota) returns _ {
    prove 0.0 <= low and high <= F64.max_value()
    asks_no_more_on_worse_news(rule.method, low, high)
  }
}

// Rounding never swaps the order of two results, so it's enough to follow each formula one
// operation at a time.
proof fn asks_no_more_on_worse_news(method: Method, low: Amount, high: Amount) {
  require low <= high

  claim method.asks_for(low) <= method.asks_for(high)
  claim method.holds_at_most(low) <= method.holds_at_most(high)

  match method {
    :ramp(m) => {
      way_up_grows(m, low, high)
      product_grows(m.rate, m.way_up(low), m.rate, m.way_up(high))
      product_grows(m.rate * m.way_up(low), low, m.rate * m.way_up(high), high)
      prove method.asks_for(low) == m.rate * m.way_up(low) * low
      prove method.asks_for(high) == m.rate * m.way_up(high) * high
    }
    :escapement(m) => if low > m.reserve {
      product_grows(m.rate, low - m.reserve, m.rate, high - m.reserve)
    }
    else => {}
  }
}

// The share of its full rate that a ramp takes.
spec fn Ramp.way_up(self, estimate: F64) -> F64 {
  if estimate >= @full_above { return 1.0 }
  if estimate <= @closed_below { return 0.0 }

  (estimate - @closed_below) / (@full_above - @closed_below)
}

proof fn way_up_grows(rule: Ramp, low: Amount, high: Amount) {
  require low <= high

  claim 0.0 <= rule.way_up(low) <= rule.way_up(high) <= 1.0
}

proof fn product_grows(a: Amount, b: Amount, larger_a: Amount, larger_b: Amount) {
  require a <= larger_a, b <= larger_b

  claim a * b <= larger_a * larger_b

  prove a * b <= a * larger_b <= larger_a * larger_b
}
