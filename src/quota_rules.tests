import ./model
import ./stresses { unstressed }
import ./surveys { Office, Programme }

const fixed = Rule { name: "", method: :fixed(Fixed { tonnes: 30.0 }) }
const quarter = Rule { name: "", method: :proportional(Proportional { rate: 0.25 }) }
const escapement = Rule { name: "", method: :escapement(Escapement { rate: 0.5, reserve: 100.0 }) }

const ramp = Rule {
  name: "",
  method: :ramp(Ramp { rate: 0.25, closed_below: 100.0, full_above: 300.0 }),
}

// Returns the quota once these estimates have been published, oldest first.
fn quota_after(rule: Rule, estimates: [F64], last_quota: Amount = 80.0) -> Amount {
  var office = Office.new(Programme { delay_years: 0, every_years: 1, bias: 1.0 }, unstressed)
  for estimate in estimates { office.start_year(estimate, 1.0) }
  rule.quota(office.published(), last_quota)
}

fn steadied(rule: Rule, allow_rise_tonnes: Amount = 0.0) -> Rule {
  Rule { ..rule, max_change: 0.25, allow_rise_tonnes }
}

test "a fixed quota needs no survey, and ignores any" {
  expect quota_after(fixed, []) == 30.0
  expect quota_after(fixed, [0.0]) == 30.0
}

test "the other rules keep the last quota until a survey is published" {
  expect quota_after(each(quarter, ramp, escapement), []) == 80.0
}

test "a proportional rule goes by the latest survey" {
  expect quota_after(quarter, [1000.0, 200.0]) == 50.0
}

test "an average is of the latest surveys, or of all of them if there are too few" {
  rule = Rule { ..quarter, average_of: 3 }
  expect quota_after(rule, [9000.0, 100.0, 200.0, 300.0]) == 50.0
  expect quota_after(rule, [100.0, 220.0]) == 40.0
  expect quota_after(Rule { ..quarter, average_of: Int.max_value() }, [100.0, 220.0]) == 40.0
}

test "a ramp lowers the rate as the stock falls" {
  expect quota_after(ramp, [400.0]) == 100.0
  expect quota_after(ramp, [300.0]) == 75.0
  expect quota_after(ramp, [200.0]) == 25.0
  expect quota_after(ramp, [each(100.0, 50.0, 0.0)]) == 0.0
}

test "a ramp with no width is a step" {
  step = Rule { ..ramp, method: :ramp(Ramp { rate: 0.25, closed_below: 100.0, full_above: 100.0 }) }
  expect quota_after(step, [99.0]) == 0.0
  expect quota_after(step, [100.0]) == 25.0
}

test "an escapement rule takes from what's above its reserve" {
  expect quota_after(escapement, [160.0]) == 30.0
  expect quota_after(escapement, [each(100.0, 20.0)]) == 0.0
}

test "a quota that no float can hold is refused" {
  double = Rule { name: "", method: :proportional(Proportional { rate: 2.0 }) }
  expect quota_after(double, [1e308]) fails amounts.TooLarge {}
}

test "max_change holds back a rise and a fall" {
  expect quota_after(steadied(quarter), [4000.0]) == 100.0
  expect quota_after(steadied(quarter), [280.0]) == 70.0
  expect quota_after(steadied(quarter), [4.0]) == 60.0
  expect quota_after(steadied(ramp), [4000.0]) == 100.0
  expect quota_after(steadied(fixed), []) == 60.0
}

test "max_change doesn't delay a rule's response to a low stock" {
  expect quota_after(steadied(ramp), [200.0]) == 25.0
  expect quota_after(steadied(each(ramp, escapement)), [90.0]) == 0.0
}

test "max_change holds back a ramp's rise on both sides of full_above" {
  rule = Rule {
    name: "",
    method: :ramp(Ramp { rate: 0.15, closed_below: 35_000.0, full_above: 90_000.0 }),
    max_change: 0.15,
  }

  expect quota_after(rule, [each(91_000.0, 89_000.0)], last_quota: 5000.0) == 5750.0
}

fn steadied_escapement(rate: F64, reserve: F64) -> Rule {
  steadied(Rule { name: "", method: :escapement(Escapement { rate, reserve }) })
}

test "max_change holds an escapement rule's quota no higher than the surplus" {
  expect quota_after(steadied_escapement(0.25, 400.0), [1200.0], last_quota: 400.0) == 300.0
  expect quota_after(steadied_escapement(0.25, 1100.0), [1200.0], last_quota: 400.0) == 100.0
  expect quota_after(steadied_escapement(0.25, 1200.0), [1200.0], last_quota: 400.0) == 0.0
}

test "the surplus doesn't make a cut deeper than the method asks for" {
  expect quota_after(steadied_escapement(2.0, 1100.0), [1200.0], last_quota: 400.0) == 200.0
}

test "max_change doesn't keep a closed fishery closed" {
  expect quota_after(steadied(ramp, each(0.0, 16.0)), [400.0], last_quota: 0.0) == 100.0
}

test "a quota may rise by the larger of its two allowances, whatever the method" {
  rule = steadied(each(fixed, quarter, ramp, escapement), allow_rise_tonnes: 3.0)
  estimate = each(200.0, 4000.0)
  expect quota_after(rule, [estimate], last_quota: 4.0) == 7.0
  expect quota_after(rule, [estimate], last_quota: 16.0) == 20.0
}

test "with a max_change of 0, only allow_rise_tonnes lets a quota rise" {
  rise = each(0.0, 0.5)
  rule = Rule { ..ramp, max_change: 0.0, allow_rise_tonnes: rise }
  expect quota_after(rule, [each(115.0, 300.0)], last_quota: 1.0) == 1.0 + rise
}

test "allow_rise_tonnes neither lifts a quota above the method's, nor changes a cut" {
  rule = steadied(fixed, allow_rise_tonnes: 200.0)
  expect quota_after(rule, [], last_quota: 4.0) == 30.0
  expect quota_after(rule, [], last_quota: 80.0) == 60.0
}

type Tonnes = Int where 0 <= it <= 500

test "worse news never raises a quota" (estimate: u16, extra: u16, last: Tonnes, rise: Tonnes) {
  max_change: Share? = each(none, 0.0, 0.25, 1.0)
  allow_rise_tonnes = if max_change is none { 0.0 } else { each(0.0, F64(rise)) }
  rule = Rule { ..each(fixed, quarter, ramp, escapement), max_change, allow_rise_tonnes }
  expect quota_after(rule, [F64(estimate)], F64(last))
    <= quota_after(rule, [F64(estimate) + F64(extra)], F64(last))
}

test "a steadied quota matches the plain model" (estimate: Tonnes, last: Tonnes, rise: Tonnes) {
  double = steadied_escapement(2.0, 100.0)
  rule = steadied(each(fixed, quarter, ramp, escapement, double), F64(rise))
  expected = model.next_quota(rule, [F64(estimate)], F64(last))
  expect quota_after(rule, [F64(estimate)], F64(last)).is_near(expected, 1e-9)
}
