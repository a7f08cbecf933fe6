// Why the fish that are caught weigh what's landed. A harvest scales every age by one effort, so
// only rounding can part the two, and each age adds a little of that.
part of stock

spec fn catchable_kg(ages: [Age], fish: [F64], count: Int) -> F64 {
  require 0 <= count <= ages.size == fish.size

  range_list(0, count).sum(at => fish[at] * ages[at].catchability * ages[at].weight_kg)
}

spec fn caught_kg(ages: [Age], caught: [F64], count: Int) -> F64 {
  require 0 <= count <= ages.size == caught.size

  range_list(0, count).sum(at => caught[at] * ages[at].weight_kg)
}

// `a` is no more than `b`, but for the rounding of a sum over this many ages.
spec fn is_about_at_most(a: F64, b: F64, count: Int) -> Bool {
  require 0 <= count <= 1000

  a <= b * (1.0 + F64(count) * 1e-14) + F64(count) * 1e-29
}

spec fn agree(a: F64, b: F64, count: Int) -> Bool {
  require 0 <= count <= 1000

  is_about_at_most(a, b, count) and is_about_at_most(b, a, count)
}

// The same, for one age.
spec fn agree_closely(a: F64, b: F64) -> Bool {
  a <= b * 1.000000000000002 + 1e-30 and b <= a * 1.000000000000002 + 1e-30
}

proof fn one_age(fish: F64, share: F64, kg: F64, effort: F64) {
  require 0.0 <= fish <= 1e20, 0.0 <= share <= 1.0, 0.0 <= kg <= 1e6, 0.0 <= effort <= 1.0

  claim agree_closely(fish * (share * effort) * kg, fish * share * kg * effort)
  claim 0.0 <= fish * (share * effort) * kg <= 1e27 and 0.0 <= fish * share * kg <= 1e27
}

proof fn adds_no_more(sum: F64, whole: F64, next: F64, more: F64, effort: F64, count: Int) {
  require 0.0 <= sum <= 1e31, 0.0 <= whole <= 1e31, 0.0 <= next <= 1e27, 0.0 <= more <= 1e27
  require 0.0 <= effort <= 1.0, 0 <= count < 1000
  require is_about_at_most(sum, whole * effort, count), agree_closely(next, more * effort)

  claim is_about_at_most(sum + next, (whole + more) * effort, count + 1)
}

proof fn adds_no_less(sum: F64, whole: F64, next: F64, more: F64, effort: F64, count: Int) {
  require 0.0 <= sum <= 1e31, 0.0 <= whole <= 1e31, 0.0 <= next <= 1e27, 0.0 <= more <= 1e27
  require 0.0 <= effort <= 1.0, 0 <= count < 1000
  require is_about_at_most(whole * effort, sum, count), agree_closely(next, more * effort)

  claim is_about_at_most((whole + more) * effort, sum + next, count + 1)
}

proof fn stays_in_range(total: F64, more: F64, count: Int) {
  require 0 <= count < 1000, 0.0 <= total <= F64(count) * 2e27, 0.0 <= more <= 1e27

  claim total <= 1e31 and 0.0 <= total + more <= 1e31
  claim total + more <= F64(count + 1) * 2e27
}

proof fn youngest_ages(ages: [Age], fish: [F64], caught: [F64], effort: F64, count: Int) {
  require is_lifelike(ages, fish), 0.0 <= effort <= 1.0, 0 <= count <= ages.size == caught.size
  require every at in 0..ages.size {
    identical(caught[at], fish[at] * (ages[at].catchability * effort))
  }

  claim 0.0 <= caught_kg(ages, caught, count) <= F64(count) * 2e27
  claim 0.0 <= catchable_kg(ages, fish, count) <= F64(count) * 2e27
  claim caught_kg(ages, caught, count) <= 1e31 and catchable_kg(ages, fish, count) <= 1e31
  claim agree(caught_kg(ages, caught, count), catchable_kg(ages, fish, count) * effort, count)

  if count == 0 { return }

  at = count - 1
  sum = caught_kg(ages, caught, at)
  next = caught[at] * ages[at].weight_kg
  prove identical(caught_kg(ages, caught, count), sum + next)

  whole = catchable_kg(ages, fish, at)
  more = fish[at] * ages[at].catchability * ages[at].weight_kg
  prove identical(catchable_kg(ages, fish, count), whole + more)

  youngest_ages(ages, fish, caught, effort, at)
  one_age(fish[at], ages[at].catchability, ages[at].weight_kg, effort)
  stays_in_range(sum, next, at)
  stays_in_range(whole, more, at)
  adds_no_more(sum, whole, next, more, effort, at)
  adds_no_less(sum, whole, next, more, effort, at)
}

// Some kg are the same weight as some tonnes, but for a little rounding.
spec fn is_in_kg(kg: F64, tonnes: F64) -> Bool {
  kg <= tonnes * 1000.0000001 + 1e-15 and tonnes * 999.9999999 <= kg + 1e-15
}

proof fn effort_meets_quota(whole: F64, quota: F64, effort: F64) {
  require 0.0 <= whole <= 1e31, 0.0 <= quota, identical(effort, effort_for(quota, whole / 1000.0))

  claim is_in_kg(whole * effort, min(quota, whole / 1000.0))

  cases quota == 0.0, quota < whole / 1000.0, whole < 1e-20
}

proof fn in_tonnes(sum: F64, aim: F64, landed: F64, count: Int) {
  require 0.0 <= sum <= 1e31, 0.0 <= aim <= 1e31, 0.0 <= landed <= 1e31, 0 <= count <= 1000
  require agree(sum, aim, count), is_in_kg(aim, landed)

  claim is_same_weight(landed, sum / 1000.0)
}

proof fn catch_weighs_what_is_landed(ages: [Age], fish: [F64], quota: F64) {
  require is_lifelike(ages, fish), 0.0 <= quota

  claim is_same_weight(
    min(quota, catchable_weight(ages, fish)),
    total_weight(ages, catch_at_age(ages, fish, quota)),
  )

  caught = catch_at_age(ages, fish, quota)
  effort = effort_for(quota, catchable_weight(ages, fish))
  prove 0.0 <= effort <= 1.0
  youngest_ages(ages, fish, caught, effort, ages.size)

  sum = caught_kg(ages, caught, ages.size)
  whole = catchable_kg(ages, fish, ages.size)
  effort_meets_quota(whole, quota, effort)
  in_tonnes(sum, whole * effort, min(quota, whole / 1000.0), ages.size)
}
