import ./stock { Age }

fn recruits_at(shape: Shape, tonnes: Amount) -> Int? {
  Curve { shape, max_recruits: 1000.0, bend_tonnes: 10.0 }.recruits(tonnes).round().to_int()
}

test recruits_at {
  :beverton_holt, 0.0  => some(0)
  :beverton_holt, 10.0 => some(500)
  :beverton_holt, 30.0 => some(750)
  :ricker, 0.0         => some(0)
  :ricker, 5.0         => some(824)
  :ricker, 10.0        => some(1000)
  :ricker, 20.0        => some(736)
  :hockey_stick, 0.0   => some(0)
  :hockey_stick, 4.0   => some(400)
  :hockey_stick, 50.0  => some(1000)
}

// Each yearly recruit keeps up one adult of 2 kg.
const two_ages: Ages = [
  Age { survival: 0.5, weight_kg: 1.0, maturity: 0.0, catchability: 0.0 },
  Age { survival: 0.5, weight_kg: 2.0, maturity: 1.0, catchability: 1.0 },
]

test "the unfished stock, worked out by hand" {
  curve = Curve { shape: :hockey_stick, max_recruits: 8000.0, bend_tonnes: 4.0 }
  expect curve.unfished_stock(two_ages) == Stock.new(two_ages, [8000.0, 8000.0])
}

fn expect_the_same_a_year_later(curve: Curve, unfished: Stock) {
  var next_year = copy unfished
  next_year.grow_older(curve.recruits(unfished.breeding_tonnes()), 1.0)
  for at, fish in unfished.fish {
    expect fish > 0.0 and fish.is_near(next_year.fish[at], fish * 1e-12)
  }
}

test "an unfished stock is the same a year later" {
  curve = Curve { shape: each(Shape.all), max_recruits: 8000.0, bend_tonnes: each(0.5, 4.0, 15.0) }
  unfished = curve.unfished_stock(two_ages) else panic("this stock can sustain itself")
  expect_the_same_a_year_later(curve, unfished)
}

type UpTo99 = Int where 1 <= it <= 99
data Stage { survival: UpTo99, maturity: UpTo99, weight_kg: UpTo99 }
type Stages = List<Stage> where 1 <= it.size <= 8

test "an unfished stock of any ages is the same a year later" (stages: Stages, shape: Shape) {
  ages = stages.map(stage => Age {
    survival: F64(stage.survival) / 100.0,
    weight_kg: F64(stage.weight_kg),
    maturity: F64(stage.maturity) / 100.0,
    catchability: 0.0,
  })

  curve = Curve { shape, max_recruits: 1e6, bend_tonnes: 4.0 }
  unfished = curve.unfished_stock(ages) else panic("the youngest alone can sustain this stock")
  expect_the_same_a_year_later(curve, unfished)
}

// At its most, each curve keeps up a breeding stock of 16 t. A Ricker curve starts e times as
// steep.
test "the unfished level vanishes just where a small stock stops replacing itself" {
  (shape, tipping_point) =
    each((Shape.beverton_holt, 16.0), (:hockey_stick, 16.0), (:ricker, 43.49))
  curve = Curve { shape, max_recruits: 8000.0, bend_tonnes: tipping_point - 0.01 }
  expect curve.unfished_stock(two_ages) is not none
  expect Curve { ..curve, bend_tonnes: tipping_point + 0.01 }.unfished_stock(two_ages) is none
}

test "a stock that can't replace itself has no unfished level" {
  curve = Curve { shape: each(Shape.all), max_recruits: 8000.0, bend_tonnes: 50.0 }
  expect curve.unfished_stock(two_ages) is none
}

test "a stock that never breeds has no unfished level" {
  curve = Curve { shape: each(Shape.all), max_recruits: 8000.0, bend_tonnes: 4.0 }
  expect curve.unfished_stock([two_ages[0]]) is none
}
