import ./amounts { TooLarge }

// It weighs 8 + 8 + 8 tonnes, of which 0 + 4 + 8 breed and 0 + 4 + 8 can be caught.
fn three_ages() -> Stock {
  Stock.new(
    [
      Age { survival: 0.5, weight_kg: 1.0, maturity: 0.0, catchability: 0.0 },
      Age { survival: 0.75, weight_kg: 2.0, maturity: 0.5, catchability: 0.5 },
      Age { survival: 0.25, weight_kg: 4.0, maturity: 1.0, catchability: 1.0 },
    ],
    [8000.0, 4000.0, 2000.0],
  )
}

expect three_ages().breeding_tonnes() == 12.0

test "a quota is spread over the ages by their catchability" {
  var stock = three_ages()
  expect stock.harvest(3.0) == Catch { fish: [0.0, 500.0, 500.0], tonnes: 3.0 }
  expect stock.fish == [8000.0, 3500.0, 1500.0]
}

test "a quota that's too large takes only what can be caught" {
  var stock = three_ages()
  expect stock.harvest(each(12.0, 13.0, 1e300))
    == Catch { fish: [0.0, 2000.0, 2000.0], tonnes: 12.0 }
  expect stock.fish == [8000.0, 2000.0, 0.0]
}

test "an empty sea gives no catch" {
  var stock = Stock.new(three_ages().ages, [0.0, 0.0, 0.0])
  expect stock.harvest(each(0.0, 5.0)) == Catch { fish: [0.0, 0.0, 0.0], tonnes: 0.0 }
}

test "a closed fishery catches nothing, even of fish too light to weigh" {
  fry = Age { survival: 0.5, weight_kg: 5e-324, maturity: 0.0, catchability: 1.0 }
  var stock = Stock.new([fry], [100.0])
  expect stock.harvest(0.0) == Catch { fish: [0.0], tonnes: 0.0 }
  expect stock.fish == [100.0]
}

test "survivors move up an age, and gather in the oldest" {
  var stock = three_ages()
  stock.grow_older(100.0, 1.0)
  expect stock.fish == [100.0, 4000.0, 3000.0 + 500.0]
}

test "a lower survival thins every age, but not the recruits" {
  var stock = three_ages()
  stock.grow_older(100.0, 0.5)
  expect stock.fish == [100.0, 2000.0, 1500.0 + 250.0]
}

test "with a single age, the recruits join its survivors" {
  var stock = Stock.new([three_ages().ages[0]], [80.0])
  stock.grow_older(100.0, 1.0)
  expect stock.fish == [140.0]
}

test "a stock too heavy to weigh is a failure" {
  stock = Stock.new(three_ages().ages, [0.0, 0.0, 1e308])
  expect stock.breeding_tonnes() fails TooLarge {}
}

data Cohort { fish: u32, weight_kg: u8, catchability: u8 }
type Cohorts = List<Cohort> where it.size > 0

test "the tonnes landed are the weight of the fish that were caught" (
  cohorts: Cohorts,
  quota: u32,
) {
  ages = cohorts.map(cohort => Age {
    survival: 1.0,
    weight_kg: 0.5 + F64(cohort.weight_kg),
    maturity: 1.0,
    catchability: F64(cohort.catchability) / 255.0,
  })

  var stock = Stock.new(ages, cohorts.map(cohort => F64(cohort.fish)))
  landed = stock.harvest(F64(quota))

  var kg = 0.0
  for at, age in ages { kg += landed.fish[at] * age.weight_kg }
  expect landed.tonnes.is_near(kg / 1000.0, landed.tonnes * 1e-12)
}
