const calm = Odds {
  breeding: Noise { cv: 0.0 },
  good_years: GoodYears { chance: 0.0, boost: 1.0 },
  survey: Noise { cv: 0.0 },
}

const rough = Odds {
  breeding: Noise { cv: 0.6, persistence: 0.5 },
  good_years: GoodYears { chance: 0.1, boost: 4.0 },
  survey: Noise { cv: 0.3, persistence: 0.7 },
}

fn mean(xs: [F64]) -> F64 { xs.sum() / F64(xs.size) }

fn covariance(xs: [F64], ys: [F64]) -> F64 {
  mean(List.filled_by(xs.size, at => xs[at] * ys[at])) - mean(xs) * mean(ys)
}

fn correlation(xs: [F64], ys: [F64]) -> F64 {
  covariance(xs, ys) / (covariance(xs, xs) * covariance(ys, ys)).sqrt()
}

test "without noise, every year is average" {
  expect draw(calm, 1, 1, 20).all(year => year == YearLuck { breeding: 1.0, survey: 1.0 })
}

test "luck depends on the seed and on the trial" {
  expect draw(rough, 1, 2, 5) == draw(rough, 1, 2, 5)
  expect draw(rough, 1, 2, 5) != draw(rough, 2, 2, 5)
  expect draw(rough, 1, 2, 5) != draw(rough, 1, 3, 5)
  expect draw(rough, 1, 2, 5) != draw(rough, 2, 1, 5)
}

test "a longer run begins with the same years" (seed: Int, trial: u16) {
  expect draw(rough, seed, trial, 9)[..4] == draw(rough, seed, trial, 4)
}

test "changing the surveys leaves the breeding years alone, and the reverse" (seed: Int) {
  luck = draw(rough, seed, 1, 9)
  exact_surveys = draw(Odds { ..rough, survey: calm.survey }, seed, 1, 9)
  steady_breeding = draw(Odds { ..calm, survey: rough.survey }, seed, 1, 9)
  expect exact_surveys.map(year => year.breeding) == luck.map(year => year.breeding)
  expect steady_breeding.map(year => year.survey) == luck.map(year => year.survey)
}

test "the noise has the average, the spread and the persistence that were asked for" {
  luck = draw(rough, 7, 1, 50_000)
  breeding = luck.map(year => F64(year.breeding))
  surveys = luck.map(year => F64(year.survey))
  logs = surveys.map(factor => factor.ln())
  expect mean(breeding).is_near(1.0, 0.02)
  expect mean(surveys).is_near(1.0, 0.01)
  expect covariance(surveys, surveys).sqrt().is_near(0.3, 0.01)
  expect correlation(logs[1..], logs[..logs.size - 1]).is_near(0.7, 0.02)
  expect correlation(breeding, surveys).is_near(0.0, 0.02)
}

test "the breeding noise has the spread and the persistence that were asked for" {
  odds = Odds { ..rough, good_years: calm.good_years }
  breeding = draw(odds, 7, 1, 50_000).map(year => F64(year.breeding))
  logs = breeding.map(factor => factor.ln())
  expect covariance(breeding, breeding).sqrt().is_near(0.6, 0.02)
  expect correlation(logs[1..], logs[..logs.size - 1]).is_near(0.5, 0.02)
}

test "good years come on top of the breeding noise" (seed: Int) {
  both = draw(rough, seed, 1, 30)
  noise = draw(Odds { ..rough, good_years: calm.good_years }, seed, 1, 30)
  good_years = draw(Odds { ..rough, breeding: calm.breeding }, seed, 1, 30)
  for at, year in both {
    expect year.breeding == noise[at].breeding * good_years[at].breeding
  }
}

test "the first year is as noisy as any other" {
  firsts = List.filled_by(10_000, trial => F64(draw(rough, 7, trial, 1)[0].survey))
  expect covariance(firsts, firsts).sqrt().is_near(0.3, 0.01)
}

test "good years come as often and as large as was asked for" {
  luck = draw(Odds { ..calm, good_years: GoodYears { chance: 0.25, boost: 5.0 } }, 7, 1, 10_000)
  expect luck.all(year => year.breeding == 0.5 or year.breeding == 2.5)
  expect 2350 < luck.count(year => year.breeding == 2.5) < 2650
}
