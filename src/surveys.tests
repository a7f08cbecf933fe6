import ./amounts { TooLarge }
import ./stresses { unstressed }

// Returns the years of the surveys that are known in each of the first five years.
fn known_years(delay_years: Delay, every_years: Count, stress: Stress = unstressed) -> Text {
  var office = Office.new(Programme { delay_years, every_years, bias: 1.0 }, stress)
  var years = List<Text>()
  for _ in 0..5 {
    office.start_year(100.0, 1.0)
    years.push("{office.published().surveys.map(survey => Int(survey.year))}")
  }

  years.join(" ")
}

test known_years {
  0, 1 => "[1] [1, 2] [1, 2, 3] [1, 2, 3, 4] [1, 2, 3, 4, 5]"
  2, 1 => "[] [] [1] [1, 2] [1, 2, 3]"
  1, 3 => "[] [1] [1] [1] [1, 4]"
  5, 1 => "[] [] [] [] []"
}

expect known_years(Int.max_value(), Int.max_value()) == "[] [] [] [] []"

test "an estimate is of the stock in the survey's own year, with its bias and its error" {
  var office = Office.new(Programme { delay_years: 1, every_years: 1, bias: 1.5 }, unstressed)
  office.start_year(100.0, 0.5)
  office.start_year(7.0, 3.0)
  expect office.published().surveys == [Survey { year: 1, tonnes: 75.0 }]
}

test "an estimate that no float can hold is a failure" {
  var office = Office.new(Programme { delay_years: 0, every_years: 1, bias: 10.0 }, unstressed)
  expect office.start_year(1e308, 1.0) fails TooLarge {}
}

fn late(from_year: Count, to_year: Count, extra_delay_years: Delay) -> Stress {
  Stress { name: "Late", from_year, to_year, extra_delay_years }
}

test "surveys that are due sooner wait for a late one, and come out with it" {
  expect known_years(0, 1, late(2, 2, 2)) == "[1] [1] [1] [1, 2, 3, 4] [1, 2, 3, 4, 5]"
  expect known_years(1, 1, late(1, 2, 1)) == "[] [] [1] [1, 2, 3] [1, 2, 3, 4]"
}

test "a delay in years that have no survey holds nothing up" {
  expect known_years(0, 3, late(2, 3, 9)) == known_years(0, 3)
}

test "a survey that never comes out holds up all the later ones" {
  expect known_years(1, 1, late(2, 2, Int.max_value())) == "[] [1] [1] [1] [1]"
  expect known_years(Int.max_value(), 1, late(1, 5, Int.max_value())) == "[] [] [] [] []"
}

test "a stress replaces the bias of the surveys that are taken in its years" {
  stress = Stress { name: "High", from_year: 2, to_year: 2, survey_bias: 2.0 }
  var office = Office.new(Programme { delay_years: 1, every_years: 1, bias: 0.5 }, stress)
  for _ in 0..4 { office.start_year(100.0, 1.0) }
  expect office.published().surveys.map(survey => survey.tonnes) == [50.0, 200.0, 50.0]
}
