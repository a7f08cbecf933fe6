import ./amounts { TooLarge }

// Returns the years of the surveys that are known in each of the first five years.
fn known_years(delay_years: Delay, every_years: Count) -> Text {
  var office = Office.new(Programme { delay_years, every_years, bias: 1.0 })
  var years = List<Text>()
  for _ in 0..5 {
    office.start_year(100.0, 1.0)
    years.push("{office.published().surveys.map(survey => Int(survey.year))}")
  }

  years.join(" ")
}

test known_years {
  0, 1 => "[1] [1, 2] [1, 2, 3] [1, 2, 3, 4] [1, 2, 3, 4, 5]"
  2, 1 => "[] [] [1] [1, 2] [1, 2, 3]"
  1, 3 => "[] [1] [1] [1] [1, 4]"
  5, 1 => "[] [] [] [] []"
}

expect known_years(Int.max_value(), Int.max_value()) == "[] [] [] [] []"

test "an estimate is of the stock in the survey's own year, with its bias and its error" {
  var office = Office.new(Programme { delay_years: 1, every_years: 1, bias: 1.5 })
  office.start_year(100.0, 0.5)
  office.start_year(7.0, 3.0)
  expect office.published().surveys == [Survey { year: 1, tonnes: 75.0 }]
}

test "an estimate that no float can hold is a failure" {
  var office = Office.new(Programme { delay_years: 0, every_years: 1, bias: 10.0 })
  expect office.start_year(1e308, 1.0) fails TooLarge {}
}
