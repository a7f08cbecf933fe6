// One trial year by year, as CSV, to show how each rule misjudged the stock.
import csv
import ./amounts { Amount }
import ./scenario { Scenario }
import ./stresses { Stress }
import ./study

data Row {
  rule: Text,
  year: Int,
  breeding_tonnes: Amount,
  survey_year: Size?,
  survey_tonnes: Amount?,
  quota_tonnes: Amount,
  catch_tonnes: Amount,
  recruits: Amount,
  end_breeding_tonnes: Amount,
}

Row is csv.Csv

pub fn trial_by_year(scenario: Scenario, stress: Stress, number: Int) -> Text {
  var writer = csv.Writer.for_people(',', line_ending: :lf)
  writer.write_header<Row>()
  for rule in scenario.rules {
    for at, year in study.history(scenario, stress, rule, number) {
      row = Row {
        rule: rule.name,
        year: at + 1,
        breeding_tonnes: year.breeding_at_start,
        survey_year: year.latest_survey?.year,
        survey_tonnes: year.latest_survey?.tonnes,
        quota_tonnes: year.quota,
        catch_tonnes: year.landed,
        recruits: year.recruits,
        end_breeding_tonnes: year.breeding_at_end,
      }

      writer.write_record(row) catch _ { panic("a row has only text and finite numbers") }
    }
  }

  writer.take_text()
}
