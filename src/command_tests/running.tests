// Runs the command on a sample, inside `with_tool`, and reads what it prints. Each other file in
// this folder tests one subject in that way.
import csv
import server/scenarios { CommandResult, run_command }
import ../samples { Sample }

pub fn run_on(sample: Sample, options: Str = "") -> CommandResult {
  run_command("- {options}", input: sample.text)
}

// The command has to succeed, so that a refusal can't pass for output that lacks some words.
fn output_of(sample: Sample, options: Str) -> Text {
  ended = run_on(sample, options)
  expect (ended.exit_code, ended.stderr) == (0, "")
  ended.stdout
}

pub fn report_on(sample: Sample, options: Str = "") -> Text { output_of(sample, options) }

// Returns the lines of a trace, without its header.
pub fn traced_lines(sample: Sample, options: Str) -> List<Text> {
  output_of(sample, options).lines()[1..].map(line => "{line}")
}

// A row of a trace. Each field is read from the column of its name.
pub data TracedYear is csv.Csv {
  rule: Text,
  year: Int,
  breeding_tonnes: F64,
  survey_year: Int?,
  survey_tonnes: F64?,
  quota_tonnes: F64,
  catch_tonnes: F64,
  recruits: F64,
  end_breeding_tonnes: F64,
}

pub fn traced_years(sample: Sample, options: Str) -> List<TracedYear> {
  csv.decode<TracedYear>(output_of(sample, options), ',')
}

// Returns the rank, the name and the collapses of each rule in a report on `with_quotas`.
pub fn verdicts(report: Str) -> List<Text> {
  rows = report.lines().map(line => line.words().list()).filter(words => words.get(2) == "t")
  rows.map(words => "{words[0]}: {words[1]} t, {words[words.size - 1]}")
}

// Writes an amount as the report writes one of 100 t or more.
pub fn whole(tonnes: F64) -> Text {
  (tonnes.round().to_int() else panic("it's small")).with_commas()
}
