// quota SCENARIO [--years N] [--trials N] [--seed N] [--trace N [--stress NAME]]
import cli
import io
import system
import ./amounts { Count, TooLarge }
import ./report
import ./scenario { Invalid, Scenario }
import ./sizes { SizeSetting, Trials, Years }
import ./stresses { Stress, unstressed }
import ./study
import ./trace_csv

// The report is only ever given the study's own results, for the scenario that it describes.
claim before report.comparison(described, results) {
  last study.compare(studied) returned found
    and identical(studied, described)
    and identical(found, results)
}

// The seed is the only source of chance.
claim never uses Clock
claim never uses Random

// Compares catch-setting rules on a simulated fish stock that managers see only through noisy, late
// surveys.
data Options {
  file: cli.FileOrDash,  // the scenario, in JSON, or - for standard input
  years: Years?,         // years in each trial, in place of the scenario's
  trials: Trials?,       // number of trials, in place of the scenario's
  seed: Int?,            // random seed, in place of the scenario's
  trial: Count?,         // print trial N year by year as CSV, in place of the comparison
  stress: Text?,         // with --trace, print that trial under the stress of this name
} where stress is none or trial is not none, "--stress needs --trace"

Options is cli.Cli {
  file as "SCENARIO", trial as "--trace", stress as "--stress NAME"
}

data NoSuchTrial { last: Count }
data NoSuchStress {}

fn read_scenario(options: Options) -> Scenario {
  given = scenario.parse(io.reader_or_stdin(options.file.path()).read_all())
  chosen = Scenario {
    ..given,
    years: options.years else given.years,
    trials: options.trials else given.trials,
    seed: options.seed else given.seed,
  }

  chosen.check_years()
  chosen
}

fn stress_to_trace(given: Scenario, options: Options) -> Stress {
  name = options.stress else return unstressed
  given.stress_named(name) else fail NoSuchStress {}
}

fn run(options: Options) -> Text {
  given = read_scenario(options)
  number = options.trial else return report.comparison(given, study.compare(given))
  if number > given.trials { fail NoSuchTrial { last: given.trials } }

  trace_csv.trial_by_year(given, stress_to_trace(given, options), number)
}

// Prints the message on standard error, with any control characters escaped, and returns the code.
fn report_error(exit_code: u8, message: Str) -> u8 {
  io.report(exit_code, "quota: {system.unquoted_line(message)}")
}

// Gives the limit of a size that was refused for being too large to read.
fn overflow_reason(refusal: cli.Error) -> Text? {
  if refusal.reason is not :invalid { return none }

  setting = try SizeSetting.all.first_where(each => each.option == refusal.name.unquoted())

  // The value is an argument by itself, or is joined to its option, as in --years=30.
  argument = Env.args()[try refusal.position]
  setting.overflow_reason(argument.cut('=').1 else argument)
}

fn report_options(e: cli.Error) -> u8 {
  reason = overflow_reason(e) else return cli.report(e)
  report_error(2, "{e.name.unquoted()}: {reason} (see --help)")
}

fn main() -> u8 {
  options = cli.read<Options>("quota") catch e { return report_options(e) }
  output = run(options) catch failure {
    return match failure {
      Invalid(e) =>
        report_error(1, if e.path.is_empty() { e.reason } else { "{e.path}: {e.reason}" })
      TooLarge(_) => report_error(1, "the scenario's numbers grow too large to calculate with")
      NoSuchTrial(e) => report_error(2, "--trace must be a trial from 1 to {e.last}")
      NoSuchStress(_) => report_error(2, "--stress must name one of the scenario's stresses")
      io.Error(e) => report_error(2, "{e}")
    }
  }

  io.with_stdout(add => add(output)) catch e {
    return report_error(3, "the output is incomplete: {e}")
  }

  0
}
