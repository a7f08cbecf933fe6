// The most years and trials that a study may have. test/run.sh runs the largest that are allowed.
import server/scenarios { CommandResult }
import ../main { with_tool }
import ../samples { calm, closed, one_age }
import ./running { run_on }

test "a mistyped number of trials or years is refused, even with --trace" with scenarios {
  sample = one_age(closed, fish: 100, recruits: 50, quota: 0)
  with_tool(() => {
    expect run_on(sample, "--trials 10000001 --trace 1") == CommandResult {
      exit_code: 2,
      stderr: "quota: --trials: can't be more than 10,000,000 (see --help)\n",
    }

    expect run_on(sample.set("years", 1_000_001))
      == CommandResult { exit_code: 1, stderr: "quota: years: can't be more than 1,000,000\n" }
  })
}

type Zeros = Int where 1 <= it <= 20

test "any size above its limit is refused with that limit, however it's given" (
  excess: u16,
  zeros: Zeros,
) with scenarios {
  (name, limit) = each(("years", 1_000_000), ("trials", 10_000_000))
  size = "{limit + 1 + Int(excess)}{"0".repeat(each(0, zeros))}"
  trace = each("--trace 1", "")
  bound = if size.to_int() is none { "must be from 1 to" } else { "can't be more than" }
  reason = "{bound} {limit.with_commas()}"
  sample = calm.set(name, size)
  mistake = CommandResult { exit_code: 1, stderr: "quota: {name}: {reason}\n" }
  with_tool(() => {
    expect run_on(calm, "--{name} {size} {trace}")
      == CommandResult { exit_code: 2, stderr: "quota: --{name}: {reason} (see --help)\n" }
    expect run_on(sample, trace) == mistake
    expect run_on(sample, "--{name} 2 {trace}") == mistake
  })
}
