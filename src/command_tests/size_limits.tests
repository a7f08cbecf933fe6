// The most years and trials that a study may have. test/run.sh runs the largest that are allowed.
import server/scenarios { CommandResult }
import ../main { with_tool }
import ../samples { calm, closed, one_age }
import ./running { run_on }

test "a mistyped number of trials or years is refused, even with --trace" with scenarios {
  sample = one_age(closed, fish: 100, recruits: 50, quota: 0)
  with_tool(() => {
    expect run_on(sample, "--trials 10000001 --trace 1") == CommandResult {
      exit_code: 2,
      stderr: "quota: --trials: can't be more than 10,000,000 (see --help)\n",
    }

    expect run_on(sample.set("years", 1_000_001))
      == CommandResult { exit_code: 1, stderr: "quota: years: can't be more than 1,000,000\n" }
  })
}

type Zeros = Int where 1 <= it <= 20

test "any size above its limit is refused with that limit, however it's given" (
  excess: u16,
  zeros: Zeros,
) with scenarios {
  (name, limit) = each(("years", 1_000_000), ("trials", 10_000_000))
  size = "{limit + 1 + Int(excess)}{"0".repeat(each(0, zeros))}"
  trace = each("--trace 1", "")
  bound = if size.to_int() is none { "must be from 1 to" } else { "can't be more than" }
  reason = "{bound} {limit.with_commas()}"
  sample = calm.set(name, size)
  mistake = CommandResult { exit_code: 1, stderr: "quota: {name}: {reason}\n" }
  with_tool(() => {
    expect run_on(calm, "--{name} {size} {trace}")
      == CommandResult { exit_code: 2, stderr: "quota: --{name}: {reason} (see --help)\n" }
    expect run_on(sample, trace) == mistake
    expect run_on(sample, "--{name} 2 {trace}") == mistake
  })
}

test "a size that no Int can hold is refused with its range, whatever its sign" with scenarios {
  size = each("1000000000000000000000000000000", "-9223372036854775809")
  reason = "must be from 1 to 10,000,000"
  refusal = CommandResult { exit_code: 2, stderr: "quota: --trials: {reason} (see --help)\n" }
  with_tool(() => {
    expect run_on(calm, "--trials {size}") == refusal
    expect run_on(calm, "--years 2 --trials={size} --seed 2") == refusal
    expect run_on(calm.set("trials", size + each("", ".5")))
      == CommandResult { exit_code: 1, stderr: "quota: trials: {reason}\n" }
  })
}

test "a number that isn't a size isn't refused with a size's range" with scenarios {
  vast = "1000000000000000000000000000000"
  with_tool(() => {
    expect run_on(calm, "--seed {vast}").stderr == "quota: --seed is out of range (see --help)\n"
    expect run_on(calm.set("seed", vast)).stderr == "quota: seed: is out of range\n"
  })
}

test "a size that isn't a number is refused for that, however long it is" with scenarios {
  vast = "1000000000000000000000000000000"
  with_tool(() => {
    expect run_on(calm, "--years {vast}x").stderr
      == "quota: --years has to be an integer (see --help)\n"
    expect run_on(calm.set("years", "\"{vast}\"")).stderr
      == "quota: years: must be a whole number\n"
  })
}
