// These tests run the real main on a simulated machine, to check its input, options and exit codes.
// Those in command_tests/ do the same for what it prints, with a file for each subject.
import server/scenarios { CommandResult, run_command, start_command }
import ./command_tests/running { report_on, run_on }
import ./samples { calm, risky_cod }

pub fn with_tool(scene: fn()) {
  scenarios.run(main, autostart: false, files: [("calm.json", calm.text)], scene)
}

test "the report is the same from a file as from standard input" with scenarios {
  with_tool(() => {
    expect run_command("calm.json") == CommandResult { stdout: report_on(calm) }
  })
}

test "options replace the scenario's years, trials and seed" with scenarios {
  with_tool(() => {
    report = run_command("calm.json --years 1 --trials 9 --seed -7").stdout
    expect report.starts_with("9 trials of 1 year, seed -7\n")
    expect report.ends_with(
      "greedy               80.0            80.0   0.0%         80.0%          9\n"
    )
  })
}

test "a seed gives the same report from the scenario as from --seed" with scenarios {
  with_tool(() => {
    printed = report_on(risky_cod().set("seed", 8))
    expect printed.starts_with("11 trials of 12 years, seed 8\n")
    expect report_on(risky_cod(), "--seed 8") == printed
  })
}

test "a study that excludes every rule has still succeeded" with scenarios {
  with_tool(() => {
    expect run_on(calm.set("collapse.below.tonnes", 90)).exit_code == 0
  })
}

test "a mistake in the scenario exits with 1" with scenarios {
  with_tool(() => {
    expect run_on(calm.set("collapse.limit", 25))
      == CommandResult { exit_code: 1, stderr: "quota: collapse.limit: must be from 0 to 1\n" }
    expect run_command("-", input: "\{\n  \"years\": 3,,\n}") == CommandResult {
      exit_code: 1,
      stderr: "quota: must be JSON, but has a syntax error at line 2, column 14\n",
    }

    expect run_on(calm.set("rules[0].method.tonnes", "1e308")) == CommandResult {
      exit_code: 1,
      stderr: "quota: the scenario's numbers grow too large to calculate with\n",
    }
  })
}

test "a rate, a cv or a bias that's typed as a percentage is refused" with scenarios {
  with_tool(() => {
    expect run_on(calm.set("rules[2].method.rate", 12)) == CommandResult {
      exit_code: 1,
      stderr: "quota: rules[2].method.rate: can't be more than 2. Write 12% as 0.12\n",
    }

    expect run_on(calm.set("breeding.noise.cv", 40)) == CommandResult {
      exit_code: 1,
      stderr: "quota: breeding.noise.cv: can't be more than 3. Write 40% as 0.4\n",
    }

    expect run_on(calm.set("survey.bias", 110)) == CommandResult {
      exit_code: 1,
      stderr: "quota: survey.bias: can't be more than 10. Write 110% as 1.1\n",
    }
  })
}

test "two rules whose names read alike are refused" with scenarios {
  sample = calm.set("rules[0].name", `"Take 12%"`).set("rules[1].name", `" Take\u00A0 12%"`)
  with_tool(() => {
    expect run_on(sample) == CommandResult {
      exit_code: 1,
      stderr: "quota: rules[1].name: is the name of an earlier rule\n",
    }
  })
}

test "a missing file or a wrong option exits with 2" with scenarios {
  with_tool(() => {
    expect run_command("x")
      == CommandResult { exit_code: 2, stderr: "quota: \"x\": no such file or folder\n" }
    expect run_command("calm.json --trials 0").exit_code == 2
    expect run_command("").exit_code == 2
  })
}

test "a reader that goes away ends the tool with 141" with scenarios {
  with_tool(() => {
    process = start_command("calm.json")
    process.close_output()
    expect process.wait_for_exit(1m) == 141
  })
}
