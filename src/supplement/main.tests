// These tests run the real main on a simulated machine.
import server/scenarios { CommandResult, run_command }
import ../cases/helpers/jobs { edited, example_job }

fn with_tool(scene: fn()) {
  scenarios.run(main, autostart: false, files: [("job.json", example_job)], scene)
}

test "a job is read from a file, or from standard input" with scenarios {
  expected = CommandResult { stdout: report.text(job.run(example_job)) }
  with_tool(() => {
    expect run_command("job.json") == expected
    expect run_command("", input: example_job) == expected
  })
}

test "--json prints the results as JSON" with scenarios {
  expected = CommandResult { stdout: job.results_as_json(job.run(example_job)) }
  with_tool(() => { expect run_command("--json job.json") == expected })
}

test "a job with a refused change prints no supplements" with scenarios {
  source = edited(example_job, `["apron"]`, `["fender"]`)
  with_tool(() => {
    expect run_command("", input: source) == CommandResult {
      exit_code: 1,
      stderr: "supplement: change 2: operation fender is already on the estimate\n",
    }
  })
}

test "a missing file is reported" with scenarios {
  with_tool(() => {
    expect run_command("x")
      == CommandResult { exit_code: 2, stderr: "supplement: \"x\": no such file or folder\n" }
  })
}
