// Short ways for tests to run a scenario.
import server/scenarios { run_command }
import ./main
import ./network { Outcome, run }
import ./scenario { Scenario, Tick }

// Runs it with nobody watching what happens on the way.
pub fn run_quietly(scenario: Scenario, seed: Int = 1, until: Tick? = none) -> Outcome {
  run(scenario, seed, until, (_, _) => {})
}

// What the command prints for a scenario on standard input. It has to succeed, with no complaint.
pub fn output_of(input: Str, options: Str = "") -> Text {
  var stdout = ""
  scenarios.run(main.main, autostart: false, () => {
    ended = run_command(options, input: input)
    expect ended.exit_code == 0 and ended.stderr == ""
    stdout = ended.stdout
  })

  stdout
}
