// Short ways for tests to run a scenario.
import ./network { Outcome, run }
import ./scenario { Scenario, Tick }

// Runs it with nobody watching what happens on the way.
pub fn run_quietly(scenario: Scenario, seed: Int = 1, until: Tick? = none) -> Outcome {
  run(scenario, seed, until, (_, _) => {})
}
