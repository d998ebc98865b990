// relays [SCENARIO] [--seed N] [--until TICK] [--trace] [--plan V]
//
// Exits with 1 for a mistake in the scenario, with 2 for a wrong option or a file that can't be
// read, and with 3 if output was lost.
import cli
import io
import system
import ./network
import ./plan { make_plan }
import ./report { plan_text, report }
import ./scenario { Tick, parse }
import ./standard { Version }
import ./trace { trace_line }

// Floods a scenario's notices through relays of mixed versions, and reports what each one got.
// Reads standard input if no file is named.
data Options {
  file: cli.File?,
  seed: Int = 1,   // picks the losses and delays
  until: Tick?,    // stop after this tick
  trace: Bool,     // first print every packet and decision
  plan: Version?,  // then say which relays to upgrade to this version
}

Options is cli.Cli {
  file as "SCENARIO", seed as "--seed N", until as "--until TICK", plan as "--plan V"
}

fn read_input(file: cli.File?) -> List<u8> {
  var reader = io.reader_or_stdin(file?.path())
  reader.read_all()
}

fn report_error(exit_code: u8, message: Str) -> u8 {
  io.report(exit_code, "relays: {system.unquoted_line(message)}")
}

fn main() -> u8 {
  options = cli.read<Options>("relays") catch e { return cli.report(e) }
  input = read_input(options.file) catch e { return report_error(2, "{e}") }
  text = input.utf8() else return report_error(1, "the scenario isn't UTF-8")
  scenario = parse(text) catch e { return report_error(1, "line {e.line}: {e.message}") }
  io.with_stdout(print => {
    outcome = network.run(scenario, options.seed, options.until, (at, happening) => {
      if options.trace { print(trace_line(at, happening)) }
    })

    if options.trace { print("\n") }
    print(report(scenario, outcome))
    if options.plan is some(target) { print("\n{plan_text(make_plan(scenario, outcome, target))}") }
  }) catch e {
    return report_error(3, "the output is incomplete: {e}")
  }

  0
}
