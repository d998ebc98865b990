// The command's options, input and exit codes, with the real main on a simulated machine.
import server/scenarios { CommandResult, run_command, start_command }

const valley: [u8] = embed "../examples/valley.txt"
const valley_report: [u8] = embed "../test/valley.out"

fn with_tool(scene: fn()) {
  scenarios.run(main, autostart: false, files: [("valley.txt", valley.utf8_lossy())], scene)
}

test "the example, from a file or from standard input" with scenarios {
  with_tool(() => {
    expected = CommandResult { stdout: valley_report.utf8_lossy() }
    expect run_command("valley.txt") == expected
    expect run_command("--seed 1", input: valley.utf8_lossy()) == expected
    expect run_command("valley.txt --seed 2").stdout != expected.stdout
  })
}

test "--until leaves out what comes later" with scenarios {
  with_tool(() => {
    report = run_command("valley.txt --until 19").stdout
    expect report.contains("Notice flood") and not report.contains("Notice fire")
    expect report.contains("Stopped before it settled")
  })
}

test "--trace comes before the report, and doesn't change it" with scenarios {
  with_tool(() => {
    expect run_command("valley.txt --trace").stdout.ends_with("\n\n{valley_report.utf8_lossy()}")
  })
}

test "a hop limit of 0 is a mistake in the scenario" with scenarios {
  input = """
    field text essential versions 1+
    relay town version 1
    relay mill version 1
    link town mill
    at 10 send flood from town hops 0 text="Leave now"
    """
  with_tool(() => {
    stderr = "relays: line 5: expected a hop limit from 1 to 4,294,967,295\n"
    expect run_command("", input: input) == CommandResult { exit_code: 1, stderr }
  })
}

test "a rule that would renew a one-hop field is a mistake in the scenario" with scenarios {
  input = """
    field signal one-hop versions 2+
    field battery one-hop versions 1+ renewed
    translate signal to battery versions 2+
    """
  with_tool(() => {
    stderr = "relays: line 3: battery is renewed, so it would take signal past its one hop\n"
    expect run_command("", input: input) == CommandResult { exit_code: 1, stderr }
  })
}

test "--plan comes after the trace and the report, and doesn't change them" with scenarios {
  plan = """

    Plan for version 3: upgrade mill
      Wants met: 20 of 25 now, 25 with the plan
      Still without fire: barn

    """
  with_tool(() => {
    options = each("", " --trace", " --seed 7")
    expect run_command("valley.txt{options} --plan 3")
      == CommandResult { stdout: run_command("valley.txt{options}").stdout + plan }
  })
}

test "--plan takes any version, and nothing else" with scenarios {
  with_tool(() => {
    expect run_command("--plan 4294967295", input: "").stdout.ends_with(
      "\n\nPlan for version 4294967295: no upgrades\n  Wants met: 0 of 0 now, 0 with the plan\n"
    )
    refused = run_command("valley.txt --plan {each("newest", "-1", "3+", "4294967296", "")}")
    expect refused.exit_code == 2 and refused.stdout == "" and refused.stderr.contains("--plan")
  })
}

test "an empty scenario has nothing to report" with scenarios {
  with_tool(() => {
    expect run_command("", input: "")
      == CommandResult { stdout: "Settled at tick 0. Packets: 0 sent, 0 lost.\n" }
  })
}

test "each failure has its exit code" with scenarios {
  with_tool(() => {
    expect run_command("", input: "\nrelay town")
      == CommandResult { exit_code: 1, stderr: "relays: line 2: expected 'version'\n" }
    scenarios.write_file("binary", [0xff])
    expect run_command("binary")
      == CommandResult { exit_code: 1, stderr: "relays: the scenario isn't UTF-8\n" }
    expect run_command("x")
      == CommandResult { exit_code: 2, stderr: "relays: \"x\": no such file or folder\n" }
    expect run_command("valley.txt --until -1").exit_code == 2
  })
}

test "a reader that goes away ends the tool with 141" with scenarios {
  with_tool(() => {
    process = start_command("valley.txt")
    process.close_output()
    expect process.wait_for_exit(1m) == 141
  })
}
