// These tests run the real main on a simulated machine.
import server/scenarios { CommandResult, run_command, start_command }

const valley: [u8] = embed "../examples/valley.txt"
const valley_report: [u8] = embed "../test/valley.out"

fn with_tool(scene: fn()) {
  scenarios.run(main, autostart: false, files: [("valley.txt", valley.utf8_lossy())], scene)
}

test "the example, from a file or from standard input" with scenarios {
  with_tool(() => {
    expected = CommandResult { stdout: valley_report.utf8_lossy() }
    expect run_command("valley.txt") == expected
    expect run_command("--seed 1", input: valley.utf8_lossy()) == expected
    expect run_command("valley.txt --seed 2").stdout != expected.stdout
  })
}

test "--until leaves out what comes later" with scenarios {
  with_tool(() => {
    report = run_command("valley.txt --until 19").stdout
    expect report.contains("Notice flood") and not report.contains("Notice fire")
    expect report.contains("Stopped before it settled")
  })
}

test "an empty scenario has nothing to report" with scenarios {
  with_tool(() => {
    expect run_command("", input: "")
      == CommandResult { stdout: "Settled at tick 0. Packets: 0 sent, 0 lost.\n" }
  })
}

test "each failure has its exit code" with scenarios {
  with_tool(() => {
    expect run_command("", input: "\nrelay town")
      == CommandResult { exit_code: 1, stderr: "relays: line 2: expected 'version'\n" }
    scenarios.write_file("binary", [0xff])
    expect run_command("binary")
      == CommandResult { exit_code: 1, stderr: "relays: the scenario isn't UTF-8\n" }
    expect run_command("x")
      == CommandResult { exit_code: 2, stderr: "relays: \"x\": no such file or folder\n" }
    expect run_command("valley.txt --until -1").exit_code == 2
  })
}

test "a reader that goes away ends the tool with 141" with scenarios {
  with_tool(() => {
    process = start_command("valley.txt")
    process.close_output()
    expect process.wait_for_exit(1m) == 141
  })
}
