// These tests run the real main on a simulated machine.
import server/scenarios { CommandResult, run_command, start_command }

const valley: [u8] = embed "../examples/valley.txt"
const valley_report: [u8] = embed "../test/valley.out"

fn with_tool(scene: fn()) {
  scenarios.run(main, autostart: false, files: [("valley.txt", valley.utf8_lossy())], scene)
}

test "the example, from a file or from standard input" with scenarios {
  with_tool(() => {
    expected = CommandResult { stdout: valley_report.utf8_lossy() }
    expect run_command("valley.txt") == expected
    expect run_command("--seed 1", input: valley.utf8_lossy()) == expected
    expect run_command("valley.txt --seed 2").stdout != expected.stdout
  })
}

test "--until leaves out what comes later" with scenarios {
  with_tool(() => {
    report = run_command("valley.txt --until 19").stdout
    expect report.contains("Notice flood") and not report.contains("Notice fire")
    expect report.contains("Stopped before it settled")
  })
}

test "--trace comes before the report, and doesn't change it" with scenarios {
  with_tool(() => {
    expect run_command("valley.txt --trace").stdout.ends_with("\n\n{valley_report.utf8_lossy()}")
  })
}

test "--trace shows a refusal, a loss and a translation" with scenarios {
  input = """
    field area essential versions 2+
    field zone essential versions 1+
    translate area to zone versions 2+
    relay a version 2
    relay b version 2
    link a b
    at 5 send flood from a area="x"
    at 5 upgrade b to 1
    at 7 cut a b
    at 9 mend a b
    """
  with_tool(() => {
    (lines, _) = run_command("--trace --until 10", input: input).stdout.cut_text("\n\n")
    expect lines == """
      tick 0: a -> b: hello 0 [area zone]
      tick 0: b -> a: hello 0 [area zone]
      tick 1: b -> a: receipt for hello 0
      tick 1: a -> b: receipt for hello 0
      tick 5: a writes flood
      tick 5: a acts on flood [area="x"]
      tick 5: a -> b: offer flood [area="x"]
      tick 5: b changes to version 1
      tick 5: b -> a: hello 1 [zone]
      tick 6: b refuses flood [area="x"]
      tick 6: a -> b: receipt for hello 1
      tick 6: a -> b: offer flood [zone(for area)="x"]
      tick 7: the link between a and b is cut
      tick 7: a -> b: LOST receipt for hello 1
      tick 7: a -> b: LOST offer flood [zone(for area)="x"]
      tick 9: the link between a and b is mended
      tick 9: a -> b: offer flood [zone(for area)="x"]
      tick 9: b -> a: hello 1 [zone]
      tick 10: b acts on flood [zone(for area)="x"]
      tick 10: b -> a: offer flood [zone(for area)="x"]
      tick 10: b -> a: receipt for flood [zone(for area)="x"]
      tick 10: a -> b: receipt for hello 1
      """
  })
}

test "a notice stops at its hop limit" with scenarios {
  input = """
    field text essential versions 1+
    relay town version 1
    relay mill version 1
    relay farm version 1
    relay barn version 1
    relay weir version 1
    link town mill
    link mill farm
    link farm barn
    link barn weir
    at 10 send flood from town hops 2 text="Leave now"
    """
  stdout = """
    tick 0: mill -> town: hello 0 [text]
    tick 0: town -> mill: hello 0 [text]
    tick 0: farm -> mill: hello 0 [text]
    tick 0: mill -> farm: hello 0 [text]
    tick 0: barn -> farm: hello 0 [text]
    tick 0: farm -> barn: hello 0 [text]
    tick 0: barn -> weir: hello 0 [text]
    tick 0: weir -> barn: hello 0 [text]
    tick 1: town -> mill: receipt for hello 0
    tick 1: mill -> town: receipt for hello 0
    tick 1: mill -> farm: receipt for hello 0
    tick 1: farm -> mill: receipt for hello 0
    tick 1: farm -> barn: receipt for hello 0
    tick 1: barn -> farm: receipt for hello 0
    tick 1: weir -> barn: receipt for hello 0
    tick 1: barn -> weir: receipt for hello 0
    tick 10: town writes flood
    tick 10: town acts on flood [text="Leave now"]
    tick 10: town -> mill: offer flood [text="Leave now"] (hop 1 of 2)
    tick 11: mill acts on flood [text="Leave now"]
    tick 11: mill -> farm: offer flood [text="Leave now"] (hop 2 of 2)
    tick 11: mill -> town: receipt for flood [text="Leave now"]
    tick 12: farm acts on flood [text="Leave now"]
    tick 12: farm -> mill: receipt for flood [text="Leave now"]

    Notice flood, sent by town at tick 10, hop limit 2
      text="Leave now" (essential)

      relay  version  got it at  text
      mill   1        11         intact
      farm   1        12         intact
      barn   1        never
      weir   1        never

      Without the notice: barn, weir
        it reached its hop limit at farm

    Settled at tick 13. Packets: 20 sent, 0 lost.

    """
  with_tool(() => {
    expect run_command("--trace", input: input) == CommandResult { stdout }
  })
}

test "--trace counts an offer's hop, whether it's sent, lost or repeated" with scenarios {
  input = """
    relay a version 1
    relay b version 1
    link a b
    at 5 send flood from a hops 7
    at 6 cut a b
    at 9 mend a b
    """
  with_tool(() => {
    expect run_command("--trace", input: input).stdout.lines()[4..13] == [
      "tick 5: a writes flood",
      "tick 5: a acts on flood []",
      "tick 5: a -> b: offer flood [] (hop 1 of 7)",
      "tick 6: the link between a and b is cut",
      "tick 6: a -> b: LOST offer flood [] (hop 1 of 7)",
      "tick 9: the link between a and b is mended",
      "tick 9: a -> b: offer flood [] (hop 1 of 7)",
      "tick 10: b acts on flood []",
      "tick 10: b -> a: receipt for flood []",
    ]
  })
}

test "a hop limit of 0 is a mistake in the scenario" with scenarios {
  input = """
    field text essential versions 1+
    relay town version 1
    relay mill version 1
    link town mill
    at 10 send flood from town hops 0 text="Leave now"
    """
  with_tool(() => {
    stderr = "relays: line 5: expected a hop limit from 1 to 4,294,967,295\n"
    expect run_command("", input: input) == CommandResult { exit_code: 1, stderr }
  })
}

test "--plan comes after the trace and the report, and doesn't change them" with scenarios {
  plan = """

    Plan for version 3: upgrade mill
      Wants met: 20 of 25 now, 25 with the plan
      Still without fire: barn

    """
  with_tool(() => {
    options = each("", " --trace", " --seed 7")
    expect run_command("valley.txt{options} --plan 3")
      == CommandResult { stdout: run_command("valley.txt{options}").stdout + plan }
  })
}

test "--plan upgrades a relay if the way around it is too long" with scenarios {
  input = """
    field zone essential versions 1+
    field area essential versions 3+
    translate area to zone versions 3+ "riverbank"="north"
    relay town version 3
    relay mill version 1
    relay ridge version 3
    relay school version 3
    relay farm version 3
    link town mill
    link mill farm
    link town ridge
    link ridge school
    link school farm
    at 10 send fire from town hops 2 area="hilltop"
    """
  stdout = """
    Notice fire, sent by town at tick 10, hop limit 2
      area="hilltop" (essential)

      relay   version  got it at  area
      mill    1        never
      ridge   3        11         intact
      school  3        12         intact
      farm    3        never

      Without the notice: farm, mill
        mill (version 1) doesn't understand area, and a neighbor has no translation for it
        it reached its hop limit at school

    Relays in the way
      relay  version  doesn't understand  hindered
      mill   1        area                fire

    Settled at tick 13. Packets: 24 sent, 0 lost.

    Plan for version 3: upgrade mill
      Wants met: 4 of 6 now, 6 with the plan

    """
  with_tool(() => {
    expect run_command("--plan 3", input: input) == CommandResult { stdout }
  })
}

test "--plan can't help a relay that's too far away" with scenarios {
  input = """
    field zone essential versions 1+
    field area essential versions 3+
    translate area to zone versions 3+ "riverbank"="north"
    relay town version 3
    relay ridge version 3
    relay mill version 1
    relay farm version 3
    relay barn version 3
    link town ridge
    link ridge mill
    link mill farm
    link ridge barn
    at 5 cut ridge barn
    at 10 send fire from town hops 1 area="hilltop"
    """
  stdout = """
    Notice fire, sent by town at tick 10, hop limit 1
      area="hilltop" (essential)

      relay  version  got it at  area
      ridge  3        11         intact
      mill   1        never
      farm   3        never
      barn   3        never

      Without the notice: farm, mill
        it reached its hop limit at ridge
      Without the notice: barn
        it reached its hop limit at ridge

    Settled at tick 12. Packets: 18 sent, 0 lost.

    Plan for version 3: no upgrades
      Wants met: 2 of 6 now, 2 with the plan
      Still without fire: mill, farm, barn

    """
  with_tool(() => {
    expect run_command("--plan 3", input: input) == CommandResult { stdout }
  })
}

test "a relay that strips a field is named, though the way around it ends at the limit"
    with scenarios {
  input = """
    field text essential versions 1+
    field battery one-hop versions 2+ renewed
    relay town version 2
    relay mill version 1
    relay ridge version 2
    relay school version 2
    relay farm version 2
    relay barn version 2
    link town mill
    link mill farm
    link town ridge
    link ridge school
    link school farm
    link farm barn
    at 10 send flood from town hops 3 text="Leave now" battery="80"
    """
  stdout = """
    Notice flood, sent by town at tick 10, hop limit 3
      text="Leave now" (essential)
      battery="80" (one-hop)

      relay   version  got it at  text    battery
      mill    1        11         intact  unread
      ridge   2        11         intact  intact
      school  2        12         intact  intact
      farm    2        12, 13     intact  intact
      barn    2        13         intact  missing

      Without battery as written: barn
        it reached its hop limit at farm
        mill (version 1) doesn't understand battery, so it drops that field

    Relays in the way
      relay  version  doesn't understand  hindered
      mill   1        battery             flood

    Settled at tick 14. Packets: 38 sent, 0 lost.

    Plan for version 2: upgrade mill
      Wants met: 11 of 12 now, 12 with the plan

    """
  with_tool(() => {
    expect run_command("--plan 2", input: input) == CommandResult { stdout }
  })
}

test "so is a relay that blocks the short route" with scenarios {
  input = """
    field area essential versions 2+
    relay town version 2
    relay mill version 1
    relay ridge version 2
    relay school version 2
    relay farm version 2
    relay barn version 2
    link town mill
    link mill farm
    link town ridge
    link ridge school
    link school farm
    link farm barn
    at 10 send fire from town hops 3 area="hilltop"
    """
  stdout = """
    Notice fire, sent by town at tick 10, hop limit 3
      area="hilltop" (essential)

      relay   version  got it at  area
      mill    1        never
      ridge   2        11         intact
      school  2        12         intact
      farm    2        13         intact
      barn    2        never

      Without the notice: mill
        mill (version 1) doesn't understand area, and a neighbor has no translation for it
        it reached its hop limit at farm
      Without the notice: barn
        it reached its hop limit at farm
        mill (version 1) doesn't understand area, and a neighbor has no translation for it

    Relays in the way
      relay  version  doesn't understand  hindered
      mill   1        area                fire

    Settled at tick 14. Packets: 30 sent, 0 lost.

    """
  with_tool(() => {
    expect run_command("", input: input) == CommandResult { stdout }
  })
}

test "so is a cut link on the short route" with scenarios {
  input = """
    relay town version 1
    relay mill version 1
    relay farm version 1
    relay barn version 1
    link town mill
    link mill farm
    link town farm delay 20
    link farm barn
    at 0 cut town farm
    at 50 send flood from town hops 2
    """
  stdout = """
    Notice flood, sent by town at tick 50, hop limit 2

      relay  version  got it at
      mill   1        51
      farm   1        52
      barn   1        never

      Without the notice: barn
        it reached its hop limit at farm
        the link between farm and town is cut

    Settled at tick 53. Packets: 18 sent, 2 lost.

    """
  with_tool(() => {
    expect run_command("", input: input) == CommandResult { stdout }
  })
}

test "so is a slow link that the short route has yet to cross" with scenarios {
  input = """
    relay town version 1
    relay mill version 1
    relay farm version 1
    relay barn version 1
    link town mill
    link mill farm
    link town farm delay 20
    link farm barn
    at 50 send flood from town hops 2
    """
  stdout = """
    Notice flood, sent by town at tick 50, hop limit 2

      relay  version  got it at
      mill   1        51
      farm   1        52
      barn   1        never

      Without the notice: barn
        it reached its hop limit at farm
        it has yet to cross the link between farm and town

    Stopped before it settled, last active at tick 53. Packets: 21 sent, 0 lost.

    """
  with_tool(() => {
    expect run_command("--until 60", input: input) == CommandResult { stdout }
  })
}

test "a cut link isn't named if its route is too long anyway" with scenarios {
  input = """
    relay town version 1
    relay mill version 1
    relay ridge version 1
    relay farm version 1
    relay barn version 1
    link town mill
    link mill farm
    link town ridge
    link ridge farm
    link farm barn
    at 0 cut ridge farm
    at 10 send flood from town hops 2
    """
  stdout = """
    Notice flood, sent by town at tick 10, hop limit 2

      relay  version  got it at
      mill   1        11
      ridge  1        11
      farm   1        12
      barn   1        never

      Without the notice: barn
        it reached its hop limit at farm

    Settled at tick 13. Packets: 24 sent, 2 lost.

    """
  with_tool(() => {
    expect run_command("", input: input) == CommandResult { stdout }
  })
}

test "a relay that strips a field isn't named once a copy that would do is past it" with scenarios {
  input = """
    field text essential versions 1+
    field battery one-hop versions 2+ renewed
    relay town version 2
    relay mill version 1
    relay ridge version 2
    relay farm version 2
    relay barn version 2
    link town mill
    link mill farm
    link town ridge
    link ridge farm delay 3
    link farm barn delay 5
    at 20 send flood from town text="Leave now" battery="80"
    """
  stdout = """
    Notice flood, sent by town at tick 20
      text="Leave now" (essential)
      battery="80" (one-hop)

      relay  version  got it at  text    battery
      mill   1        21         intact  unread
      ridge  2        21         intact  intact
      farm   2        22, 24     intact  intact
      barn   2        27         intact  missing

      Without battery as written: barn
        it has yet to cross the link between barn and farm

    Stopped before it settled, last active at tick 28. Packets: 35 sent, 0 lost.

    """
  with_tool(() => {
    expect run_command("--until 28", input: input) == CommandResult { stdout }
  })
}

test "a relay that strips a field is named, though the other copy that has it is blocked"
    with scenarios {
  input = """
    field zone essential versions 1-3
    field area essential versions 3+
    field battery one-hop versions 2+ renewed
    translate zone to area versions 3
    relay town version 3
    relay weir version 1
    relay mill version 4
    relay ridge version 3
    relay farm version 2
    link town weir
    link town mill
    link weir ridge
    link mill ridge
    link ridge farm
    at 10 send flood from town zone="north" battery="80"
    """
  stdout = """
    Notice flood, sent by town at tick 10
      zone="north" (essential)
      battery="80" (one-hop)

      relay  version  got it at  zone             battery
      weir   1        11         intact           unread
      mill   4        11         as area="north"  intact
      ridge  3        12, 12     intact           intact
      farm   2        13         intact           missing

      Without zone as written: mill
        mill (version 4) doesn't understand zone, so it needs a translation
      Without battery as written: farm
        farm (version 2) doesn't understand area, and a neighbor has no translation for it
        weir (version 1) doesn't understand battery, so it drops that field

    Relays in the way
      relay  version  doesn't understand  hindered
      weir   1        battery             flood
      mill   4        zone                flood
      farm   2        area                flood

    Settled at tick 14. Packets: 34 sent, 0 lost.

    Plan for version 2: upgrade weir
      Wants met: 7 of 8 now, 8 with the plan

    """
  with_tool(() => {
    expect run_command("--plan 2", input: input) == CommandResult { stdout }
  })
}

test "--plan takes any version, and nothing else" with scenarios {
  with_tool(() => {
    expect run_command("--plan 4294967295", input: "").stdout.ends_with(
      "\n\nPlan for version 4294967295: no upgrades\n  Wants met: 0 of 0 now, 0 with the plan\n"
    )
    refused = run_command("valley.txt --plan {each("newest", "-1", "3+", "4294967296", "")}")
    expect refused.exit_code == 2 and refused.stdout == "" and refused.stderr.contains("--plan")
  })
}

test "an empty scenario has nothing to report" with scenarios {
  with_tool(() => {
    expect run_command("", input: "")
      == CommandResult { stdout: "Settled at tick 0. Packets: 0 sent, 0 lost.\n" }
  })
}

test "each failure has its exit code" with scenarios {
  with_tool(() => {
    expect run_command("", input: "\nrelay town")
      == CommandResult { exit_code: 1, stderr: "relays: line 2: expected 'version'\n" }
    scenarios.write_file("binary", [0xff])
    expect run_command("binary")
      == CommandResult { exit_code: 1, stderr: "relays: the scenario isn't UTF-8\n" }
    expect run_command("x")
      == CommandResult { exit_code: 2, stderr: "relays: \"x\": no such file or folder\n" }
    expect run_command("valley.txt --until -1").exit_code == 2
  })
}

test "a reader that goes away ends the tool with 141" with scenarios {
  with_tool(() => {
    process = start_command("valley.txt")
    process.close_output()
    expect process.wait_for_exit(1m) == 141
  })
}
