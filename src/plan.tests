// Whole plans, as they're printed.
import server/scenarios
import ./report { plan_text }
import ./runner { output_of, run_quietly }
import ./scenario { Tick, parse }

fn plan_for(target: Version, text: Str, seed: Int = 1, until: Tick? = none) -> Text {
  scenario = parse(text)
  plan_text(make_plan(scenario, run_quietly(scenario, seed, until), target))
}

test "the fewest upgrades win, and a tie goes to the earliest relay" {
  scenario = """
    field area essential versions 3+
    relay town version 3
    relay mill version 1
    relay ridge version 2
    relay shed version 1
    relay weir version 1
    relay ford version 2
    relay gate version 1
    relay lock version 2
    relay hub version 1
    relay farm version 3
    relay school version 3
    relay quarry version 4
    link town mill
    link mill farm
    link town ridge
    link ridge school
    link town hub loss 40% delay 2-5
    link hub farm
    link hub school
    link town shed
    link farm gate
    link gate ford
    link ford quarry
    link school lock
    link lock weir
    link weir quarry
    at 10 send fire from town area="hilltop"
    """
  expect plan_for(3, scenario, seed: each(1, 7)) == """
    Plan for version 3: upgrade weir, lock, hub
      Wants met: 0 of 6 now, 6 with the plan
      Still without fire: mill, ridge, shed, ford, gate

    """
}

test "an upgrade is included if the others would take a notice from that relay" {
  scenario = """
    field zone essential versions 1+
    field area essential versions 2+
    field battery one-hop versions 2+ renewed
    translate area to zone versions 3+ "riverbank"="north"
    relay town version 3
    relay mill version 1
    relay shed version 1
    relay farm version 2
    link town mill
    link mill shed
    link mill farm
    at 10 send flood from town area="riverbank" battery="80"
    """
  expect plan_for(2, scenario) == """
    Plan for version 2: upgrade mill, shed
      Wants met: 1 of 3 now, 3 with the plan

    """
}

test "an upgrade is included if the others would send that relay a contradiction" {
  scenario = """
    field zone essential versions 1+
    field area essential versions 2+
    translate area to zone versions 3+ "riverbank"="north"
    relay town version 2
    relay mill version 1
    relay ridge version 1
    relay shed version 1
    relay farm version 3
    relay school version 3
    link town mill
    link town ridge
    link mill farm
    link ridge school
    link farm shed
    at 10 send flood from town area="riverbank" zone="south"
    """
  expect plan_for(3, scenario) == """
    Plan for version 3: upgrade mill, ridge, shed
      Wants met: 0 of 6 now, 6 with the plan

    """
}

test "no want is worth harm to an author or a recipient" {
  scenario = """
    field note pass-along versions 1-2
    field area essential versions 3+
    field battery one-hop versions 2+ renewed
    relay town version 3
    relay mill version 1
    relay ridge version 2
    relay farm version 3
    relay school version 3
    link town mill
    link mill farm
    link town ridge
    link ridge school
    at 10 send fire from town area="hilltop"
    at 20 send memo from mill note="hello"
    at 30 send status from town battery="80"
    """
  expect plan_for(3, scenario) == """
    Plan for version 3: no upgrades
      Wants met: 6 of 11 now, 6 with the plan
      Harmful to add: mill, ridge
      Still without fire: mill, ridge, farm, school
      Still without battery of status: farm

    """
}

test "a stopped run is judged as it was left, without a notice that its author can't write" {
  scenario = """
    field text essential versions 1+
    field area essential versions 3+
    field battery one-hop versions 2+ renewed
    field signal one-hop versions 1+
    relay town version 3
    relay mill version 3
    relay ridge version 3
    relay weir version 1
    relay farm version 3
    relay school version 3
    relay tower version 4
    link town mill
    link mill farm
    link town ridge
    link ridge school
    link town weir
    link weir tower
    at 10 send fire from town area="hilltop" signal="-61"
    at 20 send flood from mill area="marsh"
    at 50 upgrade mill to 2
    at 60 cut ridge school
    at 200 mend ridge school
    at 210 send drill from town text="Test" battery="80"
    """
  expect plan_for(3, scenario, until: 100) == """
    Plan for version 3: upgrade mill, weir
      Wants met: 3 of 9 now, 7 with the plan
      Still without fire: school
      Left out flood: its author no longer understands it

    """
}

test "with 13 candidates, the plan may not be the best" {
  scenario = """
    field area essential versions 3+
    relay town version 3
    relay a1 version 1
    relay a2 version 1
    relay a3 version 1
    relay a4 version 1
    relay farm version 3
    relay b1 version 2
    relay b2 version 2
    relay b3 version 2
    relay b4 version 2
    relay b5 version 2
    relay b6 version 2
    relay b7 version 2
    relay b8 version 2
    relay b9 version 2
    link town a1
    link a1 a2
    link a2 a3
    link a3 a4
    link a4 farm
    link town b1
    link b1 b2
    link b2 b3
    link a2 b4
    link b4 b5
    link a4 b6
    link farm b7
    link b7 b8
    link b8 b9
    at 10 send fire from town area="hilltop"
    """
  expect plan_for(3, scenario) == """
    Plan for version 3: upgrade a1, a2, a3, a4 (may not be the best)
      Wants met: 0 of 2 now, 2 with the plan
      Still without fire: b1, b2, b3, b4, b5, b6, b7, b8, b9

    """
}

test "with 13 candidates, a chain of upgrades is found against the order of the lines"
    with scenarios {
  input = """
    field old essential versions 1
    field battery one-hop versions 2+ renewed
    relay shed version 1
    relay new1 version 2
    relay old1 version 1
    relay new2 version 2
    relay old2 version 1
    relay new3 version 2
    relay old3 version 1
    relay town version 2
    relay leaf1 version 1
    relay leaf2 version 1
    relay leaf3 version 1
    relay leaf4 version 1
    relay leaf5 version 1
    relay leaf6 version 1
    relay leaf7 version 1
    relay leaf8 version 1
    relay leaf9 version 1
    link town old3
    link old3 new3
    link new3 old2
    link old2 new2
    link new2 old1
    link old1 new1
    link town shed
    link town leaf1
    link town leaf2
    link town leaf3
    link town leaf4
    link town leaf5
    link town leaf6
    link town leaf7
    link town leaf8
    link town leaf9
    at 10 send legacy from shed old="x"
    at 10 send status from town battery="80"
    """
  stdout = """
    Notice legacy, sent by shed at tick 10
      old="x" (essential)

      relay  version  got it at  old
      new1   2        never
      old1   1        never
      new2   2        never
      old2   1        never
      new3   2        never
      old3   1        never
      town   2        never
      leaf1  1        never
      leaf2  1        never
      leaf3  1        never
      leaf4  1        never
      leaf5  1        never
      leaf6  1        never
      leaf7  1        never
      leaf8  1        never
      leaf9  1        never

      Without the notice: leaf1, leaf2, leaf3, leaf4, leaf5, leaf6, leaf7, leaf8, leaf9, new1, new2, new3, old1, old2, old3, town
        town (version 2) doesn't understand old, and a neighbor has no translation for it

    Notice status, sent by town at tick 10
      battery="80" (one-hop)

      relay  version  got it at  battery
      shed   1        11         unread
      new1   2        16         missing
      old1   1        15         missing
      new2   2        14         missing
      old2   1        13         missing
      new3   2        12         missing
      old3   1        11         unread
      leaf1  1        11         unread
      leaf2  1        11         unread
      leaf3  1        11         unread
      leaf4  1        11         unread
      leaf5  1        11         unread
      leaf6  1        11         unread
      leaf7  1        11         unread
      leaf8  1        11         unread
      leaf9  1        11         unread

      Without battery as written: new1, new2, new3, old1, old2
        old3 (version 1) doesn't understand battery, so it drops that field

    Relays in the way
      relay  version  doesn't understand  hindered
      old3   1        battery             status
      town   2        old                 legacy

    Settled at tick 17. Packets: 96 sent, 0 lost.

    Plan for version 2: upgrade old1, old2, old3 (may not be the best)
      Wants met: 3 of 10 now, 6 with the plan
      Harmful to add: shed
      Still without legacy: new1, old1, new2, old2, new3, old3, town, leaf1, leaf2, leaf3, leaf4, leaf5, leaf6, leaf7, leaf8, leaf9

    """
  expect output_of(input, "--plan 2") == stdout
}

test "a notice that's left out keeps its place among the others" {
  scenario = """
    field note pass-along versions 1
    relay town version 1
    relay isle version 1
    at 9 send last from town
    at 5 send memo from town note="hi"
    at 1 send first from town
    at 20 upgrade town to 2
    """
  expect plan_for(1, scenario) == """
    Plan for version 1: no upgrades
      Wants met: 0 of 2 now, 0 with the plan
      Still without first: isle
      Left out memo: its author no longer understands it
      Still without last: isle

    """
}
