// Whole reports, for the reasons that they give under each `Without`.
import server/scenarios
import ./runner { output_of }
import ./samples { detour }

test "a relay that strips a field is named, though the way around it ends at the limit"
    with scenarios {
  input = """
    field text essential versions 1+
    field battery one-hop versions 2+ renewed
    {detour(2)}
    relay barn version 2
    link farm barn
    at 10 send flood from town hops 3 text="Leave now" battery="80"
    """
  stdout = """
    Notice flood, sent by town at tick 10, hop limit 3
      text="Leave now" (essential)
      battery="80" (one-hop)

      relay   version  got it at  text    battery
      mill    1        11         intact  unread
      ridge   2        11         intact  intact
      school  2        12         intact  intact
      farm    2        12, 13     intact  intact
      barn    2        13         intact  missing

      Without battery as written: barn
        it reached its hop limit at farm
        mill (version 1) doesn't understand battery, so it drops that field

    Relays in the way
      relay  version  doesn't understand  hindered
      mill   1        battery             flood

    Settled at tick 14. Packets: 38 sent, 0 lost.

    Plan for version 2: upgrade mill
      Wants met: 11 of 12 now, 12 with the plan

    """
  expect output_of(input, "--plan 2") == stdout
}

test "a relay that blocks the short route is named, though the long one ends at the limit"
    with scenarios {
  input = """
    field area essential versions 2+
    {detour(2)}
    relay barn version 2
    link farm barn
    at 10 send fire from town hops 3 area="hilltop"
    """
  stdout = """
    Notice fire, sent by town at tick 10, hop limit 3
      area="hilltop" (essential)

      relay   version  got it at  area
      mill    1        never
      ridge   2        11         intact
      school  2        12         intact
      farm    2        13         intact
      barn    2        never

      Without the notice: mill
        mill (version 1) doesn't understand area, and a neighbor has no translation for it
        it reached its hop limit at farm
      Without the notice: barn
        it reached its hop limit at farm
        mill (version 1) doesn't understand area, and a neighbor has no translation for it

    Relays in the way
      relay  version  doesn't understand  hindered
      mill   1        area                fire

    Settled at tick 14. Packets: 30 sent, 0 lost.

    """
  expect output_of(input) == stdout
}

test "a cut link on the short route is named, though the long one ends at the limit"
    with scenarios {
  input = """
    relay town version 1
    relay mill version 1
    relay farm version 1
    relay barn version 1
    link town mill
    link mill farm
    link town farm delay 20
    link farm barn
    at 0 cut town farm
    at 50 send flood from town hops 2
    """
  stdout = """
    Notice flood, sent by town at tick 50, hop limit 2

      relay  version  got it at
      mill   1        51
      farm   1        52
      barn   1        never

      Without the notice: barn
        it reached its hop limit at farm
        the link between farm and town is cut

    Settled at tick 53. Packets: 18 sent, 2 lost.

    """
  expect output_of(input) == stdout
}

test "a slow link on the short route is named, though the long one ends at the limit"
    with scenarios {
  input = """
    relay town version 1
    relay mill version 1
    relay farm version 1
    relay barn version 1
    link town mill
    link mill farm
    link town farm delay 20
    link farm barn
    at 50 send flood from town hops 2
    """
  stdout = """
    Notice flood, sent by town at tick 50, hop limit 2

      relay  version  got it at
      mill   1        51
      farm   1        52
      barn   1        never

      Without the notice: barn
        it reached its hop limit at farm
        it has yet to cross the link between farm and town

    Stopped before it settled, last active at tick 53. Packets: 21 sent, 0 lost.

    """
  expect output_of(input, "--until 60") == stdout
}

test "a cut link isn't named if its route is too long anyway" with scenarios {
  input = """
    relay town version 1
    relay mill version 1
    relay ridge version 1
    relay farm version 1
    relay barn version 1
    link town mill
    link mill farm
    link town ridge
    link ridge farm
    link farm barn
    at 0 cut ridge farm
    at 10 send flood from town hops 2
    """
  stdout = """
    Notice flood, sent by town at tick 10, hop limit 2

      relay  version  got it at
      mill   1        11
      ridge  1        11
      farm   1        12
      barn   1        never

      Without the notice: barn
        it reached its hop limit at farm

    Settled at tick 13. Packets: 24 sent, 2 lost.

    """
  expect output_of(input) == stdout
}

test "a relay that strips a field isn't named once a copy that would do is past it" with scenarios {
  input = """
    field text essential versions 1+
    field battery one-hop versions 2+ renewed
    relay town version 2
    relay mill version 1
    relay ridge version 2
    relay farm version 2
    relay barn version 2
    link town mill
    link mill farm
    link town ridge
    link ridge farm delay 3
    link farm barn delay 5
    at 20 send flood from town text="Leave now" battery="80"
    """
  stdout = """
    Notice flood, sent by town at tick 20
      text="Leave now" (essential)
      battery="80" (one-hop)

      relay  version  got it at  text    battery
      mill   1        21         intact  unread
      ridge  2        21         intact  intact
      farm   2        22, 24     intact  intact
      barn   2        27         intact  missing

      Without battery as written: barn
        it has yet to cross the link between barn and farm

    Stopped before it settled, last active at tick 28. Packets: 35 sent, 0 lost.

    """
  expect output_of(input, "--until 28") == stdout
}

test "a relay that strips a field is named, though the other copy that has it is blocked"
    with scenarios {
  input = """
    field zone essential versions 1-3
    field area essential versions 3+
    field battery one-hop versions 2+ renewed
    translate zone to area versions 3
    relay town version 3
    relay weir version 1
    relay mill version 4
    relay ridge version 3
    relay farm version 2
    link town weir
    link town mill
    link weir ridge
    link mill ridge
    link ridge farm
    at 10 send flood from town zone="north" battery="80"
    """
  stdout = """
    Notice flood, sent by town at tick 10
      zone="north" (essential)
      battery="80" (one-hop)

      relay  version  got it at  zone             battery
      weir   1        11         intact           unread
      mill   4        11         as area="north"  intact
      ridge  3        12, 12     intact           intact
      farm   2        13         intact           missing

      Without zone as written: mill
        mill (version 4) doesn't understand zone, so it needs a translation
      Without battery as written: farm
        farm (version 2) doesn't understand area, and a neighbor has no translation for it
        weir (version 1) doesn't understand battery, so it drops that field

    Relays in the way
      relay  version  doesn't understand  hindered
      weir   1        battery             flood
      mill   4        zone                flood
      farm   2        area                flood

    Settled at tick 14. Packets: 34 sent, 0 lost.

    Plan for version 2: upgrade weir
      Wants met: 7 of 8 now, 8 with the plan

    """
  expect output_of(input, "--plan 2") == stdout
}

test "a relay that's rolled back behind a mended link holds the notice back" with scenarios {
  input = """
    field area essential versions 2+
    relay town version 2
    relay mill version 2
    relay farm version 2
    relay isle version 2
    link town mill
    link mill farm
    at 5 cut mill farm
    at 10 send flood from town area="marsh"
    at 20 upgrade mill to 1
    at 30 mend mill farm
    """
  stdout = """
    Notice flood, sent by town at tick 10
      area="marsh" (essential)

      relay  version  got it at  area
      mill   1        11         intact
      farm   2        never
      isle   2        never

      Without the notice: farm
        mill (version 1) no longer understands area, so it holds the notice back
      Without the notice: isle
        no links lead there from the author

    Relays in the way
      relay  version  doesn't understand  hindered
      mill   1        area                flood

    Settled at tick 32. Packets: 14 sent, 0 lost.

    """
  expect output_of(input) == stdout
}

test "a relay that has retired a field is named for the translation that it would block"
    with scenarios {
  input = """
    field zone essential versions 1-3
    field area essential versions 3+
    translate area to zone versions 3
    relay town version 3
    relay mill version 1
    relay ridge version 4
    relay barn version 1
    link town mill
    link town ridge
    link ridge barn
    at 10 send flood from town area="marsh"
    """
  stdout = """
    Notice flood, sent by town at tick 10
      area="marsh" (essential)

      relay  version  got it at  area
      mill   1        11         as zone="marsh"
      ridge  4        11         intact
      barn   1        never

      Without the notice: barn
        barn (version 1) doesn't understand area, and a neighbor has no translation for it
        ridge (version 4) doesn't understand zone, and a neighbor has no translation for it
      Without area as written: mill
        mill (version 1) doesn't understand area, so it needs a translation

    Relays in the way
      relay  version  doesn't understand  hindered
      mill   1        area                flood
      ridge  4        zone                flood
      barn   1        area                flood

    Settled at tick 13. Packets: 18 sent, 0 lost.

    """
  expect output_of(input) == stdout
}

test "a relay that blocks the short route is named for each field that it lacks" with scenarios {
  input = """
    field area essential versions 2+
    field depth essential versions 2+
    {detour(2)}
    relay barn version 2
    link farm barn
    at 10 send flood from town hops 3 area="marsh" depth="3"
    """
  stdout = """
    Notice flood, sent by town at tick 10, hop limit 3
      area="marsh" (essential)
      depth="3" (essential)

      relay   version  got it at  area    depth
      mill    1        never
      ridge   2        11         intact  intact
      school  2        12         intact  intact
      farm    2        13         intact  intact
      barn    2        never

      Without the notice: mill
        mill (version 1) doesn't understand area, and a neighbor has no translation for it
        mill (version 1) doesn't understand depth, and a neighbor has no translation for it
        it reached its hop limit at farm
      Without the notice: barn
        it reached its hop limit at farm
        mill (version 1) doesn't understand area, and a neighbor has no translation for it
        mill (version 1) doesn't understand depth, and a neighbor has no translation for it

    Relays in the way
      relay  version  doesn't understand  hindered
      mill   1        area, depth         flood

    Settled at tick 14. Packets: 30 sent, 0 lost.

    """
  expect output_of(input) == stdout
}

test "a relay is named if the copy that's past it is too short of hops for some recipient"
    with scenarios {
  input = """
    field area essential versions 2+
    {detour(2)}
    relay barn version 2
    relay shed version 2
    link farm barn delay 9
    link barn shed
    at 20 send flood from town hops 4 area="marsh"
    """
  stdout = """
    Notice flood, sent by town at tick 20, hop limit 4
      area="marsh" (essential)

      relay   version  got it at  area
      mill    1        never
      ridge   2        21         intact
      school  2        22         intact
      farm    2        23         intact
      barn    2        never
      shed    2        never

      Without the notice: mill
        mill (version 1) doesn't understand area, and a neighbor has no translation for it
      Without the notice: barn, shed
        it has yet to cross the link between barn and farm
        mill (version 1) doesn't understand area, and a neighbor has no translation for it

    Relays in the way
      relay  version  doesn't understand  hindered
      mill   1        area                flood

    Stopped before it settled, last active at tick 24. Packets: 35 sent, 0 lost.

    """
  expect output_of(input, "--until 25") == stdout
}
