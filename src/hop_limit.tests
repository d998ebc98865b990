// What a hop limit does to a whole report and to a plan.
import server/scenarios
import ./runner { output_of }
import ./samples { detour }

test "a notice stops at its hop limit" with scenarios {
  input = """
    field text essential versions 1+
    relay town version 1
    relay mill version 1
    relay farm version 1
    relay barn version 1
    relay weir version 1
    link town mill
    link mill farm
    link farm barn
    link barn weir
    at 10 send flood from town hops 2 text="Leave now"
    """
  stdout = """
    tick 0: mill -> town: hello 0 [text]
    tick 0: town -> mill: hello 0 [text]
    tick 0: farm -> mill: hello 0 [text]
    tick 0: mill -> farm: hello 0 [text]
    tick 0: barn -> farm: hello 0 [text]
    tick 0: farm -> barn: hello 0 [text]
    tick 0: barn -> weir: hello 0 [text]
    tick 0: weir -> barn: hello 0 [text]
    tick 1: town -> mill: receipt for hello 0
    tick 1: mill -> town: receipt for hello 0
    tick 1: mill -> farm: receipt for hello 0
    tick 1: farm -> mill: receipt for hello 0
    tick 1: farm -> barn: receipt for hello 0
    tick 1: barn -> farm: receipt for hello 0
    tick 1: weir -> barn: receipt for hello 0
    tick 1: barn -> weir: receipt for hello 0
    tick 10: town writes flood
    tick 10: town acts on flood [text="Leave now"]
    tick 10: town -> mill: offer flood [text="Leave now"] (hop 1 of 2)
    tick 11: mill acts on flood [text="Leave now"]
    tick 11: mill -> farm: offer flood [text="Leave now"] (hop 2 of 2)
    tick 11: mill -> town: receipt for flood [text="Leave now"]
    tick 12: farm acts on flood [text="Leave now"]
    tick 12: farm -> mill: receipt for flood [text="Leave now"]

    Notice flood, sent by town at tick 10, hop limit 2
      text="Leave now" (essential)

      relay  version  got it at  text
      mill   1        11         intact
      farm   1        12         intact
      barn   1        never
      weir   1        never

      Without the notice: barn, weir
        it reached its hop limit at farm

    Settled at tick 13. Packets: 20 sent, 0 lost.

    """
  expect output_of(input, "--trace") == stdout
}

test "a translation doesn't restart the count" with scenarios {
  input = """
    field zone essential versions 1+
    field area essential versions 3+
    translate area to zone versions 3+ "riverbank"="north"
    field map pass-along versions 3+
    relay town version 3
    relay ridge version 3
    relay mill version 1
    relay farm version 1
    relay barn version 3
    link town ridge
    link ridge mill
    link mill farm
    link farm barn
    at 10 send flood from town hops 3 area="riverbank" map=0x00ff
    """
  stdout = """
    Notice flood, sent by town at tick 10, hop limit 3
      area="riverbank" (essential)
      map=0x00ff (pass-along)

      relay  version  got it at  area             map
      ridge  3        11, 13     intact           intact
      mill   1        12         as zone="north"  unread
      farm   1        13         as zone="north"  unread
      barn   3        never

      Without the notice: barn
        it reached its hop limit at farm
      Without area as written: farm, mill
        mill (version 1) doesn't understand area, so it needs a translation

    Relays in the way
      relay  version  doesn't understand  hindered
      mill   1        area                flood

    Settled at tick 14. Packets: 24 sent, 0 lost.

    """
  expect output_of(input) == stdout
}

test "a repeated offer, a mend or an upgrade doesn't restart the count" with scenarios {
  input = """
    field text essential versions 1+
    relay town version 1
    relay mill version 1
    relay farm version 1
    relay barn version 1
    link town mill
    link mill farm
    link farm barn
    at 10 send flood from town hops 2 text="Leave now"
    at 12 cut mill farm
    at 20 mend mill farm
    at 30 upgrade farm to 2
    """
  stdout = """
    Notice flood, sent by town at tick 10, hop limit 2
      text="Leave now" (essential)

      relay  version  got it at  text
      mill   1        11         intact
      farm   2        21         intact
      barn   1        never

      Without the notice: barn
        it reached its hop limit at farm

    Settled at tick 32. Packets: 21 sent, 1 lost.

    """
  expect output_of(input) == stdout
}

test "the limit can keep a field from a relay that has the notice" with scenarios {
  input = """
    field text essential versions 1+
    field battery one-hop versions 2+ renewed
    {detour(2)}
    at 10 send flood from town hops 2 text="Leave now" battery="80"
    """
  stdout = """
    Notice flood, sent by town at tick 10, hop limit 2
      text="Leave now" (essential)
      battery="80" (one-hop)

      relay   version  got it at  text    battery
      mill    1        11         intact  unread
      ridge   2        11         intact  intact
      school  2        12         intact  intact
      farm    2        12         intact  missing

      Without battery as written: farm
        mill (version 1) doesn't understand battery, so it drops that field
        it reached its hop limit at school

    Relays in the way
      relay  version  doesn't understand  hindered
      mill   1        battery             flood

    Settled at tick 13. Packets: 28 sent, 0 lost.

    """
  expect output_of(input) == stdout
}

test "a plan upgrades a relay if the way around it is too long" with scenarios {
  input = """
    field zone essential versions 1+
    field area essential versions 3+
    translate area to zone versions 3+ "riverbank"="north"
    {detour(3)}
    at 10 send fire from town hops 2 area="hilltop"
    """
  stdout = """
    Notice fire, sent by town at tick 10, hop limit 2
      area="hilltop" (essential)

      relay   version  got it at  area
      mill    1        never
      ridge   3        11         intact
      school  3        12         intact
      farm    3        never

      Without the notice: farm, mill
        mill (version 1) doesn't understand area, and a neighbor has no translation for it
        it reached its hop limit at school

    Relays in the way
      relay  version  doesn't understand  hindered
      mill   1        area                fire

    Settled at tick 13. Packets: 24 sent, 0 lost.

    Plan for version 3: upgrade mill
      Wants met: 4 of 6 now, 6 with the plan

    """
  expect output_of(input, "--plan 3") == stdout
}

test "a plan can't help a relay that's too far away" with scenarios {
  input = """
    field zone essential versions 1+
    field area essential versions 3+
    translate area to zone versions 3+ "riverbank"="north"
    relay town version 3
    relay ridge version 3
    relay mill version 1
    relay farm version 3
    relay barn version 3
    link town ridge
    link ridge mill
    link mill farm
    link ridge barn
    at 5 cut ridge barn
    at 10 send fire from town hops 1 area="hilltop"
    """
  stdout = """
    Notice fire, sent by town at tick 10, hop limit 1
      area="hilltop" (essential)

      relay  version  got it at  area
      ridge  3        11         intact
      mill   1        never
      farm   3        never
      barn   3        never

      Without the notice: farm, mill
        it reached its hop limit at ridge
      Without the notice: barn
        it reached its hop limit at ridge

    Settled at tick 12. Packets: 18 sent, 0 lost.

    Plan for version 3: no upgrades
      Wants met: 2 of 6 now, 2 with the plan
      Still without fire: mill, farm, barn

    """
  expect output_of(input, "--plan 3") == stdout
}
