// The example in main.tests has the usual parts of a report. These are the rarer ones.
import ./network { run }
import ./scenario { Tick, parse }

fn report_on(text: Str, until: Tick? = none) -> Text {
  scenario = parse(text)
  report(scenario, run(scenario, 1, until, (_, _) => {}))
}

test "a pass-along field is shown unread, beside its translation" {
  expect report_on("""
    field title pass-along versions 2+
    field label pass-along versions 1+
    translate title to label versions 2+ "Crue é"="Crue e"
    relay town version 2
    relay mill version 1
    link town mill
    at 5 send flood from town title="Crue é"
    """)
    == """
      Notice flood, sent by town at tick 5
        title="Crue é" (pass-along)

        relay  version  got it at  title
        mill   1        6          unread, as label="Crue e"

      Settled at tick 8. Packets: 8 sent, 0 lost.

      """
}

test "a rollback, a cut, a slow link and a relay with no links are each explained" {
  expect report_on(
    """
      field area essential versions 2+
      relay town version 2
      relay mill version 2
      relay farm version 2
      relay ridge version 2
      relay isle version 2
      link town mill
      link mill farm
      link town ridge delay 50
      at 0 cut mill farm
      at 5 send flood from town area=0xff
      at 9 upgrade mill to 1
      """,
    until: 20,
  ) == """
    Notice flood, sent by town at tick 5
      area=0xff (essential)

      relay  version  got it at  area
      mill   1        6          intact
      farm   2        never
      ridge  2        never
      isle   2        never

      Without the notice: farm
        mill (version 1) no longer understands area, so it holds the notice back
        the link between farm and mill is cut
      Without the notice: ridge
        it has yet to cross the link between ridge and town
      Without the notice: isle
        no links lead there from the author

    Relays in the way
      relay  version  doesn't understand  hindered
      mill   1        area                flood

    Stopped before it settled, last active at tick 11. Packets: 12 sent, 2 lost.

    """
}
