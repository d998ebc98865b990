Notice flood, sent by town at tick 10
  text="Leave now" (essential)
  area="riverbank" (essential)
  map=0x00ff10 (pass-along)
  battery="80" (one-hop)
  signal="-61" (one-hop)

  relay   version  got it at   text    area             map     battery  signal
  mill    1        11          intact  as zone="north"  unread  unread   intact
  ridge   3        13, 18, 71  intact  intact           intact  intact   intact
  school  3        12, 22, 72  intact  intact           intact  intact   -
  farm    3        14          intact  as zone="north"  intact  missing  -
  barn    2        15          intact  as zone="north"  unread  missing  -

  Without area as written: barn, farm, mill
    mill (version 1) doesn't understand area, so it needs a translation
  Without battery as written: barn, farm
    mill (version 1) doesn't understand battery, so it drops that field

Notice fire, sent by town at tick 20
  text="Stay in" (essential)
  area="hilltop" (essential)

  relay   version  got it at  text    area
  mill    1        never
  ridge   3        142        intact  intact
  school  3        143        intact  intact
  farm    3        never
  barn    2        never

  Without the notice: barn, farm, mill
    mill (version 1) doesn't understand area, and a neighbor has no translation for it

Relays in the way
  relay  version  doesn't understand  hindered
  mill   1        area, battery       flood, fire

Settled at tick 161. Packets: 65 sent, 8 lost.
