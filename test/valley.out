Notice flood, sent by town at tick 10
  text="Leave now" (essential)
  area="riverbank" (essential)
  map=0x00ff10 (pass-along)
  battery="80" (one-hop)
  signal="-61" (one-hop)

  relay   version  got it at   text    area             map     battery  signal
  mill    1        11          intact  as zone="north"  unread  unread   intact
  ridge   3        13, 18, 71  intact  intact           intact  intact   intact
  school  3        12, 22, 72  intact  intact           intact  intact   -
  farm    3        14          intact  as zone="north"  intact  missing  -
  barn    2        15          intact  as zone="north"  unread  missing  -

Notice fire, sent by town at tick 20
  text="Stay in" (essential)
  area="hilltop" (essential)

  relay   version  got it at  text    area
  mill    1        never
  ridge   3        142        intact  intact
  school  3        143        intact  intact
  farm    3        never
  barn    2        never

Settled at tick 161. Packets: 65 sent, 8 lost.
