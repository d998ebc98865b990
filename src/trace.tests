import server/scenarios
import ./runner { output_of }

test "a trace shows a refusal, a loss and a translation" with scenarios {
  input = """
    field area essential versions 2+
    field zone essential versions 1+
    translate area to zone versions 2+
    relay a version 2
    relay b version 2
    link a b
    at 5 send flood from a area="x"
    at 5 upgrade b to 1
    at 7 cut a b
    at 9 mend a b
    """
  (lines, _) = output_of(input, "--trace --until 10").cut_text("\n\n")
  expect lines == """
    tick 0: a -> b: hello 0 [area zone]
    tick 0: b -> a: hello 0 [area zone]
    tick 1: b -> a: receipt for hello 0
    tick 1: a -> b: receipt for hello 0
    tick 5: a writes flood
    tick 5: a acts on flood [area="x"]
    tick 5: a -> b: offer flood [area="x"]
    tick 5: b changes to version 1
    tick 5: b -> a: hello 1 [zone]
    tick 6: b refuses flood [area="x"]
    tick 6: a -> b: receipt for hello 1
    tick 6: a -> b: offer flood [zone(for area)="x"]
    tick 7: the link between a and b is cut
    tick 7: a -> b: LOST receipt for hello 1
    tick 7: a -> b: LOST offer flood [zone(for area)="x"]
    tick 9: the link between a and b is mended
    tick 9: a -> b: offer flood [zone(for area)="x"]
    tick 9: b -> a: hello 1 [zone]
    tick 10: b acts on flood [zone(for area)="x"]
    tick 10: b -> a: offer flood [zone(for area)="x"]
    tick 10: b -> a: receipt for flood [zone(for area)="x"]
    tick 10: a -> b: receipt for hello 1
    """
}

test "a trace counts an offer's hop, whether it's sent, lost or repeated" with scenarios {
  input = """
    relay a version 1
    relay b version 1
    link a b
    at 5 send flood from a hops 7
    at 6 cut a b
    at 9 mend a b
    """
  expect output_of(input, "--trace").lines()[4..13] == [
    "tick 5: a writes flood",
    "tick 5: a acts on flood []",
    "tick 5: a -> b: offer flood [] (hop 1 of 7)",
    "tick 6: the link between a and b is cut",
    "tick 6: a -> b: LOST offer flood [] (hop 1 of 7)",
    "tick 9: the link between a and b is mended",
    "tick 9: a -> b: offer flood [] (hop 1 of 7)",
    "tick 10: b acts on flood []",
    "tick 10: b -> a: receipt for flood []",
  ]
}

test "a trace shows a copy refused after a rollback, and the translation that follows"
    with scenarios {
  input = """
    field area essential versions 2+
    field zone essential versions 1+
    translate area to zone versions 2+ "riverbank"="north"
    relay town version 2
    relay mill version 2
    link town mill delay 2
    at 10 send flood from town area="riverbank"
    at 11 upgrade mill to 1
    """
  stdout = """
    tick 0: mill -> town: hello 0 [area zone]
    tick 0: town -> mill: hello 0 [area zone]
    tick 2: town -> mill: receipt for hello 0
    tick 2: mill -> town: receipt for hello 0
    tick 10: town writes flood
    tick 10: town acts on flood [area="riverbank"]
    tick 10: town -> mill: offer flood [area="riverbank"]
    tick 11: mill changes to version 1
    tick 11: mill -> town: hello 1 [zone]
    tick 12: mill refuses flood [area="riverbank"]
    tick 13: town -> mill: receipt for hello 1
    tick 13: town -> mill: offer flood [zone(for area)="north"]
    tick 15: town -> mill: offer flood [zone(for area)="north"]
    tick 15: mill acts on flood [zone(for area)="north"]
    tick 15: mill -> town: offer flood [zone(for area)="north"]
    tick 15: mill -> town: receipt for flood [zone(for area)="north"]
    tick 17: mill -> town: receipt for flood [zone(for area)="north"]
    tick 17: town acts on flood [zone(for area)="north"]
    tick 17: town -> mill: receipt for flood [zone(for area)="north"]

    Notice flood, sent by town at tick 10
      area="riverbank" (essential)

      relay  version  got it at  area
      mill   1        15         as zone="north"

      Without area as written: mill
        mill (version 1) doesn't understand area, so it needs a translation

    Relays in the way
      relay  version  doesn't understand  hindered
      mill   1        area                flood

    Settled at tick 19. Packets: 13 sent, 0 lost.

    """
  expect output_of(input, "--trace") == stdout
}
