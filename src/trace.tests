import server/scenarios
import ./runner { output_of }

test "a trace shows a refusal, a loss and a translation" with scenarios {
  input = """
    field area essential versions 2+
    field zone essential versions 1+
    translate area to zone versions 2+
    relay a version 2
    relay b version 2
    link a b
    at 5 send flood from a area="x"
    at 5 upgrade b to 1
    at 7 cut a b
    at 9 mend a b
    """
  (lines, _) = output_of(input, "--trace --until 10").cut_text("\n\n")
  expect lines == """
    tick 0: a -> b: hello 0 [area zone]
    tick 0: b -> a: hello 0 [area zone]
    tick 1: b -> a: receipt for hello 0
    tick 1: a -> b: receipt for hello 0
    tick 5: a writes flood
    tick 5: a acts on flood [area="x"]
    tick 5: a -> b: offer flood [area="x"]
    tick 5: b changes to version 1
    tick 5: b -> a: hello 1 [zone]
    tick 6: b refuses flood [area="x"]
    tick 6: a -> b: receipt for hello 1
    tick 6: a -> b: offer flood [zone(for area)="x"]
    tick 7: the link between a and b is cut
    tick 7: a -> b: LOST receipt for hello 1
    tick 7: a -> b: LOST offer flood [zone(for area)="x"]
    tick 9: the link between a and b is mended
    tick 9: a -> b: offer flood [zone(for area)="x"]
    tick 9: b -> a: hello 1 [zone]
    tick 10: b acts on flood [zone(for area)="x"]
    tick 10: b -> a: offer flood [zone(for area)="x"]
    tick 10: b -> a: receipt for flood [zone(for area)="x"]
    tick 10: a -> b: receipt for hello 1
    """
}

test "a trace counts an offer's hop, whether it's sent, lost or repeated" with scenarios {
  input = """
    relay a version 1
    relay b version 1
    link a b
    at 5 send flood from a hops 7
    at 6 cut a b
    at 9 mend a b
    """
  expect output_of(input, "--trace").lines()[4..13] == [
    "tick 5: a writes flood",
    "tick 5: a acts on flood []",
    "tick 5: a -> b: offer flood [] (hop 1 of 7)",
    "tick 6: the link between a and b is cut",
    "tick 6: a -> b: LOST offer flood [] (hop 1 of 7)",
    "tick 9: the link between a and b is mended",
    "tick 9: a -> b: offer flood [] (hop 1 of 7)",
    "tick 10: b acts on flood []",
    "tick 10: b -> a: receipt for flood []",
  ]
}
