import ./samples { essential, flood, names, one_hop, pass_along }

// What a relay that didn't write the notice sends to a neighbor that understands these fields.
fn forwarded(sender: Abilities, receiver: Str, fields: [Field]) -> List<Field>? {
  understood = names(receiver)
  Hop { sender, is_author: false, receiver: understood }.adapt(flood(fields))?.fields
}

test "an unfamiliar pass-along field keeps every byte" (value: List<u8>) {
  fields = [essential("text"), pass_along("map", value)]
  expect forwarded(Abilities { understood: names("text") }, "text", fields) == copy fields[..]
}

test "a notice goes around a neighbor that can't understand an essential field" {
  sender = Abilities { understood: names("text area") }
  expect forwarded(sender, "text", [essential("text"), essential("area")]) is none
}

test "a relay doesn't forward what it can't understand itself" {
  expect forwarded(Abilities { understood: names("text") }, "area", [essential("area")]) is none
}

test "a one-hop field is dropped, familiar or not, unless it's renewed" {
  sender = Abilities { understood: names("signal battery"), renewed: names("battery") }
  fields = [one_hop("signal"), one_hop("battery"), one_hop("unknown")]
  expect forwarded(sender, "signal battery unknown", fields) == [one_hop("battery")]
}

test "the author sends its one-hop fields, even to a neighbor that can't read them" {
  sender = Abilities { understood: names("signal") }
  receiver = names("")
  written = flood([one_hop("signal")])
  expect Hop { sender, is_author: true, receiver }.adapt(written) == written
}
