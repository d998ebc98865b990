import ./notices { Kind }
import ./samples { essential, flood, limited, names, one_hop, pass_along, translated }

// What a relay that didn't write the notice sends to a neighbor that understands these fields.
fn forwarded(sender: Abilities, receiver: Str, fields: [Field]) -> List<Field>? {
  understood = names(receiver)
  Hop { sender, is_author: false, receiver: understood }.adapt(flood(fields))?.fields
}

test "an unfamiliar pass-along field keeps every byte" (value: List<u8>) {
  fields = [essential("text"), pass_along("map", value)]
  expect forwarded(Abilities { understood: names("text") }, "text", fields) == copy fields[..]
}

test "a notice goes around a neighbor that can't understand an essential field" {
  sender = Abilities { understood: names("text area") }
  expect forwarded(sender, "text", [essential("text"), essential("area")]) is none
}

test "a relay doesn't forward what it can't understand itself" {
  expect forwarded(Abilities { understood: names("text") }, "area", [essential("area")]) is none
}

test "a one-hop field is dropped, familiar or not, unless it's renewed" {
  sender = Abilities { understood: names("signal battery"), renewed: names("battery") }
  fields = [one_hop("signal"), one_hop("battery"), one_hop("unknown")]
  expect forwarded(sender, "signal battery unknown", fields) == [one_hop("battery")]
}

test "the author sends its one-hop fields, even to a neighbor that can't read them" {
  sender = Abilities { understood: names("signal") }
  receiver = names("")
  written = flood([one_hop("signal")])
  expect Hop { sender, is_author: true, receiver }.adapt(written) == written
}

test "a translation that comes back to the author gets no second hop" {
  sender = Abilities { understood: names("signal bars") }
  returned = flood([translated(one_hop("bars"), "signal")])
  expect Hop { sender, is_author: true, receiver: sender.understood }.adapt(returned) == flood([])
}

fn translator() -> Abilities {
  Abilities { understood: names("new old"), rules: [Rule { from: "new", to: "old" }] }
}

test "an essential field is translated only for a neighbor that needs it" {
  fields = [essential("new", "x")]
  expect forwarded(translator(), "old", fields) == [translated(essential("old", "x"), "new")]
  expect forwarded(translator(), "new old", fields) == [essential("new", "x")]
  expect forwarded(translator(), "other", fields) is none
}

test "a relay may translate to a field that it has retired" {
  sender = Abilities { ..translator(), understood: names("new") }
  expect forwarded(sender, "old", [essential("new")]) == [translated(essential("old"), "new")]
}

test "a value of any size is translated, in a field of any kind" {
  value = List.filled(each(0, 13, 256, 70_000), u8(0xff))
  field = Field { name: "new", kind: each(Kind.all), value }
  sender = Abilities { ..translator(), renewed: names("new") }
  restated = translated(Field { ..field, name: "old" }, "new")
  expected: List<Field> = if field.kind == :essential { [restated] } else { [field, restated] }
  expect forwarded(sender, "old", [field]) == expected
}

test "a pass-along field travels beside its translation, which is only added once" {
  both: List<Field> = [pass_along("new", "x"), translated(pass_along("old", "x"), "new")]
  expect forwarded(translator(), "old", [pass_along("new", "x")]) == both
  expect forwarded(translator(), "old", both) == both
}

test "a translation doesn't overwrite a field that the author wrote" {
  expect forwarded(translator(), "old", [essential("new", "x"), essential("old", "y")])
    == [translated(essential("old", "x"), "new"), essential("old", "y")]
}

test "each hop is counted up to the limit, whoever sends it and whatever becomes of its fields" {
  (sender, receiver) = (translator(), names("old"))
  hop = Hop { sender, is_author: each(false, true), receiver }
  held = [essential("new"), translated(one_hop("bars"), "signal")]
  limit = each(1, 2, 4_294_967_295)
  expect hop.adapt(limited(held, limit - 1, limit))
    == limited([translated(essential("old"), "new")], limit, limit)
  expect hop.adapt(limited(held, limit, limit)) is none
}
