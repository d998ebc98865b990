import ./samples { essential, flood, names, pass_along, translated }

const area = essential("area", "riverbank")
const map = pass_along("map", "bridge")
const area_as_zone = translated(essential("zone", "north"), "area")
const map_as_icon = translated(pass_along("icon", "pin"), "map")

// A recipient's understood fields, and the fields of each of its copies.
type Sample = (Text, List<List<Field>>)

fn harms(written: [Field], before: Sample, after: Sample) -> Bool {
  (understood_before, understood_after) = (names(before.0), names(after.0))
  is_harmed(
    flood(written),
    Holding { copies: before.1.map(fields => flood(fields)), understood: understood_before },
    Holding { copies: after.1.map(fields => flood(fields)), understood: understood_after },
  )
}

test "a field's want is only met by the author's bytes, at a relay that understands them" {
  understood = names("area zone")
  holding = Holding { copies: [flood([area_as_zone, map])], understood }
  expect holding.meets(:notice)
  expect not holding.meets(:intact(area)) and not holding.meets(:intact(map))
  expect Holding { copies: [flood([area_as_zone]), flood([area])], understood }.meets(:intact(area))
  expect not Holding { copies: [], understood }.meets(:notice)
}

test "losing the notice is harm, even if it has no fields" {
  expect harms([], ("", [[]]), ("", []))
  expect not harms([], ("", []), ("", []))
}

test "losing intact is harm if the field is still understood, even with a translation" {
  expect harms([area], ("area zone", [[area]]), ("area zone", [[area_as_zone]]))
  expect not harms([area], ("area", [[area]]), ("zone", [[area_as_zone]]))
}

test "losing every readable form is harm, though the bytes still come" {
  expect harms([map], ("map", [[map]]), ("", [[map]]))
  expect harms([map], ("icon", [[map, map_as_icon]]), ("icon", [[map]]))
  expect not harms([map], ("icon", [[map, map_as_icon]]), ("map", [[map]]))
  expect not harms([map], ("", [[map, map_as_icon]]), ("", [[map]]))
}

test "a contradiction is harm if its name and value are new, even if it can't be read" {
  icon = pass_along("icon", "flag")
  sketch = pass_along("sketch", "x")
  written = [map, icon, sketch]
  with_pin: Sample = ("", [written + [map_as_icon]])
  expect harms(written, ("", [written]), with_pin)
  expect harms(written, ("", []), with_pin)
  expect harms(written, ("", [written + [translated(pass_along("icon", "dot"), "map")]]), with_pin)
  expect not harms(written, ("", [written + [translated(map_as_icon, "sketch")]]), with_pin)
  expect not harms([map], ("", [[map]]), ("", [[map, map_as_icon]]))
}
