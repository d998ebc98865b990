import ./samples { essential, names, translated }

fn rename(from: Str, to: Str) -> Rule { Rule { from, to } }

fn by_table(from: Str, to: Str, value: [u8], restated: [u8]) -> Rule {
  Rule { from, to, values: Map.of_pairs([(copy value, copy restated)]) }
}

test "a rule with no table keeps the bytes" (value: List<u8>) {
  expect translate(essential("area", value), [rename("area", "zone")], names("zone"))
    == translated(essential("zone", value), "area")
}

test "a rule with a table only translates the values that it lists" {
  rules = [by_table("area", "zone", "riverbank", "north")]
  expect translate(essential("area", "riverbank"), rules, names("zone"))
    == translated(essential("zone", "north"), "area")
  expect translate(essential("area", "hilltop"), rules, names("zone")) is none
}

test "a rule doesn't run backward" {
  expect translate(essential("zone"), [rename("area", "zone")], names("area")) is none
}

test "a chain of rules remembers the field that the author wrote" {
  rules = [rename("zone", "town"), by_table("area", "zone", "riverbank", "north")]
  expect translate(essential("area", "riverbank"), rules, names("town"))
    == translated(essential("town", "north"), "area")
}

test "the shortest chain wins, and then the earlier rule" {
  rules = [rename("a", "b"), rename("b", "c"), rename("a", "d"), rename("a", "e")]
  expect translate(essential("a"), rules, names("c e d"))?.name == "d"
}

test "a cycle of rules ends" {
  expect translate(essential("a"), [rename("a", "b"), rename("b", "a")], names("c")) is none
}
