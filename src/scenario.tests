import ./forwarding { Abilities }
import ./samples { names }

const committee = """
  # The first standard, and an extension.
  field zone essential versions 1+
  field area essential versions 3+

  field map pass-along versions 2+
  field battery one-hop versions 2+ renewed
  translate area to zone versions 3+ "riverbank"="north" 0x00=""
  """

test "fields and rules are read" {
  standard = parse(committee).standard
  expect standard.fields.values().map(field => field.kind)
    == [:essential, :essential, :pass_along, :one_hop]
  expect standard.abilities(2)
    == Abilities { understood: names("zone map battery"), renewed: names("battery") }

  [rule] = standard.abilities(3).rules else panic("expected one rule")
  expect rule.from == "area" and rule.to == "zone" and rule.values.size == 2
  expect rule.values["riverbank".bytes] == "north".bytes
}

test "a file from Windows is read" {
  expect parse("\u{feff}{committee.replace("\n", "\r\n")}") == parse(committee)
}

// The message for a line that's added at the end of some that are right.
fn mistake_after(right: Str, line: Str) -> Text {
  _ = parse("{right}\n{line}") catch mistake {
    expect mistake.line == right.lines().size + 1
    return mistake.message
  }

  "no mistake"
}

fn standard_mistake(line: Str) -> Text { mistake_after(committee, line) }

test standard_mistake {
  "field zone essential versions 1"                    => "the field zone is already defined"
  "field tone optional versions 1"                     => "expected essential, pass-along or one-hop"
  "field tone essential"                               => "expected 'versions'"
  "field tone essential versions 1 renewed"            => "only a one-hop field can be renewed"
  "field tone essential versions 1 2"                  => "expected the end of the line"
  "translate area to town versions 1"                  => "no field town is defined above"
  "translate area to area versions 1"                  => "a field can't be translated to itself"
  "translate area to map versions 1"                   => "area and map have to be of the same kind"
  `translate area to zone versions 1 "a"="b" 0x61="c"` => `"a" is translated twice`
  `translate area to zone versions 1 "a" "b"`          => "expected '='"
}
