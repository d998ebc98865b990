import ./forwarding { Abilities }
import ./samples { essential, flood, limited, names, pass_along }

const committee = """
  # The first standard, and an extension.
  field zone essential versions 1+
  field area essential versions 3+

  field map pass-along versions 2+
  field battery one-hop versions 2+ renewed
  translate area to zone versions 3+ "riverbank"="north" 0x00=""
  """

test "fields and rules are read" {
  standard = parse(committee).standard
  expect standard.fields.values().map(field => field.kind)
    == [:essential, :essential, :pass_along, :one_hop]
  expect standard.abilities(2)
    == Abilities { understood: names("zone map battery"), renewed: names("battery") }

  [rule] = standard.abilities(3).rules else panic("expected one rule")
  expect rule.from == "area" and rule.to == "zone" and rule.values.size == 2
  expect rule.values["riverbank".bytes] == "north".bytes
}

test "a file from Windows is read" {
  expect parse("\u{feff}{committee.replace("\n", "\r\n")}") == parse(committee)
}

// The message for a line that's added at the end of some that are right.
fn mistake_after(right: Str, line: Str) -> Text {
  _ = parse("{right}\n{line}") catch mistake {
    expect mistake.line == right.lines().size + 1
    return mistake.message
  }

  "no mistake"
}

fn standard_mistake(line: Str) -> Text { mistake_after(committee, line) }

test standard_mistake {
  "field zone essential versions 1"                    => "the field zone is already defined"
  "field tone optional versions 1"                     => "expected essential, pass-along or one-hop"
  "field tone essential"                               => "expected 'versions'"
  "field tone essential versions 1 renewed"            => "only a one-hop field can be renewed"
  "field tone essential versions 1 2"                  => "expected the end of the line"
  "translate area to town versions 1"                  => "no field town is defined above"
  "translate area to area versions 1"                  => "a field can't be translated to itself"
  "translate area to map versions 1"                   => "area and map have to be of the same kind"
  `translate area to zone versions 1 "a"="b" 0x61="c"` => `"a" is translated twice`
  `translate area to zone versions 1 "a" "b"`          => "expected '='"
}

// Otherwise each relay that renews battery would send the signal's value one hop more.
test "a one-hop field that isn't renewed can't be translated to one that is" {
  right = "{committee}\nfield signal one-hop versions 3+"
  expect mistake_after(right, "translate signal to battery versions 3+")
    == "battery is renewed, so it would take signal past its one hop"
  expect mistake_after(right, "translate battery to signal versions 3+") == "no mistake"
}

const valley = """
  {committee}
  relay town version 3
  relay mill version 1
  relay farm version 2
  link town mill loss 20% delay 2-5
  link farm town
  at 9 mend mill town
  at 4 send flood from town area="riverbank" map=0x00ff
  at 4 cut town mill
  at 2 upgrade mill to 2
  """

test "relays and links are read" {
  scenario = parse(valley)
  expect scenario.relays.keys() == ["town", "mill", "farm"] and scenario.relays["farm"] == 2
  expect scenario.links[ends("mill", "town")] == Link { loss: 20, min_delay: 2, max_delay: 5 }
  expect scenario.links[ends("town", "farm")] == Link { loss: 0, min_delay: 1, max_delay: 1 }
}

test "steps are put in order of time, and a tie keeps the order of the lines" {
  written = flood([essential("area", "riverbank"), pass_along("map", [0, 0xff])])
  link = ends("town", "mill")
  expect parse(valley).steps.map(step => (step.at, step.change))
    == [(2, :upgrade("mill", 2)), (4, :send("town", written)), (4, :cut(link)), (9, :mend(link))]
}

fn network_mistake(line: Str) -> Text { mistake_after(valley, line) }

test network_mistake {
  "node ridge"                             => "a line has to begin with field, translate, relay, link or at"
  "relay mill version 2"                   => "the relay mill is already defined"
  "link mill ridge"                        => "no relay ridge is defined above"
  "link mill mill"                         => "a relay can't be linked to itself"
  "link mill town"                         => "mill and town are already linked"
  "link mill farm loss 100%"               => "the loss has to be under 100%, or else cut the link"
  "link mill farm loss 0.5"                => "expected '%'"
  "at -1 cut mill town"                    => "expected a tick"
  "at 1 drop mill"                         => "expected send, upgrade, cut or mend"
  "at 1 cut mill farm"                     => "no link between farm and mill is defined above"
  "at 5 send flood from farm"              => "there's already a notice flood"
  `at 5 send fire from farm map="" map=""` => "map is given twice"
  `at 1 send fire from mill map=""`        => "at tick 1, mill is on version 1, which doesn't understand map"
  `at 2 send fire from mill map=""`        => "no mistake"
}

fn sent_with(rest: Str) -> Change {
  parse(
    "field hops essential versions 1\nrelay town version 1\nat 1 send flood from town {rest}"
  ).steps[0].change
}

test "a hop limit comes before the fields, one of which may be named hops" {
  fields = [essential("hops", "1")]
  expect sent_with("hops 1  # neighbors only") == :send("town", limited([], 0, 1))
  expect sent_with(`hops 4294967295 hops="1"`) == :send("town", limited(fields, 0, 4_294_967_295))
  expect sent_with(each(`hops="1"`, `hops = "1"`, "hops =0x31")) == :send("town", flood(fields))
}

test "any other hop limit is a mistake" {
  limit = each("0", "4294967296", "99999999999999999999", "-1", "+1", "2.5", "2zone", "0x02", "")
  expect network_mistake("at 5 send fire from town hops {limit} {each("", `zone=""`)}")
    == "expected a hop limit from 1 to 4,294,967,295"
}

test "a notice has one hop limit, and it can't come after a field" {
  expect network_mistake("at 5 send fire from town {each("hops 2", `zone=""`)} hops 2")
    == "no field hops is defined above"
}
