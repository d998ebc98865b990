// The example in main.tests has the usual parts of a report. These are the rarer ones.
import random
import ./lines { Line }
import ./model { delivered }
import ./network { run }
import ./runner { run_quietly }
import ./scenario { Tick, parse }
import ./worlds { World, WorldNotice, changing_world, number_of }

fn report_on(text: Str, until: Tick? = none) -> Text {
  scenario = parse(text)
  report(scenario, run_quietly(scenario, until: until))
}

test "a pass-along field is shown unread, beside its translation" {
  expect report_on("""
    field title pass-along versions 2+
    field label pass-along versions 1+
    translate title to label versions 2+ "Crue é"="Crue e"
    relay town version 2
    relay mill version 1
    link town mill
    at 5 send flood from town title="Crue é"
    """)
    == """
      Notice flood, sent by town at tick 5
        title="Crue é" (pass-along)

        relay  version  got it at  title
        mill   1        6          unread, as label="Crue e"

      Settled at tick 8. Packets: 8 sent, 0 lost.

      """
}

test "a translation is marked where the relay can't read that either" {
  printed = report_on("""
    field title pass-along versions 3+
    field label pass-along versions 2+
    translate title to label versions 3+
    relay town version 3
    relay mill version 2
    relay farm version 1
    link town mill
    link mill farm
    at 5 send flood from town title="Crue"
    """)
  expect printed.lines()[4..6] == [
    `  mill   2        6          unread, as label="Crue"`,
    `  farm   1        7          unread, as label="Crue" (unread)`,
  ]
}

test "each relay is shown the translation by the shortest chain, and then the earlier rule" {
  text = """
    field point essential versions 4
    field area essential versions 3-4
    field zone essential versions 1-2
    field parish essential versions 2
    translate point to area versions 4 "51,2"="riverbank"
    translate area to zone versions 4 "riverbank"="north"
    translate area to zone versions 4 "riverbank"="south"
    translate point to parish versions 4 "51,2"="Elm"
    relay town version 4
    relay mill version 1
    relay ridge version 2
    link town mill
    link town ridge
    at 10 send flood from town point="51,2"
    """
  expect report_on(text) == """
    Notice flood, sent by town at tick 10
      point="51,2" (essential)

      relay  version  got it at  point
      mill   1        11         as zone="north"
      ridge  2        11         as parish="Elm"

      Without point as written: mill
        mill (version 1) doesn't understand point, so it needs a translation
      Without point as written: ridge
        ridge (version 2) doesn't understand point, so it needs a translation

    Relays in the way
      relay  version  doesn't understand  hindered
      mill   1        point               flood
      ridge  2        point               flood

    Settled at tick 12. Packets: 12 sent, 0 lost.

    """
}

// A generation that bridges an old field and a new one, and turns the zone back into this area.
fn bridged(area: Str) -> Text {
  """
    field zone essential versions 1-2
    field area essential versions 2+
    translate area to zone versions 2 "riverbank"="north" "marsh"="north"
    translate zone to area versions 2 "north"="{area}"
    relay town version 2
    relay mill version 1
    relay ridge version 2
    relay farm version 3
    link town mill
    link mill ridge
    link ridge farm
    link town farm delay 20
    at 50 send flood from town area="riverbank"
    """
}

test "a round trip that changes the value is shown beside intact" {
  expect report_on(bridged("marsh")) == """
    Notice flood, sent by town at tick 50
      area="riverbank" (essential)

      relay  version  got it at   area
      mill   1        51          as zone="north"
      ridge  2        52, 54, 71  intact, as area="marsh"
      farm   3        53, 70      intact, as area="marsh"

      Without area as written: mill
        mill (version 1) doesn't understand area, so it needs a translation

    Relays in the way
      relay  version  doesn't understand  hindered
      mill   1        area                flood

    Settled at tick 93. Packets: 34 sent, 0 lost.

    """
}

test "a round trip that keeps the value is left out" {
  expect report_on(bridged("riverbank")).lines()[4..7] == [
    `  mill   1        51          as zone="north"`,
    `  ridge  2        52, 54, 71  intact`,
    `  farm   3        53, 70      intact`,
  ]
}

test "each contradiction is listed once, in the order that they came" {
  printed = report_on("""
    field zone essential versions 1-2,4
    field area essential versions 2+
    translate area to zone versions 2 "riverbank"="north"
    translate zone to area versions 2 "north"="marsh"
    translate zone to area versions 4 "north"="delta"
    relay town version 2
    relay mill version 1
    relay ridge version 2
    relay school version 4
    relay farm version 3
    link town mill
    link town farm
    link mill ridge
    link mill school
    link ridge farm
    link school farm delay 9
    at 50 send flood from town area="riverbank"
    """)
  expect printed.lines()[4..8] == [
    `  mill    1        51              as zone="north"`,
    `  ridge   2        52, 52, 54, 62  intact, as area="marsh", as area="delta"`,
    `  school  4        52, 60, 62, 70  intact, as area="marsh", as area="delta"`,
    `  farm    3        51, 53, 61      intact, as area="marsh", as area="delta"`,
  ]
}

test "a translation can contradict another field, going by what that notice says" {
  printed = report_on("""
    field zone essential versions 1+
    field area essential versions 2+
    translate area to zone versions 2+ "riverbank"="north"
    relay town version 2
    relay mill version 1
    relay ridge version 2
    link town mill
    link mill ridge
    link town ridge
    at 10 send flood from town area="riverbank" zone="south"
    at 30 send fire from town area="riverbank" zone="north"
    """)
  expect printed.lines()[4..7] == [
    `  relay  version  got it at  area                     zone`,
    `  mill   1        11         as zone="north"          intact`,
    `  ridge  2        11, 12     intact, as zone="north"  intact`,
  ]
  expect printed.lines()[15..18] == [
    `  relay  version  got it at  area             zone`,
    `  mill   1        31         as zone="north"  intact`,
    `  ridge  2        31, 32     intact           intact`,
  ]
}

test "a pass-along field's contradiction is shown beside intact" {
  printed = report_on("""
    field icon pass-along versions 1-2
    field map pass-along versions 2+
    translate map to icon versions 2 "bridge"="pin" "ford"="pin"
    translate icon to map versions 2 "pin"="ford"
    relay town version 2
    relay mill version 1
    relay ridge version 2
    relay farm version 3
    link town mill
    link mill ridge
    link ridge farm
    at 10 send route from town map="bridge"
    """)
  expect printed.lines()[4..7] == [
    `  mill   1        11, 15     unread, as icon="pin", as map="ford" (unread)`,
    `  ridge  2        12, 14     intact, as map="ford"`,
    `  farm   3        13         intact, as map="ford"`,
  ]
}

test "a one-hop field's contradiction is shown beside intact" {
  printed = report_on("""
    field level one-hop versions 1-2 renewed
    field battery one-hop versions 2+ renewed
    translate battery to level versions 2 "80"="high"
    translate level to battery versions 2 "high"="100"
    relay town version 2
    relay mill version 1
    relay ridge version 2
    relay farm version 3
    link town mill
    link mill ridge
    link ridge farm
    link town farm
    at 10 send ping from town battery="80"
    """)
  expect printed.lines()[4..7] == [
    `  mill   1        11, 15      unread, as level="high", as battery="100" (unread)`,
    `  ridge  2        12, 12, 14  intact, as battery="100"`,
    `  farm   3        11, 13      intact, as battery="100"`,
  ]
}

test "a contradiction is marked where the relay can't read it" {
  printed = report_on("""
    field icon pass-along versions 1-2
    field map pass-along versions 2+
    translate map to icon versions 2 "bridge"="pin"
    relay town version 2
    relay mill version 1
    relay farm version 3
    link town mill
    link mill farm
    at 10 send route from town map="bridge" icon="flag"
    """)
  expect printed.lines()[4..7] == [
    `  relay  version  got it at  map                             icon`,
    `  mill   1        11         unread, as icon="pin"           intact`,
    `  farm   3        12         intact, as icon="pin" (unread)  unread`,
  ]
}

test "a rollback, a cut, a slow link and a relay with no links are each explained" {
  expect report_on(
    """
      field area essential versions 2+
      relay town version 2
      relay mill version 2
      relay farm version 2
      relay ridge version 2
      relay isle version 2
      link town mill
      link mill farm
      link town ridge delay 50
      at 0 cut mill farm
      at 5 send flood from town area=0xff
      at 9 upgrade mill to 1
      """,
    until: 20,
  ) == """
    Notice flood, sent by town at tick 5
      area=0xff (essential)

      relay  version  got it at  area
      mill   1        6          intact
      farm   2        never
      ridge  2        never
      isle   2        never

      Without the notice: farm
        mill (version 1) no longer understands area, so it holds the notice back
        the link between farm and mill is cut
      Without the notice: ridge
        it has yet to cross the link between ridge and town
      Without the notice: isle
        no links lead there from the author

    Relays in the way
      relay  version  doesn't understand  hindered
      mill   1        area                flood

    Stopped before it settled, last active at tick 11. Packets: 12 sent, 2 lost.

    """
}

test "a heading gives the hop limit, which a field named hops isn't" {
  expect report_on("""
    field hops essential versions 1+
    relay town version 1
    relay mill version 1
    relay farm version 1
    relay barn version 1
    relay weir version 1
    link town mill
    link mill farm
    link farm barn
    link barn weir
    at 10 send flood from town hops 4 hops="1"
    at 20 send fire from town hops="1"
    at 30 send test from weir hops 4294967295
    """)
    == """
      Notice flood, sent by town at tick 10, hop limit 4
        hops="1" (essential)

        relay  version  got it at  hops
        mill   1        11         intact
        farm   1        12         intact
        barn   1        13         intact
        weir   1        14         intact

      Notice fire, sent by town at tick 20
        hops="1" (essential)

        relay  version  got it at  hops
        mill   1        21         intact
        farm   1        22         intact
        barn   1        23         intact
        weir   1        24         intact

      Notice test, sent by weir at tick 30, hop limit 4294967295

        relay  version  got it at
        town   1        34
        mill   1        33
        farm   1        32
        barn   1        31

      Settled at tick 35. Packets: 40 sent, 0 lost.

      """
}

// What the table should say that a relay got of one field.
fn model_cell(
  world: World,
  notice: WorldNotice,
  field: Field,
  relay: Int,
  outcome: Outcome,
) -> Text {
  got = Set.of(delivered(outcome, relay, notice).flat_map(fields => copy fields))
  readable = got.filter(
    form => form.kind == :essential or world.understands(outcome.versions["r{relay}"], form.name)
  )
  is_intact = readable.has(field)
  var forms: List<Text> = if is_intact {
    ["intact"]
  } else if got.has(field) {
    ["unread"]
  } else {
    []
  }

  // All else that it got of the field is listed, and is called unread just if it's unreadable.
  // Beside `intact`, that only goes for what contradicts the author.
  for form in got.filter(form => form.translated_from == field.name) {
    if is_intact and not notice.is_contradicted_by(form) { continue }
    shown = "as {form.name}={value_text(form.value)}"
    forms.push(if readable.has(form) { shown } else { "{shown} (unread)" })
  }

  if not forms.is_empty() { return forms.join(", ") }
  if world.is_meant_for(notice, field, relay) { "missing" } else { "-" }
}

fn model_table(world: World, notice: WorldNotice, outcome: Outcome) -> Text {
  var text = "relay version got it at {notice.written.map(field => field.name).join(" ")}\n"
  for relay in 0..world.versions.size {
    if relay == notice.author { continue }
    ticks = outcome.delivered("r{relay}", notice.name).map(delivery => "{delivery.at}")
    cells = notice.written.map(field => model_cell(world, notice, field, relay, outcome))
    got = if ticks.is_empty() { "never" } else { "{ticks.join(", ")} {cells.join(" ")}" }
    text.add("r{relay} {outcome.versions["r{relay}"]} {got}\n")
  }

  text
}

// `blamed` has each blame, with its notice.
fn model_summary(outcome: Outcome, blamed: [(Blame, Text)]) -> Text {
  if blamed.is_empty() { return "" }
  var text = "Relays in the way\nrelay version doesn't understand hindered\n"
  for relay, version in outcome.versions {
    own = blamed.filter(((blame, _)) => blame.relay == relay)
    if own.is_empty() { continue }
    fields = Set.of(own.map(((blame, _)) => blame.field)).keys()
    notices = Set.of(own.map(((_, notice)) => notice)).keys()
    text.add("{relay} {version} {fields.join(", ")} {notices.join(", ")}\n")
  }

  text
}

// The report up to its last line, without its layout. gaps.tests checks the gaps themselves, and
// the examples above check how an obstacle is worded.
fn model_report(world: World, scenario: Scenario, outcome: Outcome) -> Text {
  var text = "", blamed = List<(Blame, Text)>()
  for notice in world.notices {
    author = "r{notice.author}"
    first = outcome.delivered(author, notice.name).first() else continue
    text.add("Notice {notice.name}, sent by {author} at tick {first.at}")
    text.add(if notice.limit is some(limit) { ", hop limit {limit}\n" } else { "\n" })
    for field in notice.written {
      text.add("{field.name}={value_text(field.value)} ({field.kind.word})\n")
    }

    text.add(model_table(world, notice, outcome))
    coverage = Coverage { scenario, outcome, author, written: first.contents, sent_at: first.at }
    for gap in find_gaps(Mesh(scenario, outcome), coverage) {
      lacked = gap.field.map(name => "{name} as written") else "the notice"
      text.add("Without {lacked}: {gap.relays.join(", ")}\n")
      if gap.obstacles.is_empty() { text.add("no links lead there from the author\n") }
      for obstacle in gap.obstacles {
        text.add("{obstacle_text(obstacle, outcome)}\n")
        if obstacle is :old_relay(blame) { blamed.push((blame, notice.name)) }
      }
    }
  }

  text + model_summary(outcome, blamed)
}

fn without_layout(text: Str) -> List<Text> {
  text.lines().filter(line => not line.is_blank()).map(line => line.words().list().join(" "))
}

test "the report says what each relay got, and prints every gap and blame" (seed: Int) {
  set_time_limit(120s)
  var rng = random.new(seed)
  for _ in 0..10 {
    world = changing_world(edit rng)
    scenario = parse(world.text)
    until: Tick? = if rng.chance(0.3) { rng.below(60) } else { none }
    outcome = run_quietly(scenario, seed, until)
    lines = without_layout(report(scenario, outcome))
    expect lines[..lines.size - 1] == without_layout(model_report(world, scenario, outcome))
  }
}

// A field's name, and its bytes.
type Value = (Text, List<u8>)

// Reads back each `as NAME=VALUE` in one relay's row of one notice's table.
fn values_in_row(printed: Str, notice: Str, relay: Str) -> List<Value> {
  (_, some(table)) = printed.cut_text("Notice {notice},") else panic("the notice has no table")
  row = table.lines().first_where(line => line.starts_with("  {relay} "))
    else panic("the relay has no row")
  row.split_text(" as ").list()[1..].map(piece => {
    var line = Line(1, piece)
    name = line.name("a field's name")
    line.expect_sign("=")
    (name, line.value())
  })
}

// This goes by the relays' receipts, and not by the record that the report is made from. A relay
// sends one for each copy that it can understand, even if it then ignores the copy.
test "a row shows every contradiction that its relay got, and no value that it didn't" (seed: Int) {
  set_time_limit(120s)
  var rng = random.new(seed)
  for _ in 0..10 {
    world = changing_world(edit rng)
    scenario = parse(world.text)
    until: Tick? = if rng.chance(0.3) { rng.below(60) } else { none }
    var got = Map<(Text, Int), Set<Field>>()
    outcome = run(scenario, seed, until, (_, happening) => {
      :sent(relay, packet) = happening else return
      :receipt(received) = packet.message else return
      got.get_or_insert((received.notice, number_of(relay)), Set()).extend(received.fields)
    })

    printed = report(scenario, outcome)
    for notice in world.notices {
      // A run that's stopped early may not have come to this notice.
      if delivered(outcome, notice.author, notice).is_empty() { continue }
      for relay in 0..world.versions.size {
        if relay == notice.author { continue }
        shown = Set.of(values_in_row(printed, notice.name, "r{relay}"))
        forms = got.get_or_insert((notice.name, relay), Set()).keys()
        wrong = forms.filter(form => notice.is_contradicted_by(form))
        expect shown.has_all(Set.of(wrong.map(form => (form.name, form.value))))
        expect Set.of(forms.map(form => (form.name, form.value))).has_all(shown)
      }
    }
  }
}
