// The example in main.tests has the usual parts of a report. These are the rarer ones.
import random
import ./model { delivered }
import ./network { run }
import ./scenario { Tick, parse }
import ./worlds { World, WorldNotice, changing_world }

fn report_on(text: Str, until: Tick? = none) -> Text {
  scenario = parse(text)
  report(scenario, run(scenario, 1, until, (_, _) => {}))
}

test "a pass-along field is shown unread, beside its translation" {
  expect report_on("""
    field title pass-along versions 2+
    field label pass-along versions 1+
    translate title to label versions 2+ "Crue é"="Crue e"
    relay town version 2
    relay mill version 1
    link town mill
    at 5 send flood from town title="Crue é"
    """)
    == """
      Notice flood, sent by town at tick 5
        title="Crue é" (pass-along)

        relay  version  got it at  title
        mill   1        6          unread, as label="Crue e"

      Settled at tick 8. Packets: 8 sent, 0 lost.

      """
}

test "a translation is marked where the relay can't read that either" {
  printed = report_on("""
    field title pass-along versions 3+
    field label pass-along versions 2+
    translate title to label versions 3+
    relay town version 3
    relay mill version 2
    relay farm version 1
    link town mill
    link mill farm
    at 5 send flood from town title="Crue"
    """)
  expect printed.lines()[4..6] == [
    `  mill   2        6          unread, as label="Crue"`,
    `  farm   1        7          unread, as label="Crue" (unread)`,
  ]
}

test "a rollback, a cut, a slow link and a relay with no links are each explained" {
  expect report_on(
    """
      field area essential versions 2+
      relay town version 2
      relay mill version 2
      relay farm version 2
      relay ridge version 2
      relay isle version 2
      link town mill
      link mill farm
      link town ridge delay 50
      at 0 cut mill farm
      at 5 send flood from town area=0xff
      at 9 upgrade mill to 1
      """,
    until: 20,
  ) == """
    Notice flood, sent by town at tick 5
      area=0xff (essential)

      relay  version  got it at  area
      mill   1        6          intact
      farm   2        never
      ridge  2        never
      isle   2        never

      Without the notice: farm
        mill (version 1) no longer understands area, so it holds the notice back
        the link between farm and mill is cut
      Without the notice: ridge
        it has yet to cross the link between ridge and town
      Without the notice: isle
        no links lead there from the author

    Relays in the way
      relay  version  doesn't understand  hindered
      mill   1        area                flood

    Stopped before it settled, last active at tick 11. Packets: 12 sent, 2 lost.

    """
}

// What the table should say that a relay got of one field.
fn model_cell(
  world: World,
  notice: WorldNotice,
  field: Field,
  relay: Int,
  outcome: Outcome,
) -> Text {
  got = Set.of(delivered(outcome, relay, notice).flat_map(fields => copy fields))
  readable = got.filter(
    form => form.kind == :essential or world.understands(outcome.versions["r{relay}"], form.name)
  )
  if readable.has(field) { return "intact" }

  // All else that it got of the field is listed, and is called unread just if it's unreadable.
  var forms: List<Text> = if got.has(field) { ["unread"] } else { [] }
  for form in got.filter(form => form.translated_from == field.name) {
    shown = "as {form.name}={value_text(form.value)}"
    forms.push(if readable.has(form) { shown } else { "{shown} (unread)" })
  }

  if not forms.is_empty() { return forms.join(", ") }
  if world.is_meant_for(notice, field, relay) { "missing" } else { "-" }
}

fn model_table(world: World, notice: WorldNotice, outcome: Outcome) -> Text {
  var text = "relay version got it at {notice.written.map(field => field.name).join(" ")}\n"
  for relay in 0..world.versions.size {
    if relay == notice.author { continue }
    ticks = outcome.delivered("r{relay}", notice.name).map(delivery => "{delivery.at}")
    cells = notice.written.map(field => model_cell(world, notice, field, relay, outcome))
    got = if ticks.is_empty() { "never" } else { "{ticks.join(", ")} {cells.join(" ")}" }
    text.add("r{relay} {outcome.versions["r{relay}"]} {got}\n")
  }

  text
}

// `blamed` has each blame, with its notice.
fn model_summary(outcome: Outcome, blamed: [(Blame, Text)]) -> Text {
  if blamed.is_empty() { return "" }
  var text = "Relays in the way\nrelay version doesn't understand hindered\n"
  for relay, version in outcome.versions {
    own = blamed.filter(((blame, _)) => blame.relay == relay)
    if own.is_empty() { continue }
    fields = Set.of(own.map(((blame, _)) => blame.field)).keys()
    notices = Set.of(own.map(((_, notice)) => notice)).keys()
    text.add("{relay} {version} {fields.join(", ")} {notices.join(", ")}\n")
  }

  text
}

// The report up to its last line, without its layout. gaps.tests checks the gaps themselves, and
// the examples above check how an obstacle is worded.
fn model_report(world: World, scenario: Scenario, outcome: Outcome) -> Text {
  var text = "", blamed = List<(Blame, Text)>()
  for notice in world.notices {
    author = "r{notice.author}"
    first = outcome.delivered(author, notice.name).first() else continue
    text.add("Notice {notice.name}, sent by {author} at tick {first.at}\n")
    for field in notice.written {
      text.add("{field.name}={value_text(field.value)} ({field.kind.word})\n")
    }

    text.add(model_table(world, notice, outcome))
    coverage = Coverage { scenario, outcome, author, written: first.contents }
    for gap in Survey(scenario, outcome).gaps(coverage) {
      lacked = gap.field.map(name => "{name} as written") else "the notice"
      text.add("Without {lacked}: {gap.relays.join(", ")}\n")
      if gap.obstacles.is_empty() { text.add("no links lead there from the author\n") }
      for obstacle in gap.obstacles {
        text.add("{obstacle_text(obstacle, outcome)}\n")
        if obstacle is :old_relay(blame) { blamed.push((blame, notice.name)) }
      }
    }
  }

  text + model_summary(outcome, blamed)
}

fn without_layout(text: Str) -> List<Text> {
  text.lines().filter(line => not line.is_blank()).map(line => line.words().list().join(" "))
}

test "the report says what each relay got, and prints every gap and blame" (seed: Int) {
  set_time_limit(120s)
  var rng = random.new(seed)
  for _ in 0..10 {
    world = changing_world(edit rng)
    scenario = parse(world.text)
    until: Tick? = if rng.chance(0.3) { rng.below(60) } else { none }
    outcome = run(scenario, seed, until, (_, _) => {})
    lines = without_layout(report(scenario, outcome))
    expect lines[..lines.size - 1] == without_layout(model_report(world, scenario, outcome))
  }
}
