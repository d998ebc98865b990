// The text that the command prints.
import unicode
import ./coverage { Coverage, sent_notices }
import ./gaps { Gap, find_gaps }
import ./lines { value_text }
import ./mesh { Mesh }
import ./network { Outcome }
import ./notices { Field }
import ./obstacles { Blame, Obstacle }
import ./plan { Plan }
import ./scenario { Scenario }
import ./trial { Shortfall }

pub fn report(scenario: Scenario, outcome: Outcome) -> Text {
  mesh = Mesh(scenario, outcome)
  var text = "", blockers = Map<Text, Blocker>()
  for coverage in sent_notices(scenario, outcome) {
    written = coverage.written
    limit = written.hops.map(hops => ", hop limit {hops.limit}") else ""
    text.add(
      "Notice {written.notice}, sent by {coverage.author} at tick {coverage.sent_at}{limit}\n"
    )
    for field in written.fields { text.add("  {field_text(field)} ({field.kind.word})\n") }
    text.add("\n{recipient_table(coverage)}\n")

    gaps = find_gaps(mesh, coverage)
    for gap in gaps {
      text.add(gap_text(gap, outcome))
      note_blockers(edit blockers, written.notice, gap)
    }

    if not gaps.is_empty() { text.add("\n") }
  }

  if not blockers.is_empty() {
    text.add("Relays in the way\n{blocker_table(blockers, outcome)}\n")
  }

  ending = if outcome.is_settled {
    "Settled at"
  } else {
    "Stopped before it settled, last active at"
  }

  text
    + "{ending} tick {outcome.last_tick}. Packets: {outcome.packets_sent} sent, {outcome.packets_lost} lost.\n"
}

fn field_text(field: Field) -> Text { "{field.name}={value_text(field.value)}" }

fn indented_table(rows: [List<Text>]) -> Text {
  unicode.format_table(rows, []).lines().map(line => "  {line}\n").join("")
}

fn recipient_table(coverage: Coverage) -> Text {
  fields = coverage.written.fields
  heading: List<Text> = ["relay", "version", "got it at"]
  var rows: List<List<Text>> = [heading + fields.map(field => field.name)]
  for relay in coverage.recipients() {
    var row: List<Text> = [relay, "{coverage.outcome.versions[relay]}"]
    deliveries = coverage.outcome.delivered(relay, coverage.written.notice)
    if deliveries.is_empty() {
      row.push("never")
    } else {
      row.push(deliveries.map(delivery => "{delivery.at}").join(", "))
      row.append(fields.map(field => cell(coverage, relay, field)))
    }

    rows.push(row)
  }

  indented_table(rows)
}

// What a relay got of one field, from all of its copies.
fn cell(coverage: Coverage, relay: Str, field: Field) -> Text {
  var parts = List<Text>()
  if coverage.has_intact(relay, field) {
    parts.push(if coverage.can_read(relay, field) { "intact" } else { "unread" })
  }

  for form in coverage.translations_to_show(relay, field) {
    note = if coverage.can_read(relay, form) { "" } else { " (unread)" }
    parts.push("as {field_text(form)}{note}")
  }

  if not parts.is_empty() { return parts.join(", ") }
  if coverage.is_meant_for(relay, field) { "missing" } else { "-" }
}

fn gap_text(gap: Gap, outcome: Outcome) -> Text {
  lacked = if gap.field is some(name) { "{name} as written" } else { "the notice" }
  var reasons = gap.obstacles.map(obstacle => obstacle_text(obstacle, outcome))
  if reasons.is_empty() { reasons.push("no links lead there from the author") }
  "  Without {lacked}: {gap.relays.join(", ")}\n" + reasons.map(reason => "    {reason}\n").join("")
}

fn obstacle_text(obstacle: Obstacle, outcome: Outcome) -> Text {
  match obstacle {
    :old_relay(blame) =>
      "{blame.relay} (version {outcome.versions[blame.relay]}) {blame_text(blame)}"
    :hop_limit(relay) => "it reached its hop limit at {relay}"
    :cut((a, b)) => "the link between {a} and {b} is cut"
    :under_way((a, b)) => "it has yet to cross the link between {a} and {b}"
  }
}

fn blame_text(blame: Blame) -> Text {
  match blame.effect {
    :blocks => "doesn't understand {blame.field}, and a neighbor has no translation for it"
    :withholds => "no longer understands {blame.field}, so it holds the notice back"
    :takes_translation => "doesn't understand {blame.field}, so it needs a translation"
    :drops => "doesn't understand {blame.field}, so it drops that field"
  }
}

// What one relay would have to learn, and the notices that it hindered.
data Blocker { fields: Set<Text> = Set(), notices: Set<Text> = Set() }

fn note_blockers(edit blockers: Map<Text, Blocker>, notice: Str, gap: Gap) {
  for obstacle in gap.obstacles {
    :old_relay(blame) = obstacle else continue
    edit blocker = blockers.get_or_insert(blame.relay, Blocker {})
    blocker.fields.add(blame.field)
    blocker.notices.add(notice)
  }
}

fn blocker_table(blockers: Map<Text, Blocker>, outcome: Outcome) -> Text {
  var rows: List<List<Text>> = [["relay", "version", "doesn't understand", "hindered"]]
  for relay, version in outcome.versions {
    blocker = blockers.get(relay) else continue
    rows.push([
      relay,
      "{version}",
      blocker.fields.keys().join(", "),
      blocker.notices.keys().join(", "),
    ])
  }

  indented_table(rows)
}

pub fn plan_text(plan: Plan) -> Text {
  action = if plan.upgrades.is_empty() {
    "no upgrades"
  } else {
    "upgrade {plan.upgrades.join(", ")}"
  }

  caveat = if plan.is_best { "" } else { " (may not be the best)" }
  var text = "Plan for version {plan.target}: {action}{caveat}\n"
  text.add("  Wants met: {plan.met_now} of {plan.want_count} now, {plan.met} with the plan\n")
  if not plan.harmful_to_add.is_empty() {
    text.add("  Harmful to add: {plan.harmful_to_add.join(", ")}\n")
  }

  for notice, prospect in plan.notices {
    match prospect {
      :left_out => text.add("  Left out {notice}: its author no longer understands it\n")
      :judged(shortfalls) => for shortfall in shortfalls {
        text.add(shortfall_text(notice, shortfall))
      }
    }
  }

  text
}

fn shortfall_text(notice: Str, shortfall: Shortfall) -> Text {
  lacked: Text = match shortfall.lacked {
    :notice => notice
    :intact(field) => "{field.name} of {notice}"
  }

  "  Still without {lacked}: {shortfall.relays.join(", ")}\n"
}
