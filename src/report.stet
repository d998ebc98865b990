// The text that the command prints.
import unicode
import ./coverage { Coverage }
import ./lines { value_text }
import ./network { Outcome }
import ./notices { Field }
import ./scenario { Scenario }

pub fn report(scenario: Scenario, outcome: Outcome) -> Text {
  var text = ""
  for step in scenario.steps {
    :send(author, written) = step.change else continue
    if step.at > outcome.last_tick { break }
    text.add("Notice {written.notice}, sent by {author} at tick {step.at}\n")
    for field in written.fields { text.add("  {field_text(field)} ({field.kind.word})\n") }
    text.add("\n{recipient_table(Coverage { scenario, outcome, author, written })}\n")
  }

  ending = if outcome.is_settled {
    "Settled at"
  } else {
    "Stopped before it settled, last active at"
  }

  text
    + "{ending} tick {outcome.last_tick}. Packets: {outcome.packets_sent} sent, {outcome.packets_lost} lost.\n"
}

fn field_text(field: Field) -> Text { "{field.name}={value_text(field.value)}" }

fn indented_table(rows: [List<Text>]) -> Text {
  unicode.format_table(rows, []).lines().map(line => "  {line}\n").join("")
}

fn recipient_table(coverage: Coverage) -> Text {
  fields = coverage.written.fields
  heading: List<Text> = ["relay", "version", "got it at"]
  var rows: List<List<Text>> = [heading + fields.map(field => field.name)]
  for relay in coverage.recipients() {
    var row: List<Text> = [relay, "{coverage.outcome.versions[relay]}"]
    deliveries = coverage.outcome.delivered(relay, coverage.written.notice)
    if deliveries.is_empty() {
      row.push("never")
    } else {
      row.push(deliveries.map(delivery => "{delivery.at}").join(", "))
      row.append(fields.map(field => cell(coverage, relay, field)))
    }

    rows.push(row)
  }

  indented_table(rows)
}

// The best that a relay got of one field, from all of its copies.
fn cell(coverage: Coverage, relay: Str, field: Field) -> Text {
  var parts = List<Text>()
  if coverage.has_intact(relay, field) {
    // An essential field was understood when it came, even if the relay has been rolled back since.
    if field.kind == :essential or coverage.understands(relay, field.name) { return "intact" }
    parts.push("unread")
  }

  for form in coverage.translations(relay, field) { parts.push("as {field_text(form)}") }
  if not parts.is_empty() { return parts.join(", ") }
  if coverage.is_meant_for(relay, field) { "missing" } else { "-" }
}
