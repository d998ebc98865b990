// What became of one notice: what each recipient got of it.
import ./network { Outcome }
import ./notices { Field, NoticeCopy }
import ./scenario { Scenario, Tick, ends }

pub data Coverage {
  scenario: read Scenario,
  outcome: read Outcome,
  author: Str,
  written: read NoticeCopy,
  sent_at: Tick,
}

// Each notice in the order that it was sent, less those that a stopped run didn't come to.
pub fn sent_notices(scenario: Scenario, outcome: Outcome) -> List<Coverage> {
  var sent = List<Coverage>()
  for step in scenario.steps {
    if step.at > outcome.last_tick { break }
    :send(author, written) = step.change else continue
    sent.push(Coverage { scenario, outcome, author, written, sent_at: step.at })
  }

  sent
}

pub fn Coverage.recipients(self) -> List<Text> {
  @scenario.relays.keys().filter(name => name != @author)
}

pub fn Coverage.copies(self, relay: Str) -> List<NoticeCopy> {
  @outcome.delivered(relay, @written.notice).map(delivery => delivery.contents)
}

// Whether the relay acted on a copy of this notice that had the field in this form.
spec fn Coverage.got(self, relay: Str, form: Field) -> Bool {
  any delivery in @outcome.delivered(relay, @written.notice) { delivery.contents.fields.has(form) }
}

// Whether some copy brought the field exactly as the author wrote it.
pub fn Coverage.has_intact(self, relay: Str, field: Field) -> Bool {
  claim result == @got(relay, field)

  @outcome.delivered(relay, @written.notice).any(delivery => delivery.contents.fields.has(field))
}

// The translations of a field that a relay got, each once, in the order that they came. If it can
// read the field as it was written, only those that contradict the author are worth showing.
pub fn Coverage.translations_to_show(self, relay: Str, field: Field) -> List<Field> {
  // Whatever else the relay got, a value that isn't the author's is never hidden.
  claim every form: Field {
    if @got(relay, form)
        and form.translated_from == field.name
        and (any own in @written.fields { own.name == form.name and own.value != form.value }) {
      result.has(form)
    }
  }

  // Nothing is shown that it didn't get, or under the wrong field.
  claim every form in result { @got(relay, form) and form.translated_from == field.name }

  // The other translations are left out just where the cell says `intact`.
  claim every form: Field {
    if @got(relay, form)
        and form.translated_from == field.name
        and (every own in @written.fields { own.name != form.name or own.value == form.value }) {
      result.has(form) != (@got(relay, field) and @can_read(relay, field))
    }
  }

  var found = List<Field>()
  for delivery in @outcome.delivered(relay, @written.notice) {
    for form in delivery.contents.fields {
      if form.translated_from == field.name { found.push_unique(form) }
    }
  }

  if @has_intact(relay, field) and @can_read(relay, field) {
    found.retain(form => @written.is_contradicted_by(form))
  }

  found
}

// Whether the relay understands a field that it got, on the version that it ended with. An
// essential one was understood when it came, even if the relay has been rolled back since.
pub fn Coverage.can_read(self, relay: Str, field: Field) -> Bool {
  field.kind == :essential
    or @scenario.standard.fields[field.name].understood_by.has(@outcome.versions[relay])
}

// A one-hop field that isn't renewed is only meant for the author's neighbors.
pub fn Coverage.is_for_neighbors(self, field: Field) -> Bool {
  field.kind == :one_hop and not @scenario.standard.fields[field.name].is_renewed
}

pub fn Coverage.is_meant_for(self, relay: Str, field: Field) -> Bool {
  not @is_for_neighbors(field) or @scenario.links.has(ends(@author, relay))
}
