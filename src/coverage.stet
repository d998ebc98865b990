// What became of one notice: what each recipient got of it.
import ./network { Outcome }
import ./notices { Field, NoticeCopy }
import ./scenario { Scenario, ends }

pub data Coverage {
  scenario: read Scenario,
  outcome: read Outcome,
  author: Str,
  written: read NoticeCopy,
}

pub fn Coverage.recipients(self) -> List<Text> {
  @scenario.relays.keys().filter(name => name != @author)
}

pub fn Coverage.copies(self, relay: Str) -> List<NoticeCopy> {
  @outcome.delivered(relay, @written.notice).map(delivery => delivery.contents)
}

// Whether some copy brought the field exactly as the author wrote it.
pub fn Coverage.has_intact(self, relay: Str, field: Field) -> Bool {
  @outcome.delivered(relay, @written.notice).any(delivery => delivery.contents.fields.has(field))
}

pub fn Coverage.translations(self, relay: Str, field: Field) -> List<Field> {
  var found = List<Field>()
  for held in @copies(relay) {
    for form in held.fields {
      if form.translated_from == field.name { found.push_unique(form) }
    }
  }

  found
}

// Whether the relay understands a field that it got, on the version that it ended with. An
// essential one was understood when it came, even if the relay has been rolled back since.
pub fn Coverage.can_read(self, relay: Str, field: Field) -> Bool {
  field.kind == :essential
    or @scenario.standard.fields[field.name].understood_by.has(@outcome.versions[relay])
}

// A one-hop field that isn't renewed is only meant for the author's neighbors.
pub fn Coverage.is_for_neighbors(self, field: Field) -> Bool {
  field.kind == :one_hop and not @scenario.standard.fields[field.name].is_renewed
}

pub fn Coverage.is_meant_for(self, relay: Str, field: Field) -> Bool {
  not @is_for_neighbors(field) or @scenario.links.has(ends(@author, relay))
}
