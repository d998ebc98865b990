// What one recipient has of a notice, which of its wants that meets, and when a change harms it.
import ./notices { Field, NoticeCopy }

// A field is as the author wrote it.
pub type Want = notice | intact(Field)

// The copies that a recipient got, and the fields that its version understands.
pub data Holding { copies: List<NoticeCopy>, understood: read Set<Text> }

pub fn Holding.meets(self, want: Want) -> Bool {
  match want {
    :notice => not @copies.is_empty()
    :intact(field) => @understood.has(field.name) and @has_form(form => form == field)
  }
}

// Whether a recipient is worse off for the notice that the author wrote.
pub fn is_harmed(written: NoticeCopy, before: Holding, after: Holding) -> Bool {
  (before.meets(:notice) and not after.meets(:notice))
    or written.fields.any(field => is_lost(field, before, after))
    or after.has_form(form => written.is_contradicted_by(form) and not before.has_value(form))
}

fn is_lost(field: Field, before: Holding, after: Holding) -> Bool {
  if before.meets(:intact(field)) and after.understood.has(field.name) {
    return not after.meets(:intact(field))
  }

  before.can_read(field) and not after.can_read(field)
}

// Whether it can read the field as it was written, or else in a translation.
fn Holding.can_read(self, field: Field) -> Bool {
  @has_form(form => form.original_name() == field.name and @understood.has(form.name))
}

// Whether it got this name and value, whichever field they were translated from.
fn Holding.has_value(self, other: Field) -> Bool {
  @has_form(form => form.name == other.name and form.value == other.value)
}

fn Holding.has_form(self, is_wanted: fn(Field) -> Bool) -> Bool {
  @copies.any(held => held.fields.any(is_wanted))
}
