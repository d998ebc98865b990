// What one recipient has of a notice, which of its wants that meets, and when a change harms it.
import ./notices { Field, NoticeCopy }

// A field is as the author wrote it.
pub type Want = notice | intact(Field)

// The copies that a recipient got, and the fields that its version understands.
pub data Holding { copies: List<NoticeCopy>, understood: read Set<Text> }

pub fn Holding.meets(self, want: Want) -> Bool {
  claim result == match want {
    :notice => @copies.size > 0
    :intact(field) => @got(field) and @understood.has(field.name)
  }

  match want {
    :notice => not @copies.is_empty()
    :intact(field) => @understood.has(field.name) and @has_form(form => form == field)
  }
}

// Whether a recipient is worse off for the notice that the author wrote.
pub fn is_harmed(written: NoticeCopy, before: Holding, after: Holding) -> Bool {
  // It's harmed in these four ways, and no others.
  claim result
    == (loses_notice(before, after)
      or (any field in written.fields { loses_intact(field, before, after) })
      or (any field in written.fields { before.reads(field) and not after.reads(field) })
      or (any held in after.copies {
        any form in held.fields { is_new_contradiction(written, form, before) }
      }))

  (before.meets(:notice) and not after.meets(:notice))
    or written.fields.any(field => is_lost(field, before, after))
    or after.has_form(form => written.is_contradicted_by(form) and not before.has_value(form))
}

fn is_lost(field: Field, before: Holding, after: Holding) -> Bool {
  should_be_intact = before.meets(:intact(field)) and after.understood.has(field.name)
  (should_be_intact and not after.meets(:intact(field)))
    or (before.can_read(field) and not after.can_read(field))
}

// Whether it can read the field as it was written, or else in a translation.
fn Holding.can_read(self, field: Field) -> Bool {
  @has_form(form => form.original_name() == field.name and @understood.has(form.name))
}

// Whether it got this name and value, whichever field they were translated from.
fn Holding.has_value(self, other: Field) -> Bool {
  @has_form(form => form.name == other.name and form.value == other.value)
}

fn Holding.has_form(self, is_wanted: fn(Field) -> Bool) -> Bool {
  @copies.any(held => held.fields.any(is_wanted))
}

// Unless it's harmed, a relay that stays on its version keeps all that it wanted and had.
pub proof fn no_met_want_is_lost(written: NoticeCopy, before: Holding, after: Holding, want: Want) {
  require before.understood == after.understood
  require if want is :intact(field) { written.fields.has(field) }
  claim if before.meets(want) and not is_harmed(written, before, after) { after.meets(want) }
}

// So there's always a harmless plan, which is to upgrade nobody.
pub proof fn no_change_is_no_harm(written: NoticeCopy, holding: Holding) {
  claim not is_harmed(written, holding, holding)
}

// The terms that the claims above use.

spec fn Holding.got(self, form: Field) -> Bool {
  any held in @copies { held.fields.has(form) }
}

spec fn loses_notice(before: Holding, after: Holding) -> Bool {
  before.copies.size > 0 and after.copies.size == 0
}

spec fn loses_intact(field: Field, before: Holding, after: Holding) -> Bool {
  before.got(field)
    and before.understood.has(field.name)
    and after.understood.has(field.name)
    and not after.got(field)
}

spec fn Holding.reads(self, field: Field) -> Bool {
  any form: Field {
    @got(form)
      and @understood.has(form.name)
      and (form.translated_from else form.name) == field.name
  }
}

spec fn is_new_contradiction(written: NoticeCopy, form: Field, before: Holding) -> Bool {
  (any own in written.fields { own.name == form.name and own.value != form.value })
    and every held in before.copies {
      every had in held.fields { had.name != form.name or had.value != form.value }
    }
}
