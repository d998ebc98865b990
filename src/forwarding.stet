// What a relay sends to one neighbor: which fields it preserves, drops or translates, and when the
// notice has to go around that neighbor.
import ./notices { Field, HopCount, NoticeCopy }
import ./translation { Rule, can_translate, is_translation, translate }

// What one version of the relay can do. The sets hold the names of fields.
pub data Abilities {
  understood: Set<Text>,
  renewed: Set<Text> = Set(),  // the one-hop fields that it sends one hop more
  rules: List<Rule> = [],
}

// A relay that's about to send a notice, and what it knows of the neighbor.
pub data Hop {
  sender: read Abilities,
  is_author: Bool,           // whether the sender wrote the notice
  receiver: read Set<Text>,  // the fields that the neighbor understands
}

// Whether this field stops a relay from acting on the notice that has it.
pub fn stops(field: Field, understood: Set<Text>) -> Bool {
  field.kind == :essential and not understood.has(field.name)
}

pub spec fn knows_essentials(understood: Set<Text>, fields: [Field]) -> Bool {
  every field in fields {
    if field.kind == :essential { understood.has(field.name) }
  }
}

pub fn can_act_on(held: NoticeCopy, understood: Set<Text>) -> Bool {
  claim result == knows_essentials(understood, held.fields)

  not held.fields.any(field => stops(field, understood))
}

// Whether a field is sent on, or has come as far as it's meant to. If a translation finds its way
// back to the author, it has had its hop.
pub fn Hop.carries(self, field: Field) -> Bool {
  field.kind != :one_hop
    or (@is_author and field.translated_from is none)
    or @sender.renewed.has(field.name)
}

// Returns what to send for one field, or none if that field keeps the notice from the neighbor.
// A translation takes the place of an essential field, and goes beside any other.
pub fn Hop.forms(self, field: Field) -> List<Field>? {
  claim (result is none) == @is_blocked_by(field)
  claim if result is some(forms) { @keeps(field, forms) and knows_essentials(@receiver, forms) }
  claim if result is some(forms) { @translates(field, forms) }
  claim if result is some(forms) {
    every form in forms { @may_send(field, form) }
  }

  if not @carries(field) { return [] }
  if @receiver.has(field.name) { return [field] }
  restated = translate(field, @sender.rules, @receiver)
  if field.kind == :essential { return [try restated] }
  if restated is some(beside) { [field, beside] } else { [field] }
}

// Whether this field keeps a notice from the neighbor: it's essential, and the neighbor can't
// understand it in any form that the sender's rules allow.
pub spec fn Hop.is_blocked_by(self, field: Field) -> Bool {
  field.kind == :essential
    and not @receiver.has(field.name)
    and not can_translate(@sender.rules, field, @receiver)
}

pub spec fn Hop.can_cross(self, held: NoticeCopy) -> Bool {
  has_hops_left(held)
    and knows_essentials(@sender.understood, held.fields)
    and every field in held.fields { not @is_blocked_by(field) }
}

pub spec fn has_hops_left(held: NoticeCopy) -> Bool {
  if held.hops is some(hops) { hops.crossed < hops.limit } else { true }
}

// Whether the copy that's sent counts just one link more, under the same limit, and is within it.
pub spec fn counts_the_hop(held: NoticeCopy, sent: NoticeCopy) -> Bool {
  before = held.hops else return sent.hops is none
  sent.hops is some(after)
    and after.limit == before.limit
    and after.crossed == before.crossed + 1
    and after.crossed <= before.limit
}

// Whether the fields that are sent do justice to one that's held. It has to be among them, unless
// it has had its hop, or is essential and was translated for a neighbor that needed that.
pub spec fn Hop.keeps(self, field: Field, sent: [Field]) -> Bool {
  sent.has(field) or match field.kind {
    :pass_along => false
    :one_hop => not @may_leave(field)
    :essential => not @receiver.has(field.name)
      and any form in sent { is_translation(@sender.rules, field, form) }
  }
}

// Whether the neighbor is sent a translation that it understands, if it needs one and the rules
// allow one. That goes for a field of any kind, unless it has had its hop.
pub spec fn Hop.translates(self, field: Field, sent: [Field]) -> Bool {
  @receiver.has(field.name)
    or (field.kind == :one_hop and not @may_leave(field))
    or not can_translate(@sender.rules, field, @receiver)
    or any form in sent {
      is_translation(@sender.rules, field, form) and @receiver.has(form.name)
    }
}

// Whether holding one field entitles the sender to send the other. A translation is only for a
// neighbor that understands it, and doesn't understand the field.
pub spec fn Hop.may_send(self, field: Field, form: Field) -> Bool {
  (field.kind != :one_hop or @may_leave(field))
    and (form == field
      or (is_translation(@sender.rules, field, form)
        and @receiver.has(form.name)
        and not @receiver.has(field.name)))
}

pub spec fn Hop.may_leave(self, one_hop: Field) -> Bool {
  @sender.renewed.has(one_hop.name) or (@is_author and one_hop.translated_from is none)
}

// What every copy that's sent has to be, given the one that's held.
pub spec fn Hop.is_faithful(self, held: NoticeCopy, sent: NoticeCopy) -> Bool {
  sent.notice == held.notice
    and counts_the_hop(held, sent)
    // Neither end acts on an essential field that it can't understand. The sender needn't
    // understand a translation that it writes.
    and knows_essentials(@sender.understood, held.fields)
    and knows_essentials(@receiver, sent.fields)
    // A pass-along field keeps every byte.
    and (every field in held.fields { field.kind != :pass_along or sent.fields.has(field) })
    // Nothing is lost that could have been sent.
    and (every field in held.fields { @keeps(field, sent.fields) })
    // Nothing goes untranslated that could have been translated.
    and (every field in held.fields { @translates(field, sent.fields) })
    // Nothing is made up, and a one-hop field only leaves its author or a relay that renews it.
    and (every form in sent.fields {
      any field in held.fields { @may_send(field, form) }
    })
}

// Whether the fields that are sent are just the forms of those that are held.
pub spec fn Hop.is_made_from(self, held: [Field], sent: [Field]) -> Bool {
  (every field in held {
    @forms(field) is some(forms) and every form in forms { sent.has(form) }
  })
    and (every form in sent {
      any field in held { @forms(field) is some(forms) and forms.has(form) }
    })
}

// Returns the copy to send over this hop, or none if the notice has to find another way.
pub fn Hop.adapt(self, held: NoticeCopy) -> NoticeCopy? {
  // A notice is only held back at its hop limit, or if one end can't understand it, even with a
  // translation.
  claim (result is not none) == @can_cross(held)

  // So one that both ends can understand as it is always goes, as far as its limit.
  claim if has_hops_left(held)
      and knows_essentials(@sender.understood, held.fields)
      and knows_essentials(@receiver, held.fields) {
    result is not none
  }

  claim if result is some(sent) { @is_faithful(held, sent) }

  // What's sent for a field doesn't depend on the others.
  claim if result is some(sent) { @is_made_from(held.fields, sent.fields) }

  if held.is_at_limit() or not can_act_on(held, @sender.understood) { return none }
  var fields = List<Field>()
  for at, field in held.fields {
    // The neighbor can act on all that's been added. Without this, the proof takes a long search.
    invariant knows_essentials(@receiver, fields)
    invariant every done in held.fields[..at] { @keeps(done, fields) }

    for form in try @forms(field) { fields.push_unique(form) }
  }

  hops = held.hops.map(before => HopCount { ..before, crossed: before.crossed + 1 })
  NoticeCopy { notice: held.notice, fields, hops }
}

// A relay ignores a copy that one of its own covers. That costs nobody anything, since the cover
// crosses every hop that the copy would have crossed, and still covers it on the other side.
pub proof fn a_cover_goes_as_far(hop: Hop, cover: NoticeCopy, ignored: NoticeCopy) {
  require cover.covers(ignored)
  claim if hop.adapt(ignored) is some(missed) {
    hop.adapt(cover) is some(sent) and sent.covers(missed)
  }
}
