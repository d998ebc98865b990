// What a relay sends to one neighbor: which fields it preserves, which it drops, and when the
// notice has to go around that neighbor.
import ./notices { Field, NoticeCopy }

// What one version of the relay can do. The sets hold the names of fields.
pub data Abilities {
  understood: Set<Text>,
  renewed: Set<Text> = Set(),  // the one-hop fields that it sends one hop more
}

// A relay that's about to send a notice, and what it knows of the neighbor.
pub data Hop {
  sender: read Abilities,
  is_author: Bool,           // whether the sender wrote the notice
  receiver: read Set<Text>,  // the fields that the neighbor understands
}

// Whether this field stops a relay from acting on the notice that has it.
pub fn stops(field: Field, understood: Set<Text>) -> Bool {
  field.kind == :essential and not understood.has(field.name)
}

pub spec fn knows_essentials(understood: Set<Text>, fields: [Field]) -> Bool {
  every field in fields {
    if field.kind == :essential { understood.has(field.name) }
  }
}

pub fn can_act_on(held: NoticeCopy, understood: Set<Text>) -> Bool {
  claim result == knows_essentials(understood, held.fields)

  not held.fields.any(field => stops(field, understood))
}

// Whether a field is sent on, or has come as far as it's meant to.
pub fn Hop.carries(self, field: Field) -> Bool {
  field.kind != :one_hop or @is_author or @sender.renewed.has(field.name)
}

// Returns the copy to send over this hop, or none if the notice has to find another way.
pub fn Hop.adapt(self, held: NoticeCopy) -> NoticeCopy? {
  // A notice is held back just when one end can't understand an essential field.
  claim (result is not none)
    == (knows_essentials(@sender.understood, held.fields)
      and knows_essentials(@receiver, held.fields))

  // Only a one-hop field is ever dropped, and the others keep every byte.
  claim if result is some(sent) {
    sent.notice == held.notice and every field in held.fields {
      if field.kind != :one_hop { sent.fields.has(field) }
    }
  }

  // Nothing is made up, and a one-hop field only leaves its author or a relay that renews it.
  claim if result is some(sent) {
    every field in sent.fields {
      held.fields.has(field)
        and (field.kind != :one_hop or @is_author or @sender.renewed.has(field.name))
    }
  }

  if not can_act_on(held, @sender.understood) or not can_act_on(held, @receiver) { return none }
  NoticeCopy { notice: held.notice, fields: held.fields.filter(field => @carries(field)) }
}
