// What can keep a notice, or one of its fields, from crossing a link, and whose fault that is.
import ./forwarding { Hop, has_hops_left, stops }
import ./mesh { Exit, Mesh, RelayId }
import ./notices { Field, NoticeCopy }
import ./scenario { Ends, ends }

// What comes of a relay's not understanding a field.
pub type Effect =
  | blocks     // The field is essential, and no translation was on offer.
  | withholds  // The same, for a notice that it took before its version changed.
  | takes_translation
  | drops

pub data Blame { relay: Text, field: Text, effect: Effect }
pub type Obstacle = old_relay(Blame) | hop_limit(relay: Text) | cut(Ends) | under_way(Ends)

// Asks why one thing that's wanted of a notice didn't reach everyone.
pub data Inquiry {
  mesh: read Mesh,
  author: RelayId,
  wanted: Field?,  // a field as its author wrote it, or none for any copy of the notice
}

pub fn Inquiry.is_wanted(self, held: NoticeCopy) -> Bool {
  if @wanted is some(field) { held.fields.has(field) } else { true }
}

pub fn Inquiry.hop(self, from: RelayId, to: RelayId) -> Hop {
  Hop {
    sender: @mesh.abilities[@mesh.versions[from]],
    is_author: from == @author,
    receiver: @mesh.understood(@mesh.versions[to]),
  }
}

// The relays at either end of a link that keep this copy from bringing what's wanted over it. Each
// is listed once for each field that it's blamed for.
pub fn Inquiry.old_relays(self, from: RelayId, to: RelayId, held: NoticeCopy) -> List<Obstacle> {
  blames(@hop(from, to), @mesh.name_of(from), @mesh.name_of(to), held, @wanted)
    .map(blame => Obstacle.old_relay(blame))
}

// Why a copy hasn't crossed a link, if neither relay hinders it.
pub fn Inquiry.link_obstacle(self, relay: RelayId, exit: Exit) -> Obstacle {
  link = ends(@mesh.name_of(relay), @mesh.name_of(exit.to))
  if exit.is_cut { :cut(link) } else { :under_way(link) }
}

// The fields of one copy that keep what's wanted from crossing a hop, and whose fault that is.
fn blames(hop: Hop, from: Str, to: Str, held: NoticeCopy, wanted: Field?) -> List<Blame> {
  // Nobody is named for a copy that's at its hop limit.
  claim has_hops_left(held) or result.is_empty()

  // Otherwise, whenever what's wanted can't cross, someone is named.
  spec is_unhindered = has_hops_left(held) and result.is_empty()
  claim if is_unhindered { hop.can_cross(held) }
  claim if is_unhindered and wanted is some(field) and held.fields.has(field) {
    passes_intact(hop, field)
  }

  // Nobody is named except for a field of this copy, which that relay really can't handle.
  claim every blame in result {
    any field in held.fields {
      field.name == blame.field and is_fair(blame, hop, from, to, field)
    }
  }

  if held.is_at_limit() { return [] }
  held.fields.filter_map(field => {
    if stops(field, hop.sender.understood) {
      return Blame { relay: from, field: field.name, effect: :withholds }
    }

    if hop.forms(field) is none {
      return Blame { relay: to, field: field.name, effect: :blocks }
    }

    if wanted != field { return none }
    if not hop.carries(field) {
      return Blame { relay: from, field: field.name, effect: :drops }
    }

    if stops(field, hop.receiver) {
      return Blame { relay: to, field: field.name, effect: :takes_translation }
    }

    none
  })
}

spec fn passes_intact(hop: Hop, field: Field) -> Bool {
  match field.kind {
    :essential => hop.receiver.has(field.name)
    :pass_along => true
    :one_hop => hop.may_leave(field)
  }
}

spec fn is_fair(blame: Blame, hop: Hop, from: Str, to: Str, field: Field) -> Bool {
  is_essential = field.kind == :essential
  match blame.effect {
    :blocks => blame.relay == to and hop.is_blocked_by(field)
    :withholds => blame.relay == from and is_essential and not hop.sender.understood.has(field.name)
    :takes_translation => blame.relay == to
      and is_essential
      and not hop.receiver.has(field.name)
      and not hop.is_blocked_by(field)
    :drops => blame.relay == from and field.kind == :one_hop and not hop.may_leave(field)
  }
}
