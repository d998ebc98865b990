// Who went without a notice or one of its fields, and what stood in the way at the end of the run.
part routes

import bitset { BitSet }
import ./coverage { Coverage }
import ./forwarding { Abilities, Hop, has_hops_left, stops }
import ./mesh { Exit, Mesh, RelayId, VersionId }
import ./notices { Field, NoticeCopy, max_hop_limit }
import ./numbering { number_in }
import ./scenario { Ends, ends }

// What comes of a relay's not understanding a field.
pub type Effect =
  | blocks     // The field is essential, and no translation was on offer.
  | withholds  // The same, for a notice that it took before its version changed.
  | takes_translation
  | drops

pub data Blame { relay: Text, field: Text, effect: Effect }
pub type Obstacle = old_relay(Blame) | hop_limit(relay: Text) | cut(Ends) | under_way(Ends)

// A connected group of relays that lack the same thing, with the obstacles at its edge, and then
// those further back that are alone on a route to it. It has none only if there's no route.
pub data Gap {
  field: Text?,  // none if it's the whole notice that they lack
  relays: List<Text>,
  obstacles: List<Obstacle>,
}

pub fn find_gaps(mesh: Mesh, coverage: Coverage) -> List<Gap> {
  gaps_in(mesh, coverage, none)
    + coverage.written.fields.flat_map(field => gaps_in(mesh, coverage, field))
}

// Here and below, `wanted` is a field as its author wrote it, or none for any copy of the notice.
fn supplies(held: NoticeCopy, wanted: Field?) -> Bool {
  if wanted is some(field) { held.fields.has(field) } else { true }
}

fn gaps_in(mesh: Mesh, coverage: Coverage, wanted: Field?) -> List<Gap> {
  var gaps = List<Gap>(), explored = BitSet()
  for start in 0..mesh.relay_count() {
    if explored.has(start) or not is_lacking(coverage, mesh.name_of(start), wanted) { continue }
    (region, obstacles) = explore(mesh, coverage, start, wanted)
    for relay in region { explored.add(relay) }
    relays = mesh.names_of(region.keys()).filter(relay => is_lacking(coverage, relay, wanted))
    gaps.push(Gap { field: wanted?.name, relays: relays.sorted(), obstacles: obstacles.keys() })
  }

  // A field that's only for the author's neighbors has no longer routes.
  if gaps.is_empty() or (wanted is some(field) and coverage.is_for_neighbors(field)) { return gaps }
  var routes = Routes(mesh, coverage, wanted)
  for edit gap in gaps { routes.complete(edit gap) }
  gaps
}

// A relay that got nothing is in the whole notice's gap, and not in each field's too.
fn is_lacking(coverage: Coverage, relay: Str, wanted: Field?) -> Bool {
  if relay == coverage.author { return false }
  got_nothing = coverage.copies(relay).is_empty()
  field = wanted else return got_nothing
  not got_nothing and coverage.is_meant_for(relay, field) and not coverage.has_intact(relay, field)
}

// Spreads out from a relay as far as those that have what's wanted. Returns the relays on the way,
// and the obstacles at the edge.
fn explore(
  mesh: Mesh,
  coverage: Coverage,
  start: RelayId,
  wanted: Field?,
) -> (Set<RelayId>, Set<Obstacle>) {
  is_for_neighbors = wanted is some(field) and coverage.is_for_neighbors(field)
  var region = Set.of([start]), obstacles = Set<Obstacle>(), visited: Size = 0
  while visited < region.size {
    relay = region.key_at(visited)
    visited += 1
    for exit in mesh.exits[relay] {
      neighbor = mesh.name_of(exit.to)
      if is_for_neighbors and neighbor != coverage.author { continue }
      copies = coverage.copies(neighbor).filter(held => supplies(held, wanted))
      if copies.is_empty() {
        region.add(exit.to)
      } else {
        obstacles.extend(obstacles_at(mesh, coverage, relay, exit, copies, wanted))
      }
    }
  }

  (region, obstacles)
}

// Why none of a neighbor's copies has brought what's wanted to this relay.
fn obstacles_at(
  mesh: Mesh,
  coverage: Coverage,
  relay: RelayId,
  exit: Exit,
  copies: [NoticeCopy],
  wanted: Field?,
) -> List<Obstacle> {
  (from, to) = (mesh.name_of(exit.to), mesh.name_of(relay))
  hop = Hop {
    sender: mesh.abilities[mesh.versions[exit.to]],
    is_author: from == coverage.author,
    receiver: mesh.understood(mesh.versions[relay]),
  }

  (link, is_cut) = (ends(from, to), exit.is_cut)
  if copies.any(held => hop.adapt(held) is some(sent) and supplies(sent, wanted)) {
    return if is_cut { [:cut(link)] } else { [:under_way(link)] }
  }

  var obstacles = copies
    .flat_map(held => blames(hop, from, to, held, wanted))
    .map(blame => Obstacle.old_relay(blame))
  if is_stopped_by_limit(copies) { obstacles.push(:hop_limit(from)) }
  if is_cut and copies.any(held => not held.is_at_limit()) { obstacles.push(:cut(link)) }
  obstacles
}

// Whether the limit keeps one of a relay's copies from going on. It's no loss if the relay also got
// one that's as full by a shorter way, and whether the first came at all depends on the delays.
fn is_stopped_by_limit(copies: [NoticeCopy]) -> Bool {
  // The limit is named if no copy has hops left, and never if they all have.
  claim if copies.size > 0 and (every held in copies { not has_hops_left(held) }) { result }
  claim if (every held in copies { has_hops_left(held) }) { not result }

  copies.any(held => {
    held.is_at_limit() and not copies.any(other => not other.is_at_limit() and other.covers(held))
  })
}

// The fields of one copy that keep what's wanted from crossing a hop, and whose fault that is.
fn blames(hop: Hop, from: Str, to: Str, held: NoticeCopy, wanted: Field?) -> List<Blame> {
  // Nobody is named for a copy that's at its hop limit.
  claim has_hops_left(held) or result.is_empty()

  // Otherwise, whenever what's wanted can't cross, someone is named.
  spec is_unhindered = has_hops_left(held) and result.is_empty()
  claim if is_unhindered { hop.can_cross(held) }
  claim if is_unhindered and wanted is some(field) and held.fields.has(field) {
    passes_intact(hop, field)
  }

  // Nobody is named except for a field of this copy, which that relay really can't handle.
  claim every blame in result {
    any field in held.fields {
      field.name == blame.field and is_fair(blame, hop, from, to, field)
    }
  }

  if held.is_at_limit() { return [] }
  held.fields.filter_map(field => {
    if stops(field, hop.sender.understood) {
      return Blame { relay: from, field: field.name, effect: :withholds }
    }

    if hop.forms(field) is none {
      return Blame { relay: to, field: field.name, effect: :blocks }
    }

    if wanted != field { return none }
    if not hop.carries(field) {
      return Blame { relay: from, field: field.name, effect: :drops }
    }

    if stops(field, hop.receiver) {
      return Blame { relay: to, field: field.name, effect: :takes_translation }
    }

    none
  })
}

spec fn passes_intact(hop: Hop, field: Field) -> Bool {
  match field.kind {
    :essential => hop.receiver.has(field.name)
    :pass_along => true
    :one_hop => hop.may_leave(field)
  }
}

spec fn is_fair(blame: Blame, hop: Hop, from: Str, to: Str, field: Field) -> Bool {
  is_essential = field.kind == :essential
  match blame.effect {
    :blocks => blame.relay == to and hop.is_blocked_by(field)
    :withholds => blame.relay == from and is_essential and not hop.sender.understood.has(field.name)
    :takes_translation => blame.relay == to
      and is_essential
      and not hop.receiver.has(field.name)
      and not hop.is_blocked_by(field)
    :drops => blame.relay == from and field.kind == :one_hop and not hop.may_leave(field)
  }
}
