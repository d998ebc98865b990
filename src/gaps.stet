// Who went without a notice or one of its fields, and what stood in the way at the end of the run.
part routes

import bitset { BitSet }
import ./coverage { Coverage }
import ./forwarding { Abilities, Hop, has_hops_left, stops }
import ./mesh { RelayId, place_in }
import ./network { Outcome }
import ./notices { Field, NoticeCopy, max_hop_limit }
import ./scenario { Ends, Scenario, ends }
import ./standard { Version }

// What comes of a relay's not understanding a field.
pub type Effect =
  | blocks     // The field is essential, and no translation was on offer.
  | withholds  // The same, for a notice that it took before its version changed.
  | takes_translation
  | drops

pub data Blame { relay: Text, field: Text, effect: Effect }
pub type Obstacle = old_relay(Blame) | hop_limit(relay: Text) | cut(Ends) | under_way(Ends)

// A connected group of relays that lack the same thing, with the obstacles at its edge, and then
// those further back that are alone on a route to it. It has none only if there's no route.
pub data Gap {
  field: Text?,  // none if it's the whole notice that they lack
  relays: List<Text>,
  obstacles: List<Obstacle>,
}

// The network at the end of a run, arranged for finding gaps.
pub type Survey {
  neighbors: Map<Text, List<Text>> = Map(),
  by_version: Map<Version, Abilities> = Map(),
  chart: Chart,
}

pub fn Survey.new(scenario: Scenario, outcome: Outcome) -> Survey {
  var survey = Survey { chart: Chart(scenario, outcome) }
  for relay, version in outcome.versions {
    survey.neighbors[relay] = []
    if not survey.by_version.has(version) {
      survey.by_version[version] = scenario.standard.abilities(version)
    }
  }

  for (a, b), _ in scenario.links {
    survey.neighbors[a].push(b)
    survey.neighbors[b].push(a)
  }

  survey
}

pub fn Survey.gaps(self, coverage: Coverage) -> List<Gap> {
  @gaps_in(coverage, none) + coverage.written.fields.flat_map(field => @gaps_in(coverage, field))
}

// Here and below, `wanted` is a field as its author wrote it, or none for any copy of the notice.
fn supplies(held: NoticeCopy, wanted: Field?) -> Bool {
  if wanted is some(field) { held.fields.has(field) } else { true }
}

fn Survey.gaps_in(self, coverage: Coverage, wanted: Field?) -> List<Gap> {
  var gaps = List<Gap>(), explored = Set<Text>()
  for start in coverage.recipients() {
    if explored.has(start) or not is_lacking(coverage, start, wanted) { continue }
    (region, obstacles) = @explore(coverage, start, wanted)
    explored.add_all(region)
    relays = region.keys().filter(relay => is_lacking(coverage, relay, wanted))
    gaps.push(Gap { field: wanted?.name, relays: relays.sorted(), obstacles: obstacles.keys() })
  }

  // A field that's only for the author's neighbors has no longer routes.
  if gaps.is_empty() or (wanted is some(field) and coverage.is_for_neighbors(field)) { return gaps }
  var routes = Routes(self, coverage, wanted)
  for edit gap in gaps { routes.complete(edit gap) }
  gaps
}

// A relay that got nothing is in the whole notice's gap, and not in each field's too.
fn is_lacking(coverage: Coverage, relay: Str, wanted: Field?) -> Bool {
  got_nothing = coverage.copies(relay).is_empty()
  field = wanted else return got_nothing
  not got_nothing and coverage.is_meant_for(relay, field) and not coverage.has_intact(relay, field)
}

// Spreads out from a relay as far as those that have what's wanted. Returns the relays on the way,
// and the obstacles at the edge.
fn Survey.explore(
  self,
  coverage: Coverage,
  start: Str,
  wanted: Field?,
) -> (Set<Text>, Set<Obstacle>) {
  is_for_neighbors = wanted is some(field) and coverage.is_for_neighbors(field)
  var region = Set<Text>(), obstacles = Set<Obstacle>(), visited: Size = 0
  region.add(start)
  while visited < region.size {
    relay = copy region.key_at(visited)
    visited += 1
    for neighbor in @neighbors[relay] {
      if is_for_neighbors and neighbor != coverage.author { continue }
      copies = coverage.copies(neighbor).filter(held => supplies(held, wanted))
      if copies.is_empty() {
        region.add(neighbor)
      } else {
        obstacles.extend(@obstacles_between(coverage, neighbor, relay, copies, wanted))
      }
    }
  }

  (region, obstacles)
}

// Why none of these copies has brought what's wanted over a link.
fn Survey.obstacles_between(
  self,
  coverage: Coverage,
  from: Str,
  to: Str,
  copies: [NoticeCopy],
  wanted: Field?,
) -> List<Obstacle> {
  versions = coverage.outcome.versions
  hop = Hop {
    sender: @by_version[versions[from]],
    is_author: from == coverage.author,
    receiver: @by_version[versions[to]].understood,
  }

  link = ends(from, to)
  is_cut = coverage.outcome.cut_links.has(link)
  if copies.any(held => hop.adapt(held) is some(sent) and supplies(sent, wanted)) {
    return if is_cut { [:cut(link)] } else { [:under_way(link)] }
  }

  var obstacles = copies
    .flat_map(held => blames(hop, from, to, held, wanted))
    .map(blame => Obstacle.old_relay(blame))
  if is_stopped_by_limit(copies) { obstacles.push(:hop_limit(from)) }
  if is_cut and copies.any(held => not held.is_at_limit()) { obstacles.push(:cut(link)) }
  obstacles
}

// Whether the limit keeps one of a relay's copies from going on. It's no loss if the relay also got
// one that's as full by a shorter way, and whether the first came at all depends on the delays.
fn is_stopped_by_limit(copies: [NoticeCopy]) -> Bool {
  // The limit is named if no copy has hops left, and never if they all have.
  claim if copies.size > 0 and (every held in copies { not has_hops_left(held) }) { result }
  claim if (every held in copies { has_hops_left(held) }) { not result }

  copies.any(held => {
    held.is_at_limit() and not copies.any(other => not other.is_at_limit() and other.covers(held))
  })
}

// The fields of one copy that keep what's wanted from crossing a hop, and whose fault that is.
fn blames(hop: Hop, from: Str, to: Str, held: NoticeCopy, wanted: Field?) -> List<Blame> {
  // Nobody is named for a copy that's at its hop limit.
  claim has_hops_left(held) or result.is_empty()

  // Otherwise, whenever what's wanted can't cross, someone is named.
  spec is_unhindered = has_hops_left(held) and result.is_empty()
  claim if is_unhindered { hop.can_cross(held) }
  claim if is_unhindered and wanted is some(field) and held.fields.has(field) {
    passes_intact(hop, field)
  }

  // Nobody is named except for a field of this copy, which that relay really can't handle.
  claim every blame in result {
    any field in held.fields {
      field.name == blame.field and is_fair(blame, hop, from, to, field)
    }
  }

  if held.is_at_limit() { return [] }
  held.fields.filter_map(field => {
    if stops(field, hop.sender.understood) {
      return Blame { relay: from, field: field.name, effect: :withholds }
    }

    if hop.forms(field) is none {
      return Blame { relay: to, field: field.name, effect: :blocks }
    }

    if wanted != field { return none }
    if not hop.carries(field) {
      return Blame { relay: from, field: field.name, effect: :drops }
    }

    if stops(field, hop.receiver) {
      return Blame { relay: to, field: field.name, effect: :takes_translation }
    }

    none
  })
}

spec fn passes_intact(hop: Hop, field: Field) -> Bool {
  match field.kind {
    :essential => hop.receiver.has(field.name)
    :pass_along => true
    :one_hop => hop.may_leave(field)
  }
}

spec fn is_fair(blame: Blame, hop: Hop, from: Str, to: Str, field: Field) -> Bool {
  is_essential = field.kind == :essential
  match blame.effect {
    :blocks => blame.relay == to and hop.is_blocked_by(field)
    :withholds => blame.relay == from and is_essential and not hop.sender.understood.has(field.name)
    :takes_translation => blame.relay == to
      and is_essential
      and not hop.receiver.has(field.name)
      and not hop.is_blocked_by(field)
    :drops => blame.relay == from and field.kind == :one_hop and not hop.may_leave(field)
  }
}
