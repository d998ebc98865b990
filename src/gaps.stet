// Who went without a notice or one of its fields, and what stood in the way at the end of the run.
import bitset { BitSet }
import ./coverage { Coverage }
import ./forwarding { has_hops_left }
import ./lookback { Lookback }
import ./mesh { Exit, Mesh, RelayId }
import ./notices { Field, NoticeCopy }
import ./obstacles { Effect, Inquiry, Obstacle }
import ./routes { Routes }

// A connected group of relays that lack the same thing, with the obstacles at its edge, and then
// those further back that are alone on a route to it. It has none only if there's no route.
pub data Gap {
  field: Text?,  // none if it's the whole notice that they lack
  relays: List<Text>,
  obstacles: List<Obstacle>,
}

pub fn find_gaps(mesh: Mesh, coverage: Coverage) -> List<Gap> {
  author = mesh.id_of(coverage.author)
  var gaps = gaps_in(Inquiry { mesh, author, wanted: none }, coverage)
  for wanted in coverage.written.fields {
    gaps += gaps_in(Inquiry { mesh, author, wanted }, coverage)
  }

  gaps
}

fn gaps_in(inquiry: Inquiry, coverage: Coverage) -> List<Gap> {
  mesh = inquiry.mesh
  wanted = inquiry.wanted
  var gaps = List<Gap>(), explored = BitSet()
  for start in 0..mesh.relay_count() {
    if explored.has(start) or not is_lacking(coverage, mesh.name_of(start), wanted) { continue }
    (region, obstacles) = explore(inquiry, coverage, start)
    for relay in region { explored.add(relay) }
    relays = mesh.names_of(region.keys()).filter(relay => is_lacking(coverage, relay, wanted))
    gaps.push(Gap { field: wanted?.name, relays: relays.sorted(), obstacles: obstacles.keys() })
  }

  // A field that's only for the author's neighbors has no longer routes.
  if gaps.is_empty() or (wanted is some(field) and coverage.is_for_neighbors(field)) { return gaps }

  // The copies at a gap's edge may be of no use, since they're out of hops or will be blocked. So
  // what's really in the way may be further back.
  var lookback = Lookback(Routes(inquiry, coverage))
  for edit gap in gaps {
    gap.add_from_further_back(lookback.obstacles_for(gap.relays.map(name => mesh.id_of(name))))
  }

  gaps
}

// A relay that got nothing is in the whole notice's gap, and not in each field's too.
fn is_lacking(coverage: Coverage, relay: Str, wanted: Field?) -> Bool {
  got_nothing = coverage.copies(relay).is_empty()
  field = wanted else return got_nothing
  not got_nothing and coverage.is_meant_for(relay, field) and not coverage.has_intact(relay, field)
}

// Spreads out from a relay as far as those that have what's wanted. Returns the relays on the way,
// and the obstacles at the edge.
fn explore(inquiry: Inquiry, coverage: Coverage, start: RelayId) -> (Set<RelayId>, Set<Obstacle>) {
  mesh = inquiry.mesh
  is_for_neighbors = inquiry.wanted is some(field) and coverage.is_for_neighbors(field)
  var region = Set.of([start]), obstacles = Set<Obstacle>(), visited: Size = 0
  while visited < region.size {
    relay = region.key_at(visited)
    visited += 1
    for exit in mesh.exits[relay] {
      if is_for_neighbors and exit.to != inquiry.author { continue }
      copies = coverage.copies(mesh.name_of(exit.to)).filter(held => inquiry.is_wanted(held))
      if copies.is_empty() {
        region.add(exit.to)
      } else {
        obstacles.extend(obstacles_at(inquiry, relay, exit, copies))
      }
    }
  }

  (region, obstacles)
}

// Why none of a neighbor's copies has brought what's wanted to this relay.
fn obstacles_at(
  inquiry: Inquiry,
  relay: RelayId,
  exit: Exit,
  copies: [NoticeCopy],
) -> List<Obstacle> {
  neighbor = exit.to
  hop = inquiry.hop(neighbor, relay)
  if copies.any(held => hop.adapt(held) is some(sent) and inquiry.is_wanted(sent)) {
    return [inquiry.link_obstacle(relay, exit)]
  }

  var obstacles = copies.flat_map(held => inquiry.old_relays(neighbor, relay, held))
  if is_stopped_by_limit(copies) { obstacles.push(:hop_limit(inquiry.mesh.name_of(neighbor))) }
  if exit.is_cut and copies.any(held => not held.is_at_limit()) {
    obstacles.push(inquiry.link_obstacle(relay, exit))
  }

  obstacles
}

// Whether the limit keeps one of a relay's copies from going on. It's no loss if the relay also got
// one that's as full by a shorter way, and whether the first came at all depends on the delays.
fn is_stopped_by_limit(copies: [NoticeCopy]) -> Bool {
  // The limit is named if no copy has hops left, and never if they all have.
  claim if copies.size > 0 and (every held in copies { not has_hops_left(held) }) { result }
  claim if (every held in copies { has_hops_left(held) }) { not result }

  copies.any(held => {
    held.is_at_limit() and not copies.any(other => not other.is_at_limit() and other.covers(held))
  })
}

// Adds those that the gap doesn't have yet. A relay that doesn't pass on what it has needn't also
// be named for a copy that can't reach it.
fn Gap.add_from_further_back(edit self, found: Set<Obstacle>) {
  at_edge = Set.of(@obstacles)
  keepers = Set.of((found.keys() + @obstacles).filter_map(obstacle => {
    relay_blamed_for(obstacle, [:drops, :withholds])
  }))

  for obstacle in found {
    receiver = relay_blamed_for(obstacle, [:blocks, :takes_translation])
    if at_edge.has(obstacle) or (receiver is some(relay) and keepers.has(relay)) { continue }
    @obstacles.push(obstacle)
  }
}

fn relay_blamed_for(obstacle: Obstacle, effects: [Effect]) -> Text? {
  if obstacle is :old_relay(blame) and effects.has(blame.effect) { blame.relay } else { none }
}
