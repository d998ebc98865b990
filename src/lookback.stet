// Follows the routes back from some recipients, to the obstacles that they began at. Each of those
// is named, unless a copy that would do is already past it. A copy would do if it only has to wait
// to reach the recipient, so it shows up here as a wait: a start on a link that it has yet to
// cross.
import bitset { BitSet }
import ./mesh { RelayId }
import ./obstacles { Obstacle }
import ./routes { Routes, Stage, StageId, StartId }

pub type Lookback {
  routes: Routes,
  reaches: Map<StartId, BitSet> = Map(),  // those that have been worked out
}

pub fn Lookback.new(take routes: Routes) -> Lookback { Lookback { routes } }

// One search serves a whole group of recipients, which is much quicker than one for each. If a copy
// that it stopped at would only do for some of them, those and the others are each searched again.
pub fn Lookback.obstacles_for(edit self, recipients: [RelayId]) -> Set<Obstacle> {
  var groups: List<List<RelayId>> = [recipients], seen = BitSet(), obstacles = Set<Obstacle>()
  while groups.pop() is some(group) {
    findings = search_back(@routes, group)
    for start in findings.named {
      if seen.add(start) { obstacles.extend(@routes.starts[start].obstacles) }
    }

    if @split(group, findings.relied_on) is some((served, others)) {
      groups.push(served)
      groups.push(others)
    }
  }

  obstacles
}

// Finds the first of these waits that doesn't reach the whole group. Returns those that it reaches,
// and the others.
fn Lookback.split(
  edit self,
  group: [RelayId],
  waits: Set<StartId>,
) -> (List<RelayId>, List<RelayId>)? {
  if group.size == 1 { return none }
  for wait in waits {
    reach = @reaches.get_or_insert_by(wait, () => @routes.reach(wait))
    if group.all(relay => reach.has(relay)) { continue }
    return (group.filter(relay => reach.has(relay)), group.filter(relay => not reach.has(relay)))
  }

  none
}

data Findings {
  named: List<StartId> = [],        // the starts whose obstacles are named, nearest first
  relied_on: Set<StartId> = Set(),  // the waits whose copies were taken to do
}

// A search back from a group of recipients, a link at a time.
type Search {
  routes: read Routes,
  links: Size = 0,                          // how far back it has come
  seen: BitSet,                             // the stages that it has come to
  further: List<StageId> = [],              // those of them that are one more link back
  would_do: Map<RelayId, StartId> = Map(),  // the relays known to hold a copy that would do
  findings: Findings = Findings {},
}

fn search_back(routes: Routes, recipients: [RelayId]) -> Findings {
  var level = recipients.flat_map(relay => copy routes.stages_at[relay])
  var search = Search { routes, seen: BitSet.of(level) }
  while not level.is_empty() {
    nearer_count = search.findings.named.size
    for stage in level { search.visit(routes.stages[stage]) }

    // A wait is found at the near end of its link, and its copy is held at the far end. So that
    // copy only counts from the next link back.
    for id in search.findings.named[nearer_count..] {
      start = routes.starts[id]
      if start.is_wait() { _ = search.would_do.get_or_insert(start.holder, id) }
    }

    level.clear()
    swap(edit level, edit search.further)
    search.links += 1
  }

  take search.findings
}

fn Search.visit(edit self, stage: Stage) {
  if stage.hops_left < @links { return }
  if @would_do.get(stage.relay) is some(wait) {
    // This relay's copy is past every obstacle on the way here, so the search goes no further. But
    // it isn't past a fault of the relay's own.
    @findings.relied_on.add(wait)
    for id in stage.starts {
      if @routes.starts[id].holder == stage.relay { @name_if_near_enough(id) }
    }
  } else {
    for id in stage.starts { @name_if_near_enough(id) }
    for earlier in stage.earlier {
      if @seen.add(earlier) { @further.push(earlier) }
    }
  }
}

fn Search.name_if_near_enough(edit self, id: StartId) {
  if @routes.starts[id].hops_left >= @links { @findings.named.push(id) }
}
