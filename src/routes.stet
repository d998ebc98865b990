// Finds the obstacles that are alone on a route, however far they are from its end. A relay further
// on may have what's wanted in a copy that's of no use, since it's out of hops or will be blocked.
//
// Each copy that's held is imagined past the obstacle in front of it, and then goes wherever it can
// with no more help. The routes that end in a gap are traced back to the obstacles they began at.
part of gaps

// These are places in the `stages` and `starts` of a Routes.
type StageId = Size
type StartId = Size

// A copy that has just passed an obstacle, coming from the relay that really holds it. An old relay
// is one obstacle, but is listed for each field that it's blamed for.
data Start { holder: RelayId, stage: StageId, hops_left: Size, obstacles: List<Obstacle> }

fn Start.is_wait(self) -> Bool { @obstacles is [:under_way(_)] }

// All the ways into a stage, and out of it.
data Ways {
  starts: List<StartId> = [],
  earlier: List<StageId> = [],
  later: List<StageId> = [],
  hops_left: Size = 0,  // the most that any of them leaves
  progress: Progress = :unsent,
}

// A copy doesn't turn straight back, so it only goes to the first relay that brought it once
// another has brought it too. Otherwise a hub would collect every mix of its neighbors'
// translations.
type Progress = unsent | sent_except_to(RelayId) | sent

data Arrival { stage: StageId, from: RelayId, hops_left: Size }

fn has_more_hops(a: Arrival, b: Arrival) -> Bool { a.hops_left > b.hops_left }

// The routes with one obstacle, for one thing that's wanted of one notice.
type Routes {
  inquiry: read Inquiry,
  sketcher: Sketcher,
  held: List<List<(SketchId, Size)>> = [],  // by relay, its real copies and their hops left
  starts: List<Start> = [],
  stages: Set<CopyAt> = Set(),
  ways: List<Ways> = [],                // by stage
  stages_at: List<List<StageId>> = [],  // by relay
  arrivals: Heap<Arrival> = Heap(),
  reaches: Map<StartId, BitSet> = Map(),  // those that have been worked out
}

fn Routes.new(inquiry: Inquiry, coverage: Coverage) -> Routes {
  mesh = inquiry.mesh
  var routes = Routes { inquiry, sketcher: Sketcher(inquiry) }
  for relay in 0..mesh.relay_count() {
    var held = List<(SketchId, Size)>()
    for delivery in coverage.outcome.delivered(mesh.name_of(relay), coverage.written.notice) {
      sketch = routes.sketcher.sketch_of(delivery.contents) else continue

      // No route is long enough to tell the highest limit from none.
      held.push_unique((sketch, delivery.contents.hops.map(hops => hops.left()) else max_hop_limit))
    }

    routes.held.push(held)
    routes.stages_at.push([])
  }

  for relay in 0..mesh.relay_count() {
    for (sketch, hops_left) in copy routes.held[relay] {
      if hops_left > 0 { routes.pass_obstacles(CopyAt { relay, sketch }, hops_left) }
    }
  }

  while routes.arrivals.pop(has_more_hops) is some(arrival) { routes.send_on(arrival) }
  routes
}

// Begins a route just past each obstacle that a real copy is facing.
fn Routes.pass_obstacles(edit self, real: CopyAt, hops_left: Size) {
  require hops_left > 0

  // If it couldn't send the copy even to itself, the fault is its own.
  holder = real.relay
  own_faults = @sketcher.faults(real, holder)
  if not own_faults.is_empty() {
    return @begin(holder, CopyAt { ..real, is_excused: true }, hops_left, own_faults)
  }

  for exit in @inquiry.mesh.exits[holder] {
    if @sketcher.cross(real, exit.to) is some(next) {
      if @is_held(next, hops_left - 1) { continue }
      @begin(holder, next, hops_left - 1, [@inquiry.link_obstacle(holder, exit)])
    } else if not exit.is_cut {
      obstacles = @sketcher.faults(real, exit.to)
      next = @sketcher.enter_excused(real, exit.to, obstacles)
      if @is_held(next, hops_left - 1) { continue }
      @begin(holder, next, hops_left - 1, obstacles)
    }
  }
}

// Whether a real copy is already there, which goes wherever this one would.
fn Routes.is_held(self, stage: CopyAt, hops_left: Size) -> Bool {
  @held[stage.relay].any(((sketch, left)) => sketch == stage.sketch and left >= hops_left)
}

fn Routes.begin(edit self, holder: RelayId, past: CopyAt, hops_left: Size, obstacles: [Obstacle]) {
  stage = @arrive(past, holder, hops_left)
  @ways[stage].starts.push(@starts.size)
  @starts.push(Start { holder, stage, hops_left, obstacles })
}

fn Routes.arrive(edit self, stage: CopyAt, from: RelayId, hops_left: Size) -> StageId {
  id = number_in(edit @stages, stage)
  if id == @ways.size {
    @stages_at[stage.relay].push(id)
    @ways.push(Ways {})
  }

  @ways[id].hops_left = max(@ways[id].hops_left, hops_left)
  if hops_left > 0 {
    @arrivals.push(Arrival { stage: id, from, hops_left }, has_more_hops)
  }

  id
}

// Arrivals with the most hops left come first, so a stage only has to cross each link once.
fn Routes.send_on(edit self, arrival: Arrival) {
  stage = @stages.key_at(arrival.stage)
  exits = match @ways[arrival.stage].progress {
    :unsent => {
      @ways[arrival.stage].progress = :sent_except_to(arrival.from)
      @inquiry.mesh.exits[stage.relay].filter(exit => exit.to != arrival.from)
    }
    :sent_except_to(first) if first != arrival.from => {
      @ways[arrival.stage].progress = :sent
      @inquiry.mesh.exits[stage.relay].filter(exit => exit.to == first)
    }
    :sent_except_to(_) | :sent => return
  }

  for exit in exits {
    if exit.is_cut or exit.to == @inquiry.author { continue }
    next = @sketcher.cross(stage, exit.to) else continue
    if @is_held(next, arrival.hops_left - 1) { continue }
    id = @arrive(next, stage.relay, arrival.hops_left - 1)
    @ways[id].earlier.push(arrival.stage)
    @ways[arrival.stage].later.push(id)
  }
}

// The relays that a start leads to within its hops.
fn Routes.reach(self, id: StartId) -> BitSet {
  start = @starts[id]
  var relays = BitSet(), seen = BitSet.of([start.stage]), level: List<StageId> = [start.stage]
  for _ in 0..=start.hops_left {
    if level.is_empty() { break }
    for stage in replace(edit level, []) {
      relays.add(@stages.key_at(stage).relay)
      for later in @ways[stage].later {
        if seen.add(later) { level.push(later) }
      }
    }
  }

  relays
}

// What's found by going back from some recipients, as far as the relays whose copies would do.
data Findings {
  starts: List<StartId> = [],        // nearest first
  stopped_by: Set<StartId> = Set(),  // those copies, which only have to wait
}

// Goes back a link at a time. A copy that would do is found on the link that it has yet to cross,
// and so before the search comes to the relay that holds it.
fn Routes.search_back(self, recipients: [RelayId]) -> Findings {
  var findings = Findings {}, waiting_at = Map<RelayId, StartId>()
  var level = recipients.flat_map(relay => copy @stages_at[relay]), next = List<StageId>()
  var seen = BitSet.of(level), links: Size = 0
  while not level.is_empty() {
    nearer_count = findings.starts.size
    for stage in level {
      ways = @ways[stage]
      if ways.hops_left < links { continue }
      relay = @stages.key_at(stage).relay
      wait = waiting_at.get(relay)
      for id in ways.starts {
        // A copy that's waiting here isn't past this relay's own fault.
        is_bypassed = wait is not none and @starts[id].holder != relay
        if @starts[id].hops_left >= links and not is_bypassed { findings.starts.push(id) }
      }

      if wait is some(id) {
        findings.stopped_by.add(id)
        continue
      }

      for earlier in ways.earlier {
        if seen.add(earlier) { next.push(earlier) }
      }
    }

    for id in findings.starts[nearer_count..] {
      if @starts[id].is_wait() { _ = waiting_at.get_or_insert(@starts[id].holder, id) }
    }

    swap(edit level, edit next)
    next.clear()
    links += 1
  }

  findings
}

// A waiting copy may do for only some of the recipients. The others then need a search of their
// own.
fn Routes.obstacles_for(edit self, recipients: [RelayId]) -> Set<Obstacle> {
  var groups: List<List<RelayId>> = [recipients], seen = BitSet(), obstacles = Set<Obstacle>()
  while groups.pop() is some(group) {
    findings = @search_back(group)
    for start in findings.starts {
      if seen.add(start) { obstacles.extend(@starts[start].obstacles) }
    }

    if group.size == 1 { continue }
    for wait in findings.stopped_by {
      if not @reaches.has(wait) { @reaches[wait] = @reach(wait) }
      reach = @reaches[wait]
      if group.all(relay => reach.has(relay)) { continue }
      groups.push(group.filter(relay => reach.has(relay)))
      groups.push(group.filter(relay => not reach.has(relay)))
      break
    }
  }

  obstacles
}

// Adds the obstacles that a gap doesn't have yet.
fn Routes.complete(edit self, edit gap: Gap) {
  found = @obstacles_for(gap.relays.map(name => @inquiry.mesh.id_of(name)))
  at_edge = Set.of(gap.obstacles)

  // A relay that doesn't pass on what it has needn't also be named for a copy that can't reach it.
  keepers = Set.of((found.keys() + gap.obstacles).filter_map(obstacle => {
    relay_blamed_for(obstacle, [:drops, :withholds])
  }))

  for obstacle in found {
    receiver = relay_blamed_for(obstacle, [:blocks, :takes_translation])
    if at_edge.has(obstacle) or (receiver is some(relay) and keepers.has(relay)) { continue }
    gap.obstacles.push(obstacle)
  }
}

fn relay_blamed_for(obstacle: Obstacle, effects: [Effect]) -> Text? {
  if obstacle is :old_relay(blame) and effects.has(blame.effect) { blame.relay } else { none }
}
