// Finds the obstacles that are alone on a route, however far they are from its end. A relay further
// on may have what's wanted in a copy that's of no use, since it's out of hops or will be blocked.
//
// Each copy that's held is imagined past the obstacle in front of it, and then goes wherever it can
// with no more help. The routes that end in a gap are traced back to the obstacles they began at.
part of gaps

// These are places in the `forms`, `stages` and `starts` of a Routes.
type FormId = Size
type StageId = Size
type StartId = Size

// An imagined copy at a relay. If that relay is the route's obstacle, it's excused, and passes the
// copy on as if it understood it.
data Stage { relay: RelayId, form: FormId, is_excused: Bool = false }

// A copy that has just passed an obstacle, coming from the relay that really holds it. An old relay
// is one obstacle, but is listed for each field that it's blamed for.
data Start { holder: RelayId, stage: StageId, hops_left: Size, obstacles: List<Obstacle> }

fn Start.is_wait(self) -> Bool { @obstacles is [:under_way(_)] }

// All the ways into a stage, and out of it.
data Ways {
  starts: List<StartId> = [],
  earlier: List<StageId> = [],
  later: List<StageId> = [],
  hops_left: Size = 0,  // the most that any of them leaves
  progress: Progress = :unsent,
}

// A copy doesn't turn straight back, so it only goes to the first relay that brought it once
// another has brought it too. Otherwise a hub would collect every mix of its neighbors'
// translations.
type Progress = unsent | sent_except_to(RelayId) | sent

data Arrival { stage: StageId, from: RelayId, hops_left: Size }

fn has_more_hops(a: Arrival, b: Arrival) -> Bool { a.hops_left > b.hops_left }

// All that decides what an imagined copy becomes on a link.
data Crossing {
  form: FormId,
  sender: VersionId,
  is_excused: Bool,
  is_author: Bool,
  receiver: VersionId,
}

// The routes with one obstacle, for one thing that's wanted of one notice.
type Routes {
  inquiry: read Inquiry,
  forms: Set<NoticeCopy> = Set(),  // with just the essential fields and the wanted one
  crossings: Map<Crossing, FormId?> = Map(),
  held: List<List<(FormId, Size)>> = [],  // by relay, its real copies and their hops left
  starts: List<Start> = [],
  stages: Set<Stage> = Set(),
  ways: List<Ways> = [],                // by stage
  stages_at: List<List<StageId>> = [],  // by relay
  arrivals: Heap<Arrival> = Heap(),
  reaches: Map<StartId, BitSet> = Map(),  // those that have been worked out
}

fn Routes.new(inquiry: Inquiry, coverage: Coverage) -> Routes {
  mesh = inquiry.mesh
  var routes = Routes { inquiry }
  for relay in 0..mesh.relay_count() {
    var held = List<(FormId, Size)>()
    for delivery in coverage.outcome.delivered(mesh.name_of(relay), coverage.written.notice) {
      form = routes.form_of(delivery.contents) else continue

      // No route is long enough to tell the highest limit from none.
      held.push_unique((form, delivery.contents.hops.map(hops => hops.left()) else max_hop_limit))
    }

    routes.held.push(held)
    routes.stages_at.push([])
  }

  for relay in 0..mesh.relay_count() {
    for (form, hops_left) in copy routes.held[relay] {
      if hops_left > 0 { routes.pass_obstacles(Stage { relay, form }, hops_left) }
    }
  }

  while routes.arrivals.pop(has_more_hops) is some(arrival) { routes.send_on(arrival) }
  routes
}

// No other field decides where a copy can go. Returns none if it doesn't have what's wanted.
fn Routes.form_of(edit self, contents: NoticeCopy) -> FormId? {
  if not @inquiry.is_wanted(contents) { return none }
  fields = contents.fields.filter(field => field.kind == :essential or field == @inquiry.wanted)
  number_in(edit @forms, NoticeCopy { notice: contents.notice, fields })
}

// Begins a route just past each obstacle that a real copy is facing.
fn Routes.pass_obstacles(edit self, real: Stage, hops_left: Size) {
  require hops_left > 0

  // If it couldn't send the copy even to itself, the fault is its own.
  holder = real.relay
  own_faults = @faults(real, holder)
  if not own_faults.is_empty() {
    return @begin(holder, Stage { ..real, is_excused: true }, hops_left, own_faults)
  }

  for exit in @inquiry.mesh.exits[holder] {
    if @cross(real, exit.to) is some(next) {
      if @is_held(next, hops_left - 1) { continue }
      @begin(holder, next, hops_left - 1, [@inquiry.link_obstacle(holder, exit)])
    } else if not exit.is_cut {
      obstacles = @faults(real, exit.to)
      next = @enter_excused(real, exit.to, obstacles)
      if @is_held(next, hops_left - 1) { continue }
      @begin(holder, next, hops_left - 1, obstacles)
    }
  }
}

fn Routes.faults(self, real: Stage, to: RelayId) -> List<Obstacle> {
  @inquiry.old_relays(real.relay, to, @forms.key_at(real.form))
}

// What a relay would be sent, if it understood the fields that it's blamed for.
fn Routes.enter_excused(edit self, real: Stage, to: RelayId, faults: [Obstacle]) -> Stage {
  var understood = copy @inquiry.hop(real.relay, to).receiver
  for fault in faults {
    if fault is :old_relay(blame) { understood.add(blame.field) }
  }

  sent = Hop { ..@inquiry.hop(real.relay, to), receiver: understood }.adapt(
    @forms.key_at(real.form)
  ) else panic("every field that stops a copy is blamed")
  form = @form_of(sent) else panic("a wanted field that doesn't cross is blamed")
  Stage { relay: to, form, is_excused: true }
}

// Takes a copy to a neighbor, even over a cut link. Returns none if an old relay is in the way.
fn Routes.cross(edit self, from: Stage, to: RelayId) -> Stage? {
  versions = @inquiry.mesh.versions
  crossing = Crossing {
    form: from.form,
    sender: versions[from.relay],
    is_excused: from.is_excused,
    is_author: from.relay == @inquiry.author,
    receiver: versions[to],
  }

  if @crossings.get(crossing) is some(known) { return Stage { relay: to, form: try known } }
  form = if @adapt(from, to) is some(sent) { @form_of(sent) } else { none }
  @crossings[crossing] = form
  Stage { relay: to, form: try form }
}

fn Routes.adapt(self, from: Stage, to: RelayId) -> NoticeCopy? {
  (hop, form) = (@inquiry.hop(from.relay, to), @forms.key_at(from.form))
  if not from.is_excused { return hop.adapt(form) }
  var sender = copy hop.sender
  sender.understood.extend(form.fields.map(field => field.name))
  if @inquiry.wanted is some(field) { sender.renewed.add(field.name) }
  Hop { ..hop, sender }.adapt(form)
}

// Whether a real copy is already there, which goes wherever this one would.
fn Routes.is_held(self, stage: Stage, hops_left: Size) -> Bool {
  @held[stage.relay].any(((form, left)) => form == stage.form and left >= hops_left)
}

fn Routes.begin(edit self, holder: RelayId, past: Stage, hops_left: Size, obstacles: [Obstacle]) {
  stage = @arrive(past, holder, hops_left)
  @ways[stage].starts.push(@starts.size)
  @starts.push(Start { holder, stage, hops_left, obstacles })
}

fn Routes.arrive(edit self, stage: Stage, from: RelayId, hops_left: Size) -> StageId {
  id = number_in(edit @stages, stage)
  if id == @ways.size {
    @stages_at[stage.relay].push(id)
    @ways.push(Ways {})
  }

  @ways[id].hops_left = max(@ways[id].hops_left, hops_left)
  if hops_left > 0 {
    @arrivals.push(Arrival { stage: id, from, hops_left }, has_more_hops)
  }

  id
}

// Arrivals with the most hops left come first, so a stage only has to cross each link once.
fn Routes.send_on(edit self, arrival: Arrival) {
  stage = @stages.key_at(arrival.stage)
  exits = match @ways[arrival.stage].progress {
    :unsent => {
      @ways[arrival.stage].progress = :sent_except_to(arrival.from)
      @inquiry.mesh.exits[stage.relay].filter(exit => exit.to != arrival.from)
    }
    :sent_except_to(first) if first != arrival.from => {
      @ways[arrival.stage].progress = :sent
      @inquiry.mesh.exits[stage.relay].filter(exit => exit.to == first)
    }
    :sent_except_to(_) | :sent => return
  }

  for exit in exits {
    if exit.is_cut or exit.to == @inquiry.author { continue }
    next = @cross(stage, exit.to) else continue
    if @is_held(next, arrival.hops_left - 1) { continue }
    id = @arrive(next, stage.relay, arrival.hops_left - 1)
    @ways[id].earlier.push(arrival.stage)
    @ways[arrival.stage].later.push(id)
  }
}

// The relays that a start leads to within its hops.
fn Routes.reach(self, id: StartId) -> BitSet {
  start = @starts[id]
  var relays = BitSet(), seen = BitSet.of([start.stage]), level: List<StageId> = [start.stage]
  for _ in 0..=start.hops_left {
    if level.is_empty() { break }
    for stage in replace(edit level, []) {
      relays.add(@stages.key_at(stage).relay)
      for later in @ways[stage].later {
        if seen.add(later) { level.push(later) }
      }
    }
  }

  relays
}

// What's found by going back from some recipients, as far as the relays whose copies would do.
data Findings {
  starts: List<StartId> = [],        // nearest first
  stopped_by: Set<StartId> = Set(),  // those copies, which only have to wait
}

// Goes back a link at a time. A copy that would do is found on the link that it has yet to cross,
// and so before the search comes to the relay that holds it.
fn Routes.search_back(self, recipients: [RelayId]) -> Findings {
  var findings = Findings {}, waiting_at = Map<RelayId, StartId>()
  var level = recipients.flat_map(relay => copy @stages_at[relay]), next = List<StageId>()
  var seen = BitSet.of(level), links: Size = 0
  while not level.is_empty() {
    nearer_count = findings.starts.size
    for stage in level {
      ways = @ways[stage]
      if ways.hops_left < links { continue }
      relay = @stages.key_at(stage).relay
      wait = waiting_at.get(relay)
      for id in ways.starts {
        // A copy that's waiting here isn't past this relay's own fault.
        is_bypassed = wait is not none and @starts[id].holder != relay
        if @starts[id].hops_left >= links and not is_bypassed { findings.starts.push(id) }
      }

      if wait is some(id) {
        findings.stopped_by.add(id)
        continue
      }

      for earlier in ways.earlier {
        if seen.add(earlier) { next.push(earlier) }
      }
    }

    for id in findings.starts[nearer_count..] {
      if @starts[id].is_wait() { _ = waiting_at.get_or_insert(@starts[id].holder, id) }
    }

    swap(edit level, edit next)
    next.clear()
    links += 1
  }

  findings
}

// A waiting copy may do for only some of the recipients. The others then need a search of their
// own.
fn Routes.obstacles_for(edit self, recipients: [RelayId]) -> Set<Obstacle> {
  var groups: List<List<RelayId>> = [recipients], seen = BitSet(), obstacles = Set<Obstacle>()
  while groups.pop() is some(group) {
    findings = @search_back(group)
    for start in findings.starts {
      if seen.add(start) { obstacles.extend(@starts[start].obstacles) }
    }

    if group.size == 1 { continue }
    for wait in findings.stopped_by {
      if not @reaches.has(wait) { @reaches[wait] = @reach(wait) }
      reach = @reaches[wait]
      if group.all(relay => reach.has(relay)) { continue }
      groups.push(group.filter(relay => reach.has(relay)))
      groups.push(group.filter(relay => not reach.has(relay)))
      break
    }
  }

  obstacles
}

// Adds the obstacles that a gap doesn't have yet.
fn Routes.complete(edit self, edit gap: Gap) {
  found = @obstacles_for(gap.relays.map(name => @inquiry.mesh.id_of(name)))
  at_edge = Set.of(gap.obstacles)

  // A relay that doesn't pass on what it has needn't also be named for a copy that can't reach it.
  keepers = Set.of((found.keys() + gap.obstacles).filter_map(obstacle => {
    relay_blamed_for(obstacle, [:drops, :withholds])
  }))

  for obstacle in found {
    receiver = relay_blamed_for(obstacle, [:blocks, :takes_translation])
    if at_edge.has(obstacle) or (receiver is some(relay) and keepers.has(relay)) { continue }
    gap.obstacles.push(obstacle)
  }
}

fn relay_blamed_for(obstacle: Obstacle, effects: [Effect]) -> Text? {
  if obstacle is :old_relay(blame) and effects.has(blame.effect) { blame.relay } else { none }
}
