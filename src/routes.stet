// The routes that have just one obstacle, for one thing that's wanted of a notice. Each copy that's
// really held is imagined past the obstacle in front of it, and then goes wherever it can with no
// more help. Routes that bring the same copy to the same relay share the rest of their way.
import bitset { BitSet }
import ./coverage { Coverage }
import ./mesh { RelayId }
import ./notices { max_hop_limit }
import ./numbering { number_in }
import ./obstacles { Inquiry, Obstacle }
import ./sketches { CopyAt, SketchId, Sketcher }

// These are places in the `starts` and `stages` of a Routes.
pub type StartId = Size
pub type StageId = Size

// Where a route begins: a copy has just passed an obstacle, coming from the relay that really holds
// it. An old relay is one obstacle, but is listed for each field that it's blamed for.
pub data Start { holder: RelayId, stage: StageId, hops_left: Size, obstacles: List<Obstacle> }

// Whether the real copy will get there by itself, given time.
pub fn Start.is_wait(self) -> Bool { @obstacles is [:under_way(_)] }

// One imagined copy at one relay, with all the ways into it and out of it.
pub data Stage {
  relay: RelayId,
  starts: List<StartId> = [],
  earlier: List<StageId> = [],
  later: List<StageId> = [],
  hops_left: Size = 0,  // the most that any way into it leaves
}

pub type Routes {
  pub readonly starts: List<Start> = [],
  pub readonly stages: List<Stage> = [],
  pub readonly stages_at: List<List<StageId>>,  // by relay
}

pub fn Routes.new(inquiry: Inquiry, coverage: Coverage) -> Routes {
  var sketcher = Sketcher(inquiry)
  relay_count = inquiry.mesh.relay_count()
  held = List.filled_by(relay_count, relay => {
    real_copies(edit sketcher, coverage, inquiry.mesh.name_of(relay))
  })

  routes = Routes { stages_at: List.filled(relay_count, List<StageId>()) }
  var builder = Builder { inquiry, sketcher, held, routes }
  for relay, copies in held {
    for RealCopy { sketch, hops_left } in copies {
      if hops_left > 0 { builder.pass_obstacles(CopyAt { relay, sketch }, hops_left) }
    }
  }

  while builder.arrivals.pop(has_more_hops) is some(arrival) { builder.send_on(arrival) }
  take builder.routes
}

// The relays that a start leads to within its hops.
pub fn Routes.reach(self, id: StartId) -> BitSet {
  start = @starts[id]
  var relays = BitSet(), seen = BitSet.of([start.stage]), level: List<StageId> = [start.stage]
  for _ in 0..=start.hops_left {
    if level.is_empty() { break }
    for stage in replace(edit level, []) {
      relays.add(@stages[stage].relay)
      for later in @stages[stage].later {
        if seen.add(later) { level.push(later) }
      }
    }
  }

  relays
}

data RealCopy { sketch: SketchId, hops_left: Size }

// Those of a relay's copies that have what's wanted.
fn real_copies(edit sketcher: Sketcher, coverage: Coverage, relay: Str) -> List<RealCopy> {
  var copies = List<RealCopy>()
  for delivery in coverage.outcome.delivered(relay, coverage.written.notice) {
    sketch = sketcher.sketch_of(delivery.contents) else continue

    // No route is long enough to tell the highest limit from none.
    hops_left = delivery.contents.hops.map(hops => hops.left()) else max_hop_limit
    copies.push_unique(RealCopy { sketch, hops_left })
  }

  copies
}

data Arrival { stage: StageId, from: RelayId, hops_left: Size }

fn has_more_hops(a: Arrival, b: Arrival) -> Bool { a.hops_left > b.hops_left }

// The neighbors that a stage's copy has been sent to. A copy doesn't turn straight back, so it only
// goes to the first relay that brought it once another has brought it too. Otherwise a hub would
// collect every mix of its neighbors' translations.
type SentTo = nobody | all_but(RelayId) | everybody

// What's only needed while the imagined copies are spreading.
type Builder {
  inquiry: read Inquiry,
  sketcher: Sketcher,
  held: [List<RealCopy>],            // by relay
  imagined: Set<CopyAt> = Set(),     // by stage
  sent_to: List<SentTo> = [],        // by stage
  arrivals: Heap<Arrival> = Heap(),  // those that have yet to be sent on
  routes: Routes,
}

// Begins a route just past each obstacle that a real copy is facing.
fn Builder.pass_obstacles(edit self, real: CopyAt, hops_left: Size) {
  require hops_left > 0

  // If it couldn't send the copy even to itself, the fault is its own.
  holder = real.relay
  own_faults = @sketcher.faults(real, holder)
  if not own_faults.is_empty() {
    return @begin(holder, CopyAt { ..real, is_excused: true }, hops_left, own_faults)
  }

  for exit in @inquiry.mesh.exits[holder] {
    if @sketcher.cross(real, exit.to) is some(next) {
      if @is_held(next, hops_left - 1) { continue }
      @begin(holder, next, hops_left - 1, [@inquiry.link_obstacle(holder, exit)])
    } else if not exit.is_cut {
      faults = @sketcher.faults(real, exit.to)
      next = @sketcher.enter_excused(real, exit.to, faults)
      if @is_held(next, hops_left - 1) { continue }
      @begin(holder, next, hops_left - 1, faults)
    }
  }
}

// Whether a real copy is already there, which goes wherever this one would.
fn Builder.is_held(self, imagined: CopyAt, hops_left: Size) -> Bool {
  @held[imagined.relay].any(real => real.sketch == imagined.sketch and real.hops_left >= hops_left)
}

fn Builder.begin(edit self, holder: RelayId, past: CopyAt, hops_left: Size, obstacles: [Obstacle]) {
  stage = @arrive(past, holder, hops_left)
  @routes.stages[stage].starts.push(@routes.starts.size)
  @routes.starts.push(Start { holder, stage, hops_left, obstacles })
}

fn Builder.arrive(edit self, imagined: CopyAt, from: RelayId, hops_left: Size) -> StageId {
  id = number_in(edit @imagined, imagined)
  if id == @routes.stages.size {
    @routes.stages.push(Stage { relay: imagined.relay })
    @routes.stages_at[imagined.relay].push(id)
    @sent_to.push(:nobody)
  }

  edit stage = @routes.stages[id]
  stage.hops_left = max(stage.hops_left, hops_left)
  if hops_left > 0 {
    @arrivals.push(Arrival { stage: id, from, hops_left }, has_more_hops)
  }

  id
}

// Arrivals with the most hops left come first, so a stage only has to cross each link once.
fn Builder.send_on(edit self, arrival: Arrival) {
  here = @imagined.key_at(arrival.stage)
  all_exits = @inquiry.mesh.exits[here.relay]
  exits = match @sent_to[arrival.stage] {
    :nobody => {
      @sent_to[arrival.stage] = :all_but(arrival.from)
      all_exits.filter(exit => exit.to != arrival.from)
    }
    :all_but(first) if first != arrival.from => {
      @sent_to[arrival.stage] = :everybody
      all_exits.filter(exit => exit.to == first)
    }
    :all_but(_) | :everybody => return
  }

  for exit in exits {
    if exit.is_cut or exit.to == @inquiry.author { continue }
    next = @sketcher.cross(here, exit.to) else continue
    if @is_held(next, arrival.hops_left - 1) { continue }
    later = @arrive(next, here.relay, arrival.hops_left - 1)
    @routes.stages[later].earlier.push(arrival.stage)
    @routes.stages[arrival.stage].later.push(later)
  }
}
