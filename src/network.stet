// A simulated network, which carries the relays' packets, loses and delays some, and keeps their
// timers.
import random
import ./forwarding { Abilities }
import ./notices { NoticeCopy }
import ./relay { Event, Message, Packet, Relay, Topic }
import ./scenario { Change, Ends, Scenario, Tick, ends }
import ./standard { Version }

pub type Happening =
  | changed(Change)
  | sent(from: Text, packet: Packet)
  | lost(from: Text, packet: Packet)
  | delivered(relay: Text, contents: NoticeCopy)
  | refused(relay: Text, contents: NoticeCopy)

pub data Delivery { at: Tick, contents: NoticeCopy }

// How things stand at the end of a run.
pub data Outcome {
  last_tick: Tick = 0,       // when a step was last taken, or a packet last sent or received
  is_settled: Bool = false,  // whether nothing more could happen
  versions: Map<Text, Version>,
  cut_links: Set<Ends> = Set(),
  deliveries: Map<(Text, Text), List<Delivery>> = Map(),  // by relay and notice
  packets_sent: Size = 0,
  packets_lost: Size = 0,
}

// What a relay got of a notice, in the order that it came.
pub fn Outcome.delivered(self, relay: Str, notice: Str) -> [Delivery] {
  if @deliveries.get((copy relay, copy notice)) is some(deliveries) { deliveries } else { [] }
}

data Timer { relay: Text, neighbor: Text, topic: Topic }

type Task = change(Change) | connect(Ends) | arrive(from: Text, packet: Packet) | expire(Timer)

// `order` keeps the tasks of one tick in the order that they were planned.
data Planned { at: Tick, order: Size, task: Task }

fn is_sooner(a: Planned, b: Planned) -> Bool { (a.at, a.order) < (b.at, b.order) }

type Network {
  scenario: read Scenario,
  rng: random.Rng,
  relays: Map<Text, Relay> = Map(),
  by_version: Map<Version, Frozen<Abilities>> = Map(),
  outcome: Outcome,
  now: Tick = 0,
  agenda: Heap<Planned> = Heap(),
  planned_count: Size = 0,
  timers: Set<Timer> = Set(),
  unreported: List<Happening> = [],
}

// Runs until nothing more can happen, or to the end of the tick `until`. The same seed gives the
// same run.
pub fn run<E>(
  scenario: Scenario,
  seed: Int,
  until: Tick?,
  observe: fn(Tick, Happening) fails E,
) -> Outcome {
  var network = Network(scenario, seed)
  while network.agenda.peek() is some(next) and next.at <= (until else next.at) {
    network.advance()
    for happening in network.unreported { observe(network.now, happening) }
    network.unreported.clear()
  }

  if network.agenda.is_empty() { return Outcome { ..network.outcome, is_settled: true } }
  var outcome = copy network.outcome
  outcome.is_settled = network.stays_quiet()
  outcome
}

fn Network.new(scenario: Scenario, seed: Int) -> Network {
  var network = Network {
    scenario,
    rng: random.new(seed),
    outcome: Outcome { versions: scenario.relays },
  }

  for name, version in scenario.relays { network.relays[name] = Relay(network.abilities(version)) }
  for link, _ in scenario.links { network.plan(0, :connect(link)) }
  for step in scenario.steps { network.plan(step.at, :change(step.change)) }
  network
}

// The relays on a version share its abilities, since its rules may have long tables.
fn Network.abilities(edit self, version: Version) -> Frozen<Abilities> {
  @by_version.get_or_insert_by(version, () => Frozen.of(@scenario.standard.abilities(version)))
}

fn Network.plan(edit self, at: Tick, take task: Task) {
  @agenda.push(Planned { at, order: @planned_count, task }, is_sooner)
  @planned_count += 1
}

// Runs on, to see whether anything more happens. A run may have settled with timers still on the
// agenda, since each stays there after its receipt has come.
fn Network.stays_quiet(edit self) -> Bool {
  last_tick = @outcome.last_tick
  while not @agenda.is_empty() and @outcome.last_tick == last_tick { @advance() }
  @outcome.last_tick == last_tick
}

// Performs the soonest task.
fn Network.advance(edit self) {
  next = @agenda.pop(is_sooner) else panic("the agenda has a task")
  @now = next.at
  match next.task {
    :change(change) => @apply(change)
    :connect(link) => @connect(link)
    :arrive(from, packet) => {
      @outcome.last_tick = @now
      if @outcome.cut_links.has(ends(from, packet.to)) { return @lose(from, packet) }
      @tell(packet.to, :arrival(from, packet.message))
    }
    :expire(timer) => {
      @timers.swap_remove(timer)
      @tell(timer.relay, :timeout(timer.neighbor, timer.topic))
    }
  }
}

fn Network.apply(edit self, change: Change) {
  @outcome.last_tick = @now
  @unreported.push(:changed(change))
  match change {
    :send(author, written) => @tell(author, :publish(written))
    :upgrade(relay, version) => {
      @outcome.versions[relay] = version
      @tell(relay, :upgrade(@abilities(version)))
    }
    :cut(link) => @outcome.cut_links.add(link)
    :mend(link) => if @outcome.cut_links.swap_remove(link) { @connect(link) }
  }
}

fn Network.connect(edit self, link: Ends) {
  @tell(link.0, :link_up(link.1))
  @tell(link.1, :link_up(link.0))
}

// Gives a relay an event, and carries out what it decides.
fn Network.tell(edit self, relay: Str, event: Event) {
  reaction = @relays[relay].handle(event)
  if reaction.refused is some(contents) { @unreported.push(:refused(relay, contents)) }
  if reaction.delivered is some(contents) {
    @outcome.deliveries.get_or_insert((copy relay, contents.notice), [])
      .push(Delivery { at: @now, contents })
    @unreported.push(:delivered(relay, contents))
  }

  for packet in reaction.packets { @transmit(relay, packet) }
}

// Nothing is sent or timed on a link that's cut. Its relays send what's due when it's mended.
fn Network.transmit(edit self, from: Str, packet: Packet) {
  between = ends(from, packet.to)
  if @outcome.cut_links.has(between) { return }
  link = @scenario.links[between]
  @outcome.last_tick = @now
  @outcome.packets_sent += 1
  @unreported.push(:sent(from, packet))
  if @rng.below(100) < link.loss {
    @lose(from, packet)
  } else {
    @plan(@now + @rng.between(link.min_delay, link.max_delay), :arrive(from, packet))
  }

  topic = packet.message.topic() else return
  timer = Timer { relay: from, neighbor: packet.to, topic }
  slowest_round_trip = 2 * Int(link.max_delay)
  if @timers.add(timer) { @plan(@now + slowest_round_trip + 1, :expire(timer)) }
}

fn Network.lose(edit self, from: Str, packet: Packet) {
  @outcome.packets_lost += 1
  @unreported.push(:lost(from, packet))
}
