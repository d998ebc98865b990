// The reasons in generated networks, against a plain model that tries every route from the author.
import random { Rng }
import ./coverage { sent_notices }
import ./endings { Ending, Position }
import ./gaps { Gap, find_gaps }
import ./mesh { Mesh }
import ./model { is_within }
import ./obstacles { Obstacle }
import ./runner { run_quietly }
import ./scenario { Tick, ends, parse }
import ./worlds { changing_world, number_of }

fn Ending.has_come(self, position: Position) -> Bool {
  as_near = @held_by(position.relay).filter(held => held.crossed <= position.crossed)
  is_within(position.fields, as_near.map(held => held.fields))
}

// Takes a copy over one link, even if that's cut. Returns none if what's wanted doesn't get there.
fn Ending.step(self, from: Position, to: Int) -> Position? {
  fields = try @sent(from.relay, to, from.fields)
  if not @has_wanted(fields) or not @notice.allows(from.crossed + 1) { return none }
  Position { relay: to, fields, crossed: if @notice.limit is none { 0 } else { from.crossed + 1 } }
}

// The author's copy at each relay of a route, for as long as it has what's wanted.
fn Ending.follow(self, route: [Int]) -> List<Position> {
  var passed: List<Position> = [Position { relay: route[0], fields: @notice.written, crossed: 0 }]
  for at in 1..route.size { passed.push(@step(passed[at - 1], route[at]) else break) }
  passed
}

// Whether a copy that this relay holds will bring what's wanted to the recipient, given time.
fn Ending.would_do(self, relay: Int, recipient: Int) -> Bool {
  var reached = Set.of(@held_by(relay)), done = 0
  while done < reached.size {
    from = copy reached.key_at(done)
    done += 1
    if from.relay == recipient { return true }
    for (a, b) in @world.links_both_ways() {
      if a == from.relay and not @is_cut(a, b) { reached.add(@step(from, b) else continue) }
    }
  }

  false
}

// Every route from the author that's within the limit, and visits no relay twice.
fn Ending.routes(self) -> List<List<Int>> {
  var routes: List<List<Int>> = [[@notice.author]], done = 0
  while done < routes.size {
    route = copy routes[done]
    done += 1
    for (a, b) in @world.links_both_ways() {
      if route.last() == a and not route.has(b) and @notice.allows(route.size) {
        routes.push(route + [b])
      }
    }
  }

  routes
}

// What an old relay at either end of a link would have to learn, for this copy to cross it.
fn Ending.lesson(self, from: Position, to: Int) -> List<Text> {
  from.fields
    .filter(field => field == @wanted or @sent(from.relay, to, [field]) is none)
    .map(field => field.name)
}

// Puts a relay on a version of its own, which has learned these fields and nothing else.
fn Ending.teaching(self, relay: Int, lesson: [Text]) -> Ending {
  var taught = copy self
  (version, own) = (@world.versions[relay], -1)
  taught.world.versions[relay] = own
  for edit field in taught.world.fields {
    if field.versions.has(version) or lesson.has(field.name) { field.versions.push(own) }
  }

  for edit rule in taught.world.rules {
    if rule.versions.has(version) { rule.versions.push(own) }
  }

  taught
}

type Culprit = link(Obstacle) | relay(name: Text, lesson: List<Text>)

// The obstacle on a route that has just one, and the place on the route of the relay before it.
fn Ending.sole_obstacle(self, route: [Int]) -> (Culprit, Int)? {
  passed = @follow(route)
  cuts = List.filled_by(route.size - 1, at => at).filter(at => @is_cut(route[at], route[at + 1]))
  if passed.size == route.size {
    if cuts.size > 1 { return none }
    at = cuts.first() else (try passed.find_where(position => not @has_come(position))) - 1
    link = ends("r{route[at]}", "r{route[at + 1]}")
    if not @has_come(passed[at]) { return none }
    return (:link(if cuts.is_empty() { :under_way(link) } else { :cut(link) }), at)
  }

  at = passed.size - 1
  if not cuts.is_empty() or not @has_come(passed[at]) { return none }
  lesson = @lesson(passed[at], route[at + 1])
  relay = try route[at..at + 2].first_where(relay => {
    @teaching(relay, lesson).follow(route).size == route.size
  })

  (:relay("r{relay}", lesson), at)
}

// A relay may be named for a copy that it holds, in place of one that can't reach it.
fn is_named(culprit: Culprit, reasons: [Obstacle]) -> Bool {
  match culprit {
    :link(obstacle) => reasons.has(obstacle)
    :relay(name, lesson) => reasons.any(reason => {
      reason is :old_relay(blame)
        and blame.relay == name
        and (lesson.has(blame.field) or blame.effect is :withholds)
    })
  }
}

// Returns the kinds of obstacle that were hidden behind another relay that has what's wanted.
fn Ending.check_routes(self, gap: Gap) -> Set<Text> {
  var hidden = Set<Text>()
  for route in @routes() {
    recipient = route[route.size - 1]
    if not gap.relays.has("r{recipient}") { continue }
    (culprit, at) = @sole_obstacle(route) else continue
    past = route[at + 1..]
    if not @outcome.is_settled and past.any(relay => @would_do(relay, recipient)) { continue }
    expect is_named(culprit, gap.obstacles)
    if past.all(relay => @held_by(relay).is_empty()) { continue }
    hidden.add(match culprit {
      :link(:cut(_)) => "a cut"
      :link(_) => "a wait"
      :relay(_, _) => if @notice.limit is none { "a relay, with no limit" } else { "a relay" }
    })
  }

  hidden
}

// A copy that has been helped past an obstacle, and the real ones that it has met since.
data Convoy { helped: Position, real: List<Position> }

fn Ending.advance(self, convoy: Convoy, to: Int) -> Convoy? {
  if @is_cut(convoy.helped.relay, to) { return none }
  real = Set.of(convoy.real.filter_map(held => @step(held, to)) + @held_by(to)).keys()
  Convoy { helped: try @step(convoy.helped, to), real }
}

// Whether a helped copy gets into the gap by some route on which no real copy does.
fn Ending.needs_help(self, gap: Gap, convoys: [Convoy]) -> Bool {
  var reached = Set.of(convoys), done = 0
  while done < reached.size {
    convoy = copy reached.key_at(done)
    done += 1
    if gap.relays.has("r{convoy.helped.relay}") and convoy.real.is_empty() { return true }
    for (a, b) in @world.links_both_ways() {
      if a == convoy.helped.relay { reached.add(@advance(convoy, b) else continue) }
    }
  }

  false
}

// Where a real copy would get on this link and the next, if the obstacle were all that's in its
// way.
fn Ending.help(self, held: Position, to: Int, obstacle: Obstacle) -> List<Convoy> {
  link = ends("r{held.relay}", "r{to}")
  :old_relay(blame) = obstacle else {
    if obstacle != (if @is_cut(held.relay, to) { :cut(link) } else { :under_way(link) }) {
      return []
    }

    return [Convoy { helped: @step(held, to) else return [], real: @held_by(to) }]
  }

  (relay, lesson) = (number_of(blame.relay), @lesson(held, to))
  if @step(held, to) is not none or not lesson.has(blame.field) { return [] }
  taught = @teaching(relay, lesson)
  first = taught.advance(Convoy { helped: held, real: [] }, to) else return []
  if relay != to { return [first] }
  [first] + @world.links_both_ways()
    .filter(((a, _)) => a == to)
    .filter_map(((_, b)) => taught.advance(first, b))
}

// Whether the obstacle is alone on some route to the gap, which may visit a relay twice.
pub fn is_alone_on_a_route(ending: Ending, gap: Gap, obstacle: Obstacle) -> Bool {
  convoys = ending.world.links_both_ways().flat_map(((a, b)) => {
    ending.held_by(a).flat_map(held => ending.help(held, b, obstacle))
  })

  ending.needs_help(gap, convoys)
}

fn check_some_world(edit rng: Rng) -> Set<Text> {
  world = changing_world(edit rng, if rng.chance(0.8) { :detours } else { :jumbled })
  scenario = parse(world.text)
  until: Tick? = if rng.chance(0.5) { rng.between(10, 60) } else { none }
  outcome = run_quietly(scenario, rng.below(1000), until)
  var hidden = Set<Text>()
  for coverage in sent_notices(scenario, outcome) {
    notice = world.notices[number_of(coverage.written.notice)]
    for gap in find_gaps(Mesh(scenario, outcome), coverage) {
      hidden.add_all(Ending(world, notice, outcome, gap.field).check_routes(gap))
    }
  }

  hidden
}

test "a route's only obstacle is named, unless a copy that would do is past it" (seed: Int) {
  set_time_limit(120s)
  var rng = random.new(seed)
  for _ in 0..20 { _ = check_some_world(edit rng) }
}

// If the generator stopped making the hard cases, the test above would pass without trying them.
test "the generated worlds hide each kind of obstacle behind a copy that won't do" {
  set_time_limit(120s)
  var rng = random.new(1), hidden = Set<Text>()
  for _ in 0..2000 { hidden.add_all(check_some_world(edit rng)) }
  expect hidden.keys().sorted() == ["a cut", "a relay", "a relay, with no limit", "a wait"]
}
