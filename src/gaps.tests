import random
import ./coverage { sent_notices }
import ./endings { Ending }
import ./model { can_act, is_within }
import ./network { Outcome }
import ./obstacles { Blame }
import ./route_model { is_alone_on_a_route }
import ./runner { run_quietly }
import ./samples { detour }
import ./scenario { Scenario, Tick, ends, parse }
import ./worlds { World, WorldNotice, changing_world, number_of, steady_world }

fn gaps_of(scenario: Scenario, outcome: Outcome, notice: Str) -> List<Gap> {
  coverage = sent_notices(scenario, outcome).first_where(each => each.written.notice == notice)
    else panic("no such notice")
  find_gaps(Mesh(scenario, outcome), coverage)
}

const committee = """
  field zone essential versions 1+
  field area essential versions 3+
  field battery one-hop versions 2+ renewed
  field signal one-hop versions 3+
  translate area to zone versions 3+ "riverbank"="north"
  """

const chain = """
  relay town version 3
  relay mill version 1
  relay farm version 3
  link town mill
  link mill farm
  """

fn flood_gaps(lines: Str, until: Tick? = none) -> List<Gap> {
  scenario = parse("{committee}\n{lines}")
  gaps_of(scenario, run_quietly(scenario, until: until), "flood")
}

fn chain_gaps(lines: Str, until: Tick? = none) -> List<Gap> {
  flood_gaps("{chain}\n{lines}", until)
}

fn mill(field: Str, effect: Effect) -> Obstacle {
  :old_relay(Blame { relay: "mill", field, effect })
}

test "an old relay is blamed for the relays behind it" {
  expect chain_gaps(`at 5 send flood from town area="hilltop"`)
    == [Gap { field: none, relays: ["farm", "mill"], obstacles: [mill("area", :blocks)] }]
}

test "it isn't blamed for a relay that the notice reached another way" {
  expect chain_gaps("link town farm\n" + `at 5 send flood from town area="hilltop"`)
    == [Gap { field: none, relays: ["mill"], obstacles: [mill("area", :blocks)] }]
}

test "a translated field and a dropped one are gaps, but one that has had its hop isn't" {
  expect chain_gaps(`at 5 send flood from town area="riverbank" battery="" signal=""`) == [
    Gap { field: "area", relays: ["farm", "mill"], obstacles: [mill("area", :takes_translation)] },
    Gap { field: "battery", relays: ["farm"], obstacles: [mill("battery", :drops)] },
  ]
}

test "a relay that was rolled back is blamed for what it holds" {
  lines = """
    at 0 upgrade mill to 3
    at 0 cut mill farm
    at 5 send flood from town area="hilltop"
    at 20 upgrade mill to 1
    at 30 mend mill farm
    """
  expect chain_gaps(lines)
    == [Gap { field: none, relays: ["farm"], obstacles: [mill("area", :withholds)] }]
}

test "no relay is blamed for a cut link, a lack of time or a lack of links" {
  send = "at 5 send flood from town"
  link = ends("mill", "farm")
  expect chain_gaps("at 0 cut mill farm\n{send}")
    == [Gap { field: none, relays: ["farm"], obstacles: [:cut(link)] }]
  expect chain_gaps(send, until: 6)
    == [Gap { field: none, relays: ["farm"], obstacles: [:under_way(link)] }]
  expect chain_gaps("relay isle version 1\n{send}")
    == [Gap { field: none, relays: ["isle"], obstacles: [] }]
}

test "the limit is the only reason for a copy that has reached it, and is given once" {
  lines = """
    relay barn version 1
    link mill barn
    link farm barn
    at 0 upgrade mill to 3
    at 0 cut mill farm
    at 5 send flood from town hops 1 area="hilltop"
    """
  expect chain_gaps(lines + each("", "\nat 20 upgrade mill to 1"))
    == [Gap { field: none, relays: ["barn", "farm"], obstacles: [:hop_limit("mill")] }]
}

// The reasons that barn has no notice. Ridge gets a copy by way of farm, on its third hop, and then
// one straight from town.
fn beyond_ridge(lines: Str) -> List<Obstacle> {
  gaps = chain_gaps("""
    relay ridge version 3
    relay barn version 0
    link farm ridge
    link town ridge delay 9
    link ridge barn
    at 20 send flood from town hops 3 area="riverbank"
    {lines}
    """)
  expect gaps[0].field is none and gaps[0].relays == ["barn"]
  gaps[0].obstacles
}

const barn_blocks = Obstacle.old_relay(Blame { relay: "barn", field: "area", effect: :blocks })

test "a copy with hops left has its own reasons, beside the limit of a translation" {
  expect beyond_ridge("") == [barn_blocks, :hop_limit("ridge")]
  expect beyond_ridge("at 0 cut ridge barn")
    == [barn_blocks, :hop_limit("ridge"), :cut(ends("ridge", "barn"))]
}

test "the limit is no reason if the same copy came a shorter way, or another could cross" {
  expect beyond_ridge("at 0 upgrade mill to 3") == [barn_blocks]
  expect beyond_ridge("at 0 upgrade barn to 3\nat 0 cut ridge barn")
    == [:cut(ends("ridge", "barn"))]
}

// The reasons that barn and shed have no notice. Farm's only copy has come the long way, on its
// third hop, and has yet to cross to barn.
fn beyond_farm(hops: Str) -> List<Obstacle> {
  lines = """
    {detour(3)}
    relay barn version 3
    relay shed version 3
    link farm barn delay 9
    link barn shed
    at 20 send flood from town {hops} area="hilltop"
    """
  flood_gaps(lines, until: 25).first_where(gap => gap.relays == ["barn", "shed"])?.obstacles
    else panic("they're in one gap")
}

test "a relay is named if the copy that's past it would do for one recipient but not the next" {
  waiting = Obstacle.under_way(ends("farm", "barn"))
  expect beyond_farm("hops 4") == [waiting, mill("area", :blocks)]
  expect beyond_farm(each("hops 5", "hops 99", "")) == [waiting]
}

// The reasons that shed has no notice. The way around mill and weir uses up the hops at barn.
fn beyond_barn(weir_version: Int) -> List<Obstacle> {
  gaps = chain_gaps("""
    relay weir version {weir_version}
    relay barn version 3
    relay shed version 3
    link farm weir
    link weir barn
    link barn shed
    {["a", "b", "c", "d"].map(name => "relay {name} version 3").join("\n")}
    link town a
    link a b
    link b c
    link c d
    link d barn
    at 20 send flood from town hops 5 area="hilltop"
    """)
  gaps.first_where(gap => gap.relays == ["shed"])?.obstacles else panic("shed is in a gap")
}

test "an old relay isn't named for a route that has another" {
  expect beyond_barn(weir_version: 3) == [:hop_limit("barn"), mill("area", :blocks)]
  expect beyond_barn(weir_version: 1) == [:hop_limit("barn")]
}

test "a relay that holds one copy back is named, though it has another that's on its way" {
  lines = """
    at 0 upgrade mill to 3
    at 0 cut mill farm
    relay weir version 1
    link mill weir
    at 5 send flood from town area="riverbank"
    at 20 upgrade mill to 1
    at 30 mend mill farm
    """
  expect chain_gaps(lines, until: 30)[0].obstacles
    == [:under_way(ends("mill", "farm")), mill("area", :withholds)]
}

test "a relay that drops a field isn't also named for another copy that can't reach it" {
  lines = """
    field depth essential versions 2+
    translate depth to zone versions 3+
    relay ridge version 2
    link town ridge
    link ridge mill
    at 5 send flood from town depth="3" battery="80"
    """
  expect chain_gaps(lines).last()
    == Gap { field: "battery", relays: ["farm"], obstacles: [mill("battery", :drops)] }
}

// The fields of a relay's copies that have used up their hops, or else of those that haven't.
fn Ending.copies_by_limit(self, relay: Int, is_spent: Bool) -> List<List<Field>> {
  @held_by(relay)
    .filter(held => @notice.allows(held.crossed + 1) != is_spent)
    .map(held => held.fields)
}

// The links at which a route to this relay last had what's wanted.
fn Ending.last_links(self, relay: Int) -> List<(Int, Int)> {
  if @wanted is some(field) and not @world.goes_far(field) { return [(@notice.author, relay)] }
  var without: List<Int> = [relay]
  for _ in @world.versions {
    for (a, b) in @world.links_both_ways() {
      if without.has(b) and @held_by(a).is_empty() { without.push_unique(a) }
    }
  }

  @world.links_both_ways().filter(((a, b)) => without.has(b) and not without.has(a))
}

// Finds the obstacles at a link by trying to send each field alone.
fn Ending.obstacles(self, a: Int, b: Int) -> List<Obstacle> {
  link = ends("r{a}", "r{b}")
  copies = @copies_by_limit(a, is_spent: false)
  if copies.is_empty() { return [:hop_limit("r{a}")] }
  var found = List<Obstacle>()
  if @is_cut(a, b) { found.push(:cut(link)) }
  if copies.any(held => @sent(a, b, held) is some(sent) and @has_wanted(sent)) {
    return if found.is_empty() { [:under_way(link)] } else { found }
  }

  if @copies_by_limit(a, is_spent: true).any(held => not is_within(held, copies)) {
    found.push(:hop_limit("r{a}"))
  }

  for field in copies.flat_map(held => copy held) {
    (relay, effect): (Int, Effect) = match @sent(a, b, [field]) {
      none if can_act(@world, @world.versions[a], [field]) => (b, :blocks)
      none => (a, :withholds)
      some(sent) if field != @wanted or sent.has(field) => continue
      some(_) if field.kind == :essential => (b, :takes_translation)
      some(_) => (a, :drops)
    }

    found.push(:old_relay(Blame { relay: "r{relay}", field: field.name, effect }))
  }

  found
}

// The obstacles at the gap's edge come first. Any other is alone on some route, and is named once.
fn Ending.check_obstacles(self, gap: Gap) {
  for relay in gap.relays {
    at_edge = Set.of(@last_links(number_of(relay)).flat_map(((a, b)) => @obstacles(a, b)))
    expect Set.of(gap.obstacles.first_items(at_edge.size)) == at_edge
    for added in gap.obstacles[at_edge.size..] { expect is_alone_on_a_route(self, gap, added) }
  }

  expect Set.of(gap.obstacles).size == gap.obstacles.size
}

fn check_gaps(world: World, notice: WorldNotice, outcome: Outcome, gaps: [Gap]) {
  for n in 0..world.versions.size {
    got = outcome.delivered("r{n}", notice.name)
    var missed = List<Text?>()
    if got.is_empty() { missed.push(none) }
    for field in notice.written {
      if got.is_empty() or got.any(delivery => delivery.contents.fields.has(field)) { continue }
      if world.is_meant_for(notice, field, n) { missed.push(field.name) }
    }

    own_gaps = gaps.filter(gap => gap.relays.has("r{n}"))
    expect own_gaps.map(gap => gap.field) == missed
    expect own_gaps.all(gap => gap.obstacles.is_empty() != world.has_route(notice.author, n))
  }

  for gap in gaps {
    Ending(world, notice, outcome, gap.field).check_obstacles(gap)
  }

  for obstacle in gaps.flat_map(gap => gap.obstacles) {
    match obstacle {
      :old_relay(blame) => expect not world.understands(outcome.versions[blame.relay], blame.field)
      :hop_limit(_) => expect notice.limit is not none
      :cut(link) => expect outcome.cut_links.has(link)
      :under_way(_) => expect not outcome.is_settled
    }
  }
}

test "all that's missed is accounted for once, and nobody is blamed for what it understands" (
  seed: Int,
) {
  set_time_limit(120s)
  var rng = random.new(seed)
  for round in 0..20 {
    world = changing_world(edit rng, if round < 10 { :jumbled } else { :detours })
    scenario = parse(world.text)
    outcome = run_quietly(scenario, seed, if rng.chance(0.3) { rng.between(10, 40) } else { none })
    for notice in world.notices {
      // A run that's stopped early may not have come to this notice.
      if outcome.delivered("r{notice.author}", notice.name).is_empty() {
        expect not outcome.is_settled
        continue
      }

      check_gaps(world, notice, outcome, gaps_of(scenario, outcome, notice.name))
    }
  }
}

test "if nothing changes, losses and delays don't change the reasons" (seed: Int) {
  set_time_limit(120s)
  var rng = random.new(seed)
  for round in 0..20 {
    world = steady_world(edit rng, if round < 10 { :jumbled } else { :detours })
    scenario = parse(world.text)
    outcomes = [seed, rng.below(1000)].map(each => run_quietly(scenario, each))
    for notice in world.notices {
      reasons = outcomes.map(outcome => {
        gaps_of(scenario, outcome, notice.name)
          .map(gap => (gap.field, gap.relays, Set.of(gap.obstacles)))
      })

      expect reasons[0] == reasons[1]
    }
  }
}
