import random
import ./network { run }
import ./scenario { Tick, parse }
import ./worlds { World, WorldNotice, changing_world }

fn gaps_of(scenario: Scenario, outcome: Outcome, notice: Str) -> List<Gap> {
  for step in scenario.steps {
    :send(author, written) = step.change else continue
    if written.notice != notice { continue }
    return Survey(scenario, outcome).gaps(Coverage { scenario, outcome, author, written })
  }

  panic("no such notice")
}

const chain = """
  field zone essential versions 1+
  field area essential versions 3+
  field battery one-hop versions 2+ renewed
  field signal one-hop versions 3+
  translate area to zone versions 3+ "riverbank"="north"
  relay town version 3
  relay mill version 1
  relay farm version 3
  link town mill
  link mill farm
  """

fn chain_gaps(lines: Str, until: Tick? = none) -> List<Gap> {
  scenario = parse("{chain}\n{lines}")
  gaps_of(scenario, run(scenario, 1, until, (_, _) => {}), "flood")
}

fn mill(field: Str, effect: Effect) -> Obstacle {
  :old_relay(Blame { relay: "mill", field, effect })
}

test "an old relay is blamed for the relays behind it" {
  expect chain_gaps(`at 5 send flood from town area="hilltop"`)
    == [Gap { field: none, relays: ["farm", "mill"], obstacles: [mill("area", :blocks)] }]
}

test "it isn't blamed for a relay that the notice reached another way" {
  expect chain_gaps("link town farm\n" + `at 5 send flood from town area="hilltop"`)
    == [Gap { field: none, relays: ["mill"], obstacles: [mill("area", :blocks)] }]
}

test "a translated field and a dropped one are gaps, but one that has had its hop isn't" {
  expect chain_gaps(`at 5 send flood from town area="riverbank" battery="" signal=""`) == [
    Gap { field: "area", relays: ["farm", "mill"], obstacles: [mill("area", :takes_translation)] },
    Gap { field: "battery", relays: ["farm"], obstacles: [mill("battery", :drops)] },
  ]
}

test "a relay that was rolled back is blamed for what it holds" {
  lines = """
    at 0 upgrade mill to 3
    at 0 cut mill farm
    at 5 send flood from town area="hilltop"
    at 20 upgrade mill to 1
    at 30 mend mill farm
    """
  expect chain_gaps(lines)
    == [Gap { field: none, relays: ["farm"], obstacles: [mill("area", :withholds)] }]
}

test "no relay is blamed for a cut link, a lack of time or a lack of links" {
  send = "at 5 send flood from town"
  link = ends("mill", "farm")
  expect chain_gaps("at 0 cut mill farm\n{send}")
    == [Gap { field: none, relays: ["farm"], obstacles: [:cut(link)] }]
  expect chain_gaps(send, until: 6)
    == [Gap { field: none, relays: ["farm"], obstacles: [:under_way(link)] }]
  expect chain_gaps("relay isle version 1\n{send}")
    == [Gap { field: none, relays: ["isle"], obstacles: [] }]
}

fn check_gaps(world: World, notice: WorldNotice, outcome: Outcome, gaps: [Gap]) {
  for n in 0..world.versions.size {
    got = outcome.delivered("r{n}", notice.name)
    var missed = List<Text?>()
    if got.is_empty() { missed.push(none) }
    for field in notice.written {
      if got.is_empty() or got.any(delivery => delivery.contents.fields.has(field)) { continue }
      if world.is_meant_for(notice, field, n) { missed.push(field.name) }
    }

    own_gaps = gaps.filter(gap => gap.relays.has("r{n}"))
    expect own_gaps.map(gap => gap.field) == missed
    expect own_gaps.all(gap => gap.obstacles.is_empty() != world.has_route(notice.author, n))
  }

  for obstacle in gaps.flat_map(gap => gap.obstacles) {
    match obstacle {
      :old_relay(blame) => expect not world.understands(outcome.versions[blame.relay], blame.field)
      :cut(link) => expect outcome.cut_links.has(link)
      :under_way(_) => expect not outcome.is_settled
    }
  }
}

test "all that's missed is accounted for once, and nobody is blamed for what it understands" (
  seed: Int,
) {
  set_time_limit(120s)
  var rng = random.new(seed)
  for _ in 0..10 {
    world = changing_world(edit rng)
    scenario = parse(world.text)
    outcome =
      run(scenario, seed, if rng.chance(0.3) { rng.between(10, 40) } else { none }, (_, _) => {})
    for notice in world.notices {
      // A run that's stopped early may not have come to this notice.
      if outcome.delivered("r{notice.author}", notice.name).is_empty() {
        expect not outcome.is_settled
        continue
      }

      check_gaps(world, notice, outcome, gaps_of(scenario, outcome, notice.name))
    }
  }
}
