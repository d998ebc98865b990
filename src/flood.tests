import random
import ./notices { HopCount }
import ./runner { run_quietly }
import ./samples { detour, essential, flood, limited, one_hop }
import ./scenario { parse }
import ./standard { Version }
import ./worlds { steady_world }

test "a flood goes by the versions and the cut links that the run leaves, and remembers nothing" {
  scenario = parse("""
    field area essential versions 3+
    field battery one-hop versions 2+ renewed
    relay town version 3
    relay mill version 3
    relay farm version 3
    relay isle version 3
    link town mill
    link mill farm
    link town isle
    at 5 send flood from town area="marsh" battery="80"
    at 50 upgrade mill to 1
    at 50 cut town isle
    """)
  rollout = Rollout(scenario, run_quietly(scenario), 3)
  expect rollout.candidates == [1]

  written = flood([essential("area", "marsh"), one_hop("battery", "80")])
  var afresh = Flood(rollout, 0, written)
  expect afresh.spread(rollout.mesh.versions) == [[authors_copy], [], [], []]
  expect afresh.spread(rollout.versions_with([1]))
    == [[authors_copy], [authors_copy], [authors_copy], []]
  expect afresh.copies_of([authors_copy]) == [written]
}

test "a stripped copy goes on where the fuller one has used up its hops" {
  scenario = parse("""
    field battery one-hop versions 2+ renewed
    {detour(2)}
    relay barn version 2
    link farm barn
    """)
  rollout = Rollout(scenario, run_quietly(scenario), 2)
  (battery, limit) = (one_hop("battery", "80"), each(2, 3, 4))
  var afresh = Flood(rollout, 0, limited([battery], 0, HopLimit(limit)))
  at_barn = afresh.spread(rollout.mesh.versions)[rollout.mesh.id_of("barn")]
  expect afresh.copies_of(at_barn) == match limit {
    2 => []
    3 => [flood([])]
    else => [flood([battery])]
  }
}

// The copies of each list are as full as those of the other.
fn are_as_full(some_copies: [NoticeCopy], others: [NoticeCopy]) -> Bool {
  some_copies.all(held => others.any(other => other.covers(held)))
    and others.all(other => some_copies.any(held => held.covers(other)))
}

test "a flood ends as a real run does, whatever is lost and whatever it spread before" (seed: Int) {
  set_time_limit(120s)
  var rng = random.new(seed)
  for round in 0..20 {
    world = steady_world(edit rng, if round < 10 { :jumbled } else { :detours })
    scenario = parse(world.text)
    outcome = run_quietly(scenario, seed)
    rollout = Rollout(scenario, outcome, Version(rng.between(1, 4)))
    for notice in world.notices {
      var afresh = Flood(rollout, notice.author, notice.first_copy())
      _ = afresh.spread(rollout.versions_with(rollout.candidates))
      for relay, shelf in afresh.spread(rollout.mesh.versions) {
        got = outcome.delivered("r{relay}", notice.name)
          .map(delivery => NoticeCopy { ..delivery.contents, hops: none })
        expect are_as_full(afresh.copies_of(shelf), got)
      }
    }
  }
}

// A plan spreads a notice thousands of times, and is only quick if the same few copies recur.
test "a limit that stops nothing gives a flood no more to work out" (seed: Int) {
  set_time_limit(120s)
  var rng = random.new(seed)
  for _ in 0..10 {
    world = steady_world(edit rng)
    scenario = parse(world.text)
    rollout = Rollout(scenario, run_quietly(scenario, seed), Version(rng.between(1, 4)))
    for notice in world.notices {
      counts: [HopCount?; 2] = [
        none,
        HopCount { limit: HopLimit(rng.between(1000, max_hop_limit)) },
      ]
      work = counts.map(hops => {
        var afresh = Flood(rollout, notice.author, NoticeCopy { ..notice.first_copy(), hops })
        _ = afresh.spread(rollout.mesh.versions)
        _ = afresh.spread(rollout.versions_with(rollout.candidates))
        (afresh.catalog.copies.size, afresh.catalog.adapted.size)
      })

      expect work[0] == work[1]
    }
  }
}
