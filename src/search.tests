import random

fn relays(count: Size) -> List<RelayId> { List.filled_by(count, relay => RelayId(relay)) }

fn choose_plainly(candidates: [RelayId], judge: fn([RelayId]) -> Size?) -> Choice {
  choose(candidates, judge, (_, _) => Set())
}

// Meets one want for each group that's upgraded whole.
fn groups_served(groups: [List<RelayId>], upgrades: [RelayId]) -> Size {
  groups.count(group => group.all(relay => upgrades.has(relay)))
}

test "the most wants win, then the fewest upgrades, then the earliest relays" {
  groups: List<List<RelayId>> = [[0, 1, 2], [2, 3], [1, 5], [1, 4]]
  expect choose_plainly(relays(6), upgrades => groups_served(groups, upgrades))
    == Choice { upgrades: [0, 1, 2, 3, 4, 5], met: 4 }
  expect choose_plainly(relays(6), upgrades => min(groups_served(groups, upgrades), 1))
    == Choice { upgrades: [1, 4], met: 1 }
}

test "no candidates give no upgrades" {
  expect choose_plainly([], _ => 3) == Choice { upgrades: [], met: 3 }
}

test "a pair that only helps together is found among 12 candidates, but may be missed among 13" {
  count = each(12, 13)
  chosen = choose_plainly(relays(count), upgrades => {
    if upgrades.has(0) { none } else { groups_served([[5, 11]], upgrades) }
  })

  expect chosen.met == if count == 12 { 1 } else { 0 }
}

test "with many candidates, a long route is found by starting from them all" {
  expect choose_plainly(relays(40), upgrades => groups_served([[3, 9, 20, 39]], upgrades))
    == Choice { upgrades: [3, 9, 20, 39], met: 1 }
}

// A verdict with no pattern to it, which is the same each time that it's asked for.
fn any_verdict(seed: Int, upgrades: [RelayId]) -> Size? {
  var rng = random.new(seed +% upgrades.sum(relay => 1 << relay))
  if not upgrades.is_empty() and rng.chance(0.3) { none } else { rng.below(8) }
}

test "with many candidates, no one change is better, and nor is upgrading all" (seed: Int) {
  candidates = relays(each(13, 30))
  chosen = choose(
    candidates,
    upgrades => any_verdict(seed, upgrades),
    (_, after) => {
      var rng = random.new(seed +% after.size)
      Set.of(relays(40).filter(_ => rng.chance(0.2)))
    },
  )

  expect any_verdict(seed, chosen.upgrades) == chosen.met and chosen.upgrades.is_sorted()
  if any_verdict(seed, candidates) is some(met) { expect chosen.met >= met }
  for relay in candidates {
    if chosen.upgrades.has(relay) {
      met = any_verdict(seed, chosen.upgrades.filter(other => other != relay)) else continue
      expect met < chosen.met
    } else {
      met = any_verdict(seed, chosen.upgrades + [relay]) else continue
      expect met <= chosen.met
    }
  }
}

test "a chain of upgrades takes few tries, even against the order of the lines" {
  var tries = 0
  is_reversed = each(false, true)
  chosen = choose(
    relays(100),
    upgrades => {
      tries += 1
      chain = if is_reversed { relays(100)[1..].reversed() } else { copy relays(100)[1..] }
      if upgrades.has(0) {
        none
      } else {
        chain.find_where(relay => not upgrades.has(relay)) else 99
      }
    },
    (before, after) => Set.of(after
      .filter(relay => not before.has(relay))
      .flat_map(relay => { relays(100).filter(other => (other - relay).abs() <= 1) })),
  )

  expect chosen.met == 99 and tries < 600
}
