// Chooses which relays to upgrade. An upgrade may only help, or only be harmless, along with
// others, so the best plan can only be found by trying them all.
import ./mesh { RelayId }

// This limit is promised in README.md.
pub const max_candidates_for_best = 12

// A harmless set of upgrades, in the order of the `relay` lines, and how many wants it meets.
pub data Choice { upgrades: List<RelayId>, met: Size }

// The candidates are in order. `judge` returns how many wants some upgrades meet, or none if they
// do harm, which it never says of no upgrades.
pub fn choose(candidates: [RelayId], judge: fn([RelayId]) -> Size?) -> Choice {
  chosen = if candidates.size <= max_candidates_for_best {
    best_of(subsets(candidates)
      .filter_map(upgrades => Choice { upgrades, met: try judge(upgrades) }))
  } else {
    improve(candidates, judge)
  }

  chosen else panic("it's harmless to upgrade nobody")
}

fn subsets(candidates: [RelayId]) -> List<List<RelayId>> {
  var found: List<List<RelayId>> = [[]]
  for relay in candidates { found += found.map(subset => subset + [relay]) }
  found
}

fn best_of(choices: [Choice]) -> Choice? {
  choices.min_by(choice => (-choice.met, choice.upgrades.size, choice.upgrades[..]))
}

// Starts with all the candidates, or with none if that's harmful, and adds or drops one at a time
// until no such change is better. Each meets more wants, or as many with fewer upgrades, so it
// ends.
fn improve(candidates: [RelayId], judge: fn([RelayId]) -> Size?) -> Choice? {
  var best = if judge(candidates) is some(met) {
    Choice { upgrades: candidates, met }
  } else {
    Choice { upgrades: [], met: try judge([]) }
  }

  loop {
    before = copy best
    for relay in candidates {
      upgrades = toggled(best.upgrades, relay)
      met = judge(upgrades) else continue
      if (-met, upgrades.size) < (-best.met, best.upgrades.size) { best = Choice { upgrades, met } }
    }

    if best == before { return best }
  }
}

fn toggled(upgrades: [RelayId], relay: RelayId) -> List<RelayId> {
  if upgrades.has(relay) {
    upgrades.filter(other => other != relay)
  } else {
    (upgrades + [relay]).sorted()
  }
}
