// Chooses which relays to upgrade. An upgrade may only help, or only be harmless, along with
// others, so the best plan can only be found by trying them all.
import ./mesh { RelayId }

// This limit is promised in README.md.
pub const max_candidates_for_best = 12

// A harmless set of upgrades, in the order of the `relay` lines, and how many wants it meets.
pub data Choice { upgrades: List<RelayId>, met: Size }

// The candidates are in order. `judge` returns how many wants some upgrades meet, or none if they
// do harm, which it never says of no upgrades. `near_change` returns the relays that are worth
// another try after going from some upgrades to others, and only decides the order of the tries.
pub fn choose(
  candidates: [RelayId],
  judge: fn([RelayId]) -> Size?,
  near_change: fn([RelayId], [RelayId]) -> Set<RelayId>,
) -> Choice {
  claim judge(result.upgrades) == result.met

  chosen = if candidates.size <= max_candidates_for_best {
    best_of(subsets(candidates)
      .filter_map(upgrades => Choice { upgrades, met: try judge(upgrades) }))
  } else {
    improve(candidates, judge, near_change)
  }

  chosen else panic("it's harmless to upgrade nobody")
}

fn subsets(candidates: [RelayId]) -> List<List<RelayId>> {
  // None is missed, whichever candidates are picked.
  claim every picked: Set<RelayId> { result.has(candidates.filter(relay => picked.has(relay))) }

  var found: List<List<RelayId>> = [[]]
  for relay in candidates { found += found.map(subset => subset + [relay]) }

  found
}

fn best_of(choices: [Choice]) -> Choice? {
  claim (result is none) == choices.is_empty()
  claim if result is some(best) { choices.has(best) }

  // The most wants win, then the fewest upgrades, and then the earliest relays.
  claim if result is some(best) {
    every other in choices {
      other.met <= best.met
        and if other.met == best.met {
          best.upgrades.size <= other.upgrades.size
            and if best.upgrades.size == other.upgrades.size { best.upgrades <= other.upgrades }
        }
    }
  }

  choices.min_by(choice => (-choice.met, choice.upgrades.size, choice.upgrades[..]))
}

// Starts with all the candidates, or with none if that's harmful, and adds or drops one at a time
// until no such change is better. Each meets more wants, or as many with fewer upgrades, so it
// ends.
fn improve(
  candidates: [RelayId],
  judge: fn([RelayId]) -> Size?,
  near_change: fn([RelayId], [RelayId]) -> Set<RelayId>,
) -> Choice? {
  claim if result is some(chosen) { judge(chosen.upgrades) == chosen.met }
  claim if result is some(chosen) and judge(candidates) is some(met) { chosen.met >= met }
  claim if result is some(chosen) {
    every relay in candidates {
      gains_nothing(chosen, toggled(chosen.upgrades, relay), judge)
    }
  }

  var best = if judge(candidates) is some(met) {
    Choice { upgrades: candidates, met }
  } else {
    Choice { upgrades: [], met: try judge([]) }
  }

  // An upgrade often only helps after its neighbor's, so those near a change are tried next. Going
  // over them all again would take a pass for each step against the order of the lines.
  var to_try = copy candidates, no_better = Set<RelayId>()
  while not to_try.is_empty() {
    invariant if to_try.is_empty() {
      every relay in candidates { no_better.has(relay) }
    }

    before = copy best.upgrades
    for relay in to_try {
      invariant every done in no_better { gains_nothing(best, toggled(best.upgrades, done), judge) }

      upgrades = toggled(best.upgrades, relay)
      if judge(upgrades) is some(met) and (-met, upgrades.size) < (-best.met, best.upgrades.size) {
        best = Choice { upgrades, met }
        no_better.clear()
      } else {
        no_better.add(relay)
      }
    }

    near = near_change(before, best.upgrades)
    untried = candidates.filter(relay => not no_better.has(relay))
    to_try = untried.filter(relay => near.has(relay))
    if to_try.is_empty() { to_try = untried }
  }

  best
}

// Whether these upgrades would do harm, or meet fewer wants, or meet as many without being fewer.
spec fn gains_nothing(chosen: Choice, upgrades: [RelayId], judge: fn([RelayId]) -> Size?) -> Bool {
  met = judge(upgrades) else return true
  met < chosen.met or (met == chosen.met and upgrades.size >= chosen.upgrades.size)
}

fn toggled(upgrades: [RelayId], relay: RelayId) -> List<RelayId> {
  claim every other: RelayId {
    result.has(other) == (upgrades.has(other) != (other == relay))
  }

  claim if upgrades.has(relay) { result.size < upgrades.size } else { result.size > upgrades.size }

  if upgrades.has(relay) {
    upgrades.filter(other => other != relay)
  } else {
    (upgrades + [relay]).sorted()
  }
}
