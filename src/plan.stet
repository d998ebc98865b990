// Which relays to put on a version, so that those already on it get the most, and nobody is harmed.
import ./coverage { sent_notices }
import ./flood { Flood }
import ./mesh { RelayId }
import ./network { Outcome }
import ./rollout { Rollout }
import ./scenario { Scenario }
import ./search { Choice, choose, max_candidates_for_best }
import ./standard { Version }
import ./trial { Shortfall, Trial, trial_of }

pub data Plan {
  target: Version,
  upgrades: List<Text>,
  is_best: Bool,  // whether every other plan was tried
  want_count: Size,
  met_now: Size,
  met: Size,
  harmful_to_add: List<Text>,
  notices: Map<Text, Prospect>,  // in the order that they were sent
}

// What would become of a notice under the plan.
pub type Prospect = left_out | judged(List<Shortfall>)

// By notice. One that's left out has no trial.
type Trials = Map<Text, Trial>

pub fn make_plan(scenario: Scenario, outcome: Outcome, target: Version) -> Plan {
  rollout = Rollout(scenario, outcome, target)
  sent = sent_notices(scenario, outcome)
  var trials: Trials = Map()
  for coverage in sent {
    if trial_of(rollout, coverage) is some(trial) { trials[coverage.written.notice] = trial }
  }

  chosen = choose_upgrades(rollout, edit trials)
  harmful = rollout.candidates.filter(relay => {
    not chosen.upgrades.has(relay)
      and wants_met(rollout, edit trials, copy chosen.upgrades + [relay]) is none
  })

  versions = rollout.versions_with(chosen.upgrades)
  var notices = Map<Text, Prospect>()
  for coverage in sent {
    notice = coverage.written.notice
    notices[notice] = if edit trials.get(notice) is some(trial) {
      :judged(trial.shortfalls(versions))
    } else {
      :left_out
    }
  }

  Plan {
    target,
    upgrades: rollout.mesh.names_of(chosen.upgrades),
    is_best: rollout.candidates.size <= max_candidates_for_best,
    want_count: trials.map((_, trial) => trial.want_count()).sum(),
    met_now: wants_met(rollout, edit trials, []) else panic("it's harmless to upgrade nobody"),
    met: chosen.met,
    harmful_to_add: rollout.mesh.names_of(harmful),
    notices,
  }
}

fn choose_upgrades(rollout: Rollout, edit trials: Trials) -> Choice {
  // Spreading a flood adds to its caches, and two closures can't both edit one value. So the second
  // has floods of its own, which give the same answers as the trials' do.
  var floods = trials.map((_, trial) => trial.flood)
  choose(
    rollout.candidates,
    upgrades => wants_met(rollout, edit trials, upgrades),
    (before, after) => near_change(rollout, edit floods, before, after),
  )
}

// How many wants are met over all the notices, or none if the upgrades do harm for any of them.
fn wants_met(rollout: Rollout, edit trials: Trials, upgrades: [RelayId]) -> Size? {
  versions = rollout.versions_with(upgrades)
  var met: Size = 0
  for _, edit trial in trials { met += try trial.wants_met(versions) }
  met
}

// The relays whose version or copies differ between two plans, and their neighbors.
fn near_change(
  rollout: Rollout,
  edit floods: List<Flood>,
  before: [RelayId],
  after: [RelayId],
) -> Set<RelayId> {
  (old_versions, new_versions) = (rollout.versions_with(before), rollout.versions_with(after))
  var changed =
    Set.of(rollout.candidates.filter(relay => old_versions[relay] != new_versions[relay]))
  for edit flood in floods {
    had = flood.spread(old_versions)
    for relay, shelf in flood.spread(new_versions) {
      if shelf.sorted() != had[relay].sorted() { changed.add(relay) }
    }
  }

  Set.of(changed.keys().flat_map(relay => rollout.mesh.exits[relay].map(exit => exit.to) + [relay]))
}
