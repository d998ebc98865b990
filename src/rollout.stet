// A version that's to be rolled out, and the relays that could be upgraded to it.
import ./mesh { Mesh, RelayId, VersionId }
import ./network { Outcome }
import ./scenario { Scenario }
import ./standard { Version }

pub type Rollout {
  pub readonly mesh: Mesh,                 // with no cut links
  pub readonly candidates: List<RelayId>,  // the relays below the target
  target: VersionId,
}

pub fn Rollout.new(scenario: Scenario, outcome: Outcome, target: Version) -> Rollout {
  // A plan goes over the mesh thousands of times, so it's worth leaving out what can't matter.
  var mesh = Mesh(scenario, outcome)
  mesh.drop_cut_links()
  mesh.merge_like_versions()

  target_id = mesh.add_version(scenario.standard.abilities(target))
  below = outcome.versions.keys().filter(relay => outcome.versions[relay] < target)
  candidates = below.map(relay => mesh.id_of(relay))
  Rollout { mesh, candidates, target: target_id }
}

// Each relay's version, once these have been upgraded.
pub fn Rollout.versions_with(self, upgrades: [RelayId]) -> List<VersionId> {
  var versions = copy @mesh.versions
  for relay in upgrades { versions[relay] = @target }
  versions
}
