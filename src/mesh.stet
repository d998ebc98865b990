// The network as a run leaves it. Its relays and versions are numbered, since the search for a plan
// goes over it thousands of times.
import ./forwarding { Abilities }
import ./network { Outcome }
import ./scenario { Scenario }
import ./standard { Version }

// A relay's place among the `relay` lines.
pub type RelayId = Size

// A version's place in a mesh's `abilities`. Versions that can do just the same share one.
pub type VersionId = Size

pub type Mesh {
  pub readonly names: Set<Text>,
  pub readonly versions: List<VersionId>,       // by relay
  pub readonly neighbors: List<List<RelayId>>,  // by relay, over the links that aren't cut
  pub readonly abilities: List<Abilities>,
  pub readonly target: VersionId,          // the version to upgrade to
  pub readonly candidates: List<RelayId>,  // the relays below it
}

pub fn Mesh.new(scenario: Scenario, outcome: Outcome, target: Version) -> Mesh {
  names = Set.of(outcome.versions.keys())
  versions = outcome.versions.values()
  var abilities = List<Abilities>(), ids = Map<Version, VersionId>()
  for version in Set.of(versions + [target]) {
    own = scenario.standard.abilities(version)
    ids[version] = abilities.find(own) else abilities.size
    abilities.push_unique(own)
  }

  var neighbors = List.filled(names.size, List<RelayId>())
  for link, _ in scenario.links {
    if outcome.cut_links.has(link) { continue }
    (a, b) = (place_in(names, link.0), place_in(names, link.1))
    neighbors[a].push(b)
    neighbors[b].push(a)
  }

  Mesh {
    names,
    versions: versions.map(version => ids[version]),
    neighbors,
    abilities,
    target: ids[target],
    candidates: List
      .filled_by(names.size, relay => RelayId(relay))
      .filter(relay => versions[relay] < target),
  }
}

pub fn Mesh.id_of(self, name: Text) -> RelayId { place_in(@names, name) }

pub fn Mesh.names_of(self, relays: [RelayId]) -> List<Text> {
  relays.map(relay => @names.key_at(relay))
}

pub fn Mesh.understood(self, version: VersionId) -> read Set<Text> {
  @abilities[version].understood
}

// Each relay's version, once these have been upgraded.
pub fn Mesh.versions_with(self, upgrades: [RelayId]) -> List<VersionId> {
  var versions = copy @versions
  for relay in upgrades { versions[relay] = @target }
  versions
}

pub fn place_in<K: Key>(keys: Set<K>, key: K) -> Size {
  keys.position(key) else panic("the key has been added")
}
