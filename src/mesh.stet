// The network as a run leaves it. Its relays and versions are numbered, since the searches for
// obstacles and for a plan go over it many times.
import ./forwarding { Abilities }
import ./network { Outcome }
import ./numbering { number_in }
import ./scenario { Scenario }
import ./standard { Version }

// A relay's place among the `relay` lines.
pub type RelayId = Size

// A version's place in a mesh's `abilities`.
pub type VersionId = Size

// A link, as it's seen from one end.
pub data Exit { to: RelayId, is_cut: Bool }

pub type Mesh {
  names: Set<Text>,
  pub readonly versions: List<VersionId>,   // by relay
  pub readonly exits: List<List<Exit>>,     // by relay, in the order of the `link` lines
  pub readonly abilities: List<Abilities>,  // by version
}

pub fn Mesh.new(scenario: Scenario, outcome: Outcome) -> Mesh {
  var in_use = Set<Version>()
  versions = outcome.versions.map((_, version) => number_in(edit in_use, version))
  var mesh = Mesh {
    names: Set.of(outcome.versions.keys()),
    versions,
    exits: List.filled(outcome.versions.size, List<Exit>()),
    abilities: in_use.map(version => scenario.standard.abilities(version)),
  }

  for link, _ in scenario.links {
    (a, b) = (mesh.id_of(link.0), mesh.id_of(link.1))
    is_cut = outcome.cut_links.has(link)
    mesh.exits[a].push(Exit { to: b, is_cut })
    mesh.exits[b].push(Exit { to: a, is_cut })
  }

  mesh
}

pub fn Mesh.relay_count(self) -> Size { @names.size }

pub fn Mesh.id_of(self, name: Str) -> RelayId {
  @names.position(name) else panic("a scenario only names its own relays")
}

pub fn Mesh.name_of(self, relay: RelayId) -> Str { @names.key_at(relay) }

pub fn Mesh.names_of(self, relays: [RelayId]) -> List<Text> { relays.map(relay => @name_of(relay)) }

pub fn Mesh.understood(self, version: VersionId) -> read Set<Text> {
  @abilities[version].understood
}

// Returns a version with these abilities, which is only a new one if none has them yet.
pub fn Mesh.add_version(edit self, take abilities: Abilities) -> VersionId {
  if @abilities.find(abilities) is some(version) { return version }
  @abilities.push(abilities)
  @abilities.size - 1
}

// Makes one version of those that can do just the same.
pub fn Mesh.merge_like_versions(edit self) {
  var merged = List<VersionId>()
  for abilities in replace(edit @abilities, []) { merged.push(@add_version(abilities)) }
  for edit version in @versions { version = merged[version] }
}

pub fn Mesh.drop_cut_links(edit self) {
  for edit exits in @exits { exits.retain(exit => not exit.is_cut) }
}
