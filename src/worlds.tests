// Random small scenarios, kept as plain data for a model to read, and written out for the program.
import random { Rng }
import ./notices { Field, Kind }

// The author, r0, starts on this version, which understands every field.
pub const newest = 4

pub data WorldField { name: Text, kind: Kind, versions: List<Int>, is_renewed: Bool }

// With `only`, the rule turns that value into "z". Without it, the rule keeps any value.
pub data WorldRule { from: Text, to: Text, versions: List<Int>, only: Text? }

pub data World {
  fields: List<WorldField> = [],
  rules: List<WorldRule> = [],
  versions: List<Int> = [],  // of r0, r1 and so on
  links: List<(Int, Int)> = [],
  written: List<Field> = [],
  text: Text = "",
}

fn some_versions(edit rng: Rng) -> List<Int> {
  var versions = List<Int>()
  for version in 1..newest {
    if rng.chance(0.6) { versions.push(version) }
  }

  versions + [newest]
}

fn listed(versions: [Int]) -> Text { versions.map(version => "{version}").join(",") }

fn World.add_field(edit self, edit rng: Rng, name: Str, kind: Kind) {
  field = WorldField {
    name,
    kind,
    versions: some_versions(edit rng),
    is_renewed: kind == :one_hop and rng.chance(0.7),
  }

  ending = if field.is_renewed { " renewed" } else { "" }
  @text.add("field {name} {kind.word} versions {listed(field.versions)}{ending}\n")
  for other in @fields.filter(other => other.kind == kind) {
    @maybe_add_rule(edit rng, name, other.name)
    @maybe_add_rule(edit rng, other.name, name)
  }

  @fields.push(field)
  if rng.chance(0.5) {
    @written.push(Field { name, kind, value: if rng.chance(0.7) { ['a'] } else { ['b'] } })
  }
}

fn World.maybe_add_rule(edit self, edit rng: Rng, from: Str, to: Str) {
  if rng.chance(0.6) { return }
  rule = WorldRule {
    from,
    to,
    versions: some_versions(edit rng),
    only: if rng.chance(0.4) { "a" } else { none },
  }

  values = if rule.only is some(value) { " \"{value}\"=\"z\"" } else { "" }
  @text.add("translate {from} to {to} versions {listed(rule.versions)}{values}\n")
  @rules.push(rule)
}

// A world in which r0 sends the notice "flood" at tick 10, and nothing changes.
pub fn steady_world(edit rng: Rng) -> World {
  var world = World {}
  for kind in Kind.all {
    for n in 0..3 { world.add_field(edit rng, "{kind.name}{n}", kind) }
  }

  for relay in 0..rng.between(2, 7) {
    world.versions.push(if relay == 0 { newest } else { rng.between(1, newest) })
    world.text.add("relay r{relay} version {world.versions[relay]}\n")
    for other in 0..relay {
      if rng.chance(0.5) { continue }
      world.links.push((other, relay))
      world.text.add("link r{other} r{relay} loss {rng.below(50)}% delay 0-{rng.below(9)}\n")
    }
  }

  fields = world.written.map(field => "{field.name}=\"{field.value.utf8_lossy()}\"")
  world.text.add("at 10 send flood from r0 {fields.join(" ")}\n")
  world
}

// The same, with upgrades, rollbacks, cuts and mends while the notice spreads.
pub fn changing_world(edit rng: Rng) -> World {
  var world = steady_world(edit rng)
  for _ in 0..rng.below(10) {
    at = rng.between(10, 50)
    if rng.chance(0.4) and rng.choice(world.links) is some((a, b)) {
      world.text.add("at {at} cut r{a} r{b}\n")
      if rng.chance(0.7) { world.text.add("at {at + rng.below(20)} mend r{a} r{b}\n") }
    } else {
      world.text.add(
        "at {at} upgrade r{rng.below(world.versions.size)} to {rng.between(1, newest)}\n"
      )
    }
  }

  world
}

pub fn World.understands(self, version: Int, name: Str) -> Bool {
  @fields.any(field => field.name == name and field.versions.has(version))
}

pub fn World.renews(self, version: Int, name: Str) -> Bool {
  @understands(version, name) and @fields.any(field => field.name == name and field.is_renewed)
}

// Each link, in both directions.
pub fn World.hops(self) -> List<(Int, Int)> { @links + @links.map(((a, b)) => (b, a)) }

// Whether links join the author to this relay.
pub fn World.has_route_to(self, relay: Int) -> Bool {
  var reached: List<Int> = [0]
  for _ in @versions {
    for (a, b) in @hops() {
      if reached.has(a) { reached.push_unique(b) }
    }
  }

  reached.has(relay)
}
