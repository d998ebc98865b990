// Random small scenarios, kept as plain data for a model to read, and written out for the program.
import codec
import random { Rng }
import ./notices { Field, HopCount, HopLimit, Kind, NoticeCopy }

// Any version may lack any field or rule, so even the newest may have retired some.
const newest = 4

pub data WorldField { name: Text, kind: Kind, versions: List<Int>, is_renewed: Bool }

// With no pairs of values, the rule keeps any value.
pub data WorldRule { from: Text, to: Text, versions: List<Int>, pairs: List<(List<u8>, List<u8>)> }

pub data WorldNotice { name: Text, author: Int, written: List<Field>, limit: HopLimit? }

// The copy that its author writes.
pub fn WorldNotice.first_copy(self) -> NoticeCopy {
  NoticeCopy { notice: @name, fields: @written, hops: @limit.map(limit => HopCount { limit }) }
}

// Whether a copy may cross this many links.
pub fn WorldNotice.allows(self, links: Int) -> Bool { links <= (@limit else links) }

pub fn WorldNotice.written_by(self, relay: Int) -> [Field] {
  if relay == @author { @written } else { [] }
}

// Whether the author wrote a field of this name, with other bytes.
pub fn WorldNotice.is_contradicted_by(self, form: Field) -> Bool {
  @written.first_where(field => field.name == form.name) is some(own) and own.value != form.value
}

// In a world of generations, few fields are retired and few routes go around a relay, so upgrades
// are often of use. A world of detours is a ring with few shortcuts, so its routes differ in
// length.
pub type Shape = jumbled | generations | detours

pub data World {
  shape: Shape,
  values: List<List<u8>>,  // all that its notices and rules use, which are few so that they meet
  fields: List<WorldField> = [],
  rules: List<WorldRule> = [],
  versions: List<Int> = [],  // that r0, r1 and so on start on
  links: List<(Int, Int)> = [],
  notices: List<WorldNotice> = [],
  text: Text = "",
}

fn some_versions(edit rng: Rng) -> List<Int> {
  var versions: List<Int> = [rng.between(1, newest)]
  for version in 1..=newest {
    if rng.chance(0.6) { versions.push_unique(version) }
  }

  versions
}

fn World.versions_for_field(self, edit rng: Rng) -> List<Int> {
  if @shape is :jumbled or rng.chance(0.15) { return some_versions(edit rng) }
  first = rng.between(1, newest)
  List.filled_by(newest + 1 - first, later => first + later)
}

// Any bytes, from none to a few hundred. Two of the values only differ at the very end.
fn some_values(edit rng: Rng) -> List<List<u8>> {
  stem = rng.bytes(rng.below(if rng.chance(0.2) { 400 } else { 30 }))
  [stem + [0], stem + [0xff], rng.bytes(rng.below(3))]
}

fn World.some_value(self, edit rng: Rng) -> List<u8> { @values[rng.below(@values.size)] }

fn in_hex(value: [u8]) -> Text { "0x{codec.hex(value)}" }

fn listed(versions: [Int]) -> Text { versions.map(version => "{version}").join(",") }

fn World.add_field(edit self, edit rng: Rng, name: Str, kind: Kind) {
  field = WorldField {
    name,
    kind,
    versions: @versions_for_field(edit rng),
    is_renewed: kind == :one_hop and rng.chance(0.7),
  }

  ending = if field.is_renewed { " renewed" } else { "" }
  @text.add("field {name} {kind.word} versions {listed(field.versions)}{ending}\n")
  for other in @fields.filter(other => other.kind == kind) {
    // A scenario is refused if a field that isn't renewed has a translation that is.
    if field.is_renewed or not other.is_renewed { @add_rules(edit rng, name, other.name) }
    if other.is_renewed or not field.is_renewed { @add_rules(edit rng, other.name, name) }
  }

  @fields.push(field)
}

// Two rules may join the same fields, for different versions or values.
fn World.add_rules(edit self, edit rng: Rng, from: Str, to: Str) {
  while rng.chance(0.35) {
    var pairs = List<(List<u8>, List<u8>)>()
    if rng.chance(0.5) {
      for value in Set.of(@values) {
        if rng.chance(0.6) { pairs.push((value, @some_value(edit rng))) }
      }
    }

    rule = WorldRule { from, to, versions: some_versions(edit rng), pairs }
    values = pairs.map(((value, restated)) => " {in_hex(value)}={in_hex(restated)}").join("")
    @text.add("translate {from} to {to} versions {listed(rule.versions)}{values}\n")
    @rules.push(rule)
  }
}

fn world_without_steps(edit rng: Rng, shape: Shape) -> World {
  var world = World { shape, values: some_values(edit rng) }
  for kind in Kind.all {
    for n in 0..3 { world.add_field(edit rng, "{kind.name}{n}", kind) }
  }

  relay_count = rng.between(if shape is :jumbled { 2 } else { 6 }, 7)
  for relay in 0..relay_count {
    world.versions.push(rng.between(1, newest))
    world.text.add("relay r{relay} version {world.versions[relay]}\n")
    for other in 0..relay {
      is_linked = match shape {
        :jumbled => not rng.chance(0.5)
        :generations => other == relay - 1 or rng.chance(0.1)
        :detours => other == relay - 1 or relay - other == relay_count - 1 or rng.chance(0.1)
      }

      if not is_linked { continue }
      world.links.push((other, relay))
      world.text.add("link r{other} r{relay} loss {rng.below(50)}% delay 0-{rng.below(9)}\n")
    }
  }

  world
}

// Any relay writes a notice, with some of the fields that it understands by then, in any order.
// Some have a hop limit, which may be too high to matter.
fn World.add_notice(edit self, edit rng: Rng, at: Int, versions: [Int]) {
  author = rng.below(versions.size)
  var written = List<Field>()
  for field in @fields {
    if not field.versions.has(versions[author]) or rng.chance(0.4) { continue }
    written.push(Field { name: field.name, kind: field.kind, value: @some_value(edit rng) })
  }

  rng.shuffle(edit written)
  name = "n{@notices.size}"
  fields = written.map(field => "{field.name}={in_hex(field.value)}")
  limit = if @shape is :detours and rng.chance(0.6) {
    HopLimit.of(rng.between(3, 5))
  } else if rng.chance(0.4) {
    HopLimit.of(rng.between(1, versions.size))
  } else {
    none
  }

  hops = limit.map(most => " hops {most}") else ""
  @text.add("at {at} send {name} from r{author}{hops} {fields.join(" ")}\n")
  @notices.push(WorldNotice { name, author, written, limit })
}

// A world in which up to three notices spread at about the same time, and nothing changes.
pub fn steady_world(edit rng: Rng, shape: Shape = :jumbled) -> World {
  var world = world_without_steps(edit rng, shape)
  for _ in 0..rng.between(1, 3) { world.add_notice(edit rng, rng.below(15), world.versions) }
  world
}

// The same, with upgrades, rollbacks, cuts and mends before, between and after the notices.
pub fn changing_world(edit rng: Rng, shape: Shape = :jumbled) -> World {
  var world = world_without_steps(edit rng, shape), versions = copy world.versions, at = 0
  for _ in 0..rng.between(1, 3) {
    at = world.add_changes(edit rng, at, edit versions)
    world.add_notice(edit rng, at, versions)
  }

  _ = world.add_changes(edit rng, at, edit versions)
  world
}

// Adds changes from the tick `start` on, several of which may share a tick. Returns the last tick.
fn World.add_changes(edit self, edit rng: Rng, start: Int, edit versions: List<Int>) -> Int {
  var at = start
  for _ in 0..rng.below(10) {
    at += rng.below(8)
    if rng.chance(0.4) and rng.choice(@links) is some((a, b)) {
      @text.add("at {at} cut r{a} r{b}\n")
      if rng.chance(0.7) { @text.add("at {at + rng.below(20)} mend r{a} r{b}\n") }
    } else {
      relay = rng.below(versions.size)
      versions[relay] = rng.between(1, newest)
      @text.add("at {at} upgrade r{relay} to {versions[relay]}\n")
    }
  }

  at
}

pub fn World.understands(self, version: Int, name: Str) -> Bool {
  @fields.any(field => field.name == name and field.versions.has(version))
}

pub fn World.renews(self, version: Int, name: Str) -> Bool {
  @understands(version, name) and @fields.any(field => field.name == name and field.is_renewed)
}

pub fn World.links_both_ways(self) -> List<(Int, Int)> { @links + @links.map(((a, b)) => (b, a)) }

pub fn World.goes_far(self, field: Field) -> Bool {
  field.kind != :one_hop
    or @fields.any(defined => defined.name == field.name and defined.is_renewed)
}

// Whether a field is meant to reach this relay, if every relay on the way understands it.
pub fn World.is_meant_for(self, notice: WorldNotice, field: Field, relay: Int) -> Bool {
  @goes_far(field) or relay == notice.author or @links_both_ways().has((notice.author, relay))
}

// Whether some route joins them, of no more than `max_links`.
pub fn World.has_route(self, from: Int, to: Int, max_links: Int? = none) -> Bool {
  var reached: List<Int> = [from]
  for _ in 0..(max_links else @versions.size) {
    before = copy reached
    for (a, b) in @links_both_ways() {
      if before.has(a) { reached.push_unique(b) }
    }
  }

  reached.has(to)
}

// The number in a name such as r2 or n0.
pub fn number_of(name: Str) -> Int { name[1..].to_int() else panic("not a world's name") }
