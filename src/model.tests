// Whole runs, against a plain model that has no messages and no losses, and never discards a copy.
import random
import ./network { Outcome, run }
import ./notices { Field }
import ./scenario { ends, parse }
import ./worlds { World, changing_world, steady_world }

const worlds_per_seed = 10

fn can_act(world: World, version: Int, fields: [Field]) -> Bool {
  fields.all(field => field.kind != :essential or world.understands(version, field.name))
}

// Tries every chain of one rule, then every chain of two, and so on. There are three fields of a
// kind, with two values each, so a longer chain than these would go in a circle.
fn model_translation(world: World, from: Int, to: Int, field: Field) -> Field? {
  var forms: List<Field> = [
    Field { ..field, translated_from: field.translated_from else field.name },
  ]
  for _ in 0..6 {
    var next = List<Field>()
    for form in forms {
      for rule in world.rules {
        if rule.from != form.name or not rule.versions.has(from) { continue }
        if rule.only is some(value) and value.bytes != form.value { continue }
        next.push(Field {
          ..form,
          name: rule.to,
          value: if rule.only is none { form.value } else { ['z'] },
        })
      }
    }

    if next.first_where(form => world.understands(to, form.name)) is some(found) { return found }
    forms = next
  }

  none
}

// What a relay on the version `from` sends to one on the version `to`.
fn model_hop(world: World, from: Int, to: Int, is_author: Bool, held: [Field]) -> List<Field>? {
  if not can_act(world, from, held) { return none }
  var sent = Set<Field>()
  for field in held {
    is_own = is_author and world.written.has(field)
    if field.kind == :one_hop and not is_own and not world.renews(from, field.name) { continue }
    is_familiar = world.understands(to, field.name)
    if is_familiar or field.kind != :essential { sent.add(field) }
    if is_familiar { continue }
    match model_translation(world, from, to, field) {
      some(restated) => sent.add(restated)
      none => if field.kind == :essential { return none }
    }
  }

  sent.keys().sorted_by(field => "{field}")
}

// Every copy that each relay can get.
fn model_copies(world: World) -> List<List<List<Field>>> {
  var copies = List.filled(world.versions.size, List<List<Field>>())
  copies[0].push(world.written)
  loop {
    before = copy copies
    for (a, b) in world.hops() {
      for held in before[a] {
        sent = model_hop(world, world.versions[a], world.versions[b], a == 0, held) else continue
        copies[b].push_unique(sent)
      }
    }

    if copies == before { return copies }
  }
}

fn delivered(outcome: Outcome, relay: Int) -> List<List<Field>> {
  outcome.delivered("r{relay}", "flood").map(delivery => delivery.contents.fields)
}

fn is_within(fields: [Field], copies: [List<Field>]) -> Bool {
  copies.any(held => fields.all(field => held.has(field)))
}

test "losses and delays never change what each relay gets in the end" (seed: Int) {
  set_time_limit(120s)
  var rng = random.new(seed)
  for _ in 0..worlds_per_seed {
    world = steady_world(edit rng)
    outcome = run(parse(world.text), seed, none, (_, _) => {})
    for relay, possible in model_copies(world) {
      got = delivered(outcome, relay)
      expect possible.all(fields => is_within(fields, got))
      expect got.all(fields => possible.any(other => Set.of(other) == Set.of(fields)))
    }
  }
}

fn check_delivery(world: World, relay: Str, version: Int, fields: [Field]) {
  expect can_act(world, version, fields)
  for field in world.written {
    if field.kind == :pass_along { expect fields.has(field) }
    if field.kind == :essential {
      expect fields.any(
        form => form == field or (form.kind == :essential and form.translated_from == field.name)
      )
    }
  }

  is_near = relay == "r0" or world.links.any(((a, b)) => a == 0 and "r{b}" == relay)
  for field in fields.filter(field => field.translated_from is none) {
    expect world.written.has(field)
    expect field.kind != :one_hop or is_near or world.renews(worlds.newest, field.name)
  }
}

test "the rules hold through upgrades, rollbacks and cuts, and nothing is left unsent" (seed: Int) {
  set_time_limit(120s)
  var rng = random.new(seed)
  for _ in 0..worlds_per_seed {
    world = changing_world(edit rng)
    var versions =
      Map.of_pairs(List.filled_by(world.versions.size, n => ("r{n}", world.versions[n])))
    outcome = run(parse(world.text), seed, none, (_, happening) => match happening {
      :changed(:upgrade(relay, version)) => versions[relay] = version
      :delivered(relay, contents) => check_delivery(world, relay, versions[relay], contents.fields)
      else => {}
    })

    for (a, b) in world.hops() {
      if outcome.cut_links.has(ends("r{a}", "r{b}")) { continue }
      for held in delivered(outcome, a) {
        sent = model_hop(world, versions["r{a}"], versions["r{b}"], a == 0, held) else continue
        expect is_within(sent, delivered(outcome, b))
      }
    }
  }
}
