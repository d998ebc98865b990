// Whole runs, against a plain model that has no messages and no losses, and never discards a copy.
import random
import ./network { Happening, Outcome, run }
import ./notices { Field, NoticeCopy }
import ./runner { run_quietly }
import ./scenario { Ends, ends, parse }
import ./worlds { World, WorldNotice, changing_world, number_of, steady_world }

const worlds_per_seed = 10

pub fn can_act(world: World, version: Int, fields: [Field]) -> Bool {
  fields.all(field => field.kind != :essential or world.understands(version, field.name))
}

// Tries every chain of one rule, then every chain of two, and so on. There are three fields of a
// kind, with three values each, so a longer chain than these would go in a circle.
fn model_translation(world: World, from: Int, to: Int, field: Field) -> Field? {
  var forms: List<Field> = [
    Field { ..field, translated_from: field.translated_from else field.name },
  ]
  for _ in 0..9 {
    var next = List<Field>()
    for form in forms {
      for rule in world.rules {
        if rule.from != form.name or not rule.versions.has(from) { continue }
        if rule.pairs.is_empty() { next.push_unique(Field { ..form, name: rule.to }) }
        for (listed, value) in rule.pairs {
          if listed == form.value { next.push_unique(Field { ..form, name: rule.to, value }) }
        }
      }
    }

    if next.first_where(form => world.understands(to, form.name)) is some(found) { return found }
    forms = next
  }

  none
}

// What a relay on the version `from` sends to one on the version `to`.
// `own` has the fields that the sender wrote itself.
pub fn model_hop(world: World, from: Int, to: Int, own: [Field], held: [Field]) -> List<Field>? {
  if not can_act(world, from, held) { return none }
  var sent = Set<Field>()
  for field in held {
    if field.kind == :one_hop and not own.has(field) and not world.renews(from, field.name) {
      continue
    }

    is_familiar = world.understands(to, field.name)
    if is_familiar or field.kind != :essential { sent.add(field) }
    if is_familiar { continue }
    match model_translation(world, from, to, field) {
      some(restated) => sent.add(restated)
      none => if field.kind == :essential { return none }
    }
  }

  sent.keys().sorted_by(field => "{field}")
}

// Every copy that each relay can get. Each round takes the copies over one more link.
pub fn model_copies(world: World, notice: WorldNotice) -> List<List<List<Field>>> {
  var copies = List.filled(world.versions.size, List<List<Field>>())
  copies[notice.author].push(notice.written)
  var round = 1
  while notice.allows(round) {
    before = copy copies
    for (a, b) in world.links_both_ways() {
      for held in before[a] {
        sent = model_hop(world, world.versions[a], world.versions[b], notice.written_by(a), held)
          else continue
        copies[b].push_unique(sent)
      }
    }

    if copies == before { break }
    round += 1
  }

  copies
}

pub fn delivered(outcome: Outcome, relay: Int, notice: WorldNotice) -> List<List<Field>> {
  outcome.delivered("r{relay}", notice.name).map(delivery => delivery.contents.fields)
}

// `History` checks that the counts are true. With no limit, nothing is counted.
pub fn links_crossed(contents: NoticeCopy) -> Int { contents.hops?.crossed else 0 }

// An extra essential field would keep a copy from places that these fields can reach.
pub fn is_within(fields: [Field], copies: [List<Field>]) -> Bool {
  copies.any(
    held => fields.all(field => held.has(field))
      and held.all(field => field.kind != :essential or fields.has(field))
  )
}

test "losses and delays never change what each relay gets in the end" (seed: Int) {
  set_time_limit(120s)
  var rng = random.new(seed)
  for _ in 0..worlds_per_seed {
    world = steady_world(edit rng)
    outcome = run_quietly(parse(world.text), seed)
    for notice in world.notices {
      for relay, possible in model_copies(world, notice) {
        got = delivered(outcome, relay, notice)
        expect possible.all(fields => is_within(fields, got))
        expect got.all(fields => possible.any(other => Set.of(other) == Set.of(fields)))
      }
    }
  }
}

fn check_delivery(world: World, relay: Int, version: Int, contents: NoticeCopy) {
  notice = world.notices[number_of(contents.notice)]
  fields = contents.fields
  expect can_act(world, version, fields)
  expect world.has_route(notice.author, relay, notice.limit)
  for field in notice.written {
    if field.kind == :pass_along { expect fields.has(field) }
    if field.kind == :essential {
      expect fields.any(
        form => form == field or (form.kind == :essential and form.translated_from == field.name)
      )
    }
  }

  // Nothing is made up, and no value goes further than it was meant to, under any name.
  for form in fields {
    field = notice.written.first_where(each => each.name == (form.translated_from else form.name))
      else panic("the author didn't write this field")
    expect form == field or form.translated_from is not none
    expect world.is_meant_for(notice, field, relay)
  }
}

fn check_nothing_unsent(world: World, notice: WorldNotice, versions: [Int], outcome: Outcome) {
  expect delivered(outcome, notice.author, notice).first() == notice.written
  for (a, b) in world.links_both_ways() {
    if outcome.cut_links.has(ends("r{a}", "r{b}")) { continue }
    for delivery in outcome.delivered("r{a}", notice.name) {
      (held, links) = (delivery.contents.fields, links_crossed(delivery.contents) + 1)
      if not notice.allows(links) { continue }
      sent = model_hop(world, versions[a], versions[b], notice.written_by(a), held) else continue

      // It got as much, by a route that's no longer.
      got = outcome.delivered("r{b}", notice.name).map(each => each.contents)
      expect is_within(
        sent,
        got.filter(each => links_crossed(each) <= links).map(each => each.fields),
      )
    }
  }
}

test "the rules hold through upgrades, rollbacks and cuts, and nothing is left unsent" (seed: Int) {
  set_time_limit(120s)
  var rng = random.new(seed)
  for _ in 0..worlds_per_seed {
    world = changing_world(edit rng)
    var versions = copy world.versions
    outcome = run(parse(world.text), seed, none, (_, happening) => match happening {
      :changed(:upgrade(relay, version)) => versions[number_of(relay)] = version
      :delivered(relay, contents) =>
        check_delivery(world, number_of(relay), versions[number_of(relay)], contents)
      else => {}
    })

    for notice in world.notices { check_nothing_unsent(world, notice, versions, outcome) }
  }
}

// What an onlooker has seen of a run. The lists have an item for each relay.
data History {
  versions: List<List<Int>>,  // all that it has been on, with the present one last
  held: List<List<NoticeCopy>>,
  given: List<List<NoticeCopy>>,  // what it has written or been offered
  cut_links: Set<Ends> = Set(),
}

fn History.observe(edit self, world: World, happening: Happening) {
  match happening {
    :changed(:send(author, written)) =>
      @given[number_of(author)].push(world.notices[number_of(written.notice)].first_copy())
    :changed(:upgrade(relay, version)) => @versions[number_of(relay)].push(version)
    :changed(:cut(link)) => @cut_links.add(link)
    :changed(:mend(link)) => _ = @cut_links.swap_remove(link)
    :sent(from, packet) => {
      (a, b) = (number_of(from), number_of(packet.to))
      expect world.links_both_ways().has((a, b)) and not @cut_links.has(ends(from, packet.to))
      :offer(offer) = packet.message else return
      expect @explains(world, a, b, offer.contents)
      @given[b].push_unique(offer.contents)
    }
    :delivered(relay, contents) => {
      expect @given[number_of(relay)].has(contents) and not @held[number_of(relay)].has(contents)
      @held[number_of(relay)].push(contents)
    }
    :lost(_, _) | :refused(_, _) => {}
  }
}

// Whether the model would make this offer. The sender may not have heard of the receiver's
// upgrades.
fn History.explains(self, world: World, a: Int, b: Int, offered: NoticeCopy) -> Bool {
  notice = world.notices[number_of(offered.notice)]
  links = links_crossed(offered)
  if offered.hops?.limit != notice.limit or not notice.allows(links) { return false }
  own = notice.written_by(a)
  from = @versions[a].last() else panic("a relay always has a version")
  @held[a].any(
    held => held.notice == offered.notice
      and (notice.limit is none or links == links_crossed(held) + 1)
      and @versions[b].any(
        to => model_hop(world, from, to, own, held.fields) is some(sent)
          and Set.of(sent) == Set.of(offered.fields)
      )
  )
}

test "whatever changes, each copy comes over a working link, just as the model would send it" (
  seed: Int,
) {
  set_time_limit(120s)
  var rng = random.new(seed)
  for _ in 0..worlds_per_seed {
    world = changing_world(edit rng)
    nothing = List.filled(world.versions.size, List<NoticeCopy>())
    var history = History {
      versions: world.versions.map(version => List.filled(1, version)),
      held: nothing,
      given: nothing,
    }

    _ = run(parse(world.text), seed, none, (_, happening) => history.observe(world, happening))
  }
}

// If the generator stopped making the hard cases, the tests above would pass without trying them.
test "the generated worlds have the hard cases" {
  set_time_limit(120s)
  var rng = random.new(1), seen = Set<Text>()
  for _ in 0..1000 {
    world = changing_world(edit rng)
    outcome = run(parse(world.text), 1, none, (_, happening) => if happening is :refused(_, _) {
      seen.add("a refusal")
    })

    for notice in world.notices {
      for relay in 0..world.versions.size {
        got = delivered(outcome, relay, notice)
        if got.is_empty() and world.has_route(notice.author, relay) {
          is_near = world.has_route(notice.author, relay, notice.limit)
          seen.add(if is_near { "a blocked relay" } else { "a relay that's too far" })
        }

        if Set.of(got).size < got.size { seen.add("the same copy by a shorter way") }
        if got.size > 2 { seen.add("three copies") }
        for form in got.flat_map(fields => copy fields) {
          original = form.translated_from else continue
          if form.value.size > 100 { seen.add("a long {form.kind.word} translation") }
          if not world.rules.any(rule => rule.from == original and rule.to == form.name) {
            seen.add("a chain of rules")
          }

          has_original = got.any(
            fields => fields.any(field => field.name == original and field.translated_from is none)
          )
          if has_original and relay != notice.author and notice.is_contradicted_by(form) {
            how = if form.name == original { "itself" } else { "another" }
            seen.add("an intact {form.kind.word} field that contradicts {how}")
          }
        }
      }
    }
  }

  expect seen.keys().sorted() == [
    "a blocked relay",
    "a chain of rules",
    "a long essential translation",
    "a long one-hop translation",
    "a long pass-along translation",
    "a refusal",
    "a relay that's too far",
    "an intact essential field that contradicts another",
    "an intact essential field that contradicts itself",
    "an intact one-hop field that contradicts another",
    "an intact one-hop field that contradicts itself",
    "an intact pass-along field that contradicts another",
    "an intact pass-along field that contradicts itself",
    "the same copy by a shorter way",
    "three copies",
  ]
}

test "a run that's stopped has settled just if going on would change nothing" (seed: Int) {
  set_time_limit(120s)
  var rng = random.new(seed)
  scenario = parse(changing_world(edit rng).text)
  whole = run_quietly(scenario, seed)
  for until in [rng.between(0, whole.last_tick), max(whole.last_tick - 1, 0), whole.last_tick] {
    var seen_at = 0
    stopped = run(scenario, seed, until, (at, _) => { seen_at = at })
    expect seen_at <= until and stopped.last_tick <= until
    expect if until < whole.last_tick { not stopped.is_settled } else { stopped == whole }
  }
}
