// Plans for generated networks, against README.md's rules for wants, harm and the best plan. What
// each relay would get comes from the plain model, or from a real run with losses, and never from
// the planner's own floods.
import random { Rng }
import ./model { delivered, model_copies }
import ./network { Outcome }
import ./notices { Field }
import ./plan { make_plan }
import ./report { plan_text }
import ./runner { run_quietly }
import ./scenario { Scenario, Step, Tick, ends, parse }
import ./standard { Version }
import ./worlds { World, WorldNotice, changing_world, number_of }

// By relay, the fields of each copy that it gets of one notice.
type Spread = List<List<List<Field>>>

// A world's run, and the version that a plan is wanted for.
data Case { world: World, scenario: Scenario, outcome: Outcome, target: Int }

fn some_case(edit rng: Rng) -> Case {
  world = changing_world(edit rng, if rng.chance(0.8) { :generations } else { :jumbled })
  scenario = parse(world.text)
  until: Tick? = if rng.chance(0.3) { rng.below(60) } else { none }
  outcome = run_quietly(scenario, rng.below(1000), until)
  Case {
    world,
    scenario,
    outcome,
    target: if rng.chance(0.8) { rng.between(3, 4) } else { rng.between(1, 2) },
  }
}

fn Case.versions(self, upgrades: [Int]) -> List<Int> {
  List.filled_by(@world.versions.size, relay => {
    if upgrades.has(relay) { @target } else { Int(@outcome.versions["r{relay}"]) }
  })
}

fn Case.relays(self) -> List<Int> { List.filled_by(@world.versions.size, relay => relay) }

fn Case.candidates(self) -> List<Int> { @relays().filter(relay => @versions([])[relay] < @target) }

fn Case.sent(self) -> List<WorldNotice> {
  @world.notices.filter(notice => not delivered(@outcome, notice.author, notice).is_empty())
}

fn Case.can_write(self, notice: WorldNotice, upgrades: [Int]) -> Bool {
  notice.written.all(field => @world.understands(@versions(upgrades)[notice.author], field.name))
}

fn Case.judged(self) -> List<WorldNotice> { @sent().filter(notice => @can_write(notice, [])) }

fn Case.modeled(self, notice: WorldNotice, upgrades: [Int]) -> Spread {
  links = @world.links.filter(((a, b)) => not @outcome.cut_links.has(ends("r{a}", "r{b}")))
  model_copies(World { ..@world, versions: @versions(upgrades), links }, notice)
}

// Sends all the judged notices at once, over the world's lossy links.
fn Case.real_run(self, upgrades: [Int], seed: Int) -> Outcome {
  var afresh = Scenario { ..@scenario, steps: [] }
  for relay in @relays() {
    afresh.relays["r{relay}"] = Version(@versions(upgrades)[relay])
  }

  for link in @outcome.cut_links {
    afresh.steps.push(Step { at: 0, change: :cut(link), line: 0 })
  }

  for notice in @judged() {
    written = notice.first_copy()
    afresh.steps.push(Step { at: 0, change: :send("r{notice.author}", written), line: 0 })
  }

  run_quietly(afresh, seed)
}

fn Case.spread_in(self, outcome: Outcome, notice: WorldNotice) -> Spread {
  @relays().map(relay => delivered(outcome, relay, notice))
}

fn forms(copies: [List<Field>]) -> List<Field> { copies.flat_map(fields => copy fields) }

fn Case.can_read(self, version: Int, got: [Field], field: Field) -> Bool {
  got.any(form => {
    (form == field or form.translated_from == field.name) and @world.understands(version, form.name)
  })
}

// The ways in which these upgrades do harm.
fn Case.harms(
  self,
  notice: WorldNotice,
  upgrades: [Int],
  before: Spread,
  after: Spread,
) -> Set<Text> {
  var harms = Set<Text>()
  if not @can_write(notice, upgrades) { harms.add("author") }
  for relay in @relays().filter(relay => relay != notice.author) {
    (was_on, is_on) = (@versions([])[relay], @versions(upgrades)[relay])
    (had, has) = (forms(before[relay]), forms(after[relay]))
    if after[relay].is_empty() and not before[relay].is_empty() { harms.add("notice") }
    for field in notice.written {
      is_understood =
        @world.understands(was_on, field.name) and @world.understands(is_on, field.name)
      if is_understood and had.has(field) and not has.has(field) { harms.add("intact") }
      if @can_read(was_on, had, field) and not @can_read(is_on, has, field) { harms.add("reading") }
    }

    values = had.map(form => (form.name, form.value))
    for form in has.filter(form => notice.is_contradicted_by(form)) {
      if not values.has((form.name, form.value)) { harms.add("contradiction") }
    }
  }

  harms
}

data Tally { wants: Int = 0, met: Int = 0, lines: Text = "" }

fn Tally.add_line(edit self, title: Str, relays: [Int]) {
  if not relays.is_empty() { @lines.add("  {title}: {listed(relays)}\n") }
}

fn listed(relays: [Int]) -> Text { relays.map(relay => "r{relay}").join(", ") }

// Counts the wants, and writes the lines about each notice.
fn Case.tally(self, spread_of: fn(WorldNotice) -> Spread) -> Tally {
  var tally = Tally {}
  for notice in @sent() {
    if not @can_write(notice, []) {
      tally.lines.add("  Left out {notice.name}: its author no longer understands it\n")
      continue
    }

    got = spread_of(notice)
    recipients = @relays().filter(relay => relay != notice.author)
    newer = recipients.filter(relay => not @candidates().has(relay))
    tally.wants += newer.size
    tally.met += newer.count(relay => not got[relay].is_empty())
    tally.add_line("Still without {notice.name}", recipients.filter(relay => got[relay].is_empty()))
    for field in notice.written {
      wanting = newer.filter(relay => {
        @world.understands(@versions([])[relay], field.name)
          and @world.is_meant_for(notice, field, relay)
      })

      lacking = wanting.filter(relay => not forms(got[relay]).has(field))
      tally.wants += wanting.size
      tally.met += wanting.size - lacking.size
      tally.add_line(
        "Still without {field.name} of {notice.name}",
        lacking.filter(relay => not got[relay].is_empty()),
      )
    }
  }

  tally
}

fn Case.modeled_harms(self, upgrades: [Int]) -> List<Text> {
  @judged().flat_map(notice => {
    @harms(notice, upgrades, @modeled(notice, []), @modeled(notice, upgrades)).keys()
  })
}

// Tries every set of candidates.
fn Case.best_upgrades(self) -> List<Int> {
  candidates = @candidates()
  var best = List<Int>(), most = -1
  for bits in 0..1 << candidates.size {
    upgrades = candidates.filter(relay => (bits >> (candidates.find(relay) else never)) % 2 == 1)
    met = @tally(notice => @modeled(notice, upgrades)).met
    is_leaner = upgrades.size < best.size or (upgrades.size == best.size and upgrades < best)
    if (met > most or (met == most and is_leaner)) and @modeled_harms(upgrades).is_empty() {
      best = upgrades
      most = met
    }
  }

  best
}

test "the plan is the one that the model finds by trying them all" (seed: Int) {
  set_time_limit(120s)
  var rng = random.new(seed)
  for _ in 0..15 {
    case = some_case(edit rng)
    best = case.best_upgrades()
    now = case.tally(notice => case.modeled(notice, []))
    planned = case.tally(notice => case.modeled(notice, best))
    harmful = case.candidates().filter(relay => not case.modeled_harms(best + [relay]).is_empty())
    action = if best.is_empty() { "no upgrades" } else { "upgrade {listed(best)}" }
    expect plan_text(make_plan(case.scenario, case.outcome, Version(case.target)))
      == "Plan for version {case.target}: {action}\n"
        + "  Wants met: {now.met} of {now.wants} now, {planned.met} with the plan\n"
        + (if harmful.is_empty() { "" } else { "  Harmful to add: {listed(harmful)}\n" })
        + planned.lines
  }
}

test "in a real run, a plan does no harm and tells the truth, whatever is lost" (seed: Int) {
  set_time_limit(120s)
  var rng = random.new(seed)
  for _ in 0..15 {
    case = some_case(edit rng)
    plan = make_plan(case.scenario, case.outcome, Version(case.target))
    upgrades = plan.upgrades.map(name => number_of(name))
    (before, after) = (case.real_run([], seed), case.real_run(upgrades, seed))
    for notice in case.judged() {
      spreads = (case.spread_in(before, notice), case.spread_in(after, notice))
      expect case.harms(notice, upgrades, spreads.0, spreads.1).is_empty()
    }

    real = case.tally(notice => case.spread_in(after, notice))
    expect plan.met_now == case.tally(notice => case.spread_in(before, notice)).met
    expect plan.met == real.met and plan.want_count == real.wants
    named = plan_text(plan).lines()[2..].filter(line => not line.starts_with("  Harmful to add"))
    expect named == real.lines.lines()
  }
}

// If the generator stopped making the hard cases, the tests above would pass without trying them.
test "the generated cases have plans of several upgrades, and each kind of harm" {
  set_time_limit(120s)
  var rng = random.new(1), seen = Set<Text>()
  for _ in 0..1000 {
    case = some_case(edit rng)
    plan = make_plan(case.scenario, case.outcome, Version(case.target))
    if plan.upgrades.size > 2 { seen.add("three upgrades") }
    if case.judged().size < case.sent().size { seen.add("left out") }
    for relay in plan.harmful_to_add {
      seen.extend(case.modeled_harms((copy plan.upgrades + [relay]).map(name => number_of(name))))
    }
  }

  expect seen.keys().sorted()
    == ["author", "contradiction", "intact", "left out", "notice", "reading", "three upgrades"]
}
