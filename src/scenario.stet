// A scenario, and the text that describes one. README.md has the format.
import ./lines { Line, Mistake, value_text }
import ./notices { Field, HopCount, HopLimit, Kind, NoticeCopy, max_hop_limit }
import ./standard { Definition, Standard, Translation, Version }
import ./translation { Rule }

pub type Tick = Size

// A link that lost everything would be retried forever, so that's what a cut is for.
pub type Percent = Int where 0 <= it <= 99

// Each packet is lost with this chance, or else takes a number of ticks in this range.
pub data Link { loss: Percent = 0, min_delay: u32 = 1, max_delay: u32 = 1 }
  where min_delay <= max_delay

// The relays that a link joins, in a fixed order, since a link works both ways.
pub type Ends = (Text, Text)

pub fn ends(a: Str, b: Str) -> Ends { (min(a, b), max(a, b)) }

pub type Change =
  | send(author: Text, written: NoticeCopy)
  | upgrade(relay: Text, version: Version)
  | cut(Ends)
  | mend(Ends)

pub data Step { at: Tick, change: Change, line: Int }

pub data Scenario {
  standard: Standard = Standard.new(),
  relays: Map<Text, Version> = Map(),  // with the version that each starts on
  links: Map<Ends, Link> = Map(),
  steps: List<Step> = [],  // in order of time, and then of lines
}

// Fails with a Mistake. A name has to be defined above the lines that use it.
pub fn parse(text: Str) -> Scenario {
  var scenario = Scenario {}
  for index, written in text.trim_prefix("\u{feff}").lines() {
    var line = Line(index + 1, written)
    if line.is_done() { continue }
    match line.name("a word at the start of the line") {
      "field" => scenario.read_field(edit line)
      "translate" => scenario.read_translation(edit line)
      "relay" => scenario.read_relay(edit line)
      "link" => scenario.read_link(edit line)
      "at" => scenario.read_step(edit line)
      else => fail line.mistake("a line has to begin with field, translate, relay, link or at")
    }

    if not line.is_done() { fail line.mistake("expected the end of the line") }
  }

  scenario.steps.sort_by(step => step.at)
  scenario.check_notices()
  scenario
}

// field NAME KIND versions LIST [renewed]
fn Scenario.read_field(edit self, edit line: Line) {
  name = line.name("the field's name")
  if @standard.fields.has(name) { fail line.mistake("the field {name} is already defined") }
  kinds = "essential, pass-along or one-hop"
  word = line.name(kinds)
  kind = Kind.all.first_where(each => each.word == word) else fail line.mistake("expected {kinds}")
  understood_by = line.versions()
  is_renewed = line.skip_word("renewed")
  if is_renewed and kind != :one_hop { fail line.mistake("only a one-hop field can be renewed") }
  @standard.define(name, Definition { kind, understood_by, is_renewed })
}

// translate FIELD to FIELD versions LIST [VALUE=VALUE ...]
fn Scenario.read_translation(edit self, edit line: Line) {
  from = @known_field(edit line)
  line.expect_word("to")
  to = @known_field(edit line)
  if from == to { fail line.mistake("a field can't be translated to itself") }

  // Otherwise a rule could turn an essential field into one that a relay may ignore.
  if @standard.fields[from].kind != @standard.fields[to].kind {
    fail line.mistake("{from} and {to} have to be of the same kind")
  }

  if @standard.fields[to].is_renewed and not @standard.fields[from].is_renewed {
    fail line.mistake("{to} is renewed, so it would take {from} past its one hop")
  }

  known_to = line.versions()
  var rule = Rule { from, to }
  while not line.is_done() {
    value = line.value()
    if rule.values.has(value) { fail line.mistake("{value_text(value)} is translated twice") }
    line.expect_sign("=")
    rule.values[value] = line.value()
  }

  @standard.add_translation(Translation { rule, known_to })
}

// relay NAME version NUMBER
fn Scenario.read_relay(edit self, edit line: Line) {
  name = line.name("the relay's name")
  if @relays.has(name) { fail line.mistake("the relay {name} is already defined") }
  line.expect_word("version")
  @relays[name] = line.whole_number("a version")
}

// link RELAY RELAY [loss PERCENT%] [delay TICKS]
fn Scenario.read_link(edit self, edit line: Line) {
  (a, b) = @known_ends(edit line)
  if a == b { fail line.mistake("a relay can't be linked to itself") }
  if @links.has((a, b)) { fail line.mistake("{a} and {b} are already linked") }

  var loss: Percent = 0
  if line.skip_word("loss") {
    percent = line.whole_number("a percentage")
    loss = Percent.of(percent)
      else fail line.mistake("the loss has to be under 100%, or else cut the link")
    line.expect_sign("%")
  }

  (min_delay, max_delay) = if line.skip_word("delay") {
    line.range("a number of ticks")
  } else {
    (1, 1)
  }

  @links[(a, b)] = Link { loss, min_delay, max_delay }
}

// at TICK send ... | upgrade RELAY to VERSION | cut RELAY RELAY | mend RELAY RELAY
fn Scenario.read_step(edit self, edit line: Line) {
  at = line.whole_number("a tick")
  verbs = "send, upgrade, cut or mend"
  change: Change = match line.name(verbs) {
    "send" => @read_send(edit line)
    "upgrade" => {
      relay = @known_relay(edit line)
      line.expect_word("to")
      :upgrade(relay, line.whole_number("a version"))
    }
    "cut" => :cut(@known_link(edit line))
    "mend" => :mend(@known_link(edit line))
    else => fail line.mistake("expected {verbs}")
  }

  @steps.push(Step { at, change, line: line.number })
}

// NOTICE from RELAY [hops N] [FIELD=VALUE ...]
fn Scenario.read_send(self, edit line: Line) -> Change {
  notice = line.name("the notice's name")
  line.expect_word("from")
  author = @known_relay(edit line)
  hops = read_hops(edit line)
  var fields = List<Field>()
  while not line.is_done() {
    name = @known_field(edit line)
    if fields.any(field => field.name == name) { fail line.mistake("{name} is given twice") }
    line.expect_sign("=")
    fields.push(Field { name, kind: @standard.fields[name].kind, value: line.value() })
  }

  :send(author, NoticeCopy { notice, fields, hops })
}

// N is read as a whole word, so that the end of one such as 2.5 can't begin a field's name.
fn read_hops(edit line: Line) -> HopCount? {
  if not line.skip_word_unless_set("hops") { return none }
  wanted = "a hop limit from 1 to {max_hop_limit.with_commas()}"
  if line.name(wanted).parse_digits(10) is some(number) and HopLimit.of(number) is some(limit) {
    return HopCount { limit }
  }

  fail line.mistake("expected {wanted}")
}

// Each notice needs a name of its own, and an author that knows its fields by then.
fn Scenario.check_notices(self) {
  var versions = copy @relays, sent = Set<Text>()
  for step in @steps {
    match step.change {
      :upgrade(relay, version) => versions[relay] = version
      :send(author, written) => {
        if not sent.add(written.notice) {
          fail Mistake { line: step.line, message: "there's already a notice {written.notice}" }
        }

        version = versions[author]
        for field in written.fields {
          if @standard.fields[field.name].understood_by.has(version) { continue }
          message = "at tick {step.at}, {author} is on version {version}, which doesn't understand {field.name}"
          fail Mistake { line: step.line, message }
        }
      }
      :cut(_) | :mend(_) => {}
    }
  }
}

fn Scenario.known_relay(self, edit line: Line) -> Text {
  name = line.name("a relay's name")
  if not @relays.has(name) { fail line.mistake("no relay {name} is defined above") }
  name
}

fn Scenario.known_ends(self, edit line: Line) -> Ends {
  first = @known_relay(edit line)
  ends(first, @known_relay(edit line))
}

fn Scenario.known_link(self, edit line: Line) -> Ends {
  (a, b) = @known_ends(edit line)
  if not @links.has((a, b)) {
    fail line.mistake("no link between {a} and {b} is defined above")
  }

  (a, b)
}

fn Scenario.known_field(self, edit line: Line) -> Text {
  name = line.name("a field's name")
  if not @standard.fields.has(name) { fail line.mistake("no field {name} is defined above") }
  name
}
