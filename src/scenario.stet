// A scenario, and the text that describes one. README.md has the format.
import ./lines { Line, value_text }
import ./notices { Kind }
import ./standard { Definition, Standard, Translation }
import ./translation { Rule }

pub data Scenario { standard: Standard = Standard {} }

// Fails with a Mistake. A name has to be defined above the lines that use it.
pub fn parse(text: Str) -> Scenario {
  var scenario = Scenario {}
  for index, written in text.trim_prefix("\u{feff}").lines() {
    var line = Line(index + 1, written)
    if line.is_done() { continue }
    match line.name("a word at the start of the line") {
      "field" => scenario.read_field(edit line)
      "translate" => scenario.read_translation(edit line)
      else => fail line.mistake("a line has to begin with field or translate")
    }

    if not line.is_done() { fail line.mistake("expected the end of the line") }
  }

  scenario
}

// field NAME KIND versions LIST [renewed]
fn Scenario.read_field(edit self, edit line: Line) {
  name = line.name("the field's name")
  if @standard.fields.has(name) { fail line.mistake("the field {name} is already defined") }
  kinds = "essential, pass-along or one-hop"
  word = line.name(kinds)
  kind = Kind.all.first_where(each => each.word == word) else fail line.mistake("expected {kinds}")
  understood_by = line.versions()
  is_renewed = line.skip_word("renewed")
  if is_renewed and kind != :one_hop { fail line.mistake("only a one-hop field can be renewed") }
  @standard.fields[name] = Definition { kind, understood_by, is_renewed }
}

// translate FIELD to FIELD versions LIST [VALUE=VALUE ...]
fn Scenario.read_translation(edit self, edit line: Line) {
  from = @known_field(edit line)
  line.expect_word("to")
  to = @known_field(edit line)
  if from == to { fail line.mistake("a field can't be translated to itself") }

  // Otherwise a rule could turn an essential field into one that a relay may ignore.
  if @standard.fields[from].kind != @standard.fields[to].kind {
    fail line.mistake("{from} and {to} have to be of the same kind")
  }

  known_to = line.versions()
  var rule = Rule { from, to }
  while not line.is_done() {
    value = line.value()
    if rule.values.has(value) { fail line.mistake("{value_text(value)} is translated twice") }
    line.expect_sign("=")
    rule.values[value] = line.value()
  }

  @standard.translations.push(Translation { rule, known_to })
}

fn Scenario.known_field(self, edit line: Line) -> Text {
  name = line.name("a field's name")
  if not @standard.fields.has(name) { fail line.mistake("no field {name} is defined above") }
  name
}
