// The pieces that a line of a scenario is made of: names, numbers, versions and values.
import codec
import scan
import ./standard { Span, Versions }

pub data Mistake { line: Int, message: Text }

const digits = ascii_set("0123456789")
const name_bytes = ascii_set_where(c => c is 'a'..='z' | 'A'..='Z' | '0'..='9' | '_' | '-' | '.')

// The part of a line that hasn't been read yet.
pub type Line { pub readonly number: Int, scanner: scan.Scanner }

pub fn Line.new(number: Int, text: Str) -> Line {
  Line { number, scanner: scan.new(text, scan.Comments { line: "#" }) }
}

pub fn Line.mistake(self, message: Str) -> Mistake { Mistake { line: @number, message } }

pub fn Line.is_done(edit self) -> Bool { @scanner.skip_to_token() is none }

// Reads the word if it comes next, and returns whether it did.
pub fn Line.skip_word(edit self, word: Str) -> Bool { @scanner.eat_keyword(word, name_bytes) }

// The same, unless it's a name that's being given a value, as in `hops="1"`.
pub fn Line.skip_word_unless_set(edit self, word: Str) -> Bool {
  var ahead = copy self
  ahead.skip_word(word) and not ahead.scanner.eat_token("=") and @skip_word(word)
}

pub fn Line.expect_word(edit self, word: Str) {
  if not @skip_word(word) { fail @mistake("expected '{word}'") }
}

pub fn Line.expect_sign(edit self, sign: Str) {
  if not @scanner.eat_token(sign) { fail @mistake("expected '{sign}'") }
}

// Here and below, `wanted` describes the piece for a user who has left it out.
pub fn Line.name(edit self, wanted: Str) -> Text {
  name = @scanner.eat_word(name_bytes)
  if name.is_empty() { fail @mistake("expected {wanted}") }
  name
}

pub fn Line.whole_number(edit self, wanted: Str) -> u32 {
  written = @scanner.eat_word(digits)
  if written.is_empty() { fail @mistake("expected {wanted}") }
  if written.to_int() is some(number) and u32.of(number) is some(fitting) { return fitting }
  fail @mistake("{written} is too large")
}

// Reads "3" or "2-5", and returns both ends.
pub fn Line.range(edit self, wanted: Str) -> (u32, u32) {
  claim if succeeds { result.0 <= result.1 }

  low = @whole_number(wanted)
  high = if @scanner.eat("-") { @whole_number(wanted) } else { low }
  if high < low { fail @mistake("the range {low}-{high} is backward") }
  (low, high)
}

// Reads a list such as "versions 1,3-4,6+".
pub fn Line.versions(edit self) -> Versions {
  @expect_word("versions")
  var spans = List<Span>()
  loop {
    (first, last) = @range("a version")
    spans.push(Span { first, last: if @scanner.eat("+") { none } else { last } })
    if not @scanner.eat_token(",") { return Versions { spans } }
  }
}

// Reads text in double quotes, which has no escapes, or any bytes in hex, as in 0x00ff.
pub fn Line.value(edit self) -> List<u8> {
  if @scanner.eat_token("0x") {
    return codec.from_hex(@scanner.eat_while(name_bytes))
      else fail @mistake("expected pairs of hex digits after 0x")
  }

  if not @scanner.eat_token(`"`) {
    fail @mistake("expected a value, in double quotes or in hex")
  }

  text = @scanner.eat_until('"')
  if not @scanner.eat(`"`) { fail @mistake("a value has no closing quote") }
  copy text.bytes
}

// Writes a value as a scenario would, so that it reads back and can't disturb a terminal.
pub fn value_text(value: [u8]) -> Text {
  if value.utf8() is some(text)
      and not text.char_list().any(c => c == '"' or c.is_unsafe_to_print()) {
    return "\"{text}\""
  }

  "0x{codec.hex(value)}"
}
