fn read_value(text: Str) -> List<u8> {
  var line = Line(1, text)
  line.value()
}

fn read_versions(text: Str) -> Versions {
  var line = Line(1, text)
  line.versions()
}

test "any value reads back as it's written" (value: List<u8>, text: Text) {
  expect read_value(value_text(value)) == value
  expect read_value(value_text(text)) == text.bytes
}

test value_text {
  "Go # now" => `"Go # now"`
  "é"        => `"é"`
  ""         => `""`
  "a\""      => "0x6122"
  "a\n"      => "0x610a"
  [0xff, 0]  => "0xff00"
}

test "a malformed value is refused" {
  expect read_value(each("north", `"north`, "0xf", "0xfg", "")) fails Mistake { line: 1, .. }
}

test "versions are single, bounded or open" {
  expect read_versions("versions 1, 3-4,6+").spans
    == [Span { first: 1, last: 1 }, Span { first: 3, last: 4 }, Span { first: 6, last: none }]
  expect read_versions("versions 4-3") fails Mistake { message: "the range 4-3 is backward", .. }
  expect read_versions("versions 1,") fails Mistake { message: "expected a version", .. }
  expect read_versions("versions 4294967296") fails Mistake {
    message: "4294967296 is too large",
    ..,
  }
}

test "a keyword has to be a whole word, and a comment ends the line" {
  var line = Line(1, "to-do # later")
  expect not line.skip_word("to")
  expect line.name("a name") == "to-do" and line.is_done()
}
