fn only_line(text: Str) -> Line { read_lines(text)[0] }

test "comments and blank lines are skipped, but still counted" {
  lines = read_lines("\u{feff}# heading\r\n\r\n\ta\u{a0} b# note\nc")
  expect lines.map(line => (line.number, line.words.join("|"))) == [(3, "a|b"), (4, "c")]
}

test "a control character is refused, even in a comment" {
  expect read_lines(each("\na \u{1b}[2J", "\na # note\rb")) fails Mistake { line_number: 2, .. }
}

test "a place is three lengths" {
  var line = only_line("at -1.5 0 100000000")
  line.keyword("at")
  expect line.place() == Place { x: -1.5, y: 0, z: 100_000_000 }
  line.finish()
}

test "a length is never rounded or clamped" {
  var line = only_line(each("1.005", "100000000.01", "-100000000.01", "1e99", "nan", "1,5", "3m"))
  expect line.length("a depth") fails Mistake { line_number: 1, .. }
}

test "a mistake says what was expected and what was found" {
  var line = only_line("to")
  expect line.finish() fails Mistake { message: `expected the end of the line, but found "to"`, .. }
  line.keyword("to")
  expect line.keyword("dip") fails Mistake {
    message: `expected "dip", but found the end of the line`,
    ..,
  }
}
