import ./language { read_history }
import ./typos { with_a_letter_in_a_number, with_a_word_missing_or_added }

fn read(text: Str) -> List<Core> {
  read_cores(
    text,
    read_history("deposit marl to 9\ndig pit to 5 wall 90 around 0 0 9 0 0 9").events,
  )
}

fn refusal(text: Str) -> Text {
  _ = read(text) catch e { return "{e.line_number}: {e.message}" }
  "accepted"
}

test "a log may have gaps and cavities" {
  text = "core A at 1 2 3\n  0.5 2 chalk\n  3 4 empty # a cave\ncore B at 0 0 0\n0 1 marl"
  expect read(text) == [
    Core {
      name: "A",
      collar: Place { x: 1, y: 2, z: 3 },
      before: none,
      log: [Logged { from: 0.5, to: 2, rock: "chalk" }, Logged { from: 3, to: 4, rock: none }],
    },
    Core {
      name: "B",
      collar: Place { x: 0, y: 0, z: 0 },
      before: none,
      log: [Logged { from: 0, to: 1, rock: "marl" }],
    },
  ]
}

test "a mistyped line is refused with its number" {
  (line, message) = each(
    ("4.99 6 marl", "this interval starts at 4.99, but the one before it goes down to 5.00"),
    ("0 1 marl", "this interval starts at 0.00, but the one before it goes down to 5.00"),
    ("6 6 marl", "an interval has to end deeper than it starts"),
    ("-1 6 marl", "a depth can't be negative"),
    ("5 6", "expected a rock's name, but found the end of the line"),
    ("5 6 blue marl", `expected the end of the line, but found "marl"`),
    ("core A at 1 1 1", "there's already a core named A, on line 1"),
    ("core B at 1 1 1", "core B has no intervals"),
    ("core B 1 1 1", `expected "at", but found "1"`),
    ("core B at 1 1 1 before Pit", "the history has no dig named Pit"),
    ("core B at 1 1 1 before marl", "the history has no dig named marl"),
    ("core B at 1 1 1 before", "expected a dig's name, but found the end of the line"),
    ("core B at 1 1 1 before pit 2", `expected the end of the line, but found "2"`),
    ("core B at 1 1 1 pit", `expected the end of the line, but found "pit"`),
  )
  expect refusal("core A at 0 0 0\n2 5 chalk\n{line}") == "3: {message}"
}

test "an interval has to be below the last one, and not just the first" {
  expect refusal("core A at 0 0 0\n0 1 chalk\n2 5 chalk\n3 6 marl")
    == "4: this interval starts at 3.00, but the one before it goes down to 5.00"
}

test "a line with a word missing, or one too many, is refused" {
  index = each(1, 2)
  lines: List<Text> = ["core A at 0 0 0\n0 1 marl", "core B at 1 2 3", "4 5 chalk"]
  for mistyped in with_a_word_missing_or_added(lines[index]) {
    var file = copy lines
    file[index] = mistyped
    expect refusal(file.join("\n")).starts_with("{index + 2}: ")
  }
}

test "no letter can go anywhere in any number" {
  for mistyped in with_a_letter_in_a_number("core A at 120 -31 4.25") {
    expect refusal("{mistyped}\n0 1 marl").starts_with("1: ")
  }

  for mistyped in with_a_letter_in_a_number("10 125.5 marl") {
    expect refusal("core A at 0 0 0\n{mistyped}").starts_with("2: ")
  }
}

test "a core with no intervals is refused wherever it is" {
  expect refusal("core A at 0 0 0\ncore B at 0 0 0\n0 1 marl") == "1: core A has no intervals"
}

test "only the exact word empty means a cavity" {
  expect read("core A at 0 0 0\n0 1 Empty")[0].log[0].rock == some("Empty")
}

test "a file has to begin with a core" {
  expect refusal("") == "1: the file has no cores"
  expect refusal("0 1 marl") == `1: expected "core", but found "0"`
}
