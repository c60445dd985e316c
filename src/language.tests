import tasks
import vectors { vec3 }
import ./geometry { Place }
import ./history { rock_at }
import ./typos { with_a_letter_in_a_number, with_a_word_missing_or_added }

pub fn rock(text: Str, x: Metres, y: Metres, z: Metres) -> Text {
  events = read_history(text).events
  rock_at(events, Place { x, y, z }.point()) else "empty"
}

pub fn refusal(text: Str) -> Text {
  _ = read_history(text) catch e { return "{e.line_number}: {e.message}" }
  "accepted"
}

pub const base = "deposit a to 10\n"
pub const tilted = "deposit a to 10\ntilt 45 toward E about 0 0 10\n"
pub const dug = "deposit a to 10\ndig pit to 4 wall 90 around 0 0  9 0  9 9  0 9\n"

test "erosion can slope" {
  text = "{base}erode dip 45 toward S through 0 5 0"
  expect rock(text, 0, 0, -5) == "a"
  expect rock(text, 0, 0, -4.99) == "empty"
}

test "every kind of boundary keeps a point that's within a micrometre, and no other" {
  // Each history has a boundary at z = 10, and `outward` points away from the side that keeps it.
  (events, outward, beyond) = each(
    ("", 1.0, "empty"),
    ("deposit b 5 thick", 1.0, "b"),
    ("deposit b 5 thick\ntilt 180 toward N about 0 0 10", -1.0, "b"),
    ("deposit a to 20\nerode to 10", 1.0, "empty"),
    ("deposit a to 20\nerode dip 0 toward N through 0 0 10", 1.0, "empty"),
    (
      "deposit a to 20\nerode dip 90 toward E through 1 0 0\n"
        + "fault reverse 5 dip 0 toward E through 0 0 10",
      1.0,
      "empty",
    ),
  )
  history = read_history(base + events)
  expect rock_at(history.events, vec3(0.0, 0.0, 10.0 + outward * 0.999e-6)) == some("a")
  expect (rock_at(history.events, vec3(0.0, 0.0, 10.0 + outward * 1.001e-6)) else "empty") == beyond
}

test "a place in whole centimetres can fall on either side of the margin" {
  // A centimetre to the north is 0.87 micrometres above this surface, and one to the east is 1.51.
  text = "{base}erode dip 0.01 toward 60 through 0 0 5"
  expect rock(text, 0, 0.01, 5) == "a"
  expect rock(text, 0.01, 0, 5) == "empty"
}

test "a tilt past 90 overturns the beds" {
  text = "{base}deposit b 5 thick\ntilt 180 toward N about 0 0 10"
  (z, name): (Metres, Str) = each((4.99, "empty"), (5, "b"), (9.99, "b"), (10, "a"))
  expect rock(text, 0, 3, z) == name
}

test "a compass point is the same as its bearing" {
  (point, bearing) =
    each(("N", "360"), ("NNE", "22.5"), ("E", "090"), ("SW", "225"), ("NNW", "337.5"))
  expect read_history("{base}tilt 5 toward {point} about 1 2 3").events
    == read_history("{base}tilt 5 toward {bearing} about 1 2 3").events
}

test "the compass points go clockwise in even steps" {
  rose = "N NNE NE ENE E ESE SE SSE S SSW SW WSW W WNW NW NNW"
  for steps, point in rose.words().list() {
    expect parse_bearing(point) == some(Degrees.units(2250 * steps))
  }
}

test "a history that can't be what was meant is refused" {
  expect refusal("# nothing") == "1: the history has no events"
  expect refusal("\nerode to 5\ndeposit a to 9")
    == "2: a history is written oldest first, so it has to begin with a deposit"
  expect refusal("{base}deposit b to 10")
    == "2: this lays no rock, since the ground is already filled up to 10.00"
  expect refusal("{tilted}deposit b 2 thick")
    == `3: there's no level ground to measure a thickness from, so write "deposit b to ELEVATION"`
}

test "a fill takes the walls and the floor of the dig that it names" {
  text = "{dug}dig deeper to 1 wall 90 around 5 0  20 0  20 9  5 9\nfill pit with spoil to 12"

  // Its east wall and half of its floor stand in the deeper pit, and its top is above the ground.
  expect rock(text, 9, 5, 6) == "spoil" and rock(text, 9.01, 5, 6) == "empty"
  expect rock(text, 7, 5, 4.01) == "spoil" and rock(text, 7, 5, 4) == "empty"
  expect rock(text, 0, 5, 12) == "spoil" and rock(text, -0.01, 5, 12) == "empty"
  expect rock(text, 0, 5, 12.01) == "empty"
}

test "a mistyped line is refused with its number" {
  (line, message) = each(
    ("fold 3", `expected deposit, erode, tilt, fault, dig or fill, but found "fold"`),
    ("deposit empty to 20", `expected a rock's name, but found "empty"`),
    ("deposit b 2", `expected "thick", but found the end of the line`),
    ("deposit b 0 thick", "a thickness or a slip has to be more than 0"),
    ("deposit b to 20 m", `expected the end of the line, but found "m"`),
    ("erode 5", `expected "to" or "dip", but found "5"`),
    ("erode dip 91", `expected an angle from 0 to 90, with at most two decimals, but found "91"`),
    ("tilt -1", `expected an angle from 0 to 180, with at most two decimals, but found "-1"`),
    ("tilt 5 toward 361", `expected a bearing from 0 to 360, or one such as NE, but found "361"`),
    ("tilt 5 toward -10", `expected a bearing from 0 to 360, or one such as NE, but found "-10"`),
    ("tilt 5 toward 27e0", `expected a bearing from 0 to 360, or one such as NE, but found "27e0"`),
    (
      "deposit b 1e2 thick",
      `expected "to" or a thickness in metres, with at most two decimals, but found "1e2"`,
    ),
    ("tilt 5.005", `expected an angle from 0 to 180, with at most two decimals, but found "5.005"`),
    (
      "tilt 180.01",
      `expected an angle from 0 to 180, with at most two decimals, but found "180.01"`,
    ),
    (
      "fault normal 3 dip 90.01",
      `expected an angle from 0 to 90, with at most two decimals, but found "90.01"`,
    ),
    ("tilt 5 toward N through 0 0 0", `expected "about", but found "through"`),
    ("fault thrust 3", `expected normal, reverse, left or right, but found "thrust"`),
    ("fault normal -3", "a thickness or a slip has to be more than 0"),
    (
      "dig pit to 5 wall 9.99",
      `expected an angle from 10 to 90, with at most two decimals, but found "9.99"`,
    ),
    (
      "dig pit to 5 wall 90.01",
      `expected an angle from 10 to 90, with at most two decimals, but found "90.01"`,
    ),
    ("dig pit to 5 wall 10 around 0 0 9 0", "an outline needs at least three corners"),
    (
      "dig pit to 5 wall 90 around 0 0 9 0 0 9 4",
      "expected a northing in metres, with at most two decimals, but found the end of the line",
    ),
  )
  expect refusal("{base}{line}") == "2: {message}"
}

const every_statement = """
  deposit a to 10
  deposit b 2.5 thick
  tilt 12 toward NE about 1 2 3
  fault normal 4 dip 60 toward 270 through 4 5 6
  erode dip 3 toward S through 7 8 9
  erode to 5
  dig pit to 1 wall 45 around 0 0 9 0 0 9
  fill pit with c to 4
  """

test "a line with a word missing, or one too many, is refused" {
  lines = every_statement.lines()
  index = each(0..8)
  before = lines[..index].map(line => "{line}\n").join("")
  for mistyped in with_a_word_missing_or_added(lines[index]) {
    expect refusal(before + mistyped).starts_with("{index + 1}: ")
  }
}

test "a word with a stray letter is refused, unless it's a name" {
  lines = every_statement.lines()
  index = each(0..8)
  before = lines[..index].map(line => "{line}\n").join("")
  words = lines[index].words().map(word => Text(word))
  for position, word in words {
    if words[0] is "deposit" | "dig" and position == 1 { continue }
    if words[0] == "fill" and position == 3 { continue }
    for mistyped in ["{word}q", "q{word}"] {
      var changed = copy words
      changed[position] = mistyped
      expect refusal(before + changed.join(" ")).starts_with("{index + 1}: ")
    }
  }
}

test "no letter can go anywhere in any number" {
  lines = every_statement.lines()
  index = each(0..8)
  before = lines[..index].map(line => "{line}\n").join("")
  for mistyped in with_a_letter_in_a_number(lines[index]) {
    expect refusal(before + mistyped).starts_with("{index + 1}: ")
  }
}

test "damaged text is read or refused, and never crashes the reader" (
  position: u16,
  new_byte: u8?,
) {
  var input = copy every_statement.bytes
  index = Int(position) % input.size
  if new_byte is some(byte) { input[index] = byte } else { input.truncate(index) }
  _ = tasks.isolated(limits: tasks.Limits { cpu: :total(1s) }, () => refusal(input.utf8_lossy()))
}
