// Reads a history from its text. README.md describes the language, and levels.stet has the rules
// about which levels a line may use.
import ./geometry { Degrees, Fault, Metres, Plane, Sense, Slope, Tilt, level_plane }
import ./history { Event }
import ./levels { Levels, Refusal }
import ./outline { Corner, Outline }
import ./pit { Pit }
import ./words { Line, Mistake, parse_number, read_lines }

// `lines` has the line that each event was written on.
pub data History { events: List<Event>, lines: List<Line> } where lines.size == events.size

// The word for a place with no rock, which is why no rock may have it as a name.
pub const empty = "empty"

// `volumes` labels its sums with these, so no dig may have the first name, and no rock the second.
pub const all_digs = "(all)"
pub const all_rocks = "(total)"

pub fn read_history(text: Str) -> History {
  var lines = read_lines(text), events = List<Event>(), levels = Levels()
  for edit line in lines {
    event = read_event(edit line, edit levels) catch Refusal(refusal) {
      fail line.mistake(refusal.text())
    }

    line.finish()
    if events.is_empty() and event is not :deposit(_, _) {
      fail line.mistake("a history is written oldest first, so it has to begin with a deposit")
    }

    events.push(event)
  }

  if events.is_empty() {
    fail Mistake { line_number: 1, message: "the history has no events" }
  }

  History { events, lines }
}

type Verb = deposit | erode | tilt | fault | dig | fill

fn read_event(edit line: Line, edit levels: Levels) -> Event {
  match line.read("deposit, erode, tilt, fault, dig or fill", word => Verb.from_name(word)) {
    :deposit => read_deposit(edit line, edit levels)
    :erode => read_erosion(edit line, edit levels)
    :tilt => read_tilt(edit line, edit levels)
    :fault => read_fault(edit line, edit levels)
    :dig => read_dig(edit line, edit levels)
    :fill => read_fill(edit line, edit levels)
  }
}

// deposit ROCK to Z
// deposit ROCK THICKNESS thick
fn read_deposit(edit line: Line, edit levels: Levels) -> Event {
  rock = read_rock(edit line)
  top: Metres = if line.accept("to") {
    line.length("an elevation")
  } else {
    thickness = read_positive(edit line, "\"to\" or a thickness")
    line.keyword("thick")
    levels.top_for(rock, thickness)
  }

  levels.deposit(top)
  :deposit(rock, top)
}

// erode to Z
// erode dip ANGLE toward BEARING through X Y Z
fn read_erosion(edit line: Line, edit levels: Levels) -> Event {
  if line.accept("to") {
    z = line.length("an elevation")
    levels.erode_to(z)
    return :erosion(level_plane(z))
  }

  if not line.accept("dip") { fail line.expected("\"to\" or \"dip\"") }
  slope = read_slope(edit line, max_dip: 90)
  line.keyword("through")
  surface = Plane(line.place(), slope)
  levels.erode_to_slope()
  :erosion(surface)
}

// tilt ANGLE toward BEARING about X Y Z
fn read_tilt(edit line: Line, edit levels: Levels) -> Event {
  slope = read_slope(edit line, max_dip: 180)  // Past 90, the beds are overturned.
  line.keyword("about")
  tilt = Tilt(line.place(), slope)
  levels.tilt(line.number)
  :tilt(tilt)
}

// fault SENSE SLIP dip ANGLE toward BEARING through X Y Z
fn read_fault(edit line: Line, edit levels: Levels) -> Event {
  sense = line.read("normal, reverse, left or right", word => Sense.from_name(word))
  distance = read_positive(edit line, "a slip")
  line.keyword("dip")
  slope = read_slope(edit line, max_dip: 90)
  line.keyword("through")
  fault = Fault(line.place(), slope, sense, distance)
  levels.fault(fault, line.number)
  :fault(fault)
}

// dig NAME to Z wall ANGLE around X Y  X Y  X Y ...
fn read_dig(edit line: Line, edit levels: Levels) -> Event {
  name: Text = line.read("a dig's name", word => if word == all_digs { none } else { Text(word) })
  line.keyword("to")
  z = line.length("an elevation")
  line.keyword("wall")
  wall = line.read(
    "an angle from 10 to 90, with at most two decimals",
    word => parse_angle(word, least: 10, most: 90),
  )
  line.keyword("around")
  var corners = List<Corner>()
  while not line.is_finished() {
    corners.push(Corner { x: line.length("an easting"), y: line.length("a northing") })
  }

  outline = Outline(corners) catch flaw { fail line.mistake(flaw.text()) }
  pit = Pit(z, wall, outline)
  levels.dig(name, pit, line.number)
  :dig(name, pit)
}

// fill NAME with ROCK to Z
fn read_fill(edit line: Line, edit levels: Levels) -> Event {
  name = line.read("a dig's name", word => some(Text(word)))
  line.keyword("with")
  rock = read_rock(edit line)
  line.keyword("to")
  top = line.length("an elevation")
  :fill(rock, top, levels.fill(name, top))
}

fn read_rock(edit line: Line) -> Text {
  line.read("a rock's name", word => if word == empty or word == all_rocks {
    none
  } else {
    Text(word)
  })
}

fn read_positive(edit line: Line, wanted: Str) -> Metres {
  metres = line.length(wanted)
  if metres <= 0 {
    fail line.mistake("a thickness or a slip has to be more than 0")
  }

  metres
}

fn read_slope(edit line: Line, max_dip: Int) -> Slope {
  dip = line.read(
    "an angle from 0 to {max_dip}, with at most two decimals",
    word => parse_angle(word, least: 0, most: max_dip),
  )
  line.keyword("toward")
  toward = line.read("a bearing from 0 to 360, or one such as NE", word => parse_bearing(word))
  Slope { dip, toward }
}

fn parse_angle(word: Str, least: Int, most: Int) -> Degrees? {
  angle = try parse_number<Degrees>(word)
  if Degrees(least) <= angle <= Degrees(most) { angle } else { none }
}

const compass_points: List<Text> = [
  "N", "NNE", "NE", "ENE", "E", "ESE", "SE", "SSE", "S", "SSW", "SW", "WSW", "W", "WNW", "NW",
  "NNW",
]

const compass_step: Degrees = 22.5

fn parse_bearing(word: Str) -> Degrees? {
  steps = compass_points.find_where(name => name == word)
    else return parse_angle(word, least: 0, most: 360)
  compass_step * steps
}
