// Reads a history from its text. README.md describes the language.
import ./geometry { Degrees, Fault, Metres, Place, Plane, Sense, Slope, Tilt, is_higher, level }
import ./history { Event }
import ./outline { Corner, Outline }
import ./pit { Pit }
import ./words { Line, Mistake, parse_number, read_lines }

// `lines` has the line that each event was written on.
pub data History { events: List<Event>, lines: List<Line> } where lines.size == events.size

// The word for a place with no rock, which is why no rock may have it as a name.
pub const empty = "empty"

// `volumes` labels its sums with these, so no dig may have the first name, and no rock the second.
pub const all_digs = "(all)"
pub const all_rocks = "(total)"

// What the events so far have left for the next bed to rest on.
type Floor {
  base: Metres? = none,                   // the level that a thickness is measured from
  filled: Metres? = none,                 // there's no hollow below this level
  peak: F64,                              // there's no rock above this elevation, except backfill
  backfilled: Map<Text, Metres> = Map(),  // there's no hollow below these levels in these digs
}

// What the lines so far have left for a fill to go in.
type Workings {
  digs: Map<Text, Dig> = Map(),
  moved_on: Int? = none,  // the line of the latest tilt or fault
}

data Dig { line_number: Int, pit: Pit }

pub fn read_history(text: Str) -> History {
  var lines = read_lines(text), events = List<Event>(), floor = Floor { peak: -F64.infinity() }
  var workings = Workings {}
  for edit line in lines {
    event = read_event(edit line, edit floor, workings)
    line.finish()
    if events.is_empty() and event is not :deposit(_, _) {
      fail line.mistake("a history is written oldest first, so it has to begin with a deposit")
    }

    if event is :dig(name, pit) {
      if workings.digs.get(name) is some(earlier) {
        fail line.mistake("there's already a dig named {name}, on line {earlier.line_number}")
      }

      workings.digs[name] = Dig { line_number: line.number, pit }
    }

    if event is :tilt(_) | :fault(_) { workings.moved_on = line.number }
    events.push(event)
  }

  if events.is_empty() {
    fail Mistake { line_number: 1, message: "the history has no events" }
  }

  History { events, lines }
}

type Verb = deposit | erode | tilt | fault | dig | fill

fn read_event(edit line: Line, edit floor: Floor, workings: Workings) -> Event {
  match line.read("deposit, erode, tilt, fault, dig or fill", word => Verb.from_name(word)) {
    :deposit => read_deposit(edit line, edit floor)
    :erode => read_erosion(edit line, edit floor)
    :tilt => {
      floor = Floor { peak: F64.infinity() }  // Beds have no edges, so they now rise forever.
      :tilt(read_tilt(edit line))
    }
    :fault => {
      fault = read_fault(edit line)
      floor = Floor { peak: floor.peak + fault.uplift() }
      :fault(fault)
    }
    :dig => {
      floor = Floor { peak: floor.peak }
      read_dig(edit line)
    }
    :fill => read_fill(edit line, edit floor, workings)
  }
}

// deposit ROCK to Z
// deposit ROCK THICKNESS thick
fn read_deposit(edit line: Line, edit floor: Floor) -> Event {
  rock = read_rock(edit line)
  top: Metres = if line.accept("to") {
    line.length("an elevation")
  } else {
    thickness = read_positive(edit line, "\"to\" or a thickness")
    line.keyword("thick")
    base = floor.base else fail line.mistake(
      "there's no level ground to measure a thickness from, so write \"deposit {rock} to ELEVATION\""
    )
    base + thickness
  }

  if floor.filled is some(full) and top <= full {
    fail line.mistake("this lays no rock, since the ground is already filled up to {full}")
  }

  floor.base = top
  floor.filled = top
  floor.peak = max(floor.peak, F64(top))
  :deposit(rock, level_plane(top))
}

// erode to Z
// erode dip ANGLE toward BEARING through X Y Z
fn read_erosion(edit line: Line, edit floor: Floor) -> Event {
  if line.accept("to") {
    z = line.length("an elevation")
    floor.filled = floor.filled.map(full => min(full, z))
    for _, edit full in floor.backfilled { full = min(full, z) }

    // An erosion that's above all the rock, or cuts only backfill, leaves no new level.
    if not is_higher(F64(z), floor.peak) {
      floor.base = z
      floor.peak = F64(z)
    }

    return :erosion(level_plane(z))
  }

  if not line.accept("dip") { fail line.expected("\"to\" or \"dip\"") }
  slope = read_slope(edit line, max_dip: 90)
  line.keyword("through")
  floor = Floor { peak: floor.peak }
  :erosion(Plane(line.place(), slope))
}

// tilt ANGLE toward BEARING about X Y Z
fn read_tilt(edit line: Line) -> Tilt {
  slope = read_slope(edit line, max_dip: 180)  // Past 90, the beds are overturned.
  line.keyword("about")
  Tilt(line.place(), slope)
}

// fault SENSE SLIP dip ANGLE toward BEARING through X Y Z
fn read_fault(edit line: Line) -> Fault {
  sense = line.read("normal, reverse, left or right", word => Sense.from_name(word))
  distance = read_positive(edit line, "a slip")
  line.keyword("dip")
  slope = read_slope(edit line, max_dip: 90)
  line.keyword("through")
  Fault(line.place(), slope, sense, distance)
}

// dig NAME to Z wall ANGLE around X Y  X Y  X Y ...
fn read_dig(edit line: Line) -> Event {
  name: Text = line.read("a dig's name", word => if word == all_digs { none } else { Text(word) })
  line.keyword("to")
  z = line.length("an elevation")
  line.keyword("wall")
  wall = line.read(
    "an angle from 10 to 90, with at most two decimals",
    word => parse_angle(word, least: 10, most: 90),
  )
  line.keyword("around")
  var corners = List<Corner>()
  while not line.is_finished() {
    corners.push(Corner { x: line.length("an easting"), y: line.length("a northing") })
  }

  outline = Outline(corners) catch flaw { fail line.mistake(flaw.text()) }
  :dig(name, Pit(z, wall, outline))
}

// fill NAME with ROCK to Z
fn read_fill(edit line: Line, edit floor: Floor, workings: Workings) -> Event {
  name = line.read("a dig's name", word => some(Text(word)))
  line.keyword("with")
  rock = read_rock(edit line)
  line.keyword("to")
  top = line.length("an elevation")

  dig = workings.digs.get(name) else fail line.mistake("there's no earlier dig named {name}")
  if workings.moved_on is some(moved) and moved > dig.line_number {
    fail line.mistake(
      "{name} was dug before the tilt or fault on line {moved}, so it can't be filled"
    )
  }

  if top <= dig.pit.floor {
    fail line.mistake("this lays no rock, since the floor of {name} is at {dig.pit.floor}")
  }

  levels = [floor.filled, floor.backfilled.get(name)].filter_map(full => full)
  if levels.max() is some(full) and top <= full {
    fail line.mistake("this lays no rock, since {name} is already filled up to {full}")
  }

  // A fill isn't level across the map. It leaves `filled` and `peak` alone, even if it stands above
  // the ground, or it could change a later bed far outside its walls.
  floor.base = none
  floor.backfilled[name] = top
  :fill(rock, top, dig.pit)
}

fn read_rock(edit line: Line) -> Text {
  line.read("a rock's name", word => if word == empty or word == all_rocks {
    none
  } else {
    Text(word)
  })
}

fn read_positive(edit line: Line, wanted: Str) -> Metres {
  metres = line.length(wanted)
  if metres <= 0 {
    fail line.mistake("a thickness or a slip has to be more than 0")
  }

  metres
}

fn read_slope(edit line: Line, max_dip: Int) -> Slope {
  dip = line.read(
    "an angle from 0 to {max_dip}, with at most two decimals",
    word => parse_angle(word, least: 0, most: max_dip),
  )
  line.keyword("toward")
  toward = line.read("a bearing from 0 to 360, or one such as NE", word => parse_bearing(word))
  Slope { dip, toward }
}

fn parse_angle(word: Str, least: Int, most: Int) -> Degrees? {
  angle = try parse_number<Degrees>(word)
  if Degrees(least) <= angle <= Degrees(most) { angle } else { none }
}

const compass_points: List<Text> = [
  "N", "NNE", "NE", "ENE", "E", "ESE", "SE", "SSE", "S", "SSW", "SW", "WSW", "W", "WNW", "NW",
  "NNW",
]

const compass_step: Degrees = 22.5

fn parse_bearing(word: Str) -> Degrees? {
  steps = compass_points.find_where(name => name == word)
    else return parse_angle(word, least: 0, most: 360)
  compass_step * steps
}

fn level_plane(z: Metres) -> Plane { Plane(Place { x: 0, y: 0, z }, level) }
