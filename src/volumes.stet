// Measures how much of each rock the digs take, by a hole down the centre of each square of a grid.
import cli
import parallel
import unicode
import ./geometry { Length, Metres, Place }
import ./history { Event, rock_at, rock_names }
import ./pit { Pit }

pub type Cell = Length
  where it >= 1 and it.units % 100 == 0, "has to be a whole number of metres, at least 1"

pub data Survey {
  top: Length,     // the elevation that the holes start from
  cell: Cell = 1,  // the side of each square; a coarser one is quicker and less exact
}

pub Survey is cli.Cli { top as "--top Z", cell as "--cell METRES" }

// Returns the collar of a square's hole. Square 0 0 has its south-west corner at the origin.
fn Survey.collar(self, column: Int, row: Int) -> Place {
  half = Metres.units(@cell.units / 2)
  Place { x: @cell * column + half, y: @cell * row + half, z: @top }
}

// Returns the column that has this easting, or the row that has this northing.
fn Survey.square(self, coordinate: F64) -> Int {
  (coordinate / F64(@cell)).floor().to_int() else panic("no pit reaches that far")
}

// What some holes found that was dug: how many centimetres of each rock, and whether there's more
// just above their collars.
data Haul { centimetres: Map<Text, Int> = Map(), has_more_above: Bool = false }

fn Haul.add(edit self, other: Haul) {
  for rock, count in other.centimetres { @centimetres.get_or_insert(rock, 0) += count }
  if other.has_more_above { @has_more_above = true }
}

// Adds one hole, through the ground that the events `before` the dig left.
fn Haul.drill(edit self, before: [Event], pit: Pit, collar: Place) {
  // A pit only narrows on the way down, so a hole that starts outside it never meets it.
  above = Place { ..collar, z: collar.z + 0.01 }.point()
  if not pit.holds(above) { return }
  if rock_at(before, above) is not none { @has_more_above = true }

  distance = pit.outline.distance(above.xy())
  for depth in 0..(collar.z - pit.floor).units {
    point = Place { ..collar, z: collar.z - Metres.units(depth) }.point()
    if pit.holds_at(distance, point.z) and rock_at(before, point) is some(rock) {
      @centimetres.increment(rock)
    }
  }
}

fn measure(before: [Event], pit: Pit, survey: Survey) -> Haul {
  (south_west, north_east) = pit.extent(F64(survey.top + 0.01))
  (west, east) = (survey.square(south_west.x), survey.square(north_east.x))
  (south, north) = (survey.square(south_west.y), survey.square(north_east.y))
  rows = parallel.filled_by(north - south + 1, row => {
    var haul = Haul {}
    for column in west..=east { haul.drill(before, pit, survey.collar(column, south + row)) }
    haul
  })

  var whole = Haul {}
  for row in rows { whole.add(row) }
  whole
}

pub type Refusal = no_dig | top_too_low(dig: Text, floor: Metres)

pub Refusal is Shown {
  fn text(self) -> Text {
    match self {
      :no_dig => "the history has no dig to measure"
      :top_too_low(dig, floor) => "--top has to be above every floor, and {dig}'s is at {floor}"
    }
  }
}

// Returns each dig's name and haul, oldest first.
fn measure_all(events: [Event], survey: Survey) -> List<(Text, Haul)> {
  // Measuring can be slow, so the refusals come first.
  if not events.any(event => event is :dig(_, _)) { fail Refusal.no_dig }
  for event in events {
    if event is :dig(name, pit) and survey.top <= pit.floor {
      fail Refusal.top_too_low(name, pit.floor)
    }
  }

  var hauls = List<(Text, Haul)>()
  for index, event in events {
    if event is :dig(name, pit) { hauls.push((name, measure(events[..index], pit, survey))) }
  }

  hauls
}

// A volume in hundredths of a cubic metre. A large cell can take one past the range of an Int.
type Volume = i128

// Returns the volume of each of these rocks that the haul has, and then their total.
fn Haul.volumes(self, rocks: [Text], cell: Cell) -> List<(Text, Volume)> {
  side = i128(cell.units / 100)
  taken = rocks.filter(rock => @centimetres.has(rock))
  volumes = taken.map(rock => (Text(rock), side * side * @centimetres[rock]))
  volumes + [(Text("(total)"), volumes.sum(((_, volume)) => volume))]
}

pub fn report(events: [Event], survey: Survey) -> Text {
  var hauls = measure_all(events, survey), all = Haul {}, warnings = ""
  for (name, haul) in hauls {
    all.add(haul)
    if haul.has_more_above { warnings += "{name} also takes rock above the top.\n" }
  }

  if hauls.size > 1 { hauls.push(("(all)", all)) }

  newest_first = rock_names(events).keys().reversed()
  var rows: List<List<Text>> = [["dig", "rock", "cubic metres"]]
  for (name, haul) in hauls {
    for (rock, volume) in haul.volumes(newest_first, survey.cell) {
      rows.push([name, rock, "{volume / 100}.{Int(volume % 100).zero_pad(2)}"])
    }
  }

  table = unicode.format_table(rows, [:left, :left, :right])
  if warnings.is_empty() { table } else { "{table}\n{warnings}" }
}
