// Measures how much of each rock the digs take, by a hole down the centre of each square of a grid.
import cli
import parallel
import unicode
import ./column { Coordinate, Hole, count_rocks, just_above, stays_held }
import ./geometry { Length, Metres, Place }
import ./history { Event, rock_at, rock_names }
import ./language { all_digs, all_rocks }
import ./pit { Pit }

part proofs/volumes

pub type Cell = Length
  where it >= 1 and it.units % 100 == 0, "has to be a whole number of metres, at least 1"

pub data Survey {
  top: Length,     // the elevation that the holes start from
  cell: Cell = 1,  // the side of each square; a coarser one is quicker and less exact
}

pub Survey is cli.Cli { top as "--top Z", cell as "--cell METRES" }

// They're a cell apart, and each is halfway between two multiples of the cell.
spec fn are_centres(coordinates: [Coordinate], cell: Cell) -> Bool {
  (every centre in coordinates { 2 * centre.units.floor_mod(cell.units) == cell.units })
    and every i in 1..coordinates.size { coordinates[i] == coordinates[i - 1] + cell }
}

// Returns the centres of the squares along one axis, from the one that has `low` to the one that
// has `high`.
fn centres(cell: Cell, low: F64, high: F64) -> List<Coordinate> {
  claim are_centres(result, cell)

  [first, last] = [low, high].map(end => {
    (end / F64(cell)).floor().to_int() else panic("no pit reaches that far")
  }) else never

  List.filled_by(last - first + 1, index => cell * (first + index) + Metres.units(cell.units / 2))
}

// There's a hole from `top` to `bottom` at each of these eastings, on each of these northings.
data Grid { eastings: List<Coordinate>, northings: List<Coordinate>, top: Length, bottom: Length }
  where bottom <= top

fn Survey.grid_over(self, pit: Pit) -> Grid {
  require pit.floor <= @top

  claim are_centres(result.eastings, @cell) and are_centres(result.northings, @cell)
  claim result.top == @top and result.bottom == pit.floor

  // It also has the holes that only meet the pit where `drill` looks for rock above the top.
  (south_west, north_east) = pit.extent(F64(just_above(@top)))
  Grid {
    eastings: centres(@cell, south_west.x, north_east.x),
    northings: centres(@cell, south_west.y, north_east.y),
    top: @top,
    bottom: pit.floor,
  }
}

// What some holes found that was dug: how many centimetres of each rock, and whether there's more
// just above their collars.
data Haul { centimetres: Map<Text, Int> = Map(), has_more_above: Bool = false }

spec fn Haul.of(self, rock: Text) -> Int { @centimetres.get(rock) else 0 }

fn Haul.add(edit self, other: Haul) {
  claim every rock: Text { @of(rock) == (old self).of(rock) + other.of(rock) }
  claim @has_more_above == (old @has_more_above or other.has_more_above)

  for rock, count in other.centimetres { @centimetres.get_or_insert(rock, 0) += count }
  if other.has_more_above { @has_more_above = true }
}

fn combined(hauls: [Haul]) -> Haul {
  claim every rock: Text { result.of(rock) == hauls.sum(haul => haul.of(rock)) }
  claim result.has_more_above == hauls.any(haul => haul.has_more_above)

  var whole = Haul {}
  for haul in hauls { whole.add(haul) }
  whole
}

// Returns the rock that's this many centimetres down a hole just before an event, if it isn't there
// just after it.
spec fn lost_at(events: [Event], index: Int, hole: Hole, depth: Int) -> Str? {
  require 0 <= index < events.size, -1 <= depth < hole.top.units - hole.bottom.units

  point = Place { x: hole.x, y: hole.y, z: hole.top - Metres.units(depth) }.point()
  before = rock_at(events[..index], point)
  if rock_at(events[..=index], point) == before { none } else { before }
}

// Returns how many whole centimetres of a hole lose this rock to a dig.
spec fn lost_in_hole(events: [Event], dig: Int, hole: Hole, rock: Text) -> Int {
  require 0 <= dig < events.size

  range_list(0, hole.top.units - hole.bottom.units)
    .count(depth => lost_at(events, dig, hole, depth) == some(rock))
}

// The dig takes rock a centimetre above the hole's top.
spec fn loses_more_above(events: [Event], dig: Int, hole: Hole) -> Bool {
  require 0 <= dig < events.size

  lost_at(events, dig, hole, -1) is not none
}

// Reads one hole through the ground as it lay just before the event at `dig`.
fn drill(events: [Event], dig: Int, hole: Hole) -> Haul {
  proved require 0 <= dig < events.size and events[dig] is :dig(_, _)

  claim every rock: Text { result.of(rock) == lost_in_hole(events, dig, hole, rock) }
  claim result.has_more_above == loses_more_above(events, dig, hole)

  :dig(_, pit) = events[dig] else never
  above = hole.point(just_above(hole.top))

  // A pit only narrows on the way down, so a hole that starts outside it never meets it.
  if not pit.holds(above) {
    proof a_hole_outside_loses_nothing(events, dig, pit, hole)
    return Haul {}
  }

  dug = hole.within(pit)
  proof only_the_dug_part_loses_rock(events, dig, pit, hole, dug)
  Haul {
    centimetres: count_rocks(events[..dig], dug),
    has_more_above: rock_at(events[..dig], above) is not none,
  }
}

fn measure(events: [Event], dig: Int, grid: Grid) -> Haul {
  proved require 0 <= dig < events.size and events[dig] is :dig(_, _)

  claim every rock: Text {
    result.of(rock) == grid.northings.sum(y => grid.eastings.sum(x => {
      lost_in_hole(events, dig, Hole { x, y, top: grid.top, bottom: grid.bottom }, rock)
    }))
  }

  claim result.has_more_above == any y in grid.northings {
    any x in grid.eastings {
      loses_more_above(events, dig, Hole { x, y, top: grid.top, bottom: grid.bottom })
    }
  }

  combined(parallel.map(grid.northings, y => {
    combined(grid.eastings.map(x => drill(events, dig, Hole {
      x,
      y,
      top: grid.top,
      bottom: grid.bottom,
    })))
  }))
}

pub type Refusal = no_dig | top_too_low(dig: Text, floor: Metres)

pub Refusal is Shown {
  fn text(self) -> Text {
    match self {
      :no_dig => "the history has no dig to measure"
      :top_too_low(dig, floor) => "--top has to be above every floor, and {dig}'s is at {floor}"
    }
  }
}

// Returns each dig's name and haul, oldest first.
fn measure_all(events: [Event], survey: Survey) -> List<(Text, Haul)> {
  spec digs = range_list(0, events.size).filter(index => events[index] is :dig(_, _))
  claim succeeds
    == (events.any(event => event is :dig(_, _)) and every event in events {
      if event is :dig(_, pit) { pit.floor < survey.top }
    })

  claim if succeeds {
    result.size == digs.size and every number, dig in digs {
      events[dig] is :dig(name, pit)
        and result[number].0 == name
        and identical(result[number].1, measure(events, dig, survey.grid_over(pit)))
    }
  }

  // Measuring can be slow, so the refusals come first.
  if not events.any(event => event is :dig(_, _)) { fail Refusal.no_dig }
  for event in events {
    if event is :dig(name, pit) and survey.top <= pit.floor {
      fail Refusal.top_too_low(name, pit.floor)
    }
  }

  var hauls = List<(Text, Haul)>()
  for index, event in events {
    if event is :dig(name, pit) {
      hauls.push((name, measure(events, index, survey.grid_over(pit))))
    }
  }

  hauls
}

// A volume in hundredths of a cubic metre. A large cell can take one past the range of an Int.
type Volume = i128

// Returns the volume of each of these rocks that the haul has, and then their total.
fn Haul.volumes(self, rocks: [Text], cell: Cell) -> List<(Text, Volume)> {
  spec listed = result[..result.size - 1]
  claim result.size > 0 and result[result.size - 1].1 == listed.sum(((_, volume)) => volume)
  claim listed.map(((rock, _)) => rock) == rocks.filter(rock => @centimetres.has(rock))

  // The cell's side is in centimetres here, and a hundredth of a cubic metre is 10,000 cubic ones.
  claim every (rock, volume) in listed { volume * 10_000 == @of(rock) * cell.units * cell.units }

  side = i128(cell.units / 100)
  taken = rocks.filter(rock => @centimetres.has(rock))
  volumes = taken.map(rock => (Text(rock), side * side * @centimetres[rock]))
  volumes + [(Text(all_rocks), volumes.sum(((_, volume)) => volume))]
}

pub fn report(events: [Event], survey: Survey) -> Text {
  var hauls = measure_all(events, survey), warnings = ""
  for (name, haul) in hauls {
    if haul.has_more_above { warnings += "{name} also takes rock above the top.\n" }
  }

  if hauls.size > 1 {
    hauls.push((all_digs, combined(hauls.map(((_, haul)) => haul))))
  }

  newest_first = rock_names(events).keys().reversed()
  var rows: List<List<Text>> = [["dig", "rock", "cubic metres"]]
  for (name, haul) in hauls {
    for (rock, volume) in haul.volumes(newest_first, survey.cell) {
      rows.push([name, rock, "{volume / 100}.{Int(volume % 100).zero_pad(2)}"])
    }
  }

  table = unicode.format_table(rows, [:left, :left, :right])
  if warnings.is_empty() { table } else { "{table}\n{warnings}" }
}
