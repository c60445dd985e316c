import ./language { read_history }
import ./model { FineSpot, Spot, Step, content_at, history_text }

fn drawing(history: Str, section: Section) -> Text {
  var text = ""
  draw(read_history(history).events, section, piece => text.add(piece))
  text
}

test "a fault stops at the erosion surface, and the cover above it is unbroken" {
  history = """
    deposit shale to 4
    deposit limestone 2 thick
    deposit shale 9 thick
    fault normal 2 dip 90 toward N through 0 6 0
    erode to 7
    deposit gravel 2 thick
    """
  expected = """
    From (0.00, 0.00) to (0.00, 12.00)
    Columns are 1 m apart, and rows 1 m

    10.00 |
     9.00 |:::::::::::::
     8.00 |:::::::::::::
     7.00 |#############
     6.00 |=======######
     5.00 |=======######
     4.00 |#######======
     3.00 |#######======
     2.00 |#############
           +---------+--
           0         10

      : gravel
      = limestone
      # shale
    """
  section = Section { from: (0, 0), to: (0, 12), top: 10, bottom: 2, columns: 13, rows: 9 }
  expect drawing(history, section) == "{expected}\n"
}

test "read by its key, a section shows the rock at each point" (steps: List<Step>, left: Spot) {
  Place { x, y, z } = left.place()
  section = Section {
    from: (x, y),
    to: (x + 12, y - 6),
    top: z + 8,
    bottom: z - 8,
    columns: 7,
    rows: 9,
  }

  events = read_history(history_text(steps)).events
  text = drawing(history_text(steps), section)
  lines = text.lines()
  for row in 0..9 {
    (label, some(cells)) = lines[3 + row].cut('|') else panic("a row has an edge")
    expect label.trim() == "{z + 8 - Metres(2 * row)}"
    for column in 0..7 {
      place = Place { x: x + Metres(2 * column), y: y - Metres(column), z: z + 8 - Metres(2 * row) }
      symbol = Char(cells.get(column) else ' ')
      match rock_at(events, place.point()) {
        some(rock) => expect lines[15..].filter(line => line.starts_with("  {symbol} "))
          == ["  {symbol} {rock}"]
        none => expect symbol == ' '
      }
    }
  }
}

test "a point between centimetres goes to the nearest" {
  section = Section { from: (0, 0), to: (1, -1), top: 1, bottom: 0, columns: 4, rows: 4 }
  expect section.place(1, 1) == Place { x: 0.33, y: -0.33, z: 0.67 }
  expect section.place(2, 2) == Place { x: 0.67, y: -0.67, z: 0.33 }
}

// These make an odd number of gaps, so no point is halfway between two centimetres.
type Gaps = Int where 1 <= it <= 25 and it % 2 == 1

fn along(first: Metres, last: Metres, index: Int, gaps: Gaps) -> Metres {
  exact = F64(first.units) + F64((last - first).units) * F64(index) / F64(gaps)
  Metres.units(exact.round().to_int() else panic("the model's places are small"))
}

test "a section in any direction, on an uneven grid, shows the model's rocks" (
  steps: List<Step>,
  left: FineSpot,
  right: FineSpot,
  across: Gaps,
  down: Gaps,
) {
  (a, b) = (left.place(), right.place())
  if (a.x, a.y) == (b.x, b.y) { return }
  (top, bottom) = (max(a.z, b.z) + 0.01, min(a.z, b.z))
  section = Section {
    from: (a.x, a.y),
    to: (b.x, b.y),
    top,
    bottom,
    columns: across + 1,
    rows: down + 1,
  }

  text = drawing(history_text(steps), section)
  lines = text.lines()

  var key = Map.of_pairs([(u8(' '), Text("empty"))])
  for line in lines[down + 7..] {
    expect not key.has(line[2])
    key[line[2]] = line[4..]
  }

  for row in 0..=down {
    z = along(top, bottom, row, down)
    (label, some(cells)) = lines[3 + row].cut('|') else panic("a row has an edge")
    expect label.trim() == "{z}" and cells.size <= across + 1
    for column in 0..=across {
      place = Place { x: along(a.x, b.x, column, across), y: along(a.y, b.y, column, across), z }
      expect key[cells.get(column) else ' '] == content_at(steps, place)
    }
  }
}

test "a diagonal section's distances are measured along it" {
  // Each end is 50 m from the start, by a triangle of sides 30 and 40.
  to: (Length, Length) = each((40, 20), (-20, 20), (40, -60), (-30, -50))
  section = Section { from: (10, -20), to, top: 1, bottom: 0, columns: 21, rows: 4 }
  text = drawing("deposit a to 0", section)
  expect text.lines()[1] == "Columns are 2.5 m apart, and rows 0.33 m"
  expect text.lines()[7..9] == ["      +---------+---------+", "      0         25        50"]
}

test "labels never run together" {
  section = Section { from: (0, 0), to: (100_000_000, 0), top: 1, bottom: 0, columns: 32 }
  expect ruler(section, 0).lines()[1] == "  0         32258064.52         96774193.55"
}

test "a section of many rocks gives each its own symbol, and has them all in its key" {
  history = List.filled_by(40, bed => "deposit rock{bed} to {bed}\n").join("")
  section = Section { from: (0, 0), to: (1, 0), top: 39, bottom: 0, columns: 2, rows: 40 }
  text = drawing(history, section)
  lines = text.lines()
  symbols = lines[3..43].map(line => line.char_list()[7])
  expect Set.of(symbols).size == 40
  for row, symbol in symbols { expect lines[46 + row] == "  {symbol} rock{39 - row}" }
}

test "no two rocks share a symbol, even when there are very many" {
  expect Set.of(first_symbols(1000)).size == 1000
  expect first_symbols(10_000) fails TooManyRocks {}
}
