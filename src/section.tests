import ./language { read_history }
import ./model { Spot, Step, history_text }

fn drawing(history: Str, section: Section) -> Text {
  var text = ""
  draw(read_history(history).events, section, piece => text.add(piece))
  text
}

test "a fault stops at the erosion surface, and the cover above it is unbroken" {
  history = """
    deposit shale to 4
    deposit limestone 2 thick
    deposit shale 9 thick
    fault normal 2 dip 90 toward N through 0 6 0
    erode to 7
    deposit gravel 2 thick
    """
  expected = """
    From (0.00, 0.00) to (0.00, 12.00)
    Columns are 1 m apart, and rows 1 m

    10.00 |
     9.00 |:::::::::::::
     8.00 |:::::::::::::
     7.00 |#############
     6.00 |=======######
     5.00 |=======######
     4.00 |#######======
     3.00 |#######======
     2.00 |#############
           +---------+--
           0         10

      : gravel
      = limestone
      # shale
    """
  section = Section { from: (0, 0), to: (0, 12), top: 10, bottom: 2, columns: 13, rows: 9 }
  expect drawing(history, section) == "{expected}\n"
}

test "read by its key, a section shows the rock at each point" (steps: List<Step>, left: Spot) {
  Place { x, y, z } = left.place()
  section = Section {
    from: (x, y),
    to: (x + 12, y - 6),
    top: z + 8,
    bottom: z - 8,
    columns: 7,
    rows: 9,
  }

  events = read_history(history_text(steps)).events
  text = drawing(history_text(steps), section)
  lines = text.lines()
  for row in 0..9 {
    (label, some(cells)) = lines[3 + row].cut('|') else panic("a row has an edge")
    expect label.trim() == "{z + 8 - Metres(2 * row)}"
    for column in 0..7 {
      place = Place { x: x + Metres(2 * column), y: y - Metres(column), z: z + 8 - Metres(2 * row) }
      symbol = Char(cells.get(column) else ' ')
      match rock_at(events, place.point()) {
        some(rock) => expect lines[15..].filter(line => line.starts_with("  {symbol} "))
          == ["  {symbol} {rock}"]
        none => expect symbol == ' '
      }
    }
  }
}

test "labels never run together" {
  section = Section { from: (0, 0), to: (100_000_000, 0), top: 1, bottom: 0, columns: 32 }
  expect ruler(section, 0).lines()[1] == "  0         32258064.52         96774193.55"
}

test "no two rocks share a symbol, even when there are very many" {
  expect Set.of(first_symbols(1000)).size == 1000
  expect first_symbols(10_000) fails TooManyRocks {}
}
