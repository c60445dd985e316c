// Draws a vertical cross section. Each character is the rock at one point of an even grid, whose
// outer rows and columns are on the section's edges.
import cli
import unicode
import ./geometry { Length, Metres, Place }
import ./history { Event, rock_at, rock_names }

pub type GridSize = Int where it >= 2, "has to be at least 2"

pub data Section {
  from: (Length, Length),  // the left end
  to: (Length, Length),    // the right end
  top: Length,             // the elevation of the first row
  bottom: Length,          // the elevation of the last row
  columns: GridSize = 61,  // how many points across
  rows: GridSize = 21,     // how many points down
}
  where from != to, "--from and --to have to be different places",
    top > bottom, "--top has to be above --bottom"

pub Section is cli.Cli {
  from as "--from X Y", to as "--to X Y", top as "--top Z", bottom as "--bottom Z"
}

// The value is within half a centimetre of the one that's `index` of `gaps` of the way along.
spec fn is_nearest(value: Metres, first: Metres, last: Metres, index: Int, gaps: Int) -> Bool {
  exact = first.units * (gaps - index) + last.units * index
  -gaps <= 2 * (value.units * gaps - exact) <= gaps
}

// Returns the value at `index` of `count` that are evenly spaced, to the nearest centimetre.
fn spaced(first: Metres, last: Metres, index: Int, count: GridSize) -> Metres {
  first + ((last - first).mul_div(index, count - 1, :half_even) else panic("index is below count"))
}

fn Section.elevation(self, row: Int) -> Metres {
  claim is_nearest(result, @top, @bottom, row, @rows - 1)

  spaced(@top, @bottom, row, @rows)
}

fn Section.place(self, column: Int, row: Int) -> Place {
  claim is_nearest(result.x, @from.0, @to.0, column, @columns - 1)
  claim is_nearest(result.y, @from.1, @to.1, column, @columns - 1)
  claim is_nearest(result.z, @top, @bottom, row, @rows - 1)

  Place {
    x: spaced(@from.0, @to.0, column, @columns),
    y: spaced(@from.1, @to.1, column, @columns),
    z: @elevation(row),
  }
}

// Returns how far a column is from the left end.
fn Section.distance(self, column: Int) -> F64 {
  F64(@to.0 - @from.0).hypot(F64(@to.1 - @from.1)) * F64(column) / F64(@columns - 1)
}

pub type TooManyRocks {}

// Each of these looks unlike its neighbours, since they go to beds that touch.
const textures = "#=:o~+.%x*@&^$"

// Returns `count` different symbols. Capital letters follow when the textures run out.
fn first_symbols(count: Size) -> List<Char> {
  var symbols = textures.char_list(), code: u32 = 0
  while symbols.size < count {
    letter = Char.of(code) else fail TooManyRocks {}
    if unicode.is_upper(letter) and unicode.char_width(letter) == 1 { symbols.push(letter) }
    code += 1
  }

  symbols.truncate(count)
  symbols
}

// Gives each rock its own symbol, in the order that they were first deposited, so that all the
// sections of one history share a key.
fn assign_symbols(events: [Event]) -> Map<Text, Char> {
  rocks = rock_names(events)
  symbols = first_symbols(rocks.size)
  var key = Map<Text, Char>()
  for index, rock in rocks.keys() { key[rock] = symbols[index] }
  key
}

pub fn draw<E>(events: [Event], section: Section, print: fn(Str) fails E) {
  symbols = assign_symbols(events)
  margin = max(section.top.text().size, section.bottom.text().size)
  print(heading(section))
  for row in 0..section.rows {
    var line = "{section.elevation(row).text().pad_start(margin)} |"
    for column in 0..section.columns {
      rock = rock_at(events, section.place(column, row).point())
      line.push_char(if rock is some(name) { symbols[name] } else { ' ' })
    }

    print("{line.trim_end()}\n")
  }

  print(ruler(section, margin))
  print("\n")
  for rock in symbols.keys().reversed() { print("  {symbols[rock]} {rock}\n") }
}

fn heading(section: Section) -> Text {
  row_height = F64(section.top - section.bottom) / F64(section.rows - 1)
  "From {section.from} to {section.to}\n"
    + "Columns are {rounded(section.distance(1))} m apart, and rows {rounded(row_height)} m\n\n"
}

const tick_spacing = 10

// Returns the bottom edge, and under its ticks their distances from the left end.
fn ruler(section: Section, margin: Size) -> Text {
  var edge = "", labels = ""
  for column in 0..section.columns {
    is_tick = column % tick_spacing == 0
    edge.push(if is_tick { '+' } else { '-' })

    // A tick goes without a label if the one before is too long to leave a space.
    if is_tick and (column == 0 or labels.size < column) {
      labels += " ".repeat(column - labels.size) + rounded(section.distance(column))
    }
  }

  indent = " ".repeat(margin + 2)
  "{indent}{edge}\n{indent}{labels}\n"
}

fn rounded(metres: F64) -> Text { metres.to_fixed(2).without_trailing_zeros() }
