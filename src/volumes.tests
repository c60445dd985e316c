import ./borehole { rock_at_depth }
import ./language { read_history }
import ./model { Amount, Cut, FewSteps, Small, Spot, Step, history_text }
import ./tables { unpadded_lines }

// Returns the lines below the heading, without their padding.
fn measured(history: Str, top: Length, cell: Cell = 1) -> List<Text> {
  unpadded_lines(report(read_history(history).events, Survey { top, cell }))[1..]
}

const square = "wall 90 around 0 0  10 0  10 10  0 10"

test "backfill counts like any rock, and the rocks are in the order of a section's key" {
  history = """
    deposit shale to 0
    deposit chalk to 2
    dig first to 1 {square}
    deposit shale to 1.5
    dig second to -1 {square}
    """
  expect measured(history, top: 5) == [
    "first chalk 100.00",
    "first (total) 100.00",
    "second chalk 100.00",
    "second shale 150.00",
    "second (total) 250.00",
    "(all) chalk 200.00",
    "(all) shale 150.00",
    "(all) (total) 350.00",
  ]
}

test "a fill's rock takes its place in the rows from the fill's line" {
  history = """
    deposit shale to 2
    dig first to 1 {square}
    fill first with spoil to 3
    deposit gravel to 4
    dig second to 0 {square}
    """
  expect measured(history, top: 5)[2..6] == [
    "second gravel 100.00",
    "second spoil 200.00",
    "second shale 100.00",
    "second (total) 400.00",
  ]
}

test "a dig is measured on the ground as it lay, whatever happened later" {
  later =
    each("tilt 30 toward E about 0 0 0", "erode to -9", "deposit b to 9", "fill pit with b to 9")
  expect measured("deposit a to 2\ndig pit to 1 {square}\n{later}", top: 5)
    == ["pit a 100.00", "pit (total) 100.00"]
}

test "rock at the top counts, and rock a centimetre above it only gets a warning" {
  history = "deposit a to 2\ndig pit to 1 {square}"
  expect measured(history, top: 2) == ["pit a 100.00", "pit (total) 100.00"]
  expect measured(history, top: 1.99)
    == ["pit a 99.00", "pit (total) 99.00", "", "pit also takes rock above the top."]
}

test "the warning looks at centres that the walls only reach above the top" {
  // The nearest centres are 0.1 m from the floor, and the wall is 0.057 m out at the top.
  history = "deposit a to 2\ndig pit to 0 wall 10 around 0.6 0  1.4 0  1.4 1  0.6 1"
  expect measured(history, top: 0.01)
    == ["pit (total) 0.00", "", "pit also takes rock above the top."]
}

test "a centre on a shared wall counts for the older dig alone" {
  history = """
    deposit a to 1
    dig west to 0 wall 90 around -3 0  -0.5 0  -0.5 1  -3 1
    dig east to 0 wall 90 around -0.5 0  2 0  2 1  -0.5 1
    """
  expect measured(history, top: 1).filter(row => row.contains("total"))
    == ["west (total) 3.00", "east (total) 2.00", "(all) (total) 5.00"]
}

test "a wall through the squares' centres measures too much, as README.md says" {
  history = "deposit a to 1\ndig pit to 0 wall 90 around 0.5 0.5  10.5 0.5  10.5 10.5  0.5 10.5"
  expect measured(history, top: 1) == ["pit a 121.00", "pit (total) 121.00"]
}

test "a dig may have the name of the rocks' total, and a rock that of the digs'" {
  expect measured("deposit (all) to 1\ndig (total) to 0 {square}", top: 1)
    == ["(total) (all) 100.00", "(total) (total) 100.00"]
}

// Each of these five names is a dig's or a rock's, and all of them get rows.
fn history_naming(names: [Text]) -> Text {
  """
    deposit {names[0]} to 0
    deposit {names[1]} to 0.02
    dig {names[2]} to 0.01 {square}
    fill {names[2]} with {names[3]} to 0.02
    dig {names[4]} to -0.01 {square}
    """
}

test "no two rows have the same labels, even if a name is one of the table's own words" {
  var names: List<Text> = ["shale", "chalk", "first", "spoil", "second"]
  table = report(read_history(history_naming(names)).events, Survey { top: 0.02 })
  position = each(0..5)
  for word in Set.of(table.words().map(word => Text(word))) {
    names[position] = word
    history = history_naming(names)
    _ = read_history(history) catch _ { continue }
    labels = measured(history, top: 0.02).map(row => Text(row.cut_last(' ').0))
    expect Set.of(labels).size == labels.size
  }
}

test "the largest cell gives an exact volume" {
  (low, high) = (-100_000_000, 100_000_000)
  around = "{low} {low}  {high} {low}  {high} {high}  {low} {high}"
  history = "deposit a to 10.01\ndig map to 0 wall 90 around {around}"
  expect measured(history, top: 11, cell: 100_000_000)[1] == "map (total) 400400000000000000.00"
}

test "the farthest holes of the widest pit can be read" {
  (low, high) = (-100_000_000, 100_000_000)
  around = "{low} {low}  {high} {low}  {high} {high}  {low} {high}"
  events = read_history("deposit a to 0\ndig map to {low} wall 10 around {around}").events
  :dig(_, pit) = events[1] else panic("the event is a dig")
  grid = Survey { top: 100_000_000, cell: 100_000_000 }.grid_over(pit)
  for x in grid.eastings {
    expect count_rocks(events[..1], Hole { x, y: x, top: 0, bottom: -0.01 }).size == 1
  }
}

type Centimetres = Int where 1 <= it <= 30

// Moves a dig near the origin, with its floor at `level` or a metre below it. Then digs overlap,
// and none reaches 15 m from the origin at a top that's just above them.
fn gathered(step: Step, level: Small) -> Step {
  :dig(cut) = step else return step
  Spot { x, y, z } = cut.centre
  :dig(Cut { ..cut, centre: Spot { x: x % 2, y: y % 2, z: max(level - z.abs() % 2, -12) } })
}

// Returns the rock that holes show just before an event and not just after it, once for each
// centimetre. It drills every centre within 15 m of the origin, and knows nothing of the dig.
fn lost_rock(events: [Event], index: Int, top: Metres, depth: Int, cell: Amount) -> List<Text> {
  centres = List
    .filled_by(30, column => Metres.units((2 * column - 29) * cell * 50))
    .filter(centre => centre.abs() < 15)
  var lost = List<Text>()
  for x in centres {
    for y in centres {
      for down in 0..depth {
        (collar, metres) = (Place { x, y, z: top }, Metres.units(down))
        rock = rock_at_depth(events[..index], collar, metres) else continue
        if rock_at_depth(events[..=index], collar, metres) != some(rock) { lost.push(rock) }
      }
    }
  }

  lost
}

fn expected_rows(name: Str, lost: [Text], key: [Text], cell: Amount) -> List<Text> {
  rows = key.filter(rock => lost.has(rock)).map(rock => {
    "{name} {rock} {Metres.units(lost.count(each => each == rock) * cell * cell)}"
  })

  rows + ["{name} (total) {Metres.units(lost.size * cell * cell)}"]
}

test "the volumes are what holes show just before each dig and not just after it" (
  earlier: FewSteps,
  last: Cut,
  level: Small,
  rise: Centimetres,
  cell: Amount,
) {
  set_time_limit(120s)
  history = history_text((earlier + [:dig(last)]).map(step => gathered(step, level)))
  events = read_history(history).events
  top = Metres(level) + Metres.units(rise)

  var key = List<Text>()
  for event in events {
    if event is :deposit(rock, _) | :fill(rock, _, _) and not key.has(rock) { key.insert(0, rock) }
  }

  var rows = List<Text>(), all = List<Text>(), warnings = List<Text>()
  for index, event in events {
    :dig(name, _) = event else continue

    // The holes end below the lowest floor.
    lost = lost_rock(events, index, top, rise + 102, cell)
    rows += expected_rows(name, lost, key, cell)
    all += lost
    if not lost_rock(events, index, top + 0.01, 1, cell).is_empty() {
      warnings.push("{name} also takes rock above the top.")
    }
  }

  if earlier.any(step => step is :dig(_)) { rows += expected_rows("(all)", all, key, cell) }
  if not warnings.is_empty() { rows += [Text("")] + warnings }
  expect measured(history, top, Metres(cell)) == rows
}
