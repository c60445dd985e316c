import ./language { read_history }

// Returns the lines below the heading, without their padding.
fn measured(history: Str, top: Length, cell: Cell = 1) -> List<Text> {
  text = report(read_history(history).events, Survey { top, cell })
  text.lines()[1..].map(line => line.words().list().join(" "))
}

const square = "wall 90 around 0 0  10 0  10 10  0 10"

test "backfill counts like any rock, and the rocks are in the order of a section's key" {
  history = """
    deposit shale to 0
    deposit chalk to 2
    dig first to 1 {square}
    deposit shale to 1.5
    dig second to -1 {square}
    """
  expect measured(history, top: 5) == [
    "first chalk 100.00",
    "first (total) 100.00",
    "second chalk 100.00",
    "second shale 150.00",
    "second (total) 250.00",
    "(all) chalk 200.00",
    "(all) shale 150.00",
    "(all) (total) 350.00",
  ]
}

test "a dig is measured on the ground as it lay, whatever happened later" {
  later = each("tilt 30 toward E about 0 0 0", "erode to -9", "deposit b to 9")
  expect measured("deposit a to 2\ndig pit to 1 {square}\n{later}", top: 5)
    == ["pit a 100.00", "pit (total) 100.00"]
}

test "rock at the top counts, and rock a centimetre above it only gets a warning" {
  history = "deposit a to 2\ndig pit to 1 {square}"
  expect measured(history, top: 2) == ["pit a 100.00", "pit (total) 100.00"]
  expect measured(history, top: 1.99)
    == ["pit a 99.00", "pit (total) 99.00", "", "pit also takes rock above the top."]
}

test "the warning looks at centres that the walls only reach above the top" {
  // The nearest centres are 0.1 m from the floor, and the wall is 0.057 m out at the top.
  history = "deposit a to 2\ndig pit to 0 wall 10 around 0.6 0  1.4 0  1.4 1  0.6 1"
  expect measured(history, top: 0.01)
    == ["pit (total) 0.00", "", "pit also takes rock above the top."]
}

test "a centre on a shared wall counts for the older dig alone" {
  history = """
    deposit a to 1
    dig west to 0 wall 90 around -3 0  -0.5 0  -0.5 1  -3 1
    dig east to 0 wall 90 around -0.5 0  2 0  2 1  -0.5 1
    """
  expect measured(history, top: 1).filter(row => row.contains("total"))
    == ["west (total) 3.00", "east (total) 2.00", "(all) (total) 5.00"]
}

test "a dig or a rock with the name of a total keeps its own row" {
  expect measured("deposit (total) to 1\ndig (all) to 0 {square}", top: 1)
    == ["(all) (total) 100.00", "(all) (total) 100.00"]
}

test "the largest cell gives an exact volume" {
  (low, high) = (-100_000_000, 100_000_000)
  around = "{low} {low}  {high} {low}  {high} {high}  {low} {high}"
  history = "deposit a to 10.01\ndig map to 0 wall 90 around {around}"
  expect measured(history, top: 11, cell: 100_000_000)[1] == "map (total) 400400000000000000.00"
}
