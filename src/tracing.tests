import ./language { read_history }
import ./model { Grain, FineSpot, Step, history_text, life_at }
import ./tables { unpadded_lines }

// Returns the lines below the heading, without their padding.
fn traced(history: Str, today: Place) -> List<Text> {
  unpadded_lines(report(read_history(history), today))[1..]
}

test "an erosion is asked about the point where it lay at the time" {
  history = "deposit a to 20\nerode to 10\nfault reverse 5 dip 90 toward E through 0 0 0"
  expect traced(history, Place { x: 1, y: 0, z: 12 }) == [
    "(today) 1.00 0.00 12.00",
    "3 fault reverse 5 dip 90 toward E through 0 0 0 1.00 0.00 7.00",
    "2 erode to 10",
    "a, from line 1: deposit a to 20",
  ]
  expect traced(history.replace("reverse", "normal"), Place { x: 1, y: 0, z: 7 }) == [
    "(today) 1.00 0.00 7.00",
    "3 fault normal 5 dip 90 toward E through 0 0 0 1.00 0.00 12.00",
    "empty, from line 2: erode to 10",
  ]
}

test "a move along any one axis gives a position, however small it is" {
  (event, position) = each(
    ("fault left 0.01 dip 90 toward E through 0 0 0", "1.00 0.99 1.00"),
    ("fault left 0.01 dip 90 toward N through 0 0 0", "1.01 1.00 1.00"),
    ("fault normal 0.01 dip 90 toward N through 0 0 0", "1.00 1.00 1.01"),
    // This is 1.75 micrometres.
    ("tilt 0.01 toward E about 0.99 0 1", "1.00 1.00 1.00"),
  )
  expect traced("deposit a to 9\n{event}", Place { x: 1, y: 1, z: 1 })[1] == "2 {event} {position}"
}

test "an event that leaves the point where it is gives no position" {
  event = each(
    "tilt 0 toward 33 about 0.1 0.7 3.3",
    "tilt 20 toward NE about 3.3 -2.8 -0.9",
    "fault normal 3 dip 90 toward E through 5 0 0",
  )
  expect traced("deposit a to 9\n{event}", Place { x: 0.3, y: 0.2, z: -0.9 })[1] == "2 {event}"
}

fn expect_position(printed: Str, grain: Grain) {
  coordinates = printed.words().list()
  expect coordinates.size == 3
  for axis, exact in [grain.x, grain.y, grain.z] {
    expect Metres.read(coordinates[axis]) is some(shown) and (F64(shown) - exact).abs() < 0.005001
  }
}

test "a trace is the model's run in reverse" (steps: List<Step>, spots: [FineSpot; 4]) {
  history = history_text(steps)
  statements = history.lines()
  for spot in spots {
    today = spot.place()
    life = life_at(steps, today)
    rows = traced(history, today)
    expect rows.size == statements.size - life.cause + 2
    expect rows[0] == "(today) {today.x} {today.y} {today.z}"

    for number in life.cause + 1..=statements.size {
      position =
        rows[statements.size - number + 1].strip_prefix("{number} {statements[number - 1]}")
      before = life.path[max(number - 2, 0)]
      if before.distance_to(life.path[number - 1]) > 1e-6 {
        expect_position(position else "", before)
      } else {
        expect position == some("")
      }
    }

    expect rows[rows.size - 1]
      == if life.cause == 0 {
        "empty, since no deposit ever reached it"
      } else {
        "{life.content}, from line {life.cause}: {statements[life.cause - 1]}"
      }
  }
}
