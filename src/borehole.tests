import ./language { read_history }
import ./model { Amount, Spot, Step, history_text }

fn log(text: Str, x: Metres, z: Metres, depth: Depth) -> List<Text> {
  intervals = predict(read_history(text).events, Place { x, y: 0, z }, 0, depth)
  intervals.map(interval => "{interval.from} {interval.to} {interval.rock else empty}")
}

const beds = "deposit a to 0\ndeposit b 10 thick\ndeposit c 10 thick\n"

test "a hole may start in the air, or end on a contact" {
  expect log(beds, 0, 22, 22) == ["0.00 2.00 empty", "2.00 12.00 c", "12.00 22.00 b"]
  expect log(beds, 0, 0, 0.01) == ["0.00 0.01 a"]
}

test "a bed that dips at 60 degrees looks twice as thick" {
  expect log("{beds}tilt 60 toward NE about 0 0 0", 0, 40, 50)
    == ["0.00 20.00 c", "20.00 40.00 b", "40.00 50.00 a"]
}

test "a reverse fault repeats beds, and a normal fault cuts them out" {
  expect log("{beds}fault reverse 16 dip 30 toward E through 0 0 5", 0, 28, 30)
    == ["0.00 10.00 c", "10.00 20.00 b", "20.00 23.00 a", "23.00 28.00 b", "28.00 30.00 a"]
  expect log("{beds}fault normal 24 dip 30 toward E through 0 0 -1", 0, 8, 20)
    == ["0.00 9.00 c", "9.00 20.00 a"]
}

test "a hole down a vertical fault stays in the side that didn't move" {
  expect log("{beds}fault normal 5 dip 90 toward E through 7 0 0", 7, 20, 30)
    == log(beds, 7, 20, 30)
}

test "a contact between two centimetres is given at the deeper one" {
  // The bed's apparent thickness is 14.142 m.
  expect log("{beds}tilt 45 toward E about 0 0 10", 0, 10, 20) == ["0.00 14.15 b", "14.15 20.00 a"]
}

test "two beds of one rock make one interval" {
  expect log("deposit a to 0\ndeposit a 5 thick", 0, 5, 9) == ["0.00 9.00 a"]
}

test "the printed thicknesses add up to the depth" (steps: List<Step>, spot: Spot, metres: Amount) {
  depth = Metres(metres * 4)
  intervals = predict(read_history(history_text(steps)).events, spot.place(), 0, depth)
  var reached = Metres(0)
  for line in report(intervals, spot.place()).lines()[1..] {
    cells = line.words().list()
    expect cells[0] == "{reached}"
    reached += Metres.read(cells[2]) else panic("a thickness is a number")
    expect cells[1] == "{reached}"
  }

  expect reached == depth
}
