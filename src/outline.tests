import ./geometry { Metres }

fn corners_of(text: Str) -> List<Corner> {
  lengths = text.words().map(word => Metres.read(word) else panic("a coordinate is a number"))
  lengths.chunks(2).map(pair => Corner { x: pair[0], y: pair[1] })
}

fn refusal(corners: [Corner]) -> Text {
  _ = Outline(corners) catch flaw { return flaw.text() }
  "accepted"
}

test "an outline with a flaw is refused, with the place" {
  (corners, message) = each(
    ("0 0  9 0", "an outline needs at least three corners"),
    ("0 0  9 0  0 9  0 0", "the outline repeats the corner 0.00 0.00"),
    ("0 0  9 0  9 0  0 9", "the outline repeats the corner 9.00 0.00"),
    ("0 0  20 0  20 20  10 0  0 20", "the outline touches itself at 10.00 0.00"),
    ("0 0  1 1  2 2", "the outline touches itself at 1.00 1.00"),
    ("0 0  9 0  5 0  5 5", "the outline touches itself at 5.00 0.00"),
    (
      "0 0  9 0  0 9  9 9",
      "the outline crosses itself, on the sides that start at 9.00 0.00 and at 9.00 9.00",
    ),
  )
  expect refusal(corners_of(corners)) == message
}

test "an outline may go straight on at a corner, or come very close to itself" {
  corners = each(
    "0 0  5 0  9 0  0 9",
    "0 0  20 0  20 20  10 0.01  0 20",
    // The last corner is far less than a micrometre from the first side.
    "-100000000 -100000000  100000000 99999999.99  99999999.99 99999999.98",
  )
  expect refusal(corners_of(corners)) == "accepted"
}

// On so small a grid, corners often repeat or line up.
type Peg = Int where 0 <= it <= 4
type Pegs = List<(Peg, Peg)> where 3 <= it.size <= 7

// Solves for the point where the lines from a to b and from c to d meet, or compares their extents
// if they're one line. Returns how many points they share, where 2 stands for a whole stretch.
fn shared_points(a: (Int, Int), b: (Int, Int), c: (Int, Int), d: (Int, Int)) -> Int {
  first = (b.0 - a.0, b.1 - a.1)
  second = (d.0 - c.0, d.1 - c.1)
  gap = (c.0 - a.0, c.1 - a.1)
  determinant = F64(first.0 * second.1 - first.1 * second.0)
  along_first = F64(gap.0 * second.1 - gap.1 * second.0)
  along_second = F64(gap.0 * first.1 - gap.1 * first.0)
  if determinant != 0.0 {
    meet = 0.0 <= along_first / determinant <= 1.0 and 0.0 <= along_second / determinant <= 1.0
    return if meet { 1 } else { 0 }
  }

  (start, end) = (max(min(a, b), min(c, d)), min(max(a, b), max(c, d)))
  if along_second != 0.0 or start > end { 0 } else if start == end { 1 } else { 2 }
}

fn is_simple(pegs: Pegs) -> Bool {
  if Set.of(pegs).size < pegs.size { return false }
  for later in 0..pegs.size {
    for earlier in 0..later {
      next = pegs[(later + 1) % pegs.size]
      are_neighbours = later == earlier + 1 or next == pegs[earlier]
      allowed = if are_neighbours { 1 } else { 0 }
      if shared_points(pegs[earlier], pegs[earlier + 1], pegs[later], next) > allowed {
        return false
      }
    }
  }

  true
}

test "an outline is accepted just when only neighbouring sides meet, at any scale" (pegs: Pegs) {
  for spacing in [Metres.units(1), 25_000_000] {
    corners = pegs.map(((x, y)) => Corner { x: spacing * x, y: spacing * y })
    expect (refusal(corners) == "accepted") == is_simple(pegs)
  }
}

test "distance is to the nearest side or corner, whichever way the outline runs" {
  // A U that's open to the north.
  var corners = corners_of("0 0  30 0  30 20  20 20  20 10  10 10  10 20  0 20")
  if each(false, true) { corners.reverse() }
  (x, y, distance) = each(
    (5.0, 15.0, 0.0),
    (5.0, 10.0, 0.0),
    (30.0, 7.0, 0.0),
    (10.0, 20.0, 0.0),
    (15.0, -2.0, 2.0),
    (-7.0, 10.0, 7.0),
    (-7.0, 20.0, 7.0),
    (33.0, 24.0, 5.0),
    (15.0, 12.0, 2.0),
    (19.0, 15.0, 1.0),
    (15.0, 32.0, 13.0),
  )
  expect Outline(corners).distance(vec2(x, y)) == distance
}
