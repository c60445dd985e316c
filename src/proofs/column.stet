// Lemmas that let a hole be searched by halves.
part of column

// If the hole passes under a plane at `top`, it does so nowhere else.
proof fn plane_divides(hole: Hole, plane: Plane, top: Length) {
  require hole.bottom <= top <= hole.top
  require top == hole.top or is_above(hole.point(just_above(top)), plane)
  require top == hole.bottom or not is_above(hole.point(top), plane)

  claim every z: Metres {
    if hole.has(z) { (z > top) == is_above(hole.point(z), plane) }
  } by {
    if z > top {
      stays_above(hole, plane, just_above(top), z)
    } else {
      stays_above(hole, plane, z, top)
    }
  }
}

// If the hole leaves a pit at `bottom`, it does so nowhere else.
proof fn pit_divides(hole: Hole, pit: Pit, bottom: Length) {
  require hole.bottom <= bottom <= hole.top
  require bottom == hole.top or pit.holds(hole.point(just_above(bottom)))
  require bottom == hole.bottom or not pit.holds(hole.point(bottom))

  claim every z: Metres {
    if hole.has(z) { (z > bottom) == pit.holds(hole.point(z)) }
  } by {
    // The pit holds all above a point that it holds, and so nothing below one that it doesn't.
    if z > bottom {
      stays_held(hole, pit, just_above(bottom), z)
    } else {
      stays_held(hole, pit, z, bottom)
    }
  }
}

proof fn stays_above(hole: Hole, plane: Plane, low: Length, high: Length) {
  require low <= high
  claim if is_above(hole.point(low), plane) { is_above(hole.point(high), plane) }

  planes_never_overhang(plane, hole.point(low), hole.point(high))
}

// `high` may be just above the highest Length.
pub proof fn stays_held(hole: Hole, pit: Pit, low: Metres, high: Metres) {
  require -200_000_000 <= low <= high <= 200_000_000
  claim if pit.holds(hole.point(low)) { pit.holds(hole.point(high)) }

  pit.narrows_downward(hole.point(low), hole.point(high))
}
