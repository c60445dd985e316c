// The outline of a dig's floor: a polygon on the map, which may be concave and run either way
// round.
import vectors { Vec2, vec2 }
import ./geometry { Length }

pub data Corner { x: Length, y: Length }

// The straight line from one corner to the next.
data Side { from: Corner, to: Corner }

// Why some corners don't make an outline.
pub type Flaw = too_few_corners | repeats(Corner) | touches(Corner) | crosses(Corner, Corner)

pub Flaw is Shown {
  fn text(self) -> Text {
    match self {
      :too_few_corners => "an outline needs at least three corners"
      :repeats(corner) => "the outline repeats the corner {corner.text()}"
      :touches(corner) => "the outline touches itself at {corner.text()}"
      :crosses(a, b) =>
        "the outline crosses itself, on the sides that start at {a.text()} and at {b.text()}"
    }
  }
}

fn Corner.text(self) -> Text { "{@x} {@y}" }

// A position on the map that events may have moved off the grid of centimetres.
pub type MapPoint = Vec2<F64>

// `south_west` and `north_east` are the corners of the smallest box that holds the outline.
pub type Outline {
  corners: Frozen<List<MapPoint>>,  // shared by a dig and all its fills
  pub readonly south_west: MapPoint,
  pub readonly north_east: MapPoint,
} where corners.size >= 3

pub fn Outline.new(corners: [Corner]) -> Outline {
  if find_flaw(corners) is some(flaw) { fail flaw }
  points = corners.map(corner => vec2(F64(corner.x), F64(corner.y)))
  var south_west = points[0], north_east = points[0]
  for point in points {
    south_west = south_west.min(point)
    north_east = north_east.max(point)
  }

  Outline { corners: Frozen.of(points), south_west, north_east }
}

// This works in whole centimetres, so no rounding decides whether an outline is refused.
fn find_flaw(corners: [Corner]) -> Flaw? {
  if corners.size < 3 { return :too_few_corners }
  var seen = Set<Corner>()
  for corner in corners {
    if seen.has(corner) { return :repeats(corner) }
    seen.add(corner)
  }

  sides = List.filled_by(corners.size, index => {
    Side { from: corners[index], to: corners[(index + 1) % corners.size] }
  })

  for index, side in sides {
    if corners.first_where(corner => side.runs_through(corner)) is some(corner) {
      return :touches(corner)
    }

    for earlier in sides[..index] {
      if side.straddles(earlier) and earlier.straddles(side) {
        return :crosses(earlier.from, side.from)
      }
    }
  }

  none
}

// Returns 1 if the corner is left of the side's line, -1 if it's right of it, and 0 if it's on it.
fn Side.hand(self, corner: Corner) -> i128 {
  leftward = i128((@to.x - @from.x).units) * (corner.y - @from.y).units
  rightward = i128((@to.y - @from.y).units) * (corner.x - @from.x).units
  (leftward - rightward).sign()
}

// Returns true if the corner is on the side, and isn't one of its ends.
fn Side.runs_through(self, corner: Corner) -> Bool {
  min(@from.x, @to.x) <= corner.x <= max(@from.x, @to.x)
    and min(@from.y, @to.y) <= corner.y <= max(@from.y, @to.y)
    and corner != @from
    and corner != @to
    and @hand(corner) == 0
}

// Returns true if this side has one end to the left of the other's line, and one to the right.
fn Side.straddles(self, other: Side) -> Bool { other.hand(@from) * other.hand(@to) < 0 }

// Returns how far a point is from the nearest part of the floor, which is 0 inside the outline.
pub fn Outline.distance(self, point: MapPoint) -> F64 {
  // The floor is never nearer than its box, but rounding could make it seem so. Taking the larger
  // gap rules that out, so `distance_within` can go by the box alone and still agree with this.
  (to_box, to_floor) = (@gap_to_box(point), @gap_to_floor(point))
  if to_box > to_floor { to_box } else { to_floor }
}

// Most digs are far from any one point, and the box shows that without a look at each side.
pub fn Outline.distance_within(self, limit: F64, point: MapPoint) -> F64? {
  claim (result is not none) == (@distance(point) <= limit)
  claim if result is some(distance) { identical(distance, @distance(point)) }

  if @gap_to_box(point) > limit { return none }
  distance = @distance(point)
  if distance <= limit { distance } else { none }
}

// Returns how far a point is outside the box along either axis, which is negative inside it.
fn Outline.gap_to_box(self, point: MapPoint) -> F64 {
  gaps = (@south_west - point).max(point - @north_east)
  max(gaps.x, gaps.y)
}

fn Outline.gap_to_floor(self, point: MapPoint) -> F64 {
  if @encloses(point) { return 0.0 }
  var least = F64.infinity(), from = @corners[@corners.size - 1]
  for to in @corners {
    (side, offset) = (to - from, point - from)
    fraction = (offset.dot(side) / side.length_squared()).clamp(0.0, 1.0)
    least = min(least, (offset - side.scale(fraction)).length_squared())
    from = to
  }

  least.sqrt()
}

// Counts the sides that lie due east of the point. Rounding can only mislead it about a point
// that's on the outline, whose distance is 0 either way.
fn Outline.encloses(self, point: MapPoint) -> Bool {
  var is_inside = false, from = @corners[@corners.size - 1]
  for to in @corners {
    ends_north = to.y > point.y
    if ends_north != (from.y > point.y) and ends_north == ((to - from).cross(point - from) > 0.0) {
      is_inside = not is_inside
    }

    from = to
  }

  is_inside
}
