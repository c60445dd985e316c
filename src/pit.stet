// The hollow that a dig makes: a level floor, and walls that lean outward and rise without end.
import vectors { vec2 }
import extra/space { direction_from_degrees }
import ./geometry { Degrees, Length, Point, boundary_width, is_higher }
import ./outline { MapPoint, Outline }

pub type Pit {
  pub readonly floor: Length,
  pub readonly outline: Outline,
  lean: F64,    // how far the wall moves out for each metre that it rises
  margin: F64,  // how far across the map it is through a micrometre of the wall
} where 0.0 <= lean <= 6.0 and 0.0 <= margin <= 1.0

// `wall` is the wall's angle from the horizontal.
pub fn Pit.new(floor: Length, wall: Degrees, take outline: Outline) -> Pit {
  unit = direction_from_degrees(F64(wall))
  Pit { floor, outline, lean: unit.x / unit.y, margin: boundary_width / unit.y }
}

// Returns how far beyond the outline the pit reaches at an elevation.
fn Pit.reach(self, z: F64) -> F64 { (z - F64(@floor)) * @lean + @margin }

// Returns the south-west and north-east corners of a box that holds all of the pit below `z`.
pub fn Pit.extent(self, z: F64) -> (MapPoint, MapPoint) {
  border = vec2(@reach(z), @reach(z))
  (@outline.south_west - border, @outline.north_east + border)
}

// This is the rule for what a pit holds. A point on the floor isn't in it. One on a wall is, unlike
// at any other boundary, so that cuts which share a wall leave no film between them.
// It's inline because every point is asked about every dig and fill.
pub inline fn Pit.holds(self, point: Point) -> Bool {
  claim result
    == (is_higher(point.z, F64(@floor)) and @outline.distance(point.xy()) <= @reach(point.z))

  is_higher(point.z, F64(@floor))
    and @outline.distance_within(@reach(point.z), point.xy()) is not none
}

// A pit only narrows on the way down, whatever the rounding.
pub proof fn Pit.narrows_downward(self, low: Point, high: Point) {
  require identical(low.xy(), high.xy()), -1e9 <= low.z <= high.z <= 1e9

  claim if @holds(low) { @holds(high) }

  // The proof is much quicker if the outline is kept out of it.
  @reach_grows(@outline.distance(low.xy()), low.z, high.z)
}

proof fn Pit.reach_grows(self, distance: F64, low: F64, high: F64) {
  require -1e9 <= low <= high <= 1e9

  claim if is_higher(low, F64(@floor)) and distance <= @reach(low) {
    is_higher(high, F64(@floor)) and distance <= @reach(high)
  }
}

// The next two are shortcuts for going down a hole, and are proved to agree with `holds`. The slow
// part is the distance from the floor on the map, which is the same all the way down.

// Returns that distance, or none if the point isn't in the pit.
pub fn Pit.distance_if_held(self, point: Point) -> F64? {
  claim (result is not none) == @holds(point)
  claim if result is some(distance) { identical(distance, @outline.distance(point.xy())) }

  if not is_higher(point.z, F64(@floor)) { return none }
  @outline.distance_within(@reach(point.z), point.xy())
}

// Answers `holds` for a point whose distance is already known.
pub fn Pit.holds_given_distance(self, point: Point, distance: F64) -> Bool {
  claim if identical(distance, @outline.distance(point.xy())) { result == @holds(point) }

  is_higher(point.z, F64(@floor)) and distance <= @reach(point.z)
}
