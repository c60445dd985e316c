// The hollow that a dig makes: a level floor, and walls that lean outward and rise without end.
import vectors { vec2 }
import extra/space { direction_from_degrees }
import ./geometry { Degrees, Length, Point, boundary_width, is_higher }
import ./outline { MapPoint, Outline }

pub type Pit {
  pub readonly floor: Length,
  pub readonly outline: Outline,
  lean: F64,    // how far the wall moves out for each metre that it rises
  margin: F64,  // how far across the map it is through a micrometre of the wall
} where 0.0 <= lean <= 6.0 and 0.0 <= margin <= 1.0

// `wall` is the wall's angle from the horizontal.
pub fn Pit.new(floor: Length, wall: Degrees, take outline: Outline) -> Pit {
  unit = direction_from_degrees(F64(wall))
  Pit { floor, outline, lean: unit.x / unit.y, margin: boundary_width / unit.y }
}

// Returns how far beyond the outline the pit reaches at an elevation.
fn Pit.reach(self, z: F64) -> F64 { (z - F64(@floor)) * @lean + @margin }

// Returns the south-west and north-east corners of a box that holds all of the pit below `z`.
pub fn Pit.extent(self, z: F64) -> (MapPoint, MapPoint) {
  border = vec2(@reach(z), @reach(z))
  (@outline.south_west - border, @outline.north_east + border)
}

// A point on the floor isn't in the pit. One on a wall is, unlike at any other boundary, so that
// cuts which share a wall leave no film between them.
pub fn Pit.holds(self, point: Point) -> Bool {
  claim result == @holds_at(@outline.distance(point.xy()), point.z)

  @distance_if_held(point) is not none
}

// Returns how far a point is from the floor on the map, or none if the point isn't in the pit.
pub fn Pit.distance_if_held(self, point: Point) -> F64? {
  claim (result is not none) == @holds_at(@outline.distance(point.xy()), point.z)
  claim if result is some(distance) { identical(distance, @outline.distance(point.xy())) }

  if not is_higher(point.z, F64(@floor)) { return none }
  @outline.distance_within(@reach(point.z), point.xy())
}

// The same as `holds`, for a caller that goes down a hole and so needs its distance only once.
pub fn Pit.holds_at(self, distance: F64, z: F64) -> Bool {
  is_higher(z, F64(@floor)) and distance <= @reach(z)
}

// A pit only narrows on the way down, whatever the rounding.
pub proof fn Pit.narrows_downward(self, distance: F64, low: F64, high: F64) {
  require -1e9 <= low <= high <= 1e9

  claim if @holds_at(distance, low) { @holds_at(distance, high) }
}
