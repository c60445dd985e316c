// Places, planes and turns. x runs east, y runs north and z is the elevation, all in metres.
import vectors { Vec3, vec3 }
import extra/space { Mat3, direction_from_degrees }

// An exact number of centimetres.
pub type Metres = Decimal(2)

// A length or a coordinate that the user gives. The range holds any map grid, and keeps the
// rounding of floats far below `boundary_width`.
pub type Length = Metres where -max_length <= it <= max_length, "has to be within 100,000 km"
pub const max_length: Metres = 100_000_000

pub type Degrees = Decimal(2)

// A place as the user names it.
pub data Place { x: Metres, y: Metres, z: Metres }

// A place that events may have moved off the grid of centimetres.
pub type Point = Vec3<F64>

pub fn Place.point(self) -> Point { vec3(F64(@x), F64(@y), F64(@z)) }

// A point within a micrometre of a plane is on it. Without this margin, the rounding in a tilt
// would choose the side for a point that's exactly on a boundary.
pub const boundary_width = 1e-6

// Rounding can nudge a point that a tilt leaves where it is, so this allows the same margin.
pub fn are_apart(a: Point, b: Point) -> Bool { (a - b).length() > boundary_width }

// Compares two elevations, with that margin too.
pub fn is_higher(a: F64, b: F64) -> Bool { a - b > boundary_width }

// An angle below the horizontal, and the compass bearing that it descends toward.
pub data Slope { dip: Degrees, toward: Degrees }

// Returns the horizontal unit vector that points along a bearing, clockwise from north.
fn heading(bearing: Degrees) -> Point {
  unit = direction_from_degrees(F64(bearing))
  vec3(unit.y, unit.x, 0.0)
}

// Returns the unit vector that points straight down the slope.
pub fn Slope.downhill(self) -> Point {
  unit = direction_from_degrees(F64(@dip))
  heading(@toward).scale(unit.x) - vec3(0.0, 0.0, unit.y)
}

// Returns the horizontal unit vector that points left for someone who faces down the slope.
pub fn Slope.leftward(self) -> Point { heading(@toward - 90) }

// The upper side of a vertical plane is the one that it's said to dip toward.
// The ranges hold any place and any dip up to 90, and let `planes_never_overhang` be proved.
pub type Plane { through: Point, upward: Point }
  where is_within(through, 1e17) and is_within(upward, 2.0) and upward.z >= 0.0

fn is_within(point: Point, limit: F64) -> Bool {
  point.x.abs() <= limit and point.y.abs() <= limit and point.z.abs() <= limit
}

pub fn Plane.new(through: Place, slope: Slope) -> Plane {
  Plane { through: through.point(), upward: slope.downhill().cross(slope.leftward()) }
}

pub fn level_plane(z: Metres) -> Plane {
  Plane(Place { x: 0, y: 0, z }, Slope { dip: 0, toward: 0 })
}

// This is the only rule for planes: a point on a plane belongs with what's below it.
pub fn is_above(point: Point, plane: Plane) -> Bool {
  (point - plane.through).dot(plane.upward) > boundary_width
}

// No plane overhangs, whatever the rounding: what's straight above a point that's above it is too.
pub proof fn planes_never_overhang(plane: Plane, low: Point, high: Point) {
  require is_within(low, 1e17), is_within(high, 1e17)
  require identical(low.x, high.x), identical(low.y, high.y), low.z <= high.z

  claim if is_above(low, plane) { is_above(high, plane) }
}

// A rigid turn about a horizontal line through `pivot`.
pub type Tilt { pivot: Point, backward: Mat3<F64> }

// Returns the tilt that gives a level bed this slope.
pub fn Tilt.new(pivot: Place, slope: Slope) -> Tilt {
  backward = Mat3.from_axis_cos_sin(slope.leftward(), direction_from_degrees(-F64(slope.dip)))
    else panic("the axis is a unit vector")
  Tilt { pivot: pivot.point(), backward }
}

// Returns where a point was before the tilt.
pub fn Tilt.undo(self, point: Point) -> Point { @pivot + @backward.apply(point - @pivot) }

// Which way the side above a fault's plane slides. In a left-lateral (sinistral) fault, the far
// side moves to the left, whichever side it's seen from.
pub type Sense = normal | reverse | left | right

// The side above `plane` slides along it by `slip`, and the side below stays still.
pub type Fault { plane: Plane, slip: Point }

pub fn Fault.new(through: Place, slope: Slope, sense: Sense, distance: Metres) -> Fault {
  direction = match sense {
    :normal => slope.downhill()
    :reverse => -slope.downhill()
    :left => slope.leftward()
    :right => -slope.leftward()
  }

  Fault { plane: Plane(through, slope), slip: direction.scale(F64(distance)) }
}

// Returns the most that the fault raises any rock.
pub fn Fault.uplift(self) -> F64 { max(@slip.z, 0.0) }

// Returns where a point was before the fault slipped. Sliding along a plane doesn't change which
// side of it a point is on, so the side can be read off afterward.
pub fn Fault.undo(self, point: Point) -> Point {
  if is_above(point, @plane) { point - @slip } else { point }
}
