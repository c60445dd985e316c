type Dip = Degrees where 0 <= it <= 90
type Bearing = Degrees where 0 <= it <= 360
type Slip = Metres where 0 <= it <= 1000

const origin = Place { x: 0, y: 0, z: 0 }

fn is_near(a: Point, b: Point) -> Bool { (a - b).length() < 1e-9 }

test "a plane descends toward its bearing" {
  plane = Plane(origin, Slope { dip: 45, toward: 90 })
  expect is_above(vec3(10.0, 7.0, -9.99), plane)
  expect not is_above(vec3(10.0, 7.0, -10.0), plane)
  expect not is_above(vec3(-10.0, 7.0, 9.99), plane)
}

test "the upper side of a vertical plane is the one that it dips toward" {
  plane = Plane(origin, Slope { dip: 90, toward: 180 })
  expect is_above(vec3(3.0, -0.01, 5.0), plane)
  expect not is_above(vec3(3.0, 0.0, 5.0), plane)
}

test "a point on a plane is never above it, anywhere on the map" (
  x: Length,
  y: Length,
  dip: Dip,
  toward: Bearing,
  down: i16,
  along: i16,
) {
  through = Place { x, y, z: 100 }
  slope = Slope { dip, toward }
  point = through.point() + slope.downhill().scale(F64(down)) + slope.leftward().scale(F64(along))
  expect not is_above(point, Plane(through, slope))
}

test "a plane's margin is a micrometre, at any slope and anywhere on the map" (
  x: Length,
  y: Length,
  z: Length,
  dip: Dip,
  toward: Bearing,
) {
  through = Place { x, y, z }
  plane = Plane(through, Slope { dip, toward })
  (lean, bearing) = (F64(dip).to_radians(), F64(toward).to_radians())
  normal = vec3(lean.sin() * bearing.sin(), lean.sin() * bearing.cos(), lean.cos())

  // At the edge of the map, floats are 0.015 micrometres apart.
  expect not is_above(through.point() + normal.scale(0.97e-6), plane)
  expect is_above(through.point() + normal.scale(1.03e-6), plane)
  expect not is_above(through.point() - normal.scale(1.03e-6), plane)
}

test "a tilt lowers the side that it's toward, and leaves its hinge alone" {
  tilt = Tilt(Place { x: 0, y: 0, z: 50 }, Slope { dip: 30, toward: 90 })
  expect is_near(tilt.undo(vec3(75.0.sqrt(), 4.0, 45.0)), vec3(10.0, 4.0, 50.0))
  expect is_near(tilt.undo(vec3(0.0, 99.0, 50.0)), vec3(0.0, 99.0, 50.0))
}

test "each sense of fault slides the upper side its own way" {
  (sense, before) = each(
    (Sense.normal, vec3(-(75.0.sqrt()), 0.0, 25.0)),
    (Sense.reverse, vec3(75.0.sqrt(), 0.0, 15.0)),
    // Seen from the west, the east side has moved left, which is north.
    (Sense.left, vec3(0.0, -10.0, 20.0)),
    (Sense.right, vec3(0.0, 10.0, 20.0)),
  )
  fault = Fault(origin, Slope { dip: 30, toward: 90 }, sense, 10)
  expect is_near(fault.undo(vec3(0.0, 0.0, 20.0)), before)
  expect fault.undo(vec3(0.0, 0.0, -20.0)) == vec3(0.0, 0.0, -20.0)
  expect fault.undo(origin.point()) == origin.point()
}

test "a fault slides along its plane, so it opens no gap" (
  dip: Dip,
  toward: Bearing,
  sense: Sense,
  distance: Slip,
) {
  fault = Fault(origin, Slope { dip, toward }, sense, distance)
  expect fault.slip.dot(fault.plane.upward).abs() < 1e-9
  expect (fault.slip.length() - F64(distance)).abs() < 1e-9
}

type Turn = Degrees where 0 <= it <= 180

// Returns the unit vector that descends at an angle along a bearing, by textbook trigonometry.
fn descending(angle: Degrees, toward: Degrees) -> Point {
  (lean, bearing) = (F64(angle).to_radians(), F64(toward).to_radians())
  vec3(lean.cos() * bearing.sin(), lean.cos() * bearing.cos(), -lean.sin())
}

test "a tilt turns by its whole angle, to the last hundredth of a degree" (
  angle: Turn,
  toward: Bearing,
) {
  tilt = Tilt(origin, Slope { dip: angle, toward })
  expect is_near(tilt.undo(descending(angle, toward)), descending(0, toward))
}

test "a fault of any size slips by its whole distance, straight down its dip" (
  dip: Dip,
  toward: Bearing,
  length: Length,
) {
  fault = Fault(origin, Slope { dip, toward }, :normal, length.abs())
  expect (fault.slip - descending(dip, toward).scale(F64(length.abs()))).length() < 1e-6
}
