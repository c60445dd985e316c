import vectors { vec3 }
import ./geometry { Metres, Place }
import ./outline { Corner }

// The floor is 10 m square, with its north-east corner at `corner`.
fn square_pit(corner: Place, wall: Degrees) -> Pit {
  offsets: List<(Metres, Metres)> = [(0, 0), (-10, 0), (-10, -10), (0, -10)]
  corners = offsets.map(((x, y)) => Corner { x: corner.x + x, y: corner.y + y })
  Pit(corner.z, wall, Outline(corners))
}

const origin = Place { x: 0, y: 0, z: 0 }

test "the floor stays, right up to the wall, and a point on the wall goes" {
  pit = square_pit(origin, 90)
  x = each(-5.0, 0.0)
  expect not pit.holds(vec3(x, -5.0, 0.999e-6))
  expect pit.holds(vec3(x, -5.0, 1.001e-6))
  expect pit.holds(vec3(x, -5.0, 1e8))
  expect not pit.holds(vec3(0.01, -5.0, 1e8))
}

test "a wall curves round a corner" {
  pit = square_pit(origin, 45)
  expect pit.holds(vec3(3.0, 4.0, 5.0))
  expect not pit.holds(vec3(3.0, 4.0, 4.99))
}

type Wall = Degrees where 10 <= it <= 90
type Coordinate = Metres where -99_999_990 <= it <= 100_000_000

test "a wall's margin is a micrometre, at any angle and anywhere on the map" (
  x: Coordinate,
  y: Coordinate,
  z: Length,
  wall: Wall,
  up: u8,
) {
  corner = Place { x, y, z }
  pit = square_pit(corner, wall)
  (sin, cos) = (F64(wall).to_radians().sin(), F64(wall).to_radians().cos())

  // One point is on the east wall, and the other is on the curve round the corner.
  for (along, east, north) in [(-5.0, 1.0, 0.0), (0.0, 0.6, 0.8)] {
    on_wall = vec3(0.0, along, 0.0) + vec3(east * cos, north * cos, sin).scale(F64(up) + 1.0)
    outward = vec3(east * sin, north * sin, -cos)

    // At the edge of the map, floats are 0.015 micrometres apart.
    expect pit.holds(corner.point() + (on_wall + outward.scale(0.97e-6)))
    expect not pit.holds(corner.point() + (on_wall + outward.scale(1.03e-6)))
  }
}
