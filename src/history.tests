import vectors { vec3 }
import ./geometry { Degrees, Length, Place, Slope, level_plane }
import ./language { read_history }
import ./model { Amount, Cut, FewSteps, Grain, Life, Rock, Spot, Step, history_text, run_forward }
import ./outline { Corner, Outline }

fn rock_on_line(events: [Event], x: F64, z: F64) -> Str {
  rock_at(events, vec3(x, 0.0, z)) else "empty"
}

fn two_beds() -> List<Event> { [:deposit("shale", 0), :deposit("lime", 10)] }

// Drops everything east of x = 0 by 4 metres.
fn step_down() -> Event {
  :fault(Fault(Place { x: 0, y: 0, z: 0 }, Slope { dip: 90, toward: 90 }, :normal, 4))
}

expect rock_on_line([], 0.0, 0.0) == "empty"

test "beds stack up, and a contact belongs to the bed below" {
  (z, rock) =
    each((-1e6, "shale"), (0.0, "shale"), (0.01, "lime"), (10.0, "lime"), (10.01, "empty"))
  expect rock_on_line(two_beds(), 5.0, z) == rock
}

test "a fault offsets older beds, and a later bed fills its step" {
  events = two_beds() + [step_down(), :deposit("clay", 8)]
  expect rock_on_line(events, -1.0, -1.0) == "shale"
  expect rock_on_line(events, 1.0, -1.0) == "lime"
  expect rock_on_line(events, -1.0, 7.0) == "lime"
  expect rock_on_line(events, 1.0, 7.0) == "clay"
  expect rock_on_line(events, 1.0, 8.01) == "empty"
}

test "erosion cuts older beds, and a later bed takes their place" {
  events = two_beds() + [:erosion(level_plane(3)), :deposit("clay", 5)]
  (z, rock) = each((3.0, "lime"), (3.01, "clay"), (5.0, "clay"), (7.0, "empty"))
  expect rock_on_line(events, 0.0, z) == rock
}

test "tilting there and back leaves every contact where it was" {
  pivot = Place { x: 13, y: 7, z: 2 }
  events = two_beds() + [
    :tilt(Tilt(pivot, Slope { dip: 17, toward: 33 })),
    :tilt(Tilt(pivot, Slope { dip: 17, toward: 213 })),
  ]
  for x in -100..100 {
    expect rock_on_line(events, F64(x), 0.0) == "shale"
    expect rock_on_line(events, F64(x), 0.01) == "lime"
  }
}

// Its floor runs from x = 0 to x = 10, and its walls are vertical.
fn trench(floor: Length) -> Pit {
  corners: List<(Length, Length)> = [(0, -5), (10, -5), (10, 5), (0, 5)]
  Pit(floor, 90, Outline(corners.map(((x, y)) => Corner { x, y })))
}

test "a fill takes its walls and its top, but not its floor, each to a micrometre" {
  // The erosion leaves the walls and the floor in the air, so only the fill decides each point.
  events =
    two_beds() + [:dig("pit", trench(4)), :erosion(level_plane(1)), :fill("spoil", 8, trench(4))]
  (x, z, rock) = each(
    (5.0, 4.0 + 0.999e-6, "empty"),
    (5.0, 4.0 + 1.001e-6, "spoil"),
    (5.0, 8.0 + 0.999e-6, "spoil"),
    (5.0, 8.0 + 1.001e-6, "empty"),
    (10.0 + 0.999e-6, 6.0, "spoil"),
    (10.0 + 1.001e-6, 6.0, "empty"),
    (10.0, 8.0, "spoil"),
    (10.0, 4.0, "empty"),
  )
  expect rock_on_line(events, x, z) == rock
}

test "a fill lies on whatever is already in its pit" {
  earlier: Event = each(:deposit("silt", 6), :fill("silt", 6, trench(4)))
  events = two_beds() + [:dig("pit", trench(4)), earlier, :fill("spoil", 8, trench(4))]
  (z, rock) = each((4.0, "lime"), (4.01, "silt"), (6.0, "silt"), (6.01, "spoil"), (8.01, "empty"))
  expect rock_on_line(events, 5.0, z) == rock
}

test "a fill's rock takes its turn among the deposits" {
  later: List<Event> = [:fill("spoil", 8, trench(4)), :deposit("clay", 12)]
  events = two_beds() + [:dig("pit", trench(4))] + later + [:fill("shale", 14, trench(4))]
  expect rock_names(events).keys() == ["shale", "lime", "spoil", "clay"]
}

type Angle = Degrees where 0 <= it <= 180

test "contacts stay put through many tilts, anywhere on the map" (
  x: Length,
  y: Length,
  angle: Angle,
) {
  var events = two_beds()
  for turn in 0..20 {
    pivot = Place { x: x + Metres(turn), y, z: 2 }
    for toward in [angle, angle + 180] {
      events.push(:tilt(Tilt(pivot, Slope { dip: angle, toward })))
    }
  }

  expect rock_at(events, Place { x, y: y + 50, z: 0 }.point()) == some("shale")
  expect rock_at(events, Place { x, y: y + 50, z: 0.01 }.point()) == some("lime")
}

test "tracing backward finds what running the history forward put there" (
  steps: List<Step>,
  starts: List<Spot>,
) {
  events = read_history(history_text(steps)).events
  for start in starts {
    Life { path, content, .. } = run_forward(steps, start.grain())
    grain = path[steps.size]
    expect (rock_at(events, vec3(grain.x, grain.y, grain.z)) else "empty") == content
  }
}

// A random point seldom meets a fill, so this follows every whole metre in and around one.
test "the ground in and around a fill is what running the history forward put there" (
  earlier: FewSteps,
  cut: Cut,
  between: FewSteps,
  fill: (Rock, Amount, u8),
  later: FewSteps,
) {
  // Nothing moves until after the fill, so the grains start where the pit will be.
  still = (earlier + [:dig(cut)] + between).filter(step => not step.moves())
  steps = still + [:fill(fill.0, fill.1, fill.2)] + later
  events = read_history(history_text(steps)).events
  for x in cut.centre.x - 7..=cut.centre.x + 7 {
    for y in cut.centre.y - 7..=cut.centre.y + 7 {
      for z in cut.centre.z - 1..=cut.centre.z + 7 {
        Life { path, content, .. } = run_forward(steps, Grain { x: F64(x), y: F64(y), z: F64(z) })
        grain = path[steps.size]
        expect (rock_at(events, vec3(grain.x, grain.y, grain.z)) else "empty") == content
      }
    }
  }
}
