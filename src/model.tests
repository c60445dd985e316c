// Generated histories, and a model that runs them forward. The model shares no code with the
// program: it follows one grain of rock from its birth to today, by textbook trigonometry.
import math { pi }
import ./geometry { Metres, Place }

// The ranges are small so that events overlap, and points often fall exactly on boundaries.
pub type Small = Int where -12 <= it <= 12
pub type Amount = Int where 1 <= it <= 6
pub type Dip = Int where 0 <= it <= 90
pub type Bearing = Int where 0 <= it <= 360

pub data Spot { x: Small, y: Small, z: Small }
pub data Surface { dip: Dip, toward: Bearing, through: Spot }
pub type Rock = shale | chalk | marl
pub type Slide = normal | reverse | left | right

pub type Wall = Int where 10 <= it <= 90

// A dig's floor is a star, which is often concave and can't cross itself. Each arm puts a corner
// that many steps from the centre, toward one point of the compass.
pub data Cut { centre: Spot, wall: Wall, arms: [Amount; 8], is_clockwise: Bool }

const compass = [(0, 1), (1, 1), (1, 0), (1, -1), (0, -1), (-1, -1), (-1, 0), (-1, 1)]

fn Cut.corner(self, index: Int) -> (Int, Int) {
  (east, north) = compass[index % 8]
  arm = @arms[index % 8]
  (@centre.x + arm * if @is_clockwise { east } else { -east }, @centre.y + arm * north)
}

pub type Step =
  | deposit(Rock, Amount)
  | erode(Small)
  | bevel(Surface)
  | tilt(Surface, is_overturned: Bool)
  | fault(Slide, Amount, Surface)
  | dig(Cut)
  | fill(Rock, depth: Amount, choice: u8)

// For tests that try many points in each history.
pub type FewSteps = List<Step> where it.size <= 6

pub fn Step.moves(self) -> Bool { self is :tilt(_, _) | :fault(_, _, _) }

// Returns the indexes of the digs that a fill after these steps may go in, newest first. They're
// the ones since the last tilt or fault.
fn fillable_digs(steps: [Step]) -> List<Int> {
  var digs = List<Int>()
  for index, step in reverse steps {
    if step.moves() { break }
    if step is :dig(_) { digs.push(index) }
  }

  digs
}

// A generated fill may have no dig to go in, and the reader would refuse it. This makes each of
// those a deposit, so that the rest of the model can take every fill to have a dig.
fn with_stray_fills_as_deposits(generated: [Step]) -> List<Step> {
  List.filled_by(generated.size, index => match generated[index] {
    :fill(rock, depth, _) if fillable_digs(generated[..index]).is_empty() => :deposit(rock, depth)
    step => step
  })
}

// Returns the index of the dig that the fill at `index` goes in.
fn filled_dig(steps: [Step], index: Int) -> Int {
  :fill(_, _, choice) = steps[index] else panic("the step is a fill")
  digs = fillable_digs(steps[..index])
  digs[Int(choice) % digs.size]
}

fn cut_at(steps: [Step], index: Int) -> Cut {
  :dig(cut) = steps[index] else panic("the step is a dig")
  cut
}

pub fn Spot.place(self) -> Place { Place { x: Metres(@x), y: Metres(@y), z: Metres(@z) } }

// A place that's usually off the grid of whole metres.
pub data FineSpot { spot: Spot, centimetres: Spot }

pub fn FineSpot.place(self) -> Place {
  Place {
    x: Metres(@spot.x) + Metres.units(@centimetres.x),
    y: Metres(@spot.y) + Metres.units(@centimetres.y),
    z: Metres(@spot.z) + Metres.units(@centimetres.z),
  }
}

// The first deposit is always granite, up to this level.
const basement_top = -4

// Each deposit's top is above that of a deposit or a level erosion just before it, whatever fills
// come between.
fn deposit_top(steps: [Step], index: Int) -> Int {
  var top = basement_top
  for step in steps[..=index] {
    match step {
      :deposit(_, rise) => top += rise
      :fill(_, _, _) => {}
      :erode(z) => top = min(top, z)
      else => top = basement_top
    }
  }

  top
}

// A fill's top is its depth above the floor, unless the pit's already filled that high and so it
// would be refused. Then it's that far above what's there.
fn fill_top(steps: [Step], index: Int) -> Int {
  :fill(_, depth, _) = steps[index] else panic("the step is a fill")
  dig = filled_dig(steps, index)
  floor = cut_at(steps, dig).centre.z
  var full = floor, eroded = Int.max_value()
  for earlier, step in reverse steps[..index] {
    match step {
      :deposit(_, _) => full = max(full, min(eroded, deposit_top(steps, earlier)))
      :erode(z) => eroded = min(eroded, z)
      :fill(_, _, _) => if filled_dig(steps, earlier) == dig {
        full = max(full, min(eroded, fill_top(steps, earlier)))
        break  // It's higher than all before it.
      }
      else => break
    }
  }

  if floor + depth > full { floor + depth } else { full + depth }
}

fn Surface.words(self, dip: Int, preposition: Str) -> Text {
  "{dip} toward {@toward} {preposition} {@through.x} {@through.y} {@through.z}"
}

fn tilt_angle(hinge: Surface, is_overturned: Bool) -> Int {
  if is_overturned { hinge.dip + 90 } else { hinge.dip }
}

pub fn history_text(generated: [Step]) -> Text {
  steps = with_stray_fills_as_deposits(generated)
  var text = "deposit granite to {basement_top}\n"
  for index, step in steps {
    text += match step {
      :deposit(rock, _) => "deposit {rock.name} to {deposit_top(steps, index)}\n"
      :erode(z) => "erode to {z}\n"
      :bevel(plane) => "erode dip {plane.words(plane.dip, "through")}\n"
      :tilt(hinge, is_overturned) =>
        "tilt {hinge.words(tilt_angle(hinge, is_overturned), "about")}\n"
      :fault(slide, slip, plane) =>
        "fault {slide.name} {slip} dip {plane.words(plane.dip, "through")}\n"
      :dig(cut) => {
        corners = List.filled_by(8, arm => "{cut.corner(arm).0} {cut.corner(arm).1}").join(" ")
        "dig cut{index} to {cut.centre.z} wall {cut.wall} around {corners}\n"
      }
      :fill(rock, _, _) =>
        "fill cut{filled_dig(steps, index)} with {rock.name} to {fill_top(steps, index)}\n"
    }
  }

  text
}

pub data Grain { x: F64, y: F64, z: F64 }

pub fn Spot.grain(self) -> Grain { Grain { x: F64(@x), y: F64(@y), z: F64(@z) } }

pub fn Grain.distance_to(self, other: Grain) -> F64 {
  (@x - other.x).hypot(@y - other.y).hypot(@z - other.z)
}

// A grain's position from a surface's own point: along its bearing, to the right of that, and up.
data Offset { ahead: F64, right: F64, up: F64 }

fn sin(degrees: Int) -> F64 { F64(degrees).to_radians().sin() }
fn cos(degrees: Int) -> F64 { F64(degrees).to_radians().cos() }

fn Surface.offset_of(self, grain: Grain) -> Offset {
  east = grain.x - F64(@through.x)
  north = grain.y - F64(@through.y)
  Offset {
    ahead: east * sin(@toward) + north * cos(@toward),
    right: east * cos(@toward) - north * sin(@toward),
    up: grain.z - F64(@through.z),
  }
}

fn Surface.grain_at(self, offset: Offset) -> Grain {
  Grain {
    x: F64(@through.x) + offset.ahead * sin(@toward) + offset.right * cos(@toward),
    y: F64(@through.y) + offset.ahead * cos(@toward) - offset.right * sin(@toward),
    z: F64(@through.z) + offset.up,
  }
}

fn Surface.is_under(self, grain: Grain) -> Bool {
  offset = @offset_of(grain)
  offset.ahead * sin(@dip) + offset.up * cos(@dip) > 1e-6
}

// Returns how far a grain is from the floor, on the map. Seen from inside, the sides go a full
// turn.
fn Cut.distance_to(self, grain: Grain) -> F64 {
  var nearest = F64.infinity(), turned = 0.0
  for index in 0..8 {
    (ax, ay) = (F64(@corner(index).0) - grain.x, F64(@corner(index).1) - grain.y)
    (bx, by) = (F64(@corner(index + 1).0) - grain.x, F64(@corner(index + 1).1) - grain.y)
    (cross, dot) = (ax * by - ay * bx, ax * bx + ay * by)
    turned += cross.atan2(dot)
    nearest = min(nearest, ax.hypot(ay))

    // If neither angle at the side's ends is obtuse, the nearest way is the triangle's height.
    if dot < ax * ax + ay * ay and dot < bx * bx + by * by {
      nearest = min(nearest, cross.abs() / (bx - ax).hypot(by - ay))
    }
  }

  if turned.abs() > pi { 0.0 } else { nearest }
}

fn Cut.empties(self, grain: Grain) -> Bool {
  height = grain.z - F64(@centre.z)
  height > 1e-6 and @distance_to(grain) * sin(@wall) - height * cos(@wall) <= 1e-6
}

fn is_eroded(grain: Grain, step: Step) -> Bool {
  match step {
    :erode(z) => grain.z > F64(z) + 1e-6
    :bevel(plane) => plane.is_under(grain)
    :dig(cut) => cut.empties(grain)
    :deposit(_, _) | :fill(_, _, _) | :tilt(_, _) | :fault(_, _, _) => false
  }
}

// Returns true if the step at `index` lays rock at a grain, provided that it's empty.
fn is_covered(grain: Grain, steps: [Step], index: Int) -> Bool {
  match steps[index] {
    :deposit(_, _) => grain.z <= F64(deposit_top(steps, index)) + 1e-6
    :fill(_, _, _) => cut_at(steps, filled_dig(steps, index)).empties(grain)
      and grain.z <= F64(fill_top(steps, index)) + 1e-6
    :erode(_) | :bevel(_) | :dig(_) | :tilt(_, _) | :fault(_, _, _) => false
  }
}

// Returns where a step leaves a grain. With a `sign` of -1, the step is taken in reverse.
fn carried(grain: Grain, step: Step, sign: Int = 1) -> Grain {
  match step {
    :deposit(_, _) | :erode(_) | :bevel(_) | :dig(_) | :fill(_, _, _) => grain
    :tilt(hinge, is_overturned) => {
      angle = sign * tilt_angle(hinge, is_overturned)
      was = hinge.offset_of(grain)
      hinge.grain_at(Offset {
        ahead: was.ahead * cos(angle) + was.up * sin(angle),
        right: was.right,
        up: was.up * cos(angle) - was.ahead * sin(angle),
      })
    }
    :fault(slide, amount, plane) => {
      if not plane.is_under(grain) { return grain }
      slip = F64(sign * amount)
      (down, right) = match slide {
        :normal => (slip, 0.0)
        :reverse => (-slip, 0.0)
        :left => (0.0, -slip)
        :right => (0.0, slip)
      }

      was = plane.offset_of(grain)
      plane.grain_at(Offset {
        ahead: was.ahead + down * cos(plane.dip),
        right: was.right + right,
        up: was.up - down * sin(plane.dip),
      })
    }
  }
}

// `path` has where a grain is after each line of the history. `cause` is the number of the line
// that last filled it or emptied it, or 0 if none did.
pub data Life { path: List<Grain>, content: Text, cause: Int }

// Follows a place that's at `start` before any step.
pub fn run_forward(generated: [Step], start: Grain) -> Life {
  steps = with_stray_fills_as_deposits(generated)
  var grain = start, life = Life { path: [start], content: "empty", cause: 0 }
  if start.z <= F64(basement_top) + 1e-6 { life = Life { ..life, content: "granite", cause: 1 } }
  for index, step in steps {
    line = index + 2
    if is_eroded(grain, step) and life.content != "empty" {
      life = Life { ..life, content: "empty", cause: line }
    }

    if step is :deposit(rock, _) | :fill(rock, _, _) and life.content == "empty" {
      if is_covered(grain, steps, index) { life = Life { ..life, content: rock.name, cause: line } }
    }

    grain = carried(grain, step)
    life.path.push(grain)
  }

  life
}

// Follows the grain that's at a place today. Reversing the steps only proposes where it started,
// and the run forward has to confirm that.
pub fn life_at(steps: [Step], place: Place) -> Life {
  today = Grain { x: F64(place.x), y: F64(place.y), z: F64(place.z) }
  var start = today
  for step in reverse steps { start = carried(start, step, sign: -1) }
  life = run_forward(steps, start)
  if life.path[steps.size].distance_to(today) > 1e-9 { panic("the grain didn't reach {place}") }
  life
}

pub fn content_at(steps: [Step], place: Place) -> Text { life_at(steps, place).content }

pub fn content_below(steps: [Step], collar: Place, centimetres: Int) -> Text {
  content_at(steps, Place { x: collar.x, y: collar.y, z: collar.z - Metres.units(centimetres) })
}
