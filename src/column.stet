// Counts the rock in a vertical hole, without asking every event about every centimetre.
//
// The events since the last tilt or fault all see the hole as it stands, so each acts on one
// unbroken part of it. Those parts are found once for the hole, and only older events are traced.
import ./geometry {
  Length, Metres, Place, Plane, Point, is_above, is_higher, planes_never_overhang,
}
import ./history { Event, bed_after, bed_at, rock_at }
import ./pit { Pit }

part proofs/column

// The widest pit, with the lowest floor and the gentlest walls, reaches about an eighth as far.
pub type Coordinate = Metres where -10_000_000_000 <= it <= 10_000_000_000

// It's read at each whole centimetre, from its top to a centimetre above its bottom.
pub data Hole { x: Coordinate, y: Coordinate, top: Length, bottom: Length } where bottom <= top

pub spec fn Hole.has(self, z: Metres) -> Bool { @bottom < z <= @top }

fn Hole.is_empty(self) -> Bool { @bottom == @top }

pub fn Hole.point(self, z: Metres) -> Point { Place { x: @x, y: @y, z }.point() }

// Returns the next elevation up at which a hole is read, or would be if it began higher.
pub fn just_above(z: Length) -> Metres {
  claim result.units == z.units + 1

  z + 0.01
}

// Returns the first elevation on the way down that fails the test, or else the hole's bottom. All
// that pass it have to be above all that fail.
inline fn Hole.descend_while(self, test: fn(Point) -> Bool) -> Length {
  length = (@top - @bottom).units
  @top - Metres.units(length.partition_point(depth => test(@point(@top - Metres.units(depth)))))
}

// Returns the part of the hole that isn't above an elevation.
fn Hole.up_to(self, level: Metres) -> Hole {
  claim result == Hole { ..self, top: result.top } and result.top <= @top
  claim every z: Metres {
    if @has(z) { result.has(z) != is_higher(@point(z).z, F64(level)) }
  }

  // A bed's top can be too high for a Length, but never too low. This compares floats because the
  // prover doesn't know how so large a number is rounded.
  if F64(level) >= F64(@top) { return self }
  Hole { ..self, top: Length(level).clamp(@bottom, @top) }
}

// Returns the part of the hole that isn't above a plane.
fn Hole.under(self, plane: Plane) -> Hole {
  claim result == Hole { ..self, top: result.top } and result.top <= @top
  claim every z: Metres {
    if @has(z) { result.has(z) != is_above(@point(z), plane) }
  }

  top = @descend_while(point => is_above(point, plane))
  proof plane_divides(self, plane, top)
  Hole { ..self, top }
}

// Returns the part of the hole that's in a pit. That begins at its top, since a pit only narrows on
// the way down.
pub fn Hole.within(self, pit: Pit) -> Hole {
  claim result == Hole { ..self, bottom: result.bottom } and result.bottom >= @bottom
  claim every z: Metres {
    if @has(z) { result.has(z) == pit.holds(@point(z)) }
  }

  if @is_empty() { return self }  // Even a look at the outline can be slow.
  bottom = match pit.distance_if_held(@point(@top)) {
    some(distance) => @descend_while(point => pit.holds_given_distance(point, distance))
    none => @top
  }

  proof pit_divides(self, pit, bottom)
  Hole { ..self, bottom }
}

// The deposit or the fill at the index `bed` reaches this part of a hole, and no later event takes
// rock from there.
data Layer { bed: Int, part: Hole }

// Returns the oldest bed that reaches an elevation, given the layers newest first.
spec fn laid_at(layers: [Layer], z: Metres) -> Int? {
  oldest = layers.last() else return none
  if oldest.part.has(z) { oldest.bed } else { laid_at(layers[..layers.size - 1], z) }
}

// What the events since the last tilt or fault do to a hole. They spare the rock of the `older`
// events only in the part that's `spared`, and fill what's empty with their `layers`.
data Column { older: Size, spared: Hole, layers: List<Layer> }

spec fn Column.bed(self, events: [Event], z: Metres) -> Int? {
  require @older <= events.size

  kept = if @spared.has(z) { bed_after(events[..@older], @spared.point(z)) } else { none }
  kept else laid_at(@layers, z)
}

fn Column.new(events: [Event], hole: Hole) -> Column {
  claim result.older <= events.size and result.spared == Hole { ..hole, top: result.spared.top }
  claim every z: Metres {
    if hole.has(z) { result.bed(events, z) == bed_after(events, hole.point(z)) }
  }

  var spared = hole, layers = List<Layer>()
  for index, event in reverse events {
    // The column is already right if it leaves all the events that remain to be traced.
    invariant every z: Metres {
      if hole.has(z) {
        Column { older: index, spared, layers }.bed(events, z) == bed_after(events, hole.point(z))
      }
    }

    match event {
      :deposit(_, top) => layers.push(Layer { bed: index, part: spared.up_to(top) })
      :fill(_, top, pit) => {
        part = spared.up_to(top).within(pit)
        if not part.is_empty() { layers.push(Layer { bed: index, part }) }
      }
      :erosion(surface) => spared = spared.under(surface)
      // A dig takes the upper part of a hole, so what it spares begins where that part ends.
      :dig(_, pit) => spared.top = spared.within(pit).bottom
      :tilt(_) | :fault(_) => return Column { older: index + 1, spared, layers }
    }
  }

  Column { older: 0, spared, layers }
}

// The layers lay this bed, or none, at every elevation from some top to just above `bottom`.
data Run { bed: Int?, bottom: Length }

// Returns the bed that the layers lay at `top`, and how far down that's sure to stay the same,
// which is `bottom` at most. The layers are newest first, so each one that reaches `top` overrules
// those before it, and each that begins lower down cuts the run short.
fn run_from(layers: [Layer], top: Metres, bottom: Length) -> Run {
  require bottom < top

  claim result.bottom < top
  claim every z: Metres {
    if result.bottom < z <= top { laid_at(layers, z) == result.bed }
  }

  var run = Run { bed: none, bottom }
  for layer in layers {
    if layer.part.top < top {
      run.bottom = max(run.bottom, layer.part.top)
    } else if layer.part.bottom < top {
      run = Run { bed: layer.bed, bottom: max(bottom, layer.part.bottom) }
    }
  }

  run
}

// Returns how many centimetres of each rock there are in the hole.
pub fn count_rocks(events: [Event], hole: Hole) -> Map<Text, Int> {
  claim every rock: Text {
    (result.get(rock) else 0) == range_list(0, hole.top.units - hole.bottom.units).count(depth => {
      rock_at(events, hole.point(hole.top - Metres.units(depth))) == some(rock)
    })
  }

  Column { older, spared, layers } = Column(events, hole)
  var counts = Map<Text, Int>(), run = Run { bed: none, bottom: hole.top }
  for depth in 0..(hole.top - hole.bottom).units {
    invariant every z: Metres {
      if run.bottom < z <= hole.top - Metres.units(depth) { laid_at(layers, z) == run.bed }
    }

    invariant every rock: Text {
      (counts.get(rock) else 0) == range_list(0, depth).count(done => {
        rock_at(events, hole.point(hole.top - Metres.units(done))) == some(rock)
      })
    }

    z = hole.top - Metres.units(depth)
    if z <= run.bottom { run = run_from(layers, z, hole.bottom) }
    traced = if z <= spared.top { bed_at(events[..older], hole.point(z)) } else { none }
    if (traced else run.bed) is some(bed) {
      rock = events[bed].rock() else never
      counts.get_or_insert(rock, 0) += 1
    }
  }

  counts
}
