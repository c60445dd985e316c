// A history is a list of events, oldest first. Before the first, everywhere is empty.
import ./geometry { Fault, Metres, Plane, Point, Tilt, is_above, is_higher }
import ./pit { Pit }

// A bed's top is always level. It needn't be a Length, since thicknesses can add up to more.
pub type Event =
  | deposit(rock: Text, top: Metres)         // fills every empty place that isn't above `top`
  | erosion(surface: Plane)                  // empties every place above `surface`
  | dig(name: Text, pit: Pit)                // empties every place in `pit`
  | fill(rock: Text, top: Metres, pit: Pit)  // fills every empty place in `pit`, up to `top`
  | tilt(Tilt)
  | fault(Fault)

// Returns where a point was just before the event.
pub fn Event.undo(self, point: Point) -> Point {
  match self {
    :tilt(tilt) => tilt.undo(point)
    :fault(fault) => fault.undo(point)
    :deposit(_, _) | :erosion(_) | :dig(_, _) | :fill(_, _, _) => point
  }
}

// Returns the rock that the event lays, if it's a deposit or a fill.
pub fn Event.rock(self) -> Str? {
  match self {
    :deposit(rock, _) | :fill(rock, _, _) => rock
    :erosion(_) | :dig(_, _) | :tilt(_) | :fault(_) => none
  }
}

// Returns true if the event lays rock at this point, provided that it's empty.
pub fn Event.reaches(self, point: Point) -> Bool {
  match self {
    :deposit(_, top) => not is_higher(point.z, F64(top))
    :fill(_, top, pit) => not is_higher(point.z, F64(top)) and pit.holds(point)
    :erosion(_) | :dig(_, _) | :tilt(_) | :fault(_) => false
  }
}

// Returns true if the event takes away whatever is at this point.
pub fn Event.removes(self, point: Point) -> Bool {
  match self {
    :erosion(surface) => is_above(point, surface)
    :dig(_, pit) => pit.holds(point)
    :deposit(_, _) | :fill(_, _, _) | :tilt(_) | :fault(_) => false
  }
}

// What a history means: how its newest event changes the ground that the older ones left.
pub spec fn bed_after(events: [Event], point: Point) -> Int? {
  claim if result is some(bed) {
    0 <= bed < events.size and events[bed] is :deposit(_, _) | :fill(_, _, _)
  }

  newest = events.last() else return none
  older = events[..events.size - 1]
  match newest {
    :deposit(_, top) => match bed_after(older, point) {
      some(bed) => bed
      none => if is_higher(point.z, F64(top)) { none } else { older.size }
    }
    :erosion(surface) => if is_above(point, surface) { none } else { bed_after(older, point) }
    :dig(_, pit) => if pit.holds(point) { none } else { bed_after(older, point) }
    :fill(_, top, pit) => match bed_after(older, point) {
      some(bed) => bed
      none => if is_higher(point.z, F64(top)) or not pit.holds(point) { none } else { older.size }
    }
    :tilt(tilt) => bed_after(older, tilt.undo(point))
    :fault(fault) => bed_after(older, fault.undo(point))
  }
}

// Returns the index of the deposit or the fill that made the rock at a point, or none if the point
// is empty.
pub fn bed_at(events: [Event], today: Point) -> Int? {
  claim result == bed_after(events, today)

  var point = today
  var bed: Int? = none
  for index, event in reverse events {
    invariant bed_after(events, today) == (bed_after(events[..index], point) else bed)

    match event {
      // A bed only fills what's empty, so an older one that reaches the point still wins.
      :deposit(_, _) | :fill(_, _, _) => if event.reaches(point) { bed = index }
      :erosion(_) | :dig(_, _) => if event.removes(point) { break }
      :tilt(_) | :fault(_) => point = event.undo(point)
    }
  }

  bed
}

// Returns the name of the rock at a point, or none if the point is empty.
pub fn rock_at(events: [Event], point: Point) -> Str? {
  claim never panics
  claim match bed_after(events, point) {
    some(bed) => events[bed] is :deposit(rock, _) | :fill(rock, _, _) and result == some(rock)
    none => result is none
  }

  bed = try bed_at(events, point)
  rock = events[bed].rock() else never
  rock
}

// Returns the rocks in the order that they were first laid, by a deposit or by a fill.
pub fn rock_names(events: [Event]) -> Set<Text> {
  var names = Set<Text>()
  for event in events {
    if event.rock() is some(rock) { names.add(rock) }
  }

  names
}

// Returns the index of the dig that has this name.
pub fn find_dig(events: [Event], name: Str) -> Int? {
  claim match result {
    some(index) => 0 <= index < events.size and events[index] is :dig(found, _) and found == name
    none => every event in events { not (event is :dig(other, _) and other == name) }
  }

  events.find_where(event => event is :dig(its_name, _) and its_name == name)
}

// An event never moves or cuts rock that formed after it. Wherever the older events left no rock
// of their own, the ground is just what the newer ones would have made with no past at all.
pub proof fn older_events_leave_newer_rock_alone(events: [Event], split: Int, point: Point) {
  require 0 <= split <= events.size

  claim match bed_after(events, point) {
    some(bed) => bed < split or bed_after(events[split..], point) == some(bed - split)
    none => bed_after(events[split..], point) is none
  }
}

// A new bed never replaces rock that's already there, and leaves no hollow below its top.
pub proof fn deposits_only_fill(events: [Event], rock: Text, top: Metres, point: Point) {
  spec after = bed_after(events + [:deposit(rock, top)], point)
  claim if bed_after(events, point) is some(bed) { after == some(bed) }
  claim if not is_higher(point.z, F64(top)) { after is not none }
}

// Erosion never adds rock or changes it.
pub proof fn erosion_only_removes(events: [Event], surface: Plane, point: Point) {
  spec after = bed_after(events + [:erosion(surface)], point)
  claim after is none or after == bed_after(events, point)
}

// A dig takes all the rock that's within its walls, and changes nothing else.
pub proof fn digs_only_remove(events: [Event], name: Text, pit: Pit, point: Point) {
  spec after = bed_after(events + [:dig(name, pit)], point)
  claim if pit.holds(point) { after is none } else { after == bed_after(events, point) }
}

// A fill lays its rock in every empty place inside its pit, up to its top.
pub proof fn fills_leave_no_hollow(
  events: [Event],
  rock: Text,
  top: Metres,
  pit: Pit,
  point: Point,
) {
  spec is_inside = pit.holds(point) and not is_higher(point.z, F64(top))
  claim if is_inside and bed_after(events, point) is none {
    bed_after(events + [:fill(rock, top, pit)], point) == some(events.size)
  }
}

// A fill never replaces rock, and changes nothing outside its walls, on or below its floor, or
// above its top.
pub proof fn fills_change_nothing_else(
  events: [Event],
  rock: Text,
  top: Metres,
  pit: Pit,
  point: Point,
) {
  spec is_unchanged = bed_after(events + [:fill(rock, top, pit)], point) == bed_after(events, point)
  claim if bed_after(events, point) is not none { is_unchanged }
  claim if not pit.holds(point) { is_unchanged }
  claim if not is_higher(point.z, F64(pit.floor)) { is_unchanged }
  claim if is_higher(point.z, F64(top)) { is_unchanged }
}

// The point wasn't within the walls of any fill when that was laid, however it's been moved since.
pub spec fn misses_every_fill(events: [Event], point: Point) -> Bool {
  newest = events.last() else return true
  not (newest is :fill(_, _, pit) and pit.holds(point))
    and misses_every_fill(events[..events.size - 1], newest.undo(point))
}

// Taking the fills out changes nothing outside their walls, wherever later events carry those.
pub proof fn fills_stay_within_their_walls(events: [Event], point: Point) {
  require misses_every_fill(events, point)

  spec unfilled = events.filter(event => event is not :fill(_, _, _))
  claim match (bed_after(events, point), bed_after(unfilled, point)) {
    (some(bed), some(other)) => identical(events[bed], unfilled[other])
    (none, none) => true
    else => false
  }

  if events.last() is some(newest) {
    fills_stay_within_their_walls(events[..events.size - 1], newest.undo(point))
  }
}
