// Lemmas for the proof of `drill`.
part of volumes

// A hole loses all the rock in its part that's in the pit, and nothing below that.
proof fn only_the_dug_part_loses_rock(events: [Event], dig: Int, pit: Pit, dug: Hole) {
  require 0 <= dig < events.size <= 1 << 48,
    events[dig] is :dig(_, its_pit) and identical(its_pit, pit)
  require pit.floor <= dug.bottom
  require every z: Metres {
    if pit.floor < z <= dug.top { dug.has(z) == pit.holds(dug.point(z)) }
  }

  spec length = dug.top.units - dug.bottom.units
  claim every rock: Text {
    lost_in_hole(events, dig, dug.x, dug.y, dug.top, rock) == range_list(0, length).count(depth => {
      rock_at(events[..dig], dug.point(dug.top - Metres.units(depth))) == some(rock)
    })
  } by {
    Hole { x, y, top, .. } = dug
    full = top.units - pit.floor.units
    prove every depth in 0..full {
      z = top - Metres.units(depth)
      lost_at(events, dig, Place { x, y, z })
        == if depth < length { rock_at(events[..dig], dug.point(z)) } else { none }
    }

    range_list_join(0, length, full)
  }
}

proof fn a_hole_outside_loses_nothing(
  events: [Event],
  dig: Int,
  pit: Pit,
  x: Metres,
  y: Metres,
  top: Length,
) {
  require 0 <= dig < events.size <= 1 << 48,
    events[dig] is :dig(_, its_pit) and identical(its_pit, pit)
  require not pit.holds(Place { x, y, z: top + 0.01 }.point())

  claim every rock: Text { lost_in_hole(events, dig, x, y, top, rock) == 0 }

  prove every depth in 0..top.units - pit.floor.units {
    lost_at(events, dig, Place { x, y, z: top - Metres.units(depth) }) is none
  } by {
    stays_held(x, y, pit, top - Metres.units(depth), top + 0.01)
  }
}
