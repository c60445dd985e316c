// Lemmas for the proof of `drill`.
part of volumes

// The event at `dig` digs this pit. A lemma's lists may be of any length, but `lost_at` hands this
// one to `rock_at`, which is ordinary code. No list that code can hold has more than 2^48 items.
spec fn is_dig_of(events: [Event], dig: Int, pit: Pit) -> Bool {
  0 <= dig < events.size <= 1 << 48 and events[dig] is :dig(_, its_pit) and identical(its_pit, pit)
}

// A hole loses all the rock in its part that's in the pit, and nothing below that.
proof fn only_the_dug_part_loses_rock(events: [Event], dig: Int, pit: Pit, hole: Hole, dug: Hole) {
  require is_dig_of(events, dig, pit)
  require dug == Hole { ..hole, bottom: dug.bottom } and hole.bottom <= dug.bottom
  require every z: Metres {
    if hole.has(z) { dug.has(z) == pit.holds(hole.point(z)) }
  }

  spec length = dug.top.units - dug.bottom.units
  claim every rock: Text {
    lost_in_hole(events, dig, hole, rock) == range_list(0, length).count(depth => {
      rock_at(events[..dig], dug.point(dug.top - Metres.units(depth))) == some(rock)
    })
  } by {
    full = hole.top.units - hole.bottom.units
    prove every depth in 0..full {
      z = hole.top - Metres.units(depth)
      lost_at(events, dig, hole, depth)
        == if depth < length { rock_at(events[..dig], dug.point(z)) } else { none }
    }

    range_list_join(0, length, full)
  }
}

proof fn a_hole_outside_loses_nothing(events: [Event], dig: Int, pit: Pit, hole: Hole) {
  require is_dig_of(events, dig, pit), not pit.holds(hole.point(just_above(hole.top)))

  claim every rock: Text { lost_in_hole(events, dig, hole, rock) == 0 }

  prove every depth in 0..hole.top.units - hole.bottom.units {
    lost_at(events, dig, hole, depth) is none
  } by {
    stays_held(hole, pit, hole.top - Metres.units(depth), just_above(hole.top))
  }
}
