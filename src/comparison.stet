// Compares drilled cores with what the history predicts for the same holes.
import ./borehole { Depth, predict, rock_at_depth }
import ./cores { Core, Logged }
import ./geometry { Metres, Place }
import ./history { Event }
import ./language { empty }

pub data Disagreement { from: Metres, to: Metres, drilled: Text?, predicted: Text? }

// All the way through the disagreement, the log has one rock and the history has the other.
pub spec fn is_real(found: Disagreement, events: [Event], collar: Place, logged: Logged) -> Bool {
  logged.from <= found.from < found.to <= logged.to
    and found.drilled == logged.rock
    and found.drilled != found.predicted
    and every depth: Metres {
      if found.from <= depth < found.to { found.predicted == rock_at_depth(events, collar, depth) }
    }
}

// Every depth of the logged interval at which the history has another rock is in the list.
pub spec fn is_complete(
  list: [Disagreement],
  events: [Event],
  collar: Place,
  logged: Logged,
) -> Bool {
  every depth: Metres {
    if logged.from <= depth < logged.to and logged.rock != rock_at_depth(events, collar, depth) {
      any found in list { found.from <= depth < found.to }
    }
  }
}

// The list runs down the hole, and no depth is in it twice.
pub spec fn is_in_order(list: [Disagreement]) -> Bool {
  (every found in list { found.from < found.to }) and every later in 0..list.size {
    every earlier in 0..later { list[earlier].to <= list[later].from }
  }
}

fn compare(events: [Event], collar: Place, logged: Logged) -> List<Disagreement> {
  claim every found in result { is_real(found, events, collar, logged) }
  claim is_complete(result, events, collar, logged)
  claim is_in_order(result)

  predict(events, collar, logged.from, logged.to)
    .filter(interval => interval.rock != logged.rock)
    .map(interval => Disagreement {
      from: interval.from,
      to: interval.to,
      drilled: logged.rock,
      predicted: interval.rock,
    })
}

pub fn disagreements(events: [Event], core: Core) -> List<Disagreement> {
  claim every found in result {
    any logged in core.log { is_real(found, events, core.collar, logged) }
  }

  claim every logged in core.log { is_complete(result, events, core.collar, logged) }
  claim is_in_order(result)

  core.log.flat_map(logged => compare(events, core.collar, logged))
}

// Every depth from `top` down to `bottom` is in one of the list's disagreements.
pub spec fn spans(list: [Disagreement], top: Metres, bottom: Metres) -> Bool {
  every depth: Metres {
    if top <= depth < bottom {
      any found in list { found.from <= depth < found.to }
    }
  }
}

spec fn is_in_thick_stretch(found: Disagreement, list: [Disagreement], tolerance: Depth) -> Bool {
  any top: Metres {
    any bottom: Metres {
      top <= found.from
        and found.to <= bottom
        and bottom - top > tolerance
        and spans(list, top, bottom)
    }
  }
}

// Drops the disagreements that are no thicker than `tolerance`. Those that touch are measured
// together, so that a thick stretch can't hide by being made of thin beds.
pub fn beyond_tolerance(in_order: [Disagreement], tolerance: Depth) -> List<Disagreement> {
  proved require is_in_order(in_order)

  claim is_in_order(result)
  claim every found in result { in_order.has(found) }

  // An unbroken stretch that's thicker than the tolerance is kept whole, and nothing else is.
  claim every top: Metres {
    every bottom: Metres {
      if bottom - top > tolerance and spans(in_order, top, bottom) { spans(result, top, bottom) }
    }
  }

  claim every found in result { is_in_thick_stretch(found, in_order, tolerance) }
  claim if tolerance == 0 { result == in_order }

  var kept = List<Disagreement>(), start = 0
  for index, found in in_order {
    invariant 0 <= start <= index
    invariant index < in_order.size or start == index

    // The stretch that's being measured begins at `start`, after a gap, and is unbroken so far.
    invariant start == 0 or start == in_order.size or in_order[start - 1].to < in_order[start].from
    invariant start == index or spans(in_order, in_order[start].from, in_order[index].from)

    // All that's above it has been settled.
    invariant every each in kept { in_order[..start].has(each) }
    invariant if tolerance == 0 { kept == in_order[..start] }
    invariant every top: Metres {
      every bottom: Metres {
        if bottom - top > tolerance
            and spans(in_order, top, bottom)
            and start > 0
            and top < in_order[start - 1].to {
          spans(kept, top, bottom)
        }
      }
    }

    if in_order.get(index + 1) is some(next) and next.from == found.to { continue }
    if found.to - in_order[start].from > tolerance {
      prove spans(in_order, in_order[start].from, found.to)
      kept.extend(in_order[start..=index])
    }

    start = index + 1
  }

  kept
}

// All the way from `top` down to `bottom`, the core was logged as something that isn't predicted.
pub spec fn differs(events: [Event], core: Core, top: Metres, bottom: Metres) -> Bool {
  every depth: Metres {
    if top <= depth < bottom {
      any logged in core.log {
        logged.from <= depth < logged.to
          and logged.rock != rock_at_depth(events, core.collar, depth)
      }
    }
  }
}

// The core was logged at this depth, as something that isn't predicted.
pub spec fn differs_at(events: [Event], core: Core, depth: Metres) -> Bool {
  any logged in core.log {
    logged.from <= depth < logged.to and logged.rock != rock_at_depth(events, core.collar, depth)
  }
}

// From `top` down to `bottom`, all the core that was logged differs from the history, and there are
// more centimetres of it than the tolerance. Lost core makes no difference to either.
pub spec fn is_thick_stretch(
  events: [Event],
  core: Core,
  top: Depth,
  bottom: Depth,
  tolerance: Depth,
) -> Bool {
  (every depth: Metres {
    if top <= depth < bottom and core.is_logged_at(depth) { differs_at(events, core, depth) }
  }) and core.centimetres_logged(top, bottom) > tolerance.units
}

// The list has the whole of every thick stretch, once and in order, with the right rocks. It has
// nothing else.
pub spec fn is_fair_list(
  list: [Disagreement],
  events: [Event],
  core: Core,
  tolerance: Depth,
) -> Bool {
  is_in_order(list)
    and (every found in list {
      any logged in core.log { is_real(found, events, core.collar, logged) }
    })
    and (every top: Depth {
      every bottom: Depth {
        if is_thick_stretch(events, core, top, bottom, tolerance) {
          has_all_logged(list, core, top, bottom)
        }
      }
    })
    and every found in list {
      any top: Depth {
        any bottom: Depth {
          top <= found.from
            and found.to <= bottom
            and is_thick_stretch(events, core, top, bottom, tolerance)
        }
      }
    }
}

// All the core that was logged from `top` down to `bottom` is in the list's disagreements.
pub spec fn has_all_logged(list: [Disagreement], core: Core, top: Metres, bottom: Metres) -> Bool {
  every depth: Metres {
    if top <= depth < bottom and core.is_logged_at(depth) {
      any found in list { found.from <= depth < found.to }
    }
  }
}

// `tolerated` counts the disagreements that were left out.
pub data Finding { listed: List<Disagreement>, tolerated: Int }

pub fn examine(events: [Event], core: Core, tolerance: Depth) -> Finding {
  claim is_fair_list(result.listed, events, core, tolerance)
  claim if tolerance == 0 {
    result.tolerated == 0
      and every logged in core.log { is_complete(result.listed, events, core.collar, logged) }
  }

  all = disagreements(events, core)
  prove every top: Metres {
    every bottom: Metres {
      spans(all, top, bottom) == differs(events, core, top, bottom)
    }
  }

  listed = beyond_tolerance(all, tolerance)
  Finding { listed, tolerated: all.size - listed.size }
}
