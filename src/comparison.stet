// Compares drilled cores with what the history predicts for the same holes.
import ./borehole { Depth, predict, rock_at_depth }
import ./cores { Core, Logged }
import ./geometry { Metres, Place }
import ./history { Event }
import ./language { empty }

part proofs/comparison

pub data Disagreement { from: Metres, to: Metres, drilled: Text?, predicted: Text? }

// All the way through the disagreement, the log has one rock and the history has the other.
pub spec fn is_real(found: Disagreement, events: [Event], collar: Place, logged: Logged) -> Bool {
  logged.from <= found.from < found.to <= logged.to
    and found.drilled == logged.rock
    and found.drilled != found.predicted
    and every depth: Metres {
      if found.from <= depth < found.to { found.predicted == rock_at_depth(events, collar, depth) }
    }
}

// Every depth of the logged interval at which the history has another rock is in the list.
pub spec fn is_complete(
  list: [Disagreement],
  events: [Event],
  collar: Place,
  logged: Logged,
) -> Bool {
  every depth: Metres {
    if logged.from <= depth < logged.to and logged.rock != rock_at_depth(events, collar, depth) {
      any found in list { found.from <= depth < found.to }
    }
  }
}

// The list runs down the hole, and no depth is in it twice.
pub spec fn is_in_order(list: [Disagreement]) -> Bool {
  (every found in list { found.from < found.to }) and every later in 0..list.size {
    every earlier in 0..later { list[earlier].to <= list[later].from }
  }
}

fn compare(events: [Event], collar: Place, logged: Logged) -> List<Disagreement> {
  claim every found in result { is_real(found, events, collar, logged) }
  claim is_complete(result, events, collar, logged)
  claim is_in_order(result)

  predict(events, collar, logged.from, logged.to)
    .filter(interval => interval.rock != logged.rock)
    .map(interval => Disagreement {
      from: interval.from,
      to: interval.to,
      drilled: logged.rock,
      predicted: interval.rock,
    })
}

pub fn disagreements(events: [Event], core: Core) -> List<Disagreement> {
  claim every found in result {
    any logged in core.log { is_real(found, events, core.collar, logged) }
  }

  claim every logged in core.log { is_complete(result, events, core.collar, logged) }
  claim is_in_order(result)

  core.log.flat_map(logged => compare(events, core.collar, logged))
}

// All the core that was logged from `top` down to `bottom` is in the list's disagreements.
pub spec fn has_all_logged(list: [Disagreement], core: Core, top: Metres, bottom: Metres) -> Bool {
  every depth: Metres {
    if top <= depth < bottom and core.is_logged_at(depth) {
      any found in list { found.from <= depth < found.to }
    }
  }
}

// The same as `is_thick_stretch`, given the list of all that differs.
spec fn is_thick_in(
  list: [Disagreement],
  core: Core,
  top: Depth,
  bottom: Depth,
  tolerance: Depth,
) -> Bool {
  has_all_logged(list, core, top, bottom) and core.centimetres_logged(top, bottom) > tolerance.units
}

spec fn is_in_thick_stretch(
  found: Disagreement,
  list: [Disagreement],
  core: Core,
  tolerance: Depth,
) -> Bool {
  any top: Depth {
    any bottom: Depth {
      top <= found.from and found.to <= bottom and is_thick_in(list, core, top, bottom, tolerance)
    }
  }
}

spec fn is_within_log(list: [Disagreement], core: Core) -> Bool {
  every found in list {
    any logged in core.log { logged.from <= found.from and found.to <= logged.to }
  }
}

// Drops the stretches whose disagreements add up to no more than `tolerance`. Only logged core that
// agrees ends a stretch, so that a thick one can't hide by being made of thin beds or short
// samples.
pub fn beyond_tolerance(
  in_order: [Disagreement],
  core: Core,
  tolerance: Depth,
) -> List<Disagreement> {
  proved require is_in_order(in_order), is_within_log(in_order, core)

  claim is_in_order(result)
  claim every found in result { in_order.has(found) }

  // A stretch that's thicker than the tolerance is kept whole, and nothing else is.
  claim every top: Depth {
    every bottom: Depth {
      if is_thick_in(in_order, core, top, bottom, tolerance) {
        has_all_logged(result, core, top, bottom)
      }
    }
  }

  claim every found in result { is_in_thick_stretch(found, in_order, core, tolerance) }
  claim if tolerance == 0 { result == in_order }

  var kept = List<Disagreement>(), start = 0, thickness = Metres(0)
  for index, found in in_order {
    invariant index < in_order.size or start == index

    // The stretch that's being measured begins at `start`, and nothing in it agrees so far.
    invariant is_break(in_order, core, start)
    invariant start == index
      or has_all_logged(in_order, core, in_order[start].from, in_order[index].from)
    invariant thickness.units
      == if start == index {
        0
      } else {
        core.centimetres_logged(in_order[start].from, in_order[index].from)
      }

    // All that's above it has been settled.
    invariant every each in kept { in_order[..start].has(each) }
    invariant if tolerance == 0 { kept == in_order[..start] }
    invariant every each in in_order[..start] {
      kept.has(each) or is_only_in_thin(each, in_order, core, tolerance)
    }

    proof counts_all_logged(core, found.from, found.to)
    thickness += found.to - found.from
    if in_order.get(index + 1) is some(next) and core.lost_all(found.to, next.from) {
      proof counts_add_up(core, in_order[start].from, found.to, next.from)
      continue
    }

    if thickness > tolerance {
      kept.extend(in_order[start..=index])
    } else {
      proof thin_stretch_stays_thin(in_order, core, start, index, tolerance)
    }

    start = index + 1
    thickness = 0
  }

  kept
}

// The core was logged at this depth, as something that isn't predicted.
pub spec fn differs_at(events: [Event], core: Core, depth: Metres) -> Bool {
  any logged in core.log {
    logged.from <= depth < logged.to and logged.rock != rock_at_depth(events, core.collar, depth)
  }
}

// From `top` down to `bottom`, all the core that was logged differs from the history, and there are
// more centimetres of it than the tolerance. Lost core makes no difference to either.
pub spec fn is_thick_stretch(
  events: [Event],
  core: Core,
  top: Depth,
  bottom: Depth,
  tolerance: Depth,
) -> Bool {
  (every depth: Metres {
    if top <= depth < bottom and core.is_logged_at(depth) { differs_at(events, core, depth) }
  }) and core.centimetres_logged(top, bottom) > tolerance.units
}

// The list has the whole of every thick stretch, once and in order, with the right rocks. It has
// nothing else.
pub spec fn is_fair_list(
  list: [Disagreement],
  events: [Event],
  core: Core,
  tolerance: Depth,
) -> Bool {
  is_in_order(list)
    and (every found in list {
      any logged in core.log { is_real(found, events, core.collar, logged) }
    })
    and (every top: Depth {
      every bottom: Depth {
        if is_thick_stretch(events, core, top, bottom, tolerance) {
          has_all_logged(list, core, top, bottom)
        }
      }
    })
    and every found in list {
      any top: Depth {
        any bottom: Depth {
          top <= found.from
            and found.to <= bottom
            and is_thick_stretch(events, core, top, bottom, tolerance)
        }
      }
    }
}

// `tolerated` counts the disagreements that were left out.
pub data Finding { listed: List<Disagreement>, tolerated: Int }

pub fn examine(events: [Event], core: Core, tolerance: Depth) -> Finding {
  claim is_fair_list(result.listed, events, core, tolerance)
  claim if tolerance == 0 {
    result.tolerated == 0
      and every logged in core.log { is_complete(result.listed, events, core.collar, logged) }
  }

  all = disagreements(events, core)
  prove every top: Depth {
    every bottom: Depth {
      is_thick_in(all, core, top, bottom, tolerance)
        == is_thick_stretch(events, core, top, bottom, tolerance)
    }
  }

  listed = beyond_tolerance(all, core, tolerance)
  Finding { listed, tolerated: all.size - listed.size }
}
