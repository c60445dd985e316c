// Compares drilled cores with what the history predicts for the same holes.
//
// The spec functions in this file state the user's rules, which `is_fair_list` puts together. Those
// that only serve a proof are in proofs/comparison.stet.
import ./borehole { Depth, predict, rock_at_depth }
import ./cores { Core, Logged }
import ./geometry { Metres, Place }
import ./history { Event }

part proofs/comparison

pub data Disagreement { from: Metres, to: Metres, drilled: Text?, predicted: Text? }

// All the way through the disagreement, the log has one rock and the history has the other.
pub spec fn is_real(found: Disagreement, events: [Event], collar: Place, logged: Logged) -> Bool {
  logged.from <= found.from < found.to <= logged.to
    and found.drilled == logged.rock
    and found.drilled != found.predicted
    and every depth: Metres {
      if found.from <= depth < found.to { found.predicted == rock_at_depth(events, collar, depth) }
    }
}

// Every depth of the logged interval at which the history has another rock is in the list.
pub spec fn is_complete(
  list: [Disagreement],
  events: [Event],
  collar: Place,
  logged: Logged,
) -> Bool {
  every depth: Metres {
    if logged.from <= depth < logged.to and logged.rock != rock_at_depth(events, collar, depth) {
      any found in list { found.from <= depth < found.to }
    }
  }
}

// The list runs down the hole, and no depth is in it twice.
pub spec fn is_in_order(list: [Disagreement]) -> Bool {
  (every found in list { found.from < found.to }) and every later in 0..list.size {
    every earlier in 0..later { list[earlier].to <= list[later].from }
  }
}

// The core was logged at this depth, as something that isn't predicted.
pub spec fn differs_at(events: [Event], core: Core, depth: Metres) -> Bool {
  any logged in core.log {
    logged.from <= depth < logged.to and logged.rock != rock_at_depth(events, core.collar, depth)
  }
}

// This is the rule for `--tolerance`. From `top` down to `bottom`, all the core that was logged
// differs from the history, and there are more centimetres of it than the tolerance. Lost core
// makes no difference to either.
pub spec fn is_thick_stretch(
  events: [Event],
  core: Core,
  top: Depth,
  bottom: Depth,
  tolerance: Depth,
) -> Bool {
  (every depth: Metres {
    if top <= depth < bottom and core.is_logged_at(depth) { differs_at(events, core, depth) }
  }) and core.centimetres_logged(top, bottom) > tolerance.units
}

// All the core that was logged from `top` down to `bottom` is in the list's disagreements.
pub spec fn has_all_logged(list: [Disagreement], core: Core, top: Metres, bottom: Metres) -> Bool {
  every depth: Metres {
    if top <= depth < bottom and core.is_logged_at(depth) {
      any found in list { found.from <= depth < found.to }
    }
  }
}

// The list has the whole of every thick stretch, once and in order, with the right rocks. It has
// nothing else.
pub spec fn is_fair_list(
  list: [Disagreement],
  events: [Event],
  core: Core,
  tolerance: Depth,
) -> Bool {
  is_in_order(list)
    and (every found in list {
      any logged in core.log { is_real(found, events, core.collar, logged) }
    })
    and (every top: Depth {
      every bottom: Depth {
        if is_thick_stretch(events, core, top, bottom, tolerance) {
          has_all_logged(list, core, top, bottom)
        }
      }
    })
    and every found in list {
      any top: Depth {
        any bottom: Depth {
          top <= found.from
            and found.to <= bottom
            and is_thick_stretch(events, core, top, bottom, tolerance)
        }
      }
    }
}

fn compare(events: [Event], collar: Place, logged: Logged) -> List<Disagreement> {
  claim every found in result { is_real(found, events, collar, logged) }
  claim is_complete(result, events, collar, logged)
  claim is_in_order(result)

  predict(events, collar, logged.from, logged.to)
    .filter(interval => interval.rock != logged.rock)
    .map(interval => Disagreement {
      from: interval.from,
      to: interval.to,
      drilled: logged.rock,
      predicted: interval.rock,
    })
}

pub fn disagreements(events: [Event], core: Core) -> List<Disagreement> {
  claim every found in result {
    any logged in core.log { is_real(found, events, core.collar, logged) }
  }

  claim every logged in core.log { is_complete(result, events, core.collar, logged) }
  claim is_in_order(result)

  core.log.flat_map(logged => compare(events, core.collar, logged))
}

// `tolerated` counts the disagreements that were left out.
pub data Finding { listed: List<Disagreement>, tolerated: Int }

pub fn examine(events: [Event], core: Core, tolerance: Depth) -> Finding {
  claim is_fair_list(result.listed, events, core, tolerance)
  claim if tolerance == 0 {
    result.tolerated == 0
      and every logged in core.log { is_complete(result.listed, events, core.collar, logged) }
  }

  all = disagreements(events, core)
  prove every top: Depth {
    every bottom: Depth {
      is_thick_by_list(all, core, top, bottom, tolerance)
        == is_thick_stretch(events, core, top, bottom, tolerance)
    }
  }

  listed = beyond_tolerance(all, core, tolerance)
  Finding { listed, tolerated: all.size - listed.size }
}

// Drops the stretches whose disagreements add up to no more than `tolerance`.
fn beyond_tolerance(in_order: [Disagreement], core: Core, tolerance: Depth) -> List<Disagreement> {
  proved require is_in_order(in_order), is_within_log(in_order, core)

  claim is_in_order(result)
  claim every found in result { in_order.has(found) }

  // A stretch that's thicker than the tolerance is kept whole, and nothing else is.
  claim every top: Depth {
    every bottom: Depth {
      if is_thick_by_list(in_order, core, top, bottom, tolerance) {
        has_all_logged(result, core, top, bottom)
      }
    }
  }

  claim every found in result { is_inside_thick(found, in_order, core, tolerance) }
  claim if tolerance == 0 { result == in_order }

  var kept = List<Disagreement>(), first = 0
  while first < in_order.size {
    invariant is_settled_above(first, kept, in_order, core, tolerance)

    Stretch { last, thickness } = stretch_from(first, in_order, core)
    if thickness > tolerance {
      kept.extend(in_order[first..=last])
    } else {
      proof thin_stretch_stays_thin(in_order, core, first, last, tolerance)
    }

    first = last + 1
  }

  kept
}

// `last` is the index of its last disagreement, and `thickness` doesn't count lost core.
data Stretch { last: Int, thickness: Metres }

// Follows a stretch down from the disagreement at `first`. Only logged core that agrees ends it, so
// that a thick one can't hide by being made of thin beds or short samples.
fn stretch_from(first: Int, in_order: [Disagreement], core: Core) -> Stretch {
  proved require 0 <= first < in_order.size, is_in_order(in_order), is_within_log(in_order, core)

  claim is_unbroken(in_order, core, first, result.last, result.thickness)
  claim is_break(in_order, core, result.last + 1)

  var last = first, thickness = in_order[first].to - in_order[first].from
  while in_order.get(last + 1) is some(next)
      and core.is_lost_by_search(in_order[last].to, next.from) {
    // The stretch so far runs from `first` to `last`, and `thickness` is all the core in it.
    invariant is_unbroken(in_order, core, first, last, thickness)

    proof stretch_goes_on(in_order, core, first, last, thickness)
    thickness += next.to - next.from
    last += 1
  }

  Stretch { last, thickness }
}
