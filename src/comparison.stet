// Compares drilled cores with what the history predicts for the same holes.
import ./borehole { Depth, predict, rock_at_depth }
import ./cores { Core, Logged }
import ./geometry { Metres, Place }
import ./history { Event }
import ./language { empty }

pub data Disagreement { from: Metres, to: Metres, drilled: Text?, predicted: Text? }

// All the way through the disagreement, the log has one rock and the history has the other.
pub spec fn is_real(found: Disagreement, events: [Event], collar: Place, logged: Logged) -> Bool {
  logged.from <= found.from < found.to <= logged.to
    and found.drilled == logged.rock
    and found.drilled != found.predicted
    and every depth: Metres {
      if found.from <= depth < found.to { found.predicted == rock_at_depth(events, collar, depth) }
    }
}

// Every depth of the logged interval at which the history has another rock is in the list.
pub spec fn is_complete(
  list: [Disagreement],
  events: [Event],
  collar: Place,
  logged: Logged,
) -> Bool {
  every depth: Metres {
    if logged.from <= depth < logged.to and logged.rock != rock_at_depth(events, collar, depth) {
      any found in list { found.from <= depth < found.to }
    }
  }
}

// The list runs down the hole, and no depth is in it twice.
pub spec fn is_in_order(list: [Disagreement]) -> Bool {
  (every found in list { found.from < found.to }) and every later in 0..list.size {
    every earlier in 0..later { list[earlier].to <= list[later].from }
  }
}

fn compare(events: [Event], collar: Place, logged: Logged) -> List<Disagreement> {
  claim every found in result { is_real(found, events, collar, logged) }
  claim is_complete(result, events, collar, logged)
  claim is_in_order(result)

  predict(events, collar, logged.from, logged.to)
    .filter(interval => interval.rock != logged.rock)
    .map(interval => Disagreement {
      from: interval.from,
      to: interval.to,
      drilled: logged.rock,
      predicted: interval.rock,
    })
}

pub fn disagreements(events: [Event], core: Core) -> List<Disagreement> {
  claim every found in result {
    any logged in core.log { is_real(found, events, core.collar, logged) }
  }

  claim every logged in core.log { is_complete(result, events, core.collar, logged) }
  claim is_in_order(result)

  core.log.flat_map(logged => compare(events, core.collar, logged))
}

// Drops the disagreements that are no thicker than `tolerance`. Those that touch are measured
// together, so that a thick stretch can't hide by being made of thin beds.
pub fn beyond_tolerance(in_order: [Disagreement], tolerance: Depth) -> List<Disagreement> {
  var kept = List<Disagreement>(), start = 0
  for index, found in in_order {
    if in_order.get(index + 1) is some(next) and next.from == found.to { continue }
    if found.to - in_order[start].from > tolerance { kept.extend(in_order[start..=index]) }
    start = index + 1
  }

  kept
}
