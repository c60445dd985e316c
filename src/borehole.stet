// Predicts what a vertical hole passes through. Depths are measured down from its collar.
import unicode
import ./geometry { Metres, Place, max_length }
import ./history { Event, rock_at }
import ./language { empty }

pub type Depth = Metres where 0 <= it <= max_length

// An interval includes its top, `from`, but not its bottom, `to`.
pub data Interval { from: Metres, to: Metres, rock: Text? }

pub fn rock_at_depth(events: [Event], collar: Place, depth: Metres) -> Str? {
  // It's the answer to a question about the place that's `depth` straight below the collar. The
  // claims about holes and cores call this function, so they rest on this one.
  claim every place: Place {
    if place.x == collar.x and place.y == collar.y and place.z + depth == collar.z {
      result == rock_at(events, place.point())
    }
  }

  rock_at(events, Place { ..collar, z: collar.z - depth }.point())
}

// The intervals run from `from` to `to`, and each begins where the one before it ends.
pub spec fn covers(intervals: [Interval], from: Metres, to: Metres) -> Bool {
  intervals.size > 0
    and intervals[0].from == from
    and intervals[intervals.size - 1].to == to
    and (every interval in intervals { from <= interval.from < interval.to <= to })
    and every i in 1..intervals.size { intervals[i - 1].to == intervals[i].from }
}

// Traces every centimetre separately. That's slower than solving for the contacts, but it can't
// round differently from a question about one point.
pub fn predict(events: [Event], collar: Place, from: Depth, to: Depth) -> List<Interval> {
  require from < to

  claim covers(result, from, to)
  claim every later in 0..result.size {
    every earlier in 0..later { result[earlier].to <= result[later].from }
  }

  claim every depth: Metres {
    if from <= depth < to {
      any interval in result { interval.from <= depth < interval.to }
    }
  }

  claim every interval in result {
    every depth: Metres {
      if interval.from <= depth < interval.to {
        interval.rock == rock_at_depth(events, collar, depth)
      }
    }
  }

  // An interval ends only where the rock changes.
  claim every i in 1..result.size { result[i - 1].rock != result[i].rock }

  var intervals = List<Interval>()
  var open = Interval { from, to: from + 0.01, rock: rock_at_depth(events, collar, from) }
  while open.to < to {
    rock = rock_at_depth(events, collar, open.to)
    if rock != open.rock {
      intervals.push(open)
      open = Interval { from: open.to, to: open.to, rock }
    }

    open.to += 0.01
  }

  intervals.push(open)
  intervals
}

pub fn report(intervals: [Interval], collar: Place) -> Text {
  var rows: List<List<Text>> = [["from", "to", "thickness", "top z", "rock"]]
  for interval in intervals {
    Interval { from, to, rock } = interval
    rows.push(["{from}", "{to}", "{to - from}", "{collar.z - from}", rock else empty])
  }

  unicode.format_table(rows, [:right, :right, :right, :right, :left])
}
