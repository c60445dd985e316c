// Tells how a point's rock came to be there, an event at a time.
import unicode
import ./geometry { Metres, Place, Point, are_apart }
import ./history { Event, bed_after, bed_at, rock_at }
import ./language { History, empty }

// A point's way back from today. `path` starts with today's position, and has one more for each
// event that's undone. `cause` is the index of the event that it stops at.
data Walk { path: List<Point>, cause: Int? }

// Returns where a point was before its `count` newest events.
spec fn position_before(events: [Event], count: Int, today: Point) -> Point {
  decreases count

  if count <= 0 or count > events.size { return today }
  events[events.size - count].undo(position_before(events, count - 1, today))
}

fn walk_back(events: [Event], today: Point) -> Walk {
  // It undoes each event that's newer than the cause, and no other.
  claim result.path.size == events.size - (result.cause else -1)
  claim every count, point in result.path {
    identical(point, position_before(events, count, today))
  }

  // Rock is put down to the deposit or the fill that `at` names, and emptiness to an erosion or a
  // dig that took rock away from there.
  claim match (bed_after(events, today), result.cause) {
    (some(bed), cause) => cause == some(bed)
    (none, some(cause)) => {
      point = result.path[result.path.size - 1]
      0 <= cause < events.size
        and events[cause].removes(point)
        and bed_after(events[..cause], point) is not none
    }
    (none, none) => true
  }

  // It never passes an event that filled or emptied the point: all the way back, the point holds
  // just what it holds today.
  claim every count, point in result.path {
    bed_after(events[..events.size - count], point) == bed_after(events, today)
  }

  bed = bed_at(events, today)
  var path: List<Point> = [today], point = today
  for index, event in reverse events {
    invariant bed_after(events[..index], point) == bed
    invariant path.size == events.size - index + 1 and identical(path[path.size - 1], point)

    // This doesn't take quadratic time, since bed_at stops at the next event that removes it.
    took_rock = event.removes(point) and bed_at(events[..index], point) is not none
    if bed == some(index) or took_rock { return Walk { path, cause: index } }
    point = event.undo(point)
    path.push(point)
  }

  Walk { path, cause: none }
}

// Lists each event that's undone, and where that leaves the point if it moves. It stops at the
// deposit or the fill that made the rock, or at the erosion or the dig that last emptied the point.
pub fn report(history: History, today: Place) -> Text {
  Walk { path, cause } = walk_back(history.events, today.point())
  var rows: List<List<Text>> = [["line", "undone", "x", "y", "z"], ["", "(today)"] + cells(path[0])]
  for count in 1..path.size {
    line = history.lines[history.lines.size - count]
    var row: List<Text> = ["{line.number}", line.text()]
    if are_apart(path[count], path[count - 1]) { row += cells(path[count]) }
    rows.push(row)
  }

  rock = rock_at(history.events, today.point()) else empty
  reason: Text = match cause {
    some(index) => "from line {history.lines[index].number}: {history.lines[index].text()}"
    none => "since no deposit ever reached it"
  }

  unicode.format_table(rows, [:right, :left, :right, :right, :right]) + "{rock}, {reason}\n"
}

fn cells(point: Point) -> List<Text> {
  [point.x, point.y, point.z].map(coordinate => {
    metres = Metres.from_float(coordinate, :half_even) else panic("no history moves rock that far")
    metres.text()
  })
}
