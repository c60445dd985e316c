// Tells how a point's rock came to be there, an event at a time.
import unicode
import ./geometry { Metres, Place, Point }
import ./history { bed_at, rock_at }
import ./language { History, empty }

// Lists each event that's undone, and where that leaves the point if it moves. It stops at the
// deposit that made the rock, or at the erosion that last emptied the point.
pub fn report(history: History, today: Place) -> Text {
  var point = today.point()
  bed = bed_at(history.events, point)
  rock = rock_at(history.events, point) else empty

  var rows: List<List<Text>> = [["line", "undone", "x", "y", "z"], ["", "(today)"] + cells(point)]
  var cause = "since no deposit ever reached it"
  for index, event in reverse history.events {
    line = history.lines[index]
    if bed == some(index) or event.removes(point) {
      cause = "from line {line.number}: {line.text()}"
      break
    }

    before = event.undo(point)
    var row: List<Text> = ["{line.number}", line.text()]
    if before != point { row += cells(before) }
    rows.push(row)
    point = before
  }

  unicode.format_table(rows, [:right, :left, :right, :right, :right]) + "{rock}, {cause}\n"
}

fn cells(point: Point) -> List<Text> {
  [point.x, point.y, point.z].map(coordinate => {
    metres = Metres.from_float(coordinate, :half_even) else panic("no history moves rock that far")
    metres.text()
  })
}
