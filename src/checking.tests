import ./cores { read_cores }
import ./geometry { Place }
import ./language { read_history }
import ./model { FineSpot, Step, content_below, history_text }
import ./tables { unpadded_lines }

// What a piece of core is logged as. `faithful` is whatever the model has at the piece's top.
type LoggedAs = lost | faithful | empty | granite | shale
type Centimetres = Int where 1 <= it <= 40
type Tolerance = Int where 0 <= it <= 40
type Pieces = List<(LoggedAs, Centimetres)> where it.size <= 12

// One centimetre of a core, with what was drilled and what the model predicts.
data Sample { depth: Int, piece: Int, drilled: Text, predicted: Text }

// Returns the samples of a core, which has none where it was lost.
fn samples_of(steps: [Step], collar: Place, pieces: Pieces) -> List<Sample> {
  var samples = List<Sample>(), top = 0

  // Every core has to have an interval.
  for piece, (logged_as, length) in pieces + [(LoggedAs.faithful, 1)] {
    drilled: Text = if logged_as == :faithful {
      content_below(steps, collar, top)
    } else {
      logged_as.name
    }

    for depth in top..top + length {
      predicted = content_below(steps, collar, depth)
      if logged_as != :lost { samples.push(Sample { depth, piece, drilled, predicted }) }
    }

    top += length
  }

  samples
}

fn extent(run: [Sample]) -> Text {
  "{Metres.units(run[0].depth)} {Metres.units(run[run.size - 1].depth + 1)}"
}

// Returns how many centimetres disagree at `depth` and around it, before one agrees on either side.
fn stretch_at(samples: [Sample], depth: Int) -> Int {
  agreeing = samples.filter(each => each.drilled == each.predicted).map(each => each.depth)
  above = agreeing.filter(other => other <= depth).max() else -1
  below = agreeing.filter(other => other >= depth).min() else Int.max_value()
  samples.count(each => above < each.depth < below)
}

// Returns the index of the dig that a core is drilled before, or none if it's drilled today.
fn chosen_dig(steps: [Step], choice: u8?) -> Int? {
  digs = List.filled_by(steps.size, index => index).filter(index => steps[index] is :dig(_))
  if digs.is_empty() { none } else { digs[Int(try choice) % digs.size] }
}

test "the report matches a model that looks at each centimetre of each core" (
  steps: List<Step>,
  holes: [(FineSpot, Pieces, u8?); 3],
  given: Tolerance?,
) {
  tolerance = given else 0
  var file = "", rows = List<Text>(), logged = 0, disagreeing = 0, tolerated = 0
  for number, (spot, pieces, choice) in holes {
    collar = spot.place()
    dig = chosen_dig(steps, choice)
    samples = samples_of(steps[..(dig else steps.size)], collar, pieces)
    logged += samples.size
    file += "core BH{number} at {collar.x} {collar.y} {collar.z}"
    file += if dig is some(index) { " before cut{index}\n" } else { "\n" }
    for run in samples.chunks_by(sample => sample.piece) {
      file += "{extent(run)} {run[0].drilled}\n"
    }

    for run in samples.chunks_by(sample => (sample.piece, Text(sample.predicted))) {
      if run[0].drilled == run[0].predicted { continue }
      if stretch_at(samples, run[0].depth) > tolerance {
        rows.push("BH{number} {extent(run)} {run[0].drilled} {run[0].predicted}")
        disagreeing += run.size
      } else {
        tolerated += 1
      }
    }
  }

  all_cores = "the {Metres.units(logged)} m logged in 3 cores."
  count = rows.size.with_noun("disagreement", "disagreements")
  var expected: List<Text> = if rows.is_empty() {
    ["No disagreements in {all_cores}"]
  } else {
    [Text("core from to drilled predicted")]
      + rows
      + [Text(""), "{count}, over {Metres.units(disagreeing)} m of {all_cores}"]
  }

  if tolerated > 0 {
    expected.push(
      "That leaves out {tolerated} within the tolerance of {Metres.units(tolerance)} m."
    )
  }

  history = history_text(steps)
  if file.contains("shale") and not history.contains("shale") {
    expected.push("The history never deposits shale.")
  }

  events = read_history(history).events
  cores = read_cores(file, events)
  verdict = check(events, cores, Metres.units(tolerance))
  text = report(verdict, events, cores, Metres.units(tolerance))
  expect unpadded_lines(text) == expected
  expect verdict.agrees == rows.is_empty()
}

type Gap = Int where 0 <= it <= 100

test "a core with nothing right in it passes only if it's all within the tolerance" (
  first: Centimetres,
  rest: List<(Gap, Centimetres)>,
  tolerance: Tolerance,
) {
  var file = "core A at 0 0 0\n0 {Metres.units(first)} oolite\n", depth = first
  for (gap, length) in rest {
    file += "{Metres.units(depth + gap)} {Metres.units(depth + gap + length)} oolite\n"
    depth += gap + length
  }

  events = read_history("deposit limestone to 0").events
  expect check(events, read_cores(file, events), Metres.units(tolerance)).agrees
    == (first + rest.sum(((_, length)) => length) <= tolerance)
}
