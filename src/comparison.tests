import ./cores { read_cores }
import ./language { empty, read_history }

const beds = "deposit a to 0\ndeposit b 10 thick\ndeposit c 10 thick\n"

fn found_in(log: Str, tolerance: Depth = 0) -> List<Text> {
  core = read_cores("core A at 0 0 21\n{log}", [])[0]
  examine(read_history(beds).events, core, tolerance).listed.map(found => {
    "{found.from} {found.to} {found.drilled else empty}/{found.predicted else empty}"
  })
}

expect found_in("0 1 empty\n1 11 c\n11 21 b\n21 30 a").is_empty()
expect found_in("1 11.01 c\n11.01 21 b") == ["11.00 11.01 c/b"]

test "a logged interval is split wherever the prediction changes" {
  expect found_in("0 25 c") == ["0.00 1.00 c/empty", "11.00 21.00 c/b", "21.00 25.00 c/a"]
}

test "a cavity is compared, and lost core isn't" {
  expect found_in("2 3 empty\n25 26 a") == ["2.00 3.00 empty/c"]
}

test "a disagreement as thick as the tolerance is left out, and a thicker one isn't" {
  expect found_in("1 11.2 c", tolerance: 0.2).is_empty()
  expect found_in("1 11.21 c", tolerance: 0.2) == ["11.00 11.21 c/b"]
}

test "thin disagreements are measured together, until some core agrees" {
  expect found_in("2 3 a\n3 4 b\n4 4.01 c\n5 6 a", tolerance: 1.5)
    == ["2.00 3.00 a/c", "3.00 4.00 b/c"]
  expect found_in("2 3 a\n3 4 b\n5 6 a", tolerance: 1.5)
    == ["2.00 3.00 a/c", "3.00 4.00 b/c", "5.00 6.00 a/c"]
}

test "the part of an interval that agrees ends a stretch" {
  expect found_in("0 12 c", tolerance: 1).is_empty()
}

// What one centimetre of a log holds, in a hole where the history has only b.
type Sample = lost | a | b | c
type Centimetres = Int where 0 <= it <= 4

test "the tolerance matches a model that looks at each centimetre" (
  samples: List<Sample>,
  tolerance: Centimetres,
) {
  var core = Core("A", Place { x: 0, y: 0, z: 0 }), expected = List<Metres>()
  for depth, sample in samples {
    if sample == :lost { continue }
    core.add(Logged { from: Metres.units(depth), to: Metres.units(depth + 1), rock: sample.name })
    if sample == :b { continue }

    var top = depth, bottom = depth
    while samples.get(top) is some(:a | :c | :lost) { top -= 1 }
    while samples.get(bottom) is some(:a | :c | :lost) { bottom += 1 }
    thickness = samples[top + 1..bottom].count(other => other != :lost)
    if thickness > tolerance { expected.push(Metres.units(depth)) }
  }

  finding = examine(read_history("deposit b to 0").events, core, Metres.units(tolerance))
  expect finding.listed.map(found => found.from) == expected
}
