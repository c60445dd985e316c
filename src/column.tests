import ./language { read_history }
import ./model { Amount, Cut, FewSteps, FineSpot, Rock, Step, content_below, history_text }

// A random hole seldom meets a fill, so this one goes down in or beside a pit that has some.
test "a hole has as much of each rock as the model finds, a centimetre at a time" (
  earlier: FewSteps,
  cut: Cut,
  fills: [(Rock, Amount, u8); 3],
  later: FewSteps,
  offset: FineSpot,
) {
  steps = earlier
    + [:dig(cut)]
    + fills.map(((rock, depth, choice)) => Step.fill(rock, depth, choice))
    + later
  centre = cut.centre.place()
  collar = Place {
    x: centre.x + Metres.units(offset.place().x.units / 2),
    y: centre.y + Metres.units(offset.place().y.units / 2),
    z: centre.z + 7,
  }

  var expected = Map<Text, Int>()
  for depth in 0..800 { expected.increment(content_below(steps, collar, depth)) }
  _ = expected.swap_remove("empty")

  hole = Hole { x: collar.x, y: collar.y, top: collar.z, bottom: collar.z - 8 }
  expect count_rocks(read_history(history_text(steps)).events, hole) == expected
}
