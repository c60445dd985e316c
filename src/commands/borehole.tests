import server/scenarios { CommandResult, run_command, write_file }
import ../geometry { Metres }
import ../main { refused, with_tool }
import ../model { Amount, FineSpot, Step, content_below, history_text }
import ../samples { beds }
import ../tables { unpadded_lines }

test "borehole lists the intervals from the collar down" with scenarios {
  expected = """
     from     to  thickness  top z  rock
     0.00   1.94       1.94  74.00  empty
     1.94   8.00       6.06  72.06  gravel
     8.00  39.85      31.85  66.00  sandstone
    39.85  41.33       1.48  34.15  oolite
    41.33  42.04       0.71  32.67  marl
    42.04  60.00      17.96  31.96  limestone
    """
  with_tool(() => {
    expect run_command("borehole history 170 0 74 60") == CommandResult { stdout: "{expected}\n" }
    expect run_command("borehole history 170 0 74 0")
      == refused("DEPTH: has to be more than 0 (see --help)")
  })
}

test "a hole passes through the cover, and then beds that a reverse fault repeats" with scenarios {
  history = """
    deposit shale to 0
    deposit limestone 10 thick
    fault reverse 16 dip 30 toward E through 0 0 5
    erode to 15
    deposit gravel 2 thick
    """
  expected = """
     from     to  thickness  top z  rock
     0.00   3.00       3.00  20.00  empty
     3.00   5.00       2.00  17.00  gravel
     5.00  12.00       7.00  15.00  limestone
    12.00  15.00       3.00   8.00  shale
    15.00  20.00       5.00   5.00  limestone
    20.00  24.00       4.00   0.00  shale
    """
  with_tool(() => {
    write_file("faulted", history)
    expect run_command("borehole faulted 0 0 20 24") == CommandResult { stdout: "{expected}\n" }
  })
}

test "a hole beyond a pit's corner passes through backfill, and then the wall" with scenarios {
  expected = """
     from     to  thickness  top z  rock
     0.00  12.00      12.00  60.00  empty
    12.00  15.01       3.01  48.00  spoil
    15.01  24.00       8.99  44.99  limestone
    24.00  30.00       6.00  36.00  mudstone
    """
  with_tool(() => {
    write_file(
      "pit",
      "{beds}dig pit to 40 wall 45 around 0 0  20 0  20 20  0 20\ndeposit spoil to 48",
    )
    expect run_command("borehole pit 23 24 60 30") == CommandResult { stdout: "{expected}\n" }
  })
}

test "a fill follows sloping walls, and later deposits go around and over it" with scenarios {
  history = """
    deposit mudstone to 36
    deposit limestone 18 thick
    deposit gravel 2.5 thick
    dig pit to 40 wall 45 around 0 0  20 0  20 20  0 20
    fill pit with spoil to 48
    deposit silt to 46
    deposit soil 3 thick
    """
  expected = """
     from     to  thickness  top z  rock
     0.00  11.00      11.00  60.00  empty
    11.00  12.00       1.00  49.00  soil
    12.00  15.01       3.01  48.00  spoil
    15.01  24.00       8.99  44.99  limestone
    24.00  30.00       6.00  36.00  mudstone
    """
  with_tool(() => {
    write_file("pit", history)
    expect run_command("borehole pit 23 24 60 30") == CommandResult { stdout: "{expected}\n" }
  })
}

test "a printed borehole has the model's rock at every centimetre" (
  steps: List<Step>,
  spot: FineSpot,
  metres: Amount,
) with scenarios {
  collar = spot.place()
  rocks = List.filled_by(metres * 100, depth => content_below(steps, collar, depth))
  var expected: List<Text> = ["from to thickness top z rock"], from = Metres(0)
  for run in rocks.chunks_by(rock => rock) {
    to = from + Metres.units(run.size)
    expected.push("{from} {to} {to - from} {collar.z - from} {run[0]}")
    from = to
  }

  with_tool(() => {
    write_file("generated", history_text(steps))
    result = run_command("borehole generated {collar.x} {collar.y} {collar.z} {metres}")
    expect unpadded_lines(result.stdout) == expected
  })
}
