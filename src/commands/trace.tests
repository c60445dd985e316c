import server/scenarios { CommandResult, run_command, write_file }
import ../main { with_tool }
import ../samples { example_pit }
import ../tables { unpadded_lines }

test "trace shows each event that's undone, and the one that made the rock" with scenarios {
  expected = """
    line  undone                                               x     y      z
          (today)                                           0.00  0.00  50.00
      11  erode dip 2 toward E through 0 0 78
      10  deposit gravel 9 thick
       9  erode to 66
       8  fault normal 15 dip 60 toward W through 180 0 50  7.50  0.00  62.99
       7  tilt 8 toward ESE about 0 0 50                    5.77  0.72  63.83
       6  deposit sandstone 40 thick
    oolite, from line 5: deposit oolite 12 thick
    """
  with_tool(() => {
    expect run_command("trace history 0 0 50") == CommandResult { stdout: "{expected}\n" }
  })
}

test "trace takes each coordinate as it's given" with scenarios {
  with_tool(() => {
    expect unpadded_lines(run_command("trace history -1 -2 -3").stdout)[1]
      == "(today) -1.00 -2.00 -3.00"
  })
}

test "trace says why a point is empty" with scenarios {
  with_tool(() => {
    write_file("one", "deposit a to 1")
    expect run_command("trace history 0 0 76").stdout.ends_with("empty, from line 9: erode to 66\n")
    expect run_command("trace one 0 0 2").stdout
      .ends_with("empty, since no deposit ever reached it\n")
  })
}

test "trace doesn't blame an erosion that found the point already empty" with scenarios {
  with_tool(() => {
    // Both are above the surface on line 11, but the gravel that it cut only went up to 75.
    expect run_command("trace history 0 0 79").stdout.ends_with("empty, from line 9: erode to 66\n")
    expect run_command("trace history 0 0 500").stdout
      .ends_with("empty, since no deposit ever reached it\n")
  })
}

test "trace goes all the way back from a point that never held rock" with scenarios {
  history = """
    deposit shale to 0
    tilt 30 toward E about 0 0 0
    erode to 5
    """
  expected = """
    line  undone                            x     y      z
          (today)                        0.00  0.00  10.00
       3  erode to 5
       2  tilt 30 toward E about 0 0 0  -5.00  0.00   8.66
       1  deposit shale to 0
    empty, since no deposit ever reached it
    """
  with_tool(() => {
    write_file("tilted", history)
    expect run_command("trace tilted 0 0 10") == CommandResult { stdout: "{expected}\n" }
  })
}

test "trace names the dig that took the rock, after a fault has moved the hollow" with scenarios {
  history = """
    deposit limestone to 50
    dig old to 40 wall 90 around 0 0 9 0 0 9
    dig new to 30 wall 90 around 0 0 9 0 0 9
    fault normal 8 dip 90 toward E through 1 0 0
    """
  expected = """
    line  undone                                           x     y      z
          (today)                                       2.00  2.00  35.00
       4  fault normal 8 dip 90 toward E through 1 0 0  2.00  2.00  43.00
       3  dig new to 30 wall 90 around 0 0 9 0 0 9
    empty, from line 2: dig old to 40 wall 90 around 0 0 9 0 0 9
    """
  with_tool(() => {
    write_file("pit", history)
    expect run_command("trace pit 2 2 35") == CommandResult { stdout: "{expected}\n" }
  })
}

test "trace names the fill that laid the rock, after a fault has moved it" with scenarios {
  history = """
    deposit limestone to 50
    dig old to 40 wall 90 around 0 0 9 0 0 9
    fill old with spoil to 45
    fault normal 8 dip 90 toward E through 1 0 0
    """
  expected = """
    line  undone                                           x     y      z
          (today)                                       2.00  2.00  35.00
       4  fault normal 8 dip 90 toward E through 1 0 0  2.00  2.00  43.00
    spoil, from line 3: fill old with spoil to 45
    """
  with_tool(() => {
    write_file("pit", history)
    expect run_command("trace pit 2 2 35") == CommandResult { stdout: "{expected}\n" }
  })
}

test "the example pit's backfill is a fill" with scenarios {
  with_tool(() => {
    write_file("pit", example_pit)
    expect run_command("trace pit 40 20 34").stdout
      .ends_with("spoil, from line 14: fill bench with spoil to 34\n")
  })
}
