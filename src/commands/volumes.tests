import server/scenarios { CommandResult, run_command, write_file }
import ../main { refused, with_tool }
import ../samples { beds, example_pit, two_pits }
import ../tables { unpadded_lines }

const overlapping_digs = """
  dig west to 50 wall 90 around 0 0  10 0  10 10  0 10
  dig east to 45 wall 90 around 5 0  5 10  15 10  15 0
  dig again to 52 wall 90 around 1 1  4 1  1 4
  """

test "volumes lists each dig and then all of them, and counts no rock twice" with scenarios {
  expected = """
    dig    rock       cubic metres
    west   gravel           250.00
    west   limestone        400.00
    west   (total)          650.00
    east   gravel           125.00
    east   limestone        700.00
    east   (total)          825.00
    again  (total)            0.00
    (all)  gravel           375.00
    (all)  limestone       1100.00
    (all)  (total)         1475.00
    """
  with_tool(() => {
    write_file("pit", beds + overlapping_digs)
    expect run_command("volumes pit --top 60") == CommandResult { stdout: "{expected}\n" }
  })
}

test "volumes charges spoil only to the dig that goes through the fill" with scenarios {
  later = """
    fill old with spoil to 48
    dig deeper to 38 wall 90 around 20 0  30 0  30 10  20 10
    dig rework to 39 wall 90 around 0 0  4 0  4 5  0 5
    dig strip to 54 wall 10 around 100 0  110 0  110 10  100 10
    """
  expected = """
    dig     rock       cubic metres
    old     gravel           250.00
    old     limestone       1400.00
    old     (total)         1650.00
    new     gravel           250.00
    new     limestone       1000.00
    new     (total)         1250.00
    deeper  limestone        600.00
    deeper  (total)          600.00
    rework  spoil            160.00
    rework  limestone         20.00
    rework  (total)          180.00
    strip   gravel          1491.32
    strip   (total)         1491.32
    (all)   spoil            160.00
    (all)   gravel          1991.32
    (all)   limestone       3020.00
    (all)   (total)         5171.32
    """
  with_tool(() => {
    write_file("pit", "{beds}{two_pits}\n{later}")
    expect run_command("volumes pit --top 56.5") == CommandResult { stdout: "{expected}\n" }
  })
}

test "volumes counts backfill that a fault has moved, and backfill that it hasn't" with scenarios {
  history = """
    deposit shale to 2
    deposit limestone to 10
    dig a to 6 wall 90 around 0 0  10 0  10 10  0 10
    fill a with spoil to 8
    fault normal 3 dip 90 toward E through 5 0 0
    deposit silt to 6
    erode to 7.5
    dig b to 1 wall 90 around 0 0  20 0  20 10  0 10
    fill b with clay to 4
    dig c to 0 wall 90 around 0 0  4 0  4 5  0 5
    """
  expected = """
    dig    rock       cubic metres
    a      limestone        400.00
    a      (total)          400.00
    b      silt              50.00
    b      spoil            175.00
    b      limestone        900.00
    b      shale             50.00
    b      (total)         1175.00
    c      clay              60.00
    c      shale             20.00
    c      (total)           80.00
    (all)  clay              60.00
    (all)  silt              50.00
    (all)  spoil            175.00
    (all)  limestone       1300.00
    (all)  shale             70.00
    (all)  (total)         1655.00
    """
  with_tool(() => {
    write_file("pit", history)
    expect run_command("volumes pit --top 11") == CommandResult { stdout: "{expected}\n" }
  })
}

test "the example pit has the volumes in README.md" with scenarios {
  with_tool(() => {
    write_file("pit", example_pit)
    expect unpadded_lines(run_command("volumes pit --top 76").stdout)[9..] == [
      "(all) gravel 63284.50",
      "(all) sandstone 38565.70",
      "(all) oolite 19367.47",
      "(all) marl 5065.00",
      "(all) limestone 4858.23",
      "(all) (total) 131140.90",
    ]
  })
}

test "volumes warns of rock above the top, and still exits with 0" with scenarios {
  expected = """
    dig    rock       cubic metres
    bench  gravel           192.00
    bench  limestone        368.04
    bench  (total)          560.04

    bench also takes rock above the top.
    """
  with_tool(() => {
    write_file("pit", "{beds}dig bench to 51 wall 60 around -4 -4  8 -4  8 0  0 0  0 8  -4 8")
    expect run_command("volumes pit --top 55 --cell 2") == CommandResult { stdout: "{expected}\n" }
  })
}

test "volumes needs a dig, a top above every floor and a whole cell" with scenarios {
  bad_cell = "--cell: has to be a whole number of metres, at least 1 (see --help)"
  (arguments, message) = each(
    ("history --top 80", "the history has no dig to measure"),
    ("pit --top 52", "--top has to be above every floor, and again's is at 52.00"),
    ("pit --top 60 --cell 0", bad_cell),
    ("pit --top 60 --cell -1", bad_cell),
    ("pit --top 60 --cell 1.5", bad_cell),
  )
  with_tool(() => {
    write_file("pit", beds + overlapping_digs)
    expect run_command("volumes {arguments}") == refused(message)
  })
}

test "a top that's on one floor is refused, though it's above an earlier one" with scenarios {
  history = """
    deposit limestone to 10
    dig deep to 2 wall 90 around 0 0  9 0  0 9
    dig shallow to 6 wall 90 around 20 0  29 0  20 9
    """
  with_tool(() => {
    write_file("pit", history)
    expect run_command("volumes pit --top 6")
      == refused("--top has to be above every floor, and shallow's is at 6.00")
  })
}
