import server/scenarios { CommandResult, run_command, write_file }
import ../main { refused, with_tool }
import ../samples { small_pit }

test "section draws between two places" with scenarios {
  with_tool(() => {
    result = run_command("section history --from -50 -1 --to 250 -1 --top 80 --bottom -20 --rows 2")
    expect result.exit_code == 0
    expect result.stdout.lines()[3..5] == [" 80.00 |", "-20.00 |{"#".repeat(61)}"]
  })
}

test "a section runs from left to right, on 61 by 21 points unless it's told" with scenarios {
  with_tool(() => {
    result = run_command("section history --from 0 0 --to 300 0 --top 80 --bottom 0")
    lines = result.stdout.lines()
    expect lines[..2]
      == ["From (0.00, 0.00) to (300.00, 0.00)", "Columns are 5 m apart, and rows 4 m"]
    expect lines[5] == "72.00 |{"+".repeat(35)}"
  })
}

test "cuts that share a wall leave no film between them" with scenarios {
  history = """
    deposit limestone to 4
    dig a to 2 wall 90 around 2 0  5 0  5 9  2 9
    dig b to 1 wall 90 around 5 0  8 0  8 9  5 9
    """
  expected = """
    From (0.00, 4.00) to (10.00, 4.00)
    Columns are 1 m apart, and rows 1 m

    4.00 |##       ##
    3.00 |##       ##
    2.00 |#####    ##
    1.00 |###########
    0.00 |###########
          +---------+
          0         10

      # limestone
    """
  with_tool(() => {
    write_file("pit", history)
    expect run_command("section pit --from 0 4 --to 10 4 --top 4 --bottom 0 --columns 11 --rows 5")
      == CommandResult { stdout: "{expected}\n" }
  })
}

test "a fill leaves the other pits open" with scenarios {
  history = """
    deposit limestone to 4
    dig a to 1 wall 90 around 1 0  3 0  3 9  1 9
    dig b to 1 wall 90 around 6 0  9 0  9 9  6 9
    fill a with spoil to 3
    """
  expected = """
    From (0.00, 4.00) to (10.00, 4.00)
    Columns are 1 m apart, and rows 1 m

    4.00 |#   ##    #
    3.00 |#===##    #
    2.00 |#===##    #
    1.00 |###########
    0.00 |###########
          +---------+
          0         10

      = spoil
      # limestone
    """
  with_tool(() => {
    write_file("pit", history)
    expect run_command("section pit --from 0 4 --to 10 4 --top 4 --bottom 0 --columns 11 --rows 5")
      == CommandResult { stdout: "{expected}\n" }
  })
}

test "an erosion that cuts only backfill doesn't thicken the next bed" with scenarios {
  later = """
    fill p with spoil to 60
    deposit silt to 52
    erode to 58
    deposit soil 2 thick
    fill p with clay to 59
    """
  expected = """
    From (5.00, 5.00) to (15.00, 5.00)
    Columns are 1 m apart, and rows 1 m

    60.00 |
    59.00 |~~~~~~
    58.00 |======
    57.00 |======
    56.00 |======
    55.00 |======
    54.00 |======ooooo
    53.00 |======ooooo
    52.00 |======:::::
    51.00 |======:::::
    50.00 |======#####
           +---------+
           0         10

      ~ clay
      o soil
      : silt
      = spoil
      # limestone
    """
  with_tool(() => {
    write_file("pit", small_pit + later)
    expect run_command("at pit 1000 0 54").stdout == "soil\n"
    expect run_command("at pit 1000 0 54.01").stdout == "empty\n"
    expect run_command(
      "section pit --from 5 5 --to 15 5 --top 60 --bottom 50 --columns 11 --rows 11"
    ) == CommandResult { stdout: "{expected}\n" }
  })
}

test "a pit can be filled lower than before, after an erosion or a dig" with scenarios {
  history = """
    deposit limestone to 10
    dig p to 2 wall 90 around 2 0  8 0  8 9  2 9
    fill p with spoil to 8
    erode to 5
    fill p with clay to 7
    dig q to 3 wall 90 around 4 0  6 0  6 9  4 9
    fill p with sand to 4
    """
  expected = """
    From (0.00, 4.00) to (10.00, 4.00)
    Columns are 1 m apart, and rows 1 m

    8.00 |
    7.00 |  ::   ::
    6.00 |  ::   ::
    5.00 |##==   ==##
    4.00 |##==ooo==##
    3.00 |##=======##
    2.00 |###########
          +---------+
          0         10

      o sand
      : clay
      = spoil
      # limestone
    """
  with_tool(() => {
    write_file("pit", history)
    expect run_command("section pit --from 0 4 --to 10 4 --top 8 --bottom 2 --columns 11 --rows 7")
      == CommandResult { stdout: "{expected}\n" }
  })
}

test "a section needs a width and a height" with scenarios {
  (options, message) = each(
    ("--to 0 0 --top 9", "--from and --to have to be different places"),
    ("--to 5 0 --top 0", "--top has to be above --bottom"),
    ("--to 5 0 --top 9 --columns 1", "--columns: has to be at least 2"),
  )
  with_tool(() => {
    expect run_command("section history --from 0 0 --bottom 0 {options}")
      == refused("{message} (see --help)")
  })
}

test "a section of more rocks than there are symbols is refused" with scenarios {
  with_tool(() => {
    write_file("many", List.filled_by(3000, bed => "deposit rock{bed} to {bed}\n").join(""))
    expect run_command("section many --from 0 0 --to 1 0 --top 1 --bottom 0")
      == refused("the history has more rocks than there are symbols to draw with")
  })
}
