import server/scenarios { CommandResult, run_command, write_file }
import ../geometry { Metres }
import ../main { refused, with_tool }
import ../samples { beds, example_cores, example_pit, example_pit_cores, two_pits }
import ../tables { unpadded_lines }

const limestone_on_oolite = "deposit oolite to 20\ndeposit limestone to 50\n"

const two_benches = """
  dig first to 54 wall 70 around 0 0  20 0  20 20  0 20
  dig second to 44 wall 70 around 5 5  15 5  15 15  5 15
  """

test "check lists the disagreements, and exits with 1" with scenarios {
  expected = """
    core   from     to  drilled  predicted
    BH1   19.80  19.89  oolite   sandstone
    BH1   36.05  36.10  marl     limestone
    BH2   44.50  45.70  empty    limestone
    BH3   28.50  31.39  oolite   sandstone

    4 disagreements, over 4.23 m of the 145.28 m logged in 3 cores.
    """
  with_tool(() => {
    write_file("cores", example_cores)
    expect run_command("check history cores")
      == CommandResult { exit_code: 1, stdout: "{expected}\n" }
  })
}

test "check exits with 0 if the cores agree, and with 2 if they can't be read" with scenarios {
  with_tool(() => {
    write_file("good", "core A at 0 0 70\n0 4 gravel\n4 5 sandstone")
    write_file("bad", "core A at 0 0 70\n4 0 gravel")
    expect run_command("check history good")
      == CommandResult { stdout: "No disagreements in the 5.00 m logged in 1 core.\n" }
    expect run_command("check history bad")
      == refused("bad:2: an interval has to end deeper than it starts")
  })
}

test "check points out a rock that the history doesn't have" with scenarios {
  with_tool(() => {
    write_file("cores", "core A at 0 0 70\n0 1 Gravel\n1 2 empty\n2 3 Gravel")
    expect run_command("check history cores").stdout
      .ends_with("1 core.\nThe history never deposits Gravel.\n")
  })
}

test "with no tolerance, one wrong centimetre in the last core fails the check" with scenarios {
  with_tool(() => {
    write_file("cores", "core A at 0 0 70\n0 4 gravel\ncore B at 0 0 75.01\n0 4 gravel")
    result = run_command("check history cores")
    expect result.exit_code == 1
    expect unpadded_lines(result.stdout)[1..] == [
      "B 0.00 0.01 gravel empty",
      "",
      "1 disagreement, over 0.01 m of the 8.00 m logged in 2 cores.",
    ]
  })
}

test "check says how many disagreements the tolerance left out" with scenarios {
  with_tool(() => {
    write_file("cores", example_cores)
    partly = run_command("check history cores --tolerance 0.1")
    expect partly.exit_code == 1
    expect partly.stdout.lines()[4..] == [
      "2 disagreements, over 4.09 m of the 145.28 m logged in 3 cores.",
      "That leaves out 2 within the tolerance of 0.10 m.",
    ]
    expect run_command("check history cores --tolerance 3") == CommandResult {
      stdout: "No disagreements in the 145.28 m logged in 3 cores.\n"
        + "That leaves out 4 within the tolerance of 3.00 m.\n",
    }

    expect run_command("check history cores --tolerance -1").exit_code == 2
  })
}

test "check points out an unknown rock even if the tolerance leaves it out" with scenarios {
  expected = """
    No disagreements in the 12.20 m logged in 1 core.
    That leaves out 3 within the tolerance of 0.20 m.
    The history never deposits Shale.
    """
  with_tool(() => {
    write_file("level", "deposit shale to 0\ndeposit limestone 10 thick")
    write_file("cores", "core BH1 at 0 0 10.2\n0 10.4 limestone\n10.4 12 shale\n13 13.2 Shale")
    expect run_command("check level cores --tolerance 0.2")
      == CommandResult { stdout: "{expected}\n" }
  })
}

test "a core that's wrong throughout fails, though each sample is within the tolerance"
    with scenarios {
  samples = List.filled_by(40, index => {
    "{Metres.units(50 * index)} {Metres.units(50 * index + 49)} oolite"
  })

  with_tool(() => {
    write_file("level", limestone_on_oolite)
    write_file("cores", "core BH1 at 0 0 50\n{samples.join("\n")}")
    result = run_command("check level cores --tolerance 0.5")
    expect result.exit_code == 1
    expect unpadded_lines(result.stdout)[1..]
      == samples.map(sample => "BH1 {sample} limestone")
        + [Text(""), Text("40 disagreements, over 19.60 m of the 19.60 m logged in 1 core.")]
  })
}

test "lost core doesn't end a stretch or thicken it, and core that agrees ends it" with scenarios {
  cores = """
    core BH1 at 0 0 50
      0 0.25 oolite
      5 5.25 oolite
    core BH2 at 10 0 50
      0 0.25 oolite
      5 5.26 empty
    core BH3 at 20 0 50
      0 0.4 oolite
      1 1.01 limestone
      2 2.4 oolite
    """
  expected = """
    core  from    to  drilled  predicted
    BH2   0.00  0.25  oolite   limestone
    BH2   5.00  5.26  empty    limestone

    2 disagreements, over 0.51 m of the 1.82 m logged in 3 cores.
    That leaves out 4 within the tolerance of 0.50 m.
    """
  with_tool(() => {
    write_file("level", limestone_on_oolite)
    write_file("cores", cores)
    expect run_command("check level cores --tolerance 0.5")
      == CommandResult { exit_code: 1, stdout: "{expected}\n" }
  })
}

// Returns the same log for each of these endings of a core's heading.
fn cores_drilled(endings: [Str]) -> Text {
  var text = ""
  for index, ending in endings {
    text += "core BH{index + 1} at 10 10 56.5 {ending}\n  0 2.5 gravel\n  2.5 20 limestone\n"
  }

  text
}

test "an older core is checked against the ground before the dig that it names" with scenarios {
  expected = """
    core  from     to  drilled    predicted
    BH2   0.00   2.50  gravel     empty
    BH3   0.00   2.50  gravel     empty
    BH3   2.50  12.50  limestone  empty

    3 disagreements, over 15.00 m of the 60.00 m logged in 3 cores.
    """
  with_tool(() => {
    write_file("pit", beds + two_benches)
    write_file("cores", cores_drilled(["before first", "before second", ""]))
    expect run_command("check pit cores") == CommandResult { exit_code: 1, stdout: "{expected}\n" }

    write_file("cores", cores_drilled(["before first", "before third"]))
    expect run_command("check pit cores") == refused("cores:4: the history has no dig named third")
  })
}

test "an older core isn't moved by a later fault, and doesn't see later backfill" with scenarios {
  later = "fault normal 8 dip 90 toward E through 1 0 0\ndeposit spoil to 60"
  with_tool(() => {
    write_file("pit", "{beds}{two_benches}\n{later}")
    write_file("cores", "core A at 10 10 56.5 before second\n0 2.5 spoil\n2.5 20.5 limestone")
    expect unpadded_lines(run_command("check pit cores").stdout)[1..] == [
      "A 0.00 2.50 spoil empty",
      "",
      "1 disagreement, over 2.50 m of the 20.50 m logged in 1 core.",
    ]
  })
}

test "check knows a fill's rock, and an older core doesn't see it" with scenarios {
  cores = """
    core BH1 at 5 5 48
      0 8 spoil
      8 10 limestone
    core BH2 at 25 5 48
      0 4 spoil
      4 10 limestone
    core BH3 at 5 5 48 before new
      0 8 empty
      8 10 limestone
    """
  expected = """
    core  from    to  drilled  predicted
    BH2   0.00  4.00  spoil    empty

    1 disagreement, over 4.00 m of the 30.00 m logged in 3 cores.
    """
  with_tool(() => {
    write_file("pit", "{beds}{two_pits}\nfill old with spoil to 48")
    write_file("cores", cores)
    expect run_command("check pit cores") == CommandResult { exit_code: 1, stdout: "{expected}\n" }
  })
}

test "the example pit agrees with its cores" with scenarios {
  with_tool(() => {
    write_file("pit", example_pit)
    write_file("cores", example_pit_cores)
    expect run_command("check pit cores --tolerance 0.1").exit_code == 0
  })
}
