// These tests run the real main on a simulated machine.
import server/scenarios { CommandResult, run_command, start_command, write_file }
import ./geometry { Metres }
import ./samples {
  beds, example, example_cores, example_pit, example_pit_cores, small_pit, two_pits,
}
import ./tables { unpadded_lines }

// Runs a scene in which the example history is saved as "history".
pub fn with_tool(scene: fn()) {
  scenarios.run(main, autostart: false, () => {
    write_file("history", example)
    scene()
  })
}

pub fn refused(message: Str) -> CommandResult {
  CommandResult { exit_code: 2, stderr: "quarry: {message}\n" }
}

test "a file that can't be used is reported" with scenarios {
  with_tool(() => {
    write_file("bad", "deposit a to 1\nerode\n")
    expect run_command("at bad 0 0 0")
      == refused(`bad:2: expected "to" or "dip", but found the end of the line`)
    expect run_command("at missing 0 0 0") == refused("missing: no such file or folder")
  })
}

test "a degree sign that was saved in Latin-1 is refused with its line's number" with scenarios {
  with_tool(() => {
    write_file("bad", concat(["deposit a to 1\n\n# It dips 8", [u8(0xb0)], "\ndeposit b to 2\n"]))
    expect run_command("at bad 0 0 0") == refused("bad:3: the line isn't UTF-8 text")
  })
}

test "a wrong command line exits with 2" with scenarios {
  arguments = each("", "at history 0 0", "at history 0 0 0.001", "at history 0 0 1e9")
  with_tool(() => {
    result = run_command(arguments)
    expect result.exit_code == 2 and result.stdout == ""
  })
}

test "a length that's out of range on the command line is refused with the limit" with scenarios {
  (arguments, name) = each(
    ("at history 0 0 100000000.01", "Z"),
    ("trace history -100000000.01 0 0", "X"),
    ("borehole history 0 0 0 100000000.01", "DEPTH"),
    ("section history --from 0 0 --to 1 0 --top 100000000.01 --bottom 0", "--top"),
    ("section history --from 0 100000000.01 --to 1 0 --top 1 --bottom 0", "--from"),
    ("volumes history --top 100000000.01", "--top"),
    ("volumes history --top 1 --cell 100000001", "--cell"),
  )
  with_tool(() => {
    expect run_command(arguments) == refused("{name}: has to be within 100,000 km (see --help)")
  })
}

// The bed's top is at z = -(x + 2y), to the nearest centimetre, so no two of these holes are alike.
const dipping_bed = "deposit a to 0\ndeposit b to 99\ntilt 65.91 toward 26.57 about 0 0 0"

test "at, borehole and check find one contact, on every side of the origin" with scenarios {
  (x, y, contact): (Int, Int, Metres) = each((1, 2, -5), (-1, 2, -3), (1, -2, 3), (-1, -2, 5))
  with_tool(() => {
    write_file("dipping", dipping_bed)
    write_file("cores", "core A at {x} {y} 10\n0 {9.99 - contact} b\n{10.01 - contact} 20 a")
    expect run_command("at dipping {x} {y} {contact + 0.01}").stdout == "b\n"
    expect run_command("at dipping {x} {y} {contact - 0.01}").stdout == "a\n"
    expect run_command("check dipping cores").exit_code == 0

    hole = run_command("borehole dipping {x} {y} {contact + 0.01} 0.03").stdout
    expect hole.lines()[1].ends_with(" b") and hole.lines()[2].ends_with(" a")
  })
}

test "an outline that touches itself is refused with its line's number" with scenarios {
  with_tool(() => {
    write_file("pit", "{beds}dig pit to 40 wall 70 around 0 0  20 0  20 20  10 0  0 20")
    expect run_command("at pit 0 0 0") == refused("pit:4: the outline touches itself at 10.00 0.00")
  })
}

type NotAscii = u8 where it >= 0x80

test "a stray byte anywhere in either file is refused with its line's number" (
  in_cores: Bool,
  position: u16,
  stray: NotAscii,
) with scenarios {
  (name, sample): (Str, [u8]) = if in_cores {
    ("cores", example_cores)
  } else {
    ("history", example)
  }

  at = Int(position) % (sample.size + 1)
  line_number = 1 + sample[..at].count(byte => byte == '\n')
  with_tool(() => {
    write_file("cores", example_cores)
    write_file(name, concat([sample[..at], [stray], sample[at..]]))
    expect run_command("check history cores")
      == refused("{name}:{line_number}: the line isn't UTF-8 text")
  })
}

test "check lists the disagreements, and exits with 1" with scenarios {
  expected = """
    core   from     to  drilled  predicted
    BH1   19.80  19.89  oolite   sandstone
    BH1   36.05  36.10  marl     limestone
    BH2   44.50  45.70  empty    limestone
    BH3   28.50  31.39  oolite   sandstone

    4 disagreements, over 4.23 m of the 145.28 m logged in 3 cores.
    """
  with_tool(() => {
    write_file("cores", example_cores)
    expect run_command("check history cores")
      == CommandResult { exit_code: 1, stdout: "{expected}\n" }
  })
}

test "check exits with 0 if the cores agree, and with 2 if they can't be read" with scenarios {
  with_tool(() => {
    write_file("good", "core A at 0 0 70\n0 4 gravel\n4 5 sandstone")
    write_file("bad", "core A at 0 0 70\n4 0 gravel")
    expect run_command("check history good")
      == CommandResult { stdout: "No disagreements in the 5.00 m logged in 1 core.\n" }
    expect run_command("check history bad")
      == refused("bad:2: an interval has to end deeper than it starts")
  })
}

test "with no tolerance, one wrong centimetre in the last core fails the check" with scenarios {
  with_tool(() => {
    write_file("cores", "core A at 0 0 70\n0 4 gravel\ncore B at 0 0 75.01\n0 4 gravel")
    result = run_command("check history cores")
    expect result.exit_code == 1
    expect unpadded_lines(result.stdout)[1..] == [
      "B 0.00 0.01 gravel empty",
      "",
      "1 disagreement, over 0.01 m of the 8.00 m logged in 2 cores.",
    ]
  })
}

test "check points out a rock that the history doesn't have" with scenarios {
  with_tool(() => {
    write_file("cores", "core A at 0 0 70\n0 1 Gravel\n1 2 empty\n2 3 Gravel")
    expect run_command("check history cores").stdout
      .ends_with("1 core.\nThe history never deposits Gravel.\n")
  })
}

test "check says how many disagreements the tolerance left out" with scenarios {
  with_tool(() => {
    write_file("cores", example_cores)
    partly = run_command("check history cores --tolerance 0.1")
    expect partly.exit_code == 1
    expect partly.stdout.lines()[4..] == [
      "2 disagreements, over 4.09 m of the 145.28 m logged in 3 cores.",
      "That leaves out 2 within the tolerance of 0.10 m.",
    ]
    expect run_command("check history cores --tolerance 3") == CommandResult {
      stdout: "No disagreements in the 145.28 m logged in 3 cores.\n"
        + "That leaves out 4 within the tolerance of 3.00 m.\n",
    }

    expect run_command("check history cores --tolerance -1").exit_code == 2
  })
}

const limestone_on_oolite = "deposit oolite to 20\ndeposit limestone to 50\n"

test "a core that's wrong throughout fails, though each sample is within the tolerance"
    with scenarios {
  samples = List.filled_by(40, index => {
    "{Metres.units(50 * index)} {Metres.units(50 * index + 49)} oolite"
  })

  with_tool(() => {
    write_file("pit", limestone_on_oolite)
    write_file("cores", "core BH1 at 0 0 50\n{samples.join("\n")}")
    result = run_command("check pit cores --tolerance 0.5")
    expect result.exit_code == 1
    expect unpadded_lines(result.stdout)[1..]
      == samples.map(sample => "BH1 {sample} limestone")
        + [Text(""), Text("40 disagreements, over 19.60 m of the 19.60 m logged in 1 core.")]
  })
}

test "lost core doesn't end a stretch or thicken it, and core that agrees ends it" with scenarios {
  cores = """
    core BH1 at 0 0 50
      0 0.25 oolite
      5 5.25 oolite
    core BH2 at 10 0 50
      0 0.25 oolite
      5 5.26 empty
    core BH3 at 20 0 50
      0 0.4 oolite
      1 1.01 limestone
      2 2.4 oolite
    """
  expected = """
    core  from    to  drilled  predicted
    BH2   0.00  0.25  oolite   limestone
    BH2   5.00  5.26  empty    limestone

    2 disagreements, over 0.51 m of the 1.82 m logged in 3 cores.
    That leaves out 4 within the tolerance of 0.50 m.
    """
  with_tool(() => {
    write_file("pit", limestone_on_oolite)
    write_file("cores", cores)
    expect run_command("check pit cores --tolerance 0.5")
      == CommandResult { exit_code: 1, stdout: "{expected}\n" }
  })
}

const two_benches = """
  dig first to 54 wall 70 around 0 0  20 0  20 20  0 20
  dig second to 44 wall 70 around 5 5  15 5  15 15  5 15
  """

// Returns the same log for each of these endings of a core's heading.
fn cores_drilled(endings: [Str]) -> Text {
  var text = ""
  for index, ending in endings {
    text += "core BH{index + 1} at 10 10 56.5 {ending}\n  0 2.5 gravel\n  2.5 20 limestone\n"
  }

  text
}

test "an older core is checked against the ground before the dig that it names" with scenarios {
  expected = """
    core  from     to  drilled    predicted
    BH2   0.00   2.50  gravel     empty
    BH3   0.00   2.50  gravel     empty
    BH3   2.50  12.50  limestone  empty

    3 disagreements, over 15.00 m of the 60.00 m logged in 3 cores.
    """
  with_tool(() => {
    write_file("pit", beds + two_benches)
    write_file("cores", cores_drilled(["before first", "before second", ""]))
    expect run_command("check pit cores") == CommandResult { exit_code: 1, stdout: "{expected}\n" }

    write_file("cores", cores_drilled(["before first", "before third"]))
    expect run_command("check pit cores") == refused("cores:4: the history has no dig named third")
  })
}

test "an older core isn't moved by a later fault, and doesn't see later backfill" with scenarios {
  later = "fault normal 8 dip 90 toward E through 1 0 0\ndeposit spoil to 60"
  with_tool(() => {
    write_file("pit", "{beds}{two_benches}\n{later}")
    write_file("cores", "core A at 10 10 56.5 before second\n0 2.5 spoil\n2.5 20.5 limestone")
    expect unpadded_lines(run_command("check pit cores").stdout)[1..] == [
      "A 0.00 2.50 spoil empty",
      "",
      "1 disagreement, over 2.50 m of the 20.50 m logged in 1 core.",
    ]
  })
}

const overlapping_digs = """
  dig west to 50 wall 90 around 0 0  10 0  10 10  0 10
  dig east to 45 wall 90 around 5 0  5 10  15 10  15 0
  dig again to 52 wall 90 around 1 1  4 1  1 4
  """

test "volumes lists each dig and then all of them, and counts no rock twice" with scenarios {
  expected = """
    dig    rock       cubic metres
    west   gravel           250.00
    west   limestone        400.00
    west   (total)          650.00
    east   gravel           125.00
    east   limestone        700.00
    east   (total)          825.00
    again  (total)            0.00
    (all)  gravel           375.00
    (all)  limestone       1100.00
    (all)  (total)         1475.00
    """
  with_tool(() => {
    write_file("pit", beds + overlapping_digs)
    expect run_command("volumes pit --top 60") == CommandResult { stdout: "{expected}\n" }
  })
}

test "volumes warns of rock above the top, and still exits with 0" with scenarios {
  expected = """
    dig    rock       cubic metres
    bench  gravel           192.00
    bench  limestone        368.04
    bench  (total)          560.04

    bench also takes rock above the top.
    """
  with_tool(() => {
    write_file("pit", "{beds}dig bench to 51 wall 60 around -4 -4  8 -4  8 0  0 0  0 8  -4 8")
    expect run_command("volumes pit --top 55 --cell 2") == CommandResult { stdout: "{expected}\n" }
  })
}

test "volumes needs a dig, a top above every floor and a whole cell" with scenarios {
  bad_cell = "--cell: has to be a whole number of metres, at least 1 (see --help)"
  (arguments, message) = each(
    ("history --top 80", "the history has no dig to measure"),
    ("pit --top 52", "--top has to be above every floor, and again's is at 52.00"),
    ("pit --top 60 --cell 0", bad_cell),
    ("pit --top 60 --cell -1", bad_cell),
    ("pit --top 60 --cell 1.5", bad_cell),
  )
  with_tool(() => {
    write_file("pit", beds + overlapping_digs)
    expect run_command("volumes {arguments}") == refused(message)
  })
}

test "volumes charges spoil only to the dig that goes through the fill" with scenarios {
  later = """
    fill old with spoil to 48
    dig deeper to 38 wall 90 around 20 0  30 0  30 10  20 10
    dig rework to 39 wall 90 around 0 0  4 0  4 5  0 5
    dig strip to 54 wall 10 around 100 0  110 0  110 10  100 10
    """
  expected = """
    dig     rock       cubic metres
    old     gravel           250.00
    old     limestone       1400.00
    old     (total)         1650.00
    new     gravel           250.00
    new     limestone       1000.00
    new     (total)         1250.00
    deeper  limestone        600.00
    deeper  (total)          600.00
    rework  spoil            160.00
    rework  limestone         20.00
    rework  (total)          180.00
    strip   gravel          1491.32
    strip   (total)         1491.32
    (all)   spoil            160.00
    (all)   gravel          1991.32
    (all)   limestone       3020.00
    (all)   (total)         5171.32
    """
  with_tool(() => {
    write_file("pit", "{beds}{two_pits}\n{later}")
    expect run_command("volumes pit --top 56.5") == CommandResult { stdout: "{expected}\n" }
  })
}

test "check knows a fill's rock, and an older core doesn't see it" with scenarios {
  cores = """
    core BH1 at 5 5 48
      0 8 spoil
      8 10 limestone
    core BH2 at 25 5 48
      0 4 spoil
      4 10 limestone
    core BH3 at 5 5 48 before new
      0 8 empty
      8 10 limestone
    """
  expected = """
    core  from    to  drilled  predicted
    BH2   0.00  4.00  spoil    empty

    1 disagreement, over 4.00 m of the 30.00 m logged in 3 cores.
    """
  with_tool(() => {
    write_file("pit", "{beds}{two_pits}\nfill old with spoil to 48")
    write_file("cores", cores)
    expect run_command("check pit cores") == CommandResult { exit_code: 1, stdout: "{expected}\n" }
  })
}

test "a fill that can't be made is refused with its line's number" with scenarios {
  (lines, message) = each(
    ("fill old with spoil to 48\n{two_pits}", "pit:4: there's no earlier dig named old"),
    (
      "{two_pits}\nfill new with spoil to 44",
      "pit:6: this lays no rock, since the floor of new is at 44.00",
    ),
    (
      "{two_pits}\nfault normal 2 dip 60 toward W through 100 0 50\nfill old with spoil to 48",
      "pit:7: old was dug before the tilt or fault on line 6, so it can't be filled",
    ),
  )
  with_tool(() => {
    write_file("pit", beds + lines)
    expect run_command("at pit 5 5 45") == refused(message)
  })
}

test "an erosion that cuts only backfill leaves no level after a fill" with scenarios {
  later = "deposit silt to 52\nfill p with spoil to 60\nerode to 58\ndeposit soil 2 thick"
  with_tool(() => {
    write_file("pit", small_pit + later)
    expect run_command("at pit 5 5 45") == refused(
      `pit:6: there's no level ground to measure a thickness from, so write "deposit soil to ELEVATION"`
    )
  })
}

test "fills in the wrong order are refused with the line's number" with scenarios {
  with_tool(() => {
    write_file("pit", "{small_pit}fill p with spoil to 48\nfill p with clay to 44")
    expect run_command("at pit 5 5 45")
      == refused("pit:4: this lays no rock, since p is already filled up to 48.00")
  })
}

test "the names of the totals are refused with the line's number" with scenarios {
  (line, message) = each(
    ("dig (all) to 40 wall 90 around 20 0  30 0  30 10  20 10", `a dig's name, but found "(all)"`),
    ("fill p with (total) to 48", `a rock's name, but found "(total)"`),
    ("deposit (total) to 48", `a rock's name, but found "(total)"`),
  )
  with_tool(() => {
    write_file("pit", small_pit + line)
    expect run_command("at pit 5 5 45") == refused("pit:3: expected {message}")
  })
}

test "the example pit agrees with its cores, and has the volumes in README.md" with scenarios {
  with_tool(() => {
    write_file("pit", example_pit)
    write_file("cores", example_pit_cores)
    expect run_command("check pit cores --tolerance 0.1").exit_code == 0
    expect unpadded_lines(run_command("volumes pit --top 76").stdout)[9..] == [
      "(all) gravel 63284.50",
      "(all) sandstone 38565.70",
      "(all) oolite 19367.47",
      "(all) marl 5065.00",
      "(all) limestone 4858.23",
      "(all) (total) 131140.90",
    ]
  })
}

test "a reader that goes away ends the tool with 141" with scenarios {
  with_tool(() => {
    process = start_command("section history --from 0 0 --to 300 0 --top 80 --bottom 0")
    process.close_output()
    expect process.wait_for_exit(1m) == 141
  })
}
