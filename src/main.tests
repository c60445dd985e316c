// These tests run the real main on a simulated machine. Here are the ones that aren't about just
// one command: the command line, the files and the output. Each command's own are in commands/.
import server/scenarios { CommandResult, run_command, start_command, write_file }
import ./geometry { Metres }
import ./samples { example, example_cores }

// Runs a scene in which the example history is saved as "history".
pub fn with_tool(scene: fn()) {
  scenarios.run(main, autostart: false, () => {
    write_file("history", example)
    scene()
  })
}

pub fn refused(message: Str) -> CommandResult {
  CommandResult { exit_code: 2, stderr: "quarry: {message}\n" }
}

type NotAscii = u8 where it >= 0x80

// The bed's top is at z = -(x + 2y), to the nearest centimetre, so no two of these holes are alike.
const dipping_bed = "deposit a to 0\ndeposit b to 99\ntilt 65.91 toward 26.57 about 0 0 0"

test "a wrong command line exits with 2" with scenarios {
  arguments = each("", "at history 0 0", "at history 0 0 0.001", "at history 0 0 1e9")
  with_tool(() => {
    result = run_command(arguments)
    expect result.exit_code == 2 and result.stdout == ""
  })
}

test "a length that's out of range on the command line is refused with the limit" with scenarios {
  (arguments, name) = each(
    ("at history 0 0 100000000.01", "Z"),
    ("trace history -100000000.01 0 0", "X"),
    ("borehole history 0 0 0 100000000.01", "DEPTH"),
    ("section history --from 0 0 --to 1 0 --top 100000000.01 --bottom 0", "--top"),
    ("section history --from 0 100000000.01 --to 1 0 --top 1 --bottom 0", "--from"),
    ("volumes history --top 100000000.01", "--top"),
    ("volumes history --top 1 --cell 100000001", "--cell"),
  )
  with_tool(() => {
    expect run_command(arguments) == refused("{name}: has to be within 100,000 km (see --help)")
  })
}

test "a file that can't be used is reported" with scenarios {
  with_tool(() => {
    write_file("bad", "deposit a to 1\nerode\n")
    expect run_command("at bad 0 0 0")
      == refused(`bad:2: expected "to" or "dip", but found the end of the line`)
    expect run_command("at missing 0 0 0") == refused("missing: no such file or folder")
  })
}

test "a degree sign that was saved in Latin-1 is refused with its line's number" with scenarios {
  with_tool(() => {
    write_file("bad", concat(["deposit a to 1\n\n# It dips 8", [u8(0xb0)], "\ndeposit b to 2\n"]))
    expect run_command("at bad 0 0 0") == refused("bad:3: the line isn't UTF-8 text")
  })
}

test "a stray byte anywhere in either file is refused with its line's number" (
  in_cores: Bool,
  position: u16,
  stray: NotAscii,
) with scenarios {
  (name, sample): (Str, [u8]) = if in_cores {
    ("cores", example_cores)
  } else {
    ("history", example)
  }

  at = Int(position) % (sample.size + 1)
  line_number = 1 + sample[..at].count(byte => byte == '\n')
  with_tool(() => {
    write_file("cores", example_cores)
    write_file(name, concat([sample[..at], [stray], sample[at..]]))
    expect run_command("check history cores")
      == refused("{name}:{line_number}: the line isn't UTF-8 text")
  })
}

test "a reader that goes away ends the tool with 141" with scenarios {
  with_tool(() => {
    process = start_command("section history --from 0 0 --to 300 0 --top 80 --bottom 0")
    process.close_output()
    expect process.wait_for_exit(1m) == 141
  })
}

test "at, borehole and check find one contact, on every side of the origin" with scenarios {
  (x, y, contact): (Int, Int, Metres) = each((1, 2, -5), (-1, 2, -3), (1, -2, 3), (-1, -2, 5))
  with_tool(() => {
    write_file("dipping", dipping_bed)
    write_file("cores", "core A at {x} {y} 10\n0 {9.99 - contact} b\n{10.01 - contact} 20 a")
    expect run_command("at dipping {x} {y} {contact + 0.01}").stdout == "b\n"
    expect run_command("at dipping {x} {y} {contact - 0.01}").stdout == "a\n"
    expect run_command("check dipping cores").exit_code == 0

    hole = run_command("borehole dipping {x} {y} {contact + 0.01} 0.03").stdout
    expect hole.lines()[1].ends_with(" b") and hole.lines()[2].ends_with(" a")
  })
}
