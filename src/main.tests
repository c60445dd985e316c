// These tests run the real main on a simulated machine.
import server/scenarios { CommandResult, run_command, start_command, write_file }

const example: [u8] = embed "../examples/quarry.history"

fn with_tool(scene: fn()) {
  scenarios.run(main, autostart: false, () => {
    write_file("history", example)
    scene()
  })
}

fn refused(message: Str) -> CommandResult {
  CommandResult { exit_code: 2, stderr: "quarry: {message}\n" }
}

test "at names the rock at a point" with scenarios {
  with_tool(() => {
    // By hand, the tilt and the fault leave the oolite's top at 56.232 here.
    expect run_command("at history 0 0 56.23") == CommandResult { stdout: "oolite\n" }
    expect run_command("at history 0 0 56.24") == CommandResult { stdout: "sandstone\n" }
    expect run_command("at history 0 0 66") == CommandResult { stdout: "sandstone\n" }
    expect run_command("at history 0 0 66.01") == CommandResult { stdout: "gravel\n" }
    expect run_command("at history 0 0 75.01") == CommandResult { stdout: "empty\n" }
    expect run_command("at history -5 -5 -500") == CommandResult { stdout: "mudstone\n" }
  })
}

test "a file that can't be used is reported" with scenarios {
  with_tool(() => {
    write_file("bad", "deposit a to 1\nerode\n")
    expect run_command("at bad 0 0 0")
      == refused(`bad:2: expected "to" or "dip", but found the end of the line`)
    expect run_command("at missing 0 0 0") == refused("missing: no such file or folder")
  })
}

test "a wrong command line exits with 2" with scenarios {
  arguments = each("", "at history 0 0", "at history 0 0 0.001", "at history 0 0 1e9")
  with_tool(() => {
    result = run_command(arguments)
    expect result.exit_code == 2 and result.stdout == ""
  })
}
