import server/scenarios { CommandResult, run_command, write_file }
import ../main { with_tool }
import ../model { FineSpot, Step, content_at, history_text }

test "at names the rock at a point" with scenarios {
  with_tool(() => {
    // By hand, the tilt and the fault leave the oolite's top at 56.232 here.
    expect run_command("at history 0 0 56.23") == CommandResult { stdout: "oolite\n" }
    expect run_command("at history 0 0 56.24") == CommandResult { stdout: "sandstone\n" }
    expect run_command("at history 0 0 66") == CommandResult { stdout: "sandstone\n" }
    expect run_command("at history 0 0 66.01") == CommandResult { stdout: "gravel\n" }
    expect run_command("at history 0 0 75.01") == CommandResult { stdout: "empty\n" }
    expect run_command("at history -5 -5 -500") == CommandResult { stdout: "mudstone\n" }
  })
}

test "an overturned contact still belongs to the older bed" with scenarios {
  history = "deposit shale to 10\ndeposit limestone 5 thick\ntilt 180 toward N about 0 0 10"
  with_tool(() => {
    write_file("overturned", history)
    expect run_command("at overturned 0 3 10") == CommandResult { stdout: "shale\n" }
  })
}

test "at agrees with the model" (steps: List<Step>, spots: [FineSpot; 4]) with scenarios {
  with_tool(() => {
    write_file("generated", history_text(steps))
    for spot in spots {
      place = spot.place()
      expect run_command("at generated {place.x} {place.y} {place.z}")
        == CommandResult { stdout: "{content_at(steps, place)}\n" }
    }
  })
}
