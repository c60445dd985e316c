// Every command reads a history in the same way, so these try its mistakes through `at`.
import server/scenarios { run_command, write_file }
import ../main { refused, with_tool }
import ../samples { beds, small_pit, two_pits }

test "an outline that touches itself is refused with its line's number" with scenarios {
  with_tool(() => {
    write_file("pit", "{beds}dig pit to 40 wall 70 around 0 0  20 0  20 20  10 0  0 20")
    expect run_command("at pit 0 0 0") == refused("pit:4: the outline touches itself at 10.00 0.00")
  })
}

test "the names of the totals are refused with the line's number" with scenarios {
  (line, message) = each(
    ("dig (all) to 40 wall 90 around 20 0  30 0  30 10  20 10", `a dig's name, but found "(all)"`),
    ("fill p with (total) to 48", `a rock's name, but found "(total)"`),
    ("deposit (total) to 48", `a rock's name, but found "(total)"`),
  )
  with_tool(() => {
    write_file("pit", small_pit + line)
    expect run_command("at pit 5 5 45") == refused("pit:3: expected {message}")
  })
}

test "a fill that can't be made is refused with its line's number" with scenarios {
  (lines, message) = each(
    ("fill old with spoil to 48\n{two_pits}", "pit:4: there's no earlier dig named old"),
    (
      "{two_pits}\nfill new with spoil to 44",
      "pit:6: this lays no rock, since the floor of new is at 44.00",
    ),
    (
      "{two_pits}\nfault normal 2 dip 60 toward W through 100 0 50\nfill old with spoil to 48",
      "pit:7: old was dug before the tilt or fault on line 6, so it can't be filled",
    ),
  )
  with_tool(() => {
    write_file("pit", beds + lines)
    expect run_command("at pit 5 5 45") == refused(message)
  })
}

test "fills in the wrong order are refused with the line's number" with scenarios {
  with_tool(() => {
    write_file("pit", "{small_pit}fill p with spoil to 48\nfill p with clay to 44")
    expect run_command("at pit 5 5 45")
      == refused("pit:4: this lays no rock, since p is already filled up to 48.00")
  })
}

test "a fill is refused at the level that an erosion has cut a deposit down to" with scenarios {
  history = """
    deposit limestone to 10
    dig p to 2 wall 90 around 2 0  8 0  8 9  2 9
    deposit silt to 8
    erode to 7
    fill p with clay to 7
    """
  with_tool(() => {
    write_file("pit", history)
    expect run_command("at pit 5 5 5")
      == refused("pit:5: this lays no rock, since p is already filled up to 7.00")
  })
}

test "an erosion that cuts only backfill leaves no level after a fill" with scenarios {
  later = "deposit silt to 52\nfill p with spoil to 60\nerode to 58\ndeposit soil 2 thick"
  with_tool(() => {
    write_file("pit", small_pit + later)
    expect run_command("at pit 5 5 45") == refused(
      `pit:6: there's no level ground to measure a thickness from, so write "deposit soil to ELEVATION"`
    )
  })
}
