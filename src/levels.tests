// These try the rules through the reader, as a history's author meets them.
import vectors { vec3 }
import ./drafts { Entry, Level, Site, draft_lines, newest_dig, opening }
import ./geometry { Place }
import ./history { Event }
import ./language { base, dug, read_history, refusal, rock, tilted }
import ./model { Amount, Small, Step, history_text, life_at }

// The ground is at 15 in the west, and at 10 in the east.
const raised = "deposit a to 10\nfault reverse 10 dip 30 toward W through 0 0 0\n"

// Returns the newest event of a history, or none if the history is refused.
fn newest_event(text: Str) -> Event? {
  history = read_history(text) catch _ { return none }
  history.events.last()
}

// Returns the opening, and then each of the entries that's accepted when its turn comes.
fn accepted_draft(entries: [Entry]) -> List<Entry> {
  var draft = copy opening
  for entry in entries {
    if refusal(draft_lines(draft + [entry]).join("\n")) == "accepted" { draft.push(entry) }
  }

  draft
}

// Returns true if a deposit or a fill of this site has filled to `top`, and that still stands.
fn is_filled_to(draft: [Entry], site: Site, top: Level) -> Bool {
  events = read_history(draft_lines(draft).join("\n")).events
  for index, entry in reverse draft {
    match entry {
      :deposit_to(_) | :deposit_thick(_) => if events[index].reaches(vec3(0.0, 0.0, F64(top))) {
        return true
      }
      :fill(its_site, z) => if its_site == site and z >= top { return true }
      :erode_to(z) => if z < top { return false }
      :other(_) => return false
    }
  }

  false
}

// Where a thickness is measured from.

test "a thickness is measured from the last level surface" {
  (before, top): (Str, Metres) = each(
    (base, 12),
    ("deposit a to 10\ndeposit c 1.5 thick\n", 13.5),
    ("deposit a to 10\nerode to 4\n", 6),
    ("deposit a to 10\nerode to 50\n", 12),
    ("{tilted}erode to 4\nerode to 7\n", 6),
    ("{tilted}erode to 7\nerode to 4\n", 6),
    ("{tilted}erode to 4\ndeposit c to -3\n", -1),
    ("{tilted}erode to 4\ndeposit c to -3\nerode to 7\n", -1),
    ("{tilted}erode to 4\ndeposit c to -3\nerode to 4\n", 6),
    ("{raised}erode to 15\n", 17),
    ("{raised}deposit c to 11\nerode to 15.01\n", 13),
  )
  expect rock("{before}deposit b 2 thick", 100, 0, top) == "b"
  expect rock("{before}deposit b 2 thick", 100, 0, top + 0.01) == "empty"
}

test "thicknesses can add up to a top that's beyond the limit on a length" {
  // The fault brings that top down into the range that can be asked about.
  text = "deposit a to 100000000\ndeposit b 5 thick\nfault normal 9 dip 90 toward E through 0 0 0"
  expect rock(text, 1, 0, 99_999_996) == "b" and rock(text, 1, 0, 99_999_996.01) == "empty"
}

test "only level ground can take a thickness" {
  event = each(
    "fault left 1 dip 90 toward N through 0 0 0",
    "erode dip 1 toward N through 0 0 0",
    "dig pit to 50 wall 90 around 0 0 9 0 0 9",
  )
  expect refusal("{base}{event}\ndeposit b 2 thick").starts_with("3: there's no level ground")
}

test "a fill leaves no level to measure a thickness from" {
  before = each("", "deposit b to 5\n", "erode to 9\n")
  after = each("", "erode to 10.01\n")
  expect refusal("{dug}{before}fill pit with c to 8\n{after}deposit d 2 thick")
    .contains(": there's no level ground")
}

test "a bed in a far hollow doesn't lower the cover on an erosion surface" {
  text = "{tilted}deposit clay to -50\nerode to 4\ndeposit b 2 thick"
  expect rock(text, 0, 0, 4) == "a"
  expect rock(text, 0, 0, 6) == "b"
  expect rock(text, 0, 0, 6.01) == "empty"
}

test "an erosion that's above all the rock leaves no level to measure from" {
  text = "{base}fault normal 2 dip 90 toward E through 0 0 0\nerode to 50\ndeposit b 2 thick"
  expect refusal(text).starts_with("4: there's no level ground")
}

test "an erosion cuts a fill that stands above the ground, but that leaves no level" {
  text = "{dug}fill pit with b to 15\n"
  expect rock("{text}erode to 12", 5, 5, 12) == "b"
    and rock("{text}erode to 12", 5, 5, 12.01) == "empty"
  expect rock("{text}erode to 10\ndeposit c 2 thick", 5, 5, 12) == "c"
  expect refusal("{text}erode to {each("10.01", "15", "15.01")}\ndeposit c 2 thick")
    .starts_with("5: there's no level")
}

test "a dig leaves the highest rock where it was" {
  expect rock("{dug}erode to 10\ndeposit b 2 thick", 5, 5, 12) == "b"
  expect refusal("{dug}erode to 10.01\ndeposit b 2 thick").starts_with("4: there's no level ground")
}

test "wherever an erosion cut rock other than backfill, the bed that covers it is as thick as it says" (
  steps: List<Step>,
  z: Small,
  thickness: Amount,
) {
  text = "{history_text(steps)}erode to {z}\ndeposit cover {thickness} thick"
  (base_z, top) = (Metres(z), Metres(z + thickness))
  for x in [Metres(-100), 0, 100] {
    for y in [Metres(-100), 0, 100] {
      cut = life_at(steps, Place { x, y, z: base_z + 0.01 })
      if cut.content == "empty" or text.lines()[cut.cause - 1].starts_with("fill") { continue }
      expect rock(text, x, y, base_z + 0.01) == "cover" and rock(text, x, y, top) == "cover"
      expect rock(text, x, y, top + 0.01) == "empty"
    }
  }
}

test "an erosion that's above all the rock makes no difference to the next bed" (
  steps: List<Step>,
  thickness: Amount,
) {
  // A tilt would raise rock to every height. No other step adds more than 6 m, except backfill.
  untilted = steps.filter(step => step is not :tilt(_, _))
  before = history_text(untilted)
  cover = "deposit cover {thickness} thick"
  expect newest_event("{before}erode to {6 * untilted.size}\n{cover}")
    == newest_event("{before}{cover}")
}

// history.stet proves that the fills then change nothing outside their walls.
test "taking the fills out of an accepted history leaves every other event as it was" (
  entries: [Entry; 24],
) {
  lines = draft_lines(accepted_draft(entries))
  unfilled = lines.filter(line => not line.starts_with("fill"))
  expect read_history(unfilled.join("\n")).events
    == read_history(lines.join("\n")).events.filter(event => event is not :fill(_, _, _))
}

// When a deposit is refused.

test "a deposit is refused if it's no higher than the ground is filled" {
  expect refusal("{base}deposit b to 9.99")
    == "2: this lays no rock, since the ground is already filled up to 10.00"
  expect refusal("{base}erode to 4\ndeposit b to 4")
    == "3: this lays no rock, since the ground is already filled up to 4.00"
  expect refusal("{base}erode to 4\ndeposit b to 4.01") == "accepted"
}

test "backfill may be lower than the ground around the pit" {
  text = "{dug}deposit spoil to 6"
  expect rock(text, 5, 5, 4) == "a" and rock(text, 9.01, 5, 6) == "a"
  expect rock(text, 5, 5, 6) == "spoil" and rock(text, 5, 5, 6.01) == "empty"
}

test "a deposit may lie below a fill's top, but not below an earlier deposit's" {
  expect refusal("{dug}fill pit with b to 8\ndeposit c to 6") == "accepted"
  text = "{dug}deposit b to 5\nfill pit with c to 8\n"
  expect refusal("{text}deposit d to 5.01") == "accepted"
  expect refusal("{text}deposit d to 5")
    == "5: this lays no rock, since the ground is already filled up to 5.00"
}

// When a dig or a fill is refused.

test "two digs can't share a name, but a dig and a rock can" {
  around = "to 2 wall 90 around 0 0 9 0 0 9"
  expect refusal("{dug}\ndig a {around}\ndig pit {around}")
    == "5: there's already a dig named pit, on line 2"
}

test "a fill needs an earlier dig, a top above its floor and a rock" {
  expect refusal("fill pit with b to 5") == "1: there's no earlier dig named pit"
  expect refusal("{dug}fill Pit with b to 5") == "3: there's no earlier dig named Pit"
  expect refusal("{dug}fill a with b to 5") == "3: there's no earlier dig named a"
  expect refusal("{dug}fill pit with empty to 5") == `3: expected a rock's name, but found "empty"`
  expect refusal("{dug}fill pit with b to {each("4", "3.99")}")
    == "3: this lays no rock, since the floor of pit is at 4.00"
  expect refusal("{dug}fill pit with b to 4.01") == "accepted"
}

test "a fill is refused if there's any tilt or fault between it and its dig" {
  move = each(
    "tilt 5 toward N about 0 0 0",
    "tilt 0 toward N about 0 0 0",
    "fault left 1 dip 90 toward E through 500 0 0",
  )
  text = "{dug}\n{move}\ndig new to 2 wall 90 around 0 0 9 0 0 9\nerode to 9\ndeposit b to 3\n"
  expect refusal("{text}fill pit with c to 6")
    == "8: pit was dug before the tilt or fault on line 4, so it can't be filled"
  expect refusal("{text}fill new with c to 6") == "accepted"
  expect refusal("{text}{move}\nfill new with c to 6").starts_with("9: new was dug before")
}

test "a fill is refused if it's no higher than its pit is filled" {
  (before, full): (Str, Metres) = each(
    ("fill pit with b to 8\n", 8),
    ("deposit b to 8\n", 8),
    ("fill pit with b to 8\ndeposit d to 6\n", 8),
    ("fill pit with b to 6\ndeposit d to 8\n", 8),
    ("fill pit with b to 8\nerode to 9\n", 8),
    ("deposit b to 8\nerode to 7\n", 7),
    ("fill pit with b to 15\nerode to 12\n", 12),
  )
  expect refusal("{dug}{before}fill pit with c to {full}")
    .ends_with(": this lays no rock, since pit is already filled up to {full}")
  expect rock("{dug}{before}fill pit with c to {full + 0.01}", 5, 5, full + 0.01) == "c"
}

test "any other fill that finds its pit full is accepted, and changes nothing" {
  before = each(
    "fill pit with b to 8\ndig far to 4 wall 90 around 50 0  59 0  59 9\n",
    "deposit b to 8\nerode dip 0 toward N through 0 0 99\n",
    "dig twin to 4 wall 90 around 0 0  9 0  9 9  0 9\nfill twin with b to 8\n",
  )
  expect rock("{dug}{before}fill pit with c to 6", 5, 5, 6) == "b"
}

test "a fill is refused just where it's been filled already, and then it had no room" (
  entries: [Entry; 12],
  site: Site,
) {
  // A fill is always refused after a tilt or a fault.
  draft = accepted_draft(entries.filter(entry => entry is not :other(:tilt | :fault(_))))
  :other(:dig(_, floor)) = draft[newest_dig(draft, site)] else panic("the entry is a dig")
  before = draft_lines(draft).join("\n")
  for top in floor + 1..=12 {
    outcome = refusal(draft_lines(draft + [:fill(site, top)]).join("\n"))
    if not is_filled_to(draft, site, top) {
      expect outcome == "accepted"
      continue
    }

    expect outcome.starts_with("{draft.size + 1}: this lays no rock")
    for z in floor + 1..=top {
      expect rock(before, Metres(20 * Int(site) + 5), 5, Metres(z)) != "empty"
    }
  }
}

test "until the next dig or sloping erosion, a fill that's accepted is never lost" (
  entries: [Entry; 12],
) {
  draft = accepted_draft(entries.filter(entry => entry is not :other(_)))
  lines = draft_lines(draft)
  for index, entry in draft {
    :fill(site, top) = entry else continue
    expect rock(lines[..=index].join("\n"), Metres(20 * Int(site) + 5), 5, Metres(top))
      == "r{index}"
  }
}
