// Reads the logs of the cores that were drilled. README.md describes the format.
import ./borehole { Depth }
import ./geometry { Metres, Place }
import ./history { Event, find_dig }
import ./language { empty }
import ./words { Line, Mistake, read_lines }

// `rock` is none where the drill met nothing, as in a cavity.
pub data Logged { from: Depth, to: Depth, rock: Text? } where from < to

pub type Core {
  pub name: Text,
  pub collar: Place,
  pub before: Size?,               // the index of the dig that it was drilled before
  pub readonly log: List<Logged>,  // has a gap wherever core was lost
}
  // The log is in order of depth, with no overlaps.
  claim every later in 0..@log.size {
    every earlier in 0..later { @log[earlier].to <= @log[later].from }
  }

pub fn Core.new(take name: Text, collar: Place, before: Size? = none) -> Core {
  Core { name, collar, before, log: [] }
}

// Returns the events that made the ground which the core is checked against.
pub fn Core.ground(self, events: [Event]) -> [Event] {
  require (@before else 0) <= events.size

  claim never panics
  claim identical(result, if @before is some(dig) { events[..dig] } else { events })

  events[..(@before else events.size)]
}

// Returns the depth that the log goes down to.
pub fn Core.reached(self) -> Depth { @log.last()?.to else 0 }

pub spec fn Core.is_logged_at(self, depth: Metres) -> Bool {
  any logged in @log { logged.from <= depth < logged.to }
}

// Returns how many centimetres from `top` down to `bottom` weren't lost.
pub spec fn Core.centimetres_logged(self, top: Metres, bottom: Metres) -> Int {
  range_list(top.units, bottom.units).count(depth => @is_logged_at(Metres.units(depth)))
}

// Nothing was logged from `top` down to `bottom`. This is the rule, and only claims use it.
pub spec fn Core.is_lost(self, top: Metres, bottom: Metres) -> Bool {
  every depth: Metres {
    if top <= depth < bottom { not @is_logged_at(depth) }
  }
}

// Answers `is_lost` for the code, by searching the log by halves.
pub fn Core.is_lost_by_search(self, top: Metres, bottom: Metres) -> Bool {
  claim result == @is_lost(top, bottom)

  next = @log.get(@log.partition_point(logged => logged.to <= top)) else return true
  prove @is_logged_at(max(next.from, top))
  max(next.from, top) >= bottom
}

pub fn Core.add(edit self, take logged: Logged) {
  proved require @reached() <= logged.from

  claim @log == old @log + [logged]

  @log.push(logged)
}

pub fn read_cores(text: Str, events: [Event]) -> List<Core> {
  var lines = read_lines(text), cores = List<Core>(), headings = Map<Text, Int>()
  for edit line in lines {
    if line.accept("core") {
      core = read_heading(edit line, events)
      if headings.get(core.name) is some(earlier) {
        fail line.mistake("there's already a core named {core.name}, on line {earlier}")
      }

      headings[core.name] = line.number
      cores.push(core)
    } else {
      if cores.is_empty() { fail line.expected("\"core\"") }
      edit core = cores[cores.size - 1]
      core.add(read_logged(edit line, core.reached()))
    }

    line.finish()
  }

  // With nothing to compare, a check would pass and mean nothing.
  if cores.is_empty() {
    fail Mistake { line_number: 1, message: "the file has no cores" }
  }

  if cores.first_where(core => core.log.is_empty()) is some(core) {
    fail Mistake { line_number: headings[core.name], message: "core {core.name} has no intervals" }
  }

  cores
}

// core NAME at X Y Z
// core NAME at X Y Z before DIG
fn read_heading(edit line: Line, events: [Event]) -> Core {
  name = line.read("a core's name", word => some(Text(word)))
  line.keyword("at")
  collar = line.place()
  if not line.accept("before") { return Core(name, collar) }
  dig = line.read("a dig's name", word => some(Text(word)))
  before = find_dig(events, dig) else fail line.mistake("the history has no dig named {dig}")
  Core(name, collar, before)
}

// FROM TO ROCK
fn read_logged(edit line: Line, reached: Depth) -> Logged {
  from = read_depth(edit line)
  to = read_depth(edit line)
  if from >= to {
    fail line.mistake("an interval has to end deeper than it starts")
  }

  if from < reached {
    fail line.mistake(
      "this interval starts at {from}, but the one before it goes down to {reached}"
    )
  }

  name = line.read("a rock's name", word => some(Text(word)))
  Logged { from, to, rock: if name == empty { none } else { name } }
}

fn read_depth(edit line: Line) -> Depth {
  Depth.of(line.length("a depth")) else fail line.mistake("a depth can't be negative")
}
