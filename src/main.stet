// The command line. Only this module reads files or prints.
import cli
import io
import system
import ./borehole
import ./checking
import ./cores { read_cores }
import ./geometry { Length, Place }
import ./history { rock_at }
import ./language { History, empty, read_history }
import ./section { Section }
import ./tracing
import ./volumes { Survey }
import ./words { Mistake, decode }

// Finds the rock at any point by undoing a history of geological events, newest first.
// Lengths are in metres: X runs east, Y runs north and Z is the elevation.
type Command =
  | at(history: cli.File, x: Length, y: Length, z: Length)     // name the rock at a point
  | trace(history: cli.File, x: Length, y: Length, z: Length)  // follow a point back to its origin
  // predict a vertical hole whose collar is at X Y Z
  | borehole(history: cli.File, x: Length, y: Length, z: Length, depth: HoleDepth)
  | section(history: cli.File, Section)  // draw a vertical cross section
  // list disagreements with drilled cores
  | check(history: cli.File, cores: cli.File, CheckOptions)
  | volumes(history: cli.File, Survey)  // measure how much of each rock the digs take

type HoleDepth = Length where it > 0, "has to be more than 0"

data CheckOptions {
  // leave out stretches of disagreement that are no thicker than this
  tolerance: borehole.Depth = 0,
}

Command is cli.Cli
CheckOptions is cli.Cli { tolerance as "--tolerance METRES" }

// Holds the message for the user.
type Trouble { message: Text }

fn load<T: Owned>(file: cli.File, read: fn(Str) -> T fails Mistake) -> T {
  contents = io.read(file.path()) catch e { fail Trouble { message: "{e.unquoted()}" } }
  read(decode(contents)) catch e {
    fail Trouble { message: "{file.text()}:{e.line_number}: {e.message}" }
  }
}

fn load_history(file: cli.File) -> History { load(file, text => read_history(text)) }

fn print(text: Str) {
  io.with_stdout(add => add(text)) catch e {
    fail Trouble { message: "the output is incomplete: {e}" }
  }
}

// Returns the exit code.
fn run(command: Command) -> u8 {
  match command {
    :at(file, x, y, z) => {
      events = load_history(file).events
      print("{rock_at(events, Place { x, y, z }.point()) else empty}\n")
    }
    :trace(file, x, y, z) => print(tracing.report(load_history(file), Place { x, y, z }))
    :borehole(file, x, y, z, depth) => {
      collar = Place { x, y, z }
      print(borehole.report(borehole.predict(load_history(file).events, collar, 0, depth), collar))
    }
    :section(file, view) => {
      section.draw(
        load_history(file).events,
        view,
        text => print(text),
      ) catch section.TooManyRocks(_) {
        fail Trouble { message: "the history has more rocks than there are symbols to draw with" }
      }
    }
    :check(file, cores_file, options) => {
      events = load_history(file).events
      cores = load(cores_file, text => read_cores(text, events))
      verdict = checking.check(events, cores, options.tolerance)
      print(checking.report(verdict, events, cores, options.tolerance))
      if not verdict.agrees { return 1 }
    }
    :volumes(file, survey) => {
      events = load_history(file).events
      print(volumes.report(events, survey) catch refusal {
        fail Trouble { message: refusal.text() }
      })
    }
  }

  0
}

fn main() -> u8 {
  command = cli.read<Command>("quarry") catch e { return cli.report(e) }
  run(command) catch e { io.report(2, "quarry: {system.unquoted_line(e.message)}") }
}
