// Writes the report of a check of all the cores.
import unicode
import ./borehole { Depth }
import ./comparison { Disagreement, beyond_tolerance, disagreements }
import ./cores { Core }
import ./geometry { Metres }
import ./history { Event, rock_names }
import ./language { empty }

pub data Verdict { report: Text, agrees: Bool }

pub fn check(events: [Event], cores: [Core], tolerance: Depth) -> Verdict {
  var rows = List<List<Text>>(), disagreeing = Metres(0), tolerated = 0
  for core in cores {
    all = disagreements(events, core)
    listed = beyond_tolerance(all, tolerance)
    tolerated += all.size - listed.size
    for found in listed {
      rows.push(row(core, found))
      disagreeing += found.to - found.from
    }
  }

  logged = cores.sum(core => core.log.sum(interval => interval.to - interval.from))
  extent = "{logged} m logged in {cores.size.with_noun("core", "cores")}"
  var report = ""
  if rows.is_empty() {
    report += "No disagreements in the {extent}.\n"
  } else {
    heading: List<Text> = ["core", "from", "to", "drilled", "predicted"]
    report += unicode.format_table([heading] + rows, [:left, :right, :right])
    count = rows.size.with_noun("disagreement", "disagreements")
    report += "\n{count}, over {disagreeing} m of the {extent}.\n"
  }

  if tolerated > 0 {
    report += "That leaves out {tolerated} within the tolerance of {tolerance} m.\n"
  }

  // This is most often a misspelling, in one file or the other.
  for rock in unknown_rocks(events, cores) { report += "The history never deposits {rock}.\n" }

  Verdict { report, agrees: rows.is_empty() }
}

fn row(core: Core, found: Disagreement) -> List<Text> {
  [core.name, "{found.from}", "{found.to}", found.drilled else empty, found.predicted else empty]
}

fn unknown_rocks(events: [Event], cores: [Core]) -> Set<Text> {
  logged = Set.of(cores.flat_map(core => core.log.filter_map(interval => interval.rock)))
  logged.difference(rock_names(events))
}
