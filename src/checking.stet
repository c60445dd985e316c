// Checks all the cores, and writes the report.
import unicode
import ./borehole { Depth }
import ./comparison { Disagreement, Finding, examine, is_complete, is_fair_list, is_thick_stretch }
import ./cores { Core }
import ./geometry { Metres }
import ./history { Event, rock_names }
import ./language { empty }

// There's a finding for each core. `disagreeing` is the total length of all that they list.
pub data Verdict { findings: List<Finding>, disagreeing: Metres, agrees: Bool }

pub fn check(events: [Event], cores: [Core], tolerance: Depth) -> Verdict {
  require cores.all(core => (core.before else 0) <= events.size)

  claim result.findings.size == cores.size
  claim every index, core in cores {
    is_fair_list(result.findings[index].listed, core.ground(events), core, tolerance)
  }

  // With no tolerance, not even one centimetre is left out.
  claim if tolerance == 0 {
    every index, core in cores {
      result.findings[index].tolerated == 0 and every logged in core.log {
        is_complete(result.findings[index].listed, core.ground(events), core.collar, logged)
      }
    }
  }

  claim result.disagreeing.units == result.findings.sum(
    finding => finding.listed.sum(found => found.to.units - found.from.units)
  )

  // The check passes just when no core differs from the history for more than the tolerance.
  claim result.agrees == every core in cores {
    every top: Depth {
      every bottom: Depth {
        not is_thick_stretch(core.ground(events), core, top, bottom, tolerance)
      }
    }
  }

  findings = cores.map(core => examine(core.ground(events), core, tolerance))
  Verdict {
    findings,
    disagreeing: findings.sum(finding => finding.listed.sum(found => found.to - found.from)),
    agrees: findings.all(finding => finding.listed.is_empty()),
  }
}

pub fn report(verdict: Verdict, events: [Event], cores: [Core], tolerance: Depth) -> Text {
  var rows = List<List<Text>>()
  for index, core in cores {
    for found in verdict.findings[index].listed { rows.push(row(core, found)) }
  }

  logged = cores.sum(core => core.log.sum(interval => interval.to - interval.from))
  extent = "{logged} m logged in {cores.size.with_noun("core", "cores")}"
  var text = ""
  if rows.is_empty() {
    text += "No disagreements in the {extent}.\n"
  } else {
    heading: List<Text> = ["core", "from", "to", "drilled", "predicted"]
    text += unicode.format_table([heading] + rows, [:left, :right, :right])
    count = rows.size.with_noun("disagreement", "disagreements")
    text += "\n{count}, over {verdict.disagreeing} m of the {extent}.\n"
  }

  tolerated = verdict.findings.sum(finding => finding.tolerated)
  if tolerated > 0 {
    text += "That leaves out {tolerated} within the tolerance of {tolerance} m.\n"
  }

  // This is most often a misspelling, in one file or the other.
  for rock in unknown_rocks(events, cores) { text += "The history never deposits {rock}.\n" }

  text
}

fn row(core: Core, found: Disagreement) -> List<Text> {
  [core.name, "{found.from}", "{found.to}", found.drilled else empty, found.predicted else empty]
}

fn unknown_rocks(events: [Event], cores: [Core]) -> Set<Text> {
  logged = Set.of(cores.flat_map(core => core.log.filter_map(interval => interval.rock)))
  logged.difference(rock_names(events))
}
