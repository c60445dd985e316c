// The rules about levels: where `T thick` is measured from, and when a deposit or a fill is
// refused. The reader tells a `Levels` about each event in turn, oldest first.
import ./geometry { Fault, Metres, is_higher }
import ./pit { Pit }

// What the events so far have left for the next bed.
pub type Levels {
  base: Metres? = none,          // the level that a thickness is measured from
  filled: Metres? = none,        // there's no hollow below this level, anywhere on the map
  peak: F64 = -F64.infinity(),   // there's no rock above this elevation, except backfill
  moved_on: Int? = none,         // the line of the latest tilt or fault
  digs: Map<Text, Dig> = Map(),  // by name
  cuts: List<Cut> = [],          // oldest first
}

// An event that may have opened a hollow: an `erode to`, or one that leaves the ground uneven.
type Cut = level(Metres) | uneven

data Dig { line_number: Int, pit: Pit, latest_fill: Fill? = none }

// It was laid after the first `earlier_cuts` of the cuts.
data Fill { top: Metres, earlier_cuts: Size }

pub type Refusal =
  | no_base(rock: Text)
  | ground_filled(level: Metres)
  | repeated_dig(name: Text, line_number: Int)
  | no_dig(name: Text)
  | dig_moved(name: Text, line_number: Int)
  | not_above_floor(name: Text, floor: Metres)
  | dig_filled(name: Text, level: Metres)

pub Refusal is Shown {
  fn text(self) -> Text {
    match self {
      :no_base(rock) => "there's no level ground to measure a thickness from, so write \"deposit {rock} to ELEVATION\""
      :ground_filled(level) => "this lays no rock, since the ground is already filled up to {level}"
      :repeated_dig(name, line) => "there's already a dig named {name}, on line {line}"
      :no_dig(name) => "there's no earlier dig named {name}"
      :dig_moved(name, line) =>
        "{name} was dug before the tilt or fault on line {line}, so it can't be filled"
      :not_above_floor(name, floor) => "this lays no rock, since the floor of {name} is at {floor}"
      :dig_filled(name, level) => "this lays no rock, since {name} is already filled up to {level}"
    }
  }
}

pub fn Levels.new() -> Levels { Levels {} }

// Returns where the top of the next deposit is, if it's given by its thickness.
pub fn Levels.top_for(self, rock: Str, thickness: Metres) -> Metres {
  base = @base else fail Refusal.no_base(rock)
  base + thickness
}

pub fn Levels.deposit(edit self, top: Metres) {
  if @filled is some(level) and top <= level { fail Refusal.ground_filled(level) }

  @base = top
  @filled = top
  @peak = max(@peak, F64(top))
}

// Returns the pit that the fill goes in.
pub fn Levels.fill(edit self, name: Str, top: Metres) -> Pit {
  edit dig = @digs.get(name) else fail Refusal.no_dig(name)
  if @moved_on is some(line) and line > dig.line_number { fail Refusal.dig_moved(name, line) }
  if top <= dig.pit.floor { fail Refusal.not_above_floor(name, dig.pit.floor) }
  known = [@filled, dig.backfilled(@cuts)].filter_map(level => level)
  if known.max() is some(level) and top <= level { fail Refusal.dig_filled(name, level) }

  // A fill isn't level across the map. It leaves `filled` and `peak` alone, even if it stands above
  // the ground, or it could change a later bed far outside its walls.
  @base = none
  dig.latest_fill = Fill { top, earlier_cuts: @cuts.size }
  dig.pit
}

// Returns the level below which the dig's own fills are known to have left no hollow. It's worked
// out here, so that a cut doesn't have to visit every dig.
fn Dig.backfilled(self, cuts: [Cut]) -> Metres? {
  fill = try @latest_fill
  var level = fill.top
  for cut in cuts[fill.earlier_cuts..] {
    match cut {
      :level(z) => level = min(level, z)
      :uneven => return none
    }
  }

  level
}

pub fn Levels.erode_to(edit self, z: Metres) {
  @filled = @filled.map(level => min(level, z))
  @cuts.push(:level(z))

  // An erosion that's above all the rock, or cuts only backfill, leaves no new level.
  if not is_higher(F64(z), @peak) {
    @base = z
    @peak = F64(z)
  }
}

pub fn Levels.erode_to_slope(edit self) { @leave_uneven() }

pub fn Levels.dig(edit self, name: Str, take pit: Pit, line_number: Int) {
  if @digs.get(name) is some(earlier) { fail Refusal.repeated_dig(name, earlier.line_number) }

  @leave_uneven()
  @digs[name] = Dig { line_number, pit }
}

pub fn Levels.tilt(edit self, line_number: Int) {
  @leave_uneven()
  @moved_on = line_number
  @peak = F64.infinity()  // Beds have no edges, so they now rise forever.
}

pub fn Levels.fault(edit self, fault: Fault, line_number: Int) {
  @leave_uneven()
  @moved_on = line_number
  @peak += fault.uplift()
}

// An event that leaves the ground uneven leaves no level to measure from. It may also have opened a
// hollow at any depth, so nowhere is known to be filled. `peak` stays, as it's only an upper limit.
fn Levels.leave_uneven(edit self) {
  @base = none
  @filled = none
  @cuts.push(:uneven)
}
