# Notes

## Open questions
There are none.

## Rules that must always hold
1. An event changes only what's its own to change.
   - It never moves or cuts rock that formed after it.
   - A deposit or a fill never replaces rock, and an erosion or a dig only takes rock away.
   - A dig or a fill changes nothing outside the dig's walls or below its floor, and a fill changes
     nothing above its top. Taking the fills out of an accepted history changes nothing outside their
     walls, wherever later events carry those.
2. Every point has exactly one rock name or is empty, and a point on a boundary always goes to the
   same side of it.
3. A borehole or a section shows the same rock that I get by asking about each of its points, and a
   borehole covers its whole depth, with no gaps and no overlaps.
4. Every place where a core differs from the prediction is reported once, and no other place is. Only
   a tolerance that I ask for leaves any out, and never a stretch with more disagreeing core than
   that, however the log is divided.
5. A line that I mistyped is refused with its number, and never skipped or guessed at.
6. Each volume is exactly the rock that holes at the squares' centres show just before the dig and
   not just after it, so overlapping digs never count rock twice. Totals are exact sums.

## Other rules that a user would notice
### Histories
- A history has to begin with a deposit, and a deposit is refused if the deposits just before it have
  already filled the ground to its top. Both usually mean that the history was written newest first.
  A fill between them makes no difference to that, since it leaves no new hollow.
- In judging whether an `erode to` is above all the rock, a tilt is taken to raise rock to every
  height, a reverse fault to raise the highest rock, and a sloping erosion or a dig to spare it.
- Planes have no edges: a fault or an erosion surface crosses the whole map.
- The micrometre at a dig's wall is measured square to the wall, as it is for a plane. A point where
  the wall meets the floor is on the floor, so it stays.
- An outline closes by itself, so giving the first corner again at the end repeats it. A corner may
  lie on the straight line between its neighbours. Whether an outline touches itself is judged
  exactly, with no margin.

### Names, numbers and files
- The names of digs, rocks and cores are separate, so a dig may have a rock's name.
- Names are compared exactly, so `Marl` isn't `marl`, and nor is one that differs by an invisible
  character or by how an accent was typed.
- A length beyond 100,000 km is refused, as is one that isn't a whole number of centimetres. Neither
  is rounded. `1.230` is exact, so it's accepted. `--cell` is a length too, so it may be `2.00`.
- Nothing else limits a hole's depth, a section's size or a dig's. A hole 1,000 km deep takes
  seconds, and an absurd `--columns` fills the memory before it prints a row.
- A number in a file can't have an exponent, as `1e2` does. One on the command line can.
- Files have to be UTF-8, even in their comments.

### Boreholes and cores
- A borehole is traced at every whole centimetre, so its time grows with its depth. A contact between
  two centimetres is given at the deeper one, and a sliver that lies between two is missed.
- An interval includes its top but not its bottom. Touching beds of one rock make one interval.
- Cores are vertical. The collar of one that's `before` a dig is given as the ground lay then, and
  later tilts and faults don't move it.
- A core's intervals have to be in order and can't overlap. A core with no intervals, a repeated name
  and a file with no cores are refused.
- `check` points out any logged rock that the history never deposits, before or after any dig.
- `check` doesn't forgive one centimetre at a contact, without `--tolerance 0.01`. A contact at
  14.142 m is predicted at 14.15, so a log of 14.14 disagrees. So does an exact log of overturned
  beds, since each contact belongs to the older bed, which is then the one above it.

### Sections and traces
- A section shows one point for each character, rounded to the centimetre, so a bed that's thinner
  than a row can be missed. Empty is blank, and a fault shows only by the beds that it offsets.
- A section's ruler gives the straight distance on the map from its left end. It and the spacing in
  the heading are rounded to the centimetre.
- A section's key lists every rock in the history, and all its sections use the same symbols. They
  run out at well over a thousand rocks, and then `section` is refused.
- `trace` gives a position only on the lines of events that moved the point by over a micrometre.

### Volumes
- `volumes` reads each hole from the top down to a centimetre above the floor. Its time grows with
  the dig's size up to the top, so a top far above the ground is slow. An absurd one, over sloping
  walls, can fill the memory.
- `volumes` takes about as long for many digs and fills as for each dig alone. But those that a tilt
  or a fault has since moved are traced at every centimetre, so they slow the digs after that.
