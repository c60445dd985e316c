# Notes

## Open questions
SPEC.md is a brief, so these were decided without the geologist.
- Is a tilt a rigid turn of all the ground? It's taken to be, so beds keep their true thickness.
- Does a deposit drape the ground or fill it? It fills every empty place up to a level top, as
  sediment under water does, so it's thicker in hollows and missing on hills.
- Are all her holes vertical? They're taken to be.
- Is a centimetre fine enough? Lengths are given, and boreholes are read, in whole centimetres.
- Should `T thick` be allowed after an erosion that leaves older hollows? It is, and it's measured
  from the erosion surface, even if a bed lies lower in a hollow. The alternative is to refuse it.
- How deep a hole, and how large a section, will she ever want? There's no limit but the 100,000 km
  on a length, so a mistyped one isn't refused. A hole 1,000 km deep takes seconds, and an absurd
  `--columns` fills the memory before it prints a row.
- Should `check` forgive one centimetre at a contact? It doesn't, without `--tolerance 0.01`. A
  contact at 14.142 m is predicted at 14.15, so a log of 14.14 disagrees. So does an exact log of
  overturned beds, since each contact belongs to the older bed, which is then the one above it.
- Should names that look alike be one name? They aren't if they differ by an invisible character, or
  by how an accent was typed. `check` then lists a disagreement between two names that print alike.

## Rules that must always hold
1. An event never moves or cuts rock that formed after it.
2. Every point has exactly one rock name or is empty, and a point on a boundary always goes to the
   same side of it.
3. A new bed never replaces rock that's already there, and erosion only ever takes rock away.
4. A predicted borehole covers its whole depth, with no gaps and no overlaps.
5. A borehole or a section shows the same rock that I get by asking about each of its points.
6. Every place where a core differs from the prediction is reported once, and no other place is. Only
   a tolerance that I ask for leaves any out.
7. A line that I mistyped is refused with its number, and never skipped or guessed at.

## Other rules that a user would notice
- A history has to begin with a deposit, and a deposit is refused if the deposits just before it have
  already filled the ground to its top. Both usually mean that the history was written newest first.
- `T thick` is refused straight after a tilt, a fault or a sloping erosion, since no level is left to
  measure from. After an `erode to`, it measures from that surface, unless the erosion is above all
  the rock and so changes nothing. To judge that, a tilt is taken to raise rock to every height, a
  reverse fault to raise the highest rock, and a sloping erosion to spare it.
- Planes have no edges: a fault or an erosion surface crosses the whole map.
- Names are compared exactly, so `Marl` isn't `marl`. `check` points out any logged rock that the
  history never deposits. No rock may be named `empty`.
- A length beyond 100,000 km is refused, as is one that isn't a whole number of centimetres. Neither
  is rounded. `1.230` is exact, so it's accepted.
- A number in a file can't have an exponent, as `1e2` does. One on the command line can.
- Files have to be UTF-8, even in their comments.
- A borehole is traced at every whole centimetre, so its time grows with its depth. A contact between
  two centimetres is given at the deeper one, and a sliver that lies between two is missed.
- An interval includes its top but not its bottom. Touching beds of one rock make one interval.
- A hole whose collar is above the ground begins with an `empty` interval.
- A core's intervals have to be in order and can't overlap. A core with no intervals, a repeated name
  and a file with no cores are refused.
- `--tolerance` is 0 unless it's given, and `check` says how many disagreements it left out.
- A section shows one point for each character, rounded to the centimetre, so a bed that's thinner
  than a row can be missed. Empty is blank, and a fault shows only by the beds that it offsets.
- A section's ruler gives the straight distance on the map from its left end. It and the spacing in
  the heading are rounded to the centimetre.
- A section's key lists every rock in the history, and all its sections use the same symbols. They
  run out at well over a thousand rocks, and then `section` is refused.
- `trace` gives a position only on the lines of events that moved the point by over a micrometre.
