# Notes

## Open questions
SPEC.md is a brief, so these were decided without the geologist.
- Is a tilt a rigid turn of all the ground? It's taken to be, so beds keep their true thickness.
- Does a deposit drape the ground or fill it? It fills every empty place up to a level top, as
  sediment under water does, so it's thicker in hollows and missing on hills.
- Are all her holes vertical? They're taken to be.
- Is a centimetre fine enough? Lengths are given, and boreholes are read, in whole centimetres.

## Rules that must always hold
1. An event never moves or cuts rock that formed after it.
2. Every point has exactly one rock name or is empty, and a point on a boundary always goes to the
   same side of it.
3. A new bed never replaces rock that's already there, and erosion only ever takes rock away.
4. A predicted borehole covers its whole depth, with no gaps and no overlaps.
5. A borehole or a section shows the same rock that I get by asking about each of its points.
6. Every place where a core differs from the prediction is reported, and no other place is.
7. A line that I mistyped is refused with its number, and never skipped or guessed at.
