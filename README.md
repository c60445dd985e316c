# quarry

This is a command-line program for a quarry's geologist. You write your idea of the ground as a
short history of the beds that were laid down, and of the tilts, faults and erosion since. The
program finds the rock at any point by undoing those events, from the newest to the oldest. From
that it draws cross sections, predicts boreholes, lists disagreements with the cores that you
drilled, and measures how much of each rock a dig takes.

## A first example
Run `stet build` in this folder, which builds the program as tmp/main. Then ask what rock the
example history has at 0 m east and 0 m north, at an elevation of 50 m.

    $ tmp/main at examples/quarry.history 0 0 50
    oolite

All the examples below run from this folder too, and `tmp/main --help` lists the commands. The
program calls itself `quarry` in its messages.

## Writing a history
Write one event on each line, oldest first. A `#` starts a comment. This is examples/quarry.history:

    deposit mudstone to 36
    deposit limestone 18 thick
    deposit marl 4 thick
    deposit oolite 12 thick
    deposit sandstone 40 thick
    tilt 8 toward ESE about 0 0 50
    fault normal 15 dip 60 toward W through 180 0 50
    erode to 66
    deposit gravel 9 thick
    erode dip 2 toward E through 0 0 78

| Event | What it does |
|-|-|
| `deposit ROCK to Z` | Fills every empty place up to that elevation, so it's thicker in hollows and missing on hills. The first deposit goes down forever. |
| `deposit ROCK T thick` | The same, up to T above the level that a deposit or an `erode to` has just left. |
| `tilt ANGLE toward BEARING about X Y Z` | Turns all the ground about a level line through the point, so that a level bed dips that way and keeps its thickness. Past 90, it's overturned. |
| `fault SENSE SLIP dip ANGLE toward BEARING through X Y Z` | Slides the side above the plane along it. SENSE is `normal` (down the dip), `reverse` (up it), `left` or `right` (lateral). If the plane is vertical, the side that it dips toward slides. For oblique slip, write two faults on one plane. |
| `erode to Z` | Takes away everything above that elevation. |
| `erode dip ANGLE toward BEARING through X Y Z` | Takes away everything above a sloping plane. |

Two more events, `dig` and `fill`, are under [Digs and fills](#digs-and-fills).

X runs east, Y runs north and Z is the elevation, as the ground lay when the event happened. Lengths
are in metres and angles in degrees, with at most two decimals. A bearing is clockwise from north,
or one of the 16 compass points. A rock's name is one word, and can't be `empty` or `(total)`.

**Thickness.** `T thick` is refused straight after a tilt, a fault, a sloping erosion, a dig or a
fill, since those leave no level to measure from. Write `to Z` there. After an `erode to`, it's
measured from that surface, even if a bed lies lower in a hollow. But an `erode to` that's above all
the rock except backfill leaves no new level, though it still cuts the backfill.

**Boundaries.** A point on a bed's top belongs to that bed, a point on an erosion surface isn't
eroded, and a point on a fault belongs to the side that didn't slide. "On" means within a micrometre.

## Asking about it
`at` names the rock at X Y Z, as above, or prints `empty`. `trace` shows how that rock got there.

    $ tmp/main trace examples/quarry.history 0 0 50
    line  undone                                               x     y      z
          (today)                                           0.00  0.00  50.00
      11  erode dip 2 toward E through 0 0 78
      10  deposit gravel 9 thick
       9  erode to 66
       8  fault normal 15 dip 60 toward W through 180 0 50  7.50  0.00  62.99
       7  tilt 8 toward ESE about 0 0 50                    5.77  0.72  63.83
       6  deposit sandstone 40 thick
    oolite, from line 5: deposit oolite 12 thick

`section` draws the ground between two places. `--columns` and `--rows` set its size.

    $ tmp/main section examples/quarry.history --from 0 0 --to 300 0 --top 80 --bottom 0
    From (0.00, 0.00) to (300.00, 0.00)
    Columns are 5 m apart, and rows 4 m

    80.00 |
    76.00 |
    72.00 |+++++++++++++++++++++++++++++++++++
    68.00 |++++++++++++++++++++++++++++++++++++++++++++++++++++++++++
    64.00 |~~~~~~~~~~~~~~~~~~~~~~~~~~~~~~~~~~~~~~~~~~~~~~~~~~~~~~~~~~~~~
    60.00 |~~~~~~~~~~~~~~~~~~~~~~~~~~~~~~~~~~~~~~~~~~~~~~~~~~~~~~~~~~~~~
    56.00 |o~~~~~~~~~~~~~~~~~~~~~~~~~~~~~~~~~~~~~~~~~~~~~~~~~~~~~~~~~~~~
    52.00 |ooooooo~~~~~~~~~~~~~~~~~~~~~~~~~~~~~~~~~~~~~~~~~~~~~~~~~~~~~~
    48.00 |ooooooooooooo~~~~~~~~~~~~~~~~~~~~~~~~~~~~~~~~~~~~~~~~~~~~~~~~
    44.00 |:oooooooooooooooooo~~~~~~~~~~~~~~~~~ooooo~~~~~~~~~~~~~~~~~~~~
    40.00 |=::::::ooooooooooooooooooo~~~~~~~~~oooooooooooo~~~~~~~~~~~~~~
    36.00 |=======::::::ooooooooooooooooooo~~~oooooooooooooooooo~~~~~~~~
    32.00 |=============::::::ooooooooooooooo:::::::oooooooooooooooooo~~
    28.00 |===================::::::ooooooooo=======::::::oooooooooooooo
    24.00 |=========================::::::oo==============::::::oooooooo
    20.00 |###============================::====================::::::oo
    16.00 |##########=================================================::
    12.00 |################================#####========================
     8.00 |######################==========###########==================
     4.00 |############################===###################===========
     0.00 |########################################################=====
           +---------+---------+---------+---------+---------+---------+
           0         50        100       150       200       250       300

      + gravel
      ~ sandstone
      o oolite
      : marl
      = limestone
      # mudstone

`borehole` predicts a vertical hole, from its collar's X Y Z and its depth. If the collar is above
the ground, the first interval is `empty`.

    $ tmp/main borehole examples/quarry.history 170 0 74 60
     from     to  thickness  top z  rock
     0.00   1.94       1.94  74.00  empty
     1.94   8.00       6.06  72.06  gravel
     8.00  39.85      31.85  66.00  sandstone
    39.85  41.33       1.48  34.15  oolite
    41.33  42.04       0.71  32.67  marl
    42.04  60.00      17.96  31.96  limestone

`check` compares the history with your cores. Their file gives each one's collar, and then its
intervals as depths down the hole, as examples/quarry.cores does. Leave a gap where core was lost,
and write `empty` for a cavity.

    core BH2 at 170 20 72
      0     6     gravel
      6     36.77 sandstone
      40    44.5  limestone
      44.5  45.7  empty

Every disagreement is listed, unless you give a `--tolerance`. That leaves out each stretch whose
disagreeing lengths add up to no more than it. A stretch ends only at logged core that agrees, or at
the core's end. Lost core neither ends it nor adds to its thickness.

    $ tmp/main check examples/quarry.history examples/quarry.cores --tolerance 0.1
    core   from     to  drilled  predicted
    BH2   44.50  45.70  empty    limestone
    BH3   28.50  31.39  oolite   sandstone

    2 disagreements, over 4.09 m of the 145.28 m logged in 3 cores.
    That leaves out 2 within the tolerance of 0.10 m.

`check` exits with 1 if it lists a disagreement. Any command exits with 2 for a mistake in a file or
in its arguments, or if its answer couldn't be written.

## Digs and fills
These two events record your own work in the quarry.

| Event | What it does |
|-|-|
| `dig NAME to Z wall ANGLE around X Y  X Y  X Y ...` | Digs a pit, with a level floor at that elevation inside the corners. Its walls lean outward at ANGLE from the horizontal, from 10 to 90. They curve round the corners, and rise without end. |
| `fill NAME with ROCK to Z` | Backfills that dig alone: every empty place inside its walls, from its floor up to that elevation. |

**Digs.** The file examples/pit.history is the same ground, with these lines at the end:

    dig strip to 64 wall 35 around 10 -10  90 -10  90 50  50 50  50 35  10 35
    dig bench to 30 wall 75 around 25 5  75 5  75 25  25 25
    fill bench with spoil to 34

Each dig has its own one-word name, which can't be `(all)`. Its outline has three or more corners,
and may run either way round and be concave, but can't repeat a corner, or cross or touch itself.
Later tilts and faults carry the hollow along, and later deposits fill it, as they do every other
empty place.

**Fills.** To backfill one pit and leave the others open, write a `fill`. Nothing spills or settles.
The walls bound a fill even where they stand in the air, or in another pit, and so does the floor.
So a fill can stand above the ground, or hang over a deeper cut. Like any bed, it never replaces
rock that's already there, so a second fill lies on top of the first.

The dig has to be on an earlier line, with no tilt or fault since, even one that doesn't move the
pit. Z has to be above the dig's floor. A fill is refused if a deposit, or an earlier fill of the
same dig, has already filled to its Z or higher. A later `erode to` below that level lowers it, and
any later dig or sloping erosion cancels it. Other fills that lay nothing are accepted.

A later deposit may lie below a fill's top. Later events move and cut backfill like any rock. Its
name counts as deposited on the fill's line, even if the fill lays nothing.

**Their boundaries.** A point on a dig's floor stays, but a point on its wall goes, so cuts that
share a wall leave no film between them. A point on a fill's wall or top gets its rock, and one on
its floor doesn't.

**Older cores.** A core is checked against today's ground. If its rock has since been dug, name the
dig, as examples/pit.cores does. It's then checked against the ground as it lay just before that dig.

    core BH1 at 40 20 72 before strip

## Measuring a dig
`volumes` says how much of each rock each dig takes, from the ground as it lay just before it. So
overlapping digs never count rock twice, and backfill that's dug again counts like any rock.

    $ tmp/main volumes examples/pit.history --top 76
    dig    rock       cubic metres
    strip  gravel         63284.50
    strip  sandstone       9213.60
    strip  (total)        72498.10
    bench  sandstone      29352.10
    bench  oolite         19367.47
    bench  marl            5065.00
    bench  limestone       4858.23
    bench  (total)        58642.80
    (all)  gravel         63284.50
    (all)  sandstone      38565.70
    (all)  oolite         19367.47
    (all)  marl            5065.00
    (all)  limestone       4858.23
    (all)  (total)       131140.90

It divides the map into squares, with a corner at 0 0, and reads a hole down the centre of each,
from `--top` to the dig's floor. Each centimetre of rock that the dig empties counts as 0.01 m times
the square's area. `--cell` sets a square's side, in whole metres, and is 1 unless you give it. A
coarser cell is quicker and less exact: with `--cell 5`, this pit has a 25th of the holes, its total
is 0.2% less, and its limestone is 10% less. `volumes` places a vertical wall only to within half a
cell, so a cut from 0.5 to 10.5 each way measures 21% too much.

The top has to be above every floor. Put it just above the ground, since the air is read too. If a
dig also takes rock a centimetre above it, a line after the table says so, as in
`strip also takes rock above the top.`

## What's proved, and what's only tested
"Proved" means that a computer has checked a mathematical argument that covers every history.
"Tested" means that the program gave the right answers on the cases that were tried. Some of those
were worked by hand, and many are random histories, whose answers came from a second, separately
written model of the ground. Neither can tell you whether your history is true of your quarry.

### Proved
The proofs begin once your files have been read, and end before the answer is printed. They take
the trigonometry on trust. Within those bounds, all of this holds.

**The ground**
- Every point has one rock or is empty. Working backward from today gives the same answer as
  applying the events one at a time, oldest first.
- An event never moves or cuts rock that formed after it.
- A deposit never replaces rock, and erosion never adds or changes any.
- A dig takes all the rock within its walls and above its floor, and changes nothing else.
- A fill lays its rock in every empty place within its walls, from its floor up to its top. It never
  replaces rock, and changes nothing anywhere else.
- If you take the fills out of a history, and every bed keeps its top, nothing changes outside their
  walls, wherever later events carry those.

**Traces, boreholes and sections**
- A trace undoes the events one at a time, and stops at the deposit or the fill that made the
  point's rock. For an empty point, it stops at the erosion or the dig that last took rock from it,
  or goes all the way back if it never held any.
- A predicted borehole covers its whole depth without gaps or overlaps. At every whole centimetre of
  depth, it has the rock that's at that point.
- A section's points are evenly spaced, to the nearest centimetre. That it draws the right rock at
  each is only tested.

**Checking cores**
- A log that's accepted is in order of depth, with no overlaps.
- With no tolerance, `check` finds every logged centimetre that differs from the history, and no
  other. With one, it finds the whole of each stretch that has more disagreeing core than that,
  however the log is divided, and nothing else.
- Each disagreement has the rock that you logged and the one that's predicted. A core's
  disagreements run down the hole and never overlap. The total is the sum of their lengths, and the
  check passes just when there are none.

**Volumes**
- Every dig is measured, oldest first. A valid history is refused just when it has no dig, or
  `--top` isn't above every floor.
- The holes are at the centres of squares, and none is read twice for one dig. Each counts just the
  centimetres of each rock that are there before the dig and not after it, from the top to the floor.
- The volume given for a dig's rock is the sum over its holes, times a square's area, and the dig's
  total is the exact sum of its rocks. That's an estimate of the true volume, and nothing is proved
  about how close it is.
- A dig is found to take rock above the top just when, at one of its holes, it takes rock a
  centimetre above the top. Nothing higher is looked at, so having no warning doesn't show that the
  top is high enough. A sloping wall can be in the air there, and still cut a hill or a face above.

### Only tested
- **The trigonometry.** It's only tested that a tilt or a fault moves rock to the right place, and
  that a point is put on the right side of a bed's top, a fault, an erosion surface or a pit's wall.
  That includes the micrometre at a boundary, which is tried from both sides and across the map.
- **Reading what you wrote.** It's only tested that your files and commands are understood as you
  meant them, and that a mistyped line, a bad outline or a bad fill is refused. The same goes for
  matching a fill or an older core to the dig that it names.
- **Where `T thick` is measured from.** Working out a bed's top from its thickness is only tested,
  and so is that taking out the fills leaves each top where it was.
- **That `volumes` misses no hole.** It's only tested that it reads every square whose centre the
  dig reaches.
- **What's printed.** The tables and drawings are compared with the second model on random
  histories, and the table of `volumes` with boreholes before and after each dig. That covers a
  section's symbols and key, the positions in a trace, and the counts in a check. It also covers
  which rocks `volumes` lists, its `(all)` rows and its warnings. A section's ruler and the exit
  codes are tested by examples, as are the commands on this page.
- **How long it takes.** Nothing proves that a command finishes, or how soon. The commands are tried
  on very large histories, and `volumes` is timed on large quarries.

A few things are checked each time that the program runs, and it stops if one is wrong. Lengths and
depths have to be in range, a logged interval has to end deeper than it starts, a section needs a
width and a height, a cell has to be whole metres, and no plane or wall may lean past the vertical.
