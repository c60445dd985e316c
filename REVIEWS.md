# Reviews

## 2027-01-07, at 6bbbbfa
I found no wrong answer, and one case that takes minutes where seconds would do.

**Tried.** All six commands agreed with a separately written model on 5,630 random histories, 558 of
them through `volumes`. They had every kind of event, points on walls, floors and tops, concave and
overlapping pits, older cores, and coordinates at the edge of the range. By hand I tried odd numbers,
names and line endings, empty, doubled, swapped and piped files, a full disk, and large quarries.

### Bug: `volumes` takes minutes on a quarry that's written a cut at a time
Add these 480 cuts, about nine years of one a week, to a copy of examples/quarry.history:

    for z in 60 50 40 30; do for x in $(seq 0 20 280); do for y in $(seq 0 20 140); do
      echo "dig cut${z}_${x}_$y to $z wall 75 around $x $y $((x+20)) $y $((x+20)) $((y+20)) $x $((y+20))"
    done; done; done >> copy.history
    quarry volumes copy.history --top 76

- **Right:** the table within seconds. The same ground, dug as four benches
  (`dig b60 to 60 wall 75 around 0 0  300 0  300 160  0 160`, and so on), gives the same `(all)` rows
  in 8 s. The first 120 cuts take 7 s. She asks before each cut, and can't ask about just that one.
- **Seen:** the right table after 176 s on four cores (691 s of processor time), with nothing printed
  until then. `--cell 5` takes 6 s, but its answers are less exact.
- A surveyed outline with backfill is slow too. On the same ground, an oval of 200 by 150 m with 200
  corners, dug to 36 with walls of 70, takes 1 s. Filled in 15 lifts of 2 m and dug again to 26, it
  takes 78 s.

### For the owner to decide
Each of these is what a ticket or NOTES.md says, but could hurt.

1. **`volumes` can leave out most of a dig's rock with no warning for that dig.** It looks just a
   centimetre above the top, and a wall that's in the air there can meet rock higher up. With
   `--top 21`, this sump takes 361.84 m³, and only `pit` is said to take rock above the top. With
   `--top 51` it takes 86,757.48 m³, since its walls rise without end and cut the pit's faces.

       deposit limestone to 50
       dig pit to 20 wall 80 around 0 0  40 0  40 40  0 40
       dig sump to 18 wall 30 around 15 15  25 15  25 25  15 25

2. **A fill can change a later bed far outside its walls.** A kilometre from this pit, the soil is
   8 m thick. Without the fill's line it's 2 m thick, since the erosion then cuts nothing and isn't
   measured from. The ticket says that a fill changes nothing outside its walls.

       deposit limestone to 50
       dig p to 40 wall 90 around 0 0  10 0  10 10  0 10
       deposit silt to 52
       fill p with spoil to 60
       erode to 58
       deposit soil 2 thick

3. **`T thick` can be measured from an erosion that cut nothing.** After `deposit limestone to 50`,
   `erode dip 0 toward N through 0 0 30` and `erode to 40`, `deposit soil 2 thick` lays 12 m of soil
   everywhere, with no warning.
4. **Fills in the wrong order lose a rock silently.** After `fill p with spoil to 48`,
   `fill p with clay to 44` is accepted and lays nothing, where deposits in that order are refused.
   This goes with the open question in NOTES.md.
5. **A mistyped top looks like a hang.** On examples/pit.history, `--top 76` takes 0.1 s. With
   `--top 760`, I stopped it after two minutes, and it had printed nothing.
6. **A narrow dig can be far out even at the finest cell.** A trench 0.8 by 100 m and 5 m deep, from
   x = 0.6 to 1.4, holds 400 m³. It lies between the centres, so `volumes` gives 0.00.

## 2027-01-07, second review, at a4a6f00
I found no wrong answer and no panic. `volumes` also takes minutes on a history of just six digs.
The code hasn't changed since the review above, so its bug and its questions are still open.

**Tried.**
- 1,000 random histories with no fill, half of them with no dig either, gave the same output and
  exit codes as the builds from before those tickets.
- 2,000 random histories gave the same sections and volumes, or were refused alike, when they were
  moved to map-grid coordinates and turned by quarter turns, with their outlines reversed.
- 10,000 small outlines, some at the edge of the range, were accepted or refused just as a separate
  exact test said.
- 10,000 damaged copies of the example files, with a word lost, added or changed, or shuffled or cut
  short, caused no panic. Each refusal gave a line number.
- By hand: odd numbers and repeated or incomplete options on the command line, links, odd file
  names, closed streams, one core against four, a borehole fed back to `check`, and surveyed
  outlines of up to 20,000 corners.

### Bug: `volumes` takes minutes on a pit of six benches
This is like the bug above, but needs no fills and few digs, so try it too after mending that one.
Add six surveyed benches, 400 by 300 m at the top, to a copy of examples/quarry.history:

    awk 'BEGIN { for (b = 0; b < 6; b++) {
      printf "dig b%d to %d wall 70 around", b, 60 - 10*b
      for (i = 0; i < 200; i++)
        printf " %.2f %.2f", (200 - 12*b) * cos(6.283185*i/200), (150 - 12*b) * sin(6.283185*i/200)
      print "" } }' >> copy.history
    quarry volumes copy.history --top 86

- **Right:** the table within seconds. Each of these digs takes 2 to 4 s when it's the only one in
  the history, and that's 18 s for all six, over the same holes.
- **Seen:** the table after 128 s on four cores (511 s of processor time), with nothing printed until
  then. `--cell 5` takes 5 s, and is less exact.
- Plain rectangles are slow too in a large quarry. Six benches of 15 m, from
  `dig b0 to 60 wall 70 around 0 0  1000 0  1000 600  0 600` down to -15, each set in by 15 m, take
  169 s with `--top 79`.

### For the owner to decide
Each of these is what a ticket, README.md or NOTES.md says, but could hurt.

1. **With a tolerance, a core that's wrong from top to bottom can pass.** A gap of one centimetre
   breaks a stretch. Log 20 m of limestone as oolite in samples written `0 0.49`, `0.5 0.99` and so
   on, and `--tolerance 0.5` gives "No disagreements" and exits with 0. It does add that it left
   out 40, but not that they're all 19.60 m of the log.
2. **A wall that runs through the squares' centres makes a volume too large,** since a point on a
   wall is dug on every side. A pit `to 40 wall 90 around 5 5  105 5  105 25  5 25`, in ground up to
   50, holds 20,000 m³, and `--cell 10` gives 33,000. At the finest cell, a square from 0.5 to 10.5
   that's as deep holds 1,000 m³, and gives 1,210.
3. **A digit lost from a corner can be accepted.** `451230` for `4512300`, in
   `around 512300 451230  512400 4512300  512400 4512400  512300 4512400`, digs a spike 4,000 km
   long. `volumes` had printed nothing when I stopped it after 30 s.
4. **Filling an upper bench leaves a cave under it.** Dig `upper` to 40 and `lower` to 30 inside it,
   and write `fill upper with spoil to 50`. A hole then shows 10 m of spoil over 10 m of nothing,
   with no warning.
5. **An exact log of overturned beds fails `check`,** by a centimetre at each contact, and exits
   with 1 unless she gives `--tolerance 0.01`.
6. **A `#` inside a logged rock's name cuts it short silently.** `0 6 seam#2` agrees with a history
   that has `seam` there.
7. **A surveyed outline makes `trace` hard to read.** One dig of 40 corners in map-grid coordinates
   makes the table 902 columns wide, with x, y and z at the far end.
