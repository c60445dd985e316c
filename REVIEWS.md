# Reviews

## 2027-01-07, at 6bbbbfa
I found no wrong answer, and one case that takes minutes where seconds would do.

**Tried.** All six commands agreed with a separately written model on 5,630 random histories, 558 of
them through `volumes`. They had every kind of event, points on walls, floors and tops, concave and
overlapping pits, older cores, and coordinates at the edge of the range. By hand I tried odd numbers,
names and line endings, empty, doubled, swapped and piped files, a full disk, and large quarries.

### Bug: `volumes` takes minutes on a quarry that's written a cut at a time
Add these 480 cuts, about nine years of one a week, to a copy of examples/quarry.history:

    for z in 60 50 40 30; do for x in $(seq 0 20 280); do for y in $(seq 0 20 140); do
      echo "dig cut${z}_${x}_$y to $z wall 75 around $x $y $((x+20)) $y $((x+20)) $((y+20)) $x $((y+20))"
    done; done; done >> copy.history
    quarry volumes copy.history --top 76

- **Right:** the table within seconds. The same ground, dug as four benches
  (`dig b60 to 60 wall 75 around 0 0  300 0  300 160  0 160`, and so on), gives the same `(all)` rows
  in 8 s. The first 120 cuts take 7 s. She asks before each cut, and can't ask about just that one.
- **Seen:** the right table after 176 s on four cores (691 s of processor time), with nothing printed
  until then. `--cell 5` takes 6 s, but its answers are less exact.
- A surveyed outline with backfill is slow too. On the same ground, an oval of 200 by 150 m with 200
  corners, dug to 36 with walls of 70, takes 1 s. Filled in 15 lifts of 2 m and dug again to 26, it
  takes 78 s.

### For the owner to decide
Each of these is what a ticket or NOTES.md says, but could hurt.

1. **`volumes` can leave out most of a dig's rock with no warning for that dig.** It looks just a
   centimetre above the top, and a wall that's in the air there can meet rock higher up. With
   `--top 21`, this sump takes 361.84 m³, and only `pit` is said to take rock above the top. With
   `--top 51` it takes 86,757.48 m³, since its walls rise without end and cut the pit's faces.

       deposit limestone to 50
       dig pit to 20 wall 80 around 0 0  40 0  40 40  0 40
       dig sump to 18 wall 30 around 15 15  25 15  25 25  15 25

2. **A fill can change a later bed far outside its walls.** A kilometre from this pit, the soil is
   8 m thick. Without the fill's line it's 2 m thick, since the erosion then cuts nothing and isn't
   measured from. The ticket says that a fill changes nothing outside its walls.

       deposit limestone to 50
       dig p to 40 wall 90 around 0 0  10 0  10 10  0 10
       deposit silt to 52
       fill p with spoil to 60
       erode to 58
       deposit soil 2 thick

3. **`T thick` can be measured from an erosion that cut nothing.** After `deposit limestone to 50`,
   `erode dip 0 toward N through 0 0 30` and `erode to 40`, `deposit soil 2 thick` lays 12 m of soil
   everywhere, with no warning.
4. **Fills in the wrong order lose a rock silently.** After `fill p with spoil to 48`,
   `fill p with clay to 44` is accepted and lays nothing, where deposits in that order are refused.
   This goes with the open question in NOTES.md.
5. **A mistyped top looks like a hang.** On examples/pit.history, `--top 76` takes 0.1 s. With
   `--top 760`, I stopped it after two minutes, and it had printed nothing.
6. **A narrow dig can be far out even at the finest cell.** A trench 0.8 by 100 m and 5 m deep, from
   x = 0.6 to 1.4, holds 400 m³. It lies between the centres, so `volumes` gives 0.00.
