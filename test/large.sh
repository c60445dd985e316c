#!/bin/sh
# Runs each command of the built program, $PROGRAM, on far more than a quarry would give it.
set -eu

expect_last_line() {
  [ "$(tail -n 1 out)" = "$1" ] || { echo "expected '$1', but got: $(tail -n 1 out)"; exit 1; }
}

# Writes a history of $1 beds that are each a metre thick. After each bed, a pair of tilts and a
# pair of faults cancel out, so the answers are known. It's set at the far corner of the map.
write_history() {
  awk -v beds="$1" 'BEGIN {
    place = "99999000 -99999000 0"
    for (bed = 1; bed <= beds; bed++) {
      print "deposit rock" bed % 7, "to", bed
      print "tilt 11 toward 40 about", place
      print "tilt 11 toward 220 about", place
      print "fault normal 3 dip 70 toward 100 through", place
      print "fault reverse 3 dip 70 toward 100 through", place
    }
  }'
}

write_history 20000 > long
"$PROGRAM" at long 99999010 -99999000 0.5 > out
expect_last_line rock1
"$PROGRAM" trace long 99999010 -99999000 0.5 > out
expect_last_line "rock1, from line 1: deposit rock1 to 1"

# Each of these erosions is above the rock, so a trace has to look past them all.
awk 'BEGIN { print "deposit a to 0"; for (z = 1; z <= 200000; z++) print "erode to", z }' > eroded
"$PROGRAM" trace eroded 0 0 999999 > out
expect_last_line "empty, since no deposit ever reached it"

write_history 20 > history
"$PROGRAM" borehole history 99999010 -99999000 20 12000 > out
expect_last_line "19.00  12000.00   11981.00   1.00  rock1"

"$PROGRAM" section history --from 99998900 -99999000 --to 99999100 -99999000 \
  --top 20 --bottom 0 --columns 1000 --rows 1000 > out
[ "$(grep -cE '\|(.)\1{999}$' out)" = 1000 ] || { echo "the beds aren't level"; exit 1; }

awk 'BEGIN {
  for (core = 0; core < 1000; core++) {
    print "core BH" core, "at", 99998500 + core, "-99999000 20"
    for (depth = 0; depth < 20; depth++) print depth, depth + 1, "rock" (20 - depth) % 7
  }
}' > cores
"$PROGRAM" check history cores > out
expect_last_line "No disagreements in the 20000.00 m logged in 1,000 cores."

# Thirty cuts, 30 m deep. Each adds 10 m by 100 m to the pit, and overlaps the one before by 10 m.
awk 'BEGIN {
  print "deposit limestone to 28"
  print "deposit gravel 2 thick"
  for (cut = 1; cut <= 30; cut++) {
    west = 99999000 + 10 * cut
    print "dig cut" cut, "to 0 wall 90 around", west, -99999000, west + 20, -99999000,
      west + 20, -99998900, west, -99998900
  }
}' > cuts
"$PROGRAM" volumes cuts --top 31 > out
expect_last_line "(all)  (total)       930000.00"

# A surveyed outline of 5,000 corners. The south side is a saw, whose teeth hold no square's centre.
awk 'BEGIN {
  print "deposit limestone to 1"
  printf "dig saw to 0 wall 90 around 49.97 20  0 20"
  for (corner = 0; corner < 4998; corner++) printf "  %.2f %.2f", corner / 100, corner % 2 / 4
  print ""
}' > saw
"$PROGRAM" volumes saw --top 1 > out
expect_last_line "saw  (total)         1000.00"

# That pit is filled 20,000 times, a centimetre at a time.
awk 'BEGIN { for (tip = 1; tip <= 20000; tip++) print "fill saw with tip" tip, "to", tip / 100 }' |
  cat saw - > tipped
"$PROGRAM" trace tipped 25 10 150 > out
expect_last_line "tip15000, from line 15002: fill saw with tip15000 to 150"

# Every other one of the thirty cuts is filled, and then they're all dug out again.
awk 'BEGIN {
  for (cut = 1; cut <= 30; cut += 2) print "fill cut" cut, "with spoil to 5"
  print "dig again to 0 wall 90 around",
    "99999010 -99999000  99999320 -99999000  99999320 -99998900  99999010 -99998900"
}' | cat cuts - > refilled
"$PROGRAM" volumes refilled --top 31 > out
expect_last_line "(all)  (total)      1080000.00"
