#!/bin/sh
# Times `volumes` of the built program, $PROGRAM, on working quarries. Each has to take about as
# long as its digs do alone. Processor times are compared, so the machine's speed doesn't matter.
set -eu

cat > ground <<END
deposit mudstone to 36
deposit limestone 18 thick
deposit marl 4 thick
deposit oolite 12 thick
deposit sandstone 40 thick
tilt 8 toward ESE about 0 0 50
fault normal 15 dip 60 toward W through 180 0 50
erode to 66
deposit gravel 9 thick
erode dip 2 toward E through 0 0 78
END

# Adds to the ground the lines that the awk statements in $2 print, and saves that as $1.
write_quarry() {
  awk '
    function draw(least, most) {
      state = state * 16807 % 2147483647
      return least + state % (most - least + 1)
    }
    function oval(name, z, wall, x, y, east, north, corners,  i, angle) {
      printf "dig %s to %s wall %s around", name, z, wall
      for (i = 0; i < corners; i++) {
        angle = 6.283185 * i / corners
        printf " %.2f %.2f", x + east * cos(angle), y + north * sin(angle)
      }
      print ""
    }
    BEGIN { '"$2"' }' > workings
  cat ground workings > "$1"
}

# Prints the seconds of processor time that a command takes.
seconds_for() {
  ("$@" > out; times > spent)
  awk -F '[ms ]+' 'NR == 2 { print 60 * $1 + $2 + 60 * $3 + $4 }' spent
}

measure_alone() {
  quarry=$1
  shift
  grep '^dig' "$quarry" | while read -r dig; do
    { cat ground; echo "$dig"; } > alone
    "$PROGRAM" volumes alone "$@"
  done
}

is_slow=false

# Takes a history and the options for `volumes`.
expect_quick() {
  together=$(seconds_for "$PROGRAM" volumes "$@")
  grep -q '^(all) *(total)' out
  alone=$(seconds_for measure_alone "$@")
  echo "$1: $together s, and $alone s alone"
  awk "BEGIN { exit !($together <= 3 * $alone + 0.1) }" || is_slow=true
}

# Takes the checksum of the table that tracing every centimetre through every event gave, and then a
# history and its options.
expect_table() {
  checksum=$1
  shift
  "$PROGRAM" volumes "$@" > out
  [ "$(cksum < out)" = "$checksum" ] || { echo "the table for $* has changed:"; cat out; exit 1; }
}

write_quarry benches '
  for (b = 0; b < 6; b++) oval("b" b, 60 - 10 * b, 70, 0, 0, 200 - 12 * b, 150 - 12 * b, 200)'
expect_table "3708008381 1209" benches --top 86 --cell 20
expect_quick benches --top 86 --cell 4

write_quarry cuts '
  for (z = 60; z >= 30; z -= 10) for (x = 0; x < 300; x += 20) for (y = 0; y < 160; y += 20)
    print "dig cut" z "_" x "_" y, "to", z, "wall 75 around",
      x, y, x + 20, y, x + 20, y + 20, x, y + 20'
expect_table "879062688 60684" cuts --top 76 --cell 10
expect_quick cuts --top 76 --cell 4

write_quarry lifts '
  oval("oval", 36, 70, 0, 0, 100, 75, 200)
  for (lift = 1; lift <= 15; lift++) print "fill oval with spoil" lift, "to", 36 + 2 * lift
  oval("again", 26, 70, 0, 0, 100, 75, 200)'
expect_table "1468784664 1581" lifts --top 82 --cell 10
expect_quick lifts --top 82 --cell 3

# Random quarries, with few digs or many, plain or surveyed, and with all else that leaves the
# ground where it is between them. Each awk has its own rand(), so they're drawn by hand.
for seed in 1 2 3 4 5 6 7 8; do
  write_quarry "random$seed" '
    state = '"$seed"' * 123456789
    digs = draw(5, 60); spread = draw(0, 150); corners = draw(4, 300); lifts = draw(0, 20)
    for (dig = 0; dig < digs; dig++) {
      z = draw(20, 60)
      oval("d" dig, z, draw(50, 90), draw(0, spread), draw(0, spread), draw(10, 50), draw(10, 50),
        corners)
      for (lift = draw(0, lifts); lift > 0; lift--)
        print "fill d" dig, "with spoil to", z += draw(1, 2)
      other = draw(1, 12)
      if (other == 1) print "deposit silt to", draw(20, 70)
      if (other == 2) print "erode to", draw(60, 75)
      if (other == 3)
        print "erode dip", draw(0, 5), "toward", draw(0, 360), "through 0 0", draw(60, 75)
    }'
  expect_quick "random$seed" --top 80 --cell 6
done

if $is_slow; then echo "a quarry took over three times as long as its digs alone"; exit 1; fi
