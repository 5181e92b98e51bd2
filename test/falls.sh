#!/bin/sh
# Makes moves that are far longer than the way that the box gets, with the built program, $PROGRAM.
# Each run takes a second or two. If the segments beyond the box were looked at, it would take minutes.
set -eu

# The box climbs a tower of 10,000 platforms, and drops 4 units onto each.
awk 'BEGIN {
  for (i = 0; i < 10000; i++) print "platform 0", i * 50, 320, i * 50
  print "box 20 4 12 24"
  for (i = 0; i < 10000; i++) for (k = 0; k < 10; k++) {
    print "move 0", (k ? 6 : -1000000)
    print 20, i * 50 + 6 * k > "tower.log"
  }
}' > tower
timeout 30 "$PROGRAM" tower --log tower.log > out
test "$(tail -n 1 out)" = "the log agrees with every move"
timeout 30 "$PROGRAM" tower --log tower.log --audit --tolerance 1e-6 > out
test "$(cat out)" = "100000 good, 0 bad, 0 unchecked"

# Fails unless 10,000 far segments, in the file far, cost next to nothing and change nothing.
expect_far_is_free() {
  "$PROGRAM" near > expected
  cat near far > both
  timeout 10 "$PROGRAM" both > out || { echo "too slow: $1"; exit 1; }
  cmp expected out
}

# The box goes to and fro between two walls that are square to its direction. Behind each are solid
# walls, or platforms that it would pass through. The gap is either tiny or wider than all of them.
for direction in "1 0" "0 1" "1 1" "1 -1" "1000 1" "-3 7"; do
  for rest in "wall 4 1e12" "platform 4 1e30" "wall 100000000 1e30" "platform 100000000 1e12"; do
    echo "$direction $rest" | awk '
      function across(kind, at, side, file) {
        printf "%s %.0f %.0f %.0f %.0f\n", kind, side * (at * $1 - 1e6 * $2), \
          side * (at * $2 + 1e6 * $1), side * (at * $1 + 1e6 * $2), side * (at * $2 - 1e6 * $1) > file
      }
      {
        print "box 0 0 2 2" > "near"
        for (side = -1; side <= 1; side += 2) {
          across("wall", $4, side, "near")
          for (i = 1; i <= 5000; i++) across($3, $4 + 50 * i, side, "far")
        }
        for (i = 0; i < 4000; i++) {
          side = i % 2 ? 1 : -1
          print "move", side * $1 substr($5, 2), side * $2 substr($5, 2) > "near"
        }
      }'
    expect_far_is_free "$direction $rest"
  done
done

# The box meets a ledge corner to corner, and slides along it to a wall. The slide that it doesn't
# take is straight down, through platforms.
awk 'BEGIN {
  print "wall 0 0 9 0\nwall 9 0 9 9\nbox -3 1 2 2"
  for (i = 0; i < 2000; i++) print "move 1000000 -1000000\nmove -10 1"
  for (i = 1; i <= 10000; i++) print "platform 9", -50 * i, -9, -50 * i > "far"
}' > near
expect_far_is_free "a slide that isn't taken"
