#!/bin/sh
# Runs long scenes through the built program, $PROGRAM, and checks where the box should be.
set -eu

# 100,000 steps under gravity, over a floor with 10,000 seams. The log is the walk with no snags.
awk 'BEGIN {
  for (i = 0; i < 10000; i++) print "wall", i * 16, 0, i * 16 + 16, 0
  print "box 0 0 12 24"
  for (i = 1; i <= 100000; i++) { print "move 1.5 -0.35"; print i * 3 "/2", 0 > "walk.log" }
}' > walk
"$PROGRAM" walk --log walk.log > out
test "$(tail -n 1 out)" = "the log agrees with every move"

# Hills make fractions that are hundreds of digits long. A wall at the end makes them whole again.
awk 'BEGIN {
  for (i = 0; i < 200; i++) {
    next_y = i < 199 ? (i * i) % 7 : y
    print "wall", i * 32, y + 0, i * 32 + 32, next_y
    y = next_y
  }
  print "wall 6400 -99 6400 99"
  print "box 0 20 12 24"
  for (i = 0; i < 3000; i++) print "move 3.5 -1.25"
}' > hills
"$PROGRAM" hills > out
grep -q '/[0-9]\{200\}' out
test "$(tail -n 1 out)" = "  ends at (6388, 4)"  # The last floor is at 198 * 198 % 7.
