#!/bin/sh
# Audits 100,000 moves over 10,000 slopes with the built program, $PROGRAM. If the fractions grew,
# as they do without --audit, this would take many minutes.
set -eu

# The game works in floats. It lands on each slope, slides along it, and jumps to the next. The
# slopes are listed out of order. In sunk.log, every tenth position is a little way into the ground.
awk 'function height(i) { return i * i % 19 }
BEGIN {
  for (k = 0; k < 10000; k++) {
    i = k * 7919 % 10000
    print (i % 3 ? "wall" : "platform"), i * 320, height(i), i * 320 + 320, height(i + 1)
  }
  x = 20; y = 40
  print "box", x, y, 12, 24
  for (i = 0; i < 10000; i++) {
    slope = (height(i + 1) - height(i)) / 320
    for (k = 0; k < 10; k++) {
      dx = k < 9 ? 28 + k / 7 : i * 320 + 340 - x
      dy = k == 0 ? -100 : k < 9 ? -10 / 3 : 40
      printf "move %.17g %.17g\n", dx, dy
      x += dx; y += dy
      depth = height(i) + slope * (x + (slope > 0 ? 12 : 0) - i * 320) - y
      if (depth > 0) { x -= depth * slope / (1 + slope * slope); y += depth / (1 + slope * slope) }
      printf "%.17g %.17g\n", x, y > "game.log"
      printf "%.17g %.17g\n", x, (k == 4 ? y - 0.01 : y) > "sunk.log"
    }
  }
}' > slopes
"$PROGRAM" slopes --log game.log --audit --tolerance 1e-6 > out
test "$(cat out)" = "100000 good, 0 bad, 0 unchecked"

# The move after one that's sunk into a wall is unchecked. After one that's sunk into a platform,
# the replay falls through, and so the game's next position is bad too.
code=0
"$PROGRAM" slopes --log sunk.log --audit --tolerance 1e-6 > out || code=$?
test "$code" = 1
test "$(grep -c '(inside wall' out)" = 6666
test "$(grep -c '(past platform' out)" = 3334
test "$(tail -n 1 out)" = "80000 good, 13334 bad, 6666 unchecked"

# Here the slopes are long, so the box is in the rectangle of every one. It slides down one.
awk 'BEGIN {
  for (i = 0; i < 10000; i++) print "wall", 0, i * 50, 1000000, i * 50 + 1000000 + i % 7
  x = 500000; y = 745002  # This is on slope 4900, which is at 45 degrees.
  print "box", x, y, 2, 2
  for (k = 0; k < 100000; k++) {
    dx = k % 11 / 7
    printf "move %.17g -2\n", dx
    x += (dx - 2) / 2; y += (dx - 2) / 2
    printf "%.17g %.17g\n", x, y > "long.log"
  }
}' > long
"$PROGRAM" long --log long.log --audit --tolerance 1e-6 > out
test "$(cat out)" = "100000 good, 0 bad, 0 unchecked"
