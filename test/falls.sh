#!/bin/sh
# Makes moves that are far longer than the way that the box gets, with the built program, $PROGRAM.
# Each run takes a second or two. If the segments beyond the box were looked at, it would take minutes.
set -eu

# The box climbs a tower of 10,000 platforms, and drops 4 units onto each.
awk 'BEGIN {
  for (i = 0; i < 10000; i++) print "platform 0", i * 50, 320, i * 50
  print "box 20 4 12 24"
  for (i = 0; i < 10000; i++) for (k = 0; k < 10; k++) {
    print "move 0", (k ? 6 : -1000000)
    print 20, i * 50 + 6 * k > "tower.log"
  }
}' > tower
timeout 30 "$PROGRAM" tower --log tower.log > out
test "$(tail -n 1 out)" = "the log agrees with every move"
timeout 30 "$PROGRAM" tower --log tower.log --audit --tolerance 1e-6 > out
test "$(cat out)" = "100000 good, 0 bad, 0 unchecked"
