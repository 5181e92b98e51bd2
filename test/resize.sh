#!/bin/sh
# Runs 100,000 moves and 30,000 resizes through the built program, $PROGRAM, and audits them too.
set -eu

# The box crouches to go under each of 10,000 low roofs, tries to stand there, and stands beyond it.
# If it stood too soon or stayed low, its jumps would disagree with the log.
awk 'function move(dx, dy, end_y) { print "move", dx, dy; x += dx; print x, end_y > "roofs.log" }
BEGIN {
  for (i = 0; i < 10000; i++) {
    print "wall", i * 40, 0, i * 40 + 40, 0
    print "wall", i * 40 + 10, 3, i * 40 + 20, 3
    print "platform", i * 40 + 40, 9, i * 40, 9
  }
  print "box 0 0 2 4"
  for (i = 0; i < 10000; i++) {
    print "resize 5/2 2"
    move(6, -1, 0); move(6, -1, 0)
    print "resize 2 4"
    move(0, 9, 1); move(6, -9, 0); move(6, -1, 0)
    print "resize 2 4"
    move(0, 9, 5); move(4, -9, 0); move(4, -1, 0); move(4, -1, 0); move(4, -1, 0)
  }
}' > roofs
"$PROGRAM" roofs --log roofs.log > out
test "$(grep -c '^resize' out)" = 30000
test "$(grep -c 'is blocked by wall' out)" = 10000
test "$(tail -n 1 out)" = "the log agrees with every move"

{ grep 'is blocked by' out; echo "100000 good, 0 bad, 0 unchecked"; } > expected
"$PROGRAM" roofs --log roofs.log --audit > out
cmp expected out

# With a log that's rounded into the floor, each blocked resize looks for room, and finds none.
awk '{ print $1, $2 ? $2 : -0.000001 }' roofs.log > rounded.log
"$PROGRAM" roofs --log rounded.log --audit --tolerance 0.001 > out
cmp expected out
