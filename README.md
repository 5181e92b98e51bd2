# slide

slide is a command for game programmers whose characters snag on seams or pass through walls. You
give it a level of walls, slopes and one-way platforms, a box, and the moves that your game
attempted. It works out exactly where the box should go, finding each impact as a fraction of a
move and sliding along what was hit. If you also give it your game's log of positions, it tells you
which moves the game got wrong.

## Checking your game
**If your game works in floats, as most do, use `--audit` with a `--tolerance`.** An audit replays
each move from where your game was, so rounding doesn't pile up and one bug doesn't hide the next.

First write your level and moves as a scene. This one is examples/ramp.txt:

    wall 0 0 8 0          # a floor in two pieces
    wall 8 0 16 0
    wall 16 0 24 4        # a ramp
    platform 14 8 24 8    # solid from above
    box 0 1 2 2
    move 9 -3             # land, and slide over the seam
    move 9 -1             # run up the ramp
    move 0 12             # jump through the platform
    move 0 -1000000       # and fall back on it

Then have your game log the box's position after each move. The game that wrote examples/floats.log
has a little rounding, and fell through the platform in its last move:

    9 0
    17.200001 1.5999999
    17.200001 13.6
    17.200001 1.5999999

Build the program and run the audit, from the top of this project:

    stet build
    tmp/main examples/ramp.txt --log examples/floats.log --audit --tolerance 0.001

It lists the one bad move, and exits with 1:

    move 4 by (0, -1000000) from (17200001/1000000, 68/5)
      t=7/1250000 at (17200001/1000000, 8) hits platform 4 facing (0, 1), with (0, 0) left
      ends at (17200001/1000000, 8)
      LOG DISAGREES (past platform 4): its line 4 has (17.200001, 1.5999999), which is off by about (0, -6.4000001)
    3 good, 1 bad, 0 unchecked

`t` is the fraction of the whole move at which the box hits something. A segment's number is its
line in the scene, and `facing` is the direction in which it pushes the box. To see decimals in
place of fractions, add `--decimals 3`.

A move's start and its end are both rounded, so allow twice the log's rounding as the tolerance, and
a little more on slopes.

## Seeing the exact run
Without `--audit`, the program plays the whole scene exactly, and prints every contact. It needs no
log, but if you give it one, it flags the first move at which that disagrees. That suits a game
whose arithmetic is exact, like the one that wrote examples/ramp.log.

    tmp/main examples/ramp.txt --log examples/ramp.log

That game fell through the platform too, so the program prints:

    start at (0, 1)
    move 1 by (9, -3)
      t=1/3 at (3, 0) hits wall 1 facing (0, 1), with (6, 0) left
      ends at (9, 0)
    move 2 by (9, -1)
      t=0 at (9, 0) hits wall 2 facing (0, 1), with (9, 0) left
      t=5/9 at (14, 0) hits wall 3 facing (-1, 2), with (16/5, 8/5) left
      ends at (86/5, 8/5)
    move 3 by (0, 12)
      ends at (86/5, 68/5)
    move 4 by (0, -1000000)
      t=7/1250000 at (86/5, 8) hits platform 4 facing (0, 1), with (0, 0) left
      ends at (86/5, 8)
      LOG DISAGREES: its line 4 has (17.2, 1.6), which is off by about (0, -6.4)
    the log first disagrees at move 4

## Input
The scene is read from the file that you name, or else from standard input. In it and in the log,
`#` starts a comment. The log is judged as it is once the whole scene has arrived, so
`game | tmp/main --log game.log` checks the log that this run of the game wrote.

| Line | Meaning |
|-|-|
| `wall X1 Y1 X2 Y2` | This is a segment at any angle that's solid from every side. |
| `platform X1 Y1 X2 Y2` | This is a one-way segment. Drawn from low x to high x, it's solid from the side with greater y. In general that's on the left as you go along it, with y up. Swap its ends to flip it. |
| `box X Y WIDTH HEIGHT` | This is the box, which doesn't rotate. Its position is its corner with the least x and y. |
| `move DX DY` | This is an attempted move. There's no gravity or momentum but what you put in the moves. |
| `resize WIDTH HEIGHT` | This gives the box a new size for the moves after it, if there's room. The `box` line gives the starting size, wherever it's written. |

Segments have whole 64-bit coordinates. Other numbers can be any size, written as `7`, `-7/2`, `3.5`
or `35e-1`, and are read exactly.

| Option | Meaning |
|-|-|
| `--log FILE` | This checks a game's log, which has a line `X Y` for the position after each move. |
| `--audit` | This replays each move from where the game was, and lists only the bad ones and any blocked resizes. It needs `--log`. |
| `--tolerance DISTANCE` | This lets the log be this far off on each axis. It's 0 by default, so give one if your game uses floats. |
| `--decimals N` | This prints numbers rounded to N places. The work is still exact. |

The exit code is 0 if all is well, 1 if the log disagrees, 2 if the input is bad, and 3 if output
was lost. A closed pipe, as with `| head`, ends the program quietly with 141.

## How the box moves
- A contact is motion into a surface. Touching one, or moving along it, isn't a contact.
- At a contact, the box loses the part of its remaining motion that goes into the surface. If it
  hits several at once, it takes the longest slide along one of them that goes into nothing, or the
  more level one in a tie. If there's none, it stops.
- A platform blocks a box that meets its solid face. A box that's partway through carries on.
- The top of a one-way ramp holds a box that comes down on it, from any direction. The same goes
  upside down, for a ramp that's solid from below.
- A tip pushes sideways only if its platform is steeper than 45 degrees, the push is toward the
  solid side, and the box is crossing the platform's line from that side.

## Crouching and standing
Moves and resizes happen in the order written. A resize isn't a move, so it has no number and no
position in the log. It never changes the box's position, and prints one line:

    resize to (2, 2) at (6, 0)
    resize to (2, 4) at (10, 0) is blocked by wall 2, so the size stays (2, 2)

A resize is blocked if a wall would be inside the box, or if the box would grow into a platform's
solid face or a ramp's top, as it would by widening on a one-way ramp that rises to the right. It
can grow through a platform from the open side, or over an end. It shrinks first, and then its width
and height grow together. A blocked resize isn't an error, and isn't tried again after later moves,
so write another where your game does stand up.

## How an audit works
A move is **good** if its logged position is within the tolerance of its replay's end, on each axis,
and otherwise it's **bad**. The exit code is 1 if a move is bad, or if the log has extra positions.
In that case, `the log goes on at its line L` names the first of them. An error that's within the
tolerance in each move isn't noticed as it adds up, unless it takes the box through a wall or a
platform.

**Where a replay starts.** The first replay starts at the scene's box.
- After a good move, the box makes one unprinted ordinary move, from the replay's end to the logged
  position, and starts wherever that ends. So rounding never sinks it into a floor.
- After any other move, it starts at the position that's nearest the logged one, is within the
  tolerance of it, and has no segment inside the box, or failing that, no wall. Nearest is by
  straight-line distance, and ties go to greater y and then lesser x. A platform that's inside the
  box at every position within the tolerance doesn't count, and for this, platforms that join at a
  seam are one.
- If there's none, or the logged position is missing or isn't finite, the next move is
  **unchecked**. It's neither replayed nor listed.

**Resizes.** That start is found at the size of the move before, and then any resizes follow. If
there's no start, they all take effect. Rounding could block one that only just fits, so:
- If a resize is blocked, the audit finds a start as after a bad move, from the last move's logged
  position, but at the new size. The box makes one unprinted ordinary move toward it, at its old
  size, and tries the resize again where that ends.
- That's skipped before the first move, and while every logged position so far has been exactly its
  replay's end.
- If it's skipped, finds no start or is blocked too, the box stays as it was before the first try.
  The audit prints that try's `is blocked by` line in its turn, which changes neither the counts nor
  the exit code. Other resizes aren't printed.

A log has no sizes, so **within the tolerance of fitting, the box's size is a guess.** If your game
stayed crouched where it very nearly had room, the audit may judge it as standing.

**What went wrong.** A bad move gets the first of these that fits.

| Kind | Meaning |
|-|-|
| `no position` | The logged position is missing or isn't finite. |
| `inside wall N` | The box has some wall inside it at every position within the tolerance. N is the lowest wall that's inside it at the logged position. |
| `stopped short` | The logged position is within the tolerance of a point on the replay's path, including its start. |
| `past wall N`, `past platform N` | The logged position is strictly behind a contact, along the facing of a segment that it lists, as is every position within the tolerance. The earliest contact is taken, and then the lowest N. |
| `off course` | The logged position is anywhere else. |

## Limits
- **A `box` line that's rounded into a platform starts across it,** and nothing warns you. So an
  audit can pass a game that falls through that platform, and flag one that stays on it. On
  `platform 0 0 30 10`, `box 2 1.3333333 2 2` starts across the ramp, and 1.3333334 starts above it.
- **A resize takes effect wherever an audit has no position,** even under a low roof. So one NaN in
  the log can leave the box's size wrong from then on, and then good moves can be flagged.
- **A resize is blocked whole.** The box keeps both its width and its height, so a roll that can't
  widen, beside a wall or on a rising slope, doesn't get lower either.
- **A box can get into a platform at its end, and then go through it.** It can grow over the end,
  even one that has just stopped it. It can also enter a ramp's low end, even where another platform
  meets it, unless the ramp is steep and the box is heading into its face. So `box 0 1.9 2 4` enters
  `platform 4 2 14 7` on `move 4 0`, and can then fall through.
- **Where y points down, a box on the floor has to move up before it can stand.** It grows toward
  greater y, so the floor blocks it. Put that move before the resize, and log it like any other.
- **One fast move round a fine curve is slow,** and prints nothing until it has ended. "Speed" has
  the timings.
- **A log with `-1.#IND00e+000` or its like is refused,** with exit code 2, so none of its moves is
  checked. Older Visual C++ prints a NaN that way with `%e`. The error names the line.

## Speed
An audit of a log of floats keeps its fractions short, so its time grows in step with the moves. In
an exact run, each change of slope can lengthen the fractions, and long ones are slow. Twice as long
a run over slopes takes about six times as long, even with `--decimals`.

| The work | Seconds, roughly |
|-|-|
| An audit of 100,000 moves over 10,000 slopes | 3 |
| The same, if the slopes all cross the level at random | 15 |
| An audit's restart that has to find its way out of a thicket of 10,000 segments | 4 |
| An exact run of 100,000 moves over 10,000 flat segments | 2 |
| An exact run of 10,000 moves over 1,000 random slopes, which ends with thousands of digits | 3 |
| One move of a billion units that laps a round room of 64 walls | 11 |
| One fast move round a curve of 1,000 walls | 2 |
| The same, round a curve of 2,000 walls | 12 |

A move is slower if there are many segments in the rectangle that it sweeps before it's stopped.
Those that are far beyond, in any direction, cost next to nothing, with or without `--audit`. A
restart is slower if the tolerance is wide enough to span many segments.

## What's proved
The compiler proves these rules. They hold for every level, box and speed, from the numbers that
were read to those that are about to be printed. A move's path is the straight lines that join its
start, its contacts and its end.

These rules are about moves and resizes:
- **The box never passes through a wall.** No point of any wall is ever inside the box on its path,
  and a move keeps the box's size.
- **A resize never moves the box, or leaves a wall inside it.** The box gets the new size unless
  it's blocked as "Crouching and standing" says, and then it's left as it was.
- **The box never falls through a platform's solid face or a ramp's top.** Once it touches either
  from outside, it doesn't go on into that platform along that line of its path. A seam in a ramp
  isn't a top. The box can still enter at an end, by moving or by growing, and then fall through.
- **A platform blocks only a box that comes from its solid side, or lands on it.** The box has to be
  right against its solid face, or a tip that pushes that way. A landing is a fall from wholly above
  a platform that's solid from above, or the same upside down.
- **The box stops at the earliest contact, and no sooner.** It follows each motion up to the first
  moment that a solid side blocks it, or else to the end. What blocks it is touching it, with no
  gap, and would be inside it if it went any further.
- **It loses only its motion into the surface.** It takes the best slide that nothing blocks, as
  "How the box moves" says, and stops only if there's none.
- **A seam never stops a slide.** This is proved for a box that's wholly on one side of a line of
  segments. None of them blocks motion along the line or away from it, and a box that lands on them
  and touches nothing else keeps all of its motion along it. Other seams are only tested.
- **A contact is a true account.** Its time is the exact fraction of the whole move, and is later
  than the contact before. It lists just the segments that hold the box, once each and in order, and
  each `facing` is a direction in which that segment pushes.
- **Every move comes to an end.** That sets no useful limit on how long it takes.
- **The verdict on a log is right,** without `--audit`. The moves and resizes are made in order,
  each from where the last left the box. The verdict names the first move whose position is missing,
  isn't finite or is beyond the tolerance. The log agrees if there's no such move and it has no
  extra position.

These rules are about an audit:
- **A game can't creep through a wall or a platform unnoticed, at the size that the audit gives the
  box.** If no move is bad, there's one legal path from the scene's box that makes the scene's moves
  and resizes in order, and on it each move ends within the tolerance of its logged position. The
  path may have one extra move after each of the scene's, and one before each resize. That those
  only head for the logged position, or for room near it, and so are short, is only tested.
- **A resize gives the box its new size, or is blocked just as in a plain run.** A blocked one
  leaves the box as it was before the first try. That it's then printed is only tested.
- **A replay never starts with a wall inside the box, or passes through one,** whatever the log
  holds, and only a resize changes the box's size. After a bad or unchecked move, that's because
  each position is checked before it's used.
- **A replayed move is good just if its logged position is within the tolerance of its end.** An
  exact position is good at any tolerance, and at tolerance 0 no other is. This is proved of one
  replay at a time. That each move gets the right replay, and is counted and listed as that replay
  found it, is only tested.

The claims are on `move` in src/slide.stet, `first_hit` in src/sweep.stet, `block_is_real` in
src/touch.stet, `attempt` in src/resize.stet, `play` in src/report.stet, and `run`, `replay` and
`fit` in src/audit.stet. They rely on the big-number library's claims. Its common divisors aren't
proved, so each division by one is checked at run time to leave no remainder.
The proofs don't rule out a crash, such as from that check or from running out of memory.

## What's only tested
Tests check the following on many cases, but nothing proves it for all of them.
- Cutting segments into pieces changes no contact and no position over a whole run, even in a corner
  or on a platform that the box is partway through.
- A seam never decides whether a resize is blocked, and the lowest line that blocks one is the one
  named. A box that rests on a platform's face, away from its ends, can't get past it by resizing.
- The hidden sides of square and sloped tiles never change where the box goes.
- The proved rules are the ones that were meant, such as which tips are solid. Random crowded levels
  are compared with a slow model that shares no code, down to each contact's segments and facings.
- An audit follows "How an audit works" in where it restarts, which platforms it then leaves out,
  which moves are unchecked and each bad move's kind. It also makes each resize in its turn after a
  bad move, and tries a blocked one again when and where it should. Random audits are compared with
  a slow model that tries every candidate.
- Segments far beyond where the box is stopped cost next to nothing.
- Over a whole run, an exact log has no bad move, and at tolerance 0 the first bad move is the one
  that's flagged without `--audit`. Just the step from one move to the next is proved.
- The right `facing` is given when a segment's end pushes the box's corner in two directions.
- The files and their numbers are read correctly, and the report is printed correctly, in lowest
  terms or rounded. That includes when the log is read, where lines end, where the flag is printed,
  the log's line numbers and the exit code.

To check all of this yourself, run `stet prove --thorough` and `stet test --thorough --scripts`.
`stet test --for 5m` tries new random levels. NOTES.md lists the rules that must always hold, and
the finer ones that this page leaves out.
