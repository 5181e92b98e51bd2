# slide

Moves a box through a level of walls, slopes and one-way platforms. It finds each impact as an exact
fraction of a step, slides along what was hit, and flags the first move at which a game's log
disagrees. Use it as a reference when a character snags on a seam or passes through a wall.

    stet build
    tmp/main examples/ramp.txt --log examples/ramp.log

That reads this scene:

    wall 0 0 8 0          # a floor in two pieces
    wall 8 0 16 0
    wall 16 0 24 4        # a ramp
    platform 14 8 24 8    # solid from above
    box 0 1 2 2
    move 9 -3             # land, and slide over the seam
    move 9 -1             # run up the ramp
    move 0 12             # jump through the platform
    move 0 -1000000       # and fall back on it

The game in examples/ramp.log fell through the platform, so it prints:

    start at (0, 1)
    move 1 by (9, -3)
      t=1/3 at (3, 0) hits wall 1 facing (0, 1), with (6, 0) left
      ends at (9, 0)
    move 2 by (9, -1)
      t=0 at (9, 0) hits wall 2 facing (0, 1), with (9, 0) left
      t=5/9 at (14, 0) hits wall 3 facing (-1, 2), with (16/5, 8/5) left
      ends at (86/5, 8/5)
    move 3 by (0, 12)
      ends at (86/5, 68/5)
    move 4 by (0, -1000000)
      t=7/1250000 at (86/5, 8) hits platform 4 facing (0, 1), with (0, 0) left
      ends at (86/5, 8)
      LOG DISAGREES: its line 4 has (17.2, 1.6), which is off by about (0, -6.4)
    the log first disagrees at move 4

`t` is a fraction of the whole move. A segment's number is its line in the scene, and `facing` is
the direction in which it pushes the box.

## Input
The scene is a file, or standard input. In it and in the log, `#` starts a comment. The log is judged
as it is once the whole scene has arrived, so `game | tmp/main --log game.log` checks this run's.

| Line | Meaning |
|-|-|
| `wall X1 Y1 X2 Y2` | A segment at any angle that's solid from every side. |
| `platform X1 Y1 X2 Y2` | A one-way segment. Drawn from low x to high x, it's solid from the side with greater y. In general that's on the left as you go along it, with y up. Swap its ends to flip it. |
| `box X Y WIDTH HEIGHT` | The box, which doesn't rotate. Its position is its corner with the least x and y. |
| `move DX DY` | An attempted move. There's no gravity or momentum but what you put in the moves. |
| `resize WIDTH HEIGHT` | A new size for the box, if there's room, for the moves after it. The `box` line gives the starting size, wherever it's written. |

Segments have whole 64-bit coordinates. Other numbers can be any size, written as `7`, `-7/2`, `3.5`
or `35e-1`, and are read exactly.

| Option | Meaning |
|-|-|
| `--log FILE` | Checks a game's log, which has a line `X Y` for the position after each move. |
| `--audit` | Replays each move from where the game was, and lists only the bad ones and any blocked resizes. It needs `--log`. |
| `--tolerance DISTANCE` | Lets the log be this far off on each axis. It's 0 by default, so give one if your game uses floats. |
| `--decimals N` | Prints numbers rounded to N places. The work is still exact. |

The exit code is 0, or 1 if the log disagrees, 2 for bad input and 3 if output was lost. A closed
pipe, as with `| head`, ends it quietly with 141.

## Crouching and standing
Moves and resizes happen in the order written. A resize isn't a move, so it has no number and no
position in the log. It never changes the box's position, and prints one line:

    resize to (2, 2) at (6, 0)
    resize to (2, 4) at (10, 0) is blocked by wall 2, so the size stays (2, 2)

A resize is blocked if a wall would be inside the box, or if the box would grow into a platform's
solid face or a ramp's top, as it would by widening on a one-way ramp that rises to the right. It
can grow through a platform from the open side, or over an end. It shrinks first, and then its width
and height grow together. A blocked resize isn't an error, and isn't tried again after later moves,
so write another where your game does stand up.

## Auditing a log
A game's rounding piles up against the exact run, and one bug hides all that follow it. So `--audit`
replays each move from where the game was. A move is **good** if its logged position is within the
tolerance of its replay's end, on each axis, and otherwise **bad**.

    $ tmp/main examples/ramp.txt --log examples/ramp.log --audit
    move 4 by (0, -1000000) from (86/5, 68/5)
      t=7/1250000 at (86/5, 8) hits platform 4 facing (0, 1), with (0, 0) left
      ends at (86/5, 8)
      LOG DISAGREES (past platform 4): its line 4 has (17.2, 1.6), which is off by about (0, -6.4)
    3 good, 1 bad, 0 unchecked

The exit code is 1 if a move is bad, or if the log has extra positions. Then
`the log goes on at its line L` names the first.

**Where a replay starts.** The first starts at the scene's box.
- After a good move, the box makes one unprinted ordinary move, from the replay's end to the logged
  position, and starts wherever that ends. So rounding never sinks it into a floor.
- After any other move, it starts at the position that's nearest the logged one, is within the
  tolerance of it, and has no segment inside the box, or failing that, no wall. Nearest is by
  straight-line distance, and ties go to greater y and then lesser x. A platform that's inside the
  box at every position within the tolerance doesn't count, and for this, platforms that join at a
  seam are one.
- If there's none, or the logged position is missing or isn't finite, the next move is
  **unchecked**. It's neither replayed nor listed.

**Resizes.** That start is found at the size of the move before, and then any resizes follow. If
there's no start, they all take effect. Rounding could block one that only just fits, so:
- If a resize is blocked, the audit finds a start as after a bad move, from the last move's logged
  position, but at the new size. The box makes one unprinted ordinary move toward it, at its old
  size, and tries the resize again where that ends.
- That's skipped before the first move, and while every logged position so far has been exactly its
  replay's end.
- If it's skipped, finds no start or is blocked too, the box stays as it was before the first try.
  The audit prints that try's `is blocked by` line in its turn, which changes neither the counts nor
  the exit code. Other resizes aren't printed.

A log has no sizes, so **within the tolerance of fitting, the box's size is a guess.** If your game
stayed crouched where it very nearly had room, the audit may judge it as standing.

**What went wrong.** A bad move gets the first of these that fits.

| Kind | The logged position |
|-|-|
| `no position` | Is missing or isn't finite. |
| `inside wall N` | Has some wall inside the box, as does every position within the tolerance. N is the lowest that's inside at the logged one. |
| `stopped short` | Is within the tolerance of a point on the replay's path, including its start. |
| `past wall N`, `past platform N` | Is strictly behind a contact, along the facing of a segment that it lists, as is every position within the tolerance. The earliest contact is taken, and then the lowest N. |
| `off course` | Is anywhere else. |

A move's start and its end are both rounded, so allow twice the log's rounding as the tolerance, and
a little more on slopes. An error that's within the tolerance in each move isn't noticed as it adds
up, unless it takes the box through a wall or a platform.

An audit of a log of floats keeps its fractions short, so its time grows in step with the moves.
100,000 moves over 10,000 slopes take about 3 seconds, or 15 if the slopes all cross the level at
random. A move is slower if there are many segments in the rectangle that it sweeps before it's
stopped, but those far beyond cost next to nothing, in a plain run too. A restart is slower if the
tolerance is wide enough to span a thicket of segments, and takes 4 seconds to find its way out of
10,000.

## How the box moves
- A contact is motion into a surface. Touching one, or moving along it, isn't a contact.
- At a contact, the box loses the part of its remaining motion that goes into the surface. If it
  hits several at once, it takes the longest slide along one of them that goes into nothing, or the
  more level one in a tie. If there's none, it stops.
- A platform blocks a box that meets its solid face. A box that's partway through carries on.
- The top of a one-way ramp holds a box that comes down on it, from any direction. The same goes
  upside down, for a ramp that's solid from below.
- A tip pushes sideways only if its platform is steeper than 45 degrees, the push is toward the
  solid side, and the box is crossing the platform's line from that side.

Each change of slope can lengthen the fractions, and long ones are slow. 100,000 moves over 10,000
flat segments take about 2 seconds. 10,000 moves over 1,000 random slopes take 3, and end with
thousands of digits. A move of a billion units that laps a round room of 64 walls takes 11. Twice
as long a run over slopes takes about six times as long, even with `--decimals`, and a move prints
nothing until it has ended.

## What's proved
These hold for every level, box and speed, from the numbers that were read to those that are about
to be printed. A move's path is the straight lines that join its start, its contacts and its end.

For moves and resizes:
- **The box never passes through a wall.** No point of any wall is ever inside the box on its path,
  and a move keeps the box's size.
- **A resize never moves the box, or leaves a wall inside it.** The box gets the new size unless
  it's blocked as "Crouching and standing" says, and then it's left as it was.
- **The box never falls through a platform's solid face or a ramp's top.** Once it touches either
  from outside, it doesn't go on into that platform along that line of its path. A seam in a ramp
  isn't a top. The box can still enter at an end, by moving or by growing, and then fall through.
- **A platform blocks only a box that comes from its solid side, or lands on it.** The box has to be
  right against its solid face, or a tip that pushes that way. A landing is a fall from wholly above
  a platform that's solid from above, or the same upside down.
- **The box stops at the earliest contact, and no sooner.** It follows each motion up to the first
  moment that a solid side blocks it, or else to the end. What blocks it is touching it, with no
  gap, and would be inside it if it went any further.
- **It loses only its motion into the surface.** It takes the best slide that nothing blocks, as
  "How the box moves" says, and stops only if there's none.
- **A seam never stops a slide.** This is proved for a box that's wholly on one side of a line of
  segments. None of them blocks motion along the line or away from it, and a box that lands on them
  and touches nothing else keeps all of its motion along it. Other seams are only tested.
- **A contact is a true account.** Its time is the exact fraction of the whole move, and is later
  than the contact before. It lists just the segments that hold the box, once each and in order, and
  each `facing` is a direction in which that segment pushes.
- **Every move comes to an end.** That sets no useful limit on how long it takes.
- **The verdict on a log is right,** without `--audit`. The moves and resizes are made in order,
  each from where the last left the box. The verdict names the first move whose position is missing,
  isn't finite or is beyond the tolerance. The log agrees if there's no such move and it has no
  extra position.

For an audit:
- **A game can't creep through a wall or a platform unnoticed, at the size that the audit gives the
  box.** If no move is bad, there's one legal path from the scene's box that makes the scene's moves
  and resizes in order, and on it each move ends within the tolerance of its logged position. The
  path may have one extra move after each of the scene's, and one before each resize. That those only
  head for the logged position, or for room near it, and so are short, is only tested.
- **A resize gives the box its new size, or is blocked just as in a plain run.** A blocked one
  leaves the box as it was before the first try. That it's then printed is only tested.
- **A replay never starts with a wall inside the box, or passes through one,** whatever the log
  holds, and only a resize changes the box's size. After a bad or unchecked move, that's because
  each position is checked before it's used.
- **A replayed move is good just if its logged position is within the tolerance of its end.** An
  exact position is good at any tolerance, and at tolerance 0 no other is. This is proved of one
  replay at a time. That each move gets the right replay, and is counted and listed as that replay
  found it, is only tested.

The claims are on `move` in src/slide.stet, `first_hit` in src/sweep.stet, `block_is_real` in
src/touch.stet, `attempt` in src/resize.stet, `play` in src/report.stet, and `run`, `replay` and
`fit` in src/audit.stet. They rely on the big-number library's claims. Its common divisors aren't
proved, so each division by one is checked at run time to leave no remainder.
The proofs don't rule out a crash, such as from that check or from running out of memory.

## What's only tested
- That cutting segments into pieces changes no contact and no position over a whole run, even in a
  corner or on a platform that the box is partway through.
- That a seam never decides whether a resize is blocked, that a box that rests on a platform's face,
  away from its ends, can't get past it by resizing, and that the lowest line that blocks a resize
  is the one named.
- That the hidden sides of square and sloped tiles never change where the box goes.
- That the proved rules are the ones that were meant, such as which tips are solid. Random crowded
  levels are compared with a slow model that shares no code, down to each contact's segments and
  facings. `stet test --for 5m` tries new ones.
- That an audit's restart is the nearest clear position within the tolerance, which platforms it
  leaves out, which moves are unchecked, that each resize is made in its turn after a bad move, when
  and where a blocked one is tried again, and each bad move's kind. Random audits are compared with a
  slow model that tries every candidate.
- That segments far beyond where the box is stopped cost next to nothing.
- That over a whole run, an exact log has no bad move, and that at tolerance 0 the first bad move is
  the one flagged without `--audit`. Just the step from one move to the next is proved.
- Which `facing` is given when a segment's end pushes the box's corner in two directions.
- Reading the files and their numbers, and printing the report, in lowest terms or rounded. That
  includes when the log is read, where lines end, where the flag is printed, the log's line numbers
  and the exit code.
