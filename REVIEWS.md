# Reviews
Each describes the program as it then was. Both bugs have since been fixed, as have gaps 1 and 5 of
the second review, and gaps 1 and 6 of the first.

## 2027-01-07, a second review, at 3521258
One new bug was found, and it's about speed. No new wrong answer was found. The code hasn't changed
since the review below, so its bug is still open.

### What I tried
- 300 runs of 250 float moves over hills and level platforms, half of them with changes of height,
  against an exact model that I wrote in Python. Every time, position and remaining motion matched,
  with denominators of up to 1,800 digits, and at 0, 1, 3 and 255 decimals. Each run's log, rounded
  to floats, passed its audit.
- 2,500 restarts after a resize, in crowded levels, against a search of every candidate. All matched.
- The ticket's promise for scenes with no resize, against a build of 2130f58. 150 scenes with damaged
  logs gave the same reports, plain and audited, and 100,000 moves took the same time.
- Tall levels, a speed that decays to 2.5e-323, errors at the ends of a float's range, 30 odd
  spellings of numbers, and files that are empty, doubled, in UTF-16 or still being written.

### Bug 1: long falls in a tall level take minutes, though each lands at once
The box climbs a tower of 10,000 level platforms. It drops onto each with README.md's own
`move 0 -1000000`, and lands after 4 units.

    awk 'BEGIN {
      for (i = 0; i < 10000; i++) print "platform 0", i * 50, 320, i * 50
      print "box 20 4 12 24"
      for (i = 0; i < 10000; i++) for (k = 0; k < 10; k++) {
        print "move 0", (k ? 6 : -1000000)
        print 20, i * 50 + 6 * k > "tower.log"
      }
    }' > tower.txt
    tmp/main tower.txt --log tower.log --audit --tolerance 1e-6

It should take seconds. The audit's ticket asks that for 100,000 moves over 10,000 slopes, and
README.md gives about 2 seconds for a plain run of as many over 10,000 flat segments.

The verdict was right, but took **212 s**, or 214 s without `--audit`. With -100 in place of
-1000000, the box takes the same path and meets the same platforms, and either run takes **0.7 s**.

README.md does say that a move is slower if there are many segments in the rectangle that it sweeps.
I count it because it's 300 times slower, for platforms that the box never reaches. Nor is it one of
the long exact runs that the owner accepted, since every position is a whole number.

### Named gaps, for the owner to decide
None of these breaks a written rule. The audits are at `--tolerance 0.001`.

1. **Under a second platform, one bad move can make every later move bad.** Take
   `platform 0 0 99 0`, `platform 0 3 99 3`, `box 0 0 2 4` and four of `move 2 -1`. The game snags
   once, and logs x as 1, 3, 5 and 7. With y as 0, that's `3 good, 1 bad`. With y as -0.000001, it's
   `0 good, 4 bad`, since no restart is clear of both platforms, and so each replay falls through
   the floor. If the game does fall through after its snag, to y of -1, -2 and -3, those moves are
   good. Without the snag, the same rounding does no harm.
2. **A `box` line that's rounded into a platform reverses an audit's verdict.** Take
   `platform 0 0 30 10`, `box 2 1.3333333 2 2` and `move 3 -1`. A game that falls through the ramp,
   to `5 0.3333333`, gets `1 good` and exit 0. One that walks up it, to `4.4 2.1333333`, is flagged.
   With 1.3333334 both verdicts are right. Nothing says that the box starts across a platform,
   though with a wall the scene is refused.
3. **The box goes right through a closed shape of platforms that are all solid from outside.** With
   `platform 0 10 10 20`, `platform 10 20 20 10`, `platform 20 10 10 0` and `platform 10 0 0 10`,
   `box -5 9 2 2` and `move 40 0` end at (35, 9) with no contact. The owner kept the rule for a
   ramp's low end, but this end is joined to another platform.
4. **Where y points down, a box on the floor can't stand up.** With `wall 0 10 30 10` and
   `box 0 8 2 2`, `resize 2 4` is blocked by the floor. The game has to move up before it resizes,
   and log that move. README.md doesn't say so.
5. **`game | tmp/main --log game.log` can judge the last run's log.** The log is read before the
   scene has arrived. A game that wrote a wrong log, and then printed its scene, got
   `the log agrees with every move` from the old file.

## 2027-01-07, at fdc4fc9
One bug was found, in an audit with resizes. None was found in a plain run.

### What I tried
- 24,000 random crowded worlds with resizes, through the built program. Cutting and shuffling the
  segments changed no path, blocked resize or audit of a damaged log. Nor did scaling or shifting a
  world to the ends of 64 bits change a path. No exact log had a bad move, and nothing crashed.
- Odd numbers, NaNs, options and line ends, a log that's cut short, a closed output, and the
  program piped into itself.
- A million moves (16 s), a million segments (3 s), 100,000 resizes to different floats (4 s), a
  number of 180,000 digits, and restarts inside 10,000 tile sides (2 s at the widest tolerance).
- The gaps that README.md and NOTES.md name. Those that could hurt a user are below.

### Bug 1: rounding within the tolerance makes an audit pass a game that goes through a wall
The box stands up in a corridor of just its height, and walks at a wall that hangs at head height.

    wall 0 0 30 0
    wall 0 4 10 4
    wall 14 2 14 9
    box 0 0 2 1
    move 2 0
    resize 2 4
    move 20 0

Run it with `--log game.log --audit --tolerance 0.001`. Each log has two lines.

| The log | The right answer | What the program did |
|-|-|-|
| `2 0.000001`, `22 0` | Move 2 is bad, `past wall 3`, with exit 1. | `2 good, 0 bad, 0 unchecked`, with exit 0. |
| `2 0.000001`, `12 0` | Both moves are good, with exit 0. | Move 2 `ends at (22, 1/1000000)` and is `stopped short`, with exit 1. It's the same at tolerance 0.5. |

So the game that goes through the wall passes, and the one that stops at it is flagged. Neither
report mentions a resize. The first log is flagged without `--audit`, and by an audit too if its
first line is `2 0`. The only difference is a thousandth of the tolerance, as a float game or one
that hovers just over its floor would log.

Rule 7 in NOTES.md says that a game can't get through a wall unnoticed, and the ticket says that
each move is judged at the size that the box then has. README.md does say that a log's rounding can
block a resize that only just fits, and the proved path exists, for a box that stayed crouched. But
the owner accepted only that an audit may flag a log that agrees, with the tolerance as the remedy.
Here it misses a real fault without warning, and a wider tolerance doesn't clear the false one.

### Named gaps, for the owner to decide
1. **An audit never says that a resize was blocked.** Take `wall 0 0 30 0`, `wall 8 3 14 3`,
   `box 0 0 2 2`, `move 10 0`, `resize 2 4`, `move 1 0`, and the log `10 0`, `11 0`. It gives
   `2 good` and exit 0, even if the game did stand up into the roof. Later moves are judged crouched.
2. **One missing position can leave an audit with the wrong size from then on.** Add `move 9 0` and
   `move -20 0` to that scene, and `20 0` and `0 0` to its log, and it has 4 good moves. Change the
   log's first line to `nan 0`, and the resize takes effect under the roof. Then move 4, which is
   right, is reported as `past wall 2`.
3. **A roll that's blocked in width doesn't get lower either.** `box 0 0 2 4` keeps all of its size
   on `resize 3 2` if it's against a wall on its right, or rests on any slope that rises to the right,
   even `wall 0 0 1000 1`. It then snags on roofs that the game rolls under.
4. **A resize can take the box through a platform that has just stopped it.** With
   `platform 4 2 6 12` and `box 0 0 2 4`, `move 4 0` is stopped by the tip at (2, 0). After
   `resize 3 4`, `move 9 0` goes right through. Two resizes do the same at a face, near its end:
   `platform 10 3 10 10`, `box 0 0 2 4`, `move 20 0`, `resize 6 2`, `resize 6 4` and `move 20 0` end
   at (28, 0).
5. **One fast move round a fine curve takes minutes.** With `wall 1000i i² 1000(i+1) (i+1)²` for i
   from 0, `box 0 5 1 2` and `move 1e8 0` take 3 s over 500 walls, 39 s over 1,000 and 6 minutes
   over 2,000. The owner has accepted that long exact runs may be slow, but this is one move.
6. **A scene whose lines end in a lone CR loses all that follows its first comment.**
   `box 0 0 2 2 # me`, CR, `move 1 0` prints only its start, with exit 0.
7. **Some older Visual C++ NaNs refuse the whole log,** with exit 2, so the moves before them go
   unchecked. `-1.#IND00e+000`, which `%e` prints, is one. The error does name the line.
