# Notes

## Open questions about the spec
- **Is "what remains" the bent motion, or the rest of the original move?** It's taken as the bent
  motion. So a box that slides down into a shallow valley runs on up the far side, and a fast one
  can follow a curve until it heads against its move. Some engines stop the box there.
- **Has a box that lands on a ramp's top from behind arrived "from its solid side"?** It's taken
  that it has, so `platform 0 0 4 4` holds `box 9 6 2 2` on `move -12 -4`. If that motion went
  through, so would a walker who turns back downhill on the top. README.md has the exact rule.
- **Should a platform's low end stop a box that's mostly on its solid side?** It does only if the
  platform is steep and the box is heading into its face. So `box 0 1.9 2 4` enters
  `platform 4 2 14 7` on `move 4 0`, and can then fall through, and a box can enter a closed one-way
  diamond at a side point. A solid end would stop that, but would snag a box that's underneath.
- **What does a game log hold?** It's taken as the box's position after each move.
- **How long a run over slopes has to be practical?** Each move starts from the last exact position,
  so fractions grow, and 40,000 moves over 4,000 slopes take over a minute. Starting each move from
  the log's position would keep them short, but would no longer show a slow drift.

## Rules that must always hold
1. My box never passes through a solid wall, or ends up in one, at any speed.
2. A seam between two aligned segments never stops a slide: cutting a segment in two doesn't change
   where my box goes.
3. A one-way platform blocks only a box that arrives from its solid side, and a box that meets
   its solid face never falls through.
4. My box stops at the earliest contact and no sooner, and loses only its motion into the surface.
5. Every time and position is exact. Nothing is rounded, however long the run.
6. The move that's flagged is the first at which my log disagrees, and a log that agrees isn't
   flagged.

## Other rules
- A scene's lines can come in any order, and every segment is there for every move.
- A line ends at LF or CR LF. A lone CR is a space, and doesn't end a comment.
- A scene is refused, with nothing printed, if it has no box or two, a box with no area, a segment
  with no length, or a box that starts with a wall inside it. The box may start across a platform.
- An exponent is from -999 to 999, and `--decimals` from 0 to 255. A half rounds to the even digit.
- A box that reaches a surface just as its move ends has a contact, at t=1.
- A box that meets the very end of a segment's face with its corner has hit that face.
- A tip that an aligned platform carries on from, facing the same way, is a seam and never blocks.
- A contact lists the segments that hold the box, and leaves out one that its slide passes beside.
  If the box is stopped, it also lists those that were in the way of each slide.
- A segment whose end meets the box's corner is listed once. Its facing is the vertical one, unless
  the box slides up or down past it.
- A log disagrees if it has too few or too many positions, or has NaN or an infinity. Those can be
  written as `nan`, `nan(…)`, `inf` or `infinity` in any case, as `∞`, or as in `1.#INF`, with a sign.
- A `#` between `1.` and a capital letter is part of its word, and starts no comment.
- The run goes on after a disagreement, from the exact position, and later ones aren't flagged.
