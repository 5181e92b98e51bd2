# Notes

## Open questions about the spec
None.

## Rules that must always hold
1. My box never passes through a solid wall, or ends up in one, at any speed. Nor does an audit's
   replay start in one or pass through one, whatever my log holds.
2. A seam between two aligned segments never stops a slide: cutting a segment in two doesn't change
   where my box goes.
3. A one-way platform blocks only a box that arrives from its solid side, and a box that meets
   its solid face, or lands on a ramp's top, never falls through.
4. My box stops at the earliest contact and no sooner, and loses only its motion into the surface.
5. Every time and position is exact. Nothing is rounded, however long the run.
6. Without `--audit`, the move that's flagged is the first at which my log disagrees, and a log that
   agrees isn't flagged. At tolerance 0, that's also an audit's first bad move, and an exact log has
   no bad move at any tolerance.
7. If an audit finds no bad move, every move's logged position is within the tolerance of its end on
   one unbroken legal path. My game can't creep through a wall or platform unnoticed, however small
   its steps.
8. A resize itself never shifts my box. An audit may make an ordinary move before one, to find room.

## Other rules
### Input
- A scene's segments and its box can come anywhere, and every segment is there for every move and
  resize.
- A scene is refused, with nothing printed, if it has no box or two, a box or a resize with no
  area, a segment with no length, or a box that starts with a wall inside it.
- In a scene or a log, a line ends at an LF or a lone CR, and either counts in line numbers. Any CRs
  just before an LF are part of that one line end.
- An exponent is from -999 to 999, and `--decimals` from 0 to 255. A half rounds to the even digit.
- A log that's a named pipe is read while the scene arrives, so a game can write either one first.

### Moves and resizes
- "What remains" after a contact is the bent motion. So a box that slides down into a shallow valley
  runs on up the far side, and a fast one can follow a curve until it heads against its move.
- A box that reaches a surface just as its move ends has a contact, at t=1. One that meets the very
  end of a segment's face with its corner has hit that face.
- Platforms join at a seam if they're on one line, face the same way, and touch or overlap. Two that
  meet at an angle, or that face opposite ways, stay two. A tip that a joined platform carries on
  from never blocks.
- A contact lists the segments that hold the box, and leaves out one that its slide passes beside.
  If the box is stopped, it also lists those that were in the way of each slide. A segment whose end
  meets the box's corner is listed once, and its facing is the vertical one, unless the box slides
  up or down past it.
- A resize grows the width and the height at steady rates, and a platform's sideways tip never
  blocks it. If several segments block it, the one on the lowest line is named.

### Logs
- A log disagrees if it has too few or too many positions, or has NaN or an infinity. Those can be
  written as `nan`, `nan(…)`, `inf` or `infinity` in any case, as `∞`, or as in `1.#INF`, with a
  sign. So a `#` between `1.` and a capital letter is part of its word, and starts no comment.
- Without `--audit`, the run goes on after a disagreement, from the exact position, and later ones
  aren't flagged.
- In an audit, a move that follows a missing position is unchecked even if its own is missing too.
  So a log that stops early has at most one `no position` for all the moves that it lacks.
