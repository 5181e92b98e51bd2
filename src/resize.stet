// Gives the box a new size where it stands, if there's room.
import ./clearance { is_outside_walls }
import ./geometry { Body, Extent, Offset }
import ./level { Level, Segment }
import ./sweep

// If there's a `blocker`, then `end` is the box as it was.
pub data Resized { end: Body, blocker: Segment? }

// The box can't be pushed clear, since its position has to stay. So it keeps its size instead.
pub fn attempt(level: Level, start: Body, size: Extent) -> Resized {
  proved require is_outside_walls(level.segments, start)
  claim is_outside_walls(level.segments, result.end)
  claim result.end.place().corner().is_same(start.place().corner())

  wanted = Body(start.position(), size)
  blocker = sweep.first_inside(level, wanted, :walls)
  Resized { end: if blocker is none { wanted } else { start }, blocker }
}
