// Finds the segments that are inside a box that stands still. sweep.stet is for one that moves.
import big { Integer }
import ./clearance { is_apart, is_outside_walls, margin }
import ./geometry { Body }
import ./level { Level, Segment, Side }
import ./touch

// This is 0 or more if the box is wholly on that side of the segment.
pub fn margin_on(side: Side, segment: Segment, body: Body) -> Integer {
  claim result.value() == margin(segment, side, body.place())

  normal = segment.normal(side)
  normal.dot(body.rearmost_corner(normal)).sub(segment.reach(normal).mul(body.scale))
}

fn is_wholly_on(side: Side, segment: Segment, body: Body) -> Bool {
  claim result == (margin(segment, side, body.place()) >= 0)

  margin_on(side, segment, body).sign() >= 0
}

pub fn overlaps(segment: Segment, body: Body) -> Bool {
  claim result == not is_apart(segment, body.place())
  claim result == touch.cuts(segment, body.place())

  proof touch.cuts_unless_apart(segment, body.place())
  not Side.all.any(side => is_wholly_on(side, segment, body))
}

// A wall is an obstacle either way. A platform that's left out is named by its line.
pub type Obstacles = walls | all_but(platforms: Set<Int>)

fn Obstacles.has(self, segment: Segment) -> Bool {
  segment.kind is :wall or (self is :all_but(platforms) and not platforms.has(segment.line))
}

// Returns the first of the level's obstacles that's inside the box.
pub fn first_inside(level: Level, body: Body, obstacles: Obstacles) -> Segment? {
  claim if result is none { is_outside_walls(level.segments, body) }

  level.near_box(body).first_where(segment => obstacles.has(segment) and overlaps(segment, body))
}
