// Says what went wrong in a move that an audit found to be bad.
import ./fraction { Fraction }
import ./geometry { Body, Offset }
import ./level { Level, Segment }
import ./overlap
import ./region { HalfPlane, Region }
import ./slide { Outcome }

// A bad move gets the first of these that fits.
pub type Fault = no_position | inside(Segment) | stopped_short | past(Segment) | off_course

pub Fault is Shown {
  fn text(self) -> Text {
    match self {
      :no_position => "no position"
      :inside(segment) => "inside {segment.kind.name} {segment.line}"
      :stopped_short => "stopped short"
      :past(segment) => "past {segment.kind.name} {segment.line}"
      :off_course => "off course"
    }
  }
}

// A move whose replay doesn't end within the tolerance of its logged position.
pub data BadMove {
  start: read Body,
  outcome: read Outcome,
  logged: Offset?,    // none if it's missing or isn't finite
  can_restart: Bool,  // whether some position within the tolerance has no wall inside the box
}

pub fn BadMove.fault(self, level: Level, tolerance: Fraction) -> Fault {
  logged = @logged else return :no_position
  if @can_restart { return against_path(@start, @outcome, logged, tolerance) }

  wall =
    overlap.first_inside(level, @start.at(logged), :walls) else panic("a clear box can restart")
  :inside(wall)
}

// Compares a logged position that needn't be inside a wall with the replay's path.
fn against_path(start: Body, outcome: Outcome, logged: Offset, tolerance: Fraction) -> Fault {
  bodies = [start] + outcome.contacts.map(contact => contact.body) + [outcome.end]
  path = bodies.map(body => body.position().minus(logged))
  for index in 1..path.size {
    if Region.line(path[index - 1], path[index]).comes_within(tolerance) { return :stopped_short }
  }

  allowed = Region.square(tolerance)
  for contact in outcome.contacts {
    for surface in contact.surfaces {
      not_behind = HalfPlane.through(contact.body.position().minus(logged), surface.normal())
      if allowed.clipped(not_behind).is_empty() { return :past(surface.segment) }
    }
  }

  :off_course
}
