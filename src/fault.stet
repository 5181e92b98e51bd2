// Says what went wrong in a move that an audit found to be bad.
import ./fraction { Fraction }
import ./geometry { Body, Offset }
import ./level { Segment }
import ./region { HalfPlane, Region }
import ./slide { Outcome }

// A bad move gets the first of these that fits.
pub type Fault = no_position | inside(Segment) | stopped_short | past(Segment) | off_course

pub Fault is Shown {
  fn text(self) -> Text {
    match self {
      :no_position => "no position"
      :inside(segment) => "inside {segment.kind.name} {segment.line}"
      :stopped_short => "stopped short"
      :past(segment) => "past {segment.kind.name} {segment.line}"
      :off_course => "off course"
    }
  }
}

// Compares a logged position that needn't be inside a wall with the replay's path.
pub fn against_path(start: Body, outcome: Outcome, logged: Offset, tolerance: Fraction) -> Fault {
  bodies = [start] + outcome.contacts.map(contact => contact.body) + [outcome.end]
  path = bodies.map(body => body.position().minus(logged))
  for index in 1..path.size {
    if Region.line(path[index - 1], path[index]).comes_within(tolerance) { return :stopped_short }
  }

  allowed = Region.square(tolerance)
  for contact in outcome.contacts {
    for surface in contact.surfaces {
      not_behind = HalfPlane.through(contact.body.position().minus(logged), surface.normal())
      if allowed.clipped(not_behind).is_empty() { return :past(surface.segment) }
    }
  }

  :off_course
}
