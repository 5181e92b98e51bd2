// Carries out one move: goes to the earliest contact, removes the motion into what was hit, and
// carries on with what remains.
import ./clearance { is_outside_walls, never_cuts }
import ./fraction { Fraction, Ratio, one }
import ./geometry { Body, Offset, Place, Vector }
import ./level { Segment }
import ./sweep { Surface }

part proofs/slide

pub data Contact {
  time: Fraction,  // as a fraction of the whole move
  body: Body,
  surfaces: List<Surface>,  // one for each segment, in the level's order
  remaining: Offset,
}

pub data Outcome { contacts: List<Contact>, end: Body }

// The size is part of this, since a box that shrank would miss the walls too.
spec fn is_clear_line(level: [Segment], from: Body, to: Body) -> Bool {
  opaque
  to.place().has_size_of(from.place()) and every wall in level {
    if wall.kind is :wall { never_cuts(wall, from.place(), to.place()) }
  }
}

// Says that no wall cuts the box on its way from `start`, through each contact, to `end`.
spec fn is_clear_path(level: [Segment], start: Body, contacts: [Contact], end: Body) -> Bool {
  last = contacts.last() else return is_clear_line(level, start, end)
  is_clear_path(level, start, contacts[..contacts.size - 1], last.body)
    and is_clear_line(level, last.body, end)
}

// The loop needs no limit, and one would stop a fast box partway round a curve. A slide is never
// blocked at once, so each contact after the first is at a new point where two of the level's
// surfaces cross. There are only so many of those, so each slide uses up at least a fixed distance.
pub fn move(level: [Segment], start: Body, attempt: Offset) -> Outcome {
  proved require is_outside_walls(level, start)
  claim is_clear_path(level, start, result.contacts, result.end)
  claim is_outside_walls(level, result.end)

  all = fraction.whole(1)
  var contacts = List<Contact>(), body = start, step = attempt, time_left = all
  while sweep.first_hit(level, body, step) is some(hit) {
    invariant is_outside_walls(level, body)  // Each leg starts clear, since the last ended clear.
    invariant is_clear_so_far(level, start, contacts, body)

    spec before = body
    unused = all.minus(hit.time)
    time_left = time_left.times(unused).reduced()
    body = body.moved(step, hit.time)
    proof line_is_clear(level, before, step, hit.time.ratio(), body)
    turn = deflect(level, body, step.times(unused), hit.surfaces)
    step = turn.step
    contacts.push(Contact {
      time: all.minus(time_left),
      body,
      surfaces: turn.surfaces,
      remaining: step,
    })
  }

  end = body.moved(step, all)
  proof line_is_clear(level, body, step, one(), end)
  Outcome { contacts, end }
}

data Deflection { step: Offset, surfaces: List<Surface> }

// Tries a slide along each surface that was hit, and keeps the best that goes into nothing. If
// there's none, the box stops. Taking the surfaces one after another would let the hidden side of a
// tile snag the box, and would never get out of a wedge.
fn deflect(level: [Segment], body: Body, wanted: Offset, hit: [Surface]) -> Deflection {
  var best = Offset.zero(), in_the_way = List<Surface>()
  for normal in distinct_normals(hit) {
    slide = wanted.without(normal)
    if sweep.first_hit(level, body, slide) is some(next) and next.time.top.is_zero() {
      in_the_way.append(next.surfaces)
    } else if is_preferred(slide, best) {
      best = slide
    }
  }

  involved = if best.is_zero() { hit + in_the_way } else { copy hit }
  Deflection { step: best, surfaces: surfaces_that_hold(involved, best) }
}

fn distinct_normals(surfaces: [Surface]) -> List<Vector> {
  var normals = List<Vector>()
  for surface in surfaces { normals.push_unique(surface.normal()) }
  normals
}

// The longer slide loses less of the motion. In a tie the more level one wins, so a box that meets
// a ledge corner to corner lands on it.
fn is_preferred(slide: Offset, other: Offset) -> Bool {
  by_length = slide.length_squared().compare(other.length_squared())
  by_length > 0 or (by_length == 0 and slide.x().abs().compare(other.x().abs()) > 0)
}

// Picks one surface of each segment to report, from those that the slide doesn't go into.
fn surfaces_that_hold(surfaces: [Surface], slide: Offset) -> List<Surface> {
  var holding = surfaces.filter(surface => surface.normal().dot(slide.vector).sign() >= 0)
  holding.sort_by(surface => surface.segment.line)
  holding.dedup_by(surface => surface.segment.line)
  holding
}
