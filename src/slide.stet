// Carries out one move: goes to the earliest contact, removes the motion into what was hit, and
// carries on with what remains.
import ./clearance {
  arrives_from, blocks, comes_from_solid_side, heading, is_blocked, is_free_before,
  is_outside_walls, margin, never_cuts, skims,
}
import ./course { Bump, Leg, are_contacts, beats, has_line, is_course, is_in_line_order, leg_after }
import ./fraction { Fraction, Ratio, one }
import ./geometry { Body, Offset, Place, Vector }
import ./level { Level, Segment, Side, goes_into }
import ./progress { fuel, has_time, is_on_grid, is_sliding }
import ./seam { glides }
import ./sweep { Hit, Surface, are_blockers }
import ./touch { holds_from, is_landing_side, touches }

part proofs/slide

pub data Contact {
  time: Fraction,  // as a fraction of the whole move
  body: Body,
  surfaces: List<Surface>,  // one for each segment, in the level's order
  remaining: Offset,
}

pub data Outcome { contacts: List<Contact>, end: Body }

// The size is part of this, since a box that shrank would miss the walls too.
spec fn is_clear_line(level: [Segment], from: Body, to: Body) -> Bool {
  opaque
  to.place().has_size_of(from.place()) and every segment in level {
    match segment.kind {
      :wall => never_cuts(segment, from.place(), to.place())
      :platform => every side: Side {
        if is_landing_side(level, segment, side) {
          holds_from(side, segment, from.place(), to.place())
        }
      }
    }
  }
}

// Says that no wall cuts the box, and that it sinks into no platform, on its way from `start`,
// through each contact, to `end`.
pub spec fn is_clear_path(level: [Segment], start: Body, contacts: [Contact], end: Body) -> Bool {
  last = contacts.last() else return is_clear_line(level, start, end)
  is_clear_path(level, start, contacts[..contacts.size - 1], last.body)
    and is_clear_line(level, last.body, end)
}

// Says that the contact lists something, that the box is touching all that it lists, and that it's
// on the solid side of each platform.
spec fn Contact.is_a_touch(self) -> Bool {
  not @surfaces.is_empty() and every surface in @surfaces { is_touching(surface, @body.place()) }
}

spec fn is_touching(surface: Surface, box: Place) -> Bool {
  touches(surface.segment, box)
    and margin(surface.segment, surface.side, box) == 0
    and (surface.segment.kind is :wall or surface.segment.faces_front(surface.side))
}

// Says that the box is only skimming the segment, or isn't coming at a platform from its solid
// side.
spec fn lets_pass(segment: Segment, body: Body, step: Offset) -> Bool {
  skims(segment, body, step)
    or (segment.kind is :platform and not comes_from_solid_side(segment, body, step))
    or (segment.kind is :platform and every side: Side {
      not (segment.faces_front(side) and arrives_from(side, segment, body, step))
    })
}

spec fn are_in_time_order(contacts: [Contact]) -> Bool {
  (every contact in contacts { contact.time.ratio().is_up_to(one()) })
    and every index in 1..contacts.size {
      contacts[index - 1].time.ratio().is_below(contacts[index].time.ratio())
    }
}

// The loop needs no limit, and one would stop a fast box partway round a curve. progress.stet says
// why it ends.
pub fn move(level: Level, start: Body, attempt: Offset) -> Outcome {
  proved require is_outside_walls(level.segments, start)
  claim terminates

  // The box goes on until it's blocked and no further, and then takes the best slide.
  claim is_course(level.segments, start, attempt, result)

  // These say what must never happen, without that rule.
  claim is_clear_path(level.segments, start, result.contacts, result.end)
  claim is_outside_walls(level.segments, result.end)
  claim result.end.place().has_size_of(start.place())
  claim every contact in result.contacts { contact.is_a_touch() }
  claim are_in_time_order(result.contacts)
  claim if every segment in level.segments { lets_pass(segment, start, attempt) } {
    result.contacts.is_empty() and result.end.place().is_same(start.place().after(attempt, one()))
  }

  all = fraction.whole(1)
  var contacts = List<Contact>(), body = start, step = attempt, time_left = all
  while sweep.first_hit(level, body, step) is some(hit) {
    // Each leg starts clear, since the last ended clear.
    invariant is_outside_walls(level.segments, body)
    invariant is_clear_so_far(level.segments, start, contacts, body)
    invariant is_leg(leg_after(start, attempt, contacts), body, step, time_left)

    // Each contact so far keeps the rules.
    invariant is_under_way(level.segments, start, attempt, contacts)
    invariant contacts.is_empty()
      or any segment in level.segments { not lets_pass(segment, start, attempt) }
    decreases (max(2 - contacts.size, 0), fuel(start.place(), step))

    spec before = body
    spec earlier = contacts
    unused = all.minus(hit.time)
    time_left = time_left.times(unused).reduced()
    body = body.moved(step, hit.time)
    proof line_is_clear(level.segments, before, step, hit.time.ratio(), body)
    proof hit_is_reached(level.segments, before, step, hit, body)
    turn = deflect(level, body, step, unused, hit.surfaces)
    step = turn.step
    contacts.push(Contact {
      time: all.minus(time_left),
      body,
      surfaces: turn.surfaces,
      remaining: step,
    })

    proof one_more_contact(
      level.segments,
      start,
      attempt,
      earlier,
      contacts[earlier.size],
      hit.time.ratio(),
    )
  }

  end = body.moved(step, all)
  proof line_is_clear(level.segments, body, step, one(), end)
  Outcome { contacts, end }
}

data Deflection { step: Offset, surfaces: List<Surface> }

// Tries a slide along each surface that was hit, and keeps the best that goes into nothing. If
// there's none, the box stops. Taking the surfaces one after another would let the hidden side of a
// tile snag the box, and would never get out of a wedge.
fn deflect(level: Level, body: Body, step: Offset, unused: Fraction, hit: [Surface]) -> Deflection {
  spec bump = Bump {
    level: level.segments,
    box: body.place(),
    step,
    wanted: step.motion().times(unused.ratio()),
  }

  proved require are_blockers(hit, level.segments, body.place(), step), not hit.is_empty()
  claim bump.has_best_slide(result.step) and glides(bump, result.step)
  claim bump.is_listed_in(result.surfaces, result.step)

  wanted = step.times(unused)
  normals = distinct_normals(hit)
  var best = Offset.zero(), in_the_way = List<Surface>()
  proof clearance.nothing_blocks_rest(level.segments, body.place(), best)
  for index, normal in normals {
    invariant has_tried(bump, normals[..index], best, in_the_way)

    slide = wanted.without(normal)
    blocking = sweep.blockers(level, body, slide)
    proof one_more_try(bump, hit, normals[..index], best, in_the_way, normal, slide, blocking)
    if not blocking.is_empty() {
      in_the_way.append(blocking)
    } else if is_preferred(slide, best) {
      best = slide
    }
  }

  proof best_of_all(bump, hit, normals, best)
  proof seam.best_slide_glides(bump, body, best)
  proof all_in_the_way(bump, hit, normals, in_the_way)
  spec obstacles = in_the_way
  involved = if best.is_zero() { hit + in_the_way } else { copy hit }
  surfaces = surfaces_that_hold(involved, best)
  proof all_are_listed(bump, hit, obstacles, involved, surfaces, best)
  Deflection { step: best, surfaces }
}

fn distinct_normals(surfaces: [Surface]) -> List<Vector> {
  claim every surface in surfaces {
    any normal in result { is_normal_of(normal, surface) }
  }

  claim every normal in result {
    any surface in surfaces { is_normal_of(normal, surface) }
  }

  var normals = List<Vector>()
  for surface in surfaces { normals.push_unique(surface.normal()) }
  normals
}

// The longer slide loses less of the motion. In a tie the more level one wins, so a box that meets
// a ledge corner to corner lands on it.
fn is_preferred(slide: Offset, other: Offset) -> Bool {
  claim result == beats(slide.motion(), other.motion())

  by_length = slide.length_squared().compare(other.length_squared())
  by_length > 0 or (by_length == 0 and slide.x().abs().compare(other.x().abs()) > 0)
}

// Picks one surface of each segment to report, from those that the slide doesn't go into.
fn surfaces_that_hold(surfaces: [Surface], slide: Offset) -> List<Surface> {
  claim are_picked_from(result, surfaces, slide)

  var holding = surfaces.filter(surface => not goes_into(slide, surface.segment, surface.side))
  holding.sort_by(surface => surface.segment.line)
  proof one_for_each_line(holding)
  holding.dedup_by(surface => surface.segment.line)
  holding
}
