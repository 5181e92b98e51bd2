// What a move has to do, for claims to use. None of this is built.
import ./clearance { blocks, heading, is_blocked, is_free, is_free_before }
import ./fraction { Ratio, one }
import ./geometry { Body, Motion, Offset, Place }
import ./level { Segment, Side }
import ./seam { glides }
import ./slide { Contact, Outcome }
import ./sweep { Surface }

part proofs/course

// A straight part of a move, which sets out at the fraction `time` of the whole move.
pub spec data Leg { body: Body, step: Offset, time: Ratio }

// The leg that follows these contacts.
pub spec fn leg_after(start: Body, attempt: Offset, contacts: [Contact]) -> Leg {
  last = contacts.last()
    else return Leg { body: start, step: attempt, time: Ratio { top: 0, bottom: 1 } }
  Leg { body: last.body, step: last.remaining, time: last.time.ratio() }
}

// Says that the box goes along each leg until something blocks it, and along all of the last one.
pub spec fn is_course(level: [Segment], start: Body, attempt: Offset, outcome: Outcome) -> Bool {
  opaque
  last = leg_after(start, attempt, outcome.contacts)
  are_contacts(level, start, attempt, outcome.contacts)
    and is_free(level, last.body, last.step)
    and outcome.end.place().is_same(last.body.place().after(last.step, one()))
}

pub spec fn are_contacts(
  level: [Segment],
  start: Body,
  attempt: Offset,
  contacts: [Contact],
) -> Bool {
  every index, contact in contacts {
    any share: Ratio {
      leg_after(start, attempt, contacts[..index]).leads_to(level, contact, share)
    }
  }
}

// Says that the leg is first blocked after the fraction `share` of its step, and that `contact` is
// a true account of that.
pub spec fn Leg.leads_to(self, level: [Segment], contact: Contact, share: Ratio) -> Bool {
  opaque
  bump = @bump(level, contact, share)
  share.is_up_to(one())
    and is_free_before(level, @body, @step, share)
    and bump.box.is_same(@body.place().after(@step, share))
    and is_blocked(level, bump.box, @step)
    and one().minus(contact.time.ratio()).is_same(one().minus(@time).times(one().minus(share)))
    and bump.has_best_slide(contact.remaining)
    and glides(bump, contact.remaining)
    and bump.is_listed_in(contact.surfaces, contact.remaining)
}

pub spec fn Leg.bump(self, level: [Segment], contact: Contact, share: Ratio) -> Bump {
  Bump {
    level,
    box: contact.body.place(),
    step: @step,
    wanted: @step.motion().times(one().minus(share)),
  }
}

// A box that has run into something during `step`, and has the motion `wanted` left.
pub spec data Bump { level: List<Segment>, box: Place, step: Offset, wanted: Motion }

// Says that `slide` is the motion that's left, less its part into one of the surfaces that were
// hit.
pub spec fn Bump.offers(self, slide: Offset) -> Bool {
  opaque
  any segment in @level {
    any side: Side {
      blocks(@level, segment, side, @box, @step)
        and slide.motion().is_slide_of(@wanted, segment.normal_x(side), segment.normal_y(side))
    }
  }
}

pub spec fn length_squared(motion: Motion) -> Ratio {
  Ratio { top: motion.x * motion.x + motion.y * motion.y, bottom: motion.scale * motion.scale }
}

spec fn width(motion: Motion) -> Ratio {
  Ratio { top: max(motion.x, -motion.x), bottom: motion.scale }
}

// Says that `slide` is longer than `other`, or as long and more level.
pub spec fn beats(slide: Motion, other: Motion) -> Bool {
  opaque
  length_squared(other).is_below(length_squared(slide))
    or (length_squared(other).is_same(length_squared(slide))
      and width(other).is_below(width(slide)))
}

// Says that `slide` is the best of those on offer that nothing blocks, or is zero if there's none.
pub spec fn Bump.has_best_slide(self, slide: Offset) -> Bool {
  opaque
  (slide.is_zero() or @offers(slide))
    and not is_blocked(@level, @box, slide)
    and every other: Offset {
      if @offers(other) and not is_blocked(@level, @box, other) {
        not beats(other.motion(), slide.motion())
      }
    }
}

pub spec fn Bump.has_slide_blocked_by(self, surface: Surface) -> Bool {
  opaque
  any slide: Offset {
    @offers(slide) and blocks(@level, surface.segment, surface.side, @box, slide)
  }
}

// Says that the surface was hit and `slide` doesn't pass beside it, or that it helped to stop the
// box.
pub spec fn Bump.is_held_by(self, surface: Surface, slide: Offset) -> Bool {
  @level.has(surface.segment)
    and heading(surface.segment, surface.side, slide) >= 0
    and (blocks(@level, surface.segment, surface.side, @box, @step)
      or (slide.is_zero() and @has_slide_blocked_by(surface)))
}

pub spec fn is_in_line_order(surfaces: [Surface]) -> Bool {
  every index in 1..surfaces.size {
    surfaces[index - 1].segment.line < surfaces[index].segment.line
  }
}

pub spec fn has_line(surfaces: [Surface], line: Int) -> Bool {
  any surface in surfaces { surface.segment.line == line }
}

// Says that `surfaces` has just what holds the box, and has one for each such line of the scene.
pub spec fn Bump.is_listed_in(self, surfaces: [Surface], slide: Offset) -> Bool {
  opaque
  is_in_line_order(surfaces)
    and (every surface in surfaces { @is_held_by(surface, slide) })
    and every surface: Surface {
      if @is_held_by(surface, slide) { has_line(surfaces, surface.segment.line) }
    }
}
