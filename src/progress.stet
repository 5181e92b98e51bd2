// Why every move ends, for claims to use. None of this is built.
//
// After its first contact the box slides along a surface, and a slide is never blocked at once. So
// each later contact is where two surfaces cross, and the box's position there has a bounded
// denominator. From such a place, any surface that isn't touching the box is at least a fixed
// distance away. Each leg after the second uses up that much of the motion, and a slide adds none.
import ./clearance { blocks, heading, is_blocked, is_free_before, margin }
import ./course { Bump, Leg, length_squared }
import ./fraction { Ratio, one }
import ./geometry { Body, Motion, Offset, Place }
import ./level { Segment, Side }
import ./slide { Contact }

part proofs/progress

// Says that the step is along a surface that the box is against, or is zero, and isn't blocked at
// once.
pub spec fn is_sliding(level: [Segment], box: Place, step: Offset) -> Bool {
  opaque
  not is_blocked(level, box, step)
    and (step.is_zero() or any segment in level {
      any side: Side {
        margin(segment, side, box) == 0 and heading(segment, side, step) == 0
      }
    })
}

// No normal's length squared is above this, and nor is the cross product of two normals.
spec fn normal_limit() -> Int { 1 << 129 }

spec fn finest_scale(start: Place) -> Int { normal_limit() * start.scale }

// Says that the box can be written with a denominator that depends only on how it started.
pub spec fn is_on_grid(start: Place, box: Place) -> Bool {
  opaque
  any coarse: Place {
    coarse.is_same(box) and 0 < coarse.scale <= finest_scale(start)
  }
}

// One over the square of the shortest leg that can start on the grid.
spec fn resolution(start: Place) -> Int {
  normal_limit() * (finest_scale(start) * finest_scale(start))
}

// No more than this many legs that start on the grid can end in a contact.
pub spec fn fuel(start: Place, step: Offset) -> Int {
  opaque
  length = length_squared(step.motion())
  resolution(start) * length.top / length.bottom
}

pub proof fn leg_makes_progress(
  level: [Segment],
  start: Place,
  leg: Leg,
  contact: Contact,
  share: Ratio,
) {
  spec from = leg.body.place()
  spec to = contact.body.place()

  require start.scale > 0, from.has_size_of(start), leg.leads_to(level, contact, share)

  claim to.has_size_of(start) and is_sliding(level, to, contact.remaining)
  claim if is_sliding(level, from, leg.step) { is_on_grid(start, to) }
  claim if is_sliding(level, from, leg.step) and is_on_grid(start, from) {
    0 <= fuel(start, contact.remaining) < fuel(start, leg.step)
  }

  bump = leg.bump(level, contact, share)
  geometry.size_is_kept(from, leg.step, share, to)
  geometry.same_motion(to.size(), from.size(), start.size())
  slide_is_sliding(bump, contact.remaining)
  slide_is_no_longer(bump, contact.remaining)
  if is_sliding(level, from, leg.step) {
    slide_gets_somewhere(level, leg.body, leg.step, share, to)
    slide_ends_on_grid(level, start, from, leg.step, share, to)
    if is_on_grid(start, from) {
      leg_is_long(level, start, from, leg.step, share, to)
      fuel_is_used(start, leg.step, share, contact.remaining)
    }
  }
}

// Says that the leg sets out during the move, and before its very end if it's to go anywhere.
pub spec fn has_time(leg: Leg) -> Bool {
  leg.time.is_up_to(one()) and (leg.time.is_below(one()) or leg.step.is_zero())
}

pub proof fn time_moves_on(level: [Segment], leg: Leg, contact: Contact, share: Ratio) {
  require has_time(leg), leg.leads_to(level, contact, share)
  claim has_time(Leg { body: contact.body, step: contact.remaining, time: contact.time.ratio() })
  claim if is_sliding(level, leg.body.place(), leg.step) { leg.time.is_below(contact.time.ratio()) }

  if leg.step.is_zero() {
    clearance.nothing_blocks_rest(level, contact.body.place(), leg.step)
  }

  time_left_shrinks(one().minus(leg.time), share, one().minus(contact.time.ratio()))
  if share.top == share.bottom {
    slide_is_no_longer(leg.bump(level, contact, share), contact.remaining)
    course.no_longer_than_zero(contact.remaining.motion(), leg.bump(level, contact, share).wanted)
  }

  if is_sliding(level, leg.body.place(), leg.step) {
    slide_gets_somewhere(level, leg.body, leg.step, share, contact.body.place())
  }
}
