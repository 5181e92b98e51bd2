// What it means for a seam to do no harm, for claims to use. None of this is built.
import ./clearance { blocks, heading, is_blocked, is_box, is_shut, margin, margin_along, runs_into }
import ./course { Bump, beats }
import ./geometry { Body, Motion, Offset, Place }
import ./level { Segment, Side }
import ./touch { touches }

part proofs/seam

// Says that the box is wholly on one side of the floor's line, and that all that it's touching lies
// along that line. The floor can be at any angle.
spec fn is_only_on_line(level: [Segment], floor: Segment, box: Place) -> Bool {
  (margin(floor, :front, box) >= 0 or margin(floor, :back, box) >= 0) and every other in level {
    if touches(other, box) { floor.is_aligned_with(other) }
  }
}

// Says that a box that has hit only a straight floor keeps all of its motion along it, however many
// pieces of the floor it's on.
pub spec fn glides(bump: Bump, slide: Offset) -> Bool {
  opaque
  every floor in bump.level {
    if is_only_on_line(bump.level, floor, bump.box) { is_along(floor, :front, bump, slide) }
  }
}

spec fn is_along(floor: Segment, side: Side, bump: Bump, slide: Offset) -> Bool {
  opaque
  slide.motion().is_slide_of(bump.wanted, floor.normal_x(side), floor.normal_y(side))
}

pub proof fn best_slide_glides(bump: Bump, body: Body, best: Offset) {
  require bump.box == body.place(),
    bump.has_best_slide(best),
    any slide: Offset { bump.offers(slide) }
  claim glides(bump, best)

  prove every floor in bump.level {
    if is_only_on_line(bump.level, floor, bump.box) { is_along(floor, :front, bump, best) }
  } by {
    prove every slide: Offset {
      if bump.offers(slide) { is_along(floor, :front, bump, best) }
    } by {
      offer_is_along_floor(bump, body, floor, slide)
      floor_lets_slide(bump, body, floor, slide)
      if bump.offers(best) {
        offer_is_along_floor(bump, body, floor, best)
      } else {
        nothing_was_left(bump, floor, slide, best)
      }
    }
  }
}
