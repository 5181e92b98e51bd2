// What a move has to do, for claims to use. None of this is built.
import ./clearance { blocks, is_blocked }
import ./fraction { Ratio }
import ./geometry { Motion, Offset, Place }
import ./level { Segment, Side }

part proofs/course

// A box that has run into something during `step`, and has the motion `wanted` left.
pub spec data Bump { level: List<Segment>, box: Place, step: Offset, wanted: Motion }

// Says that `slide` is the motion that's left, less its part into one of the surfaces that were
// hit.
pub spec fn Bump.offers(self, slide: Offset) -> Bool {
  opaque
  any segment in @level {
    any side: Side {
      blocks(@level, segment, side, @box, @step)
        and slide.motion().is_slide_of(@wanted, segment.normal_x(side), segment.normal_y(side))
    }
  }
}

spec fn length_squared(motion: Motion) -> Ratio {
  Ratio { top: motion.x * motion.x + motion.y * motion.y, bottom: motion.scale * motion.scale }
}

spec fn width(motion: Motion) -> Ratio {
  Ratio { top: max(motion.x, -motion.x), bottom: motion.scale }
}

// Says that `slide` is longer than `other`, or as long and more level.
pub spec fn beats(slide: Motion, other: Motion) -> Bool {
  opaque
  length_squared(other).is_below(length_squared(slide))
    or (length_squared(other).is_same(length_squared(slide))
      and width(other).is_below(width(slide)))
}

// Says that `slide` is the best of those on offer that nothing blocks, or is zero if there's none.
pub spec fn Bump.has_best_slide(self, slide: Offset) -> Bool {
  opaque
  (slide.is_zero() or @offers(slide))
    and not is_blocked(@level, @box, slide)
    and every other: Offset {
      if @offers(other) and not is_blocked(@level, @box, other) {
        not beats(other.motion(), slide.motion())
      }
    }
}
