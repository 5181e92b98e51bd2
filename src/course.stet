// What a move has to do, for claims to use. None of this is built.
import ./clearance { blocks, heading, is_blocked }
import ./fraction { Ratio }
import ./geometry { Motion, Offset, Place }
import ./level { Segment, Side }
import ./sweep { Surface }

part proofs/course

// A box that has run into something during `step`, and has the motion `wanted` left.
pub spec data Bump { level: List<Segment>, box: Place, step: Offset, wanted: Motion }

// Says that `slide` is the motion that's left, less its part into one of the surfaces that were
// hit.
pub spec fn Bump.offers(self, slide: Offset) -> Bool {
  opaque
  any segment in @level {
    any side: Side {
      blocks(@level, segment, side, @box, @step)
        and slide.motion().is_slide_of(@wanted, segment.normal_x(side), segment.normal_y(side))
    }
  }
}

spec fn length_squared(motion: Motion) -> Ratio {
  Ratio { top: motion.x * motion.x + motion.y * motion.y, bottom: motion.scale * motion.scale }
}

spec fn width(motion: Motion) -> Ratio {
  Ratio { top: max(motion.x, -motion.x), bottom: motion.scale }
}

// Says that `slide` is longer than `other`, or as long and more level.
pub spec fn beats(slide: Motion, other: Motion) -> Bool {
  opaque
  length_squared(other).is_below(length_squared(slide))
    or (length_squared(other).is_same(length_squared(slide))
      and width(other).is_below(width(slide)))
}

// Says that `slide` is the best of those on offer that nothing blocks, or is zero if there's none.
pub spec fn Bump.has_best_slide(self, slide: Offset) -> Bool {
  opaque
  (slide.is_zero() or @offers(slide))
    and not is_blocked(@level, @box, slide)
    and every other: Offset {
      if @offers(other) and not is_blocked(@level, @box, other) {
        not beats(other.motion(), slide.motion())
      }
    }
}

pub spec fn Bump.has_slide_blocked_by(self, surface: Surface) -> Bool {
  opaque
  any slide: Offset {
    @offers(slide) and blocks(@level, surface.segment, surface.side, @box, slide)
  }
}

// Says that the surface was hit and `slide` doesn't pass beside it, or that it helped to stop the
// box.
pub spec fn Bump.is_held_by(self, surface: Surface, slide: Offset) -> Bool {
  @level.has(surface.segment)
    and heading(surface.segment, surface.side, slide) >= 0
    and (blocks(@level, surface.segment, surface.side, @box, @step)
      or (slide.is_zero() and @has_slide_blocked_by(surface)))
}

pub spec fn is_in_line_order(surfaces: [Surface]) -> Bool {
  every index in 1..surfaces.size {
    surfaces[index - 1].segment.line < surfaces[index].segment.line
  }
}

pub spec fn has_line(surfaces: [Surface], line: Int) -> Bool {
  any surface in surfaces { surface.segment.line == line }
}

// Says that `surfaces` has just what holds the box, and has one for each such line of the scene.
pub spec fn Bump.is_listed_in(self, surfaces: [Surface], slide: Offset) -> Bool {
  opaque
  is_in_line_order(surfaces)
    and (every surface in surfaces { @is_held_by(surface, slide) })
    and every surface: Surface {
      if @is_held_by(surface, slide) { has_line(surfaces, surface.segment.line) }
    }
}
