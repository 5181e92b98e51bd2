part of seam

spec fn agreement(floor: Segment, side: Side, other: Segment, face: Side) -> Int {
  floor.normal_x(side) * other.normal_x(face) + floor.normal_y(side) * other.normal_y(face)
}

// The face of `other` that points the same way as that face of the floor.
spec fn matching_face(floor: Segment, side: Side, other: Segment) -> Side {
  if agreement(floor, side, other, :front) > 0 { :front } else { :back }
}

// A face of one segment acts as that of any other along its line.
proof fn faces_match(floor: Segment, side: Side, other: Segment, bump: Bump, slide: Offset) {
  spec face = matching_face(floor, side, other)

  require side is :front | :back, floor.is_aligned_with(other)

  claim (margin(other, face, bump.box) >= 0) == (margin(floor, side, bump.box) >= 0)
  claim is_along(other, face, bump, slide) == is_along(floor, side, bump, slide)

  (x, y) = (floor.normal_x(side), floor.normal_y(side))
  (u, v) = (other.normal_x(face), other.normal_y(face))
  parallel_normals(x, y, u, v)
  dot = x * u + y * v
  square = x * x + y * y
  prove other.reach_along(x, y) == floor.reach_along(x, y)
  longer_margin(other, x, y, dot, bump.box)
  longer_margin(other, u, v, square, bump.box)
  geometry.longer_normal(x, y, dot, slide.motion(), bump.wanted)
  geometry.longer_normal(u, v, square, slide.motion(), bump.wanted)
}

proof fn parallel_normals(x: Int, y: Int, u: Int, v: Int) {
  spec dot = x * u + y * v

  require x * v == y * u, x != 0 or y != 0, u != 0 or v != 0

  claim x * x + y * y > 0 and dot != 0
  claim u * (x * x + y * y) == x * dot and v * (x * x + y * y) == y * dot
}

proof fn longer_margin(segment: Segment, x: Int, y: Int, factor: Int, box: Place) {
  require factor > 0
  claim (margin_along(segment, x * factor, y * factor, box) >= 0)
    == (margin_along(segment, x, y, box) >= 0)

  prove segment.reach_along(x * factor, y * factor) == segment.reach_along(x, y) * factor
}

proof fn either_face(segment: Segment, bump: Bump, slide: Offset) {
  claim is_along(segment, :back, bump, slide) == is_along(segment, :front, bump, slide)
}

// Whatever blocks a box that's only on the floor's line does so with a face that's along it.
proof fn blocker_is_along_floor(
  bump: Bump,
  body: Body,
  floor: Segment,
  other: Segment,
  side: Side,
  step: Offset,
  slide: Offset,
) {
  require bump.box == body.place(), is_only_on_line(bump.level, floor, bump.box)
  require bump.level.has(other), blocks(bump.level, other, side, bump.box, step)
  claim is_along(other, side, bump, slide) == is_along(floor, :front, bump, slide)

  touch.block_is_real(bump.level, other, side, body, step)
  floor_side: Side = if margin(floor, :front, bump.box) >= 0 { :front } else { :back }
  faces_match(floor, floor_side, other, bump, slide)
  prove is_shut(matching_face(floor, floor_side, other), other, bump.box, step)
  either_face(other, bump, slide)
}

proof fn offer_is_along_floor(bump: Bump, body: Body, floor: Segment, slide: Offset) {
  require bump.box == body.place(), is_only_on_line(bump.level, floor, bump.box), bump.offers(slide)
  claim is_along(floor, :front, bump, slide)

  prove any other in bump.level {
    any side: Side {
      blocks(bump.level, other, side, bump.box, bump.step) and is_along(other, side, bump, slide)
    }
  }

  prove every other in bump.level {
    every side: Side {
      if blocks(bump.level, other, side, bump.box, bump.step)
          and is_along(other, side, bump, slide) {
        is_along(floor, :front, bump, slide)
      }
    }
  } by {
    blocker_is_along_floor(bump, body, floor, other, side, bump.step, slide)
  }
}

proof fn floor_lets_slide(bump: Bump, body: Body, floor: Segment, slide: Offset) {
  require bump.box == body.place(),
    is_only_on_line(bump.level, floor, bump.box),
    is_along(floor, :front, bump, slide)
  claim not is_blocked(bump.level, bump.box, slide)

  prove every other in bump.level {
    every side: Side { not blocks(bump.level, other, side, bump.box, slide) }
  } by {
    if blocks(bump.level, other, side, bump.box, slide) {
      blocker_is_along_floor(bump, body, floor, other, side, slide, slide)
      clearance.blocker_is_ahead(bump.level, other, side, bump.box, slide)
    }
  }
}

// If stopping is as good as the slide along the floor, then that slide is zero too.
proof fn nothing_was_left(bump: Bump, floor: Segment, slide: Offset, best: Offset) {
  require best.is_zero(),
    is_along(floor, :front, bump, slide),
    not beats(slide.motion(), best.motion())
  claim is_along(floor, :front, bump, best)

  course.no_longer_than_zero(slide.motion(), best.motion())
}
