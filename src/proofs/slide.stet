part of slide

// Says that the box has come by a clear path to `body`, which is where its last contact left it.
spec fn is_clear_so_far(level: [Segment], start: Body, contacts: [Contact], body: Body) -> Bool {
  last = contacts.last() else return body == start
  body == last.body and is_clear_path(level, start, contacts[..contacts.size - 1], body)
}

proof fn line_is_clear(level: [Segment], from: Body, step: Offset, until: Ratio, to: Body) {
  require is_outside_walls(level, from), until.is_up_to(one())
  require is_free_before(level, from, step, until)
  require every wall in level { sweep.is_respected(wall, from, step, until) }
  require to.place().is_same(from.place().after(step, until))
  claim is_clear_line(level, from, to) and is_outside_walls(level, to)

  geometry.size_is_kept(from.place(), step, until, to.place())
  prove every wall in level {
    if wall.kind is :wall {
      never_cuts(wall, from.place(), to.place()) and clearance.is_apart(wall, to.place())
    }
  } by {
    clearance.leg_is_clear(wall, from, step, until, to)
  }

  prove every segment in level {
    every side: Side {
      if is_landing_side(level, segment, side) {
        holds_from(side, segment, from.place(), to.place())
      }
    }
  } by {
    touch.landing_holds(level, segment, side, from, step, until, to)
  }
}

spec fn is_normal_of(normal: Vector, surface: Surface) -> Bool {
  normal.points_along(
    surface.segment.normal_x(surface.side),
    surface.segment.normal_y(surface.side),
  )
}

spec fn is_slide_by(bump: Bump, normal: Vector, slide: Offset) -> Bool {
  opaque
  slide.motion().is_slide_of(bump.wanted, normal.x.value(), normal.y.value())
}

// Says that the slide at right angles to `normal` is blocked, or doesn't beat `best`.
spec fn is_no_better(bump: Bump, normal: Vector, best: Offset) -> Bool {
  opaque
  every other: Offset {
    if is_slide_by(bump, normal, other) and not is_blocked(bump.level, bump.box, other) {
      not beats(other.motion(), best.motion())
    }
  }
}

proof fn slide_is_offered(bump: Bump, hit: [Surface], normal: Vector, slide: Offset) {
  require are_blockers(hit, bump.level, bump.box, bump.step), is_slide_by(bump, normal, slide)
  require any surface in hit { is_normal_of(normal, surface) }
  claim bump.offers(slide)
  claim normal.x.value() != 0 or normal.y.value() != 0

  if hit.first_where(surface => is_normal_of(normal, surface)) is some(surface) {
    geometry.same_normal(
      normal,
      surface.segment.normal_x(surface.side),
      surface.segment.normal_y(surface.side),
      slide.motion(),
      bump.wanted,
    )
    prove bump.level.has(surface.segment)
      and blocks(bump.level, surface.segment, surface.side, bump.box, bump.step)
  }
}

proof fn slides_are_alike(bump: Bump, normal: Vector, a: Offset, b: Offset) {
  require is_slide_by(bump, normal, a), is_slide_by(bump, normal, b), bump.wanted.scale > 0
  require normal.x.value() != 0 or normal.y.value() != 0
  claim not beats(a.motion(), b.motion())
  claim every segment: Segment {
    every side: Side {
      blocks(bump.level, segment, side, bump.box, a)
        == blocks(bump.level, segment, side, bump.box, b)
    }
  }

  claim is_blocked(bump.level, bump.box, a) == is_blocked(bump.level, bump.box, b)

  geometry.slide_is_unique(a.motion(), b.motion(), bump.wanted, normal.x.value(), normal.y.value())
  prove every segment: Segment {
    every side: Side {
      blocks(bump.level, segment, side, bump.box, a)
        == blocks(bump.level, segment, side, bump.box, b)
    }
  } by {
    clearance.blocks_same_step(bump.level, segment, side, bump.box, a, b)
  }
}

proof fn one_slide_tells(bump: Bump, normal: Vector, slide: Offset, best: Offset) {
  require is_slide_by(bump, normal, slide), bump.wanted.scale > 0
  require normal.x.value() != 0 or normal.y.value() != 0
  require is_blocked(bump.level, bump.box, slide) or not beats(slide.motion(), best.motion())
  claim is_no_better(bump, normal, best)

  prove every other: Offset {
    if is_slide_by(bump, normal, other) and not is_blocked(bump.level, bump.box, other) {
      not beats(other.motion(), best.motion())
    }
  } by {
    slides_are_alike(bump, normal, other, slide)
    course.rank_carries(other.motion(), slide.motion(), best.motion())
  }
}

proof fn better_still(bump: Bump, normals: [Vector], best: Offset, better: Offset) {
  require beats(better.motion(), best.motion()),
    every normal in normals { is_no_better(bump, normal, best) }
  claim every normal in normals { is_no_better(bump, normal, better) }

  prove not beats(best.motion(), better.motion())
}

// Every slide on offer is at right angles to one of the normals.
proof fn offer_has_normal(bump: Bump, hit: [Surface], normals: [Vector], slide: Offset) {
  require are_blockers(hit, bump.level, bump.box, bump.step), bump.offers(slide)
  require every surface in hit {
    any normal in normals { is_normal_of(normal, surface) }
  }

  claim any normal in normals { is_slide_by(bump, normal, slide) }

  if hit.first_where(
    surface => slide.motion().is_slide_of(
      bump.wanted,
      surface.segment.normal_x(surface.side),
      surface.segment.normal_y(surface.side),
    )
  ) is some(surface)
      and normals.first_where(normal => is_normal_of(normal, surface)) is some(normal) {
    geometry.same_normal(
      normal,
      surface.segment.normal_x(surface.side),
      surface.segment.normal_y(surface.side),
      slide.motion(),
      bump.wanted,
    )
  }
}

proof fn best_of_all(bump: Bump, hit: [Surface], normals: [Vector], best: Offset) {
  require are_blockers(hit, bump.level, bump.box, bump.step)
  require every surface in hit {
    any normal in normals { is_normal_of(normal, surface) }
  }

  require every normal in normals { is_no_better(bump, normal, best) }
  require best.is_zero() or bump.offers(best), not is_blocked(bump.level, bump.box, best)
  claim bump.has_best_slide(best)

  prove every other: Offset {
    if bump.offers(other) and not is_blocked(bump.level, bump.box, other) {
      not beats(other.motion(), best.motion())
    }
  } by {
    offer_has_normal(bump, hit, normals, other)
  }
}

// Says that `surfaces` has all that blocks the slide at right angles to `normal`.
spec fn has_blockers_of_slide(surfaces: [Surface], bump: Bump, normal: Vector) -> Bool {
  opaque
  every slide: Offset {
    every surface: Surface {
      if is_slide_by(bump, normal, slide)
          and bump.level.has(surface.segment)
          and blocks(bump.level, surface.segment, surface.side, bump.box, slide) {
        surfaces.has(surface)
      }
    }
  }
}

proof fn blockers_are_added(
  bump: Bump,
  tried: [Vector],
  known: [Surface],
  normal: Vector,
  slide: Offset,
  blocking: [Surface],
) {
  require every earlier in tried { has_blockers_of_slide(known, bump, earlier) }
  require is_slide_by(bump, normal, slide), bump.offers(slide), bump.wanted.scale > 0
  require normal.x.value() != 0 or normal.y.value() != 0
  require are_blockers(blocking, bump.level, bump.box, slide)
  claim every earlier in tried { has_blockers_of_slide(known + blocking, bump, earlier) }
  claim has_blockers_of_slide(known + blocking, bump, normal)
  claim every surface in blocking {
    bump.level.has(surface.segment) and bump.has_slide_blocked_by(surface)
  }

  prove every other: Offset {
    every surface: Surface {
      if is_slide_by(bump, normal, other)
          and bump.level.has(surface.segment)
          and blocks(bump.level, surface.segment, surface.side, bump.box, other) {
        blocking.has(surface)
      }
    }
  } by {
    slides_are_alike(bump, normal, other, slide)
  }
}

// What's known of a bump once the slides at right angles to these normals have been tried.
spec fn has_tried(bump: Bump, normals: [Vector], best: Offset, in_the_way: [Surface]) -> Bool {
  (best.is_zero() or bump.offers(best))
    and not is_blocked(bump.level, bump.box, best)
    and (normals.size == 0 or any slide: Offset { bump.offers(slide) })
    and (every normal in normals {
      is_no_better(bump, normal, best) and has_blockers_of_slide(in_the_way, bump, normal)
    })
    and every surface in in_the_way {
      bump.level.has(surface.segment) and bump.has_slide_blocked_by(surface)
    }
}

proof fn one_more_try(
  bump: Bump,
  hit: [Surface],
  tried: [Vector],
  best: Offset,
  in_the_way: [Surface],
  normal: Vector,
  slide: Offset,
  blocking: [Surface],
) {
  spec is_better = blocking.size == 0 and beats(slide.motion(), best.motion())
  spec next_best = if is_better { slide } else { best }

  require has_tried(bump, tried, best, in_the_way), bump.wanted.scale > 0
  require are_blockers(hit, bump.level, bump.box, bump.step),
    any surface in hit { is_normal_of(normal, surface) }
  require is_slide_by(bump, normal, slide), are_blockers(blocking, bump.level, bump.box, slide)

  claim has_tried(bump, tried + [normal], next_best, in_the_way + blocking)

  sweep.blocked_if_any(blocking, bump.level, bump.box, slide)
  slide_is_offered(bump, hit, normal, slide)
  blockers_are_added(bump, tried, in_the_way, normal, slide, blocking)
  if is_better { better_still(bump, tried, best, slide) }
  one_slide_tells(bump, normal, slide, next_best)
}

proof fn all_in_the_way(bump: Bump, hit: [Surface], normals: [Vector], in_the_way: [Surface]) {
  require are_blockers(hit, bump.level, bump.box, bump.step)
  require every surface in hit {
    any normal in normals { is_normal_of(normal, surface) }
  }

  require every normal in normals { has_blockers_of_slide(in_the_way, bump, normal) }
  claim every surface: Surface {
    if bump.level.has(surface.segment) and bump.has_slide_blocked_by(surface) {
      in_the_way.has(surface)
    }
  } by {
    prove every slide: Offset {
      if bump.offers(slide) and blocks(bump.level, surface.segment, surface.side, bump.box, slide) {
        in_the_way.has(surface)
      }
    } by {
      offer_has_normal(bump, hit, normals, slide)
    }
  }
}

spec fn are_picked_from(picked: [Surface], surfaces: [Surface], slide: Offset) -> Bool {
  is_in_line_order(picked)
    and (every surface in picked {
      surfaces.has(surface) and heading(surface.segment, surface.side, slide) >= 0
    })
    and every surface in surfaces {
      if heading(surface.segment, surface.side, slide) >= 0 {
        has_line(picked, surface.segment.line)
      }
    }
}

proof fn one_for_each_line(sorted: [Surface]) {
  spec picked = sorted.deduped_by(surface => surface.segment.line)

  require every index in 1..sorted.size {
    sorted[index - 1].segment.line <= sorted[index].segment.line
  }

  claim is_in_line_order(picked)
  claim every surface in picked { sorted.has(surface) }
  claim every surface in sorted { has_line(picked, surface.segment.line) }
  claim sorted.size == 0
    or picked[picked.size - 1].segment.line == sorted[sorted.size - 1].segment.line

  if sorted.size > 0 { one_for_each_line(sorted[..sorted.size - 1]) }
}

proof fn all_are_listed(
  bump: Bump,
  hit: [Surface],
  in_the_way: [Surface],
  involved: [Surface],
  listed: [Surface],
  slide: Offset,
) {
  require are_blockers(hit, bump.level, bump.box, bump.step),
    are_picked_from(listed, involved, slide)
  require every surface: Surface {
    in_the_way.has(surface)
      == (bump.level.has(surface.segment) and bump.has_slide_blocked_by(surface))
  }

  require involved == if slide.is_zero() { hit + in_the_way } else { hit }
  claim bump.is_listed_in(listed, slide)
}

spec fn is_leg(leg: Leg, body: Body, step: Offset, time_left: Fraction) -> Bool {
  leg.body == body and leg.step == step and one().minus(leg.time) == time_left.ratio()
}

// What's known of a move once it has had these contacts.
spec fn is_under_way(level: [Segment], start: Body, attempt: Offset, contacts: [Contact]) -> Bool {
  leg = leg_after(start, attempt, contacts)
  are_contacts(level, start, attempt, contacts)
    and (every contact in contacts { contact.is_a_touch() })
    and are_in_time_order(contacts)
    and has_time(leg)
    and leg.body.place().has_size_of(start.place())
    and (contacts.size < 1 or is_sliding(level, leg.body.place(), leg.step))
    and (contacts.size < 2 or is_on_grid(start.place(), leg.body.place()))
}

proof fn hit_is_reached(level: [Segment], from: Body, step: Offset, hit: Hit, to: Body) {
  spec reached = from.place().after(step, hit.time.ratio())

  require to.place().is_same(reached),
    are_blockers(hit.surfaces, level, reached, step),
    not hit.surfaces.is_empty()

  claim are_blockers(hit.surfaces, level, to.place(), step) and is_blocked(level, to.place(), step)

  sweep.blockers_in_same_place(hit.surfaces, level, reached, to.place(), step)
  sweep.blocked_if_any(hit.surfaces, level, to.place(), step)
}

proof fn one_more_contact(
  level: [Segment],
  start: Body,
  attempt: Offset,
  contacts: [Contact],
  next: Contact,
  share: Ratio,
) {
  spec leg = leg_after(start, attempt, contacts)

  require is_under_way(level, start, attempt, contacts), leg.leads_to(level, next, share)

  claim is_under_way(level, start, attempt, contacts + [next])
  claim if contacts.size >= 2 {
    0 <= fuel(start.place(), next.remaining) < fuel(start.place(), leg.step)
  }

  progress.leg_makes_progress(level, start.place(), leg, next, share)
  progress.time_moves_on(level, leg, next, share)
  listed_are_touching(leg.bump(level, next, share), next.body, next.surfaces, next.remaining)
}

proof fn listed_are_touching(bump: Bump, body: Body, surfaces: [Surface], slide: Offset) {
  require bump.box == body.place(), is_blocked(bump.level, bump.box, bump.step)
  require bump.has_best_slide(slide), bump.is_listed_in(surfaces, slide)
  claim surfaces.size > 0 and every surface in surfaces { is_touching(surface, bump.box) }

  prove every surface in surfaces { is_touching(surface, bump.box) } by {
    prove every step: Offset {
      if blocks(bump.level, surface.segment, surface.side, bump.box, step) {
        is_touching(surface, bump.box)
      }
    } by {
      touch.block_is_real(bump.level, surface.segment, surface.side, body, step)
    }
  }

  prove every segment in bump.level {
    every side: Side {
      if blocks(bump.level, segment, side, bump.box, bump.step)
          and heading(segment, side, slide) == 0 {
        surfaces.size > 0
      }
    }
  }
}
