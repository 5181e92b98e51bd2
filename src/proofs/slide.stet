part of slide

// Says that the box has come by a clear path to `body`, which is where its last contact left it.
spec fn is_clear_so_far(level: [Segment], start: Body, contacts: [Contact], body: Body) -> Bool {
  last = contacts.last() else return body == start
  body == last.body and is_clear_path(level, start, contacts[..contacts.size - 1], body)
}

proof fn line_is_clear(level: [Segment], from: Body, step: Offset, until: Ratio, to: Body) {
  require is_outside_walls(level, from), until.is_up_to(one())
  require every wall in level { sweep.is_respected(wall, from, step, until) }
  require to.place().is_same(from.place().after(step, until))
  claim is_clear_line(level, from, to) and is_outside_walls(level, to)

  size_is_kept(from.place(), step, until, to.place())
  prove every wall in level {
    if wall.kind is :wall {
      never_cuts(wall, from.place(), to.place()) and clearance.is_apart(wall, to.place())
    }
  } by {
    clearance.leg_is_clear(wall, from, step, until, to)
  }
}

proof fn size_is_kept(from: Place, step: Offset, until: Ratio, to: Place) {
  require until.bottom > 0, to.is_same(from.after(step, until))
  claim to.has_size_of(from)

  factor = step.scale.value() * until.bottom
  scaling_keeps_order(to.width * from.scale, from.width * to.scale, factor)
  scaling_keeps_order(to.height * from.scale, from.height * to.scale, factor)
}
