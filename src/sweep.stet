// Finds when a box that moves in a straight line first runs into a segment.
//
// The box is clear of a segment for as long as it's wholly on one of the segment's six sides. Its
// gap on each side changes at a steady rate, so the time at which that closes is one fraction. No
// position along the way is sampled, which is why speed makes no difference.
import big { Integer }
import ./clearance {
  blocks, is_blocked, is_free, is_free_before, arrives_from, heading, is_against, is_apart, is_shut,
  comes_from_solid_side, margin, runs_into, skims, stays_apart,
}
import ./fraction { Fraction, Ratio, one }
import ./geometry { Area, Body, Offset, Place, Vector }
import ./level { Level, Segment, Side, is_solid }
import ./overlap { margin_on }
import ./touch

part proofs/sweep

// After the fraction t of a step, the gap is a positive multiple of `size + rate * t`.
data Gap { side: Side, size: Integer, rate: Integer }

spec fn Gap.at(self, time: Ratio) -> Int { @size.value() * time.bottom + @rate.value() * time.top }

spec fn Gap.measures(self, segment: Segment, body: Body, step: Offset) -> Bool {
  @size.value() == margin(segment, @side, body.place()) * step.scale.value()
    and @rate.value() == heading(segment, @side, step) * body.scale.value()
    and (@size.value() >= 0) == (margin(segment, @side, body.place()) >= 0)
    and (@rate.value() >= 0) == (heading(segment, @side, step) >= 0)
}

fn gap_on(side: Side, segment: Segment, body: Body, step: Offset) -> Gap {
  claim result.side == side and result.measures(segment, body, step)

  Gap {
    side,
    size: margin_on(side, segment, body).mul(step.scale),
    rate: segment.normal(side).dot(step.vector).mul(body.scale),
  }
}

fn is_negative(n: Integer) -> Bool {
  claim result == (n.value() < 0)

  n.sign() < 0
}

// A gap of 0 counts as open, since touching isn't overlapping.
fn Gap.is_open(self) -> Bool { not is_negative(@size) }

fn Gap.is_shrinking(self) -> Bool { is_negative(@rate) }

fn Gap.is_closing(self) -> Bool { @is_open() and @is_shrinking() }

fn Gap.closing_time(self) -> Fraction { Fraction { top: @size, bottom: @rate.neg() } }

fn Gap.sign_at(self, time: Fraction) -> Int {
  claim (result >= 0) == (@at(time.ratio()) >= 0) and (result == 0) == (@at(time.ratio()) == 0)

  @size.mul(time.bottom).add(@rate.mul(time.top)).sign()
}

// `sides` has the one that the box comes from, or two if an end pokes at the box's corner.
data Impact { time: Fraction, sides: List<Side> }

// Returns the moment after which the box would overlap the segment, if that's within the step. A
// box that's already partway through a platform has no such moment.
fn impact(segment: Segment, body: Body, step: Offset) -> Impact? {
  claim if result is some(found) {
    found.time.ratio().is_up_to(one()) and not found.sides.is_empty()
  }

  claim if result is some(found) {
    every side in found.sides { arrives_from(side, segment, body, step) }
  }

  // It finds the moment at which the box runs into the segment, and the sides that it's against
  // then.
  claim every time: Ratio {
    if time.is_up_to(one()) and runs_into(segment, body.place().after(step, time), step) {
      result is some(found) and found.time.ratio().is_same(time)
    }
  }

  claim if result is some(found) {
    box = body.place().after(step, found.time.ratio())
    runs_into(segment, box, step)
      and every side: Side { found.sides.has(side) == is_against(side, segment, box) }
  }

  claim if skims(segment, body, step) { result is none }
  claim if is_apart(segment, body.place()) {
    stays_apart(segment, body, step, if result is some(found) { found.time.ratio() } else { one() })
  }

  var gaps = List<Gap>()
  for index, side in Side.all {
    invariant gaps.size == index and every at in 0..index { gaps[at].side == Side.all[at] }

    // This is what usually happens, so the other gaps aren't worked out first.
    gap = gap_on(side, segment, body, step)
    if gap.is_open() and not gap.is_shrinking() {
      proof one_gap_holds(segment, body, step, gap, one())
      proof open_gap_lets_by(segment, body, step, gap)
      return none
    }

    gaps.push(gap)
  }

  proof some_gap_closes(segment, body, step, gaps)
  last = try last_to_close(gaps)
  time = last.closing_time()
  proof only_as_last_closes(segment, body, step, gaps, last)
  proof one_gap_holds(segment, body, step, last, time.ratio())
  if time.compare(fraction.whole(1)) > 0 {
    proof one_gap_holds(segment, body, step, last, one())
    return none
  }

  // If another gap has opened by then, the box goes past the segment's end.
  if gaps.first_where(gap => not gap.is_shrinking() and gap.sign_at(time) >= 0) is some(next) {
    proof next_gap_takes_over(segment, body, step, next, time.ratio())
    proof gap_is_margin(segment, body, step, next, time.ratio())
    prove not runs_into(segment, body.place().after(step, time.ratio()), step)
    return none
  }

  prove every gap in gaps {
    if gap.at(time.ratio()) == 0 { gap.is_closing() }
  }

  sides = sides_hit(gaps, time)
  proof all_gaps_shut(segment, body, step, gaps, last, sides)
  Impact { time, sides }
}

// A box that touches the segment's face hits only that, even at the very end. So the ends that meet
// at a seam are never surfaces.
fn sides_hit(gaps: [Gap], time: Fraction) -> List<Side> {
  claim every side in result {
    any gap in gaps { gap.side == side and gap.at(time.ratio()) == 0 }
  }

  claim every gap in gaps {
    if gap.at(time.ratio()) == 0 { not result.is_empty() }
  }

  claim are_sides_hit(result, gaps, time.ratio())

  touching = gaps.filter(gap => gap.sign_at(time) == 0).map(gap => gap.side)
  faces = touching.filter(side => side is :front | :back)
  if faces.is_empty() { touching } else { faces }
}

// Of the gaps that are closing, returns the one that stays open longest.
fn last_to_close(gaps: [Gap]) -> Gap? {
  claim every gap in gaps {
    if gap.is_closing() { result is not none }
  }

  claim if result is some(last) { gaps.has(last) and last.is_closing() }
  claim if result is some(last) {
    every gap in gaps { gap.closes_no_later_than(last) }
  }

  var last: Gap? = none
  for index, gap in gaps {
    invariant if last is some(latest) { gaps.has(latest) and latest.is_closing() }
    invariant every earlier in gaps[..index] {
      if earlier.is_closing() {
        last is some(latest) and earlier.closes_no_later_than(latest)
      }
    }

    if not gap.is_closing() { continue }
    if last is some(other) and gap.closing_time().compare(other.closing_time()) <= 0 { continue }
    proof if last is some(other) { later_still(gaps[..index], other, gap) }
    last = gap
  }

  last
}

pub data Surface { segment: Segment, side: Side }

pub fn Surface.normal(self) -> Vector {
  claim result.points_along(@segment.normal_x(@side), @segment.normal_y(@side))

  @segment.normal(@side).direction()
}

// All that the box runs into at one moment, in the level's order.
pub data Hit { time: Fraction, surfaces: List<Surface> }

// The fraction of its step that the box travels.
pub spec fn free_time(hit: Hit?) -> Ratio {
  if hit is some(found) { found.time.ratio() } else { one() }
}

pub spec fn is_respected(segment: Segment, body: Body, step: Offset, until: Ratio) -> Bool {
  if segment.kind is :wall and is_apart(segment, body.place()) {
    stays_apart(segment, body, step, until)
  } else {
    true
  }
}

// Says that the surface may block the step. It's neither a seam in the floor that the box is
// sliding on, nor the open side of a platform.
spec fn Surface.may_block(self, body: Body, step: Offset) -> Bool {
  not skims(@segment, body, step)
    and arrives_from(@side, @segment, body, step)
    and (@segment.kind is :wall
      or (@segment.faces_front(@side) and comes_from_solid_side(@segment, body, step)))
}

spec fn Hit.is_justified(self, level: [Segment], body: Body, step: Offset) -> Bool {
  not @surfaces.is_empty()
    and every surface in @surfaces { level.has(surface.segment) and surface.may_block(body, step) }
}

// Says that these are all of the level's surfaces that block the step, and no others.
pub spec fn are_blockers(surfaces: [Surface], level: [Segment], box: Place, step: Offset) -> Bool {
  opaque
  (every surface in surfaces {
    level.has(surface.segment) and blocks(level, surface.segment, surface.side, box, step)
  })
    and every segment in level {
      every side: Side {
        if blocks(level, segment, side, box, step) { surfaces.has(Surface { segment, side }) }
      }
    }
}

// Returns when, and with which solid sides, one of the level's segments blocks the step.
fn hit_on(level: Level, segment: Segment, body: Body, step: Offset) -> Hit? {
  claim if result is some(hit) and level.segments.has(segment) {
    hit.time.ratio().is_up_to(one())
      and hit.is_justified(level.segments, body, step)
      and hit.is_real(level.segments, body, step)
  }

  claim is_respected(segment, body, step, free_time(result))
  claim accounts_for(result, level.segments, segment, body, step)

  found = try impact(segment, body, step)
  solid_sides = found.sides.filter(side => is_solid(level, segment, side, step))
  proof blocks_only_then(level.segments, segment, body, step, found.time.ratio())
  if solid_sides.is_empty() { return none }

  surfaces = solid_sides.map(side => Surface { segment, side })
  prove every side in solid_sides { surfaces.has(Surface { segment, side }) }
  prove every side: Side {
    if blocks(level.segments, segment, side, body.place().after(step, found.time.ratio()), step) {
      solid_sides.has(side)
    }
  }

  Hit { time: found.time, surfaces }
}

pub fn first_hit(level: Level, body: Body, step: Offset) -> Hit? {
  claim if result is some(hit) {
    hit.time.ratio().is_up_to(one()) and hit.is_justified(level.segments, body, step)
  }

  claim every wall in level.segments { is_respected(wall, body, step, free_time(result)) }

  // The hit is at the first moment that anything blocks the step, and has all that does so then.
  claim if result is some(hit) {
    is_free_before(level.segments, body, step, hit.time.ratio())
      and are_blockers(
        hit.surfaces,
        level.segments,
        body.place().after(step, hit.time.ratio()),
        step,
      )
  } else {
    is_free(level.segments, body, step)
  }

  var earliest = Earliest(level, body, step), search = level.search(body, step)
  while search.next(earliest.area) is some(segment) {
    invariant every other: Segment {
      if search.has(other) { level.segments.has(other) }
    }

    invariant every other in level.segments { search.has(other) or earliest.settles(other) }
    decreases search.work()

    earliest.look_at(segment)
  }

  earliest.sort_surfaces()
  proof all_accounted_for(earliest.hit, level.segments, body, step)
  earliest.hit
}

// The earliest hit on the segments that have been looked at so far. Each sooner one cuts `area`
// back to where the box then is, so what's beyond is never looked at.
type Earliest { level: read Level, body: read Body, step: read Offset, hit: Hit?, area: Area }
  claim free_time(@hit).is_up_to(one()) and covers_way(@area, @body, @step, free_time(@hit))
  claim if @hit is some(hit) {
    hit.is_justified(@level.segments, @body, @step) and hit.is_real(@level.segments, @body, @step)
  }

  claim every segment in @level.segments {
    touch.touches(segment, @area.place()) or @settles(segment)
  }

// Says that the segment could add nothing to the hit so far.
spec fn Earliest.settles(self, segment: Segment) -> Bool {
  is_settled(@hit, @level.segments, segment, @body, @step)
}

fn Earliest.new(level: read Level, body: read Body, step: read Offset) -> Earliest {
  area = body.swept_area(step)
  proof far_ones_are_settled(none, level.segments, body, step, area)
  Earliest { level, body, step, hit: none, area }
}

fn Earliest.look_at(edit self, segment: Segment) {
  proved require @level.segments.has(segment)
  claim every other in @level.segments {
    if other == segment or (old self).settles(other) { @settles(other) }
  }

  proof still_settled(none, @hit, @level.segments, @body, @step)
  if hit_on(@level, segment, @body, @step) is some(found) { @add(found) }
}

// Keeps the sooner of the two hits, or the surfaces of both in a tie.
fn Earliest.add(edit self, take found: Hit) {
  proved require found.time.ratio().is_up_to(one())
    and found.is_justified(@level.segments, @body, @step)
    and found.is_real(@level.segments, @body, @step)
  claim every segment in @level.segments {
    if (old self).settles(segment)
        or is_settled(old found, @level.segments, segment, @body, @step) {
      @settles(segment)
    }
  } by {
    still_settled(old @hit, @hit, @level.segments, @body, @step)
    still_settled(old found, @hit, @level.segments, @body, @step)
  }

  if edit @hit is some(hit) and found.time.compare(hit.time) >= 0 {
    if found.time.compare(hit.time) == 0 {
      proof tie_is_real(@level.segments, @body, @step, hit, found)
      hit.surfaces.append(found.surfaces)
    }
  } else {
    @area = area_until(@body, @step, found.time)
    @hit = found
  }

  proof far_ones_are_settled(@hit, @level.segments, @body, @step, @area)
}

// The search finds the surfaces of a tie in any order.
fn Earliest.sort_surfaces(edit self) {
  claim every segment in @level.segments {
    if (old self).settles(segment) { @settles(segment) }
  } by {
    still_settled(old @hit, @hit, @level.segments, @body, @step)
  }

  if edit @hit is some(hit) { hit.surfaces.sort_by(surface => surface.segment.line) }
}

fn area_until(body: Body, step: Offset, time: Fraction) -> Area {
  claim covers_way(result, body, step, time.ratio())

  body.swept_area(step.times(time))
}

// Returns the surfaces that block the step before the box has gone anywhere.
pub fn blockers(level: Level, body: Body, step: Offset) -> List<Surface> {
  claim are_blockers(result, level.segments, body.place(), step)

  nearby = level.near_box(body)
  var surfaces = List<Surface>()
  for index, segment in nearby {
    invariant every surface in surfaces {
      level.segments.has(surface.segment)
        and blocks(level.segments, surface.segment, surface.side, body.place(), step)
    }

    invariant every earlier in nearby[..index] {
      has_blocking_sides(surfaces, level.segments, earlier, body, step)
    }

    found = hit_on(level, segment, body, step)
    proof blocks_at_once(found, level.segments, segment, body, step)
    if found is some(hit) and hit.time.top.is_zero() { surfaces.append(hit.surfaces) }
  }

  surfaces
}
