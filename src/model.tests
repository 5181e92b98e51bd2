// A slow model of a move, written from the rules and sharing no code with the program. It has no
// gaps or sides. It lists the times at which anything lines up, and looks between them to see
// whether a point of the segment is inside the box.
import big { Integer }

pub data Ratio { top: Integer, bottom: Integer }

pub fn number(top: Int, bottom: Int = 1) -> Ratio {
  ratio(Integer.from_int(top), Integer.from_int(bottom))
}

pub fn ratio(top: Integer, bottom: Integer) -> Ratio {
  factor = top.magnitude.gcd(bottom.magnitude).to_integer().mul_int(bottom.sign())
  Ratio { top: quotient(top, factor), bottom: quotient(bottom, factor) }
}

fn quotient(a: Integer, b: Integer) -> Integer {
  (a.div_rem_floor(b) else panic("divided by 0")).quotient
}

pub fn Ratio.add(self, b: Ratio) -> Ratio {
  ratio(@top.mul(b.bottom).add(b.top.mul(@bottom)), @bottom.mul(b.bottom))
}

pub fn Ratio.sub(self, b: Ratio) -> Ratio { @add(Ratio { ..b, top: b.top.neg() }) }

pub fn Ratio.mul(self, b: Ratio) -> Ratio { ratio(@top.mul(b.top), @bottom.mul(b.bottom)) }

pub fn Ratio.div(self, b: Ratio) -> Ratio { ratio(@top.mul(b.bottom), @bottom.mul(b.top)) }

pub fn Ratio.is_below(self, b: Ratio) -> Bool { @top.mul(b.bottom).compare(b.top.mul(@bottom)) < 0 }

pub Ratio is Shown {
  fn text(self) -> Text {
    if @bottom.to_int() == 1 { "{@top}" } else { "{@top}/{@bottom}" }
  }
}

pub data Pair { x: Ratio, y: Ratio }

pub fn pair(x: Int, y: Int) -> Pair { Pair { x: number(x), y: number(y) } }

pub fn Pair.add(self, b: Pair) -> Pair { Pair { x: @x.add(b.x), y: @y.add(b.y) } }

pub fn Pair.sub(self, b: Pair) -> Pair { Pair { x: @x.sub(b.x), y: @y.sub(b.y) } }

pub fn Pair.mul(self, k: Ratio) -> Pair { Pair { x: @x.mul(k), y: @y.mul(k) } }

pub fn Pair.dot(self, b: Pair) -> Ratio { @x.mul(b.x).add(@y.mul(b.y)) }

pub fn Pair.turned_left(self) -> Pair { Pair { x: number(0).sub(@y), y: @x } }

// Returns the shortest whole vector that points the same way as this one, which has to be whole.
fn Pair.shortest(self) -> Pair {
  factor = @x.top.magnitude.gcd(@y.top.magnitude).to_integer()
  @mul(ratio(Integer.from_int(1), factor))
}

pub Pair is Shown {
  fn text(self) -> Text { "({@x}, {@y})" }
}

pub data Stick { a: Pair, b: Pair, is_one_way: Bool }

pub fn Stick.facing(self) -> Pair { @b.sub(@a).turned_left() }

pub data Rectangle { low: Pair, size: Pair }

fn Rectangle.shifted(self, by: Pair) -> Rectangle { Rectangle { ..self, low: @low.add(by) } }

pub fn Rectangle.corners(self) -> List<Pair> {
  high = @low.add(@size)
  [@low, high, Pair { x: @low.x, y: high.y }, Pair { x: high.x, y: @low.y }]
}

// Clips the stick to the inside of the box, one axis at a time, and sees if any of it is left.
pub fn cuts(stick: Stick, box: Rectangle) -> Bool {
  var first = number(0), last = number(1)
  for axis in [pair(1, 0), pair(0, 1)] {
    low = box.low.sub(stick.a).dot(axis)
    high = low.add(box.size.dot(axis))
    run = stick.b.sub(stick.a).dot(axis)
    if run.top.is_zero() {
      if low.top.sign() >= 0 or high.top.sign() <= 0 { return false }
      continue
    }

    (enters, leaves) = if run.top.sign() > 0 {
      (low.div(run), high.div(run))
    } else {
      (high.div(run), low.div(run))
    }

    if first.is_below(enters) { first = enters }
    if leaves.is_below(last) { last = leaves }
  }

  first.is_below(last)
}

// Returns the time, up to 1, just after which the stick starts to cut the box.
fn entry_time(stick: Stick, box: Rectangle, step: Pair) -> Ratio? {
  if cuts(stick, box) { return none }

  var times: List<Ratio> = [number(0), number(2)]
  for across in [pair(1, 0), pair(0, 1), stick.facing()] {
    if step.dot(across).top.is_zero() { continue }
    for corner in box.corners() {
      for end in [stick.a, stick.b] {
        time = end.sub(corner).dot(across).div(step.dot(across))
        if time.top.sign() > 0 { times.push_unique(time) }
      }
    }
  }

  times.sort_with((a, b) => a.is_below(b))
  for index, time in times {
    if number(1).is_below(time) { break }
    if cuts(stick, box.shifted(step.mul(time.add(times[index + 1]).div(number(2))))) { return time }
  }

  none
}

fn is_beyond(box: Rectangle, stick: Stick, direction: Pair) -> Bool {
  box.corners()
    .all(corner => [stick.a, stick.b].all(end => corner.sub(end).dot(direction).top.sign() >= 0))
}

// Returns the directions in which the stick pushes a box that runs into it with `step`.
fn pushes(stick: Stick, box: Rectangle, step: Pair) -> List<Pair> {
  facing = stick.facing()
  if is_beyond(box, stick, facing) { return [facing] }
  behind = facing.mul(number(-1))
  if is_beyond(box, stick, behind) {
    return if stick.is_one_way { [] } else { [behind] }
  }

  var axes: List<Pair> = [pair(0, 1), pair(0, -1)]
  is_steep = facing.y.mul(facing.y).is_below(facing.x.mul(facing.x))
  is_head_on = step.dot(facing).top.sign() < 0
  if (is_steep and is_head_on) or not stick.is_one_way { axes.extend([pair(1, 0), pair(-1, 0)]) }
  if stick.is_one_way { axes.retain(axis => axis.dot(facing).top.sign() > 0) }
  axes.filter(axis => is_beyond(box, stick, axis))
}

fn block_time(stick: Stick, box: Rectangle, step: Pair) -> Ratio? {
  time = try entry_time(stick, box, step)
  if stick.is_one_way and pushes(stick, box.shifted(step.mul(time)), step).is_empty() {
    none
  } else {
    time
  }
}

// Returns one platform in place of two, if the second starts on the first and runs the same way.
fn joined(first: Stick, second: Stick) -> Stick? {
  run = first.b.sub(first.a)
  start = second.a.sub(first.a).dot(run)
  end = second.b.sub(first.a).dot(run)
  is_in_line =
    [second.a, second.b].all(point => point.sub(first.a).dot(first.facing()).top.is_zero())
  if not (first.is_one_way and second.is_one_way and is_in_line and start.is_below(end)) {
    return none
  }

  if start.top.sign() < 0 or run.dot(run).is_below(start) { return none }

  Stick { ..first, b: if run.dot(run).is_below(end) { second.b } else { first.b } }
}

pub fn without_seams(sticks: [Stick]) -> List<Stick> {
  var rest = copy sticks
  for i, first in sticks {
    for j, second in sticks {
      if i != j and joined(first, second) is some(both) {
        rest[i] = both
        _ = rest.remove(j)
        return without_seams(rest)
      }
    }
  }

  rest
}

// Returns the slide along each stick that stops `wanted` at once.
fn slides(sticks: [Stick], box: Rectangle, wanted: Pair) -> List<Pair> {
  sticks
    .filter(stick => block_time(stick, box, wanted) == number(0))
    .flat_map(stick => pushes(stick, box, wanted))
    .map(normal => wanted.sub(normal.mul(wanted.dot(normal).div(normal.dot(normal)))))
}

fn best_slide(sticks: [Stick], box: Rectangle, wanted: Pair) -> Pair {
  var best = pair(0, 0)
  for slide in slides(sticks, box, wanted) {
    if sticks.any(stick => block_time(stick, box, slide) == number(0)) { continue }
    loss = wanted.sub(slide).dot(wanted.sub(slide))
    least = wanted.sub(best).dot(wanted.sub(best))
    is_more_level = best.x.mul(best.x).is_below(slide.x.mul(slide.x))
    if loss.is_below(least) or (loss == least and is_more_level) { best = slide }
  }

  best
}

// A stick that a contact lists, by its place in the level.
pub data Holder { stick: Int, facing: Text }

// A contact's time, position and remaining motion, or the position in which a move ends, or the box
// after a resize. `blocker` is the stick that blocked a resize.
pub data Event { numbers: Text, holders: List<Holder> = [], blocker: Int? = none }

// Lists the sticks that stop one of the motions that were `tried`, and that `slide` doesn't pass
// beside. A platform pushes only as the seamless one that it's a part of does.
fn holders(
  level: [Stick],
  seamless: [Stick],
  box: Rectangle,
  tried: [Pair],
  slide: Pair,
) -> List<Holder> {
  var found = List<Holder>()
  for index, stick in level {
    entering = tried.filter(step => entry_time(stick, box, step) == number(0))
    if entering.is_empty() { continue }
    whole = seamless.first_where(other => joined(other, stick) == other) else stick
    push = entering
        .flat_map(step => pushes(whole, box, step))
        .first_where(push => push.dot(slide).top.sign() >= 0)
      else continue
    found.push(Holder { stick: index, facing: "{push.shortest()}" })
  }

  found
}

// Moves the box, and returns its contacts.
pub fn move(level: [Stick], edit box: Rectangle, attempt: Pair) -> List<Event> {
  sticks = without_seams(level)
  var contacts = List<Event>(), step = attempt, elapsed = number(0)
  loop {
    var times = sticks.filter_map(stick => block_time(stick, box, step))
    times.sort_with((a, b) => a.is_below(b))
    time = times.first() else break
    box = box.shifted(step.mul(time))
    elapsed = elapsed.add(number(1).sub(elapsed).mul(time))
    wanted = step.mul(number(1).sub(time))
    var tried: List<Pair> = [step]
    step = best_slide(sticks, box, wanted)
    if step == pair(0, 0) { tried.append(slides(sticks, box, wanted)) }
    contacts.push(Event {
      numbers: "{elapsed} {box.low} {step}",
      holders: holders(level, sticks, box, tried, step),
    })
  }

  box = box.shifted(step)
  contacts
}

fn lesser(a: Ratio, b: Ratio) -> Ratio {
  if a.is_below(b) { a } else { b }
}

// Returns the box as it is just before its growth takes in the stick, unless it's there already.
fn last_before_cut(stick: Stick, box: Rectangle, growth: Pair) -> Rectangle? {
  if cuts(stick, box) { return none }

  rates = Rectangle { low: pair(0, 0), size: growth }.corners()
  var times: List<Ratio> = [number(0)]
  for across in [pair(1, 0), pair(0, 1), stick.facing()] {
    for index, corner in box.corners() {
      rate = rates[index].dot(across)
      if rate.top.is_zero() { continue }
      times.extend([stick.a, stick.b].map(end => end.sub(corner).dot(across).div(rate)))
    }
  }

  times.retain(time => time.top.sign() >= 0)
  times.sort_with((a, b) => a.is_below(b))
  times
    .map(time => Rectangle { ..box, size: box.size.add(growth.mul(time)) })
    .filter(grown => not cuts(stick, grown))
    .last()
}

// Resizes the box, or else returns the first stick that's in the way, by its place in the level.
pub fn resize(level: [Stick], edit box: Rectangle, size: Pair) -> Int? {
  seamless = without_seams(level)
  least = Pair { x: lesser(box.size.x, size.x), y: lesser(box.size.y, size.y) }
  for index, stick in level {
    if not cuts(stick, Rectangle { ..box, size }) { continue }
    if not stick.is_one_way { return index }
    touching =
      last_before_cut(stick, Rectangle { ..box, size: least }, size.sub(least)) else continue
    whole = seamless.first_where(other => joined(other, stick) == other) else stick
    if not pushes(whole, touching, pair(0, 0)).is_empty() { return index }
  }

  box.size = size
  none
}
