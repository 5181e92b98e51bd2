// A slow model of an audit's rules, written from their words. It has no regions and no search. It
// lists every point at which an answer could be, and tries each.
import ./model { Pair, Ratio, Rectangle, Stick, cuts, number, pair }
import ./worlds { World, first_stick_line }

fn is_within(a: Pair, b: Pair, tolerance: Ratio) -> Bool {
  [a.x.sub(b.x), b.x.sub(a.x), a.y.sub(b.y), b.y.sub(a.y)].all(gap => not tolerance.is_below(gap))
}

fn square(center: Pair, tolerance: Ratio) -> List<Pair> {
  reach = Pair { x: tolerance, y: tolerance }
  Rectangle { low: center.sub(reach), size: reach.add(reach) }.corners()
}

// The points whose dot product with `normal` is `dot`.
data Edge { normal: Pair, dot: Ratio }

// Lists the lines on which a corner of the box is level with an end of a stick, or is on its line.
// The tolerance's own edges are there too, and those that miss its square aren't.
fn edges(sticks: [Stick], box: Rectangle, tolerance: Ratio) -> List<Edge> {
  limits = square(box.low, tolerance)
  var found = List<Edge>()
  for normal in [pair(1, 0), pair(0, 1)] {
    for limit in limits { found.push_unique(Edge { normal, dot: limit.dot(normal) }) }
  }

  for stick in sticks {
    for normal in [pair(1, 0), pair(0, 1), stick.facing()] {
      for corner in box.corners() {
        for end in [stick.a, stick.b] {
          found.push_unique(Edge { normal, dot: end.sub(corner).add(box.low).dot(normal) })
        }
      }
    }
  }

  found.filter(
    edge => limits.any(limit => not limit.dot(edge.normal).is_below(edge.dot))
      and limits.any(limit => not edge.dot.is_below(limit.dot(edge.normal)))
  )
}

fn is_better(a: Pair, b: Pair, logged: Pair) -> Bool {
  a_distance = a.sub(logged).dot(a.sub(logged))
  b_distance = b.sub(logged).dot(b.sub(logged))
  if a_distance != b_distance { return a_distance.is_below(b_distance) }
  if a.y != b.y { b.y.is_below(a.y) } else { a.x.is_below(b.x) }
}

// The nearest clear position is the box's own, or the nearest on an edge, or where two cross.
fn nearest_clear(sticks: [Stick], box: Rectangle, tolerance: Ratio) -> Pair? {
  if not sticks.any(stick => cuts(stick, box)) { return box.low }

  all = edges(sticks, box, tolerance)
  var points = List<Pair>()
  for index, edge in all {
    gap = edge.dot.sub(box.low.dot(edge.normal))
    foot = box.low.add(edge.normal.mul(gap.div(edge.normal.dot(edge.normal))))
    points.push(foot)
    along = edge.normal.turned_left()
    for other in all[..index] {
      rate = along.dot(other.normal)
      if rate == number(0) { continue }
      points.push(foot.add(along.mul(other.dot.sub(foot.dot(other.normal)).div(rate))))
    }
  }

  var best: Pair? = none
  for point in points {
    if not is_within(point, box.low, tolerance) { continue }
    if best is some(other) and not is_better(point, other, box.low) { continue }
    if not sticks.any(stick => cuts(stick, Rectangle { ..box, low: point })) { best = point }
  }

  best
}

// The positions at which a stick cuts the box are convex, so the tolerance's corners settle it.
fn always_cuts(stick: Stick, box: Rectangle, tolerance: Ratio) -> Bool {
  square(box.low, tolerance).all(low => cuts(stick, Rectangle { ..box, low }))
}

pub fn restart(sticks: [Stick], box: Rectangle, tolerance: Ratio) -> Pair? {
  avoidable = model.without_seams(sticks)
    .filter(stick => not (stick.is_one_way and always_cuts(stick, box, tolerance)))
  nearest_clear(avoidable, box, tolerance)
    else nearest_clear(sticks.filter(stick => not stick.is_one_way), box, tolerance)
}

// If any of a line is within the tolerance, then an end is, or a point on the tolerance's edge.
fn comes_near(from: Pair, to: Pair, logged: Pair, tolerance: Ratio) -> Bool {
  run = to.sub(from)
  var times: List<Ratio> = [number(0), number(1)]
  for axis in [pair(1, 0), pair(0, 1)] {
    if run.dot(axis) == number(0) { continue }
    times.append(
      square(logged, tolerance).map(limit => limit.sub(from).dot(axis).div(run.dot(axis)))
    )
  }

  times.any(
    time => not time.is_below(number(0))
      and not number(1).is_below(time)
      and is_within(from.add(run.mul(time)), logged, tolerance)
  )
}

// A stick that a contact lists, by its place in the level, and where the box was then.
pub data Push { stick: Int, facing: Pair, at: Pair }

// `points` has the start, each contact and the end. `pushes` is in order of time, and then of
// stick.
pub data Route { points: List<Pair>, pushes: List<Push> }

pub fn Route.end(self) -> Pair { @points[@points.size - 1] }

fn name_of(sticks: [Stick], index: Int) -> Text {
  "{if sticks[index].is_one_way { "platform" } else { "wall" }} {index + first_stick_line}"
}

// Names the fault of a move that left the game's box at `box`.
fn fault(sticks: [Stick], route: Route, box: Rectangle, tolerance: Ratio) -> Text {
  if nearest_clear(sticks.filter(stick => not stick.is_one_way), box, tolerance) is none {
    wall =
      sticks.find_where(stick => not stick.is_one_way and cuts(stick, box)) else panic("no wall")
    return "inside {name_of(sticks, wall)}"
  }

  for index in 1..route.points.size {
    if comes_near(route.points[index - 1], route.points[index], box.low, tolerance) {
      return "stopped short"
    }
  }

  for push in route.pushes {
    if square(box.low, tolerance)
        .all(limit => limit.sub(push.at).dot(push.facing).is_below(number(0))) {
      return "past {name_of(sticks, push.stick)}"
    }
  }

  "off course"
}

// A move that was replayed. `verdict` is "good", or else the kind of its fault.
pub data Replayed { index: Int, start: Rectangle, verdict: Text }

// An audit of the moves and resizes so far.
pub data Audit {
  sticks: List<Stick>,
  tolerance: Ratio,
  low: Pair?,  // where the box is, if that's known
  size: Pair,
  is_exact: Bool = true,  // whether every logged position has been just where its replay ended
  log: List<Pair?> = [],
  replays: List<Replayed> = [],
  headings: List<Text> = [],  // the report's lines that start a bad move or are about a resize
}

// Audits a game as it's played. `game` is given the right route and the step of each move, and
// returns what it logs. `route` makes an ordinary move, which is no part of an audit's rules.
pub fn play(
  world: World,
  tolerance: Ratio,
  route: fn(Rectangle, Pair) -> Route,
  game: fn(Route, Pair) -> Pair?,
) -> Audit {
  var audit = Audit { sticks: world.sticks, tolerance, low: world.box.low, size: world.box.size }
  for deed in world.deeds {
    match deed {
      :resize(wanted) => audit.resize(wanted, route)
      :move(step) => {
        // An unchecked move has no right route, but the game still needs one to go by.
        right = route(Rectangle { low: audit.low else world.box.low, size: audit.size }, step)
        audit.move(step, right, game(right, step), route)
      }
    }
  }

  audit
}

fn Audit.box_at(self, low: Pair) -> Rectangle { Rectangle { low, size: @size } }

fn Audit.move(
  edit self,
  step: Pair,
  right: Route,
  logged: Pair?,
  route: fn(Rectangle, Pair) -> Route,
) {
  index = @log.size
  @log.push(logged)
  @is_exact = @is_exact and logged == right.end()
  if @low is some(from) {
    if logged is some(at) and is_within(at, right.end(), @tolerance) {
      @replays.push(Replayed { index, start: @box_at(from), verdict: "good" })
      @low = route(@box_at(right.end()), at.sub(right.end())).end()
      return
    }

    verdict = logged.map(at => fault(@sticks, right, @box_at(at), @tolerance)) else "no position"
    @replays.push(Replayed { index, start: @box_at(from), verdict })
    @headings.push("move {index + 1} by {step} from {from}")
  }

  @low = if logged is some(at) { restart(@sticks, @box_at(at), @tolerance) } else { none }
}

fn Audit.resize(edit self, wanted: Pair, route: fn(Rectangle, Pair) -> Route) {
  low = @low else {
    @size = wanted
    return
  }

  var box = @box_at(low)
  if model.resize(@sticks, edit box, wanted) is some(blocker) {
    box = @second_try(box, wanted, route) else {
      @headings.push(
        "resize to {wanted} at {low} is blocked by {name_of(@sticks, blocker)}, "
          + "so the size stays {@size}"
      )
      return
    }
  }

  @low = box.low
  @size = box.size
}

// Returns the resized box, if it can get to room that's near the last logged position.
fn Audit.second_try(
  self,
  box: Rectangle,
  wanted: Pair,
  route: fn(Rectangle, Pair) -> Route,
) -> Rectangle? {
  if @is_exact { return none }

  logged = try @log[@log.size - 1]
  room = try restart(@sticks, Rectangle { low: logged, size: wanted }, @tolerance)
  var moved = @box_at(route(box, room.sub(box.low)).end())
  if model.resize(@sticks, edit moved, wanted) is none { moved } else { none }
}
