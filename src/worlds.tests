// Random worlds, which are small and crowded so that corners often meet exactly.
import random
import ./fraction { Fraction }
import ./geometry { Body, Offset }
import ./model { Event, Holder, Pair, Ratio, Rectangle, Stick, number, pair }
import ./resize
import ./scene { Scene }
import ./slide { Contact }

pub type Deed = move(step: Pair) | resize(size: Pair)

pub data World { sticks: List<Stick>, box: Rectangle, deeds: List<Deed> }

// A straight run of `count` equal pieces.
pub data Run { x: Int, y: Int, dx: Int, dy: Int, count: Int, is_one_way: Bool }

pub fn Run.stick(self, first: Int, last: Int) -> Stick {
  Stick {
    a: pair(@x + @dx * first, @y + @dy * first),
    b: pair(@x + @dx * last, @y + @dy * last),
    is_one_way: @is_one_way,
  }
}

pub fn Run.whole(self) -> Stick { @stick(0, @count) }

pub fn Run.pieces(self) -> List<Stick> { List.filled_by(@count, piece => @stick(piece, piece + 1)) }

fn within_range(edit rng: random.Rng, limit: Int) -> Int { rng.below(2 * limit + 1) - limit }

pub fn random_runs(edit rng: random.Rng) -> List<Run> {
  var runs = List<Run>()
  for _ in 0..=rng.below(7) {
    run = Run {
      x: within_range(edit rng, 4),
      y: within_range(edit rng, 4),
      dx: within_range(edit rng, 2),
      dy: within_range(edit rng, 2),
      count: 1 + rng.below(4),
      is_one_way: rng.below(2) == 0,
    }

    if run.dx != 0 or run.dy != 0 { runs.push(run) }
  }

  runs
}

// Most are whole, since those make the most ties.
pub fn random_pair(edit rng: random.Rng, low: Int, high: Int) -> Pair {
  bottom = [1, 1, 1, 2, 3][rng.below(5)]
  x = low + rng.below(high - low + 1)
  y = low + rng.below(high - low + 1)
  Pair { x: number(x, bottom), y: number(y, bottom) }
}

pub fn random_world(edit rng: random.Rng, sticks: [Stick]) -> World {
  box = Rectangle { low: random_pair(edit rng, -4, 4), size: random_pair(edit rng, 1, 3) }
  var deeds = List<Deed>()
  for speed in [4, 4, 2, 2, 4, 6, 1000] { deeds.push(:move(random_pair(edit rng, -speed, speed))) }
  for _ in 0..rng.below(5) {
    deeds.insert(rng.below(deeds.size + 1), :resize(random_pair(edit rng, 1, 5)))
  }

  World { sticks, box, deeds }
}

pub fn text_of(sticks: [Stick]) -> Text {
  var text = ""
  for stick in sticks {
    kind = if stick.is_one_way { "platform" } else { "wall" }
    text.add("{kind} {stick.a.x} {stick.a.y} {stick.b.x} {stick.b.y}\n")
  }

  text
}

pub fn World.text(self) -> Text {
  var text = "box {@box.low.x} {@box.low.y} {@box.size.x} {@box.size.y}\n{text_of(@sticks)}"
  for deed in @deeds {
    text.add(match deed {
      :move(step) => "move {step.x} {step.y}\n"
      :resize(size) => "resize {size.x} {size.y}\n"
    })
  }

  text
}

// These turn the model's values into the program's, and back.
pub fn exact(ratio: Ratio) -> Fraction { Fraction { top: ratio.top, bottom: ratio.bottom } }

pub fn offset(point: Pair) -> Offset { Offset(exact(point.x), exact(point.y)) }

pub fn body_of(box: Rectangle) -> Body { Body(offset(box.low), offset(box.size)) }

pub fn plain(point: Offset) -> Pair {
  Pair { x: model.ratio(point.vector.x, point.scale), y: model.ratio(point.vector.y, point.scale) }
}

pub fn moves_of(given: Scene) -> List<Offset> {
  given.actions.filter_map(action => if action is :move(step) { step } else { none })
}

fn refusal() -> List<Event> { [Event { numbers: "starts in a wall" }] }

pub const first_stick_line = 2

fn World.by_program(self) -> List<Event> {
  given = scene.parse(@text()) catch _ { return refusal() }
  var events = List<Event>(), body = given.body
  for action in given.actions {
    step = match action {
      :move(step) => step
      :resize(size) => {
        resized = resize.attempt(given.level, body, size)
        body = resized.end
        events.push(Event {
          numbers: "{body.position()} {body.extent()}",
          blocker: resized.blocker.map(segment => segment.line - first_stick_line),
        })

        continue
      }
    }

    outcome = slide.move(given.level, body, step)
    body = outcome.end
    for contact in outcome.contacts {
      expect not contact.surfaces.is_empty()
      events.push(Event {
        numbers: "{contact.time} {contact.body.position()} {contact.remaining}",
        holders: contact.surfaces.map(surface => Holder {
          stick: surface.segment.line - first_stick_line,
          facing: "{surface.normal()}",
        }),
      })
    }

    events.push(Event { numbers: "{body.position()}" })
  }

  events
}

fn World.by_model(self) -> List<Event> {
  if @sticks.any(stick => not stick.is_one_way and model.cuts(stick, @box)) { return refusal() }

  var events = List<Event>(), box = @box
  for deed in @deeds {
    match deed {
      :move(step) => {
        events.append(model.move(@sticks, edit box, step))
        events.push(Event { numbers: "{box.low}" })
      }
      :resize(size) => {
        blocker = model.resize(@sticks, edit box, size)
        events.push(Event { numbers: "{box.low} {box.size}", blocker })
      }
    }
  }

  events
}

fn World.expect_same(self, events: [Event], expected: [Event]) {
  if events != expected { panic("{@text()}gave {events}\nbut should give {expected}") }
}

fn check_against_model(edit rng: random.Rng) {
  runs = random_runs(edit rng)
  world = random_world(edit rng, runs.flat_map(run => run.pieces()))
  world.expect_same(world.by_program(), world.by_model())
}

test "every contact's time, position, segments and facings match the model's" {
  set_time_limit(120s)
  var rng = random.new(each(0..4))
  for _ in 0..150 { check_against_model(edit rng) }
}

data Piece { run: Int, stick: Stick }

// Lists each run once, in place of its pieces.
fn with_whole_runs(event: Event, pieces: [Piece]) -> Event {
  var holders = event.holders.map(holder => Holder { ..holder, stick: pieces[holder.stick].run })
  holders.sort_by(holder => holder.stick)
  holders.dedup()
  Event { ..event, holders }
}

fn check_cutting(edit rng: random.Rng) {
  runs = random_runs(edit rng)
  world = random_world(edit rng, runs.map(run => run.whole()))
  var pieces = List<Piece>()
  for index, run in runs {
    pieces.append(run.pieces().map(stick => Piece { run: index, stick }))
  }

  rng.shuffle(edit pieces)
  cut = World { ..world, sticks: pieces.map(piece => piece.stick) }
  events = cut.by_program().map(event => with_whole_runs(event, pieces))
  cut.expect_same(without_blockers(events), without_blockers(world.by_program()))
}

// Which of several is named depends on the order of the lines.
fn without_blockers(events: [Event]) -> List<Event> {
  events.map(event => Event { ..event, blocker: none })
}

test "cutting segments into pieces, in any order, changes nothing" {
  set_time_limit(120s)
  var rng = random.new(each(4..8))
  for _ in 0..1000 { check_cutting(edit rng) }
}

// A crowded level seldom has a platform that alone decides a resize, so these have just one.
test "a resize beside a platform matches the model, however the platform is cut" {
  set_time_limit(120s)
  var rng = random.new(each(8..12)), blocked = 0
  for _ in 0..500 {
    drawn = copy random_runs(edit rng).first() else continue
    run = Run { ..drawn, is_one_way: true }
    box = Rectangle { low: random_pair(edit rng, -4, 1), size: random_pair(edit rng, 1, 4) }
    world = World { sticks: [run.whole()], box, deeds: [:resize(random_pair(edit rng, 1, 8))] }
    cut = World { ..world, sticks: run.pieces() }
    events = cut.by_program()
    cut.expect_same(events, cut.by_model())
    cut.expect_same(without_blockers(events), without_blockers(world.by_program()))
    blocked += events.count(event => event.blocker is not none)
  }

  expect blocked > 10
}

// The seeds above never change. This lets `stet test --for 5m` try new worlds.
test "worlds from any seed match the model, and can be cut" (seed: Int) {
  set_time_limit(120s)
  var rng = random.new(seed)
  check_against_model(edit rng)
  check_cutting(edit rng)
}

// Returns the sides of a square tile, or of a slope that's half of one, in order round it.
fn random_tile(edit rng: random.Rng, x: Int, y: Int) -> List<Stick> {
  var corners: List<Pair> = [pair(x, y), pair(x + 2, y), pair(x + 2, y + 2), pair(x, y + 2)]
  if rng.below(2) == 0 { _ = corners.remove(rng.below(4)) }
  List.filled_by(corners.size, index => Stick {
    a: corners[index],
    b: corners[(index + 1) % corners.size],
    is_one_way: false,
  })
}

// The claim on seams leaves out a box that's also touching one of these sides.
test "the hidden sides of tiles change no time, position or slide" (seed: Int) {
  set_time_limit(120s)
  var rng = random.new(seed), sides = List<Stick>()
  for x in -4..=4 by 2 {
    for y in -4..=4 by 2 {
      if (x, y) != (0, 0) and rng.below(2) == 0 { sides.append(random_tile(edit rng, x, y)) }
    }
  }

  tiles = World {
    sticks: sides,
    box: Rectangle { low: pair(0, 0), size: pair(1 + rng.below(2), 1 + rng.below(2)) },
    deeds: List.filled_by(12, _ => Deed.move(random_pair(edit rng, -4, 4))),
  }

  exposed = sides.filter(side => not sides.has(Stick { ..side, a: side.b, b: side.a }))
  outline = World { ..tiles, sticks: exposed }
  tiles.expect_same(without_holders(tiles.by_program()), without_holders(outline.by_program()))
}

fn without_holders(events: [Event]) -> List<Event> {
  events.map(event => Event { numbers: event.numbers })
}
