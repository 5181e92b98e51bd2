// Audits of random worlds, with the logs of games that make all kinds of mistakes.
import random
import ./audit_model { Push, Replayed, Route }
import ./game_log
import ./model { Pair, Ratio, Rectangle, Stick, number, pair }
import ./report
import ./scene
import ./worlds {
  Deed, World, body_of, exact, first_stick_line, offset, plain, random_pair, random_runs,
  random_world,
}

// This uses the program's own `move`, which worlds.tests compares with a model.
fn route(given: Scene, box: Rectangle, step: Pair) -> Route {
  outcome = slide.move(given.level, body_of(box), offset(step))
  var points: List<Pair> = [box.low], pushes = List<Push>()
  for contact in outcome.contacts {
    at = plain(contact.body.position())
    points.push(at)
    for surface in contact.surfaces {
      facing = plain(Offset { ..Offset.zero(), vector: surface.normal() })
      pushes.push(Push { stick: surface.segment.line - first_stick_line, facing, at })
    }
  }

  Route { points: points + [plain(outcome.end.position())], pushes }
}

// Returns a world whose box doesn't start in a wall.
fn playable_world(edit rng: random.Rng) -> (World, Scene) {
  loop {
    runs = random_runs(edit rng)
    world = random_world(edit rng, runs.map(run => run.whole()))
    given = scene.parse(world.text()) catch _ { continue }
    return (world, given)
  }
}

fn random_tolerance(edit rng: random.Rng) -> Ratio { number([0, 1, 1, 2, 4, 10][rng.below(6)], 4) }

// What a game logs for a move that should have taken that route.
fn random_position(edit rng: random.Rng, right: Route, step: Pair, tolerance: Ratio) -> Pair? {
  rounding = random_pair(edit rng, -1, 1).mul(tolerance)
  match rng.below(12) {
    0 => none
    1 => right.points[0].add(step)
    2 => right.points[0].add(right.points[1]).mul(number(1, 2)).add(rounding)
    3 => right.end().add(rounding.mul(number(5, 4)))
    4..=6 => random_pair(edit rng, -4, 4)
    else => right.end().add(rounding)
  }
}

pub fn log_of(positions: [Pair?], tolerance: Ratio) -> GameLog {
  lines = positions.map(position => if position is some(at) { "{at.x} {at.y}" } else { "nan 0" })
  game_log.parse(lines.join("\n"), exact(tolerance)) catch _ { panic("it's a log") }
}

// Returns the lines of an audit's report that start a bad move or are about a resize.
fn headings(given: Scene, log: GameLog) -> List<Text> {
  var printed = ""
  _ = report.print_audit(given, log, :exact, bytes => printed.add(bytes.utf8_lossy()))
  printed.lines()
    .filter(line => line.starts_with("move") or line.starts_with("resize"))
    .map(line => copy line)
}

// Returns the program's replays in the model's terms, and its counts.
fn replays_of(given: Scene, log: GameLog) -> (List<Replayed>, Tally) {
  var replays = List<Replayed>()
  tally = run(given, log, finding => {
    :replayed(index, replayed) = finding else return
    start = Rectangle {
      low: plain(replayed.start.position()),
      size: plain(replayed.start.extent()),
    }

    verdict = replayed.mistake.map(mistake => "{mistake.fault}") else "good"
    replays.push(Replayed { index, start, verdict })
  })

  (replays, tally)
}

fn check_against_model(edit rng: random.Rng) {
  (world, given) = playable_world(edit rng)
  tolerance = random_tolerance(edit rng)
  expected = audit_model.play(
    world,
    tolerance,
    (box, step) => route(given, box, step),
    (right, step) => random_position(edit rng, right, step, tolerance),
  )

  log = log_of(expected.log, tolerance)
  (replays, tally) = replays_of(given, log)
  for replayed in replays {
    expect world.sticks.all(stick => stick.is_one_way or not model.cuts(stick, replayed.start))
  }

  if replays != expected.replays {
    panic("{world.text()}at {tolerance} gave {replays}\nbut should give {expected.replays}")
  }

  expect headings(given, log) == expected.headings
  good = expected.replays.count(replayed => replayed.verdict == "good")
  unchecked = expected.log.size - expected.replays.size
  expect tally == Tally { good, bad: expected.replays.size - good, unchecked, extra_line: none }
}

test "each replay's start and fault match the model's" {
  set_time_limit(120s)
  var rng = random.new(each(0..4))
  for _ in 0..150 { check_against_model(edit rng) }
}

test "audits from any seed match the model" (seed: Int) {
  set_time_limit(120s)
  var rng = random.new(seed)
  check_against_model(edit rng)
}

fn exact_log(world: World, given: Scene) -> List<Pair?> {
  var box = world.box, positions = List<Pair?>()
  for deed in world.deeds {
    match deed {
      :move(step) => {
        box.low = route(given, box, step).end()
        positions.push(box.low)
      }
      :resize(wanted) => _ = model.resize(world.sticks, edit box, wanted)
    }
  }

  positions
}

// Returns the numbers of the bad moves.
pub fn bad_moves(given: Scene, log: GameLog) -> List<Int> {
  var bad = List<Int>()
  _ = run(given, log, finding => {
    :replayed(index, replayed) = finding else return
    if replayed.mistake is not none { bad.push(index + 1) }
  })

  bad
}

fn first_bad_move(given: Scene, log: GameLog) -> Int? { bad_moves(given, log).first() }

test "an exact log has no bad move at any tolerance" (seed: Int) {
  set_time_limit(120s)
  var rng = random.new(seed)
  (world, given) = playable_world(edit rng)
  expect first_bad_move(given, log_of(exact_log(world, given), random_tolerance(edit rng))) is none
}

test "an audit of an exact log prints just the resizes that a plain run blocks" (seed: Int) {
  set_time_limit(120s)
  var rng = random.new(seed), printed = ""
  (world, given) = playable_world(edit rng)
  _ = report.play(given, none, :exact, bytes => printed.add(bytes.utf8_lossy()))
  blocked = printed.lines().filter(line => line.contains("is blocked by")).map(line => copy line)
  expect headings(given, log_of(exact_log(world, given), random_tolerance(edit rng))) == blocked
}

test "at tolerance 0, the first bad move is the one that a plain run flags" (seed: Int) {
  set_time_limit(120s)
  var rng = random.new(seed)
  (world, given) = playable_world(edit rng)
  var positions = exact_log(world, given)
  for edit position in positions {
    if rng.below(20) == 0 { position = none }
    if rng.below(8) == 0 {
      position = position.map(at => at.add(random_pair(edit rng, -1, 1)))
    }
  }

  positions.truncate(rng.below(20))
  log = log_of(positions, number(0))
  verdict = report.play(given, log, :exact, _ => {})
  flagged: Int? = if verdict is :disagrees_at(move) { move } else { none }
  expect first_bad_move(given, log) == flagged
}

test "a game can't creep through a wall, a platform or a ramp's top, however small its steps" {
  floor = each("wall -9 0 9 0", "platform -9 0 1 0\nplatform 1 0 9 0", "platform -4 -5 1 0")
  steps = each(1, 3, 100)  // It sinks by the whole tolerance in this many moves.
  given =
    scene.parse("{floor}\nbox 0 0 2 2\n" + each("move 0 -1\n", "move 0 0\n").repeat(steps + 1))
  positions: List<Pair?> =
    List.filled_by(steps + 1, move => pair(0, -move - 1).mul(number(1, 10 * steps)))
  expect first_bad_move(given, log_of(positions, number(1, 10))) == steps + 1
}

// The box grows to just fit a corridor, walks along it, and meets a post that only its full size
// does. With `is_upright`, x and y are swapped.
test "rounding changes no verdict, though a resize only just fits" (
  seed: Int,
  is_upright: Bool,
  is_one_way: Bool,
  snags: Bool,
  goes_through: Bool,
) {
  var rng = random.new(seed)
  ends = [[0, 0, 30, 0], [12, 4, 0, 4], [14, 2, 14, 9]]
  sticks = ends[..].map(end => {
    a = turned(end[0], end[1], is_upright)
    b = turned(end[2], end[3], is_upright)
    if is_upright { Stick { a: b, b: a, is_one_way } } else { Stick { a, b, is_one_way } }
  })

  box = Rectangle { low: pair(0, 0), size: turned(2, 1, is_upright) }
  deeds: List<Deed> = [
    :move(turned(4, 0, is_upright)),
    :resize(turned(2, 4, is_upright)),
    :move(turned(20, 0, is_upright)),
  ]

  stand = if snags { 3 } else { 4 }
  positions: List<Pair?> = [stand, if goes_through { stand + 20 } else { 12 }][..].map(along => {
    turned(along, 0, is_upright).add(random_pair(edit rng, -1, 1).mul(number(1, 2000)))
  })

  given = scene.parse(World { sticks, box, deeds }.text())
  bad = bad_moves(given, log_of(positions, number(1, 1000)))
  expect bad.has(1) == snags and bad.has(2) == goes_through
}

fn turned(x: Int, y: Int, is_upright: Bool) -> Pair {
  if is_upright { pair(y, x) } else { pair(x, y) }
}
