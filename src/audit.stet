// Replays each move from where the game was, so that one error doesn't count against later moves.
import ./clearance { is_outside_walls }
import ./course { is_course }
import ./fault { Fault }
import ./game_log { GameLog }
import ./geometry { Body, Offset }
import ./level { Level }
import ./restart
import ./scene { Scene }
import ./slide { Outcome, is_clear_path }
import ./sweep

// `difference` says what the log has, and how far off that is.
pub data Mistake { fault: Fault, difference: Text }

// `mistake` is none if the move is good. `next` is where the next replay starts, if it can.
pub data Replay { start: Body, outcome: Outcome, mistake: Mistake?, next: Body? }

// `extra_line` is that of the log's first position that has no move.
pub data Tally { good: Size, bad: Size, unchecked: Size, extra_line: Int? }

// Says that the box is the scene's own size, and has no wall inside it.
spec fn is_fair_start(scene: Scene, body: Body) -> Bool {
  opaque
  is_outside_walls(scene.level.segments, body) and body.place().has_size_of(scene.body.place())
}

// Says that the outcome is that of an ordinary move, and goes through no wall or platform.
spec fn is_legal(level: Level, start: Body, step: Offset, outcome: Outcome) -> Bool {
  opaque
  is_course(level.segments, start, step, outcome)
    and is_clear_path(level.segments, start, outcome.contacts, outcome.end)
}

// Says that it takes no more than one legal move to get from the one place to the other.
spec fn is_joined(level: Level, from: Body, to: Body) -> Bool {
  opaque
  from == to or any step: Offset {
    any outcome: Outcome { is_legal(level, from, step, outcome) and outcome.end == to }
  }
}

// Says that these are the scene's first moves, on one legal path from its box to `end`, and that
// each ends within the tolerance of its logged position.
spec fn is_unbroken(scene: Scene, log: GameLog, replays: [Replay], end: Body) -> Bool {
  last = replays.last() else return end == scene.body
  index = replays.size - 1
  is_unbroken(scene, log, replays[..index], last.start)
    and scene.moves.get(index) is some(step)
    and is_legal(scene.level, last.start, step, last.outcome)
    and log.agrees(index, last.outcome.end.position())
    and is_joined(scene.level, last.outcome.end, end)
}

// Passes each replay to `show` as it goes, along with its move's index.
pub fn run<E>(scene: Scene, log: GameLog, show: fn(Size, Replay) fails E) -> Tally {
  claim if succeeds {
    result.good + result.bad + result.unchecked == scene.moves.size
  }

  claim if succeeds and result.bad == 0 {
    any replays: List<Replay> {
      any end: Body {
        replays.size == scene.moves.size and is_unbroken(scene, log, replays, end)
      }
    }
  }

  spec var so_far = List<Replay>()
  var next: Body? = scene.body, good = 0, bad = 0, unchecked = 0
  for index, step in scene.moves {
    invariant if next is some(start) { is_fair_start(scene, start) }
    invariant if bad == 0 {
      next is some(start) and so_far.size == index and is_unbroken(scene, log, so_far, start)
    }

    if next is some(start) {
      replayed = replay(scene, start, step, log, index)
      if replayed.mistake is none { good += 1 } else { bad += 1 }
      spec so_far = so_far + [replayed]
      show(index, replayed)
      next = replayed.next
    } else {
      unchecked += 1
      next = after_unchecked(scene, log, index)
    }
  }

  Tally { good, bad, unchecked, extra_line: log.extra_line(scene.moves.size) }
}

fn after_unchecked(scene: Scene, log: GameLog, index: Size) -> Body? {
  claim if result is some(next) { is_fair_start(scene, next) }

  restart.near(scene.level, scene.body.at(try log.position(index)), log.tolerance)
}

fn replay(scene: Scene, start: Body, step: Offset, log: GameLog, index: Size) -> Replay {
  // Whatever the log holds, no replay starts with a wall inside the box, or with a smaller box.
  proved require is_fair_start(scene, start)
  claim result.start == start and is_legal(scene.level, start, step, result.outcome)
  claim (result.mistake is none) == log.agrees(index, result.outcome.end.position())
  claim if result.next is some(next) { is_fair_start(scene, next) }
  claim if result.mistake is none {
    result.next is some(next) and is_joined(scene.level, result.outcome.end, next)
  }

  // An exact position is good, and the next replay goes on from there as a plain run would.
  claim if log.is_exact(index, result.outcome.end.position()) {
    result.mistake is none and result.next == result.outcome.end
  }

  claim if log.tolerance.top.is_zero() and result.mistake is none {
    log.is_exact(index, result.outcome.end.position())
  }

  level = scene.level
  outcome = slide.move(level, start, step)
  difference = log.disagreement(index, outcome.end.position()) else {
    logged = log.position(index) else panic("a log that agrees has a position")
    return Replay { start, outcome, mistake: none, next: catch_up(level, outcome.end, logged) }
  }

  logged = log.position(index) else return Replay {
    start,
    outcome,
    mistake: Mistake { fault: :no_position, difference },
    next: none,
  }

  logged_body = scene.body.at(logged)
  next = restart.near(level, logged_body, log.tolerance)
  found: Fault = if next is none {
    :inside(sweep.first_inside(level, logged_body, :walls) else panic("a clear box can restart"))
  } else {
    fault.against_path(start, outcome, logged, log.tolerance)
  }

  Replay { start, outcome, mistake: Mistake { fault: found, difference }, next }
}

// The box is moved to the logged position, and not put there. Otherwise a game could creep through
// a wall or a platform by less than the tolerance in each move.
fn catch_up(level: Level, end: Body, logged: Offset) -> Body {
  proved require is_outside_walls(level.segments, end)
  claim is_joined(level, end, result)
  claim is_outside_walls(level.segments, result) and result.place().has_size_of(end.place())
  claim if logged.motion().is_same(end.position().motion()) { result == end }

  error = logged.minus(end.position())
  if error.is_zero() { end } else { slide.move(level, end, error.reduced()).end }
}
