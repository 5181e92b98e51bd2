// Replays each move from where the game was, so that one error doesn't count against later moves.
import ./clearance { is_outside_walls }
import ./course { is_course }
import ./fault { BadMove, Fault }
import ./game_log { GameLog }
import ./geometry { Body, Extent, Offset }
import ./level { Level }
import ./resize { Resized, is_resize }
import ./restart
import ./scene { Scene, move_count }
import ./slide { Outcome, is_clear_path }

part proofs/audit

// `difference` says what the log has, and how far off that is.
pub data Mistake { fault: Fault, difference: Text }

// `mistake` is none if the move is good. `next` is where the next replay starts, if it can.
pub data Replay { start: Body, step: Offset, outcome: Outcome, mistake: Mistake?, next: Body? }

// `index` counts only the moves.
pub type Finding = replayed(index: Size, Replay) | blocked(size: Extent, Resized)

// `extra_line` is that of the log's first position that has no move.
pub data Tally { good: Size, bad: Size, unchecked: Size, extra_line: Int? }

fn Tally.moves(self) -> Size { @good + @bad + @unchecked }

fn Tally.count(edit self, replayed: Replay) {
  if replayed.mistake is none { @good += 1 } else { @bad += 1 }
}

// Between two actions, an audit always knows the box's size, but may not know where it is.
type Known = placed(Placed) | lost(size: Extent)

data Placed { body: Body, accuracy: Accuracy }

// It's `exact` while every logged position so far has been exactly its replay's end. After that,
// the game may be anywhere within the tolerance of the last move's logged position.
type Accuracy = exact | rounded(last_move: Size)

spec fn Known.size(self) -> Offset {
  match self {
    :placed(box) => Offset { vector: box.body.size, scale: box.body.scale }
    :lost(size) => size
  }
}

// Says that the box is that size, and has no wall inside it.
spec fn is_fair_start(level: Level, size: Offset, body: Body) -> Bool {
  opaque
  is_outside_walls(level.segments, body) and body.place().size().is_same(size.motion())
}

// Says that the box is that size, and has no wall inside it if it's placed.
spec fn Known.is_fair(self, level: Level, size: Offset) -> Bool {
  match self {
    :placed(box) => is_fair_start(level, size, box.body)
    :lost(own) => own.motion().is_same(size.motion())
  }
}

// Says that the outcome is that of an ordinary move, and goes through no wall or platform.
spec fn is_legal(level: Level, start: Body, step: Offset, outcome: Outcome) -> Bool {
  opaque
  is_course(level.segments, start, step, outcome)
    and is_clear_path(level.segments, start, outcome.contacts, outcome.end)
}

// Says that it takes no more than one legal move to get from the one place to the other.
spec fn is_joined(level: Level, from: Body, to: Body) -> Bool {
  opaque
  from == to or any step: Offset {
    any outcome: Outcome { is_legal(level, from, step, outcome) and outcome.end == to }
  }
}

// Says that a resize to that size leaves the one box as the other.
spec fn is_resized(level: Level, from: Body, size: Offset, to: Body) -> Bool {
  opaque
  any resized: Resized {
    is_resize(level.segments, from, size, resized) and resized.end == to
  }
}

// Says that the scene's action at `index` legally takes the box from the one place to the other,
// and that if it's a move, it ends within the tolerance of its logged position.
spec fn is_carried_out(scene: Scene, log: GameLog, index: Int, from: Body, to: Body) -> Bool {
  opaque
  action = scene.actions.get(index) else return false
  match action {
    :resize(size) => any place: Body {
      is_joined(scene.level, from, place) and is_resized(scene.level, place, size, to)
    }
    :move(step) => any outcome: Outcome {
      is_legal(scene.level, from, step, outcome)
        and log.agrees(move_count(scene.actions[..index]), outcome.end.position())
        and is_joined(scene.level, outcome.end, to)
    }
  }
}

// Says that the scene's first actions leave its box in these places, on one legal path.
spec fn is_unbroken(scene: Scene, log: GameLog, places: [Body]) -> Bool {
  last = places.last() else return true
  earlier = places[..places.size - 1]
  is_unbroken(scene, log, earlier)
    and is_carried_out(scene, log, earlier.size, earlier.last() else scene.body, last)
}

// The size that the last resize so far has left, or else the scene's own.
spec fn latest_size(scene: Scene) -> Offset {
  if after_resize.calls.last()?.result is some(known) { known.size() } else { scene.body.extent() }
}

// Passes `show` each replay, and each resize that's blocked, as it goes.
pub fn run<E>(scene: Scene, log: GameLog, show: fn(Finding) fails E) -> Tally {
  claim if succeeds {
    result.good + result.bad + result.unchecked == move_count(scene.actions)
  }

  claim if succeeds and result.bad == 0 {
    any places: List<Body> {
      places.size == scene.actions.size and is_unbroken(scene, log, places)
    }
  }

  // Whatever the log holds, no replay starts with a wall inside the box, or with a size that a
  // resize didn't give it.
  claim before replay(level, start, _, _, _) {
    level == scene.level and is_fair_start(level, latest_size(scene), start)
  } except [show]

  level = scene.level
  var known: Known = :placed(Placed { body: scene.body, accuracy: :exact })
  var tally = Tally { good: 0, bad: 0, unchecked: 0, extra_line: none }
  spec var so_far = List<Body>()
  for done, action in scene.actions {
    invariant tally.good + tally.bad + tally.unchecked == move_count(scene.actions[..done])
    invariant known.is_fair(level, latest_size(scene))
    invariant if tally.bad == 0 {
      known is :placed(box)
        and so_far.size == done
        and box.body == (so_far.last() else scene.body)
        and is_unbroken(scene, log, so_far)
    }

    spec before = known
    index = tally.moves()
    known = match (action, known) {
      (:resize(size), _) => after_resize(level, known, size, log, show)
      (:move(step), :placed(box)) => {
        replayed = replay(level, box.body, step, log, index)
        tally.count(replayed)
        show(:replayed(index, replayed))
        after_replay(replayed, box.accuracy, log, index)
      }
      (:move(_), :lost(size)) => {
        tally.unchecked += 1
        after_unchecked(level, size, log, index)
      }
    }

    proof if action is :move(_) { stays_fair(level, before, known, latest_size(scene)) }
    spec so_far = if known is :placed(box) { so_far + [box.body] } else { so_far }
  }

  Tally { ..tally, extra_line: log.extra_line(tally.moves()) }
}

fn after_replay(replayed: Replay, accuracy: Accuracy, log: GameLog, index: Size) -> Known {
  body = replayed.next else return :lost(replayed.start.extent())
  if accuracy is :exact and log.has_exactly(index, replayed.outcome.end.position()) {
    :placed(Placed { body, accuracy: :exact })
  } else {
    :placed(Placed { body, accuracy: :rounded(index) })
  }
}

fn after_unchecked(level: Level, size: Extent, log: GameLog, index: Size) -> Known {
  claim result.is_fair(level, size)

  body = restart_from_log(level, size, log, index) else return :lost(copy size)
  :placed(Placed { body, accuracy: :rounded(index) })
}

// Nothing can block a resize while the box's position isn't known.
fn after_resize<E>(
  level: Level,
  known: Known,
  size: Extent,
  log: GameLog,
  show: fn(Finding) fails E,
) -> Known {
  proved require if known is :placed(box) { is_outside_walls(level.segments, box.body) }
  claim if succeeds {
    match known {
      :placed(from) => result is :placed(to)
        and (any place: Body {
          is_joined(level, from.body, place) and is_resized(level, place, size, to.body)
        })
        and is_fair_start(level, result.size(), to.body)
      :lost(_) => result == :lost(size)
    }
  }

  :placed(box) = known else return :lost(size)
  resized = fit(level, box, size, log)
  if resized.blocker is not none { show(:blocked(size, resized)) }
  :placed(Placed { body: resized.end, accuracy: box.accuracy })
}

// A log has no sizes, so if there's room within the tolerance, the game is taken to have had it.
fn fit(level: Level, box: Placed, size: Extent, log: GameLog) -> Resized {
  proved require is_outside_walls(level.segments, box.body)
  claim any place: Body {
    is_joined(level, box.body, place) and is_resized(level, place, size, result.end)
  }

  claim is_outside_walls(level.segments, result.end)

  // With no rounding, or no room, it's just as in a plain run.
  claim if box.accuracy is :exact or result.blocker is not none {
    is_resize(level.segments, box.body, size, result)
  }

  // The box has the size that the scene asks for, unless it's reported as blocked.
  claim if result.blocker is none { result.end.place().size().is_same(size.motion()) }

  first = resize.attempt(level, box.body, size)
  if first.blocker is none { return first }

  :rounded(last_move) = box.accuracy else return first
  room = restart_from_log(level, size, log, last_move) else return first
  second = resize.attempt(level, move_toward(level, box.body, room.position()), size)
  if second.blocker is none { second } else { first }
}

// Returns where a box of that size can go on from, near the logged position at `index`.
fn restart_from_log(level: Level, size: Extent, log: GameLog, index: Size) -> Body? {
  claim if result is some(next) { is_fair_start(level, size, next) }

  restart.choose(level, Body(try log.position(index), size), log.tolerance)
}

fn replay(level: Level, start: Body, step: Offset, log: GameLog, index: Size) -> Replay {
  proved require is_outside_walls(level.segments, start)
  claim result.start == start and is_legal(level, start, step, result.outcome)
  claim (result.mistake is none) == log.agrees(index, result.outcome.end.position())
  claim if result.next is some(next) { is_fair_start(level, start.extent(), next) }
  claim if result.mistake is none {
    result.next is some(next) and is_joined(level, result.outcome.end, next)
  }

  // An exact position is good, and the next replay goes on from there as a plain run would.
  claim if log.is_exact(index, result.outcome.end.position()) {
    result.mistake is none and result.next == result.outcome.end
  }

  claim if log.tolerance.top.is_zero() and result.mistake is none {
    log.is_exact(index, result.outcome.end.position())
  }

  outcome = slide.move(level, start, step)
  (mistake, next): (Mistake?, Body?) = match log.disagreement(index, outcome.end.position()) {
    none => {
      logged = log.position(index) else panic("a log that agrees has a position")
      (none, move_toward(level, outcome.end, logged))
    }
    some(difference) => {
      room = restart_from_log(level, start.extent(), log, index)
      bad = BadMove { start, outcome, logged: log.position(index), can_restart: room is not none }
      (Mistake { fault: bad.fault(level, log.tolerance), difference }, room)
    }
  }

  Replay { start, step, outcome, mistake, next }
}

// The box is moved to where the log has it, and not put there. Otherwise a game could creep through
// a wall or a platform by less than the tolerance in each move.
fn move_toward(level: Level, body: Body, target: Offset) -> Body {
  proved require is_outside_walls(level.segments, body)
  claim is_joined(level, body, result)
  claim is_outside_walls(level.segments, result) and result.place().has_size_of(body.place())
  claim if target.motion().is_same(body.position().motion()) { result == body }

  step = target.minus(body.position())
  if step.is_zero() { body } else { slide.move(level, body, step.reduced()).end }
}
