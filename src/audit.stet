// Replays each move from where the game was, so that one error doesn't count against later moves.
import ./fault { Fault }
import ./game_log { GameLog }
import ./geometry { Body, Offset }
import ./level { Level }
import ./restart
import ./scene { Scene }
import ./slide { Outcome }
import ./sweep

// `difference` says what the log has, and how far off that is.
pub data Mistake { fault: Fault, difference: Text }

// `mistake` is none if the move is good. `next` is where the next replay starts, if it can.
pub data Replay { start: Body, outcome: Outcome, mistake: Mistake?, next: Body? }

// `extra_line` is that of the log's first position that has no move.
pub data Tally { good: Size, bad: Size, unchecked: Size, extra_line: Int? }

// Passes each replay to `show` as it goes, along with its move's index.
pub fn run<E>(scene: Scene, log: GameLog, show: fn(Size, Replay) fails E) -> Tally {
  var next: Body? = scene.body, good = 0, bad = 0, unchecked = 0
  for index, step in scene.moves {
    if next is some(start) {
      replayed = replay(scene.level, start, step, log, index)
      if replayed.mistake is none { good += 1 } else { bad += 1 }
      show(index, replayed)
      next = replayed.next
    } else {
      unchecked += 1
      next = after_unchecked(scene, log, index)
    }
  }

  Tally { good, bad, unchecked, extra_line: log.extra_line(scene.moves.size) }
}

fn after_unchecked(scene: Scene, log: GameLog, index: Size) -> Body? {
  restart.near(scene.level, scene.body.at(try log.position(index)), log.tolerance)
}

fn replay(level: Level, start: Body, step: Offset, log: GameLog, index: Size) -> Replay {
  outcome = slide.move(level, start, step)
  difference = log.disagreement(index, outcome.end.position()) else {
    logged = log.position(index) else panic("a log that agrees has a position")
    return Replay { start, outcome, mistake: none, next: catch_up(level, outcome.end, logged) }
  }

  logged = log.position(index) else return Replay {
    start,
    outcome,
    mistake: Mistake { fault: :no_position, difference },
    next: none,
  }

  logged_body = start.at(logged)
  next = restart.near(level, logged_body, log.tolerance)
  found: Fault = if next is none {
    :inside(sweep.first_inside(level, logged_body, :walls) else panic("a clear box can restart"))
  } else {
    fault.against_path(start, outcome, logged, log.tolerance)
  }

  Replay { start, outcome, mistake: Mistake { fault: found, difference }, next }
}

// The box is moved to the logged position, and not put there. Otherwise a game could creep through
// a wall or a platform by less than the tolerance in each move.
fn catch_up(level: Level, end: Body, logged: Offset) -> Body {
  error = logged.minus(end.position())
  if error.is_zero() { end } else { slide.move(level, end, error.reduced()).end }
}
