// Plays a scene's moves and resizes, and words what happens.
import ./audit { Tally }
import ./clearance { is_outside_walls }
import ./fraction { Fraction }
import ./game_log { GameLog }
import ./geometry { Body, Extent, Offset }
import ./resize { Resized }
import ./scene { Scene }
import ./slide { Contact, Outcome }

// How numbers are printed. The moves and the log's check are exact either way.
pub type Notation = exact | decimals(places: u8)

pub type Verdict = no_log | agrees | disagrees_at(move: Int) | goes_on(line: Int)

// Says that the log agrees with the first `count` of the places where the moves ended.
spec fn agrees_for(log: GameLog, ends: [Body], count: Int) -> Bool {
  0 <= count <= ends.size and every index in 0..count { log.agrees(index, ends[index].position()) }
}

spec fn Verdict.is_right(self, log: GameLog?, ends: [Body]) -> Bool {
  given = log else return self is :no_log
  match self {
    :no_log => false
    :agrees => agrees_for(given, ends, ends.size) and given.size() <= ends.size
    :goes_on(_) => agrees_for(given, ends, ends.size) and given.size() > ends.size
    :disagrees_at(move) => move <= ends.size
      and agrees_for(given, ends, move - 1)
      and not given.agrees(move - 1, ends[move - 1].position())
  }
}

// Where each call of `move` so far has left the box.
spec fn ends(start: Body) -> [Body] {
  slide.move.calls.map(call => if call.result is some(outcome) { outcome.end } else { start })
}

// How many of the scene's actions have been carried out so far.
spec fn done() -> Int { slide.move.calls.size + resize.attempt.calls.size }

// Where the last of those left the box.
spec fn latest(scene: Scene) -> Body {
  if scene.actions.get(done() - 1) is some(:resize(_)) {
    resize.attempt.calls.last()?.result?.end else scene.body
  } else {
    ends(scene.body).last() else scene.body
  }
}

// Passes the report to `print` as it goes, so that a long one needn't be kept in memory.
pub fn play<E>(
  scene: Scene,
  log: GameLog?,
  notation: Notation,
  print: fn([u8]) fails E,
) -> Verdict {
  // The scene's moves and resizes are made in order, each from where the last one left the box.
  claim before slide.move(level, from, step) {
    level == scene.level
      and scene.actions.get(done()) == some(:move(step))
      and from == latest(scene)
  } except [print]

  claim before resize.attempt(level, from, size) {
    level == scene.level
      and scene.actions.get(done()) == some(:resize(size))
      and from == latest(scene)
  } except [print]

  claim if succeeds {
    done() == scene.actions.size and result.is_right(log, ends(scene.body))
  } except [print]

  var body = scene.body
  var moves: Size = 0
  var verdict: Verdict = if log is none { :no_log } else { :agrees }
  print("start at {notation.pair(body.position())}\n")
  for index, action in scene.actions {
    invariant done() == index and ends(scene.body).size == moves and body == latest(scene)
    invariant if verdict is :agrees {
      log is some(given) and agrees_for(given, ends(scene.body), moves)
    } else {
      verdict is not :goes_on(_) and verdict.is_right(log, ends(scene.body))
    }

    match action {
      :resize(size) => {
        resized = resize.attempt(scene.level, body, size)
        body = resized.end
        print("{notation.resize(size, resized)}\n")
      }
      :move(step) => {
        outcome = slide.move(scene.level, body, step)
        body = outcome.end
        moves += 1
        print("move {moves} by {notation.pair(step)}\n")
        notation.print_path(outcome, print)
        if verdict is :agrees
            and log?.disagreement(moves - 1, body.position()) is some(difference) {
          print("  LOG DISAGREES: {difference}\n")
          verdict = :disagrees_at(moves)
        }
      }
    }
  }

  if verdict is :agrees and log?.extra_line(moves) is some(line) { verdict = :goes_on(line) }

  print(summary(verdict))
  verdict
}

fn summary(verdict: Verdict) -> Text {
  match verdict {
    :no_log => ""
    :agrees => "the log agrees with every move\n"
    :disagrees_at(move) => "the log first disagrees at move {move}\n"
    :goes_on(line) => "the log first disagrees at its line {line}, which is after the last move\n"
  }
}

// Passes `print` each bad move and blocked resize of an audit, and then the counts.
pub fn print_audit<E>(
  scene: Scene,
  log: GameLog,
  notation: Notation,
  print: fn([u8]) fails E,
) -> Tally {
  tally = audit.run(scene, log, finding => match finding {
    :replayed(index, replay) => {
      mistake = replay.mistake else return
      start = notation.pair(replay.start.position())
      print("move {index + 1} by {notation.pair(replay.step)} from {start}\n")
      notation.print_path(replay.outcome, print)
      print("  LOG DISAGREES ({mistake.fault}): {mistake.difference}\n")
    }
    :blocked(size, resized) => print("{notation.resize(size, resized)}\n")
  })

  if tally.extra_line is some(line) { print("the log goes on at its line {line}\n") }
  print("{tally.good} good, {tally.bad} bad, {tally.unchecked} unchecked\n")
  tally
}

fn Notation.print_path<E>(self, outcome: Outcome, print: fn([u8]) fails E) {
  for contact in outcome.contacts { print("  {@contact(contact)}\n") }
  print("  ends at {@pair(outcome.end.position())}\n")
}

fn Notation.number(self, number: Fraction) -> Text {
  match self {
    :exact => "{number}"
    :decimals(places) => number.to_fixed(places)
  }
}

fn Notation.pair(self, pair: Offset) -> Text { "({@number(pair.x())}, {@number(pair.y())})" }

fn Notation.resize(self, size: Extent, resized: Resized) -> Text {
  wanted = "resize to {@pair(size)} at {@pair(resized.end.position())}"
  blocker = resized.blocker else return wanted
  kept = @pair(resized.end.extent())
  "{wanted} is blocked by {blocker.kind.name} {blocker.line}, so the size stays {kept}"
}

fn Notation.contact(self, contact: Contact) -> Text {
  surfaces = contact.surfaces.map(surface => {
    "{surface.segment.kind.name} {surface.segment.line} facing {surface.normal()}"
  })

  place = "t={@number(contact.time)} at {@pair(contact.body.position())}"
  "{place} hits {surfaces.join(" and ")}, with {@pair(contact.remaining)} left"
}
