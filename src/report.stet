// Plays a scene's moves, and words what happens.
import ./audit { Tally }
import ./clearance { is_outside_walls }
import ./fraction { Fraction }
import ./game_log { GameLog }
import ./geometry { Body, Offset }
import ./scene { Scene }
import ./slide { Contact, Outcome }

// How numbers are printed. The moves and the log's check are exact either way.
pub type Notation = exact | decimals(places: u8)

pub type Verdict = no_log | agrees | disagrees_at(move: Int) | goes_on(line: Int)

// Says that the log agrees with the first `count` of the places where the moves ended.
spec fn agrees_for(log: GameLog, ends: [Body], count: Int) -> Bool {
  0 <= count <= ends.size and every index in 0..count { log.agrees(index, ends[index].position()) }
}

spec fn Verdict.is_right(self, log: GameLog?, ends: [Body]) -> Bool {
  given = log else return self is :no_log
  match self {
    :no_log => false
    :agrees => agrees_for(given, ends, ends.size) and given.size() <= ends.size
    :goes_on(_) => agrees_for(given, ends, ends.size) and given.size() > ends.size
    :disagrees_at(move) => move <= ends.size
      and agrees_for(given, ends, move - 1)
      and not given.agrees(move - 1, ends[move - 1].position())
  }
}

// Where each call of `move` so far has left the box.
spec fn ends(start: Body) -> [Body] {
  slide.move.calls.map(call => if call.result is some(outcome) { outcome.end } else { start })
}

// Passes the report to `print` as it goes, so that a long one needn't be kept in memory.
pub fn play<E>(
  scene: Scene,
  log: GameLog?,
  notation: Notation,
  print: fn([u8]) fails E,
) -> Verdict {
  // The scene's moves are made in order, each from where the last one ended.
  claim before slide.move(level, from, step) {
    level == scene.level
      and scene.moves.get(ends(scene.body).size) == step
      and from == (ends(scene.body).last() else scene.body)
  } except [print]

  claim if succeeds {
    ends(scene.body).size == scene.moves.size and result.is_right(log, ends(scene.body))
  } except [print]

  var body = scene.body, verdict: Verdict = if log is none { :no_log } else { :agrees }
  print("start at {notation.pair(body.position())}\n")
  for index, step in scene.moves {
    invariant ends(scene.body).size == index and body == (ends(scene.body).last() else scene.body)
    invariant if verdict is :agrees {
      log is some(given) and agrees_for(given, ends(scene.body), index)
    } else {
      verdict is not :goes_on(_) and verdict.is_right(log, ends(scene.body))
    }

    outcome = slide.move(scene.level, body, step)
    body = outcome.end
    print("move {index + 1} by {notation.pair(step)}\n")
    notation.print_path(outcome, print)
    if verdict is :agrees and log?.disagreement(index, body.position()) is some(difference) {
      print("  LOG DISAGREES: {difference}\n")
      verdict = :disagrees_at(index + 1)
    }
  }

  if verdict is :agrees and log?.extra_line(scene.moves.size) is some(line) {
    verdict = :goes_on(line)
  }

  print(summary(verdict))
  verdict
}

fn summary(verdict: Verdict) -> Text {
  match verdict {
    :no_log => ""
    :agrees => "the log agrees with every move\n"
    :disagrees_at(move) => "the log first disagrees at move {move}\n"
    :goes_on(line) => "the log first disagrees at its line {line}, which is after the last move\n"
  }
}

// Passes `print` each bad move of an audit, and then the counts.
pub fn list_bad_moves<E>(
  scene: Scene,
  log: GameLog,
  notation: Notation,
  print: fn([u8]) fails E,
) -> Tally {
  tally = audit.run(scene, log, (index, replay) => {
    mistake = replay.mistake else return
    start = notation.pair(replay.start.position())
    print("move {index + 1} by {notation.pair(scene.moves[index])} from {start}\n")
    notation.print_path(replay.outcome, print)
    print("  LOG DISAGREES ({mistake.fault}): {mistake.difference}\n")
  })

  if tally.extra_line is some(line) { print("the log goes on at its line {line}\n") }
  print("{tally.good} good, {tally.bad} bad, {tally.unchecked} unchecked\n")
  tally
}

fn Notation.print_path<E>(self, outcome: Outcome, print: fn([u8]) fails E) {
  for contact in outcome.contacts { print("  {@contact(contact)}\n") }
  print("  ends at {@pair(outcome.end.position())}\n")
}

fn Notation.number(self, number: Fraction) -> Text {
  match self {
    :exact => "{number}"
    :decimals(places) => number.to_fixed(places)
  }
}

fn Notation.pair(self, pair: Offset) -> Text { "({@number(pair.x())}, {@number(pair.y())})" }

fn Notation.contact(self, contact: Contact) -> Text {
  surfaces = contact.surfaces.map(surface => {
    "{surface.segment.kind.name} {surface.segment.line} facing {surface.normal()}"
  })

  place = "t={@number(contact.time)} at {@pair(contact.body.position())}"
  "{place} hits {surfaces.join(" and ")}, with {@pair(contact.remaining)} left"
}
