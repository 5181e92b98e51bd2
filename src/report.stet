// Plays a scene's moves, and words what happens.
import ./clearance { is_outside_walls }
import ./fraction { Fraction }
import ./game_log { GameLog }
import ./geometry { Offset }
import ./scene { Scene }
import ./slide { Contact }

// How numbers are printed. The moves and the log's check are exact either way.
pub type Notation = exact | decimals(places: u8)

pub type Verdict = no_log | agrees | disagrees_at(move: Int) | goes_on(line: Int)

// Passes the report to `print` as it goes, so that a long one needn't be kept in memory.
pub fn play<E>(
  scene: Scene,
  log: GameLog?,
  notation: Notation,
  print: fn([u8]) fails E,
) -> Verdict {
  var body = scene.body, verdict: Verdict = if log is none { :no_log } else { :agrees }
  print("start at {notation.pair(body.position())}\n")
  for index, step in scene.moves {
    outcome = slide.move(scene.level, body, step)
    body = outcome.end
    print("move {index + 1} by {notation.pair(step)}\n")
    for contact in outcome.contacts { print("  {notation.contact(contact)}\n") }
    print("  ends at {notation.pair(body.position())}\n")
    if verdict is :agrees and log?.disagreement(index, body.position()) is some(difference) {
      print("  LOG DISAGREES: {difference}\n")
      verdict = :disagrees_at(index + 1)
    }
  }

  if verdict is :agrees and log?.extra_line(scene.moves.size) is some(line) {
    verdict = :goes_on(line)
  }

  print(summary(verdict))
  verdict
}

fn summary(verdict: Verdict) -> Text {
  match verdict {
    :no_log => ""
    :agrees => "the log agrees with every move\n"
    :disagrees_at(move) => "the log first disagrees at move {move}\n"
    :goes_on(line) => "the log first disagrees at its line {line}, which is after the last move\n"
  }
}

fn Notation.number(self, number: Fraction) -> Text {
  match self {
    :exact => "{number}"
    :decimals(places) => number.to_fixed(places)
  }
}

fn Notation.pair(self, pair: Offset) -> Text { "({@number(pair.x())}, {@number(pair.y())})" }

fn Notation.contact(self, contact: Contact) -> Text {
  surfaces = contact.surfaces.map(surface => {
    "{surface.segment.kind.name} {surface.segment.line} facing {surface.normal()}"
  })

  place = "t={@number(contact.time)} at {@pair(contact.body.position())}"
  "{place} hits {surfaces.join(" and ")}, with {@pair(contact.remaining)} left"
}
