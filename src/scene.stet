// Reads a scene: a level, a box, and the moves and resizes that it attempts.
import ./clearance { is_outside_walls }
import ./geometry { Body, Extent, Offset }
import ./level { Kind, Level, Point, Segment }
import ./lines { BadLine, Line }
import ./overlap { overlaps }

pub type Action = move(step: Offset) | resize(size: Extent)

pub spec fn move_count(actions: [Action]) -> Int { actions.count(action => action is :move(_)) }

pub type Scene {
  pub readonly level: Level,
  pub readonly body: Body,
  pub readonly actions: List<Action>,
}
  claim is_outside_walls(@level.segments, @body)

pub data NoBox {}

pub fn parse(text: Str) -> Scene {
  var segments = List<Segment>(), box: Body? = none, actions = List<Action>()
  for line in lines.split(text) {
    match line.words[0] {
      "wall" => segments.push(parse_segment(line, :wall))
      "platform" => segments.push(parse_segment(line, :platform))
      "box" if box is none => box = parse_box(line)
      "box" => fail line.problem("there's already a box")
      "move" => actions.push(:move(parse_move(line)))
      "resize" => actions.push(:resize(parse_resize(line)))
      else => fail line.problem("expected wall, platform, box, move or resize")
    }
  }

  body = box else fail NoBox {}
  if segments.first_where(segment => segment.kind is :wall and overlaps(segment, body))
      is some(wall) {
    fail BadLine { number: wall.line, message: "the box starts with this wall inside it" }
  }

  Scene { level: Level(segments), body, actions }
}

fn parse_segment(line: Line, kind: Kind) -> Segment {
  [_, x1, y1, x2, y2] = line.words else fail line.problem("expected {kind.name} X1 Y1 X2 Y2")
  from = Point { x: parse_coordinate(line, x1), y: parse_coordinate(line, y1) }
  to = Point { x: parse_coordinate(line, x2), y: parse_coordinate(line, y2) }
  if from == to { fail line.problem("a segment's two ends have to differ") }

  Segment { kind, from, to, line: line.number }
}

fn parse_coordinate(line: Line, word: Str) -> Int {
  word.to_int() else fail line.problem("'{word}' isn't a whole number that fits in 64 bits")
}

fn parse_box(line: Line) -> Body {
  [_, x, y, width, height] = line.words else fail line.problem("expected box X Y WIDTH HEIGHT")
  corner = Offset(line.fraction(x), line.fraction(y))
  Body(corner, parse_size(line, width, height))
}

fn parse_resize(line: Line) -> Extent {
  [_, width, height] = line.words else fail line.problem("expected resize WIDTH HEIGHT")
  parse_size(line, width, height)
}

fn parse_size(line: Line, width: Str, height: Str) -> Extent {
  Extent.of(Offset(line.fraction(width), line.fraction(height)))
    else fail line.problem("the box's width and height have to be above 0")
}

fn parse_move(line: Line) -> Offset {
  [_, x, y] = line.words else fail line.problem("expected move DX DY")
  Offset(line.fraction(x), line.fraction(y))
}
