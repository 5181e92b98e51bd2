// Reads a scene: a level, a box, and the moves that it attempts.
import ./clearance { is_outside_walls }
import ./geometry { Body, Offset }
import ./level { Kind, Level, Point, Segment }
import ./lines { BadLine, Line }
import ./sweep

pub type Scene {
  pub readonly level: Level,
  pub readonly body: Body,
  pub readonly moves: List<Offset>,
}
  claim is_outside_walls(@level.segments, @body)

pub data NoBox {}

pub fn parse(text: Str) -> Scene {
  var segments = List<Segment>(), box: Body? = none, moves = List<Offset>()
  for line in lines.split(text) {
    match line.words[0] {
      "wall" => segments.push(parse_segment(line, :wall))
      "platform" => segments.push(parse_segment(line, :platform))
      "box" if box is none => box = parse_box(line)
      "box" => fail line.problem("there's already a box")
      "move" => moves.push(parse_move(line))
      else => fail line.problem("expected wall, platform, box or move")
    }
  }

  body = box else fail NoBox {}
  if segments.first_where(segment => segment.kind is :wall and sweep.overlaps(segment, body))
      is some(wall) {
    fail BadLine { number: wall.line, message: "the box starts with this wall inside it" }
  }

  Scene { level: Level(segments), body, moves }
}

fn parse_segment(line: Line, kind: Kind) -> Segment {
  [_, x1, y1, x2, y2] = line.words else fail line.problem("expected {kind.name} X1 Y1 X2 Y2")
  from = Point { x: parse_coordinate(line, x1), y: parse_coordinate(line, y1) }
  to = Point { x: parse_coordinate(line, x2), y: parse_coordinate(line, y2) }
  if from == to { fail line.problem("a segment's two ends have to differ") }

  Segment { kind, from, to, line: line.number }
}

fn parse_coordinate(line: Line, word: Str) -> Int {
  word.to_int() else fail line.problem("'{word}' isn't a whole number that fits in 64 bits")
}

fn parse_box(line: Line) -> Body {
  [_, x, y, width, height] = line.words else fail line.problem("expected box X Y WIDTH HEIGHT")
  corner = Offset(line.fraction(x), line.fraction(y))
  size = Offset(line.fraction(width), line.fraction(height))
  if size.vector.x.sign() <= 0 or size.vector.y.sign() <= 0 {
    fail line.problem("the box's width and height have to be above 0")
  }

  Body(corner, size)
}

fn parse_move(line: Line) -> Offset {
  [_, x, y] = line.words else fail line.problem("expected move DX DY")
  Offset(line.fraction(x), line.fraction(y))
}
