// Reads a scene: a box, and the moves that it attempts.
import ./geometry { Body, Offset }
import ./lines { Line }

pub data Scene { body: Body, moves: List<Offset> }

pub data NoBox {}

pub fn parse(text: Str) -> Scene {
  var body: Body? = none, moves = List<Offset>()
  for line in lines.split(text) {
    match line.words[0] {
      "box" if body is none => body = parse_box(line)
      "box" => fail line.problem("there's already a box")
      "move" => moves.push(parse_move(line))
      else => fail line.problem("expected box or move")
    }
  }

  Scene { body: body else fail NoBox {}, moves }
}

fn parse_box(line: Line) -> Body {
  [_, x, y, width, height] = line.words else fail line.problem("expected box X Y WIDTH HEIGHT")
  corner = Offset(line.fraction(x), line.fraction(y))
  size = Offset(line.fraction(width), line.fraction(height))
  if size.vector.x.sign() <= 0 or size.vector.y.sign() <= 0 {
    fail line.problem("the box's width and height have to be above 0")
  }

  Body(corner, size)
}

fn parse_move(line: Line) -> Offset {
  [_, x, y] = line.words else fail line.problem("expected move DX DY")
  Offset(line.fraction(x), line.fraction(y))
}
