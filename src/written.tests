// Reads the values that tests write as text. A mistake in one is the test's own, so it panics.
import ./fraction { Fraction }
import ./geometry { Body, Offset }
import ./level { Kind, Level, Point, Segment }
import ./lines { Line }

pub fn number(text: Str) -> Fraction { fraction.parse(text) else panic("it's a number") }

// Reads "X Y".
pub fn offset(text: Str) -> Offset {
  [x, y] = text.words().list() else panic("it's two numbers")
  Offset(number(x), number(y))
}

pub fn body(position: Str, size: Str) -> Body { Body(offset(position), offset(size)) }

// Reads `wall` and `platform` lines. A scene would also need a box that's clear of the walls.
pub fn level(text: Str) -> Level { Level(lines.split(text).map(line => segment(line))) }

fn segment(line: Line) -> Segment {
  kind = Kind.from_name(line.words[0]) else panic("it's a segment")
  ends = line.words[1..].map(word => word.to_int() else panic("it's whole"))
  [x1, y1, x2, y2] = ends else panic("it has two ends")
  Segment { kind, from: Point { x: x1, y: y1 }, to: Point { x: x2, y: y2 }, line: line.number }
}
