import random
import ./scene
import ./worlds { moves_of }
import ./written

// Describes the first hit of a scene's first move. Its segments start on line 3.
fn hit(box: Str, move: Str, segments: Str) -> Text {
  given = scene.parse("box {box}\nmove {move}\n{segments}")
  found = first_hit(given.level, given.body, moves_of(given)[0]) else return "nothing"
  surfaces = found.surfaces.map(surface => "{surface.segment.line} {surface.side.name}")
  "{found.time}: {surfaces.join(", ")}"
}

test "an impact is an exact fraction of the step" {
  expect hit("0 0 2 2", "9 0", "wall 5 -9 5 9") == "1/3: 3 front"
  expect hit("0 0 2 2", "9 0", "wall 5 9 5 -9") == "1/3: 3 back"
  expect hit("0 0 2 2", "7 0", "wall 3 -1 9 2") == "3/7: 3 front"
  expect hit("1/3 0 1/2 2", "0.5 0", "wall 1 -9 1 9") == "1/3: 3 front"
}

test "no speed gets through a wall" {
  expect hit("0 0 1 1", "1e40 0", "wall 2 0 2 1") == "1/1{"0".repeat(40)}: 3 front"
}

test "a segment's end can meet the box's edge" {
  expect hit("0 4 4 2", "0 -4", "wall 0 0 2 2") == "1/2: 3 above"
  expect hit("0 0 2 2", "4 0", "wall 3 1 9 1") == "1/4: 3 left"
  expect hit("0 0 2 2", "4 4", "wall 3 3 9 9") == "1/4: 3 below, 3 left"
}

test "a box that only brushes a segment, or leaves it, hits nothing" {
  expect hit("0 0 2 2", each("20 0", "-20 0", "3 1", "0 0"), "wall 1 0 9 0") == "nothing"
  expect hit("0 0 2 2", "4 -4", "wall 3 1 9 1") == "nothing"
  expect hit("0 0 2 2", "2.99 0", "wall 5 -9 5 9") == "nothing"
}

test "a hit can be at either end of the step" {
  expect hit("0 0 2 2", "1 -1", "wall -9 0 9 0") == "0: 3 front"
  expect hit("0 1 2 2", "1 -1", "wall -9 0 9 0") == "1: 3 front"
}

test "the earliest hit wins, and a tie lists every segment" {
  expect hit("0 0 2 2", "8 0", "wall 9 1 12 1\nwall 4 1 5 1\nwall 6 1 7 1") == "1/4: 4 left"
  expect hit("0 0 2 3", "8 0", "wall 4 1 5 1\nwall 4 2 5 2") == "1/4: 3 left, 4 left"
}

test "the largest coordinates don't overflow" {
  low = Int.min_value()
  high = Int.max_value()
  expect hit("0 3 1 1", "0 -4", "wall {low} {low} {high} {high}") == "1/2: 3 front"
  expect hit("1e19 0 1 1", "-2e19 0", "wall {high} 0 {high} 1").ends_with(": 3 back")
  expect hit("-1e19 0 1 1", "2e19 0", "wall {low} 0 {low} 1").ends_with(": 3 front")
}

// Returns a point of a small grid, in which segments often meet.
fn random_point(edit rng: random.Rng, unit: Int) -> Text {
  "{(rng.below(41) - 20) * unit} {(rng.below(41) - 20) * unit}"
}

test "in a large level, the first hit is the one that a scan finds, in the level's order" (
  seed: Int,
  count: u8,
  is_vast: Bool,
) {
  var rng = random.new(seed), text = ""
  unit = if is_vast { Int.max_value() / 20 } else { 1 }
  for _ in 0..count {
    from = random_point(edit rng, unit)
    to = random_point(edit rng, unit)
    if from != to {
      text.add("{["wall", "platform"][rng.below(2)]} {from} {to}\n".repeat(2))
    }
  }

  speed = ["1", "40", "1e30", "1e999", "1e-999"][rng.below(5)]
  body = written.body(random_point(edit rng, unit), "1 1")
  step = written.offset("{rng.below(5) - 2} {rng.below(5) - 2}").times(written.number(speed))
  large = written.level(text)

  hits = large.segments.filter_map(segment => hit_on(large, segment, body, step))
  earliest = hits.filter(found => hits.all(other => found.time.compare(other.time) <= 0))
  surfaces = first_hit(large, body, step)?.surfaces else []
  expect surfaces == earliest.flat_map(found => found.surfaces)
}
