import random
import ./audit { bad_moves, log_of }
import ./audit_model
import ./model { Pair, Rectangle, Stick, number, pair }
import ./scene
import ./worlds { Run, World, body_of, exact, plain, random_pair, random_runs, text_of }
import ./written

// Returns where a 2 by 2 box restarts from a logged position.
fn restart(logged: Str, tolerance: Str, segments: Str) -> Text {
  found = choose(written.level(segments), written.body(logged, "2 2"), written.number(tolerance))
  "{found?.position() else return "nowhere"}"
}

test "a box that's clear, or only touching, stays where it was logged" {
  expect restart("1/3 0", each("0", "5"), "wall -9 0 9 0") == "(1/3, 0)"
}

test "a box is lifted straight out of a floor or a slope, seams and all" {
  floor = each("wall -9 0 9 0", "platform -9 0 1 0\nplatform 1 0 9 0")
  expect restart("0 -0.1", each("0.1", "9"), floor) == "(0, 0)"
  expect restart("4 2.95", "0.1", "platform 0 0 20 10") == "(199/50, 299/100)"
}

test "the tolerance is a square, so its edge can hold the nearest position" {
  expect restart("4 2.95", "0.035", "wall 0 0 20 10") == "(397/100, 597/200)"
  expect restart("4 2.95", "1/30", "wall 0 0 20 10") == "(119/30, 179/60)"
  expect restart("4 2.95", "0.033", "wall 0 0 20 10") == "nowhere"
}

test "a corner, or a gap of the box's own size, has just one nearest position" {
  expect restart("-0.1 -0.2", "1", "wall 0 0 9 0\nwall 0 0 0 9") == "(0, 0)"
  cell = "wall -9 0 9 0\nwall -9 2 9 2\nwall 0 -9 0 9\nwall 2 -9 2 9"
  expect restart("0.3 0.4", "0.5", cell) == "(0, 0)"
}

test "a tie goes to greater y, and then to lesser x" {
  expect restart("0 -1", "1", "wall -9 0 9 0") == "(0, 0)"
  expect restart("-1 0", "1", "wall 0 -9 0 9") == "(-2, 0)"
  expect restart("-1 -1", "1", "wall -9 0 9 0\nwall 0 -9 0 9") == "(-2, 0)"
}

test "a platform is left inside the box only if it has to be" {
  level = "wall 0 -9 0 9\nplatform -9 0 9 0"
  expect restart("-0.1 -0.5", "0.5", level) == "(0, 0)"
  expect restart("-0.1 -0.5", "0.4", level) == "(0, -1/2)"
  expect restart("-0.1 -0.5", "0.09", level) == "nowhere"
}

test "a platform that the box can't get clear of doesn't leave it in its floor" {
  across = each(
    "platform -9 1 9 1",
    "platform 0 1 9 1\nplatform -9 1 0 1",
    "platform -9 1 0 1\nplatform 0 1 2 1\nplatform 2 1 9 1",
    "platform 9 1 -9 1\nplatform 0 1 -5 1",
    "platform -9 -8 0 1\nplatform 0 1 9 10",
  )

  expect restart("-0.05 -0.05", "0.1", "platform -9 0 9 0\n{across}") == "(-1/20, 0)"
}

test "platforms that face different ways don't join, and nor does a wall" {
  floor = "platform -9 0 9 0\nplatform 0 1 9 1\n"
  other = each("platform 0 1 -9 1", "wall -9 1 0 1", "platform -9 2 0 1")
  expect restart("-0.05 -0.05", "0.1", floor + other) == "(0, 0)"
}

test "a wide tolerance finds the way out of a thicket" {
  var grid = ""
  for line in -10..=10 {
    grid.add("wall {line} -10 {line} 10\nwall -10 {line} 10 {line}\n")
  }

  expect restart("-0.5 -1.25", "1e9", grid) == "(10, -5/4)"
  expect restart("-0.5 -1.25", "10.4", grid) == "nowhere"
}

// Returns short platforms that touch, overlap or leave gaps, on a few lines and facing both ways.
fn random_pieces(edit rng: random.Rng) -> List<Stick> {
  var pieces = List<Stick>()
  for run in random_runs(edit rng) {
    for _ in 0..rng.below(9) {
      first = rng.below(6) - 3
      last = first + [1, 1, 1, 2, -1][rng.below(5)]
      pieces.push(Run { ..run, is_one_way: rng.below(8) > 0 }.stick(first, last))
    }
  }

  rng.shuffle(edit pieces)
  pieces
}

fn check_restart(edit rng: random.Rng) {
  sticks = random_pieces(edit rng)
  box = Rectangle { low: random_pair(edit rng, -4, 2), size: random_pair(edit rng, 1, 4) }
  tolerance = number([0, 1, 1, 2, 2, 4][rng.below(6)], 4)
  found = choose(written.level(text_of(sticks)), body_of(box), exact(tolerance))
  expect found.map(body => plain(body.position())) == audit_model.restart(sticks, box, tolerance)
}

test "a restart among platforms in pieces matches the model" {
  set_time_limit(120s)
  var rng = random.new(each(0..4))
  for _ in 0..300 { check_restart(edit rng) }
}

test "a snag is one bad move and a fall is another, whatever platforms cross the box" (seed: Int) {
  var rng = random.new(seed), sticks = List<Stick>()
  for y in [0, 1, 2, 3] {
    floor = Run { x: -1, y, dx: 1, dy: 0, count: 20, is_one_way: true }
    if y == 0 or rng.below(2) == 0 {
      sticks.append(if rng.below(2) == 0 { floor.pieces() } else { [floor.whole()] })
    }
  }

  rng.shuffle(edit sticks)
  box = Rectangle { low: pair(0, 0), size: pair(2, 4) }
  world = World { sticks, box, deeds: List.filled(5, :move(pair(2, -1))) }
  positions: List<Pair?> = [pair(1, 0), pair(3, 0), pair(5, 0), pair(7, -1), pair(9, -2)][..].map(
    at => at.add(random_pair(edit rng, -1, 1).mul(number(1, 2000)))
  )
  expect bad_moves(scene.parse(world.text()), log_of(positions, number(1, 1000))) == [1, 4]
}
