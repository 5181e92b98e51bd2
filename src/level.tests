import random

// Small levels tie often, and the largest have segments at the ends of an Int's range.
test "the segments near an area are those that a scan of the whole level finds, in order" (
  seed: Int,
  count: u8,
  ends: List<Int>,
) {
  var rng = random.new(seed), segments = List<Segment>()
  coordinates = ends + List.filled_by(40, step => step - 20)
  for line in 0..Int(count) {
    from = random_point(edit rng, coordinates)
    to = random_point(edit rng, coordinates)
    short = Point { x: from.x / 2 + rng.below(3), y: from.y / 2 + 1 }
    segment = if rng.below(4) == 0 and from != to {
      Segment { kind: :wall, from, to, line }
    } else {
      Segment { kind: :platform, from: Point { x: from.x / 2, y: from.y / 2 }, to: short, line }
    }

    segments.push(segment)
  }

  level = Level(segments)
  for _ in 0..20 {
    a = random_point(edit rng, coordinates)
    b = if rng.below(2) == 0 { a } else { random_point(edit rng, coordinates) }
    area = Area {
      left: min(a.x, b.x),
      right: max(a.x, b.x),
      bottom: min(a.y, b.y),
      top: max(a.y, b.y),
    }

    expect level.near(area) == segments.filter(segment => not segment.is_outside(area))
  }
}

fn random_point(edit rng: random.Rng, coordinates: [Int]) -> Point {
  Point { x: coordinates[rng.below(coordinates.size)], y: coordinates[rng.below(coordinates.size)] }
}
