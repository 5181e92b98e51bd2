import random

// Small levels tie often, and the largest have segments at the ends of an Int's range.
test "the segments near an area are those that a scan of the whole level finds, in order" (
  seed: Int,
  count: u8,
  ends: List<Int>,
) {
  var rng = random.new(seed), segments = List<Segment>()
  coordinates = ends + List.filled_by(40, step => step - 20)
  for line in 0..Int(count) {
    from = random_point(edit rng, coordinates)
    to = random_point(edit rng, coordinates)
    short = Point { x: from.x / 2 + rng.below(3), y: from.y / 2 + 1 }
    segment = if rng.below(4) == 0 and from != to {
      Segment { kind: :wall, from, to, line }
    } else {
      Segment { kind: :platform, from: Point { x: from.x / 2, y: from.y / 2 }, to: short, line }
    }

    segments.push(segment)
  }

  level = Level(segments)
  for _ in 0..20 {
    a = random_point(edit rng, coordinates)
    b = if rng.below(2) == 0 { a } else { random_point(edit rng, coordinates) }
    area = Area {
      left: min(a.x, b.x),
      right: max(a.x, b.x),
      bottom: min(a.y, b.y),
      top: max(a.y, b.y),
    }

    found = level.near(area)
    expect found == segments.filter(
      segment => is_touching(segment, area)
        or (is_vast(segment) and not segment.is_outside(area) and found.has(segment))
    )
  }
}

test "of many long slopes whose rectangles overlap, just those that touch an area are near it" {
  size = each(1000, 1 << 61)
  level = Level(List.filled_by(200, line => Segment {
    kind: :wall,
    from: Point { x: -size, y: line - size },
    to: Point { x: size, y: line + size },
    line,
  }))

  expect level.near(Area { left: 0, right: 1, bottom: 50, top: 51 }).map(segment => segment.line)
    == [49, 50, 51]
}

fn is_touching(segment: Segment, area: Area) -> Bool {
  normal = segment.normal(:front)
  sides = [
    geometry.vector(area.left, area.bottom),
    geometry.vector(area.left, area.top),
    geometry.vector(area.right, area.bottom),
    geometry.vector(area.right, area.top),
  ].map(corner => normal.dot(corner).compare(normal.dot(segment.from.vector())))

  not segment.is_outside(area) and sides.any(side => side <= 0) and sides.any(side => side >= 0)
}

// Such a segment's band is a little off its line.
fn is_vast(segment: Segment) -> Bool {
  run = i128(segment.to.x) - segment.from.x
  rise = i128(segment.to.y) - segment.from.y
  max(run.abs(), rise.abs()) > 1 << 62
}

fn random_point(edit rng: random.Rng, coordinates: [Int]) -> Point {
  Point { x: coordinates[rng.below(coordinates.size)], y: coordinates[rng.below(coordinates.size)] }
}
