// Puts together the platforms that join at seams.
import big { Integer }
import ./geometry { Vector }
import ./level { Point, Segment }

// One straight platform, and the pieces that the scene has it in.
pub data Stretch { whole: Segment, pieces: List<Segment> }

// Platforms join if they're on one line, face the same way, and touch or overlap.
pub fn join(platforms: [Segment]) -> List<Stretch> {
  var stretches = List<Stretch>()
  for _, aligned in platforms.group_by(line_of) { stretches.append(join_aligned(aligned)) }
  stretches
}

// Returns which way the platform faces, and how far its line is in that direction.
fn line_of(platform: Segment) -> (Vector, Integer) {
  facing = platform.normal(:front).direction()
  (facing, platform.reach(facing))
}

fn join_aligned(platforms: [Segment]) -> List<Stretch> {
  var stretches = List<Stretch>()
  for piece in platforms.sorted_by(platform => distance_along(platform, platform.from)) {
    if edit stretches.last() is some(last)
        and distance_along(piece, piece.from) <= distance_along(piece, last.whole.to) {
      if distance_along(piece, piece.to) > distance_along(piece, last.whole.to) {
        last.whole.to = piece.to
      }

      last.pieces.push(piece)
    } else {
      stretches.push(Stretch { whole: piece, pieces: [piece] })
    }
  }

  stretches
}

// This grows as a point goes along the platform's line, in the direction that it's drawn in.
fn distance_along(platform: Segment, point: Point) -> i128 {
  (i128(platform.to.x) - platform.from.x).sign() * i128(point.x)
    + (i128(platform.to.y) - platform.from.y).sign() * i128(point.y)
}
