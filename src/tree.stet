// Finds the segments that are near an area, without looking at the rest of the level.
import ./geometry { Area }
import ./level { Segment }

// A branch has children, and a leaf has segments.
pub type Tree { bounds: Area, children: List<Tree>, segments: List<Segment> }

pub spec fn Tree.has(self, segment: Segment) -> Bool {
  @segments.has(segment) or any child in @children { child.has(segment) }
}

// Says that the bounds of each part of the tree cover all that it has.
pub spec fn Tree.is_bounded(self) -> Bool {
  (every segment: Segment {
    if @has(segment) { segment.is_within(@bounds) }
  }) and every child in @children { child.is_bounded() }
}

const leaf_size = 8

// Halves the segments along the longer axis, until each leaf has only a few.
pub fn Tree.new(take segments: List<Segment>) -> Tree {
  claim result.is_bounded()
  claim every segment: Segment { result.has(segment) == (old segments).has(segment) }

  bounds = bounds_of(segments)
  if segments.size <= leaf_size { return Tree { bounds, children: [], segments } }

  is_wide = i128(bounds.right) - bounds.left > i128(bounds.top) - bounds.bottom
  segments.sort_by_int(segment => if is_wide { segment.from.x } else { segment.from.y })
  upper = segments.split_off(segments.size / 2)
  Tree { bounds, children: [Tree(segments), Tree(upper)], segments: [] }
}

fn bounds_of(segments: [Segment]) -> Area {
  claim every segment in segments { segment.is_within(result) }

  var left = Int.max_value(), right = Int.min_value(), bottom = left, top = right
  for segment in segments {
    left = min(left, min(segment.from.x, segment.to.x))
    right = max(right, max(segment.from.x, segment.to.x))
    bottom = min(bottom, min(segment.from.y, segment.to.y))
    top = max(top, max(segment.from.y, segment.to.y))
  }

  Area { left, right, bottom, top }
}

// Returns the segments that aren't outside the area, in no particular order.
pub fn Tree.near(self, area: Area) -> List<Segment> {
  proved require @is_bounded()
  claim terminates
  claim every segment: Segment {
    result.has(segment) == (@has(segment) and not segment.is_outside(area))
  }

  if @bounds.misses(area) { return [] }

  var found = @segments.filter(segment => not segment.is_outside(area))
  for index, child in @children {
    invariant every segment: Segment {
      found.has(segment)
        == (not segment.is_outside(area)
          and (@segments.has(segment)
            or any earlier in @children[..index] { earlier.has(segment) }))
    }

    found.append(child.near(area))
  }

  found
}
