// Finds the segments that are near an area, without looking at the rest of the level. search.stet
// goes through the same tree for a box that moves.
import ./band { Band }
import ./geometry { Area }
import ./level { Segment }
import ./touch { touches }

// A branch has children, and a leaf has segments.
pub type Tree {
  pub readonly bounds: Area,
  pub readonly band: Band,
  pub readonly children: List<Tree>,
  pub readonly segments: List<Segment>,
}

pub spec fn Tree.has(self, segment: Segment) -> Bool {
  @segments.has(segment) or any child in @children { child.has(segment) }
}

// Says that the bounds and the band of each part of the tree cover all that it has.
pub spec fn Tree.is_bounded(self) -> Bool {
  (every segment: Segment {
    if @has(segment) { segment.is_within(@bounds) and @band.holds(segment) }
  }) and every child in @children { child.is_bounded() }
}

const leaf_size = 8

// Halves the segments until each leaf has only a few.
pub fn Tree.new(take segments: List<Segment>) -> Tree {
  claim result.is_bounded()
  claim every segment: Segment { result.has(segment) == (old segments).has(segment) }

  bounds = bounds_of(segments)
  band = Band.around(segments)
  if segments.size <= leaf_size { return Tree { bounds, band, children: [], segments } }

  widest = widest_coordinate(segments)
  segments.sort_by_int(segment => coordinates(segment)[widest])
  upper = segments.split_off(segments.size / 2)
  Tree { bounds, band, children: [Tree(segments), Tree(upper)], segments: [] }
}

fn coordinates(segment: Segment) -> [Int; 4] {
  [segment.from.x, segment.from.y, segment.to.x, segment.to.y]
}

// Returns the index of the coordinate that varies most. Splitting on it brings together segments
// that are close at both ends, and those fit in a thin band.
fn widest_coordinate(segments: [Segment]) -> Int {
  var lows = [Int.max_value(); 4], highs = [Int.min_value(); 4]
  for segment in segments {
    for index, coordinate in coordinates(segment) {
      lows[index] = min(lows[index], coordinate)
      highs[index] = max(highs[index], coordinate)
    }
  }

  [0, 1, 2, 3].max_by(index => i128(highs[index]) - lows[index]) else panic("there are four")
}

pub fn bounds_of(segments: [Segment]) -> Area {
  claim every segment in segments { segment.is_within(result) }

  var left = Int.max_value(), right = Int.min_value(), bottom = left, top = right
  for segment in segments {
    left = min(left, min(segment.from.x, segment.to.x))
    right = max(right, max(segment.from.x, segment.to.x))
    bottom = min(bottom, min(segment.from.y, segment.to.y))
    top = max(top, max(segment.from.y, segment.to.y))
  }

  Area { left, right, bottom, top }
}

// Returns the segments that touch the area, in no particular order. One that's over 2^62 long on an
// axis may be there though it only comes close.
pub fn Tree.near(self, area: Area) -> List<Segment> {
  proved require @is_bounded()
  claim terminates
  claim every segment in result { @has(segment) }
  claim every segment: Segment {
    if @has(segment) and touches(segment, area.place()) { result.has(segment) }
  }

  if @misses(area) { return [] }

  var found = @segments.filter(segment => may_touch(segment, area))
  for child in @children { found.append(child.near(area)) }

  found
}

pub fn Tree.misses(self, area: Area) -> Bool {
  proved require @is_bounded()
  claim every segment: Segment {
    if result and @has(segment) { not touches(segment, area.place()) }
  } by {
    touch.outside_is_a_miss(segment, area)
  }

  @bounds.misses(area) or @band.misses(area)
}

pub fn may_touch(segment: Segment, area: Area) -> Bool {
  claim if touches(segment, area.place()) { result }

  proof touch.outside_is_a_miss(segment, area)
  not segment.is_outside(area) and not Band.around([segment]).misses(area)
}
