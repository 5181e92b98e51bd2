// Finds the segments that are near an area, without looking at the rest of the level.
import ./approach { Approach }
import ./band { Band }
import ./geometry { Area }
import ./level { Segment }
import ./touch { touches }

// A branch has children, and a leaf has segments.
pub type Tree { bounds: Area, band: Band, children: List<Tree>, segments: List<Segment> }

pub spec fn Tree.has(self, segment: Segment) -> Bool {
  @segments.has(segment) or any child in @children { child.has(segment) }
}

// Says that the bounds and the band of each part of the tree cover all that it has.
pub spec fn Tree.is_bounded(self) -> Bool {
  (every segment: Segment {
    if @has(segment) { segment.is_within(@bounds) and @band.holds(segment) }
  }) and every child in @children { child.is_bounded() }
}

const leaf_size = 8

// Halves the segments until each leaf has only a few.
pub fn Tree.new(take segments: List<Segment>) -> Tree {
  claim result.is_bounded()
  claim every segment: Segment { result.has(segment) == (old segments).has(segment) }

  bounds = bounds_of(segments)
  band = Band.around(segments)
  if segments.size <= leaf_size { return Tree { bounds, band, children: [], segments } }

  widest = widest_coordinate(segments)
  segments.sort_by_int(segment => coordinates(segment)[widest])
  upper = segments.split_off(segments.size / 2)
  Tree { bounds, band, children: [Tree(segments), Tree(upper)], segments: [] }
}

fn coordinates(segment: Segment) -> [Int; 4] {
  [segment.from.x, segment.from.y, segment.to.x, segment.to.y]
}

// Returns the index of the coordinate that varies most. Splitting on it brings together segments
// that are close at both ends, and those fit in a thin band.
fn widest_coordinate(segments: [Segment]) -> Int {
  var lows = [Int.max_value(); 4], highs = [Int.min_value(); 4]
  for segment in segments {
    for index, coordinate in coordinates(segment) {
      lows[index] = min(lows[index], coordinate)
      highs[index] = max(highs[index], coordinate)
    }
  }

  [0, 1, 2, 3].max_by(index => i128(highs[index]) - lows[index]) else panic("there are four")
}

fn bounds_of(segments: [Segment]) -> Area {
  claim every segment in segments { segment.is_within(result) }

  var left = Int.max_value(), right = Int.min_value(), bottom = left, top = right
  for segment in segments {
    left = min(left, min(segment.from.x, segment.to.x))
    right = max(right, max(segment.from.x, segment.to.x))
    bottom = min(bottom, min(segment.from.y, segment.to.y))
    top = max(top, max(segment.from.y, segment.to.y))
  }

  Area { left, right, bottom, top }
}

// Returns the segments that touch the area, in no particular order. One that's over 2^62 long on an
// axis may be there though it only comes close.
pub fn Tree.near(self, area: Area) -> List<Segment> {
  proved require @is_bounded()
  claim terminates
  claim every segment in result { @has(segment) }
  claim every segment: Segment {
    if @has(segment) and touches(segment, area.place()) { result.has(segment) }
  }

  if @misses(area) { return [] }

  var found = @segments.filter(segment => may_touch(segment, area))
  for child in @children { found.append(child.near(area)) }

  found
}

fn Tree.misses(self, area: Area) -> Bool {
  proved require @is_bounded()
  claim every segment: Segment {
    if result and @has(segment) { not touches(segment, area.place()) }
  } by {
    touch.outside_is_a_miss(segment, area)
  }

  @bounds.misses(area) or @band.misses(area)
}

fn may_touch(segment: Segment, area: Area) -> Bool {
  claim if touches(segment, area.place()) { result }

  proof touch.outside_is_a_miss(segment, area)
  not segment.is_outside(area) and not Band.around([segment]).misses(area)
}

// Goes through a tree's segments in about the order that a moving box would reach them.
pub type Search { approach: Approach, pending: Heap<Pending> }
  claim every item in @pending.items() { item.part.is_bounded() }

type Pending { time: F64, part: Part }

type Part = subtree(read Tree) | segment(Segment)

spec fn Part.is_bounded(self) -> Bool {
  if self is :subtree(tree) { tree.is_bounded() } else { true }
}

spec fn Part.has(self, segment: Segment) -> Bool {
  match self {
    :subtree(tree) => tree.has(segment)
    :segment(own) => own == segment
  }
}

// Says that the search has yet to come to the segment.
pub spec fn Search.has(self, segment: Segment) -> Bool {
  any item in @pending.items() { item.part.has(segment) }
}

// These count the subtrees and segments that are left, to show that a search ends.
spec fn Tree.work(self) -> Int {
  claim result > 0

  1 + @segments.size + @children.sum(child => child.work())
}

spec fn Part.work(self) -> Int {
  claim result > 0

  if self is :subtree(tree) { tree.work() } else { 1 }
}

pub spec fn Search.work(self) -> Int {
  claim result >= 0

  @pending.items().sum(item => item.part.work())
}

pub fn Tree.search(self, approach: Approach) -> Search {
  from self
  proved require @is_bounded()
  claim every segment: Segment { result.has(segment) == @has(segment) }

  var search = Search { approach, pending: Heap() }
  search.add(:subtree(self), 0.0)
  search
}

// Returns the next segment that may touch the area. Those that are passed over are dropped for
// good.
pub fn Search.next(edit self, area: Area) -> Segment? {
  claim terminates
  claim if result is some(found) { (old self).has(found) and @work() < (old self).work() }
  claim every segment: Segment {
    if @has(segment) { result is not none and (old self).has(segment) }
  }

  claim every segment: Segment {
    if (old self).has(segment) and touches(segment, area.place()) {
      result == segment or @has(segment)
    }
  }

  while @take_soonest() is some(soonest) {
    invariant every segment: Segment {
      if @has(segment) { (old self).has(segment) }
    }

    invariant every segment: Segment {
      if (old self).has(segment) and touches(segment, area.place()) { @has(segment) }
    }

    decreases @work()

    match soonest {
      :segment(segment) => if may_touch(segment, area) { return segment }
      :subtree(tree) => @open(tree, area)
    }
  }

  none
}

// Adds those of the tree's children and segments that may touch the area.
fn Search.open(edit self, tree: read Tree, area: Area) {
  from tree

  proved require tree.is_bounded()
  claim terminates
  claim @work() < (old self).work() + tree.work()
  claim every segment: Segment {
    if @has(segment) { (old self).has(segment) or tree.has(segment) }
  }

  claim every segment: Segment {
    if (old self).has(segment) or (tree.has(segment) and touches(segment, area.place())) {
      @has(segment)
    }
  }

  for index, child in tree.children {
    invariant @work() <= (old self).work() + tree.children[..index].sum(done => done.work())
    invariant every segment: Segment {
      if (old self).has(segment) { @has(segment) }
    }

    invariant every done in tree.children[..index] {
      every segment: Segment {
        if done.has(segment) and touches(segment, area.place()) { @has(segment) }
      }
    }

    if child.misses(area) { continue }

    // What the box has already reached needn't wait its turn.
    time = @approach.time_to(child.bounds, child.band)
    if time == 0.0 { @open(child, area) } else { @add(:subtree(child), time) }
  }

  spec with_children = self
  for index, segment in tree.segments {
    invariant @work() <= with_children.work() + index
    invariant every other: Segment {
      if with_children.has(other) { @has(other) }
    }

    if may_touch(segment, area) {
      @add(:segment(segment), @approach.time_to(bounds_of([segment]), Band.around([segment])))
    }
  }
}

fn Search.add(edit self, take part: Part, time: F64) {
  proved require part.is_bounded()
  claim @work() == (old self).work() + (old part).work()
  claim every segment: Segment {
    @has(segment) == ((old self).has(segment) or (old part).has(segment))
  }

  @pending.push(Pending { time, part }, is_sooner)
}

fn Search.take_soonest(edit self) -> Part? {
  claim if result is some(part) {
    part.is_bounded() and @work() + part.work() == (old self).work() and every segment: Segment {
      (old self).has(segment) == (part.has(segment) or @has(segment))
    }
  } else {
    every segment: Segment { not (old self).has(segment) and not @has(segment) }
  }

  (try @pending.pop(is_sooner)).part
}

fn is_sooner(a: Pending, b: Pending) -> Bool { a.time < b.time }
