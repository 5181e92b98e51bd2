// Goes through a tree's segments in about the order that a moving box would reach them, so that a
// move can stop looking at its first hit. The order only changes how long that takes.
import ./approach { Approach }
import ./band { Band }
import ./geometry { Area, Body, Offset }
import ./level { Segment }
import ./touch { touches }
import ./tree { Tree, bounds_of, may_touch }

// A step of up to this many units has nothing far off, so it's quicker not to put things in order.
const short_step = 32

type Order = as_found | near_to_far(Approach)

fn Order.new(body: Body, step: Offset) -> Order {
  length = step.vector.grid_length()
  if length.compare(step.scale.mul_int(short_step)) <= 0 { return :as_found }

  :near_to_far(Approach(body, step.vector, length))
}

// Returns when the turn comes of what's in the rectangle and the band, or none if it needn't wait.
fn Order.turn_of(self, bounds: Area, band: Band) -> F64? {
  match self {
    :as_found => none
    :near_to_far(approach) => approach.time_to(bounds, band)
  }
}

pub type Search { order: Order, pending: Heap<Pending> }
  claim every item in @pending.items() { item.part.is_bounded() }

type Pending { time: F64, part: Part }

// The time of a part that needn't wait.
const at_once = 0.0

type Part = subtree(read Tree) | segment(Segment)

spec fn Part.is_bounded(self) -> Bool {
  if self is :subtree(tree) { tree.is_bounded() } else { true }
}

spec fn Part.has(self, segment: Segment) -> Bool {
  match self {
    :subtree(tree) => tree.has(segment)
    :segment(own) => own == segment
  }
}

// Says that the search has yet to come to the segment.
pub spec fn Search.has(self, segment: Segment) -> Bool {
  any item in @pending.items() { item.part.has(segment) }
}

// These count the subtrees and segments that are left, to show that a search ends.
spec fn work_in(tree: Tree) -> Int {
  claim result > 0

  1 + tree.segments.size + tree.children.sum(child => work_in(child))
}

spec fn Part.work(self) -> Int {
  claim result > 0

  if self is :subtree(tree) { work_in(tree) } else { 1 }
}

pub spec fn Search.work(self) -> Int {
  claim result >= 0

  @pending.items().sum(item => item.part.work())
}

pub fn Search.new(tree: read Tree, body: Body, step: Offset) -> Search {
  from tree
  proved require tree.is_bounded()
  claim every segment: Segment { result.has(segment) == tree.has(segment) }

  var search = Search { order: Order(body, step), pending: Heap() }
  search.add(:subtree(tree), at_once)
  search
}

// Returns the next segment that may touch the area. Those that are passed over are dropped for
// good.
pub fn Search.next(edit self, area: Area) -> Segment? {
  claim terminates
  claim if result is some(found) { (old self).has(found) and @work() < (old self).work() }
  claim every segment: Segment {
    if @has(segment) { result is not none and (old self).has(segment) }
  }

  claim every segment: Segment {
    if (old self).has(segment) and touches(segment, area.place()) {
      result == segment or @has(segment)
    }
  }

  while @take_soonest() is some(soonest) {
    invariant every segment: Segment {
      if @has(segment) { (old self).has(segment) }
    }

    invariant every segment: Segment {
      if (old self).has(segment) and touches(segment, area.place()) { @has(segment) }
    }

    decreases @work()

    match soonest {
      :segment(segment) => if may_touch(segment, area) { return segment }
      :subtree(tree) => @open(tree, area)
    }
  }

  none
}

// Adds those of the tree's children and segments that may touch the area.
fn Search.open(edit self, tree: read Tree, area: Area) {
  from tree

  proved require tree.is_bounded()
  claim terminates
  claim @work() < (old self).work() + work_in(tree)
  claim every segment: Segment {
    if @has(segment) { (old self).has(segment) or tree.has(segment) }
  }

  claim every segment: Segment {
    if (old self).has(segment) or (tree.has(segment) and touches(segment, area.place())) {
      @has(segment)
    }
  }

  for index, child in tree.children {
    invariant @work() <= (old self).work() + tree.children[..index].sum(done => work_in(done))
    invariant every segment: Segment {
      if (old self).has(segment) { @has(segment) }
    }

    invariant every done in tree.children[..index] {
      every segment: Segment {
        if done.has(segment) and touches(segment, area.place()) { @has(segment) }
      }
    }

    if child.misses(area) { continue }
    match @order.turn_of(child.bounds, child.band) {
      some(time) => @add(:subtree(child), time)
      none => @open(child, area)
    }
  }

  spec with_children = self
  for index, segment in tree.segments {
    invariant @work() <= with_children.work() + index
    invariant every other: Segment {
      if with_children.has(other) { @has(other) }
    }

    if may_touch(segment, area) {
      turn = @order.turn_of(bounds_of([segment]), Band.around([segment]))
      @add(:segment(segment), turn else at_once)
    }
  }
}

fn Search.add(edit self, take part: Part, time: F64) {
  proved require part.is_bounded()
  claim @work() == (old self).work() + (old part).work()
  claim every segment: Segment {
    @has(segment) == ((old self).has(segment) or (old part).has(segment))
  }

  @pending.push(Pending { time, part }, is_sooner)
}

fn Search.take_soonest(edit self) -> Part? {
  claim if result is some(part) {
    part.is_bounded() and @work() + part.work() == (old self).work() and every segment: Segment {
      (old self).has(segment) == (part.has(segment) or @has(segment))
    }
  } else {
    every segment: Segment { not (old self).has(segment) and not @has(segment) }
  }

  (try @pending.pop(is_sooner)).part
}

fn is_sooner(a: Pending, b: Pending) -> Bool { a.time < b.time }
