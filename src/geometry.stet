// The box and its motion. Each keeps whole numbers over one shared denominator, its `scale`, so
// that the tests for a collision are sums and products of whole numbers.
import big { Integer }
import ./fraction { Fraction, Positive, Ratio, common_factor, divide_exactly }

part proofs/geometry

pub data Vector { x: Integer, y: Integer }

pub fn vector(x: Int, y: Int) -> Vector {
  Vector { x: Integer.from_int(x), y: Integer.from_int(y) }
}

pub fn Vector.dot(self, other: Vector) -> Integer { @x.mul(other.x).add(@y.mul(other.y)) }

pub fn Vector.plus(self, other: Vector) -> Vector {
  Vector { x: @x.add(other.x), y: @y.add(other.y) }
}

// Returns how far it goes along x plus how far it goes along y.
pub fn Vector.grid_length(self) -> Integer { @x.abs().add(@y.abs()) }

pub fn Vector.negated(self) -> Vector { Vector { x: @x.neg(), y: @y.neg() } }

pub fn Vector.times(self, factor: Integer) -> Vector {
  Vector { x: @x.mul(factor), y: @y.mul(factor) }
}

fn Vector.divided_by(self, factor: Positive) -> Vector {
  Vector { x: divide_exactly(@x, factor), y: divide_exactly(@y, factor) }
}

// Returns the largest number that divides both coordinates and `other`.
fn Vector.factor_shared_with(self, other: Positive) -> Positive {
  common_factor(@y, common_factor(@x, other))
}

// Returns the shortest whole vector that points the same way.
pub fn Vector.direction(self) -> Vector {
  claim result.points_along(@x.value(), @y.value())

  @divided_by(common_factor(@x, @y))
}

// Says that (x, y) is this vector times a whole number above 0.
pub spec fn Vector.points_along(self, x: Int, y: Int) -> Bool {
  any factor: Positive {
    @x.value() * factor.value() == x and @y.value() * factor.value() == y
  }
}

pub Vector is Shown {
  fn text(self) -> Text { "({@x}, {@y})" }
}

// A motion by `vector / scale`, or the point that it leads to from the origin.
pub data Offset { vector: Vector, scale: Positive }

pub spec fn Offset.x_ratio(self) -> Ratio {
  Ratio { top: @vector.x.value(), bottom: @scale.value() }
}

pub spec fn Offset.y_ratio(self) -> Ratio {
  Ratio { top: @vector.y.value(), bottom: @scale.value() }
}

// An offset for claims to talk about. It's (x / scale, y / scale).
pub spec data Motion { x: Int, y: Int, scale: Int }

pub spec fn Offset.motion(self) -> Motion {
  Motion { x: @vector.x.value(), y: @vector.y.value(), scale: @scale.value() }
}

pub spec fn Motion.times(self, factor: Ratio) -> Motion {
  Motion { x: @x * factor.top, y: @y * factor.top, scale: @scale * factor.bottom }
}

pub spec fn Motion.is_same(self, other: Motion) -> Bool {
  @x * other.scale == other.x * @scale and @y * other.scale == other.y * @scale
}

// How far this goes in the direction (x, y), times the length of that vector.
pub spec fn Motion.along(self, x: Int, y: Int) -> Ratio {
  Ratio { top: x * @x + y * @y, bottom: @scale }
}

// Says that this has no part along the normal (x, y), and has all that `wanted` has across it.
pub spec fn Motion.is_slide_of(self, wanted: Motion, x: Int, y: Int) -> Bool {
  @along(x, y).top == 0 and @along(y, -x).is_same(wanted.along(y, -x))
}

pub fn Offset.new(x: Fraction, y: Fraction) -> Offset {
  claim result.x_ratio().is_same(x.ratio()) and result.y_ratio().is_same(y.ratio())

  Offset {
    vector: Vector { x: x.top.mul(y.bottom), y: y.top.mul(x.bottom) },
    scale: x.bottom.mul(y.bottom),
  }.reduced()
}

pub fn Offset.zero() -> Offset { Offset { vector: vector(0, 0), scale: Integer.from_int(1) } }

pub fn Offset.is_zero(self) -> Bool {
  claim result == (@motion().x == 0 and @motion().y == 0)

  @vector.x.is_zero() and @vector.y.is_zero()
}

pub fn Offset.x(self) -> Fraction { Fraction { top: @vector.x, bottom: @scale } }

pub fn Offset.y(self) -> Fraction { Fraction { top: @vector.y, bottom: @scale } }

pub fn Offset.length_squared(self) -> Fraction {
  Fraction { top: @vector.dot(@vector), bottom: @scale.mul(@scale) }
}

pub fn Offset.times(self, factor: Fraction) -> Offset {
  claim result.motion() == @motion().times(factor.ratio())

  Offset { vector: @vector.times(factor.top), scale: @scale.mul(factor.bottom) }
}

pub fn Offset.minus(self, other: Offset) -> Offset {
  Offset {
    vector: @vector.times(other.scale).plus(other.vector.times(@scale).negated()),
    scale: @scale.mul(other.scale),
  }
}

// Removes the part of this motion that's along `normal`.
pub fn Offset.without(self, normal: Vector) -> Offset {
  claim result.motion().is_slide_of(@motion(), normal.x.value(), normal.y.value())

  square = normal.dot(normal)
  slide = Offset {
    vector: @vector.times(square).plus(normal.times(@vector.dot(normal).neg())),
    scale: @scale.mul(square),
  }

  lowest = slide.reduced()
  proof same_slide(lowest.motion(), slide.motion(), @motion(), normal.x.value(), normal.y.value())
  lowest
}

pub fn Offset.reduced(self) -> Offset {
  claim result.motion().is_same(@motion())

  factor = @vector.factor_shared_with(@scale)
  Offset { vector: @vector.divided_by(factor), scale: divide_exactly(@scale, factor) }
}

pub Offset is Shown {
  fn text(self) -> Text { "({@x()}, {@y()})" }
}

// A box's width and height.
pub type Extent = Offset where it.vector.x.sign() > 0 and it.vector.y.sign() > 0

// The moving box. `corner` is the one with the least x and y.
pub data Body { corner: Vector, size: Vector, scale: Positive }
  where size.x.sign() > 0, size.y.sign() > 0

pub fn Body.new(corner: Offset, size: Extent) -> Body {
  claim result.place().corner().is_same(corner.motion())
  claim result.place().size().is_same(size.motion())

  body = Body {
    corner: corner.vector.times(size.scale),
    size: size.vector.times(corner.scale),
    scale: corner.scale.mul(size.scale),
  }

  lowest = body.reduced()
  proof same_motion(lowest.place().corner(), body.place().corner(), corner.motion())
  proof same_motion(lowest.place().size(), body.place().size(), size.motion())
  lowest
}

// A box for claims to talk about. Its corner is at (x / scale, y / scale), and likewise its size.
pub spec data Place { x: Int, y: Int, width: Int, height: Int, scale: Int }

pub spec fn Body.place(self) -> Place {
  Place {
    x: @corner.x.value(),
    y: @corner.y.value(),
    width: @size.x.value(),
    height: @size.y.value(),
    scale: @scale.value(),
  }
}

pub spec fn Place.corner(self) -> Motion { Motion { x: @x, y: @y, scale: @scale } }

pub spec fn Place.size(self) -> Motion { Motion { x: @width, y: @height, scale: @scale } }

// The same box, written over a larger denominator.
pub spec fn Place.rescaled(self, factor: Int) -> Place {
  Place {
    x: @x * factor,
    y: @y * factor,
    width: @width * factor,
    height: @height * factor,
    scale: @scale * factor,
  }
}

pub spec fn Place.is_same(self, other: Place) -> Bool {
  @rescaled(other.scale) == other.rescaled(@scale)
}

pub spec fn Place.has_size_of(self, other: Place) -> Bool {
  @width * other.scale == other.width * @scale and @height * other.scale == other.height * @scale
}

// The box after the fraction `time` of `step`.
pub spec fn Place.after(self, step: Offset, time: Ratio) -> Place {
  start = @rescaled(step.scale.value() * time.bottom)
  Place {
    ..start,
    x: start.x + step.vector.x.value() * (@scale * time.top),
    y: start.y + step.vector.y.value() * (@scale * time.top),
  }
}

pub fn Body.position(self) -> Offset {
  claim result.motion() == @place().corner()

  Offset { vector: @corner, scale: @scale }
}

pub fn Body.extent(self) -> Extent {
  claim result.motion() == @place().size()

  Offset { vector: @size, scale: @scale }
}

// Returns a box of the same size at `position`.
pub fn Body.at(self, position: Offset) -> Body {
  claim result.place().corner().is_same(position.motion()) and result.place().has_size_of(@place())

  Body(position, @extent())
}

// Returns the corner that's least far along `direction`, times the scale.
pub fn Body.rearmost_corner(self, direction: Vector) -> Vector {
  Vector {
    x: if direction.x.sign() < 0 { @corner.x.add(@size.x) } else { @corner.x },
    y: if direction.y.sign() < 0 { @corner.y.add(@size.y) } else { @corner.y },
  }
}

// Returns where the box is after the fraction `time` of `step`.
pub fn Body.moved(self, step: Offset, time: Fraction) -> Body {
  claim result.place().is_same(@place().after(step, time.ratio()))

  factor = step.scale.mul(time.bottom)
  Body {
    corner: @corner.times(factor).plus(step.vector.times(@scale.mul(time.top))),
    size: @size.times(factor),
    scale: @scale.mul(factor),
  }.reduced()
}

fn Body.reduced(self) -> Body {
  claim result.place().is_same(@place())

  factor = @corner.factor_shared_with(@size.factor_shared_with(@scale))
  Body {
    corner: @corner.divided_by(factor),
    size: @size.divided_by(factor),
    scale: divide_exactly(@scale, factor),
  }
}

// A rectangle with whole edges. An edge is cut back to the range of an Int, which is where every
// segment is.
pub data Area { left: Int, right: Int, bottom: Int, top: Int }

pub spec fn Area.place(self) -> Place {
  Place { x: @left, y: @bottom, width: @right - @left, height: @top - @bottom, scale: 1 }
}

pub fn Area.misses(self, other: Area) -> Bool {
  @right < other.left or @left > other.right or @top < other.bottom or @bottom > other.top
}

// Says that no Int below `low` or above `high` is strictly inside this range, which is over
// `scale`.
pub spec fn covers(low: Int, high: Int, start: Int, size: Int, scale: Int) -> Bool {
  (low == Int.min_value() or low * scale <= start)
    and (high == Int.max_value() or start + size <= high * scale)
}

pub spec fn Area.covers(self, box: Place) -> Bool {
  covers(@left, @right, box.x, box.width, box.scale)
    and covers(@bottom, @top, box.y, box.height, box.scale)
}

// Returns an area that covers the box where it stands.
pub fn Body.area(self) -> Area {
  claim result.covers(@place())

  @swept_area(Offset.zero())
}

// Returns an area that covers the box for the whole of the step.
pub fn Body.swept_area(self, step: Offset) -> Area {
  claim result.covers(@place()) and result.covers(@place().after(step, fraction.one()))

  (left, right) = swept_range(@corner.x, @size.x, @scale, step.x())
  (bottom, top) = swept_range(@corner.y, @size.y, @scale, step.y())
  Area { left, right, bottom, top }
}

fn swept_range(start: Integer, size: Integer, scale: Positive, step: Fraction) -> (Int, Int) {
  spec bottom = step.bottom.value()
  claim covers(result.0, result.1, start.value(), size.value(), scale.value())
  claim covers(
    result.0,
    result.1,
    start.value() * bottom + step.top.value() * scale.value(),
    size.value() * bottom,
    scale.value() * bottom,
  )

  low = floor(start, scale)
  high = floor(start.add(size), scale).add_int(1)
  whole_step = floor(step.top, step.bottom)
  zero = Integer.from_int(0)
  (back, forward) = if whole_step.sign() < 0 {
    (whole_step, zero)
  } else {
    (zero, whole_step.add_int(1))
  }

  least = nearest_int(low.add(back))
  most = nearest_int(high.add(forward))
  proof edges_cover(
    least,
    most,
    low.value(),
    high.value(),
    back.value(),
    forward.value(),
    start.value(),
    size.value(),
    scale.value(),
    step.ratio(),
  )
  (least, most)
}

fn floor(top: Integer, bottom: Positive) -> Integer {
  claim result.value() * bottom.value() <= top.value() < (result.value() + 1) * bottom.value()

  (top.div_rem_floor(bottom) else panic("a denominator is never 0")).quotient
}

fn nearest_int(n: Integer) -> Int {
  claim result == max(Int.min_value(), min(n.value(), Int.max_value()))

  n.to_int() else if n.sign() < 0 { Int.min_value() } else { Int.max_value() }
}
