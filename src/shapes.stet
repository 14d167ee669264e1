// Everything on a map is made of these shapes. They're planned in floating point, but stored in
// whole units, and their spans on each row are found with integers.
import ./compass { Direction, Octagon, Vector, pixel, right_of, to_units }
import ./png { Color }

// The points whose distance from the center is at most the radius.
pub data Circle { x: Int, y: Int, radius: Int }

// The points where a * x + b * y >= least.
pub data HalfPlane { a: Int, b: Int, least: Int }

// What a shape keeps of its octagon.
pub type Figure =
  | block  // all of it
  | disc(Circle)  // what's in the circle
  | strip(HalfPlane, HalfPlane)  // what's in both half-planes
  | arc(outer: Circle, inner: Circle, start: HalfPlane, end: HalfPlane)  // the same, of a ring

pub data Shape { bounds: Octagon, figure: Figure, color: Color }

// Pieces that meet end to end overlap by this many pixels, so that rounding leaves no crack.
pub const overlap = 0.02

pub fn Circle.new(center: Vector, radius: F64) -> Circle {
  Circle { x: to_units(center.x), y: to_units(center.y), radius: to_units(radius) }
}

// The side that the unit vector `normal` points to, of a line through `point`.
fn HalfPlane.new(point: Vector, normal: Vector) -> HalfPlane {
  (a, b) = (to_units(normal.x * 65_536.0), to_units(normal.y * 65_536.0))
  HalfPlane { a, b, least: a * to_units(point.x) + b * to_units(point.y) }
}

pub fn block(bounds: Octagon, color: Color) -> Shape { Shape { bounds, figure: :block, color } }

pub fn disc(center: Vector, radius: F64, color: Color) -> Shape {
  Shape { bounds: Octagon.around([center], radius), figure: :disc(Circle(center, radius)), color }
}

// A line in any direction, or none if it has no length. Its ends are roughly square, and never
// reach outside discs of the same radius at `from` and `to`.
pub fn line(from: Vector, to: Vector, radius: F64, color: Color) -> Shape? {
  normal = right_of(try (to - from).normalize())
  side = normal.scale(radius)
  Shape {
    bounds: Octagon.around([from - side, from + side, to - side, to + side], overlap),
    figure: :strip(HalfPlane(from - side, normal), HalfPlane(from + side, -normal)),
    color,
  }
}

// Less than half of a circle. `start` and `end` are unit vectors from its center, in either order.
pub data Sweep { center: Vector, radius: F64, start: Vector, end: Vector }

pub fn Sweep.point(self, toward: Vector) -> Vector { @center + toward.scale(@radius) }

// Evenly spaced points from its start to its end, at most `spacing` apart.
pub fn Sweep.points(self, spacing: F64) -> List<Vector> {
  angle = @start.cross(@end).atan2(@start.dot(@end))
  steps = 1 + ((angle.abs() * @radius / spacing).floor().to_int() else panic("a length is finite"))
  (cosine, sine) = ((angle / F64(steps)).cos(), (angle / F64(steps)).sin())
  var points = List<Vector>(), toward = @start
  for _ in 0..=steps {
    points.push(@point(toward))
    toward = toward.scale(cosine) + right_of(toward).scale(sine)
  }

  points
}

// The part of the ring between two circles that follows `sweep`, and is nowhere farther than
// `reach` from it.
pub fn arc(sweep: Sweep, outer: Circle, inner: Circle, reach: F64, color: Color) -> Shape {
  is_clockwise = sweep.start.cross(sweep.end) > 0.0
  (start, end) = if is_clockwise { (sweep.start, sweep.end) } else { (sweep.end, sweep.start) }
  var bounds = Octagon.around([sweep.point(start), sweep.point(end)], reach)
  for direction in Direction.all {
    toward = direction.unit()
    if start.cross(toward) > 0.0 and toward.cross(end) > 0.0 {
      bounds = bounds.joined(Octagon.around([sweep.point(toward)], reach))
    }
  }

  (forward, backward) = (right_of(start), -right_of(end))
  after_start = HalfPlane(sweep.point(start) - forward.scale(overlap), forward)
  before_end = HalfPlane(sweep.point(end) - backward.scale(overlap), backward)
  Shape { bounds, figure: :arc(outer, inner, after_start, before_end), color }
}

// An arc that's `radius` wide on each side of `sweep`.
pub fn even_arc(sweep: Sweep, radius: F64, color: Color) -> Shape {
  outer = Circle(sweep.center, sweep.radius + radius)
  arc(sweep, outer, Circle(sweep.center, sweep.radius - radius), radius, color)
}

fn Circle.moved(self, x: Int, y: Int) -> Circle {
  Circle { ..self, x: @x + x * pixel, y: @y + y * pixel }
}

fn HalfPlane.moved(self, x: Int, y: Int) -> HalfPlane {
  HalfPlane { ..self, least: @least + (@a * x + @b * y) * pixel }
}

// Moves it by whole pixels.
pub fn Shape.moved(self, x: Int, y: Int) -> Shape {
  figure: Figure = match @figure {
    :block => :block
    :disc(circle) => :disc(circle.moved(x, y))
    :strip(left, right) => :strip(left.moved(x, y), right.moved(x, y))
    :arc(outer, inner, start, end) => {
      :arc(outer.moved(x, y), inner.moved(x, y), start.moved(x, y), end.moved(x, y))
    }
  }

  Shape { bounds: @bounds.moved(x, y), figure, color: @color }
}

// The points of a row from `left` to `right`, including both. It's empty if `left` is the greater.
pub data Span { left: Int, right: Int }

const no_span = Span { left: 0, right: -1 }

inline fn Span.within(self, other: Span) -> Span {
  Span { left: max(@left, other.left), right: min(@right, other.right) }
}

inline fn Circle.span(self, y: Int) -> Span {
  height = (y - @y).abs()
  if height > @radius { return no_span }

  // A very gentle curve can have a radius of millions of pixels, whose square is too large.
  half = if @radius < 1 << 31 {
    ((@radius - height) * (@radius + height)).isqrt()
  } else {
    (F64(@radius - height) * F64(@radius + height)).sqrt().to_int() else panic("it's finite")
  }

  Span { left: @x - half, right: @x + half }
}

inline fn HalfPlane.clip(self, span: Span, y: Int) -> Span {
  if span.left > span.right { return span }
  needed = @least - @b * y
  has_left = @a * span.left >= needed
  has_right = @a * span.right >= needed
  if has_left == has_right {
    return if has_left { span } else { no_span }
  }

  if has_right {
    Span { ..span, left: needed.ceil_div(@a) }
  } else {
    Span { ..span, right: (-needed).floor_div(-@a) }
  }
}

// Passes the shape's spans on row y to `paint`. They may be empty.
pub inline fn Shape.spans(self, y: Int, paint: fn(Span)) {
  [east, south_east, south, south_west, west, north_west, north, north_east] = @bounds.reaches
  if y > south or y < -north { return }
  span = Span {
    left: max(-west, max(y - south_west, -y - north_west)),
    right: min(east, min(south_east - y, north_east + y)),
  }

  match @figure {
    :block => paint(span)
    :disc(circle) => paint(span.within(circle.span(y)))
    :strip(left, right) => paint(left.clip(right.clip(span, y), y))
    :arc(outer, inner, start, end) => {
      ring = start.clip(end.clip(span.within(outer.span(y)), y), y)
      hole = inner.span(y)
      if hole.left > hole.right { return paint(ring) }
      paint(Span { ..ring, right: min(ring.right, hole.left - 1) })
      paint(Span { ..ring, left: max(ring.left, hole.right + 1) })
    }
  }
}

// An arc's span is already empty on a row that only its octagon reaches.
expect HalfPlane { a: 1, b: 0, least: 3 }.clip(Span { left: 5, right: 1 }, 0).right == 1
