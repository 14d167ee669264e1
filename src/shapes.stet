// Everything on a map is made of these shapes. They're planned in floating point, but stored in
// whole units, and their spans on each row are found with integers.
import vectors { vec2 }
import ./compass { Direction, Octagon, Vector, pixel, right_of, to_units }
import ./png { Color }

// The points whose distance from the center is at most the radius.
pub data Circle { x: Int, y: Int, radius: Int }

// The points where a * x + b * y >= least.
pub data HalfPlane { a: Int, b: Int, least: Int }

// What a shape keeps of its octagon.
pub type Figure =
  | block  // all of it
  | disc(Circle)  // what's in the circle
  | strip(HalfPlane, HalfPlane)  // what's in both half-planes
  | arc(outer: Circle, inner: Circle, start: HalfPlane, end: HalfPlane)  // the same, of a ring

pub data Shape { bounds: Octagon, figure: Figure, color: Color }

// Pieces that meet end to end overlap by this many pixels, so that rounding leaves no crack.
pub const overlap = 0.02

pub fn Circle.new(center: Vector, radius: F64) -> Circle {
  Circle { x: to_units(center.x), y: to_units(center.y), radius: to_units(radius) }
}

fn Circle.point(self, toward: Vector) -> Vector {
  (vec2(F64(@x), F64(@y)) + toward.scale(F64(@radius))).scale(1.0 / F64(pixel))
}

// The side that the unit vector `normal` points to, of a line through `point`.
fn HalfPlane.new(point: Vector, normal: Vector) -> HalfPlane {
  (a, b) = (to_units(normal.x * 65_536.0), to_units(normal.y * 65_536.0))
  HalfPlane { a, b, least: a * to_units(point.x) + b * to_units(point.y) }
}

fn HalfPlane.normal(self) -> Vector { vec2(F64(@a), F64(@b)).normalize_or_zero() }

// The point on its edge that's nearest to this one.
fn HalfPlane.nearest(self, point: Vector) -> Vector {
  edge = F64(@least) / F64(pixel) / vec2(F64(@a), F64(@b)).length()
  point + @normal().scale(edge - point.dot(@normal()))
}

pub fn block(bounds: Octagon, color: Color) -> Shape { Shape { bounds, figure: :block, color } }

pub fn disc(center: Vector, radius: F64, color: Color) -> Shape {
  Shape { bounds: Octagon.around([center], radius), figure: :disc(Circle(center, radius)), color }
}

// A line in any direction, or none if it has no length. Its ends are roughly square, and never
// reach outside discs of the same radius at `from` and `to`.
pub fn line(from: Vector, to: Vector, radius: F64, color: Color) -> Shape? {
  normal = right_of(try (to - from).normalize())
  side = normal.scale(radius)
  Shape {
    bounds: Octagon.around([from - side, from + side, to - side, to + side], overlap),
    figure: :strip(HalfPlane(from - side, normal), HalfPlane(from + side, -normal)),
    color,
  }
}

// Adds evenly spaced points from one end of a line to the other, at most `spacing` apart.
pub fn add_points_between(from: Vector, to: Vector, spacing: F64, edit points: List<Vector>) {
  steps = 1 + (((to - from).length() / spacing).floor().to_int() else panic("a length is finite"))
  for i in 0..=steps { points.push(from.mix(to, F64(i) / F64(steps))) }
}

// Less than half of a circle. `start` and `end` are unit vectors from its center, in either order.
pub data Sweep { center: Vector, radius: F64, start: Vector, end: Vector }

pub fn Sweep.point(self, toward: Vector) -> Vector { @center + toward.scale(@radius) }

// Adds evenly spaced points from its start to its end, at most `spacing` apart.
pub fn Sweep.add_points(self, spacing: F64, edit points: List<Vector>) {
  angle = @start.cross(@end).atan2(@start.dot(@end))
  steps = 1 + ((angle.abs() * @radius / spacing).floor().to_int() else panic("a length is finite"))
  (cosine, sine) = ((angle / F64(steps)).cos(), (angle / F64(steps)).sin())
  var toward = @start
  points.reserve(steps + 1)
  for _ in 0..=steps {
    points.push(@point(toward))
    toward = toward.scale(cosine) + right_of(toward).scale(sine)
  }
}

// The part of the ring between two circles that follows `sweep`, and is nowhere farther than
// `reach` from it.
pub fn arc(sweep: Sweep, outer: Circle, inner: Circle, reach: F64, color: Color) -> Shape {
  is_clockwise = sweep.start.cross(sweep.end) > 0.0
  (start, end) = if is_clockwise { (sweep.start, sweep.end) } else { (sweep.end, sweep.start) }
  var bounds = Octagon.around([sweep.point(start), sweep.point(end)], reach)
  for direction in Direction.all {
    toward = direction.unit()
    if start.cross(toward) > 0.0 and toward.cross(end) > 0.0 {
      bounds = bounds.joined(Octagon.around([sweep.point(toward)], reach))
    }
  }

  (forward, backward) = (right_of(start), -right_of(end))
  after_start = HalfPlane(sweep.point(start) - forward.scale(overlap), forward)
  before_end = HalfPlane(sweep.point(end) - backward.scale(overlap), backward)
  Shape { bounds, figure: :arc(outer, inner, after_start, before_end), color }
}

// An arc that's `radius` wide on each side of `sweep`.
pub fn even_arc(sweep: Sweep, radius: F64, color: Color) -> Shape {
  outer = Circle(sweep.center, sweep.radius + radius)
  arc(sweep, outer, Circle(sweep.center, sweep.radius - radius), radius, color)
}

// The part of a line that lies on a block or an arc, or none if they're apart. At an end of an arc
// that doesn't follow the compass, it may go on a little, but no farther than a round end would.
pub fn part_on(line: Shape, under: Shape) -> Shape? {
  if not line.bounds.overlaps(under.bounds) { return none }
  :strip(left, right) = line.figure else panic("it's a line")
  bounds = line.bounds.within(under.bounds)
  if under.figure is :block { return Shape { ..line, bounds } }

  // The line's sides take the place of the arc's ends, so closer bounds have to stand in for those.
  :arc(outer, inner, after_start, before_end) = under.figure else panic("it's an arc")
  (start, end) = (-right_of(after_start.normal()), right_of(before_end.normal()))
  corners = [
    after_start.nearest(inner.point(start)),
    after_start.nearest(outer.point(start)),
    outer.point((start + end).scale(1.0 / (1.0 + start.dot(end)))),  // Its tangents meet here.
    before_end.nearest(outer.point(end)),
    before_end.nearest(inner.point(end)),
  ]

  around = Octagon.around(corners, overlap)
  if not bounds.overlaps(around) { return none }
  Shape { ..line, bounds: bounds.within(around), figure: :arc(outer, inner, left, right) }
}

// The smallest octagon that holds some shapes.
pub inline fn bounds_of(all: [Shape]) -> Octagon {
  var bounds = all[0].bounds
  for shape in all { bounds = bounds.joined(shape.bounds) }
  bounds
}
