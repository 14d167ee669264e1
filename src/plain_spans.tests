// The plain way to find what a shape covers: a row at a time, in whole units.
import ./shapes { Circle, HalfPlane, Shape }

// The points of a row from `left` to `right`, including both. It's empty if `left` is the greater.
pub data Span { left: Int, right: Int }

const no_span = Span { left: 0, right: -1 }

fn Span.within(self, other: Span) -> Span {
  Span { left: max(@left, other.left), right: min(@right, other.right) }
}

fn root_by_halving(square: i128) -> Int {
  var root = 0
  for bit in reverse 0..62 {
    tried = root + (1 << bit)
    if i128(tried) * i128(tried) <= square { root = tried }
  }

  root
}

fn circle_span(circle: Circle, y: Int) -> Span {
  height = (y - circle.y).abs()
  if height > circle.radius { return no_span }

  // A very gentle curve can have a radius of millions of pixels, whose square is too large.
  half = if circle.radius < 1 << 31 {
    ((circle.radius - height) * (circle.radius + height)).isqrt()
  } else {
    root_by_halving(i128(circle.radius - height) * i128(circle.radius + height))
  }

  Span { left: circle.x - half, right: circle.x + half }
}

fn clip(plane: HalfPlane, span: Span, y: Int) -> Span {
  if span.left > span.right { return span }
  needed = plane.least - plane.b * y
  has_left = plane.a * span.left >= needed
  has_right = plane.a * span.right >= needed
  if has_left == has_right {
    return if has_left { span } else { no_span }
  }

  if has_right {
    Span { ..span, left: needed.ceil_div(plane.a) }
  } else {
    Span { ..span, right: (-needed).floor_div(-plane.a) }
  }
}

// Passes the shape's spans on row y to `paint`. They may be empty.
pub fn each_span(shape: Shape, y: Int, paint: fn(Span)) {
  [east, south_east, south, south_west, west, north_west, north, north_east] = shape.bounds.reaches
  if y > south or y < -north { return }
  span = Span {
    left: max(-west, max(y - south_west, -y - north_west)),
    right: min(east, min(south_east - y, north_east + y)),
  }

  match shape.figure {
    :block => paint(span)
    :disc(circle) => paint(span.within(circle_span(circle, y)))
    :strip(left, right) => paint(clip(left, clip(right, span, y), y))
    :arc(outer, inner, start, end) => {
      ring = clip(start, clip(end, span.within(circle_span(outer, y)), y), y)
      hole = circle_span(inner, y)
      if hole.left > hole.right { return paint(ring) }
      paint(Span { ..ring, right: min(ring.right, hole.left - 1) })
      paint(Span { ..ring, left: max(ring.left, hole.right + 1) })
    }
  }
}

// An arc's span is already empty on a row that only its octagon reaches.
expect clip(HalfPlane { a: 1, b: 0, least: 3 }, Span { left: 5, right: 1 }, 0).right == 1
