// Measures from points to a straight line between two ends, which may be the same.
import vectors { vec2 }
import ./compass { Vector }

pub type Segment { start: Vector, span: Vector, per_length: Vector }

// The points will be measured from `origin`.
pub inline fn Segment.new(ends: [Vector; 2], origin: Vector = Vector.zero()) -> Segment {
  span = ends[1] - ends[0]
  per_length = if span == Vector.zero() { span } else { span.scale(1.0 / span.length_squared()) }
  Segment { start: ends[0] - origin, span, per_length }
}

pub inline fn Segment.distance_squared(self, point: Vector) -> F64 {
  share = (point - @start).dot(@per_length).clamp(0.0, 1.0)
  (point - @start - @span.scale(share)).length_squared()
}

pub inline fn Segment.distance(self, point: Vector) -> F64 { @distance_squared(point).sqrt() }

test "a point is measured to the side of a segment, or to its nearer end" {
  (west, east) = (vec2(F64(1), 1.0), vec2(F64(9), 1.0))
  point = each(vec2(F64(3), 6.0), vec2(F64(-2), 5.0), vec2(F64(13), -2.0))
  expect Segment([west, east]).distance(point) == 5.0
  expect Segment([west, east], origin: east).distance(point - east) == 5.0
  expect Segment([west, west]).distance(east) == 8.0
}
