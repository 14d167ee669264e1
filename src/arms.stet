// A corridor as seen from a place at one of its ends. Positions are in pixels from that place.
import ./bundles { Bundle, Gauge, Width }
import ./compass { Direction, Octagon, Vector, pixel, right_of, root_two, to_units }
import ./network { RouteId }

// The lengths, in pixels, that follow from a ribbon's width.
pub data Metrics {
  width: F64,
  pitch: F64,        // from one ribbon's center to the next
  clearance: F64,    // the least that this may shrink to in a curve
  casing: F64,       // the white edge that a ribbon has where it crosses another
  mark_radius: F64,  // of a station's mark, which ends short of the next ribbon
}

pub fn Metrics.new(width: Width) -> Metrics {
  (straight, diagonal) = (Gauge(width, :east), Gauge(width, :south_east))
  widest = max(F64(straight.width), F64(diagonal.width) / root_two)
  gap = min(F64(straight.pitch()), F64(diagonal.pitch()) / root_two) - widest
  Metrics {
    width: F64(width),
    pitch: F64(straight.pitch()),
    clearance: widest + 0.9 * gap,
    casing: 0.75 * gap,
    mark_radius: widest / 2.0 + 0.75 * gap,
  }
}

// The dark line around a station's symbol.
pub fn Metrics.outline_width(self) -> F64 { max(@width / 4.0, 0.75) }

// Lanes are numbered from left to right, looking away from the place.
pub data Arm { direction: Direction, bundle: Bundle, routes: List<RouteId> }

pub fn Arm.half_width(self) -> F64 { F64(@bundle.gauge.width) / 2.0 / @direction.step_length() }

pub fn Arm.pitch(self) -> F64 { F64(@bundle.gauge.pitch()) / @direction.step_length() }

// How far the middle of a lane is to the right of the corridor's center line.
pub fn Arm.offset(self, lane: Int) -> F64 {
  edges = @bundle.lane(lane)
  F64(edges.left + edges.right) / 2.0 / @direction.step_length()
}

pub fn Arm.last_lane(self) -> Int { @routes.size - 1 }

pub fn Arm.point(self, lane: Int, along: F64) -> Vector {
  outward = @direction.unit()
  outward.scale(along) + right_of(outward).scale(@offset(lane))
}

// The gap on the left of a lane, between two distances. There's one after the last lane too.
pub fn Arm.gap(self, lane: Int, along: (F64, F64)) -> Octagon {
  scale = @direction.step_length()
  Octagon.rectangle(
    @direction,
    (to_units(along.0 * scale), to_units(along.1 * scale)),
    (@bundle.lane(lane - 1).right * pixel, @bundle.lane(lane).left * pixel),
  )
}

// Some adjacent lanes between two distances, made wider by `extra` on each side.
pub fn Arm.rectangle(self, first: Int, last: Int, along: (F64, F64), extra: F64 = 0.0) -> Octagon {
  claim if extra == 0.0 {
    result.is_rectangle(
      @direction,
      pixel * @bundle.lane(first).left,
      pixel * @bundle.lane(last).right,
    )
  }

  scale = @direction.step_length()
  side = to_units(extra * scale)
  Octagon.rectangle(
    @direction,
    (to_units(along.0 * scale), to_units(along.1 * scale)),
    (@bundle.lane(first).left * pixel - side, @bundle.lane(last).right * pixel + side),
  )
}
