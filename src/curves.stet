// The curves by which ribbons get from one arm of a place to another.
//
// Ribbons that are side by side on both arms form a group, and a group's arcs share their centers.
// Between arms at an angle, a group makes one bend. Between opposite arms it goes straight on, or
// if its lanes don't line up, it shifts sideways in an S of two arcs.
//
// Two ribbons may touch only if the order of their lanes makes them cross. So the straightest ways
// are planned first, and each bend then cuts its corner by as much as it takes to clear them.
import ./arms { Arm, Metrics }
import ./compass { Vector, right_of }
import ./fixed
import ./network { RouteId, Turn }
import ./png { Color }
import ./shapes { Circle, Shape, Sweep }

// A lane of an arm. Ports are numbered clockwise around the place.
pub data Port { arm: Int, lane: Int }

pub type Curve = straight | bend(Sweep) | shift(Sweep, Sweep)

// One ribbon's way through a place, along its middle. It goes clockwise from `from` to `to`, by at
// most half a turn, so the inside of a bend is toward the high lanes of `from`.
pub data Way { route: RouteId, from: Port, to: Port, curve: Curve = :straight }

pub fn Way.has_arm(self, arm: Int) -> Bool { @from.arm == arm or @to.arm == arm }

pub spec fn join_own_lanes(ways: [Way], arms: [Arm]) -> Bool {
  every way in ways {
    is_lane_of(way.route, way.from, arms) and is_lane_of(way.route, way.to, arms)
  }
}

spec fn is_lane_of(route: RouteId, port: Port, arms: [Arm]) -> Bool {
  0 <= port.arm < arms.size and arms[port.arm].routes.get(port.lane) == route
}

// Whether a route has a way from this arm to another.
pub spec fn goes_on(ways: [Way], route: RouteId, arm: Int) -> Bool {
  any way in ways { way.route == route and way.has_arm(arm) }
}

// Returns the ways through a place, the straightest first.
pub fn plan(arms: [Arm], turns: [Turn], metrics: Metrics) -> List<Way> {
  claim join_own_lanes(result, arms)

  var unplanned = turns.map(turn => way_for(arms, turn)), ways = List<Way>()
  ways.reserve(unplanned.size)
  unplanned.sort_by(way => (-angle(arms, way), way.from.arm, way.from.lane))
  for family in unplanned.chunks_by(way => (way.from.arm, way.to.arm)) {
    prove join_own_lanes(family, arms)

    // Lanes are seen from opposite sides on the two arms, so a group's two lanes have one sum.
    var groups = List<[Way]>(), first = 0
    for i in 1..family.size + 1 {
      is_beside = i < family.size
        and family[i].from.lane == family[i - 1].from.lane + 1
        and family[i].to.lane == family[i - 1].to.lane - 1
      if is_beside { continue }
      groups.push(family[first..i])
      first = i
    }

    if angle(arms, family[0]) == 4 {
      add_shifts(arms, groups, metrics, edit ways)
    } else {
      for group in groups { add_bend(arms, family, group, metrics, edit ways) }
    }
  }

  ways
}

fn way_for(arms: [Arm], turn: Turn) -> Way {
  // A way joins its own route's lanes.
  claim result.route == turn.route
  claim every port in [result.from, result.to] { arms[port.arm].routes[port.lane] == turn.route }

  ports = fixed.map([turn.from, turn.to], direction => {
    arm = arms.find_where(each => each.direction == direction) else panic("a turn joins two arms")
    Port { arm, lane: arms[arm].routes.find(turn.route) else panic("the route uses the arm") }
  })

  first = Int(turn.from.eighths_to(turn.to) > 4)
  Way { route: turn.route, from: ports[first], to: ports[1 - first] }
}

// The eighths of a turn between a way's arms, from 1 for a hairpin to 4 for straight on.
fn angle(arms: [Arm], way: Way) -> Int {
  arms[way.from.arm].direction.eighths_to(arms[way.to.arm].direction)
}

fn offset(arms: [Arm], port: Port) -> F64 { arms[port.arm].offset(port.lane) }

// The radius of the innermost ribbon, in pitches. A gentler bend looks better with a larger one.
table least_radius(angle: Int) -> F64 {
  1    => 1.0
  2    => 1.6
  else => 3.0
}

// A diagonal's width and pitch are rounded, so a bend takes them from its other arm if it can.
fn ruling_arm(arms: [Arm], way: Way) -> read Arm {
  arms[if arms[way.from.arm].direction.is_diagonal() { way.to.arm } else { way.from.arm }]
}

// The center of the circle that touches the lines at these offsets on a way's two arms.
fn center_between(arms: [Arm], way: Way, from_offset: F64, to_offset: F64, radius: F64) -> Vector {
  (from, to) = (arms[way.from.arm].direction.unit(), arms[way.to.arm].direction.unit())
  (from.scale(radius - to_offset) + to.scale(from_offset + radius)).scale(1.0 / from.cross(to))
}

fn bend(arms: [Arm], way: Way, radius: F64) -> Sweep {
  Sweep {
    center: center_between(arms, way, offset(arms, way.from), offset(arms, way.to), radius),
    radius,
    start: -right_of(arms[way.from.arm].direction.unit()),
    end: right_of(arms[way.to.arm].direction.unit()),
  }
}

// `family` is all the ways between the group's two arms. Both lists start with the outermost.
fn add_bend(arms: [Arm], family: [Way], group: [Way], metrics: Metrics, edit ways: List<Way>) {
  proved require join_own_lanes(group, arms) and join_own_lanes(ways, arms)
  claim join_own_lanes(ways, arms)

  inner = group[group.size - 1]
  pitch = ruling_arm(arms, inner).pitch()
  lanes_inside = min(
    family[family.size - 1].from.lane - inner.from.lane,
    family.map(way => inner.to.lane - way.to.lane).max() else panic("a family isn't empty"),
  )

  var radius = least_radius(angle(arms, inner)) * metrics.pitch + F64(lanes_inside) * pitch
  var points = List<Vector>()
  for other in ways {
    // Only the outermost ribbon that shouldn't meet the other can be in its way.
    i = group.find_where(way => is_outside(arms, other, way)) else continue
    points.clear()
    other.add_points(arms, metrics.pitch / 2.0, edit points)
    above = F64(group.size - 1 - i) * pitch

    // A larger bend lies inside a smaller one, so it still clears the ways that came before.
    while not clears(arms, bend(arms, group[i], radius + above), other, points, metrics) {
      radius += max(pitch / 4.0, radius / 32.0)
    }
  }

  for i, way in group {
    curve = Curve.bend(bend(arms, way, radius + F64(group.size - 1 - i) * pitch))
    ways.push(Way { ..way, curve })
  }
}

// Whether both ports of `other` are on the outside of a bend.
fn is_outside(arms: [Arm], other: Way, way: Way) -> Bool {
  [other.from, other.to].all(port => {
    around = (arms[way.from.arm].direction.eighths_to(arms[port.arm].direction), port.lane)
    around < (0, way.from.lane) or around > (angle(arms, way), way.to.lane)
  })
}

// How far a point is outside a bend and the two straight lanes that it joins. It's negative inside.
fn distance_outside(sweep: Sweep, point: Vector) -> F64 {
  away = point - sweep.center
  faces_arc = away.cross(sweep.start) >= 0.0 and sweep.end.cross(away) >= 0.0
  distance = if faces_arc { away.length() } else { max(away.dot(sweep.start), away.dot(sweep.end)) }
  distance - sweep.radius
}

// Whether a bend keeps clear of another way, whose curve has these points.
fn clears(arms: [Arm], sweep: Sweep, other: Way, points: [Vector], metrics: Metrics) -> Bool {
  if points.any(point => distance_outside(sweep, point) < metrics.clearance) { return false }

  // A straight lane comes nearest where it passes the center, or else cuts the bend's axis.
  axis = right_of(sweep.start + sweep.end)
  other.ends(arms).all(((port, start)) => {
    arm = arms[port.arm]
    (outward, to_center) = (arm.direction.unit(), sweep.center - arm.point(port.lane, 0.0))
    passing = to_center.dot(outward)
    is_parallel = outward.dot(axis).abs() < 1e-9
    cutting = if is_parallel { passing } else { to_center.dot(axis) / outward.dot(axis) }
    [passing, cutting].all(along => {
      distance_outside(sweep, arm.point(port.lane, max(along, start))) >= metrics.clearance
    })
  })
}

// A group that goes straight on, in offsets as seen on its first arm.
data Slide { middle: F64, spread: F64, shift: F64 }

fn Slide.new(arms: [Arm], group: [Way]) -> Slide {
  (left, right) = (offset(arms, group[0].from), offset(arms, group[group.size - 1].from))
  Slide {
    middle: (left + right) / 2.0,
    spread: (right - left) / 2.0,
    shift: -offset(arms, group[0].to) - left,
  }
}

// Half the length of the S curves between two arms. They all have one length, so they rise
// together.
fn half_length(slides: [Slide], metrics: Metrics) -> F64 {
  var half: F64 = 0.0
  for slide in slides {
    shift = slide.shift.abs()
    radius = least_radius(4) * metrics.pitch + slide.spread
    half = max(half, max(shift, (shift * radius).sqrt()))

    // Two groups come closer as they slant, so limit the slant of any two that don't cross.
    for other in slides {
      before = other.middle - slide.middle
      after = before + other.shift - slide.shift
      if before * after <= 0.0 { continue }
      cosine = (slide.spread + other.spread + metrics.clearance) / ((before + after) / 2.0).abs()
      half = max(half, shift / 2.0 * ((1.0 + cosine) / (1.0 - cosine)).sqrt())
    }
  }

  half
}

fn add_shifts(arms: [Arm], groups: [[Way]], metrics: Metrics, edit ways: List<Way>) {
  proved require every group in groups { join_own_lanes(group, arms) }
  proved require join_own_lanes(ways, arms)
  claim join_own_lanes(ways, arms)

  slides = groups.map(group => Slide(arms, group))
  half = half_length(slides, metrics)
  for i, slide in slides {
    // Offsets are rounded to whole pixels of their measure, so a real shift is never this small.
    if slide.shift.abs() < 0.1 {
      ways.extend(groups[i])
      continue
    }

    outward = arms[groups[i][0].from.arm].direction.unit()
    right = right_of(outward)
    toward = if slide.shift > 0.0 { right } else { -right }
    radius = (half * half + slide.shift * slide.shift / 4.0) / slide.shift.abs()
    first = outward.scale(half) + right.scale(slide.middle) + toward.scale(radius)
    second = outward.scale(-half) + right.scale(slide.middle + slide.shift) - toward.scale(radius)
    between = (second - first).scale(0.5 / radius)
    for way in groups[i] {
      nearer = right.dot(toward) * (offset(arms, way.from) - slide.middle)
      curve = Curve.shift(
        Sweep { center: first, radius: radius - nearer, start: -toward, end: between },
        Sweep { center: second, radius: radius + nearer, start: -between, end: toward },
      )

      ways.push(Way { ..way, curve })
    }
  }
}

// Each of a way's ports, and how far out along that arm its curve ends. That can be negative.
pub fn Way.ends(self, arms: [Arm]) -> [(Port, F64); 2] {
  (from, to) = match @curve {
    :straight => (Vector.zero(), Vector.zero())
    :bend(sweep) => (sweep.center, sweep.center)
    :shift(first, second) => (first.center, second.center)
  }

  [
    (@from, from.dot(arms[@from.arm].direction.unit())),
    (@to, to.dot(arms[@to.arm].direction.unit())),
  ]
}

// Adds points along the curve, at most `spacing` apart. If it ends behind the place on one of its
// arms, they go on from there to the place.
pub fn Way.add_points(self, arms: [Arm], spacing: F64, edit points: List<Vector>) {
  match @curve {
    :straight => return
    :bend(sweep) => sweep.add_points(spacing, edit points)
    :shift(first, second) => {
      first.add_points(spacing, edit points)
      second.add_points(spacing, edit points)
    }
  }

  for (port, start) in @ends(arms) {
    var along = start
    while along < 0.0 {
      along = min(along + spacing, 0.0)
      points.push(arms[port.arm].point(port.lane, along))
    }
  }
}

// Adds the curve's shapes, made wider by `extra` on each side.
pub fn Way.paint(self, arms: [Arm], extra: F64, color: Color, edit out: List<Shape>) {
  (from, to) = (arms[@from.arm].half_width() + extra, arms[@to.arm].half_width() + extra)
  match @curve {
    :straight => {}
    :shift(first, second) => {
      for sweep in [first, second] { out.push(shapes.even_arc(sweep, from, color)) }
    }
    :bend(sweep) => {
      // Each edge has its own circle, so that it meets both arms exactly even if their widths
      // differ.
      half = ruling_arm(arms, self).half_width() + extra
      (left, right) = (offset(arms, @from), offset(arms, @to))
      (large, small) = (sweep.radius + half, sweep.radius - half)
      outer = Circle(center_between(arms, self, left - from, right + to, large), large)
      inner = Circle(center_between(arms, self, left + from, right - to, small), small)
      out.push(shapes.arc(sweep, outer, inner, half + 1.0, color))
    }
  }
}
