// A neck is a narrow line that joins two rows of a station's marks. One that would lie on a passing
// ribbon goes behind the ribbons, and shows in their gaps. So it mustn't follow one ribbon all the
// way.
import ./arms { Metrics }
import ./compass { Octagon, Vector, right_of }
import ./hubs { Hub }
import ./network { RouteId }
import ./png { Color }
import ./segments { Segment }
import ./shapes { Shape }
import ./tiles { paper }

pub type Neck { ends: [Vector; 2], pub readonly is_in_front: Bool }

// An end of a mark, and the ribbon that it's on.
pub data MarkEnd { point: Vector, arm: Int, route: RouteId }

fn line_between(pair: [MarkEnd; 2]) -> [Vector; 2] { [pair[0].point, pair[1].point] }

fn distance_between(pair: [MarkEnd; 2]) -> F64 { (pair[1].point - pair[0].point).length() }

// Joins each row to one before it. `ends` are those of all the marks, a row at a time.
pub fn join_rows(hub: Hub, ends: [MarkEnd], metrics: Metrics) -> List<Neck> {
  var necks = List<Neck>(), earlier = List<MarkEnd>(), curves = List<Vector>()
  for way in hub.ways {
    if not hub.stops.has(way.route) {
      way.add_points(hub.arms, point_spacing(metrics), edit curves)
    }
  }

  for row in ends.chunks_by(end => end.arm) {
    var pairs = earlier.flat_map(from => row.map(to => [from, to]))
    pairs.sort_by(pair => distance_between(pair))
    earlier.extend(row)

    limit = distance_between(pairs.first() else continue) + 2.0 * metrics.pitch
    pairs.retain(pair => distance_between(pair) <= limit)
    necks.push(best_neck(hub, curves, pairs, metrics))
  }

  necks
}

// The first of these that can be in front, or else the first that shows from behind. Failing that,
// the first goes beside the ribbon that would hide it.
fn best_neck(hub: Hub, curves: [Vector], pairs: [[MarkEnd; 2]], metrics: Metrics) -> Neck {
  if pairs.first_where(pair => is_clear(hub, curves, line_between(pair), metrics)) is some(pair) {
    return Neck { ends: line_between(pair), is_in_front: true }
  }

  if pairs.first_where(pair => not follows_a_ribbon(hub, pair, metrics)) is some(pair) {
    return Neck { ends: line_between(pair), is_in_front: false }
  }

  // It moves to the edge of the marks, on the side that it already leans to.
  [from, to] = line_between(pairs[0])
  right = right_of((to - from).normalize_or_zero())
  side = if right.dot(hub.arms[pairs[0][0].arm].direction.unit()) < 0.0 { -right } else { right }
  shift = side.scale(metrics.mark_radius - thin_radius(metrics))
  Neck { ends: [from + shift, to + shift], is_in_front: false }
}

// Whether a neck never comes wholly out from beneath one route's ribbon. Any other has to cross a
// gap or a white edge, where it shows.
fn follows_a_ribbon(hub: Hub, pair: [MarkEnd; 2], metrics: Metrics) -> Bool {
  [from, to] = pair
  if from.route != to.route { return false }
  var ribbon = List<Vector>(), neck = List<Vector>()
  spacing = point_spacing(metrics)
  for way in hub.ways {
    if way.route != from.route { continue }
    way.add_points(hub.arms, spacing, edit ribbon)
    for (port, start) in way.ends(hub.arms) {
      arm = hub.arms[port.arm]
      front = arm.point(port.lane, hub.fronts[port.arm])
      shapes.add_points_between(arm.point(port.lane, start), front, spacing, edit ribbon)
    }
  }

  shapes.add_points_between(from.point, to.point, spacing, edit neck)
  reach = metrics.width / 2.0 + thin_radius(metrics)
  neck.all(point => ribbon.any(middle => (middle - point).length() < reach))
}

// The distance between the points of a ribbon that a neck is tried against.
fn point_spacing(metrics: Metrics) -> F64 { metrics.pitch / 4.0 }

// Whether a neck keeps as far from each passing ribbon as another ribbon would. `curves` has the
// points of their curves.
fn is_clear(hub: Hub, curves: [Vector], neck: [Vector; 2], metrics: Metrics) -> Bool {
  ([from, to], line) = (neck, Segment(neck))
  for index, arm in hub.arms {
    farthest = max(from.dot(arm.direction.unit()), to.dot(arm.direction.unit())) + metrics.pitch
    for lane, use in hub.uses_of(index) {
      var along: F64 = 0.0
      while along < farthest and not use.stops {
        if line.distance(arm.point(lane, along)) < metrics.clearance { return false }
        along += point_spacing(metrics)
      }
    }
  }

  curves.all(point => line.distance(point) >= metrics.clearance)
}

// A short neck is hollow, like the marks. A long one may run along a ribbon, so it's only a thin
// line.
fn Neck.radius(self, metrics: Metrics) -> F64 {
  is_hollow = @is_in_front and (@ends[1] - @ends[0]).length() < 2.5 * metrics.pitch
  if is_hollow { metrics.outline_width() * 1.7 } else { thin_radius(metrics) }
}

fn thin_radius(metrics: Metrics) -> F64 { metrics.outline_width() * 0.65 }

pub fn Neck.bounds(self, metrics: Metrics) -> Octagon { Octagon.around(@ends, @radius(metrics)) }

// Adds what's left of it once it's made narrower by `inset` on each side.
pub fn Neck.paint(self, inset: F64, color: Color, metrics: Metrics, edit out: List<Shape>) {
  radius = @radius(metrics) - inset
  if radius > 0.0 and shapes.line(@ends[0], @ends[1], radius, color) is some(line) {
    out.push(line)
  }
}

// White casings would hide the `lines` of necks that go behind the ribbons. So this returns the
// shapes that a hub has `painted`, with the hidden parts in front of the casings that hide them.
pub fn show_through(lines: [Shape], hub: Hub, painted: [Shape], metrics: Metrics) -> List<Shape> {
  var all = List<Shape>()
  all.reserve(painted.size)
  for run in painted.chunks_by(shape => shape.color == paper) {
    // A route can't be white, so any white shape is a casing.
    if run[0].color == paper {
      for casing in run { add_parts_on(lines, casing, edit all) }
    }

    all.extend(run)
  }

  for space in hub.spaces(metrics) { add_parts_on(lines, shapes.block(space, paper), edit all) }
  all
}

fn add_parts_on(lines: [Shape], under: Shape, edit out: List<Shape>) {
  for line in lines {
    if shapes.part_on(line, under) is some(part) { out.push(part) }
  }
}
