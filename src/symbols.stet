// A station's symbol is a white mark with a dark outline, across each run of adjacent ribbons that
// stop there. It breaks off for a ribbon that only passes through.
//
// The marks stand in a row at an arm's front, where nothing curves or crosses. If one arm doesn't
// have all the ribbons that stop, other arms get rows too, and narrow necks join the rows. A neck
// that would lie on a passing ribbon goes behind the ribbons, and shows in their gaps. So it
// mustn't follow one ribbon all the way.
import ./arms { Metrics }
import ./compass { Octagon, Vector, right_of }
import ./curves { Way, goes_on, join_own_lanes }
import ./hubs { Hub }
import ./network { RouteId }
import ./png { Color }
import ./segments { Segment }
import ./tiles { paper }
import ./shapes { Shape }

pub const ink: Color = 0x22_2428

// The lanes from `first` to `last`, including both.
pub data Run { first: Int, last: Int }

// Returns the runs of lanes whose routes stop.
pub fn runs_of(stops: [Bool]) -> List<Run> {
  // Every lane that stops is in a run.
  claim every lane in 0..stops.size {
    if stops[lane] {
      any run in result { run.first <= lane <= run.last }
    }
  }

  // No run has a lane that passes through.
  claim every run in result {
    0 <= run.first <= run.last < stops.size and every lane in run.first..=run.last { stops[lane] }
  }

  var runs = List<Run>()
  for lane, does_stop in stops {
    if not does_stop { continue }
    if edit runs.last() is some(run) and run.last == lane - 1 {
      run.last = lane
    } else {
      runs.push(Run { first: lane, last: lane })
    }
  }

  runs
}

// A mark's middle line. Its ends are in the middles of the first and last lanes that it covers.
data Mark { arm: Int, lanes: Run, ends: [Vector; 2] }

// Whether it lies across its lanes at their arm's front, and all of their routes stop.
spec fn Mark.is_true(self, hub: Hub) -> Bool {
  0 <= @arm < min(hub.arms.size, hub.fronts.size)
    and 0 <= @lanes.first <= @lanes.last < hub.arms[@arm].routes.size
    and every lane in @lanes.first..=@lanes.last { hub.stops.has(hub.arms[@arm].routes[lane]) }
    and identical(@ends[0], hub.arms[@arm].point(@lanes.first, hub.fronts[@arm]))
    and identical(@ends[1], hub.arms[@arm].point(@lanes.last, hub.fronts[@arm]))
}

spec fn Mark.covers(self, arm: Int, lane: Int) -> Bool {
  @arm == arm and @lanes.first <= lane <= @lanes.last
}

// Whether each lane of an arm whose route stops has a mark.
spec fn is_marked(hub: Hub, arm: Int, marks: [Mark]) -> Bool {
  0 <= arm < hub.arms.size and every lane, route in hub.arms[arm].routes {
    if hub.stops.has(route) {
      any mark in marks { mark.covers(arm, lane) }
    }
  }
}

data Neck { ends: [Vector; 2], is_in_front: Bool }

pub type Symbol { marks: List<Mark>, necks: List<Neck> }

// Returns none if no route stops at the hub.
pub fn Symbol.of(hub: Hub, metrics: Metrics) -> Symbol? {
  proved require hub.has_lanes_for_stops()
  claim (result is none) == hub.stops.is_empty()

  // Every route that stops has a mark on one of its lanes.
  claim if result is some(symbol) {
    every route in hub.stops {
      any index, arm in hub.arms {
        arm.routes.has(route) and is_marked(hub, index, symbol.marks)
      }
    }
  }

  // None of its ribbons gets through the station without meeting a mark, or ends there without one.
  claim if result is some(symbol) {
    every way in hub.ways {
      if hub.stops.has(way.route) {
        is_marked(hub, way.from.arm, symbol.marks) or is_marked(hub, way.to.arm, symbol.marks)
      }
    }
  }

  claim if result is some(symbol) {
    every index, arm in hub.arms {
      every route in arm.routes {
        if hub.stops.has(route) and not goes_on(hub.ways, route, index) {
          is_marked(hub, index, symbol.marks)
        }
      }
    }
  }

  // No mark lies on a route that passes through.
  claim if result is some(symbol) {
    every mark in symbol.marks { mark.is_true(hub) }
  }

  if hub.stops.is_empty() { return none }
  var marks = List<Mark>()
  chosen = marked_arms(hub)
  for done, index in chosen {
    invariant every i in 0..done { is_marked(hub, chosen[i], marks) }

    add_marks(hub, index, edit marks)
  }

  Symbol { marks, necks: necks(hub, marks, metrics) }
}

fn add_marks(hub: Hub, index: Int, edit marks: List<Mark>) {
  claim is_marked(hub, index, marks)
  claim marks.size >= (old marks).size and every i, mark in old marks { identical(marks[i], mark) }
  claim every i in (old marks).size..marks.size { marks[i].is_true(hub) }

  arm = hub.arms[index]
  runs = runs_of(hub.uses_of(index).map(use => use.stops))
  for done, run in runs {
    invariant marks.size == (old marks).size + done
    invariant every i in 0..done {
      marks[(old marks).size + i].arm == index and marks[(old marks).size + i].lanes == runs[i]
    }

    ends = [arm.point(run.first, hub.fronts[index]), arm.point(run.last, hub.fronts[index])]
    marks.push(Mark { arm: index, lanes: run, ends })
  }
}

// Chooses an arm for each way whose route stops, since a branch with no mark would seem to pass
// through. A ribbon that ends at the station has to end in a mark, so its arm is always one.
fn marked_arms(hub: Hub) -> List<Int> {
  claim reach_ends(hub, result) and reach_ways(hub, result, [])

  var chosen = List<Int>(), waiting = hub.ways.filter(way => hub.stops.has(way.route))
  for index in 0..hub.arms.size {
    // An arm is only passed over if all that stop on it go on.
    invariant every i in 0..index {
      every route in hub.arms[i].routes {
        if hub.stops.has(route) { chosen.has(i) or goes_on(hub.ways, route, i) }
      }
    }

    if not hub.uses_of(index).any(use => use.stops and use.is_end) { continue }
    chosen.push(index)
    waiting.retain(way => not way.has_arm(index))
  }

  while not waiting.is_empty() {
    invariant reach_ends(hub, chosen)
    invariant reach_ways(hub, chosen, waiting)
    invariant join_own_lanes(waiting, hub.arms)

    // Take the arm that has the most, or else the one whose row would be nearest to the others.
    var best = 0, most = 0, nearest: F64 = 0.0
    for index in 0..hub.arms.size {
      invariant most > 0 or waiting[0].from.arm >= index

      count = waiting.count(way => way.has_arm(index))
      if count < max(most, 1) { continue }
      var distance = if chosen.is_empty() { hub.fronts[index] } else { F64.infinity() }
      for other in chosen {
        distance = min(distance, (row_middle(hub, index) - row_middle(hub, other)).length())
      }

      if count > most or distance < nearest { (best, most, nearest) = (index, count, distance) }
    }

    prove most > 0  // A way is on some arm.
    chosen.push(best)
    waiting.retain(way => not way.has_arm(best))
  }

  chosen
}

// Whether these are arms of the hub, and include each one where a ribbon ends at its stop.
spec fn reach_ends(hub: Hub, chosen: [Int]) -> Bool {
  (every index in chosen { 0 <= index < hub.arms.size }) and every index, arm in hub.arms {
    every route in arm.routes {
      if hub.stops.has(route) { chosen.has(index) or goes_on(hub.ways, route, index) }
    }
  }
}

// Whether each way whose route stops is on one of the chosen arms, or else is still waiting.
spec fn reach_ways(hub: Hub, chosen: [Int], waiting: [Way]) -> Bool {
  every way in hub.ways {
    if hub.stops.has(way.route) {
      chosen.has(way.from.arm)
        or chosen.has(way.to.arm)
        or any other in waiting { identical(other, way) }
    }
  }
}

fn row_middle(hub: Hub, index: Int) -> Vector {
  arm = hub.arms[index]
  arm.point(0, hub.fronts[index]).mix(arm.point(arm.last_lane(), hub.fronts[index]), 0.5)
}

// An end of a mark, and the ribbon that it's on.
data End { point: Vector, arm: Int, route: RouteId }

fn Mark.end(self, hub: Hub, side: Int) -> End {
  lane = [@lanes.first, @lanes.last][side]
  End { point: @ends[side], arm: @arm, route: hub.arms[@arm].routes[lane] }
}

fn line_between(pair: [End; 2]) -> [Vector; 2] { [pair[0].point, pair[1].point] }

fn distance_between(pair: [End; 2]) -> F64 { (pair[1].point - pair[0].point).length() }

// Joins each row to one before it.
fn necks(hub: Hub, marks: [Mark], metrics: Metrics) -> List<Neck> {
  var necks = List<Neck>(), earlier = List<End>()
  if marks[0].arm == marks[marks.size - 1].arm { return necks }

  var curves = List<Vector>()
  for way in hub.ways {
    if not hub.stops.has(way.route) {
      way.add_points(hub.arms, point_spacing(metrics), edit curves)
    }
  }

  for row in marks.chunks_by(mark => mark.arm) {
    ends = row.flat_map(mark => [mark.end(hub, 0), mark.end(hub, 1)].list())
    var pairs = earlier.flat_map(from => ends.map(to => [from, to]))
    pairs.sort_by(pair => distance_between(pair))
    earlier.extend(ends)

    limit = distance_between(pairs.first() else continue) + 2.0 * metrics.pitch
    pairs.retain(pair => distance_between(pair) <= limit)
    necks.push(best_neck(hub, curves, pairs, metrics))
  }

  necks
}

// The first of these that can be in front, or else the first that shows from behind. Failing that,
// the first goes beside the ribbon that would hide it.
fn best_neck(hub: Hub, curves: [Vector], pairs: [[End; 2]], metrics: Metrics) -> Neck {
  if pairs.first_where(pair => is_clear(hub, curves, line_between(pair), metrics)) is some(pair) {
    return Neck { ends: line_between(pair), is_in_front: true }
  }

  if pairs.first_where(pair => not follows_a_ribbon(hub, pair, metrics)) is some(pair) {
    return Neck { ends: line_between(pair), is_in_front: false }
  }

  // It moves to the edge of the marks, on the side that it already leans to.
  [from, to] = line_between(pairs[0])
  right = right_of((to - from).normalize_or_zero())
  side = if right.dot(hub.arms[pairs[0][0].arm].direction.unit()) < 0.0 { -right } else { right }
  shift = side.scale(metrics.mark_radius - thin_radius(metrics))
  Neck { ends: [from + shift, to + shift], is_in_front: false }
}

// Whether a neck never comes wholly out from beneath one route's ribbon. Any other has to cross a
// gap or a white edge, where it shows.
fn follows_a_ribbon(hub: Hub, pair: [End; 2], metrics: Metrics) -> Bool {
  [from, to] = pair
  if from.route != to.route { return false }
  var ribbon = List<Vector>(), neck = List<Vector>()
  spacing = point_spacing(metrics)
  for way in hub.ways {
    if way.route != from.route { continue }
    way.add_points(hub.arms, spacing, edit ribbon)
    for (port, start) in way.ends(hub.arms) {
      arm = hub.arms[port.arm]
      front = arm.point(port.lane, hub.fronts[port.arm])
      shapes.add_points_between(arm.point(port.lane, start), front, spacing, edit ribbon)
    }
  }

  shapes.add_points_between(from.point, to.point, spacing, edit neck)
  reach = metrics.width / 2.0 + thin_radius(metrics)
  neck.all(point => ribbon.any(middle => (middle - point).length() < reach))
}

// The distance between the points of a ribbon that a neck is tried against.
fn point_spacing(metrics: Metrics) -> F64 { metrics.pitch / 4.0 }

// Whether a neck keeps as far from each passing ribbon as another ribbon would. `curves` has the
// points of their curves.
fn is_clear(hub: Hub, curves: [Vector], neck: [Vector; 2], metrics: Metrics) -> Bool {
  ([from, to], line) = (neck, Segment(neck))
  for index, arm in hub.arms {
    farthest = max(from.dot(arm.direction.unit()), to.dot(arm.direction.unit())) + metrics.pitch
    for lane, use in hub.uses_of(index) {
      var along: F64 = 0.0
      while along < farthest and not use.stops {
        if line.distance(arm.point(lane, along)) < metrics.clearance { return false }
        along += point_spacing(metrics)
      }
    }
  }

  curves.all(point => line.distance(point) >= metrics.clearance)
}

fn outline_width(metrics: Metrics) -> F64 { max(metrics.width / 4.0, 0.75) }

// A short neck is hollow, like the marks. A long one may run along a ribbon, so it's only a thin
// line.
fn Neck.radius(self, metrics: Metrics) -> F64 {
  is_hollow = @is_in_front and (@ends[1] - @ends[0]).length() < 2.5 * metrics.pitch
  if is_hollow { outline_width(metrics) * 1.7 } else { thin_radius(metrics) }
}

fn thin_radius(metrics: Metrics) -> F64 { outline_width(metrics) * 0.65 }

// Adds the regions that the symbol covers.
pub fn Symbol.add_bounds(self, metrics: Metrics, edit out: List<Octagon>) {
  for mark in @marks { out.push(Octagon.around(mark.ends, metrics.mark_radius)) }
  for neck in @necks { out.push(Octagon.around(neck.ends, neck.radius(metrics))) }
}

// The least distance from its marks to any of some points, which are measured from `origin`.
pub inline fn Symbol.distance_to(self, points: [Vector], origin: Vector, metrics: Metrics) -> F64 {
  var least = F64.infinity()
  for mark in @marks {
    line = Segment(mark.ends, origin)
    for point in points {
      square = line.distance_squared(point)
      if square < least { least = square }
    }
  }

  least.sqrt() - metrics.mark_radius
}

// Calls `visit` with the center of each round end of its marks.
pub inline fn Symbol.each_end(self, visit: fn(Vector)) {
  for mark in @marks {
    for end in mark.ends { visit(end) }
  }
}

// Adds the parts that go in front of the ribbons, or else those that go behind. All the white comes
// before any outline, so parts that overlap become one.
pub fn Symbol.paint(self, is_in_front: Bool, metrics: Metrics, edit out: List<Shape>) {
  for (inset, color) in [(outline_width(metrics), paper), (0.0, ink)] {
    for neck in @necks {
      radius = neck.radius(metrics) - inset
      if neck.is_in_front != is_in_front or radius <= 0.0 { continue }
      if shapes.line(neck.ends[0], neck.ends[1], radius, color) is some(line) { out.push(line) }
    }

    if not is_in_front { continue }
    for mark in @marks {
      ([first, last], radius) = (mark.ends, metrics.mark_radius - inset)
      out.push(shapes.disc(first, radius, color))
      if shapes.line(first, last, radius, color) is some(middle) {
        out.extend([middle, shapes.disc(last, radius, color)])
      }
    }
  }
}
