// A station's symbol is a white mark with a dark outline, across each run of adjacent ribbons that
// stop there. It breaks off for a ribbon that only passes through.
//
// The marks stand in a row at an arm's front, where nothing curves or crosses. If one arm doesn't
// have all the routes that stop, other arms get rows too, and narrow necks join the rows. A neck
// that would lie on a passing ribbon goes behind the ribbons.
import ./arms { Metrics }
import ./compass { Octagon, Vector }
import ./hubs { Hub }
import ./png { Color }
import ./tiles { paper }
import ./shapes { Shape }

pub const ink: Color = 0x22_2428

// The lanes from `first` to `last`, including both.
pub data Run { first: Int, last: Int }

// Returns the runs of lanes whose routes stop.
pub fn runs_of(stops: [Bool]) -> List<Run> {
  // Every lane that stops is in a run.
  claim every lane in 0..stops.size {
    if stops[lane] {
      any run in result { run.first <= lane <= run.last }
    }
  }

  // No run has a lane that passes through.
  claim every run in result {
    0 <= run.first <= run.last < stops.size and every lane in run.first..=run.last { stops[lane] }
  }

  var runs = List<Run>()
  for lane, does_stop in stops {
    if not does_stop { continue }
    if edit runs.last() is some(run) and run.last == lane - 1 {
      run.last = lane
    } else {
      runs.push(Run { first: lane, last: lane })
    }
  }

  runs
}

// A mark's middle line. Its ends are in the middles of the first and last lanes that it covers.
data Mark { arm: Int, ends: [Vector; 2] }

data Neck { ends: [Vector; 2], is_in_front: Bool }

pub type Symbol { marks: List<Mark>, necks: List<Neck> }

// Returns none if no route stops at the hub.
pub fn Symbol.of(hub: Hub, metrics: Metrics) -> Symbol? {
  if hub.stops.is_empty() { return none }
  var marks = List<Mark>()
  for index in marked_arms(hub) {
    arm = hub.arms[index]
    for run in runs_of(hub.uses_of(index).map(use => use.stops)) {
      ends = [arm.point(run.first, hub.fronts[index]), arm.point(run.last, hub.fronts[index])]
      marks.push(Mark { arm: index, ends })
    }
  }

  Symbol { marks, necks: necks(hub, marks, metrics) }
}

// Chooses arms that have every stopping route between them. A ribbon that ends at the station has
// to end in a mark, so its arm is always one.
fn marked_arms(hub: Hub) -> List<Int> {
  var chosen = List<Int>(), waiting = copy hub.stops
  for index, arm in hub.arms {
    if not hub.uses_of(index).any(use => use.stops and use.is_end) { continue }
    chosen.push(index)
    waiting.retain(route => not arm.routes.has(route))
  }

  while not waiting.is_empty() {
    // Take the arm that has the most, or else the one whose row would be nearest to the others.
    var best = 0, most = 0, nearest: F64 = 0.0
    for index, arm in hub.arms {
      count = if chosen.is_empty() {
        hub.uses_of(index).count(use => use.stops)
      } else {
        waiting.count(route => arm.routes.has(route))
      }

      if count < max(most, 1) { continue }
      var distance = if chosen.is_empty() { hub.fronts[index] } else { F64.infinity() }
      for other in chosen {
        distance = min(distance, (row_middle(hub, index) - row_middle(hub, other)).length())
      }

      if count > most or distance < nearest { (best, most, nearest) = (index, count, distance) }
    }

    if most == 0 { panic("a route that stops here is on some arm") }
    chosen.push(best)
    if most == waiting.size { break }
    waiting.retain(route => not hub.arms[best].routes.has(route))
  }

  chosen
}

fn row_middle(hub: Hub, index: Int) -> Vector {
  arm = hub.arms[index]
  arm.point(0, hub.fronts[index]).mix(arm.point(arm.last_lane(), hub.fronts[index]), 0.5)
}

// Joins each row to one before it, by the shortest neck that can be in front, or else the shortest.
fn necks(hub: Hub, marks: [Mark], metrics: Metrics) -> List<Neck> {
  var necks = List<Neck>(), earlier = List<Vector>()
  if marks[0].arm == marks[marks.size - 1].arm { return necks }
  for row in marks.chunks_by(mark => mark.arm) {
    ends = row.flat_map(mark => mark.ends.list())
    var pairs = earlier.flat_map(from => ends.map(to => [from, to]))
    pairs.sort_by(pair => (pair[1] - pair[0]).length())
    earlier.extend(ends)

    shortest = pairs.first() else continue
    limit = (shortest[1] - shortest[0]).length() + 2.0 * metrics.pitch
    clear = pairs.first_where(
      pair => (pair[1] - pair[0]).length() <= limit and is_clear(hub, pair, metrics)
    )
    necks.push(Neck { ends: clear else shortest, is_in_front: clear is not none })
  }

  necks
}

// Whether a neck keeps as far from each passing ribbon as another ribbon would.
fn is_clear(hub: Hub, neck: [Vector; 2], metrics: Metrics) -> Bool {
  [from, to] = neck
  spacing = metrics.pitch / 4.0
  var passing = List<Vector>()
  for way in hub.ways {
    if not hub.stops.has(way.route) { way.add_points(hub.arms, spacing, edit passing) }
  }

  for arm in hub.arms {
    farthest = max(from.dot(arm.direction.unit()), to.dot(arm.direction.unit())) + metrics.pitch
    for lane, route in arm.routes {
      var along: F64 = 0.0
      while along < farthest and not hub.stops.has(route) {
        passing.push(arm.point(lane, along))
        along += spacing
      }
    }
  }

  passing.all(point => distance_to_line(point, from, to) >= metrics.clearance)
}

fn distance_to_line(point: Vector, from: Vector, to: Vector) -> F64 {
  toward = (to - from).normalize_or_zero()
  along = (point - from).dot(toward).clamp(0.0, (to - from).length())
  (from + toward.scale(along) - point).length()
}

fn outline_width(metrics: Metrics) -> F64 { max(metrics.width / 4.0, 0.75) }

// A short neck is hollow, like the marks. A long one may run along a ribbon, so it's only a thin
// line.
fn Neck.radius(self, metrics: Metrics) -> F64 {
  is_hollow = @is_in_front and (@ends[1] - @ends[0]).length() < 2.5 * metrics.pitch
  outline_width(metrics) * if is_hollow { 1.7 } else { 0.65 }
}

// Adds the regions that the symbol covers.
pub fn Symbol.add_bounds(self, metrics: Metrics, edit out: List<Octagon>) {
  for mark in @marks { out.push(Octagon.around(mark.ends, metrics.mark_radius)) }
  for neck in @necks { out.push(Octagon.around(neck.ends, neck.radius(metrics))) }
}

// Calls `visit` with the center of each round end of its marks.
pub inline fn Symbol.each_end(self, visit: fn(Vector)) {
  for mark in @marks {
    for end in mark.ends { visit(end) }
  }
}

// Adds the parts that go in front of the ribbons, or else those that go behind. All the white comes
// before any outline, so parts that overlap become one.
pub fn Symbol.paint(self, is_in_front: Bool, metrics: Metrics, edit out: List<Shape>) {
  for (inset, color) in [(outline_width(metrics), paper), (0.0, ink)] {
    for neck in @necks {
      radius = neck.radius(metrics) - inset
      if neck.is_in_front != is_in_front or radius <= 0.0 { continue }
      if shapes.line(neck.ends[0], neck.ends[1], radius, color) is some(line) { out.push(line) }
    }

    if not is_in_front { continue }
    for mark in @marks {
      ([first, last], radius) = (mark.ends, metrics.mark_radius - inset)
      out.push(shapes.disc(first, radius, color))
      if shapes.line(first, last, radius, color) is some(middle) {
        out.extend([middle, shapes.disc(last, radius, color)])
      }
    }
  }
}
