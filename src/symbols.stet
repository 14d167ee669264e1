// A station's symbol is a white mark with a dark outline, across each run of adjacent ribbons that
// stop there. It breaks off for a ribbon that only passes through.
//
// The marks stand in a row at an arm's front, where nothing curves or crosses. If one arm doesn't
// have all the ribbons that stop, other arms get rows too, and narrow necks join the rows.
import ./arms { Metrics }
import ./compass { Octagon, Vector }
import ./curves { Way, goes_on, join_own_lanes }
import ./hubs { Hub }
import ./necks { MarkEnd, Neck }
import ./png { Color }
import ./segments { Segment }
import ./tiles { paper }
import ./shapes { Shape }

pub const ink: Color = 0x22_2428

// The lanes from `first` to `last`, including both.
pub data Run { first: Int, last: Int }

// Returns the runs of lanes whose routes stop.
pub fn runs_of(stops: [Bool]) -> List<Run> {
  // Every lane that stops is in a run.
  claim every lane in 0..stops.size {
    if stops[lane] {
      any run in result { run.first <= lane <= run.last }
    }
  }

  // No run has a lane that passes through.
  claim every run in result {
    0 <= run.first <= run.last < stops.size and every lane in run.first..=run.last { stops[lane] }
  }

  var runs = List<Run>()
  for lane, does_stop in stops {
    if not does_stop { continue }
    if edit runs.last() is some(run) and run.last == lane - 1 {
      run.last = lane
    } else {
      runs.push(Run { first: lane, last: lane })
    }
  }

  runs
}

// A mark's middle line. Its ends are in the middles of the first and last lanes that it covers.
data Mark { arm: Int, lanes: Run, ends: [Vector; 2] }

// Whether it lies across its lanes at their arm's front, and all of their routes stop.
spec fn Mark.is_true(self, hub: Hub) -> Bool {
  0 <= @arm < min(hub.arms.size, hub.fronts.size)
    and 0 <= @lanes.first <= @lanes.last < hub.arms[@arm].routes.size
    and every lane in @lanes.first..=@lanes.last { hub.stops.has(hub.arms[@arm].routes[lane]) }
    and identical(@ends[0], hub.arms[@arm].point(@lanes.first, hub.fronts[@arm]))
    and identical(@ends[1], hub.arms[@arm].point(@lanes.last, hub.fronts[@arm]))
}

spec fn Mark.covers(self, arm: Int, lane: Int) -> Bool {
  @arm == arm and @lanes.first <= lane <= @lanes.last
}

// Whether each lane of an arm whose route stops has a mark.
spec fn is_marked(hub: Hub, arm: Int, marks: [Mark]) -> Bool {
  0 <= arm < hub.arms.size and every lane, route in hub.arms[arm].routes {
    if hub.stops.has(route) {
      any mark in marks { mark.covers(arm, lane) }
    }
  }
}

pub type Symbol { marks: List<Mark>, necks: List<Neck> }

// Returns none if no route stops at the hub.
pub fn Symbol.of(hub: Hub, metrics: Metrics) -> Symbol? {
  proved require hub.has_lanes_for_stops()
  claim (result is none) == hub.stops.is_empty()

  // Every route that stops has a mark on one of its lanes.
  claim if result is some(symbol) {
    every route in hub.stops {
      any index, arm in hub.arms {
        arm.routes.has(route) and is_marked(hub, index, symbol.marks)
      }
    }
  }

  // None of its ribbons gets through the station without meeting a mark, or ends there without one.
  claim if result is some(symbol) {
    every way in hub.ways {
      if hub.stops.has(way.route) {
        is_marked(hub, way.from.arm, symbol.marks) or is_marked(hub, way.to.arm, symbol.marks)
      }
    }
  }

  claim if result is some(symbol) {
    every index, arm in hub.arms {
      every route in arm.routes {
        if hub.stops.has(route) and not goes_on(hub.ways, route, index) {
          is_marked(hub, index, symbol.marks)
        }
      }
    }
  }

  // No mark lies on a route that passes through.
  claim if result is some(symbol) {
    every mark in symbol.marks { mark.is_true(hub) }
  }

  if hub.stops.is_empty() { return none }
  var marks = List<Mark>()
  chosen = marked_arms(hub)
  for done, index in chosen {
    invariant every i in 0..done { is_marked(hub, chosen[i], marks) }

    add_marks(hub, index, edit marks)
  }

  Symbol { marks, necks: necks_between(hub, marks, metrics) }
}

fn add_marks(hub: Hub, index: Int, edit marks: List<Mark>) {
  claim is_marked(hub, index, marks)
  claim marks.size >= (old marks).size and every i, mark in old marks { identical(marks[i], mark) }
  claim every i in (old marks).size..marks.size { marks[i].is_true(hub) }

  arm = hub.arms[index]
  runs = runs_of(hub.uses_of(index).map(use => use.stops))
  for done, run in runs {
    invariant marks.size == (old marks).size + done
    invariant every i in 0..done {
      marks[(old marks).size + i].arm == index and marks[(old marks).size + i].lanes == runs[i]
    }

    ends = [arm.point(run.first, hub.fronts[index]), arm.point(run.last, hub.fronts[index])]
    marks.push(Mark { arm: index, lanes: run, ends })
  }
}

// Chooses an arm for each way whose route stops, since a branch with no mark would seem to pass
// through. A ribbon that ends at the station has to end in a mark, so its arm is always one.
fn marked_arms(hub: Hub) -> List<Int> {
  claim reach_ends(hub, result) and reach_ways(hub, result, [])

  var chosen = List<Int>(), waiting = hub.ways.filter(way => hub.stops.has(way.route))
  for index in 0..hub.arms.size {
    // An arm is only passed over if all that stop on it go on.
    invariant every i in 0..index {
      every route in hub.arms[i].routes {
        if hub.stops.has(route) { chosen.has(i) or goes_on(hub.ways, route, i) }
      }
    }

    if not hub.uses_of(index).any(use => use.stops and use.is_end) { continue }
    chosen.push(index)
    waiting.retain(way => not way.has_arm(index))
  }

  while not waiting.is_empty() {
    invariant reach_ends(hub, chosen)
    invariant reach_ways(hub, chosen, waiting)
    invariant join_own_lanes(waiting, hub.arms)

    // Take the arm that has the most, or else the one whose row would be nearest to the others.
    var best = 0, most = 0, nearest: F64 = 0.0
    for index in 0..hub.arms.size {
      invariant most > 0 or waiting[0].from.arm >= index

      count = waiting.count(way => way.has_arm(index))
      if count < max(most, 1) { continue }
      var distance = if chosen.is_empty() { hub.fronts[index] } else { F64.infinity() }
      for other in chosen {
        distance = min(distance, (row_middle(hub, index) - row_middle(hub, other)).length())
      }

      if count > most or distance < nearest { (best, most, nearest) = (index, count, distance) }
    }

    prove most > 0  // A way is on some arm.
    chosen.push(best)
    waiting.retain(way => not way.has_arm(best))
  }

  chosen
}

// Whether these are arms of the hub, and include each one where a ribbon ends at its stop.
spec fn reach_ends(hub: Hub, chosen: [Int]) -> Bool {
  (every index in chosen { 0 <= index < hub.arms.size }) and every index, arm in hub.arms {
    every route in arm.routes {
      if hub.stops.has(route) { chosen.has(index) or goes_on(hub.ways, route, index) }
    }
  }
}

// Whether each way whose route stops is on one of the chosen arms, or else is still waiting.
spec fn reach_ways(hub: Hub, chosen: [Int], waiting: [Way]) -> Bool {
  every way in hub.ways {
    if hub.stops.has(way.route) {
      chosen.has(way.from.arm)
        or chosen.has(way.to.arm)
        or any other in waiting { identical(other, way) }
    }
  }
}

fn row_middle(hub: Hub, index: Int) -> Vector {
  arm = hub.arms[index]
  arm.point(0, hub.fronts[index]).mix(arm.point(arm.last_lane(), hub.fronts[index]), 0.5)
}

fn Mark.end(self, hub: Hub, side: Int) -> MarkEnd {
  lane = [@lanes.first, @lanes.last][side]
  MarkEnd { point: @ends[side], arm: @arm, route: hub.arms[@arm].routes[lane] }
}

// Marks in one row need none.
fn necks_between(hub: Hub, marks: [Mark], metrics: Metrics) -> List<Neck> {
  if marks[0].arm == marks[marks.size - 1].arm { return [] }
  necks.join_rows(hub, marks.flat_map(mark => [mark.end(hub, 0), mark.end(hub, 1)].list()), metrics)
}

// Adds the regions that the symbol covers.
pub fn Symbol.add_bounds(self, metrics: Metrics, edit out: List<Octagon>) {
  for mark in @marks { out.push(Octagon.around(mark.ends, metrics.mark_radius)) }
  for neck in @necks { out.push(neck.bounds(metrics)) }
}

// The least distance from its marks to any of some points, which are measured from `origin`.
pub inline fn Symbol.distance_to(self, points: [Vector], origin: Vector, metrics: Metrics) -> F64 {
  var least = F64.infinity()
  for mark in @marks {
    line = Segment(mark.ends, origin)
    for point in points {
      square = line.distance_squared(point)
      if square < least { least = square }
    }
  }

  least.sqrt() - metrics.mark_radius
}

// Calls `visit` with the center of each round end of its marks.
pub inline fn Symbol.each_end(self, visit: fn(Vector)) {
  for mark in @marks {
    for end in mark.ends { visit(end) }
  }
}

// Adds the parts that go in front of the ribbons, or else those that go behind. All the white comes
// before any outline, so parts that overlap become one.
pub fn Symbol.paint(self, is_in_front: Bool, metrics: Metrics, edit out: List<Shape>) {
  for (inset, color) in [(metrics.outline_width(), paper), (0.0, ink)] {
    for neck in @necks {
      if neck.is_in_front == is_in_front { neck.paint(inset, color, metrics, edit out) }
    }

    if not is_in_front { continue }
    for mark in @marks {
      ([first, last], radius) = (mark.ends, metrics.mark_radius - inset)
      out.push(shapes.disc(first, radius, color))
      if shapes.line(first, last, radius, color) is some(middle) {
        out.extend([middle, shapes.disc(last, radius, color)])
      }
    }
  }
}
