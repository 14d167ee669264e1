// A hub is everything that's drawn at one place, in pixels from that place. It doesn't depend on
// the map's scale, which is chosen afterward so that the hubs fit.
import ./arms { Arm, Metrics }
import ./bundles { Bundle }
import ./chains { Lanes }
import ./compass { Direction, Octagon, Vector, right_of, root_two }
import ./curves { Port, Way, goes_on, join_own_lanes }
import ./network { Network, Place, Route, RouteId, is_forward }
import ./png { Color }
import ./tiles { paper }
import ./shapes { Shape, overlap }

// Whether a lane's route stops at the place, and whether its ribbon goes no farther.
pub data Use { stops: Bool, is_end: Bool }

pub type Hub {
  pub readonly arms: List<Arm>,  // clockwise. There are none if no route comes here
  pub readonly ways: List<Way>,
  pub readonly stops: List<RouteId>,
  is_junction: Bool,
  uses: List<Use>,        // for each lane of each arm
  first_lanes: [u32; 8],  // where each arm's are

  // How far out each arm's front is. From there on its ribbons are straight and its corridor draws
  // them, and a row of marks across them touches nothing else.
  pub readonly fronts: List<F64>,

  // How far past the fronts it draws its ways. Unless marks push a front out, it only clears the
  // middles of the curves. A corridor lies beneath all of a hub, so the hub has to draw both
  // ribbons for the whole of a crossing.
  overhang: F64,

  pub readonly bounds: Octagon,
  curve_bounds: List<Octagon>,  // around each way that isn't straight
}
  claim join_own_lanes(@ways, @arms)
  claim are_uses_of(@uses, @first_lanes, @arms, @ways, @stops)

// Whether it says truly if its lane's route stops, and is an end unless a way leads on from there.
spec fn Use.is_true(self, route: RouteId, arm: Int, ways: [Way], stops: [RouteId]) -> Bool {
  @stops == stops.has(route) and (@is_end or goes_on(ways, route, arm))
}

spec fn are_uses_of(
  uses: [Use],
  first_lanes: [u32; 8],
  arms: [Arm],
  ways: [Way],
  stops: [RouteId],
) -> Bool {
  arms.size <= 8 and every index, arm in arms {
    first_lanes[index] + arm.routes.size <= uses.size and every lane, route in arm.routes {
      uses[first_lanes[index] + lane].is_true(route, index, ways, stops)
    }
  }
}

// Whether these are all of a place's corridors, clockwise, each as it's seen from there.
pub spec fn are_arms_of(arms: [Arm], place: Place, lanes: Lanes, bundles: [Bundle]) -> Bool {
  (every arm in arms { is_arm_of(arm, place, lanes, bundles) })
    and is_clockwise(arms)
    and every direction: Direction {
      if place.arm(direction) is not none {
        any arm in arms { arm.direction == direction }
      }
    }
}

pub spec fn is_clockwise(arms: [Arm]) -> Bool {
  every j in 0..arms.size {
    every i in 0..j { Int(arms[i].direction) < Int(arms[j].direction) }
  }
}

spec fn is_arm_of(arm: Arm, place: Place, lanes: Lanes, bundles: [Bundle]) -> Bool {
  place.arm(arm.direction) is some(id)
    and 0 <= id < min(lanes.size, bundles.size)
    and arm.routes == chains.seen_along(lanes[id], arm.direction)
    and if is_forward(arm.direction) {
      arm.bundle == bundles[id]
    } else {
      arm.bundle.mirrors(bundles[id])
    }
}

pub proof fn two_arms_keep_their_sides(
  arms: [Arm],
  network: Network,
  at: Int,
  lanes: Lanes,
  bundles: [Bundle],
) {
  require 0 <= at < network.places.size, are_arms_of(arms, network.places[at], lanes, bundles)
  require chains.changes_only_at_junctions(lanes, network)
  claim if arms.size == 2 { chains.keep_their_sides(arms[0].routes, arms[1].routes) }
}

// Whether a corridor has the same route in the same lane at the two places that have these arms.
pub spec fn ends_agree(from: [Arm], direction: Direction, to: [Arm]) -> Bool {
  opaque

  every leaving in from {
    every arriving in to {
      if leaving.direction == direction and arriving.direction == direction.opposite() {
        leaving.bundle.count == leaving.routes.size
          and arriving.routes == leaving.routes.reversed()
          and arriving.bundle.mirrors(leaving.bundle)
      }
    }
  }
}

pub proof fn both_ends_see_one_bundle(
  from: [Arm],
  to: [Arm],
  network: Network,
  id: Int,
  lanes: Lanes,
  bundles: [Bundle],
) {
  require 0 <= id < min(network.corridors.size, min(lanes.size, bundles.size)),
    bundles[id].count == lanes[id].size
  require are_arms_of(from, network.places[network.corridors[id].from], lanes, bundles)
  require are_arms_of(to, network.places[network.corridors[id].to], lanes, bundles)
  claim ends_agree(from, network.corridors[id].direction, to)
}

fn arms_of(place: Place, lanes: Lanes, bundles: [Bundle]) -> List<Arm> {
  claim are_arms_of(result, place, lanes, bundles)

  var arms = List<Arm>()
  arms.reserve(place.arm_count())
  for done, direction in Direction.all {
    invariant every arm in arms {
      is_arm_of(arm, place, lanes, bundles) and Int(arm.direction) < done
    }

    id = place.arm(direction) else continue
    arms.push(
      if is_forward(direction) {
        Arm { direction, bundle: bundles[id], routes: lanes[id] }
      } else {
        Arm { direction, bundle: bundles[id].reversed(), routes: lanes[id].reversed() }
      }
    )
  }

  arms
}

// Adds the uses of one arm's lanes.
fn add_uses(arms: [Arm], index: Int, ways: [Way], stops: [RouteId], edit uses: List<Use>) {
  proved require join_own_lanes(ways, arms)
  claim uses.size == (old uses).size + arms[index].routes.size
  claim every i, use in old uses { uses[i] == use }
  claim every lane, route in arms[index].routes {
    uses[(old uses).size + lane].is_true(route, index, ways, stops)
  }

  first = uses.size
  for route in arms[index].routes { uses.push(Use { stops: stops.has(route), is_end: true }) }
  for way in ways {
    if way.from.arm == index { uses[first + way.from.lane].is_end = false }
    if way.to.arm == index { uses[first + way.to.lane].is_end = false }
  }
}

pub fn Hub.new(place: Place, lanes: Lanes, bundles: [Bundle], metrics: Metrics) -> Hub {
  claim are_arms_of(result.arms, place, lanes, bundles) and result.stops == place.stops

  arms = arms_of(place, lanes, bundles)
  ways = curves.plan(arms, place.turns, metrics)
  var uses = List<Use>(), first_lanes = [u32(0); 8]
  uses.reserve(2 * place.turns.size + 2)
  for index in 0..arms.size {
    // Each arm only adds to the uses, so those of the earlier arms stay true.
    invariant are_uses_of(uses, first_lanes, arms[..index], ways, place.stops)

    first_lanes[index] = u32(uses.size)
    add_uses(arms, index, ways, place.stops, edit uses)
  }

  var points = List<Vector>(), curve_bounds = List<Octagon>()
  for way in ways {
    if way.curve is :straight { continue }
    first = points.size
    way.add_points(arms, metrics.pitch / 2.0, edit points)
    curve_bounds.push(Octagon.around(points[first..], metrics.clearance / 2.0))
  }

  fronts = arms.map(arm => front(arm, arms, points, metrics, has_marks: not place.stops.is_empty()))
  is_junction = place.is_junction()
  var hub = Hub {
    arms,
    ways,
    stops: place.stops,
    is_junction,
    uses,
    first_lanes,
    fronts,
    overhang: if is_junction and place.stops.is_empty() { metrics.clearance } else { 0.0 },
    bounds: Octagon { reaches: [0; 8] },
    curve_bounds,
  }

  points.reserve(2 * hub.uses.size)
  for index, arm in hub.arms {
    for lane in 0..arm.routes.size {
      points.push(arm.point(lane, 0.0))
      points.push(arm.point(lane, hub.start(Port { arm: index, lane }, metrics)))
    }
  }

  if not points.is_empty() { hub.bounds = Octagon.around(points, metrics.clearance) }
  hub
}

// `points` lie along all of the hub's curves.
fn front(arm: Arm, arms: [Arm], points: [Vector], metrics: Metrics, has_marks: Bool) -> F64 {
  (left, right) = (arm.offset(0), arm.offset(arm.last_lane()))
  room = if has_marks { metrics.mark_radius + 0.75 * metrics.pitch } else { metrics.pitch }
  beyond = if has_marks { room } else { 0.0 }
  var front: F64 = 0.0
  for other in arms {
    // These are measured toward the side of `arm` that `other` is on, and the reverse.
    (other_left, other_right) = (other.offset(0), other.offset(other.last_lane()))
    eighths = arm.direction.eighths_to(other.direction)
    (own_side, near_side, far_side) = if eighths < 4 {
      (right, -other_left, other_right)
    } else {
      (-left, other_right, -other_left)
    }

    front = max(front, match min(eighths, 8 - eighths) {
      1 => (near_side + room) * root_two + own_side
      2 => near_side + room
      3 => max(-near_side, far_side) / root_two + beyond
      else => 0.0
    })
  }

  outward = arm.direction.unit()
  for point in points {
    if left - room < point.dot(right_of(outward)) < right + room {
      front = max(front, point.dot(outward) + beyond)
    }
  }

  front
}

// Whether each route that stops has a lane here to be marked.
pub spec fn Hub.has_lanes_for_stops(self) -> Bool {
  every route in @stops {
    any arm in @arms { arm.routes.has(route) }
  }
}

pub proof fn stops_have_lanes(
  hub: Hub,
  network: Network,
  at: Int,
  lanes: Lanes,
  bundles: [Bundle],
) {
  require 0 <= at < network.places.size, are_arms_of(hub.arms, network.places[at], lanes, bundles)
  require hub.stops == network.places[at].stops, chains.has_every_route(lanes, network)
  claim hub.has_lanes_for_stops()
}

pub fn Hub.arm_toward(self, direction: Direction) -> Int {
  @arms.find_where(arm => arm.direction == direction) else panic("the corridor ends here")
}

pub inline fn Hub.uses_of(self, arm: Int) -> [Use] {
  claim result.size == @arms[arm].routes.size
  claim every lane, use in result { use.is_true(@arms[arm].routes[lane], arm, @ways, @stops) }

  @uses[@first_lanes[arm]..][..@arms[arm].routes.size]
}

// Where the corridor starts to draw a lane. A bare end is kept well back, so that it isn't taken to
// go on, or to be under another route's mark. Even a marked one doesn't quite reach the front,
// where another route may end from the other side.
pub fn Hub.start(self, port: Port, metrics: Metrics) -> F64 {
  front = @fronts[port.arm]
  Use { stops, is_end } = @uses[@first_lanes[port.arm] + port.lane]
  if not is_end { return front }
  front + if stops { 2.0 * overlap } else { 1.25 * metrics.pitch }
}

// No picture goes on this far.
const far_out: F64 = 2.0 * F64(png.max_side)

// Adds regions that hold all the hub's ribbons, with each arm going on for as far as any picture
// could.
pub fn Hub.add_regions(self, edit out: List<Octagon>) {
  for arm in @arms { out.push(arm.rectangle(0, arm.last_lane(), (0.0, far_out))) }

  out.extend(@curve_bounds)
}

// Adds a way from front to front, with any overhang, made wider by `extra` on each side.
fn Hub.paint_way(self, way: Way, extra: F64, color: Color, edit out: List<Shape>) {
  way.paint(@arms, extra, color, edit out)
  first = out.size
  for (port, start) in way.ends(@arms) {
    end = @fronts[port.arm] + @overhang
    if start >= end { continue }
    along = (start - overlap, end)
    bounds = @arms[port.arm].rectangle(port.lane, port.lane, along, extra)

    // The two halves of a straight way make one block.
    if way.curve is :straight and out.size > first {
      out[first].bounds = out[first].bounds.joined(bounds)
    } else {
      out.push(shapes.block(bounds, color))
    }
  }
}

// Adds the hub's ribbons, from front to back. At a junction, each route's casing comes behind it.
pub fn Hub.paint(self, routes: [Route], metrics: Metrics, edit out: List<Shape>) {
  @paint_round_ends(routes, metrics, edit out)

  // A route's ways are painted together, so that the casing of one branch doesn't cut the other.
  for i, first in @ways {
    if @ways[..i].any(way => way.route == first.route) { continue }
    @paint_route(i, 0.0, routes[first.route].color, edit out)
    if @is_junction { @paint_route(i, metrics.casing, paper, edit out) }
  }
}

// Those of the ribbons that end here without stopping.
inline fn Hub.paint_round_ends(self, routes: [Route], metrics: Metrics, edit out: List<Shape>) {
  for index, arm in @arms {
    for lane, use in @uses_of(index) {
      if use.stops or not use.is_end { continue }
      center = arm.point(lane, @start(Port { arm: index, lane }, metrics))
      out.push(shapes.disc(center, arm.half_width(), routes[arm.routes[lane]].color))
    }
  }
}

// Adds a route's ways, given the position of its first.
inline fn Hub.paint_route(self, first: Int, extra: F64, color: Color, edit out: List<Shape>) {
  for way in @ways[first..] {
    if way.route == @ways[first].route { @paint_way(way, extra, color, edit out) }
  }
}

// Adds paper beneath the ribbons and their gaps, and beneath the whole of a bundle that has another
// straight ahead. That goes on a little past the place, so as not to split a dash down its middle.
pub fn Hub.paint_backing(self, metrics: Metrics, edit out: List<Shape>) {
  for way in @ways { @paint_way(way, metrics.casing, paper, edit out) }
  for index, arm in @arms {
    if not @arms.any(other => other.direction == arm.direction.opposite()) { continue }
    along = (-metrics.width / 2.0, @fronts[index] + 2.0 * overlap)
    out.push(shapes.block(arm.rectangle(0, arm.last_lane(), along, metrics.casing), paper))
  }
}

// What the corridors' casings fill, from the fronts on: their gaps, and any lane whose ribbon ends
// short.
pub fn Hub.spaces(self, metrics: Metrics) -> List<Octagon> {
  var spaces = List<Octagon>()
  for index, arm in @arms {
    front = @fronts[index]
    for lane in 0..=arm.routes.size { spaces.push(arm.gap(lane, (front, far_out))) }
    for lane in 0..arm.routes.size {
      start = @start(Port { arm: index, lane }, metrics) - overlap
      if start > front { spaces.push(arm.rectangle(lane, lane, (front, start))) }
    }
  }

  spaces
}
