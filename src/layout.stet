// Where everything on a map goes, at one ribbon width.
import parallel
import ./arms { Arm, Metrics }
import ./bundles { Bundle, Width }
import ./chains { Lanes, changes_only_at_junctions, has_every_route, keep_their_sides }
import ./compass { Direction, Octagon, pixel }
import ./curves { Port }
import ./dashes
import ./grid { Grid }
import ./ground { Ground, Stretch }
import ./hubs {
  Hub, both_ends_see_one_bundle, ends_agree, is_clockwise, stops_have_lanes,
  two_arms_keep_their_sides,
}
import ./necks
import ./network { Bulk, CorridorId, Network, Place, PlaceId }
import ./pins
import ./png
import ./tiles { paper }
import ./scale
import ./scene { TooLarge }
import ./shapes { Shape, overlap }
import ./symbols { Symbol }

// The part of the grid that some corridors lie in. Its top left corner is at pixel (0, 0).
pub data Extent { left: Int, top: Int, right: Int, bottom: Int }

pub fn Extent.joined(self, other: Extent) -> Extent {
  Extent {
    left: min(@left, other.left),
    top: min(@top, other.top),
    right: max(@right, other.right),
    bottom: max(@bottom, other.bottom),
  }
}

pub type Layout {
  pub readonly network: read Network,
  width: Width,
  pub readonly metrics: Metrics,
  pub readonly hubs: List<Hub>,  // one for each place
  pub readonly step: Int,        // the pixels in one step of the grid
  pub readonly extent: Extent,
  pub readonly withdrawn: Ground = Ground([]),
  bulk: Bulk,
}
  claim @hubs.size == @network.places.size

  claim every hub in @hubs { is_clockwise(hub.arms) }

  // The routes that stop at a hub are those that stop at its place.
  claim every at, hub in @hubs {
    hub.stops == @network.places[at].stops and hub.has_lanes_for_stops()
  }

  // Routes change order only at junctions: not at a place with two arms,
  claim every hub in @hubs {
    if hub.arms.size == 2 { keep_their_sides(hub.arms[0].routes, hub.arms[1].routes) }
  }

  // and not along a corridor, whose ribbons lie in the same places as seen from either end.
  claim every corridor in @network.corridors {
    ends_agree(@hubs[corridor.from].arms, corridor.direction, @hubs[corridor.to].arms)
  }

// The step is the least at which everything fits, and is at least `spacing` ribbon widths.
pub fn Layout.new(network: Network, lanes: Lanes, width: Width, spacing: Size) -> Layout {
  proved require has_every_route(lanes, network) and changes_only_at_junctions(lanes, network)
  proved require pins.are_obeyed(lanes, network)
  claim if succeeds { identical(result.network, network) }

  // Each hub's arms have the lanes that were chosen for its place's corridors.
  claim if succeeds {
    every at, hub in result.hubs {
      every arm in hub.arms {
        network.places[at].arm(arm.direction) is some(id)
          and arm.routes == chains.seen_along(lanes[id], arm.direction)
      }
    }
  }

  metrics = Metrics(width)
  arranged = bundles.arrange(network, lanes, width)
  hubs = parallel.map(network.places, place => Hub(place, lanes, arranged, metrics))
  prove every at, hub in hubs { hub.has_lanes_for_stops() } by {
    stops_have_lanes(hub, network, at, lanes, arranged)
  }

  prove every at, hub in hubs {
    if hub.arms.size == 2 { keep_their_sides(hub.arms[0].routes, hub.arms[1].routes) }
  } by {
    two_arms_keep_their_sides(hub.arms, network, at, lanes, arranged)
  }

  prove every id, corridor in network.corridors {
    ends_agree(hubs[corridor.from].arms, corridor.direction, hubs[corridor.to].arms)
  } by {
    both_ends_see_one_bundle(
      hubs[corridor.from].arms,
      hubs[corridor.to].arms,
      network,
      id,
      lanes,
      arranged,
    )
  }

  ends = network.corridors.flat_map(corridor => [corridor.from, corridor.to])
  (left, right) = range_of(ends.map(end => network.places[end].x))
  (top, bottom) = range_of(ends.map(end => network.places[end].y))
  bulk = network.bulk()
  step = max(scale.least_step(network, bulk, hubs, arranged, margin: width), spacing * width)
  extent = Extent { left, top, right, bottom }
  var layout = Layout { network, width, metrics, hubs, step: 0, extent, bulk }
  layout.enlarge(step)
  layout
}

fn range_of(numbers: [Int]) -> (Int, Int) {
  (
    numbers.min() else panic("a map has a corridor"),
    numbers.max() else panic("a map has a corridor"),
  )
}

pub fn Layout.enlarge(edit self, step: Int) fails TooLarge {
  require step >= @step

  Extent { left, top, right, bottom } = @extent
  if step > png.max_side / max(right - left, bottom - top) { fail TooLarge {} }
  @step = step
}

// Joins a comparison, whose maps share an extent and a step.
pub fn Layout.share(edit self, extent: Extent, step: Int, take withdrawn: Ground) fails TooLarge {
  @extent = extent
  @withdrawn = withdrawn
  @enlarge(step)
}

// A place's position in pixels.
pub fn Layout.position(self, place: PlaceId) -> (Int, Int) {
  (
    (@network.places[place].x - @extent.left) * @step,
    (@network.places[place].y - @extent.top) * @step,
  )
}

// A stretch of the grid, in pixels.
pub fn Layout.scaled(self, stretch: Stretch) -> Stretch {
  stretch.scaled(@extent.left, @extent.top, @step)
}

// The regions of the dashed lines.
pub fn Layout.withdrawn_bounds(self) -> List<Octagon> {
  @withdrawn.stretches.map(stretch => dashes.region(@scaled(stretch), @width))
}

// Adds the regions of the dashed lines that leave a place, measured from there. Like its arms, each
// goes on for as far as any picture could.
pub fn Layout.add_withdrawn_arms(self, place: PlaceId, edit out: List<Octagon>) {
  if @withdrawn.is_empty() { return }
  Place { x, y, .. } = @network.places[place]
  far = 4 * png.max_side
  for direction in Direction.all[..4] {
    (line, at) = (ground.line_through(x, y, direction), direction.measure(x, y))
    for (side, from, to) in [(-1, -far, 0), (0, 0, far)] {
      if not @withdrawn.has(line, at + side) { continue }
      out.push(
        dashes.region(Stretch { line: ground.line_through(0, 0, direction), from, to }, @width)
      )
    }
  }
}

// The region that nearly all the places lie in.
pub fn Layout.bulk_region(self) -> Octagon {
  Bulk { xs, ys } = @bulk
  ((x, y), unit) = ((@extent.left, @extent.top), @step * pixel)
  Octagon.rectangle(
    :east,
    ((xs.0 - x) * unit, (xs.1 - x) * unit),
    ((ys.0 - y) * unit, (ys.1 - y) * unit),
  )
}

// A corridor's length in pixels.
fn Layout.length(self, id: CorridorId) -> F64 {
  corridor = @network.corridors[id]
  ((x, y), (end_x, end_y)) = (@position(corridor.from), @position(corridor.to))
  F64(corridor.direction.measure(end_x - x, end_y - y)) / corridor.direction.step_length()
}

// The region of a corridor's ribbons, from one place to the other.
pub fn Layout.corridor_bounds(self, id: CorridorId) -> Octagon {
  corridor = @network.corridors[id]
  hub = @hubs[corridor.from]
  arm = hub.arms[hub.arm_toward(corridor.direction)]
  (x, y) = @position(corridor.from)
  arm.rectangle(0, arm.last_lane(), (0.0, @length(id))).moved(x, y)
}

// Whether a shape fills a lane from edge to edge, between its two ends.
spec fn is_ribbon(shape: Shape, arm: Arm, lane: Int) -> Bool {
  left = arm.bundle.left + lane * (arm.bundle.gauge.width + arm.bundle.gauge.gap)
  shape.figure is :block
    and shape.bounds.is_rectangle(
      arm.direction,
      pixel * left,
      pixel * (left + arm.bundle.gauge.width),
    )
}

// Adds a corridor's ribbons, and then the casing that hides any corridor which it bridges. They're
// measured from its first place.
pub fn Layout.paint_corridor(self, id: CorridorId, edit out: List<Shape>) {
  claim every arm in @hubs[@network.corridors[id].from].arms {
    if arm.direction == @network.corridors[id].direction {
      out.size == old out.size + arm.routes.size + 1 and every lane, route in arm.routes {
        is_ribbon(out[old out.size + lane], arm, lane)
          and out[old out.size + lane].color == @network.routes[route].color
      }
    }
  }

  corridor = @network.corridors[id]
  from = @hubs[corridor.from]
  to = @hubs[corridor.to]
  (leaving, arriving) =
    (from.arm_toward(corridor.direction), to.arm_toward(corridor.direction.opposite()))
  length = @length(id)

  arm = from.arms[leaving]
  for lane, route in arm.routes {
    invariant out.size == old out.size + lane
    invariant every i in 0..lane {
      is_ribbon(out[old out.size + i], arm, i)
        and out[old out.size + i].color == @network.routes[arm.routes[i]].color
    }

    start = from.start(Port { arm: leaving, lane }, @metrics)
    end = length - to.start(Port { arm: arriving, lane: arm.last_lane() - lane }, @metrics)
    ribbon = arm.rectangle(lane, lane, (start - overlap, end + overlap))
    out.push(shapes.block(ribbon, @network.routes[route].color))
  }

  along = (from.fronts[leaving] + overlap, length - to.fronts[arriving] - overlap)
  out.push(shapes.block(arm.rectangle(0, arm.last_lane(), along, @metrics.casing), paper))
}

// Passes `add` all the ribbons from front to back, a few at a time, with the place that they're
// measured from. `symbols` has each place's symbol, whose necks may show between them.
pub fn Layout.paint_ribbons<E>(self, symbols: [Symbol?], add: fn([Shape], PlaceId) fails E) {
  var out = List<Shape>(), behind = List<Shape>()
  for place, hub in @hubs {
    out.clear()
    behind.clear()
    hub.paint(@network.routes, @metrics, edit out)
    if symbols[place] is some(symbol) { symbol.paint(is_in_front: false, @metrics, edit behind) }
    if not behind.is_empty() { out = necks.show_through(behind, hub, out, @metrics) }
    add(out, place)
  }

  for id, corridor in @network.corridors {
    out.clear()
    @paint_corridor(id, edit out)
    add(out, corridor.from)
  }
}

// Passes `add` the paper that keeps dashes out of the gaps at each hub that they come near. Between
// the hubs, the corridors' casings do that.
pub fn Layout.paint_backings<E>(self, add: fn([Shape], PlaceId) fails E) {
  regions = @withdrawn_bounds()
  var grid = Grid(@bulk_region().reaches, @hubs.size), out = List<Shape>()
  for index, region in regions { grid.add(index, region.reaches) }
  for place, hub in @hubs {
    if hub.arms.is_empty() { continue }
    (x, y) = @position(place)
    bounds = hub.bounds.moved(x, y)
    if not grid.any_near(bounds.reaches, index => regions[index].overlaps(bounds)) { continue }
    out.clear()
    hub.paint_backing(@metrics, edit out)
    add(out, place)
  }
}
