// Chooses how many pixels a step of the grid is, so that no hub touches another hub, or a corridor
// that doesn't lead to it.
import ./bundles { Bundle }
import ./compass { Octagon, measures, pixel }
import ./fixed
import ./grid { Grid }
import ./hubs { Hub }
import ./network { Bulk, Network, PlaceId }

// The region that `bounds` sweeps out as it moves from one place to another. For a hub, they're the
// same place.
data Item { from: PlaceId, to: PlaceId, bounds: Octagon }

// The least step from `step` up at which a gap of `margin` pixels lies between a hub and an item,
// in one of the eight directions.
fn step_between(network: Network, hub: Item, item: Item, margin: Int, step: Int) -> Int {
  at = network.places[hub.from]
  from = network.places[item.from]
  to = network.places[item.to]
  (start, end) = (measures(from.x - at.x, from.y - at.y), measures(to.x - at.x, to.y - at.y))
  var least = Int.max_value()
  for i in 0..8 {
    steps = min(start[i], end[i])
    if steps <= 0 { continue }
    needed = (hub.bounds.reaches[i] + item.bounds.reaches[(i + 4) % 8]).ceil_div(pixel) + margin
    if needed <= step { return step }
    least = min(least, needed.ceil_div(steps))
  }

  max(least, step)
}

// Items are filed by their positions in these fractions of a step.
const fine = 16

// A region that holds an item and the margin around it, for this step or any larger one.
inline fn surroundings(network: Network, item: Item, margin: Int, step: Int) -> [Int; 8] {
  farthest = max(item.bounds.reaches.max() else 0, 0).ceil_div(pixel)
  radius = (fine * (farthest + margin)).ceil_div(step)
  from = network.places[item.from]
  to = network.places[item.to]
  (start, end) = (measures(from.x, from.y), measures(to.x, to.y))
  fixed.by_index(i => fine * max(start[i], end[i]) + radius)
}

// Half a step more at each end keeps a grid's lines off the hubs, which would be filed twice.
fn around(steps: (Int, Int)) -> (Int, Int) {
  (fine * steps.0 - fine / 2, fine * steps.1 + fine / 2)
}

pub fn least_step(
  network: Network,
  bulk: Bulk,
  hubs: [Hub],
  bundles: [Bundle],
  margin: Int,
) -> Int {
  // The two ends of a corridor usually decide the step, and a larger step shortens the search.
  var step = 1
  for corridor in network.corridors {
    step = step_between(network, spot(hubs, corridor.from), spot(hubs, corridor.to), margin, step)
  }

  var regions = List<(PlaceId, Octagon)>()
  regions.reserve(hubs.size)
  for id, hub in hubs {
    if hub.arms.is_empty() { continue }
    regions.push((id, Octagon { reaches: surroundings(network, spot(hubs, id), margin, step) }))
  }

  area = Octagon.rectangle(:east, around(bulk.xs), around(bulk.ys))
  var grid = Grid(area.reaches, 4 * regions.size)
  for index, (_, region) in regions { grid.add(index, region.reaches) }

  each_item(network, hubs, bundles, item => {
    reaches = surroundings(network, item, margin, step)
    grid.each_near(reaches, index => {
      (id, region) = regions[index]
      if id != item.from and id != item.to and region.overlaps(Octagon { reaches }) {
        step = step_between(network, spot(hubs, id), item, margin, step)
      }
    })
  })

  step
}

inline fn spot(hubs: [Hub], id: PlaceId) -> Item {
  Item { from: id, to: id, bounds: hubs[id].bounds }
}

inline fn each_item(network: Network, hubs: [Hub], bundles: [Bundle], visit: fn(Item)) {
  for id, hub in hubs {
    if not hub.arms.is_empty() { visit(spot(hubs, id)) }
  }

  for id, corridor in network.corridors {
    edges = bundles[id].edges()
    bounds =
      Octagon.rectangle(corridor.direction, (0, 0), (edges.left * pixel, edges.right * pixel))
    visit(Item { from: corridor.from, to: corridor.to, bounds })
  }
}
