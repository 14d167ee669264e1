// Chooses how many pixels a step of the grid is, so that no hub touches another hub, or a corridor
// that doesn't lead to it.
import ./bundles { Bundle }
import ./compass { Direction, Octagon, pixel }
import ./hubs { Hub }
import ./network { Network, PlaceId }

// The region that `bounds` sweeps out as it moves from one place to another. For a hub, they're the
// same place.
data Item { from: PlaceId, to: PlaceId, bounds: Octagon }

// The least step at which a gap of `margin` pixels lies between a hub and an item, in one of the
// eight directions.
fn step_between(network: Network, hub: Item, item: Item, margin: Int) -> Int {
  at = network.places[hub.from]
  from = network.places[item.from]
  to = network.places[item.to]
  var least = Int.max_value()
  for direction in Direction.all {
    steps = min(direction.measure(from.x, from.y), direction.measure(to.x, to.y))
      - direction.measure(at.x, at.y)
    if steps <= 0 { continue }
    needed = hub.bounds.reach(direction) + item.bounds.reach(direction.opposite()) + margin * pixel
    least = min(least, needed.ceil_div(steps * pixel))
  }

  least
}

pub fn least_step(network: Network, hubs: [Hub], bundles: [Bundle], margin: Int) -> Int {
  places = network.places
  var spots = List<Item>(), lines = List<Item>(), step = 1
  for id, hub in hubs {
    if not hub.arms.is_empty() { spots.push(Item { from: id, to: id, bounds: hub.bounds }) }
  }

  for id, corridor in network.corridors {
    (from, to, edges) = (corridor.from, corridor.to, bundles[id].edges())
    across = (edges.left * pixel, edges.right * pixel)
    lines.push(Item { from, to, bounds: Octagon.rectangle(corridor.direction, (0, 0), across) })

    // The two ends of a corridor usually decide the step, and a larger step shortens the search.
    ends = [from, to].map(end => Item { from: end, to: end, bounds: hubs[end].bounds })
    step = max(step, step_between(network, ends[0], ends[1], margin))
  }

  var farthest = 0
  for item in spots + lines {
    for reach in item.bounds.reaches { farthest = max(farthest, reach.ceil_div(pixel)) }
  }

  spots.sort_by_int(spot => places[spot.from].x)
  for item in spots + lines {
    from = places[item.from]
    to = places[item.to]
    near = (2 * farthest + margin) / step
    first = spots.partition_point(spot => places[spot.from].x < min(from.x, to.x) - near)
    for spot in spots[first..] {
      at = places[spot.from]
      if at.x > max(from.x, to.x) + near { break }
      is_near = min(from.y, to.y) - near <= at.y <= max(from.y, to.y) + near
      if is_near and spot.from != item.from and spot.from != item.to {
        step = max(step, step_between(network, spot, item, margin))
      }
    }
  }

  step
}
