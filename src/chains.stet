// A chain is the corridors from one junction to the next. Routes are ordered once for a whole
// chain, and each of its corridors takes its lanes from that order, so an order can only change at
// a junction.
import ./compass { Direction }
import ./network { CorridorId, Network, PlaceId, RouteId, is_forward }

// The routes in each corridor, from left to right as seen looking along its direction.
pub type Lanes = List<List<RouteId>>

// A corridor's chain, and whether the two point in opposite ways.
pub data Membership { chain: Int, is_reversed: Bool }

pub data Chains { count: Int, memberships: List<Membership> }

pub fn find(network: Network) -> Chains {
  var found: List<Membership?> = List.filled(network.corridors.size, none), count = 0
  for id, corridor in network.corridors {
    if found[id] is not none { continue }
    found[id] = Membership { chain: count, is_reversed: false }
    for (end, is_ahead) in [(corridor.to, true), (corridor.from, false)] {
      var at = end, last = id
      while onward(network, at, last) is some((direction, next)) and found[next] is none {
        found[next] = Membership { chain: count, is_reversed: is_forward(direction) != is_ahead }
        at = if is_forward(direction) {
          network.corridors[next].to
        } else {
          network.corridors[next].from
        }

        last = next
      }
    }

    count += 1
  }

  Chains { count, memberships: found.map(each => each else panic("every corridor was visited")) }
}

// The other way out of a place that has just two.
fn onward(network: Network, at: PlaceId, came_by: CorridorId) -> (Direction, CorridorId)? {
  place = network.places[at]
  if place.is_junction() { return none }
  for direction in Direction.all {
    if place.arm(direction) is some(next) and next != came_by { return (direction, next) }
  }

  none
}

// Picks a corridor's routes out of its chain's order.
pub fn in_order(order: [RouteId], routes: [RouteId]) -> List<RouteId> {
  // No route is added or lost.
  claim every route: RouteId {
    result.has(route) == (order.has(route) and routes.has(route))
  }

  order.filter(route => routes.has(route))
}

// Any two corridors of a chain have the routes that they share in the same order.
pub proof fn corridors_agree(order: [RouteId], one: [RouteId], other: [RouteId]) {
  claim in_order(in_order(order, one), other) == in_order(in_order(order, other), one)

  if not order.is_empty() { corridors_agree(order[..order.size - 1], one, other) }
}

// `orders` has the routes of each chain, from left to right.
pub fn Chains.lanes(self, network: Network, orders: [List<RouteId>]) -> Lanes {
  List.filled_by(network.corridors.size, id => {
    membership = @memberships[id]
    var lanes = in_order(orders[membership.chain], network.corridors[id].routes)
    if membership.is_reversed { lanes.reverse() }
    lanes
  })
}
