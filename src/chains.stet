// A chain is the corridors from one junction to the next. Routes are ordered once for a whole
// chain, so two that run together can only change sides at a junction.
import ./compass { Direction }
import ./network { CorridorId, Network, Place, PlaceId, RouteId, has_no_repeats, is_forward }

// The routes in each corridor, from left to right as seen looking along its direction.
pub type Lanes = List<List<RouteId>>

// A corridor's routes from left to right, looking away from the place that has it as that arm.
pub spec fn seen_along(routes: [RouteId], arm: Direction) -> [RouteId] {
  if is_forward(arm) { routes } else { routes.reversed() }
}

// Whether any two routes stay on the same sides of each other from one arm of a place to another.
// Both arms are seen from the place, so that reverses their order.
pub spec fn keep_their_sides(one: [RouteId], other: [RouteId]) -> Bool {
  every right in 0..one.size {
    every left in 0..right {
      every i in 0..other.size {
        every j in 0..other.size {
          if other[i] == one[left] and other[j] == one[right] { i > j }
        }
      }
    }
  }
}

// Whether each route has just one lane in each of its corridors, and none in any other.
pub spec fn has_every_route(lanes: Lanes, network: Network) -> Bool {
  lanes.size == network.corridors.size and every id, corridor in network.corridors {
    has_no_repeats(lanes[id])
      and every route: RouteId { lanes[id].has(route) == corridor.routes.has(route) }
  }
}

pub spec fn changes_only_at_junctions(lanes: Lanes, network: Network) -> Bool {
  lanes.size == network.corridors.size and every place in network.places {
    every one: Direction {
      every other: Direction {
        if place.joins_only(one, other)
            and place.arm(one) is some(a)
            and place.arm(other) is some(b) {
          keep_their_sides(seen_along(lanes[a], one), seen_along(lanes[b], other))
        }
      }
    }
  }
}

// A corridor's chain, and whether the two point in opposite ways.
pub data Membership { chain: Int, is_reversed: Bool }

// Whether the chain points away from the place that has this corridor as that arm.
pub fn Membership.is_outward(self, arm: Direction) -> Bool { is_forward(arm) != @is_reversed }

pub data Chains { count: Int, memberships: List<Membership> }

// Whether one chain arrives by one of two arms and leaves by the other.
spec fn runs_on(first: Membership, one: Direction, second: Membership, other: Direction) -> Bool {
  first.chain == second.chain and first.is_outward(one) != second.is_outward(other)
}

// Whether a chain runs through each place that has two arms, even where it closes a ring.
pub spec fn Chains.fit(self, network: Network) -> Bool {
  @memberships.size == network.corridors.size and every place in network.places {
    every one: Direction {
      every other: Direction {
        if place.joins_only(one, other)
            and place.arm(one) is some(a)
            and place.arm(other) is some(b) {
          runs_on(@memberships[a], one, @memberships[b], other)
        }
      }
    }
  }
}

pub fn find(network: Network) -> Chains {
  claim result.fit(network)

  var found: List<Membership?> = List.filled(network.corridors.size, none), count = 0
  for id, corridor in network.corridors {
    invariant is_joined_except(network, found, count, none, none)

    if found[id] is not none { continue }
    found[id] = Membership { chain: count, is_reversed: false }
    head = End { at: corridor.to, arm: corridor.direction.opposite(), is_outward: false }
    tail = End { at: corridor.from, arm: corridor.direction, is_outward: true }
    extend(network, edit found, count, head, proof_only(some(tail)))
    extend(network, edit found, count, tail, proof_only(none))
    count += 1
  }

  Chains { count, memberships: found.map(each => each else panic("every corridor was visited")) }
}

// Where a chain stops so far: the place, its arm that's in the chain, and which way that points.
data End { at: PlaceId, arm: Direction, is_outward: Bool }

// Adds corridors to one end of a chain, until there's a junction, a dead end or its other end.
fn extend(
  network: Network,
  edit found: [Membership?],
  chain: Int,
  start: End,
  far_end: ProofOnly<End?>,
) {
  proved require is_end(network, found, chain, start)
  proved require if far_end is some(far) { far.is_outward != start.is_outward }
  proved require is_joined_except(network, found, chain, start, far_end)
  claim is_joined_except(network, found, chain, none, far_end)
  claim every id in 0..found.size {
    if (old found)[id] is not none { found[id] == (old found)[id] }
  }

  var end = copy start
  while onward(network.places[end.at], end.arm) is some((direction, next)) and found[next] is none {
    invariant end.is_outward == start.is_outward and is_end(network, found, chain, end)
    invariant is_joined_except(network, found, chain, end, far_end)

    found[next] = Membership { chain, is_reversed: is_forward(direction) == end.is_outward }
    corridor = network.corridors[next]
    end.at = if is_forward(direction) { corridor.to } else { corridor.from }
    end.arm = direction.opposite()
  }
}

// The other way out of a place that has just two.
fn onward(place: Place, came_by: Direction) -> (Direction, CorridorId)? {
  proved require place.arm(came_by) is not none
  claim if result is some((direction, next)) {
    place.joins_only(came_by, direction) and place.arm(direction) == next
  }

  claim if result is none {
    every other: Direction { not place.joins_only(came_by, other) }
  }

  if place.is_junction() { return none }
  for direction in Direction.all {
    if place.arm(direction) is some(next) and direction != came_by { return (direction, next) }
  }

  none
}

// A chain's corridors from its start to its end, whether they close a ring with no junction, and
// whether any has a pin.
pub data Walk { corridors: List<CorridorId>, is_ring: Bool, is_pinned: Bool }

// One for each chain. A ring ends at its first corridor that has a pin, or else at its first.
pub fn Chains.walks(self, network: Network) -> List<Walk> {
  var members = List.filled(@count, 0)
  for id, membership in reverse @memberships { members[membership.chain] = id }
  for id, membership in reverse @memberships {
    if network.corridors[id].pin is not none { members[membership.chain] = id }
  }

  members.map(member => {
    (corridors, is_ring) = @walk(network, member)
    Walk { corridors, is_ring, is_pinned: network.corridors[member].pin is not none }
  })
}

// Lists the corridors of this one's chain, and says whether they close a ring.
fn Chains.walk(self, network: Network, member: CorridorId) -> (List<CorridorId>, Bool) {
  var first = member
  while @neighbor(network, first, is_ahead: false) is some(behind) and behind != member {
    first = behind
  }

  var corridors: List<CorridorId> = [first]
  while @neighbor(network, corridors[corridors.size - 1], is_ahead: true) is some(ahead) {
    if ahead == first { return (corridors, true) }
    corridors.push(ahead)
  }

  (corridors, false)
}

fn Chains.neighbor(self, network: Network, id: CorridorId, is_ahead: Bool) -> CorridorId? {
  corridor = network.corridors[id]
  if is_ahead == @memberships[id].is_reversed {
    onward(network.places[corridor.from], corridor.direction)?.1
  } else {
    onward(network.places[corridor.to], corridor.direction.opposite())?.1
  }
}

spec fn is_end(network: Network, found: [Membership?], chain: Int, end: End) -> Bool {
  0 <= end.at < network.places.size
    and network.places[end.at].arm(end.arm) is some(id)
    and found.get(id) is some(some(membership))
    and membership.chain == chain
    and membership.is_outward(end.arm) == end.is_outward
}

// Whether each chain so far runs on through every place with two arms, but for these loose ends.
spec fn is_joined_except(
  network: Network,
  found: [Membership?],
  chain: Int,
  head: End?,
  tail: End?,
) -> Bool {
  found.size == network.corridors.size and every at, place in network.places {
    every one: Direction {
      every other: Direction {
        if place.joins_only(one, other)
            and place.arm(one) is some(a)
            and place.arm(other) is some(b)
            and found[a] is some(first) {
          match found[b] {
            some(second) => runs_on(first, one, second, other)
            none =>
              first.chain == chain and (is_at(head, at, one, first) or is_at(tail, at, one, first))
          }
        }
      }
    }
  }
}

spec fn is_at(loose: End?, at: PlaceId, arm: Direction, membership: Membership) -> Bool {
  loose is some(end)
    and end.at == at
    and end.arm == arm
    and end.is_outward == membership.is_outward(arm)
}

// Whether each route comes earlier in `order` than those after it.
spec fn follows(routes: [RouteId], order: [RouteId]) -> Bool {
  every right in 0..routes.size {
    every left in 0..right {
      (order.find(routes[left]) else -1) < (order.find(routes[right]) else -1)
    }
  }
}

// Picks a corridor's routes out of its chain's order.
pub fn in_order(order: [RouteId], routes: [RouteId]) -> List<RouteId> {
  // No route is added or lost.
  claim every route: RouteId {
    result.has(route) == (order.has(route) and routes.has(route))
  }

  // They keep their order.
  claim if has_no_repeats(order) { follows(result, order) }

  order.filter(route => routes.has(route))
}

// `orders` has the routes of each chain, from left to right.
pub fn Chains.lanes(self, network: Network, orders: [List<RouteId>]) -> Lanes {
  proved require @fit(network)

  // The search that proposes the orders isn't proved, so they're checked.
  require every order in orders {
    every j in 0..order.size {
      every i in 0..j { order[i] != order[j] }
    }
  }

  require every id, corridor in network.corridors {
    every route in corridor.routes { orders[@memberships[id].chain].has(route) }
  }

  claim has_every_route(result, network)
  claim changes_only_at_junctions(result, network)

  all = List.filled_by(network.corridors.size, id => {
    membership = @memberships[id]
    var lanes = in_order(orders[membership.chain], network.corridors[id].routes)
    if membership.is_reversed { lanes.reverse() }
    lanes
  })

  // Each corridor is taken the right way round, and a chain runs on through a place with two arms.
  prove every id, membership in @memberships {
    0 <= membership.chain < orders.size
      and is_taken_from(all[id], orders[membership.chain], membership)
  }

  proof chains_keep_their_sides(self, network, orders, all)
  all
}

// Checks lanes that weren't taken from one order for each chain.
pub fn check_sides(lanes: Lanes, network: Network) {
  proved require has_every_route(lanes, network)
  require every place in network.places {
    every one in Direction.all {
      if place.arm(one) is some(a) and onward(place, one) is some((other, b)) {
        are_mirrored(looking_along(lanes[a], one), looking_along(lanes[b], other))
      }
    }
  }

  claim changes_only_at_junctions(lanes, network)
}

fn looking_along(routes: [RouteId], arm: Direction) -> List<RouteId> {
  claim result == seen_along(routes, arm)

  if is_forward(arm) { routes } else { routes.reversed() }
}

// Whether the routes that two lists share come in opposite orders.
fn are_mirrored(one: [RouteId], other: [RouteId]) -> Bool {
  claim if result and has_no_repeats(other) { keep_their_sides(one, other) }

  var last = other.size
  for done, route in one {
    invariant if has_no_repeats(other) {
      keep_their_sides(one[..done], other) and every left in 0..done {
        every i in 0..other.size {
          if other[i] == one[left] { i >= last }
        }
      }
    }

    at = other.find(route) else continue
    if at >= last { return false }
    last = at
  }

  true
}

spec fn is_taken_from(lanes: [RouteId], order: [RouteId], membership: Membership) -> Bool {
  opaque

  follows(if membership.is_reversed { lanes.reversed() } else { lanes }, order)
}

proof fn chains_keep_their_sides(
  chains: Chains,
  network: Network,
  orders: [List<RouteId>],
  lanes: Lanes,
) {
  require chains.fit(network), lanes.size == network.corridors.size
  require every id, membership in chains.memberships {
    0 <= membership.chain < orders.size
      and is_taken_from(lanes[id], orders[membership.chain], membership)
  }

  claim changes_only_at_junctions(lanes, network)

  prove every a, first in chains.memberships {
    every b, second in chains.memberships {
      every one: Direction {
        every other: Direction {
          if runs_on(first, one, second, other) {
            keep_their_sides(seen_along(lanes[a], one), seen_along(lanes[b], other))
          }
        }
      }
    }
  } by {
    arms_keep_their_sides(orders[first.chain], lanes[a], first, one, lanes[b], second, other)
  }
}

proof fn arms_keep_their_sides(
  order: [RouteId],
  a: [RouteId],
  first: Membership,
  one: Direction,
  b: [RouteId],
  second: Membership,
  other: Direction,
) {
  require is_taken_from(a, order, first), is_taken_from(b, order, second)
  require runs_on(first, one, second, other)
  claim keep_their_sides(seen_along(a, one), seen_along(b, other))
}
