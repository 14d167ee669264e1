// A transit network: places on a grid, the corridors between them, and the routes that use those.
import graph
import ./compass { Direction }
import ./pins { Pins }
import ./png { Color }

// Positions in a Network's lists.
pub type PlaceId = Int
pub type CorridorId = Int
pub type RouteId = Int

pub type Network {
  pub title: Text? = none,
  pub readonly places: List<Place> = [],
  pub readonly corridors: List<Corridor> = [],  // only those that some route uses
  pub routes: List<Route> = [],
  pub pins: Pins = Map(),  // what the corridors' pins ask of their chains
}
  // Each corridor is an arm of two different places.
  claim every id, corridor in @corridors {
    0 <= corridor.from < @places.size
      and 0 <= corridor.to < @places.size
      and corridor.from != corridor.to
      and is_forward(corridor.direction)
      and @places[corridor.from].arm(corridor.direction) == id
      and @places[corridor.to].arm(corridor.direction.opposite()) == id
  }

  // Each arm is a corridor that leaves its place in that direction.
  claim every at, place in @places {
    every direction: Direction {
      if place.arm(direction) is some(id) {
        0 <= id < @corridors.size and @corridors[id].leaves(at, direction)
      }
    }
  }

  // No corridor lists a route twice.
  claim every corridor in @corridors { has_no_repeats(corridor.routes) }

  // A route that stops at a place has a corridor there.
  claim every place in @places {
    every route in place.stops { comes_to(@corridors, place, route) }
  }

pub spec fn comes_to(corridors: [Corridor], place: Place, route: RouteId) -> Bool {
  any direction: Direction {
    place.arm(direction) is some(id)
      and 0 <= id < corridors.size
      and corridors[id].routes.has(route)
  }
}

pub spec fn Network.serves(self, route: RouteId, at: PlaceId) -> Bool {
  0 <= at < @places.size and comes_to(@corridors, @places[at], route)
}

pub spec fn has_no_repeats(routes: [RouteId]) -> Bool {
  every j in 0..routes.size {
    every i in 0..j { routes[i] != routes[j] }
  }
}

pub fn Network.new() -> Network { Network {} }

// A station, or a point where corridors bend or meet. A corridor that ends here is one of its arms.
pub data Place {
  id: Text,
  station_name: Text?,
  x: Int,
  y: Int,
  arms: [CorridorId?; 8] = [none; 8],  // by the direction in which they leave
  turns: List<Turn> = [],
  stops: List<RouteId> = [],
}

// A straight line with no place between its ends. Its direction is always a forward one.
pub data Corridor {
  from: PlaceId,
  to: PlaceId,
  direction: Direction,
  routes: List<RouteId> = [],
  pin: Pin? = none,
}

// What an order line asks of a corridor: these routes lie from left to right, looking along the
// corridor's direction. `line` is its number in the file.
pub data Pin { line: Int, routes: List<RouteId> }

pub spec fn Corridor.leaves(self, place: PlaceId, direction: Direction) -> Bool {
  (@from == place and @direction == direction)
    or (@to == place and @direction.opposite() == direction)
}

pub data Route { name: Text, color: Color }

// A route's way through a place, between two different arms, even if that's straight on.
pub data Turn { route: RouteId, from: Direction, to: Direction }

// Just one of each pair of opposite directions is forward.
pub fn is_forward(direction: Direction) -> Bool { Int(direction) < 4 }

pub fn Place.arm(self, direction: Direction) -> CorridorId? { @arms[Int(direction)] }

pub fn Place.arm_count(self) -> Int { @arms.count(arm => arm is not none) }

pub fn Place.is_junction(self) -> Bool { @arm_count() >= 3 }

// Whether it has these two arms and no others, as at a bend or a station along a line.
pub spec fn Place.joins_only(self, one: Direction, other: Direction) -> Bool {
  one != other and every direction: Direction {
    (@arm(direction) is not none) == (direction == one or direction == other)
  }
}

pub fn Network.add_place(edit self, take id: Text, take station_name: Text?, x: Int, y: Int) {
  @places.push(Place { id, station_name, x, y })
}

pub fn Network.add_stop(edit self, route: RouteId, at: PlaceId) {
  proved require @serves(route, at)

  @places[at].stops.push_unique(route)
}

pub fn Network.pin(edit self, id: CorridorId, take pin: Pin) { @corridors[id].pin = pin }

// Runs a route from a place to the next one in that direction.
pub fn Network.add_leg(
  edit self,
  route: RouteId,
  from: PlaceId,
  direction: Direction,
  to: PlaceId,
) {
  claim @serves(route, from) and @serves(route, to)
  claim every at in 0..@places.size {
    if (old self).serves(route, at) { @serves(route, at) }
  }

  if is_forward(direction) {
    @add_forward_leg(route, from, direction, to)
  } else {
    @add_forward_leg(route, to, direction.opposite(), from)
  }
}

fn Network.add_forward_leg(
  edit self,
  route: RouteId,
  from: PlaceId,
  direction: Direction,
  to: PlaceId,
) {
  require is_forward(direction), from != to

  // The places are neighbors, so either a corridor joins them or both of those arms are free.
  require @places[from].arm(direction) == @places[to].arm(direction.opposite())

  claim @serves(route, from) and @serves(route, to)
  claim every at in 0..@places.size {
    if (old self).serves(route, at) { @serves(route, at) }
  }

  corridor = @places[from].arm(direction) else @corridors.size
  if corridor == @corridors.size {
    @corridors.push(Corridor { from, to, direction })
    @places[from].arms[Int(direction)] = corridor
    @places[to].arms[Int(direction.opposite())] = corridor
  }

  @corridors[corridor].routes.push_unique(route)
}

// A route has one ribbon however often it goes the same way, so a repeated turn is dropped. So is
// a U-turn, where the ribbon just ends.
pub fn Network.add_turn(edit self, route: RouteId, at: PlaceId, one: Direction, other: Direction) {
  if one == other { return }
  (from, to) = if Int(one) < Int(other) { (one, other) } else { (other, one) }
  @places[at].turns.push_unique(Turn { route, from, to })
}

// Joins each ribbon that ends at a place to the rest of its route there, by the straightest turn.
// Only at a fork where the route stops is it left to end, in a mark.
pub fn Network.join_loose_ends(edit self) {
  claim @places.size == old @places.size
    and every at, place in @places { place == Place { ..(old @places)[at], turns: place.turns } }

  for at in 0..@places.size {
    // They're all chosen before any is added, since an end that another is joined to would no
    // longer seem loose.
    var joins = List<Turn>()
    for from in Direction.all {
      for route in @corridors[@places[at].arm(from) else continue].routes {
        if @way_on(@places[at], route, from) is some(to) { joins.push(Turn { route, from, to }) }
      }
    }

    for join in joins { @add_turn(join.route, at, join.from, join.to) }
  }
}

// The arm to join a route's ribbon to, if it has a loose end on this one. A tie goes to the
// corridor that was used first.
fn Network.way_on(self, place: Place, route: RouteId, arm: Direction) -> Direction? {
  if place.turns.any(turn => turn.route == route and (turn.from == arm or turn.to == arm)) {
    return none
  }

  others = Direction.all.filter(other => {
    other != arm and place.arm(other) is some(id) and @corridors[id].routes.has(route)
  })

  if others.size > 1 and place.stops.has(route) { return none }
  others.min_by(
    other => ((arm.eighths_to(other) - 4).abs(), place.arm(other) else panic("it's an arm"))
  )
}

// The ranges of x and y that hold nearly all the places in use. A few distant ones don't widen
// them, and so few are left out that there's time to compare those in pairs.
pub data Bulk { xs: (Int, Int), ys: (Int, Int) }

pub fn Network.bulk(self) -> Bulk {
  var xs = List<Int>(), ys = List<Int>()
  for place in @places {
    if place.arm_count() == 0 { continue }
    xs.push(place.x)
    ys.push(place.y)
  }

  Bulk { xs: inner_range(xs), ys: inner_range(ys) }
}

fn inner_range(take numbers: List<Int>) -> (Int, Int) {
  numbers.sort_by_int(number => number)
  left_out = numbers.size.isqrt() / 2
  (numbers[left_out], numbers[numbers.size - 1 - left_out])
}

// For each route, how many pieces it falls into. Its corridors are joined at any place that they
// share, whether or not it turns from one to the other.
pub fn Network.piece_counts(self) -> List<Int> {
  var counts = List.filled(@routes.size, 0), pieces = graph.UnionFind()
  var visits = Map<(RouteId, PlaceId), Size>()
  for corridor in @corridors {
    for route in corridor.routes {
      // Each new place starts a piece, and the corridor may then make two pieces one.
      known = visits.size
      from = copy visits.get_or_insert((route, corridor.from), visits.size)
      to = copy visits.get_or_insert((route, corridor.to), visits.size)
      counts[route] += visits.size - known - Int(pieces.union(from, to))
    }
  }

  counts
}
