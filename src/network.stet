// A transit network: places on a grid, the corridors between them, and the routes that use those.
import ./compass { Direction }
import ./png { Color }

// Positions in a Network's lists.
pub type PlaceId = Int
pub type CorridorId = Int
pub type RouteId = Int

pub data Network {
  title: Text? = none,
  places: List<Place> = [],
  corridors: List<Corridor> = [],  // only those that some route uses
  routes: List<Route> = [],
}

// A station, or a point where corridors bend or meet. A corridor that ends here is one of its arms.
pub data Place {
  id: Text,
  station_name: Text?,
  x: Int,
  y: Int,
  arms: [CorridorId?; 8] = [none; 8],  // by the direction in which they leave
  turns: List<Turn> = [],
  stops: List<RouteId> = [],
}

// A straight line with no place between its ends. Its direction is always a forward one.
pub data Corridor { from: PlaceId, to: PlaceId, direction: Direction, routes: List<RouteId> = [] }

pub data Route { name: Text, color: Color }

// A route's way through a place, between two different arms, even if that's straight on.
pub data Turn { route: RouteId, from: Direction, to: Direction }

// Just one of each pair of opposite directions is forward.
pub fn is_forward(direction: Direction) -> Bool { Int(direction) < 4 }

pub fn Place.arm(self, direction: Direction) -> CorridorId? { @arms[Int(direction)] }

pub fn Place.arm_count(self) -> Int { @arms.count(arm => arm is not none) }

pub fn Place.is_junction(self) -> Bool { @arm_count() >= 3 }

// Runs a route from a place to the next one in that direction.
pub fn Network.add_leg(
  edit self,
  route: RouteId,
  from: PlaceId,
  direction: Direction,
  to: PlaceId,
) {
  if not is_forward(direction) { return @add_leg(route, to, direction.opposite(), from) }
  corridor = @places[from].arm(direction) else @corridors.size
  if corridor == @corridors.size {
    @corridors.push(Corridor { from, to, direction })
    @places[from].arms[Int(direction)] = corridor
    @places[to].arms[Int(direction.opposite())] = corridor
  }

  @corridors[corridor].routes.push_unique(route)
}

// A route has one ribbon however often it goes the same way, so a repeated turn is dropped. So is
// a U-turn, where the ribbon just ends.
pub fn Place.add_turn(edit self, route: RouteId, one: Direction, other: Direction) {
  if one == other { return }
  (from, to) = if Int(one) < Int(other) { (one, other) } else { (other, one) }
  @turns.push_unique(Turn { route, from, to })
}
