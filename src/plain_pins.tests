// The plain version of order lines. It reads them from their text, and knows nothing of chains.
import ./compass { Direction }
import ./network { Network, Place, RouteId }
import ./sample_maps { crossings_at, seen_from }

fn distance(one: Place, other: Place) -> Int { (one.x - other.x).abs() + (one.y - other.y).abs() }

fn is_between(place: Place, from: Place, to: Place) -> Bool {
  (place.x - from.x) * (to.y - from.y) == (place.y - from.y) * (to.x - from.x)
    and distance(from, place) + distance(place, to) == distance(from, to)
}

// Some routes from left to right, as seen from a place.
data View { at: Int, direction: Direction, routes: List<RouteId> }

// For each corridor, what the lines that cover it ask for.
fn views(network: Network, lines: [Text]) -> List<List<View>> {
  var all = List.filled(network.corridors.size, List<View>())
  for line in lines {
    words = line.words().list()
    from = network.places.first_where(place => place.id == words[1]) else panic("it's known")
    to = network.places.first_where(place => place.id == words[2]) else panic("it's known")
    routes = words[3..].filter_map(name => network.routes.find_where(route => route.name == name))
    for id, corridor in network.corridors {
      one = network.places[corridor.from]
      other = network.places[corridor.to]
      if not is_between(one, from, to) or not is_between(other, from, to) { continue }
      all[id].push(
        if distance(from, one) < distance(from, other) {
          View { at: corridor.from, direction: corridor.direction, routes }
        } else {
          View { at: corridor.to, direction: corridor.direction.opposite(), routes }
        }
      )
    }
  }

  all
}

fn View.is_met(self, network: Network, lanes: [List<RouteId>]) -> Bool {
  seen_from(network, lanes, @at, @direction).filter(route => @routes.has(route)) == @routes
}

pub fn are_obeyed(network: Network, lines: [Text], lanes: [List<RouteId>]) -> Bool {
  views(network, lines).flatten().all(view => view.is_met(network, lanes))
}

fn permutations(routes: [RouteId]) -> List<List<RouteId>> {
  if routes.is_empty() { return [[]] }
  routes.flat_map(first => {
    permutations(routes.filter(route => route != first)).map(rest => [first] + rest)
  })
}

fn swaps_between_two_arms(network: Network, lanes: [List<RouteId>], at: Int) -> Bool {
  [a, b] = Direction.all.filter(way => network.places[at].arm(way) is not none) else return false
  (one, other) = (seen_from(network, lanes, at, a), seen_from(network, lanes, at, b))
  one.filter(route => other.has(route)) != other.filter(route => one.has(route)).reversed()
}

// Tries every order of each corridor from `id` on, whose lanes are still empty.
fn fewest_from(
  network: Network,
  wanted: [List<View>],
  edit lanes: List<List<RouteId>>,
  id: Int,
) -> Int? {
  if id == lanes.size {
    return List.filled_by(network.places.size, at => crossings_at(network, lanes, at).size).sum()
  }

  corridor = network.corridors[id]
  var counts = List<Int>()
  for order in permutations(corridor.routes) {
    lanes[id] = order
    if not wanted[id].all(view => view.is_met(network, lanes)) { continue }
    if [corridor.from, corridor.to].any(at => swaps_between_two_arms(network, lanes, at)) {
      continue
    }

    counts.push(fewest_from(network, wanted, edit lanes, id + 1) else continue)
    if counts.has(0) { break }
  }

  lanes[id].clear()
  counts.min()
}

// The fewest crossings of any lanes that obey the lines and change order only at junctions, or none
// if no lanes do.
pub fn fewest(network: Network, lines: [Text]) -> Int? {
  var lanes = List.filled(network.corridors.size, List<RouteId>())
  fewest_from(network, views(network, lines), edit lanes, 0)
}
