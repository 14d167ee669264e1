// What a proposal changes. Routes are matched by name, and stations by id.
import ./ground { GridLine, is_served_by }
import ./network { Network, Place, RouteId }

// How a route that's in both maps differs. The stops are ids.
data Difference { is_rerouted: Bool, gained: List<Str>, lost: List<Str> }

spec fn stops_at(places: [Place], route: RouteId, id: Str) -> Bool {
  any place in places { place.id == id and place.stops.has(route) }
}

spec fn Difference.is_true(
  self,
  base: Network,
  before: RouteId,
  proposal: Network,
  after: RouteId,
) -> Bool {
  @is_rerouted == (any line: GridLine {
    any at: Int {
      is_served_by(base, before, line, at) != is_served_by(proposal, after, line, at)
    }
  })
    and every id: Str {
      @gained.has(id)
          == (stops_at(proposal.places, after, id) and not stops_at(base.places, before, id))
        and @lost.has(id)
          == (stops_at(base.places, before, id) and not stops_at(proposal.places, after, id))
    }
}

// For each route, the ids of its stops in the order that they're declared.
fn stops_of_each_route(network: Network) -> List<List<Str>> {
  claim result.size == network.routes.size
  claim every route, ids in result {
    every id: Str { ids.has(id) == stops_at(network.places, route, id) }
  }

  var stops = List.filled(network.routes.size, List<Str>())
  for place in network.places { add_stop(place, edit stops) }

  stops
}

fn add_stop(place: Place, edit stops: List<List<Str>>) {
  from place

  claim stops.size == old stops.size
  claim every route, ids in stops {
    every id: Str {
      ids.has(id) == ((old stops)[route].has(id) or (id == place.id and place.stops.has(route)))
    }
  }

  for stopping in place.stops { stops[stopping].push(place.id) }
}

fn missing_from(others: [Str], ids: [Str]) -> List<Str> {
  claim every id: Str { result.has(id) == (ids.has(id) and not others.has(id)) }

  known = Set.of(others)
  ids.filter(id => not known.has(id))
}

// For each of the base's routes, how it differs, or none if it's been removed.
fn differences(base: Network, proposal: Network) -> List<Difference?> {
  claim result.size == base.routes.size
  claim every before, route in base.routes {
    match result[before] {
      some(difference) => any after, other in proposal.routes {
        other.name == route.name and difference.is_true(base, before, proposal, after)
      }
      none => every other in proposal.routes { other.name != route.name }
    }
  }

  (old_ground, new_ground) = (ground.of_each_route(base), ground.of_each_route(proposal))
  (old_stops, new_stops) = (stops_of_each_route(base), stops_of_each_route(proposal))
  var by_name = Map<Str, RouteId>()
  for id, route in proposal.routes {
    invariant every name, known in by_name {
      0 <= known < id and proposal.routes[known].name == name
    }

    invariant every known in 0..id { by_name.has(proposal.routes[known].name) }

    by_name[route.name] = id
  }

  List.filled_by(base.routes.size, before => {
    after = try by_name.get(base.routes[before].name)
    Difference {
      is_rerouted: old_ground[before].differs_from(new_ground[after]),
      gained: missing_from(old_stops[before], new_stops[after]),
      lost: missing_from(new_stops[after], old_stops[before]),
    }
  })
}

fn route_names(network: Network) -> List<Str> { network.routes.map(route => route.name[..]) }

// The position of each station where some route stops, in the order that they're declared.
fn open_stations(network: Network) -> Map<Str, (Int, Int)> {
  var open = Map<Str, (Int, Int)>()
  for place in network.places {
    if not place.stops.is_empty() { open[place.id] = (place.x, place.y) }
  }

  open
}

fn add_ids(heading: Str, ids: [Str], edit lines: List<Text>) {
  if not ids.is_empty() { lines.push("{heading}: {ids.join(" ")}") }
}

// The lines to print about a proposal.
pub fn describe(base: Network, proposal: Network) -> List<Text> {
  var lines = List<Text>()
  for id, difference in differences(base, proposal) {
    route = "route {base.routes[id].name}"
    some(Difference { is_rerouted, gained, lost }) = difference else {
      lines.push("{route} removed")
      continue
    }

    if is_rerouted { lines.push("{route} rerouted") }
    add_ids("{route} gains stops", gained, edit lines)
    add_ids("{route} loses stops", lost, edit lines)
  }

  for name in missing_from(route_names(base), route_names(proposal)) {
    lines.push("route {name} added")
  }

  (before, after) = (open_stations(base), open_stations(proposal))
  moved =
    after.filter_map((id, at) => if before.get(id) is some(was) and was != at { id } else { none })
  add_ids("stations opened", missing_from(before.keys(), after.keys()), edit lines)
  add_ids("stations closed", missing_from(after.keys(), before.keys()), edit lines)
  add_ids("stations moved", moved, edit lines)
  if lines.is_empty() { ["no changes"] } else { lines }
}
