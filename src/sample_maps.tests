// Random networks for tests, and plain ways to look at their lanes.
import random
import ./compass { Direction }
import ./map_file
import ./network { Network, Place, RouteId }

// Routes wander over a small grid, so they meet often and at every angle. Some pass stations, close
// loops, come back the way they went, or have a branch. Route i has the color i + 1.
pub fn random_text(seed: Int, side: Int, route_count: Int) -> Text {
  var rng = random.new(seed), text = ""
  for i in 0..side * side {
    text.add("{if rng.chance(0.6) { "station" } else { "point" }} p{i} {i % side} {i / side}\n")
  }

  var paths = List<List<Int>>()
  for line in 0..route_count + rng.below(2) {
    // Following part of an earlier route makes wide bundles likely.
    var path: List<Int> = [rng.below(side * side)]
    if rng.chance(0.6) and rng.choice(paths) is some(earlier) {
      start = rng.below(earlier.size - 1)
      path = copy earlier[start..].first_items(2 + rng.below(4))
    }

    length = max(path.size + rng.below(2 * side), 2)
    var direction = Direction.all[rng.below(8)]
    while path.size < length {
      if rng.chance(0.5) { direction = direction.turned(rng.between(-3, 3)) }
      at = path[path.size - 1]
      (x, y) = (at % side + direction.dx, at / side + direction.dy)
      if 0 <= x < side and 0 <= y < side { path.push(y * side + x) }
    }

    route = line % route_count
    stops = path.map(at => if rng.chance(0.7) { "p{at}" } else { "(p{at})" })
    text.add("corridor {path.map(at => "p{at}").join(" ")}\n")
    text.add("route {route} #{(route + 1).hex(6)} {stops.join(" ")}\n")
    paths.push(path)
  }

  text
}

pub fn random_network(seed: Int, side: Int, route_count: Int) -> Network {
  map_file.parse(random_text(seed, side, route_count))
}

// Routes run along parts of the eight corridors around a block, often in two pieces. So they make a
// ring or some streets, and spurs at up to two of its corners may add junctions.
pub fn block_text(seed: Int, route_count: Int) -> Text {
  var rng = random.new(seed), text = "point s1 2 2\npoint s5 -2 -2\n"
  for i, way in Direction.all { text.add("station p{i} {way.dx} {way.dy}\n") }
  text.add("corridor s1 p1 p3 p5 p7 p1\ncorridor s5 p5\n")

  spurs = [1, 5][..rng.below(3)]
  for line in 0..rng.between(route_count, 2 * route_count) {
    (first, length) = (rng.below(8), rng.between(1, 8))
    var path = List.filled_by(length + 1, i => "p{(first + i) % 8}")
    last = (first + length) % 8
    if spurs.has(first) { path.insert(0, "s{first}") }
    if spurs.has(last) { path.push("s{last}") }
    route = line % route_count
    text.add("route {route} #{(route + 1).hex(6)} {path.join(" ")}\n")
  }

  text
}

// Up to this many order lines. They may clash, but have no other mistake.
pub fn order_lines(network: Network, seed: Int, most: Int) -> List<Text> {
  var rng = random.new(seed), lines = List<Text>(), covered = Set<Int>()
  for _ in 0..most {
    id = rng.below(network.corridors.size)
    first = network.corridors[id]
    if first.routes.size < 2 or not covered.add(id) { continue }
    var routes = copy first.routes, ends = [first.from, first.to]
    rng.shuffle(edit routes)
    routes.truncate(rng.between(2, routes.size))
    while network.places[ends[1]].arm(first.direction) is some(next)
        and routes.all(route => network.corridors[next].routes.has(route))
        and rng.chance(0.5)
        and covered.add(next) {
      ends[1] = network.corridors[next].to
    }

    rng.shuffle(edit ends)
    names = ends.map(at => network.places[at].id) + routes.map(route => network.routes[route].name)
    lines.push("order {names.join(" ")}")
  }

  lines
}

// A map with some order lines that don't clash, and those lines.
pub fn with_orders(text: Str, seed: Int, most: Int) -> (Network, List<Text>) {
  var lines = order_lines(map_file.parse(text), seed, most)
  loop {
    network = map_file.parse("{lines.join("\n")}\n{text}") catch mistake {
      expect mistake.message.ends_with("where there's no junction")
      _ = lines.remove(mistake.line - 1)
      continue
    }

    return (network, lines)
  }
}

const city_side = 6

// The cells that a route of a city could pass, and whether it would stop at each.
fn city_path(edit rng: random.Rng) -> List<(Int, Bool)> {
  var path: List<(Int, Bool)> = [(rng.below(city_side * city_side), true)]
  var direction = Direction.all[rng.below(8)]
  while path.size < 7 {
    if rng.chance(0.3) { direction = direction.turned(rng.between(-3, 3)) }
    at = path[path.size - 1].0
    (x, y) = (at % city_side + direction.dx, at / city_side + direction.dy)
    if 0 <= x < city_side and 0 <= y < city_side { path.push((y * city_side + x, rng.chance(0.5))) }
  }

  path
}

// One of a city's plans. From one to the next, routes come and go, are cut short and change their
// stops, and stations trade places. `wording` only changes how it's written: its colors, the order
// of its lines, their directions, where they're split, and which other places are on them.
pub fn plan_text(city: Int, plan: Int, wording: Int = 0) -> Text {
  var shared = random.new(city), rng = random.new(plan), words = random.new(wording)
  var ids = List.filled_by(city_side * city_side, cell => "p{cell}")
  for _ in 0..rng.below(6) { ids.swap(rng.below(ids.size), rng.below(ids.size)) }

  var lines = List<Text>(), stations = Set<Int>(), listed = Set<Int>()
  for route in 0..5 {
    var path = city_path(edit shared)
    if route > 0 and rng.chance(0.2) { continue }
    if rng.chance(0.4) { path = copy path[rng.below(3)..path.size - rng.below(3)] }
    if rng.chance(0.3) { path[rng.below(path.size)].1 = rng.chance(0.5) }
    if words.chance(0.5) { path.reverse() }

    (color, split) = (words.between(1, 99).hex(6), words.below(path.size))
    for part in [path[..=split], path[split..]] {
      if part.size < 2 { continue }
      var kept = List<(Int, Bool)>()
      for i, (cell, stops) in part {
        is_straight = 0 < i < part.size - 1 and part[i - 1].0 + part[i + 1].0 == 2 * cell
        if stops { _ = stations.add(cell) }
        if stops or not is_straight or words.chance(0.3) { kept.push((cell, stops)) }
      }

      listed.extend(kept.map(each => each.0))
      named = kept.map(((cell, stops)) => if stops { ids[cell] } else { "({ids[cell]})" })
      lines.push("corridor {kept.map(each => ids[each.0]).join(" ")}")
      lines.push("route {route} #{color} {named.join(" ")}")
    }
  }

  for cell, id in ids {
    if not listed.has(cell) and words.chance(0.7) { continue }
    kind = if stations.has(cell) or words.chance(0.5) { "station" } else { "point" }
    lines.push("{kind} {id} {cell % city_side - 3} {cell / city_side - 2}")
  }

  words.shuffle(edit lines)
  lines.join("\n") + "\n"
}

// A few words, of letters that reach high and low, with uneven spaces between them.
pub fn random_name(edit rng: random.Rng) -> Text {
  letters = ["a", "i", "W", "g", "j", "|", "(", "é", "e\u{301}", "Å", "Ế", "ą", "東"]
  var name = ""
  for word in 0..rng.between(1, 6) {
    if word > 0 {
      name.add([" ", " ", " ", "  ", "\t", "\u{a0}"][rng.below(6)])
    }

    choices = if rng.chance(0.5) { letters.size } else { letters.count(each => each.is_ascii()) }
    for _ in 0..rng.between(1, if rng.chance(0.1) { 20 } else { 9 }) {
      name.add(letters[rng.below(choices)])
    }
  }

  name
}

// Gives about half of a random map's stations a random name, which is often long enough to wrap.
pub fn with_names(text: Str, seed: Int) -> Text {
  var rng = random.new(seed), named = ""
  for line in text.lines() {
    is_named = line.starts_with("station") and rng.chance(0.5)
    named.add(if is_named { "{line} {random_name(edit rng)}\n" } else { "{line}\n" })
  }

  named
}

// A map with no routes. A corridor leaves the place `hub` in each direction, to an end whose id is
// that direction. The hub and the ends are each a "station" or a "point".
pub fn bare_star(
  hub: Str = "station",
  ends: Str = "station",
  hub_name: Str = "",
  end_prefix: Str? = none,
) -> Text {
  var text = "{hub} hub 0 0 {hub_name}\n"
  for way in Direction.all {
    name = end_prefix.map(prefix => "{prefix} {way.name}") else ""
    text.add("{ends} {way.name} {way.dx} {way.dy} {name}\ncorridor hub {way.name}\n")
  }

  text
}

// Every route goes through one station that has all eight arms, and about half of them stop there.
pub fn star_text(seed: Int, route_count: Int) -> Text {
  var rng = random.new(seed), text = bare_star()
  for route in 0..route_count {
    from = Direction.all[rng.below(8)]
    (hub, to) = (if rng.chance(0.5) { "hub" } else { "(hub)" }, from.turned(rng.between(1, 7)))
    text.add("route {route} #{(route + 1).hex(6)} {from.name} {hub} {to.name}\n")
  }

  text
}

// The routes on an arm from left to right, as seen from the place.
pub fn seen_from(
  network: Network,
  lanes: [List<RouteId>],
  at: Int,
  direction: Direction,
) -> List<RouteId> {
  corridor = network.places[at].arm(direction) else return []
  if network.corridors[corridor].from == at { lanes[corridor] } else { lanes[corridor].reversed() }
}

// Walking clockwise around a place, two turns cross if their ends alternate. Returns the routes of
// each two that do.
pub fn crossings_at(network: Network, lanes: [List<RouteId>], at: Int) -> List<(RouteId, RouteId)> {
  var around = List<(Direction, RouteId)>(), crossings = List<(RouteId, RouteId)>()
  for direction in Direction.all {
    for route in seen_from(network, lanes, at, direction) { around.push((direction, route)) }
  }

  turns = network.places[at].turns
  for a in turns {
    for b in turns {
      if a.route >= b.route { continue }
      ends = [(a.from, a.route), (a.to, a.route), (b.from, b.route), (b.to, b.route)]
      met = around.filter(end => ends.has(end))
      if met[0].1 == met[2].1 { crossings.push((a.route, b.route)) }
    }
  }

  crossings
}

// Checks that each corridor has a lane for each of its routes, and that two routes which are on
// both sides of a place with two arms stay on the same sides of each other.
pub fn expect_changes_only_at_junctions(network: Network, lanes: [List<RouteId>]) {
  for id, corridor in network.corridors { expect lanes[id].sorted() == corridor.routes.sorted() }
  for at in 0..network.places.size {
    arms = Direction.all.map(way => seen_from(network, lanes, at, way)).filter(arm => arm.size > 0)
    [one, other] = arms else continue
    expect one.filter(route => other.has(route)) == other.filter(route => one.has(route)).reversed()
  }
}
