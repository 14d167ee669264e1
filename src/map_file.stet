// Reads a network from the text format that README.md describes.
import ./chains
import ./compass { Direction, direction_of }
import ./network { Network, Pin, Place, PlaceId, Route, RouteId, is_forward }
import ./pins { Pins }
import ./png { Color }

pub data Mistake { line: Int, message: Text }

// A line of the file that isn't blank or a comment. Its first word is the keyword.
data FileLine { number: Int, text: Str, words: List<Str> }

fn FileLine.mistake(self, take message: Text) -> Mistake { Mistake { line: @number, message } }

// Returns the text after the first `count` words, with its spaces as they were written.
fn FileLine.rest(self, count: Int) -> Str {
  var rest = @text.trim()
  for word in @words[..count] { rest = rest[word.size..].trim_start() }
  rest
}

type Reader {
  network: Network = Network(),
  place_ids: Map<Text, PlaceId> = Map(),
  route_ids: Map<Text, RouteId> = Map(),
  positions: Map<(Int, Int), PlaceId> = Map(),
  neighbors: List<[PlaceId?; 8]> = [],  // the nearest place in each direction from each place
  has_corridor: List<[Bool; 8]> = [],   // whether a corridor leads to that neighbor
}
  // Each id names one place, and can't be mistaken for one in parentheses.
  claim every id, at in @place_ids {
    0 <= at < @network.places.size and @network.places[at].id == id
  }
  claim every at, place in @network.places {
    @place_ids.get(place.id) == at and not place.id.starts_with("(")
  }

  // Each name is that of one route.
  claim every name, id in @route_ids {
    0 <= id < @network.routes.size and @network.routes[id].name == name
  }
  claim every id, route in @network.routes { @route_ids.get(route.name) == id }

  claim every route in @network.routes { can_be_seen(route.color) }

// Whether its red, green or blue is below f0.
spec fn can_be_seen(color: Color) -> Bool {
  color / 0x1_0000 % 0x100 < 0xf0 or color / 0x100 % 0x100 < 0xf0 or color % 0x100 < 0xf0
}

spec fn lines_of(file: [u8]) -> [[u8]] { (file.strip_prefix("\u{feff}") else file).parts('\n') }

// Whether a line starts with this keyword and name.
spec fn declares(line: [u8], keyword: Str, name: [u8]) -> Bool {
  words = line.word_list()
  words.size >= 2 and words[0] == keyword.bytes and words[1] == name
}

// Whether it's one of a route's lines, and has a place's id as a word, so not in parentheses.
spec fn lists(line: [u8], route: Str, place: Str) -> Bool {
  declares(line, "route", route.bytes)
    and line.word_list().size > 3
    and line.word_list()[3..].has(place.bytes)
}

// Whether the stations are just those that these lines declare.
spec fn has_stations(places: [Place], lines: [[u8]]) -> Bool {
  (every place in places {
    (place.station_name is not none)
      == any line in lines { declares(line, "station", place.id.bytes) }
  })
    and every line in lines {
      if line.word_list().first() == "station".bytes {
        any place in places { declares(line, "station", place.id.bytes) }
      }
    }
}

// Whether `routes` has all the route lines among these lines, and no others.
spec fn are_route_lines(routes: [FileLine], lines: [[u8]]) -> Bool {
  (every route in routes {
    1 <= route.number <= lines.size
      and route.words.map(word => word.bytes) == lines[route.number - 1].word_list()
      and route.words.first() == "route"
  })
    and every i, line in lines {
      if line.word_list().first() == "route".bytes {
        any route in routes { route.number == i + 1 }
      }
    }
}

pub fn parse(file: [u8]) -> Network fails Mistake {
  // A route stops at just those stations that one of its lines lists without parentheses.
  claim if succeeds {
    every place in result.places {
      not place.id.starts_with("(") and every id, route in result.routes {
        place.stops.has(id)
          == (place.station_name is not none
            and any line in lines_of(file) { lists(line, route.name, place.id) })
      }
    }
  }

  // No station or route is lost, and a point never becomes a station.
  claim if succeeds { has_stations(result.places, lines_of(file)) }
  claim if succeeds {
    every line in lines_of(file) {
      if line.word_list().first() == "route".bytes {
        any route in result.routes { declares(line, "route", route.name.bytes) }
      }
    }
  }

  // Every route can be told from the white paper.
  claim if succeeds {
    every route in result.routes { can_be_seen(route.color) }
  }

  var reader = Reader {}
  var corridors = List<FileLine>()
  var routes = List<FileLine>()
  var orders = List<FileLine>()
  var number = 0
  for bytes in (file.strip_prefix("\u{feff}") else file).split('\n') {
    invariant 0 <= number <= lines_of(file).size and _rest.remaining() == lines_of(file)[number..]
    invariant has_stations(reader.network.places, lines_of(file)[..number])
    invariant are_route_lines(routes, lines_of(file)[..number])
    invariant every place in reader.network.places { place.stops.is_empty() }

    number += 1
    text = bytes.utf8() else fail Mistake { line: number, message: "this line isn't UTF-8" }
    line = FileLine { number, text, words: text.words().list() }
    keyword = line.words.first() else continue
    match keyword {
      "title" => reader.add_title(line)
      "station" | "point" => reader.add_place(line)
      "corridor" => corridors.push(line)
      "route" => routes.push(line)
      "order" => orders.push(line)
      _ if keyword.starts_with("#") => {}
      else =>
        fail line.mistake("expected title, station, point, corridor, route or order, not {keyword}")
    }
  }

  // Lines can come in any order, so the corridors wait for all the places, and the routes for them.
  reader.find_neighbors()
  for line in corridors { reader.add_corridor(line) }
  reader.add_routes(routes)
  if routes.is_empty() {
    // A newline at the very end doesn't start another line.
    last = if file.ends_with("\n") { number - 1 } else { number }
    fail Mistake { line: last, message: "the map has no routes" }
  }

  for line in orders { reader.add_order(line) }
  if not orders.is_empty() { reader.network.pins = find_pins(reader.network) }

  var network = take reader.network
  network.join_loose_ends()
  network
}

fn Reader.add_title(edit self, line: FileLine) {
  if line.words.size < 2 { fail line.mistake("expected: title TEXT") }
  if @network.title is not none { fail line.mistake("the map already has a title") }
  @network.title = line.rest(1)
}

fn coordinate(line: FileLine, word: Str) -> Int {
  number = word.to_int() else fail line.mistake("{word} isn't a whole number")
  i32.of(number) else fail line.mistake("{word} is too far from 0 to be a coordinate")
}

fn Reader.add_place(edit self, line: FileLine) {
  is_station = line.words[0] == "station"
  if is_station and line.words.size < 4 { fail line.mistake("expected: station ID X Y [NAME]") }
  if not is_station and line.words.size != 4 { fail line.mistake("expected: point ID X Y") }

  id = line.words[1]
  if id.starts_with("(") { fail line.mistake("an id can't start with a parenthesis") }
  if @place_ids.has(id) { fail line.mistake("there's already a place called {id}") }
  (x, y) = (coordinate(line, line.words[2]), coordinate(line, line.words[3]))
  if @positions.get((x, y)) is some(other) {
    fail line.mistake("{id} is at the same position as {@network.places[other].id}")
  }

  name = if line.words.size > 4 { line.rest(4) } else { id }
  @place_ids[id] = @network.places.size
  @positions[(x, y)] = @network.places.size
  @network.add_place(id, if is_station { name } else { none }, x, y)
}

fn Reader.find_neighbors(edit self) {
  places = @network.places
  @neighbors = List.filled(places.size, [none; 8])
  @has_corridor = List.filled(places.size, [false; 8])
  for direction in Direction.all[..4] {
    var sorted = List.filled_by(places.size, id => {
      (x, y) = (places[id].x, places[id].y)
      (direction.right().measure(x, y), direction.measure(x, y), id)
    })

    sorted.sort()
    for i in 1..sorted.size {
      ((across, _, behind), (next_across, _, ahead)) = (sorted[i - 1], sorted[i])
      if across != next_across { continue }
      @neighbors[behind][Int(direction)] = ahead
      @neighbors[ahead][Int(direction.opposite())] = behind
    }
  }
}

fn Reader.place(self, line: FileLine, id: Str) -> PlaceId {
  @place_ids.get(id) else fail line.mistake("there's no station or point called {id}")
}

// A step from a place to its neighbor.
data Leg { from: PlaceId, direction: Direction, to: PlaceId }

spec fn reach(legs: [Leg], at: PlaceId) -> Bool {
  any leg in legs { leg.from == at or leg.to == at }
}

// Splits the straight line between two places at each other place that it passes.
fn Reader.legs(self, line: FileLine, from: PlaceId, to: PlaceId) -> List<Leg> {
  claim if succeeds { reach(result, from) and reach(result, to) }

  start = @network.places[from]
  end = @network.places[to]
  if from == to { fail line.mistake("{start.id} is listed twice in a row") }
  direction = direction_of(end.x - start.x, end.y - start.y)
    else fail line.mistake("{start.id} to {end.id} isn't horizontal, vertical or diagonal")

  var legs = List<Leg>(), at = from
  while at != to {
    invariant if legs.is_empty() {
      at == from
    } else {
      legs[0].from == from and legs[legs.size - 1].to == at
    }

    next = @neighbors[at][Int(direction)] else panic("the last place is still ahead")
    legs.push(Leg { from: at, direction, to: next })
    at = next
  }

  legs
}

fn Reader.add_corridor(edit self, line: FileLine) {
  if line.words.size < 3 { fail line.mistake("expected: corridor PLACE PLACE...") }
  places = line.words[1..].map(id => @place(line, id))
  for i in 1..places.size {
    for leg in @legs(line, places[i - 1], places[i]) {
      @has_corridor[leg.from][Int(leg.direction)] = true
      @has_corridor[leg.to][Int(leg.direction.opposite())] = true
    }
  }
}

fn Reader.describe(self, leg: Leg) -> Text {
  "corridor from {@network.places[leg.from].id} to {@network.places[leg.to].id}"
}

fn Reader.check_corridor(self, line: FileLine, leg: Leg) {
  if not @has_corridor[leg.from][Int(leg.direction)] {
    fail line.mistake("there's no {@describe(leg)}")
  }
}

fn parse_color(word: Str) -> Color? {
  digits = try word.strip_prefix("#")
  if digits.size != 6 { return none }
  u32(try digits.parse_digits(16))
}

// Whether it's too near to the white of the paper.
fn is_too_pale(color: Color) -> Bool { color.be_bytes()[1..].all(part => part >= 0xf0) }

// Finds the route that a line names, or else adds it. A second line for a route is a branch.
fn Reader.route(edit self, line: FileLine) -> RouteId {
  name = line.words[1]
  color = parse_color(line.words[2])
    else fail line.mistake("expected a color such as #e4002b, not {line.words[2]}")
  if is_too_pale(color) { fail line.mistake("{line.words[2]} is too pale to see") }
  route = copy @route_ids.get_or_insert(name, @network.routes.size)
  if route == @network.routes.size { @network.routes.push(Route { name, color }) }
  if @network.routes[route].color != color {
    fail line.mistake("route {name} already has another color")
  }

  route
}

// Whether a route's line lists a place as it is, with no parentheses.
spec fn FileLine.lists(self, route: Str, place: Str) -> Bool {
  @words.size > 3 and @words[1] == route and @words[3..].has(place)
}

// Whether each route stops at just those stations that these lines list for it.
spec fn stops_as_listed(network: Network, lines: [FileLine]) -> Bool {
  (every line in lines {
    line.words.size > 3 and any route in network.routes { route.name == line.words[1] }
  })
    and every place in network.places {
      (every id in place.stops { 0 <= id < network.routes.size })
        and every id, route in network.routes {
          place.stops.has(id)
            == (place.station_name is not none
              and any line in lines { line.lists(route.name, place.id) })
        }
    }
}

fn Reader.add_routes(edit self, lines: [FileLine]) {
  proved require every place in @network.places { place.stops.is_empty() }
  claim if succeeds { stops_as_listed(@network, lines) }
  claim are_the_same_places(@network.places, old @network.places)

  for done, line in lines {
    invariant stops_as_listed(@network, lines[..done])

    @add_route(line)
  }
}

spec fn are_the_same_places(after: [Place], before: [Place]) -> Bool {
  after.size == before.size and every at, place in after {
    place.id == before[at].id and place.station_name == before[at].station_name
  }
}

fn Reader.add_route(edit self, line: FileLine) {
  claim are_the_same_places(@network.places, old @network.places)
  claim @network.routes.size >= old @network.routes.size
    and every id, route in old @network.routes { @network.routes[id] == route }
  claim every id in old @network.routes.size..@network.routes.size {
    line.words.size > 3 and @network.routes[id].name == line.words[1]
  }

  claim if succeeds {
    line.words.size > 3
      and @route_ids.get(line.words[1]) is some(route)
      and every at, place in @network.places {
        every id: RouteId {
          place.stops.has(id)
            == ((old @network.places)[at].stops.has(id)
              or (id == route and place.station_name is not none and line.words[3..].has(place.id)))
        }
      }
  }

  if line.words.size < 5 {
    fail line.mistake("expected: route NAME #RRGGBB PLACE PLACE...")
  }

  route = @route(line)
  @add_legs(line, route, @route_legs(line))
  @add_stops(route, line.words[3..])
}

fn Reader.route_legs(self, line: FileLine) -> List<Leg> {
  proved require line.words.size >= 5
  claim if succeeds {
    every word in line.words[3..] {
      if @place_ids.get(word) is some(at) { reach(result, at) }
    }
  }

  var legs = List<Leg>(), last: PlaceId? = none
  for done, word in line.words[3..] {
    invariant (last is none) == (done == 0)
    invariant every i in 0..done {
      if @place_ids.get(line.words[3 + i]) is some(at) {
        if done == 1 { last == at } else { reach(legs, at) }
      }
    }

    id = @place(line, word.strip_prefix("(")?.strip_suffix(")") else word)
    if last is some(previous) { legs.append(@legs(line, previous, id)) }
    last = id
  }

  legs
}

fn Reader.add_legs(edit self, line: FileLine, route: RouteId, legs: [Leg]) {
  claim if succeeds {
    every leg in legs {
      @network.serves(route, leg.from) and @network.serves(route, leg.to)
    }
  }

  claim are_the_same_places(@network.places, old @network.places)
  claim every at, place in @network.places { place.stops == (old @network.places)[at].stops }
  claim @network.routes == old @network.routes

  for i, leg in legs {
    @check_corridor(line, leg)

    // The last leg leads on to the first if the route is a loop.
    @network.add_leg(route, leg.from, leg.direction, leg.to)
    next = legs[(i + 1) % legs.size]
    if next.from == leg.to {
      @network.add_turn(route, leg.to, leg.direction.opposite(), next.direction)
    }
  }
}

// A word in parentheses is no place's id, so the route passes through there.
fn Reader.add_stops(edit self, route: RouteId, words: [Str]) {
  proved require every word in words {
    if @place_ids.get(word) is some(at) { @network.serves(route, at) }
  }

  claim are_the_same_places(@network.places, old @network.places)
  claim @network.routes == old @network.routes
  claim every at, place in @network.places {
    every id: RouteId {
      place.stops.has(id)
        == ((old @network.places)[at].stops.has(id)
          or (id == route and place.station_name is not none and words.has(place.id)))
    }
  }

  for done, word in words {
    invariant every at, place in @network.places {
      every id: RouteId {
        place.stops.has(id)
          == ((old @network.places)[at].stops.has(id)
            or (id == route and place.station_name is not none and words[..done].has(place.id)))
      }
    }

    if @place_ids.get(word) is some(at) and @network.places[at].station_name is not none {
      @network.add_stop(route, at)
    }
  }
}

fn Reader.add_order(edit self, line: FileLine) {
  if line.words.size < 5 {
    fail line.mistake("expected: order PLACE PLACE ROUTE ROUTE...")
  }

  var names = Set<Text>()
  for name in line.words[3..] {
    if not names.add(name) { fail line.mistake("route {name} is listed twice") }
  }

  (from, to) = (@place(line, line.words[1]), @place(line, line.words[2]))
  routes = line.words[3..].map(name => {
    @route_ids.get(name) else fail line.mistake("there's no route called {name}")
  })

  legs = @legs(line, from, to)
  for leg in legs { @check_corridor(line, leg) }
  for leg in legs { @pin(line, leg, routes) }
}

// `routes` go from left to right, looking along the leg.
fn Reader.pin(edit self, line: FileLine, leg: Leg, routes: [RouteId]) {
  id = @network.places[leg.from].arm(leg.direction)
    else fail line.mistake("no route uses the {@describe(leg)}")
  for route in routes {
    if not @network.corridors[id].routes.has(route) {
      fail line.mistake("route {@network.routes[route].name} doesn't use the {@describe(leg)}")
    }
  }

  if @network.corridors[id].pin is some(earlier) {
    fail line.mistake("line {earlier.line} already orders the {@describe(leg)}")
  }

  var pin = Pin { line: line.number, routes }
  if not is_forward(leg.direction) { pin.routes.reverse() }
  @network.pin(id, pin)
}

// Routes change order only at junctions, whatever the order lines ask.
fn find_pins(network: Network) -> Pins {
  pins.find(network, chains.find(network)) catch pins.Clash { line, earlier } {
    message = "with line {earlier}, this makes routes change order where there's no junction"
    fail Mistake { line, message }
  }
}
