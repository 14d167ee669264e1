import random
import ./bundles { Width }
import ./compass { Direction, pixel }
import ./coverage { each_point, ink_in, ink_of, spacing_for }
import ./drawing { Style, draw }
import ./layout { Layout }
import ./map_file
import ./network { Network }
import ./order
import ./placing { moved, painted_at, ribbons_of, ribbons_over }
import ./plain_painter { plain_image }
import ./png_reader { image_of }
import ./raster { Picture }
import ./sample_maps { bare_star, random_network, random_text, star_text, with_orders }
import ./samples { Patch }

expect runs_of([true, true, false, true]) == [Run { first: 0, last: 1 }, Run { first: 3, last: 3 }]
expect runs_of([false]).is_empty()

type TestWidth = Int where 2 <= it <= 9

// The parts of a place's symbol that are in front of the ribbons.
fn front_of(layout: Layout, place: Int) -> List<Shape> {
  symbol = Symbol.of(layout.hubs[place], layout.metrics) else return []
  painted_at(layout, place, (edit out) => symbol.paint(true, layout.metrics, edit out))
}

fn expect_right_marks(network: Network, width: Width) {
  spacing = spacing_for(width)
  layout = Layout(network, order.choose(network).lanes, width, 0)
  ribbons = ribbons_of(layout)
  routes = network.routes.map(route => ink_in(ribbons, route.color, spacing))
  for place in 0..layout.hubs.size {
    marks = front_of(layout, place)
    (white, whole) = (ink_in(marks, paper, spacing), ink_of(marks, spacing))
    for route, ribbon in routes {
      stops = network.places[place].stops.has(route)
      expect (place, route, white.touches(ribbon), whole.touches(ribbon))
        == (place, route, stops, stops)
    }
  }
}

test "a symbol lies on each route that stops, and touches no other" (seed: Int, width: TestWidth) {
  expect_right_marks(random_network(seed, 3, 7), width)
}

test "a symbol marks just the routes that stop, in wide bundles" {
  expect_right_marks(random_network(each(0..12), 3, 24), each(3, 4))
}

test "a symbol marks just the routes that stop, at any width" (seed: Int, width: Width) {
  expect_right_marks(random_network(seed, 3, 7), width)
}

test "a symbol marks just the routes that stop, where order lines force a poor order" (
  seed: Int,
  width: Width,
) {
  expect_right_marks(with_orders(random_text(seed, 3, 7), seed, 12).0, width)
}

test "a symbol marks just the routes that stop, where a hundred meet from all sides" {
  set_time_limit(120s)
  expect_right_marks(map_file.parse(star_text(each(0..3), 100)), each(2, 1000))
}

// What some shapes alone would paint in a picture's part of the scene.
fn plain_pixels(all: [Shape], picture: Picture) -> List<u32> {
  Picture { left, top, width, height, .. } = picture
  plain_image(all.map(shape => moved(shape, -left, -top)), width, height).pixels
}

type NeckWidth = Int where 2 <= it <= 16

test "a neck beneath the ribbons shows wherever they don't" (seed: Int, width: NeckWidth) {
  // Some more routes end short of the station, and leave their lanes empty.
  var text = star_text(seed, 12)
  for way in Direction.all[..seed.floor_mod(9)] {
    text.add("route {way.name} #0000ff {way.name} (hub)\n")
  }

  network = map_file.parse(text)
  lanes = order.choose(network).lanes
  layout = Layout(network, lanes, width, 0)
  symbol = Symbol.of(layout.hubs[0], layout.metrics) else return
  fronts = List.filled_by(layout.hubs.size, place => front_of(layout, place)).flatten()
  behind = painted_at(layout, 0, (edit out) => symbol.paint(false, layout.metrics, edit out))

  var picture = draw(network, lanes, Style { width, has_text: false })
  for neck in behind {
    box = Patch.of(neck.bounds).pixels()
    (picture.left, picture.top) = (box.left, box.top)
    (picture.width, picture.height) = (box.right + 1 - box.left, box.bottom + 1 - box.top)
    marks = plain_pixels(fronts.map(shape => Shape { ..shape, color: ink }), picture)
    (ribbons, line) = (plain_pixels(ribbons_of(layout), picture), plain_pixels([neck], picture))

    // A route's color has no red or green, so a pixel with neither is all ribbon.
    for i, color in image_of(picture).pixels {
      if marks[i] != paper { continue }
      if ribbons[i] < 256 { expect color == ribbons[i] }
      if ribbons[i] == paper and line[i] == ink { expect color == ink }
    }
  }
}

// How many points of a neck show as ink outside the marks, on a grid of 32 to a ribbon's width.
fn points_seen(layout: Layout, place: Int, symbol: Symbol, neck: Neck) -> Int {
  (metrics, alone) = (layout.metrics, Symbol { marks: [], necks: [neck] })
  own = painted_at(layout, place, (edit out) => alone.paint(neck.is_in_front, metrics, edit out))
  marks = Symbol { ..symbol, necks: [] }
  var all = painted_at(layout, place, (edit out) => marks.paint(true, metrics, edit out))
    .map(shape => Shape { ..shape, color: paper })
  all.append(front_of(layout, place))
  all.append(ribbons_over(layout, layout.hubs.map(hub => Symbol.of(hub, metrics))))
  all.append(own)

  (window, spacing) = (own.last()?.bounds else return 0, compass.to_units(metrics.width) / 32)
  var left = Set<(Int, Int)>(), seen = 0
  for shape in own {
    each_point(shape, window, spacing, (x, y) => { _ = left.add((x, y)) })
  }

  for shape in all {
    each_point(shape, window, spacing, (x, y) => {
      if not left.has((x, y)) { return }
      _ = left.swap_remove((x, y))
      seen += Int(shape.color == ink)
    })
  }

  seen
}

fn expect_necks_seen(network: Network, width: Width) {
  layout = Layout(network, order.choose(network).lanes, width, 0)
  for place, hub in layout.hubs {
    symbol = Symbol.of(hub, layout.metrics) else continue
    expect symbol.necks.size == Set.of(symbol.marks.map(mark => mark.arm)).size - 1

    // Along a straight street, the marks of two arms can stand in one row.
    if hub.fronts == [0.0, 0.0] { continue }
    for neck in symbol.necks { expect points_seen(layout, place, symbol, neck) >= 64 }
  }
}

test "some of every neck is seen" (seed: Int, width: Width) {
  expect_necks_seen(random_network(seed, 3, 5), width)
}

test "necks are seen in a crowd that order lines force into a poor order" (
  seed: Int,
  width: Width,
) {
  expect_necks_seen(with_orders(star_text(seed, 16), seed, 12).0, width)
}

// A few routes with branches go through a station or end there, mostly along one street.
test "necks are seen where routes end from both sides, or have branches" (seed: Int, width: Width) {
  var rng = random.new(seed), text = star_text(seed, rng.below(3))
  street = Direction.all[rng.below(8)]
  for _ in 0..rng.between(2, 6) {
    route = rng.below(4)
    arms = List.filled_by(2, side => street.turned(4 * side + [0, 0, 0, 0, 1, -1, 2][rng.below(7)]))
    words = [arms[0].name, if route == 0 { "(hub)" } else { "hub" }, arms[1].name]
    (first, end) = [(0, 3), (0, 3), (0, 2), (1, 3)][rng.below(4)]
    text.add("route r{route} #0000ff {words[first..end].join(" ")}\n")
  }

  expect_necks_seen(map_file.parse(text), width)
}

// The route forks on both sides of the station, so its marks are on the west and the east. It goes
// straight between them, or else by two gentle bends that overlap.
test "a neck is seen where each mark is on just one ribbon of the same route" {
  forks = "west north_west|west south_west|east north_east|east south_east"
  middle = each("west east", "west north_east|east north_west")
  var text = bare_star()
  for ends in "{forks}|{middle}".split('|') {
    text.add("route 1 #0000ff {ends.replace(" ", " hub ")}\n")
  }

  text.add("route X #00ff00 north (hub) {each("south", "south_east")}")
  expect_necks_seen(map_file.parse(text), each(2, 8, 1000))
}
