import ./bundles { Width }
import ./compass { Direction }
import ./coverage { ink_in, ink_of, spacing_for }
import ./drawing { Style, draw }
import ./layout { Layout }
import ./map_file
import ./network { Network }
import ./order
import ./placing { moved, painted_at, ribbons_of }
import ./plain_painter { plain_image }
import ./png_reader { image_of }
import ./raster { Picture }
import ./sample_maps { random_network, random_text, star_text, with_orders }
import ./samples { Patch }

expect runs_of([true, true, false, true]) == [Run { first: 0, last: 1 }, Run { first: 3, last: 3 }]
expect runs_of([false]).is_empty()

type TestWidth = Int where 2 <= it <= 9

// The parts of a place's symbol that are in front of the ribbons.
fn front_of(layout: Layout, place: Int) -> List<Shape> {
  symbol = Symbol.of(layout.hubs[place], layout.metrics) else return []
  painted_at(layout, place, (edit out) => symbol.paint(true, layout.metrics, edit out))
}

fn expect_right_marks(network: Network, width: Width) {
  spacing = spacing_for(width)
  layout = Layout(network, order.choose(network).lanes, width, 0)
  ribbons = ribbons_of(layout)
  routes = network.routes.map(route => ink_in(ribbons, route.color, spacing))
  for place in 0..layout.hubs.size {
    marks = front_of(layout, place)
    (white, whole) = (ink_in(marks, paper, spacing), ink_of(marks, spacing))
    for route, ribbon in routes {
      stops = network.places[place].stops.has(route)
      expect (place, route, white.touches(ribbon), whole.touches(ribbon))
        == (place, route, stops, stops)
    }
  }
}

test "a symbol lies on each route that stops, and touches no other" (seed: Int, width: TestWidth) {
  expect_right_marks(random_network(seed, 3, 7), width)
}

test "so it does in wide bundles" {
  expect_right_marks(random_network(each(0..12), 3, 24), each(3, 4))
}

test "so it does at any width" (seed: Int, width: Width) {
  expect_right_marks(random_network(seed, 3, 7), width)
}

test "so it does where order lines force a poor order" (seed: Int, width: Width) {
  expect_right_marks(with_orders(random_text(seed, 3, 7), seed, 12).0, width)
}

test "so it does where a hundred routes meet from all sides" {
  set_time_limit(120s)
  expect_right_marks(map_file.parse(star_text(each(0..3), 100)), each(2, 1000))
}

// What some shapes alone would paint in a picture's part of the scene.
fn plain_pixels(all: [Shape], picture: Picture) -> List<u32> {
  Picture { left, top, width, height, .. } = picture
  plain_image(all.map(shape => moved(shape, -left, -top)), width, height).pixels
}

type NeckWidth = Int where 2 <= it <= 16

test "a neck beneath the ribbons shows wherever they don't" (seed: Int, width: NeckWidth) {
  // Some more routes end short of the station, and leave their lanes empty.
  var text = star_text(seed, 12)
  for way in Direction.all[..seed.floor_mod(9)] {
    text.add("route {way.name} #0000ff {way.name} (hub)\n")
  }

  network = map_file.parse(text)
  lanes = order.choose(network).lanes
  layout = Layout(network, lanes, width, 0)
  symbol = Symbol.of(layout.hubs[0], layout.metrics) else return
  fronts = List.filled_by(layout.hubs.size, place => front_of(layout, place)).flatten()
  behind = painted_at(layout, 0, (edit out) => symbol.paint(false, layout.metrics, edit out))

  var picture = draw(network, lanes, Style { width, has_text: false })
  for neck in behind {
    box = Patch.of(neck.bounds).pixels()
    (picture.left, picture.top) = (box.left, box.top)
    (picture.width, picture.height) = (box.right + 1 - box.left, box.bottom + 1 - box.top)
    marks = plain_pixels(fronts.map(shape => Shape { ..shape, color: ink }), picture)
    (ribbons, line) = (plain_pixels(ribbons_of(layout), picture), plain_pixels([neck], picture))

    // A route's color has no red or green, so a pixel with neither is all ribbon.
    for i, color in image_of(picture).pixels {
      if marks[i] != paper { continue }
      if ribbons[i] < 256 { expect color == ribbons[i] }
      if ribbons[i] == paper and line[i] == ink { expect color == ink }
    }
  }
}
