import ./coverage { each_point, ink_in, ink_of, spacing_for }
import ./map_file
import ./network { Route }
import ./order
import ./placing { painted_at, ribbons_of }
import ./sample_maps {
  bare_star, crossings_at, random_network, random_text, star_text, with_orders,
}

type TestWidth = Int where 2 <= it <= 9

fn hub_shapes(layout: Layout, place: PlaceId) -> List<Shape> {
  hub = layout.hubs[place]
  painted_at(
    layout,
    place,
    (edit out) => hub.paint(layout.network.routes, layout.metrics, edit out),
  )
}

fn corridor_shapes(layout: Layout, id: CorridorId) -> List<Shape> {
  painted_at(
    layout,
    layout.network.corridors[id].from,
    (edit out) => layout.paint_corridor(id, edit out),
  )
}

// The ribbons at a place and on all its arms.
fn shapes_around(layout: Layout, place: PlaceId) -> List<Shape> {
  arms = layout.network.places[place].arms.filter_map(arm => arm)
  hub_shapes(layout, place) + arms.flat_map(id => corridor_shapes(layout, id))
}

fn expect_only_needed_crossings(network: Network, lanes: Lanes, width: Width) {
  layout = Layout(network, lanes, width, 0)
  for place in 0..network.places.size {
    near = shapes_around(layout, place)
    inks = network.routes.map(route => ink_in(near, route.color, spacing_for(width)))
    crossings = crossings_at(network, lanes, place)
    for other in 0..inks.size {
      for one in 0..other {
        expect (place, one, other, inks[one].touches(inks[other]))
          == (place, one, other, crossings.has((one, other)))
      }
    }
  }
}

test "at a place, two ribbons touch only if they have to cross" (seed: Int, width: TestWidth) {
  network = random_network(seed, 3, 7)
  expect_only_needed_crossings(network, order.choose(network).lanes, width)
}

test "ribbons touch only if they cross, in wide bundles and in a poor order" {
  set_time_limit(120s)
  network = random_network(each(0..12), 3, 24)
  poor = network.corridors.map(corridor => corridor.routes)
  expect_only_needed_crossings(network, order.choose(network).lanes, 3)
  expect_only_needed_crossings(network, poor, 3)
}

test "ribbons touch only if they cross, at any width" (seed: Int, width: Width) {
  network = random_network(seed, 3, 7)
  expect_only_needed_crossings(network, order.choose(network).lanes, width)
}

test "ribbons touch only if they cross, where order lines force a poor order" (
  seed: Int,
  width: Width,
) {
  (network, _) = with_orders(random_text(seed, 3, 7), seed, 12)
  expect_only_needed_crossings(network, order.choose(network).lanes, width)
}

test "ribbons touch only if they cross, where a hundred routes meet from all sides" {
  set_time_limit(120s)
  network = map_file.parse(star_text(each(0..3), 100))
  expect_only_needed_crossings(network, order.choose(network).lanes, each(2, 1000))
}

// A route is over another wherever its ribbon or its white edge is what shows on the other's
// ribbon. At one place, two routes must never each be over the other.
fn expect_whole_crossings(network: Network, width: Width) {
  layout = Layout(network, order.choose(network).lanes, width, 0)
  for place, hub in layout.hubs {
    if hub.arms.size < 3 { continue }
    (x, y) = layout.position(place)
    window = hub.bounds.moved(x, y).widened(width, width)
    var shown = Map<(Int, Int), u32>(), overs = Set<(u32, u32)>(), owner = paper
    for shape in shapes_around(layout, place) {
      if shape.color != paper { owner = shape.color }  // A white edge comes after its ribbon.
      each_point(shape, window, max(width * pixel / 8, 64), (column, row) => {
        top = copy shown.get_or_insert((column, row), owner)
        if top != owner and shape.color != paper { _ = overs.add((top, owner)) }
      })
    }

    expect (place, overs.filter(((top, beneath)) => overs.has((beneath, top))).size) == (place, 0)
  }
}

test "where two ribbons cross, one is wholly on top, however three routes go through a point" {
  set_time_limit(120s)
  text = bare_star(hub: "point", ends: "point")
  var ways = List<Text>()
  for i, way in Direction.all {
    for other in Direction.all[..i] { ways.push("{way.name} hub {other.name}") }
  }

  first = each(0..ways.size)
  for second in 0..=first {
    for third in 0..=second {
      routes = [first, second, third].map(way => ways[way])
      lines = List.filled_by(3, i => "route {i} #00000{i} {routes[i]}")
      expect_whole_crossings(map_file.parse(text + lines.join("\n")), 8)
    }
  }
}

test "a crossing has one ribbon on top at any width, with branches and stations" (
  seed: Int,
  width: Width,
) {
  expect_whole_crossings(random_network(seed, 3, 7), width)
}

test "a crossing has one ribbon on top where order lines force a poor order" (
  seed: Int,
  width: Width,
) {
  text = star_text(seed, 10).replace("station", "point")
  expect_whole_crossings(with_orders(text, seed, 12).0, width)
}

fn expect_no_breaks(network: Network, width: Width) {
  layout = Layout(network, order.choose(network).lanes, width, 0)
  all = ribbons_of(layout)

  // Route 0 may have a second line that doesn't meet its first. The next test covers those that do.
  for route in network.routes[1..] { expect ink_in(all, route.color).patches() == 1 }
}

test "a route's ribbon has no breaks" (seed: Int, width: TestWidth) {
  expect_no_breaks(random_network(seed, 3, 5), width)
}

test "a ribbon has no breaks where order lines force a poor order" (seed: Int, width: TestWidth) {
  expect_no_breaks(with_orders(random_text(seed, 3, 5), seed, 12).0, width)
}

test "a ribbon never stops short of the rest of its route" (seed: Int, width: Width) {
  network = random_network(seed, 3, 3)
  layout = Layout(network, order.choose(network).lanes, width, 0)
  for at, place in network.places {
    for route, Route { color, .. } in network.routes {
      arms = place.arms.filter_map(arm => arm).filter(id => network.corridors[id].routes.has(route))

      // A branch can end in a mark of its own, beside the main line's.
      if arms.size == 1 or (arms.size > 2 and place.stops.has(route)) { continue }
      for id in arms {
        others = arms.filter(other => other != id).flat_map(other => corridor_shapes(layout, other))
        own = ink_in(corridor_shapes(layout, id), color, spacing_for(width))
        rest = ink_in(hub_shapes(layout, at) + others, color, spacing_for(width))
        both = ink_in(shapes_around(layout, at), color, spacing_for(width))
        expect (at, route, id, both.patches() < own.patches() + rest.patches())
          == (at, route, id, true)
      }
    }
  }
}

test "a hub touches nothing but its own corridors" (seed: Int) {
  network = random_network(seed, 3, 6)
  layout = Layout(network, order.choose(network).lanes, 3, 0)
  hubs = List.filled_by(network.places.size, place => ink_of(hub_shapes(layout, place)))
  corridors = List.filled_by(network.corridors.size, id => ink_of(corridor_shapes(layout, id)))
  for place, hub in hubs {
    expect not hubs[..place].any(other => hub.touches(other))
    for id, corridor in corridors {
      expect network.places[place].arms.has(id) or not hub.touches(corridor)
    }
  }
}

test "two routes that end at a station from opposite sides don't touch" {
  network = random_network(13, 3, 7)
  expect_only_needed_crossings(network, order.choose(network).lanes, 2)
}
