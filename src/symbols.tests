import ./coverage { ink_in, ink_of }
import ./layout { Layout }
import ./order
import ./placing { painted_at, ribbons_of }
import ./sample_maps { random_network }

expect runs_of([true, true, false, true]) == [Run { first: 0, last: 1 }, Run { first: 3, last: 3 }]
expect runs_of([false]).is_empty()

type TestWidth = Int where 2 <= it <= 9

fn expect_right_marks(seed: Int, route_count: Int, width: TestWidth) {
  network = random_network(seed, 3, route_count)
  layout = Layout(network, order.choose(network).lanes, width, 0)
  ribbons = ribbons_of(layout)
  routes = network.routes.map(route => ink_in(ribbons, route.color))
  for place, hub in layout.hubs {
    marks = painted_at(layout, place, (edit out) => {
      if Symbol.of(hub, layout.metrics) is some(symbol) {
        symbol.paint(true, layout.metrics, edit out)
      }
    })

    (white, whole) = (ink_in(marks, paper), ink_of(marks))
    for route, ribbon in routes {
      stops = network.places[place].stops.has(route)
      expect (place, route, white.touches(ribbon), whole.touches(ribbon))
        == (place, route, stops, stops)
    }
  }
}

test "a symbol lies on each route that stops, and touches no other" (seed: Int, width: TestWidth) {
  expect_right_marks(seed, 7, width)
}

test "so it does in wide bundles" { expect_right_marks(each(0..12), 24, each(3, 4)) }
