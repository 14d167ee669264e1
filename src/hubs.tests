import ./bundles
import ./coverage { ink_of }
import ./order
import ./sample_maps { crossings_at, random_network }

type TestWidth = Int where 2 <= it <= 9

test "a ribbon's white edge cuts only the ribbons that it crosses" (seed: Int, width: TestWidth) {
  network = random_network(seed, 3, 9)
  (lanes, metrics) = (order.choose(network).lanes, Metrics(width))
  arranged = bundles.arrange(network, lanes, width)
  for at, place in network.places {
    hub = Hub(place, lanes, arranged, metrics)
    crossings = crossings_at(network, lanes, at)
    inks = [0.0, metrics.casing].map(extra => hub.ways.map(way => {
      var out = List<Shape>()
      hub.paint_way(way, extra, 0, edit out)
      ink_of(out)
    }))

    for i, one in hub.ways {
      for j, other in hub.ways {
        pair = (min(one.route, other.route), max(one.route, other.route))
        expect one.route == other.route or crossings.has(pair) or not inks[0][i].touches(inks[1][j])
      }
    }
  }
}
