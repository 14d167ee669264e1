import ./arms { Metrics }
import ./bundles
import ./compass { Direction }
import ./map_file
import ./order
import ./sample_maps { random_text }

// The plain version tries every hub with every item.
fn plain_step(network: Network, hubs: [Hub], arranged: [Bundle], margin: Int) -> Int {
  var step = 1
  each_item(network, hubs, arranged, item => {
    from = network.places[item.from]
    to = network.places[item.to]
    for id, at in network.places {
      if hubs[id].arms.is_empty() or id == item.from or id == item.to { continue }
      var least = Int.max_value()
      for way in Direction.all {
        steps = min(way.measure(from.x, from.y), way.measure(to.x, to.y)) - way.measure(at.x, at.y)
        needed = hubs[id].bounds.reach(way) + item.bounds.reach(way.opposite()) + margin * pixel
        if steps > 0 { least = min(least, needed.ceil_div(steps * pixel)) }
      }

      step = max(step, least)
    }
  })

  step
}

fn expect_plain_step(text: Str, width: bundles.Width) {
  network = map_file.parse(text)
  lanes = order.choose(network).lanes
  arranged = bundles.arrange(network, lanes, width)
  hubs = network.places.map(place => Hub(place, lanes, arranged, Metrics(width)))
  expect least_step(network, network.bulk(), hubs, arranged, width)
    == plain_step(network, hubs, arranged, width)
}

test "the step is the one that trying every pair gives" (seed: Int, width: bundles.Width) {
  expect_plain_step(random_text(seed, 6, 6), width)
}

test "the step allows for a hub that's nearer to another corridor than to its own neighbors" {
  (x, y) = each((9, 10), (11, 9), (20, 22), (30, 3))
  var text =
    "point a 0 0\npoint b 20 20\npoint c {x} {y}\npoint d {x} 90\ncorridor a b\ncorridor c d\n"
  for route in 0..6 {
    text.add("route {route} #000000 a b\nroute X{route} #000000 c d\n")
  }

  expect_plain_step(text, each(2, 9))
}
