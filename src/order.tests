import ./compass { Direction }
import ./map_file
import ./plain_order
import ./plain_pins
import ./sample_maps { block_text, crossings_at, random_network, random_text, with_orders }

fn plain_count(network: Network, lanes: Lanes) -> Int {
  var count = 0
  for at in 0..network.places.size { count += crossings_at(network, lanes, at).size }
  count
}

const avenue = """
  point w 0 1
  point e 4 1
  point nw 0 0
  point sw 0 2
  point ne 4 0
  point se 4 2
  corridor nw sw
  corridor ne se
  corridor w e
  """

test "routes that needn't cross don't" {
  ordering =
    choose(map_file.parse("{avenue}\nroute S #000000 sw w e se\nroute N #000000 nw w e ne"))
  expect ordering.crossings == 0 and ordering.lanes[1] == [1, 0]
}

test "routes that have to cross do so once" {
  network = map_file.parse("{avenue}\nroute A #000000 sw w e ne\nroute B #000000 nw w e se")
  expect choose(network).crossings == 1
}

test "the order changes only at junctions, and the count of crossings is true" (seed: Int) {
  network = random_network(seed, 4, 7)
  ordering = choose(network)
  sample_maps.expect_changes_only_at_junctions(network, ordering.lanes)
  expect ordering.crossings == plain_count(network, ordering.lanes)
  expect choose(network) == ordering
}

test "the search chooses just what the plain one does" (seed: Int, routes: u8) {
  network = random_network(seed, 3 + routes % 3, 1 + routes % 13)
  expect choose(network) == plain_order.choose(network)
}

test "the search matches the plain one in wide bundles, and on chains that loop back" {
  set_time_limit(120s)
  for seed in 0..3 {
    network = random_network(seed, 2, 40)
    expect choose(network) == plain_order.choose(network)
  }

  network = map_file.parse("""
    point j 0 0
    point a 1 0
    point b 0 1
    point w -1 0
    point n 0 -1
    corridor w j a b j n
    route A #000000 j a b j
    route B #000000 w j a b j n
    route C #000000 n j a b j w
    route D #000000 w j a b j a
    route E #000000 w j b
    route F #000000 n j a
    """)
  expect choose(network) == plain_order.choose(network)
}

// Tries every order of each chain from `chain` on. Its first `done` routes are already decided.
fn fewest(
  network: Network,
  found: chains.Chains,
  edit orders: List<List<Int>>,
  chain: Int,
  done: Int,
) -> Int {
  if chain == orders.size { return plain_count(network, found.lanes(network, orders)) }
  if done == orders[chain].size { return fewest(network, found, edit orders, chain + 1, 0) }
  var least = Int.max_value()
  for i in done..orders[chain].size {
    orders[chain].swap(done, i)
    least = min(least, fewest(network, found, edit orders, chain, done + 1))
    orders[chain].swap(done, i)
  }

  least
}

test "on small maps, no other order has fewer crossings" {
  set_time_limit(120s)
  var tried = 0
  for seed in 0..150 {
    network = random_network(seed, 3, 4)
    found = chains.find(network)
    var orders = List.filled(found.count, List<Int>()), combinations = 1
    for id, corridor in network.corridors {
      edit order = orders[found.memberships[id].chain]
      for route in corridor.routes {
        if order.has(route) { continue }
        order.push(route)
        combinations *= order.size
      }
    }

    if combinations > 2000 { continue }
    tried += 1
    expect (seed, choose(network).crossings) == (seed, fewest(network, found, edit orders, 0, 0))
  }

  expect tried >= 100
}

test "at a junction with all eight arms, the search matches the plain one, and counts truly" {
  set_time_limit(120s)
  network = map_file.parse(sample_maps.star_text(each(0..2), 120))
  ordering = choose(network)
  expect ordering == plain_order.choose(network)
  expect ordering.crossings == plain_count(network, ordering.lanes)
}

// Puts all but the last route in a random order, and threads that one among them.
fn expect_plain_thread(network: Network, problem: Problem, edit rng: random.Rng) {
  last = network.routes.size - 1
  var state = Search(problem), orders = List<List<RouteId>>()
  for id, chain in problem.strands.by_chain {
    var strands = List.filled_by(chain.end - chain.first, i => chain.first + i)
    strands.retain(strand => problem.strands.all[strand].route != last)
    rng.shuffle(edit strands)
    for slot, strand in strands { state.slots[strand] = i32(slot) }
    state.sizes[id] = i32(strands.size)
    orders.push(strands.map(strand => Int(problem.strands.all[strand].route)))
  }

  var same_rng = copy rng
  _ = state.thread(problem, last, edit rng)
  expect problem.strands.by_route[last].map(strand => Int(state.spaces[strand]))
    == plain_order.thread_last(network, orders, edit same_rng)
}

// A whole search is too slow at this size, so this threads one route among others that lie at
// random. Its costs run to hundreds of millions, and the choice turns on differences of one.
test "among thousands of routes, one is threaded where whole numbers say" {
  set_time_limit(120s)
  var rng = random.new(1), text = "{avenue}\n"
  ways = ["nw w e ne", "nw w e se", "sw w e ne", "sw w e se"]
  for route in 0..2200 { text.add("route {route} #000000 {ways[rng.below(4)]}\n") }
  network =
    map_file.parse(each(text, sample_maps.star_text(1, 2200), sample_maps.random_text(1, 2, 2200)))
  problem = Problem(network, chains.find(network))
  for _ in 0..10 { expect_plain_thread(network, problem, edit rng) }
}

fn expect_obeyed(text: Str, seed: Int) {
  (network, lines) = with_orders(text, seed, 12)
  ordering = choose(network)
  expect plain_pins.are_obeyed(network, lines, ordering.lanes)
  sample_maps.expect_changes_only_at_junctions(network, ordering.lanes)
  expect (seed, ordering.crossings) == (seed, plain_count(network, ordering.lanes))
}

test "order lines are obeyed, and the count of crossings is still true" (seed: Int, routes: u8) {
  expect_obeyed(random_text(seed, 2 + routes % 3, 2 + routes % 19), seed)
}

test "order lines are obeyed on rings, on chains that loop back, and across gaps" {
  set_time_limit(120s)
  for seed in 0..1000 { expect_obeyed(block_text(seed, 2 + seed % 9), seed) }
}

test "on small maps with order lines, no other order that obeys them has fewer crossings" {
  set_time_limit(120s)
  var tried = 0
  for seed in 0..500 {
    for text in [random_text(seed, 3, 3), block_text(seed, 3)] {
      (network, lines) = with_orders(text, seed, 6)
      if lines.is_empty() { continue }
      tried += 1
      expect (seed, some(choose(network).crossings)) == (seed, plain_pins.fewest(network, lines))
    }
  }

  expect tried >= 800
}

test "with order lines, the search chooses just what the plain one does" {
  set_time_limit(120s)
  var tried = 0
  for seed in 0..100 {
    (network, _) = with_orders(random_text(seed, 2 + seed % 3, 2 + seed % 13), seed, 12)
    problem = Problem(network, chains.find(network))
    if problem.pins.any((chain, _) => problem.strands.repeat_a_route(chain)) { continue }
    tried += 1
    expect (seed, choose(network)) == (seed, plain_order.choose(network))
  }

  expect tried >= 80
}

test "two routes that could trade places in a ring's fan keep their sides all the way round" {
  var paths: List<Text> = ["e g a c", "a c d", "c e f", "d e g a b"]
  if each(true, false) {
    paths = paths.map(path => path.words().list().reversed().join(" "))
  }

  var text = "corridor a c e g a\n"
  for i, way in Direction.all { text.add("point {"habcdefg"[i..=i]} {way.dx} {way.dy}\n") }

  for route, path in paths { text.add("route {route} #000000 {path}\n") }
  lines = ["a b 3 1", "b c 0 1", "c d 1 2", "d e 2 3", "e f 2 0"].map(words => "order {words}")
  network = map_file.parse(text + lines.join("\n"))
  lanes = choose(network).lanes
  expect plain_pins.are_obeyed(network, lines, lanes)
  sample_maps.expect_changes_only_at_junctions(network, lanes)
}
