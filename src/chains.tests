import random
import ./map_file
import ./sample_maps

test "chains run through bends and the ends of routes, and stop at junctions" {
  network = map_file.parse("""
    point a 0 0
    point b 2 0
    point c 1 1
    point d 1 2
    point e 0 2
    point f 2 2
    corridor a b c d
    corridor e f
    route 1 #000000 a b c d e
    route 2 #000000 c d f
    """)

  chains = find(network)
  expect chains.memberships.map(each => each.chain) == [0, 0, 0, 1, 2]
}

test "whatever order the chains are given, it changes only at junctions" (seed: Int) {
  network = sample_maps.random_network(seed, 5, 4)
  chains = find(network)
  var rng = random.new(seed), orders = List.filled(chains.count, List.filled_by(4, route => route))
  for edit order in orders { rng.shuffle(edit order) }
  sample_maps.expect_changes_only_at_junctions(network, chains.lanes(network, orders))
}

test "a ring with no junction is one chain, whichever way its corridors point" {
  network = map_file.parse("""
    point a 0 0
    point b 1 0
    point c 2 1
    point d 0 1
    corridor a b c d a
    route 0 #000000 {each("a b c d a", "c b a d c", "d a b c d")}
    route 1 #000000 a b c d a
    """)

  chains = find(network)
  expect chains.count == 1
  sample_maps.expect_changes_only_at_junctions(network, chains.lanes(network, [[0, 1]]))
}

expect are_mirrored([1, 2, 3], [3, 4, 1])
expect not are_mirrored([1, 2, 3], [1, 4, 3])
