// Orders the routes across each corridor, to reduce the crossings at junctions.
//
// Finding the fewest is NP-hard, so this searches. It takes one route, finds by dynamic programming
// the best way to thread it among the others from end to end, and repeats that until no route can
// do better. Several searches start from different orders, and the best one wins. A route is only
// ever offered the spaces that the map's order lines allow.
import parallel
import random
import ./chains { Chains, Lanes, Membership }
import ./fixed
import ./junctions { Problem }
import ./network { Network, RouteId }
import ./pins
import ./strands { Range }

pub data Ordering { lanes: Lanes, crossings: Int }

const search_count = 8

// Two routes that stay together look better if they don't swap sides, so that costs a little more
// than crossing where they part.
const crossing_cost = 1 << 20
const swap_cost = crossing_cost + 1

// A strand's place in its chain, from the left. Space i is just left of the strand in slot i. A
// route stays where it is while it's threaded, so the spaces on either side of it are as one.
type Slot = i32
const unplaced: Slot = i32.max_value()

// The costs of this many spaces are worked out side by side. Floats hold them exactly, and
// the half that breaks a tie, as long as one route has fewer than 2^30 crossings.
const block_size = 8
type Block = [F64; block_size]
const block_spaces: Block = fixed.by_index(i => F64(i))

// A strand in a tree of a route's strands.
data Node {
  strand: u32,
  parent: i32,   // the node above, or `no_parent`
  end: u32,      // this strand's end of the link to it
  last: Slot,    // the chain's last space
  costs: u32,    // its first block, which has the least cost of the links below for each space
  choices: u32,  // its first block of the best space for each of the parent's
}

const no_parent: i32 = -1

type Search {
  slots: List<Slot>,     // for each strand
  sizes: List<Slot>,     // how many strands each chain has so far
  spaces: List<Slot>,    // for each strand of the route that's being threaded, where it's to go
  visits: List<Int>,     // the last tree that had each strand
  partners: List<Slot>,  // for each slot at one end of a link, its twin's slot at the other
  trees: Int = 0,
  nodes: List<Node> = [],
  blocks: List<Block> = [],
}

// Starts with no route on the map.
fn Search.new(problem: Problem) -> Search {
  widest = problem.strands.by_chain.map(chain => chain.end - chain.first).max()
    else panic("a map has a chain")
  Search {
    slots: List.filled(problem.strands.all.size, unplaced),
    sizes: List.filled(problem.strands.by_chain.size, 0),
    spaces: List.filled(problem.strands.all.size, 0),
    visits: List.filled(problem.strands.all.size, 0),
    partners: List.filled(widest + 1, unplaced),
  }
}

// A link's crossings with its two ends in these spaces, and how many of them are swaps.
inline fn Search.crossings(self, problem: Problem, id: u32, spaces: [Slot; 2]) -> (Int, Int) {
  link = problem.links[id]
  var passed = 0, swapped = 0
  for end in 0..2 {
    for side in problem.sides_of(2 * id + u32(end)) {
      passed += Int(spaces[end] > @slots[side.strand]) * side.change
    }
  }

  for twin in problem.twins_of(link) {
    swapped += Int((spaces[0] > @slots[twin[0]]) != (spaces[1] > @slots[twin[1]]))
  }

  (link.crossings + passed + swapped * link.change, link.swaps + swapped * link.change)
}

inline fn link_slots(problem: Problem, link: u32, slots: [Slot]) -> [Slot; 2] {
  [slots[problem.ends[2 * link].strand], slots[problem.ends[2 * link + 1].strand]]
}

inline fn cost_of(crossings: (Int, Int)) -> Int { crossings.0 * crossing_cost + crossings.1 }

// The crossings on the whole map, and how many of them are swaps.
fn Search.total(self, problem: Problem) -> (Int, Int) {
  var crossings = 0, swaps = 0
  for link in 0..problem.links.size {
    found = @crossings(problem, u32(link), link_slots(problem, u32(link), @slots))
    (crossings, swaps) = (crossings + found.0, swaps + found.1)
  }

  (crossings / 2, swaps / 2)  // Both links counted each one.
}

inline fn blocks_for(last: Slot) -> u32 { u32(last) / block_size + 1 }

// Lists a route's strands so that each comes after its parent. A loop is cut at some link.
inline fn Search.grow_tree(edit self, problem: Problem, strands: [u32], first: Int) {
  @trees += 1
  @nodes.clear()
  var blocks: u32 = 0, root = first
  while @nodes.size < strands.size {
    var next = @nodes.size
    @visit(problem, strands[root], no_parent, 0, edit blocks)
    root = if root + 1 == strands.size { 0 } else { root + 1 }
    while next < @nodes.size {
      for end in problem.ends_on(@nodes[next].strand) {
        @visit(problem, problem.ends[end ^ 1].strand, i32(next), end ^ 1, edit blocks)
      }

      next += 1
    }
  }

  @blocks.clear()
  @blocks.grow_by(blocks, [0.0; block_size])
}

inline fn Search.visit(
  edit self,
  problem: Problem,
  strand: u32,
  parent: i32,
  end: u32,
  edit blocks: u32,
) {
  if @visits[strand] == @trees { return }
  @visits[strand] = @trees
  last = @sizes[problem.strands.all[strand].chain]
  choices = blocks + blocks_for(last)
  @nodes.push(Node { strand, parent, end, last, costs: blocks, choices })
  blocks = choices + if parent == no_parent { 0 } else { blocks_for(@nodes[parent].last) }
}

// The first and last spaces that the order lines leave for a strand. A strand that isn't placed yet
// still passes on its neighbors' limits, so there will be a space for it too.
fn Search.allowed(self, problem: Problem, strand: u32) -> (Slot, Slot) {
  chain = problem.strands.all[strand].chain
  var low: Slot = 0, high = @sizes[chain]
  pinned = problem.pins.get(chain) else return (low, high)
  Range { first, end } = problem.strands.by_chain[chain]
  own = Int(strand - first)

  // allow(slow-guard): the list that's checked has one item
  (is_left, is_right) = (pinned.lefts.reached([own]), pinned.rights.reached([own]))
  for other, slot in @slots[first..end] {
    if other == own or slot == unplaced { continue }
    if is_left[other] { low = max(low, slot + 1) }
    if is_right[other] { high = min(high, slot) }
  }

  (low, high)
}

// Puts the other spaces of each node out of reach.
fn Search.price_pins(edit self, problem: Problem) {
  for node in @nodes {
    (low, high) = @allowed(problem, node.strand)
    for space in 0..=node.last {
      if low <= space <= high { continue }
      @blocks[node.costs + u32(space) / block_size][u32(space) % block_size] = F64.infinity()
    }
  }
}

// Adds to a node's costs what it takes to pass the sides of one of its ends.
inline fn Search.price_sides(edit self, problem: Problem, node: Node, end: u32) {
  sides = problem.sides_of(end)
  if sides.is_empty() { return }
  for block in 0..blocks_for(node.last) {
    var costs = copy @blocks[node.costs + block]
    for side in sides {
      slot = F64(Int(@slots[side.strand]) - Int(block) * block_size)
      change = F64(side.change) * F64(crossing_cost)
      for i in 0..block_size {
        costs[i] += if block_spaces[i] > slot { change } else { 0.0 }
      }
    }

    @blocks[node.costs + block] = costs
  }
}

// For each space of a node's parent, finds the node's best space, and adds its cost to the
// parent's.
inline fn Search.price_twins(edit self, problem: Problem, node: Node, prefers_right: Bool) {
  (link, own) = (problem.links[node.end >> 1], node.end & 1)
  parent = @nodes[node.parent]
  for twin in problem.twins_of(link) {
    @partners[min(@slots[twin[own]], node.last)] = @slots[twin[1 - own]]
  }

  // Passing a twin at either end costs `swap`, and passing it at both takes back the two.
  swap = F64(link.change) * F64(swap_cost)
  tie = if prefers_right { 0.5 } else { 0.0 }
  for block in 0..blocks_for(parent.last) {
    var least = [F64.infinity(); block_size], best = [F64(0); block_size]
    var refunds = [F64(0); block_size], passed: F64 = 0.0
    for space in 0..=node.last {
      below = @blocks[node.costs + u32(space) / block_size][u32(space) % block_size] + passed
      partner = @partners[space]
      slot = F64(Int(partner) - Int(block) * block_size)
      for i in 0..block_size {
        cost = below + refunds[i]
        best[i] = if cost - tie < least[i] { F64(space) } else { best[i] }
        least[i] = if cost < least[i] { cost } else { least[i] }
        refunds[i] -= if block_spaces[i] > slot { 2.0 * swap } else { 0.0 }
      }

      passed += F64(Int(partner != unplaced)) * swap
    }

    @blocks[node.choices + block] = best
    edit costs = @blocks[parent.costs + block]
    for i in 0..block_size { costs[i] += least[i] - refunds[i] / 2.0 }
  }

  @partners[..=node.last].fill(unplaced)
}

inline fn Search.read(self, first: u32, space: Slot) -> F64 {
  @blocks[first + u32(space) / block_size][u32(space) % block_size]
}

inline fn Search.cheapest(self, node: Node, prefers_right: Bool) -> Slot {
  var best: Slot = 0
  for space in 1..=node.last {
    (cost, least) = (@read(node.costs, space), @read(node.costs, best))
    if cost < least or (prefers_right and cost == least) { best = space }
  }

  best
}

// Sets `spaces` to the best for a route, and returns whether any of its strands would move. They're
// exactly the best unless it has a loop. Ties go to the left or the right at random, which lets the
// search wander among equals.
simd fn Search.thread(edit self, problem: Problem, route: RouteId, edit rng: random.Rng) -> Bool {
  strands = problem.strands.by_route[route]
  @grow_tree(problem, strands, rng.below(strands.size))
  if not problem.pins.is_empty() { @price_pins(problem) }
  prefers_right = rng.chance(0.5)
  for i in reverse 0..@nodes.size {
    node = @nodes[i]
    for end in problem.ends_on(node.strand) {
      // A chain can leave a junction and come back to it, so a link can join a strand to itself.
      if problem.ends[end ^ 1].strand == node.strand { @price_sides(problem, node, end) }
    }

    if node.parent == no_parent { continue }
    @price_sides(problem, node, node.end)
    @price_sides(problem, @nodes[node.parent], node.end ^ 1)
    @price_twins(problem, node, prefers_right)
  }

  var moves = false
  for node in @nodes {
    space = if node.parent == no_parent {
      @cheapest(node, prefers_right)
    } else {
      i32(
        @read(node.choices, @spaces[@nodes[node.parent].strand]).to_int() else panic("it's a space")
      )
    }

    slot = @slots[node.strand]
    @spaces[node.strand] = if space - 1 == slot { slot } else { space }
    moves |= @spaces[node.strand] != slot
  }

  moves
}

// How much the cost would change if a route moved to its `spaces`.
fn Search.change(self, problem: Problem, route: RouteId) -> Int {
  var change = 0
  for strand in problem.strands.by_route[route] {
    if @spaces[strand] == @slots[strand] { continue }
    for end in problem.ends_on(strand) {
      // A link that moves at both ends is counted at its first.
      link = end >> 1
      (before, after) = (link_slots(problem, link, @slots), link_slots(problem, link, @spaces))
      if end & 1 == 1 and before[0] != after[0] { continue }
      change += cost_of(@crossings(problem, link, after))
        - cost_of(@crossings(problem, link, before))
    }
  }

  change
}

// Puts a route in its `spaces`, whether or not it was on the map.
fn Search.move(edit self, problem: Problem, route: RouteId) {
  for strand in problem.strands.by_route[route] {
    if @slots[strand] == @spaces[strand] { continue }
    id = problem.strands.all[strand].chain
    if problem.pins.has(id) { @make_way(problem, strand) }
    (from, space) = (@slots[strand], @spaces[strand])
    for edit slot in @slots[problem.strands.by_chain[id].first..problem.strands.by_chain[id].end] {
      slot += i32((slot >= space) & (slot != unplaced)) - i32(slot > from)
    }

    @slots[strand] = space - i32(space > from)
    @sizes[id] += i32(from == unplaced)
  }
}

// A route may have several strands in a pinned chain, whose spaces were chosen unaware of each
// other. So before one moves, it gives way to those that have, and the rest allow for its move.
fn Search.make_way(edit self, problem: Problem, strand: u32) {
  (low, high) = @allowed(problem, strand)
  (from, space) = (@slots[strand], @spaces[strand].clamp(low, high))
  moving = problem.strands.all[strand]
  for other in problem.strands.by_route[moving.route] {
    if problem.strands.all[other].chain != moving.chain { continue }
    @spaces[other] += i32(@spaces[other] >= space) - i32(@spaces[other] > from)
  }

  @spaces[strand] = space
}

data Solution { slots: List<Slot>, cost: Int, crossings: Int }

fn search(problem: Problem, seed: Int) -> Solution {
  var state = Search(problem)
  var rng = random.new(seed), routes = List.filled_by(problem.strands.by_route.size, route => route)
  if seed > 0 { rng.shuffle(edit routes) }
  for route in routes {
    _ = state.thread(problem, route, edit rng)
    state.move(problem, route)
  }

  var cost = cost_of(state.total(problem)), idle_rounds = 0
  while idle_rounds < 2 and cost > 0 {
    idle_rounds += 1
    for route in routes {
      if not state.thread(problem, route, edit rng) { continue }
      change = state.change(problem, route)
      if change > 0 { continue }
      if (cost + change) / crossing_cost < cost / crossing_cost { idle_rounds = 0 }
      cost += change
      state.move(problem, route)
    }
  }

  Solution { crossings: state.total(problem).0, slots: state.slots, cost }
}

pub fn choose(network: Network) -> Ordering {
  claim chains.has_every_route(result.lanes, network)
  claim chains.changes_only_at_junctions(result.lanes, network)
  claim pins.are_obeyed(result.lanes, network)

  found = chains.find(network)
  problem = Problem(network, found)
  searches = parallel.filled_by(search_count, seed => search(problem, seed))
  best = searches.min_by(each => each.cost) else panic("there's at least one search")

  lanes = lanes_for(network, found, problem, best.slots)
  pins.check(lanes, network)
  Ordering { lanes, crossings: best.crossings }
}

fn lanes_for(network: Network, found: Chains, problem: Problem, slots: [Slot]) -> Lanes {
  proved require found.fit(network)
  claim chains.has_every_route(result, network)
  claim chains.changes_only_at_junctions(result, network)

  var orders = problem.strands.by_chain.map(chain => List.filled(chain.end - chain.first, 0))
  for id, strand in problem.strands.all { orders[strand.chain][slots[id]] = strand.route }
  if not problem.pins.any((chain, _) => problem.strands.repeat_a_route(chain)) {
    return found.lanes(network, orders)
  }

  // Where a route has several strands, no one order of routes need suit the whole chain. So each
  // corridor of a pinned chain is sorted by its own strands.
  var lanes = found.lanes(network, orders.map(order => Set.of(order).keys()))
  for id, Membership { chain, is_reversed } in found.memberships {
    if not problem.pins.has(chain) { continue }
    sign = if is_reversed { -1 } else { 1 }
    lanes[id].sort_by_int(route => sign * slots[problem.strands.at(id, route)])
  }

  chains.check_sides(lanes, network)
  lanes
}
