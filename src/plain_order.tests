// The plain version of order.stet's search. It really takes each route off the map, and prices each
// of its slots against every other link at the junction. The two have to make the same choices,
// unless a route has several strands in a pinned chain. plain_pins covers that.
import random
import ./order { Ordering }
import ./chains { Chains, Membership }
import ./compass { Direction }
import ./network { Network, Place, RouteId, is_forward }

const search_count = 8

// Two routes that stay together look better if they don't swap sides, so that costs a little more
// than crossing where they part.
const crossing_cost = 1 << 20
const swap_cost = crossing_cost + 1
const disobeying_cost = 1 << 50

// One route in one chain.
data Strand { chain: Int, route: RouteId, links: List<Int> = [] }

// Where a strand meets a junction. `is_outward` is whether its chain points away from there.
data End { strand: Int, arm: Direction, is_outward: Bool }

// A turn at a junction, which joins two strands of a route. Its first arm comes first, clockwise.
data Link { junction: Int, route: RouteId, ends: [End; 2] }

type Problem {
  chain_count: Int,
  strands: List<Strand> = [],
  route_strands: List<List<Int>>,
  links: List<Link> = [],
  junction_starts: List<Int> = [0],  // Each junction's links lie between two of these.
  pinned: Set<(Int, Int)> = Set(),   // each strand that has to be left of another, and that other
}

fn Problem.new(network: Network, chains: Chains) -> Problem {
  var problem = Problem {
    chain_count: chains.count,
    route_strands: List.filled(network.routes.size, List<Int>()),
  }

  var strand_ids = Map<(Int, RouteId), Int>()
  for id, corridor in network.corridors {
    chain = chains.memberships[id].chain
    for route in corridor.routes {
      if strand_ids.has((chain, route)) { continue }
      strand_ids[(chain, route)] = problem.strands.size
      problem.route_strands[route].push(problem.strands.size)
      problem.strands.push(Strand { chain, route })
    }
  }

  for place in network.places {
    if place.is_junction() { problem.add_junction(place, chains, strand_ids) }
  }

  for id, corridor in network.corridors {
    Membership { chain, is_reversed } = chains.memberships[id]
    var listed =
      (corridor.pin else continue).routes.filter_map(route => strand_ids.get((chain, route)))
    if is_reversed { listed.reverse() }
    for i in 1..listed.size { problem.pin(listed[i - 1], listed[i]) }
  }

  problem
}

// Adds a pair, and all those that follow from it.
fn Problem.pin(edit self, left: Int, right: Int) {
  if not @pinned.add((left, right)) { return }
  for (one, other) in @pinned.keys() {
    if other == left { @pin(one, right) }
    if one == right { @pin(left, other) }
  }
}

fn Problem.add_junction(edit self, place: Place, chains: Chains, ids: Map<(Int, RouteId), Int>) {
  for turn in place.turns {
    ends = [turn.from, turn.to].map(arm => {
      membership = chains.memberships[place.arm(arm) else panic("a turn joins two arms")]
      strand = ids.get((membership.chain, turn.route)) else panic("the route uses the arm")
      End { strand, arm, is_outward: is_forward(arm) != membership.is_reversed }
    })

    for end in ends { @strands[end.strand].links.push_unique(@links.size) }
    junction = @junction_starts.size - 1
    @links.push(Link { junction, route: turn.route, ends: [ends[0], ends[1]] })
  }

  @junction_starts.push(@links.size)
}

// The links at the same junction, including this one.
fn Problem.beside(self, link: Link) -> [Link] {
  @links[@junction_starts[link.junction]..@junction_starts[link.junction + 1]]
}

// Numbers the positions around a junction clockwise. Across a chain, 2 * i + 1 is the strand in
// slot i, and 2 * i is the space to its left.
fn End.position(self, across: Int) -> Int {
  (Int(@arm) << 32) + if @is_outward { across } else { -across }
}

// The positions of a link's ends. Another link crosses it if just one of its ends is between them.
data Chord { low: Int, high: Int }

fn Chord.surrounds(self, position: Int) -> Bool { @low < position < @high }

fn cost_of_crossing(one: Link, other: Link) -> Int {
  is_swap = one.ends[0].arm == other.ends[0].arm and one.ends[1].arm == other.ends[1].arm
  if is_swap { swap_cost } else { crossing_cost }
}

type Search {
  orders: List<List<Int>>,  // each chain's strands, from left to right
  slots: List<Int>,         // where each strand is in its chain's order
  is_placed: List<Bool>,    // for each route
  cost: Int = 0,
}

fn Search.position(self, end: End) -> Int { end.position(2 * @slots[end.strand] + 1) }

fn Search.chord(self, link: Link) -> Chord {
  Chord { low: @position(link.ends[0]), high: @position(link.ends[1]) }
}

// Calls `visit` with each link of another route that a link crosses.
fn Search.each_crossing(self, problem: Problem, link: Link, visit: fn(Link)) {
  chord = @chord(link)
  for other in problem.beside(link) {
    if other.route == link.route or not @is_placed[other.route] { continue }
    ends = @chord(other)
    if chord.surrounds(ends.low) != chord.surrounds(ends.high) { visit(other) }
  }
}

fn Search.cost_of_route(self, problem: Problem, route: RouteId) -> Int {
  var cost = 0
  for strand in problem.route_strands[route] {
    for id in problem.strands[strand].links {
      link = problem.links[id]
      if link.ends[0].strand != strand { continue }
      @each_crossing(problem, link, other => { cost += cost_of_crossing(link, other) })
    }
  }

  cost
}

// Takes a route off the map, and returns the slot that each of its strands had.
fn Search.remove(edit self, problem: Problem, route: RouteId) -> List<(Int, Int)> {
  @cost -= @cost_of_route(problem, route)
  @is_placed[route] = false
  problem.route_strands[route].map(strand => {
    slot = @slots[strand]
    edit order = @orders[problem.strands[strand].chain]
    _ = order.remove(slot)
    for moved in order[slot..] { @slots[moved] -= 1 }
    (strand, slot)
  })
}

fn Search.insert(edit self, problem: Problem, route: RouteId, choices: [(Int, Int)]) {
  for (strand, slot) in choices {
    edit order = @orders[problem.strands[strand].chain]
    for moved in order[slot..] { @slots[moved] += 1 }
    order.insert(slot, strand)
    @slots[strand] = slot
  }

  @is_placed[route] = true
  @cost += @cost_of_route(problem, route)
}

// Sets `costs[i]` to what a link of the missing route would cost with its end `fixed` in `slot`,
// and its other end in slot i.
fn Search.price(self, problem: Problem, link: Link, fixed: Int, slot: Int, edit costs: [Int]) {
  free = link.ends[1 - fixed]
  (from, to) = (link.ends[fixed].position(2 * slot), free.position(0))

  // First find the cost in slot 0, and how it changes as the free end moves past each other strand.
  costs.fill(0)
  for other in problem.beside(link) {
    if not @is_placed[other.route] { continue }
    chord = @chord(other)
    cost = cost_of_crossing(link, other)
    crosses = chord.surrounds(from) != chord.surrounds(to)
    if crosses { costs[0] += cost }
    for end in other.ends {
      if end.arm == free.arm {
        costs[@slots[end.strand] + 1] += if crosses { -cost } else { cost }
      }
    }
  }

  for i in 1..costs.size { costs[i] += costs[i - 1] }
}

// A strand in a tree of the missing route's strands.
data Node {
  strand: Int,
  parent: (Int, Int)?,      // the node above, and the link to it
  costs: List<Int>,         // for each slot, the least cost of the links below
  choices: List<Int> = [],  // for each of the parent's slots, the best slot
}

// Lists a route's strands so that each comes after its parent. A loop is cut at some link.
fn Search.tree(self, problem: Problem, route: RouteId, edit rng: random.Rng) -> List<Node> {
  strands = problem.route_strands[route]
  var nodes = List<Node>(), seen = Set<Int>()
  first = rng.below(strands.size)
  for i in 0..strands.size {
    root = strands[(first + i) % strands.size]
    if not seen.add(root) { continue }
    var next = nodes.size
    nodes.push(@node(problem, root, none))
    while next < nodes.size {
      for link in problem.strands[nodes[next].strand].links {
        for end in problem.links[link].ends {
          if seen.add(end.strand) { nodes.push(@node(problem, end.strand, (next, link))) }
        }
      }

      next += 1
    }
  }

  nodes
}

fn Search.node(self, problem: Problem, strand: Int, parent: (Int, Int)?) -> Node {
  var costs = List.filled(@orders[problem.strands[strand].chain].size + 1, 0)
  for id in problem.strands[strand].links {
    // A chain can leave a junction and come back to it, so a link can join a strand to itself.
    link = problem.links[id]
    if link.ends[0].strand != link.ends[1].strand { continue }
    var prices = List.filled(costs.size, 0)
    for slot in 0..costs.size {
      @price(problem, link, 0, slot, edit prices)
      costs[slot] += prices[slot]
    }
  }

  for i, other in @orders[problem.strands[strand].chain] {
    if problem.pinned.has((other, strand)) { costs[..=i].fill(disobeying_cost) }
    if problem.pinned.has((strand, other)) { costs[i + 1..].fill(disobeying_cost) }
  }

  Node { strand, parent, costs }
}

// Returns the best slots for a route that's off the map. They're exactly the best unless it has a
// loop. Ties go to the left or the right at random, which lets the search wander among equals.
fn Search.best_slots(
  self,
  problem: Problem,
  route: RouteId,
  edit rng: random.Rng,
) -> List<(Int, Int)> {
  var nodes = @tree(problem, route, edit rng), costs = List<Int>()
  prefers_right = rng.chance(0.5)
  for i in reverse 0..nodes.size {
    (parent, id) = nodes[i].parent else continue
    link = problem.links[id]
    fixed = if link.ends[0].strand == nodes[parent].strand { 0 } else { 1 }
    costs.clear()
    costs.grow_by(nodes[i].costs.size, 0)
    for slot in 0..nodes[parent].costs.size {
      @price(problem, link, fixed, slot, edit costs)
      for own, below in nodes[i].costs { costs[own] += below }
      best = cheapest(costs, prefers_right)
      nodes[i].choices.push(best)
      nodes[parent].costs[slot] += costs[best]
    }
  }

  var chosen = List<(Int, Int)>()
  for node in nodes {
    slot = match node.parent {
      some((parent, _)) => node.choices[chosen[parent].1]
      none => cheapest(node.costs, prefers_right)
    }

    chosen.push((node.strand, slot))
  }

  chosen
}

fn cheapest(costs: [Int], prefers_right: Bool) -> Int {
  var best = 0
  for i, cost in costs {
    if cost < costs[best] or (prefers_right and cost == costs[best]) { best = i }
  }

  best
}

fn search(problem: Problem, seed: Int) -> Search {
  route_count = problem.route_strands.size
  var state = Search {
    orders: List.filled(problem.chain_count, List<Int>()),
    slots: List.filled(problem.strands.size, 0),
    is_placed: List.filled(route_count, false),
  }

  var rng = random.new(seed), routes = List.filled_by(route_count, route => route)
  if seed > 0 { rng.shuffle(edit routes) }
  for route in routes {
    state.insert(problem, route, state.best_slots(problem, route, edit rng))
  }

  var idle_rounds = 0
  while idle_rounds < 2 and state.cost > 0 {
    idle_rounds += 1
    for route in routes {
      before = state.cost
      old_slots = state.remove(problem, route)
      state.insert(problem, route, state.best_slots(problem, route, edit rng))
      if state.cost / crossing_cost < before / crossing_cost { idle_rounds = 0 }
      if state.cost > before {
        _ = state.remove(problem, route)
        state.insert(problem, route, old_slots)
      }
    }
  }

  state
}

pub fn choose(network: Network) -> Ordering {
  found = chains.find(network)
  problem = Problem(network, found)
  searches = List.filled_by(search_count, seed => search(problem, seed))
  best = searches.min_by(each => each.cost) else panic("there's at least one search")

  var crossings = 0
  for link in problem.links {
    best.each_crossing(problem, link, other => { crossings += Int(other.route > link.route) })
  }

  orders = best.orders.map(order => order.map(strand => problem.strands[strand].route))
  Ordering { lanes: found.lanes(network, orders), crossings }
}

// Where the plain search would put each of the last route's strands, among the others in these
// `orders`, which have the routes of each chain.
pub fn thread_last(network: Network, orders: [List<RouteId>], edit rng: random.Rng) -> List<Int> {
  problem = Problem(network, chains.find(network))
  last = network.routes.size - 1
  var state = Search {
    orders: orders.map(order => List.filled(order.size, 0)),
    slots: List.filled(problem.strands.size, 0),
    is_placed: List.filled_by(last + 1, route => route != last),
  }

  for id, strand in problem.strands {
    slot = orders[strand.chain].find(strand.route) else continue
    (state.orders[strand.chain][slot], state.slots[id]) = (id, slot)
  }

  state.best_slots(problem, last, edit rng).sorted().map(choice => choice.1)
}
