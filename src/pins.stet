// What a map's order lines ask of each chain, and whether they can all be obeyed.
//
// Within a chain, two routes keep their sides for as long as they run together, so a pin reaches
// beyond its own corridor. It doesn't reach across a gap in a route, so here each unbroken run of a
// route is a strand of its own.
import graph { Graph }
import ./chains { Chains, Lanes }
import ./network { CorridorId, Network, RouteId }
import ./rings { Seam }

// Whether each corridor has its pin's routes in the pin's order, whatever lies between them.
pub spec fn are_obeyed(lanes: Lanes, network: Network) -> Bool {
  lanes.size == network.corridors.size and every id, corridor in network.corridors {
    if corridor.pin is some(pin) {
      lanes[id].filter(route => pin.routes.has(route)) == pin.routes
    }
  }
}

// The search that proposes the lanes isn't proved, so they're checked.
pub fn check(lanes: Lanes, network: Network) {
  require lanes.size == network.corridors.size
  require every id, corridor in network.corridors {
    if corridor.pin is some(pin) { chains.in_order(lanes[id], pin.routes) == pin.routes }
  }

  claim are_obeyed(lanes, network)
}

// A chain that has a pin on some corridor. Its strands are numbered from 0.
pub data PinnedChain {
  strands: Strands,
  lefts: Graph,  // leads from each strand to those that have to be on its left
  rights: Graph,
}

pub type Pins = Map<Int, PinnedChain>  // by the chain's number

// `line` is the first that would make routes change order away from a junction. It only takes the
// lines up to `earlier` to make it do so, and no fewer.
pub data Clash { line: Int, earlier: Int }

pub fn find(network: Network, chains: Chains) -> Pins fails Clash {
  var pins = Pins(), clashes = Map<Int, Clash>()
  for id, corridor in network.corridors {
    chain = chains.memberships[id].chain
    if corridor.pin is none or pins.has(chain) or clashes.has(chain) { continue }
    strands = Strands(network, chains, id)
    match strands.rights(strands.pairs) {
      some(rights) => pins[chain] = PinnedChain { strands, lefts: rights.reversed(), rights }
      none => clashes[chain] = strands.first_clash(network, chains, id)
    }
  }

  if clashes.values().min_by(clash => (clash.line, clash.earlier)) is some(clash) { fail clash }
  pins
}

// Two strands whose routes a line lists next to each other, as seen looking along the chain.
data Pair { line: Int, left: Int, right: Int }

pub type Strands {
  pub readonly routes: List<RouteId> = [],  // for each strand
  numbers: Map<(CorridorId, RouteId), Int> = Map(),
  pairs: List<Pair> = [],  // in the file's order, each with just the first line that has it
  seams: List<Seam> = [],
}

// Those of the chain that has this corridor.
fn Strands.new(network: Network, chains: Chains, member: CorridorId) -> Strands {
  (corridors, is_ring) = chains.walk(network, member)
  var strands = Strands {}, first_lines = Map<(Int, Int), Int>()
  for i, id in corridors {
    for route in network.corridors[id].routes {
      earlier = if i == 0 { none } else { copy strands.numbers.get((corridors[i - 1], route)) }
      strands.numbers[(id, route)] = earlier else strands.routes.size
      if earlier is none { strands.routes.push(route) }
    }

    for Pair { line, left, right } in strands.pairs_in(network, chains, id) {
      edit first = first_lines.get_or_insert((left, right), line)
      first = min(first, line)
    }
  }

  strands.pairs = first_lines.map(((left, right), line) => Pair { line, left, right })
  strands.pairs.sort_by(pair => pair.line)
  if is_ring {
    (first, last) = (corridors[0], corridors[corridors.size - 1])
    strands.seams = network.corridors[last].routes.filter_map(route => {
      Seam { before: strands.at(last, route), after: try strands.numbers.get((first, route)) }
    })
  }

  strands
}

pub fn Strands.at(self, corridor: CorridorId, route: RouteId) -> Int {
  @numbers.get((corridor, route)) else panic("the route uses the corridor")
}

// Those that a corridor's own pin asks for.
fn Strands.pairs_in(self, network: Network, chains: Chains, id: CorridorId) -> List<Pair> {
  pin = network.corridors[id].pin else return []
  var listed = pin.routes.map(route => @at(id, route))
  if chains.memberships[id].is_reversed { listed.reverse() }
  List.filled_by(listed.size - 1, i => Pair {
    line: pin.line,
    left: listed[i],
    right: listed[i + 1],
  })
}

pub fn Strands.repeat_a_route(self) -> Bool { Set.of(@routes).size < @routes.size }

// Leads from each strand to those that have to be on its right, or is none if the pairs clash.
fn Strands.rights(self, pairs: [Pair]) -> Graph? {
  var edges = pairs.map(pair => (pair.left, pair.right))
  if not @seams.is_empty() {
    // A ring has no crossings to reduce, so its whole order is settled here.
    order = try rings.order(@routes, edges, @seams)
    edges = List.filled_by(order.size - 1, i => (order[i], order[i + 1]))
  }

  rights = Graph.from_edges(@routes.size, edges) else panic("the edges join strands")
  _ = rights.reverse_toposort() catch graph.Cycle(_) { return none }
  rights
}

fn Strands.first_clash(self, network: Network, chains: Chains, member: CorridorId) -> Clash {
  line = @first_to_clash_with([])

  // Some of that line's pairs may be listed under earlier lines, so they're all found again.
  var own = Set<Pair>()
  for id in chains.walk(network, member).0 {
    if network.corridors[id].pin?.line == line { own.extend(@pairs_in(network, chains, id)) }
  }

  Clash { line, earlier: @first_to_clash_with(own.keys()) }
}

// The first line that can't be obeyed along with those before it and these pairs.
fn Strands.first_to_clash_with(self, given: [Pair]) -> Int {
  lasts = List.filled_by(@pairs.size, last => last)
  @pairs[lasts.partition_point(last => @rights(@pairs[..=last] + given) is not none)].line
}
