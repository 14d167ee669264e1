// What a map's order lines ask of each chain, and whether they can all be obeyed.
//
// Within a chain, two routes keep their sides for as long as they run together, so a pin reaches
// beyond its own corridor, to the whole of its routes' strands.
import graph { Graph }
import ./chains { Chains, Lanes, Walk }
import ./network { CorridorId, Network, RouteId }
import ./rings { Seam }
import ./strands { Strands }

// Whether each corridor has its pin's routes in the pin's order, whatever lies between them.
pub spec fn are_obeyed(lanes: Lanes, network: Network) -> Bool {
  lanes.size == network.corridors.size and every id, corridor in network.corridors {
    if corridor.pin is some(pin) {
      lanes[id].filter(route => pin.routes.has(route)) == pin.routes
    }
  }
}

// The search that proposes the lanes isn't proved, so they're checked.
pub fn check(lanes: Lanes, network: Network) {
  require lanes.size == network.corridors.size
  require every id, corridor in network.corridors {
    if corridor.pin is some(pin) { chains.in_order(lanes[id], pin.routes) == pin.routes }
  }

  claim are_obeyed(lanes, network)
}

// A chain that has a pin on some corridor. Here its strands are numbered from 0.
pub data PinnedChain {
  lefts: Graph,  // leads from each strand to those that have to be on its left
  rights: Graph,
}

pub type Pins = Map<Int, PinnedChain>  // by the chain's number

// `line` is the first that would make routes change order away from a junction. It only takes the
// lines up to `earlier` to make it do so, and no fewer.
pub data Clash { line: Int, earlier: Int }

pub fn find(network: Network, chains: Chains) -> Pins fails Clash {
  walks = chains.walks(network)
  strands = Strands(network, walks)
  var pins = Pins(), clashes = List<Clash>()
  for chain, walk in walks {
    if not walk.is_pinned { continue }
    demands = Demands {
      routes: strands.routes_in(chain),
      pairs: walk.corridors.flat_map(id => pairs_in(network, chains, strands, id)),
      seams: seams_of(network, strands, walk),
    }

    match demands.rights(demands.first_pairs()) {
      some(rights) => pins[chain] = PinnedChain { lefts: rights.reversed(), rights }
      none => clashes.push(demands.first_clash())
    }
  }

  if clashes.min_by(clash => (clash.line, clash.earlier)) is some(clash) { fail clash }
  pins
}

// Two strands whose routes a line lists next to each other, as seen looking along the chain.
data Pair { line: Int, left: Int, right: Int }

// Those that a corridor's own pin asks for.
fn pairs_in(network: Network, chains: Chains, strands: Strands, id: CorridorId) -> List<Pair> {
  pin = network.corridors[id].pin else return []
  var listed = pin.routes.map(route => strands.within_chain(id, route))
  if chains.memberships[id].is_reversed { listed.reverse() }
  List.filled_by(listed.size - 1, i => Pair {
    line: pin.line,
    left: listed[i],
    right: listed[i + 1],
  })
}

fn seams_of(network: Network, strands: Strands, walk: Walk) -> List<Seam> {
  if not walk.is_ring { return [] }
  (first, last) = (walk.corridors[0], walk.corridors[walk.corridors.size - 1])
  chains.in_order(network.corridors[last].routes, network.corridors[first].routes).map(route => {
    Seam { before: strands.within_chain(last, route), after: strands.within_chain(first, route) }
  })
}

// All that one chain's order has to meet. `routes` has each strand's.
data Demands { routes: List<RouteId>, pairs: List<Pair>, seams: List<Seam> }

// The pairs in the file's order, each with just the first line that has it.
fn Demands.first_pairs(self) -> List<Pair> {
  var first_lines = Map<(Int, Int), Int>()
  for Pair { line, left, right } in @pairs {
    edit first = first_lines.get_or_insert((left, right), line)
    first = min(first, line)
  }

  first_lines.map(((left, right), line) => Pair { line, left, right }).sorted_by(pair => pair.line)
}

// Leads from each strand to those that have to be on its right, or is none if the pairs clash.
fn Demands.rights(self, pairs: [Pair]) -> Graph? {
  var edges = pairs.map(pair => (pair.left, pair.right))
  if not @seams.is_empty() {
    // A ring has no crossings to reduce, so its whole order is settled here.
    order = try rings.order(@routes, edges, @seams)
    edges = List.filled_by(order.size - 1, i => (order[i], order[i + 1]))
  }

  rights = Graph.from_edges(@routes.size, edges) else panic("the edges join strands")
  _ = rights.reverse_toposort() catch graph.Cycle(_) { return none }
  rights
}

fn Demands.first_clash(self) -> Clash {
  firsts = @first_pairs()
  line = @first_to_clash(firsts, given: [])
  own = Set.of(@pairs.filter(pair => pair.line == line)).keys()
  Clash { line, earlier: @first_to_clash(firsts, given: own) }
}

// The first line of `pairs` that can't be obeyed along with those before it and the `given` ones.
fn Demands.first_to_clash(self, pairs: [Pair], given: [Pair]) -> Int {
  lasts = List.filled_by(pairs.size, last => last)
  pairs[lasts.partition_point(last => @rights(pairs[..=last] + given) is not none)].line
}
