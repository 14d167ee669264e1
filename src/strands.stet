// A strand is what gets a place in a chain's order. Usually it's all that one route has in that
// chain. But order lines may put two routes on other sides after a gap in one of them, so in a
// chain that has a pin, each unbroken run of a route is a strand of its own.
import ./chains { Walk }
import ./network { CorridorId, Network, RouteId }

pub data Strand { chain: u32, route: u32 }

// Some consecutive items of a list.
pub data Range { first: u32, end: u32 }

pub type Strands {
  pub readonly all: List<Strand> = [],
  pub readonly by_chain: List<Range> = [],
  pub readonly by_route: List<List<u32>>,  // in the order of the corridors that first have them
  by_corridor: List<List<u32>>,            // in the order of their routes
}

pub fn Strands.new(network: Network, walks: [Walk]) -> Strands {
  var strands = Strands {
    by_route: List.filled(network.routes.size, List<u32>()),
    by_corridor: List.filled(network.corridors.size, List<u32>()),
  }

  var latest: List<Sighting?> = List.filled(network.routes.size, none)
  for walk in walks { strands.add_chain(network, walk, edit latest) }

  var is_listed = List.filled(strands.all.size, false)
  for own in strands.by_corridor {
    for strand in own {
      if not is_listed[strand] { strands.by_route[strands.all[strand].route].push(strand) }
      is_listed[strand] = true
    }
  }

  strands
}

// Where a route was seen: on this strand, at this step of its chain's walk.
data Sighting { strand: u32, step: Int }

// `latest` has each route's last sighting, which may be in an earlier chain.
fn Strands.add_chain(edit self, network: Network, walk: Walk, edit latest: [Sighting?]) {
  (chain, first) = (u32(@by_chain.size), u32(@all.size))
  for step, id in walk.corridors {
    for route in network.corridors[id].routes {
      strand = match latest[route] {
        some(last) if last.strand >= first and (last.step == step - 1 or not walk.is_pinned) =>
          last.strand
        else => u32(@all.size)
      }

      if strand == @all.size { @all.push(Strand { chain, route: u32(route) }) }
      @by_corridor[id].push(strand)
      latest[route] = Sighting { strand, step }
    }

    @by_corridor[id].sort_by_int(strand => Int(@all[strand].route))
  }

  @by_chain.push(Range { first, end: u32(@all.size) })
}

pub fn Strands.at(self, corridor: CorridorId, route: RouteId) -> u32 {
  own = @by_corridor[corridor]
  strand = own[own.partition_point(each => @all[each].route < route)]
  if @all[strand].route != route { panic("the route uses the corridor") }
  strand
}

// The same strand, counting from its chain's first.
pub fn Strands.within_chain(self, corridor: CorridorId, route: RouteId) -> Int {
  strand = @at(corridor, route)
  strand - @by_chain[@all[strand].chain].first
}

// The route of each of a chain's strands.
pub fn Strands.routes_in(self, chain: Int) -> List<RouteId> {
  @all[@by_chain[chain].first..@by_chain[chain].end].map(strand => Int(strand.route))
}

pub fn Strands.repeat_a_route(self, chain: Int) -> Bool {
  routes = @routes_in(chain)
  Set.of(routes).size < routes.size
}
