// What the search for an order has to know about a network: which routes meet at each junction, and
// how their order decides whether they cross.
import ./chains { Chains }
import ./compass { Direction }
import ./fixed
import ./network { Network, Place, Turn }
import ./pins { Pins }
import ./strands { Range, Strands }

// A link is a turn at a junction, which joins two strands of a route. Link i has ends 2 * i and
// 2 * i + 1, in clockwise order. `sides` are the other routes' links that share only this end's
// arm.
pub data End { strand: u32, sides: Range }

// Moving right past this strand adds a crossing if `change` is 1, and removes one if it's -1.
pub data Side { strand: u32, change: i8 }

// `twins` are the other routes' links between the same two arms, given by their strands at each
// end. Passing a twin at just one end changes the crossings by `change`. `crossings` is how many
// the link has if it's to the left of all other strands at both ends, and `swaps` how many of those
// are twins.
pub data Link { twins: Range, change: i8, crossings: u32, swaps: u32 }

pub type Problem {
  pub readonly strands: Strands,
  end_ranges: List<Range> = [],  // each strand's part of `strand_ends`
  strand_ends: List<u32> = [],
  pub readonly ends: List<End> = [],
  pub readonly sides: List<Side> = [],
  pub readonly links: List<Link> = [],
  pub readonly twins: List<[u32; 2]> = [],
  pub readonly pins: read Pins,
}

pub fn Problem.new(network: Network, chains: Chains) -> Problem {
  var problem = Problem { strands: Strands(network, chains.walks(network)), pins: network.pins }
  for place in network.places {
    if place.is_junction() {
      problem.add_junction(Junction(place, chains, problem.strands))
    }
  }

  problem.list_ends()
  problem
}

// A junction's turns, the strands at the two ends of each, and which arms' chains point away.
data Junction { turns: [Turn], strands: List<[u32; 2]>, is_outward: [Bool; 8] }

fn Junction.new(place: Place, chains: Chains, all: Strands) -> Junction {
  from place

  var is_outward = [false; 8]
  for arm in Direction.all {
    is_outward[Int(arm)] = chains.memberships[place.arm(arm) else continue].is_outward(arm)
  }

  strands = place.turns.map(turn => fixed.map([turn.from, turn.to], arm => {
    all.at(place.arm(arm) else panic("it's an arm"), turn.route)
  }))

  Junction { turns: place.turns, strands, is_outward }
}

fn Problem.add_junction(edit self, junction: Junction) {
  var beside = [List<Side>(), List<Side>()]
  for index, ends in junction.strands {
    @add_link(junction, index, edit beside)
    for end, strand in ends {
      first = u32(@sides.size)
      @sides.extend(beside[end])
      beside[end].clear()
      @ends.push(End { strand, sides: Range { first, end: u32(@sides.size) } })
    }
  }
}

// Adds one turn's link and its twins, and lists in `beside` the sides at each of its ends.
inline fn Problem.add_link(
  edit self,
  junction: Junction,
  index: Int,
  edit beside: [List<Side>; 2],
) {
  Junction { turns, strands, is_outward } = junction
  turn = turns[index]

  // Another link crosses this one if just one of its ends is between this one's, going clockwise.
  (from, to) = (Int(turn.from), Int(turn.to))
  var is_between = [false; 8]
  for arm in from + 1..to { is_between[arm] = true }
  (is_between[from], is_between[to]) = (is_outward[from], not is_outward[to])

  first_twin = u32(@twins.size)
  var crossings: u32 = 0, swaps: u32 = 0
  for i, other in turns {
    if other.route == turn.route { continue }
    crosses = is_between[Int(other.from)] != is_between[Int(other.to)]
    crossings += u32(crosses)
    if other.from == turn.from and other.to == turn.to {
      swaps += u32(crosses)

      // Two routes in a chain that comes back to its junction pass each other at both ends at once,
      // unless one of them has a strand for each end.
      if strands[index][0] != strands[index][1] or strands[i][0] != strands[i][1] {
        @twins.push(strands[i])
      }

      continue
    }

    for end, arm in [turn.from, turn.to] {
      if other.from != arm and other.to != arm { continue }
      beside[end].push(Side {
        strand: strands[i][Int(other.to == arm)],
        change: if crosses { -1 } else { 1 },
      })
    }
  }

  twins = Range { first: first_twin, end: u32(@twins.size) }
  change: i8 = if is_between[from] != is_between[to] { -1 } else { 1 }
  @links.push(Link { twins, change, crossings, swaps })
}

// Lists the ends on each strand, in order.
fn Problem.list_ends(edit self) {
  var counts = List.filled(@strands.all.size, u32(0)), first: u32 = 0
  for end in @ends { counts[end.strand] += 1 }
  for count in counts {
    @end_ranges.push(Range { first, end: first })
    first += count
  }

  @strand_ends = List.filled(@ends.size, 0)
  for id, end in @ends {
    edit listed = @end_ranges[end.strand]
    @strand_ends[listed.end] = u32(id)
    listed.end += 1
  }
}

pub inline fn Problem.ends_on(self, strand: u32) -> [u32] {
  @strand_ends[@end_ranges[strand].first..@end_ranges[strand].end]
}

pub inline fn Problem.sides_of(self, end: u32) -> [Side] {
  @sides[@ends[end].sides.first..@ends[end].sides.end]
}

pub inline fn Problem.twins_of(self, link: Link) -> [[u32; 2]] {
  @twins[link.twins.first..link.twins.end]
}
