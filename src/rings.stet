// Orders the strands of a ring that has no junction, so that it obeys its order lines.
//
// One order of its routes may not do. If three routes each cover a part of it, A can be left of B,
// B of C, and C of A, like the blades of a fan. So the ring is cut open, and a route that crosses
// the cut may shift sideways there, as long as it passes no other.
import graph { Graph }
import ./network { RouteId }

// A route's strands on the two sides of the cut. They're the same if it goes all the way round.
pub data Seam { before: Int, after: Int }

// The offset of `to` is at least that of `from`, plus the gap and this many shifts.
data Bound { from: Int, to: Int, gap: Int = 0, shifts: Int = 0 }

// Lists the strands from left to right, with each pair in order, and the routes that cross the cut
// in the same order on both sides. It's none if there's no such list. `routes` has each strand's.
pub fn order(routes: [RouteId], pairs: [(Int, Int)], seams: [Seam]) -> List<Int>? {
  var bounds = pairs.map(((left, right)) => Bound { from: left, to: right, gap: 1 })
  for seam in seams {
    bounds.push(Bound { from: seam.before, to: seam.after, shifts: 1 })
    bounds.push(Bound { from: seam.after, to: seam.before, shifts: -1 })
  }

  // Strands whose bounds lead round to each other make a fan, and shift as one. The fans lie side
  // by side, and are numbered from the left.
  lefts = Graph.from_edges(routes.size, bounds.map(bound => (bound.to, bound.from)))
    else panic("the bounds join strands")
  fans = lefts.strongly_connected_components()
  bounds.retain(bound => fans.labels[bound.from] == fans.labels[bound.to])

  var offsets = List.filled(routes.size, 0)
  for fan, own in bounds.group_by(bound => fans.labels[bound.from]) {
    // A route that goes all the way round can't shift. For the others, the gaps on a way round add
    // up to at most the fan's size, so a larger shift is no better.
    size = fans.members(fan).size
    if not [0, size, -size].any(shift => settle(edit offsets, own, size, shift)) { return none }
  }

  // A tie goes by the route, so that it comes out the same on both sides of the cut.
  List
    .filled_by(routes.size, strand => strand)
    .sorted_by(strand => (fans.labels[strand], offsets[strand], routes[strand]))
}

// Raises the offsets of a fan of this size until they meet its bounds, by Bellman and Ford's
// method. Returns false if they never would.
fn settle(edit offsets: [Int], bounds: [Bound], size: Int, shift: Int) -> Bool {
  for _ in 0..size {
    var is_settled = true
    for bound in bounds {
      least = offsets[bound.from] + bound.gap + bound.shifts * shift
      if offsets[bound.to] < least { (offsets[bound.to], is_settled) = (least, false) }
    }

    if is_settled { return true }
  }

  false
}
