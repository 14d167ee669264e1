// Where the ribbons lie across a corridor.
//
// Offsets here are whole pixels, by the corridor's `measure` (see compass.stet). So each ribbon of
// a straight corridor is the one beside it moved by whole pixels, even on a diagonal.
import ./chains { Lanes }
import ./compass { Direction }
import ./network { CorridorId, Network, RouteId }

// A ribbon's width in pixels, as the user gives it.
pub type Width = Int where 2 <= it <= 1000

pub data Gauge { width: Int, gap: Int } where 1 <= width <= 2000 and 1 <= gap <= 2000

pub fn Gauge.new(width: Width, direction: Direction) -> Gauge {
  gap = (width + 1) / 3
  if not direction.is_diagonal() { return Gauge { width, gap } }
  Gauge { width: times_root_two(width), gap: times_root_two(width + gap) - times_root_two(width) }
}

// The nearest whole number to √2 times the length.
fn times_root_two(length: Int) -> Int { ((8 * length * length).isqrt() + 1) / 2 }

pub fn Gauge.pitch(self) -> Int { @width + @gap }

// Some lanes side by side. The first starts `left` to the right of the corridor's center line.
pub data Bundle { gauge: Gauge, left: Int, count: Size }

pub data Edges { left: Int, right: Int }

pub fn Bundle.lane(self, index: Int) -> Edges {
  claim result.right - result.left == @gauge.width

  left = @left + index * @gauge.pitch()
  Edges { left, right: left + @gauge.width }
}

pub proof fn gaps_are_equal(bundle: Bundle, index: Size) {
  claim bundle.lane(index + 1).left - bundle.lane(index).right == bundle.gauge.gap
}

pub proof fn no_ribbon_hides_another(bundle: Bundle, one: Size, other: Size) {
  claim if one < other { bundle.lane(one).right < bundle.lane(other).left }
}

pub fn Bundle.edges(self) -> Edges { Edges { left: @left, right: @lane(@count - 1).right } }

// The same lanes, as seen from the corridor's other end.
pub fn Bundle.reversed(self) -> Bundle {
  claim result.mirrors(self)

  Bundle { ..self, left: -@edges().right }
}

pub spec fn Bundle.mirrors(self, other: Bundle) -> Bool {
  @gauge == other.gauge
    and @count == other.count
    and -@left == other.left + @count * @gauge.width + (@count - 1) * @gauge.gap
}

pub proof fn both_ends_agree(bundle: Bundle, index: Size) {
  claim bundle.reversed().lane(bundle.count - 1 - index).left == -bundle.lane(index).right
}

// How far apart, in half pitches, the middles of the bundles on one straight line may be.
const max_drift = 12

// Returns each corridor's bundle. Along a straight line of corridors, the bundles are moved off
// center so that as many ribbons as possible go straight on, and the line is centered as a whole.
pub fn arrange(network: Network, lanes: Lanes, width: Width) -> List<Bundle> {
  claim result.size == network.corridors.size
  claim every id, bundle in result {
    bundle.count == lanes[id].size and bundle.gauge == Gauge(width, network.corridors[id].direction)
  }

  var drifts = List.filled(network.corridors.size, 0)
  for first, corridor in network.corridors {
    if network.places[corridor.from].arm(corridor.direction.opposite()) is not none { continue }
    var line: List<CorridorId> = [first], last = first, low = 0, high = 0
    while network.places[network.corridors[last].to].arm(corridor.direction) is some(next) {
      drift = drift_between(network, lanes, last, next).map(change => drifts[last] + change)
      if drift is some(aligned) and max(high, aligned) - min(low, aligned) <= max_drift {
        drifts[next] = aligned
        (low, high) = (min(low, aligned), max(high, aligned))
      } else {
        for id in line { drifts[id] -= (low + high) / 2 }
        line.clear()
        (low, high) = (0, 0)
      }

      line.push(next)
      last = next
    }

    for id in line { drifts[id] -= (low + high) / 2 }
  }

  (straight, diagonal) = (Gauge(width, :east), Gauge(width, :south_east))
  List.filled_by(drifts.size, id => {
    gauge = if network.corridors[id].direction.is_diagonal() { diagonal } else { straight }
    count = lanes[id].size
    Bundle { gauge, left: ((drifts[id] - count) * gauge.pitch() + gauge.gap).floor_div(2), count }
  })
}

// How many half pitches to the right of one bundle's middle the next one's should be, to line up
// the most ribbons. It's none if no route goes straight on.
fn drift_between(network: Network, lanes: Lanes, last: CorridorId, next: CorridorId) -> Int? {
  corridor = network.corridors[next]
  var votes = List<(Int, Int)>()  // each drift, and how many ribbons it lines up
  for turn in network.places[corridor.from].turns {
    if turn.from != corridor.direction or turn.to != corridor.direction.opposite() { continue }
    drift = from_middle(lanes[last], turn.route) - from_middle(lanes[next], turn.route)
    if edit votes.first_where(each => each.0 == drift) is some(vote) {
      vote.1 += 1
    } else {
      votes.push((drift, 1))
    }
  }

  votes.max_by(((drift, count)) => (count, -drift.abs()))?.0
}

// How many half pitches a route's lane is to the right of its bundle's middle.
fn from_middle(routes: [RouteId], route: RouteId) -> Int {
  2 * (routes.find(route) else panic("a turn's route uses both of its arms")) + 1 - routes.size
}
