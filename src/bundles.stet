// Where the ribbons lie across a corridor.
//
// Offsets here are whole pixels, by the corridor's `measure` (see compass.stet). So each ribbon of
// a straight corridor is the one beside it moved by whole pixels, even on a diagonal.
import ./compass { Direction }
import ./network { Network }

// A ribbon's width in pixels, as the user gives it.
pub type Width = Int where 2 <= it <= 1000

pub data Gauge { width: Int, gap: Int } where 1 <= width <= 2000 and 1 <= gap <= 2000

pub fn Gauge.new(width: Width, direction: Direction) -> Gauge {
  gap = (width + 1) / 3
  if not direction.is_diagonal() { return Gauge { width, gap } }
  Gauge { width: stretched(width), gap: stretched(width + gap) - stretched(width) }
}

// The nearest whole number to √2 times the length.
fn stretched(length: Int) -> Int { ((8 * length * length).isqrt() + 1) / 2 }

pub fn Gauge.pitch(self) -> Int { @width + @gap }

// Some lanes side by side. The first starts `left` to the right of the corridor's center line.
pub data Bundle { gauge: Gauge, left: Int, count: Size }

pub data Edges { left: Int, right: Int }

pub fn Bundle.lane(self, index: Int) -> Edges {
  claim result.right - result.left == @gauge.width

  left = @left + index * @gauge.pitch()
  Edges { left, right: left + @gauge.width }
}

pub proof fn gaps_are_equal(bundle: Bundle, index: Size) {
  claim bundle.lane(index + 1).left - bundle.lane(index).right == bundle.gauge.gap
}

pub proof fn no_ribbon_hides_another(bundle: Bundle, one: Size, other: Size) {
  claim if one < other { bundle.lane(one).right < bundle.lane(other).left }
}

pub fn Bundle.edges(self) -> Edges { Edges { left: @left, right: @lane(@count - 1).right } }

// The same lanes, as seen from the corridor's other end.
pub fn Bundle.reversed(self) -> Bundle { Bundle { ..self, left: -@edges().right } }

pub proof fn both_ends_agree(bundle: Bundle, index: Size) {
  claim bundle.reversed().lane(bundle.count - 1 - index).left == -bundle.lane(index).right
}

// Returns each corridor's bundle, centered on it.
pub fn arrange(network: Network, width: Width) -> List<Bundle> {
  network.corridors.map(corridor => {
    gauge = Gauge(width, corridor.direction)
    count = corridor.routes.size
    Bundle { gauge, left: (gauge.gap - count * gauge.pitch()).floor_div(2), count }
  })
}

test "at every size, a diagonal ribbon is within half a pixel of the others' width and pitch" {
  for width in 2..=1000 {
    (straight, diagonal) = (Gauge(width, :east), Gauge(width, :south_east))
    expect straight.width == width
    expect (F64(diagonal.width) / compass.root_two - F64(width)).abs() < 0.36
    expect (F64(diagonal.pitch()) / compass.root_two - F64(straight.pitch())).abs() < 0.36
  }
}
