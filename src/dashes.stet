// The dashed line that shows withdrawn service. A stretch here is measured in pixels.
import ./bundles { Gauge, Width }
import ./compass { Octagon, pixel }
import ./ground { Stretch }
import ./png { Color }
import ./shapes { Shape }

pub const gray: Color = 0x99_9999

// The region of a whole dashed line. It's half a ribbon wide, and its edges are on whole pixels of
// its measure, as a ribbon's are.
pub fn region(stretch: Stretch, width: Width) -> Octagon {
  direction = stretch.direction()
  thickness = Gauge(width, direction).width.ceil_div(2)
  left = stretch.across() - thickness.ceil_div(2)
  Octagon.rectangle(
    direction,
    (stretch.from * pixel, stretch.to * pixel),
    (left * pixel, (left + thickness) * pixel),
  )
}

// A dash is three parts long, and a gap two. A part is at most half a ribbon's width, and shrinks
// so that the line begins and ends with a dash.
fn split(stretch: Stretch, width: Width) -> List<Stretch> {
  claim every dash in result {
    dash.line == stretch.line and stretch.from <= dash.from and dash.to <= stretch.to
  }

  (length, ribbon) = (stretch.to - stretch.from, Gauge(width, stretch.direction()).width)
  count = (2 * (length + ribbon)).ceil_div(5 * ribbon)
  parts = 5 * count - 2
  List.filled_by(count, dash => Stretch {
    line: stretch.line,
    from: stretch.from + length * (5 * dash) / parts,
    to: stretch.from + length * (5 * dash + 3) / parts,
  })
}

pub fn along(stretch: Stretch, width: Width) -> List<Shape> {
  split(stretch, width).map(dash => shapes.block(region(dash, width), gray))
}
