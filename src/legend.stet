// The title above a map, and the key to its routes' colors below it.
import vectors { vec2 }
import ./bundles { Width }
import ./compass { Octagon, pixel }
import ./dashes
import ./font { Caption, Font }
import ./ground { Stretch }
import ./network { Route }
import ./png { Color }
import ./shapes { Shape }

pub fn title_font(font: Font) -> Font { Font(2 * font.capital) }

// `map` is the region that has been drawn so far, and `large` is the title's font.
pub fn title(text: Str, map: Octagon, large: Font) -> Caption {
  Caption { text, x: -map.reach(:west) / pixel, y: -map.reach(:north) / pixel - large.capital }
}

// A short piece of a route's ribbon, or of a dashed line, and its name.
pub data Entry { sample: List<Shape>, name: Caption }

// Lists the routes, and then any dashes, in rows that are as wide as the map.
pub fn key(
  routes: [Route],
  map: Octagon,
  width: Width,
  font: Font,
  has_dashes: Bool = false,
) -> List<Entry> {
  (left, right) = (-map.reach(:west) / pixel, map.reach(:east) / pixel)
  length = 3 * font.capital
  indent = length + font.capital / 2
  var x = left, baseline = map.reach(:south) / pixel + 3 * font.capital
  var entries = List<Entry>()
  for index in 0..routes.size + Int(has_dashes) {
    text: Str = if index < routes.size { routes[index].name } else { "Withdrawn" }
    size = indent + font.width(text)
    if x > left and x + size > right { (x, baseline) = (left, baseline + 2 * font.capital) }

    top = baseline - (font.capital + width) / 2
    sample = if index < routes.size {
      ribbon(x, top, length, width, routes[index].color)
    } else {
      line = ground.line_through(x, top + width.ceil_div(2), :east)
      dashes.along(Stretch { line, from: x, to: x + length }, width)
    }

    entries.push(Entry { sample, name: Caption { text, x: x + indent, y: baseline } })
    x += size + 2 * font.capital
  }

  entries
}

fn ribbon(left: Int, top: Int, length: Int, width: Width, color: Color) -> List<Shape> {
  radius = F64(width) / 2.0
  middle = F64(top) + radius
  (from, to) = (vec2(F64(left) + radius, middle), vec2(F64(left + length) - radius, middle))
  [
    shapes.disc(from, radius, color),
    shapes.disc(to, radius, color),
    shapes.line(from, to, radius, color) else panic("a sample is longer than wide"),
  ]
}
