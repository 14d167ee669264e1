// The title above a map, and the key to its routes' colors below it.
import vectors { vec2 }
import ./bundles { Width }
import ./compass { Octagon, pixel }
import ./font { Caption, Font }
import ./network { Route }
import ./shapes { Shape }

pub fn title_font(font: Font) -> Font { Font(2 * font.capital) }

// `map` is the region that has been drawn so far, and `large` is the title's font.
pub fn title(text: Str, map: Octagon, large: Font) -> Caption {
  Caption { text, x: -map.reach(:west) / pixel, y: -map.reach(:north) / pixel - large.capital }
}

// A short piece of a route's ribbon, and its name.
pub data Entry { ribbon: [Shape; 3], name: Caption }

// Lists the routes in rows that are as wide as the map.
pub fn key(routes: [Route], map: Octagon, width: Width, font: Font) -> List<Entry> {
  (left, right) = (-map.reach(:west) / pixel, map.reach(:east) / pixel)
  sample = 3 * font.capital
  indent = sample + font.capital / 2
  var x = left, baseline = map.reach(:south) / pixel + 3 * font.capital
  var entries = List<Entry>()
  for route in routes {
    size = indent + font.width(route.name)
    if x > left and x + size > right { (x, baseline) = (left, baseline + 2 * font.capital) }

    radius = F64(width) / 2.0
    middle = F64(baseline - (font.capital + width) / 2) + radius
    (from, to) = (vec2(F64(x) + radius, middle), vec2(F64(x + sample) - radius, middle))
    ribbon = [
      shapes.disc(from, radius, route.color),
      shapes.disc(to, radius, route.color),
      shapes.line(from, to, radius, route.color) else panic("a sample is longer than wide"),
    ]

    entries.push(Entry { ribbon, name: Caption { text: route.name, x: x + indent, y: baseline } })
    x += size + 2 * font.capital
  }

  entries
}
