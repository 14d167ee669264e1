// The title above a map, and the key to its routes' colors below it.
import vectors { vec2 }
import ./bundles { Width }
import ./compass { Octagon, pixel }
import ./font { Font }
import ./network { Route }
import ./shapes { Shape }
import ./symbols { ink }

// `map` is the region that has been drawn so far.
pub fn paint_title(title: Str, map: Octagon, font: Font, edit out: List<Shape>) {
  large = Font(2 * font.capital)
  (left, top) = (-map.reach(:west) / pixel, -map.reach(:north) / pixel)
  large.paint(title, left, top - large.capital, ink, edit out)
}

// Lists the routes in rows that are as wide as the map, each with a short piece of its ribbon.
pub fn paint_key(routes: [Route], map: Octagon, width: Width, font: Font, edit out: List<Shape>) {
  (left, right) = (-map.reach(:west) / pixel, map.reach(:east) / pixel)
  sample = 3 * font.capital
  indent = sample + font.capital / 2
  var x = left, baseline = map.reach(:south) / pixel + 3 * font.capital
  for route in routes {
    size = indent + font.width(route.name)
    if x > left and x + size > right { (x, baseline) = (left, baseline + 2 * font.capital) }

    radius = F64(width) / 2.0
    middle = F64(baseline - (font.capital + width) / 2) + radius
    (from, to) = (vec2(F64(x) + radius, middle), vec2(F64(x + sample) - radius, middle))
    out.extend([shapes.disc(from, radius, route.color), shapes.disc(to, radius, route.color)])
    out.push(shapes.line(from, to, radius, route.color) else panic("a sample is longer than wide"))
    font.paint(route.name, x + indent, baseline, ink, edit out)
    x += size + 2 * font.capital
  }
}
