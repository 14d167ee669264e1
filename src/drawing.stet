// Turns an ordered network into a picture.
import ./bundles { Width }
import ./chains { Lanes }
import ./compass { Octagon, pixel }
import ./font { Font }
import ./labels
import ./layout { Layout, TooLarge }
import ./legend
import ./network { Network }
import ./png { Side }
import ./raster { Picture }
import ./shapes { Shape }
import ./symbols { Symbol }

pub data Style {
  width: Width,
  spacing: Size = 0,  // the least length of a step of the grid, in ribbon widths
  has_text: Bool = true,
}

pub fn draw(network: Network, lanes: Lanes, style: Style) -> Picture fails TooLarge {
  var layout = Layout(network, lanes, style.width, style.spacing)
  stations = layout.hubs.map(hub => Symbol.of(hub, layout.metrics))
  font = Font(max(3 * style.width / 2 + 1, 8))
  var all = List<Shape>()
  if style.has_text {
    if texts(network).any(text => font.width(text) > png.max_side) { fail TooLarge {} }
    for label in labels.place_all(edit layout, stations, font) {
      label.paint(layout, font, edit all)
    }
  }

  paint_symbols(layout, stations, is_in_front: true, edit all)
  layout.paint_ribbons(edit all)
  paint_symbols(layout, stations, is_in_front: false, edit all)
  if style.has_text {
    map = bounds_of(all)
    if network.title is some(title) { legend.paint_title(title, map, font, edit all) }
    legend.paint_key(network.routes, map, style.width, font, edit all)
  }

  framed(all, 3 * style.width)
}

fn paint_symbols(layout: Layout, stations: [Symbol?], is_in_front: Bool, edit out: List<Shape>) {
  for place, station in stations {
    symbol = station else continue
    first = out.size
    symbol.paint(is_in_front, layout.metrics, edit out)
    layout.move_to(place, edit out[first..])
  }
}

// All the text that's drawn.
fn texts(network: Network) -> List<Text> {
  var all = network.routes.map(route => route.name)
  if network.title is some(title) { all.push(title) }
  for place in network.places {
    if place.station_name is some(name) and not place.stops.is_empty() { all.push(name) }
  }

  all
}

// The characters in a map's text that the font lacks, each just once.
pub fn missing_characters(network: Network) -> List<Char> {
  Set.of(texts(network).flat_map(text => font.missing(text))).keys()
}

fn bounds_of(all: [Shape]) -> Octagon {
  var bounds = all[0].bounds
  for shape in all { bounds = bounds.joined(shape.bounds) }
  bounds
}

// Moves the shapes onto a sheet that just holds them and a margin.
fn framed(take all: List<Shape>, margin: Int) -> Picture fails TooLarge {
  bounds = bounds_of(all)
  left = bounds.reach(:west).ceil_div(pixel) + margin
  top = bounds.reach(:north).ceil_div(pixel) + margin
  width = Side.of(left + bounds.reach(:east).ceil_div(pixel) + margin) else fail TooLarge {}
  height = Side.of(top + bounds.reach(:south).ceil_div(pixel) + margin) else fail TooLarge {}
  for edit shape in all { shape = shape.moved(left, top) }
  Picture { width, height, shapes: all }
}
