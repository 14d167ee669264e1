// Turns an ordered network into a picture.
import ./bundles { Width }
import ./chains { Lanes }
import ./compass { pixel }
import ./layout { Layout, TooLarge }
import ./network { Network }
import ./png { Side }
import ./raster { Picture }
import ./shapes { Shape }

pub data Style {
  width: Width,
  spacing: Size = 0,  // the least length of a step of the grid, in ribbon widths
}

pub fn draw(network: Network, lanes: Lanes, style: Style) -> Picture fails TooLarge {
  layout = Layout(network, lanes, style.width, style.spacing)
  var all = List<Shape>()
  layout.paint_ribbons(edit all)
  framed(all, 3 * style.width)
}

// Moves the shapes onto a sheet that just holds them and a margin.
fn framed(take all: List<Shape>, margin: Int) -> Picture fails TooLarge {
  var bounds = all[0].bounds
  for shape in all { bounds = bounds.joined(shape.bounds) }
  left = bounds.reach(:west).ceil_div(pixel) + margin
  top = bounds.reach(:north).ceil_div(pixel) + margin
  width = Side.of(left + bounds.reach(:east).ceil_div(pixel) + margin) else fail TooLarge {}
  height = Side.of(top + bounds.reach(:south).ceil_div(pixel) + margin) else fail TooLarge {}
  for edit shape in all { shape = shape.moved(left, top) }
  Picture { width, height, shapes: all }
}
