// Turns an ordered network into a picture.
import ./bundles { Bundle, Width }
import ./chains { Lanes }
import ./compass { Octagon, pixel }
import ./network { Network }
import ./png { Side }
import ./raster { Picture }
import ./shapes { Shape }

pub data TooLarge {}

pub fn draw(network: Network, lanes: Lanes, width: Width) -> Picture fails TooLarge {
  step = 12 * width
  var all = List<Shape>()
  for id, bundle in bundles.arrange(network, width) {
    corridor = network.corridors[id]
    from = network.places[corridor.from]
    to = network.places[corridor.to]
    length = corridor.direction.measure(to.x - from.x, to.y - from.y) * step * pixel
    for lane, route in lanes[id] {
      edges = bundle.lane(lane)
      across = (edges.left * pixel, edges.right * pixel)
      ribbon = Octagon.rectangle(corridor.direction, (0, length), across)
      all.push(
        shapes.block(ribbon.moved(from.x * step, from.y * step), network.routes[route].color)
      )
    }
  }

  framed(all, 3 * width)
}

// Moves the shapes onto a sheet that just holds them and a margin.
fn framed(take all: List<Shape>, margin: Int) -> Picture fails TooLarge {
  var bounds = all[0].bounds
  for shape in all { bounds = bounds.joined(shape.bounds) }
  left = bounds.reach(:west).ceil_div(pixel) + margin
  top = bounds.reach(:north).ceil_div(pixel) + margin
  width = Side.of(left + bounds.reach(:east).ceil_div(pixel) + margin) else fail TooLarge {}
  height = Side.of(top + bounds.reach(:south).ceil_div(pixel) + margin) else fail TooLarge {}
  for edit shape in all { shape = shape.moved(left, top) }
  Picture { width, height, shapes: all }
}
