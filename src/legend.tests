import ./coverage { ink_in, ink_of }
import ./placing { text_shapes }

const map = Octagon.rectangle(:east, (0, 200 * pixel), (0, 50 * pixel))

test "the key has each route's color, below the map and no wider than it" {
  routes = List.filled_by(12, i => Route { name: "Route{i}", color: u32(i) })
  out = key(routes, map, 5, Font(8))
    .flat_map(entry => entry.ribbon.list() + text_shapes(Font(8), entry.name))
  for route in routes {
    expect ink_in(out, route.color).patches() == 1
    expect not ink_in(out, route.color)
      .touches(ink_of(out.filter(each => each.color != route.color)))
  }

  expect out.all(
    shape => not shape.bounds.overlaps(map) and shape.bounds.reach(:east) <= 200 * pixel
  )
}

test "the title is above the map" {
  large = title_font(Font(8))
  out = text_shapes(large, title("Big City", map, large))
  expect not out.is_empty() and out.all(shape => shape.bounds.reach(:south) < 0)
}
