import ./coverage { ink_in, ink_of }
import ./placing { text_shapes }

const map = Octagon.rectangle(:east, (0, 200 * pixel), (0, 50 * pixel))

test "the key has each route's color, below the map and no wider than it" {
  routes = List.filled_by(12, i => Route { name: "Route{i}", color: u32(i) })
  out = key(routes, map, 5, Font(8))
    .flat_map(entry => entry.sample + text_shapes(Font(8), entry.name))
  for route in routes {
    expect ink_in(out, route.color).patches() == 1
    expect not ink_in(out, route.color)
      .touches(ink_of(out.filter(each => each.color != route.color)))
  }

  expect out.all(
    shape => not shape.bounds.overlaps(map) and shape.bounds.reach(:east) <= 200 * pixel
  )
}

test "the title is above the map" {
  large = title_font(Font(8))
  out = text_shapes(large, title("Big City", map, large))
  expect not out.is_empty() and out.all(shape => shape.bounds.reach(:south) < 0)
}

test "dashes come last, and are spaced just like a route" {
  (count, width) = (each(1..6), each(2, 5))
  routes = List.filled_by(count, i => Route { name: "R{i}", color: 0 })
  entries = key(routes, map, width, Font(8), has_dashes: true)
  alike = key(routes + [Route { name: "Withdrawn", color: 0 }], map, width, Font(8))
  expect entries.map(entry => entry.name) == alike.map(entry => entry.name)

  (dashed, solid) = (shapes.bounds_of(entries[count].sample), shapes.bounds_of(alike[count].sample))
  expect dashed.reach(:west) == solid.reach(:west) and dashed.reach(:east) == solid.reach(:east)
  expect dashed.reach(:north) <= solid.reach(:north) and dashed.reach(:south) <= solid.reach(:south)
  expect ink_in(entries[count].sample, 0x99_9999).patches() >= 3
}
