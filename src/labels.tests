import ./coverage { ink_of }
import ./hubs { Hub }
import ./map_file
import ./order
import ./placing { painted_at, ribbons_of, text_shapes }
import ./sample_maps { random_text }
import ./tiles

fn expect_every_name_in_the_clear(text: Str) {
  network = map_file.parse(text)
  var layout = Layout(network, order.choose(network).lanes, 4, 0)
  stations = layout.hubs.map(hub => Symbol.of(hub, layout.metrics))
  font = Font(8)
  labels = place_all(edit layout, stations, font)
  expect labels.map(label => label.place).sorted()
    == List
      .filled_by(stations.size, place => place)
      .filter(place => network.places[place].stops.size > 0)

  var drawn = ribbons_of(layout)
  drawn.retain(shape => shape.color != tiles.paper)
  for place, station in stations {
    symbol = station else continue
    drawn.append(
      painted_at(layout, place, (edit out) => symbol.paint(true, layout.metrics, edit out))
    )
  }

  var inks = [ink_of(drawn)].list()
  for label in labels {
    name = ink_of(text_shapes(font, label.caption(layout)))
    expect not inks.any(other => name.touches(other))
    inks.push(name)
  }
}

test "every station is named, and no name touches anything else" (seed: Int) {
  expect_every_name_in_the_clear(random_text(seed, 4, 7))
}

test "long names have room, even at a station with all eight arms" {
  var text = "station hub 0 0 Central Station of Everything\n"
  for way in compass.Direction.all {
    text.add("station {way.name} {way.dx} {way.dy} The Long Road to the {way.name}\n")
    text.add("corridor hub {way.name}\n")
    text.add("route {way.name} #ff0000 {way.name} hub {way.turned(3).name}\n")
  }

  expect_every_name_in_the_clear(text)
}

// The plain version lists each name's spots, and tries them against every obstacle.
fn plain_edge(symbol: Symbol, toward: Vector, metrics: Metrics) -> Vector {
  var ends = List<Vector>(), total = Vector.zero(), count = 0
  symbol.each_end(end => ends.push(end))
  farthest = ends.max_by(end => end.dot(toward)) else panic("a symbol has a mark")
  for end in ends {
    if (farthest - end).dot(toward) < 0.01 { (total, count) = (total + end, count + 1) }
  }

  total.scale(1.0 / F64(count)) + toward.scale(metrics.mark_radius)
}

fn nearest(length: F64) -> Int { length.round().to_int() else panic("a length is finite") }

fn plain_spots(
  name: Str,
  hub: Hub,
  symbol: Symbol,
  metrics: Metrics,
  font: Font,
) -> List<(Spot, Octagon)> {
  var blocked = List<Octagon>()
  hub.add_regions(edit blocked)
  symbol.add_bounds(metrics, edit blocked)
  (width, above, below) = (font.width(name), font.ascent(name), font.descent())
  margin = font.capital / 6

  var spots = List<(Spot, Octagon)>(), distance = F64(margin + 2), tries_left = 3
  while tries_left > 0 {
    for side in sides {
      point = plain_edge(symbol, side, metrics) + side.scale(distance)
      x = nearest(point.x)
        + if side.x > 0.1 { 0 } else if side.x < -0.1 { -width } else { -width / 2 }
      y = nearest(point.y)
        + if side.y > 0.1 { above } else if side.y < -0.1 { -below } else { font.capital / 2 }
      bounds = Octagon.rectangle(
        :east,
        ((x - margin) * pixel, (x + width + margin) * pixel),
        ((y - above - margin) * pixel, (y + below + margin) * pixel),
      )

      if not blocked.any(region => region.overlaps(bounds)) { spots.push((Spot { x, y }, bounds)) }
    }

    distance += F64(font.capital) / 3.0
    if not spots.is_empty() { tries_left -= 1 }
  }

  spots
}

fn plain_try(
  layout: Layout,
  requests: [(PlaceId, List<(Spot, Octagon)>)],
  font: Font,
) -> List<Label>? {
  var obstacles = List<(Octagon, [PlaceId; 2])>(), labels = List<Label>()
  for place, hub in layout.hubs {
    (x, y) = layout.position(place)
    if not hub.arms.is_empty() { obstacles.push((hub.bounds.moved(x, y), [place, place])) }
  }

  for id, corridor in layout.network.corridors {
    obstacles.push((layout.corridor_bounds(id), [corridor.from, corridor.to]))
  }

  for (place, spots) in requests {
    (x, y) = layout.position(place)
    (spot, bounds) = try spots.first_where(each => {
      obstacles.all(
        ((region, owners)) => owners.has(place) or not region.overlaps(each.1.moved(x, y))
      )
    })

    obstacles.push(
      (bounds.moved(x - font.capital, y).joined(bounds.moved(x + font.capital, y)), [place, place])
    )
    labels.push(Label { place, spot })
  }

  labels
}

fn plain_place_all(edit layout: Layout, stations: [Symbol?], font: Font) -> List<Label> {
  var requests = List<(PlaceId, List<(Spot, Octagon)>)>()
  for place, station in stations {
    symbol = station else continue
    name = layout.network.places[place].station_name else panic("it's a station")
    requests.push((place, plain_spots(name, layout.hubs[place], symbol, layout.metrics, font)))
  }

  requests.sort_by_int(request => request.1.size)
  loop {
    if plain_try(layout, requests, font) is some(labels) { return labels }
    layout.enlarge(layout.step + layout.step / 12 + 1)
  }
}

type TestWidth = Int where 2 <= it <= 40

test "names go where the plain version puts them" (
  seed: Int,
  width: TestWidth,
  capital: TestWidth,
) {
  network = map_file.parse(random_text(seed, 4, 7))
  var layout = Layout(network, order.choose(network).lanes, width, 0), other = copy layout
  stations = layout.hubs.map(hub => Symbol.of(hub, layout.metrics))
  font = Font(4 + 4 * capital)
  expect place_all(edit layout, stations, font) == plain_place_all(edit other, stations, font)
  expect layout.step == other.step
}
