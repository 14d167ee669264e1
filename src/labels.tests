import ./coverage { ink_of }
import ./map_file
import ./order
import ./placing { painted_at, ribbons_of, text_shapes }
import ./sample_maps { random_text }
import ./tiles

fn expect_every_name_in_the_clear(text: Str) {
  network = map_file.parse(text)
  var layout = Layout(network, order.choose(network).lanes, 4, 0)
  stations = layout.hubs.map(hub => Symbol.of(hub, layout.metrics))
  font = Font(8)
  labels = place_all(edit layout, stations, font)
  expect labels.map(label => label.place).sorted()
    == List
      .filled_by(stations.size, place => place)
      .filter(place => network.places[place].stops.size > 0)

  var drawn = ribbons_of(layout)
  drawn.retain(shape => shape.color != tiles.paper)
  for place, station in stations {
    symbol = station else continue
    drawn.append(
      painted_at(layout, place, (edit out) => symbol.paint(true, layout.metrics, edit out))
    )
  }

  var inks = [ink_of(drawn)].list()
  for label in labels {
    name = ink_of(text_shapes(font, label.caption(layout)))
    expect not inks.any(other => name.touches(other))
    inks.push(name)
  }
}

test "every station is named, and no name touches anything else" (seed: Int) {
  expect_every_name_in_the_clear(random_text(seed, 4, 7))
}

test "long names have room, even at a station with all eight arms" {
  var text = "station hub 0 0 Central Station of Everything\n"
  for way in compass.Direction.all {
    text.add("station {way.name} {way.dx} {way.dy} The Long Road to the {way.name}\n")
    text.add("corridor hub {way.name}\n")
    text.add("route {way.name} #ff0000 {way.name} hub {way.turned(3).name}\n")
  }

  expect_every_name_in_the_clear(text)
}
