import ./coverage { ink_of }
import ./map_file
import ./order
import ./raster
import ./sample_maps { random_text }

fn expect_every_name_in_the_clear(text: Str) {
  network = map_file.parse(text)
  var layout = Layout(network, order.choose(network).lanes, 4, 0)
  stations = layout.hubs.map(hub => Symbol.of(hub, layout.metrics))
  font = Font(8)
  labels = place_all(edit layout, stations, font)
  expect labels.map(label => label.place).sorted()
    == List
      .filled_by(stations.size, place => place)
      .filter(place => network.places[place].stops.size > 0)

  var drawn = List<Shape>()
  layout.paint_ribbons(edit drawn)
  drawn.retain(shape => shape.color != raster.paper)
  for place, station in stations {
    first = drawn.size
    (station else continue).paint(true, layout.metrics, edit drawn)
    layout.move_to(place, edit drawn[first..])
  }

  var inks = [ink_of(drawn)].list()
  for label in labels {
    var letters = List<Shape>()
    label.paint(layout, font, edit letters)
    name = ink_of(letters)
    expect not inks.any(other => name.touches(other))
    inks.push(name)
  }
}

test "every station is named, and no name touches anything else" (seed: Int) {
  expect_every_name_in_the_clear(random_text(seed, 4, 7))
}

test "long names have room, even at a station with all eight arms" {
  var text = "station hub 0 0 Central Station of Everything\n"
  for way in compass.Direction.all {
    text.add("station {way.name} {way.dx} {way.dy} The Long Road to the {way.name}\n")
    text.add("corridor hub {way.name}\n")
    text.add("route {way.name} #ff0000 {way.name} hub {way.turned(3).name}\n")
  }

  expect_every_name_in_the_clear(text)
}
