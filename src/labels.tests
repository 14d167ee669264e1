import ./bundles { Width }
import ./coverage { ink_of, spacing_for }
import ./dashes
import ./ground
import ./hubs { Hub }
import ./map_file
import ./name_distances { expect_names_by_their_stations }
import ./network { Network }
import ./order
import ./placing { label_shapes, painted_at, ribbons_of }
import ./plain_wrapping { plain_lines }
import ./sample_maps { bare_star, plan_text, random_text, star_text, with_names }
import ./tiles
import ./shapes

// With a base, the map has the dashes that it would have as a proposal.
fn layout_of(network: Network, width: Width, spacing: Size, base: Str?) -> Layout {
  from network

  var layout = Layout(network, order.choose(network).lanes, width, spacing)
  if base is some(text) {
    layout.share(layout.extent, layout.step, ground.withdrawn(map_file.parse(text), network))
  }

  layout
}

fn symbols_of(layout: Layout) -> List<Symbol?> {
  layout.hubs.map(hub => Symbol.of(hub, layout.metrics))
}

// A map whose names have been placed, in the font that goes with its width.
data Named { layout: Layout, symbols: List<Symbol?>, font: Font, labels: List<Label> }

fn Named.new(network: Network, width: Width, base: Str? = none) -> Named {
  var layout = layout_of(network, width, 0, base)
  (symbols, font) = (symbols_of(layout), Font(max(3 * width / 2 + 1, 8)))
  labels = place_all(edit layout, symbols, font)
  Named { layout, symbols, font, labels }
}

fn expect_every_name_in_the_clear(text: Str, width: Width = 4, base: Str? = none) {
  (network, spacing) = (map_file.parse(text), spacing_for(width))
  Named { layout, symbols, font, labels } = Named(network, width, base)
  expect labels.map(label => label.place).sorted()
    == List
      .filled_by(symbols.size, place => place)
      .filter(place => network.places[place].stops.size > 0)

  var drawn = ribbons_of(layout)
  drawn.retain(shape => shape.color != tiles.paper)
  drawn.append(layout.withdrawn_bounds().map(region => shapes.block(region, dashes.gray)))
  for place, found in symbols {
    symbol = found else continue
    drawn.append(
      painted_at(layout, place, (edit out) => symbol.paint(true, layout.metrics, edit out))
    )
  }

  var inks = [ink_of(drawn, spacing)].list()
  for label in labels {
    var written = List<Text>()
    label.each_line(layout, font, line => written.push(line.text))
    expect written == plain_lines(network.places[label.place].station_name else panic("it's named"))

    for line in label_shapes(layout, font, label) {
      ink = ink_of(line, spacing)
      expect not inks.any(other => ink.touches(other))
      inks.push(ink)
    }
  }
}

test "every station is named, and no name touches anything else" (seed: Int) {
  expect_every_name_in_the_clear(random_text(seed, 4, 7))
}

test "no name touches anything else, at any width" (seed: Int, width: Width) {
  expect_every_name_in_the_clear(random_text(seed, 3, 7), width)
}

test "no line of a wrapped name touches anything else" (seed: Int, width: Width) {
  expect_every_name_in_the_clear(with_names(random_text(seed, 3, 4), seed), width)
}

test "no name touches a dash, or anything else in a proposal" (city: Int, width: Width) {
  expect_every_name_in_the_clear(with_names(plan_text(city, 1), city), width, plan_text(city, 0))
  expect_every_name_in_the_clear(
    with_names(random_text(city, 3, 2), 1),
    width,
    random_text(0, 3, 24),
  )
}

test "a name has room where dashes leave its station in all the other directions" {
  base = bare_star(ends: "point", hub_name: "Central Station of Everything")
  routes = compass.Direction.all.map(way => "route {way.name} #ff0000 hub {way.name}\n")
  expect_every_name_in_the_clear(base + routes[each(0..8)], each(2, 9), base + routes.join(""))
}

test "a name's lines go down in order, a little apart, and line up toward its station" {
  font = Font(each(8, 9, 13, 25, 1501))
  (alignment, left_share) = each((Alignment.left, 0), (:center, 1), (:right, 2))
  name = each("|gypsy|jetty| |Quay| |Lodge|Hill|", "|Jąsy|jetty| |ẾÅ|Way| |Lodge|Hill|")
  network = map_file.parse("station a 0 0 {name}\npoint b 1 0\ncorridor a b\nroute 1 #000000 a b")
  layout = Layout(network, [[0]], 4, 0)
  lines = label_shapes(layout, font, Label { place: 0, spot: Spot { x: 0, y: 0, alignment } })
    .map(line => shapes.bounds_of(line))
  expect lines.size == 3
  for i in 1..lines.size {
    gap = -lines[i].reach(:north) - lines[i - 1].reach(:south)
    expect pixel <= gap < font.capital * pixel

    // Twice the position of the edge, or the middle, that they share.
    [one, other] = lines[i - 1..=i].map(
      line => left_share * line.reach(:east) - (2 - left_share) * line.reach(:west)
    ) else panic("it's two")
    expect (one - other).abs() <= pixel + 2
  }
}

// Nothing that could be taken for one of its lines, or for its station, is within a capital's
// height.
fn expect_wrapped_names_apart(text: Str, width: Width) {
  network = map_file.parse(text)
  Named { layout, symbols, font, labels } = Named(network, width)
  names = labels.map(label => label_shapes(layout, font, label))
  for index, lines in names {
    if lines.size == 1 { continue }
    block = shapes.bounds_of(lines.flatten())
    near = [(0, -1), (0, 1), (-1, 0), (1, 0)].map(
      ((x, y)) => block.moved(x * font.capital, y * font.capital)
    )
    for other, Label { place, .. } in labels {
      if other == index { continue }
      symbol = symbols[place] else panic("it has a label")
      marks = painted_at(layout, place, (edit out) => symbol.paint(true, layout.metrics, edit out))
      for shape in marks + names[other].flatten() {
        expect not near.any(region => region.overlaps(shape.bounds))
      }
    }
  }
}

test "a wrapped name stands apart from other names and stations" (seed: Int, width: Width) {
  expect_wrapped_names_apart(with_names(random_text(seed, 4, 5), seed), width)
}

test "a wrapped name stands apart along a line of close stations, whichever way that runs" {
  (way, long) = (each(compass.Direction.all[..4]), each(0..4))
  var text = "corridor s0 s3\nroute 1 #000000 s0 s1 s2 s3\n"
  for i in 0..4 {
    name = if i == long or i == 2 { "Royal Botanic Gardens East" } else { "Cedar" }
    text.add("station s{i} {i * way.dx} {i * way.dy} {name}\n")
  }

  expect_wrapped_names_apart(text, 8)
}

fn expect_unmistakable(text: Str, width: Width) {
  network = map_file.parse(text)
  Named { layout, font, labels, .. } = Named(network, width)
  expect_names_by_their_stations(layout, font, labels)
}

test "a name is twice as far from other stations as from its own" (seed: Int, width: Width) {
  expect_unmistakable(random_text(seed, 4, 5), width)
  expect_unmistakable(with_names(random_text(seed, 3, 4), seed), width)
}

test "on parallel streets, a name is twice as far from other stations, however little ink it has" {
  name = each("Eastgate", ".", "'T'", "_ -", "\u{a0}\u{a0}\u{a0}Elm", "L Saint-Germain-des-Pres J")
  way = each(compass.Direction.all[..4])
  var text = ""
  for street in 0..3 {
    for i in 0..3 {
      (x, y) = (i * way.dx + street * way.dy, i * way.dy + street * Int(way.dy == 0))
      text.add("station s{street}{i} {x} {y} {name}\n")
    }

    text.add("corridor s{street}0 s{street}2\n")
    text.add("route {street} #000000 s{street}0 s{street}1 s{street}2\n")
  }

  expect_unmistakable(text, each(2, 8, 16))
}

test "long names have room, even at a station with all eight arms" {
  var text =
    bare_star(hub_name: "Central Station of Everything", end_prefix: "The Long Road to the")
  for way in compass.Direction.all {
    text.add("route {way.name} #ff0000 {way.name} hub {way.turned(3).name}\n")
  }

  expect_every_name_in_the_clear(text)
}

// The plain version lists each name's spots, and tries them against every obstacle.
fn plain_edge(symbol: Symbol, toward: Vector, metrics: Metrics) -> Vector {
  var ends = List<Vector>(), total = Vector.zero(), count = 0
  symbol.each_end(end => ends.push(end))
  farthest = ends.max_by(end => end.dot(toward)) else panic("a symbol has a mark")
  for end in ends {
    if (farthest - end).dot(toward) < 0.01 { (total, count) = (total + end, count + 1) }
  }

  total.scale(1.0 / F64(count)) + toward.scale(metrics.mark_radius)
}

fn nearest(length: F64) -> Int { length.round().to_int() else panic("a length is finite") }

fn plain_spots(
  name: Str,
  hub: Hub,
  dashed: [Octagon],
  symbol: Symbol,
  metrics: Metrics,
  font: Font,
) -> List<(Spot, Octagon)> {
  var blocked = copy dashed
  hub.add_regions(edit blocked)
  symbol.add_bounds(metrics, edit blocked)
  lines = plain_lines(name)
  width = lines.map(line => font.width(line)).max() else panic("a name has a line")
  above = font.ascent(name)
  depth = (lines.size - 1) * (above + font.descent() + font.capital / 4)
  below = depth + font.descent()
  margin = font.capital / 6

  var spots = List<(Spot, Octagon)>(), distance = F64(margin + 2), tries_left = 3
  while tries_left > 0 {
    for side in sides {
      point = plain_edge(symbol, side, metrics) + side.scale(distance)
      (alignment, shift): (Alignment, Int) = if side.x > 0.1 {
        (:left, 0)
      } else if side.x < -0.1 {
        (:right, width)
      } else {
        (:center, width / 2)
      }

      x = nearest(point.x) - shift
      y = nearest(point.y)
        + if side.y > 0.1 {
          above
        } else if side.y < -0.1 {
          -below
        } else {
          (font.capital - depth) / 2
        }

      bounds = Octagon.rectangle(
        :east,
        ((x - margin) * pixel, (x + width + margin) * pixel),
        ((y - above - margin) * pixel, (y + below + margin) * pixel),
      )

      if not blocked.any(region => region.overlaps(bounds)) {
        spots.push((Spot { x, y, alignment }, bounds))
      }
    }

    distance += F64(font.capital) / 3.0
    if not spots.is_empty() { tries_left -= 1 }
  }

  spots
}

fn plain_widened(bounds: Octagon, x: Int, y: Int) -> Octagon {
  bounds.moved(-x, -y)
    .joined(bounds.moved(x, -y))
    .joined(bounds.moved(-x, y))
    .joined(bounds.moved(x, y))
}

// Tries every point of every letter.
fn plain_distance(
  layout: Layout,
  label: Label,
  place: PlaceId,
  symbol: Symbol,
  font: Font,
  skeletons: [List<Vector>],
) -> F64 {
  var least = F64.infinity()
  (left, top) = layout.position(place)
  label.each_line(layout, font, line => {
    _ = font.set(line.text, (glyph, x, y) => {
      origin = vec2(F64(line.anchor.0 + line.x + x - left), F64(line.anchor.1 + line.y + y - top))
      least = min(least, symbol.distance_to(skeletons[glyph], origin, layout.metrics))
    })
  })

  least - font.pen_radius()
}

fn plain_is_unmistakable(
  layout: Layout,
  symbols: [Symbol?],
  label: Label,
  font: Font,
  skeletons: [List<Vector>],
) -> Bool {
  symbol = symbols[label.place] else panic("it has a name")
  own = plain_distance(layout, label, label.place, symbol, font, skeletons)
  for place, found in symbols {
    if place == label.place { continue }
    other = plain_distance(layout, label, place, found else continue, font, skeletons)
    if other < 2.0 * own + F64(font.capital) / 32.0 + 3.0 { return false }
  }

  true
}

fn plain_try(
  layout: Layout,
  symbols: [Symbol?],
  requests: [(PlaceId, List<(Spot, Octagon)>)],
  font: Font,
) -> List<Label>? {
  var ribbons = List<(Octagon, [PlaceId; 2])>(), names_and_stations = List<(Octagon, PlaceId)>()
  for place, hub in layout.hubs {
    (x, y) = layout.position(place)
    if not hub.arms.is_empty() { ribbons.push((hub.bounds.moved(x, y), [place, place])) }
    if not hub.stops.is_empty() { names_and_stations.push((hub.bounds.moved(x, y), place)) }
  }

  for id, corridor in layout.network.corridors {
    ribbons.push((layout.corridor_bounds(id), [corridor.from, corridor.to]))
  }

  (dashed, skeletons) = (layout.withdrawn_bounds(), font.skeletons())
  var labels = List<Label>()
  for (place, spots) in requests {
    (x, y) = layout.position(place)
    name = layout.network.places[place].station_name else panic("it's a station")
    berth = if plain_lines(name).size > 1 { font.capital } else { 0 }
    (spot, bounds) = try spots.first_where(each => {
      box = each.1.moved(x, y)
      room = plain_widened(box, berth, berth)
      ribbons.all(((region, owners)) => owners.has(place) or not region.overlaps(box))
        and dashed.all(region => not region.overlaps(box))
        and names_and_stations.all(((region, owner)) => owner == place or not region.overlaps(room))
        and plain_is_unmistakable(layout, symbols, Label { place, spot: each.0 }, font, skeletons)
    })

    names_and_stations.push((plain_widened(bounds.moved(x, y), font.capital, berth), place))
    labels.push(Label { place, spot })
  }

  labels
}

// The dashed lines that touch a place, measured from there and drawn out far beyond their ends.
fn plain_dashed_arms(layout: Layout, place: PlaceId) -> List<Octagon> {
  at = layout.network.places[place]
  layout.withdrawn.stretches.filter_map(stretch => {
    far = stretch.scaled(at.x, at.y, 4 * png.max_side)
    if far.across() != 0 or far.from > 0 or far.to < 0 { return none }
    dashes.region(far, nearest(layout.metrics.width))
  })
}

fn plain_place_all(edit layout: Layout, symbols: [Symbol?], font: Font) -> List<Label> {
  var requests = List<(PlaceId, List<(Spot, Octagon)>)>()
  for place, found in symbols {
    symbol = found else continue
    name = layout.network.places[place].station_name else panic("it's a station")
    dashed = plain_dashed_arms(layout, place)
    requests.push(
      (place, plain_spots(name, layout.hubs[place], dashed, symbol, layout.metrics, font))
    )
  }

  requests.sort_by_int(request => request.1.size)
  loop {
    if plain_try(layout, symbols, requests, font) is some(labels) { return labels }
    layout.enlarge(layout.step + layout.step / 12 + 1)
  }
}

// Expects both versions to do the same, and returns whether the names fit in a picture.
fn fit_as_plain(text: Str, width: Width, font: Font, spacing: Size = 0, base: Str? = none) -> Bool {
  network = map_file.parse(text)
  var layout = layout_of(network, width, spacing, base), other = copy layout
  symbols = symbols_of(layout)
  placed = some(place_all(edit layout, symbols, font)) catch _ { none }
  plain = some(plain_place_all(edit other, symbols, font)) catch _ { none }
  expect placed == plain and layout.step == other.step
  placed is not none
}

type TestWidth = Int where 2 <= it <= 40

test "names go where the plain version puts them" (
  seed: Int,
  width: TestWidth,
  capital: TestWidth,
) {
  expect fit_as_plain(random_text(seed, 4, 7), width, Font(4 + 4 * capital))
}

test "names that wrap go where the plain version puts them" (
  seed: Int,
  width: TestWidth,
  capital: TestWidth,
) {
  expect fit_as_plain(with_names(random_text(seed, 4, 7), seed), width, Font(4 + 4 * capital))
}

test "among dashes, names go where the plain version puts them" (
  city: Int,
  width: TestWidth,
  capital: TestWidth,
) {
  text = with_names(plan_text(city, 1), city)
  expect fit_as_plain(text, width, Font(4 + 4 * capital), base: plan_text(city, 0))
  expect fit_as_plain(text, width, Font(4 + 4 * capital), base: random_text(city, 4, 7))
}

test "at the greatest width and size, names go where the plain version puts them" (seed: Int) {
  expect fit_as_plain(random_text(seed, 4, 7), 1000, Font(1501), spacing: each(0, 333))
}

test "at a crowded junction, even the widest names go where the plain version puts them" {
  set_time_limit(120s)
  (seed, letters, others) = (each(0..3), each(1, 100, 250, 500), each("station", "point"))
  name = "W".repeat(letters)
  text = star_text(seed, 200)
    .replace("station", others)
    .replace("{others} hub 0 0", "station hub 0 0 {name}")

  // The name runs along a corridor. It has to end before the next place if that's a station, and on
  // one map even if it isn't. No picture has room for that.
  is_too_large = letters >= 250 and (others == "station" or seed == 1)
  expect fit_as_plain(text, 1000, Font(1501)) != is_too_large
}

type Reach = Int where -png.max_side <= it <= png.max_side

test "a box that's one unit into a region overlaps it, however far out" (x: Reach, y: Reach) {
  bounds = Octagon.rectangle(:east, (-pixel, png.max_side * pixel), (-1501 * pixel, 0))
  (xs, ys): (BySide, BySide) =
    (fixed.by_index(i => F64(x + i % 4 - 1)), fixed.by_index(i => F64(y + i / 4 - 1)))
  for side in 0..8 {
    for depth in [0, 1] {
      var region = Octagon { reaches: [8 * png.max_side * pixel; 8] }
      region.reaches[side] = depth - bounds.moved(x, y).reaches[(side + 4) % 8]
      found = overlapping(region, bounds, xs, ys)
      for i in 0..side_count {
        expect ((found >> i) & 1 == 1)
          == region.overlaps(bounds.moved(x + i % 4 - 1, y + i / 4 - 1))
      }
    }
  }
}
