// Puts each station's name beside its symbol, where it covers nothing. If some name has no room,
// the whole map is enlarged until it has.
import parallel
import vectors { vec2 }
import ./arms { Metrics }
import ./compass { Octagon, Vector, pixel }
import ./font { Caption, Font }
import ./hubs { Hub }
import ./layout { Layout }
import ./network { PlaceId }
import ./scene { TooLarge }
import ./symbols { Symbol }

// Where a name's baseline starts, in pixels from its station, and the box around the name.
pub data Spot { x: Int, y: Int, bounds: Octagon }

pub data Label { place: PlaceId, spot: Spot }

// The sixteen directions in which a name can lie from its symbol, the best first.
const sides: List<Vector> = [0, 8, 12, 4, 14, 2, 10, 6, 15, 1, 9, 7, 13, 3, 11, 5].map(
  sixteenths => {
    angle = F64(sixteenths * 45).to_radians() / 2.0
    vec2(angle.cos(), angle.sin())
  }
)

// Returns the spots for a name that are clear of its own station's ribbons, the nearest first.
fn spots_for(name: Str, hub: Hub, symbol: Symbol, metrics: Metrics, font: Font) -> List<Spot> {
  blocked = hub.regions(metrics) + symbol.bounds(metrics)
  (width, above, below) = (font.width(name), font.ascent(name), font.descent())
  margin = font.capital / 6
  edges = sides.map(side => symbol.edge(side, metrics))

  // Some spot is always found, since any two arms draw apart as they go out.
  var spots = List<Spot>(), distance = F64(margin + 2), tries_left = 3
  while tries_left > 0 {
    for i, side in sides {
      point = edges[i] + side.scale(distance)
      x = whole(point.x)
        + if side.x > 0.1 { 0 } else if side.x < -0.1 { -width } else { -width / 2 }
      y = whole(point.y)
        + if side.y > 0.1 { above } else if side.y < -0.1 { -below } else { font.capital / 2 }
      bounds = Octagon.rectangle(
        :east,
        ((x - margin) * pixel, (x + width + margin) * pixel),
        ((y - above - margin) * pixel, (y + below + margin) * pixel),
      )

      if not blocked.any(region => region.overlaps(bounds)) { spots.push(Spot { x, y, bounds }) }
    }

    distance += F64(font.capital) / 3.0
    if not spots.is_empty() { tries_left -= 1 }
  }

  spots
}

fn whole(length: F64) -> Int { length.round().to_int() else panic("a length is finite") }

// Something that a name mustn't cover. The names of `owners` have already allowed for it.
data Obstacle { bounds: Octagon, owners: (PlaceId, PlaceId) }

// Obstacles, filed under each square of a coarse grid that they reach into.
type Obstacles { side: Int, all: List<Obstacle> = [], squares: Map<(Int, Int), List<Int>> = Map() }

// Calls `visit` with each square that a region may reach into. It follows a diagonal row by row.
fn each_square(bounds: Octagon, side: Int, visit: fn((Int, Int))) {
  [east, south_east, south, south_west, west, north_west, north, north_east] = bounds.reaches
  for row in (-north).floor_div(side)..=south.floor_div(side) {
    (top, bottom) = (row * side, (row + 1) * side)
    left = max(-west, max(top - south_west, -bottom - north_west))
    right = min(east, min(south_east - top, north_east + bottom))
    for column in left.floor_div(side)..=right.floor_div(side) { visit((column, row)) }
  }
}

fn Obstacles.add(edit self, obstacle: Obstacle) {
  each_square(obstacle.bounds, @side, square => @squares.get_or_insert(square, []).push(@all.size))
  @all.push(obstacle)
}

fn Obstacles.is_free(self, bounds: Octagon, place: PlaceId) -> Bool {
  var is_free = true
  each_square(bounds, @side, square => {
    for index in @squares.get(square) else return {
      Obstacle { bounds: region, owners } = @all[index]
      if owners.0 != place and owners.1 != place and region.overlaps(bounds) { is_free = false }
    }
  })

  is_free
}

data Request { place: PlaceId, spots: List<Spot> }

fn request(layout: Layout, place: PlaceId, station: Symbol?, font: Font) -> Request? {
  name = try layout.network.places[place].station_name
  Request { place, spots: spots_for(name, layout.hubs[place], try station, layout.metrics, font) }
}

// Gives each name its first free spot, or returns none if some name has none.
fn try_to_place(layout: Layout, requests: [Request], font: Font) -> List<Label>? {
  var obstacles = Obstacles { side: max(2 * layout.step, 8 * font.capital) * pixel }
  for place, hub in layout.hubs {
    if hub.arms.is_empty() { continue }
    (x, y) = layout.position(place)
    obstacles.add(Obstacle { bounds: hub.bounds.moved(x, y), owners: (place, place) })
  }

  for id, corridor in layout.network.corridors {
    obstacles.add(Obstacle {
      bounds: layout.corridor_bounds(id),
      owners: (corridor.from, corridor.to),
    })
  }

  var labels = List<Label>()
  for Request { place, spots } in requests {
    (x, y) = layout.position(place)
    spot = try spots.first_where(each => obstacles.is_free(each.bounds.moved(x, y), place))

    // A wide space on each side keeps two names from reading as one.
    bounds = spot.bounds.moved(x - font.capital, y).joined(spot.bounds.moved(x + font.capital, y))
    obstacles.add(Obstacle { bounds, owners: (place, place) })
    labels.push(Label { place, spot })
  }

  labels
}

// `stations` has each place's symbol, if it has one.
pub fn place_all(edit layout: Layout, stations: [Symbol?], font: Font) -> List<Label>
    fails TooLarge {
  found = parallel.filled_by(stations.size, place => request(layout, place, stations[place], font))
  var requests = found.filter_map(each => each)

  // The names with the fewest choices go first.
  requests.sort_by_int(request => request.spots.size)
  loop {
    if try_to_place(layout, requests, font) is some(labels) { return labels }
    layout.enlarge(layout.step + layout.step / 12 + 1)
  }
}

pub fn Label.caption(self, layout: Layout) -> Caption {
  text = layout.network.places[@place].station_name else panic("only a station has a label")
  (x, y) = layout.position(@place)
  Caption { text, x: x + @spot.x, y: y + @spot.y }
}
