// What a station's name has to keep clear of, at one scale of the map.
import ./compass { Octagon }
import ./grid { Grid }
import ./layout { Layout }
import ./network { PlaceId }
import ./ruler { PlacedGlyph, Ruler, Station }
import ./symbols { Symbol }

type Kind =
  | ribbons(u32, u32)  // from one place to another, or at just one
  | station(u32)
  | dashes
  | name

data Obstacle { bounds: Octagon, kind: Kind }

// Whether it's in the way of this place's name, whose spots already allow for its own station and
// ribbons. Only stations and names have to keep out of the `room` around the name's `box`.
inline fn Obstacle.blocks(self, place: PlaceId, box: Octagon, room: Octagon) -> Bool {
  match @kind {
    :ribbons(from, to) => from != place and to != place and @bounds.overlaps(box)
    :station(at) => at != place and @bounds.overlaps(room)
    :dashes => @bounds.overlaps(box)
    :name => @bounds.overlaps(room)
  }
}

pub type Obstacles {
  pub readonly layout: read Layout,
  symbols: [Symbol?],  // for each place
  all: List<Obstacle> = [],
  grid: Grid,
}

// Everything that's on the map before any name is.
pub simd fn Obstacles.new(layout: Layout, symbols: [Symbol?]) -> Obstacles {
  lines = layout.network.corridors.size + layout.withdrawn.stretches.size
  count = layout.hubs.size + lines + symbols.count(symbol => symbol is not none)
  var obstacles = Obstacles { layout, symbols, grid: Grid(layout.bulk_region().reaches, count) }
  obstacles.all.reserve(count)
  for place, hub in layout.hubs {
    if hub.arms.is_empty() { continue }
    ((x, y), at) = (layout.position(place), u32(place))
    kind: Kind = if hub.stops.is_empty() { :ribbons(at, at) } else { :station(at) }
    obstacles.add(hub.bounds.moved(x, y), kind)
  }

  for id, corridor in layout.network.corridors {
    obstacles.add(layout.corridor_bounds(id), :ribbons(u32(corridor.from), u32(corridor.to)))
  }

  for bounds in layout.withdrawn_bounds() { obstacles.add(bounds, :dashes) }
  obstacles
}

inline fn Obstacles.add(edit self, bounds: Octagon, kind: Kind) {
  @grid.add(@all.size, bounds.reaches)
  @all.push(Obstacle { bounds, kind })
}

pub inline fn Obstacles.add_name(edit self, room: Octagon) { @add(room, :name) }

// Whether a name's box covers nothing, and keeps `berth` pixels away from other names and stations.
pub inline fn Obstacles.leave_room(self, place: PlaceId, box: Octagon, berth: Int) -> Bool {
  room = box.widened(berth, berth)
  not @grid.any_near(room.reaches, index => @all[index].blocks(place, box, room))
}

// Whether a name's letters, which lie within `box`, are twice as far from every other station as
// from its own.
pub fn Obstacles.leave_no_doubt(
  self,
  place: PlaceId,
  box: Octagon,
  letters: [PlacedGlyph],
  ruler: Ruler,
) -> Bool {
  if letters.is_empty() { return true }
  own = @station(place)
  rough = ruler.rough_distance(letters, own)
  reach = safe_distance(rough, ruler).ceil().to_int() else panic("a length is finite")
  near = box.widened(reach, reach)

  // Usually no station is near enough to need the true distances.
  var known: F64? = none
  not @grid.any_near(near.reaches, index => {
    :station(other) = @all[index].kind else return false
    if other == place or not @all[index].bounds.overlaps(near) { return false }
    safe = known else safe_distance(ruler.distance(letters, own, limit: rough), ruler)
    known = safe
    ruler.distance(letters, @station(other), limit: safe) < safe
  })
}

// How far other stations have to be from a name that's this far from its own. The rest allows for
// the ink between the points that a ruler measures from, and for a pixel of blur in each distance.
fn safe_distance(own_distance: F64, ruler: Ruler) -> F64 {
  2.0 * own_distance + F64(ruler.font.capital) / 32.0 + 3.0
}

inline fn Obstacles.station(self, place: PlaceId) -> Station {
  Station { symbol: @symbols[place] else panic("a route stops there"), at: @layout.position(place) }
}
