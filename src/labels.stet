// Puts each station's name beside its symbol, where it covers nothing and can't be taken for
// another station's. If some name has no room, the whole map is enlarged until it has.
import masks
import vectors { vec2 }
import ./arms { Metrics }
import ./compass { Octagon, Vector, pixel }
import ./fixed
import ./font { Caption, Font }
import ./layout { Layout }
import ./names { Name }
import ./network { PlaceId }
import ./obstacles { Obstacles }
import ./png
import ./ruler { PlacedGlyph, Ruler }
import ./scene { TooLarge }
import ./symbols { Symbol }

// A name's lines are flush with the edge that faces its symbol, or centered above or below it.
pub type Alignment = left | center | right

// How much of a spare width goes on the left.
inline fn Alignment.indent(self, spare: Int) -> Int {
  match self {
    :left => 0
    :center => spare / 2
    :right => spare
  }
}

// Where a name's first baseline meets its left edge, in pixels from its station.
pub data Spot { x: Int, y: Int, alignment: Alignment }

pub data Label { place: PlaceId, spot: Spot }

// The sixteen directions in which a name can lie from its symbol, the best first.
const side_count = 16

const sides: [Vector; side_count] = fixed.map(
  [0, 8, 12, 4, 14, 2, 10, 6, 15, 1, 9, 7, 13, 3, 11, 5],
  sixteenths => {
    angle = F64(sixteenths * 45).to_radians() / 2.0
    vec2(angle.cos(), angle.sin())
  },
)

// Each side's place in a ring of spots. A ring's spots are worked out side by side, in floats that
// hold whole numbers exactly.
type BySide = [F64; side_count]

const side_xs: BySide = fixed.map(sides, side => side.x)
const side_ys: BySide = fixed.map(sides, side => side.y)

const alignments: [Alignment; side_count] = fixed.map(sides, side => {
  if side.x > 0.1 { Alignment.left } else if side.x < -0.1 { :right } else { :center }
})

// The spots at one distance from a symbol, and a bit for each that's clear of the station's
// ribbons.
data Ring { xs: [i32; side_count], ys: [i32; side_count], clear: u16 }

// A name's spots, the nearest first. `bounds` is its box when it starts at (0, 0), and it keeps
// `berth` more pixels away from other names and stations.
data Request { place: PlaceId, name: Name, bounds: Octagon, berth: Int, rings: [Ring; 3] }

fn Request.choices(self) -> Int { @rings.sum(ring => ring.clear.count_ones()) }

// For each side, the point on the marks' outline that's farthest that way, or the middle of those
// that tie.
inline fn edges(symbol: Symbol, metrics: Metrics) -> (BySide, BySide) {
  var reach = [-F64.infinity(); side_count], far_xs = [F64(0); side_count], far_ys = copy far_xs
  symbol.each_end(end => {
    for i in 0..side_count {
      along = end.x * side_xs[i] + end.y * side_ys[i]
      (far_xs[i], far_ys[i]) = if along > reach[i] {
        (end.x, end.y)
      } else {
        (far_xs[i], far_ys[i])
      }

      reach[i] = if along > reach[i] { along } else { reach[i] }
    }
  })

  var xs = [F64(0); side_count], ys = copy xs, counts = copy xs
  symbol.each_end(end => {
    for i in 0..side_count {
      is_tied = (far_xs[i] - end.x) * side_xs[i] + (far_ys[i] - end.y) * side_ys[i] < 0.01
      xs[i] += if is_tied { end.x } else { 0.0 }
      ys[i] += if is_tied { end.y } else { 0.0 }
      counts[i] += if is_tied { 1.0 } else { 0.0 }
    }
  })

  for i in 0..side_count {
    xs[i] = xs[i] * (1.0 / counts[i]) + side_xs[i] * metrics.mark_radius
    ys[i] = ys[i] * (1.0 / counts[i]) + side_ys[i] * metrics.mark_radius
  }

  (xs, ys)
}

// A bit for each spot at which a name's box overlaps a region.
inline fn overlapping(region: Octagon, bounds: Octagon, xs: BySide, ys: BySide) -> u16 {
  limits: [F64; 8] =
    fixed.by_index(i => F64(region.reaches[i] + bounds.reaches[(i + 4) % 8]) / F64(pixel))
  [east, south_east, south, south_west, west, north_west, north, north_east] = limits
  masks.bitmask_x16(i => {
    (x, y, sum, difference) = (xs[i], ys[i], xs[i] + ys[i], xs[i] - ys[i])
    (x < east)
      & (x > -west)
      & (y < south)
      & (y > -north)
      & (sum < south_east)
      & (sum > -north_west)
      & (difference < north_east)
      & (difference > -south_west)
  })
}

fn name_at(layout: Layout, place: PlaceId, font: Font) -> Name {
  Name(layout.network.places[place].station_name else panic("only a station has a symbol"), font)
}

// Finds the spots for a name that are clear of its own station's ribbons and dashes.
simd fn Request.new(layout: Layout, place: PlaceId, symbol: Symbol, font: Font) -> Request {
  name = name_at(layout, place, font)
  box = NameBox(name, font)
  rings = box.rings(edges(symbol, layout.metrics), own_regions(layout, place, symbol), font)

  // Next to another name or station, one line of a wrapped name would seem to belong to that.
  berth = if name.lines.size > 1 { font.capital } else { 0 }
  Request { place, name, bounds: box.bounds, berth, rings }
}

// The regions of a station's ribbons, dashes and symbol, measured from its place.
inline fn own_regions(layout: Layout, place: PlaceId, symbol: Symbol) -> List<Octagon> {
  var regions = List<Octagon>()
  regions.reserve(16)
  layout.hubs[place].add_regions(edit regions)
  layout.add_withdrawn_arms(place, edit regions)
  symbol.add_bounds(layout.metrics, edit regions)
  regions
}

// A name's box, which includes a margin. For each side, `rights` and `downs` lead from the point
// that's beside the symbol to the start of the first baseline.
data NameBox { bounds: Octagon, margin: Int, rights: BySide, downs: BySide }

inline fn NameBox.new(name: Name, font: Font) -> NameBox {
  (width, above, below) = (name.width, name.ascent, name.depth() + font.descent())
  if max(width, above + below) > png.max_side { fail TooLarge {} }
  margin = font.capital / 6
  bounds = Octagon.rectangle(
    :east,
    (-margin * pixel, (width + margin) * pixel),
    ((-above - margin) * pixel, (below + margin) * pixel),
  )

  var rights = [F64(0); side_count], downs = copy rights
  (top, bottom, level) = (F64(above), F64(-below), F64((font.capital - name.depth()) / 2))
  for i in 0..side_count {
    rights[i] = -F64(alignments[i].indent(width))
    downs[i] = if side_ys[i] > 0.1 { top } else if side_ys[i] < -0.1 { bottom } else { level }
  }

  NameBox { bounds, margin, rights, downs }
}

// The nearest ring around a symbol's edges that has a spot clear of `blocked`, and the next two.
inline fn NameBox.rings(
  self,
  around: (BySide, BySide),
  blocked: [Octagon],
  font: Font,
) -> [Ring; 3] {
  (edge_xs, edge_ys) = around

  // Some spot is always found, since any two arms draw apart as they go out.
  var rings = [Ring { xs: [0; side_count], ys: [0; side_count], clear: 0 }; 3]
  var distance = F64(@margin + 2), found = 0
  while found < rings.size {
    var xs = [F64(0); side_count], ys = copy xs, clear = ~u16(0)
    for i in 0..side_count {
      xs[i] = (edge_xs[i] + side_xs[i] * distance).round() + @rights[i]
      ys[i] = (edge_ys[i] + side_ys[i] * distance).round() + @downs[i]
    }

    for region in blocked { clear &= ~overlapping(region, @bounds, xs, ys) }
    distance += F64(font.capital) / 3.0
    if clear == 0 and found == 0 { continue }
    rings[found] = Ring { xs: whole(xs), ys: whole(ys), clear }
    found += 1
  }

  rings
}

// A spot beyond these limits is too far out for any picture, and stays so.
inline fn whole(lengths: BySide) -> [i32; side_count] {
  var numbers = [i32(0); side_count]
  for i in 0..side_count {
    numbers[i] = i32(lengths[i].to_int_clamped(-(1 << 30), 1 << 30))
  }

  numbers
}

// The first of its spots that passes a test.
inline fn Request.first_spot(self, test: fn(Spot) -> Bool) -> Spot? {
  for ring in @rings {
    var clear = u64(ring.clear)
    while clear != 0 {
      side = masks.first_set_bit(clear)
      clear = masks.clear_first_set_bit(clear)
      spot = Spot { x: ring.xs[side], y: ring.ys[side], alignment: alignments[side] }
      if test(spot) { return spot }
    }
  }

  none
}

// Gives each name its first free spot, in this order, or returns none if some name has none.
simd fn try_to_place(
  requests: [Request],
  order: [Int],
  take obstacles: Obstacles,
  ruler: Ruler,
) -> List<Label>? {
  var labels = List<Label>(), letters = List<PlacedGlyph>()
  for index in order {
    Request { place, name, bounds, berth, .. } = requests[index]
    (x, y) = obstacles.layout.position(place)
    spot = try requests[index].first_spot(tried => {
      box = bounds.moved(x + tried.x, y + tried.y)
      if not obstacles.leave_room(place, box, berth) { return false }
      letters.clear()
      tried.each_line(name, ruler.font, (x, y), line => ruler.add_letters(line, edit letters))
      obstacles.leave_no_doubt(place, box, letters, ruler)
    })

    // A wide space on each side keeps two names from reading as one.
    obstacles.add_name(bounds.moved(x + spot.x, y + spot.y).widened(ruler.font.capital, berth))
    labels.push(Label { place, spot })
  }

  labels
}

// `symbols` has each place's symbol, if it has one.
pub fn place_all(edit layout: Layout, symbols: [Symbol?], font: Font) -> List<Label>
    fails TooLarge {
  var requests = List<Request>()
  requests.reserve(symbols.size)
  for place, found in symbols {
    if found is some(symbol) { requests.push(Request(layout, place, symbol, font)) }
  }

  // The names with the fewest choices go first.
  var order = List.filled_by(requests.size, index => index)
  order.sort_by_int(index => requests[index].choices())
  ruler = Ruler(font, layout.metrics)
  loop {
    if try_to_place(requests, order, Obstacles(layout, symbols), ruler) is some(labels) {
      return labels
    }

    layout.enlarge(layout.step + layout.step / 12 + 1)
  }
}

// Calls `visit` with the name's lines, from the top down.
pub fn Label.each_line<E>(self, layout: Layout, font: Font, visit: fn(Caption) fails E) {
  @spot.each_line(name_at(layout, @place, font), font, layout.position(@place), visit)
}

fn Spot.each_line<E>(self, name: Name, font: Font, anchor: (Int, Int), visit: fn(Caption) fails E) {
  for row, text in name.lines {
    // A name of one line has no width to spare, which saves measuring it again.
    indent = if name.lines.size == 1 { 0 } else { @alignment.indent(name.width - font.width(text)) }
    visit(Caption { text, x: @x + indent, y: @y + row * name.pitch, anchor })
  }
}
