// Measures from the ink of a name's letters to a station's marks. All lengths are in pixels.
import vectors { vec2 }
import ./arms { Metrics }
import ./compass { Vector }
import ./font { Caption, Font, GlyphId }
import ./symbols { Symbol }

// A glyph, and where its origin is on the map.
pub data PlacedGlyph { glyph: GlyphId, x: Int, y: Int }

// A symbol, and where its place is on the map.
pub data Station { symbol: read Symbol, at: (Int, Int) }

// Points along the middles of a glyph's strokes. None is farther than `reach` from the first.
data Skeleton { points: List<Vector>, reach: F64 }

pub type Ruler { skeletons: List<Skeleton>, pub readonly font: read Font, metrics: Metrics }

pub fn Ruler.new(font: Font, metrics: Metrics) -> Ruler {
  skeletons = font.skeletons().map(points => {
    reach = points.map(point => (point - points[0]).length()).max() else panic("a glyph has ink")
    Skeleton { points, reach }
  })

  Ruler { skeletons, font, metrics }
}

pub fn Ruler.add_letters(self, line: Caption, edit letters: List<PlacedGlyph>) {
  (left, baseline) = (line.anchor.0 + line.x, line.anchor.1 + line.y)
  _ = @font.set(line.text, (glyph, x, y) => letters.push(PlacedGlyph {
    glyph,
    x: left + x,
    y: baseline + y,
  }))
}

inline fn Ruler.measure(self, letter: PlacedGlyph, points: [Vector], station: Station) -> F64 {
  origin = vec2(F64(letter.x - station.at.0), F64(letter.y - station.at.1))
  station.symbol.distance_to(points, origin, @metrics) - @font.pen_radius()
}

// The distance from some letters to a station's marks is at most this. It's quick to find, from the
// letters that are likeliest to be near.
pub fn Ruler.rough_distance(self, letters: [PlacedGlyph], station: Station) -> F64 {
  require not letters.is_empty()

  var least = F64.infinity()
  for letter in [letters[0], letters[letters.size / 2], letters[letters.size - 1]] {
    least = min(least, @measure(letter, @skeletons[letter.glyph].points[..1], station))
  }

  least
}

// The distance itself, or `limit` if that's less.
pub fn Ruler.distance(self, letters: [PlacedGlyph], station: Station, limit: F64) -> F64 {
  var least = limit
  for letter in letters {
    Skeleton { points, reach } = @skeletons[letter.glyph]
    if @measure(letter, points[..1], station) - reach > least { continue }
    least = min(least, @measure(letter, points, station))
  }

  least
}
