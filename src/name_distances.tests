// Measures from the ink of each name to the stations' marks.
import vectors { vec2 }
import ./compass { Vector, pixel }
import ./coverage { ink_of }
import ./font { Font }
import ./labels { Label }
import ./layout { Layout }
import ./placing { label_shapes }
import ./symbols { Symbol }

type Ends = [Vector; 2]

fn to_line(point: Vector, line: Ends) -> F64 {
  along = line[1] - line[0]
  share = if along == Vector.zero() { 0.0 } else { (point - line[0]).dot(along) / along.dot(along) }
  (line[0].mix(line[1], share.clamp(0.0, 1.0)) - point).length()
}

// The middle lines of a place's marks, where they are on the map.
fn marks_at(layout: Layout, place: Int) -> List<Ends> {
  var ends = List<Vector>()
  (x, y) = layout.position(place)
  symbol = Symbol.of(layout.hubs[place], layout.metrics) else return []
  symbol.each_end(end => ends.push(end + vec2(F64(x), F64(y))))
  ends.chunks(2).map(pair => [pair[0], pair[1]])
}

// Lines that don't cross are nearest at an end of one of them.
fn between(ones: [Ends], others: [Ends]) -> F64 {
  var least = F64.infinity()
  for one in ones {
    for other in others {
      for i in 0..2 {
        least = min(least, min(to_line(one[i], other), to_line(other[i], one)))
      }
    }
  }

  least
}

pub fn expect_names_by_their_stations(layout: Layout, font: Font, labels: [Label]) {
  marks = List.filled_by(layout.hubs.size, place => marks_at(layout, place))
  (radius, spacing) = (layout.metrics.mark_radius, max(font.capital * pixel / 80, 64))
  for label in labels {
    ink = ink_of(label_shapes(layout, font, label).flatten(), spacing)
    var letters = List<Ends>()
    for row, spans in ink.rows {
      y = F64(spacing * row + 33) / F64(pixel)
      for span in spans {
        letters.push([vec2(F64(span.left) / F64(pixel), y), vec2(F64(span.right) / F64(pixel), y)])
      }
    }

    // A station that's far from one spot of the name is far enough from all of it.
    first = letters.first() else continue
    own = between(letters, marks[label.place]) - radius
    size = letters.map(line => (line[1] - first[0]).length()).max() else 0.0
    for place, others in marks {
      if place == label.place or between([first], others) > 2.0 * (size + own + radius) { continue }
      expect between(letters, others) - radius >= 2.0 * own
    }
  }
}
