// Shapes at their own positions on a map, for tests that look at several places together.
import ./compass { pixel }
import ./font { Caption, Font }
import ./labels { Label }
import ./layout { Layout }
import ./network { PlaceId }
import ./shapes { Circle, Figure, HalfPlane, Shape }
import ./symbols { Symbol }

fn move_circle(circle: Circle, x: Int, y: Int) -> Circle {
  Circle { ..circle, x: circle.x + x * pixel, y: circle.y + y * pixel }
}

fn move_plane(plane: HalfPlane, x: Int, y: Int) -> HalfPlane {
  HalfPlane { ..plane, least: plane.least + (plane.a * x + plane.b * y) * pixel }
}

// Moves a shape by whole pixels.
pub fn moved(shape: Shape, x: Int, y: Int) -> Shape {
  figure: Figure = match shape.figure {
    :block => :block
    :disc(circle) => :disc(move_circle(circle, x, y))
    :strip(left, right) => :strip(move_plane(left, x, y), move_plane(right, x, y))
    :arc(outer, inner, start, end) => {
      :arc(
        move_circle(outer, x, y),
        move_circle(inner, x, y),
        move_plane(start, x, y),
        move_plane(end, x, y),
      )
    }
  }

  Shape { bounds: shape.bounds.moved(x, y), figure, color: shape.color }
}

// The shapes that `paint` adds, moved to a place.
pub fn painted_at(layout: Layout, place: PlaceId, paint: fn(edit List<Shape>)) -> List<Shape> {
  var out = List<Shape>()
  paint(edit out)
  (x, y) = layout.position(place)
  out.map(shape => moved(shape, x, y))
}

pub fn ribbons_of(layout: Layout) -> List<Shape> {
  ribbons_over(layout, List.filled(layout.hubs.size, none))
}

// The ribbons, and what shows of the stations' necks between them.
pub fn ribbons_over(layout: Layout, symbols: [Symbol?]) -> List<Shape> {
  var all = List<Shape>()
  layout.paint_ribbons(symbols, (ribbons, place) => {
    all.append(painted_at(layout, place, (edit out) => out.extend(ribbons)))
  })

  all
}

// The plain way to draw text, which makes each letter's shapes where it stands.
pub fn text_shapes(font: Font, caption: Caption) -> List<Shape> {
  var out = List<Shape>()
  _ = font.set(
    caption.text,
    (glyph, x, y) => font.paint(glyph, caption.x + x, caption.y + y, symbols.ink, edit out),
  )
  out.map(shape => moved(shape, caption.anchor.0, caption.anchor.1))
}

// The shapes of each of a name's lines.
pub fn label_shapes(layout: Layout, font: Font, label: Label) -> List<List<Shape>> {
  var lines = List<List<Shape>>()
  label.each_line(layout, font, line => lines.push(text_shapes(font, line)))
  lines
}
