// A font that's drawn like the ribbons, from lines and arcs of one thickness, so it suits any size.
//
// Each line of glyphs.txt has a character or its code, and then strokes with `|` between them. A
// stroke is a list of corners, each `x,y`, or `x,y,radius` if it's rounded. The baseline is at y =
// 0, small letters reach up to 10, and capitals to 14. An accent is centered on x = 0, and one that
// goes above a letter has y = 0 at that letter's top.
import unicode
import vectors { vec2 }
import ./compass { Vector, right_of }
import ./png { Color }
import ./shapes { Shape, Sweep }

data Corner { x: F64, y: F64, radius: F64 }
data Glyph { char: Char, strokes: List<List<Corner>>, width: F64, top: F64 }

const glyph_file: [u8] = embed "glyphs.txt"
const glyphs: List<Glyph> = read_glyphs()
const unknown: Char = '\u{fffd}'

// A position in `glyphs`.
pub type GlyphId = u8

const glyph_ids: Map<Char, GlyphId> =
  Map.of_pairs(List.filled_by(glyphs.size, id => (glyphs[id].char, u8(id))))

const ascii_ids: List<GlyphId> = List.filled_by(128, code => id_of(Char(u8(code))))

fn id_of(char: Char) -> GlyphId { glyph_ids.get(char) else glyph_ids[unknown] }

fn read_glyphs() -> List<Glyph> {
  var all = List<Glyph>()
  for line in (glyph_file.utf8() else panic("it's text")).trim().lines() {
    (name, some(rest)) = line.cut(' ') else panic("a glyph has strokes")
    code = name.strip_prefix("U+")?.parse_digits(16)
    char = if code is some(number) {
      Char.of(u32(number)) else unknown
    } else {
      name.char_list()[0]
    }

    strokes = rest.split('|').map(stroke => stroke.words().map(word => read_corner(word)))
    var glyph = Glyph { char, strokes, width: 0.0, top: 0.0 }
    for corner in glyph.strokes.flatten() {
      (glyph.width, glyph.top) = (max(glyph.width, corner.x), max(glyph.top, corner.y))
    }

    all.push(glyph)
  }

  all
}

fn read_corner(word: Str) -> Corner {
  numbers = word.split(',').map(number => number.to_float() else panic("{word} is numbers"))
  Corner { x: numbers[0], y: numbers[1], radius: numbers.get(2) else 0.0 }
}

pub fn is_accent(char: Char) -> Bool { char is '\u{300}'..='\u{36f}' }

// Whether it's an accent that the font draws above its letter.
fn goes_above(char: Char) -> Bool {
  is_accent(char) and glyph_ids.get(char) is some(id) and glyphs[id].top > 0.0
}

// Below a g, a cedilla or a comma would be lost in the tail. Latvian turns it over and puts it
// above. That glyph has the code of an accent that `unicode.nfd` replaces, so only a g can get it.
fn accent_on(letter: Char, accent: Char) -> Char {
  if letter == 'g' and accent is '\u{326}' | '\u{327}' { '\u{343}' } else { accent }
}

// Whether each byte is a space or has a glyph.
fn is_plain(text: Str) -> Bool { text.bytes.all(byte => byte is ' '..='~') }

// The characters of a text that the font lacks. Each is drawn as a box, or left off if it's an
// accent.
pub fn missing(text: Str) -> List<Char> {
  if is_plain(text) { return [] }
  unicode.nfd(text).char_list().filter(char => not char.is_space() and not glyph_ids.has(char))
}

// All lengths are in pixels. Corners are rounded to whole ones, so that stems are sharp.
pub type Font {
  pub readonly capital: Int,
  thickness: Int,
  spacing: Int = 0,          // between two glyphs
  blank: Int = 0,            // the width of a space
  advances: List<Int> = [],  // from each glyph's origin to the next one's
}

pub fn Font.new(capital: Int) -> Font {
  var font = Font { capital, thickness: max((capital + 1) / 7, 1) }
  (font.spacing, font.blank) = (max(font.scaled(2.4), 1), font.scaled(5.0))
  font.advances = glyphs.map(glyph => font.scaled(glyph.width) + font.thickness + font.spacing)
  font
}

// A line of text whose baseline starts at (x, y), measured from the pixel `anchor`.
pub data Caption { text: Str, x: Int, y: Int, anchor: (Int, Int) = (0, 0) }

fn Font.scaled(self, length: F64) -> Int {
  (length * F64(@capital - @thickness) / 14.0).round().to_int() else panic("a length is finite")
}

// At small sizes, an accent has to be raised to stand clear of its letter.
fn Font.accent_lift(self) -> Int { max(@thickness + 1 - @scaled(3.0), 0) }

// How far a text can reach above the baseline, and below it.
pub fn Font.ascent(self, text: Str) -> Int {
  if text.is_ascii() { return @capital + @scaled(1.0) }

  // There's room for an accent on a capital, or on whatever stands higher.
  var highest = @capital + @accent_lift()
  _ = @set(text, (_, _, y) => { highest = max(highest, @thickness - y) })
  highest + @scaled(5.5)
}

pub fn Font.descent(self) -> Int { @scaled(4.0) }

// Calls `visit` with each glyph and the position of its origin, and returns the text's width.
pub fn Font.set(self, text: Str, visit: fn(GlyphId, Int, Int)) -> Int {
  if not is_plain(text) { return @set_any(text, visit) }
  var x = 0
  for byte in text.bytes {
    if byte != ' ' { visit(ascii_ids[byte], x, 0) }
    x += if byte == ' ' { @blank } else { @advances[ascii_ids[byte]] }
  }

  max(x - @spacing, 0)
}

fn Font.set_any(self, text: Str, visit: fn(GlyphId, Int, Int)) -> Int {
  chars = unicode.nfd(text).char_list()
  var x = 0, letter: Char = ' ', middle = 0, top = 0
  for i, char in chars {
    if char.is_space() {
      x += @blank
    } else if is_accent(char) {
      accent = accent_on(letter, char)
      id = glyph_ids.get(accent) else continue
      if goes_above(accent) {
        visit(id, middle, -top - @accent_lift())
        top += @accent_lift() + @scaled(glyphs[id].top)  // Another would stand on this one.
      } else {
        visit(id, middle, 0)
      }
    } else {
      // An accent above an i takes the place of its dot.
      is_dotless = char == 'i'
        and chars[i + 1..].first_where(next => goes_above(next) or not is_accent(next))
          is some(found)
        and goes_above(found)
      id = id_of(if is_dotless { 'ı' } else { char })
      visit(id, x, 0)
      letter = char
      (middle, top) = (x + @scaled(glyphs[id].width / 2.0), @scaled(min(glyphs[id].top, 14.0)))
      x += @advances[id]
    }
  }

  max(x - @spacing, 0)
}

pub fn Font.width(self, text: Str) -> Int {
  @set(text, (_, _, _) => {})
}

pub fn Font.pen_radius(self) -> F64 { F64(@thickness) / 2.0 }

// A part of the pen's path. A dot is a stroke by itself.
type Piece = dot(Vector) | corner(Vector) | line(Vector, Vector) | arc(Sweep)

// Adds a glyph whose origin is (x, y).
pub fn Font.paint(self, glyph: GlyphId, x: Int, y: Int, color: Color, edit out: List<Shape>) {
  pen = @pen_radius()
  @trace(glyph, x, y, piece => match piece {
    :dot(at) => out.push(shapes.disc(at, 1.2 * pen, color))
    :corner(at) => out.push(shapes.disc(at, pen, color))
    :line(from, to) => if shapes.line(from, to, pen, color) is some(line) { out.push(line) }
    :arc(sweep) => out.push(shapes.even_arc(sweep, pen, color))
  })
}

// For each glyph, points along the middles of its strokes, at most a seventh of a capital apart.
pub fn Font.skeletons(self) -> List<List<Vector>> {
  spacing = F64(@capital) / 7.0
  List.filled_by(glyphs.size, glyph => {
    var points = List<Vector>()
    @trace(u8(glyph), 0, 0, piece => match piece {
      :dot(at) => points.push(at)
      :corner(_) => {}
      :line(from, to) => shapes.add_points_between(from, to, spacing, edit points)
      :arc(sweep) => sweep.add_points(spacing, edit points)
    })

    points
  })
}

fn Font.trace(self, glyph: GlyphId, x: Int, y: Int, visit: fn(Piece)) {
  radius = @pen_radius()
  for stroke in glyphs[glyph].strokes {
    points = stroke.map(corner => {
      vec2(F64(x + @scaled(corner.x)) + radius, F64(y - @scaled(corner.y)) - radius)
    })

    roundings = stroke.map(corner => corner.radius * F64(@capital - @thickness) / 14.0)
    trace_stroke(points, roundings, visit)
  }
}

// Follows the points, and turns at each along an arc of its rounding.
fn trace_stroke(points: [Vector], roundings: [F64], visit: fn(Piece)) {
  var at = points[0]
  visit(if points.size == 1 { :dot(at) } else { :corner(at) })
  for i in 1..points.size {
    if roundings[i] > 0.0 and rounded(at, points[i], points[i + 1], roundings[i..]) is some(sweep) {
      visit(:line(at, sweep.point(sweep.start)))
      visit(:arc(sweep))
      at = sweep.point(sweep.end)
    } else {
      visit(:line(at, points[i]))
      visit(:corner(points[i]))
      at = points[i]
    }
  }
}

// The arc that rounds a corner, made smaller if there's no room. `roundings` starts with the
// corner's own. It's none if rounding to pixels has left no corner.
fn rounded(from: Vector, corner: Vector, to: Vector, roundings: [F64]) -> Sweep? {
  (arriving, leaving) = (try (corner - from).normalize(), try (to - corner).normalize())
  sine = arriving.cross(leaving)
  if sine.abs() < 0.01 { return none }

  // The next corner gets its share of the line that leads to it.
  room = min(
    (corner - from).length(),
    (to - corner).length() * roundings[0] / (roundings[0] + roundings[1]),
  )
  slope = sine.abs() / (1.0 + arriving.dot(leaving))
  radius = min(roundings[0], room / slope)
  outward = if sine > 0.0 { -1.0 } else { 1.0 }
  (start, end) = (right_of(arriving).scale(outward), right_of(leaving).scale(outward))
  Sweep {
    center: corner - arriving.scale(radius * slope) - start.scale(radius),
    radius,
    start,
    end,
  }
}
