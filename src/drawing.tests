import random
import ./map_file
import ./order
import ./placing { label_shapes, moved, painted_at, ribbons_over, text_shapes }
import ./plain_painter { plain_image }
import ./plain_spans
import ./plain_wrapping { plain_lines }
import ./png_reader { Image, image_of }
import ./sample_maps
import ./tiles

fn image_for(text: Str, width: Width, spacing: Size = 0) -> Image {
  network = map_file.parse(text)
  image_of(draw(network, order.choose(network).lanes, Style { width, spacing, has_text: false }))
}

test "six routes on an avenue are exact copies of each other, at equal distances" {
  (x, y) = each((3, 0), (0, 3), (2, 2), (-2, 2))
  width = each(2, 3, 6, 7)
  var text = "point a 0 0\npoint b {x} {y}\ncorridor a b\n"
  for route in 0..6 { text.add("route {route} #0000{route}0 a b\n") }
  image = image_for(text, width, spacing: 12)  // It's long enough for one cut to meet all six.

  // Cut across the middle. The red channel shows where there's ink, and the blue one whose it is.
  cut = if y == 0 {
    List.filled_by(image.height, row => image.at(image.width / 2, row))
  } else {
    List.filled_by(image.width, column => image.at(column, image.height / 2))
  }

  runs = cut.map(color => color >> 16).chunks_by(red => red).map(run => (run[0], run.size))
  inner = runs[1..runs.size - 1]
  period = (inner.size + 1) / 6
  expect inner.count(run => run.0 == 0) == 6
  for i in period..inner.size { expect inner[i] == inner[i - period] }
  expect Set.of(cut.filter(color => color >> 16 == 0)).size == 6

  // Edges that follow the grid are sharp.
  if x == 0 or y == 0 { expect inner[..2] == [(0, width), (255, (width + 1) / 3)] }
}

// Counts the separate patches of a color, where pixels that touch at a corner are joined.
fn patches(image: Image, color: u32) -> Int {
  var left = Set<Int>(), count = 0
  for i, each in image.pixels {
    if each == color { _ = left.add(i) }
  }

  for start in left.keys() {
    if not left.has(start) { continue }
    count += 1
    var waiting: List<Int> = [start]
    while waiting.pop() is some(at) {
      for i in 0..9 {
        next = at + i % 3 - 1 + (i / 3 - 1) * image.width
        if left.has(next) {
          _ = left.swap_remove(next)
          waiting.push(next)
        }
      }
    }
  }

  count
}

test "a route that nothing crosses is one unbroken ribbon" {
  image = image_for(
    """
      point a 0 0
      point b 2 0
      point c 3 1
      point d 3 3
      point e 1 1
      point f 0 1
      point g 0 3
      point h 1 0
      corridor a b c d e f g
      route 1 #ff0000 a b c d e f g
      route 2 #00ff00 h b c d e f
      route 3 #0000ff a b c d
      """,
    each(4, 7),
  )
  for color in [0xff_0000, 0x00_ff00, 0x00_00ff] { expect patches(image, u32(color)) == 1 }
}

test "a route whose lines only meet at their ends is one unbroken ribbon" {
  (first, second) = each(("a p", "p b"), ("a p", "c p"), ("a b", "p c"), ("a b", "c p"))
  image = image_for(
    """
      point a 0 0
      point p 2 0
      point b 4 0
      point c 3 1
      corridor a b
      corridor p c
      route 1 #ff0000 {first}
      route 1 #ff0000 {second}
      """,
    6,
  )
  expect patches(image, 0xff_0000) == 1
}

test "where corridors cross with no place, one is a bridge with a white edge" {
  image = image_for(
    """
      point w -2 0
      point e 2 0
      point n 0 -2
      point s 0 2
      corridor w e
      corridor n s
      route over #ff0000 w e
      route under #0000ff n s
      """,
    8,
  )
  expect patches(image, 0xff_0000) == 1 and patches(image, 0x00_00ff) == 2
  column = List.filled_by(image.height, y => image.at(image.width / 2, y))
  expect column[(column.find(0xff_0000) else 0) - 1] == tiles.paper
}

test "spacing sets a least scale" {
  network = map_file.parse("point a 0 0\npoint b 1 0\ncorridor a b\nroute 1 #000000 a b")
  widths = [20, 30].map(spacing => draw(network, [[0]], Style { width: 4, spacing }).width)
  expect widths[1] - widths[0] == 40
}

test "an express that passes between two locals shows through their station's symbol" {
  network = map_file.parse("""
    point w 0 0
    station s 1 0
    point e 2 0
    corridor w e
    route local #ff0000 w s e
    route express #0000ff w e
    route other #00ff00 w s e
    """)

  image =
    image_of(draw(network, [[0, 1, 2], [0, 1, 2]], Style { width: 8, spacing: 8, has_text: false }))
  expect [0xff_0000, 0x00_00ff, 0x00_ff00].map(color => patches(image, u32(color))) == [2, 1, 2]
  expect patches(image, symbols.ink) == 2
}

test "a main line that stops where its branch does is marked too" {
  branch = each("s end", "w s end", "e s end")
  image = image_for(
    """
      point w -2 0
      station s 0 0
      point e 2 0
      point end 0 1
      corridor w e
      corridor s end
      route 1 #ff0000 w s e
      route 1 #ff0000 {branch}
      route 2 #0000ff s end
      """,
    8,
  )

  // The main line is at the top, and a mark cuts its middle row in two.
  top = (image.pixels.find(0xff_0000) else panic("the route is drawn")) / image.width
  middle = List.filled_by(image.width, x => image.at(x, top + 4))
  expect middle.chunks_by(color => color).filter(run => run[0] == 0xff_0000).size == 2
}

test "a neck can be seen between the ribbons that it goes beneath" {
  network = map_file.parse("""
    station s 0 0
    point w -1 0
    point e 1 0
    point n 0 -1
    point z 0 1
    corridor w e
    corridor n z
    route 0 #0000ff w e
    route 1 #ff0000 w s e
    route 2 #0000ff w e
    route 3 #0000ff n z
    route 4 #00ff00 n s z
    route 5 #0000ff n z
    """)

  lanes: Lanes = [[0, 1, 2], [0, 1, 2], [3, 4, 5], [3, 4, 5]]
  image = image_of(draw(network, lanes, Style { width: 16, has_text: false }))
  expect patches(image, symbols.ink) > 2  // Two of them are the marks.
}

// The corridor is long enough for a name of several lines to stand east of its station too.
fn picture_of_name(name: Str, width: Width) -> Picture {
  network = map_file.parse("station a 0 0 {name}\npoint b 0 1\ncorridor a b\nroute 1 #000000 a b")
  draw(network, [[0]], Style { width, spacing: 50 })
}

test "a name makes a picture just as wide as its widest line would" (seed: Int, width: Width) {
  var rng = random.new(seed)
  name = sample_maps.random_name(edit rng)
  expect plain_lines(name).map(line => picture_of_name(line, width).width).max()
    == picture_of_name(name, width).width
}

test "a name that's too wide for any picture is drawn if it can wrap" {
  expect picture_of_name("Wide Way ".repeat(400), 1000).width < 30_000
}

test "a name that's far wider or taller than any picture is refused" {
  name = match each(0..3) {
    0 => "W".repeat(2_000_000)
    1 => "e" + "\u{301}".repeat(20_000)
    else => "Wide Way ".repeat(20_000)
  }

  network = map_file.parse("station a 0 0 {name}\npoint b 1 0\ncorridor a b\nroute 1 #000000 a b")
  expect draw(network, [[0]], Style { width: 1000 }) fails TooLarge {}
}

// The plain version lists every shape of a map with text, where it stands.
fn plain_shapes(network: Network, lanes: Lanes, width: Width, spacing: Size = 0) -> List<Shape> {
  var layout = Layout(network, lanes, width, spacing)
  symbols = layout.hubs.map(hub => Symbol.of(hub, layout.metrics))
  font = Font(max(3 * width / 2 + 1, 8))
  placed = labels.place_all(edit layout, symbols, font)
  var all = placed.flat_map(label => label_shapes(layout, font, label).flatten())
  for is_in_front in [true, false] {
    for place, found in symbols {
      symbol = found else continue
      all.append(
        painted_at(layout, place, (edit out) => symbol.paint(is_in_front, layout.metrics, edit out))
      )
    }

    if is_in_front { all.append(ribbons_over(layout, symbols)) }
  }

  var map = all[0].bounds
  for shape in all { map = map.joined(shape.bounds) }
  large = legend.title_font(font)
  if network.title is some(title) {
    all.append(text_shapes(large, legend.title(title, map, large)))
  }

  for entry in legend.key(network.routes, map, width, font) {
    all.append(entry.sample + text_shapes(font, entry.name))
  }

  all
}

// The shapes have been moved onto the picture, which has a margin of three widths around them.
fn expect_tight_frame(picture: Picture, all: [Shape], width: Width) {
  reaches = shapes.bounds_of(all).reaches.map(reach => reach.ceil_div(pixel) + 3 * width)
  expect [reaches[0], reaches[2], reaches[4], reaches[6]] == [picture.width, picture.height, 0, 0]
}

fn expect_plain_pixels(text: Str, width: Width) {
  network = map_file.parse(text)
  lanes = order.choose(network).lanes
  picture = draw(network, lanes, Style { width })
  all = plain_shapes(network, lanes, width).map(shape => moved(shape, -picture.left, -picture.top))
  expect_tight_frame(picture, all, width)
  is_same = image_of(picture) == plain_image(all, picture.width, picture.height)
  expect is_same
}

type TestWidth = Int where 2 <= it <= 7

test "a random map has the plain version's pixels" (seed: Int, width: TestWidth) {
  expect_plain_pixels("title Map {seed}\n" + sample_maps.random_text(seed, 3, 4), width)
}

test "accents, a blank name and a long diagonal have the plain version's pixels" {
  set_time_limit(120s)
  expect_plain_pixels(
    """
      title Île Ås, Łódź & 東
      station a 0 0 Châtelet fîji
      station b 3 3 \u{a0}
      station c 3 0 @Qy_j
      corridor a b c
      route É #ff0000 a b c
      route 2 #2040c0 a b
      """,
    each(2, 4, 11),
  )
}

test "names that wrap have the plain version's pixels" {
  set_time_limit(120s)
  expect_plain_pixels(
    """
      station a 0 0 University Hospital and Medical Center
      station b 1 0 (gypsy jig) |Quay| (by the jetty)
      station c 2 1 Église Saint-Éloi and Åby
      corridor a b c
      route 1 #ff0000 a b c
      """,
    each(2, 7),
  )
}

// A point on the edge of a shape's span, on one of its rows.
fn edge_of(shape: Shape, edit rng: random.Rng) -> (Int, Int)? {
  y = rng.between(-shape.bounds.reach(:north), shape.bounds.reach(:south))
  var edges = List<Int>()
  plain_spans.each_span(shape, y, span => {
    if span.left <= span.right { edges.extend([span.left, span.right]) }
  })

  ((try rng.choice(edges)).floor_div(pixel), y.floor_div(pixel))
}

// No test could hold all of such a picture, so this paints small parts of it, each across an edge.
test "the largest pictures have the plain version's pixels" {
  set_time_limit(120s)
  (text, width, spacing) = each(
    (sample_maps.star_text(1, 100), 1000, 450),
    (sample_maps.star_text(2, 200), 1000, 0),
    (sample_maps.star_text(3, 100), 2, 249_900),
    (sample_maps.random_text(4, 3, 24), 999, 450),
  )

  network = map_file.parse(text)
  lanes = order.choose(network).lanes
  var picture = draw(network, lanes, Style { width, spacing }), rng = random.new(width)
  all = plain_shapes(network, lanes, width, spacing)
  expect_tight_frame(picture, all.map(shape => moved(shape, -picture.left, -picture.top)), width)
  expect min(picture.width, picture.height) > if spacing == 0 { 200_000 } else { 900_000 }

  // Some edges are hidden, so it goes on until it has seen enough of ribbons, and of marks or text.
  for (is_ink, wanted) in [(false, 10), (true, 5)] {
    pool = all.filter(shape => (shape.color == symbols.ink) == is_ink)
    var seen = 0
    while seen < wanted {
      (x, y) = edge_of(pool[rng.below(pool.size)], edit rng) else continue
      (picture.left, picture.top, picture.width, picture.height) = (x - 20, y - 10, 40, 20)
      image = image_of(picture)
      expect image == plain_image(all.map(each => moved(each, 20 - x, 10 - y)), 40, 20)
      seen += Int(image.pixels.any(color => color != image.pixels[0]))
    }
  }
}

test "a picture is just as large as its shapes, whichever letter is at its edge" {
  set_time_limit(120s)
  width = each(4, 6, 9)
  for code in 33..127 {
    name = "{Char(u8(code))}"
    network = map_file.parse("""
      station a 0 0 {name}
      station b 1 1 {name}{name}
      corridor a b
      route {name} #000000 a b
      """)
    picture = draw(network, [[0]], Style { width })
    all = plain_shapes(network, [[0]], width)
      .map(shape => moved(shape, -picture.left, -picture.top))
    expect_tight_frame(picture, all, width)
  }
}
