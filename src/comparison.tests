import ./bundles { Gauge }
import ./compass { Direction, direction_of }
import ./dashes { gray }
import ./font { Font }
import ./layout { Extent }
import ./map_file
import ./name_distances { expect_names_by_their_stations }
import ./placing { moved, painted_at }
import ./plain_ground { Step, plain_withdrawn }
import ./plain_painter { plain_image }
import ./png_reader { Image, image_of }
import ./sample_maps { plan_text, random_text, with_names }
import ./shapes { Shape }
import ./symbols { Symbol }
import ./tiles { paper }

type TestWidth = Int where 2 <= it <= 5

fn compare(texts: [Text], style: Style) -> Comparison {
  Comparison(texts.map(text => map_file.parse(text)), [style])
}

fn Comparison.frame(self, style: Style) -> Frame {
  fitting = @fittings.get(style) else panic("it's the style")
  fitting?.frame else panic("it fits")
}

fn images(texts: [Text], style: Style) -> List<Image> {
  comparison = compare(texts, style)
  List.filled_by(texts.size, map => image_of(comparison.draw(map, style)))
}

fn named_plans(city: Int, count: Int) -> List<Text> {
  List.filled_by(count, plan => with_names(plan_text(city, plan, plan), plan))
}

test "a map that's compared with itself is drawn as it is alone" (city: Int, width: TestWidth) {
  (text, style) = ("title Today\n" + plan_text(city, 0), Style { width })
  network = map_file.parse(text)
  alone = image_of(drawing.draw(network, order.choose(network).lanes, style))
  is_same = image_of(compare([text, text], style).draw(1, style)) == alone
  expect is_same
}

test "the order of the proposals changes no frame and no name's place" (
  city: Int,
  width: TestWidth,
) {
  (plans, style) = (named_plans(city, 4), Style { width })
  (one, other) = (compare(plans, style), compare(plans[..1] + plans[1..].reversed(), style))
  some(some(fitting)) = one.fittings.get(style) else panic("it fits")
  labels = fitting.labels[..1] + fitting.labels[1..].reversed()
  expect other.fittings.get(style) == some(some(Fitting { ..fitting, labels }))
}

test "in the frame, a name is twice as far from other stations as from its own" (
  city: Int,
  width: TestWidth,
) {
  style = Style { width }
  comparison = compare(named_plans(city, 2) + [random_text(city, 5, 9)], style)
  some(some(Fitting { frame, labels })) = comparison.fittings.get(style) else panic("it fits")
  for map, placed in labels {
    var draft = comparison.alone(map, style)
    draft.share(frame.extent, frame.step, comparison.withdrawn[map])
    expect_names_by_their_stations(draft.layout, Font(8), placed else panic("it fits"))
  }
}

// The plain version tries every map afresh at each step.
fn plain_step(comparison: Comparison, style: Style) -> Int {
  count = comparison.networks.size
  steps = List.filled_by(count, map => comparison.alone(map, style).layout.step)
  var step = steps.max() else panic("there's a base")
  loop {
    grown = List.filled_by(count, map => {
      var draft = comparison.alone(map, style)
      draft.share(comparison.frame(style).extent, step, comparison.withdrawn[map])
      draft.place_names()
      draft.layout.step
    })

    if grown.all(each => each == step) { return step }
    step += step / 12 + 1
  }
}

test "the scale is the first from the largest at which all names fit" (
  city: Int,
  width: TestWidth,
) {
  style = Style { width }
  comparison = compare(named_plans(city, 3), style)
  expect comparison.frame(style).step == plain_step(comparison, style)
}

// In the last city, one map's growth takes away the room that another's name had.
test "a shared scale that has to grow stops at the first step where all names fit" {
  (city, step) = each((45, 102), (57, 97), (74, 89), (3000, 63), (3297, 111))
  style = Style { width: 2 }
  comparison = compare(named_plans(city, 3), style)
  expect comparison.frame(style).step == step and plain_step(comparison, style) == step
}

// The left, top, right and bottom of the pixels of a color, in some of the rows.
fn box_of(image: Image, color: u32, rows: (Int, Int) = (0, 1 << 20)) -> (Int, Int, Int, Int) {
  var box = (image.width, image.height, -1, -1)
  for y in rows.0..min(rows.1, image.height) {
    for x in 0..image.width {
      if image.at(x, y) != color { continue }
      box = (min(box.0, x), min(box.1, y), max(box.2, x), max(box.3, y))
    }
  }

  box
}

test "a shared street is on the same pixels, whichever way the proposals reach" {
  street = "point a 0 0\npoint b 2 0\ncorridor a b\nroute 1 #ff0000 a b\n"
  other = "corridor c d\nroute 2 #0000ff c d\n"
  pictures = images(
    [
      street,
      "{street}point c -4 -3\npoint d -4 1\n{other}",
      "{street}station c 5 2 Far Away\nstation d 6 3\n{other}",
    ],
    Style { width: each(2, 5), has_text: false },
  )

  expect Set.of(pictures.map(image => (image.width, image.height, box_of(image, 0xff_0000)))).size
    == 1
}

test "titles start at one spot above all the maps, and keys at one spot below them all" {
  // They all keep the base's street, so that their keys are alike.
  base = "title Plan\npoint a 0 0\npoint c 1 0\ncorridor a c\nroute 1 #ff0000 a c\n"
  branch = "corridor a b\nroute 1 #ff0000 a b\n"
  texts: List<Text> = [base, "{base}point b -2 -2\n{branch}", "{base}point b 0 3\n{branch}"]
  style = Style { width: 4, spacing: 10 }
  Frame { maps, sheet, .. } = compare(texts, style).frame(style)
  (top, bottom) = (-maps.reach(:north) / 256 - sheet.top, maps.reach(:south) / 256 - sheet.top + 1)
  expect bottom - top > 180

  pictures = images(texts, style)
  for image in pictures {
    expect image.pixels[..top * image.width] == pictures[0].pixels[..top * image.width]
    expect image.pixels[bottom * image.width..] == pictures[0].pixels[bottom * image.width..]
    expect box_of(image, symbols.ink, (0, top)).2 > 0
    expect box_of(image, 0xff_0000, (bottom, image.height)).2 > 0
  }
}

// A picture's left, top, right and bottom, in pixels from the grid's position (0, 0).
fn edges_of(picture: Picture, extent: Extent, step: Int) -> [Int; 4] {
  (left, top) = (picture.left + extent.left * step, picture.top + extent.top * step)
  [-left, -top, left + picture.width, top + picture.height]
}

// They all keep the base's street and have one scale, so each map is just as it would be alone.
test "the frame is the smallest that holds each map's own" (city: Int, width: TestWidth) {
  base = "point a 9 9\npoint b 9 10\ncorridor a b\nroute base #000000 a b\n"
  style = Style { width, spacing: 100, has_text: false }
  comparison = compare([base, base + plan_text(city, 1), base + plan_text(city, 2)], style)
  own = List.filled_by(3, map => {
    draft = comparison.alone(map, style)
    edges_of(draft.draw_alone(), draft.layout.extent, draft.layout.step)
  })

  edges = edges_of(comparison.draw(0, style), comparison.frame(style).extent, 100 * width)
  for side, edge in edges { expect own.map(each => each[side]).max() == edge }
}

test "the frame holds dashes that go farther than the base's ribbon did" {
  rest = "point a 0 0\ncorridor a b\nroute 1 #000000 a b\n"
  style = Style { width: 4, spacing: 10, has_text: false }
  image = images(["point b 2 0\n{rest}", "point b 1 0\n{rest}"], style)[1]
  expect image.width - 1 - box_of(image, gray).2 == 12
}

test "a proposal that only its title makes too large is left out of the frame" {
  base = "station a 0 0\nstation b 1 0\ncorridor a b\nroute 1 #ff0000 a b\n"
  style = Style { width: 1000 }
  advance = Font(3002).width("WW") - Font(3002).width("W")  // The title fits, but not its margins.
  comparison =
    compare([base, "title {"W".repeat(1_000_000 / advance)}\n{base.replace("1 0", "9 0")}"], style)
  expect comparison.draw(1, style) fails TooLarge {}
  expect comparison.frame(style) == compare([base], style).frame(style)
}

// Where the tests expect a position of the grid to be.
fn Frame.point(self, at: (Int, Int)) -> (Int, Int) {
  ((at.0 - @extent.left) * @step - @sheet.left, (at.1 - @extent.top) * @step - @sheet.top)
}

// Whether a pixel is beside a step of the grid, and within a quarter of a ribbon and a pixel of it.
fn Frame.is_on(self, step: Step, x: Int, y: Int, width: Int) -> Bool {
  (from, to) = (@point(step.0), @point(step.1))
  way = direction_of(to.0 - from.0, to.1 - from.1) else panic("it's a step")
  (dx, dy) = (2 * (x - from.0) + 1, 2 * (y - from.1) + 1)  // to its middle, in half pixels
  0 <= way.measure(dx, dy) <= 2 * way.measure(to.0 - from.0, to.1 - from.1)
    and way.right().measure(dx, dy).abs() <= Gauge(width, way).width / 2 + 3
}

test "dashes lie on just the ground that lost all its routes, and cover nothing" (
  city: Int,
  plan: Int,
  width: TestWidth,
) {
  (base, proposal) = (plan_text(city, 0, 1), plan_text(city, plan, 2))
  style = Style { width, spacing: 20, has_text: false }
  var comparison = compare([base, proposal], style)
  (frame, dashed) = (comparison.frame(style), image_of(comparison.draw(1, style)))
  comparison.withdrawn[1] = Ground([])
  bare = image_of(comparison.draw(1, style))

  var marked = Set<Step>()
  lost = plain_withdrawn(base, proposal).keys()
  for i, color in dashed.pixels {
    if color == bare.pixels[i] { continue }
    (x, y) = (i % dashed.width, i / dashed.width)
    steps = lost.filter(step => frame.is_on(step, x, y, width))
    expect not steps.is_empty()

    // Ribbons and outlines have less red than a dash, so one that covered them would add some.
    expect bare.pixels[i] >> 16 > color >> 16
    if color == gray and bare.pixels[i] == paper { marked.extend(steps) }
  }

  expect marked == Set.of(lost)
}

// The avenue runs through the origin. The lost street crosses it there, at a place or between two.
test "no dash shows in an avenue's gaps" {
  (avenue, turn) = (each(Direction.all[..4]), each(1..4))
  middle = each("", "point m 0 0\n", "station m 0 0\n")
  street = avenue.turned(turn)
  var proposal = "{middle}corridor a b\n"
  proposal.add("point a {-avenue.dx} {-avenue.dy}\npoint b {avenue.dx} {avenue.dy}\n")
  for route in 0..4 {
    proposal.add("route {route} #0000ff a {if route == 0 and middle != "" { "m" } else { "" }} b\n")
  }

  base = proposal
    + "point c {-street.dx} {-street.dy}\npoint d {street.dx} {street.dy}\n"
    + "corridor c d\nroute lost #0000ff c d\n"
  width = each(2, 3, 7)
  style = Style { width, spacing: 14, has_text: false }
  var comparison = compare([base, proposal], style)
  (frame, dashed) = (comparison.frame(style), image_of(comparison.draw(1, style)))
  comparison.withdrawn[1] = Ground([])
  bare = image_of(comparison.draw(1, style))

  (center, gauge) = (frame.point((0, 0)), Gauge(width, avenue))
  expect dashed.pixels.has(gray)
  for i, color in dashed.pixels {
    if color == bare.pixels[i] { continue }
    (dx, dy) = (2 * (i % dashed.width - center.0) + 1, 2 * (i / dashed.width - center.1) + 1)
    expect avenue.right().measure(dx, dy).abs() >= 4 * gauge.width + 3 * gauge.gap - 1
  }
}

// Two unrelated maps on one small grid, so that dashes meet wide bundles at every angle.
test "no dash shows on a symbol, or in the gaps at a bend or a junction" (
  seed: Int,
  width: TestWidth,
) {
  style = Style { width, has_text: false }
  comparison = compare([random_text(0, 3, 24), random_text(seed, 3, 5)], style)
  (frame, image) = (comparison.frame(style), image_of(comparison.draw(1, style)))
  var draft = comparison.alone(1, style), covered = List<Shape>()
  draft.share(frame.extent, frame.step, Ground([]))
  layout = draft.layout
  half_gap = (layout.metrics.pitch - layout.metrics.width) / 2.0
  for place, hub in layout.hubs {
    covered.append(painted_at(layout, place, (edit out) => {
      if Symbol.of(hub, layout.metrics) is some(symbol) {
        symbol.paint(true, layout.metrics, edit out)
      }

      for way in hub.ways {
        way.paint(hub.arms, half_gap, 0, edit out)
        for (port, start) in way.ends(hub.arms) {
          arm = hub.arms[port.arm]
          along = (start, hub.fronts[port.arm] + 2.0)
          out.push(shapes.block(arm.rectangle(port.lane, port.lane, along, half_gap), 0))
        }
      }
    }))
  }

  var bare = copy comparison
  bare.withdrawn[1] = Ground([])
  black =
    covered.map(shape => Shape { ..moved(shape, -frame.sheet.left, -frame.sheet.top), color: 0 })
  (mask, without) = (plain_image(black, image.width, image.height), image_of(bare.draw(1, style)))
  for i, color in mask.pixels {
    if color == 0 { expect image.pixels[i] == without.pixels[i] }
  }
}
