import ./font { Font }
import ./map_file
import ./png_reader { Image, image_of }
import ./sample_maps { plan_text, with_names }
import ./symbols

type TestWidth = Int where 2 <= it <= 5

fn compare(texts: [Text], style: Style) -> Comparison {
  Comparison(texts.map(text => map_file.parse(text)), [style])
}

fn Comparison.frame(self, style: Style) -> Frame {
  fitting = @fittings.get(style) else panic("it's the style")
  fitting?.frame else panic("it fits")
}

fn images(texts: [Text], style: Style) -> List<Image> {
  comparison = compare(texts, style)
  List.filled_by(texts.size, map => image_of(comparison.draw(map, style)))
}

fn named_plans(city: Int, count: Int) -> List<Text> {
  List.filled_by(count, plan => with_names(plan_text(city, plan, plan), plan))
}

test "a map that's compared with itself is drawn as it is alone" (city: Int, width: TestWidth) {
  (text, style) = ("title Today\n" + plan_text(city, 0), Style { width })
  network = map_file.parse(text)
  alone = image_of(drawing.draw(network, order.choose(network).lanes, style))
  is_same = image_of(compare([text, text], style).draw(1, style)) == alone
  expect is_same
}

test "the order of the proposals changes no frame and no name's place" (
  city: Int,
  width: TestWidth,
) {
  (plans, style) = (named_plans(city, 4), Style { width })
  (one, other) = (compare(plans, style), compare(plans[..1] + plans[1..].reversed(), style))
  some(some(fitting)) = one.fittings.get(style) else panic("it fits")
  labels = fitting.labels[..1] + fitting.labels[1..].reversed()
  expect other.fittings.get(style) == some(some(Fitting { ..fitting, labels }))
}

// The plain version tries every map afresh at each step.
fn plain_step(comparison: Comparison, style: Style) -> Int {
  count = comparison.networks.size
  steps = List.filled_by(count, map => comparison.alone(map, style).layout.step)
  var step = steps.max() else panic("there's a base")
  loop {
    grown = List.filled_by(count, map => {
      var draft = comparison.alone(map, style)
      draft.share(draft.layout.extent, step)
      draft.place_names()
      draft.layout.step
    })

    if grown.all(each => each == step) { return step }
    step += step / 12 + 1
  }
}

test "the scale is the first from the largest at which all names fit" (
  city: Int,
  width: TestWidth,
) {
  style = Style { width }
  comparison = compare(named_plans(city, 3), style)
  expect comparison.frame(style).step == plain_step(comparison, style)
}

// The left, top, right and bottom of the pixels of a color, in some of the rows.
fn box_of(image: Image, color: u32, rows: (Int, Int) = (0, 1 << 20)) -> (Int, Int, Int, Int) {
  var box = (image.width, image.height, -1, -1)
  for y in rows.0..min(rows.1, image.height) {
    for x in 0..image.width {
      if image.at(x, y) != color { continue }
      box = (min(box.0, x), min(box.1, y), max(box.2, x), max(box.3, y))
    }
  }

  box
}

test "a shared street is on the same pixels, whichever way the proposals reach" {
  street = "point a 0 0\npoint b 2 0\ncorridor a b\nroute 1 #ff0000 a b\n"
  other = "corridor c d\nroute 2 #0000ff c d\n"
  pictures = images(
    [
      street,
      "{street}point c -4 -3\npoint d -4 1\n{other}",
      "{street}station c 5 2 Far Away\nstation d 6 3\n{other}",
    ],
    Style { width: each(2, 5), has_text: false },
  )

  expect Set.of(pictures.map(image => (image.width, image.height, box_of(image, 0xff_0000)))).size
    == 1
}

test "titles start at one spot above all the maps, and keys at one spot below them all" {
  rest = "point a 0 0\ncorridor a b\nroute 1 #ff0000 a b\n"
  style = Style { width: 4, spacing: 10 }
  texts = [(1, 0), (-2, -2), (0, 3)].map(((x, y)) => "title Plan\npoint b {x} {y}\n{rest}")
  Frame { maps, sheet, .. } = compare(texts, style).frame(style)
  (top, bottom) = (-maps.reach(:north) / 256 - sheet.top, maps.reach(:south) / 256 - sheet.top + 1)
  expect bottom - top > 180

  pictures = images(texts, style)
  for image in pictures {
    expect image.pixels[..top * image.width] == pictures[0].pixels[..top * image.width]
    expect image.pixels[bottom * image.width..] == pictures[0].pixels[bottom * image.width..]
    expect box_of(image, symbols.ink, (0, top)).2 > 0
    expect box_of(image, 0xff_0000, (bottom, image.height)).2 > 0
  }
}

test "a proposal that only its title makes too large is left out of the frame" {
  base = "station a 0 0\nstation b 1 0\ncorridor a b\nroute 1 #ff0000 a b\n"
  style = Style { width: 1000 }
  advance = Font(3002).width("WW") - Font(3002).width("W")  // The title fits, but not its margins.
  comparison =
    compare([base, "title {"W".repeat(1_000_000 / advance)}\n{base.replace("1 0", "9 0")}"], style)
  expect comparison.draw(1, style) fails TooLarge {}
  expect comparison.frame(style) == compare([base], style).frame(style)
}
