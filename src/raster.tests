import random
import vectors { vec2 }
import ./compass { Direction, Octagon, Vector, pixel }
import ./placing { moved }
import ./plain_painter { plain_image }
import ./png_reader { Image, image_of }
import ./shapes { Circle, HalfPlane, Shape, Sweep }
import ./tiles { paper }
import ./font

fn circle_has(circle: Circle, x: Int, y: Int) -> Bool {
  (x - circle.x).pow(2) + (y - circle.y).pow(2) <= circle.radius.pow(2)
}

fn plane_has(plane: HalfPlane, x: Int, y: Int) -> Bool { plane.a * x + plane.b * y >= plane.least }

fn shape_has(shape: Shape, x: Int, y: Int) -> Bool {
  for direction in Direction.all {
    if direction.dx * x + direction.dy * y > shape.bounds.reach(direction) { return false }
  }

  match shape.figure {
    :block => true
    :disc(circle) => circle_has(circle, x, y)
    :strip(left, right) => plane_has(left, x, y) and plane_has(right, x, y)
    :arc(outer, inner, start, end) => {
      is_in_ring = circle_has(outer, x, y) and not circle_has(inner, x, y)
      is_in_ring and plane_has(start, x, y) and plane_has(end, x, y)
    }
  }
}

// The plain version asks every shape about every sample.
fn plain_pixel(all: [Shape], x: Int, y: Int) -> u32 {
  var red = 0, green = 0, blue = 0
  for i in 0..16 {
    (across, down) = (256 * x + 32 + 64 * (i % 4), 256 * y + 33 + 64 * (i / 4))
    color = Int(all.first_where(shape => shape_has(shape, across, down))?.color else paper)
    red += color / 65_536
    green += color / 256 % 256
    blue += color % 256
  }

  u32((red + 8) / 16 * 65_536 + (green + 8) / 16 * 256 + (blue + 8) / 16)
}

// Paints the shapes that lie between (0, 0) and (width, height).
fn painted(all: [Shape], width: Side, height: Side) -> Image {
  var scene = Scene()
  for group in all.chunks(3) { scene.add(group, 7, -20) }
  image_of(Picture { scene, left: 7, top: -20, width, height })
}

fn heading(angle: F64) -> Vector { vec2(angle.cos(), angle.sin()) }

fn random_shape(edit rng: random.Rng) -> Shape {
  color = u32(rng.below(1 << 24))
  (center, size) = (vec2(rng.float(), rng.float()), 1.0 + 30.0 * rng.float())
  (start, end) = (7.0 * rng.float(), 6.0 * rng.float() - 3.0)
  sweep = Sweep { center, radius: size, start: heading(start), end: heading(start + end) }
  along = (-rng.below(9000), rng.below(9000))
  shape = match rng.below(4) {
    0 => shapes.block(Octagon.rectangle(Direction.all[rng.below(8)], along, (0, 1500)), color)
    1 => shapes.disc(center, size / 3.0, color)
    2 => shapes.line(center, sweep.point(sweep.end), 1.5, color) else panic("it has a length")
    else => shapes.even_arc(sweep, rng.float(), color)
  }

  moved(shape, rng.between(-5, 50), rng.between(-5, 40))
}

test "spans give the same pixels as testing every sample" {
  var rng = random.new(each(0..12))
  all = List.filled_by(10, _ => random_shape(edit rng))
  image = painted(all, each(1, 47, 64), 36)
  for i, color in image.pixels {
    expect color == plain_pixel(all, i % image.width, i / image.width)
  }
}

test "arcs of every size have the plain painter's pixels" (seed: Int) {
  var rng = random.new(seed), all = List<Shape>()
  for radius in [40.0, 126.0, 127.9, 900.0, 262_143.0, 3e5, 9e6] {
    (middle, turn) = (7.0 * rng.float(), 30.0 / radius)
    center = vec2(30.0, 20.0) - heading(middle).scale(radius)
    sweep = Sweep { center, radius, start: heading(middle - turn), end: heading(middle + turn) }
    all.push(shapes.even_arc(sweep, 2.0 * rng.float(), u32(rng.below(1 << 24))))
  }

  expect painted(all, 60, 40) == plain_image(all, 60, 40)
}

test "shapes and long bars on either side of each 64th tile have the plain painter's pixels" {
  set_time_limit(120s)
  var rng = random.new(each(0..3)), all = List<Shape>()
  for x in [990, 2010, 1000, 2020] {
    all.push(moved(random_shape(edit rng), x, -10))
    bar = Octagon.rectangle(:east, (-rng.below(300_000), rng.below(9000)), (0, rng.below(900)))
    all.push(moved(shapes.block(bar, u32(rng.below(1 << 24))), x, rng.below(16)))
  }

  width = each(1024, 2047)
  is_same = painted(all, width, 17) == plain_image(all, width, 17)
  expect is_same
}

// Three long blocks side by side, which may overlap or be paper.
fn random_corridor(edit rng: random.Rng) -> List<Shape> {
  (direction, x, y) = (Direction.all[rng.below(8)], rng.between(-20, 260), rng.between(-20, 100))
  List.filled_by(3, _ => {
    along = (-20_000 - rng.below(9000), 20_000 + rng.below(9000))
    side = rng.below(3000)
    color = if rng.chance(0.2) { paper } else { u32(rng.below(1 << 24)) }
    moved(
      shapes.block(Octagon.rectangle(direction, along, (side, side + rng.below(2000))), color),
      x,
      y,
    )
  })
}

test "corridors have the plain painter's pixels, whether they're alone, crossed or cut off" (
  seed: Int,
) {
  var rng = random.new(seed), all = List<Shape>()
  for _ in 0..3 { all.append(random_corridor(edit rng)) }
  all.push(moved(random_shape(edit rng), rng.below(200), rng.below(50)))
  expect painted(all, 240, 80) == plain_image(all, 240, 80)
}

test "letters have the plain painter's pixels, whatever they touch" (seed: Int) {
  var rng = random.new(seed), scene = Scene(), all = List<Shape>()
  marks = List.filled_by(3, _ => {
    [shapes.disc(vec2(rng.float(), rng.float()), 0.05 + 2.0 * rng.float(), u32(rng.below(1 << 24)))]
  })

  for mark in marks { _ = scene.add_sprite(mark) }
  for _ in 0..12 {
    (x, y) = (rng.between(-5, 120), rng.between(-5, 50))
    if rng.chance(0.2) {
      other = if rng.chance(0.5) {
        random_corridor(edit rng)
      } else {
        [Shape { ..random_shape(edit rng), color: paper }]
      }

      scene.add(other, 0, 0)
      all.append(other)
      continue
    }

    letters = List.filled_by(4, i => Letter {
      sprite: u32(rng.below(3)),
      x: i32(4 * i + rng.below(3)),
      y: i32(rng.below(2)),
    })

    placed = letters.map(letter => moved(marks[letter.sprite][0], x + letter.x, y + letter.y))
    scene.add_text(letters, x, y, index => placed[index].bounds)
    all.append(placed)
  }

  expect image_of(Picture { scene, left: 0, top: 0, width: 120, height: 50 })
    == plain_image(all, 120, 50)
}

// Twelve ribbons side by side, through the middle of a picture that's 300 pixels high.
fn avenue(direction: Direction, x: Int) -> List<Shape> {
  List.filled_by(12, lane => {
    bounds = Octagon.rectangle(direction, (-200_000, 200_000), (2000 * lane, 2000 * lane + 1500))
    moved(shapes.block(bounds, u32(lane * 1_234_567)), x, 150)
  })
}

fn picture_of(group: [Shape], width: Side, height: Side) -> Picture {
  var scene = Scene()
  scene.add(group, 0, 0)
  Picture { scene, left: 0, top: 0, width, height }
}

test "straight lines in any of the eight directions compress well" {
  var size = 0
  picture_of(avenue(each(Direction.all), 250), 500, 300)
    .write_png(1, bytes => { size += bytes.size })
  expect size < 500 * 300 * 3 / 30
}

test "diagonals on either side of the longest distance read back the same" {
  set_time_limit(120s)
  (ribbons, width) =
    (avenue(each(:south_east, :south_west), 250), each(10_921, 10_922, 10_923, 10_924))
  (image, plain) = (image_of(picture_of(ribbons, width, 18)), plain_image(ribbons, 500, 18))
  for y in 0..18 {
    expect image.pixels[y * width..][..500] == plain.pixels[y * 500..][..500]
  }
}

test "diagonals at the far side of the widest picture read back the same" {
  set_time_limit(120s)
  (direction, width) = (each(Direction.south_east, :south_west), png.max_side)
  image = image_of(picture_of(avenue(direction, width - 250), width, 32))
  plain = plain_image(avenue(direction, 250), 500, 32)
  for y in 0..32 {
    row = image.pixels[y * width..][..width]
    expect row[width - 500..] == plain.pixels[y * 500..][..500]
    expect row[..width - 500].all(color => color == paper)
  }
}

test "the largest letter has the same pixels, whether it's stamped or painted" {
  set_time_limit(120s)
  (large, char) = (font.Font(1501), each("@", "W"))
  strokes = placing.text_shapes(large, font.Caption { text: char, x: 10, y: 1700 })
  var scene = Scene()
  sprite = scene.add_sprite(strokes)
  scene.add_text([Letter { sprite, x: 0, y: 0 }], 0, 0, _ => shapes.bounds_of(strokes))
  picture = Picture { scene, left: 0, top: 0, width: 2000, height: 2200 }
  expect Plan(picture).stamps.is_stamped == [true]
  is_same = image_of(picture) == image_of(picture_of(strokes, 2000, 2200))
  expect is_same
}

// How many pixels a black shape covers.
fn area(shape: Shape) -> F64 {
  image = painted([moved(shape, 50, 50)], 100, 100)
  F64(image.pixels.sum(color => 255 - Int(color & 255))) / 255.0
}

test "an arc has the right area, whichever way it faces and turns" {
  (start, turn) = (0.7 * F64(each(0..9)), each(-2.5, 0.4, 1.5))
  sweep = Sweep {
    center: vec2(0.0, 0.0),
    radius: 40.0,
    start: heading(start),
    end: heading(start + turn),
  }

  expect (area(shapes.even_arc(sweep, 4.0, 0)) - 40.0 * turn.abs() * 8.0).abs() < 2.0
}

test "an arc with a radius of many millions of pixels is nearly a straight line" {
  sweep = Sweep { center: vec2(-2e7, 0.0), radius: 2e7, start: heading(-1e-6), end: heading(1e-6) }
  expect (area(shapes.even_arc(sweep, 4.0, 0)) - 40.0 * 8.0).abs() < 2.0
}

test "a picture with more strips than are painted at once comes out in order" {
  height = new_rows * strip_bands * 2 + 5
  bar = shapes.block(Octagon.rectangle(:east, (0, pixel), (0, pixel)), 0)
  image = painted([moved(bar, 0, height - 2)], 1, height)
  expect image.pixels.find(0) == height - 2 and image.pixels.count(color => color != paper) == 1
}
