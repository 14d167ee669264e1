import random
import ./png_reader { Image, decode }

fn changes_in(image: Image, y: Int) -> Changes {
  var changes = Changes {}, last: Color = 0
  for x in 0..image.width {
    above = if y == 0 { 0xff_ffff } else { image.at(x, y - 1) }
    var next: Color = 0
    for shift in [0, 8, 16] {
      next |= u32(u8.wrap(image.at(x, y) >> shift) -% u8.wrap(above >> shift)) << shift
    }

    if next != last { changes.push(u32(x), next) }
    last = next
  }

  if last != 0 { changes.push(u32(image.width), 0) }
  changes
}

fn encode(image: Image, strip_height: Int) -> List<u8> {
  var file = header(image.width, image.height), checksum = Checksum.new()
  var compressor = Compressor.new(image.width)
  for top in 0..image.height by strip_height {
    compressor.start_strip()
    for y in top..min(top + strip_height, image.height) {
      changes = changes_in(image, y)
      if y == 0 {
        compressor.add_first_row(changes)
      } else {
        compressor.add_row(changes, [], Snippets())
      }
    }

    compressor.end_strip()
    file.extend(compressor.chunk())
    checksum.append(compressor.checksum)
  }

  file + trailer(checksum)
}

// Random runs of a few colors, in rows that are each the one above moved sideways by `slant`.
fn stripes(seed: Int, width: Int, height: Int, slant: Int) -> Image {
  var rng = random.new(seed), pattern = List<u32>()
  colors: List<u32> = [0, 0xff_ffff, u32(rng.below(1 << 24)), u32(rng.below(1 << 24))]
  while pattern.size < width + 4 * height {
    longest = if rng.chance(0.1) { 200 } else { 4 }
    pattern.grow_by(1 + rng.below(longest), colors[rng.below(4)])
  }

  pixels =
    List.filled_by(width * height, i => pattern[2 * height + i % width + slant * (i / width)])
  Image { width, height, pixels }
}

type Slant = Int where -2 <= it <= 2

test "a picture reads back the same" (seed: Int, width: u8, slant: Slant) {
  image = stripes(seed, Int(width) + 1, 7, slant)
  expect decode(encode(image, 3)) == image
}

test "rows on either side of the longest distance read back the same" {
  image = stripes(1, each(10_921, 10_922, 10_923), 3, each(-1, 0, 1))
  expect decode(encode(image, 3)) == image
}

test "upright lines compress well" {
  image = stripes(2, 500, 64, 0)
  expect encode(image, 64).size < image.pixels.size * 3 / 30
}

// The widest row, in runs of up to `longest` pixels. Its bytes are nearly as large as they can be,
// and have the longest codes.
fn heavy_row(longest: Int) -> List<Color> {
  var rng = random.new(longest), row = List<Color>()
  while row.size < max_side {
    size = min(longest - rng.below(min(longest, 200)), max_side - row.size)
    row.grow_by(size, if row.last() == 0xff_ffff { 0xfd_fffe } else { 0xff_ffff })
  }

  row
}

test "the widest row's sums are those of adding up its bytes in whole numbers" {
  set_time_limit(120s)
  row = heavy_row(each(1, 300, 400_000, 2 * max_side))
  var changes = Changes {}, runs = List<Run>(), plain = Sums {}
  for x, color in row {
    if x == 0 or color != row[x - 1] { changes.push(u32(x), color) }
    for i, byte in color.be_bytes()[1..] {
      plain.total += byte
      plain.moment += 2 * (3 * x + i) * byte
    }
  }

  changes.push(max_side, 0)
  expect encode_runs(changes, edit runs) == plain
}

test "the widest picture reads back the same, with the most changes or the longest runs" {
  set_time_limit(120s)
  (first, second) = (heavy_row(each(1, 2 * max_side)), heavy_row(400_000))
  image = Image { width: max_side, height: 3, pixels: first + first + second }
  is_same = decode(encode(image, 2)) == image
  expect is_same
}

test "a run of each length up to three matches reads back the same, blank or not" {
  var pixels = List<Color>()
  for size in 1..=3 * max_match + 1 {
    pixels.grow_by(size, 0xff_ffff)
    pixels.grow_by(size, 0x80_40c0)
  }

  image = Image {
    width: pixels.size,
    height: 2,
    pixels: List.filled(pixels.size, u32(0xff_ffff)) + pixels,
  }

  is_same = decode(encode(image, 2)) == image
  expect is_same
}
