import random
import ./png_reader { Image, decode }

fn runs_of(pixels: [Color]) -> List<Run> {
  var runs = List<Run>(), end = 0
  for same in pixels.chunks_by(color => color) {
    end += same.size
    runs.push(Run { end, color: same[0] })
  }

  runs
}

fn encode(image: Image, strip_height: Int) -> List<u8> {
  var file = header(image.width, image.height), checksum = Checksum.new()
  for rows in image.pixels.chunks(image.width * strip_height) {
    var compressor = Compressor.new(image.width)
    for row in rows.chunks(image.width) { compressor.add_row(runs_of(row)) }
    strip = compressor.finish()
    file.extend(strip.chunk)
    checksum.append(strip.checksum)
  }

  file + trailer(checksum)
}

// Random runs of a few colors, in rows that are each the one above moved sideways by `slant`.
fn stripes(seed: Int, width: Int, height: Int, slant: Int) -> Image {
  var rng = random.new(seed), pattern = List<u32>()
  colors: List<u32> = [0, 0xff_ffff, u32(rng.below(1 << 24)), u32(rng.below(1 << 24))]
  while pattern.size < width + 4 * height {
    longest = if rng.chance(0.1) { 200 } else { 4 }
    pattern.grow_by(1 + rng.below(longest), colors[rng.below(4)])
  }

  pixels =
    List.filled_by(width * height, i => pattern[2 * height + i % width + slant * (i / width)])
  Image { width, height, pixels }
}

type Slant = Int where -2 <= it <= 2

test "a picture reads back the same" (seed: Int, width: u8, slant: Slant) {
  image = stripes(seed, Int(width) + 1, 7, slant)
  expect decode(encode(image, 3)) == image
}

test "rows on either side of the longest distance read back the same" {
  image = stripes(1, each(10_921, 10_922, 10_923), 3, each(-1, 0, 1))
  expect decode(encode(image, 3)) == image
}

test "straight lines in any of the eight directions compress well" {
  image = stripes(2, 500, 64, each(-1, 0, 1))
  expect encode(image, 64).size < image.pixels.size * 3 / 30
}
