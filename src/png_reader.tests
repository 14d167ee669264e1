// A plain PNG reader for tests, written from the standards and sharing nothing with the writer. It
// reads 8-bit RGB with no filters, in stored blocks and blocks with fixed codes.
import crc
import ./raster { Picture }

pub data Image { width: Int, height: Int, pixels: List<u32> }

pub fn Image.at(self, x: Int, y: Int) -> u32 { @pixels[y * @width + x] }

const length_bases = [
  3, 4, 5, 6, 7, 8, 9, 10, 11, 13, 15, 17, 19, 23, 27, 31, 35, 43, 51, 59, 67, 83, 99, 115, 131,
  163, 195, 227, 258,
]

const distance_bases = [
  1, 2, 3, 4, 5, 7, 9, 13, 17, 25, 33, 49, 65, 97, 129, 193, 257, 385, 513, 769, 1025, 1537, 2049,
  3073, 4097, 6145, 8193, 12_289, 16_385, 24_577,
]

type Bits { bytes: [u8], at: Int = 0 }

fn Bits.number(edit self, size: Int) -> Int {
  var value = 0
  for bit in 0..size {
    value += ((Int(@bytes[@at / 8]) >> (@at % 8)) & 1) << bit
    @at += 1
  }

  value
}

fn Bits.code(edit self, size: Int) -> Int {
  var value = 0
  for _ in 0..size { value = 2 * value + @number(1) }
  value
}

fn Bits.symbol(edit self) -> Int {
  var code = @code(7)
  if code < 24 { return 256 + code }
  code = 2 * code + @number(1)
  if code < 192 { return code - 48 }
  if code < 200 { return 280 + code - 192 }
  144 + 2 * code + @number(1) - 400
}

fn inflate(bytes: [u8]) -> List<u8> {
  var bits = Bits { bytes }, output = List<u8>(), is_last = false
  while not is_last {
    is_last = bits.number(1) == 1
    kind = bits.number(2)
    if kind == 0 {
      bits.at = bits.at.round_up(8)
      expect bits.number(32) == 0xffff_0000
      continue
    }

    expect kind == 1
    loop {
      symbol = bits.symbol()
      if symbol == 256 { break }
      if symbol < 256 {
        output.push(u8(symbol))
        continue
      }

      length = length_bases[symbol - 257]
        + bits.number(if symbol < 261 or symbol == 285 { 0 } else { (symbol - 261) / 4 })
      far = bits.code(5)
      distance = distance_bases[far] + bits.number(max(far / 2 - 1, 0))
      for _ in 0..length { output.push(output[output.size - distance]) }
    }
  }

  expect bits.at.ceil_div(8) == bytes.size
  output
}

fn number_at(bytes: [u8], at: Int) -> Int { Int(bytes.load_be32(at)) }

pub fn decode(file: [u8]) -> Image {
  expect file[1..4] == "PNG".bytes and file[12..16] == "IHDR".bytes
  expect file[file.size - 8..file.size - 4] == "IEND".bytes
  var stream = List<u8>(), at = 8
  while at < file.size {
    end = at + 8 + number_at(file, at)
    expect crc.crc32(0, file[at + 4..end]) == file.load_be32(end)
    if file[at + 4..at + 8] == "IDAT".bytes { stream.extend(file[at + 8..end]) }
    at = end + 4
  }

  raw = inflate(stream[2..stream.size - 4])
  var low = 1, high = 0
  for byte in raw {
    low = (low + byte) % 65_521
    high = (high + low) % 65_521
  }

  expect number_at(stream, stream.size - 4) == high * 65_536 + low
  (width, height) = (number_at(file, 16), number_at(file, 20))
  expect raw.size == height * (1 + 3 * width)
  var pixels = List<u32>()
  for row in raw.chunks(1 + 3 * width) {
    expect row[0] == 0
    for x in 0..width { pixels.push(row.load_be32(3 * x) & 0xff_ffff) }
  }

  Image { width, height, pixels }
}

// Paints a picture, and reads the file back.
pub fn image_of(picture: Picture) -> Image {
  var file = List<u8>()
  picture.write_png(bytes => file.extend(bytes))
  decode(file)
}
