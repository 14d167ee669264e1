// A plain PNG reader for tests, written from the standards and sharing nothing with the writer. It
// reads 8-bit RGB with the Up filter, in empty blocks and blocks with their own codes.
import crc
import ./raster { Picture }

pub data Image { width: Int, height: Int, pixels: List<u32> }

pub fn Image.at(self, x: Int, y: Int) -> u32 { @pixels[y * @width + x] }

const length_bases = [
  3, 4, 5, 6, 7, 8, 9, 10, 11, 13, 15, 17, 19, 23, 27, 31, 35, 43, 51, 59, 67, 83, 99, 115, 131,
  163, 195, 227, 258,
]

const distance_bases = [
  1, 2, 3, 4, 5, 7, 9, 13, 17, 25, 33, 49, 65, 97, 129, 193, 257, 385, 513, 769, 1025, 1537, 2049,
  3073, 4097, 6145, 8193, 12_289, 16_385, 24_577,
]

type Bits { bytes: [u8], at: Int = 0 }

fn Bits.number(edit self, size: Int) -> Int {
  var value = 0
  for bit in 0..size {
    value += ((Int(@bytes[@at / 8]) >> (@at % 8)) & 1) << bit
    @at += 1
  }

  value
}

// The symbols whose codes have each size, in order.
type Huffman = List<List<Int>>

fn huffman(sizes: [Int]) -> Huffman {
  var by_size = List.filled(16, List<Int>())
  for symbol, size in sizes { by_size[size].push(symbol) }
  by_size
}

fn Bits.symbol(edit self, codes: Huffman) -> Int {
  var rank = 0
  for symbols in codes[1..] {
    rank = 2 * rank + @number(1)
    if rank < symbols.size { return symbols[rank] }
    rank -= symbols.size
  }

  panic("no symbol has this code")
}

// Reads a block's codes for literals and lengths, and for distances.
fn Bits.codes(edit self) -> (Huffman, Huffman) {
  (symbols, distances, listed) = (257 + @number(5), 1 + @number(5), 4 + @number(4))
  var small = [0; 19]
  for size in [16, 17, 18, 0, 8, 7, 9, 6, 10, 5, 11, 4, 12, 3, 13, 2, 14, 1, 15][..listed] {
    small[size] = @number(3)
  }

  size_codes = huffman(small)
  var sizes = List<Int>()
  for _ in 0..symbols + distances { sizes.push(@symbol(size_codes)) }
  (huffman(sizes[..symbols]), huffman(sizes[symbols..]))
}

fn inflate(bytes: [u8]) -> List<u8> {
  var bits = Bits { bytes }, output = List<u8>(), is_last = false
  while not is_last {
    is_last = bits.number(1) == 1
    kind = bits.number(2)
    if kind == 0 {
      bits.at = bits.at.round_up(8)
      expect bits.number(32) == 0xffff_0000
      continue
    }

    if kind == 1 {
      expect bits.number(7) == 0
      continue
    }

    expect kind == 2
    (symbols, distances) = bits.codes()
    loop {
      symbol = bits.symbol(symbols)
      if symbol == 256 { break }
      if symbol < 256 {
        output.push(u8(symbol))
        continue
      }

      length = length_bases[symbol - 257]
        + bits.number(if symbol < 261 or symbol == 285 { 0 } else { (symbol - 261) / 4 })
      far = bits.symbol(distances)
      distance = distance_bases[far] + bits.number(max(far / 2 - 1, 0))
      for _ in 0..length { output.push(output[output.size - distance]) }
    }
  }

  expect bits.at.ceil_div(8) == bytes.size
  output
}

fn number_at(bytes: [u8], at: Int) -> Int { Int(bytes.load_be32(at)) }

pub fn decode(file: [u8]) -> Image {
  expect file[1..4] == "PNG".bytes and file[12..16] == "IHDR".bytes
  expect file[file.size - 8..file.size - 4] == "IEND".bytes
  var stream = List<u8>(), at = 8
  while at < file.size {
    end = at + 8 + number_at(file, at)
    expect crc.crc32(0, file[at + 4..end]) == file.load_be32(end)
    if file[at + 4..at + 8] == "IDAT".bytes { stream.extend(file[at + 8..end]) }
    at = end + 4
  }

  raw = inflate(stream[2..stream.size - 4])
  var low = 1, high = 0
  for byte in raw {
    low = (low + byte) % 65_521
    high = (high + low) % 65_521
  }

  expect number_at(stream, stream.size - 4) == high * 65_536 + low
  (width, height) = (number_at(file, 16), number_at(file, 20))
  expect raw.size == height * (1 + 3 * width)
  var pixels = List<u32>(), line = List.filled(1 + 3 * width, u8(0))
  for row in raw.chunks(1 + 3 * width) {
    expect row[0] == 2
    for i, byte in row { line[i] +%= byte }
    for x in 0..width { pixels.push(line.load_be32(3 * x) & 0xff_ffff) }
  }

  Image { width, height, pixels }
}

// Paints a picture, and reads the file back.
pub fn image_of(picture: Picture) -> Image {
  var file = List<u8>()
  picture.write_png(2, bytes => file.extend(bytes))
  decode(file)
}
