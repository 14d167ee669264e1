// Writes PNG files from rows of colored runs.
//
// A file is a `header`, then the chunks of its strips from top to bottom, and then a `trailer`.
// Each strip is compressed without looking at any other, so strips can be made on separate cores.
//
// A map is mostly flat color and straight lines, so the compressor doesn't search. It tries only
// the pixel to the left and the three pixels above, and uses DEFLATE's fixed codes (RFC 1951,
// 3.2.6).
import crc

// Most readers of PNG refuse a picture that's wider or taller than this.
pub const max_side = 1_000_000

pub type Side = Int where 1 <= it <= max_side
pub type Color = u32  // 0xRRGGBB

// Pixels of one color, from the end of the previous run up to but not including `end`.
pub data Run { end: Int, color: Color }

const max_match = 86         // in pixels, which is DEFLATE's 258 bytes
const max_distance = 32_768  // in bytes
const adler_modulus = 65_521

// The Adler-32 sums of some bytes, without the initial 1, so that neighbors can be joined.
pub type Checksum { size: Int = 0, sum: Int = 0, weighted: Int = 0 }

pub fn Checksum.new() -> Checksum { Checksum {} }

pub fn Checksum.append(edit self, next: Checksum) {
  @weighted = (@weighted + @sum * next.size + next.weighted) % adler_modulus
  @sum = (@sum + next.sum) % adler_modulus
  @size = (@size + next.size) % adler_modulus
}

// Sums a row's filter byte, which is 0, and its pixels, a whole run at a time.
fn row_checksum(runs: [Run]) -> Checksum {
  var start = 0, sum = 0, weighted = 0
  for run in runs {
    (red, green, blue) = channels(run.color)
    count = run.end - start
    pixel = red + green + blue
    weighted += count * (3 * sum + 3 * red + 2 * green + blue)
      + 3 * pixel * (count * (count - 1) / 2)
    sum += count * pixel
    start = run.end
  }

  Checksum { size: 1 + 3 * start, sum, weighted }
}

pub fn channels(color: Color) -> (Int, Int, Int) {
  (Int((color >> 16) & 255), Int((color >> 8) & 255), Int(color & 255))
}

// Bits in the order that they're written, lowest first.
data Code { bits: u64, size: Int }

fn Code.then(self, next: Code) -> Code {
  Code { bits: @bits | (next.bits << @size), size: @size + next.size }
}

// Huffman codes are written highest bit first, unlike everything else in DEFLATE.
fn huffman(value: Int, size: Int) -> Code {
  var bits = u64(0)
  for bit in 0..size { bits = (bits << 1) | u64((value >> bit) & 1) }
  Code { bits, size }
}

fn symbol_code(symbol: Int) -> Code {
  match symbol {
    0..=143 => huffman(0x30 + symbol, 8)
    144..=255 => huffman(0x190 + symbol - 144, 9)
    256..=279 => huffman(symbol - 256, 7)
    else => huffman(0xc0 + symbol - 280, 8)
  }
}

// Splits a length or a distance into a symbol and extra bits. Each doubling of `value` is divided
// among 2^precision symbols.
fn bucket(value: Int, precision: Int) -> (Int, Code) {
  extra = max(u64(value).bit_width() - precision - 1, 0)
  ((extra << precision) + (value >> extra), Code { bits: u64(value % (1 << extra)), size: extra })
}

fn length_code(bytes: Int) -> Code {
  if bytes == 258 { return symbol_code(285) }
  (symbol, extra) = bucket(bytes - 3, 2)
  symbol_code(257 + symbol).then(extra)
}

fn distance_code(bytes: Int) -> Code {
  (symbol, extra) = bucket(bytes - 1, 1)
  huffman(symbol, 5).then(extra)
}

const literal_codes: List<Code> = List.filled_by(256, byte => symbol_code(byte))
const match_codes: List<Code> = List.filled_by(max_match, i => length_code(3 * (i + 1)))
const previous_pixel: Code = distance_code(3)

type BitWriter { bytes: List<u8> = [], pending: u64 = 0, pending_size: Int = 0 }

inline fn BitWriter.put(edit self, code: Code) {
  require 0 <= code.size <= 32

  @pending |= code.bits << @pending_size
  @pending_size += code.size
  if @pending_size >= 32 {
    @bytes.put_le32(u32.wrap(@pending))
    @pending >>= 32
    @pending_size -= 32
  }
}

// Compresses some consecutive rows.
pub type Compressor {
  output: BitWriter,
  checksum: Checksum,
  row: List<Color>,
  above: List<Color>,
  can_copy_above: Bool,
  above_codes: [Code; 3],  // the distances to the pixels above left, above and above right
}

pub data Strip { chunk: List<u8>, checksum: Checksum }

pub fn Compressor.new(width: Side) -> Compressor {
  var output = BitWriter {}
  output.put(Code { bits: 0b010, size: 3 })  // A block with fixed codes, which isn't the last.
  stride = 1 + 3 * width
  Compressor {
    output,
    checksum: Checksum {},
    row: List.filled(width, Color(0)),
    above: List.filled(width, Color(0)),
    can_copy_above: false,
    above_codes: [distance_code(stride + 3), distance_code(stride), distance_code(stride - 3)],
  }
}

pub fn Compressor.add_row(edit self, runs: [Run]) {
  require runs.last()?.end == @row.size

  @checksum.append(row_checksum(runs))
  var start = 0
  for run in runs {
    @row[start..run.end].fill(run.color)
    start = run.end
  }

  @output.put(literal_codes[0])  // The row has no filter.
  var x = 0
  start = 0
  for run in runs {
    while x < run.end { x += @add_pixels(x, run.end - x, is_repeat: x > start) }
    start = run.end
  }

  swap(edit @row, edit @above)
  @can_copy_above = 3 * @row.size + 4 <= max_distance
}

// Writes one match or one pixel at x, and returns how many pixels that covers. The next `run_size`
// pixels have one color, and `is_repeat` says whether the previous pixel has it too.
inline fn Compressor.add_pixels(edit self, x: Int, run_size: Int, is_repeat: Bool) -> Int {
  var size = if is_repeat { min(run_size, max_match) } else { 0 }, distance = previous_pixel
  if @can_copy_above and run_size < max_match {
    wanted = @row[x..].first_items(max_match)
    for i, code in @above_codes {
      if x + i == 0 { continue }
      found = wanted.common_prefix(@above[x + i - 1..]).size
      if found > max(size, 1) { (size, distance) = (found, code) }
    }
  }

  if size == 0 {
    (red, green, blue) = channels(@row[x])
    @output.put(literal_codes[red].then(literal_codes[green]).then(literal_codes[blue]))
    return 1
  }

  @output.put(match_codes[size - 1].then(distance))
  size
}

pub fn Compressor.finish(take self) -> Strip {
  // After the end of the block, an empty stored block pads the strip to a whole number of bytes.
  var output = take @output
  output.put(symbol_code(256).then(Code { bits: 0, size: 3 }))
  for shift in 0..output.pending_size by 8 { output.bytes.push(u8.wrap(output.pending >> shift)) }
  output.bytes.extend([0, 0, 0xff, 0xff])
  Strip { chunk: chunk("IDAT", output.bytes), checksum: @checksum }
}

fn chunk(kind: Str, contents: [u8]) -> List<u8> {
  var bytes = List<u8>()
  bytes.put_be32(u32(contents.size))
  bytes.extend(kind)
  bytes.extend(contents)
  bytes.put_be32(crc.crc32(0, bytes[4..]))
  bytes
}

pub fn header(width: Side, height: Side) -> List<u8> {
  var format = List<u8>()
  format.put_be32(u32(width))
  format.put_be32(u32(height))
  format.extend([8, 2, 0, 0, 0])  // 8-bit RGB, not interlaced

  var bytes: List<u8> = [0x89, 'P', 'N', 'G', '\r', '\n', 0x1a, '\n']
  bytes.append(chunk("IHDR", format))
  bytes.append(chunk("IDAT", [0x78, 0x01]))  // zlib's header
  bytes
}

// `checksum` is that of all the strips, appended in order.
pub fn trailer(checksum: Checksum) -> List<u8> {
  var ending: List<u8> = [0x03, 0x00]  // The last block, which is empty.
  ending.put_be16(u16((checksum.weighted + checksum.size) % adler_modulus))
  ending.put_be16(u16((checksum.sum + 1) % adler_modulus))
  chunk("IDAT", ending) + chunk("IEND", [])
}
