// Writes PNG files from the differences between each row and the one above it.
//
// A file is a `header`, then the chunks of its strips from top to bottom, and then a `trailer`.
// Each strip is compressed without looking at any other, so strips can be made on separate cores.
//
// Those differences are PNG's Up filter. On a map nearly all of them are zero, so the compressor is
// only told where they change along a row, and its work doesn't depend on the picture's area.
import arrays
import crc
import ./deflate { Code, Writer, literal, no_code, repeat }

// Most readers of PNG refuse a picture that's wider or taller than this.
pub const max_side = 1_000_000

pub type Side = Int where 1 <= it <= max_side
pub type Column = u32 where it <= max_side
pub type Color = u32  // 0xRRGGBB

pub fn channels(color: Color) -> (Int, Int, Int) {
  (Int((color >> 16) & 255), Int((color >> 8) & 255), Int(color & 255))
}

// From `x` up to the row's next change, each pixel is this much more than the one above it, modulo
// 256. Before a row's first change there's no difference.
pub data Change { x: Column, red: u8 = 0, green: u8 = 0, blue: u8 = 0 }

const up_filter = 2
const adler_modulus = 65_521

// The Adler-32 sums of some bytes, without the initial 1, so that neighbors can be joined.
pub type Checksum { size: Int = 0, sum: Int = 0, weighted: Int = 0 }

pub fn Checksum.new() -> Checksum { Checksum {} }

pub fn Checksum.append(edit self, next: Checksum) {
  @weighted = (@weighted + @sum * next.size + next.weighted) % adler_modulus
  @sum = (@sum + next.sum) % adler_modulus
  @size = (@size + next.size) % adler_modulus
}

// The sum of some of a row's bytes, and twice the sum of each byte times its offset in the row.
data Sums { total: Int = 0, moment: Int = 0 }

// The most pixels that one match can cover.
const max_match = deflate.longest_match / 3

// The code for each number of blank pixels, and for that many pixels of a color after its first.
const blanks: [Code; max_match + 1] = arrays.filled_by(count => blank_code(count))
const repeats: [Code; max_match + 1] = arrays.filled_by(count => repeat_code(count))
const literals: [Code; 256] = arrays.filled_by(byte => literal(u8(byte)))
const longest_blank: Code = repeat(deflate.longest_match, 1)

fn blank_code(count: Int) -> Code {
  match count {
    0 => no_code
    1 => literal(0).then(literal(0)).then(literal(0))
    else => literal(0).then(repeat(3 * count - 1, 1))
  }
}

fn repeat_code(count: Int) -> Code {
  if count == 0 { no_code } else { repeat(3 * count, 3) }
}

inline fn blank(count: Column) -> Code {
  whole = (max(count, 1) - 1) / max_match
  code = blanks[count - whole * max_match]
  Code { ..code, size: code.size + whole * longest_blank.size }
}

// Passes `put` the codes for the pixels from a change up to `end`. Only a blank run may be empty.
inline fn encode_run(run: Change, end: Column, edit sums: Sums, put: fn(Code)) {
  count = end - run.x
  if run.red | run.green | run.blue == 0 { return put(blank(count)) }
  total = Int(count) * (Int(run.red) + Int(run.green) + Int(run.blue))
  sums.total += total
  sums.moment += total * (3 * Int(run.x + end) - 1)
    + 2 * Int(count) * (Int(run.blue) - Int(run.red))

  var code = literals[run.red].then(literals[run.green]).then(literals[run.blue]), left = count - 1
  while left > max_match {
    put(code.then(repeats[max_match]))
    (code, left) = (no_code, left - max_match)
  }

  put(code.then(repeats[left]))
}

// Some pixels of a row that are already encoded. Its sums are for its first pixel at x = 0.
data Snippet { size: Column, first_code: u32, end_code: u32, sums: Sums }

pub type Snippets { all: List<Snippet> = [], codes: List<Code> = [] }

pub fn Snippets.new() -> Snippets { Snippets {} }

// A snippet, and where its first pixel goes. The row has no other differences under it.
pub data Placement { x: Column, snippet: u32 }

// Adds a code to the snippet that starts at `first`, as part of its last one if there's room.
fn Snippets.put(edit self, first: Int, code: Code) {
  if @codes.size > first and edit @codes.last() is some(last) and last.size + code.size <= 56 {
    last = last.then(code)
  } else {
    @codes.push(code)
  }
}

// Encodes a row from its first change to its last, which is to no difference. Returns its number.
pub fn Snippets.add(edit self, changes: [Change]) -> u32 {
  var sums = Sums {}
  (first, left) = (@codes.size, changes[0].x)
  for i in 1..changes.size {
    run = Change { ..changes[i - 1], x: changes[i - 1].x - left }
    encode_run(run, changes[i].x - left, edit sums, code => @put(first, code))
  }

  size = changes[changes.size - 1].x - left
  @all.push(Snippet { size, first_code: u32(first), end_code: u32(@codes.size), sums })
  u32(@all.size - 1)
}

// Returns a snippet with the same pixels, for use where the row above has them too, `shift` pixels
// to the left. It's a copy of those, unless they're too far back.
pub fn Snippets.again(edit self, snippet: u32, shift: Int, width: Side) -> u32 {
  distance = 1 + 3 * (width + shift)
  if not 1 <= distance <= deflate.max_distance { return snippet }
  (first, size) = (@codes.size, Int(@all[snippet].size))
  for x in 0..size by max_match { @put(first, repeat(3 * min(size - x, max_match), distance)) }
  @all.push(Snippet { ..@all[snippet], first_code: u32(first), end_code: u32(@codes.size) })
  u32(@all.size - 1)
}

// Compresses some consecutive rows. Its buffer becomes their chunk.
pub type Compressor { width: Side, buffer: List<u8>, writer: Writer, checksum: Checksum }

pub data Strip { chunk: List<u8>, checksum: Checksum }

pub fn Compressor.new(width: Side) -> Compressor {
  var buffer = List.filled(deflate.block_start.size, u8(0)), writer = Writer(8)
  for code in deflate.block_start { writer.put(edit buffer, code) }
  Compressor { width, buffer, writer, checksum: Checksum {} }
}

// Makes room for a row with this many codes, apart from the longest matches.
fn Compressor.reserve(edit self, codes: Int) {
  needed = @writer.at / 8 + 7 * codes + @width / max_match + 32
  if needed > @buffer.size { @buffer.grow_to(needed + min(needed, 16_384), 0) }
}

// The changes are in order, and none is beyond the row's last pixel unless it's to no difference.
// The placements are in order too.
pub fn Compressor.add_row(
  edit self,
  changes: [Change],
  placements: [Placement],
  snippets: Snippets,
) {
  var codes = changes.size
  for each in placements {
    codes += 1 + snippets.all[each.snippet].end_code - snippets.all[each.snippet].first_code
  }

  @reserve(codes)
  edit buffer = @buffer[..]
  var writer = @writer, sums = Sums {}, run = Change { x: 0 }, next = 0
  writer.put(edit buffer, literals[up_filter])
  for i in 0..=placements.size {
    x = if i < placements.size { placements[i].x } else { u32(@width) }
    while next < changes.size and changes[next].x <= x {
      encode_run(run, changes[next].x, edit sums, code => writer.put(edit buffer, code))
      run = changes[next]
      next += 1
    }

    if i == placements.size { break }
    snippet = snippets.all[placements[i].snippet]
    writer.put(edit buffer, blank(x - run.x))
    for code in snippets.codes[snippet.first_code..snippet.end_code] {
      writer.put(edit buffer, code)
    }

    sums.total += snippet.sums.total
    sums.moment += snippet.sums.moment + 6 * Int(x) * snippet.sums.total
    run.x = x + snippet.size
  }

  encode_run(run, u32(@width), edit sums, code => writer.put(edit buffer, code))
  @writer = writer

  size = 3 * @width
  weighted = up_filter * (size + 1) + size * sums.total - sums.moment / 2
  @checksum.append(Checksum { size: size + 1, sum: up_filter + sums.total, weighted })
}

// Adds a picture's first row, from its differences to a white one. PNG has a black one above it.
pub fn Compressor.add_first_row(edit self, changes: [Change]) {
  var all = copy changes
  if all.first()?.x != 0 { all.insert(0, Change { x: 0 }) }
  all.retain(change => change.x < @width)
  @add_row(
    all.map(each => {
      Change { x: each.x, red: each.red +% 255, green: each.green +% 255, blue: each.blue +% 255 }
    }),
    [],
    Snippets(),
  )
}

pub fn Compressor.finish(take self) -> Strip {
  @reserve(2)
  @writer.end_block(edit @buffer)
  var bytes = take @buffer
  bytes.truncate(@writer.at / 8)
  bytes.store_be32(0, u32(bytes.size - 8))
  bytes[4..8].copy_from("IDAT")
  bytes.put_be32(crc.crc32(0, bytes[4..]))
  Strip { chunk: bytes, checksum: @checksum }
}

fn chunk(kind: Str, contents: [u8]) -> List<u8> {
  var bytes = List<u8>()
  bytes.put_be32(u32(contents.size))
  bytes.extend(kind)
  bytes.extend(contents)
  bytes.put_be32(crc.crc32(0, bytes[4..]))
  bytes
}

pub fn header(width: Side, height: Side) -> List<u8> {
  var format = List<u8>()
  format.put_be32(u32(width))
  format.put_be32(u32(height))
  format.extend([8, 2, 0, 0, 0])  // 8-bit RGB, not interlaced

  var bytes: List<u8> = [0x89, 'P', 'N', 'G', '\r', '\n', 0x1a, '\n']
  bytes.append(chunk("IHDR", format))
  bytes.append(chunk("IDAT", [0x78, 0x01]))  // zlib's header
  bytes
}

// `checksum` is that of all the strips, appended in order.
pub fn trailer(checksum: Checksum) -> List<u8> {
  var ending: List<u8> = [0x03, 0x00]  // The last block, which is empty.
  ending.put_be16(u16((checksum.weighted + checksum.size) % adler_modulus))
  ending.put_be16(u16((checksum.sum + 1) % adler_modulus))
  chunk("IDAT", ending) + chunk("IEND", [])
}
