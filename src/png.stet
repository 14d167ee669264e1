// Writes PNG files from the differences between each row and the one above it.
//
// A file is a `header`, then the chunks of its strips from top to bottom, and then a `trailer`.
// Each strip is compressed without looking at any other, so strips can be made on separate cores.
//
// Those differences are PNG's Up filter. On a map nearly all of them are zero, so the compressor is
// only told where they change along a row, and its work doesn't depend on the picture's area.
import crc
import cpu/simd
import cpu/simd512
import ./deflate { Code, Phrase, Writer, literal, no_code, repeat }
import ./fixed

// Most readers of PNG refuse a picture that's wider or taller than this.
pub const max_side = 1_000_000

pub type Side = Int where 1 <= it <= max_side
pub type Column = u32 where it <= max_side
pub type Color = u32  // 0xRRGGBB

// The changes of a row are encoded this many at a time.
const lanes = 16

// Where a row's difference from the one above changes. From `xs[i]` up to the next x, each pixel's
// channels are those of `colors[i]` more than the one above it, modulo 256. There's no difference
// before the first change or after the last. The lists have `spare` items more than `size`.
pub data Changes { size: Size = 0, xs: List<u32> = [], colors: List<Color> = [] }

pub const spare = lanes + 1

pub inline fn Changes.make_room(edit self, size: Size) {
  if @xs.size >= size + spare { return }
  @xs.grow_to(2 * (size + spare), 0)
  @colors.grow_to(@xs.size, 0)
}

pub fn Changes.push(edit self, x: Column, color: Color) {
  @make_room(@size + 1)
  (@xs[@size], @colors[@size]) = (x, color)
  @size += 1
}

const up_filter = 2
const up_code: Code = literal(up_filter)
const adler_modulus = 65_521

// The Adler-32 sums of some bytes, without the initial 1, so that neighbors can be joined.
pub type Checksum { size: Int = 0, sum: Int = 0, weighted: Int = 0 }

pub fn Checksum.new() -> Checksum { Checksum {} }

pub fn Checksum.append(edit self, next: Checksum) {
  @weighted = (@weighted + @sum * next.size + next.weighted) % adler_modulus
  @sum = (@sum + next.sum) % adler_modulus
  @size = (@size + next.size) % adler_modulus
}

// The sum of some of a row's bytes, and twice the sum of each byte times its offset in the row.
data Sums { total: Int = 0, moment: Int = 0 }

// The most pixels that one match can cover.
const max_match = deflate.longest_match / 3

// A short code in one number, with its size in the low byte.
type Packed = u32 where it < 1 << 25

fn packed(code: Code) -> Packed { u32(code.bits << 8) | code.size }

// For up to `max_match` pixels: first what follows the three bytes of a color, and then all of a
// blank run.
const tails: [Packed; 256] = fixed.by_index(i => packed(tail(i % 128 + 1, is_blank: i >= 128)))

// Each byte's code, with its size in the low four bits.
const literals: [ByteCode; 256] =
  fixed.by_index(byte => (u32(literal(u8(byte)).bits) << 4) | literal(u8(byte)).size)

type ByteCode = u32 where it < 1 << 13

const longest_blank: Code = repeat(deflate.longest_match, 1)
const longest_repeat: Code = repeat(deflate.longest_match, 3)

fn tail(count: Int, is_blank: Bool) -> Code {
  if count > max_match { return no_code }
  match (count, is_blank) {
    (1, false) => no_code
    (_, false) => repeat(3 * (count - 1), 3)
    (1, true) => literal(0).then(literal(0)).then(literal(0))
    (_, true) => literal(0).then(repeat(3 * count - 1, 1))
  }
}

inline fn put_blank(edit writer: Writer, edit buffer: [u8], count: u32) {
  if count == 0 { return }
  (whole, rest) = ((count - 1) / max_match, (count - 1) % max_match)
  code = tails[128 + rest]
  writer.put(edit buffer, Code { bits: code >> 8, size: (code & 255) + whole * longest_blank.size })
}

// The code for the pixels from one change to the next, in one number. Its low 16 bits are its size,
// and the next says that it still needs some `longest_repeat`s.
type Run = u64
const unfinished: u32 = 1 << 16
const run_shift = 17

type Row = [u32; lanes]

inline fn row_at(numbers: [u32], at: Size) -> Row {
  wanted = numbers[at..][..lanes]
  var row = [u32(0); lanes]
  for i in 0..lanes { row[i] = wanted[i] }
  row
}

// The codes for runs of these colors and sizes.
inline fn codes_for(colors: Row, sizes: Row) -> [Run; lanes] {
  // However long a run is, its size never spills into the flag or the code.
  claim every i in 0..lanes {
    if sizes[i] <= max_side {
      (result[i] & unfinished != 0) == (colors[i] != 0 and sizes[i] > max_match)
    }
  }

  var reds: [ByteCode; lanes] = [0; lanes], greens = copy reds, blues = copy reds
  for i in 0..lanes { reds[i] = literals[(colors[i] >> 16) & 255] }
  for i in 0..lanes { greens[i] = literals[(colors[i] >> 8) & 255] }
  for i in 0..lanes { blues[i] = literals[colors[i] & 255] }

  var ends: [Packed; lanes] = [0; lanes], mores = [u32(0); lanes], runs = [u64(0); lanes]
  for i in 0..lanes {
    (whole, rest) = ((max(sizes[i], 1) - 1) / max_match, (max(sizes[i], 1) - 1) % max_match)
    ends[i] = tails[rest + if colors[i] == 0 { 128 } else { 0 }]
    mores[i] = if colors[i] == 0 { whole * longest_blank.size } else { min(whole, 1) * unfinished }
  }

  for i in 0..lanes {
    (one, two) = (reds[i] & 15, (reds[i] & 15) + (greens[i] & 15))
    color = (reds[i] >> 4) | ((greens[i] >> 4) << Int(one)) | ((blues[i] >> 4) << Int(two))
    (head, size) = if colors[i] == 0 { (0, 0) } else { (color, two + (blues[i] & 15)) }
    bits = u64(head) | (u64(ends[i] >> 8) << Int(size))
    runs[i] = (bits << run_shift) | u64(size + (ends[i] & 255) + mores[i])
  }

  runs
}

// A row's moment is greatest if all its bytes are 255, and even then floats hold it exactly.
expect 255 * (3 * max_side) * (3 * max_side - 1) < 1 << 53

// Sets `runs` to those between the changes, and returns their sums.
simd fn encode_runs(changes: Changes, edit runs: List<Run>) -> Sums {
  simd.enable_gathers()
  simd512.enable()
  count = changes.size - 1
  if runs.size < count + lanes { runs.grow_to(2 * (count + lanes), 0) }
  var totals = [F64(0); lanes], moments = [F64(0); lanes]  // They're whole, and below 2^53.
  for at in 0..count by lanes {
    (starts, ends, colors) =
      (row_at(changes.xs, at), row_at(changes.xs, at + 1), row_at(changes.colors, at))
    left = u32(min(count - at, lanes))
    var sizes = [u32(0); lanes]
    for i in 0..lanes {
      sizes[i] = if lane_numbers[i] < left { ends[i].saturating_sub(starts[i]) } else { 0 }
    }

    block = codes_for(colors, sizes)
    edit out = runs[at..][..lanes]
    for i in 0..lanes { out[i] = block[i] }

    for i in 0..lanes {
      (red, green, blue) =
        (i32((colors[i] >> 16) & 255), i32((colors[i] >> 8) & 255), i32(colors[i] & 255))
      size = F64(sizes[i])
      total = size * F64(red + green + blue)
      totals[i] += total
      moments[i] += total * (6.0 * F64(starts[i]) + 3.0 * size - 1.0) + size * F64(2 * (blue - red))
    }
  }

  Sums { total: whole_sum(totals), moment: whole_sum(moments) }
}

const lane_numbers: Row = fixed.by_index(i => u32(i))

inline fn whole_sum(numbers: [F64; lanes]) -> Int {
  var halves = [F64(0); lanes / 2]
  for i in 0..lanes / 2 { halves[i] = numbers[i] + numbers[lanes / 2 + i] }
  sum = ((halves[0] + halves[1]) + (halves[2] + halves[3]))
    + ((halves[4] + halves[5]) + (halves[6] + halves[7]))
  sum.to_int() else panic("it's finite")
}

// Writes the runs from change `first` on that end by x, and returns the change that they end at.
inline fn put_runs(
  edit writer: Writer,
  edit buffer: [u8],
  xs: [u32],
  runs: [Run],
  first: Size,
  x: u32,
) -> Size {
  (rest, ends) = (runs[first..], xs[first + 1..][..runs.size - first])
  for i, run in rest {
    if ends[i] > x { return first + i }
    writer.put(edit buffer, Code { bits: run >> run_shift, size: u16.wrap(run) })
    if run & unfinished != 0 {
      writer = finish_run(writer, edit buffer, ends[i] - xs[first + i])
    }
  }

  runs.size
}

fn finish_run(start: Writer, edit buffer: [u8], size: u32) -> Writer {
  var writer = start
  for _ in 0..(size - 1) / max_match { writer.put(edit buffer, longest_repeat) }
  writer
}

// No pixel takes more than four bytes.
fn room_for(pixels: Int) -> Int { 4 * (pixels + 1) + deflate.slack }

// Some pixels of a row that are already encoded. Its sums are for its first pixel at x = 0. If it
// has more than one phrase, the others are in `Snippets.more`, from `first` up to `end`.
data Snippet { phrase: Phrase, size: Column, first: u32, end: u32, total: u32, moment: Weight }

// No row has a larger one.
type Weight = Int where 0 <= it < 1 << 53

pub type Snippets {
  all: List<Snippet> = [],
  more: List<Phrase> = [],
  buffer: List<u8> = [],
  runs: List<Run> = [],
}

pub fn Snippets.new() -> Snippets { Snippets {} }

// A snippet, and where its first pixel goes. The row has no other differences under it.
pub data Placement { x: Column, snippet: u32 }

// Encodes a row from its first change to its last, and returns its number.
pub fn Snippets.add(edit self, changes: Changes) -> u32 {
  (left, right) = (changes.xs[0], changes.xs[changes.size - 1])
  @buffer.grow_to(max(@buffer.size, room_for(right - left)), 0)
  sums = encode_runs(changes, edit @runs)
  var writer = Writer(0)
  _ = put_runs(edit writer, edit @buffer, changes.xs, @runs[..changes.size - 1], 0, right)
  @keep(writer, right - left, u32(sums.total), sums.moment - 6 * Int(left) * sums.total)
}

// Makes a snippet of what's in the buffer.
fn Snippets.keep(edit self, writer: Writer, size: Column, total: u32, moment: Weight) -> u32 {
  first = u32(@more.size)
  var opening: Phrase? = none
  writer.each_phrase(edit @buffer, phrase => if opening is none {
    opening = phrase
  } else {
    @more.push(phrase)
  })

  phrase = opening else panic("a snippet has a pixel")
  @all.push(Snippet { phrase, size, first, end: u32(@more.size), total, moment })
  u32(@all.size - 1)
}

// Writes the placements from `first` on that start before `stop`, after the row's pixels up to
// `at`. Returns the next one.
inline fn Snippets.put(
  self,
  edit writer: Writer,
  edit buffer: [u8],
  placements: [Placement],
  first: Size,
  stop: u32,
  edit at: u32,
) -> Size {
  for i, placement in placements[first..] {
    if placement.x >= stop { return first + i }
    snippet = @all[placement.snippet]
    put_blank(edit writer, edit buffer, placement.x - at)
    writer.put_phrase(edit buffer, snippet.phrase)
    if snippet.first < snippet.end {
      for phrase in @more[snippet.first..snippet.end] { writer.put_phrase(edit buffer, phrase) }
    }

    at = placement.x + snippet.size
  }

  placements.size
}

inline fn Snippets.add_sums(self, placements: [Placement], edit sums: Sums) {
  for placement in placements {
    Snippet { total, moment, .. } = @all[placement.snippet]
    sums.total += total
    sums.moment += moment + 6 * Int(placement.x) * Int(total)
  }
}

// Returns a snippet with the same pixels, for use where the row above has them too, `shift` pixels
// to the left. It's a copy of those, unless they're too far back.
pub fn Snippets.again(edit self, snippet: u32, shift: Int, width: Side) -> u32 {
  (distance, size) = (1 + 3 * (width + shift), Int(@all[snippet].size))
  if not 1 <= distance <= deflate.max_distance { return snippet }
  var writer = Writer(0)
  for x in 0..size by max_match {
    writer.put(edit @buffer, repeat(3 * min(size - x, max_match), distance))
  }

  @keep(writer, @all[snippet].size, @all[snippet].total, @all[snippet].moment)
}

// Compresses strips of consecutive rows, one after another. Its buffer holds the strip's chunk.
pub type Compressor {
  width: Side,
  buffer: List<u8> = [],
  writer: Writer = Writer(0),
  runs: List<Run> = [],
  pub readonly checksum: Checksum = Checksum {},  // of the strip
}

pub fn Compressor.new(width: Side) -> Compressor { Compressor { width } }

inline fn Compressor.make_room(edit self, bytes: Int) {
  needed = @writer.at / 8 + bytes
  if needed > @buffer.size { @buffer.grow_to(needed + min(needed, 16_384), 0) }
}

pub fn Compressor.start_strip(edit self) {
  @make_room(deflate.block_start.size)
  @buffer[..@writer.at / 8 + 4].fill(0)
  (@writer, @checksum) = (Writer(8), Checksum {})
  for code in deflate.block_start { @writer.put(edit @buffer, code) }
}

// The placements are in order from left to right.
pub simd fn Compressor.add_row(
  edit self,
  changes: Changes,
  placements: [Placement],
  snippets: Snippets,
) {
  @make_room(room_for(@width))
  var sums = if changes.size == 0 { Sums {} } else { encode_runs(changes, edit @runs) }
  (xs, runs) = (changes.xs[..changes.size], @runs[..max(changes.size - 1, 0)])
  edit buffer = @buffer[..]
  var writer = @writer, next: Size = 0, placed: Size = 0, at: u32 = 0
  writer.put(edit buffer, up_code)
  loop {
    // Snippets lie only in blank runs, so the two take turns.
    stop = xs.get(next) else u32.max_value()
    placed = snippets.put(edit writer, edit buffer, placements, placed, stop, edit at)
    if next == xs.size { break }
    put_blank(edit writer, edit buffer, stop - at)
    last = put_runs(
      edit writer,
      edit buffer,
      xs,
      runs,
      next,
      placements.get(placed)?.x else u32.max_value(),
    )
    (at, next) = (xs[last], last + 1)
  }

  put_blank(edit writer, edit buffer, u32(@width) - at)
  @writer = writer

  snippets.add_sums(placements, edit sums)
  size = 3 * @width
  weighted = up_filter * (size + 1) + size * sums.total - sums.moment / 2
  @checksum.append(Checksum { size: size + 1, sum: up_filter + sums.total, weighted })
}

// Adds a picture's first row, from its differences to a white one. PNG has a black one above it.
pub fn Compressor.add_first_row(edit self, changes: Changes) {
  var all = Changes {}
  if changes.size == 0 or changes.xs[0] > 0 { all.push(0, 0xff_ffff) }
  for i, x in changes.xs[..changes.size] {
    if x == @width { break }
    var color: Color = 0
    for shift in [0, 8, 16] {
      color |= u32(u8.wrap(changes.colors[i] >> shift) +% 255) << shift
    }

    all.push(x, color)
  }

  all.push(u32(@width), 0)
  @add_row(all, [], Snippets())
}

pub fn Compressor.end_strip(edit self) {
  @make_room(deflate.slack)
  @writer.end_block(edit @buffer)
  end = @writer.at / 8
  @buffer.store_be32(0, u32(end - 8))
  @buffer[4..8].copy_from("IDAT")
  @buffer.store_be32(end, crc.crc32(0, @buffer[4..end]))
}

// The strip that has just ended.
pub fn Compressor.chunk(self) -> [u8] { @buffer[..@writer.at / 8 + 4] }

fn chunk(kind: Str, contents: [u8]) -> List<u8> {
  var bytes = List<u8>()
  bytes.put_be32(u32(contents.size))
  bytes.extend(kind)
  bytes.extend(contents)
  bytes.put_be32(crc.crc32(0, bytes[4..]))
  bytes
}

pub fn header(width: Side, height: Side) -> List<u8> {
  var format = List<u8>()
  format.put_be32(u32(width))
  format.put_be32(u32(height))
  format.extend([8, 2, 0, 0, 0])  // 8-bit RGB, not interlaced

  var bytes: List<u8> = [0x89, 'P', 'N', 'G', '\r', '\n', 0x1a, '\n']
  bytes.append(chunk("IHDR", format))
  bytes.append(chunk("IDAT", [0x78, 0x01]))  // zlib's header
  bytes
}

// `checksum` is that of all the strips, appended in order.
pub fn trailer(checksum: Checksum) -> List<u8> {
  var ending: List<u8> = [0x03, 0x00]  // The last block, which is empty.
  ending.put_be16(u16((checksum.weighted + checksum.size) % adler_modulus))
  ending.put_be16(u16((checksum.sum + 1) % adler_modulus))
  chunk("IDAT", ending) + chunk("IEND", [])
}
