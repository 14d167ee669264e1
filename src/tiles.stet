// Paints a band of 16 rows, and finds how each but the first differs from the one above it.
//
// Each pixel is the average of its samples, and each sample has the color of the first shape that
// holds it. Nothing is blended, so two pieces of a ribbon meet without a seam, and an edge that
// follows the pixel grid is perfectly sharp.
//
// A band is cut into tiles of 16 by 16 pixels, where a line's 64 samples are the bits of one word.
// A tile is painted only if something in it varies both from row to row and from left to right. So
// blank paper and the length of an upright or level ribbon cost nothing.
import arrays
import masks
import ./png { Change, Color, Side }
import ./samples { Frame, Origin, Patch, Spans, band_lines, band_rows, line_numbers, per_pixel }
import ./scene { Scene }
import ./shapes { Figure }

pub const paper: Color = 0xff_ffff

// The rows that a band adds to a picture, since its first is the last of the band before.
pub const new_rows = band_rows - 1

const tile_samples = 64
const tile_side = tile_samples / per_pixel
const tile_pixels = tile_side * band_rows

// A set of a band's tiles.
type Tiles { words: List<u64> }

fn Tiles.new() -> Tiles { Tiles { words: [] } }

// Empties it, for a band of this width.
fn Tiles.clear(edit self, width: Side) {
  @words.clear()
  @words.grow_by((width / tile_side + 1) / 64 + 1, 0)
}

// Calls `visit` with each word that has some of the tiles from `first` to `last`, and their bits.
inline fn each_word(first: Int, last: Int, visit: fn(Int, u64)) {
  var bits = ~u64(0) <<% (first & 63)
  for word in first >> 6..last >> 6 {
    visit(word, bits)
    bits = ~u64(0)
  }

  visit(last >> 6, bits & (~u64(0) >> (63 - (last & 63))))
}

inline fn Tiles.add(edit self, first: Int, last: Int) {
  each_word(first, last, (word, bits) => { @words[word] |= bits })
}

// The tile that has a sample. It's a shift, since no sample of a band is negative.
inline fn tile_of(sample: Int) -> Int { sample >> 6 }

// The tile with the first pixel that's wholly at or after a sample.
inline fn tile_after(sample: Int) -> Int { tile_of(sample + per_pixel - 1) }

// Finds the things in a band that share a tile with no other.
pub type Crowd { once: Tiles, twice: Tiles }

pub fn Crowd.new() -> Crowd { Crowd { once: Tiles(), twice: Tiles() } }

pub fn Crowd.clear(edit self, width: Side) {
  @once.clear(width)
  @twice.clear(width)
}

pub inline fn Crowd.add(edit self, frame: Frame) {
  each_word(tile_of(frame.left), tile_of(frame.right - 1), (word, bits) => {
    @twice.words[word] |= @once.words[word] & bits
    @once.words[word] |= bits
  })
}

pub inline fn Crowd.is_alone(self, frame: Frame) -> Bool {
  var shared = u64(0)
  each_word(tile_of(frame.left), tile_of(frame.right - 1), (word, bits) => {
    shared |= @twice.words[word] & bits
  })

  shared == 0
}

// What one shape has in the band. It's all of `frame`, unless it has spans.
data Layer { frame: Frame, spans: i32, ink: Color }

// A layer in a tile, and the link to the next one behind it.
data Link { layer: u32, next: i32 }

const no_index: i32 = -1

pub type Band {
  width: Side = 1,
  first_line: Int = 0,       // any lines above this one are left blank
  layers: List<Layer> = [],  // from front to back
  spans: List<Spans> = [],
  vary_down: Tiles,        // where a pixel may differ from the one above it
  vary_across: Tiles,      // or from the one to its left
  ranks: List<Int> = [],   // how many tiles are painted before each word of those sets
  fronts: List<i32> = [],  // the first link of each painted tile
  links: List<Link> = [],
  pub readonly rows: [List<Change>; band_rows],
}

pub fn Band.new() -> Band {
  Band { vary_down: Tiles(), vary_across: Tiles(), rows: arrays.filled_by(_ => List<Change>()) }
}

// Starts a blank band. At the top of a picture, its first row stays blank.
pub fn Band.clear(edit self, width: Side, is_top: Bool = false) {
  (@width, @first_line) = (width, if is_top { per_pixel } else { 0 })
  @layers.clear()
  @spans.clear()
  @vary_down.clear(width)
  @vary_across.clear(width)
}

// The part of the band that a patch may cover, or none if it's outside.
pub inline fn Band.frame(self, patch: Patch, origin: Origin) -> Frame? {
  top = max(patch.top() - origin.y, @first_line)
  bottom = min(patch.bottom() - origin.y + 1, band_lines)
  if top >= bottom { return none }
  (first, last) = patch.extent(origin.y + top, origin.y + bottom - 1)
  (left, right) = (max(first - origin.x, 0), min(last - origin.x + 1, per_pixel * @width))
  if left >= right { return none }
  Frame { left: i32(left), right: i32(right), top: i32(top), bottom: i32(bottom) }
}

// Adds some of a scene's parts behind the others.
pub fn Band.add_parts(edit self, scene: Scene, first: u32, end: u32, origin: Origin) {
  for part in scene.parts[first..end] {
    frame = @frame(part.patch, origin) else continue
    @add(part.patch, scene.figures[part.figure], part.color, origin, frame)
  }
}

// Adds a shape behind the others. It's what `figure` keeps of `patch`, which `frame` was found for.
inline fn Band.add(
  edit self,
  patch: Patch,
  figure: Figure,
  color: Color,
  origin: Origin,
  frame: Frame,
) {
  ink = color ^ paper
  if figure is not :block
      or not patch.is_upright(origin.y + frame.top, origin.y + frame.bottom - 1) {
    return @add_spans(patch, figure, ink, origin, frame)
  }

  @layers.push(Layer { frame, spans: no_index, ink })
  @vary_across.add(tile_of(frame.left), tile_after(frame.left))
  @vary_across.add(tile_of(frame.right), tile_after(frame.right))
  if frame.top > 0 or frame.bottom < band_lines {
    @vary_down.add(tile_of(frame.left), tile_after(frame.right))
  }
}

simd fn Band.add_spans(
  edit self,
  patch: Patch,
  figure: Figure,
  ink: Color,
  origin: Origin,
  frame: Frame,
) {
  Spans.of(patch, origin, frame).each_part(figure, origin, spans => {
    (left, right) = spans.extent()
    if left >= right { return }
    @layers.push(Layer { frame: Frame { ..frame, left, right }, spans: i32(@spans.size), ink })
    @spans.push(spans)
    @vary_across.add(tile_of(left), tile_after(right))
    @vary_down.add(tile_of(left), tile_after(right))
  })
}

inline fn Band.painted(self, word: Int) -> u64 { @vary_down.words[word] & @vary_across.words[word] }

// How many tiles are painted before this one.
inline fn Band.rank(self, tile: Int) -> Int {
  @ranks[tile >> 6] + (@painted(tile >> 6) & ~(~u64(0) <<% (tile & 63))).count_ones()
}

// Lists the layers of each tile that has to be painted.
inline fn Band.link_layers(edit self) {
  var count = 0
  @ranks.clear()
  for word in 0..@vary_down.words.size {
    @ranks.push(count)
    count += @painted(word).count_ones()
  }

  @fronts.clear()
  @fronts.grow_by(count, no_index)
  @links.clear()
  if count == 0 { return }
  for index, layer in reverse @layers {
    for rank in @rank(tile_of(layer.frame.left))..@rank(tile_of(layer.frame.right - 1) + 1) {
      @links.push(Link { layer: u32(index), next: @fronts[rank] })
      @fronts[rank] = i32(@links.size - 1)
    }
  }
}

// A bit for each sample of a tile, in the order of `line_numbers`.
type Lines = [u64; band_lines]

// The bits from this one on.
inline fn bits_from(bit: i32) -> u64 {
  shift = u64(u32(max(bit, 0)))
  if shift < 64 { ~u64(0) <<% Int(shift) } else { 0 }
}

// For each pixel of a tile, how much darker than paper its samples are in all. The pixels of the
// even columns come first.
type Shade = [u16; tile_pixels]

// Counts the bits of each four.
inline fn count_fours(bits: u64) -> u64 {
  twos = bits -% ((bits >> 1) & 0x5555_5555_5555_5555)
  (twos & 0x3333_3333_3333_3333) +% ((twos >> 2) & 0x3333_3333_3333_3333)
}

// Counts each pixel's samples, in the order of a Shade. A word holds many counts, which never
// carry.
inline fn count_samples(lines: Lines) -> [u8; tile_pixels] {
  low: u64 = 0x0f0f_0f0f_0f0f_0f0f
  var even = [u64(0); band_rows], odd = [u64(0); band_rows], counts = [u8(0); tile_pixels]
  for row in 0..band_rows {
    upper = count_fours(lines[row]) +% count_fours(lines[band_rows + row])
    lower = count_fours(lines[2 * band_rows + row]) +% count_fours(lines[3 * band_rows + row])
    even[row] = (upper & low) +% (lower & low)
    odd[row] = ((upper >> 4) & low) +% ((lower >> 4) & low)
  }

  for row in 0..band_rows { counts.store_le64(8 * row, even[row]) }
  for row in 0..band_rows { counts.store_le64(tile_pixels / 2 + 8 * row, odd[row]) }
  counts
}

// One channel of how each pixel of a tile differs from the one above it, row by row between
// margins.
type Plane = [u8; 2 * margin + tile_pixels]
const margin = 64

// Rounds a shade to pixels, and subtracts each row from the next. What matters is only modulo 256.
inline fn subtract_rows(shade: Shade, edit plane: Plane) {
  var darkness = [u8(0); tile_pixels + margin]
  for i in 0..tile_pixels / 2 {
    (even, odd) = ((shade[i] +% 7) >> 4, (shade[tile_pixels / 2 + i] +% 7) >> 4)
    darkness.store_le16(2 * i, even | (odd <<% 8))
  }

  for i in 0..tile_pixels { plane[margin + i] = darkness[i] -% darkness[tile_side + i] }
}

inline fn add_ink(lines: Lines, ink: Color, edit shades: [Shade; 3]) {
  counts = count_samples(lines)
  for channel in 0..3 {
    level = u16(u8.wrap(ink >> (16 - 8 * channel)))
    for i in 0..tile_pixels { shades[channel][i] +%= u16(counts[i]) *% level }
  }
}

// Paints a tile's layers, from the link to the first. Neighbors of one color are counted together.
inline fn Band.shade(self, tile: Int, front: i32, edit shades: [Shade; 3]) {
  x = i32(tile * tile_samples)
  var taken = [u64(0); band_lines], link = front
  while link != no_index {
    ink = @layers[@links[link].layer].ink
    var fresh = copy taken
    while link != no_index and @layers[@links[link].layer].ink == ink {
      Layer { frame, spans, .. } = @layers[@links[link].layer]
      link = @links[link].next
      if spans == no_index {
        bits = bits_from(frame.left - x) & ~bits_from(frame.right - x)
        lines = bits_from(frame.top) & ~bits_from(frame.bottom)
        for i in 0..band_lines {
          taken[i] |= if lines & line_bits[i] != 0 { bits } else { 0 }
        }
      } else {
        Spans { starts, ends } = @spans[spans]
        for i in 0..band_lines {
          taken[i] |= bits_from(starts[i] -% x) & ~bits_from(ends[i] -% x)
        }
      }
    }

    if ink == 0 { continue }
    for i in 0..band_lines { fresh[i] ^= taken[i] }
    add_ink(fresh, ink, edit shades)
  }
}

const line_bits: Lines = arrays.map(line_numbers, line => u64(1) << Int(line))

// A bit for each of 64 pixels, which says whether it's unlike the one `offset` on in `others`.
inline fn unlike(planes: [Plane; 3], at: Int, others: [Plane; 3], offset: Int) -> u64 {
  masks.bitmask_x64(i => {
    (here, there) = (margin + at + i, margin + at + i + offset)
    (planes[0][here] ^ others[0][there])
        | (planes[1][here] ^ others[1][there])
        | (planes[2][here] ^ others[2][there])
      != 0
  })
}

// Paints the layers, and fills the first `new_rows` of `rows`.
pub simd fn Band.paint(edit self) {
  first_column: u64 = 0x0001_0001_0001_0001
  @link_layers()
  for edit row in @rows { row.clear() }

  var planes = [[u8(0); 2 * margin + tile_pixels]; 3], before = copy planes, rank = 0
  for word in 0..@ranks.size {
    var tiles = @painted(word)
    while tiles != 0 {
      tile = 64 * word + masks.first_set_bit(tiles)
      tiles = masks.clear_first_set_bit(tiles)
      var shades = [[u16(0); tile_pixels]; 3], changed = [u64(0); 4]
      @shade(tile, @fronts[rank], edit shades)
      rank += 1
      for channel in 0..3 { subtract_rows(shades[channel], edit planes[channel]) }

      // The tiles that were skipped only repeat the last column of the one before them.
      for quarter in 0..4 {
        changed[quarter] = (unlike(planes, 64 * quarter, planes, -1) & ~first_column)
          | (unlike(planes, 64 * quarter, before, tile_side - 1) & first_column)
      }

      for channel in 0..3 {
        for i in margin..margin + tile_pixels { before[channel][i] = planes[channel][i] }
      }

      changed[3] &= ~u64(0) >> tile_side  // The last row has none below it.
      for quarter in 0..4 {
        var bits = changed[quarter]
        while bits != 0 {
          at = 64 * quarter + masks.first_set_bit(bits)
          bits = masks.clear_first_set_bit(bits)
          @rows[at / tile_side].push(Change {
            x: u32(tile * tile_side + at % tile_side),
            red: planes[0][margin + at],
            green: planes[1][margin + at],
            blue: planes[2][margin + at],
          })
        }
      }
    }
  }
}
