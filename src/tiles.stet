// Paints a band of 16 rows, and finds how each but the first differs from the one above it.
//
// Each pixel is the average of its samples, and each sample has the color of the first shape that
// holds it. Nothing is blended, so two pieces of a ribbon meet without a seam, and an edge that
// follows the pixel grid is perfectly sharp.
//
// A band is cut into tiles of 16 by 16 pixels, where a line's 64 samples are the bits of one word.
// A tile is painted only if something in it varies both from row to row and from left to right. So
// blank paper and the length of an upright or level ribbon cost nothing.
import masks
import cpu/simd512
import ./fixed
import ./png { Changes, Color, Side }
import ./samples { Clip, Origin, Patch, Spans, band_lines, band_rows, line_numbers, per_pixel }
import ./scene { Scene }
import ./shapes { Figure }

pub const paper: Color = 0xff_ffff

// The rows that a band adds to a picture, since its first is the last of the band before.
pub const new_rows = band_rows - 1

const tile_samples = 64
const tile_side = tile_samples / per_pixel
const tile_pixels = tile_side * band_rows

// A set of a band's tiles.
type Tiles { words: List<u64> }

fn Tiles.new() -> Tiles { Tiles { words: [] } }

// Empties it, for a band of this width.
fn Tiles.clear(edit self, width: Side) {
  @words.clear()
  @words.grow_by((width / tile_side + 1) / 64 + 1, 0)
}

// Calls `visit` with each word that has some of the tiles from `first` to `last`, and their bits.
inline fn each_word(first: Int, last: Int, visit: fn(Int, u64)) {
  var word = first >> 6, bits = ~u64(0) <<% (first & 63)
  while word != last >> 6 {
    visit(word, bits)
    (word, bits) = (word + 1, ~u64(0))
  }

  visit(word, bits & (~u64(0) >> (63 - (last & 63))))
}

inline fn Tiles.add(edit self, first: Int, last: Int) {
  each_word(first, last, (word, bits) => { @words[word] |= bits })
}

// The tile that has a sample. It's a shift, since no sample of a band is negative.
inline fn tile_of(sample: Int) -> Int { sample >> 6 }

// The tile with the first pixel that's wholly at or after a sample.
inline fn tile_after(sample: Int) -> Int { tile_of(sample + per_pixel - 1) }

// Finds the things in a band that share a tile with no other.
pub type Crowd { once: Tiles, twice: Tiles }

pub fn Crowd.new() -> Crowd { Crowd { once: Tiles(), twice: Tiles() } }

pub fn Crowd.clear(edit self, width: Side) {
  @once.clear(width)
  @twice.clear(width)
}

pub inline fn Crowd.add(edit self, clip: Clip) {
  each_word(tile_of(clip.left), tile_of(clip.right - 1), (word, bits) => {
    @twice.words[word] |= @once.words[word] & bits
    @once.words[word] |= bits
  })
}

pub inline fn Crowd.is_alone(self, clip: Clip) -> Bool {
  var shared = u64(0)
  each_word(tile_of(clip.left), tile_of(clip.right - 1), (word, bits) => {
    shared |= @twice.words[word] & bits
  })

  shared == 0
}

// What one shape has in the band. It's all of `clip`, unless it has spans.
data Layer { clip: Clip, spans: i32, ink: Color }

// A layer in a tile, and the link to the next one behind it.
data Link { layer: u32, next: i32 }

const no_index: i32 = -1

const quad_width = 4 * tile_side

// Four painted tiles side by side: each pixel's x, and how it differs from the pixel above, as a
// Color in four bytes.
data Quad { xs: [u32; quad_width], rows: [[u8; 4 * quad_width]; new_rows] }

pub type Band {
  width: Side = 1,
  first_line: Size = 0,      // any lines above this one are left blank
  layers: List<Layer> = [],  // from front to back
  spans: List<Spans> = [],
  vary_down: Tiles,        // where a pixel may differ from the one above it
  vary_across: Tiles,      // or from the one to its left
  ranks: List<Int> = [],   // how many tiles are painted before each word of those sets
  fronts: List<i32> = [],  // the first link of each painted tile
  links: List<Link> = [],

  // The painted tiles, four at a time. Any that was skipped only repeats the column to its left.
  quads: List<Quad> = [],
}

pub fn Band.new() -> Band { Band { vary_down: Tiles(), vary_across: Tiles() } }

// Starts a blank band. At the top of a picture, its first row stays blank.
pub fn Band.clear(edit self, width: Side, is_top: Bool = false) {
  (@width, @first_line) = (width, if is_top { per_pixel } else { 0 })
  @layers.clear()
  @spans.clear()
  @vary_down.clear(width)
  @vary_across.clear(width)
}

// The part of the band that a patch may cover, or none if it's outside.
pub inline fn Band.clip(self, patch: Patch, origin: Origin) -> Clip? {
  claim if result is some(clip) {
    clip.is_inside(patch, origin) and clip.right <= per_pixel * @width and clip.top >= @first_line
  }

  claim every x in 0..per_pixel * @width {
    every line in @first_line..band_lines {
      if patch.has(origin.x + x, origin.y + line) { result is some(clip) and clip.has(x, line) }
    }
  }

  top = max(patch.top() - origin.y, @first_line)
  bottom = min(patch.bottom() - origin.y + 1, band_lines)
  if top >= bottom { return none }
  (first, last) = patch.extent(origin.y + top, origin.y + bottom - 1)
  (left, right) = (max(first - origin.x, 0), min(last - origin.x + 1, per_pixel * @width))
  if left >= right { return none }
  Clip { left: i32(left), right: i32(right), top: i32(top), bottom: i32(bottom) }
}

// Adds some of a scene's parts behind the others.
pub fn Band.add_parts(edit self, scene: Scene, first: u32, end: u32, origin: Origin) {
  for part in scene.parts[first..end] {
    @add(part.patch, scene.figures[part.figure], part.color, origin)
  }
}

// Whether a sample is in one of the layers from `first` on.
spec fn Band.has(self, first: Int, x: Int, line: Int) -> Bool {
  first >= 0 and any index in first..@layers.size {
    layer = @layers[index]
    layer.clip.has(x, line)
      and (layer.spans == no_index
        or (0 <= layer.spans < @spans.size and @spans[layer.spans].has(x, line)))
  }
}

// Adds a shape behind the others. It's what `figure` keeps of `patch`.
inline fn Band.add(edit self, patch: Patch, figure: Figure, color: Color, origin: Origin) {
  // A block, such as a straight ribbon, gets just its own samples.
  claim if figure is :block {
    every x in 0..per_pixel * @width {
      every line in @first_line..band_lines {
        @has(old @layers.size, x, line) == patch.has(origin.x + x, origin.y + line)
      }
    }
  }

  claim every index in old @layers.size..@layers.size { @layers[index].ink == color ^ paper }

  clip = @clip(patch, origin) else return
  ink = color ^ paper
  if figure is not :block or not patch.is_upright(origin.y + clip.top, origin.y + clip.bottom - 1) {
    return @add_spans(patch, figure, ink, origin, clip)
  }

  @layers.push(Layer { clip, spans: no_index, ink })
  @vary_across.add(tile_of(clip.left), tile_after(clip.left))
  @vary_across.add(tile_of(clip.right), tile_after(clip.right))
  if clip.top > 0 or clip.bottom < band_lines {
    @vary_down.add(tile_of(clip.left), tile_after(clip.right))
  }
}

simd fn Band.add_spans(
  edit self,
  patch: Patch,
  figure: Figure,
  ink: Color,
  origin: Origin,
  clip: Clip,
) {
  proved require clip.is_inside(patch, origin)
  claim if figure is :block {
    every x: i32 {
      every line in 0..band_lines {
        @has(old @layers.size, x, line)
          == (clip.has(x, line) and patch.has(origin.x + x, origin.y + line))
      }
    }
  }

  claim every index in old @layers.size..@layers.size { @layers[index].ink == ink }

  Spans.of(patch, origin, clip).each_part(figure, origin, spans => {
    (left, right) = spans.extent()
    if left >= right { return }
    @layers.push(Layer { clip: Clip { ..clip, left, right }, spans: i32(@spans.size), ink })
    @spans.push(spans)
    @vary_across.add(tile_of(left), tile_after(right))
    @vary_down.add(tile_of(left), tile_after(right))
  })
}

inline fn Band.painted(self, word: Int) -> u64 { @vary_down.words[word] & @vary_across.words[word] }

// How many tiles are painted before this one.
inline fn Band.rank(self, tile: Int) -> Int {
  @ranks[tile >> 6] + (@painted(tile >> 6) & ~(~u64(0) <<% (tile & 63))).count_ones()
}

// Lists the layers of each tile that has to be painted.
inline fn Band.link_layers(edit self) {
  var count = 0
  @ranks.clear()
  for word in 0..@vary_down.words.size {
    @ranks.push(count)
    count += @painted(word).count_ones()
  }

  @fronts.clear()
  @fronts.grow_by(count, no_index)
  @links.clear()
  if count == 0 { return }
  for index, layer in reverse @layers {
    for rank in @rank(tile_of(layer.clip.left))..@rank(tile_of(layer.clip.right - 1) + 1) {
      if layer.ink == 0 and @fronts[rank] == no_index { continue }  // It has nothing to hide.
      @links.push(Link { layer: u32(index), next: @fronts[rank] })
      @fronts[rank] = i32(@links.size - 1)
    }
  }
}

// A bit for each sample of a tile, in the order of `line_numbers`.
type Lines = [u64; band_lines]

// The bits from this one on.
inline fn bits_from(bit: i32) -> u64 {
  claim every i in 0..64 { ((result >> i) & 1 == 1) == (i >= bit) }

  shift = u64(u32(max(bit, 0)))
  if shift < 64 { ~u64(0) <<% Int(shift) } else { 0 }
}

// For each pixel of a tile, how much darker than paper its samples are in all.
type Shade = [u16; tile_pixels]

// How many of a pixel's samples on one line are set.
spec fn samples_along(line: u64, x: Int) -> Int {
  require 0 <= x < tile_side

  four = (line >> (4 * x)) & 15
  Int(four & 1) + Int((four >> 1) & 1) + Int((four >> 2) & 1) + Int(four >> 3)
}

spec fn samples_in(lines: Lines, row: Int, x: Int) -> Int {
  require 0 <= row < band_rows, 0 <= x < tile_side

  samples_along(lines[row], x)
    + samples_along(lines[band_rows + row], x)
    + samples_along(lines[2 * band_rows + row], x)
    + samples_along(lines[3 * band_rows + row], x)
}

// Counts the bits of each four.
inline fn count_fours(bits: u64) -> u64 {
  twos = (bits & 0x5555_5555_5555_5555) + ((bits >> 1) & 0x5555_5555_5555_5555)
  (twos & 0x3333_3333_3333_3333) + ((twos >> 2) & 0x3333_3333_3333_3333)
}

spec fn byte_of(word: u64, at: Int) -> Int {
  require 0 <= at < 8

  Int((word >> (8 * at)) & 255)
}

// Counts the samples of a row's even pixels and of its odd ones, a byte each. They never carry.
inline fn count_row(lines: Lines, row: Int) -> (u64, u64) {
  require 0 <= row < band_rows
  claim every i in 0..8 { byte_of(result.0, i) == samples_in(lines, row, 2 * i) }
  claim every i in 0..8 { byte_of(result.1, i) == samples_in(lines, row, 2 * i + 1) }

  low: u64 = 0x0f0f_0f0f_0f0f_0f0f
  upper = count_fours(lines[row]) + count_fours(lines[band_rows + row])
  lower = count_fours(lines[2 * band_rows + row]) + count_fours(lines[3 * band_rows + row])
  ((upper & low) + (lower & low), ((upper >> 4) & low) + ((lower >> 4) & low))
}

// Counts each pixel's samples.
inline fn count_samples(lines: Lines) -> [u8; tile_pixels] {
  claim every row in 0..band_rows {
    every x in 0..tile_side { result[tile_side * row + x] == samples_in(lines, row, x) }
  }

  var even = [u64(0); band_rows], odd = [u64(0); band_rows], counts = [u8(0); tile_pixels]
  for row in 0..band_rows {
    invariant every i in 0..row {
      every x in 0..8 {
        byte_of(even[i], x) == samples_in(lines, i, 2 * x)
          and byte_of(odd[i], x) == samples_in(lines, i, 2 * x + 1)
      }
    }

    (even[row], odd[row]) = count_row(lines, row)
  }

  var evens = [u8(0); tile_pixels / 2], odds = [u8(0); tile_pixels / 2]
  for row in 0..band_rows {
    invariant every i in 0..8 * row { evens[i] == byte_of(even[i / 8], i % 8) }

    evens.store_le64(8 * row, even[row])
  }

  for row in 0..band_rows {
    invariant every i in 0..8 * row { odds[i] == byte_of(odd[i / 8], i % 8) }

    odds.store_le64(8 * row, odd[row])
  }

  for i in 0..tile_pixels / 2 {
    invariant every j in 0..i { counts[2 * j] == evens[j] and counts[2 * j + 1] == odds[j] }

    counts.store_le16(2 * i, u16(evens[i]) | (u16(odds[i]) << 8))
  }

  counts
}

// Just under half a level, so that a shade is rounded.
const blank_shade: u16 = 7

// The first ink replaces what the shades held before.
inline fn add_ink(lines: Lines, ink: Color, is_first: Bool, edit shades: [Shade; 3]) {
  counts = count_samples(lines)
  levels = [u16((ink >> 16) & 255), u16((ink >> 8) & 255), u16(ink & 255)]
  if is_first {
    for channel in 0..3 {
      for i in 0..tile_pixels {
        shades[channel][i] = blank_shade + u16(counts[i]) * levels[channel]
      }
    }
  } else {
    for channel in 0..3 {
      for i in 0..tile_pixels { shades[channel][i] += u16(counts[i]) * levels[channel] }
    }
  }
}

// Paints a tile's layers, from the link to the first. Neighbors of one color are counted together.
inline fn Band.shade(self, tile: Int, front: i32, edit shades: [Shade; 3]) {
  x = samples.near(tile * tile_samples)
  var taken = [u64(0); band_lines], link = front, is_first = true
  while link != no_index {
    ink = @layers[@links[link].layer].ink
    var fresh = copy taken
    while link != no_index and @layers[@links[link].layer].ink == ink {
      Layer { clip, spans, .. } = @layers[@links[link].layer]
      link = @links[link].next
      if spans == no_index {
        bits = bits_from(clip.left - x) & ~bits_from(clip.right - x)
        lines = bits_from(clip.top) & ~bits_from(clip.bottom)
        for i in 0..band_lines {
          taken[i] |= if lines & line_bits[i] != 0 { bits } else { 0 }
        }
      } else {
        Spans { starts, ends } = @spans[spans]
        for i in 0..band_lines {
          taken[i] |= bits_from(starts[i] - x) & ~bits_from(ends[i] - x)
        }
      }
    }

    if ink == 0 { continue }
    for i in 0..band_lines { fresh[i] ^= taken[i] }
    add_ink(fresh, ink, is_first, edit shades)
    is_first = false
  }
}

const line_bits: Lines = fixed.map(line_numbers, line => u64(1) << Int(line))

// Rounds the shades to pixels, and subtracts each row from the next.
inline fn Quad.set(edit self, place: Int, tile: Int, shades: [Shade; 3]) {
  require 0 <= place < 4

  var low = [u16(0); tile_pixels], high = [u16(0); tile_pixels]
  for i in 0..tile_pixels {
    low[i] = (shades[2][i] >> 4) | (((shades[1][i] >> 4) & 0xff) << 8)
    high[i] = shades[0][i] >> 4
  }

  var darkness = [u8(0); 4 * tile_pixels]
  for i in 0..tile_pixels {
    darkness.store_le32(4 * i, u32(low[i]) | (u32(high[i]) << 16))
  }

  for row in 0..new_rows {
    for i in 0..64 {
      @rows[row][64 * place + i] = darkness[64 * row + i] -% darkness[64 * row + 64 + i]
    }
  }

  x = u32(tile * tile_side)
  for i in 0..tile_side { @xs[tile_side * place + i] = x | u32(i) }
}

// Paints the layers.
pub simd fn Band.paint(edit self) {
  @link_layers()
  count = @fronts.size.ceil_div(4)
  if @quads.size < count {
    @quads.grow_to(count, Quad { xs: [0; quad_width], rows: [[0; 4 * quad_width]; new_rows] })
  }

  var rank: Size = 0, shades = [[blank_shade; tile_pixels]; 3]
  for word in 0..@ranks.size {
    var tiles = @painted(word)
    while tiles != 0 {
      tile = 64 * word + masks.first_set_bit(tiles)
      tiles = masks.clear_first_set_bit(tiles)
      if @fronts[rank] == no_index { shades = [[blank_shade; tile_pixels]; 3] }
      @shade(tile, @fronts[rank], edit shades)
      @quads[rank / 4].set(rank % 4, tile, shades)
      rank += 1
    }
  }
}

// Sets `changes` to those of one of the `new_rows`, once the band is painted.
pub simd fn Band.find_changes(self, row: Int, edit changes: Changes) {
  require 0 <= row < new_rows

  simd512.enable()
  changes.make_room(tile_side * @fronts.size + quad_width)
  edit xs = changes.xs[..]
  edit colors = changes.colors[..]
  var size: Size = 0, last: Color = 0, left = tile_side * @fronts.size
  for quad in @quads[..@fronts.size.ceil_div(4)] {
    pixels = quad.rows[row]
    var bits =
      masks.bitmask_x64(i => pixels.load_le32(4 * i) != pixels.load_le32(4 * max(i - 1, 0)))
    bits |= u64(pixels.load_le32(0) != last)
    if left < quad_width { bits &= (u64(1) << left) - 1 }
    (last, left) = (pixels.load_le32(4 * quad_width - 4), left - quad_width)

    // It's quicker to copy eight at a time than to stop at the last, and the extras are written
    // over.
    var at = size
    size += bits.count_ones()
    while bits != 0 {
      edit some_xs = xs[at..][..8]
      edit some_colors = colors[at..][..8]
      for i in 0..8 {
        x = masks.first_set_bit(bits) % quad_width
        (some_xs[i], some_colors[i]) = (quad.xs[x], pixels.load_le32(4 * x))
        bits = masks.clear_first_set_bit(bits)
      }

      at += 8
    }
  }

  changes.size = size
}
