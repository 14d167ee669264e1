// Paints shapes into a PNG file, with smooth edges.
//
// Each pixel is the average of 4 by 4 samples, and each sample has the color of the first shape
// that holds it. Nothing is blended, so two pieces of a ribbon meet without a seam, and an edge
// that follows the pixel grid is perfectly sharp.
//
// Samples are never stored. A row has a bit for each, which says whether it's taken, and a list of
// the changes in color from each pixel to the next. So a span costs about the same whatever its
// length, and blank paper costs almost nothing.
import parallel
import ./compass { pixel }
import ./png { Change, Color, Side }
import ./shapes { Shape, Span }

// The shapes are listed from front to back.
pub data Picture { width: Side, height: Side, shapes: List<Shape> }

pub const paper: Color = 0xff_ffff

const samples = 4  // along each side of a pixel
const sample_step = pixel / samples

// Where the first sample of a pixel is. The two differ so that no sample lies exactly on a diagonal
// through the corners of pixels, where it would belong to the shapes on both sides.
const first_sample_x = sample_step / 2
const first_sample_y = sample_step / 2 + 1

const strip_height = 64
const strips_at_once = 64

// Spreads a color's channels 16 bits apart, so that one addition adds all three.
fn spread(color: Color) -> Int {
  (red, green, blue) = png.channels(color)
  (red << 32) + (green << 16) + blue
}

// The color of a pixel whose samples add up to `total`.
fn average(total: Int) -> Color {
  rounded = total + 8 * spread(0x01_0101)
  u32((((rounded >> 36) & 255) << 16) | (((rounded >> 20) & 255) << 8) | ((rounded >> 4) & 255))
}

// One row of pixels, while it's being painted.
type Row {
  width: Side,
  taken: List<u64>,    // a bit for each sample. Word 4 * i + j has the i-th 64 samples of line j
  changes: List<Int>,  // each pixel's total, less that of the pixel before it
  changed: List<u64>,  // a bit for each pixel whose change may not be zero
}

fn Row.new(width: Side) -> Row {
  Row {
    width,
    taken: List.filled(samples * (samples * width).ceil_div(64), u64(0)),
    changes: List.filled(width + 2, 0),
    changed: List.filled(width / 64 + 2, u64(0)),
  }
}

// Adds `ink` to one line's samples, from `sample` to the end of the row.
inline fn Row.add_from(edit self, sample: Int, ink: Int) {
  (x, skipped) = (sample >> 2, sample & 3)
  @changes[x] += ink * (samples - skipped)
  @changes[x + 1] += ink * skipped
  @changed[x >> 6] |= u64(1) << (x & 63)
  @changed[(x + 1) >> 6] |= u64(1) << ((x + 1) & 63)
}

// Paints those samples of the span that aren't taken yet.
fn Row.paint(edit self, line: Int, span: Span, ink: Int) {
  start = max((span.left - first_sample_x).ceil_div(sample_step), 0)
  last = min((span.right - first_sample_x).floor_div(sample_step), samples * @width - 1)
  if start > last { return }

  var was_painting = u64(0)  // 1 if the sample before this word was painted
  for word in start >> 6..=last >> 6 {
    var wanted = ~u64(0)
    if word == start >> 6 { wanted <<%= start & 63 }
    if word == last >> 6 { wanted &= ~u64(0) >> (63 - (last & 63)) }
    fresh = wanted & ~@taken[samples * word + line]
    @taken[samples * word + line] |= wanted

    var edges = fresh ^ ((fresh <<% 1) | was_painting)
    while edges != 0 {
      bit = edges.trailing_zeros()
      @add_from(64 * word + bit, if (fresh >> bit) & 1 == 1 { ink } else { -ink })
      edges &= edges - 1
    }

    was_painting = fresh >> 63
  }

  if was_painting == 1 { @add_from(last + 1, -ink) }
}

// Pixels of one color, from the end of the previous run up to but not including `end`.
data Run { end: Int, color: Color }

// Replaces `runs` with the row's pixels, and leaves the row blank.
fn Row.finish(edit self, edit runs: List<Run>) {
  runs.clear()
  var total = samples * samples * spread(paper), color = paper
  for word in 0..@changed.size {
    var bits = replace(edit @changed[word], 0)
    while bits != 0 {
      x = 64 * word + bits.trailing_zeros()
      bits &= bits - 1
      total += replace(edit @changes[x], 0)
      next = average(total)
      if next != color and x < @width {
        if x > 0 { runs.push(Run { end: x, color }) }
        color = next
      }
    }
  }

  runs.push(Run { end: @width, color })
  @taken.fill(0)
}

// A shape, and the first and last rows of pixels that it may touch.
data Entry { shape: u32, top: i32, bottom: i32 }

// Lists the shapes that reach into each strip, from front to back.
fn sort_into_strips(picture: Picture) -> List<List<Entry>> {
  var strips = List.filled(picture.height.ceil_div(strip_height), List<Entry>())
  for index, shape in picture.shapes {
    top = max((-shape.bounds.reach(:north)).floor_div(pixel), 0)
    bottom = min(shape.bounds.reach(:south).floor_div(pixel), picture.height - 1)
    if top > bottom { continue }
    entry = Entry { shape: u32(index), top: i32(top), bottom: i32(bottom) }
    last = min(bottom + 1, picture.height - 1)  // The next row is compared with the shape's last.
    for strip in top / strip_height..=last / strip_height { strips[strip].push(entry) }
  }

  strips
}

// Where the difference between two rows changes.
fn changes_between(above: [Run], runs: [Run], edit changes: List<Change>) {
  changes.clear()
  var x = 0, upper = 0, last = Change { x: 0 }
  for run in runs {
    while x < run.end {
      (old_color, color) = (above[upper].color, run.color)
      change = Change {
        x: u32(x),
        red: u8.wrap(color >> 16) -% u8.wrap(old_color >> 16),
        green: u8.wrap(color >> 8) -% u8.wrap(old_color >> 8),
        blue: u8.wrap(color) -% u8.wrap(old_color),
      }

      if change != Change { ..last, x: change.x } { changes.push(change) }
      last = change
      x = min(run.end, above[upper].end)
      if x == above[upper].end { upper += 1 }
    }
  }
}

fn paint_strip(picture: Picture, strip: Int, entries: [Entry]) -> png.Strip {
  var row = Row(picture.width), compressor = png.Compressor(picture.width)
  var above = List<Run>(), runs = List<Run>(), changes = List<Change>()
  top = strip * strip_height
  for y in top - 1..min(top + strip_height, picture.height) {
    for entry in entries {
      if not entry.top <= y <= entry.bottom { continue }
      shape = picture.shapes[entry.shape]
      ink = spread(shape.color) - spread(paper)
      for line in 0..samples {
        shape.spans(
          y * pixel + first_sample_y + line * sample_step,
          span => row.paint(line, span, ink),
        )
      }
    }

    swap(edit above, edit runs)
    row.finish(edit runs)
    if y < top { continue }
    changes_between(above, runs, edit changes)
    if y == 0 { compressor.add_first_row(changes) } else { compressor.add_row(changes) }
  }

  compressor.finish()
}

// Passes the file to `add` a piece at a time, so that even a huge picture needs little memory.
pub fn Picture.write_png<E>(self, add: fn([u8]) fails E) {
  add(png.header(@width, @height))
  strips = sort_into_strips(self)
  var checksum = png.Checksum.new()
  for first in 0..strips.size by strips_at_once {
    count = min(strips_at_once, strips.size - first)
    for strip in parallel.filled_by(count, i => paint_strip(self, first + i, strips[first + i])) {
      add(strip.chunk)
      checksum.append(strip.checksum)
    }
  }

  add(png.trailer(checksum))
}
