// Which samples a shape holds.
//
// A pixel has 4 by 4 samples. Here they're numbered along `lines`, and a band's 64 lines are worked
// on side by side. Floats are used for their speed, but only on whole numbers that they hold
// exactly.
import ./compass { Direction, Octagon, pixel }
import ./fixed
import ./shapes { Circle, Figure, HalfPlane, Shape }

pub const per_pixel = 4
const step = pixel / per_pixel

// Where the first sample of a pixel is. The two differ so that no sample lies exactly on a diagonal
// through the corners of pixels, where it would belong to the shapes on both sides.
const first_x = step / 2
const first_y = step / 2 + 1

// The samples in an octagon, given by their largest `measure` in each direction.
pub data Patch { reaches: [i32; 8] }

pub spec fn Patch.has(self, x: Int, y: Int) -> Bool {
  @is_around(x, y) and @is_within_diagonals(x, y)
}

spec fn Patch.is_around(self, x: Int, y: Int) -> Bool {
  -@reaches[4] <= x <= @reaches[0] and -@reaches[6] <= y <= @reaches[2]
}

spec fn Patch.is_within_diagonals(self, x: Int, y: Int) -> Bool {
  -@reaches[5] <= x + y <= @reaches[1] and -@reaches[7] <= y - x <= @reaches[3]
}

// Whether it has just the samples that lie in an octagon.
pub spec fn Patch.is_of(self, bounds: Octagon) -> Bool {
  opaque

  every x: i32 {
    every y: i32 {
      @has(x, y) == bounds.has(step * x + first_x, step * y + first_y)
    }
  }
}

const first_measures: [Int; 8] = fixed.by_index(i => Direction.all[i].measure(first_x, first_y))

pub inline fn Patch.of(bounds: Octagon) -> Patch {
  claim result.is_of(bounds)

  Patch {
    reaches: fixed.by_index(i => i32((bounds.reaches[i] - first_measures[i]).floor_div(step))),
  }
}

// Numbers the samples across a corridor, from its center line. Each pixel of its measure has four.
spec fn sample_across(direction: Direction, x: Int, y: Int) -> Int {
  direction.across(x, y) + direction.across(first_x, first_y).floor_div(step)
}

// Between its ends, a ribbon has four samples for each pixel of its lane, and none of the gaps'.
pub proof fn ribbons_have_exact_samples(
  patch: Patch,
  ribbon: Octagon,
  direction: Direction,
  left: Int,
  right: Int,
  x: i32,
  y: i32,
) {
  require patch.is_of(ribbon), ribbon.is_rectangle(direction, pixel * left, pixel * right)
  require ribbon.is_beside(direction, step * x + first_x, step * y + first_y)
  claim patch.has(x, y) == (4 * left <= sample_across(direction, x, y) < 4 * right)
}

pub inline fn Patch.top(self) -> Int { -Int(@reaches[Int(Direction.north)]) }
pub inline fn Patch.bottom(self) -> Int { @reaches[Int(Direction.south)] }

// The pixels from (left, top) to (right, bottom), including both.
pub data Pixels { left: Int, top: Int, right: Int, bottom: Int }

// The pixels that have its samples.
pub inline fn Patch.pixels(self) -> Pixels {
  [east, _, south, _, west, _, north, _] = fixed.map(@reaches, reach => Int(reach))
  Pixels {
    left: (-west).floor_div(per_pixel),
    top: (-north).floor_div(per_pixel),
    right: east.floor_div(per_pixel),
    bottom: south.floor_div(per_pixel),
  }
}

pub fn Pixels.patch(self) -> Patch {
  (west, north) = (i32(-per_pixel * @left), i32(-per_pixel * @top))
  (east, south) = (i32(per_pixel * (@right + 1) - 1), i32(per_pixel * (@bottom + 1) - 1))
  Patch {
    reaches: [east, south + east, south, south + west, west, north + west, north, north + east],
  }
}

pub inline fn Patch.moved(self, x: Int, y: Int) -> Patch {
  Patch { reaches: fixed.by_index(i => i32(@reaches[i] + Direction.all[i].measure(x, y))) }
}

// It's false only if they have no sample in common.
pub inline fn Patch.may_overlap(self, other: Patch) -> Bool {
  claim result or every x: Int {
    every y: Int { not (@has(x, y) and other.has(x, y)) }
  }

  for i in 0..8 {
    if Int(@reaches[i]) + other.reaches[(i + 4) % 8] < 0 { return false }
  }

  true
}

// The first and last samples that it may have on the lines from `top` to `bottom`.
pub inline fn Patch.extent(self, top: Int, bottom: Int) -> (Int, Int) {
  claim every x: Int {
    every y in top..=bottom {
      if @has(x, y) { result.0 <= x <= result.1 }
    }
  }

  [east, south_east, _, south_west, west, north_west, _, north_east] = @reaches
  (
    max(-Int(west), max(top - south_west, -bottom - north_west)),
    min(Int(east), min(south_east - top, north_east + bottom)),
  )
}

// Whether it has the same samples on each of those lines.
pub inline fn Patch.is_upright(self, top: Int, bottom: Int) -> Bool {
  @extent(bottom, top) == @extent(top, bottom)
}

// The first and last lines between which both its sides move `slope` samples right on each line.
pub fn Patch.straight_lines(self, slope: Int) -> (Int, Int) {
  require -1 <= slope <= 1
  claim every x: Int {
    every y in result.0..result.1 { @has(x, y) == @has(x + slope, y + 1) }
  }

  [east, south_east, south, south_west, west, north_west, north, north_east] =
    fixed.map(@reaches, reach => Int(reach))
  (first, last) = match slope {
    0 => (max(west - north_west, east - north_east), min(south_west - west, south_east - east))
    1 => (
      max(south_west - west, (south_west - north_west).ceil_div(2)),
      min(east - north_east, (south_east - north_east).floor_div(2)),
    )
    else => (
      max(south_east - east, (south_east - north_east).ceil_div(2)),
      min(west - north_west, (south_west - north_west).floor_div(2)),
    )
  }

  (max(first, -north), min(last, south))
}

// The part that's in a half-plane, if that's also a patch.
fn Patch.cut(self, plane: HalfPlane) -> Patch? {
  outward = try compass.direction_of(-plane.a, -plane.b)
  most = (-least_sum(plane)).floor_div(max(plane.a.abs(), plane.b.abs()))
  var reaches = @reaches
  reaches[Int(outward)] = i32(min(most, reaches[Int(outward)]))
  Patch { reaches }
}

// A half-plane holds sample x of line y if a * x + b * y is at least this.
fn least_sum(plane: HalfPlane) -> Int {
  (plane.least - plane.a * first_x - plane.b * first_y).ceil_div(step)
}

// Returns a patch that has just the shape's samples, if it's a block or a line along the compass.
pub inline fn exact_patch(shape: Shape) -> Patch? {
  match shape.figure {
    :block => Patch.of(shape.bounds)
    :strip(left, right) => (try Patch.of(shape.bounds).cut(left)).cut(right)
    :disc(_) | :arc(_, _, _, _) => none
  }
}

pub const band_rows = 16
pub const band_lines = band_rows * per_pixel

type SampleLine = i32 where 0 <= it < band_lines

// A band's lines are listed with the first of every row first, so that the four lines of a row are
// in the same place in four vectors.
pub const line_numbers: [SampleLine; band_lines] =
  fixed.by_index(i => i32(i % band_rows * per_pixel + i / band_rows))

const heights: [F64; band_lines] = fixed.map(line_numbers, line => F64(line))

// On each line of a band, the samples from `starts` up to but not including `ends`.
pub data Spans { starts: [Sample; band_lines], ends: [Sample; band_lines] }

pub spec fn Spans.has(self, x: Int, line: Int) -> Bool {
  0 <= line < band_lines and @starts[position_of(line)] <= x < @ends[position_of(line)]
}

// Where a line is in `line_numbers`.
spec fn position_of(line: Int) -> Int { line % per_pixel * band_rows + line / per_pixel }

proof fn lines_are_all_listed() {
  claim every line in 0..band_lines { line_numbers[position_of(line)] == line }
}

// A band's first sample and first line, as a shape numbers them.
pub data Origin { x: Int, y: Int }

// The samples from `left` up to `right` on the lines from `top` up to `bottom`, in a band.
pub data Clip { left: Sample, right: Sample, top: i32, bottom: i32 }

pub spec fn Clip.has(self, x: Int, line: Int) -> Bool {
  @left <= x < @right and @top <= line < @bottom
}

// Whether it's in the band, and within a patch's four straight sides.
pub spec fn Clip.is_inside(self, patch: Patch, origin: Origin) -> Bool {
  0 <= @left < @right
    and 0 <= @top < @bottom <= band_lines
    and patch.is_around(origin.x + @left, origin.y + @top)
    and patch.is_around(origin.x + @right - 1, origin.y + @bottom - 1)
}

// The samples of a patch that are in a clip.
pub inline fn Spans.of(patch: Patch, origin: Origin, clip: Clip) -> Spans {
  proved require clip.is_inside(patch, origin)
  claim every x: i32 {
    every line in 0..band_lines {
      result.has(x, line) == (clip.has(x, line) and patch.has(origin.x + x, origin.y + line))
    }
  }

  [_, south_east, _, south_west, _, north_west, _, north_east] = patch.reaches
  (sum, difference) = (origin.x + origin.y, origin.x - origin.y)
  (low_sum, high_sum) = (near(-sum - north_west), near(south_east - sum + 1))
  (low_difference, high_difference) =
    (near(-difference - south_west), near(north_east - difference + 1))
  var spans = Spans { starts: [0; band_lines], ends: [0; band_lines] }
  for i in 0..band_lines {
    line = line_numbers[i]
    spans.starts[i] = max(clip.left, max(low_sum - line, low_difference + line))
    end = min(clip.right, min(high_sum - line, high_difference + line))
    spans.ends[i] = if (line >= clip.top) & (line < clip.bottom) { end } else { 0 }
  }

  proof lines_are_all_listed()
  spans
}

// No picture reaches this far, in samples.
const far = 1 << 29

type Sample = i32 where -2 * far <= it <= 2 * far
pub type Near = i32 where -far <= it <= far

pub inline fn near(sample: Int) -> Near { i32(sample) }

// The first sample at or after a position. One that's far outside any picture only has to stay so.
inline fn sample_at(position: F64) -> Sample { i32(position.ceil().to_int_clamped(-far, far)) }

inline fn Spans.keep_side(edit self, plane: HalfPlane, origin: Origin) {
  // The half keeps the quotient farther from a whole number than rounding could move it.
  needed = F64(least_sum(plane) - plane.a * origin.x - plane.b * origin.y) - 0.5
  (slope, inverse) = (F64(plane.b), if plane.a == 0 { 2.0 * F64(far) } else { 1.0 / F64(plane.a) })
  if plane.a >= 0 {
    for i in 0..band_lines {
      @starts[i] = max(@starts[i], sample_at((needed - slope * heights[i]) * inverse))
    }
  } else {
    for i in 0..band_lines {
      @ends[i] = min(@ends[i], sample_at((needed - slope * heights[i]) * inverse))
    }
  }
}

// The samples in a circle. On a line that misses it, both ends are at its center.
inline fn chords(circle: Circle, origin: Origin) -> Spans {
  (top, center) = (origin.y * step + first_y - circle.y, circle.x - first_x - origin.x * step)
  if Small.of(circle.radius) is some(radius)
      and Offset.of(top) is some(y)
      and Offset.of(center) is some(x) {
    return small_chords(radius, x, y)
  }

  var halves = [F64(0); band_lines]
  if circle.radius < 1 << 26 {
    (first, radius) = (F64(top), F64(circle.radius))
    for i in 0..band_lines {
      height = (first + F64(step) * heights[i]).abs()
      half = ((radius - height) * (radius + height)).sqrt().floor()
      halves[i] = if height <= radius { half } else { -0.5 }
    }
  } else {
    halves = huge_halves(circle.radius, top)
  }

  var spans = Spans { starts: [0; band_lines], ends: [0; band_lines] }
  for i in 0..band_lines {
    spans.starts[i] = sample_at((F64(center) - halves[i]) * (1.0 / F64(step)))
    spans.ends[i] = sample_at((F64(center) + 1.0 + halves[i]) * (1.0 / F64(step)))
  }

  spans
}

// Most circles are this small, and their squares fit in twice as many lanes.
type Small = i32 where 0 <= it < 1 << 15
type Root = i32 where 0 <= it <= 1 << 15
type Offset = i32 where -(1 << 30) <= it <= 1 << 30

// Whether it's the whole part of the root, or one too many.
spec fn is_near_root(root: Int, square: Int) -> Bool {
  root >= 0
    and square < (root + 1) * (root + 1)
    and (root == 0 or (root - 1) * (root - 1) <= square)
}

// A float's root is never half a unit out.
inline fn near_root(square: i32) -> Root {
  claim if 0 <= square < 1 << 30 { is_near_root(result, square) }

  i32((F32(square).sqrt() + 0.5).to_int_clamped(0, 1 << 15))
}

// Whether these are just the samples in a circle, on a line that's `down` units below its center.
spec fn is_chord(start: Int, end: Int, radius: Int, center: Int, down: Int) -> Bool {
  opaque

  every x: i32 {
    (start <= x < end)
      == ((step * x - center) * (step * x - center) + down * down <= radius * radius)
  }
}

proof fn ends_of_chord(radius: Int, center: Int, down: Int, half: Int, miss: Int) {
  require radius >= 0, half >= 0, miss == if down.abs() > radius { 1 } else { 0 }
  require half * half <= max(radius * radius - down * down, 0) < (half + 1) * (half + 1)
  claim is_chord(
    (center + miss - half + (step - 1)) >> 6,
    (center + half + step) >> 6,
    radius,
    center,
    down,
  )

  prove every x: i32 {
    ((step * x - center) * (step * x - center) + down * down <= radius * radius)
      == (miss == 0 and -half <= step * x - center <= half)
  }
}

// `center` and `top` are in units, from the band's first sample to the center and back.
inline fn small_chords(radius: Small, center: Offset, top: Offset) -> Spans {
  claim every i in 0..band_lines {
    is_chord(result.starts[i], result.ends[i], radius, center, top + step * line_numbers[i])
  }

  var spans = Spans { starts: [0; band_lines], ends: [0; band_lines] }
  for line in 0..per_pixel {
    var squares = [i32(0); band_rows], roots: [Root; band_rows] = [0; band_rows]
    var misses: [Root; band_rows] = [0; band_rows]
    for row in 0..band_rows {
      invariant every i in 0..row {
        down = top + step * line_numbers[line * band_rows + i]
        squares[i] == max(radius * radius - down * down, 0)
          and misses[i] == if down.abs() > radius { 1 } else { 0 }
      }

      down = top + step * line_numbers[line * band_rows + row]
      height = min(max(down, -down), radius)
      squares[row] = radius * radius - height * height
      misses[row] = if max(down, -down) > radius { 1 } else { 0 }
    }

    for row in 0..band_rows { roots[row] = near_root(squares[row]) }

    for row in 0..band_rows {
      invariant every i in 0..line * band_rows + row {
        is_chord(spans.starts[i], spans.ends[i], radius, center, top + step * line_numbers[i])
      }

      half = if roots[row] * roots[row] > squares[row] { roots[row] - 1 } else { roots[row] }
      proof ends_of_chord(
        radius,
        center,
        top + step * line_numbers[line * band_rows + row],
        half,
        misses[row],
      )
      spans.starts[line * band_rows + row] = (center + misses[row] - half + (step - 1)) >> 6
      spans.ends[line * band_rows + row] = (center + half + step) >> 6
    }
  }

  spans
}

// A very gentle curve can have a radius of millions of pixels, whose square is too large for a
// float to hold exactly, or even for an Int.
fn huge_halves(radius: Int, top: Int) -> [F64; band_lines] {
  fixed.map(line_numbers, line => {
    height = (top + step * Int(line)).abs()
    if height > radius { -0.5 } else { F64(half_chord(radius, height)) }
  })
}

// Starts from a float's root, which can be a unit out.
fn half_chord(radius: Int, height: Int) -> Int {
  require 0 <= height <= radius
  claim result >= 0
  claim result * result <= radius * radius - height * height < (result + 1) * (result + 1)

  square = i128(radius - height) * i128(radius + height)
  var half = (F64(radius - height) * F64(radius + height)).sqrt().to_int_clamped(0, radius)
  while i128(half) * i128(half) > square { half -= 1 }
  while i128(half + 1) * i128(half + 1) <= square { half += 1 }
  half
}

inline fn Spans.keep(edit self, other: Spans) {
  for i in 0..band_lines {
    (@starts[i], @ends[i]) = (max(@starts[i], other.starts[i]), min(@ends[i], other.ends[i]))
  }
}

// Passes `paint` the samples that a figure keeps. A ring has some on each side of its hole.
pub inline fn Spans.each_part(self, figure: Figure, origin: Origin, paint: fn(Spans)) {
  var kept = copy self
  match figure {
    :block => {}
    :disc(circle) => kept.keep(chords(circle, origin))
    :strip(left, right) => {
      kept.keep_side(left, origin)
      kept.keep_side(right, origin)
    }
    :arc(outer, inner, start, end) => {
      kept.keep_side(start, origin)
      kept.keep_side(end, origin)
      kept.keep(chords(outer, origin))
      hole = chords(inner, origin)
      var before = copy kept
      for i in 0..band_lines {
        before.ends[i] = min(before.ends[i], hole.starts[i])
        kept.starts[i] = max(kept.starts[i], hole.ends[i])
      }

      paint(before)
    }
  }

  paint(kept)
}

// The first of its samples on any line, and the one after the last. Without any, they're reversed.
pub inline fn Spans.extent(self) -> (i32, i32) {
  claim every x: i32 {
    every line in 0..band_lines {
      if @has(x, line) { result.0 <= x < result.1 }
    }
  }

  var left = i32(far), right = i32(0)
  for i in 0..band_lines {
    invariant every j in 0..i {
      if @starts[j] < @ends[j] { left <= @starts[j] and @ends[j] <= right }
    }

    has_some = @starts[i] < @ends[i]
    left = min(left, if has_some { @starts[i] } else { far })
    right = max(right, if has_some { @ends[i] } else { 0 })
  }

  (left, right)
}
