// The eight directions that a corridor can take, and the octagons that they bound. As on a screen,
// x grows to the east and y to the south, so the directions are listed clockwise.
import vectors { Vec2, vec2 }
import ./fixed

// A position or an offset, in pixels.
pub type Vector = Vec2<F64>

pub const root_two: F64 = F64(2).sqrt()

pub table Direction | dx: Int | dy: Int {
  east              | 1       | 0
  south_east        | 1       | 1
  south             | 0       | 1
  south_west        | -1      | 1
  west              | -1      | 0
  north_west        | -1      | -1
  north             | 0       | -1
  north_east        | 1       | -1
}

// Returns none unless the offset is horizontal, vertical or diagonal.
pub fn direction_of(dx: Int, dy: Int) -> Direction? {
  if dx != 0 and dy != 0 and dx.abs() != dy.abs() { return none }
  Direction.all.first_where(each => each.dx == dx.sign() and each.dy == dy.sign())
}

// Turns clockwise.
pub fn Direction.turned(self, eighths: Int) -> Direction {
  Direction.all[(Int(self) + eighths).floor_mod(8)]
}

pub fn Direction.opposite(self) -> Direction {
  claim result.dx == -@dx and result.dy == -@dy
  claim Int(result) == (Int(self) + 4) % 8

  @turned(4)
}

pub fn Direction.right(self) -> Direction {
  claim result.dx == -@dy and result.dy == @dx

  @turned(2)
}

pub fn Direction.is_diagonal(self) -> Bool { Int(self) % 2 == 1 }

// How many eighths of a turn `other` is clockwise from this, from 0 to 7.
pub fn Direction.eighths_to(self, other: Direction) -> Int { (Int(other) - Int(self)).floor_mod(8) }

// How far a point is along this direction. For a diagonal that's a sum such as x + y, which is
// `step_length` times the true distance, but is always a whole number.
pub fn Direction.measure(self, x: Int, y: Int) -> Int { @dx * x + @dy * y }

pub fn Direction.step_length(self) -> F64 {
  if @is_diagonal() { root_two } else { 1.0 }
}

const units: [Vector; 8] =
  fixed.map(Direction.all, way => vec2(F64(way.dx), F64(way.dy)).scale(1.0 / way.step_length()))

pub fn Direction.unit(self) -> Vector { units[Int(self)] }

// Returns the vector turned a quarter turn clockwise.
pub fn right_of(vector: Vector) -> Vector { vec2(-vector.y, vector.x) }

// Shapes are stored in whole units of this many to a pixel.
pub const pixel = 256

pub inline fn to_units(pixels: F64) -> Int {
  claim if pixels == 0.0 { result == 0 }

  (pixels * F64(pixel)).round().to_int() else panic("a length is finite")
}

// A convex region, given by the largest `measure` of its points in each direction, in units.
pub data Octagon { reaches: [Int; 8] }

pub fn Octagon.reach(self, direction: Direction) -> Int { @reaches[Int(direction)] }

// Whether a point's measure in each direction is at most that direction's reach.
pub spec fn is_within(x: Int, y: Int, reaches: [Int]) -> Bool {
  reaches.size == 8
    and -reaches[4] <= x <= reaches[0]
    and -reaches[5] <= x + y <= reaches[1]
    and -reaches[6] <= y <= reaches[2]
    and -reaches[7] <= y - x <= reaches[3]
}

pub spec fn Octagon.has(self, x: Int, y: Int) -> Bool { is_within(x, y, @reaches) }

// A point's measure along a direction, and to the right of it.
pub spec fn Direction.along(self, x: Int, y: Int) -> Int { @dx * x + @dy * y }
pub spec fn Direction.across(self, x: Int, y: Int) -> Int { @dx * y - @dy * x }

// Whether it has just the points between its two ends whose measure across is in this range.
pub spec fn Octagon.is_rectangle(self, direction: Direction, left: Int, right: Int) -> Bool {
  opaque

  every x: Int {
    every y: Int {
      @has(x, y) == (@is_beside(direction, x, y) and left <= direction.across(x, y) <= right)
    }
  }
}

// Whether a point is between its two ends.
pub spec fn Octagon.is_beside(self, direction: Direction, x: Int, y: Int) -> Bool {
  -@reach(direction.opposite()) <= direction.along(x, y) <= @reach(direction)
}

// The smallest octagon that holds a disc of this radius around each of the points.
pub simd fn Octagon.around(points: [Vector], radius: F64) -> Octagon {
  require not points.is_empty()

  var farthest = [-F64.infinity(); 8]
  for point in points {
    for i in 0..8 {
      measure = dxs[i] * point.x + dys[i] * point.y
      farthest[i] = if measure > farthest[i] { measure } else { farthest[i] }
    }
  }

  for i in 0..8 {
    farthest[i] = ((farthest[i] + radius * step_lengths[i]) * F64(pixel)).round()
  }

  Octagon { reaches: fixed.map(farthest, reach => reach.to_int() else panic("a length is finite")) }
}

const dxs: [F64; 8] = fixed.map(Direction.all, direction => F64(direction.dx))
const dys: [F64; 8] = fixed.map(Direction.all, direction => F64(direction.dy))
const step_lengths: [F64; 8] = fixed.map(Direction.all, direction => direction.step_length())

// The points whose measure along `direction` is in the range `along`, and whose measure to the
// right of it is in the range `across`.
pub inline fn Octagon.rectangle(
  direction: Direction,
  along: (Int, Int),
  across: (Int, Int),
) -> Octagon {
  claim result.is_rectangle(direction, across.0, across.1)
  claim result.reach(direction) == along.1 and result.reach(direction.opposite()) == -along.0

  // These face east, south, west and north, or else an eighth of a turn clockwise from those.
  [a, b, c, d] = match Int(direction) / 2 {
    0 => [along.1, across.1, -along.0, -across.0]
    1 => [-across.0, along.1, across.1, -along.0]
    2 => [-along.0, -across.0, along.1, across.1]
    else => [across.1, -along.0, -across.0, along.1]
  }

  if not direction.is_diagonal() {
    return Octagon { reaches: [a, a + b, b, b + c, c, c + d, d, d + a] }
  }

  Octagon { reaches: [half(d + a), a, half(a + b), b, half(b + c), c, half(c + d), d] }
}

// Rounds up.
inline fn half(length: Int) -> Int { (length + 1) >> 1 }

// The smallest octagon that holds both.
pub fn Octagon.joined(self, other: Octagon) -> Octagon {
  var reaches = @reaches
  for i in 0..8 { reaches[i] = max(reaches[i], other.reaches[i]) }
  Octagon { reaches }
}

// The region that's in both.
pub fn Octagon.within(self, other: Octagon) -> Octagon {
  Octagon { reaches: fixed.by_index(i => min(@reaches[i], other.reaches[i])) }
}

// Each direction's measure of a point.
pub inline fn measures(x: Int, y: Int) -> [Int; 8] { [x, x + y, y, y - x, -x, -x - y, -y, x - y] }

// Moves it by whole pixels.
pub inline fn Octagon.moved(self, x: Int, y: Int) -> Octagon {
  claim every direction: Direction {
    result.reach(direction) == @reach(direction) + pixel * direction.along(x, y)
  }

  var reaches = measures(x * pixel, y * pixel)
  for i in 0..8 { reaches[i] += @reaches[i] }
  Octagon { reaches }
}

// The region that it sweeps out as it moves by up to this many pixels across, and up or down.
pub inline fn Octagon.widened(self, x: Int, y: Int) -> Octagon {
  extra = [x, x + y, y, x + y]
  Octagon { reaches: fixed.by_index(i => @reaches[i] + pixel * extra[i % 4]) }
}

pub inline fn Octagon.overlaps(self, other: Octagon) -> Bool {
  for i in 0..8 {
    if @reaches[i] + other.reaches[(i + 4) % 8] <= 0 { return false }
  }

  true
}

expect Direction.all.map(direction => direction.measure(3, 7)) == measures(3, 7)
expect direction_of(-3, 3) == :south_west and direction_of(0, -2) == :north
expect direction_of(1, 2) is none and direction_of(0, 0) is none
expect Direction.north.right() == :east and Direction.north_east.eighths_to(:south) == 3

test "a rectangle's octagon is the one around its corners" {
  corners = [vec2(0.0, 0.0), vec2(2.0, 2.0), vec2(1.0, 3.0), vec2(-1.0, 1.0)]
  expect Octagon.rectangle(:south_east, (0, 4 * pixel), (0, 2 * pixel))
    == Octagon.around(corners, 0.0)
}

test "octagons that only touch don't overlap" {
  square = Octagon.rectangle(:east, (0, 2 * pixel), (0, 2 * pixel))
  expect square.overlaps(square.moved(1, -1)) and not square.overlaps(square.moved(2, 0))
}
