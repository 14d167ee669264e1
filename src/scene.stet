// The shapes of a picture, from front to back, in the compact form that they're painted from.
import ./compass { Direction, Octagon, pixel }
import ./fixed
import ./png { Color }
import ./samples { Patch, per_pixel }
import ./shapes { Figure, Shape, bounds_of }

// A side of the picture would be over `png.max_side`.
pub data TooLarge {}

// A shape is what one of the scene's figures keeps of a patch. The first figure is a block.
pub data Part { patch: Patch, color: Color, figure: u32 }

// Some consecutive parts that lie close together, or the letters of a line of text. They're
// measured from the sample (x, y).
pub data Group { patch: Patch, x: i32, y: i32, first: u32, end: u32, is_text: Bool }

// Some consecutive parts that can be used in many places.
pub data Sprite { bounds: Octagon, first: u32, end: u32 }

// A sprite in a line of text, and how many pixels it's moved by.
pub data Letter { sprite: u32, x: i32, y: i32 }

pub type Scene {
  pub readonly groups: List<Group> = [],
  pub readonly parts: List<Part> = [],
  pub readonly figures: List<Figure> = [:block],
  pub readonly sprites: List<Sprite> = [],
  pub readonly letters: List<Letter> = [],
  extent: Octagon? = none,
}
  claim @figures.first() is some(:block)

pub fn Scene.new() -> Scene { Scene {} }

// Makes room for this many more groups, parts, and parts that aren't blocks.
pub fn Scene.reserve(edit self, groups: Size, parts: Size, figures: Size) {
  @groups.reserve(groups)
  @parts.reserve(parts)
  @figures.reserve(figures)
}

// The smallest octagon that holds all the shapes. Around text, only its four straight sides count,
// and they may be off by less than it takes to reach the edge of a pixel.
pub fn Scene.bounds(self) -> Octagon { @extent else panic("the scene isn't empty") }

// A map's corner is near (0, 0), so no picture could hold a shape that's this many units from it.
const too_far = 8 * png.max_side * pixel

inline fn Scene.enlarge(edit self, bounds: Octagon) fails TooLarge {
  if bounds.reaches.any(reach => reach > too_far) { fail TooLarge {} }
  @extent = bounds.joined(@extent else bounds)
}

// Whether a part has a shape's color, and just its samples if it's a block.
spec fn is_part_for(part: Part, shape: Shape) -> Bool {
  part.color == shape.color
    and if shape.figure is :block { part.figure == 0 and part.patch.is_of(shape.bounds) }
}

inline fn Scene.add_parts(edit self, added: [Shape]) {
  claim @parts.size == old @parts.size + added.size
  claim every i, shape in added { is_part_for(@parts[old @parts.size + i], shape) }

  for shape in added {
    if samples.exact_patch(shape) is some(patch) {
      @parts.push(Part { patch, color: shape.color, figure: 0 })
    } else {
      figure = u32(@figures.size)
      @parts.push(Part { patch: Patch.of(shape.bounds), color: shape.color, figure })
      @figures.push(shape.figure)
    }
  }
}

// Adds shapes behind the others, moved by whole pixels. They're painted fastest if they're close.
pub simd fn Scene.add(edit self, added: [Shape], x: Int, y: Int) fails TooLarge {
  claim if succeeds and not added.is_empty() {
    @groups.last() is some(group)
      and (group.x, group.y) == (per_pixel * x, per_pixel * y)
      and group.end - group.first == added.size
      and every i, shape in added { is_part_for(@parts[group.first + i], shape) }
  }

  if added.is_empty() { return }
  bounds = bounds_of(added).moved(x, y)
  @enlarge(bounds)
  (patch, first) = (Patch.of(bounds), u32(@parts.size))
  @add_parts(added)
  (left, top) = (i32(per_pixel * x), i32(per_pixel * y))
  @groups.push(Group { patch, x: left, y: top, first, end: u32(@parts.size), is_text: false })
}

// Returns the number of a new sprite.
pub fn Scene.add_sprite(edit self, added: [Shape]) -> u32 {
  first = u32(@parts.size)
  @add_parts(added)
  @sprites.push(Sprite { bounds: bounds_of(added), first, end: u32(@parts.size) })
  u32(@sprites.size - 1)
}

// A letter that's made where it stands may reach this many units more or less than its sprite,
// since rounding can leave a line of no length between two of its arcs.
const play = 16

// Numbers the edges of pixels, and the spaces between them, in order.
inline fn half_steps(reach: Int) -> Int { reach.floor_div(pixel) + reach.ceil_div(pixel) }

// Whether something with about these bounds could change the size of the picture.
inline fn Scene.might_grow(self, bounds: Octagon) -> Bool {
  for side in 0..8 by 2 {
    if half_steps(bounds.reaches[side] + play) > half_steps(@bounds().reaches[side]) { return true }
  }

  false
}

// Adds a line of text behind the other shapes, moved by whole pixels. `true_bounds` is asked about
// the few letters that are at the very edge of the scene.
pub simd fn Scene.add_text(
  edit self,
  added: [Letter],
  x: Int,
  y: Int,
  true_bounds: fn(Int) -> Octagon,
) fails TooLarge {
  var bounds = @letter_bounds(added.first() else return)
  for letter in added { bounds = bounds.joined(@letter_bounds(letter)) }
  bounds = bounds.moved(x, y)
  @enlarge(Octagon { reaches: fixed.map(bounds.reaches, reach => reach - play) })
  if @might_grow(bounds) {
    for index, letter in added {
      if @might_grow(@letter_bounds(letter).moved(x, y)) { @enlarge(true_bounds(index)) }
    }
  }

  (patch, first) = (Patch.of(bounds).pixels().patch(), u32(@letters.size))
  @letters.extend(added)
  (left, top) = (i32(per_pixel * x), i32(per_pixel * y))
  @groups.push(Group { patch, x: left, y: top, first, end: u32(@letters.size), is_text: true })
}

inline fn Scene.letter_bounds(self, letter: Letter) -> Octagon {
  @sprites[letter.sprite].bounds.moved(letter.x, letter.y)
}
