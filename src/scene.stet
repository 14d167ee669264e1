// The shapes of a picture, from front to back, in the compact form that they're painted from.
import ./compass { Direction, Octagon, pixel }
import ./png { Color }
import ./samples { Patch, per_pixel }
import ./shapes { Figure, Shape }

// A side of the picture would be over `png.max_side`.
pub data TooLarge {}

// A shape is what one of the scene's figures keeps of a patch. The first figure is a block.
pub data Part { patch: Patch, color: Color, figure: u32 }

// Some consecutive parts that lie close together, or the letters of a line of text. They're
// measured from the sample (x, y).
pub data Group { patch: Patch, x: i32, y: i32, first: u32, end: u32, is_text: Bool }

// Some consecutive parts that can be used in many places.
pub data Sprite { bounds: Octagon, first: u32, end: u32 }

// A sprite in a line of text, and how many pixels it's moved by.
pub data Letter { sprite: u32, x: i32, y: i32 }

pub type Scene {
  pub readonly groups: List<Group> = [],
  pub readonly parts: List<Part> = [],
  pub readonly figures: List<Figure> = [:block],
  pub readonly sprites: List<Sprite> = [],
  pub readonly letters: List<Letter> = [],
  extent: Octagon? = none,
}

pub fn Scene.new() -> Scene { Scene {} }

// Makes room for this many more groups, parts, and parts that aren't blocks.
pub fn Scene.reserve(edit self, groups: Size, parts: Size, figures: Size) {
  @groups.reserve(groups)
  @parts.reserve(parts)
  @figures.reserve(figures)
}

// The smallest octagon that holds all the shapes.
pub fn Scene.bounds(self) -> Octagon { @extent else panic("the scene isn't empty") }

// A map's corner is near (0, 0), so no picture could hold a shape that's this many units from it.
const too_far = 8 * png.max_side * pixel

// Takes in the bounds of a new group, and returns its patch.
inline fn Scene.enlarge(edit self, bounds: Octagon) -> Patch fails TooLarge {
  if bounds.reaches.any(reach => reach > too_far) { fail TooLarge {} }
  @extent = bounds.joined(@extent else bounds)
  Patch.of(bounds)
}

inline fn bounds_of(all: [Shape]) -> Octagon {
  var bounds = all[0].bounds
  for shape in all { bounds = bounds.joined(shape.bounds) }
  bounds
}

inline fn Scene.add_parts(edit self, added: [Shape]) {
  for shape in added {
    if samples.exact_patch(shape) is some(patch) {
      @parts.push(Part { patch, color: shape.color, figure: 0 })
    } else {
      figure = u32(@figures.size)
      @parts.push(Part { patch: Patch.of(shape.bounds), color: shape.color, figure })
      @figures.push(shape.figure)
    }
  }
}

// Adds shapes behind the others, moved by whole pixels. They're painted fastest if they're close.
pub simd fn Scene.add(edit self, added: [Shape], x: Int, y: Int) fails TooLarge {
  if added.is_empty() { return }
  patch = @enlarge(bounds_of(added).moved(x, y))
  first = u32(@parts.size)
  @add_parts(added)
  (left, top) = (i32(per_pixel * x), i32(per_pixel * y))
  @groups.push(Group { patch, x: left, y: top, first, end: u32(@parts.size), is_text: false })
}

// Returns the number of a new sprite.
pub fn Scene.add_sprite(edit self, added: [Shape]) -> u32 {
  first = u32(@parts.size)
  @add_parts(added)
  @sprites.push(Sprite { bounds: bounds_of(added), first, end: u32(@parts.size) })
  u32(@sprites.size - 1)
}

// Adds a line of text behind the other shapes, moved by whole pixels.
pub simd fn Scene.add_text(edit self, added: [Letter], x: Int, y: Int) fails TooLarge {
  start = added.first() else return
  var bounds = @sprites[start.sprite].bounds.moved(start.x, start.y)
  for letter in added {
    bounds = bounds.joined(@sprites[letter.sprite].bounds.moved(letter.x, letter.y))
  }

  patch = @enlarge(bounds.moved(x, y)).pixels().patch()
  first = u32(@letters.size)
  @letters.extend(added)
  (left, top) = (i32(per_pixel * x), i32(per_pixel * y))
  @groups.push(Group { patch, x: left, y: top, first, end: u32(@letters.size), is_text: true })
}
