// The shapes of a picture, from front to back, in the compact form that they're painted from.
import ./compass { Direction, Octagon, pixel }
import ./png { Color }
import ./samples { Patch, per_pixel }
import ./shapes { Figure, Shape }

// A side of the picture would be over `png.max_side`.
pub data TooLarge {}

// A shape is what one of the scene's figures keeps of a patch. The first figure is a block.
pub data Part { patch: Patch, color: Color, figure: u32 }

// Some consecutive parts that lie close together. They're measured from the sample (x, y).
pub data Group { patch: Patch, x: i32, y: i32, first: u32, end: u32 }

pub type Scene {
  pub readonly groups: List<Group> = [],
  pub readonly parts: List<Part> = [],
  pub readonly figures: List<Figure> = [:block],
  extent: Octagon? = none,
}

pub fn Scene.new() -> Scene { Scene {} }

// The smallest octagon that holds all the shapes.
pub fn Scene.bounds(self) -> Octagon { @extent else panic("the scene isn't empty") }

// A map's corner is near (0, 0), so no picture could hold a shape that's this many units from it.
const too_far = 8 * png.max_side * pixel

// Adds shapes behind the others, moved by whole pixels. They're painted fastest if they're close.
pub simd fn Scene.add(edit self, added: [Shape], x: Int, y: Int) fails TooLarge {
  var bounds = (added.first() else return).bounds
  for shape in added { bounds = bounds.joined(shape.bounds) }
  moved = bounds.moved(x, y)
  if moved.reaches.any(reach => reach > too_far) { fail TooLarge {} }
  @extent = moved.joined(@extent else moved)

  first = u32(@parts.size)
  for shape in added {
    if samples.exact_patch(shape) is some(patch) {
      @parts.push(Part { patch, color: shape.color, figure: 0 })
    } else {
      @parts.push(Part {
        patch: Patch.of(shape.bounds),
        color: shape.color,
        figure: u32(@figures.size),
      })

      @figures.push(shape.figure)
    }
  }

  (left, top) = (i32(per_pixel * x), i32(per_pixel * y))
  @groups.push(Group { patch: Patch.of(moved), x: left, y: top, first, end: u32(@parts.size) })
}
