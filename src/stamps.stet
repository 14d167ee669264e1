// A letter that stands on blank paper looks the same wherever it is. So each sprite is painted and
// encoded just once, and such a letter is stamped: its rows' bits are copied into the file.
import ./fixed
import ./grid { Grid }
import ./png { Changes, Placement, Side, Snippets }
import ./samples { Origin, Patch, Pixels, per_pixel }
import ./scene { Group, Scene }
import ./tiles { Band, new_rows, paper }

// A row of a sprite that differs from the one above, from pixel x on. Its first row is row 0.
data Stripe { row: i32, x: i32, snippet: u32 }

// A sprite's pixels, and where its rows are in `Stamps.starts`.
data Stamp { pixels: Pixels, rows: Int }

pub type Stamps {
  all: List<Stamp> = [],   // for each sprite
  starts: List<u32> = [],  // the first stripe that's at or below each row of a stamp
  stripes: List<Stripe> = [],
  pub readonly is_stamped: List<Bool>,  // for each letter
}

// `window` is the picture's part of the scene, and `band` is for scratch.
pub fn Stamps.new(
  scene: Scene,
  window: Pixels,
  edit band: Band,
  edit snippets: Snippets,
) -> Stamps {
  var stamps = Stamps { is_stamped: List.filled(scene.letters.size, false) }
  if scene.letters.is_empty() { return stamps }
  var changes = Changes {}
  for sprite in scene.sprites {
    pixels = Patch.of(sprite.bounds).pixels()
    stamps.all.push(Stamp { pixels, rows: stamps.starts.size })
    for top in pixels.top..=pixels.bottom + 1 by new_rows {
      band.clear(max(pixels.right + 1 - pixels.left, 1))
      band.add_parts(scene, sprite.first, sprite.end, Origin {
        x: per_pixel * pixels.left,
        y: per_pixel * (top - 1),
      })

      band.paint()
      for row in 0..min(new_rows, pixels.bottom + 2 - top) {
        stamps.starts.push(u32(stamps.stripes.size))
        band.find_changes(row, edit changes)
        if changes.size == 0 { continue }
        x = i32(pixels.left + changes.xs[0])
        stamps.stripes.push(Stripe {
          row: i32(top - pixels.top + row),
          x,
          snippet: snippets.add(changes),
        })
      }
    }

    stamps.starts.push(u32(stamps.stripes.size))
  }

  for id, is_clear in clear_lines(scene, window) {
    if is_clear { stamps.choose_letters(scene, scene.groups[id]) }
  }

  stamps
}

// A line's pixels, and the rows above and below them, which they're compared with.
fn room_for(line: Group) -> Pixels {
  pixels = line.patch.pixels()
  Pixels { ..pixels, top: pixels.top - 1, bottom: pixels.bottom + 1 }
}

inline fn reaches(patch: Patch) -> [Int; 8] { fixed.map(patch.reaches, reach => Int(reach)) }

// For each group, whether it's a line of text that's in the window and has its room to itself.
fn clear_lines(scene: Scene, window: Pixels) -> List<Bool> {
  var is_clear = List.filled(scene.groups.size, false), rooms = List<(Int, Patch)>()
  var grid = Grid(reaches(window.patch()), 2 * scene.groups.size)
  for id, group in scene.groups {
    if not group.is_text { continue }
    room = room_for(group)
    is_clear[id] =
      window.left <= room.left and room.right <= window.right and window.top <= room.top
    grid.add(rooms.size, reaches(room.patch()))
    rooms.push((id, room.patch()))
  }

  for id, group in scene.groups {
    grid.each_near(reaches(group.patch), near => {
      (line, room) = rooms[near]
      if line != id and intrudes(scene, group, room, is_in_front: id < line) {
        is_clear[line] = false
      }
    })
  }

  is_clear
}

// Whether a group may put ink in a line's room, or hide some of the line.
inline fn intrudes(scene: Scene, group: Group, room: Patch, is_in_front: Bool) -> Bool {
  if not group.patch.may_overlap(room) { return false }
  if group.is_text { return true }
  near = room.moved(-group.x, -group.y)
  scene.parts[group.first..group.end].any(
    part => (is_in_front or part.color != paper) and part.patch.may_overlap(near)
  )
}

// Stamps the letters that are wholly right of those before them, and left of those after them. So
// a letter with an accent is painted in the usual way.
fn Stamps.choose_letters(edit self, scene: Scene, line: Group) {
  var right = Int.min_value(), left = Int.max_value()
  for id in line.first..line.end {
    letter = scene.letters[id]
    @is_stamped[id] = letter.x + @all[letter.sprite].pixels.left > right
    right = max(right, letter.x + @all[letter.sprite].pixels.right)
  }

  for id in reverse line.first..line.end {
    letter = scene.letters[id]
    if letter.x + @all[letter.sprite].pixels.right >= left { @is_stamped[id] = false }
    left = min(left, letter.x + @all[letter.sprite].pixels.left)
  }
}

// Adds a line's stamped letters to a band's rows, which start at the scene's pixel (left, top).
pub fn Stamps.place(
  self,
  scene: Scene,
  line: Group,
  left: Int,
  top: Int,
  edit rows: [List<Placement>; new_rows],
) {
  for id in line.first..line.end {
    if not @is_stamped[id] { continue }
    letter = scene.letters[id]
    Stamp { pixels, rows: at } = @all[letter.sprite]
    (x, first) =
      (line.x / per_pixel + letter.x - left, top - line.y / per_pixel - letter.y - pixels.top)
    (from, to) = (max(first, 0), min(first + new_rows, pixels.bottom + 2 - pixels.top))
    if from >= to { continue }
    for stripe in @stripes[@starts[at + from]..@starts[at + to]] {
      rows[stripe.row - first].push(Placement { x: u32(x + stripe.x), snippet: stripe.snippet })
    }
  }
}
