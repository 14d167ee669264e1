// Paints a scene into a PNG file, a band of rows at a time.
import parallel
import ./png { Side }
import ./samples { Origin, per_pixel }
import ./scene { Group, Scene }
import ./tiles { Band, new_rows }

// The part of a scene whose top left pixel is (left, top).
pub data Picture { scene: Scene, left: Int, top: Int, width: Side, height: Side }

const strip_bands = 32
const strips_at_once = 8

// The first sample of a band, whose first row is the one above those that it adds to the picture.
fn Picture.origin(self, band: Int) -> Origin {
  Origin { x: per_pixel * @left, y: per_pixel * (@top + band * new_rows - 1) }
}

// Lists of numbers, one after another.
type Shelves { starts: List<u32>, items: List<u32> }

fn Shelves.at(self, shelf: Int) -> [u32] { @items[@starts[shelf]..@starts[shelf + 1]] }

// Puts the numbers up to `count` in order on each of the shelves from the first of their `range`
// up to the second.
fn shelve(count: Int, shelves: Int, range: fn(Int) -> (Int, Int)) -> Shelves {
  var starts = List.filled(shelves + 1, u32(0))
  for item in 0..count {
    (first, end) = range(item)
    for shelf in first..end { starts[shelf] += 1 }
  }

  for shelf in 1..=shelves { starts[shelf] += starts[shelf - 1] }
  var items = List.filled(starts[shelves], u32(0))
  for item in reverse 0..count {
    (first, end) = range(item)
    for shelf in first..end {
      starts[shelf] -= 1
      items[starts[shelf]] = u32(item)
    }
  }

  Shelves { starts, items }
}

// The range of bands that have any of the scene's rows from `top` to `bottom`.
fn Picture.bands(self, top: Int, bottom: Int) -> (Int, Int) {
  last = min(bottom - @top + 1, @height - 1).floor_div(new_rows)
  (max(top - @top, 0) / new_rows, last + 1)
}

fn add_group(edit band: Band, scene: Scene, group: Group, corner: Origin) {
  origin = Origin { x: corner.x - group.x, y: corner.y - group.y }
  for part in scene.parts[group.first..group.end] {
    frame = band.frame(part.patch, origin) else continue
    band.add(part.patch, scene.figures[part.figure], part.color, origin, frame)
  }
}

fn paint_strip(picture: Picture, groups: Shelves, strip: Int) -> png.Strip {
  var band = Band(picture.width), compressor = png.Compressor(picture.width)
  for index in strip * strip_bands
      ..min((strip + 1) * strip_bands, picture.height.ceil_div(new_rows)) {
    band.clear(is_top: index == 0)
    origin = picture.origin(index)
    for id in groups.at(index) {
      add_group(edit band, picture.scene, picture.scene.groups[id], origin)
    }

    band.paint()
    for row, changes in band.rows[..min(new_rows, picture.height - index * new_rows)] {
      if index + row == 0 { compressor.add_first_row(changes) } else { compressor.add_row(changes) }
    }
  }

  compressor.finish()
}

// Passes the file to `add` a piece at a time, so that even a huge picture needs little memory.
pub fn Picture.write_png<E>(self, add: fn([u8]) fails E) {
  add(png.header(@width, @height))
  bands = @height.ceil_div(new_rows)
  groups = shelve(@scene.groups.size, bands, id => {
    patch = @scene.groups[id].patch
    @bands(patch.top().floor_div(per_pixel), patch.bottom().floor_div(per_pixel))
  })

  strips = bands.ceil_div(strip_bands)
  var checksum = png.Checksum.new()
  for first in 0..strips by strips_at_once {
    count = min(strips_at_once, strips - first)
    for strip in parallel.filled_by(count, i => paint_strip(self, groups, first + i)) {
      add(strip.chunk)
      checksum.append(strip.checksum)
    }
  }

  add(png.trailer(checksum))
}
