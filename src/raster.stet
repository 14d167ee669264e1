// Paints a scene into a PNG file, a band of rows at a time.
import arrays
import parallel
import ./beams { Beam, Slant }
import ./png { Placement, Side, Snippets }
import ./samples { Frame, Origin, band_lines, per_pixel }
import ./scene { Group, Scene }
import ./tiles { Band, Crowd, new_rows }

// The part of a scene whose top left pixel is (left, top).
pub data Picture { scene: Scene, left: Int, top: Int, width: Side, height: Side }

const strip_bands = 32
const strips_at_once = 8

// The first sample of a band, whose first row is the one above those that it adds to the picture.
fn Picture.origin(self, band: Int) -> Origin {
  Origin { x: per_pixel * @left, y: per_pixel * (@top + band * new_rows - 1) }
}

// Lists of numbers, one after another.
type Shelves { starts: List<u32>, items: List<u32> }

fn Shelves.at(self, shelf: Int) -> [u32] { @items[@starts[shelf]..@starts[shelf + 1]] }

// Puts the numbers up to `count` in order on each of the shelves from the first of their `range`
// up to the second.
fn shelve(count: Int, shelves: Int, range: fn(Int) -> (Int, Int)) -> Shelves {
  var starts = List.filled(shelves + 1, u32(0))
  for item in 0..count {
    (first, end) = range(item)
    for shelf in first..end { starts[shelf] += 1 }
  }

  for shelf in 1..=shelves { starts[shelf] += starts[shelf - 1] }
  var items = List.filled(starts[shelves], u32(0))
  for item in reverse 0..count {
    (first, end) = range(item)
    for shelf in first..end {
      starts[shelf] -= 1
      items[starts[shelf]] = u32(item)
    }
  }

  Shelves { starts, items }
}

// The range of bands that have any of the scene's rows from `top` to `bottom`.
fn Picture.bands(self, top: Int, bottom: Int) -> (Int, Int) {
  last = min(bottom - @top + 1, @height - 1).floor_div(new_rows)
  (max(top - @top, 0) / new_rows, last + 1)
}

// What's worked out once for all of a picture's strips.
type Plan {
  groups: Shelves,     // those in each band, from front to back
  beams: List<Beam?>,  // for each group
  snippets: Snippets,
}

fn Plan.new(picture: Picture) -> Plan {
  scene = picture.scene
  var band = Band(), snippets = Snippets(), beams = List<Beam?>()
  for group in scene.groups {
    beams.push(Beam.of(scene, group, picture.width, edit band, edit snippets))
  }

  groups = shelve(scene.groups.size, picture.height.ceil_div(new_rows), id => {
    patch = scene.groups[id].patch
    picture.bands(patch.top().floor_div(per_pixel), patch.bottom().floor_div(per_pixel))
  })

  Plan { groups, beams, snippets }
}

// One core's scratch space.
type Painter {
  band: Band,
  crowd: Crowd,
  frames: List<(u32, Frame)> = [],  // each group's in the band
  slants: List<(i32, Slant)> = [],  // the beams that are alone in it, and where they start
  placements: [List<Placement>; new_rows],
}

// Whether a beam fills a band from top to bottom, and isn't cut off by the picture's sides.
fn fills_band(beam: Beam, frame: Frame, origin: Origin, width: Side) -> Bool {
  beam.top <= origin.y
    and origin.y + band_lines <= beam.bottom
    and frame.top == 0
    and frame.left > 0
    and frame.right < per_pixel * width
}

fn Painter.paint(edit self, picture: Picture, plan: Plan, index: Int) {
  (scene, origin) = (picture.scene, picture.origin(index))
  @band.clear(picture.width, is_top: index == 0)
  @crowd.clear(picture.width)
  @frames.clear()
  for id in plan.groups.at(index) {
    frame = @band.frame(scene.groups[id].patch, origin) else continue
    @crowd.add(frame)
    @frames.push((id, frame))
  }

  @slants.clear()
  for (id, frame) in @frames {
    if plan.beams[id] is some(beam)
        and fills_band(beam, frame, origin, picture.width)
        and @crowd.is_alone(frame) {
      if beam.slant is some(slant) { @slants.push((frame.left, slant)) }
    } else {
      Group { x, y, first, end, .. } = scene.groups[id]
      @band.add_parts(scene, first, end, Origin { x: origin.x - x, y: origin.y - y })
    }
  }

  @band.paint()
  @slants.sort_by(((left, _)) => left)
  top = picture.top + index * new_rows
  for row in 0..new_rows {
    @placements[row].clear()
    for (_, slant) in @slants {
      x = u32(slant.x + slant.slope * (top + row) - picture.left)
      @placements[row].push(Placement {
        x,
        snippet: if row == 0 { slant.first } else { slant.again },
      })
    }
  }
}

fn paint_strip(picture: Picture, plan: Plan, strip: Int) -> png.Strip {
  var painter = Painter {
    band: Band(),
    crowd: Crowd(),
    placements: arrays.filled_by(_ => List<Placement>()),
  }

  var compressor = png.Compressor(picture.width)
  bands = picture.height.ceil_div(new_rows)
  for index in strip * strip_bands..min((strip + 1) * strip_bands, bands) {
    painter.paint(picture, plan, index)
    for row in 0..min(new_rows, picture.height - index * new_rows) {
      if index + row == 0 {
        compressor.add_first_row(painter.band.rows[row])
      } else {
        compressor.add_row(painter.band.rows[row], painter.placements[row], plan.snippets)
      }
    }
  }

  compressor.finish()
}

// Passes the file to `add` a piece at a time, so that even a huge picture needs little memory.
pub fn Picture.write_png<E>(self, add: fn([u8]) fails E) {
  add(png.header(@width, @height))
  plan = Plan(self)
  strips = @height.ceil_div(new_rows * strip_bands)
  var checksum = png.Checksum.new()
  for first in 0..strips by strips_at_once {
    count = min(strips_at_once, strips - first)
    for strip in parallel.filled_by(count, i => paint_strip(self, plan, first + i)) {
      add(strip.chunk)
      checksum.append(strip.checksum)
    }
  }

  add(png.trailer(checksum))
}
