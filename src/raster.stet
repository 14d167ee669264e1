// Paints a scene into a PNG file, a band of rows at a time.
import ./beams { Beam, Slant }
import ./png { Changes, Compressor, Placement, Side, Snippets }
import ./samples { Clip, Origin, Pixels, band_lines, per_pixel }
import ./scene { Group, Letter, Scene }
import ./stamps { Stamps }
import ./tiles { Band, Crowd, new_rows }

// The part of a scene whose top left pixel is (left, top).
pub data Picture { scene: Scene, left: Int, top: Int, width: Side, height: Side }

const strip_bands = 8

// The first sample of a band, whose first row is the one above those that it adds to the picture.
fn Picture.origin(self, band: Int) -> Origin {
  Origin { x: per_pixel * @left, y: per_pixel * (@top + band * new_rows - 1) }
}

// Lists of numbers, one after another.
type Shelves { starts: List<u32>, items: List<u32> }

fn Shelves.at(self, shelf: Int) -> [u32] { @items[@starts[shelf]..@starts[shelf + 1]] }

// Puts the numbers in order on each of the shelves from the first of their `range` up to the
// second.
fn shelve(numbers: [u32], shelves: Int, range: fn(u32) -> (Int, Int)) -> Shelves {
  var starts = List.filled(shelves + 1, u32(0))
  for number in numbers {
    (first, end) = range(number)
    for shelf in first..end { starts[shelf] += 1 }
  }

  for shelf in 1..=shelves { starts[shelf] += starts[shelf - 1] }
  var items = List.filled(starts[shelves], u32(0))
  for number in reverse numbers {
    (first, end) = range(number)
    for shelf in first..end {
      starts[shelf] -= 1
      items[starts[shelf]] = number
    }
  }

  Shelves { starts, items }
}

// Lists these groups under each band that has any of their rows.
fn Picture.by_band(self, groups: [u32]) -> Shelves {
  shelve(groups, @height.ceil_div(new_rows), id => {
    Pixels { top, bottom, .. } = @scene.groups[id].patch.pixels()
    last = min(bottom - @top + 1, @height - 1).floor_div(new_rows)
    (max(top - @top, 0) / new_rows, last + 1)
  })
}

// What's worked out once for all of a picture's strips.
type Plan {
  groups: Shelves,     // those in each band, from front to back
  beams: List<Beam?>,  // for each group
  lines: Shelves,      // the lines of text in each band, from left to right
  stamps: Stamps,
  snippets: Snippets,
}

fn Plan.new(picture: Picture) -> Plan {
  scene = picture.scene
  var band = Band(), changes = Changes {}, snippets = Snippets(), beams = List<Beam?>()
  for group in scene.groups {
    beams.push(Beam.of(scene, group, picture.width, edit band, edit changes, edit snippets))
  }

  Picture { left, top, width, height, .. } = picture
  window = Pixels { left, top, right: left + width - 1, bottom: top + height - 1 }
  stamps = Stamps(scene, window, edit band, edit snippets)
  all = List.filled_by(scene.groups.size, id => u32(id))
  var lines = all.filter(id => scene.groups[id].is_text)
  lines.sort_by_int(id => scene.groups[id].patch.pixels().left)
  Plan { groups: picture.by_band(all), beams, lines: picture.by_band(lines), stamps, snippets }
}

// One core's scratch space.
type Painter {
  band: Band,
  crowd: Crowd,
  clips: List<(u32, Clip)> = [],    // each group's in the band
  slants: List<(i32, Slant)> = [],  // the beams that are alone in it, and where they start
  placements: [List<Placement>; new_rows],
  changes: Changes = Changes {},
  compressor: Compressor,
}

fn Painter.new(width: Side) -> Painter {
  placements = [List<Placement>(); new_rows]
  Painter { band: Band(), crowd: Crowd(), placements, compressor: Compressor(width) }
}

// Whether a beam fills a band from top to bottom, and isn't cut off by the picture's sides.
fn fills_band(beam: Beam, clip: Clip, origin: Origin, width: Side) -> Bool {
  beam.top <= origin.y
    and origin.y + band_lines <= beam.bottom
    and clip.top == 0
    and clip.left > 0
    and clip.right < per_pixel * width
}

fn Painter.paint(edit self, picture: Picture, plan: Plan, index: Int) {
  (scene, origin) = (picture.scene, picture.origin(index))
  @band.clear(picture.width, is_top: index == 0)
  @crowd.clear(picture.width)
  @clips.clear()
  for id in plan.groups.at(index) {
    clip = @band.clip(scene.groups[id].patch, origin) else continue
    @crowd.add(clip)
    @clips.push((id, clip))
  }

  @slants.clear()
  for (id, clip) in @clips {
    if plan.beams[id] is some(beam)
        and fills_band(beam, clip, origin, picture.width)
        and @crowd.is_alone(clip) {
      if beam.slant is some(slant) { @slants.push((clip.left, slant)) }
    } else {
      add_group(edit @band, scene, plan.stamps, scene.groups[id], origin)
    }
  }

  @band.paint()
  @place(picture, plan, index)
}

inline fn add_group(edit band: Band, scene: Scene, stamps: Stamps, group: Group, corner: Origin) {
  origin = Origin { x: corner.x - group.x, y: corner.y - group.y }
  if not group.is_text { return band.add_parts(scene, group.first, group.end, origin) }
  for id in group.first..group.end {
    if stamps.is_stamped[id] { continue }
    Letter { sprite, x, y } = scene.letters[id]
    moved = Origin { x: origin.x - per_pixel * x, y: origin.y - per_pixel * y }
    band.add_parts(scene, scene.sprites[sprite].first, scene.sprites[sprite].end, moved)
  }
}

// Lists each row's slants and stamps, from left to right.
fn Painter.place(edit self, picture: Picture, plan: Plan, index: Int) {
  for edit row in @placements { row.clear() }
  @slants.sort_by(((left, _)) => left)
  (top, lines) = (picture.top + index * new_rows, plan.lines.at(index))
  var next = 0
  for i in 0..=@slants.size {
    while next < lines.size {
      line = picture.scene.groups[lines[next]]
      if i < @slants.size and per_pixel * (line.patch.pixels().left - picture.left) > @slants[i].0 {
        break
      }

      plan.stamps.place(picture.scene, line, picture.left, top, edit @placements)
      next += 1
    }

    (_, slant) = @slants.get(i) else break
    for row in 0..new_rows {
      x = u32(slant.x + slant.slope * (top + row) - picture.left)
      snippet = if row == 0 { slant.first } else { slant.again }
      @placements[row].push(Placement { x, snippet })
    }
  }
}

fn Painter.paint_strip(edit self, picture: Picture, plan: Plan, strip: Int) {
  @compressor.start_strip()
  bands = picture.height.ceil_div(new_rows)
  for index in strip * strip_bands..min((strip + 1) * strip_bands, bands) {
    @paint(picture, plan, index)
    for row in 0..min(new_rows, picture.height - index * new_rows) {
      @band.find_changes(row, edit @changes)
      if index + row == 0 {
        @compressor.add_first_row(@changes)
      } else {
        @compressor.add_row(@changes, @placements[row], plan.snippets)
      }
    }
  }

  @compressor.end_strip()
}

// Passes the file to `add` a piece at a time, so that even a huge picture needs little memory. The
// file is the same however many strips are painted at once.
pub fn Picture.write_png<E>(self, at_once: Int, add: fn([u8]) fails E) {
  require at_once >= 1

  add(png.header(@width, @height))
  plan = Plan(self)
  strips = @height.ceil_div(new_rows * strip_bands)
  var painters = List.filled_by(min(at_once, strips), _ => Painter(@width))
  var checksum = png.Checksum.new()
  for first in 0..strips by at_once {
    painters.truncate(strips - first)
    painters.parallel_each((i, edit painter) => painter.paint_strip(self, plan, first + i))
    for painter in painters {
      add(painter.compressor.chunk())
      checksum.append(painter.compressor.checksum)
    }
  }

  add(png.trailer(checksum))
}
