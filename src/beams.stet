// A beam is the middle of a straight corridor that isn't level. Each of its rows is the one above,
// moved by the same number of pixels. So just one row is painted and encoded, and that's used in
// every band where nothing else comes near.
import ./png { Changes, Side, Snippets }
import ./samples { Origin, band_lines, per_pixel }
import ./scene { Group, Scene }
import ./tiles { Band }

// How a beam's rows differ from those above them. On the scene's row y, that starts at pixel
// x + slope * y. `first` stands on its own, and `again` is for use just below either of them.
pub data Slant { slope: i32, x: i32, first: u32, again: u32 }

// It lasts from the scene's line `top` up to `bottom`. If its rows are all alike, it has no slant.
pub data Beam { top: i32, bottom: i32, slant: Slant? }

// The lines that all of a group's parts go straight through, if they're enough for a band.
fn straight_lines(scene: Scene, group: Group, slope: Int) -> (Int, Int)? {
  var top = Int.min_value(), bottom = Int.max_value()
  for part in scene.parts[group.first..group.end] {
    (first, last) = part.patch.straight_lines(slope)
    (top, bottom) =
      (max(top, (group.y + first).round_up(per_pixel)), min(bottom, group.y + last + 1))
    if part.figure != 0 or bottom - top < band_lines { return none }
  }

  (top, bottom)
}

// Returns a group's beam in a picture of this width, if it has one. `band` and `changes` are for
// scratch.
pub fn Beam.of(
  scene: Scene,
  group: Group,
  width: Side,
  edit band: Band,
  edit changes: Changes,
  edit snippets: Snippets,
) -> Beam? {
  if group.is_text { return none }
  for slope in [0, 1, -1] {
    (top, bottom) = straight_lines(scene, group, slope) else continue
    beam = Beam { top: i32(top), bottom: i32(bottom), slant: none }
    if slope == 0 { return beam }

    (first, last) = group.patch.extent(top, top + band_lines - 1)
    left = first.floor_div(per_pixel)
    band.clear(try Side.of(last.floor_div(per_pixel) + 1 - left))
    band.add_parts(scene, group.first, group.end, Origin {
      x: per_pixel * left - group.x,
      y: top - group.y,
    })

    band.paint()
    band.find_changes(0, edit changes)
    if changes.size == 0 { return beam }
    snippet = snippets.add(changes)
    slant = Slant {
      slope: i32(slope),
      x: i32(left + changes.xs[0] - slope * (top / per_pixel + 1)),
      first: snippet,
      again: snippets.again(snippet, slope, width),
    }

    return Beam { ..beam, slant }
  }

  none
}
