// Turns an ordered network into a picture.
import ./bundles { Width }
import ./chains { Lanes }
import ./compass { Octagon, pixel }
import ./dashes
import ./font { Caption, Font, GlyphId }
import ./ground { Ground }
import ./labels { Label }
import ./layout { Extent, Layout }
import ./legend
import ./network { Network, PlaceId }
import ./pins
import ./png { Side }
import ./raster { Picture }
import ./scene { Letter, Scene, TooLarge }
import ./shapes { Shape }
import ./symbols { Symbol }
import ./tiles { paper }

pub data Style {
  width: Width,
  spacing: Size = 0,  // the least length of a step of the grid, in ribbon widths
  has_text: Bool = true,
}

pub fn draw(network: Network, lanes: Lanes, style: Style) -> Picture fails TooLarge {
  proved require chains.has_every_route(lanes, network)
  proved require chains.changes_only_at_junctions(lanes, network)
  proved require pins.are_obeyed(lanes, network)

  var draft = Draft(network, lanes, style)
  draft.place_names()
  draft.draw_alone()
}

// What the pictures of a comparison have in common. `maps` is the region that all their maps fill.
pub data Frame { extent: Extent, step: Int, maps: Octagon, sheet: Sheet }

// The pixel of each picture that a position of the grid falls on.
pub spec fn Frame.pixel_of(self, x: Int, y: Int) -> (Int, Int) {
  ((x - @extent.left) * @step - @sheet.left, (y - @extent.top) * @step - @sheet.top)
}

// A map that's laid out, but not yet painted.
pub type Draft {
  pub readonly layout: Layout,
  pub readonly labels: List<Label> = [],
  symbols: List<Symbol?>,
  font: Font,
  style: Style,
}

pub fn Draft.new(network: Network, lanes: Lanes, style: Style) -> Draft fails TooLarge {
  proved require chains.has_every_route(lanes, network)
  proved require chains.changes_only_at_junctions(lanes, network)
  proved require pins.are_obeyed(lanes, network)

  layout = Layout(network, lanes, style.width, style.spacing)
  symbols = layout.hubs.map(hub => Symbol.of(hub, layout.metrics))
  font = Font(max(3 * style.width / 2 + 1, 8))
  if style.has_text
      and legend_texts(network)
        .any(text => max(font.width(text), font.ascent(text)) > png.max_side) {
    fail TooLarge {}
  }

  Draft { layout, symbols, font, style }
}

// The scale grows if some name has no room.
pub fn Draft.place_names(edit self) fails TooLarge {
  if @style.has_text { @labels = labels.place_all(edit @layout, @symbols, @font) }
}

pub fn Draft.share(edit self, extent: Extent, step: Int, withdrawn: Ground) fails TooLarge {
  @layout.share(extent, step, withdrawn)
}

pub fn Draft.draw_alone(self) -> Picture fails TooLarge {
  var pen = Pen { font: @font }, scene = @paint_map(edit pen)
  @paint_legend(scene.bounds(), edit pen, edit scene)
  sheet = Sheet.around(scene.bounds(), @style.width)
  sheet.showing(scene)
}

// `labels` are the names' places in this frame.
pub fn Draft.draw_in(
  edit self,
  frame: Frame,
  withdrawn: Ground,
  take labels: List<Label>,
) -> Picture fails TooLarge {
  claim if succeeds {
    (result.width, result.height) == (frame.sheet.width, frame.sheet.height)
  }

  // Each place is on the pixel that the frame has for its position.
  claim if succeeds {
    every id, place in @layout.network.places {
      (@layout.position(id).0 - result.left, @layout.position(id).1 - result.top)
        == frame.pixel_of(place.x, place.y)
    }
  }

  @share(frame.extent, frame.step, withdrawn)
  @labels = labels
  var pen = Pen { font: copy @font }, scene = @paint_map(edit pen)
  @paint_dashes(edit scene)
  @paint_legend(frame.maps, edit pen, edit scene)
  frame.sheet.showing(scene)
}

// The region of everything but the title and the key.
pub fn Draft.map_bounds(self) -> Octagon fails TooLarge {
  var pen = Pen { font: @font }
  var bounds = @paint_map(edit pen).bounds()
  for region in @layout.withdrawn_bounds() { bounds = bounds.joined(region) }
  bounds
}

// The region `maps`, along with this one's title above it and its key below.
pub fn Draft.with_legend(self, maps: Octagon) -> Octagon fails TooLarge {
  var pen = Pen { font: @font }, scene = Scene()
  scene.add([shapes.block(maps, paper)], 0, 0)
  @paint_legend(maps, edit pen, edit scene)
  scene.bounds()
}

fn Draft.paint_map(self, edit pen: Pen) -> Scene fails TooLarge {
  layout = @layout
  Network { places, corridors, routes, .. } = layout.network
  strands = corridors.sum(corridor => corridor.routes.size)
  var scene = Scene()
  scene.reserve(3 * places.size + corridors.size + 2 * routes.size, 6 * strands, 2 * strands + 1000)
  for label in @labels {
    label.each_line(layout, @font, line => pen.write(line, edit scene))
  }

  paint_symbols(layout, @symbols, is_in_front: true, edit scene)
  layout.paint_ribbons(@symbols, (ribbons, place) => add_at(edit scene, layout, place, ribbons))
  paint_symbols(layout, @symbols, is_in_front: false, edit scene)
  scene
}

// A band of rows goes through all of each group that it meets, so a long line needs many groups.
const dashes_in_group = 8

// Adds them behind the map.
fn Draft.paint_dashes(self, edit scene: Scene) fails TooLarge {
  layout = @layout
  layout.paint_backings((backing, place) => add_at(edit scene, layout, place, backing))
  for stretch in layout.withdrawn.stretches {
    line = dashes.along(layout.scaled(stretch), @style.width)
    for group in line.chunks(dashes_in_group) { scene.add(group, 0, 0) }
  }
}

// Adds the title above the region `map`, and the key below it.
fn Draft.paint_legend(self, map: Octagon, edit pen: Pen, edit scene: Scene) fails TooLarge {
  if not @style.has_text { return }
  if @layout.network.title is some(title) {
    var large = Pen { font: legend.title_font(@font) }
    large.write(legend.title(title, map, large.font), edit scene)
  }

  has_dashes = not @layout.withdrawn.is_empty()
  for entry in legend.key(@layout.network.routes, map, @style.width, @font, has_dashes) {
    scene.add(entry.sample, 0, 0)
    pen.write(entry.name, edit scene)
  }
}

// Writes in one font. Each glyph that it uses becomes one of the scene's sprites.
type Pen {
  font: Font,
  sprites: [u32?; 256] = [none; 256],
  glyphs: List<GlyphId> = [],  // those of the line that's being written
  letters: List<Letter> = [],
}

fn Pen.write(edit self, caption: Caption, edit scene: Scene) {
  @glyphs.clear()
  @letters.clear()
  _ = @font.set(caption.text, (glyph, x, y) => {
    sprite = @sprites[glyph] else scene.add_sprite(glyph_shapes(@font, glyph, 0, 0))
    @sprites[glyph] = sprite
    @glyphs.push(glyph)
    @letters.push(Letter { sprite, x: i32(x), y: i32(y) })
  })

  (left, top) = caption.anchor
  scene.add_text(@letters, left + caption.x, top + caption.y, index => {
    Letter { x, y, .. } = @letters[index]
    shapes.bounds_of(glyph_shapes(@font, @glyphs[index], caption.x + x, caption.y + y))
      .moved(left, top)
  })
}

fn glyph_shapes(font: Font, glyph: GlyphId, x: Int, y: Int) -> List<Shape> {
  var out = List<Shape>()
  font.paint(glyph, x, y, symbols.ink, edit out)
  out
}

fn add_at(edit scene: Scene, layout: Layout, place: PlaceId, added: [Shape]) {
  (x, y) = layout.position(place)
  scene.add(added, x, y)
}

fn paint_symbols(layout: Layout, symbols: [Symbol?], is_in_front: Bool, edit scene: Scene) {
  var out = List<Shape>()
  for place, symbol in symbols {
    out.clear()
    (symbol else continue).paint(is_in_front, layout.metrics, edit out)
    add_at(edit scene, layout, place, out)
  }
}

// The text of the key and the title, which never wraps.
fn legend_texts(network: Network) -> List<Str> {
  var all = network.routes.map(route => route.name[..])
  if network.title is some(title) { all.push(title) }
  all
}

// All the text that's drawn.
fn texts(network: Network) -> List<Str> {
  var all = legend_texts(network)
  for place in network.places {
    if place.station_name is some(name) and not place.stops.is_empty() { all.push(name) }
  }

  all
}

// The characters in a map's text that the font lacks, each just once.
pub fn missing_characters(network: Network) -> List<Char> {
  Set.of(texts(network).flat_map(text => font.missing(text))).keys()
}

// The pixels of a scene that a picture shows.
pub data Sheet { left: Int, top: Int, width: Side, height: Side }

// It just holds a region, and a margin of three ribbons.
pub fn Sheet.around(bounds: Octagon, ribbon: Width) -> Sheet fails TooLarge {
  margin = 3 * ribbon
  left = bounds.reach(:west).ceil_div(pixel) + margin
  top = bounds.reach(:north).ceil_div(pixel) + margin
  width = Side.of(left + bounds.reach(:east).ceil_div(pixel) + margin) else fail TooLarge {}
  height = Side.of(top + bounds.reach(:south).ceil_div(pixel) + margin) else fail TooLarge {}
  Sheet { left: -left, top: -top, width, height }
}

fn Sheet.showing(self, take scene: Scene) -> Picture {
  Picture { scene, left: @left, top: @top, width: @width, height: @height }
}
