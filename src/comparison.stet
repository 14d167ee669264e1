// Puts a base map and its proposals in one frame, so that their pictures can be laid over each
// other.
import parallel
import ./chains { changes_only_at_junctions, has_every_route }
import ./compass { Octagon }
import ./drawing { Draft, Frame, Sheet, Style }
import ./ground { Ground, GridLine, is_served }
import ./labels { Label }
import ./network { Network }
import ./order { Ordering }
import ./pins
import ./raster { Picture }
import ./scene { TooLarge }

// A frame, and where each map's names go in it. A map that's too large alone is left out.
data Fitting { frame: Frame, labels: List<List<Label>?> }

pub type Comparison {
  pub readonly networks: List<Network>,  // the base first
  pub readonly orderings: List<Ordering>,
  withdrawn: List<Ground>,
  fittings: Map<Style, Fitting?> = Map(),  // none if the base or the frame is too large
}
  claim @orderings.size == @networks.size
  claim every map, network in @networks {
    has_every_route(@orderings[map].lanes, network)
      and changes_only_at_junctions(@orderings[map].lanes, network)
      and pins.are_obeyed(@orderings[map].lanes, network)
  }

  // A map's dashes are for just the ground that the base serves and it doesn't.
  claim @withdrawn.size == @networks.size
  claim every map, network in @networks {
    every line: GridLine {
      every at: Int {
        @withdrawn[map].covers(line, at)
          == (is_served(@networks[0], line, at) and not is_served(network, line, at))
      }
    }
  }

pub fn Comparison.new(take networks: List<Network>, styles: [Style]) -> Comparison {
  require not networks.is_empty()

  orderings = parallel.map(networks, network => order.choose(network))
  withdrawn = parallel.map(networks, network => ground.withdrawn(networks[0], network))
  var comparison = Comparison { networks, orderings, withdrawn }
  for style in styles {
    fitting = some(comparison.fit(style)) catch TooLarge(_) { none }
    comparison.fittings[style] = fitting
  }

  comparison
}

// A map as it would be alone. Only painting it shows whether it's too large.
fn Comparison.alone(self, map: Int, style: Style) -> Draft fails TooLarge {
  var draft = Draft(@networks[map], @orderings[map].lanes, style)
  draft.place_names()
  _ = draft.draw_alone()
  draft
}

fn Comparison.fit(self, style: Style) -> Fitting fails TooLarge {
  var drafts = parallel.filled_by(@networks.size, map => {
    some(@alone(map, style)) catch TooLarge(_) { none }
  })

  var extent = drafts[0]?.layout.extent else fail TooLarge {}
  for draft in drafts { extent = extent.joined((draft else continue).layout.extent) }

  // A name that has room at one step may have none at a larger one, so they all go again until no
  // map grows. Each grows through the same steps, so this ends at the first that suits them all.
  var step = 0
  while largest_step(drafts) > step {
    step = largest_step(drafts)
    drafts.parallel_each((map, edit each) => {
      edit draft = each else return
      draft.share(extent, step, @withdrawn[map])
      draft.place_names()
    })
  }

  maps = joined_bounds(drafts, draft => draft.map_bounds())
  sheet = Sheet.around(joined_bounds(drafts, draft => draft.with_legend(maps)), style.width)
  Fitting { frame: Frame { extent, step, maps, sheet }, labels: drafts.map(draft => draft?.labels) }
}

fn largest_step(drafts: [Draft?]) -> Int {
  drafts.filter_map(draft => draft?.layout.step).max() else panic("the base is there")
}

fn joined_bounds(drafts: [Draft?], bounds: pure fn(Draft) -> Octagon fails TooLarge) -> Octagon
    fails TooLarge {
  regions = parallel.map(drafts, draft => some(bounds(try draft)))
  var all = regions[0] else panic("the base is there")
  for region in regions { all = all.joined(region else continue) }
  all
}

// Drafts are too large to keep for every map and width, so this makes one again.
pub fn Comparison.draw(self, map: Int, style: Style) -> Picture fails TooLarge {
  found = @fittings.get(style) else panic("it's one of the comparison's styles")
  fitting = found else fail TooLarge {}
  labels = fitting.labels[map] else fail TooLarge {}
  var draft = Draft(@networks[map], @orderings[map].lanes, style)
  draft.draw_in(fitting.frame, @withdrawn[map], labels)
}
