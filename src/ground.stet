// The stretches of the grid that routes cover, however their lines and places divide them.
import ./compass { Direction }
import ./network { Corridor, Network, RouteId, has_no_repeats, is_forward }

// Numbers the horizontal, vertical and diagonal lines of the grid.
pub type GridLine = Int

pub fn line_through(x: Int, y: Int, direction: Direction) -> GridLine {
  require is_forward(direction)
  claim result == 4 * direction.across(x, y) + Int(direction)

  4 * direction.right().measure(x, y) + Int(direction)
}

// A part of a line, between two measures along its forward direction.
pub data Stretch { line: GridLine, from: Int, to: Int } where from < to

pub fn Stretch.direction(self) -> Direction { Direction.all[@line.floor_mod(4)] }

// Its measure to the right of its direction.
pub fn Stretch.across(self) -> Int { @line.floor_div(4) }

// Measures it from (x, y), in units of which `step` make one of its own.
pub fn Stretch.scaled(self, x: Int, y: Int, step: Int) -> Stretch {
  direction = @direction()
  (along, across) = (direction.measure(x, y), direction.right().measure(x, y))
  Stretch {
    line: 4 * (@across() - across) * step + Int(direction),
    from: (@from - along) * step,
    to: (@to - along) * step,
  }
}

// Whether it has the piece of a line from the measure `at` to the next.
pub spec fn Stretch.covers(self, line: GridLine, at: Int) -> Bool {
  @line == line and @from <= at < @to
}

spec fn any_covers(stretches: [Stretch], line: GridLine, at: Int) -> Bool {
  any stretch in stretches { stretch.covers(line, at) }
}

spec fn are_apart_and_in_order(stretches: [Stretch]) -> Bool {
  every j in 0..stretches.size {
    every i in 0..j {
      (stretches[i].line, stretches[i].to) < (stretches[j].line, stretches[j].from)
    }
  }
}

// Each of its stretches is as long as it can be.
pub type Ground { pub readonly stretches: List<Stretch> }
  claim are_apart_and_in_order(@stretches)

pub spec fn Ground.covers(self, line: GridLine, at: Int) -> Bool {
  any_covers(@stretches, line, at)
}

pub fn Ground.new(take pieces: List<Stretch>) -> Ground {
  claim every line: GridLine {
    every at: Int { result.covers(line, at) == any_covers(old pieces, line, at) }
  }

  pieces.sort_by(piece => (piece.line, piece.from))
  var stretches = List<Stretch>()
  for done, piece in pieces {
    invariant every stretch in stretches {
      every i in done..pieces.size {
        (stretch.line, stretch.from) <= (pieces[i].line, pieces[i].from)
      }
    }

    invariant every line: GridLine {
      every at: Int {
        any_covers(stretches, line, at) == any_covers(pieces[..done], line, at)
      }
    }

    if edit stretches.last() is some(last) and last.line == piece.line and piece.from <= last.to {
      last.to = max(last.to, piece.to)
    } else {
      stretches.push(piece)
    }
  }

  Ground { stretches }
}

pub fn Ground.is_empty(self) -> Bool {
  claim result == every line: GridLine {
    every at: Int { not @covers(line, at) }
  }

  prove every stretch in @stretches { @covers(stretch.line, stretch.from) }
  @stretches.is_empty()
}

// How many stretches are over by this point of a line.
fn Ground.count_before(self, line: GridLine, at: Int) -> Int {
  claim 0 <= result <= @stretches.size
  claim every i, stretch in @stretches {
    (i < result) == ((stretch.line, stretch.to) <= (line, at))
  }

  @stretches.partition_point(stretch => (stretch.line, stretch.to) <= (line, at))
}

pub fn Ground.has(self, line: GridLine, at: Int) -> Bool {
  claim result == @covers(line, at)

  @stretches.get(@count_before(line, at)) is some(next) and next.line == line and next.from <= at
}

// Adds the parts of a stretch that are off this ground.
fn Ground.add_parts_off(self, stretch: Stretch, edit parts: List<Stretch>) {
  claim every line: GridLine {
    every at: Int {
      any_covers(parts, line, at)
        == (any_covers(old parts, line, at) or (stretch.covers(line, at) and not @covers(line, at)))
    }
  }

  var from = stretch.from, next = @count_before(stretch.line, stretch.from)
  while @stretches.get(next) is some(cut) and cut.line == stretch.line and cut.from < stretch.to {
    invariant stretch.from <= from and 0 <= next <= @stretches.size
    invariant every i, other in @stretches {
      (i < next) == ((other.line, other.to) <= (stretch.line, from))
    }

    invariant every line: GridLine {
      every at: Int {
        any_covers(parts, line, at)
          == (any_covers(old parts, line, at)
            or (at < from and stretch.covers(line, at) and not @covers(line, at)))
      }
    }

    if from < cut.from { parts.push(Stretch { ..stretch, from, to: cut.from }) }
    (from, next) = (cut.to, next + 1)
  }

  if from < stretch.to { parts.push(Stretch { ..stretch, from }) }
}

pub fn Ground.without(self, other: Ground) -> Ground {
  claim every line: GridLine {
    every at: Int {
      result.covers(line, at) == (@covers(line, at) and not other.covers(line, at))
    }
  }

  var parts = List<Stretch>()
  for done, stretch in @stretches {
    invariant every line: GridLine {
      every at: Int {
        any_covers(parts, line, at)
          == (any_covers(@stretches[..done], line, at) and not other.covers(line, at))
      }
    }

    other.add_parts_off(stretch, edit parts)
  }

  Ground(parts)
}

pub fn Ground.differs_from(self, other: Ground) -> Bool {
  claim result == any line: GridLine {
    any at: Int { @covers(line, at) != other.covers(line, at) }
  }

  not @without(other).is_empty() or not other.without(self).is_empty()
}

// Whether that piece of a line is between a corridor's two places.
pub spec fn runs_over(network: Network, corridor: Corridor, line: GridLine, at: Int) -> Bool {
  (from, to, way) = (network.places[corridor.from], network.places[corridor.to], corridor.direction)
  line == 4 * way.across(from.x, from.y) + Int(way)
    and way.along(from.x, from.y) <= at < way.along(to.x, to.y)
}

fn stretch_of(network: Network, corridor: Corridor) -> Stretch {
  claim every line: GridLine {
    every at: Int {
      result.covers(line, at) == runs_over(network, corridor, line, at)
    }
  }

  from = network.places[corridor.from]
  to = network.places[corridor.to]
  Stretch {
    line: line_through(from.x, from.y, corridor.direction),
    from: corridor.direction.measure(from.x, from.y),
    to: corridor.direction.measure(to.x, to.y),
  }
}

pub spec fn is_served_by(network: Network, route: RouteId, line: GridLine, at: Int) -> Bool {
  any corridor in network.corridors {
    corridor.routes.has(route) and runs_over(network, corridor, line, at)
  }
}

pub spec fn is_served(network: Network, line: GridLine, at: Int) -> Bool {
  any corridor in network.corridors { runs_over(network, corridor, line, at) }
}

pub fn of_each_route(network: Network) -> List<Ground> {
  claim result.size == network.routes.size
  claim every route, ground in result {
    every line: GridLine {
      every at: Int {
        ground.covers(line, at) == is_served_by(network, route, line, at)
      }
    }
  }

  var pieces = List.filled(network.routes.size, List<Stretch>())
  for done, corridor in network.corridors {
    invariant every route, own in pieces {
      every line: GridLine {
        every at: Int {
          any_covers(own, line, at) == any each in network.corridors[..done] {
            each.routes.has(route) and runs_over(network, each, line, at)
          }
        }
      }
    }

    add_to_each(corridor.routes, stretch_of(network, corridor), edit pieces)
  }

  pieces.map(own => Ground(own))
}

fn add_to_each(routes: [RouteId], stretch: Stretch, edit pieces: List<List<Stretch>>) {
  proved require has_no_repeats(routes)
  claim pieces.size == old pieces.size
  claim every route, own in pieces {
    own == if routes.has(route) { (old pieces)[route] + [stretch] } else { (old pieces)[route] }
  }

  for route in routes { pieces[route].push(stretch) }
}

fn of_all_routes(network: Network) -> Ground {
  claim every line: GridLine {
    every at: Int { result.covers(line, at) == is_served(network, line, at) }
  }

  Ground(network.corridors.map(corridor => stretch_of(network, corridor)))
}

// The ground that some route covers in the base, and none in the proposal.
pub fn withdrawn(base: Network, proposal: Network) -> Ground {
  claim every line: GridLine {
    every at: Int {
      result.covers(line, at) == (is_served(base, line, at) and not is_served(proposal, line, at))
    }
  }

  of_all_routes(base).without(of_all_routes(proposal))
}
