import random
import ./compass { Direction }
import ./map_file
import ./sample_maps { bare_star }

const side = 5

// The plain version joins each line to all the pieces so far that it has a place in common with.
fn plain_piece_count(lines: [Set<Int>]) -> Int {
  var pieces = List<Set<Int>>()
  for line in lines {
    var joined = copy line
    for piece in pieces.filter(piece => piece.has_any(line)) { joined.add_all(piece) }
    pieces.retain(piece => not piece.has_any(line))
    pieces.push(joined)
  }

  pieces.size
}

// Straight lines on a small grid list only their ends. So they meet at places that they don't list,
// and their diagonals bridge each other.
test "a route has the pieces that joining its lines would leave" (seed: Int) {
  var rng = random.new(seed), text = "", lines = List.filled(3, List<Set<Int>>())
  for at in 0..side * side { text.add("point p{at} {at % side} {at / side}\n") }
  for route in 0..lines.size {
    count = rng.between(1, 7)
    while lines[route].size < count {
      (from, way, length) = (rng.below(side * side), Direction.all[rng.below(8)], rng.between(1, 3))
      (x, y) = (from % side + length * way.dx, from / side + length * way.dy)
      if not (0 <= x < side and 0 <= y < side) { continue }
      ends = "p{from} p{y * side + x}"
      text.add("corridor {ends}\nroute {route} #000000 {ends}\n")
      lines[route].push(
        Set.of(List.filled_by(length + 1, i => from + i * (way.dy * side + way.dx)))
      )
    }
  }

  expect map_file.parse(text).piece_counts() == lines.map(own => plain_piece_count(own))
}

// A turn, whichever way it's taken.
fn way_between(route: Int, one: Direction, other: Direction) -> (Int, Int, Int) {
  (route, min(Int(one), Int(other)), max(Int(one), Int(other)))
}

// Two routes have lines that go through a station, and lines that just start or end there. Only the
// second route may stop.
test "each branch gets its own straightest turn, whichever others end there" (seed: Int) {
  var rng = random.new(seed), text = bare_star(ends: "point")
  var used = List<Direction>(), lines = List<(Int, List<Direction>)>()
  hubs = ["(hub)", if rng.chance(0.5) { "hub" } else { "(hub)" }]
  for line in 0..rng.between(2, 10) {
    (route, from) = (line % 2, Direction.all[rng.below(8)])
    var arms: List<Direction> = [from], words: List<Str> = [from.name, hubs[route]]
    if rng.chance(0.3) {
      arms.push(from.turned(rng.between(1, 7)))
      words.push(arms[1].name)
    } else if rng.chance(0.5) {
      words.reverse()
    }

    text.add("route {route} #000000 {words.join(" ")}\n")
    for arm in arms { used.push_unique(arm) }
    lines.push((route, arms))
  }

  var expected = Set<(Int, Int, Int)>()
  for (route, arms) in lines {
    if arms.size == 2 { _ = expected.add(way_between(route, arms[0], arms[1])) }
    (end, own) = (arms[0], lines.filter(line => line.0 == route).map(line => line.1))
    if own.any(line => line.size == 2 and line.has(end)) { continue }

    // These are in the order that they were first used, which settles a tie.
    others = used.filter(arm => arm != end and own.any(line => line.has(arm)))
    if others.size > 1 and hubs[route] == "hub" { continue }
    straightest = others.min_by(arm => arm.unit().dot(end.unit())) else continue
    _ = expected.add(way_between(route, end, straightest))
  }

  turns = map_file.parse(text).places[0].turns
  expect turns.map(turn => way_between(turn.route, turn.from, turn.to)).sorted()
    == expected.keys().sorted()
}
