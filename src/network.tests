import random
import ./compass { Direction }
import ./map_file

const side = 5

// The plain version joins each line to all the pieces so far that it has a place in common with.
fn plain_piece_count(lines: [Set<Int>]) -> Int {
  var pieces = List<Set<Int>>()
  for line in lines {
    var joined = copy line
    for piece in pieces.filter(piece => piece.has_any(line)) { joined.add_all(piece) }
    pieces.retain(piece => not piece.has_any(line))
    pieces.push(joined)
  }

  pieces.size
}

// Straight lines on a small grid list only their ends. So they meet at places that they don't list,
// and their diagonals bridge each other.
test "a route has the pieces that joining its lines would leave" (seed: Int) {
  var rng = random.new(seed), text = "", lines = List.filled(3, List<Set<Int>>())
  for at in 0..side * side { text.add("point p{at} {at % side} {at / side}\n") }
  for route in 0..lines.size {
    count = rng.between(1, 7)
    while lines[route].size < count {
      (from, way, length) = (rng.below(side * side), Direction.all[rng.below(8)], rng.between(1, 3))
      (x, y) = (from % side + length * way.dx, from / side + length * way.dy)
      if not (0 <= x < side and 0 <= y < side) { continue }
      ends = "p{from} p{y * side + x}"
      text.add("corridor {ends}\nroute {route} #000000 {ends}\n")
      lines[route].push(
        Set.of(List.filled_by(length + 1, i => from + i * (way.dy * side + way.dx)))
      )
    }
  }

  expect map_file.parse(text).piece_counts() == lines.map(own => plain_piece_count(own))
}
