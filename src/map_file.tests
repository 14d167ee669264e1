import ./network { Corridor, Turn }

const streets = """
  # A comment, and then a blank line.

  title  The  Town
  station a 0 0 Old  Mill
  station b 2 0
  station c 4 0
  point p 2 2
  corridor a c p b
  """

fn with_streets(more: Str) -> Network { parse("{streets}\n{more}") }

test "places keep their names, and a route stops only at the stations that it lists" {
  network = with_streets("route 1 #ff8000 a c p\nroute 2 #000000 a (b) p")
  expect network.title == "The  Town"
  expect network.places.map(place => place.station_name) == ["Old  Mill", "b", "c", none]
  expect network.places.map(place => place.stops) == [[0, 1], [], [0], []]
  expect network.routes[0] == Route { name: "1", color: 0xff_8000 }
}

test "a route that stops on any of its visits or branches stops there" {
  network = with_streets(
    each(
      "route 1 #000000 a (b) c p b",
      "route 1 #000000 b p c (b) a",
      "route 1 #000000 a c\nroute 1 #000000 b p",
    )
  )

  expect network.places.map(place => place.stops) == [[0], [0], [0], []]
}

test "a corridor is split at each place on it, and is dropped if no route uses it" {
  network = with_streets("route 1 #000000 c a\nroute 2 #000000 a b")
  expect network.corridors == [
    Corridor { from: 1, to: 2, direction: :east, routes: [0] },
    Corridor { from: 0, to: 1, direction: :east, routes: [0, 1] },
  ]

  expect network.places[1].turns == [Turn { route: 0, from: :east, to: :west }]
}

test "a loop has a turn where it closes" {
  network = with_streets("route 1 #000000 b c p b")
  expect network.places[1].turns == [Turn { route: 0, from: :east, to: :south }]
}

test "a route that comes back the same way, or has a branch, still has one ribbon" {
  network =
    with_streets(each("route 1 #000000 a c p b a", "route 1 #000000 a c p\nroute 1 #000000 a b p"))
  expect network.routes.size == 1 and network.corridors.all(corridor => corridor.routes == [0])
  expect network.places[0].turns.is_empty() and network.places[1].turns.size == 2
}

test "a line that ends on its own route is joined to it, except at a fork where it stops" {
  (lines, turns) = each(
    ("a b|b p", "south/west"),
    ("a c|(b) p", "east/west south/west"),
    ("c a|(b) p", "east/west east/south"),
    ("a c p (b)", "east/west south/west"),
    ("p (b) c|a (b)", "east/south east/west"),
    ("a c|b p", "east/west"),
  )

  network = with_streets(lines.split('|').map(line => "route 1 #000000 {line}").join("\n"))
  expect network.places[1].turns.map(turn => "{turn.from.name}/{turn.to.name}").join(" ") == turns
}

test "lines can be in any order, and can come from Windows" {
  network =
    parse("\u{feff}route 1 #000000 a b\r\ncorridor a b\r\nstation a 0 0 A\r\npoint b -1 1\r\n")
  expect network.places[0].station_name == "A" and network.corridors.size == 1
}

test "each mistake is explained, with its line" {
  (text, message) = each(
    ("stop d 1 1", "expected title, station, point, corridor, route or order, not stop"),
    ("title", "expected: title TEXT"),
    ("title Again", "the map already has a title"),
    ("station d 1", "expected: station ID X Y [NAME]"),
    ("point d 1 1 Name", "expected: point ID X Y"),
    ("point (d) 1 1", "an id can't start with a parenthesis"),
    ("point a 1 1", "there's already a place called a"),
    ("point d 1.5 1", "1.5 isn't a whole number"),
    ("point d 1 3000000000", "3000000000 is too far from 0 to be a coordinate"),
    ("point d 2 2", "d is at the same position as p"),
    ("corridor a", "expected: corridor PLACE PLACE..."),
    ("corridor a z", "there's no station or point called z"),
    ("corridor a a", "a is listed twice in a row"),
    ("route 1 #000000 a", "expected: route NAME #RRGGBB PLACE PLACE..."),
    ("route 1 red a b", "expected a color such as #e4002b, not red"),
    ("route 1 #000000 a (b", "there's no station or point called (b"),
    ("route 1 #000000 a p", "there's no corridor from a to p"),
    ("\n", "the map has no routes"),
  )

  expect with_streets(text) fails Mistake(mistake) and mistake == Mistake { line: 9, message }
}

test "a color is only refused if its red, green and blue are all f0 or more" {
  parts = List.filled_by(3, _ => each("00", "0f", "ef", "f0", "FF"))
  line = "route 1 #{parts.join("")} a b"
  if parts.all(part => part == "f0" or part == "FF") {
    expect with_streets(line) fails Mistake { line: 9, .. }
  } else {
    expect with_streets(line).routes[0].color.hex(6) == parts.join("").lower_ascii()
  }
}

test "a map with no routes names its last line, or line 1 if it's empty" {
  (text, last) = each(("", 1), ("\u{feff}", 1), ("\n", 1), ("#\n#", 2), ("#\n#\n", 2), ("#\n\n", 2))
  expect parse(text) fails Mistake(mistake)
    and mistake == Mistake { line: last, message: "the map has no routes" }
}

test "mistakes that take more than one line" {
  expect with_streets("point d 1 2\ncorridor a d") fails Mistake {
    line: 10,
    message: "a to d isn't horizontal, vertical or diagonal",
  }

  expect with_streets("route 1 #000000 a b\nroute 1 #000001 b c") fails Mistake {
    line: 10,
    message: "route 1 already has another color",
  }

  expect parse(['\n', 0xff]) fails Mistake { line: 2, message: "this line isn't UTF-8" }
}

const three_routes = "route 1 #000000 a c\nroute 2 #000000 c a\nroute 3 #000000 a b p"

test "an order line, anywhere in the file, pins each corridor between its places" {
  (line, routes) = each(("order a c 1 2", [0, 1]), ("order c a 1 2", [1, 0]))
  network = parse("{line}\n{streets}\n{three_routes}")
  pin = Pin { line: 1, routes }
  expect network.corridors.map(corridor => corridor.pin) == [pin, pin, none]
}

test "each mistake in an order line is explained, and the first in the file wins" {
  (text, message) = each(
    ("order", "expected: order PLACE PLACE ROUTE ROUTE..."),
    ("order a b 1", "expected: order PLACE PLACE ROUTE ROUTE..."),
    ("order a b 1 2 1", "route 1 is listed twice"),
    ("order a z 1 2", "there's no station or point called z"),
    ("order (a) b 1 2", "there's no station or point called (a)"),
    ("order a b 1 9", "there's no route called 9"),
    ("order a a 1 2", "a is listed twice in a row"),
    ("order a q 1 2", "a to q isn't horizontal, vertical or diagonal"),
    ("order a p 1 2", "there's no corridor from a to p"),
    ("order c p 1 2", "no route uses the corridor from c to p"),
    ("order a c 1 3", "route 3 doesn't use the corridor from b to c"),
    ("order a c 1 2", "line 13 already orders the corridor from b to c"),
    ("order c b 2 1", "line 13 already orders the corridor from c to b"),
  )

  expect with_streets("{three_routes}\npoint q 1 2\norder b c 1 2\n{text}\norder a") fails Mistake(
    mistake
  ) and mistake == Mistake { line: 14, message }
}

test "order lines are checked after everything else" {
  expect with_streets("order\nroute 1 #000000 a p") fails Mistake { line: 10, .. }
  expect with_streets("order\n#") fails Mistake { line: 10, message: "the map has no routes" }
}

type Piece = newline | windows_newline | space | comment | place | corridor | route | nonsense

test "a mistake names a line of the file, and the last if there are no routes" (
  has_order_mark: Bool,
  pieces: List<Piece>,
) {
  var text = ""
  for i, piece in pieces {
    text.add(match piece {
      :newline => "\n"
      :windows_newline => "\r\n"
      :space => " "
      :comment => "# "
      :place => "point p{i} {i} 0\n"
      :corridor => "corridor p0 p1"
      :route => "route 1 #000000 p0 p1"
      :nonsense => "road"
    })
  }

  last = max(text.lines().size, 1)
  _ = parse(if has_order_mark { "\u{feff}{text}" } else { text }) catch mistake {
    expect 1 <= mistake.line <= last
    if mistake.message == "the map has no routes" { expect mistake.line == last }
  }
}
