import ./map_file
import ./plain_pins
import ./sample_maps { block_text, order_lines }

// Which of the order lines a map is refused at, counting from 0.
fn refused_at(text: Str, lines: [Text]) -> Int? {
  _ = map_file.parse("{lines.join("\n")}\n{text}") catch mistake { return mistake.line - 1 }
  none
}

// A square whose north side has a station. The routes are given as in "A a b|B b c".
fn square(routes: Str) -> Text {
  "point a 0 0\nstation m 1 0\npoint b 2 0\npoint c 2 2\npoint d 0 2\npoint n 1 -1\n"
    + "corridor a b c d a\ncorridor m n\n"
    + routes.split('|').map(route => "route {route[..1]} #000000{route[1..]}").join("\n")
}

test "routes can't be made to change order at a station or a bend, but can at a junction" {
  street = square("A a b c|B a b c")
  expect refused_at(street, ["order a m A B", "order m b B A"]) == 1
  expect refused_at(street, ["order a m A B", "order c b A B"]) == 1
  expect refused_at(street, ["order a m A B", "order c b B A"]) is none
  expect refused_at(square("A a b c|B a b c|C m n"), ["order a m A B", "order m b B A"]) is none
}

test "three lines can clash where no two do, but only if their routes all run together" {
  lines: List<Text> = ["order a m A B", "order m b B C", "order b c C A"]
  expect refused_at(square("A a b c|B a b|C m b c"), lines) == 2
  expect refused_at(square("A a m|A b c|B a b|C m b c"), lines) is none
}

test "on a ring, routes that part may meet again on other sides" {
  fan = "A c d a b|B a b c|C b c d"
  lines: List<Text> = each(
    ["order a b A B", "order b c B C", "order c d C A"],
    ["order a b B A", "order b c C B", "order c d A C"],
  )

  expect refused_at(square(fan), lines) is none
  expect refused_at(square("{fan}|D a b c d a"), lines + ["order d a D A"]) is none
  expect refused_at(square("{fan}|D a b c d a"), ["order a b A D", "order c d D A"]) == 1
}

test "a clash is only reported if no order line has another mistake" {
  expect refused_at(square("A a b|B a b"), ["order a m A B", "order m b B A", "order a"]) == 2
}

test "a map is refused at just the first line that no lanes can obey" {
  set_time_limit(120s)
  var refused = 0
  for seed in 0..600 {
    text = block_text(seed, 2 + seed % 3)
    network = map_file.parse(text)
    lines = order_lines(network, seed, 12)
    clash = refused_at(text, lines)
    obeyed = clash else lines.size
    expect (seed, plain_pins.fewest(network, lines[..obeyed]) is none) == (seed, false)
    if clash is none { continue }
    expect (seed, plain_pins.fewest(network, lines[..=obeyed]) is none) == (seed, true)
    refused += 1
  }

  expect 150 <= refused <= 450
}

// Which of the order lines a refused one is said to clash with, counting from 0.
fn blamed(text: Str, lines: [Text]) -> Int? {
  _ = map_file.parse("{lines.join("\n")}\n{text}") catch mistake {
    return (try (try mistake.message.strip_prefix("with line ")).cut(',').0.to_int()) - 1
  }

  none
}

test "a clash names the earliest line by which the refused one can't be obeyed" {
  set_time_limit(120s)
  var blames = Set<Int>()
  for seed in 0..600 {
    text = block_text(seed, 2 + seed % 3)
    network = map_file.parse(text)
    lines = order_lines(network, seed, 12)
    refused = refused_at(text, lines) else continue
    earliest = List.filled_by(refused, last => last).first_where(last => {
      plain_pins.fewest(network, lines[..=last] + [lines[refused]]) is none
    })

    expect (seed, blamed(text, lines)) == (seed, earliest)
    _ = blames.add(earliest else panic("no line clashes by itself"))
  }

  expect blames.size >= 4
}

test "a clash names the earliest line, even if a later one orders some of the same routes" {
  lines: List<Text> = ["order a m C A", "order m b A B", "order b c A B C"]
  expect blamed(square("A a b c|B a b c|C a b c"), lines) == 0
}

test "a line that clashes on both sides of a junction names the earlier of the two others" {
  var lines: List<Text> = ["order d a A B", "order b c A B"]
  if each(false, true) { lines.reverse() }
  streets = square("A d a b c|B d a b c|C m n")
  expect blamed(streets, lines + ["order a b B A"]) == 0
}
