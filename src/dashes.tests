import ./compass { Direction }

fn expect_dashed(length: Int, width: Width, direction: Direction) {
  dashes = split(Stretch { line: Int(direction), from: -7, to: length - 7 }, width)
  ribbon = Gauge(width, direction).width
  expect dashes[0].from == -7 and dashes[dashes.size - 1].to == length - 7
  expect dashes.all(dash => dash.to - dash.from <= (3 * ribbon).ceil_div(2))
  for i in 1..dashes.size { expect 1 <= dashes[i].from - dashes[i - 1].to <= ribbon }
}

type TestLength = Int where 1 <= it <= 10_000

test "a line begins and ends with a dash, and has gaps" (length: TestLength, width: Width) {
  for direction in Direction.all[..4] { expect_dashed(length, width, direction) }
}

test "even the shortest and thinnest line begins and ends with a dash" {
  for length in 1..100 {
    for width in 2..10 {
      for direction in Direction.all[..4] { expect_dashed(length, width, direction) }
    }
  }
}
