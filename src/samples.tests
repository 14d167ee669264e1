// The painter finds spans in floats and narrow lanes. These tests put an edge as near to a sample
// as it can be, at every size that a picture allows, and judge it in exact arithmetic.
import random
import ./png { max_side }

fn circle_has(circle: Circle, x: Int, y: Int) -> Bool {
  (across, down) = (i128(step * x + first_x - circle.x), i128(step * y + first_y - circle.y))
  across * across + down * down <= i128(circle.radius) * i128(circle.radius)
}

// A span is right if it has its first and last samples, and not the ones beside them.
fn expect_exact_chords(circle: Circle, origin: Origin) {
  spans = chords(circle, origin)
  middle = (circle.x - first_x).floor_div(step) - origin.x
  for i, line in line_numbers {
    (start, end) = (Int(spans.starts[i]), Int(spans.ends[i]))
    for x in [start - 1, start, end - 1, end, middle, middle + 1] {
      if x.abs() >= far - 1 { continue }  // No band has this sample.
      expect (circle, x, start <= x < end)
        == (circle, x, circle_has(circle, origin.x + x, origin.y + line))
    }
  }
}

fn any_origin(edit rng: random.Rng) -> Origin {
  Origin { x: rng.below(per_pixel * max_side), y: rng.below(per_pixel * max_side) }
}

// Each way of finding chords ends at one of these radii. The last is a bend of half a pixel over
// the length of the largest picture.
const radius_limits = [1 << 15, 1 << 26, 1 << 31, 1 << 47]

test "a sample that's on a circle, or misses it by the least amount, is on the right side" (
  seed: Int,
) {
  var rng = random.new(seed)
  for limit in radius_limits {
    for radius in [limit - 1, limit, limit / 2 + rng.below(limit / 2), limit + rng.below(limit)] {
      // One unit from the center's line, the chord is too short to reach the radius by a hair.
      (origin, height) = (any_origin(edit rng), rng.between(-1, 1))
      (x, y) =
        (step * (origin.x + 9) + first_x, step * (origin.y + rng.below(band_lines)) + first_y)
      for side in [-radius, radius] {
        expect_exact_chords(Circle { x: x + side, y: y + height, radius }, origin)
        expect_exact_chords(Circle { x: x + height, y: y + side, radius }, origin)
      }

      part = radius / 5
      expect_exact_chords(
        Circle { x: x + 3 * part, y: y - 4 * part, radius: 5 * part + height },
        origin,
      )
    }
  }
}

test "a sample on a line or next to it is on the right side, anywhere in the largest picture" (
  seed: Int,
) {
  var rng = random.new(seed)
  longest = 65_536 * pixel  // of a half-plane's normal
  for _ in 0..20 {
    (origin, x) = (any_origin(edit rng), rng.below(per_pixel * max_side))
    a = [0, 1, -1, longest, -longest, longest - 1, rng.between(-longest, longest)][rng.below(7)]
    b = if a.abs() <= 1 { longest } else { rng.between(-longest, longest) }
    on_line = a * (step * (origin.x + x) + first_x)
      + b * (step * (origin.y + rng.below(band_lines)) + first_y)
    plane = HalfPlane { a, b, least: on_line + rng.between(-1, 1) }
    var spans = Spans { starts: [0; band_lines], ends: [per_pixel * max_side; band_lines] }
    spans.keep_side(plane, origin)
    for i, line in line_numbers {
      (start, end) = (Int(spans.starts[i]), Int(spans.ends[i]))
      for tried in [start - 1, start, end - 1, end, x] {
        if not 0 <= tried < per_pixel * max_side { continue }
        sum = a * (step * (origin.x + tried) + first_x) + b * (step * (origin.y + line) + first_y)
        expect (plane, tried, start <= tried < end) == (plane, tried, sum >= plane.least)
      }
    }
  }
}

test "a circle of over eight million pixels doesn't gain a sample that's just outside it" {
  radius = 1 << 31
  expect_exact_chords(Circle { x: first_x + radius, y: first_y + 1, radius }, Origin { x: 0, y: 0 })
}
