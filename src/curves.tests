import ./bundles { Bundle, Gauge, Width }
import ./compass { Direction }

fn arm(direction: Direction, take routes: List<RouteId>, width: Width) -> Arm {
  bundle = Bundle { gauge: Gauge(width, direction), left: -11, count: routes.size }
  Arm { direction, bundle, routes }
}

// Routes 0 to 4 run side by side from one arm to another, where `extra` more lie to their left.
fn bundle_turning(
  from: Direction,
  to: Direction,
  extra: Int,
  width: Width = 6,
) -> (List<Arm>, List<Way>) {
  arms: List<Arm> = [
    arm(from, [0, 1, 2, 3, 4], width),
    arm(to, List.filled(extra, 9) + [4, 3, 2, 1, 0], width),
  ]
  (arms, plan(arms, List.filled_by(5, route => Turn { route, from, to }), Metrics(width)))
}

fn sweeps(way: Way) -> List<Sweep> {
  match way.curve {
    :straight => []
    :bend(sweep) => [sweep]
    :shift(first, second) => [first, second]
  }
}

fn is_near(one: Vector, other: Vector) -> Bool { (one - other).length() < 1e-6 }

test "a curve starts and ends in its lanes, and has no kink" {
  from = each(Direction.all)
  (arms, ways) = bundle_turning(from, from.turned(each(1..8)), each(0, 1, 9))
  for way in ways {
    [(first, start), (last, end)] = way.ends(arms)
    var at = arms[first.arm].point(first.lane, start)
    var across = right_of(arms[first.arm].direction.unit())
    for sweep in sweeps(way) {
      expect is_near(sweep.point(sweep.start), at) and sweep.start.cross(across).abs() < 1e-9
      expect sweep.radius >= 6.0
      (at, across) = (sweep.point(sweep.end), sweep.end)
    }

    expect is_near(at, arms[last.arm].point(last.lane, end))
    expect across.dot(arms[last.arm].direction.unit()).abs() < 1e-9
  }
}

fn expect_concentric(from: Direction, eighths: Int, extra: Int, width: Width) {
  (_, ways) = bundle_turning(from, from.turned(eighths), extra, width)
  pitch = F64(width + (width + 1) / 3)

  // Only a bend between a diagonal and a straight arm has any rounding to take up.
  drift = if eighths % 2 == 0 { 1e-6 } else { 0.5 }
  for i in 1..ways.size {
    for part, sweep in sweeps(ways[i]) {
      beside = sweeps(ways[i - 1])[part]
      expect (sweep.center - beside.center).length() <= drift
      expect ((sweep.radius - beside.radius).abs() - pitch).abs() < 0.36
    }
  }
}

test "ribbons that turn side by side are concentric, at every width" {
  set_time_limit(120s)
  (from, eighths, extra) = (each(Direction.all), each(1..8), each(0, 3))
  for width in 2..=1000 { expect_concentric(from, eighths, extra, width) }
}
