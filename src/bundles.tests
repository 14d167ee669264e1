import ./map_file

test "at every size, a diagonal ribbon is within half a pixel of the others' width and pitch" {
  for width in 2..=1000 {
    (straight, diagonal) = (Gauge(width, :east), Gauge(width, :south_east))
    expect straight.width == width
    expect (F64(diagonal.width) / compass.root_two - F64(width)).abs() < 0.36
    expect (F64(diagonal.pitch()) / compass.root_two - F64(straight.pitch())).abs() < 0.36
  }
}

test "when a route ends beside others, they go straight on" {
  (x, y) = each((1, 0), (1, 1), (0, 1), (-1, 1))
  network = map_file.parse("""
    point a 0 0
    point b {x} {y}
    point c {2 * x} {2 * y}
    corridor a c
    route 0 #000000 a b
    route 1 #000000 a c
    route 2 #000000 a c
    """)

  found = arrange(network, [[0, 1, 2], [1, 2]], each(2, 5, 8))
  expect found[0].lane(1) == found[1].lane(0) and found[0].lane(2) == found[1].lane(1)
}

test "a line whose routes keep joining on one side doesn't wander off" {
  var text = "corridor p0 p40\n"
  for i in 0..=40 { text.add("point p{i} {i} 0\n") }
  for i in 0..39 { text.add("route {i} #000000 p{i} p{i + 2}\n") }
  network = map_file.parse(text)
  for bundle in arrange(network, network.corridors.map(corridor => corridor.routes), 6) {
    expect (bundle.edges().left + bundle.edges().right).abs() / 2 <= 3 * bundle.gauge.pitch()
  }
}
