import ./map_file
import ./order
import ./png_reader { Image, image_of }

fn image_for(text: Str, width: Width) -> Image {
  network = map_file.parse(text)
  image_of(draw(network, order.choose(network).lanes, width))
}

test "six routes on an avenue are exact copies of each other, at equal distances" {
  (x, y) = each((3, 0), (0, 3), (2, 2), (-2, 2))
  width = each(2, 3, 6, 7)
  var text = "point a 0 0\npoint b {x} {y}\ncorridor a b\n"
  for route in 0..6 { text.add("route {route} #0000{route}0 a b\n") }
  image = image_for(text, width)

  // Cut across the middle. The red channel shows where there's ink, and the blue one whose it is.
  cut = if y == 0 {
    List.filled_by(image.height, row => image.at(image.width / 2, row))
  } else {
    List.filled_by(image.width, column => image.at(column, image.height / 2))
  }

  runs = cut.map(color => color >> 16).chunks_by(red => red).map(run => (run[0], run.size))
  inner = runs[1..runs.size - 1]
  period = (inner.size + 1) / 6
  expect inner.count(run => run.0 == 0) == 6
  for i in period..inner.size { expect inner[i] == inner[i - period] }
  expect Set.of(cut.filter(color => color >> 16 == 0)).size == 6

  // Edges that follow the grid are sharp.
  if x == 0 or y == 0 { expect inner[..2] == [(0, width), (255, (width + 1) / 3)] }
}
