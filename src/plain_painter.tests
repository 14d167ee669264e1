// A plain painter, which stores every sample. It paints the shapes from back to front.
import ./plain_spans { each_span }
import ./png_reader { Image }
import ./shapes { Shape }

// The pixels from (0, 0) up to (width, height).
pub fn plain_image(all: [Shape], width: Int, height: Int) -> Image {
  var colors = List.filled(16 * width * height, u32(0xff_ffff))
  for shape in reverse all {
    (top, bottom) = (-shape.bounds.reach(:north) / 64 - 1, shape.bounds.reach(:south) / 64 + 1)
    for line in max(top, 0)..min(bottom, 4 * height) {
      each_span(shape, 64 * line + 33, span => {
        first = max((span.left - 32).ceil_div(64), 0)
        last = min((span.right - 32).floor_div(64), 4 * width - 1)
        for x in first..=last {
          colors[16 * (line / 4 * width + x / 4) + line % 4 * 4 + x % 4] = shape.color
        }
      })
    }
  }

  Image { width, height, pixels: colors.chunks(16).map(pixel => average(pixel)) }
}

fn average(colors: [u32]) -> u32 {
  var red: u32 = 8, green: u32 = 8, blue: u32 = 8
  for color in colors {
    (red, green, blue) = (red + color / 65_536, green + color / 256 % 256, blue + color % 256)
  }

  red / 16 * 65_536 + green / 16 * 256 + blue / 16
}
