// A station's name as a block of lines, so that a long one doesn't need a wide space.
import unicode/wrapping
import ./font { Font, is_accent }

const line_length = 16

fn length_of(text: Str) -> Int {
  text.char_count() - text.chars.filter(char => is_accent(char)).size
}

// A short name keeps its spaces as they were written.
fn wrapped(text: Str) -> List<Text> {
  if length_of(text) <= line_length { return [text] }
  wrapping.at_spaces(text, F64(line_length), word => F64(length_of(word)))
}

// All lengths are in pixels.
pub type Name {
  pub readonly lines: List<Text>,
  pub readonly width: Int,   // of the widest line
  pub readonly ascent: Int,  // how far any line can reach above its baseline
  pub readonly pitch: Int,   // from one baseline to the next
}

pub fn Name.new(text: Str, font: Font) -> Name {
  (lines, ascent) = (wrapped(text), font.ascent(text))
  var width = 0
  for line in lines { width = max(width, font.width(line)) }
  Name { lines, width, ascent, pitch: font.descent() + font.capital / 4 + ascent }
}

// From the first baseline to the last.
pub fn Name.depth(self) -> Int { (@lines.size - 1) * @pitch }
