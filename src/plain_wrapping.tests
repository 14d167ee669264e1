// The plain way to break a station's name into lines.
import unicode

fn length_of(text: Str) -> Int {
  text.char_list().count(char => unicode.category(char) != :nonspacing_mark)
}

pub fn plain_lines(name: Str) -> List<Text> {
  if length_of(name) <= 16 { return [name] }
  var lines = List<Text>()
  for word in name.words() {
    if edit lines.last() is some(line) and length_of("{line} {word}") <= 16 {
      line.add(" {word}")
    } else {
      lines.push(word)
    }
  }

  lines
}

expect plain_lines("University Hospital and Medical Center")
  == ["University", "Hospital and", "Medical Center"]
