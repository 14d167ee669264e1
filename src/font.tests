import ./compass { Octagon, pixel }
import ./coverage { Ink, ink_of }
import ./placing

fn painted(font: Font, text: Str) -> List<Shape> {
  placing.text_shapes(font, Caption { text, x: 0, y: 0 })
}

test "the font has all of ASCII, and the accents of most European names" {
  for code in 32..127 { expect missing("{Char(u8(code))}").is_empty() }
  expect missing("Châtelet Łódź Škoda Nørreport Timișoara Straße Győr Île Peña Ås").is_empty()
  expect missing("a東") == ['東']
}

test "plain text is set as any other would be" {
  (font, text) = (Font(each(8, 13, 25)), List.filled_by(95, i => "{Char(u8(32 + i))}").join(""))
  var quick = List<(u8, Int, Int)>(), slow = List<(u8, Int, Int)>()
  expect font.set(text, (id, x, y) => quick.push((id, x, y)))
    == font.set_any(text, (id, x, y) => slow.push((id, x, y)))
  expect quick == slow and text.chars.all(char => char == ' ' or glyph_ids.has(char))
}

test "text stays within a pixel of the box that's measured for it" {
  font = Font(each(8, 9, 12, 17, 40))
  for text in glyph_ids.keys().filter(char => not is_accent(char)).map(char => "{char}")
      + ["Å", "oÎo", "ą", "東"] {
    across = (-(font.ascent(text) + 1) * pixel, (font.descent() + 1) * pixel)
    box = Octagon.rectangle(:east, (-pixel, (font.width(text) + 1) * pixel), across)
    for shape in painted(font, text) { expect (text, box.joined(shape.bounds)) == (text, box) }
  }
}

test "a letter is in one piece at every size, and its dot or accent in another" {
  font = Font(each(8..30))
  for char in "ABCDGJOPQRSUabcdefghlmnopqrstuy0235689&".chars {
    expect (char, ink_of(painted(font, "{char}")).patches()) == (char, 1)
  }

  expect ink_of(painted(font, "i é")).patches() == 4 and ink_of(painted(font, "í")).patches() == 2
}

test "an i keeps its dot if its accent goes below, and two accents are both seen" {
  (text, pieces) = each(("į", 3), ("ị", 2), ("ế", 3))  // The dot below is left off.
  expect ink_of(painted(Font(25), text)).patches() == pieces
}

test "every accented Latin letter shows all its upper parts, inside its box" {
  font = Font(each(8, 13, 25, 40))
  for code in 0xc0..0x1f00 {
    letter = "{Char.of(u32(code)) else panic("it's below the surrogates")}"
    parts = unicode.nfd(letter).char_list()
    if parts[0] is not 'a'..='z' | 'A'..='Z' { continue }

    var base = unknown, above = List<Ink>()
    _ = font.set(letter, (id, x, y) => {
      var out = List<Shape>()
      font.paint(id, x, y, 0, edit out)
      expect shapes.bounds_of(out).reach(:north) <= (font.ascent(letter) + 1) * pixel
      if not is_accent(glyphs[id].char) { base = glyphs[id].char }
      if y < 0 { above.push(ink_of(out)) }
    })

    expect (letter, base)
      == (letter, if parts[0] == 'i' and above.size > 0 { 'ı' } else { parts[0] })
    for i in 1..above.size {
      expect (letter, above[i].touches(above[i - 1])) == (letter, false)
    }
  }
}

fn reach_of(font: Font, text: Str, way: compass.Direction) -> Int {
  shapes.bounds_of(painted(font, text)).reach(way)
}

test "the mark of ģ stands above it, and that of Ģ hangs below" {
  font = Font(each(8..30))
  expect reach_of(font, "ģ", :north) > reach_of(font, "g", :north)
  expect ink_of(painted(font, "ģ")).patches() == 2 and painted(font, "ģ") != painted(font, "ǵ")
  for spelling in ["g\u{326}", "g\u{327}"] { expect painted(font, spelling) == painted(font, "ģ") }
  expect reach_of(font, "Ģ", :north) == reach_of(font, "G", :north)
  expect reach_of(font, "Ģ", :south) > reach_of(font, "G", :south)
}

test "each accent of a Latin letter stands out at least a pixel above or below it" {
  font = Font(each(8, 13, 25, 40))
  for code in 0xc0..0x1f00 {
    letter = "{Char.of(u32(code)) else panic("it's below the surrogates")}"
    if unicode.nfd(letter).char_list()[0] is not 'a'..='z' | 'A'..='Z' { continue }

    var parts = List<Octagon>()
    _ = font.set(letter, (id, x, y) => {
      var out = List<Shape>()
      font.paint(id, x, y, 0, edit out)
      parts.push(shapes.bounds_of(out))
    })

    for accent in parts[1..] {
      beyond = max(
        accent.reach(:north) - parts[0].reach(:north),
        accent.reach(:south) - parts[0].reach(:south),
      )
      expect (letter, beyond >= pixel) == (letter, true)
    }
  }
}
