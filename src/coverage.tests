// The area that some shapes cover, whatever lies in front of them, on evenly spaced rows.
import ./plain_spans { Span, each_span }
import ./shapes { Shape }

pub data Ink { rows: Map<Int, List<Span>> }

// The units between rows, for a map of this width. That's half a pixel unless its ribbons are wide.
pub fn spacing_for(width: Int) -> Int { 128 * max(width / 8, 1) }

pub fn ink_of(shapes: [Shape], spacing: Int = 128) -> Ink {
  var rows = Map<Int, List<Span>>()
  for shape in shapes {
    for row in -shape.bounds.reach(:north) / spacing - 1
        ..=shape.bounds.reach(:south) / spacing + 1 {
      each_span(shape, spacing * row + 33, span => {
        if span.left <= span.right { rows.get_or_insert(row, []).push(span) }
      })
    }
  }

  Ink { rows }
}

pub fn ink_in(shapes: [Shape], color: u32, spacing: Int = 128) -> Ink {
  ink_of(shapes.filter(shape => shape.color == color), spacing)
}

pub fn Ink.touches(self, other: Ink) -> Bool {
  @rows.any((row, spans) => {
    others = other.rows.get(row) else return false
    spans.any(span => others.any(each => span.left <= each.right and each.left <= span.right))
  })
}

// Counts the separate patches.
pub fn Ink.patches(self) -> Int {
  var seen = Set<(Int, Int)>(), count = 0
  for first_row, spans in @rows {
    for first in 0..spans.size {
      if not seen.add((first_row, first)) { continue }
      count += 1
      var waiting: List<(Int, Int)> = [(first_row, first)]
      while waiting.pop() is some((row, index)) {
        span = @rows[row][index]
        for near in row - 1..=row + 1 {
          for i, each in @rows.get(near) else continue {
            is_joined = span.left <= each.right + 1 and each.left <= span.right + 1
            if is_joined and seen.add((near, i)) { waiting.push((near, i)) }
          }
        }
      }
    }
  }

  count
}
