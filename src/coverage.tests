// The area that some shapes cover, whatever lies in front of them, on evenly spaced rows.
import ./compass { Octagon }
import ./plain_spans { Span, each_span }
import ./shapes { Shape }

pub data Ink { rows: Map<Int, List<Span>> }

// The units between rows, for a map of this width. That's half a pixel unless its ribbons are wide.
pub fn spacing_for(width: Int) -> Int { 128 * max(width / 8, 1) }

pub fn ink_of(shapes: [Shape], spacing: Int = 128) -> Ink {
  var rows = Map<Int, List<Span>>()
  for shape in shapes {
    for row in -shape.bounds.reach(:north) / spacing - 1
        ..=shape.bounds.reach(:south) / spacing + 1 {
      each_span(shape, spacing * row + 33, span => {
        if span.left <= span.right { rows.get_or_insert(row, []).push(span) }
      })
    }
  }

  Ink { rows }
}

pub fn ink_in(shapes: [Shape], color: u32, spacing: Int = 128) -> Ink {
  ink_of(shapes.filter(shape => shape.color == color), spacing)
}

pub fn Ink.touches(self, other: Ink) -> Bool {
  @rows.any((row, spans) => {
    others = other.rows.get(row) else return false
    spans.any(span => others.any(each => span.left <= each.right and each.left <= span.right))
  })
}

// Counts the separate patches.
pub fn Ink.patches(self) -> Int {
  var seen = Set<(Int, Int)>(), count = 0
  for first_row, spans in @rows {
    for first in 0..spans.size {
      if not seen.add((first_row, first)) { continue }
      count += 1
      var waiting: List<(Int, Int)> = [(first_row, first)]
      while waiting.pop() is some((row, index)) {
        span = @rows[row][index]
        for near in row - 1..=row + 1 {
          for i, each in @rows.get(near) else continue {
            is_joined = span.left <= each.right + 1 and each.left <= span.right + 1
            if is_joined and seen.add((near, i)) { waiting.push((near, i)) }
          }
        }
      }
    }
  }

  count
}

// Calls `visit` with the column and row of each point that a shape covers, on a square grid whose
// points are `spacing` units apart. It only goes through the part that's in a window.
pub fn each_point(shape: Shape, window: Octagon, spacing: Int, visit: fn(Int, Int)) {
  bounds = shape.bounds.within(window)
  for row in -bounds.reach(:north) / spacing - 1..=bounds.reach(:south) / spacing + 1 {
    each_span(Shape { ..shape, bounds }, spacing * row + 33, span => {
      for column in (span.left - 32).ceil_div(spacing)..=(span.right - 32).floor_div(spacing) {
        visit(column, row)
      }
    })
  }
}
