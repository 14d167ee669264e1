// Files numbered things under the squares of a coarse grid, to find those near a region quickly.
//
// A region is an octagon's `reaches`, in any unit. It may go outside the grid, where the squares at
// the edge stand for everything beyond them.

data Link { item: u32, next: i32 }

pub type Grid {
  left: Int,
  top: Int,
  shift: Int where 0 <= it < 62,  // A square's side is 2 to this power.
  columns: Int,
  rows: Int,
  firsts: List<i32>,  // each square's first link, or -1
  links: List<Link> = [],
}

// A grid over a region, with at most this many squares.
pub fn Grid.new(reaches: [Int; 8], most: Int) -> Grid {
  require most >= 1

  [east, _, south, _, west, _, north, _] = reaches
  (width, height) = (max(east + west, 0), max(south + north, 0))
  var shift = 0
  while (width >> shift) + 1 > most / ((height >> shift) + 1) { shift += 1 }
  (columns, rows) = ((width >> shift) + 1, (height >> shift) + 1)
  Grid {
    left: -west,
    top: -north,
    shift,
    columns,
    rows,
    firsts: List.filled(columns * rows, i32(-1)),
  }
}

inline fn Grid.row(self, y: Int) -> Int { max(min((y - @top) >> @shift, @rows - 1), 0) }
inline fn Grid.column(self, x: Int) -> Int { max(min((x - @left) >> @shift, @columns - 1), 0) }

// The squares in a row that a region may reach into. So a diagonal is followed row by row.
inline fn Grid.squares(self, reaches: [Int; 8], row: Int) -> (Int, Int) {
  [east, south_east, south, south_west, west, north_west, north, north_east] = reaches
  top = if row == 0 { -north } else { @top + (row << @shift) }
  bottom = if row == @rows - 1 { south } else { @top + ((row + 1) << @shift) }
  left = max(-west, max(top - south_west, -bottom - north_west))
  right = min(east, min(south_east - top, north_east + bottom))
  (row * @columns + @column(left), row * @columns + @column(right))
}

inline fn Grid.rows_of(self, reaches: [Int; 8]) -> (Int, Int) {
  [_, _, south, _, _, _, north, _] = reaches
  (@row(-north), @row(south))
}

pub inline fn Grid.add(edit self, item: Int, reaches: [Int; 8]) {
  (top, bottom) = @rows_of(reaches)
  for row in top..=bottom {
    (first, last) = @squares(reaches, row)
    for square in first..=last {
      @links.push(Link { item: u32(item), next: @firsts[square] })
      @firsts[square] = i32(@links.size - 1)
    }
  }
}

// Whether any thing near a region passes a test. It may be asked about one thing several times.
pub inline fn Grid.any_near(self, reaches: [Int; 8], test: fn(Int) -> Bool) -> Bool {
  (top, bottom) = @rows_of(reaches)
  for row in top..=bottom {
    (first, last) = @squares(reaches, row)
    for square in first..=last {
      var link = @firsts[square]
      while link >= 0 {
        if test(@links[link].item) { return true }
        link = @links[link].next
      }
    }
  }

  false
}

// Calls `visit` with every thing near a region, perhaps several times.
pub inline fn Grid.each_near(self, reaches: [Int; 8], visit: fn(Int)) {
  _ = @any_near(reaches, item => {
    visit(item)
    false  // Nothing passes, so the search goes on to the end.
  })
}
