// A set of cells, with the few operations that it takes to outline a photograph.
import ../picture { Rect }

pub type Cell = (Int, Int)

// Only cells inside `window` can be in the set.
pub type Mask { pub readonly window: Rect, cells: List<Bool> }

pub fn Mask.new(window: Rect, is_in: fn(Int, Int) -> Bool) -> Mask {
  var cells = List<Bool>()
  cells.reserve(window.width() * window.height())
  for y in window.top..window.bottom {
    for x in window.left..window.right { cells.push(is_in(x, y)) }
  }

  Mask { window, cells }
}

pub fn Mask.has(self, x: Int, y: Int) -> Bool { @window.has(x, y) and @cells[@window.index(x, y)] }

pub fn Mask.count_in(self, cells: [Cell]) -> Int { cells.count(((x, y)) => @has(x, y)) }

pub fn Mask.size(self) -> Int { @cells.count(is_in => is_in) }

pub fn Mask.intersection(self, other: Mask) -> Mask { @combined(other, (a, b) => a & b) }
pub fn Mask.union(self, other: Mask) -> Mask { @combined(other, (a, b) => a | b) }
pub fn Mask.without(self, other: Mask) -> Mask { @combined(other, (a, b) => a & (not b)) }

fn Mask.combined(self, other: Mask, combine: fn(Bool, Bool) -> Bool) -> Mask {
  require other.window == @window

  theirs = other.cells[..@cells.size]
  Mask { window: @window, cells: List.filled_by(@cells.size, i => combine(@cells[i], theirs[i])) }
}

pub fn Mask.retain(edit self, keep: fn(Int, Int) -> Bool) {
  for y in @window.top..@window.bottom {
    for x in @window.left..@window.right {
      at = @window.index(x, y)
      if @cells[at] { @cells[at] = keep(x, y) }
    }
  }
}

// Adds each cell that touches the set, even at a corner.
pub fn Mask.grown(self) -> Mask { @crowded(1) }

// The cells for which at least `count` of the 3 by 3 cells around them are in the set.
pub fn Mask.crowded(self, count: u8) -> Mask {
  width = @window.width()
  var cells = List<Bool>(), columns = List.filled(width + 2, u8(0))
  for y in 0..@window.height() {
    columns.fill(0)
    for near in max(y - 1, 0)..min(y + 2, @window.height()) {
      row = @cells[near * width..][..width]
      for x in 0..width { columns[x + 1] = columns[x + 1] +% u8(row[x]) }
    }

    for x in 0..width {
      cells.push(columns[x] +% columns[x + 1] +% columns[x + 2] >= count)
    }
  }

  Mask { window: @window, cells }
}

// Splits the set into parts whose cells touch.
pub fn Mask.parts(self) -> List<List<Cell>> {
  var unseen = copy self, parts = List<List<Cell>>()
  @each_cell((x, y) => {
    if unseen.has(x, y) { parts.push(unseen.remove_part((x, y))) }
  })

  parts
}

pub fn Mask.parts_where(self, keep: fn([Cell]) -> Bool) -> Mask {
  var kept = Mask(@window, (_, _) => false)
  for part in @parts() {
    if not keep(part) { continue }
    for (x, y) in part { kept.cells[@window.index(x, y)] = true }
  }

  kept
}

// Removes and returns the cell and all that a chain of touching cells connects to it.
fn Mask.remove_part(edit self, start: Cell) -> List<Cell> {
  var part: List<Cell> = [start], done = 0
  @cells[@window.index(start.0, start.1)] = false
  while done < part.size {
    (x, y) = part[done]
    done += 1
    for near_y in max(y - 1, @window.top)..min(y + 2, @window.bottom) {
      for near_x in max(x - 1, @window.left)..min(x + 2, @window.right) {
        if replace(edit @cells[@window.index(near_x, near_y)], false) {
          part.push((near_x, near_y))
        }
      }
    }
  }

  part
}

// The cells that have the set on both sides of them, in their row or in their column.
pub fn Mask.spanned(self) -> Mask {
  Rect { left, top, right, bottom } = @window
  var rows = List.filled(bottom - top, (right, left))
  var columns = List.filled(right - left, (bottom, top))
  @each_cell((x, y) => {
    rows[y - top] = (min(rows[y - top].0, x), x + 1)
    columns[x - left] = (min(columns[x - left].0, y), y + 1)
  })

  Mask(@window, (x, y) => {
    rows[y - top].0 <= x < rows[y - top].1 or columns[x - left].0 <= y < columns[x - left].1
  })
}

// The smallest rectangle around the set, or none if it's empty.
pub fn Mask.bounds(self) -> Rect? {
  var left = @window.right, top = @window.bottom, right = @window.left, bottom = @window.top
  @each_cell((x, y) => {
    (left, top, right, bottom) = (min(left, x), min(top, y), max(right, x + 1), y + 1)
  })

  if left < right { Rect { left, top, right, bottom } } else { none }
}

// The cell of the set that's in `area` and nearest to its center.
pub fn Mask.nearest_in(self, area: Rect) -> Cell? {
  var found = List<Cell>()
  Mask(area, (x, y) => @has(x, y)).each_cell((x, y) => found.push((x, y)))
  found.min_by(((x, y)) => {
    (2 * x + 1 - area.left - area.right).abs() + (2 * y + 1 - area.top - area.bottom).abs()
  })
}

// Visits the cells row by row.
pub fn Mask.each_cell(self, visit: fn(Int, Int)) {
  for y in @window.top..@window.bottom {
    for x, is_in in @cells[@window.index(@window.left, y)..][..@window.width()] {
      if is_in { visit(@window.left + x, y) }
    }
  }
}
