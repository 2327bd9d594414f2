// A set of cells, with the few operations that it takes to outline a photograph.
import masks
import ./picture { Rect }

pub type Cell = (Int, Int)

// Only cells inside `window` can be in the set. Column x is bit x % 64 of a word. An empty word
// comes before each row and an empty row above and below, so every word has neighbors to look at.
pub type Mask { pub readonly window: Rect, stride: Size, words: List<u64> }
  claim @window.is_near_page()
    and @stride == @window.right.ceil_div(64) - @window.left.floor_div(64) + 1
  claim @words.size == @stride * (@window.bottom - @window.top + 2) + 1

// The cells of a row from `left` up to, but not including, `right`.
pub data Run { y: Int, left: Int, right: Int }

pub fn Run.cells(self) -> Rect { Rect { left: @left, top: @y, right: @right, bottom: @y + 1 } }

pub fn Mask.empty(window: Rect) -> Mask {
  require window.is_near_page()
  claim result.window == window

  stride = window.in_cells(64).width() + 1
  Mask { window, stride, words: List.filled(stride * (window.height() + 2) + 1, u64(0)) }
}

pub fn Mask.full(window: Rect) -> Mask {
  var mask = Mask.empty(window)
  mask.add_all(window)
  mask
}

inline fn Mask.index(self, x: Int, y: Int) -> Int {
  (y - @window.top + 1) * @stride + (x >> 6) - (@window.left >> 6) + 1
}

pub fn Mask.has(self, x: Int, y: Int) -> Bool {
  @window.has(x, y) and (@words[@index(x, y)] >> (x & 63)) & 1 == 1
}

pub fn Mask.add(edit self, run: Run) {
  require run.left == run.right or @window.has(run.left, run.y), run.right <= @window.right

  each_word(run, (x, bits) => { @words[@index(x, run.y)] |= bits })
}

pub fn Mask.add_all(edit self, area: Rect) {
  for y in area.top..area.bottom { @add(Run { y, left: area.left, right: area.right }) }
}

// `rows` has the same columns as this set.
pub fn Mask.add_rows(edit self, rows: Mask) {
  require @window.contains(rows.window), rows.window.width() == @window.width()

  start = (rows.window.top - @window.top) * @stride
  for at, word in rows.words { @words[start + at] |= word }
}

pub inline fn Mask.set_row(edit self, y: Int, is_in: fn(Int) -> Bool) {
  require @window.top <= y < @window.bottom

  var x = @window.left
  while x < @window.right {
    invariant @window == old @window and x >= @window.left

    end = min((x | 63) + 1, @window.right)
    var word: u64 = 0
    for column in x..end { word |= u64(is_in(column)) << (column & 63) }
    @words[@index(x, y)] = word
    x = end
  }
}

// Visits a column in each word that the run touches, with the run's bits in that word.
inline fn each_word(run: Run, visit: fn(Int, u64)) {
  var x = run.left
  while x < run.right {
    end = min((x | 63) + 1, run.right)
    visit(x, (u64.max_value() <<% (x & 63)) & (u64.max_value() >> (-end & 63)))
    x = end
  }
}

pub fn Mask.count_in(self, runs: [Run]) -> Int {
  var count = 0
  for run in runs {
    if not @window.has(run.left, run.y) or run.right > @window.right { panic("not in the window") }
    each_word(run, (x, bits) => { count += (@words[@index(x, run.y)] & bits).count_ones() })
  }

  count
}

pub fn is_among(cell: Cell, runs: [Run]) -> Bool {
  runs.any(run => run.y == cell.1 and run.left <= cell.0 < run.right)
}

pub fn size_of(runs: [Run]) -> Int { runs.sum(run => run.right - run.left) }

// The smallest rectangle around the runs, of which there has to be at least one.
pub fn bounds_of(runs: [Run]) -> Rect {
  var bounds = runs[0].cells()
  for run in runs { bounds = bounds.joined(run.cells()) }
  bounds
}

pub simd fn Mask.size(self) -> Int { @words.sum(word => word.count_ones()) }

// The same cells in another window, less any that are outside it.
pub fn Mask.seen_through(self, window: Rect) -> Mask {
  var mask = Mask.empty(window)
  shared = @window.within(window)
  for y in shared.top..shared.bottom {
    each_word(Run { y, left: shared.left, right: shared.right }, (x, bits) => {
      mask.words[mask.index(x, y)] = @words[@index(x, y)] & bits
    })
  }

  mask
}

pub simd fn Mask.intersection(self, other: Mask) -> Mask { @combined(other, (a, b) => a & b) }

pub simd fn Mask.union(self, other: Mask) -> Mask {
  require other.window == @window
  claim never panics

  @combined(other, (a, b) => a | b)
}

pub simd fn Mask.without(self, other: Mask) -> Mask { @combined(other, (a, b) => a & ~b) }

inline fn Mask.combined(self, other: Mask, combine: fn(u64, u64) -> u64) -> Mask {
  require other.window == @window

  theirs = other.words[..@words.size]
  words = List.filled_by(@words.size, i => combine(@words[i], theirs[i]))
  Mask { window: @window, stride: @stride, words }
}

// Removes the cells in `area` that fail the test.
pub fn Mask.retain_in(edit self, area: Rect, keep: fn(Int, Int) -> Bool) {
  @seen_through(area.within(@window)).each_cell((x, y) => {
    if not keep(x, y) { @words[@index(x, y)] ^= u64(1) << (x & 63) }
  })
}

// Adds each cell that's at most this many steps from the set. A step may be to a corner.
pub fn Mask.grown(self, by: Size = 1) -> Mask { @repeated(by, mask => mask.grown_once()) }

// Keeps the cells that have only the set's within this many steps.
pub fn Mask.shrunk(self, by: Size = 1) -> Mask { @repeated(by, mask => mask.shrunk_once()) }

inline fn Mask.repeated(self, times: Size, step: fn(Mask) -> Mask) -> Mask {
  if times == 0 { return self }

  var mask = step(self)
  for _ in 1..times { mask = step(mask) }
  mask
}

simd fn Mask.grown_once(self) -> Mask {
  @by_neighbors((above, level, below) => {
    above.0 | above.1 | level.0 | level.1 | below.0 | below.1
  })
}

simd fn Mask.shrunk_once(self) -> Mask {
  @by_neighbors((above, level, below) => {
    above.0 & above.1 & level.0 & level.1 & below.0 & below.1
  })
}

// Grows a step at a time, and only onto the cells of `limit`.
pub fn Mask.grown_through(self, limit: Mask, by: Size) -> Mask {
  @repeated(by, mask => mask.grown_once().intersection(limit))
}

// The cells for which at least four of the 3 by 3 cells around them are in the set.
pub simd fn Mask.crowded(self) -> Mask {
  @by_neighbors((above, level, below) => {
    (_, carried) = counted(above.0, level.0, below.0)
    (twos, fours) = counted(above.1, level.1, below.1)
    fours | (twos & carried)
  })
}

// How many of the set are within `reach` of each cell along both axes, row by row.
pub fn Mask.counts_near(self, reach: Size) -> List<u8> {
  require reach <= 7

  var counts = List.filled(@window.width() * @window.height(), u8(0))
  var columns = List.filled(@window.width() + 2 * reach, u8(0))
  for y in @window.top - reach..@window.bottom {
    @each_run_in(y + reach, run => {
      for x in run.left..run.right { columns[x - @window.left + reach] += 1 }
    })

    @each_run_in(y - reach - 1, run => {
      for x in run.left..run.right { columns[x - @window.left + reach] -= 1 }
    })

    if y < @window.top { continue }
    edit row = counts[@window.index(@window.left, y)..][..@window.width()]
    for dx in 0..=2 * reach {
      for x in 0..row.size { row[x] += columns[x + dx] }
    }
  }

  counts
}

// A count from 0 to 3 for each of 64 cells, as its ones and its twos.
type Counts = (u64, u64)

inline fn counted(a: u64, b: u64, c: u64) -> Counts { (a ^ b ^ c, (a & b) | (c & (a ^ b))) }

// `rule` gets the counts of the three cells above, level with and below each cell.
inline fn Mask.by_neighbors(self, rule: fn(Counts, Counts, Counts) -> u64) -> Mask {
  var mask = Mask.empty(@window)
  if @window.height() == 0 { return mask }

  count = @stride * @window.height() - 1
  above = @words[..count + 2]
  level = @words[@stride..][..count + 2]
  below = @words[2 * @stride..][..count + 2]
  edit out = mask.words[@stride + 1..][..count]
  for i in 0..count {
    out[i] = rule(across(above, i), across(level, i), across(below, i))
  }

  // The rule may have set cells just outside the window.
  (left, right) = (@window.left, @window.right)
  for y in @window.top..@window.bottom {
    mask.words[@index(left - 1, y)] &= ~(u64(1) << ((left - 1) & 63))
    mask.words[@index(right, y)] &= ~(u64(1) << (right & 63))
  }

  mask
}

inline fn across(words: [u64], i: Size) -> Counts {
  require i + 2 < words.size

  word = words[i + 1]
  counted((word <<% 1) | (words[i] >> 63), word, (word >> 1) | (words[i + 2] <<% 63))
}

// Splits the set into parts whose cells touch, and keeps the parts that pass the test.
pub fn Mask.parts_where(self, keep: fn([Run]) -> Bool) -> Mask {
  var kept = Mask.empty(@window)
  @each_part(part => {
    if keep(part) {
      for run in part { kept.add(run) }
    }
  })

  kept
}

pub fn Mask.each_part(self, visit: fn([Run])) {
  var runs = List<Run>()
  for y in @window.top..@window.bottom { @each_run_in(y, run => runs.push(run)) }

  // Each run is linked to the next one in its part, or to 0 if it's the last.
  firsts = first_runs(runs)
  var next = List.filled(runs.size, 0)
  for at, first in reverse firsts {
    if first != at { next[at] = replace(edit next[first], at) }
  }

  var part = List<Run>()
  for start, first in firsts {
    if first != start { continue }
    part.clear()
    var at = start
    loop {
      part.push(runs[at])
      at = next[at]
      if at == 0 { break }
    }

    visit(part)
  }
}

// For each run, the first one that a chain of touching runs connects it to.
fn first_runs(runs: [Run]) -> List<Int> {
  var earlier = List.filled_by(runs.size, at => at), start = 0
  for at, run in runs {
    while (runs[start].y, runs[start].right) < (run.y - 1, run.left) { start += 1 }
    for above in start..at {
      if runs[above].y == run.y or runs[above].left > run.right { break }
      (a, b) = (follow(edit earlier, above), follow(edit earlier, at))
      earlier[max(a, b)] = min(a, b)
    }
  }

  for at in 0..earlier.size { earlier[at] = earlier[earlier[at]] }
  earlier
}

// Follows links to their end, and shortens them on the way.
fn follow(edit links: [Int], start: Int) -> Int {
  var at = start
  while links[at] != at {
    links[at] = links[links[at]]
    at = links[at]
  }

  at
}

// The cells that have the set on both sides of them, in their row or in their column.
pub fn Mask.spanned(self) -> Mask {
  var spans = copy self, below = copy self
  for i in @stride..@words.size - @stride { spans.words[i] |= spans.words[i - @stride] }
  for i in reverse @stride..@words.size - @stride { below.words[i] |= below.words[i + @stride] }

  spans = spans.intersection(below)
  for y in @window.top..@window.bottom {
    if @extent_in(y) is some(run) { spans.add(run) }
  }

  spans
}

// From the first cell in a row to the last.
fn Mask.extent_in(self, y: Int) -> Run? {
  row = @words[@index(@window.left, y)..][..@stride - 1]
  (first, last) =
    (try row.find_where(word => word != 0), try row.find_last_where(word => word != 0))
  start = @window.left & ~63
  left = start + 64 * first + row[first].trailing_zeros()
  Run { y, left, right: start + 64 * last + row[last].bit_width() }
}

// The smallest rectangle around the set, or none if it's empty.
pub fn Mask.bounds(self) -> Rect? {
  var left = @window.right, top = @window.bottom, right = @window.left, bottom = @window.top
  for y in @window.top..@window.bottom {
    run = @extent_in(y) else continue
    (left, top, right, bottom) = (min(left, run.left), min(top, y), max(right, run.right), y + 1)
  }

  if left < right { Rect { left, top, right, bottom } } else { none }
}

// The cell of the set that's in `area` and nearest to its center.
pub fn Mask.nearest_in(self, area: Rect) -> Cell? {
  var found = List<Cell>()
  @seen_through(area).each_cell((x, y) => found.push((x, y)))
  found.min_by(((x, y)) => {
    (2 * x + 1 - area.left - area.right).abs() + (2 * y + 1 - area.top - area.bottom).abs()
  })
}

// Visits the cells row by row.
pub fn Mask.each_cell(self, visit: fn(Int, Int)) {
  for y in @window.top..@window.bottom {
    @each_run_in(y, run => {
      for x in run.left..run.right { visit(x, y) }
    })
  }
}

// Visits the set's pixels in `area`, as a rectangle for each run of cells that are `size` wide.
pub fn Mask.each_rect_in(self, area: Rect, size: Size, visit: fn(Rect)) {
  cells = area.in_cells(size)
  for y in cells.top..cells.bottom {
    @each_run_in(y, run => {
      pixels = run.cells().scaled(size)
      if pixels.overlaps(area) { visit(pixels.within(area)) }
    })
  }
}

// Visits the unbroken runs of a row from the left. A row outside the window has none.
pub inline fn Mask.each_run_in(self, y: Int, visit: fn(Run)) {
  if not (@window.top <= y < @window.bottom) { return }

  // The empty word after the row ends its last run.
  var left = 0, carried: u64 = 0
  for i, word in @words[@index(@window.left, y)..][..@stride] {
    var changes = word ^ ((word <<% 1) | carried)
    carried = word >> 63
    while changes != 0 {
      bit = masks.first_set_bit(changes)
      changes = masks.clear_first_set_bit(changes)
      x = (@window.left & ~63) + 64 * i + bit
      if (word >> bit) & 1 == 1 { left = x } else { visit(Run { y, left, right: x }) }
    }
  }
}
