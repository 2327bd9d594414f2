// The vector loops that compare a row of cells with four shifted copies of itself.
//
// The claims show that no sum here wraps, since each pixel of a cell adds at most 255 * 255.
import cpu/simd512
import ./evidence { CellTotals, max_square }
import ./kernel { Blend, weight_bits }
import ./lanes { Sums, lanes, zeros }
import ./picture { Picture, Rect, is_on_a_page }
import ./screen { max_step }

// The five squared differences of `CellTotals`, and the darkest tone.
const measures = 6
const darkest_measure = 5

// Tones are scaled up so that a weighted sum's whole part is its upper 16 bits.
const scale_bits = 16 - weight_bits

// A position in a strip. A page's rows are below 2^31 pixels, and a strip has few of them.
type Offset = Int where 0 <= it < 1 << 40

// With its margins, a strip has to be narrow enough to be a picture.
pub const max_across = (1 << 31) - 128

// A cell's side in pixels.
pub type CellSize = Int where 1 <= it <= max_step

// Scratch space, which is used for one row of cells after another. Its rows are padded, so that
// whole vectors can be read from any column.
pub type Strip {
  pub readonly size: CellSize,
  pub readonly width: Offset,
  margin: Size,
  layout: Layout,
  tones: List<i16>,    // with a margin all around
  columns: List<i32>,  // a row for each measure, with what each column of pixels comes to
  leeways: List<i32>,  // of a cell that would begin at each column
  darkests: List<i32>,
}
  claim @layout.is_in_span()
    and 1 <= @margin <= 51
    and @width <= 1 << 33
    and @darkests.size == @width
  claim @width % (2 * lanes) == 0 and @width + 2 * @margin + 2 <= @layout.stride <= 1 << 34
  claim @layout.span == (2 * @margin + 1) * @layout.stride + 2 * @margin + 2 * lanes
  claim @tones.size == @layout.stride * (@size + 2 * @margin + 1)
  claim are_tones(@tones) and are_totals(@columns, @size)
  claim @leeways.size == @width and @columns.size == measures * (@width + @size)
  claim every x, leeway in @leeways {
    leeway == 0 or is_leeway_at(leeway, @columns, @width, @size, x)
  }

spec fn are_tones(tones: [i16]) -> Bool {
  every tone in tones { 0 <= tone <= 255 << scale_bits }
}

// Whether each could be a sum over this many pixels.
spec fn are_totals(totals: [i32], pixels: Int) -> Bool {
  every total in totals { 0 <= total <= pixels * max_square }
}

spec fn run_total(columns: [i32], start: Int, count: Int) -> Int {
  if count <= 0 { return 0 }
  run_total(columns, start, count - 1) + (columns.get(start + count - 1) else 0)
}

// What a measure comes to, over the cell that begins at column `x`.
spec fn total_at(columns: [i32], width: Int, size: Int, measure: Int, x: Int) -> Int {
  run_total(columns, measure * (width + size) + x, size)
}

spec fn is_leeway_at(leeway: Int, columns: [i32], width: Int, size: Int, x: Int) -> Bool {
  opaque

  any cell: CellTotals {
    is_cell_at(cell, columns, width, size, x) and leeway == cell.exact_leeway()
  }
}

spec fn is_cell_at(cell: CellTotals, columns: [i32], width: Int, size: Int, x: Int) -> Bool {
  cell.is_in_range()
    and cell.pixels == size * size
    and cell.on_dots.0 == total_at(columns, width, size, 0, x)
    and cell.on_dots.1 == total_at(columns, width, size, 1, x)
    and cell.halfway.0 == total_at(columns, width, size, 2, x)
    and cell.halfway.1 == total_at(columns, width, size, 3, x)
    and cell.halfway.2 == total_at(columns, width, size, 4, x)
}

// Where a pixel and its four copies are read from, counting from the corner of its margin. Two rows
// of a vector's pixels take `span` tones in all.
type Layout { stride: Offset, span: Offset, here: Offset, starts: [Offset; 4], shifts: [Blend; 4] }

// `size` is a cell's side, and `shifts` make the copies that are ahead, behind, left and right.
pub fn Strip.new(size: CellSize, pixels_across: Size, shifts: [Blend; 4]) -> Strip {
  require pixels_across <= 1 << 32
  claim never panics
  claim result.size == size and result.width >= pixels_across

  margin = shifts.map(shift => shift.reach()).max() else panic("no shifts")
  width = pixels_across.round_up(2 * lanes)
  stride = (width + 2 * margin + 2).round_up(2 * lanes)
  here = margin * stride + margin
  var starts: [Offset; 4] = [0; 4]
  for i, shift in shifts { starts[i] = here + shift.y * stride + shift.x }
  span = 2 * here + stride + 2 * lanes
  Strip {
    size,
    width,
    margin,
    layout: Layout { stride, span, here, starts, shifts },
    tones: List.filled(stride * (size + 2 * margin + 1), i16(0)),
    columns: List.filled(measures * (width + size), i32(0)),
    leeways: List.filled(width, i32(0)),
    darkests: List.filled(width, i32(0)),
  }
}

// `cells` has the pixels of a row of cells.
pub fn Strip.measure(edit self, gray: Picture, cells: Rect) {
  require gray.channels == 1, is_on_a_page(cells), cells.height() == @size, cells.width() <= @width
  require cells.width() <= max_across
  claim never panics
  claim @size == old @size and @width == old @width

  area = cells.grown(@margin)
  if gray.bounds().contains(area) {
    widen(gray, area, @layout.stride, edit @tones)
  } else {
    var mirrored = List.filled(area.width() * area.height(), u8(0))
    gray.copy_block(area, area.width(), edit mirrored)
    origin = Rect { left: 0, top: 0, right: area.width(), bottom: area.height() }
    widen(Picture.at(origin, 1, mirrored), origin, @layout.stride, edit @tones)
  }

  measure_columns(@tones, @layout, @size, @width, edit @columns)
  judge(@columns, @size, edit @leeways, edit @darkests)
}

pub inline fn Strip.darkest(self, cell: Int) -> Int {
  require 0 <= cell * @size < @width
  claim never panics

  @darkests[cell * @size]
}

pub inline fn Strip.is_dotted(self, cell: Int) -> Bool {
  require 0 <= cell * @size < @width
  claim never panics

  // A cell is dotted just when its totals pass the rule, in the form that tiles use.
  claim result == @totals(cell).repeats_both_ways()
  claim if result { @totals(cell).is_clear_both_ways() }

  leeway = @leeways[cell * @size]
  prove every totals: CellTotals {
    if is_cell_at(totals, @columns, @width, @size, cell * @size) {
      (leeway == 0 or totals.repeats_both_ways() == (leeway > 0))
        and (totals.is_clear_both_ways() or not totals.repeats_both_ways())
    }
  } by {
    unfold is_leeway_at(leeway, @columns, @width, @size, cell * @size)
    evidence.leeway_is_the_rule(totals)
  }

  if leeway == 0 { @totals(cell).repeats_both_ways() } else { leeway > 0 }
}

fn Strip.totals(self, cell: Int) -> CellTotals {
  require 0 <= cell * @size < @width
  claim never panics
  claim is_cell_at(result, @columns, @width, @size, cell * @size)

  totals_of(i32(@size * @size), measure => @total(measure, cell * @size))
}

fn Strip.total(self, measure: Int, x: Int) -> i32 {
  require 0 <= measure < measures, 0 <= x < @width
  claim never panics
  claim result == total_at(@columns, @width, @size, measure, x)
  claim 0 <= result <= @size * @size * max_square

  var sum = 0
  for column in 0..@size {
    invariant sum == run_total(@columns, measure * (@width + @size) + x, column)
    invariant 0 <= sum <= column * @size * max_square

    sum += @columns[measure * (@width + @size) + x + column]
  }

  i32(sum)
}

inline fn totals_of(pixels: i32, sum: fn(Int) -> i32) -> CellTotals {
  CellTotals { on_dots: (sum(0), sum(1)), halfway: (sum(2), sum(3), sum(4)), pixels }
}

simd fn widen(gray: Picture, area: Rect, stride: Size, edit tones: [i16]) {
  proved require are_tones(tones), gray.channels == 1, gray.bounds().contains(area)
  proved require area.width() <= stride, area.height() * stride <= tones.size
  claim never panics
  claim are_tones(tones)

  simd512.enable()
  for y in area.top..area.bottom {
    bytes = gray.run(y, area.left, area.right)
    edit row = tones[(y - area.top) * stride..][..bytes.size]
    for x in 0..bytes.size { row[x] = i16(bytes[x]) << scale_bits }
  }
}

inline fn Layout.is_in_span(self) -> Bool {
  last = @span - 2 * @stride - 2 * lanes
  @here + @stride + 2 * lanes <= @span
    and @starts[0] <= last
    and @starts[1] <= last
    and @starts[2] <= last
    and @starts[3] <= last
}

simd fn measure_columns(
  tones: [i16],
  layout: Layout,
  size: CellSize,
  width: Offset,
  edit out: [i32],
) {
  require layout.is_in_span()
  proved require are_tones(tones), are_totals(out, size)
  proved require width % (2 * lanes) == 0, out.size == measures * (width + size)
  proved require width == 0
    or width - 2 * lanes + 1 + (size - 1) * layout.stride + layout.span <= tones.size
  claim never panics
  claim are_totals(out, size)

  // A 32-bit lane covers two 16-bit tones, so even and odd columns are measured separately.
  simd512.enable()
  for x in 0..width by 2 * lanes {
    even = measure_every_other(tones[x..], layout, size)
    odd = measure_every_other(tones[x + 1..], layout, size)
    for measure in 0..measures {
      edit row = out[measure * (width + size) + x..][..2 * lanes]
      for k in 0..lanes {
        (row[2 * k], row[2 * k + 1]) = (even[measure][k], odd[measure][k])
      }
    }
  }
}

// A pixel and the one below it, for each of 16 columns.
type TwoRows = [i16; 2 * lanes]

spec fn are_bytes(tones: [i16]) -> Bool {
  every tone in tones { 0 <= tone <= 255 }
}

spec fn are_rows(rows: TwoRows, has_second: Bool) -> Bool {
  are_bytes(rows) and (has_second or every k in 0..lanes { rows[2 * k + 1] == 255 })
}

inline fn measure_every_other(tones: [i16], layout: Layout, height: CellSize) -> [Sums; measures] {
  require layout.is_in_span()
  proved require are_tones(tones)
  proved require (height - 1) * layout.stride + layout.span <= tones.size
  claim never panics
  claim every sums in result { are_totals(sums, height) }

  var sums = [zeros; measures], darkest = [i16(255); 2 * lanes]
  var rest = tones, rows_left: Int = height
  while rows_left >= 2 {
    invariant 0 <= rows_left <= height and are_tones(rest) and are_bytes(darkest)
    invariant rest.size == tones.size - (height - rows_left) * layout.stride

    measure_rows(
      rest[..layout.span],
      layout,
      true,
      edit sums,
      edit darkest,
      proof_only(height - rows_left),
    )
    rest = rest[2 * layout.stride..]
    rows_left -= 2
  }

  if rows_left == 1 {
    measure_rows(
      rest[..layout.span],
      layout,
      false,
      edit sums,
      edit darkest,
      proof_only(height - 1),
    )
  }

  for k in 0..lanes {
    sums[darkest_measure][k] = min(i32(darkest[2 * k]), i32(darkest[2 * k + 1]))
  }

  sums
}

// Without a second row, every copy has white paper in its place.
inline fn measure_rows(
  tones: [i16],
  layout: Layout,
  has_second: Bool,
  edit sums: [Sums; measures],
  edit darkest: TwoRows,
  _rows_done: ProofOnly<Int>,
) {
  require tones.size == layout.span, layout.is_in_span()
  proved require are_tones(tones), are_bytes(darkest), 0 <= _rows_done <= max_step
  proved require every each in sums { are_totals(each, _rows_done) }
  claim are_bytes(darkest)
  claim every each in sums {
    are_totals(each, _rows_done + if has_second { 2 } else { 1 })
  }

  ahead = shifted(tones[layout.starts[0]..], layout.stride, layout.shifts[0], has_second)
  behind = shifted(tones[layout.starts[1]..], layout.stride, layout.shifts[1], has_second)
  left = shifted(tones[layout.starts[2]..], layout.stride, layout.shifts[2], has_second)
  right = shifted(tones[layout.starts[3]..], layout.stride, layout.shifts[3], has_second)

  var here = [i16(0); 2 * lanes]
  (first, second) = (tones[layout.here..], tones[layout.here + layout.stride..])
  for k in 0..lanes {
    here[2 * k] = first[2 * k]
    here[2 * k + 1] = if has_second { second[2 * k] } else { 255 << scale_bits }
  }

  for k in 0..2 * lanes { here[k] >>= scale_bits }
  for k in 0..2 * lanes { darkest[k] = min(darkest[k], here[k]) }
  prove are_rows(here, has_second)
  add_squares(edit sums[0], ahead, behind)
  add_squares(edit sums[1], left, right)
  add_squares(edit sums[2], here, ahead)
  add_squares(edit sums[3], here, left)
  add_squares(edit sums[4], ahead, left)
}

inline fn shifted(tones: [i16], stride: Offset, blend: Blend, has_second: Bool) -> TwoRows {
  require tones.size >= 2 * stride + 2 * lanes
  proved require are_tones(tones)
  claim are_rows(result, has_second)

  upper = blended(tones, tones[stride..], blend)
  lower = if has_second {
    blended(tones[stride..], tones[2 * stride..], blend)
  } else {
    [255 << 16; lanes]
  }

  var out = [i16(0); 2 * lanes]
  for k in 0..lanes {
    (out[2 * k], out[2 * k + 1]) = (i16(upper[k] >> 16), i16(lower[k] >> 16))
  }

  out
}

inline fn blended(upper: [i16], lower: [i16], blend: Blend) -> Sums {
  require upper.size >= 2 * lanes, lower.size >= 2 * lanes
  proved require are_tones(upper), are_tones(lower)
  claim every sum in result { 0 <= sum < 256 << 16 }

  var sums = [i32(1 << 15); lanes]
  add_weighted(edit sums, upper, blend.weights[0], blend.weights[1])
  add_weighted(edit sums, lower, blend.weights[2], blend.weights[3])
  sums
}

inline fn add_weighted(edit sums: Sums, pairs: [i16], left: i16, right: i16) {
  require pairs.size >= 2 * lanes
  proved require are_tones(pairs), left >= 0, right >= 0
  proved require every sum in sums { 0 <= sum < 1 << 30 }
  claim every k in 0..lanes {
    0 <= sums[k] - (old sums)[k] <= (255 << scale_bits) * (left + right)
  }

  for k in 0..lanes {
    sums[k] = sums[k] +% (i32(pairs[2 * k]) * i32(left) +% i32(pairs[2 * k + 1]) * i32(right))
  }
}

inline fn add_squares(edit sums: Sums, a: TwoRows, b: TwoRows) {
  proved require are_bytes(a), are_bytes(b), every sum in sums { 0 <= sum < 1 << 30 }
  claim every k in 0..lanes {
    0 <= sums[k] - (old sums)[k] <= max_square * if a[2 * k + 1] == b[2 * k + 1] { 1 } else { 2 }
  }

  var differences = [i16(0); 2 * lanes]
  for k in 0..2 * lanes { differences[k] = a[k] -% b[k] }
  for k in 0..lanes {
    (upper, lower) = (i32(differences[2 * k]), i32(differences[2 * k + 1]))
    sums[k] = sums[k] +% (upper * upper +% lower * lower)
  }
}

// Judging a cell at every column takes less time than picking out the columns where cells begin.
simd fn judge(columns: [i32], size: CellSize, edit leeways: [i32], edit darkests: [i32]) {
  require darkests.size == leeways.size
  proved require are_totals(columns, size), leeways.size % lanes == 0
  proved require columns.size == measures * (leeways.size + size)
  claim never panics
  claim every x, leeway in leeways { is_leeway_at(leeway, columns, leeways.size, size, x) }

  simd512.enable()
  (stride, pixels) = (leeways.size + size, i32(size * size))
  for block in 0..leeways.size / lanes {
    invariant every done in 0..block * lanes {
      is_leeway_at(leeways[done], columns, leeways.size, size, done)
    }

    x = block * lanes
    var sums = [zeros; measures]
    sums[darkest_measure] = [255; lanes]
    (near, span) = (columns[x..], size + lanes)
    rows = [
      near[..span],
      near[stride..][..span],
      near[2 * stride..][..span],
      near[3 * stride..][..span],
      near[4 * stride..][..span],
      near[5 * stride..][..span],
    ]

    for column in 0..size {
      invariant every measure in 0..darkest_measure {
        every k in 0..lanes {
          sums[measure][k] == run_total(columns, measure * stride + x + k, column)
            and 0 <= sums[measure][k] <= column * size * max_square
        }
      }

      add_column(rows, column, edit sums)
    }

    var leeway = zeros
    for k in 0..lanes {
      invariant every done in 0..k {
        is_leeway_at(leeway[done], columns, leeways.size, size, x + done)
      }

      cell = totals_of(pixels, measure => sums[measure][k])
      prove is_cell_at(cell, columns, leeways.size, size, x + k)
      leeway[k] = cell.leeway()
    }

    leeways[x..][..lanes].copy_from(leeway)

    darkests[x..][..lanes].copy_from(sums[darkest_measure])
  }
}

inline fn add_column(rows: [[i32]; measures], column: Size, edit sums: [Sums; measures]) {
  claim every measure in 0..darkest_measure {
    every k in 0..lanes {
      sums[measure][k] == (old sums)[measure][k] +% rows[measure][column + k]
    }
  }

  for measure in 0..measures {
    next = rows[measure][column..][..lanes]
    for k in 0..lanes {
      sum = sums[measure][k]
      sums[measure][k] = if measure == darkest_measure { min(sum, next[k]) } else { sum +% next[k] }
    }
  }
}
