// The vector loops that compare a row of cells with four shifted copies of itself.
//
// No sum here can wrap, since each pixel of a cell adds at most 255 * 255.
import cpu/simd512
import ./evidence { CellTotals }
import ./kernel { Blend, weight_bits }
import ./lanes { Sums, lanes, zeros }
import ./picture { Picture, Rect }

// The five squared differences of `CellTotals`, and the darkest tone.
const measures = 6
const darkest_measure = 5

// Tones are scaled up so that a weighted sum's whole part is its upper 16 bits.
const scale_bits = 16 - weight_bits

// A position in a strip. A page's rows are below 2^31 pixels, and a strip has few of them.
type Offset = Int where 0 <= it < 1 << 40

// Scratch space, which is used for one row of cells after another. Its rows are padded, so that
// whole vectors can be read from any column.
pub type Strip {
  size: Offset,
  width: Offset,
  margin: Size,
  layout: Layout,
  tones: List<i16>,    // with a margin all around
  columns: List<i32>,  // a row for each measure, with what each column of pixels comes to
  leeways: List<i32>,  // of a cell that would begin at each column
  darkests: List<i32>,
}

// Where a pixel and its four copies are read from, counting from the corner of its margin. Two rows
// of a vector's pixels take `span` tones in all.
type Layout { stride: Offset, span: Offset, here: Offset, starts: [Offset; 4], shifts: [Blend; 4] }

// `size` is a cell's side, and `shifts` make the copies that are ahead, behind, left and right.
pub fn Strip.new(size: Size, pixels_across: Size, shifts: [Blend; 4]) -> Strip {
  margin = shifts.map(shift => shift.reach()).max() else panic("no shifts")
  width = pixels_across.round_up(2 * lanes)
  stride = (width + 2 * margin + 2).round_up(2 * lanes)
  here = margin * stride + margin
  var starts: [Offset; 4] = [0; 4]
  for i, shift in shifts { starts[i] = here + shift.y * stride + shift.x }
  span = 2 * here + stride + 2 * lanes
  Strip {
    size,
    width,
    margin,
    layout: Layout { stride, span, here, starts, shifts },
    tones: List.filled(stride * (size + 2 * margin + 1), i16(0)),
    columns: List.filled(measures * (width + size), i32(0)),
    leeways: List.filled(width, i32(0)),
    darkests: List.filled(width, i32(0)),
  }
}

// `cells` has the pixels of a row of cells.
pub fn Strip.measure(edit self, gray: Picture, cells: Rect) {
  area = cells.grown(@margin)
  if gray.bounds().contains(area) {
    widen(gray, area, @layout.stride, edit @tones)
  } else {
    var mirrored = List.filled(area.width() * area.height(), u8(0))
    gray.copy_block(area, area.width(), edit mirrored)
    origin = Rect { left: 0, top: 0, right: area.width(), bottom: area.height() }
    widen(Picture.at(origin, 1, mirrored), origin, @layout.stride, edit @tones)
  }

  measure_columns(@tones, @layout, @size, @width, edit @columns)
  judge(@columns, @size, edit @leeways, edit @darkests)
}

pub inline fn Strip.darkest(self, cell: Int) -> Int { @darkests[cell * @size] }

pub inline fn Strip.is_dotted(self, cell: Int) -> Bool {
  leeway = @leeways[cell * @size]
  if leeway == 0 { @is_just_dotted(cell) } else { leeway > 0 }
}

fn Strip.is_just_dotted(self, cell: Int) -> Bool {
  totals_of(i32(@size * @size), measure => {
    i32(@columns[measure * (@width + @size) + cell * @size..][..@size].sum())
  }).repeats_both_ways()
}

inline fn totals_of(pixels: i32, sum: fn(Int) -> i32) -> CellTotals {
  CellTotals { on_dots: (sum(0), sum(1)), halfway: (sum(2), sum(3), sum(4)), pixels }
}

simd fn widen(gray: Picture, area: Rect, stride: Size, edit tones: [i16]) {
  simd512.enable()
  for y in area.top..area.bottom {
    bytes = gray.run(y, area.left, area.right)
    edit row = tones[(y - area.top) * stride..][..bytes.size]
    for x in 0..bytes.size { row[x] = i16(bytes[x]) << scale_bits }
  }
}

inline fn Layout.is_in_span(self) -> Bool {
  last = @span - 2 * @stride - 2 * lanes
  @here + @stride + 2 * lanes <= @span
    and @starts[0] <= last
    and @starts[1] <= last
    and @starts[2] <= last
    and @starts[3] <= last
}

simd fn measure_columns(
  tones: [i16],
  layout: Layout,
  size: Offset,
  width: Offset,
  edit out: [i32],
) {
  require layout.is_in_span()

  // A 32-bit lane covers two 16-bit tones, so even and odd columns are measured separately.
  simd512.enable()
  for x in 0..width by 2 * lanes {
    even = measure_every_other(tones[x..], layout, size)
    odd = measure_every_other(tones[x + 1..], layout, size)
    for measure in 0..measures {
      edit row = out[measure * (width + size) + x..][..2 * lanes]
      for k in 0..lanes {
        (row[2 * k], row[2 * k + 1]) = (even[measure][k], odd[measure][k])
      }
    }
  }
}

// A pixel and the one below it, for each of 16 columns.
type TwoRows = [i16; 2 * lanes]

inline fn measure_every_other(tones: [i16], layout: Layout, height: Size) -> [Sums; measures] {
  require layout.is_in_span()

  var sums = [zeros; measures], darkest = [i16(255); 2 * lanes]
  var rest = tones, rows_left = height
  while rows_left >= 2 {
    measure_rows(rest[..layout.span], layout, true, edit sums, edit darkest)
    rest = rest[2 * layout.stride..]
    rows_left -= 2
  }

  if rows_left == 1 {
    measure_rows(rest[..layout.span], layout, false, edit sums, edit darkest)
  }

  for k in 0..lanes {
    sums[darkest_measure][k] = min(i32(darkest[2 * k]), i32(darkest[2 * k + 1]))
  }

  sums
}

// Without a second row, every copy has white paper in its place.
inline fn measure_rows(
  tones: [i16],
  layout: Layout,
  has_second: Bool,
  edit sums: [Sums; measures],
  edit darkest: TwoRows,
) {
  require tones.size == layout.span, layout.is_in_span()

  ahead = shifted(tones[layout.starts[0]..], layout.stride, layout.shifts[0], has_second)
  behind = shifted(tones[layout.starts[1]..], layout.stride, layout.shifts[1], has_second)
  left = shifted(tones[layout.starts[2]..], layout.stride, layout.shifts[2], has_second)
  right = shifted(tones[layout.starts[3]..], layout.stride, layout.shifts[3], has_second)

  var here = [i16(0); 2 * lanes]
  (first, second) = (tones[layout.here..], tones[layout.here + layout.stride..])
  for k in 0..lanes {
    here[2 * k] = first[2 * k]
    here[2 * k + 1] = if has_second { second[2 * k] } else { 255 << scale_bits }
  }

  for k in 0..2 * lanes { here[k] >>= scale_bits }
  for k in 0..2 * lanes { darkest[k] = min(darkest[k], here[k]) }
  add_squares(edit sums[0], ahead, behind)
  add_squares(edit sums[1], left, right)
  add_squares(edit sums[2], here, ahead)
  add_squares(edit sums[3], here, left)
  add_squares(edit sums[4], ahead, left)
}

inline fn shifted(tones: [i16], stride: Offset, blend: Blend, has_second: Bool) -> TwoRows {
  require tones.size >= 2 * stride + 2 * lanes

  upper = blended(tones, tones[stride..], blend)
  lower = if has_second {
    blended(tones[stride..], tones[2 * stride..], blend)
  } else {
    [255 << 16; lanes]
  }

  var out = [i16(0); 2 * lanes]
  for k in 0..lanes {
    (out[2 * k], out[2 * k + 1]) = (i16(upper[k] >> 16), i16(lower[k] >> 16))
  }

  out
}

inline fn blended(upper: [i16], lower: [i16], blend: Blend) -> Sums {
  require upper.size >= 2 * lanes, lower.size >= 2 * lanes

  var sums = [i32(1 << 15); lanes]
  add_weighted(edit sums, upper, blend.weights[0], blend.weights[1])
  add_weighted(edit sums, lower, blend.weights[2], blend.weights[3])
  sums
}

inline fn add_weighted(edit sums: Sums, pairs: [i16], left: i16, right: i16) {
  require pairs.size >= 2 * lanes

  for k in 0..lanes {
    sums[k] = sums[k] +% (i32(pairs[2 * k]) * i32(left) +% i32(pairs[2 * k + 1]) * i32(right))
  }
}

inline fn add_squares(edit sums: Sums, a: TwoRows, b: TwoRows) {
  var differences = [i16(0); 2 * lanes]
  for k in 0..2 * lanes { differences[k] = a[k] -% b[k] }
  for k in 0..lanes {
    (upper, lower) = (i32(differences[2 * k]), i32(differences[2 * k + 1]))
    sums[k] = sums[k] +% (upper * upper +% lower * lower)
  }
}

// Judging a cell at every column takes less time than picking out the columns where cells begin.
simd fn judge(columns: [i32], size: Offset, edit leeways: [i32], edit darkests: [i32]) {
  require darkests.size == leeways.size

  simd512.enable()
  (stride, pixels) = (leeways.size + size, i32(size * size))
  for x in 0..leeways.size - lanes + 1 by lanes {
    var sums = [zeros; measures]
    sums[darkest_measure] = [255; lanes]
    (near, span) = (columns[x..], size + lanes)
    rows = [
      near[..span],
      near[stride..][..span],
      near[2 * stride..][..span],
      near[3 * stride..][..span],
      near[4 * stride..][..span],
      near[5 * stride..][..span],
    ]

    for column in 0..size {
      for measure in 0..measures {
        next = rows[measure][column..][..lanes]
        for k in 0..lanes {
          sum = sums[measure][k]
          sums[measure][k] = if measure == darkest_measure {
            min(sum, next[k])
          } else {
            sum +% next[k]
          }
        }
      }
    }

    var leeway = zeros
    for k in 0..lanes {
      leeway[k] = totals_of(pixels, measure => sums[measure][k]).leeway()
    }

    leeways[x..][..lanes].copy_from(leeway)

    darkests[x..][..lanes].copy_from(sums[darkest_measure])
  }
}
