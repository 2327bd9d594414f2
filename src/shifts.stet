// Compares a tile with shifted copies of itself. This is where most of the program's time goes.
//
// A squared difference is a * a + b * b - 2 * a * b. Only the last term takes a pass over the tile
// for each shift, and a processor can do 64 of its products at once if one byte of each is signed.
// So the terms are a * (a - 256), b * b and a * (b - 128).
//
// No total here can wrap, since none is above 2 * 64 * 64 * 255 * 255.
import cpu/simd512
import ./lanes { Sums, add_products, half_totals, lanes, minus, plus, transposed, zeros }
import ./picture { Picture, Rect, is_on_a_page }

pub const tile_size = 64

// The largest shift along each axis, in pixels.
pub const reach = lanes - 1
pub const shifts_across = 2 * reach + 1

// Each of the two copies moves half of the way.
pub const margin = (reach + 1) / 2
const stride = tile_size + 2 * margin

// A whole tile, or a quarter of one.
type Side = Int where it == tile_size or it == tile_size / 2

// Whether it's one of those, at a place that a page could have.
pub fn is_tile(tile: Rect) -> Bool {
  is_on_a_page(tile)
    and tile.width() == tile.height()
    and (tile.width() == tile_size or tile.width() == tile_size / 2)
}

// The tile and its margin, as they are and less 128.
type Copies { plain: List<u8>, signed: List<i8> }
  where plain.size == stride * stride and signed.size == stride * stride

// Returns the mean squared differences, with the one for (dx, dy) at [dx + reach][dy]. Opposite
// shifts compare the same pixels, so those that go up are left out.
pub simd fn compare_shifts(gray: Picture, tile: Rect) -> [[F32; lanes]; shifts_across] {
  require gray.channels == 1, is_tile(tile)
  claim never panics

  simd512.enable()
  side: Side = tile.width()
  copies = Copies(gray, tile.grown(margin))
  (firsts, seconds) = copies.own_terms(side)

  // The area is a power of two, so this divides exactly.
  scale = 1.0 / F32(side * side)
  var means = [[F32(0); lanes]; shifts_across]

  // A `for` would be unrolled, and its 31 copies would crowd the instruction cache.
  var dx = -reach
  while dx <= reach {
    from = margin - dx / 2
    products = if dx > 0 {
      copies.products(side, from, from + dx, 0)
    } else {
      copies.products(side, from, from + dx, 1)
    }

    totals = minus(plus(firsts[from], seconds[from + dx]), plus(products, products))
    for dy in 0..lanes { means[dx + reach][dy] = F32(totals[dy]) * scale }
    dx += 1
  }

  means[reach][0] = 0.0
  for x in 1..=reach { means[reach - x][0] = means[reach + x][0] }
  means
}

inline fn Copies.new(gray: Picture, area: Rect) -> Copies {
  var plain = List.filled(stride * stride, u8(0))
  if area.width() == stride and gray.bounds().contains(area) {
    // With a constant width, each row is two loads, and the processor fetches many rows at once.
    (samples, width) = (gray.samples[gray.bounds().index(area.left, area.top)..], gray.width)
    for y in 0..stride {
      plain[y * stride..][..stride].copy_from(samples[y * width..][..stride])
    }
  } else {
    gray.copy_block(area, stride, edit plain)
  }

  var signed = List.filled(stride * stride, i8(0))
  for at in 0..stride * stride { signed[at] = i8(i16(plain[at]) - 128) }
  Copies { plain, signed }
}

// Where a copy of the tile begins in the rows of `Copies`.
type Column = Int where 0 <= it <= 2 * margin

// The sum of a * (b - 128) for each downward shift from `first_dy` on.
inline fn Copies.products(self, side: Side, from: Column, to: Column, first_dy: Int) -> Sums {
  require 0 <= first_dy <= 1

  // Four rows at a time take 21 loads for 64 products, and just fit in the registers.
  var sums = [zeros; lanes]
  for step in 0..side / 4 {
    upper = @plain[4 * step * stride + from..][..(margin + 3) * stride + tile_size]
    lower = @signed[(4 * step + margin) * stride + to..][..(margin + 3) * stride + tile_size]
    for group in 0..2 {
      for y in 0..4 {
        for i in 0..8 {
          dy = 8 * group + i
          if dy < first_dy { continue }
          a = upper[(margin + y - dy / 2) * stride..]
          add_products(edit sums[dy], a, lower[(y + dy - dy / 2) * stride..])
        }
      }
    }
  }

  totals_across(sums, side)
}

// Rows are summed 64 pixels wide, of which a quarter has only the left half.
inline fn totals_across(rows: [Sums; lanes], side: Side) -> Sums {
  (left, right) = half_totals(rows)
  if side == tile_size { plus(left, right) } else { left }
}

// The sums of a * (a - 256) and of b * b, for each column that a copy can begin at, and each
// downward shift.
inline fn Copies.own_terms(self, side: Side) -> ([Sums; lanes + 1], [Sums; lanes + 1]) {
  // Lane k of these is for the copy that begins at row k + 1.
  (tones, squares) = (@window_sums(side, false), @window_sums(side, true))

  var firsts = [zeros; lanes + 1], seconds = [zeros; lanes + 1]
  for x in 0..=lanes {
    var first = zeros, second = zeros
    for k in 0..lanes { first[k] = squares[x][k] -% 128 *% tones[x][k] }
    for k in 0..lanes { second[k] = squares[x][k] +% 128 *% tones[x][k] }
    for dy in 0..lanes { firsts[x][dy] = first[margin - 1 - dy / 2] }
    for dy in 0..lanes { seconds[x][dy] = second[margin - 1 + dy - dy / 2] }
  }

  (firsts, seconds)
}

// The sum of a, or of a * (a - 128), over each copy. The one that begins at column x and row k + 1
// is at [x][k].
inline fn Copies.window_sums(self, side: Side, is_squared: Bool) -> [Sums; lanes + 1] {
  // `leftmost` is for column 0. Lane x of `steps` is what's gained by moving on from column x.
  var leftmost = [zeros; lanes], steps = [zeros; lanes]
  var running = (zeros, zeros)
  for k in 0..lanes {
    (leftmost[k], steps[k]) = running
    running = @with_row(running, k + 1, side, is_squared)
  }

  for y in lanes + 1..side { running = @with_row(running, y, side, is_squared) }
  for k in 0..lanes {
    running = @with_row(running, side + k, side, is_squared)
    (leftmost[k], steps[k]) = (minus(running.0, leftmost[k]), minus(running.1, steps[k]))
  }

  var sums = [totals_across(leftmost, side); lanes + 1]
  by_column = transposed(steps)
  for x in 0..lanes { sums[x + 1] = plus(sums[x], by_column[x]) }
  sums
}

const ones = [i8(1); tile_size]

inline fn Copies.with_row(
  self,
  running: (Sums, Sums),
  y: Int,
  side: Side,
  is_squared: Bool,
) -> (Sums, Sums) {
  require 0 <= y < stride

  (plain, signed) = (@plain[y * stride..][..stride], @signed[y * stride..][..stride])
  var leftmost = zeros, steps = zeros
  if is_squared {
    add_products(edit leftmost, plain, signed)
  } else {
    add_products(edit leftmost, plain, ones)
  }

  for x in 0..lanes {
    (gained, lost) = (i32(plain[side + x]), i32(plain[x]))
    steps[x] = if is_squared { (gained - lost) * (gained + lost - 128) } else { gained - lost }
  }

  (plus(running.0, leftmost), plus(running.1, steps))
}
