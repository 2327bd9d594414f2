// How badly a tile of the page matches shifted copies of itself.
//
// Seen as a landscape, the mismatch has a pit at each shift that takes dots onto dots. A pattern
// that repeats in one direction has long trenches instead.
import vectors { vec2 }
import ./excerpt { Excerpt }
import ./picture { Picture, Rect }
import ./screen { Shift }

pub const tile_size = 64

// Pits are looked for up to this many pixels away, along each axis.
pub const max_shift = 12

// Interpolating between whole shifts takes three more of them on each side.
const whole_reach = max_shift + 3
const whole_side = 2 * whole_reach + 1
const tile_stride = tile_size + 2 * whole_reach

// The mismatch is kept for every half pixel, since fine dots fall well between whole pixels.
const half_reach = 2 * max_shift + 1
const half_side = 2 * half_reach + 1

// The Lanczos weights for the point midway between two samples, from the nearest pair outward.
const midpoint_weights: [F32; 3] = [0.6114, -0.1359, 0.0245]

// The mean squared difference between the tile and its copy, for a square of shifts.
pub type Mismatch { by_half_pixels: List<F32> }

pub fn Mismatch.new(gray: Picture, tile: Rect) -> Mismatch {
  require tile.width() == tile_size, tile.height() == tile_size

  whole = compare_shifts(Excerpt(gray, 0, tile, whole_reach).samples)
  Mismatch { by_half_pixels: halve_and_transpose(halve_and_transpose(whole)) }
}

// Opposite shifts compare nearly the same pairs of pixels, so only one of the two is worked out.
simd fn compare_shifts(samples: [i16]) -> List<F32> {
  require samples.size == tile_stride * tile_stride

  center = whole_side * whole_side / 2
  origin = whole_reach * tile_stride + whole_reach
  var means = List.filled(whole_side * whole_side, F32(0))
  for at in center + 1..means.size {
    shifted = samples[at / whole_side * tile_stride + at % whole_side..]
    mean = F32(squared_difference(samples[origin..], shifted)) / F32(tile_size * tile_size)
    means[at] = mean
    means[2 * center - at] = mean
  }

  means
}

// The total can't wrap, since it's at most 64 * 64 * 255 * 255.
inline fn squared_difference(tile: [i16], shifted: [i16]) -> i32 {
  require tile.size >= (tile_size - 1) * tile_stride + tile_size
  require shifted.size >= (tile_size - 1) * tile_stride + tile_size

  var total: i32 = 0
  for y in 0..tile_size {
    for x in 0..tile_size {
      difference = tile[y * tile_stride + x] -% shifted[y * tile_stride + x]
      total = total +% i32(difference) * i32(difference)
    }
  }

  total
}

// Interpolates rows of whole shifts to half pixels, and returns them as columns.
fn halve_and_transpose(rows: [F32]) -> List<F32> {
  count = rows.size / whole_side
  var columns = List.filled(half_side * count, F32(0))
  for y in 0..count {
    row = rows[y * whole_side..][..whole_side]
    for x in 0..=half_reach {
      var midpoint = F32(0)
      for k, weight in midpoint_weights { midpoint += weight * (row[x + 2 - k] + row[x + 3 + k]) }
      columns[2 * x * count + y] = midpoint
      if x < half_reach { columns[(2 * x + 1) * count + y] = row[x + 3] }
    }
  }

  columns
}

fn Mismatch.sample(self, x: Int, y: Int) -> F64 {
  F64(@by_half_pixels[(y + half_reach) * half_side + x + half_reach])
}

// The mismatch at the nearest half pixel.
pub fn Mismatch.at(self, shift: Shift) -> F64 {
  @sample(nearest_half(shift.x), nearest_half(shift.y))
}

fn nearest_half(pixels: F64) -> Int {
  (2.0 * pixels).round().to_int(-half_reach, half_reach) else panic("that shift wasn't compared")
}

pub data Pit { shift: Shift, mismatch: F64 }

// Returns one of each two opposite pits, the nearest first.
pub fn Mismatch.pits(self) -> List<Pit> {
  var pits = List<Pit>()
  for y in 0..half_reach {
    for x in (if y == 0 { 1 } else { 1 - half_reach })..half_reach {
      if @is_lowest_nearby(x, y) and @fit_pit(x, y) is some(pit) { pits.push(pit) }
    }
  }

  pits.sort_by(pit => pit.shift.length_squared())
  pits
}

// Of two equal neighbors, only the first counts.
fn Mismatch.is_lowest_nearby(self, x: Int, y: Int) -> Bool {
  here = @sample(x, y)
  [(1, 0), (-1, 1), (0, 1), (1, 1)].all(((dx, dy)) => {
    here <= @sample(x + dx, y + dy) and here < @sample(x - dx, y - dy)
  })
}

// Fits a bowl to the samples around a low point, and returns its bottom. A trench has none.
fn Mismatch.fit_pit(self, x: Int, y: Int) -> Pit? {
  here = @sample(x, y)
  (left, right) = (@sample(x - 1, y), @sample(x + 1, y))
  (above, below) = (@sample(x, y - 1), @sample(x, y + 1))
  slope = vec2(right - left, below - above).scale(0.5)
  curve = vec2(left + right - 2.0 * here, above + below - 2.0 * here)
  twist = (
    @sample(x + 1, y + 1) + @sample(x - 1, y - 1) - @sample(x + 1, y - 1) - @sample(x - 1, y + 1)
  ) / 4.0

  determinant = curve.x * curve.y - twist * twist
  if determinant <= 0.0 { return none }
  step = vec2(twist * slope.y - curve.y * slope.x, twist * slope.x - curve.x * slope.y)
    .scale(1.0 / determinant)
  if step.max_abs_component() > 1.0 { return none }

  Pit { shift: (vec2(F64(x), F64(y)) + step).scale(0.5), mismatch: here + slope.dot(step) / 2.0 }
}
