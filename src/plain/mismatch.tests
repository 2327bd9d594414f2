// How badly a tile of the page matches shifted copies of itself.
//
// Seen as a landscape, the mismatch has a pit at each shift that takes dots onto dots. A pattern
// that repeats in one direction has long trenches instead.
import vectors { vec2 }
import ./excerpt { Excerpt }
import ../picture { Picture, Rect }
import ../screen { Shift }

pub const tile_size = 64

// Pits are looked for up to this many pixels away, along each axis.
pub const max_shift = 12

// Interpolating between whole shifts takes three more of them on each side.
const whole_reach = max_shift + 3
const whole_side = 2 * whole_reach + 1
const margin = (whole_reach + 1) / 2
const tile_stride = tile_size + 2 * margin

// The mismatch is kept for every half pixel, since fine dots fall well between whole pixels.
const half_reach = 2 * max_shift + 1
const half_side = 2 * half_reach + 1

// The Lanczos weights for the point midway between two samples, from the nearest pair outward.
const midpoint_weights: [F32; 3] = [0.6114, -0.1359, 0.0245]

// The mean squared difference between the tile and its copy, for a square of shifts.
pub type Mismatch { by_half_pixels: List<F32> }

// The tile is a whole one, or a quarter of one.
pub fn Mismatch.new(gray: Picture, tile: Rect) -> Mismatch {
  require tile.width() == tile.height(), tile.width() == tile_size or tile.width() == tile_size / 2

  whole = compare_shifts(Excerpt(gray, 0, tile, margin).samples, tile.width())
  Mismatch { by_half_pixels: halve_and_transpose(halve_and_transpose(whole)) }
}

// Each of the two copies moves half of the way. Opposite shifts then compare the same pixels, so
// only one of the two has to be worked out.
fn compare_shifts(samples: [i16], side: Int) -> List<F32> {
  require samples.size == tile_stride * (side + 2 * margin)

  center = whole_side * whole_side / 2
  var means = List.filled(whole_side * whole_side, F32(0))
  for at in center + 1..means.size {
    (dx, dy) = (at % whole_side - whole_reach, at / whole_side - whole_reach)
    from = (margin - dy / 2) * tile_stride + margin - dx / 2
    (tile, shifted) = (samples[from..], samples[from + dy * tile_stride + dx..])

    // With a constant side, a row unrolls into a few vector instructions.
    total = if side == tile_size {
      squared_difference(tile, shifted, tile_size)
    } else {
      squared_difference(tile, shifted, tile_size / 2)
    }

    mean = F32(total) / F32(side * side)
    means[at] = mean
    means[2 * center - at] = mean
  }

  means
}

// The total can't wrap, since it's at most 64 * 64 * 255 * 255.
fn squared_difference(tile: [i16], shifted: [i16], side: Int) -> i32 {
  require 0 < side <= tile_size
  require tile.size >= (side - 1) * tile_stride + side
  require shifted.size >= (side - 1) * tile_stride + side

  var total: i32 = 0
  for y in 0..side {
    for x in 0..side {
      difference = tile[y * tile_stride + x] -% shifted[y * tile_stride + x]
      total = total +% i32(difference) * i32(difference)
    }
  }

  total
}

// Interpolates rows of whole shifts to half pixels, and returns them as columns.
fn halve_and_transpose(rows: [F32]) -> List<F32> {
  count = rows.size / whole_side
  var columns = List.filled(half_side * count, F32(0))
  for y in 0..count {
    row = rows[y * whole_side..][..whole_side]
    for x in 0..=half_reach {
      var midpoint = F32(0)
      for k, weight in midpoint_weights { midpoint += weight * (row[x + 2 - k] + row[x + 3 + k]) }
      columns[2 * x * count + y] = midpoint
      if x < half_reach { columns[(2 * x + 1) * count + y] = row[x + 3] }
    }
  }

  columns
}

fn Mismatch.sample(self, x: Int, y: Int) -> F64 {
  F64(@by_half_pixels[(y + half_reach) * half_side + x + half_reach])
}

// The mismatch at any shift of up to `max_shift` and a half, which is as far as a pit can be.
pub fn Mismatch.at(self, shift: Shift) -> F64 {
  (x, y) = (nearest_half(shift.x), nearest_half(shift.y))
  @bowl(x, y).height_at(shift.scale(2.0) - vec2(F64(x), F64(y)))
}

// The outermost samples have no neighbors to make a bowl with, so the next ones stand in for them.
fn nearest_half(pixels: F64) -> Int {
  nearest = (2.0 * pixels).round().to_int(-half_reach, half_reach) else panic("too far a shift")
  nearest.clamp(1 - half_reach, half_reach - 1)
}

// How fast the mismatch starts to grow in its slowest direction, as a share of its fastest. That's
// near 1 for dots and near 0 for parallel lines.
pub fn Mismatch.roundness(self) -> F64 {
  Bowl { curve, twist, .. } = @bowl(0, 0)
  (mean, spread) = ((curve.x + curve.y) / 2.0, twist.hypot((curve.x - curve.y) / 2.0))
  if mean > 0.0 { (mean - spread) / (mean + spread) } else { 0.0 }
}

pub data Pit { shift: Shift, mismatch: F64 }

// Returns one of each two opposite pits, the nearest first.
pub fn Mismatch.pits(self) -> List<Pit> {
  var pits = List<Pit>()
  for y in 0..half_reach {
    for x in (if y == 0 { 1 } else { 1 - half_reach })..half_reach {
      if not @is_lowest_nearby(x, y) { continue }
      bowl = @bowl(x, y)
      step = bowl.bottom() else continue
      shift = (vec2(F64(x), F64(y)) + step).scale(0.5)
      pits.push(Pit { shift, mismatch: bowl.height_at(step) })
    }
  }

  pits.sort_by(pit => pit.shift.length_squared())
  pits
}

// Of two equal neighbors, only the first counts.
fn Mismatch.is_lowest_nearby(self, x: Int, y: Int) -> Bool {
  here = @sample(x, y)
  [(1, 0), (-1, 1), (0, 1), (1, 1)].all(((dx, dy)) => {
    here <= @sample(x + dx, y + dy) and here < @sample(x - dx, y - dy)
  })
}

// The quadratic surface through a sample and its neighbors. Steps from it are in half pixels.
data Bowl { height: F64, slope: Shift, curve: Shift, twist: F64 }

fn Mismatch.bowl(self, x: Int, y: Int) -> Bowl {
  height = @sample(x, y)
  (left, right) = (@sample(x - 1, y), @sample(x + 1, y))
  (above, below) = (@sample(x, y - 1), @sample(x, y + 1))
  falling = @sample(x + 1, y + 1) + @sample(x - 1, y - 1)
  rising = @sample(x + 1, y - 1) + @sample(x - 1, y + 1)
  Bowl {
    height,
    slope: vec2(right - left, below - above).scale(0.5),
    curve: vec2(left + right - 2.0 * height, above + below - 2.0 * height),
    twist: (falling - rising) / 4.0,
  }
}

fn Bowl.height_at(self, step: Shift) -> F64 {
  @height + @slope.dot(step) + @curve.dot(step.times(step)) / 2.0 + @twist * step.x * step.y
}

// The step to the lowest point, or none if that isn't close by, as in a trench.
fn Bowl.bottom(self) -> Shift? {
  determinant = @curve.x * @curve.y - @twist * @twist
  if determinant <= 0.0 { return none }
  x = (@twist * @slope.y - @curve.y * @slope.x) / determinant
  y = (@twist * @slope.x - @curve.x * @slope.y) / determinant
  if x.abs() <= 1.0 and y.abs() <= 1.0 { vec2(x, y) } else { none }
}
