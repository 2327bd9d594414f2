// How badly a tile of the page matches shifted copies of itself.
//
// Seen as a landscape, the mismatch has a pit at each shift that takes dots onto dots. A pattern
// that repeats in one direction has long trenches instead.
import masks
import vectors { vec2 }
import cpu/simd512
import ./lanes { lanes }
import ./picture { Picture, Rect }
import ./screen { Shift, is_within }
import ./shifts { compare_shifts, is_tile, reach, shifts_across }

// Pits are looked for up to this many pixels away, along each axis. Interpolating between whole
// shifts takes three more of them on each side.
pub const max_shift = reach - 3

// The mismatch is kept for every half pixel, since fine dots fall well between whole pixels.
const half_reach = 2 * max_shift + 1
const half_side = 2 * half_reach + 1

// A column runs down from half a pixel above the middle, since opposite shifts match equally well.
// It's padded to whole vectors, and a spare one follows the last.
const column_size = 2 * lanes

// The Lanczos weights for the point midway between two samples, from the nearest pair outward.
const midpoint_weights: [F32; 3] = [0.6114, -0.1359, 0.0245]

// The mean squared difference between the tile and its copy, for a square of shifts.
pub type Mismatch { by_half_pixels: List<F32> }
  where by_half_pixels.size == (half_side + 1) * column_size

// The tile is a whole one, or a quarter of one.
pub fn Mismatch.new(gray: Picture, tile: Rect) -> Mismatch {
  require gray.channels == 1, is_tile(tile)
  claim never panics

  Mismatch { by_half_pixels: interpolated(compare_shifts(gray, tile)) }
}

type Column = [F32; lanes]

simd fn interpolated(whole: [Column; shifts_across]) -> List<F32> {
  simd512.enable()
  var columns = [[F32(0); lanes]; half_side]
  for x in 0..=half_reach {
    columns[2 * x] = midpoints(i => whole[x + i])
    if x < half_reach { columns[2 * x + 1] = whole[x + 3] }
  }

  var samples = List.filled((half_side + 1) * column_size, F32(0))
  for x in 0..half_side {
    (column, opposite) = (columns[x], columns[half_side - 1 - x])
    above = midpoints(i => lowered(column, opposite, 3 - i))
    edit out = samples[x * column_size..][..column_size]
    for k in 0..lanes { (out[2 * k], out[2 * k + 1]) = (above[k], column[k]) }
  }

  samples
}

// The points midway between the third and the fourth of six columns.
inline fn midpoints(column: fn(Int) -> Column) -> Column {
  var sums = [F32(0); lanes]
  for i in 0..3 {
    (before, after) = (column(2 - i), column(3 + i))
    for k in 0..lanes { sums[k] += midpoint_weights[i] * (before[k] + after[k]) }
  }

  sums
}

// Moves a column down, bringing in the shifts above it. What comes in from below is only padding.
inline fn lowered(column: Column, opposite: Column, by: Int) -> Column {
  var out = [F32(0); lanes]
  for k in 0..lanes {
    out[k] = if k < by { opposite[by - k] } else { column[min(k - by, reach)] }
  }

  out
}

// The 3 by 3 samples around a point, column by column.
inline fn Mismatch.around(self, x: Int, y: Int) -> [F32] {
  @by_half_pixels[(x - 1 + half_reach) * column_size + y..][..2 * column_size + 3]
}

// The mismatch at any shift of up to `max_shift` and a half, which is as far as a pit can be.
pub fn Mismatch.at(self, shift: Shift) -> F64 {
  require is_within(shift, 12.7)
  claim never panics

  (x, y) = (nearest_half(shift.x), nearest_half(shift.y))
  step = shift.scale(2.0) - vec2(F64(x), F64(y))
  if y < 0 { @bowl(-x, -y).reversed().height_at(step) } else { @bowl(x, y).height_at(step) }
}

// The outermost samples have no neighbors to make a bowl with, so the next ones stand in for them.
fn nearest_half(pixels: F64) -> Int {
  require pixels.abs() <= 12.7
  claim never panics

  nearest = (2.0 * pixels).round().to_int(-half_reach, half_reach) else panic("too far a shift")
  nearest.clamp(1 - half_reach, half_reach - 1)
}

// How fast the mismatch starts to grow in its slowest direction, as a share of its fastest. That's
// near 1 for dots and near 0 for parallel lines.
pub fn Mismatch.roundness(self) -> F64 {
  Bowl { curve, twist, .. } = @bowl(0, 0)
  (mean, spread) = ((curve.x + curve.y) / 2.0, twist.hypot((curve.x - curve.y) / 2.0))
  if mean > 0.0 { (mean - spread) / (mean + spread) } else { 0.0 }
}

pub data Pit { shift: Shift, mismatch: F64 }

// Ripples on a plateau are low points too, but no lower than the way there. A pit's mismatch is
// below this share of the one halfway to it.
const max_depth = 0.7

// Returns one of each two opposite pits, the nearest first.
pub simd fn Mismatch.pits(self) -> List<Pit> {
  claim never panics
  claim every pit in result { is_within(pit.shift, 12.6) }

  simd512.enable()
  deep_below = max_depth * @far_ceiling()
  var found = List<(Pit, Int)>()
  for x in 1 - half_reach..half_reach {
    invariant every each in found { is_within(each.0.shift, 12.6) }
    invariant found.size <= 64 * (x + half_reach)

    var lowest = u64(@lowest_in_column(x) & ((1 << half_reach) - if x > 0 { 1 } else { 2 }))
    while lowest != 0 {
      invariant every each in found { is_within(each.0.shift, 12.6) }
      invariant lowest < 1 << half_reach
      invariant found.size + lowest.count_ones() <= 64 * (x + half_reach + 1)

      y = masks.first_set_bit(lowest)
      lowest = masks.clear_first_set_bit(lowest)
      if max(x.abs(), y) > near_reach and @floor_near(x, y) > deep_below { continue }
      if @pit_near(x, y) is some(pit) { found.push((pit, y)) }
    }
  }

  found.sort_by(((pit, y)) => (pit.shift.length_squared(), y))
  found.map(((pit, _)) => pit)
}

// Blank paper has about a hundred ripples. Those that are more than this many half pixels away can
// be ruled out without being measured, by comparing `floor_near` with `far_ceiling`.
const near_reach = 10

// No pit at this sample is lower. Its bowl curves up, and its bottom is within a step on each axis.
inline fn Mismatch.floor_near(self, x: Int, y: Int) -> F64 {
  Bowl { height, slope, .. } = @bowl(x, y)
  height - slope.x.abs() - slope.y.abs()
}

// Nothing is this high halfway to a pit that's beyond `near_reach`.
inline fn Mismatch.far_ceiling(self) -> F64 {
  var outer = [F32(0); lanes], inner = [F32(0); lanes]
  for x in -max_shift - 1..=max_shift + 1 {
    heights = @ceilings_in_column(x)
    if x.abs() >= near_reach / 2 {
      for y in 0..lanes { outer[y] = greatest(outer[y], heights[y]) }
    } else {
      for y in 0..lanes { inner[y] = greatest(inner[y], heights[y]) }
    }
  }

  var ceiling = F32(0)
  for y in 0..=max_shift + 1 { ceiling = greatest(ceiling, outer[y]) }
  for y in near_reach / 2..=max_shift + 1 { ceiling = greatest(ceiling, inner[y]) }

  // That adds far more than rounding can have lost.
  1.01 * F64(ceiling) + 0.1
}

// The most that each sample's bowl can reach within half a step. There a neighbor at the side has a
// weight of at most 3/8, and one at a corner 1/16.
inline fn Mismatch.ceilings_in_column(self, x: Int) -> Column {
  samples = @by_half_pixels[(x - 1 + half_reach) * column_size..][..3 * column_size]
  (left, middle, right) = (samples, samples[column_size..], samples[2 * column_size..])
  var heights = [F32(0); lanes]
  for y in 0..lanes {
    here = middle[y + 1]
    across = (left[y + 1] - here).abs() + (right[y + 1] - here).abs()
    down = (middle[y] - here).abs() + (middle[y + 2] - here).abs()
    twist = (left[y] - right[y]).abs() + (left[y + 2] - right[y + 2]).abs()
    heights[y] = here + 0.375 * (across + down) + 0.0625 * twist
  }

  heights
}

// A bit for each sample that's lower than its neighbors. Of two equal ones, only the first counts.
inline fn Mismatch.lowest_in_column(self, x: Int) -> u32 {
  require 1 - half_reach <= x < half_reach
  claim never panics

  samples = @by_half_pixels[(x - 1 + half_reach) * column_size..][..3 * column_size + 2]
  (left, middle, right) = (samples, samples[column_size..], samples[2 * column_size..])
  masks.bitmask_x32(y => {
    earlier = least(least(left[y], middle[y]), least(right[y], left[y + 1]))
    later = least(least(right[y + 1], left[y + 2]), least(middle[y + 2], right[y + 2]))
    (middle[y + 1] < earlier) & (middle[y + 1] <= later)
  })
}

// Unlike `min` and `max`, these are one instruction, since they needn't handle a NaN.
inline fn least(a: F32, b: F32) -> F32 {
  if a < b { a } else { b }
}

inline fn greatest(a: F32, b: F32) -> F32 {
  if a > b { a } else { b }
}

inline fn Mismatch.pit_near(self, x: Int, y: Int) -> Pit? {
  require 1 - half_reach <= x < half_reach, 0 <= y < half_reach
  claim never panics
  claim if result is some(pit) { is_within(pit.shift, 12.6) }

  bowl = @bowl(x, y)
  step = try bowl.bottom()
  pit = Pit { shift: (vec2(F64(x), F64(y)) + step).scale(0.5), mismatch: bowl.height_at(step) }

  if pit.mismatch < max_depth * @at(pit.shift.scale(0.5)) { pit } else { none }
}

// The quadratic surface through a sample and its neighbors. Steps from it are in half pixels.
data Bowl { height: F64, slope: Shift, curve: Shift, twist: F64 }

inline fn Mismatch.bowl(self, x: Int, y: Int) -> Bowl {
  require y >= 0

  samples = @around(x, y)
  (on_left, middle, on_right) = (samples, samples[column_size..], samples[2 * column_size..])
  height = F64(middle[1])
  (left, right) = (F64(on_left[1]), F64(on_right[1]))
  (above, below) = (F64(middle[0]), F64(middle[2]))
  falling = F64(on_right[2]) + F64(on_left[0])
  rising = F64(on_right[0]) + F64(on_left[2])
  Bowl {
    height,
    slope: vec2(right - left, below - above).scale(0.5),
    curve: vec2(left + right - 2.0 * height, above + below - 2.0 * height),
    twist: (falling - rising) / 4.0,
  }
}

// The bowl at the opposite shift.
fn Bowl.reversed(self) -> Bowl { Bowl { ..self, slope: -@slope } }

fn Bowl.height_at(self, step: Shift) -> F64 {
  @height + @slope.dot(step) + @curve.dot(step.times(step)) / 2.0 + @twist * step.x * step.y
}

// The step to the lowest point, or none if that isn't close by, as in a trench.
fn Bowl.bottom(self) -> Shift? {
  determinant = @curve.x * @curve.y - @twist * @twist
  if determinant <= 0.0 { return none }
  x = (@twist * @slope.y - @curve.y * @slope.x) / determinant
  y = (@twist * @slope.x - @curve.x * @slope.y) / determinant
  if x.abs() <= 1.0 and y.abs() <= 1.0 { vec2(x, y) } else { none }
}
