// The weights of the filter, which replaces each pixel with a weighted average of the pixels around
// it.
import ./screen { Screen, Shift, is_within }

// Weights are fixed-point numbers, small enough to multiply in 16-bit lanes.
pub const weight_bits = 14
const whole_weight = 1 << weight_bits

// The weights are a square, row by row, that extends `reach` pixels to each side of its center.
pub type Kernel { pub readonly reach: Size, weights: List<i16> }
  claim 1 <= @reach <= 50
  // A kernel neither lightens nor darkens.
  claim @weights.sum() == whole_weight
  claim every weight in @weights { weight >= 0 }
  claim @weights.size == (2 * @reach + 1) * (2 * @reach + 1)

// `x` and `y` count from the square's corner.
pub fn Kernel.weight(self, x: Int, y: Int) -> i16 { @weights[y * (2 * @reach + 1) + x] }

// Like `weight`, but 0 outside the square.
pub spec fn Kernel.at(self, x: Int, y: Int) -> Int {
  claim 0 <= result <= 32_767

  side = 2 * @reach + 1
  if 0 <= x < side and 0 <= y < side { @weights.get(y * side + x) else 0 } else { 0 }
}

// The total of a column's first weights.
pub spec fn Kernel.column_weight(self, x: Int, rows: Int) -> Int {
  if rows <= 0 { 0 } else { @column_weight(x, rows - 1) + @at(x, rows - 1) }
}

pub spec fn Kernel.corner_weight(self, columns: Int, rows: Int) -> Int {
  if columns <= 0 {
    0
  } else {
    @corner_weight(columns - 1, rows) + @column_weight(columns - 1, rows)
  }
}

// The weights add up to one by columns too.
pub proof fn weights_add_up(kernel: Kernel) {
  claim kernel.corner_weight(2 * kernel.reach + 1, 2 * kernel.reach + 1) == 16_384

  rows_add_up(kernel, 2 * kernel.reach + 1)
}

proof fn rows_add_up(kernel: Kernel, rows: Int) {
  spec side = 2 * kernel.reach + 1

  require 0 <= rows <= side

  claim 0 <= rows * side <= kernel.weights.size
  claim kernel.corner_weight(side, rows) == kernel.weights[..rows * side].sum()

  if rows > 0 {
    rows_add_up(kernel, rows - 1)
    row_adds_up(kernel, rows - 1, side)
  } else {
    prove every columns in 0..side + 1 { kernel.corner_weight(columns, 0) == 0 }
  }
}

proof fn row_adds_up(kernel: Kernel, y: Int, columns: Int) {
  spec side = 2 * kernel.reach + 1

  require 0 <= y < side, 0 <= columns <= side

  claim 0 <= y * side and y * side + columns <= kernel.weights.size
  claim kernel.corner_weight(columns, y + 1) - kernel.corner_weight(columns, y)
    == kernel.weights[..y * side + columns].sum() - kernel.weights[..y * side].sum()

  if columns > 0 { row_adds_up(kernel, y, columns - 1) }
}

// Averages over one repeat of the screen. Wherever a repeat is put, it covers exactly one dot's
// worth of ink, so this cancels dots of any shape while blurring as little as it can.
pub fn Kernel.one_repeat(screen: Screen) -> Kernel {
  claim never panics

  Kernel.averaging(
    List.filled_by(steps * steps, i => point_in_repeat(screen, i / steps, i % steps))
  )
}

// A repeat is sampled at this many points each way.
const steps = 64

fn point_in_repeat(screen: Screen, along_u: Int, along_v: Int) -> Shift {
  require 0 <= along_u < steps, 0 <= along_v < steps
  claim is_within(result, 49.0)

  (a, b) = ((F64(along_u) + 0.5) / F64(steps) - 0.5, (F64(along_v) + 0.5) / F64(steps) - 0.5)
  screen.u.scale(a) + screen.v.scale(b)
}

// Makes a copy that's moved by a fraction of a pixel or more. It weighs 2 by 2 pixels, row by row,
// of which the first is `x` pixels to the right and `y` down.
pub data Blend { x: Int, y: Int, weights: [i16; 4] }
  where -50 <= x <= 50
    and -50 <= y <= 50
    and weights[0] >= 0
    and weights[1] >= 0
    and weights[2] >= 0
    and weights[3] >= 0
    and weights[0] + weights[1] + weights[2] + weights[3] == whole_weight

pub fn Blend.new(shift: Shift) -> Blend {
  require is_within(shift, 49.0)
  claim never panics

  (x, y) = (in_steps(shift.x), in_steps(shift.y))
  weights = apportion(corner_shares(x.floor_mod(pixel_steps), y.floor_mod(pixel_steps)))
  Blend {
    x: x.floor_div(pixel_steps),
    y: y.floor_div(pixel_steps),
    weights: [weights[0], weights[1], weights[2], weights[3]],
  }
}

pub fn Blend.reach(self) -> Size { max(@x.abs(), @y.abs()) + 1 }

// How a point between four pixels is shared among them.
fn corner_shares(right: Int, down: Int) -> [u32; 4] {
  require 0 <= right < pixel_steps, 0 <= down < pixel_steps
  claim never panics
  claim result[0] > 0 and every share in result { share <= pixel_steps * pixel_steps }

  (left, up) = (pixel_steps - right, pixel_steps - down)
  [u32(left * up), u32(right * up), u32(left * down), u32(right * down)]
}

// Averages the picture at these offsets, interpolating between pixels.
fn Kernel.averaging(offsets: [Shift]) -> Kernel {
  proved require 0 < offsets.size <= steps * steps,
    every offset in offsets { is_within(offset, 49.0) }
  claim never panics

  points = offsets.map(offset => (in_steps(offset.x), in_steps(offset.y)))
  farthest = points.map(point => max(point.0.abs(), point.1.abs())).max() else panic("no offsets")
  reach = farthest / pixel_steps + 1
  side = 2 * reach + 1

  var shares = List.filled(side * side, u32(0))
  for done, point in points {
    invariant shares.size == side * side
      and every share in shares { share <= done * 4 * pixel_steps * pixel_steps }
    invariant done == 0 or any share in shares { share > 0 }

    prove point.0.abs() <= farthest and point.1.abs() <= farthest
    add_point(
      edit shares,
      side,
      point.0 + reach * pixel_steps,
      point.1 + reach * pixel_steps,
      proof_only(done * 4 * pixel_steps * pixel_steps),
    )
  }

  Kernel { reach, weights: apportion(shares) }
}

fn add_point(edit shares: [u32], side: Size, x: Size, y: Size, _most: ProofOnly<Int>) {
  require side <= 101, shares.size == side * side, max(x, y) / pixel_steps + 1 < side
  proved require _most <= 1 << 30, every share in shares { share <= _most }
  claim never panics
  claim every share in shares { share <= _most + 4 * pixel_steps * pixel_steps }
  claim any share in shares { share > 0 }

  at = y / pixel_steps * side + x / pixel_steps
  corners = corner_shares(x % pixel_steps, y % pixel_steps)
  shares[at] += corners[0]
  shares[at + 1] += corners[1]
  shares[at + side] += corners[2]
  shares[at + side + 1] += corners[3]
  prove shares[at] > 0
}

// Offsets are cut to this fraction of a pixel.
const pixel_steps = 256

// Rounds toward 0, so that opposite offsets stay opposite.
fn in_steps(pixels: F64) -> Int {
  require pixels.abs() <= 49.0
  claim never panics
  claim result.abs() <= 49 * pixel_steps + 1

  (pixels * F64(pixel_steps)).to_int() else panic("an offset isn't finite")
}

// Scales the shares to weights. Rounding the running total, and not each weight, loses nothing.
fn apportion(shares: [u32]) -> List<i16> {
  proved require shares.size <= 101 * 101, any share in shares { share > 0 }
  claim never panics
  claim result.sum() == whole_weight
  claim result.size == shares.size and every weight in result { weight >= 0 }

  total = shares.sum(share => Int(share))
  if total <= 0 { panic("a kernel has no shares") }

  var weights = List<i16>(), running = 0, given = 0
  for done, share in shares[..shares.size - 1] {
    invariant running == shares[..done].sum(each => Int(each)) and 0 <= running <= total
    invariant given == (running * whole_weight + total / 2) / total and 0 <= given <= whole_weight

    running += share
    due = (running * whole_weight + total / 2) / total
    weights.push(i16(due - given))
    given = due
  }

  weights.push(i16(whole_weight - given))
  weights
}
