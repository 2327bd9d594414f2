// The weights of the filter, which replaces each pixel with a weighted average of the pixels around
// it.
import ./screen { Screen, Shift }

// Weights are fixed-point numbers, small enough to multiply in 16-bit lanes.
pub const weight_bits = 14
const whole_weight = 1 << weight_bits

// The weights are a square, row by row, that extends `reach` pixels to each side of its center.
pub type Kernel { pub readonly reach: Size, weights: List<i16> }
  // A kernel neither lightens nor darkens.
  claim @weights.sum() == whole_weight
  claim every weight in @weights { weight >= 0 }
  claim @weights.size == (2 * @reach + 1) * (2 * @reach + 1)

// `x` and `y` count from the square's corner.
pub fn Kernel.weight(self, x: Int, y: Int) -> i16 { @weights[y * (2 * @reach + 1) + x] }

// Like `weight`, but 0 outside the square.
pub spec fn Kernel.at(self, x: Int, y: Int) -> Int {
  claim 0 <= result <= 32_767

  side = 2 * @reach + 1
  if 0 <= x < side and 0 <= y < side { @weights.get(y * side + x) else 0 } else { 0 }
}

// The total of a column's first weights.
pub spec fn Kernel.column_weight(self, x: Int, rows: Int) -> Int {
  if rows <= 0 { 0 } else { @column_weight(x, rows - 1) + @at(x, rows - 1) }
}

pub spec fn Kernel.corner_weight(self, columns: Int, rows: Int) -> Int {
  if columns <= 0 {
    0
  } else {
    @corner_weight(columns - 1, rows) + @column_weight(columns - 1, rows)
  }
}

// The weights add up to one by columns too.
pub proof fn weights_add_up(kernel: Kernel) {
  claim kernel.corner_weight(2 * kernel.reach + 1, 2 * kernel.reach + 1) == 16_384

  rows_add_up(kernel, 2 * kernel.reach + 1)
}

proof fn rows_add_up(kernel: Kernel, rows: Int) {
  spec side = 2 * kernel.reach + 1

  require 0 <= rows <= side

  claim 0 <= rows * side <= kernel.weights.size
  claim kernel.corner_weight(side, rows) == kernel.weights[..rows * side].sum()

  if rows > 0 {
    rows_add_up(kernel, rows - 1)
    row_adds_up(kernel, rows - 1, side)
  } else {
    prove every columns in 0..side + 1 { kernel.corner_weight(columns, 0) == 0 }
  }
}

proof fn row_adds_up(kernel: Kernel, y: Int, columns: Int) {
  spec side = 2 * kernel.reach + 1

  require 0 <= y < side, 0 <= columns <= side

  claim 0 <= y * side and y * side + columns <= kernel.weights.size
  claim kernel.corner_weight(columns, y + 1) - kernel.corner_weight(columns, y)
    == kernel.weights[..y * side + columns].sum() - kernel.weights[..y * side].sum()

  prove (y + 1) * side <= side * side
  if columns > 0 { row_adds_up(kernel, y, columns - 1) }
}

// Averages over one repeat of the screen. Wherever a repeat is put, it covers exactly one dot's
// worth of ink, so this cancels dots of any shape while blurring as little as it can.
pub fn Kernel.one_repeat(screen: Screen) -> Kernel {
  steps = 64
  fractions = List.filled_by(steps, i => (F64(i) + 0.5) / F64(steps) - 0.5)
  Kernel.averaging(
    fractions.flat_map(a => fractions.map(b => screen.u.scale(a) + screen.v.scale(b)))
  )
}

// Makes a copy that's moved by a fraction of a pixel or more. It weighs 2 by 2 pixels, row by row,
// of which the first is `x` pixels to the right and `y` down.
pub data Blend { x: Int, y: Int, weights: [i16; 4] }
  where weights[0] >= 0
    and weights[1] >= 0
    and weights[2] >= 0
    and weights[3] >= 0
    and weights[0] + weights[1] + weights[2] + weights[3] == whole_weight

pub fn Blend.new(shift: Shift) -> Blend {
  (x, y) = (in_steps(shift.x), in_steps(shift.y))
  weights = apportion(corner_shares(x.floor_mod(pixel_steps), y.floor_mod(pixel_steps)))
  Blend {
    x: x.floor_div(pixel_steps),
    y: y.floor_div(pixel_steps),
    weights: [weights[0], weights[1], weights[2], weights[3]],
  }
}

pub fn Blend.reach(self) -> Size { max(@x.abs(), @y.abs()) + 1 }

// How a point between four pixels is shared among them.
fn corner_shares(right: Int, down: Int) -> [u32; 4] {
  (left, up) = (pixel_steps - right, pixel_steps - down)
  [u32(left * up), u32(right * up), u32(left * down), u32(right * down)]
}

// Averages the picture at these offsets, interpolating between pixels.
fn Kernel.averaging(offsets: [Shift]) -> Kernel {
  farthest = offsets.map(offset => offset.max_abs_component()).max() else panic("no offsets")
  reach = (farthest.to_int() else panic("an offset isn't finite")) + 1
  side = 2 * reach + 1

  var shares = List.filled(side * side, u32(0))
  for offset in offsets {
    (x, y) = (in_steps(offset.x) + reach * pixel_steps, in_steps(offset.y) + reach * pixel_steps)
    at = y / pixel_steps * side + x / pixel_steps
    for corner, share in corner_shares(x % pixel_steps, y % pixel_steps) {
      shares[at + corner / 2 * side + corner % 2] += share
    }
  }

  Kernel { reach, weights: apportion(shares) }
}

// Offsets are cut to this fraction of a pixel.
const pixel_steps = 256

// Rounds toward 0, so that opposite offsets stay opposite.
fn in_steps(pixels: F64) -> Int {
  (pixels * F64(pixel_steps)).to_int() else panic("an offset isn't finite")
}

// Scales the shares to weights. Rounding the running total, and not each weight, loses nothing.
fn apportion(shares: [u32]) -> List<i16> {
  claim result.sum() == whole_weight
  claim result.size == shares.size and every weight in result { weight >= 0 }

  total = shares.sum(share => Int(share))
  if total <= 0 { panic("a kernel has no shares") }

  var weights = List<i16>(), running = 0, given = 0
  for done, share in shares[..shares.size - 1] {
    invariant weights.sum() == given and weights.size == done
    invariant every weight in weights { weight >= 0 }
    invariant running == shares[..done].sum(each => Int(each)) and 0 <= running <= total
    invariant given == (running * whole_weight + total / 2) / total and 0 <= given <= whole_weight

    running += share
    due = (running * whole_weight + total / 2) / total
    weights.push(i16(due - given))
    given = due
  }

  weights.push(i16(whole_weight - given))
  weights
}
