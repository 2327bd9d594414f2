// The filter, which replaces each pixel with a weighted average of the pixels around it.
import ./excerpt { Excerpt, lanes }
import ./screen { Screen, Shift }

// Weights are fixed-point numbers, small enough to multiply in 16-bit lanes.
pub const weight_bits = 14
const whole_weight = 1 << weight_bits

// The weights are a square, row by row, that extends `reach` pixels to each side of its center.
pub type Kernel { pub readonly reach: Size, weights: List<i16> }
  // A kernel neither lightens nor darkens.
  claim @weights.sum() == whole_weight

// Averages over one repeat of the screen. Wherever a repeat is put, it covers exactly one dot's
// worth of ink, so this cancels dots of any shape while blurring as little as it can.
pub fn Kernel.one_repeat(screen: Screen) -> Kernel {
  steps = 64
  fractions = List.filled_by(steps, i => (F64(i) + 0.5) / F64(steps) - 0.5)
  Kernel.averaging(
    fractions.flat_map(a => fractions.map(b => screen.u.scale(a) + screen.v.scale(b)))
  )
}

// Makes a copy that's moved by a fraction of a pixel or more. It weighs 2 by 2 pixels, row by row,
// of which the first is `x` pixels to the right and `y` down.
pub data Blend { x: Int, y: Int, weights: [i16; 4] }

pub fn Blend.new(shift: Shift) -> Blend {
  (x, y) = (in_steps(shift.x), in_steps(shift.y))
  weights = apportion(corner_shares(x.floor_mod(pixel_steps), y.floor_mod(pixel_steps)))
  Blend {
    x: x.floor_div(pixel_steps),
    y: y.floor_div(pixel_steps),
    weights: [weights[0], weights[1], weights[2], weights[3]],
  }
}

pub fn Blend.reach(self) -> Size { max(@x.abs(), @y.abs()) + 1 }

// How a point between four pixels is shared among them.
fn corner_shares(right: Int, down: Int) -> [u32; 4] {
  (left, up) = (pixel_steps - right, pixel_steps - down)
  [u32(left * up), u32(right * up), u32(left * down), u32(right * down)]
}

// Averages the picture at these offsets, interpolating between pixels.
fn Kernel.averaging(offsets: [Shift]) -> Kernel {
  farthest = offsets.map(offset => offset.max_abs_component()).max() else panic("no offsets")
  reach = (farthest.to_int() else panic("an offset isn't finite")) + 1
  side = 2 * reach + 1

  var shares = List.filled(side * side, u32(0))
  for offset in offsets {
    (x, y) = (in_steps(offset.x) + reach * pixel_steps, in_steps(offset.y) + reach * pixel_steps)
    at = y / pixel_steps * side + x / pixel_steps
    for corner, share in corner_shares(x % pixel_steps, y % pixel_steps) {
      shares[at + corner / 2 * side + corner % 2] += share
    }
  }

  Kernel { reach, weights: apportion(shares) }
}

// Offsets are cut to this fraction of a pixel.
const pixel_steps = 256

// Rounds toward 0, so that opposite offsets stay opposite.
fn in_steps(pixels: F64) -> Int {
  (pixels * F64(pixel_steps)).to_int() else panic("an offset isn't finite")
}

// Scales the shares to weights. Rounding the running total, and not each weight, loses nothing.
fn apportion(shares: [u32]) -> List<i16> {
  claim result.sum() == whole_weight

  total = shares.sum(share => Int(share))
  if total <= 0 { panic("a kernel has no shares") }

  var weights = List<i16>(), running = 0, given = 0
  for share in shares[..shares.size - 1] {
    invariant weights.sum() == given

    running += share
    due = (running * whole_weight + total / 2) / total
    weights.push(i16(due - given))
    given = due
  }

  weights.push(i16(whole_weight - given))
  weights
}

// The weights of two pixels side by side, which one instruction multiplies and adds.
data Pair { offset: Int, left: i16, right: i16 }

// Leaves out the zeros around the kernel's shape. Offsets are from the kernel's center.
fn Kernel.pairs(self, stride: Int) -> List<Pair> {
  side = 2 * @reach + 1
  var pairs = List<Pair>()
  for y in 0..side {
    row = @weights[y * side..][..side]
    first = row.find_where(weight => weight != 0) else continue
    for x in first..side by 2 {
      (left, right) = (row[x], if x + 1 < side { row[x + 1] } else { 0 })
      if left != 0 or right != 0 {
        pairs.push(Pair { offset: (y - @reach) * stride + x - @reach, left, right })
      }
    }
  }

  pairs
}

// The margin that an excerpt needs, since the last pair of a row may stick out by a pixel.
pub fn Kernel.margin(self) -> Size { @reach + 1 }

// Returns the filtered excerpt, row by row and without its margin.
pub simd fn Kernel.apply(self, source: Excerpt) -> List<i16> {
  require source.margin >= @margin()

  pairs = @pairs(source.stride)
  var out = List<i16>()
  out.reserve(source.width * source.height)
  for y in 0..source.height {
    for x in 0..source.width by lanes {
      center = source.index(x, y)

      // A 32-bit lane covers two 16-bit samples, so even and odd pixels are summed separately.
      // The sums can't wrap, since they're at most 255 times the whole weight.
      var even = [i32(whole_weight / 2); lanes / 2], odd = [i32(whole_weight / 2); lanes / 2]
      for pair in pairs {
        run = source.samples[center + pair.offset..][..lanes + 1]
        for k in 0..lanes / 2 { even[k] = even[k] +% pair.weigh(run[2 * k], run[2 * k + 1]) }
        for k in 0..lanes / 2 {
          odd[k] = odd[k] +% pair.weigh(run[2 * k + 1], run[2 * k + 2])
        }
      }

      var tones = [i16(0); lanes]
      for k in 0..lanes / 2 {
        tones[2 * k] = i16.wrap(even[k] >> weight_bits)
        tones[2 * k + 1] = i16.wrap(odd[k] >> weight_bits)
      }

      out.extend(tones)
    }
  }

  out
}

inline fn Pair.weigh(self, left: i16, right: i16) -> i32 {
  i32(left) * i32(@left) +% i32(right) * i32(@right)
}
