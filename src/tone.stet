// What the filter does to an area's tone. This is all proof, and `Filter.apply` is proved to give
// the `smoothed_tone`.
import ./kernel { Kernel, weights_add_up }
import ./picture { Picture }

// Adds up each weight times the tone that's under it. Its `x` and `y` count from the kernel's
// corner.
pub spec fn weigh(kernel: Kernel, under: fn(Int, Int) -> Int) -> Int {
  side = 2 * kernel.reach + 1
  range_list(0, side).sum(x => range_list(0, side).sum(y => kernel.at(x, y) * under(x, y)))
}

pub proof fn weigh_alike(kernel: Kernel, f: fn(Int, Int) -> Int, g: fn(Int, Int) -> Int) {
  spec side = 2 * kernel.reach + 1

  require every x in 0..side {
    every y in 0..side { f(x, y) == g(x, y) }
  }

  claim weigh(kernel, f) == weigh(kernel, g)
}

pub proof fn weigh_sum(
  kernel: Kernel,
  f: fn(Int, Int) -> Int,
  g: fn(Int, Int) -> Int,
  both: fn(Int, Int) -> Int,
) {
  spec side = 2 * kernel.reach + 1

  require every x in 0..side {
    every y in 0..side { both(x, y) == f(x, y) + g(x, y) }
  }

  claim weigh(kernel, both) == weigh(kernel, f) + weigh(kernel, g)

  prove every x in 0..side {
    range_list(0, side).sum(y => kernel.at(x, y) * both(x, y))
      == range_list(0, side).sum(y => kernel.at(x, y) * f(x, y))
        + range_list(0, side).sum(y => kernel.at(x, y) * g(x, y))
  }
}

pub proof fn weigh_between(kernel: Kernel, f: fn(Int, Int) -> Int, low: Int, high: Int) {
  spec side = 2 * kernel.reach + 1

  require every x in 0..side {
    every y in 0..side { low <= f(x, y) <= high }
  }

  claim 16_384 * low <= weigh(kernel, f) <= 16_384 * high

  columns_between(kernel, f, side, low, high)
  weights_add_up(kernel)
}

proof fn column_between(
  kernel: Kernel,
  f: fn(Int, Int) -> Int,
  x: Int,
  count: Int,
  low: Int,
  high: Int,
) {
  require count >= 0, every y in 0..count { low <= f(x, y) <= high }
  claim low * kernel.column_weight(x, count)
    <= range_list(0, count).sum(y => kernel.at(x, y) * f(x, y))
    <= high * kernel.column_weight(x, count)

  if count > 0 {
    column_between(kernel, f, x, count - 1, low, high)
    prove low * kernel.at(x, count - 1)
      <= kernel.at(x, count - 1) * f(x, count - 1)
      <= high * kernel.at(x, count - 1)
  }
}

proof fn columns_between(kernel: Kernel, f: fn(Int, Int) -> Int, count: Int, low: Int, high: Int) {
  spec side = 2 * kernel.reach + 1

  require count >= 0,
    every x in 0..count {
      every y in 0..side { low <= f(x, y) <= high }
    }

  claim low * kernel.corner_weight(count, side)
    <= range_list(0, count).sum(x => range_list(0, side).sum(y => kernel.at(x, y) * f(x, y)))
    <= high * kernel.corner_weight(count, side)

  if count > 0 {
    columns_between(kernel, f, count - 1, low, high)
    column_between(kernel, f, count - 1, side, low, high)
  }
}

// The weighted average around a sample, to the nearest level. `column` counts samples, not pixels.
pub spec fn smoothed_tone(kernel: Kernel, page: Picture, column: Int, y: Int) -> Int {
  opaque

  (weigh(kernel, (dx, dy) => moved_tone(kernel, page, (column, y), dx, dy)) + 8192).floor_div(
    16_384
  )
}

// The tone under one of the kernel's weights, when its center is on the sample.
pub spec fn moved_tone(kernel: Kernel, page: Picture, sample: (Int, Int), x: Int, y: Int) -> Int {
  page.tone(sample.0 + (x - kernel.reach) * page.channels, sample.1 + y - kernel.reach)
}

spec fn moved_total(kernel: Kernel, page: Picture, area: [(Int, Int)], x: Int, y: Int) -> Int {
  area.sum(sample => moved_tone(kernel, page, sample, x, y))
}

// An area is any list of samples. It's evenly dotted if moving it by up to the kernel's reach
// changes its average tone by at most half a level. Smoothing then keeps that average within one
// level.
pub proof fn even_area_keeps_its_tone(kernel: Kernel, page: Picture, area: [(Int, Int)]) {
  spec side = 2 * kernel.reach + 1
  spec before = area.sum(sample => page.tone(sample.0, sample.1))
  spec after = area.sum(sample => smoothed_tone(kernel, page, sample.0, sample.1))

  require every x in 0..side {
    every y in 0..side {
      2 * (moved_total(kernel, page, area, x, y) - before).abs() <= area.size
    }
  }

  claim (after - before).abs() <= area.size

  half = area.size / 2
  weigh_between(
    kernel,
    (x, y) => moved_total(kernel, page, area, x, y),
    before - half,
    before + half,
  )
  rounds_by_half(kernel, page, area)
}

// Only rounding, of at most half a level a sample, sets the new total apart from the weighted one.
proof fn rounds_by_half(kernel: Kernel, page: Picture, area: [(Int, Int)]) {
  spec exact = weigh(kernel, (x, y) => moved_total(kernel, page, area, x, y))
  spec after = area.sum(sample => smoothed_tone(kernel, page, sample.0, sample.1))
  claim exact - 8192 * area.size <= 16_384 * after <= exact + 8192 * area.size

  if area.last() is some(last) {
    rest = area[..area.size - 1]
    rounds_by_half(kernel, page, rest)
    unfold smoothed_tone(kernel, page, last.0, last.1)
    weigh_sum(
      kernel,
      (x, y) => moved_total(kernel, page, rest, x, y),
      (x, y) => moved_tone(kernel, page, last, x, y),
      (x, y) => moved_total(kernel, page, area, x, y),
    )
    weigh_alike(
      kernel,
      (x, y) => moved_tone(kernel, page, last, x, y),
      (x, y) => moved_tone(kernel, page, (last.0, last.1), x, y),
    )
  } else {
    weigh_between(kernel, (x, y) => moved_total(kernel, page, area, x, y), 0, 0)
  }
}
