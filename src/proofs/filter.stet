// Why the quads of bytes add up to the weighted average.
part of filter

spec fn signed_at(samples: [u8], at: Int) -> Int { Int(samples.get(at) else 0) - 128 }

spec fn weighted_at(weight: Int, samples: [u8], at: Int) -> Int {
  opaque

  claim if weight == 0 { result == 0 }

  weight * signed_at(samples, at)
}

// Whether the stacks are those of the samples from `from` on.
spec fn are_stacks_of(stacks: [i8], samples: [u8], from: Int, stride: Int) -> Bool {
  every at in 0..stacks.size {
    stacks[at] == signed_at(samples, from + at / 4 + at % 4 * stride)
  }
}

// What a quad adds to the sum for the upper row, which is 0, or for the lower one.
spec fn quad_total(quad: Quad, row: Int, samples: [u8], at: Int, stride: Int) -> Int {
  (weights, first) = (if row == 0 { quad.for_upper } else { quad.for_lower }, at + quad.offset / 4)
  weighted_at(weights[0], samples, first)
    + weighted_at(weights[1], samples, first + stride)
    + weighted_at(weights[2], samples, first + 2 * stride)
    + weighted_at(weights[3], samples, first + 3 * stride)
}

spec fn quads_total(quads: [Quad], row: Int, samples: [u8], at: Int, stride: Int) -> Int {
  last = quads.last() else return 0
  quads_total(quads[..quads.size - 1], row, samples, at, stride)
    + quad_total(last, row, samples, at, stride)
}

spec fn byte_at(kernel: Kernel, is_high: Bool, x: Int, y: Int) -> Int {
  if is_high { kernel.at(x, y) / 256 } else { kernel.at(x, y) % 256 }
}

// What one byte of a column's first weights comes to, over the samples from `at` down.
spec fn column_total(
  kernel: Kernel,
  is_high: Bool,
  x: Int,
  rows: Int,
  samples: [u8],
  at: Int,
  stride: Int,
) -> Int {
  if rows <= 0 { return 0 }
  column_total(kernel, is_high, x, rows - 1, samples, at, stride)
    + weighted_at(byte_at(kernel, is_high, x, rows - 1), samples, at + (rows - 1) * stride)
}

spec fn columns_total(
  kernel: Kernel,
  is_high: Bool,
  columns: Int,
  samples: [u8],
  at: Int,
  stride: Int,
  channels: Int,
) -> Int {
  if columns <= 0 { return 0 }
  columns_total(kernel, is_high, columns - 1, samples, at, stride, channels) + column_total(
    kernel,
    is_high,
    columns - 1,
    2 * kernel.reach + 1,
    samples,
    at + (columns - 1) * channels,
    stride,
  )
}

// Whether the quads have one byte of the kernel's first `x` columns, and of `y` rows of the next.
spec fn are_quads_of(
  quads: [Quad],
  kernel: Kernel,
  is_high: Bool,
  x: Int,
  y: Int,
  stride: Int,
  channels: Int,
) -> Bool {
  opaque

  every place: Place {
    agrees_at(quads, kernel, is_high, x, y, stride, channels, place)
  }
}

spec data Place { samples: List<u8>, at: Int, is_lower: Bool }

spec fn agrees_at(
  quads: [Quad],
  kernel: Kernel,
  is_high: Bool,
  x: Int,
  y: Int,
  stride: Int,
  channels: Int,
  place: Place,
) -> Bool {
  (row, top) = if place.is_lower { (1, place.at + stride) } else { (0, place.at) }
  quads_total(quads, row, place.samples, place.at, stride)
    == columns_total(kernel, is_high, x, place.samples, top, stride, channels)
      + column_total(kernel, is_high, x, y - row, place.samples, top + x * channels, stride)
}

proof fn four_rows(
  kernel: Kernel,
  is_high: Bool,
  x: Int,
  y: Int,
  samples: [u8],
  at: Int,
  stride: Int,
) {
  require y >= -1
  claim column_total(kernel, is_high, x, y + 4, samples, at, stride)
    == column_total(kernel, is_high, x, y, samples, at, stride)
      + weighted_at(byte_at(kernel, is_high, x, y), samples, at + y * stride)
      + weighted_at(byte_at(kernel, is_high, x, y + 1), samples, at + y * stride + stride)
      + weighted_at(byte_at(kernel, is_high, x, y + 2), samples, at + y * stride + 2 * stride)
      + weighted_at(byte_at(kernel, is_high, x, y + 3), samples, at + y * stride + 3 * stride)
}

proof fn added_quad(
  quads: [Quad],
  quad: Quad,
  kernel: Kernel,
  is_high: Bool,
  x: Int,
  y: Int,
  stride: Int,
  channels: Int,
) {
  require y >= 0, are_quads_of(quads, kernel, is_high, x, y, stride, channels)
  require quad.offset == 4 * (y * stride + x * channels)
  require every i in 0..4 {
    quad.for_upper[i] == byte_at(kernel, is_high, x, y + i)
      and quad.for_lower[i] == byte_at(kernel, is_high, x, y + i - 1)
  }

  claim are_quads_of(quads + [quad], kernel, is_high, x, y + 4, stride, channels)

  prove every place: Place {
    agrees_at(quads + [quad], kernel, is_high, x, y + 4, stride, channels, place)
  } by {
    if place.is_lower {
      four_rows(kernel, is_high, x, y - 1, place.samples, place.at + stride + x * channels, stride)
    } else {
      four_rows(kernel, is_high, x, y, place.samples, place.at + x * channels, stride)
    }
  }
}

proof fn finished_column(
  quads: [Quad],
  kernel: Kernel,
  is_high: Bool,
  x: Int,
  y: Int,
  stride: Int,
  channels: Int,
) {
  require x >= 0,
    y > 2 * kernel.reach + 1,
    are_quads_of(quads, kernel, is_high, x, y, stride, channels)
  claim are_quads_of(quads, kernel, is_high, x + 1, 0, stride, channels)
}

// The two bytes together are the weight, and the samples get their 128 back.
proof fn bytes_of_column(
  kernel: Kernel,
  x: Int,
  rows: Int,
  samples: [u8],
  at: Int,
  stride: Int,
  under: fn(Int, Int) -> Int,
) {
  require rows >= 0, every y in 0..rows { under(x, y) == signed_at(samples, at + y * stride) + 128 }
  claim 256 * column_total(kernel, true, x, rows, samples, at, stride)
      + column_total(kernel, false, x, rows, samples, at, stride)
      + 128 * kernel.column_weight(x, rows)
    == range_list(0, rows).sum(y => kernel.at(x, y) * under(x, y))

  if rows > 0 {
    bytes_of_column(kernel, x, rows - 1, samples, at, stride, under)
    bytes_of_weight(kernel.at(x, rows - 1), samples, at + (rows - 1) * stride, under(x, rows - 1))
  }
}

proof fn bytes_of_weight(weight: Int, samples: [u8], at: Int, tone: Int) {
  require weight >= 0, tone == signed_at(samples, at) + 128
  claim 256 * weighted_at(weight / 256, samples, at)
      + weighted_at(weight % 256, samples, at)
      + 128 * weight
    == weight * tone
}

proof fn bytes_of_columns(
  kernel: Kernel,
  columns: Int,
  samples: [u8],
  at: Int,
  stride: Int,
  channels: Int,
  under: fn(Int, Int) -> Int,
) {
  spec side = 2 * kernel.reach + 1

  require columns >= 0
  require every x in 0..columns {
    every y in 0..side {
      under(x, y) == signed_at(samples, at + x * channels + y * stride) + 128
    }
  }

  claim 256 * columns_total(kernel, true, columns, samples, at, stride, channels)
      + columns_total(kernel, false, columns, samples, at, stride, channels)
      + 128 * kernel.corner_weight(columns, side)
    == range_list(0, columns).sum(x => range_list(0, side).sum(y => kernel.at(x, y) * under(x, y)))

  if columns > 0 {
    bytes_of_columns(kernel, columns - 1, samples, at, stride, channels, under)
    bytes_of_column(
      kernel,
      columns - 1,
      side,
      samples,
      at + (columns - 1) * channels,
      stride,
      under,
    )
  }
}

// The rounded average of the samples under the kernel, when its corner is at `at`.
spec fn Filter.average_at(self, samples: [u8], at: Int) -> Int {
  opaque

  (weigh(@kernel, (x, y) => @sample_under(samples, at, x, y)) + 8192).floor_div(16_384)
}

spec fn Filter.sample_under(self, samples: [u8], at: Int, x: Int, y: Int) -> Int {
  signed_at(samples, at + x * @channels + y * @stride) + 128
}

// A lane's exact sum fits, and its upper part is the average.
proof fn lane_has_average(filter: Filter, row: Int, samples: [u8], at: Int) {
  spec sum = 256 * quads_total(filter.high, row, samples, at, filter.stride)
    + quads_total(filter.low, row, samples, at, filter.stride)
    + 257 * 8192

  require 0 <= row <= 1

  claim 0 <= sum < 256 * 16_384
    and sum / 16_384 == filter.average_at(samples, at + row * filter.stride)

  (kernel, stride, channels) = (filter.kernel, filter.stride, filter.channels)
  (side, top) = (2 * kernel.reach + 1, at + row * stride)
  place = Place { samples, at, is_lower: row == 1 }
  prove agrees_at(filter.high, kernel, true, side, 0, stride, channels, place)
  prove agrees_at(filter.low, kernel, false, side, 0, stride, channels, place)
  bytes_of_columns(
    kernel,
    side,
    samples,
    top,
    stride,
    channels,
    (x, y) => filter.sample_under(samples, top, x, y),
  )
  weigh_between(kernel, (x, y) => filter.sample_under(samples, top, x, y), 0, 255)
  weights_add_up(kernel)
  unfold filter.average_at(samples, top)
}

// In a copy of a block of the page, the average is the page's.
proof fn average_in_block(
  filter: Filter,
  page: Picture,
  block: Rect,
  samples: [u8],
  column: Int,
  y: Int,
) {
  spec (reach, channels) = (filter.kernel.reach, filter.channels)

  require page.channels == channels,
    page.has_block(block, block.bottom - block.top, filter.stride, samples)
  require 0 <= column < (block.right - block.left - 2 * reach) * channels
  require 0 <= y < block.bottom - block.top - 2 * reach

  claim filter.average_at(samples, y * filter.stride + column) == smoothed_tone(
    filter.kernel,
    page,
    (block.left + reach) * channels + column,
    block.top + reach + y,
  )

  (at, center) =
    (y * filter.stride + column, ((block.left + reach) * channels + column, block.top + reach + y))

  weigh_alike(
    filter.kernel,
    (dx, dy) => filter.sample_under(samples, at, dx, dy),
    (dx, dy) => moved_tone(filter.kernel, page, center, dx, dy),
  )
}

// Where the kernel's corner is for lane `k` of vector `i`, if that's in the upper row.
spec fn lane_at(from: Int, i: Int, k: Int) -> Int { from + i % vectors * lanes + k }

spec fn has_quad(before: Sums, after: Sums, quad: Quad, i: Int, block: [i8]) -> Bool {
  opaque

  every k in 0..lanes {
    is_wrapped(after[k], before[k] + quad_product(quad, i, k, block))
  }
}

spec fn quad_product(quad: Quad, i: Int, k: Int, block: [i8]) -> Int {
  (weights, at) = (if i < vectors { quad.for_upper } else { quad.for_lower }, 4 * lane_at(0, i, k))
  weights[0] * Int(block.get(at) else 0)
    + weights[1] * Int(block.get(at + 1) else 0)
    + weights[2] * Int(block.get(at + 2) else 0)
    + weights[3] * Int(block.get(at + 3) else 0)
}

proof fn products_of_quad(
  before: Sums,
  after: Sums,
  quad: Quad,
  i: Int,
  repeats: [u8],
  block: [i8],
) {
  spec weights = if i < vectors { quad.for_upper } else { quad.for_lower }

  require 0 <= i < 2 * vectors, block.size == 4 * block_size, repeats.size == 4 * lanes
  require every k in 0..4 * lanes { repeats[k] == weights[k % 4] }
  require has_products(before, after, repeats, block[4 * lanes * (i % vectors)..])

  claim has_quad(before, after, quad, i, block)
}

spec fn has_added(
  before: [Sums; 2 * vectors],
  after: [Sums; 2 * vectors],
  quads: [Quad],
  samples: [u8],
  from: Int,
  stride: Int,
) -> Bool {
  every i in 0..2 * vectors {
    every k in 0..lanes {
      is_wrapped(
        after[i][k],
        before[i][k] + quads_total(quads, i / vectors, samples, lane_at(from, i, k), stride),
      )
    }
  }
}

proof fn quad_in_stacks(
  quad: Quad,
  i: Int,
  k: Int,
  stacks: [i8],
  samples: [u8],
  from: Int,
  stride: Int,
) {
  require 0 <= i < 2 * vectors, 0 <= k < lanes, quad.offset + 4 * block_size <= stacks.size
  require are_stacks_of(stacks, samples, from, stride)
  claim quad_product(quad, i, k, stacks[quad.offset..][..4 * block_size])
    == quad_total(quad, i / vectors, samples, lane_at(from, i, k), stride)

  (at, first) = (quad.offset + 4 * lane_at(0, i, k), lane_at(from, i, k) + quad.offset / 4)
  prove stacks[at] == signed_at(samples, first)
  prove stacks[at + 1] == signed_at(samples, first + stride)
  prove stacks[at + 3] == signed_at(samples, first + 3 * stride)
}

proof fn added_one(
  first: [Sums; 2 * vectors],
  before: [Sums; 2 * vectors],
  after: [Sums; 2 * vectors],
  quads: [Quad],
  done: Int,
  stacks: [i8],
  samples: [u8],
  from: Int,
  stride: Int,
) {
  require 0 <= done < quads.size, quads[done].offset + 4 * block_size <= stacks.size
  require are_stacks_of(stacks, samples, from, stride)
  require has_added(first, before, quads[..done], samples, from, stride)
  require every i in 0..2 * vectors {
    has_quad(before[i], after[i], quads[done], i, stacks[quads[done].offset..][..4 * block_size])
  }

  claim has_added(first, after, quads[..done + 1], samples, from, stride)

  prove every i in 0..2 * vectors {
    every k in 0..lanes {
      is_wrapped(
        after[i][k],
        first[i][k]
          + quads_total(quads[..done + 1], i / vectors, samples, lane_at(from, i, k), stride),
      )
    }
  } by {
    quad_in_stacks(quads[done], i, k, stacks, samples, from, stride)
  }
}

proof fn wrapped_twice(highs: i32, shifted: i32, sum: i32, high: Int, low: Int) {
  require is_wrapped(highs, high),
    is_wrapped(shifted, 256 * highs + 257 * 8192),
    is_wrapped(sum, shifted + low)
  require 0 <= 256 * high + low + 257 * 8192 < 256 * 16_384
  claim sum == 256 * high + low + 257 * 8192
}

// Whether the first `rows` have their block at column `x`, and nothing else has changed.
spec fn Filter.has_blocks(
  self,
  before: [u8],
  after: [u8],
  x: Int,
  out_stride: Int,
  rows: Int,
  samples: [u8],
  from: Int,
) -> Bool {
  require out_stride > 0

  after.size == before.size and every y in 0..before.size / out_stride {
    every column in 0..out_stride {
      if y < rows and x <= column < x + block_size {
        after.get(y * out_stride + column) is some(tone)
          and tone == @average_at(samples, from + y * @stride + column - x)
      } else {
        after.get(y * out_stride + column) == before.get(y * out_stride + column)
      }
    }
  }
}

proof fn stored_row(
  filter: Filter,
  first: [u8],
  before: [u8],
  after: [u8],
  x: Int,
  out_stride: Int,
  row: Int,
  samples: [u8],
  from: Int,
) {
  spec start = row * out_stride + x

  require 0 <= x < out_stride, 0 <= row < first.size / out_stride, after.size == before.size
  require filter.has_blocks(first, before, x, out_stride, row, samples, from)
  require every at in 0..after.size {
    if start <= at < start + min(block_size, out_stride - x) {
      after[at] == filter.average_at(samples, from + row * filter.stride + at - start)
    } else {
      after[at] == before[at]
    }
  }

  claim filter.has_blocks(first, after, x, out_stride, row + 1, samples, from)
}

proof fn added_blocks(
  filter: Filter,
  page: Picture,
  area: Rect,
  before: [u8],
  after: [u8],
  x: Int,
  end: Int,
  samples: [u8],
  start: Int,
) {
  spec (out_stride, height) = ((area.right - area.left) * page.channels, area.bottom - area.top)

  require 0 <= x < end, end == min(x + block_size, out_stride), before.size / out_stride == height
  require filter.has_smoothed(page, area, x, before)
  require filter.has_blocks(before, after, x, out_stride, height, samples, x - start)
  require every y in 0..height {
    every column in x..end {
      filter.average_at(samples, y * filter.stride + column - start)
        == smoothed_tone(filter.kernel, page, area.left * page.channels + column, area.top + y)
    }
  }

  claim filter.has_smoothed(page, area, end, after)
}

// A quad begins in the kernel's square, or in the row below it.
spec fn reaches_at_most(quad: Quad, kernel: Kernel, stride: Int, channels: Int) -> Bool {
  quad.offset <= 4 * ((2 * kernel.reach + 1) * stride + 2 * kernel.reach * channels)
}

// How many bytes of stacks it takes to filter one block of an even number of rows.
spec fn Filter.stacks_for(self, rows: Int) -> Int {
  4 * ((rows + 2 * @kernel.reach - 1) * @stride + 2 * @kernel.reach * @channels + block_size)
}
