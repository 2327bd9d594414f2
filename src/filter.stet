// Applies a kernel to a picture, 64 byte products at a time.
//
// A weight takes two bytes, so all the high bytes are applied first, and then all the low ones.
// Most weights of a coarse screen have no high byte.
part proofs/filter

import cpu/simd512
import ./kernel { Kernel, weight_bits, weights_add_up }
import ./lanes { Sums, add_products, has_products, is_wrapped, lanes, zeros }
import ./picture { Channels, Picture, Rect, is_on_a_page }
import ./tone { moved_tone, smoothed_tone, weigh, weigh_alike, weigh_between }

// The samples in a row that are summed in registers together.
const vectors = 8
const block_size = vectors * lanes

// A picture is filtered in strips this many samples wide, which is whole blocks and whole pixels.
const strip_size = 3 * block_size

// One byte of the weights of four samples in a column. Two rows are filtered at once, since that
// takes half as many loads, and each has its own weights for those samples.
data Quad { offset: u32, for_upper: [u8; 4], for_lower: [u8; 4] } where offset % 4 == 0

pub type Filter {
  pub readonly kernel: Kernel,
  channels: Channels,
  stride: Size,  // of a strip with its margins
  high: List<Quad>,
  low: List<Quad>,
}
  claim strip_size + 2 * @kernel.reach * @channels <= @stride <= 1024
  claim every quad in @high { reaches_at_most(quad, @kernel, @stride, @channels) }
  claim every quad in @low { reaches_at_most(quad, @kernel, @stride, @channels) }
  claim are_quads_of(@high, @kernel, true, 2 * @kernel.reach + 1, 0, @stride, @channels)
  claim are_quads_of(@low, @kernel, false, 2 * @kernel.reach + 1, 0, @stride, @channels)

pub fn Filter.new(kernel: Kernel, channels: Channels) -> Filter {
  claim never panics
  claim identical(result.kernel, kernel)

  stride = (strip_size / channels + 2 * kernel.reach).round_up(lanes) * channels
  Filter {
    kernel,
    channels,
    stride,
    high: quads(kernel, is_high: true, stride, channels),
    low: quads(kernel, is_high: false, stride, channels),
  }
}

pub fn Filter.reach(self) -> Size { @kernel.reach }

// Leaves out the zeros around the kernel's shape.
fn quads(kernel: Kernel, is_high: Bool, stride: Size, channels: Channels) -> List<Quad> {
  require stride <= 1024
  claim never panics
  claim every quad in result { reaches_at_most(quad, kernel, stride, channels) }
  claim are_quads_of(result, kernel, is_high, 2 * kernel.reach + 1, 0, stride, channels)

  side = 2 * kernel.reach + 1
  var found = List<Quad>()
  for x in 0..side {
    invariant are_quads_of(found, kernel, is_high, x, 0, stride, channels)
    invariant found.size <= 128 * x
      and every quad in found { reaches_at_most(quad, kernel, stride, channels) }

    column = column_of_bytes(kernel, is_high, x)
    var y = 0
    while y <= side {
      invariant y >= 0 and are_quads_of(found, kernel, is_high, x, y, stride, channels)
      invariant y <= side + 4
        and found.size <= 128 * x + y
        and every quad in found { reaches_at_most(quad, kernel, stride, channels) }

      if column[y] == 0 and column[y + 1] == 0 {
        y += 1
        continue
      }

      quad = Quad {
        offset: u32(4 * (y * stride + x * channels)),
        for_upper: [column[y + 1], column[y + 2], column[y + 3], column[y + 4]],
        for_lower: [column[y], column[y + 1], column[y + 2], column[y + 3]],
      }

      proof added_quad(found, quad, kernel, is_high, x, y, stride, channels)
      found.push(quad)
      y += 4
    }

    proof finished_column(found, kernel, is_high, x, y, stride, channels)
  }

  found
}

// It's padded above for the lower row, and below for the last quad.
fn column_of_bytes(kernel: Kernel, is_high: Bool, x: Int) -> List<u8> {
  require 0 <= x <= 2 * kernel.reach
  claim result.size == 2 * kernel.reach + 6
  claim every y, byte in result { byte == byte_at(kernel, is_high, x, y - 1) }

  side = 2 * kernel.reach + 1
  List.filled_by(side + 5, y => {
    weight = if 1 <= y <= side { kernel.weight(x, y - 1) } else { 0 }
    u8(if is_high { weight / 256 } else { weight % 256 })
  })
}

// Returns the filtered samples of `area`, row by row.
pub fn Filter.apply(self, page: Picture, area: Rect) -> List<u8> {
  require page.channels == @channels, is_on_a_page(area)
  require area.width() * @channels * area.height() <= 1 << 48
  claim never panics

  // Each is the kernel's weighted average of the page there, to the nearest level.
  claim result.size == area.width() * page.channels * area.height()
  claim @has_smoothed(page, area, area.width() * page.channels, result)

  out_stride = area.width() * @channels
  rows = area.height().round_up(2) + 2 * @reach()
  var samples = List.filled(@stride * (rows + 3), u8(0))
  var stacks = List.filled(4 * @stride * rows, i8(0))
  var out = List.filled(out_stride * area.height(), u8(0))
  var start = 0
  while start < out_stride {
    invariant 0 <= start <= out_stride and start % @channels == 0 and stacks.size % 4 == 0
    invariant out.size == out_stride * area.height() and @has_smoothed(page, area, start, out)

    end = min(start + strip_size, out_stride)
    strip = Rect { ..area, left: area.left + start / @channels, right: area.left + end / @channels }
    block = strip.grown(@reach())
    prove (block.right - block.left) * @channels == end - start + 2 * @kernel.reach * @channels by {
      cases @channels == 1
    }

    prove (block.left + @kernel.reach) * @channels == area.left * @channels + start by {
      cases @channels == 1
    }

    page.copy_block(block, @stride, edit samples)
    stack(samples, @stride, edit stacks)
    prove every y in 0..area.height() {
      every column in start..end {
        @average_at(samples, y * @stride + column - start)
          == smoothed_tone(@kernel, page, area.left * @channels + column, area.top + y)
      }
    } by {
      average_in_block(self, page, block, samples, column - start, y)
    }

    var x = start
    while x < end {
      invariant start <= x and (x - start) % block_size == 0
      invariant out.size == out_stride * area.height()
        and @has_smoothed(page, area, min(x, end), out)

      spec before = out
      prove out.size / out_stride == area.height()
      prove min(x + block_size, end) == min(x + block_size, out_stride)
      @apply_to_blocks(
        stacks[4 * (x - start)..],
        x,
        out_stride,
        edit out,
        proof_only(samples),
        proof_only(x - start),
      )
      proof added_blocks(self, page, area, before, out, x, min(x + block_size, end), samples, start)
      x += block_size
    }

    start = end
  }

  out
}

// Whether the first `columns` samples of each row are the smoothed page's.
pub spec fn Filter.has_smoothed(self, page: Picture, area: Rect, columns: Int, out: [u8]) -> Bool {
  every y in 0..area.bottom - area.top {
    every column in 0..columns {
      out.get(y * ((area.right - area.left) * page.channels) + column) is some(tone)
        and tone == smoothed_tone(@kernel, page, area.left * page.channels + column, area.top + y)
    }
  }
}

// Puts each sample together with the three below it. They're made signed, by taking off 128.
simd fn stack(samples: [u8], stride: Size, edit stacks: [i8]) {
  proved require stacks.size % 4 == 0
  proved require samples.size >= 3 * stride + stacks.size / 4
  claim never panics
  claim are_stacks_of(stacks, samples, 0, stride)

  simd512.enable()
  count = stacks.size / 4
  (first, second) = (samples[..count], samples[stride..][..count])
  (third, fourth) = (samples[2 * stride..][..count], samples[3 * stride..][..count])
  for at in 0..count {
    stacks[4 * at] = signed(first[at])
    stacks[4 * at + 1] = signed(second[at])
    stacks[4 * at + 2] = signed(third[at])
    stacks[4 * at + 3] = signed(fourth[at])
  }
}

inline fn signed(sample: u8) -> i8 {
  claim result == sample - 128

  i8.wrap(sample ^ 128)
}

// Fills in a block's width of each row of `out`, from column `x` on. The stacks are those of
// `_samples`, from `_from` on.
simd fn Filter.apply_to_blocks(
  self,
  stacks: [i8],
  x: Size,
  out_stride: Size,
  edit out: [u8],
  _samples: ProofOnly<List<u8>>,
  _from: ProofOnly<Int>,
) {
  proved require x < out_stride,
    0 <= _from <= strip_size,
    are_stacks_of(stacks, _samples, _from, @stride)
  proved require stacks.size >= @stacks_for((out.size / out_stride).round_up(2))
  claim never panics
  claim @has_blocks(old out, out, x, out_stride, out.size / out_stride, _samples, _from)

  simd512.enable()
  height = out.size / out_stride
  for pair in 0..height.ceil_div(2) {
    // The rows above have their block, and nothing else has changed.
    invariant @has_blocks(old out, out, x, out_stride, min(2 * pair, height), _samples, _from)

    y = 2 * pair
    sums =
      @block_sums(stacks[4 * y * @stride..], proof_only(_samples), proof_only(_from + y * @stride))
    for row in 0..2 {
      invariant @has_blocks(old out, out, x, out_stride, min(y + row, height), _samples, _from)

      if y + row == height { break }
      spec before = out
      store_tones(sums, row, edit out[(y + row) * out_stride..][x..out_stride])
      proof stored_row(self, old out, before, out, x, out_stride, y + row, _samples, _from)
    }
  }
}

// The sums for a block of two rows. They may wrap on the way, but not in the end, since the weights
// add up to one.
inline fn Filter.block_sums(
  self,
  stacks: [i8],
  _samples: ProofOnly<List<u8>>,
  _from: ProofOnly<Int>,
) -> [Sums; 2 * vectors] {
  proved require are_stacks_of(stacks, _samples, _from, @stride), stacks.size >= @stacks_for(2)
  claim never panics
  claim every i in 0..2 * vectors {
    every k in 0..lanes {
      0 <= result[i][k] < 256 * 16_384
        and result[i][k] / 16_384
          == @average_at(_samples, lane_at(_from, i, k) + i / vectors * @stride)
    }
  }

  var sums = [zeros; 2 * vectors]
  add_quads(@high, stacks, edit sums, proof_only(_samples), proof_only(_from), proof_only(@stride))
  spec highs = sums
  shift_up(edit sums)
  spec shifted = sums
  add_quads(@low, stacks, edit sums, proof_only(_samples), proof_only(_from), proof_only(@stride))
  prove every i in 0..2 * vectors {
    every k in 0..lanes {
      0 <= sums[i][k] < 256 * 16_384
        and sums[i][k] / 16_384
          == @average_at(_samples, lane_at(_from, i, k) + i / vectors * @stride)
    }
  } by {
    high = quads_total(@high, i / vectors, _samples, lane_at(_from, i, k), @stride)
    low = quads_total(@low, i / vectors, _samples, lane_at(_from, i, k), @stride)
    lane_has_average(self, i / vectors, _samples, lane_at(_from, i, k))
    wrapped_twice(highs[i][k], shifted[i][k], sums[i][k], high, low)
  }

  sums
}

// Makes room for the low bytes. This also gives back the 128 that was taken off, and adds a half
// for rounding.
inline fn shift_up(edit sums: [Sums; 2 * vectors]) {
  claim every i in 0..2 * vectors {
    every k in 0..lanes { is_wrapped(sums[i][k], 256 * (old sums)[i][k] + 257 * 8192) }
  }

  for i in 0..2 * vectors {
    for k in 0..lanes { sums[i][k] = sums[i][k] *% 256 +% (257 << (weight_bits - 1)) }
  }
}

// Writes a row's tones at the start of `out`, or as many as fit.
inline fn store_tones(sums: [Sums; 2 * vectors], row: Int, edit out: [u8]) {
  proved require 0 <= row < 2,
    every each in sums {
      every sum in each { 0 <= sum < 256 * 16_384 }
    }

  claim every at in 0..out.size {
    if at < block_size {
      out[at] == sums[row * vectors + at / lanes][at % lanes] / 16_384
    } else {
      out[at] == (old out)[at]
    }
  }

  var tones = [u8(0); block_size]
  for i in 0..vectors {
    for k in 0..lanes {
      tones[i * lanes + k] = u8.wrap(sums[row * vectors + i][k] >> weight_bits)
    }
  }

  if out.size >= block_size {
    out[..block_size].copy_from(tones)
  } else {
    out.copy_from(tones[..out.size])
  }
}

inline fn add_quads(
  quads: [Quad],
  stacks: [i8],
  edit sums: [Sums; 2 * vectors],
  _samples: ProofOnly<List<u8>>,
  _from: ProofOnly<Int>,
  _stride: ProofOnly<Int>,
) {
  proved require are_stacks_of(stacks, _samples, _from, _stride)
  proved require every quad in quads { quad.offset + 4 * block_size <= stacks.size }
  claim never panics
  claim has_added(old sums, sums, quads, _samples, _from, _stride)

  for done, quad in quads {
    // Each lane has the products of the quads so far, apart from wrapping.
    invariant has_added(old sums, sums, quads[..done], _samples, _from, _stride)

    spec before = sums
    add_quad(quad, stacks[Int(quad.offset)..][..4 * block_size], edit sums)
    proof added_one(old sums, before, sums, quads, done, stacks, _samples, _from, _stride)
  }
}

inline fn add_quad(quad: Quad, block: [i8], edit sums: [Sums; 2 * vectors]) {
  require block.size == 4 * block_size
  claim every i in 0..2 * vectors { has_quad((old sums)[i], sums[i], quad, i, block) }

  (upper, lower) = (repeated(quad.for_upper), repeated(quad.for_lower))
  for i in 0..vectors {
    invariant every j in 0..2 * vectors {
      if j % vectors < i {
        has_quad((old sums)[j], sums[j], quad, j, block)
      } else {
        sums[j] == (old sums)[j]
      }
    }

    add_products(edit sums[i], upper, block[4 * lanes * i..])
    add_products(edit sums[vectors + i], lower, block[4 * lanes * i..])
    proof products_of_quad((old sums)[i], sums[i], quad, i, upper, block)
    proof products_of_quad(
      (old sums)[vectors + i],
      sums[vectors + i],
      quad,
      vectors + i,
      lower,
      block,
    )
  }
}

inline fn repeated(weights: [u8; 4]) -> [u8; 4 * lanes] {
  claim every k in 0..4 * lanes { result[k] == weights[k % 4] }

  var all = [u8(0); 4 * lanes]
  for k in 0..4 * lanes { all[k] = weights[k % 4] }
  all
}
