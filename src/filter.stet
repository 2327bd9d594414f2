// Applies a kernel to a picture, 64 byte products at a time.
//
// A weight takes two bytes, so all the high bytes are applied first, and then all the low ones.
// Most weights of a coarse screen have no high byte.
import cpu/simd512
import ./kernel { Kernel, weight_bits }
import ./lanes { add_products, lanes, zeros }
import ./picture { Channels, Picture, Rect }

// The samples in a row that are summed in registers together.
const vectors = 8
const block_size = vectors * lanes

// A picture is filtered in strips this many samples wide, which is whole blocks and whole pixels.
const strip_size = 3 * block_size

// One byte of the weights of four samples in a column. Two rows are filtered at once, since that
// takes half as many loads, and each has its own weights for those samples.
data Quad { offset: u32, for_upper: [u8; 4], for_lower: [u8; 4] }

pub type Filter {
  pub readonly reach: Size,
  channels: Channels,
  width: Size,  // of a strip with its margins, in pixels
  high: List<Quad>,
  low: List<Quad>,
}

pub fn Filter.new(kernel: Kernel, channels: Channels) -> Filter {
  width = (strip_size / channels + 2 * kernel.reach).round_up(lanes)
  Filter {
    reach: kernel.reach,
    channels,
    width,
    high: quads(kernel, channels, width, weight => u8(weight / 256)),
    low: quads(kernel, channels, width, weight => u8(weight % 256)),
  }
}

// Leaves out the zeros around the kernel's shape.
fn quads(kernel: Kernel, channels: Channels, width: Size, byte_of: fn(i16) -> u8) -> List<Quad> {
  side = 2 * kernel.reach + 1
  var found = List<Quad>()
  for x in 0..side {
    // It's padded above for the lower row, and below for the last quad.
    var column = List.filled(side + 5, u8(0))
    for y in 0..side { column[y + 1] = byte_of(kernel.weight(x, y)) }

    var y = 0
    while y <= side {
      if column[y] == 0 and column[y + 1] == 0 {
        y += 1
        continue
      }

      found.push(Quad {
        offset: u32(4 * (y * width + x) * channels),
        for_upper: [column[y + 1], column[y + 2], column[y + 3], column[y + 4]],
        for_lower: [column[y], column[y + 1], column[y + 2], column[y + 3]],
      })

      y += 4
    }
  }

  found
}

// Returns the filtered samples of `area`, row by row.
pub fn Filter.apply(self, page: Picture, area: Rect) -> List<u8> {
  require page.channels == @channels

  (stride, out_stride) = (@width * @channels, area.width() * @channels)
  rows = area.height().round_up(2) + 2 * @reach
  var samples = List.filled(stride * (rows + 3), u8(0))
  var stacks = List.filled(4 * stride * rows, i8(0))
  var out = List.filled(out_stride * area.height(), u8(0))
  for start in 0..out_stride by strip_size {
    end = min(start + strip_size, out_stride)
    strip = Rect { ..area, left: area.left + start / @channels, right: area.left + end / @channels }
    page.copy_block(strip.grown(@reach), stride, edit samples)
    stack(samples, stride, edit stacks)
    for x in start..end by block_size {
      @apply_to_blocks(stacks[4 * (x - start)..], x, out_stride, edit out)
    }
  }

  out
}

// Puts each sample together with the three below it. They're made signed, by taking off 128.
simd fn stack(samples: [u8], stride: Size, edit stacks: [i8]) {
  simd512.enable()
  count = stacks.size / 4
  (first, second) = (samples[..count], samples[stride..][..count])
  (third, fourth) = (samples[2 * stride..][..count], samples[3 * stride..][..count])
  for at in 0..count {
    stacks[4 * at] = i8.wrap(first[at] ^ 128)
    stacks[4 * at + 1] = i8.wrap(second[at] ^ 128)
    stacks[4 * at + 2] = i8.wrap(third[at] ^ 128)
    stacks[4 * at + 3] = i8.wrap(fourth[at] ^ 128)
  }
}

// Fills in a block's width of each row of `out`, from column `x` on. The sums can't wrap, since the
// weights add up to one, and for the same reason each result fits in a byte.
simd fn Filter.apply_to_blocks(self, stacks: [i8], x: Size, out_stride: Size, edit out: [u8]) {
  simd512.enable()
  height = out.size / out_stride
  for y in 0..height by 2 {
    source = stacks[4 * y * @width * @channels..]
    var sums = [zeros; 2 * vectors]
    add_quads(@high, source, edit sums)

    // This also gives back the 128 that was taken off, and adds a half for rounding.
    for i in 0..2 * vectors {
      for k in 0..lanes {
        sums[i][k] = (sums[i][k] <<% 8) +% (257 << (weight_bits - 1))
      }
    }

    add_quads(@low, source, edit sums)
    for row in 0..2 {
      if y + row == height { break }
      var tones = [u8(0); block_size]
      for i in 0..vectors {
        for k in 0..lanes {
          tones[i * lanes + k] = u8.wrap(sums[row * vectors + i][k] >> weight_bits)
        }
      }

      edit rest = out[(y + row) * out_stride..][x..out_stride]
      if rest.size >= block_size {
        rest[..block_size].copy_from(tones)
      } else {
        rest.copy_from(tones[..rest.size])
      }
    }
  }
}

inline fn add_quads(quads: [Quad], stacks: [i8], edit sums: [[i32; lanes]; 2 * vectors]) {
  for quad in quads {
    block = stacks[Int(quad.offset)..][..4 * block_size]
    (upper, lower) = (repeated(quad.for_upper), repeated(quad.for_lower))
    for i in 0..vectors {
      add_products(edit sums[i], upper, block[4 * lanes * i..])
      add_products(edit sums[vectors + i], lower, block[4 * lanes * i..])
    }
  }
}

inline fn repeated(weights: [u8; 4]) -> [u8; 4 * lanes] {
  var all = [u8(0); 4 * lanes]
  for k in 0..4 * lanes { all[k] = weights[k % 4] }
  all
}
