// Puts a TIFF's page together from its strips or its tiles.
import ../flaw { Extent, Flaw }
import ../packing { inflate, sample_at, unpack_lzw, unpack_runs }
import ../picture { Picture }
import ./directory { Directory }
import ./layout { Layout }

// Parts of a file may share their bytes, as blank tiles often do. So a small file could have the
// same padding read again and again, for hours. This is how many more bytes may be read that give
// few pixels or none. Parts that don't overlap never use it up.
pub type Allowance { left: Int }

pub fn Allowance.new(file_size: Size) -> Allowance { Allowance { left: 4 * file_size + (1 << 20) } }

pub fn Allowance.spend(edit self, bytes: Size) {
  if bytes > @left { fail Flaw.damaged("layout") }
  @left -= bytes
}

// The pixels of a block that are on the page, in one of its planes.
data Part { left: u32, top: u32, extent: Extent, plane: u8 }

pub fn read_picture(directory: Directory, edit allowance: Allowance) -> Picture {
  claim never panics
  claim if succeeds { result.left == 0 and result.top == 0 }
  claim if succeeds { result.width * result.height <= 500_000_000 }

  layout = Layout.of(directory)
  Layout { page, block, pixels, .. } = layout
  (across, down) = (page.width.ceil_div(block.width), page.height.ceil_div(block.height))
  (offsets_tag, sizes_tag) = directory.block_tags()
  count = u32(across * down * pixels.planes)
  (offsets, sizes) = (directory.numbers(offsets_tag, count), directory.numbers(sizes_tag, count))

  var samples = List<u8>()
  spec whole = page.width * pixels.channels * page.height
  for at in 0..Int(count) {
    invariant samples.size <= whole and (at < count or samples.size == whole)

    prove if at == count - 1 { at / across == down * pixels.planes - 1 }
    prove if at == count - 1 { at / across % down == down - 1 }
    (left, top) = (at % across * block.width, at / across % down * block.height)
    extent = Extent {
      width: min(block.width, page.width - left),
      height: min(block.height, page.height - top),
    }

    rows = unpacked(directory, layout, extent, (offsets[at], sizes[at]), edit allowance)

    // The page gets its memory only as the file shows that it has the pixels.
    samples.grow_to((top + extent.height) * page.width * pixels.channels, 0)
    part = Part { left: u32(left), top: u32(top), extent, plane: u8(at / across / down) }
    paste(layout, part, rows, edit samples)
  }

  if pixels is :bitmap {
    for edit sample in samples { sample = (sample & 1) * 255 }
  }

  if layout.is_zero_white {
    for edit sample in samples { sample = 255 - sample }
  }

  Picture { width: page.width, height: page.height, channels: pixels.channels, samples }
}

// Fetching a block takes at least as long as going through this many bytes.
const bytes_per_block = 64

// Returns at least those of a block's rows that are on the page. `stored` is its place and size.
fn unpacked(
  directory: Directory,
  layout: Layout,
  shown: Extent,
  stored: (u32, u32),
  edit allowance: Allowance,
) -> List<u8> {
  require shown.height <= layout.block.height
  claim never panics
  claim if succeeds { result.size >= layout.row_size() * shown.height }

  (at, stored_size) = stored
  size = u32(layout.row_size() * shown.height)
  contents = directory.tiff.contents
  contents.check_has(at, stored_size)

  packed_size = if layout.compression is :uncompressed {
    min(stored_size, size)
  } else {
    stored_size
  }

  var packed = contents.read(at, packed_size)
  if layout.is_low_bit_first {
    for edit byte in packed { byte = byte.reverse_bits() }
  }

  rows = match layout.compression {
    :uncompressed => take packed
    :packbits => unpack_runs(packed, size)
    :lzw => unpack_lzw(packed, size)
    :deflate => inflate(packed, layout.row_size() * layout.block.height, "pixel data")
  }

  if rows.size < size { fail Flaw.cut_short }

  work = Int(packed_size) + rows.size + bytes_per_block
  if work > 8 * shown.width * shown.height * layout.pixels.channels { allowance.spend(packed_size) }

  rows
}

// A bitmap's samples are left in their lowest bits.
fn paste(layout: Layout, part: Part, rows: [u8], edit samples: [u8]) {
  require part.plane < layout.pixels.planes, part.extent.width <= layout.block.width
  require part.left + part.extent.width <= layout.page.width
  require part.top + part.extent.height <= layout.page.height
  require rows.size >= layout.row_size() * part.extent.height
  require samples.size
    >= (part.top + part.extent.height) * layout.page.width * layout.pixels.channels
  claim never panics

  (width, channels) = (part.extent.width, layout.pixels.channels)
  for y in 0..part.extent.height {
    row = rows[y * layout.row_size()..][..layout.row_size()]
    edit out =
      samples[((part.top + y) * layout.page.width + part.left) * channels..][..width * channels]
    match layout.pixels {
      :bitmap => for x in 0..width { out[x] = sample_at(row, x, 1) }
      :gray | :color => out.copy_from(row[..out.size])
      :color_planes => for x in 0..width { out[3 * x + part.plane] = row[x] }
    }

    if layout.is_differenced and part.plane == layout.pixels.planes - 1 {
      for at in channels..out.size { out[at] = out[at] +% out[at - channels] }
    }
  }
}
