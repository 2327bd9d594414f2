// What a TIFF's directory says about its page.
import ../flaw { Extent, Flaw, max_pixels }
import ../picture { Channels }
import ../tags { Orientation, Resolution, Tags, Unit }
import ./directory { Directory }
import ./fields { Tag }

// A pixel has `bits` in each of the `planes`, which are stored one after another.
pub table Pixels | channels: Channels | planes: u8 | bits: u8 {
  bitmap         | 1                  | 1          | 1
  gray           | 1                  | 1          | 8
  color          | 3                  | 1          | 24
  color_planes   | 3                  | 3          | 8
}

pub type Compression = uncompressed | packbits | lzw | deflate

// A block is a strip or a tile. Those at the right and the bottom may stick out of the page.
pub data Layout {
  page: Extent,
  block: Extent,
  pixels: Pixels,
  compression: Compression,
  is_zero_white: Bool,
  is_differenced: Bool,
  is_low_bit_first: Bool,
}

// The number of bytes in a block's row.
pub fn Layout.row_size(self) -> Size { (@block.width * @pixels.bits).ceil_div(8) }

// Fails, naming what's wrong, unless the page is of a kind that can be read.
pub fn Layout.of(directory: Directory) -> Layout {
  claim never panics

  page = Extent.of(directory.required(:width), directory.required(:height))
  compression = compression_of(directory.number(:compression) else 1)
  photometric = directory.required(:photometric)
  Layout {
    page,
    pixels: pixels_of(directory, photometric),
    block: block_of(directory, page),
    compression,
    is_zero_white: photometric == 0,
    is_differenced: is_second_way(directory, :predictor) and compression is :lzw | :deflate,
    is_low_bit_first: is_second_way(directory, :fill_order),
  }
}

fn compression_of(code: u32) -> Compression {
  match code {
    1 => :uncompressed
    32773 => :packbits
    5 => :lzw
    8 | 32946 => :deflate
    2..=4 | 32771 => fail Flaw.unsupported("CCITT fax compression")
    6 | 7 => fail Flaw.unsupported("JPEG compression")
    34712 => fail Flaw.unsupported("JPEG 2000 compression")
    else => fail Flaw.unsupported("compression of type {code}")
  }
}

fn pixels_of(directory: Directory, photometric: u32) -> Pixels {
  channels: u32 = match photometric {
    0 | 1 => 1
    2 => 3
    3 => fail Flaw.unsupported("a palette")
    4 => fail Flaw.unsupported("a transparency mask")
    5 => fail Flaw.unsupported("CMYK color")
    6 => fail Flaw.unsupported("YCbCr color")
    8..=10 => fail Flaw.unsupported("Lab color")
    else => fail Flaw.unsupported("color of type {photometric}")
  }

  depths = for_channels(directory, :bits_per_sample, channels)
  for code in for_channels(directory, :sample_format, channels) {
    if code == 2 { fail Flaw.unsupported("signed {depths[0]}-bit samples") }
    if code is not 1 | 4 {
      fail Flaw.unsupported("floating-point {depths[0]}-bit samples")
    }
  }

  is_bitmap = channels == 1 and depths[0] == 1
  if not is_bitmap and depths.first_where(bits => bits != 8) is some(bits) {
    fail Flaw.unsupported("{bits}-bit samples")
  }

  samples = directory.number(:samples_per_pixel) else 1
  if samples > channels {
    fail Flaw.unsupported("an alpha channel or other extra samples")
  }

  if samples < channels { fail Tag.samples_per_pixel.damage() }

  if channels == 1 {
    return if is_bitmap { :bitmap } else { :gray }
  }

  if is_second_way(directory, :planar_configuration) { :color_planes } else { :color }
}

// Some writers give one value for all the channels. It's 1 if there's none.
fn for_channels(directory: Directory, tag: Tag, channels: u32) -> List<u32> {
  require channels > 0
  claim if succeeds { result.size > 0 }

  count = min(directory.count(tag), channels)
  if count == 0 { [1] } else { directory.numbers(tag, count) }
}

// For a tag that's 1 unless it says otherwise, and can only be that or 2.
fn is_second_way(directory: Directory, tag: Tag) -> Bool {
  code = directory.number(tag) else 1
  if code is not 1 | 2 { fail Flaw.unsupported("a {tag.words()} of type {code}") }
  code == 2
}

fn block_of(directory: Directory, page: Extent) -> Extent {
  if directory.number(:tile_width) is some(width) {
    height = directory.required(:tile_height)
    return Extent.of(width, height) catch _ { fail Flaw.damaged("tile size") }
  }

  // A lone strip often claims the most rows that a number can hold.
  rows = Int(directory.number(:rows_per_strip) else u32(page.height))
  if rows == 0 { fail Tag.rows_per_strip.damage() }
  Extent { width: page.width, height: min(rows, max_pixels / page.width) }
}

pub fn tags_of(directory: Directory) -> Tags {
  orientation = Orientation.of(directory.number(:orientation) else 1)
  Tags { resolution: resolution_of(directory), profile: directory.bytes(:profile), orientation }
}

fn resolution_of(directory: Directory) -> Resolution? {
  code = directory.number(:resolution_unit) else Unit.inch.tiff_code
  Resolution.of(
    try directory.fraction(:resolution_across),
    try directory.fraction(:resolution_down),
    try Unit.all.first_where(unit => unit.tiff_code == code),
  )
}
