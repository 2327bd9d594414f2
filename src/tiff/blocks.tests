import random
import ../contents { Contents }
import ../png/writer { deflated }
import ./directory { Tiff }
import ./layout { Compression, Pixels }
import ./maker { Image, gray, tiff_of }

fn picture_in(file: [u8]) -> Picture {
  tiff = Tiff(Contents.of(copy file))
  var allowance = Allowance(file.size)
  read_picture(tiff.directory(tiff.first), edit allowance)
}

type Short = Int where 1 <= it <= 20

// Strips are `block_height` high too.
data Form {
  pixels: Pixels,
  compression: Compression,
  tile_width: Short?,
  block_height: Short,
  is_zero_white: Bool,
  is_marked_differenced: Bool,
  is_low_bit_first: Bool,
}

fn stored_row(page: Picture, form: Form, left: Int, y: Int, plane: Int) -> List<u8> {
  var row = List<u8>()
  for x in left..left + (form.tile_width else page.width) {
    for channel in 0..page.channels {
      if form.pixels is :color_planes and channel != plane { continue }
      tone = if page.bounds().has(x, y) { page.row(y)[x * page.channels + channel] } else { 0x5a }
      row.push(if form.is_zero_white and page.channels == 1 { ~tone } else { tone })
    }
  }

  // An uncompressed or PackBits page has plain samples, whatever its mark says.
  if form.is_marked_differenced and form.compression is not :uncompressed | :packbits {
    step = if form.pixels is :color { 3 } else { 1 }
    for at in reverse step..row.size { row[at] = row[at] -% row[at - step] }
  }

  if form.pixels is not :bitmap { return row }
  row.chunks(8).map(bits => u8(List.filled_by(bits.size, at => (bits[at] & 1) << (7 - at)).sum()))
}

fn stored(page: Picture, form: Form) -> Image {
  var image = gray(u32(page.width), u32(page.height), "")
    .and_tag(258, List.filled(page.channels, if form.pixels is :bitmap { 1 } else { 8 }))
    .and_tag(259, [u32([1, 32773, 5, 8][Int(form.compression)])])
    .and_tag(262, [if page.channels == 3 { 2 } else { u32(not form.is_zero_white) }])
    .and_tag(266, [1 + u32(form.is_low_bit_first)])
    .and_tag(277, [u32(page.channels)])
    .and_tag(284, [1 + u32(form.pixels is :color_planes)])
    .and_tag(317, [1 + u32(form.is_marked_differenced)])
    .and_tag(if form.tile_width is none { 278 } else { 323 }, [u32(form.block_height)])
  if form.tile_width is some(width) { image = image.and_tag(322, [u32(width)]) }

  image.blocks.clear()
  for plane in 0..Int(form.pixels.planes) {
    for band in page.bounds().bands(form.block_height) {
      height = if form.tile_width is none { band.height() } else { form.block_height }
      for left in 0..page.width by (form.tile_width else page.width) {
        rows = List.filled_by(height, y => stored_row(page, form, left, band.top + y, plane))
        image.blocks.push(packed(rows.flatten(), form))
      }
    }
  }

  image
}

fn packed(rows: [u8], form: Form) -> List<u8> {
  bytes = match form.compression {
    :uncompressed => copy rows
    :packbits => rows.chunks(128).map(run => concat([[u8(run.size - 1)], run])).flatten()
    :lzw => maker.lzw(rows)
    :deflate => deflated(rows)
  }

  if form.is_low_bit_first { bytes.map(byte => byte.reverse_bits()) } else { bytes }
}

test "a page has the same pixels however it's stored" (width: Short, height: Short, form: Form) {
  (channels, is_bitmap) = (form.pixels.channels, form.pixels is :bitmap)
  var rng = random.new(width)
  samples = rng.bytes(width * channels * height).map(n => if is_bitmap { n / 128 * 255 } else { n })
  page = Picture { width, height, channels, samples }
  expect picture_in(tiff_of([stored(page, form)], is_big_endian: each(false, true))) == page
}

test "the mark of differencing counts only with LZW or Deflate" {
  row: List<u8> = [10, 1, 2]
  (code, block, samples): (u32, List<u8>, List<u8>) = each(
    (1, row, row),
    (32773, [2, 10, 1, 2], row),
    (5, maker.lzw(row), [10, 11, 13]),
    (8, deflated(row), [10, 11, 13]),
  )

  image = gray(3, 1, block).and_tag(259, [code]).and_tag(317, [2])
  expect picture_in(tiff_of([image])).samples == samples
}

test "a strip may have more rows than the page, or padding after its stream" {
  image = gray(2, 1, deflated("abcd") + [0]).and_tag(259, [32946])
  expect picture_in(tiff_of([image.and_tag(278, [each(2, 0xffff_ffff)])])).samples == "ab".bytes
  expect picture_in(tiff_of([image])) fails :damaged("pixel data")
}

test "missing or wrong pixels are refused" {
  expect picture_in(tiff_of([gray(2, 2, "abc")])) fails :cut_short
  expect picture_in(tiff_of([gray(2, 2, "abcd").and_tag(279, [999])])) fails :cut_short
  expect picture_in(tiff_of([gray(2, 2, deflated("abc")).and_tag(259, [8])])) fails :cut_short
  expect picture_in(tiff_of([gray(2, 2, "abcd").and_tag(278, [1])])) fails :damaged(
    "strip offsets tag"
  )

  var stream = deflated("abcd")
  stream[stream.size - 1] ^= 1
  expect picture_in(tiff_of([gray(2, 2, stream).and_tag(259, [8])])) fails :bad_checksum
}

// Every row is the one block, which begins with `padding` bytes that give nothing.
fn shared_rows(width: u32, padding: Int) -> List<u8> {
  block = List.filled(padding, u8(0x80)) + [u8.wrap(1 - Int(width)), 7]
  image = gray(width, 300, block).and_tag(259, [32773]).and_tag(278, [1])
  tiff_of([image.and_tag(273, List.filled(300, 8)).and_tag(279, List.filled(300, u32(block.size)))])
}

test "strips may share their bytes, but not have the same padding read over and over" {
  expect picture_in(shared_rows(each(1, 100), 1)).samples.all(tone => tone == 7)
  expect picture_in(shared_rows(1, 4000)) fails :damaged("layout")
}
