import sim
import ./writer { chunk, deflated }

// `form` is the depth, the kind and the interlacing, and `extra` has the chunks before the pixels.
fn png_of(width: u32, height: u32, form: (u8, u8, u8), extra: [u8], packed: [u8]) -> List<u8> {
  fields = concat([width.be_bytes(), height.be_bytes(), [form.0, form.1, 0, 0, form.2]])
  (early, late) = (packed[..packed.size / 2], packed[packed.size / 2..])
  concat([
    png_signature,
    chunk("IHDR", fields),
    extra,
    chunk("IDAT", early),
    chunk("IDAT", late),
    chunk("IEND", ""),
  ])
}

// The samples of a page that has this one row.
fn samples_of(width: u32, depth: u8, kind: u8, row: [u8], extra: [u8] = []) -> List<u8> {
  decode(png_of(width, 1, (depth, kind, 0), extra, deflated(concat([[0], row])))).0.samples
}

test "gray of any depth goes from 0 to 255" {
  expect samples_of(3, 1, 0, [0b1011_1111]) == [255, 0, 255]
  expect samples_of(5, 2, 0, [0b0001_1011, 0b0100_0000]) == [0, 85, 170, 255, 85]
  expect samples_of(3, 4, 0, [0x0f, 0x80]) == [0, 255, 136]
  expect samples_of(2, 8, 0, [7, 200]) == [7, 200]
}

test "a palette gives a color page, even if it's all gray" {
  palette = chunk("PLTE", [1, 1, 1, 9, 9, 9])
  expect samples_of(2, 4, 3, [0x10], palette) == [9, 9, 9, 1, 1, 1]
  expect samples_of(2, 4, 3, [0x12], palette) fails :damaged("palette")
  expect samples_of(1, 8, 3, [0]) fails :damaged("palette")
}

test "transparency is dropped if every pixel is opaque" {
  palette = chunk("PLTE", [1, 2, 3, 4, 5, 6, 7, 8, 9]) + chunk("tRNS", [255, 254])
  expect samples_of(2, 8, 3, [0, 2], palette) == [1, 2, 3, 7, 8, 9]
  expect samples_of(1, 4, 0, [0x20], chunk("tRNS", [0, 3])) == [34]
  expect samples_of(1, 8, 2, [1, 2, 3], chunk("tRNS", [0, 1, 0, 2, 0, 4])) == [1, 2, 3]
  expect samples_of(2, 8, 4, [5, 255, 6, 255]) == [5, 6]
  expect samples_of(1, 8, 6, [1, 2, 3, 255]) == [1, 2, 3]
}

test "one pixel that isn't opaque is refused" {
  (width, depth, kind, row, extra): (u32, u8, u8, List<u8>, List<u8>) = each(
    (2, 8, 3, [0, 1], chunk("PLTE", [1, 2, 3, 4, 5, 6]) + chunk("tRNS", [255, 254])),
    (2, 4, 0, [0x23], chunk("tRNS", [0, 3])),
    (1, 8, 2, [1, 2, 3], chunk("tRNS", [0, 1, 0, 2, 0, 3])),
    (2, 8, 4, [5, 255, 6, 254], []),
    (1, 8, 6, [1, 2, 3, 0], []),
  )

  expect samples_of(width, depth, kind, row, extra) fails :unsupported("transparent pixels")
}

test "each of PNG's filters is undone" {
  rows: [u8] = [1, 10, 5, 250, 2, 1, 1, 1, 3, 1, 1, 1, 4, 1, 1, 1, 0, 3, 2, 1]
  expect decode(png_of(3, 5, (8, 0, 0), [], deflated(rows))).0.samples
    == [10, 15, 9, 11, 16, 10, 6, 12, 12, 7, 13, 14, 3, 2, 1]
}

// The standard's picture of which pass has each pixel.
const pass_numbers: List<Text> = [
  "16462646", "77777777", "56565656", "77777777", "36463646", "77777777", "56565656", "77777777",
]

type Short = Int where 1 <= it <= 19

test "an interlaced page of any size has each pixel in its place" (width: Short, height: Short) {
  samples = List.filled_by(width * height, _ => u8(Sim.below(256)))
  var rows = List<u8>()
  for pass in "1234567".bytes {
    for y in 0..height {
      columns = List.filled_by(width, x => x).filter(x => pass_numbers[y % 8][x % 8] == pass)
      if not columns.is_empty() { rows.extend([0] + columns.map(x => samples[y * width + x])) }
    }
  }

  expect decode(png_of(u32(width), u32(height), (8, 0, 1), [], deflated(rows))).0.samples == samples
}

test "a PNG's refusal names what isn't supported" {
  expect samples_of(1, 16, 0, [1, 2]) fails :unsupported("16-bit samples")
  expect samples_of(1, 8, 0, [1], chunk("NEWs", "")) fails :unsupported("a chunk named NEWs")
  expect samples_of(1, 8, 0, [1], chunk("tEXt", "a")) == [1]
  expect samples_of(each(500_000_001, 0xffff_ffff), 8, 0, [1]) fails :too_large
  expect samples_of(500_000_000, 8, 0, [1]) fails :cut_short
}

test "wrong pixel data is refused, though each chunk's checksum is right" {
  expect samples_of(2, 8, 0, [1]) fails :cut_short
  expect samples_of(2, 8, 0, [1, 2, 3]) fails :damaged("pixel data")
  expect decode(png_of(1, 1, (8, 0, 0), [], deflated([5, 1]))) fails :damaged("pixel data")

  var packed = deflated([0, 1])
  expect decode(png_of(1, 1, (8, 0, 0), [], packed[..packed.size - 1])) fails :cut_short
  packed[packed.size - 1] ^= 1
  expect decode(png_of(1, 1, (8, 0, 0), [], packed)) fails :bad_checksum
}

test "a file that's cut anywhere, or has any byte changed, is refused" {
  file = png_of(2, 1, (8, 0, 0), chunk("tEXt", "a"), deflated([0, 1, 2]))
  for at in png_signature.size..file.size {
    expect decode(copy file[..at]) fails :cut_short
    var changed = copy file
    changed[at] ^= 0x20
    expect decode(changed) fails :cut_short | :bad_checksum
  }
}

const tiny_png: [u8] = embed "../samples/tiny.png"

test "a resolution and a profile are read, and a damaged one is refused" {
  expect decode(copy tiny_png).1 == Tags {
    resolution: Resolution.of((23622, 100), (11811, 100), :centimeter),
    profile: copy "profile".bytes,
  }

  expect samples_of(1, 8, 0, [1], chunk("pHYs", [0])) fails :damaged("resolution")
  expect samples_of(1, 8, 0, [1], chunk("iCCP", each("a", "a\0\0bcd"))) fails :damaged(
    "color profile"
  )
}
