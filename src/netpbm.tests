import sim

fn decoded(file: [u8]) -> Picture { decode(copy file) }

fn gray(width: Length, height: Length, samples: [u8]) -> Picture {
  Picture { width, height, channels: 1, samples: copy samples }
}

type Short = Int where 1 <= it <= 9

test "a picture reads back as it was written" (width: Short, height: Short, is_color: Bool) {
  channels = if is_color { 3 } else { 1 }
  samples = List.filled_by(width * channels * height, _ => u8(Sim.below(256)))
  picture = Picture { width, height, channels, samples }
  expect decoded(concat([header(picture.bounds(), channels), picture.samples])) == picture
}

test "a header may have comments and any blanks" {
  expect decoded("P5 # a scanner\r\n#\n2\t1 # wide\n255\nab") == gray(2, 1, "ab")
  expect decoded("P5 2 1 255# last\nab\n") == gray(2, 1, "ab")
}

test "samples that look like blanks or comments are kept" {
  expect decoded("P5 3 1 255\n\n# ") == gray(3, 1, "\n# ")
}

test "a bitmap becomes black and white, without its padding" {
  rows: [u8] = [0b1011_1111, 0b0100_0000]
  expect decoded(concat(["P4 3 2\n", rows])) == gray(3, 2, [0, 255, 0, 255, 0, 255])
}

test "a bad Netpbm file is refused with its own flaw" {
  expect decoded(each("", "P", "P2 1 1 255\n0", "GIF89a")) fails :not_netpbm
  expect decoded(
    each("P5", "P5 1 x", "P5 0 1 255\n", "P5 -1 1 255\n", "P5 1 1 255")
  ) fails :bad_header
  expect decoded("P5 99999999999999999999 1 255\n") fails :bad_header
  expect decoded(each("P5 1 1 65535\nab", "P5 1 1 15\na")) fails :not_8_bits
  expect decoded(each("P6 1 1 255\nab", "P6 2147483647 2147483647 255\nab")) fails :truncated
  expect decoded("P5 1 1 255\naP5 1 1 255\nb") fails :trailing_data
}
