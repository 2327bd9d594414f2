import ../contents { Contents }
import ./directory { Tiff }
import ./maker { Image, gray, tiff_of }

fn described(image: Image) -> (Layout, Tags) {
  tiff = Tiff(Contents.of(tiff_of([image], is_big_endian: each(false, true))))
  first = tiff.directory(tiff.first)
  (Layout.of(first), tags_of(first))
}

fn with_tags(fields: [(u16, List<u32>)]) -> Image {
  var image = gray(3, 2, "abcdef")
  for (tag, numbers) in fields { image = image.and_tag(tag, numbers) }
  image
}

test "a tag that a TIFF leaves out has the standard's default" {
  (layout, tags) = described(with_tags([(258, [])]))
  expect tags == Tags {}
  expect layout == Layout {
    page: Extent.of(3, 2),
    block: Extent.of(3, 2),
    pixels: :bitmap,
    compression: :uncompressed,
    is_zero_white: false,
    is_differenced: false,
    is_low_bit_first: false,
  }
}

test "a resolution, a profile and a mark of turning are read" {
  image = with_tags([(282, [600, 1]), (283, [3000, 10]), (274, [6]), (34675, [1, 2, 3, 4, 5])])
  resolution = Resolution.of((600, 1), (3000, 10), :inch)
  expect described(image).1 == Tags { resolution, profile: [1, 2, 3, 4, 5], orientation: 6 }
  expect described(image.and_tag(296, [3])).1.resolution?.unit == :centimeter
  expect described(image.and_tag(283, [0, 0])).1.resolution is none
  expect described(image.and_tag(274, [each(0, 1, 9)])).1.orientation is none
}

test "a TIFF's refusal names what isn't supported" {
  (fields, name): (List<(u16, List<u32>)>, Text) = each(
    ([(258, [16])], "16-bit samples"),
    ([(258, [4])], "4-bit samples"),
    ([(258, [8, 8, 16]), (262, [2]), (277, [3])], "16-bit samples"),
    ([(258, [1]), (262, [2]), (277, [3])], "1-bit samples"),
    ([(258, [32]), (339, [3])], "floating-point 32-bit samples"),
    ([(339, [2])], "signed 8-bit samples"),
    ([(258, [8, 8]), (277, [2])], "an alpha channel or other extra samples"),
    ([(262, [5]), (277, [4])], "CMYK color"),
    ([(262, [3])], "a palette"),
    ([(258, [1]), (259, [4])], "CCITT fax compression"),
    ([(259, [7]), (262, [6])], "JPEG compression"),
    ([(259, [50000])], "compression of type 50000"),
    ([(317, [3])], "a predictor of type 3"),
  )

  expect described(with_tags(fields)) fails :unsupported(name)
}

test "a page may have 500 million pixels, and no more" {
  expect described(gray(25_000, 20_000, "")).0.page.height == 20_000
  expect described(gray(25_000, each(20_001, 0xffff_ffff), "")) fails :too_large
}

test "a size that makes no sense is damage" {
  expect described(gray(0, 2, "")) fails :damaged("size")
  expect described(with_tags([(257, [])])) fails :damaged("height tag")
  expect described(with_tags([(278, [0])])) fails :damaged("rows per strip tag")
  expect described(with_tags([(322, [each(0, 1 << 30)]), (323, [16])])) fails :damaged("tile size")
}
