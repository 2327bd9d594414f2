import ../picture { Picture }
import ../press
import ../tags { Resolution }
import ./reader

// The rows come `band_height` at a time.
fn encoded(page: Picture, band_height: Int, tags: Tags = Tags {}) -> List<u8> {
  var file = List<u8>()
  write(
    page.bounds(),
    page.channels,
    tags,
    bytes => file.extend(bytes),
    add => {
      for band in page.bounds().bands(band_height) { add(page.rows(band.top, band.bottom)) }
    },
  )

  file
}

type Short = Int where 1 <= it <= 12

test "a page reads back as it was written" (width: Short, height: Short, band_height: Short) {
  page = press.static_page(width, height, each(1, 3), seed: width + 13 * height)
  expect reader.decode(encoded(page, band_height)) == (page, Tags {})
}

test "a page that takes several chunks reads back as it was written" {
  page = press.static_page(300, 200, 3, seed: 1)
  expect reader.decode(encoded(page, 64)).0 == page
}

test "a smooth page packs far smaller than its samples would" {
  samples = List.filled_by(300 * 200, at => u8.wrap((at % 300).pow(2) / 50 + (at / 300).pow(2) / 9))
  page = Picture { width: 300, height: 200, channels: 1, samples }
  expect encoded(page, 64).size < samples.size / 5
}

type Whole = u32 where 1 <= it < 1 << 31

test "a PNG's own tags are kept exactly" (across: Whole, down: Whole, profile: List<u8>) {
  resolution = each(
    Resolution.of((across, 100), (down, 100), :centimeter),
    Resolution.of((across, 1), (down, 1), :unknown),
  )

  tags = Tags { resolution, profile }
  expect reader.decode(encoded(press.blank_page(1, 1), 1, tags)).1 == tags
}
