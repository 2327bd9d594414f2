// The lemmas for the rule that the page is the scan outside its regions.
part of bands

pub spec fn band_around(scan: Scan, y: Int, height: Int) -> Rect {
  require 0 <= y < scan.bounds.bottom, height > 0

  top = y - y % height
  Rect { ..scan.bounds, top, bottom: min(top + height, scan.bounds.bottom) }
}

proof fn rows_are_copied(
  piece: Picture,
  photographs: [Photograph],
  scan: Scan,
  file: [u8],
  band: Rect,
) {
  spec stride = scan.bounds.right * scan.channels
  spec (from, to) = ((band.top - piece.top) * stride, (band.bottom - piece.top) * stride)

  require piece.left == 0, piece.width == scan.bounds.right, piece.channels == scan.channels
  require piece.top <= band.top, band.bottom <= piece.top + piece.height
  require piece.is_page_outside(
    scan.samples(file),
    stride,
    photographs.map(each => each.region.area),
  )

  claim 0 <= from <= to <= piece.samples.size
  claim is_copied_outside(regions_of(photographs), scan, file, band, piece.samples[from..to])

  rows = piece.samples[from..to]
  prove every y in band.top..band.bottom {
    every x in 0..scan.bounds.right {
      every channel in 0..scan.channels {
        regions_of(photographs).any(region => region.area.has(x, y))
          or rows.get((y - band.top) * stride + x * scan.channels + channel)
            == scan.samples(file).get(y * stride + x * scan.channels + channel)
      }
    }
  } by {
    prove rows.get((y - band.top) * stride + x * scan.channels + channel)
      == piece.sample(x, y - piece.top, channel)
  }
}

// Only the regions that reach into a band matter to it.
pub proof fn copied_outside_either(
  these: [Region],
  those: [Region],
  scan: Scan,
  file: [u8],
  band: Rect,
  rows: [u8],
) {
  require band.left == 0, band.right == scan.bounds.right
  require is_copied_outside(these, scan, file, band, rows), are_same_in(band, these, those)

  about is_copied_outside(these, scan, file, band, rows),
    is_copied_outside(those, scan, file, band, rows)
  claim is_copied_outside(those, scan, file, band, rows)
}
