// Cuts the new page into bands of rows, and makes each. Both ways of writing a page use these.
part proofs/bands

import ./photograph { Photograph, Region, are_same_in, regions_of, render }
import ./picture { Picture, Rect }
import ./scan { Scan }
import ./survey

// The new page is made a few rows at a time. Their number divides the survey's bands.
pub fn band_height(scan: Scan) -> Int {
  if scan.stride() <= 8192 { 64 } else { 32 }
}

pub fn bands_of(scan: Scan, area: Rect) -> List<Rect> {
  proved require area == scan.bounds or is_band(scan, area, survey.band_height)
  claim every band in result { is_band(scan, band, band_height(scan)) }
  claim every band: Rect {
    not (is_band(scan, band, band_height(scan)) and area.top <= band.top < area.bottom)
      or result.has(band)
  }

  bands = area.bands(band_height(scan))
  prove every band: Rect {
    not (is_band(scan, band, band_height(scan)) and area.top <= band.top < area.bottom)
      or bands.get((band.top - area.top) / band_height(scan)) == band
  }

  bands
}

// Whether it's one of the bands that the page is cut into.
pub spec fn is_band(scan: Scan, band: Rect, height: Int) -> Bool {
  height > 0
    and band.left == 0
    and band.right == scan.bounds.right
    and 0 <= band.top < scan.bounds.bottom
    and band.top % height == 0
    and band.bottom == min(band.top + height, scan.bounds.bottom)
}

// Whether `rows` has every pixel of the band, and those outside the regions are the scan's.
pub spec fn is_copied_outside(
  regions: [Region],
  scan: Scan,
  file: [u8],
  band: Rect,
  rows: [u8],
) -> Bool {
  opaque

  stride = scan.bounds.right * scan.channels
  rows.size == (band.bottom - band.top) * stride and every y in band.top..band.bottom {
    every x in 0..scan.bounds.right {
      every channel in 0..scan.channels {
        regions.any(region => region.area.has(x, y))
          or rows.get((y - band.top) * stride + x * scan.channels + channel)
            == scan.samples(file).get(y * stride + x * scan.channels + channel)
      }
    }
  }
}

// Returns a piece that has the band's rows, and perhaps others.
pub fn render_band(scan: Scan, photographs: [Photograph], band: Rect) -> Picture {
  spec is_whole = is_band(scan, band, band_height(scan))
  claim if succeeds and is_whole {
    result.top <= band.top
      and band.bottom <= result.top + result.height
      and result.stride() == scan.stride()
  }

  claim every file: List<u8> {
    if succeeds and is_whole and scan.is_read_from(file) {
      is_copied_outside(
        regions_of(photographs),
        scan,
        file,
        band,
        result.rows(band.top, band.bottom),
      )
    }
  }

  piece = render(scan, photographs, band)
  prove every file: List<u8> {
    if is_whole and scan.is_read_from(file) {
      is_copied_outside(
        regions_of(photographs),
        scan,
        file,
        band,
        piece.rows(band.top, band.bottom),
      )
    }
  } by {
    rows_are_copied(piece, photographs, scan, file, band)
  }

  piece
}
