// Finds a page's photographs, and then writes it from the top down with them smoothed.
//
// This suits any format. descreen.stet is quicker, where rows can be written in any order.
import cores
import io
import ./bands { band_height, is_band, is_copied_outside, render_band }
import ./photograph { Photograph, Region, regions_of }
import ./picture { Rect }
import ./scan { Scan }
import ./search { Search }
import ./survey

// Passes `add` the new page's samples in order, once the whole page has been surveyed. Returns the
// regions that were treated, from the top of the page down.
pub fn descreen_in_order(scan: Scan, add: fn([u8]) fails io.Error) -> List<Region> {
  claim add_bands.calls.size <= 1
  claim if succeeds { add_bands returned _ }

  // Outside the listed regions, it's the scan.
  claim every file: List<u8> {
    if succeeds and scan.is_read_from(file) {
      every add_band(band, rows, _) returned _ { is_copied_outside(result, scan, file, band, rows) }
    }
  }

  photographs = search_all(scan)
  add_bands(scan, photographs, add)
  photographs.map(each => each.region)
}

fn add_bands(scan: Scan, photographs: [Photograph], add: fn([u8]) fails io.Error) {
  // Each band is added once, from the top down.
  claim before add_band(band, _, _) {
    is_band(scan, band, band_height(scan)) and band.top == add_band.calls.size * band_height(scan)
  }

  claim if succeeds {
    add_band.calls.size == scan.bounds.bottom.ceil_div(band_height(scan))
  }

  claim every file: List<u8> {
    if succeeds and scan.is_read_from(file) {
      every add_band(band, rows, _) returned _ {
        is_copied_outside(regions_of(photographs), scan, file, band, rows)
      }
    }
  }

  bands = scan.bounds.bands(band_height(scan))

  var done = 0
  while done < bands.size {
    invariant 0 <= done <= bands.size and add_band.calls.size == done

    batch = bands[done..min(done + 8, bands.size)]
    rows_of = render_bands(scan, photographs, batch)
    for at, band in batch {
      invariant add_band.calls.size == done + at

      add_band(band, rows_of[at], add)
    }

    done += batch.size
  }
}

fn render_bands(scan: Scan, photographs: [Photograph], bands: [Rect]) -> List<List<u8>> {
  proved require every band in bands { is_band(scan, band, band_height(scan)) }
  claim if succeeds { result.size == bands.size }
  claim every file: List<u8> {
    if succeeds and scan.is_read_from(file) {
      every at, band in bands {
        is_copied_outside(regions_of(photographs), scan, file, band, result[at])
      }
    }
  }

  cores.map(bands, band => copy render_band(scan, photographs, band).rows(band.top, band.bottom))
}

// Claims can't name the calls of a parameter, so every call of `add` goes through this.
fn add_band(_band: Rect, rows: [u8], add: fn([u8]) fails io.Error) { add(rows) }

fn search_all(scan: Scan) -> List<Photograph> {
  var search = Search()
  _ = search.add(scan, survey.survey(scan))
  search.photographs(scan, search.regions(scan))
}
