// Smooths a page, passes `add` its bytes in one of the formats, and lists its regions.
import io
import ./in_order { descreen_in_order }
import ./input { Page }
import ./listing { Listing }
import ./netpbm
import ./png/writer as png_writer
import ./scan { Scan }
import ./tiff/writer { Writer }

pub fn add_netpbm(scan: Scan, edit listing: Listing, add: fn([u8]) fails io.Error) {
  add(netpbm.header(scan.bounds, scan.channels))
  add_samples(scan, edit listing, add)
}

pub fn add_png(page: Page, edit listing: Listing, add: fn([u8]) fails io.Error) {
  Page { scan, tags } = page
  png_writer.write(scan.bounds, scan.channels, tags, add, add_rows => {
    add_samples(scan, edit listing, add_rows)
  })
}

pub fn add_tiff_page(
  page: Page,
  edit writer: Writer,
  is_last: Bool,
  edit listing: Listing,
  add: fn([u8]) fails io.Error,
) {
  Page { scan, tags } = page
  add(writer.begin_page(scan.bounds, scan.channels, tags, is_last))
  add_samples(scan, edit listing, add)
}

// If the scan changed meanwhile, this fails, and so the file that has the samples isn't kept.
fn add_samples(scan: Scan, edit listing: Listing, add: fn([u8]) fails io.Error) {
  regions = descreen_in_order(scan, add)
  scan.confirm_unchanged()
  listing.add_page(regions)
}
