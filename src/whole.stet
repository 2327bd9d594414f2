// Saves all of a scan's pages as one file, which replaces OUT only once it's finished.
import io
import ./clash { Clash }
import ./descreen { descreen }
import ./draft { Draft }
import ./encode { add_netpbm, add_png, add_tiff_page }
import ./format { Format }
import ./in_order { descreen_in_order }
import ./input { Input }
import ./listing { Listing }
import ./scan { Scan }
import ./sheet { Sheet }
import ./tiff/writer { TooLarge, Writer, max_file_size }

pub fn save_whole(input: Input, format: Format, out: Path, edit listing: Listing) {
  // Nothing is saved in a format that would lose a page, or the mark that one is turned.
  spec fits_any = input is :one(only) and only.tags.orientation is none
  claim before io.save_with(_, _, _) { format is :tiff or fits_any }
  claim before Draft.beside(_) { format is :netpbm and fits_any }

  if format is :tiff { return save_tiff(input, out, edit listing) }

  :one(page) = input else fail Clash.several_pages
  if page.tags.orientation is not none { fail Clash.turned }

  if format is :png {
    io.save_with(out, add => add_png(page, edit listing, add))
  } else {
    save_netpbm(page.scan, out, edit listing)
  }
}

fn save_tiff(input: Input, out: Path, edit listing: Listing) {
  // Every page is begun and descreened, and only the last says that no more follow.
  claim if succeeds {
    Writer.begin_page.calls.size == input.page_count()
      and descreen_in_order.calls.size == input.page_count()
  }

  claim before Writer.begin_page(_, _, _, _, is_last) {
    is_last == (Writer.begin_page.calls.size + 1 == input.page_count())
  }

  // This saves working through gigabytes that can't be kept. The writer has the exact limit.
  if input is :several(_, totals) and totals.bytes > max_file_size { fail TooLarge {} }

  var writer = Writer()
  io.save_with(out, add => input.each_page((number, page) => {
    add_tiff_page(page, edit writer, number == input.page_count(), edit listing, add)
  }))
}

// An ordinary file is written in any order, which is quicker. A link or a device can't be.
fn save_netpbm(scan: Scan, out: Path, edit listing: Listing) {
  // Nothing else writes to the page.
  claim never uses Draft.write_at except [Sheet.new, Sheet.write]
  claim never uses Sheet.write except [descreen]
  claim descreen.descreen.calls.size <= 1

  // OUT is replaced only by a finished page, from a scan that was then found not to have changed.
  claim before Draft.publish(_) { descreen returned _ and Scan.confirm_unchanged returned _ }
  claim before Scan.confirm_unchanged(_) { descreen returned _ or descreen_in_order returned _ }
  claim if succeeds {
    Scan.confirm_unchanged returned _
      and ((last descreen returned found and identical(listing.pages, old listing.pages + [found]))
        or (last descreen_in_order returned found
          and identical(listing.pages, old listing.pages + [found])))
  }

  draft =
    Draft.beside(out) else return io.save_with(out, add => add_netpbm(scan, edit listing, add))
  listing.add_page(draft.save(() => {
    regions = descreen(scan, Sheet(draft, scan))
    scan.confirm_unchanged()
    regions
  }))
}
