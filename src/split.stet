// Saves each of a scan's pages as a file of its own, in a new folder or an existing one.
import io
import ./clash { Clash }
import ./encode { add_png, add_tiff_page }
import ./folder { Ending }
import ./input { Input, Page }
import ./listing { Listing }
import ./png/writer as png_writer
import ./tiff/writer { Writer }

pub fn save_split(input: Input, ending: Ending, scan: Path, out: Path, edit listing: Listing) {
  if not folder.exists(out) { return split_into_new(input, ending, out, edit listing) }
  if folder.would_lose(scan, out, ending, input.page_count()) { fail Clash.overwrites_scan }
  split_into_existing(input, ending, out, edit listing)
}

fn split_into_new(input: Input, ending: Ending, out: Path, edit listing: Listing) {
  // Every page gets a file, named for its place in the scan.
  claim if succeeds { folder.add_to_new.calls.size == input.page_count() }
  claim before folder.add_to_new(_, name, _) {
    name == folder.file_name(folder.add_to_new.calls.size + 1, ending)
  }

  folder.create(out, (edit tree) => input.each_page((number, page) => {
    folder.add_to_new(edit tree, folder.file_name(number, ending), add => {
      add_lone_page(page, ending, edit listing, add)
    })
  }))
}

fn split_into_existing(input: Input, ending: Ending, out: Path, edit listing: Listing) {
  // Every page gets a file, and none is put in place until all have been staged.
  claim if succeeds { folder.stage.calls.size == input.page_count() }
  claim before folder.stage(_, name, _) {
    name == folder.file_name(folder.stage.calls.size + 1, ending)
  }

  claim before io.Folder.rename(_, _, _, _, _) {
    folder.stage.calls.size == input.page_count() and last folder.stage returned _
  }

  folder.update(out, ending, input.page_count(), opened => input.each_page((number, page) => {
    folder.stage(opened, folder.file_name(number, ending), add => {
      add_lone_page(page, ending, edit listing, add)
    })
  }))
}

fn add_lone_page(page: Page, ending: Ending, edit listing: Listing, add: fn([u8]) fails io.Error) {
  // The file is given the page's own size and tags, and a PNG never gets a page that's turned.
  claim before Writer.begin_page(writer, bounds, channels, tags, is_last) {
    ending is :tif
      and writer.size == 0
      and is_last
      and (bounds, channels, tags) == (page.scan.bounds, page.scan.channels, page.tags)
  }

  claim before png_writer.write(bounds, channels, tags, _, _) {
    ending is :png
      and tags.orientation is none
      and (bounds, channels, tags) == (page.scan.bounds, page.scan.channels, page.tags)
  }

  if ending is :tif {
    var writer = Writer()
    return add_tiff_page(page, edit writer, true, edit listing, add)
  }

  if page.tags.orientation is not none { fail Clash.turned_in_split }
  add_png(page, edit listing, add)
}
