// undot [--split png|tif] SCAN OUT
//
// The command line and the files. Everything else works on pictures in memory.
import cli
import io
import system
import ./contents { Disturbed }
import ./descreen { descreen, descreen_in_order }
import ./dots
import ./draft { Draft }
import ./encode { add_netpbm, add_png, add_tiff_page }
import ./folder { Ending }
import ./format { Format }
import ./input { Input, Page, Unusable }
import ./listing { Listing }
import ./png/writer as png_writer
import ./scan { Scan }
import ./sheet { Sheet }
import ./sighting
import ./tiff/writer { TooLarge, Writer, max_file_size }

// Smooths away the printed dots in a scanned page's photographs, and lists the regions treated.
data Options {
  scan: cli.File,  // the scanned pages, as a TIFF, a PNG, or a binary PGM, PPM or PBM file
  out: cli.File,   // where to write the new pages, as .png, .tif or .tiff, or else as PGM or PPM
  split: Ending?,  // make OUT a folder, with a file of this kind for each page
}

Options is cli.Cli { scan as "SCAN", out as "OUT", split as "--split" }

// OUT is one file, or a folder with a file for each page.
type Output = whole(Format) | split(Ending)

data Failure { exit_code: u8, message: Text }

const bad_scan = 1
const bad_arguments = 2
const lost_output = 3

fn read_whole(scan: Path) -> Input {
  file = io.read(scan) catch e { fail Failure { exit_code: bad_arguments, message: "{e}" } }
  Input.decode(file)
}

fn save_netpbm(scan: Scan, out: Path, edit listing: Listing) {
  // Nothing else writes to the page.
  claim never uses Draft.write_at except [Sheet.new, Sheet.write]
  claim never uses Sheet.write except [descreen]
  claim descreen.descreen.calls.size <= 1

  // OUT is replaced only by a finished page, from a scan that was then found not to have changed.
  claim before Draft.publish(_) { descreen returned _ and Scan.confirm_unchanged returned _ }
  claim before Scan.confirm_unchanged(_) { descreen returned _ or descreen_in_order returned _ }
  claim if succeeds {
    Scan.confirm_unchanged returned _
      and ((last descreen returned found and identical(listing.pages, old listing.pages + [found]))
        or (last descreen_in_order returned found
          and identical(listing.pages, old listing.pages + [found])))
  }

  draft =
    Draft.beside(out) else return io.save_with(out, add => add_netpbm(scan, edit listing, add))
  listing.add_page(draft.save(() => {
    regions = descreen(scan, Sheet(draft, scan))
    scan.confirm_unchanged()
    regions
  }))
}

fn save_tiff(input: Input, out: Path, edit listing: Listing) {
  // Every page is begun and descreened, and only the last says that no more follow.
  claim if succeeds {
    Writer.begin_page.calls.size == input.page_count()
      and descreen_in_order.calls.size == input.page_count()
  }

  claim before Writer.begin_page(_, _, _, _, is_last) {
    is_last == (Writer.begin_page.calls.size + 1 == input.page_count())
  }

  // This saves working through gigabytes that can't be kept. The writer has the exact limit.
  if input is :several(_, totals) and totals.bytes > max_file_size { fail TooLarge {} }

  var writer = Writer()
  io.save_with(out, add => input.each_page((number, page) => {
    add_tiff_page(page, edit writer, number == input.page_count(), edit listing, add)
  }))
}

fn save_whole(input: Input, format: Format, out: Path, edit listing: Listing) {
  // Nothing is saved in a format that would lose a page, or the mark that one is turned.
  spec fits_any = input is :one(only) and only.tags.orientation is none
  claim before io.save_with(_, _, _) { format is :tiff or fits_any }
  claim before Draft.beside(_) { format is :netpbm and fits_any }

  if format is :tiff { return save_tiff(input, out, edit listing) }

  :one(page) = input else fail needs_tiff("has several pages")
  if page.tags.orientation is not none { fail needs_tiff("is marked as turned or mirrored") }

  if format is :png {
    io.save_with(out, add => add_png(page, edit listing, add))
  } else {
    save_netpbm(page.scan, out, edit listing)
  }
}

fn needs_tiff(reason: Str) -> Failure {
  message = "the scan {reason}, so OUT has to be a TIFF, ending in .tif or .tiff"
  Failure { exit_code: bad_arguments, message }
}

fn add_lone_page(page: Page, ending: Ending, edit listing: Listing, add: fn([u8]) fails io.Error) {
  // The file is given the page's own size and tags, and a PNG never gets a page that's turned.
  claim before Writer.begin_page(writer, bounds, channels, tags, is_last) {
    ending is :tif
      and writer.size == 0
      and is_last
      and (bounds, channels, tags) == (page.scan.bounds, page.scan.channels, page.tags)
  }

  claim before png_writer.write(bounds, channels, tags, _, _) {
    ending is :png
      and tags.orientation is none
      and (bounds, channels, tags) == (page.scan.bounds, page.scan.channels, page.tags)
  }

  if ending is :tif {
    var writer = Writer()
    return add_tiff_page(page, edit writer, true, edit listing, add)
  }

  if page.tags.orientation is not none {
    message = "the scan has a page that's marked as turned or mirrored, so it needs --split tif"
    fail Failure { exit_code: bad_arguments, message }
  }

  add_png(page, edit listing, add)
}

fn split_into_new(input: Input, ending: Ending, out: Path, edit listing: Listing) {
  // Every page gets a file, named for its place in the scan.
  claim if succeeds { folder.add_to_new.calls.size == input.page_count() }
  claim before folder.add_to_new(_, name, _) {
    name == folder.file_name(folder.add_to_new.calls.size + 1, ending)
  }

  folder.create(out, (edit tree) => input.each_page((number, page) => {
    folder.add_to_new(edit tree, folder.file_name(number, ending), add => {
      add_lone_page(page, ending, edit listing, add)
    })
  }))
}

fn split_into_existing(input: Input, ending: Ending, out: Path, edit listing: Listing) {
  // Every page gets a file, and none is put in place until all have been staged.
  claim if succeeds { folder.stage.calls.size == input.page_count() }
  claim before folder.stage(_, name, _) {
    name == folder.file_name(folder.stage.calls.size + 1, ending)
  }

  claim before io.Folder.rename(_, _, _, _, _) {
    folder.stage.calls.size == input.page_count() and last folder.stage returned _
  }

  folder.update(out, ending, input.page_count(), opened => input.each_page((number, page) => {
    folder.stage(opened, folder.file_name(number, ending), add => {
      add_lone_page(page, ending, edit listing, add)
    })
  }))
}

fn save_split(input: Input, ending: Ending, scan: Path, out: Path, edit listing: Listing) {
  stat = io.stat(out) else return split_into_new(input, ending, out, edit listing)
  if stat.kind is not :folder { fail io.error(out, :not_folder) }
  if folder.would_lose(scan, out, ending, input.page_count()) { fail overwrites_scan() }
  split_into_existing(input, ending, out, edit listing)
}

fn overwrites_scan() -> Failure {
  Failure { exit_code: bad_arguments, message: "OUT would overwrite the scan" }
}

fn save(input: Input, output: Output, options: Options) -> Listing {
  var listing = Listing()
  match output {
    :whole(format) => save_whole(input, format, options.out.path(), edit listing)
    :split(ending) =>
      save_split(input, ending, options.scan.path(), options.out.path(), edit listing)
  }

  listing
}

fn Options.output(self) -> Output {
  if @split is some(ending) { return :split(ending) }

  format = Format.for_name(@out.text()) catch foreign {
    fail Failure { exit_code: bad_arguments, message: "OUT can't be a {foreign.name} file" }
  }

  :whole(format)
}

fn run(options: Options) {
  // Nothing is saved until OUT has been found to be another file than the scan.
  claim before io.save_with(out, _, _) { io.is_same_file(options.scan.path(), out) returned false }
  claim before Draft.beside(out) { io.is_same_file(options.scan.path(), out) returned false }

  // A split makes a folder where there was nothing, or replaces files that aren't the scan.
  claim before folder.create(out, _) { io.stat(out) returned none }
  claim before folder.update(out, ending, count, _) {
    folder.would_lose(options.scan.path(), out, ending, count) returned false
  }

  // The list that's printed is that of the pages that were saved, even after a fresh start.
  claim before io.write_stdout(list) { last save returned listing and list == listing.table() }

  claim if succeeds { io.write_stdout returned _ }

  // Every region in it was seen to repeat in two directions, and only a tile's reading can say so.
  claim every save(_, _, _) returned listing {
    every regions in listing.pages {
      every region in regions { region.repeats_both_ways() }
    }
  }

  claim never uses sighting.Sighting.of except [dots.read_tile]

  output = options.output()

  {
    input = Input.open(options.scan.path()) else read_whole(options.scan.path())
    if output is :whole(_) and io.is_same_file(options.scan.path(), options.out.path()) {
      fail overwrites_scan()
    }

    listing = save(input, output, options) catch Disturbed(_) {
      // Reading it whole either gets one version of the file, or says what's wrong with it.
      save(read_whole(options.scan.path()), output, options)
    }

    io.write_stdout(listing.table())
  } catch problem {
    fail match problem {
      Failure(failure) => failure
      Unusable(scan) => Failure {
        exit_code: bad_scan,
        message: "can't use the scan: {scan.reason}",
      }
      TooLarge(_) => Failure { exit_code: lost_output, message: "OUT would be over TIFF's 4 GB" }
      io.Error(e) => Failure { exit_code: lost_output, message: "{e}" }
      Disturbed(_) => panic("a file in memory was disturbed")
    }
  }
}

fn main() -> u8 {
  options = cli.read<Options>("undot") catch e { return cli.report(e) }
  run(options) catch failure {
    return io.report(failure.exit_code, "undot: {system.unquoted_line(failure.message)}")
  }

  0
}
