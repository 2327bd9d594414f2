// undot [--split png|tif] SCAN OUT
//
// The command line and the files. Everything else works on pictures in memory.
import cli
import io
import system
import ./contents { Disturbed }
import ./descreen { descreen, descreen_in_order }
import ./dots
import ./draft { Draft }
import ./folder { Ending }
import ./format { Format }
import ./input { Input, Page, Unusable }
import ./netpbm
import ./photograph { Region }
import ./png/writer as png_writer
import ./scan { Scan }
import ./sheet { Sheet }
import ./sighting
import ./tiff/writer { TooLarge, Writer, max_file_size }

// Smooths away the printed dots in a scanned page's photographs, and lists the regions treated.
data Options {
  scan: cli.File,  // the scanned pages, as a TIFF, a PNG, or a binary PGM, PPM or PBM file
  out: cli.File,   // where to write the new pages, as .png, .tif or .tiff, or else as PGM or PPM
  split: Ending?,  // make OUT a folder, with a file of this kind for each page
}

Options is cli.Cli { scan as "SCAN", out as "OUT", split as "--split" }

// OUT is one file, or a folder with a file for each page.
type Output = whole(Format) | split(Ending)

data Failure { exit_code: u8, message: Text }

const bad_scan = 1
const bad_arguments = 2
const lost_output = 3

fn read_whole(scan: Path) -> Input {
  file = io.read(scan) catch e { fail Failure { exit_code: bad_arguments, message: "{e}" } }
  Input.decode(file)
}

fn save_page(scan: Scan, out: Path) -> List<Region> {
  // Nothing else writes to the page.
  claim never uses Draft.write_at except [Sheet.new, Sheet.write]
  claim never uses Sheet.write except [descreen]
  claim descreen.descreen.calls.size <= 1

  // OUT is replaced only by a finished page, from a scan that was then found not to have changed.
  claim before Draft.publish(_) { descreen returned _ and Scan.confirm_unchanged returned _ }
  claim before Scan.confirm_unchanged(_) { descreen returned _ or descreen_in_order returned _ }
  claim if succeeds {
    Scan.confirm_unchanged returned _
      and ((last descreen returned found and identical(found, result))
        or (last descreen_in_order returned found and identical(found, result)))
  }

  draft = Draft.beside(out) else return save_in_order(scan, out)
  draft.save(() => {
    regions = descreen(scan, Sheet(draft, scan))
    scan.confirm_unchanged()
    regions
  })
}

fn save_in_order(scan: Scan, out: Path) -> List<Region> {
  var regions = List<Region>()
  io.save_with(out, add => {
    add(netpbm.header(scan.bounds, scan.channels))
    regions = descreen_in_order(scan, add)
    scan.confirm_unchanged()
  })

  regions
}

fn add_png(page: Page, add: fn([u8]) fails io.Error) -> List<Region> {
  Page { scan, tags } = page
  var regions = List<Region>()
  png_writer.write(scan.bounds, scan.channels, tags, add, add_rows => {
    regions = descreen_in_order(scan, add_rows)
  })

  scan.confirm_unchanged()
  regions
}

fn save_png(page: Page, out: Path) -> List<Region> {
  var regions = List<Region>()
  io.save_with(out, add => { regions = add_png(page, add) })
  regions
}

fn add_tiff_page(
  page: Page,
  edit writer: Writer,
  is_last: Bool,
  add: fn([u8]) fails io.Error,
) -> List<Region> {
  Page { scan, tags } = page
  add(writer.begin_page(scan.bounds, scan.channels, tags, is_last))
  regions = descreen_in_order(scan, add)
  scan.confirm_unchanged()
  regions
}

// Each region comes with its page's number.
data Listing { page_count: Int, rows: List<(Int, Region)> }

fn save_tiff(input: Input, out: Path) -> Listing {
  // Every page is begun and descreened, and only the last says that no more follow.
  claim if succeeds {
    Writer.begin_page.calls.size == input.page_count()
      and descreen_in_order.calls.size == input.page_count()
  }

  claim before Writer.begin_page(_, _, _, _, is_last) {
    is_last == (Writer.begin_page.calls.size + 1 == input.page_count())
  }

  // This saves working through gigabytes that can't be kept. The writer has the exact limit.
  if input is :several(_, totals) and totals.bytes > max_file_size { fail TooLarge {} }

  page_count = input.page_count()
  var rows = List<(Int, Region)>(), writer = Writer()
  io.save_with(out, add => input.each_page((number, page) => {
    regions = add_tiff_page(page, edit writer, number == page_count, add)
    for region in regions { rows.push((number, region)) }
  }))

  Listing { page_count, rows }
}

fn save_whole(input: Input, format: Format, out: Path) -> Listing {
  // Nothing is saved in a format that would lose a page, or the mark that one is turned.
  spec fits_any = input is :one(only) and only.tags.orientation is none
  claim before io.save_with(_, _, _) { format is :tiff or fits_any }
  claim before Draft.beside(_) { format is :netpbm and fits_any }

  if format is :tiff { return save_tiff(input, out) }

  :one(page) = input else fail needs_tiff("has several pages")
  if page.tags.orientation is not none { fail needs_tiff("is marked as turned or mirrored") }

  regions = if format is :png { save_png(page, out) } else { save_page(page.scan, out) }
  Listing { page_count: 1, rows: regions.map(region => (1, region)) }
}

fn needs_tiff(reason: Str) -> Failure {
  message = "the scan {reason}, so OUT has to be a TIFF, ending in .tif or .tiff"
  Failure { exit_code: bad_arguments, message }
}

fn add_lone_page(page: Page, ending: Ending, add: fn([u8]) fails io.Error) -> List<Region> {
  // The file is given the page's own size and tags, and a PNG never gets a page that's turned.
  claim before Writer.begin_page(writer, bounds, channels, tags, is_last) {
    ending is :tif
      and writer.size == 0
      and is_last
      and (bounds, channels, tags) == (page.scan.bounds, page.scan.channels, page.tags)
  }

  claim before png_writer.write(bounds, channels, tags, _, _) {
    ending is :png
      and tags.orientation is none
      and (bounds, channels, tags) == (page.scan.bounds, page.scan.channels, page.tags)
  }

  if ending is :tif {
    var writer = Writer()
    return add_tiff_page(page, edit writer, true, add)
  }

  if page.tags.orientation is not none {
    message = "the scan has a page that's marked as turned or mirrored, so it needs --split tif"
    fail Failure { exit_code: bad_arguments, message }
  }

  add_png(page, add)
}

fn split_into_new(input: Input, ending: Ending, out: Path) -> Listing {
  // Every page gets a file, named for its place in the scan.
  claim if succeeds { folder.add_to_new.calls.size == input.page_count() }
  claim before folder.add_to_new(_, name, _) {
    name == folder.file_name(folder.add_to_new.calls.size + 1, ending)
  }

  var rows = List<(Int, Region)>()
  folder.create(out, (edit tree) => input.each_page((number, page) => {
    folder.add_to_new(edit tree, folder.file_name(number, ending), add => {
      for region in add_lone_page(page, ending, add) { rows.push((number, region)) }
    })
  }))

  Listing { page_count: input.page_count(), rows }
}

fn split_into_existing(input: Input, ending: Ending, out: Path) -> Listing {
  // Every page gets a file, and none is put in place until all have been staged.
  claim if succeeds { folder.stage.calls.size == input.page_count() }
  claim before folder.stage(_, name, _) {
    name == folder.file_name(folder.stage.calls.size + 1, ending)
  }

  claim before io.Folder.rename(_, _, _, _, _) {
    folder.stage.calls.size == input.page_count() and last folder.stage returned _
  }

  var rows = List<(Int, Region)>()
  folder.update(out, ending, input.page_count(), opened => input.each_page((number, page) => {
    folder.stage(opened, folder.file_name(number, ending), add => {
      for region in add_lone_page(page, ending, add) { rows.push((number, region)) }
    })
  }))

  Listing { page_count: input.page_count(), rows }
}

fn save_split(input: Input, ending: Ending, scan: Path, out: Path) -> Listing {
  stat = io.stat(out) else return split_into_new(input, ending, out)
  if stat.kind is not :folder { fail io.error(out, :not_folder) }
  if folder.would_lose(scan, out, ending, input.page_count()) { fail overwrites_scan() }
  split_into_existing(input, ending, out)
}

fn overwrites_scan() -> Failure {
  Failure { exit_code: bad_arguments, message: "OUT would overwrite the scan" }
}

fn save(input: Input, output: Output, options: Options) -> Listing {
  match output {
    :whole(format) => save_whole(input, format, options.out.path())
    :split(ending) => save_split(input, ending, options.scan.path(), options.out.path())
  }
}

fn Options.output(self) -> Output {
  if @split is some(ending) { return :split(ending) }

  format = Format.for_name(@out.text()) catch foreign {
    fail Failure { exit_code: bad_arguments, message: "OUT can't be a {foreign.name} file" }
  }

  :whole(format)
}

fn region_list(listing: Listing) -> Text {
  has_pages = listing.page_count > 1
  var list = "x\ty\twidth\theight\tspacing\tangle"
  list.add(if has_pages { "\tpage\n" } else { "\n" })
  for (page, region) in listing.rows {
    (area, screen) = (region.area, region.screen)
    angle = screen.degrees().round_to(1).floor_mod(90.0)  // So 89.97 is listed as 0.0.
    list.add("{area.left}\t{area.top}\t{area.width()}\t{area.height()}\t")
    list.add("{screen.spacing().to_fixed(2)}\t{angle.to_fixed(1)}")
    list.add(if has_pages { "\t{page}\n" } else { "\n" })
  }

  list
}

fn run(options: Options) {
  // Nothing is saved until OUT has been found to be another file than the scan.
  claim before io.save_with(out, _, _) { io.is_same_file(options.scan.path(), out) returned false }
  claim before Draft.beside(out) { io.is_same_file(options.scan.path(), out) returned false }

  // A split makes a folder where there was nothing, or replaces files that aren't the scan.
  claim before folder.create(out, _) { io.stat(out) returned none }
  claim before folder.update(out, ending, count, _) {
    folder.would_lose(options.scan.path(), out, ending, count) returned false
  }

  // The list that's printed is that of the pages that were saved, even after a fresh start.
  claim before io.write_stdout(list) { last save returned listing and list == region_list(listing) }

  claim if succeeds { io.write_stdout returned _ }

  // Every region in it was seen to repeat in two directions, and only a tile's reading can say so.
  claim every save(_, _, _) returned listing {
    every row in listing.rows { row.1.repeats_both_ways() }
  }

  claim never uses sighting.Sighting.of except [dots.read_tile]

  output = options.output()

  {
    input = Input.open(options.scan.path()) else read_whole(options.scan.path())
    if output is :whole(_) and io.is_same_file(options.scan.path(), options.out.path()) {
      fail overwrites_scan()
    }

    listing = save(input, output, options) catch Disturbed(_) {
      // Reading it whole either gets one version of the file, or says what's wrong with it.
      save(read_whole(options.scan.path()), output, options)
    }

    io.write_stdout(region_list(listing))
  } catch problem {
    fail match problem {
      Failure(failure) => failure
      Unusable(scan) => Failure {
        exit_code: bad_scan,
        message: "can't use the scan: {scan.reason}",
      }
      TooLarge(_) => Failure { exit_code: lost_output, message: "OUT would be over TIFF's 4 GB" }
      io.Error(e) => Failure { exit_code: lost_output, message: "{e}" }
      Disturbed(_) => panic("a file in memory was disturbed")
    }
  }
}

fn main() -> u8 {
  options = cli.read<Options>("undot") catch e { return cli.report(e) }
  run(options) catch failure {
    return io.report(failure.exit_code, "undot: {system.unquoted_line(failure.message)}")
  }

  0
}
