// undot SCAN OUT
//
// The command line and the files. Everything else works on pictures in memory.
import cli
import io
import system
import ./descreen { descreen, descreen_in_order }
import ./draft { Draft }
import ./flaw { Flaw }
import ./format { Foreign, Format }
import ./netpbm
import ./photograph { Region }
import ./png/reader as png_reader
import ./png/writer as png_writer
import ./scan { Disturbed, Scan }
import ./sheet { Sheet }
import ./sighting
import ./survey
import ./tags { Tags }
import ./tiff/writer as tiff_writer

// Smooths away the printed dots in a scanned page's photographs, and lists the regions treated.
data Options {
  scan: cli.File,  // the scanned page, as a PNG, or a binary PGM, PPM or PBM file
  out: cli.File,   // where to write the new page, as .png, .tif or .tiff, or else as PGM or PPM
}

Options is cli.Cli { scan as "SCAN", out as "OUT" }

data Failure { exit_code: u8, message: Text }

const bad_scan = 1
const bad_arguments = 2
const lost_output = 3

data Page { scan: Scan, tags: Tags = Tags {} }

fn read_whole(scan: Path) -> Page {
  file = io.read(scan) catch e { fail Failure { exit_code: bad_arguments, message: "{e}" } }
  {
    match Format.of_contents(file) {
      :netpbm | :tiff => Page { scan: Scan.of(netpbm.decode(file)) }
      :png => {
        (picture, tags) = take png_reader.decode(file)
        Page { scan: Scan.of(picture), tags }
      }
    }
  } catch problem {
    reason = match problem {
      Foreign(format) => "it's a {format.name} file, so convert it to PNG first"
      netpbm.Problem(found) => found.message
      Flaw(flaw) => flaw.message()
    }

    fail Failure { exit_code: bad_scan, message: "can't use the scan: {reason}" }
  }
}

fn save_page(scan: Scan, out: Path) -> List<Region> {
  // Nothing else writes to the page.
  claim never uses Draft.write_at except [Sheet.new, Sheet.write]
  claim never uses Sheet.write except [descreen]
  claim descreen.descreen.calls.size <= 1

  // OUT is replaced only by a finished page, from a scan that was then found not to have changed.
  claim before Draft.publish(_) { descreen returned _ and Scan.confirm_unchanged returned _ }
  claim before Scan.confirm_unchanged(_) { descreen returned _ or descreen_in_order returned _ }
  claim if succeeds {
    Scan.confirm_unchanged returned _
      and ((last descreen returned found and identical(found, result))
        or (last descreen_in_order returned found and identical(found, result)))
  }

  draft = Draft.beside(out) else return save_in_order(scan, out)
  draft.save(() => {
    regions = descreen(scan, Sheet(draft, scan))
    scan.confirm_unchanged()
    regions
  })
}

fn save_in_order(scan: Scan, out: Path) -> List<Region> {
  var regions = List<Region>()
  io.save_with(out, add => {
    add(netpbm.header(scan.bounds, scan.channels))
    regions = descreen_in_order(scan, add)
    scan.confirm_unchanged()
  })

  regions
}

fn save_png(page: Page, out: Path) -> List<Region> {
  Page { scan, tags } = page
  var regions = List<Region>()
  io.save_with(out, add => {
    png_writer.write(scan.bounds, scan.channels, tags, add, add_rows => {
      regions = descreen_in_order(scan, add_rows)
    })

    scan.confirm_unchanged()
  })

  regions
}

fn save_tiff(page: Page, out: Path) -> List<Region> {
  Page { scan, tags } = page
  var regions = List<Region>(), writer = tiff_writer.Writer()
  io.save_with(out, add => {
    add(writer.begin_page(scan.bounds, scan.channels, tags, is_last: true))
    regions = descreen_in_order(scan, add)
    scan.confirm_unchanged()
  }) catch tiff_writer.TooLarge(_) {
    fail Failure { exit_code: lost_output, message: "OUT would be too large for TIFF's 4 GB" }
  }

  regions
}

fn save(page: Page, format: Format, out: Path) -> List<Region> {
  match format {
    :netpbm => save_page(page.scan, out)
    :png => save_png(page, out)
    :tiff => save_tiff(page, out)
  }
}

fn region_list(regions: [Region]) -> Text {
  var list = "x\ty\twidth\theight\tspacing\tangle\n"
  for region in regions {
    (area, screen) = (region.area, region.screen)
    angle = screen.degrees().round_to(1).floor_mod(90.0)  // So 89.97 is listed as 0.0.
    list.add("{area.left}\t{area.top}\t{area.width()}\t{area.height()}\t")
    list.add("{screen.spacing().to_fixed(2)}\t{angle.to_fixed(1)}\n")
  }

  list
}

fn run(options: Options) {
  // Nothing is saved until OUT has been found to be another file than the scan.
  claim before io.save_with(out, _, _) { io.is_same_file(options.scan.path(), out) returned false }
  claim before Draft.beside(out) { io.is_same_file(options.scan.path(), out) returned false }

  // The list that's printed is that of the page that was saved, even after a fresh start.
  claim before io.write_stdout(list) { last save returned regions and list == region_list(regions) }

  claim if succeeds { io.write_stdout returned _ }

  // Every region in it was seen to repeat in two directions, and only a tile's reading can say so.
  claim every save(_, _, _) returned regions {
    every region in regions { region.repeats_both_ways() }
  }

  claim never uses sighting.Sighting.of except [survey.read_tile]

  format = Format.for_name(options.out.text()) catch foreign {
    fail Failure { exit_code: bad_arguments, message: "OUT can't be a {foreign.name} file" }
  }

  page = match Scan.open(options.scan.path()) {
    some(scan) => Page { scan }
    none => read_whole(options.scan.path())
  }

  {
    if io.is_same_file(options.scan.path(), options.out.path()) {
      fail Failure { exit_code: bad_arguments, message: "OUT would overwrite the scan" }
    }

    regions = save(page, format, options.out.path()) catch Disturbed(_) {
      // Reading it whole either gets one version of the file, or says what's wrong with it.
      save(read_whole(options.scan.path()), format, options.out.path()) catch Disturbed(_) {
        panic("a page in memory was disturbed")
      }
    }

    io.write_stdout(region_list(regions))
  } catch io.Error(e) {
    fail Failure { exit_code: lost_output, message: "{e}" }
  }
}

fn main() -> u8 {
  options = cli.read<Options>("undot") catch e { return cli.report(e) }
  run(options) catch failure {
    return io.report(failure.exit_code, "undot: {system.unquoted_line(failure.message)}")
  }

  0
}
