// undot [--split png|tif] SCAN OUT
//
// Reads the command line, has the scan saved and prints the list, or gives a failure its exit code.
import cli
import io
import system
import ./clash { Clash }
import ./contents { Disturbed }
import ./dots
import ./draft { Draft }
import ./folder { Ending }
import ./format { Format }
import ./input { Input, Unusable }
import ./listing { Listing }
import ./sighting
import ./split { save_split }
import ./tiff/writer { TooLarge }
import ./whole { save_whole }

// Smooths away the printed dots in a scanned page's photographs, and lists the regions treated.
data Options {
  scan: cli.File,  // the scanned pages, as a TIFF, a PNG, or a binary PGM, PPM or PBM file
  out: cli.File,   // where to write the new pages, as .png, .tif or .tiff, or else as PGM or PPM
  split: Ending?,  // make OUT a folder, with a file of this kind for each page
}

Options is cli.Cli { scan as "SCAN", out as "OUT", split as "--split" }

// OUT is one file, or a folder with a file for each page.
type Output = whole(Format) | split(Ending)

data Failure { exit_code: u8, message: Text }

const bad_scan = 1
const bad_arguments = 2
const lost_output = 3

fn read_whole(scan: Path) -> Input {
  file = io.read(scan) catch e { fail Failure { exit_code: bad_arguments, message: "{e}" } }
  Input.decode(file)
}

fn save(input: Input, output: Output, options: Options) -> Listing {
  var listing = Listing()
  match output {
    :whole(format) => save_whole(input, format, options.out.path(), edit listing)
    :split(ending) =>
      save_split(input, ending, options.scan.path(), options.out.path(), edit listing)
  }

  listing
}

fn Options.output(self) -> Output {
  if @split is some(ending) { return :split(ending) }

  format = Format.for_name(@out.text()) catch foreign {
    fail Failure { exit_code: bad_arguments, message: "OUT can't be a {foreign.name} file" }
  }

  :whole(format)
}

fn run(options: Options) {
  // Nothing is saved until OUT has been found to be another file than the scan.
  claim before io.save_with(out, _, _) { io.is_same_file(options.scan.path(), out) returned false }
  claim before Draft.beside(out) { io.is_same_file(options.scan.path(), out) returned false }

  // A split makes a folder where there was nothing, or replaces files that aren't the scan.
  claim before folder.create(out, _) { io.stat(out) returned none }
  claim before folder.update(out, ending, count, _) {
    folder.would_lose(options.scan.path(), out, ending, count) returned false
  }

  // The list that's printed is that of the pages that were saved, even after a fresh start.
  claim before io.write_stdout(list) { last save returned listing and list == listing.table() }

  claim if succeeds { io.write_stdout returned _ }

  // Every region in it was seen to repeat in two directions, and only a tile's reading can say so.
  claim every save(_, _, _) returned listing {
    every regions in listing.pages {
      every region in regions { region.repeats_both_ways() }
    }
  }

  claim never uses sighting.Sighting.of except [dots.read_tile]

  output = options.output()

  {
    input = Input.open(options.scan.path()) else read_whole(options.scan.path())
    if output is :whole(_) and io.is_same_file(options.scan.path(), options.out.path()) {
      fail Clash.overwrites_scan
    }

    listing = save(input, output, options) catch Disturbed(_) {
      // Reading it whole either gets one version of the file, or says what's wrong with it.
      save(read_whole(options.scan.path()), output, options)
    }

    io.write_stdout(listing.table())
  } catch problem {
    fail match problem {
      Failure(failure) => failure
      Clash(clash) => Failure { exit_code: bad_arguments, message: clash.message }
      Unusable(scan) => Failure {
        exit_code: bad_scan,
        message: "can't use the scan: {scan.reason}",
      }
      TooLarge(_) => Failure { exit_code: lost_output, message: "OUT would be over TIFF's 4 GB" }
      io.Error(e) => Failure { exit_code: lost_output, message: "{e}" }
      Disturbed(_) => panic("a file in memory was disturbed")
    }
  }
}

fn main() -> u8 {
  options = cli.read<Options>("undot") catch e { return cli.report(e) }
  run(options) catch failure {
    return io.report(failure.exit_code, "undot: {system.unquoted_line(failure.message)}")
  }

  0
}
