// These tests run the real main on a simulated machine.
import file_details
import sim
import tasks
import server/scenarios { CommandResult, check_all_or_nothing, read_file, read_file_bytes }
import server/scenarios { main_host, run_command, write_file }
import ./picture { Picture }
import ./plain/descreen as plain
import ./press

const heading = "x\ty\twidth\theight\tspacing\tangle\n"
const tiny_page = "P5\n2 2\n255\nabcd"

fn with_tool(scene: fn()) {
  files: [(Str, [u8])] = [
    ("in.pgm", tiny_page),
    ("cut.pgm", "P5 2 2 255\nab"),
    ("old.pgm", "old"),
    ("old.png", "old"),
    ("old.tif", "old"),
  ]

  scenarios.run(main, autostart: false, files: files, scene)
}

fn encoded(page: Picture) -> List<u8> {
  concat([netpbm.header(page.bounds(), page.channels), page.samples])
}

test "a page without photographs is copied" with scenarios {
  with_tool(() => {
    expect run_command("in.pgm out.pgm") == CommandResult { stdout: heading }
    expect read_file("out.pgm") == tiny_page
  })
}

test "a photograph is smoothed and listed" with scenarios {
  var scan = press.blank_page(170, 160)
  press.print_tint(edit scan, press.rect(20, 10, 130, 135), press.square_screen(5.0, 0.0), 0.4)
  with_tool(() => {
    write_file("scan.pgm", encoded(scan))
    expect run_command("scan.pgm out.pgm")
      == CommandResult { stdout: "{heading}15\t5\t140\t145\t5.00\t0.0\n" }

    page = netpbm.decode(read_file_bytes("out.pgm") else panic("no page was written"))
    expect press.roughness(press.samples_in(page, press.rect(25, 15, 70, 70))) < 1.0
  })
}

test "the scan is never overwritten" with scenarios {
  with_tool(() => {
    expect run_command("in.pgm ./in.pgm")
      == CommandResult { exit_code: 2, stderr: "undot: OUT would overwrite the scan\n" }
  })
}

test "each failure has its exit code, and leaves OUT alone" with scenarios {
  with_tool(() => {
    expect run_command("cut.pgm old.pgm") == CommandResult {
      exit_code: 1,
      stderr: "undot: can't use the scan: it ends before its last pixel\n",
    }

    expect run_command("x old.pgm")
      == CommandResult { exit_code: 2, stderr: "undot: \"x\": no such file or folder\n" }
    expect run_command("in.pgm").exit_code == 2
    expect run_command("in.pgm nowhere/out.pgm").exit_code == 3
    expect read_file("old.pgm") == "old"
  })
}

const tiny_png: [u8] = embed "samples/tiny.png"

test "a scan's format is known by its contents" with scenarios {
  with_tool(() => {
    write_file("scan.pgm", tiny_png)
    expect run_command("scan.pgm out.pgm") == CommandResult { stdout: heading }
    expect read_file("out.pgm") == tiny_page

    write_file("scan.png", [0xff, 0xd8, 0xff, 0xe0])
    expect run_command("scan.png out.pgm") == CommandResult {
      exit_code: 1,
      stderr: "undot: can't use the scan: it's a JPEG file, so convert it to PNG first\n",
    }
  })
}

test "OUT's ending chooses its format" with scenarios {
  with_tool(() => {
    expect run_command("in.pgm out.PNG") == CommandResult { stdout: heading }
    expect (read_file_bytes("out.PNG") else []).starts_with(format.png_signature)
    expect run_command("out.PNG again") == CommandResult { stdout: heading }
    expect read_file("again") == tiny_page

    expect run_command("in.pgm out.tiff") == CommandResult { stdout: heading }
    expect read_file_bytes("out.tiff") is some(['I', 'I', 42, 0, .., 'a', 'b', 'c', 'd'])

    expect run_command("in.pgm page.jpg")
      == CommandResult { exit_code: 2, stderr: "undot: OUT can't be a JPEG file\n" }
    expect read_file("page.jpg") is none
  })
}

test "a PNG keeps its resolution and its profile" with scenarios {
  with_tool(() => {
    write_file("scan.png", tiny_png)
    expect run_command("scan.png out.png") == CommandResult { stdout: heading }
    written = read_file_bytes("out.png") else panic("no page was written")
    expect png_reader.decode(written) == png_reader.decode(copy tiny_png)
  })
}

test "whatever fails, OUT is the old file or the whole new page" with scenarios {
  with_tool(() => check_all_or_nothing("in.pgm {each("old.pgm", "old.png", "old.tif")}"))
}

test "the same holds when a page's rows are written by several cores" with scenarios {
  scan = press.static_page(12, 300, 1, seed: 1)
  with_tool(() => {
    write_file("scan.pgm", encoded(scan))
    check_all_or_nothing("scan.pgm old.pgm")
  })
}

// What the plain version lists and writes.
fn outcome(scan: Picture) -> (CommandResult, List<u8>?) {
  var page = copy scan
  var stdout = copy heading
  for region in plain.descreen(edit page) {
    (area, screen) = (region.area, region.screen)
    stdout += "{area.left}\t{area.top}\t{area.width()}\t{area.height()}\t"
    stdout += "{screen.spacing().to_fixed(2)}\t{screen.degrees().to_fixed(1)}\n"
  }

  (CommandResult { stdout }, encoded(page))
}

// Runs the command once for each of its file operations, with the scan rewritten in place just
// before that one. Returns how each run ended, and what OUT then held.
fn runs_with_change(before: [u8], after: [u8], out: Str) -> List<(CommandResult, List<u8>?)> {
  // A page is saved through a link by other code than usual.
  main_host().run_function(() => {
    file_details.make_symlink("old.pgm", "link.pgm") catch e { panic("{e}") }
  })

  var runs = List<(CommandResult, List<u8>?)>()
  loop {
    write_file("scan.pgm", before)
    write_file("old.pgm", "old")
    (result, change) = sim.pause_at_file_operation(
      runs.size + 1,
      1m,
      () => run_command("scan.pgm {out}"),
      _ => {
        _ = tasks.sleep(1s)
        main_host().run_function(() => rewrite("scan.pgm", after))
      },
    )

    if change is none { return runs }
    runs.push((result, read_file_bytes("old.pgm")))
  }
}

fn rewrite(path: Path, contents: [u8]) {
  {
    file = io.open_to_write(path)
    file.write_at(0, contents)
    file.resize(contents.size)
  } catch e {
    panic("{e}")
  }
}

test "a scan that changes during a run gives one version's page and list" with scenarios {
  set_time_limit(120s)
  before = press.static_page(64, 140, 1, seed: 1)
  var after = press.blank_page(64, each(140, 70))
  press.print_photograph(
    edit after,
    press.rect(0, 5, 64, 60),
    press.square_screen(5.0, 30.0),
    0.4,
    0.0,
  )
  (first, second) = (outcome(before), outcome(after))
  expect second.0.stdout != heading

  with_tool(() => {
    var runs = runs_with_change(encoded(before), encoded(after), each("old.pgm", "link.pgm"))

    // The change is missed only once the last of the scan has been read.
    expect runs.count(run => run == second) > 10
    runs.dedup()
    expect runs == [second, first]
  })
}

test "a scan that's cut short during a run is refused, and OUT is left alone" with scenarios {
  scan = encoded(press.static_page(12, 300, 1, seed: 1))
  stderr = "undot: can't use the scan: it ends before its last pixel\n"
  with_tool(() => {
    var runs = runs_with_change(scan, scan[..2000], each("old.pgm", "link.pgm"))
    runs.dedup()
    expect runs == [
      (CommandResult { exit_code: 1, stderr }, copy "old".bytes),
      (CommandResult { stdout: heading }, scan),
    ]
  })
}
