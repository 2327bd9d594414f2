// These tests run the real main on a simulated machine.
import file_details
import sim
import tasks
import server/scenarios { CommandResult, check_all_or_nothing, read_file, read_file_bytes }
import server/scenarios { check_concurrent, main_host, run_command, write_file }
import ./netpbm
import ./picture { Picture }
import ./plain/descreen as plain
import ./png/reader as png_reader
import ./png/writer as png_writer
import ./press
import ./tags { Resolution, Tags }
import ./tiff/maker { Image, gray, tiff_of }

const heading = "x\ty\twidth\theight\tspacing\tangle\n"
const tiny_page = "P5\n2 2\n255\nabcd"

fn with_tool(scene: fn()) {
  files: [(Str, [u8])] = [
    ("in.pgm", tiny_page),
    ("cut.pgm", "P5 2 2 255\nab"),
    ("old.pgm", "old"),
    ("old.png", "old"),
    ("old.tif", "old"),
  ]

  scenarios.run(main, autostart: false, files: files, scene)
}

fn encoded(page: Picture) -> List<u8> {
  concat([netpbm.header(page.bounds(), page.channels), page.samples])
}

test "a page without photographs is copied" with scenarios {
  with_tool(() => {
    expect run_command("in.pgm out.pgm") == CommandResult { stdout: heading }
    expect read_file("out.pgm") == tiny_page
  })
}

test "a photograph is smoothed and listed" with scenarios {
  var scan = press.blank_page(170, 160)
  press.print_tint(edit scan, press.rect(20, 10, 130, 135), press.square_screen(5.0, 0.0), 0.4)
  with_tool(() => {
    write_file("scan.pgm", encoded(scan))
    expect run_command("scan.pgm out.pgm")
      == CommandResult { stdout: "{heading}15\t5\t140\t145\t5.00\t0.0\n" }

    page = netpbm.decode(read_file_bytes("out.pgm") else panic("no page was written"))
    expect press.roughness(press.samples_in(page, press.rect(25, 15, 70, 70))) < 1.0
  })
}

test "the scan is never overwritten" with scenarios {
  with_tool(() => {
    expect run_command("in.pgm ./in.pgm")
      == CommandResult { exit_code: 2, stderr: "undot: OUT would overwrite the scan\n" }
  })
}

test "each failure has its exit code, and leaves OUT alone" with scenarios {
  with_tool(() => {
    expect run_command("cut.pgm old.pgm") == CommandResult {
      exit_code: 1,
      stderr: "undot: can't use the scan: it ends before its last pixel\n",
    }

    expect run_command("x old.pgm")
      == CommandResult { exit_code: 2, stderr: "undot: \"x\": no such file or folder\n" }
    expect run_command("in.pgm").exit_code == 2
    expect run_command("in.pgm nowhere/out.pgm").exit_code == 3
    expect read_file("old.pgm") == "old"
  })
}

const tiny_png: [u8] = embed "samples/tiny.png"

test "a scan's format is known by its contents" with scenarios {
  with_tool(() => {
    write_file("scan.pgm", tiny_png)
    expect run_command("scan.pgm out.pgm") == CommandResult { stdout: heading }
    expect read_file("out.pgm") == tiny_page

    write_file("scan.png", [0xff, 0xd8, 0xff, 0xe0])
    expect run_command("scan.png out.pgm") == CommandResult {
      exit_code: 1,
      stderr: "undot: can't use the scan: it's a JPEG file, so convert it to TIFF or PNG first\n",
    }
  })
}

test "OUT's ending chooses its format" with scenarios {
  with_tool(() => {
    expect run_command("in.pgm out.PNG") == CommandResult { stdout: heading }
    expect (read_file_bytes("out.PNG") else []).starts_with(format.png_signature)
    expect run_command("out.PNG again") == CommandResult { stdout: heading }
    expect read_file("again") == tiny_page

    expect run_command("in.pgm out.tiff") == CommandResult { stdout: heading }
    expect read_file_bytes("out.tiff") is some(['I', 'I', 42, 0, .., 'a', 'b', 'c', 'd'])

    expect run_command("in.pgm page.jpg")
      == CommandResult { exit_code: 2, stderr: "undot: OUT can't be a JPEG file\n" }
    expect read_file("page.jpg") is none
  })
}

test "a PNG keeps its resolution and its profile" with scenarios {
  with_tool(() => {
    write_file("scan.png", tiny_png)
    expect run_command("scan.png out.png") == CommandResult { stdout: heading }
    written = read_file_bytes("out.png") else panic("no page was written")
    expect png_reader.decode(written) == png_reader.decode(copy tiny_png)
  })
}

test "whatever fails, OUT is the old file or the whole new page" with scenarios {
  with_tool(() => check_all_or_nothing("in.pgm {each("old.pgm", "old.png", "old.tif")}"))
}

test "OUT is the old file or the whole new page, though several cores write its rows"
    with scenarios {
  scan = press.static_page(12, 300, 1, seed: 1)
  with_tool(() => {
    write_file("scan.pgm", encoded(scan))
    check_all_or_nothing("scan.pgm old.pgm")
  })
}

// What the plain version lists and writes.
fn outcome(scan: Picture) -> (CommandResult, List<u8>?) {
  var page = copy scan
  var stdout = copy heading
  for region in plain.descreen(edit page) {
    (area, screen) = (region.area, region.screen)
    stdout += "{area.left}\t{area.top}\t{area.width()}\t{area.height()}\t"
    stdout += "{screen.spacing().to_fixed(2)}\t{screen.degrees().to_fixed(1)}\n"
  }

  (CommandResult { stdout }, encoded(page))
}

// Runs the command once for each of its file operations, with the scan rewritten in place just
// before that one. Returns how each run ended, and what OUT then held.
fn runs_with_change(before: [u8], after: [u8], out: Str) -> List<(CommandResult, List<u8>?)> {
  // A page is saved through a link by other code than usual.
  main_host().run_function(() => {
    for ending in ["pgm", "png", "tif"] {
      file_details.make_symlink("old.pgm", "./link.{ending}") catch e { panic("{e}") }
    }
  })

  var runs = List<(CommandResult, List<u8>?)>()
  loop {
    write_file("old.pgm", "old")
    result = run_with_change(before, after, "scan.pgm {out}", runs.size + 1) else return runs
    runs.push((result, read_file_bytes("old.pgm")))
  }
}

// Returns none if the command ends before that file operation.
fn run_with_change(before: [u8], after: [u8], command: Str, operation: Int) -> CommandResult? {
  write_file("scan.pgm", before)
  (result, change) = sim.pause_at_file_operation(
    operation,
    1m,
    () => run_command(command),
    _ => {
      _ = tasks.sleep(1s)
      main_host().run_function(() => rewrite("scan.pgm", after))
    },
  )

  change.map(_ => result)
}

fn rewrite(path: Path, contents: [u8]) {
  {
    file = io.open_to_write(path)
    file.write_at(0, contents)
    file.resize(contents.size)
  } catch e {
    panic("{e}")
  }
}

test "a scan that changes during a run gives one version's page and list" with scenarios {
  set_time_limit(120s)
  before = press.static_page(64, 140, 1, seed: 1)
  var after = press.blank_page(64, each(140, 70))
  press.print_photograph(
    edit after,
    press.rect(0, 5, 64, 60),
    press.square_screen(5.0, 30.0),
    0.4,
    0.0,
  )
  (first, second) = (outcome(before), outcome(after))
  expect second.0.stdout != heading

  with_tool(() => {
    var runs = runs_with_change(encoded(before), encoded(after), each("old.pgm", "link.pgm"))

    // The change is missed only once the last of the scan has been read.
    expect runs.count(run => run == second) > 10
    runs.dedup()
    expect runs == [second, first]
  })
}

test "a scan that's cut short during a run is refused, and OUT is left alone" with scenarios {
  scan = encoded(press.static_page(12, 300, 1, seed: 1))
  stderr = "undot: can't use the scan: it ends before its last pixel\n"
  with_tool(() => {
    var runs = runs_with_change(scan, scan[..2000], each("old.pgm", "link.pgm"))
    runs.dedup()
    expect runs == [
      (CommandResult { exit_code: 1, stderr }, copy "old".bytes),
      (CommandResult { stdout: heading }, scan),
    ]
  })
}

// The pixels and the tags of each page in a file.
fn pages_of(name: Str) -> List<(Picture, Tags)> {
  var pages = List<(Picture, Tags)>()
  {
    Input.decode(read_file_bytes(name) else panic("there's no {name}"))
      .each_page((_, page) => { pages.push((page.scan.read(page.scan.bounds), page.tags)) })
  } catch _ {
    panic("{name} can't be read")
  }

  pages
}

fn image_of(page: Picture) -> Image {
  image = gray(u32(page.width), u32(page.height), page.samples)
  if page.channels == 1 { image } else { image.and_tag(262, [2]).and_tag(277, [3]) }
}

fn small_photograph() -> Picture {
  var scan = press.blank_page(64, 70)
  press.print_photograph(
    edit scan,
    press.rect(0, 5, 64, 60),
    press.square_screen(5.0, 30.0),
    0.4,
    0.0,
  )
  scan
}

test "the same pixels give the same list and page, whatever they come in or go out in"
    with scenarios {
  scan = each(small_photograph(), press.yellowed(small_photograph()))
  (listed, some(written)) = outcome(scan) else never
  expect listed.stdout != heading

  var png = List<u8>()
  png_writer.write(
    scan.bounds(),
    scan.channels,
    Tags {},
    bytes => png.extend(bytes),
    add => { add(scan.samples) },
  )

  with_tool(() => {
    for file in [encoded(scan), png, tiff_of([image_of(scan)])] {
      write_file("scan", file)
      for out in ["a.pnm", "a.png", "a.tif"] {
        expect run_command("scan {out}") == listed
        expect pages_of(out) == [(netpbm.decode(copy written), Tags {})]
      }
    }
  })
}

test "each page of a TIFF is treated as if it were alone, and keeps its own tags" with scenarios {
  (first, last) = (small_photograph(), press.yellowed(small_photograph()))
  file = tiff_of([
    image_of(first).and_tag(282, [600, 1]).and_tag(283, [300, 1]).and_tag(274, [6]),
    gray(1, 1, "t").and_tag(254, [1]),
    gray(3, 1, "abc"),
    image_of(last).and_tag(34675, [1, 2, 3]),
  ])

  (alone, last_alone) = (outcome(first), outcome(last))
  (row, last_row) = (alone.0.stdout.lines()[1], last_alone.0.stdout.lines()[1])
  with_tool(() => {
    write_file("scan.tif", file)
    expect run_command("scan.tif out.tif")
      == CommandResult { stdout: "{heading.trim()}\tpage\n{row}\t1\n{last_row}\t3\n" }

    resolution = Resolution.of((600, 1), (300, 1), :inch)
    expect pages_of("out.tif") == [
      (netpbm.decode(alone.1 else []), Tags { resolution, orientation: 6 }),
      (netpbm.decode(copy "P5 3 1 255\nabc".bytes), Tags {}),
      (netpbm.decode(last_alone.1 else []), Tags { profile: [1, 2, 3] }),
    ]
  })
}

test "several pages, or a turned one, need a TIFF for OUT" with scenarios {
  (images, reason): (List<Image>, Text) = each(
    ([gray(1, 1, "a"), gray(1, 1, "b")], "has several pages"),
    ([gray(1, 1, "a").and_tag(274, [2])], "is marked as turned or mirrored"),
  )

  stderr = "undot: the scan {reason}, so OUT has to be a TIFF, ending in .tif or .tiff\n"
  with_tool(() => {
    write_file("scan.tif", tiff_of(images))
    for out in ["old.png", "old.pgm"] {
      expect run_command("scan.tif {out}") == CommandResult { exit_code: 2, stderr }
      expect read_file(out) == "old"
    }
  })
}

test "a refused TIFF prints no list and leaves OUT alone, even after a good page" with scenarios {
  (good, largest) = (image_of(small_photograph()), gray(25_000, 20_000, ""))
  (file, exit_code, message): (List<u8>, u8, Text) = each(
    (tiff_of([good, gray(8, 4, "short")]), 1, "can't use the scan: page 2: it's cut short"),
    (
      tiff_of([gray(4, 4, "").and_tag(258, [16])]),
      1,
      "can't use the scan: page 1: it has 16-bit samples, which isn't supported",
    ),
    (tiff_of([good, good], is_circle: true), 1, "can't use the scan: its pages run in a circle"),
    (tiff_of(List.filled(9, largest)), 3, "OUT would be over TIFF's 4 GB"),
  )

  with_tool(() => {
    write_file("scan.tif", file)
    expect run_command("scan.tif old.tif")
      == CommandResult { exit_code, stderr: "undot: {message}\n" }
    expect read_file("old.tif") == "old"
  })
}

test "whatever fails, OUT is the old file or has every page" with scenarios {
  set_time_limit(120s)
  with_tool(() => {
    write_file("scan.tif", tiff_of([gray(2, 1, "ab"), gray(1, 1, "c")]))
    check_all_or_nothing("scan.tif old.tif")
  })
}

test "a TIFF or a PNG gets all of one version of a scan that changes" with scenarios {
  set_time_limit(120s)
  pages = tiff_of([gray(2, 1, "ab"), gray(1, 1, "c")])
  netpbms = (copy tiny_page.bytes, copy "P5\n2 2\n255\nABCD".bytes)
  ((before, after), ending) = each(
    ((pages, tiff_of([gray(2, 1, "AB"), gray(1, 1, "C")])), "tif"),
    ((pages, tiff_of([gray(1, 1, "A"), gray(1, 2, "BC")])), "tif"),
    (netpbms, "tif"),
    (netpbms, "png"),
  )

  with_tool(() => {
    outcomes = [after, before].map(file => {
      write_file("whole", file)
      (run_command("whole out.{ending}"), read_file_bytes("out.{ending}"))
    })

    var runs = runs_with_change(before, after, "link.{ending}")
    runs.dedup()
    expect runs == outcomes
  })
}

// Everything at or below a path, even if it's hidden. A folder has no contents.
fn tree_of(top: Path) -> List<(Text, List<u8>?)> {
  var names = List<Text>()
  main_host().run_function(() => {
    names = (io.walk(top, _ => true) catch e { panic("{e}") }).map(entry => entry.name)
  })

  names.map(name => (name, read_file_bytes("{top}/{name}")))
}

fn names_in(top: Path) -> List<Text> { tree_of(top).map(entry => entry.0) }

const two_pages = tiff_of([gray(2, 1, "ab"), gray(1, 1, "c")])

test "a split gives the list of one whole TIFF, and each of its pages a file" with scenarios {
  ending = each("png", "tif")
  mark: u32 = if ending == "tif" { 6 } else { 1 }
  file = tiff_of([
    image_of(small_photograph())
      .and_tag(282, [23622, 100])
      .and_tag(283, [11811, 100])
      .and_tag(296, [3]),
    gray(1, 1, "t").and_tag(254, [1]),
    gray(3, 1, "abc").and_tag(274, [mark]),
    image_of(press.yellowed(small_photograph())).and_tag(34675, [1, 2, 3]),
  ])

  with_tool(() => {
    write_file("scan.tif", file)
    whole = run_command("scan.tif whole.tif")
    expect whole.stdout.lines().size == 3
    expect run_command("--split {ending} scan.tif pages") == whole

    names = ["001.{ending}", "002.{ending}", "003.{ending}"]
    expect names_in("pages") == names
    expect names.flat_map(name => pages_of("pages/{name}")) == pages_of("whole.tif")
  })
}

test "a single page can be split, into a folder with any ending" with scenarios {
  (ending, out) = (each("png", "tif"), each("pages/", "a.jpg", "a.png"))
  with_tool(() => {
    expect run_command("--split {ending} in.pgm {out}") == CommandResult { stdout: heading }
    expect run_command("in.pgm whole.{ending}").exit_code == 0
    expect tree_of("./{out.trim_suffix("/")}")
      == [("001.{ending}", read_file_bytes("whole.{ending}"))]
  })
}

test "a split that's refused prints no list and changes nothing" with scenarios {
  (good, out) = (gray(2, 1, "ab"), each("pages", "issue"))
  (command, exit_code, message): (Text, u8, Text) = each(
    ("{each("jpg", "tiff", "PNG", "p")} in.pgm {out}", 2, "--split"),
    ("png turned.tif {out}", 2, "marked as turned or mirrored, so it needs --split tif"),
    ("tif cut.tif {out}", 1, "page 2: it's cut short"),
    ("png in.pgm nowhere/pages", 3, "no such file or folder"),
    ("png in.pgm {each("old.pgm", "in.pgm")}", 3, "it isn't a folder"),
    ("tif turned.tif blocked", 3, "blocked/002.tif\": it's a folder"),
  )

  with_tool(() => {
    write_file("turned.tif", tiff_of([good, good.and_tag(274, [3])]))
    write_file("cut.tif", tiff_of([good, gray(8, 4, "short")]))
    for name in ["issue/001.png", "issue/001.tif", "blocked/001.tif", "blocked/002.tif/a"] {
      write_file(name, "old")
    }

    before = tree_of(".")
    result = run_command("--split {command}")
    expect (result.exit_code, result.stdout) == (exit_code, "") and result.stderr.contains(message)
    expect tree_of(".") == before
  })
}

test "a split isn't refused because its pages come to over 4 GB together" with scenarios {
  stderr = "undot: can't use the scan: page 1: it's cut short\n"
  with_tool(() => {
    write_file("scan.tif", tiff_of(List.filled(9, gray(25_000, 20_000, ""))))
    expect run_command("--split tif scan.tif pages") == CommandResult { exit_code: 1, stderr }
  })
}

test "whatever fails, a new folder has every page or isn't there" with scenarios {
  set_time_limit(120s)
  with_tool(() => {
    write_file("scan.tif", two_pages)
    check_all_or_nothing("--split tif scan.tif pages")
  })
}

fn make_link(target: Path, at: Path) {
  main_host().run_function(() => file_details.make_symlink(target, at) catch e { panic("{e}") })
}

test "a split replaces the files with its pages' names, and no others" with scenarios {
  others = [".hidden", "000.tif", "0001.tif", "001.png", "003.tif", "more/001.tif", "notes.txt"]
  with_tool(() => {
    write_file("scan.tif", two_pages)
    fresh = run_command("--split tif scan.tif fresh")
    write_file("pages/001.tif", "old")
    for name in others { write_file("pages/{name}", name) }
    target: Path = each("notes.txt", "../old.tif", "../scan.tif", "more", "nowhere", "002.tif")
    make_link(target, "pages/002.tif")
    before = tree_of(".")

    expect run_command("--split tif scan.tif pages") == fresh
    expect tree_of(".") == before.map(((name, contents)) => match name {
      "pages/001.tif" => (name, read_file_bytes("fresh/001.tif"))
      "pages/002.tif" => (name, read_file_bytes("fresh/002.tif"))
      else => (name, contents)
    })
  })
}

test "a split never overwrites the scan" with scenarios {
  (stored, scan, link): (Text, Text, (Path, Path)?) = each(
    ("pages/002.tif", "pages/002.tif", none),
    ("pages/002.tif", "link", ("pages/002.tif", "link")),
    ("pages/scan", "pages/001.tif", ("scan", "pages/001.tif")),
    ("pages/.undot-draft/old/001.tif", "pages/.undot-draft/old/001.tif", none),
  )

  with_tool(() => {
    write_file(stored, two_pages)
    if link is some((target, at)) { make_link(target, at) }
    before = tree_of(".")
    expect run_command("--split tif {scan} pages")
      == CommandResult { exit_code: 2, stderr: "undot: OUT would overwrite the scan\n" }
    expect tree_of(".") == before
  })
}

test "the scan may be one of the folder's other files" with scenarios {
  with_tool(() => {
    write_file("pages/003.tif", two_pages)
    expect run_command("--split tif pages/003.tif pages").exit_code == 0
    expect names_in("pages") == ["001.tif", "002.tif", "003.tif"]
    expect read_file_bytes("pages/003.tif") == two_pages
  })
}

test "two splits into one folder take turns" with scenarios {
  set_time_limit(120s)
  with_tool(() => {
    write_file("first.tif", two_pages)
    write_file("second.tif", tiff_of([gray(1, 1, "A"), gray(1, 2, "BC")]))
    write_file("pages/001.tif", "old")
    check_concurrent("--split tif first.tif pages", "--split tif second.tif pages")
  })
}

test "a split gets all of one version of a scan that changes" with scenarios {
  set_time_limit(120s)
  is_new = each(true, false)
  (before, after): (List<u8>, List<u8>) = each(
    (two_pages, tiff_of([gray(2, 1, "AB")])),
    (copy tiny_page.bytes, copy "P5\n2 2\n255\nABCD".bytes),
  )

  with_tool(() => {
    outcomes = [("after", after), ("before", before)].map(((name, file)) => {
      write_file("whole", file)
      (run_command("--split png whole {name}"), tree_of("./{name}"))
    })

    var runs = List<(CommandResult, List<(Text, List<u8>?)>)>()
    loop {
      out = "pages{runs.size}"
      if not is_new { write_file("{out}/001.png", "old") }
      result =
        run_with_change(before, after, "--split png scan.pgm {out}", runs.size + 1) else break
      runs.push((result, tree_of("./{out}")))
    }

    runs.dedup()
    expect runs == outcomes
  })
}
