// These tests run the real main on a simulated machine.
import server/scenarios { CommandResult, check_all_or_nothing, read_file, read_file_bytes }
import server/scenarios { run_command, write_file }
import ./press

const heading = "x\ty\twidth\theight\tspacing\tangle\n"
const tiny_page = "P5\n2 2\n255\nabcd"

fn with_tool(scene: fn()) {
  files: [(Str, [u8])] = [("in.pgm", tiny_page), ("old.pgm", "old"), ("cut.pgm", "P5 2 2 255\nab")]
  scenarios.run(main, autostart: false, files: files, scene)
}

test "a page without photographs is copied" with scenarios {
  with_tool(() => {
    expect run_command("in.pgm out.pgm") == CommandResult { stdout: heading }
    expect read_file("out.pgm") == tiny_page
  })
}

test "a photograph is smoothed and listed" with scenarios {
  var scan = press.blank_page(170, 160)
  press.print_tint(edit scan, press.rect(20, 10, 130, 135), press.square_screen(5.0, 0.0), 0.4)
  with_tool(() => {
    write_file("scan.pgm", concat([netpbm.header(scan.bounds(), 1), scan.samples]))
    expect run_command("scan.pgm out.pgm")
      == CommandResult { stdout: "{heading}15\t5\t140\t145\t5.00\t0.0\n" }

    page = netpbm.decode(read_file_bytes("out.pgm") else panic("no page was written"))
    expect press.roughness(press.samples_in(page, press.rect(25, 15, 70, 70))) < 1.0
  })
}

test "the scan is never overwritten" with scenarios {
  with_tool(() => {
    expect run_command("in.pgm ./in.pgm")
      == CommandResult { exit_code: 2, stderr: "undot: OUT would overwrite the scan\n" }
  })
}

test "each failure has its exit code, and leaves OUT alone" with scenarios {
  with_tool(() => {
    expect run_command("cut.pgm old.pgm") == CommandResult {
      exit_code: 1,
      stderr: "undot: can't use the scan: it ends before its last pixel\n",
    }

    expect run_command("x old.pgm")
      == CommandResult { exit_code: 2, stderr: "undot: \"x\": no such file or folder\n" }
    expect run_command("in.pgm").exit_code == 2
    expect run_command("in.pgm nowhere/out.pgm").exit_code == 3
    expect read_file("old.pgm") == "old"
  })
}

test "whatever fails, OUT is the old file or the whole new page" with scenarios {
  with_tool(() => check_all_or_nothing("in.pgm old.pgm"))
}

test "the same holds when a page's rows are written by several cores" with scenarios {
  scan = press.static_page(12, 300, 1, seed: 1)
  with_tool(() => {
    write_file("scan.pgm", concat([netpbm.header(scan.bounds(), 1), scan.samples]))
    check_all_or_nothing("scan.pgm old.pgm")
  })
}
