// These tests run the real main on a simulated machine.
import server/scenarios { CommandResult, check_all_or_nothing, read_file, run_command }

const tiny_page = "P5\n2 2\n255\nabcd"

fn with_tool(scene: fn()) {
  files: [(Str, [u8])] = [("in.pgm", tiny_page), ("old.pgm", "old"), ("cut.pgm", "P5 2 2 255\nab")]
  scenarios.run(main, autostart: false, files: files, scene)
}

test "a page without photographs is copied" with scenarios {
  with_tool(() => {
    expect run_command("in.pgm out.pgm") == CommandResult {}
    expect read_file("out.pgm") == tiny_page
  })
}

test "the scan is never overwritten" with scenarios {
  with_tool(() => {
    expect run_command("in.pgm ./in.pgm")
      == CommandResult { exit_code: 2, stderr: "undot: OUT would overwrite the scan\n" }
  })
}

test "each failure has its exit code, and leaves OUT alone" with scenarios {
  with_tool(() => {
    expect run_command("cut.pgm old.pgm") == CommandResult {
      exit_code: 1,
      stderr: "undot: can't use the scan: it ends before its last pixel\n",
    }

    expect run_command("x old.pgm")
      == CommandResult { exit_code: 2, stderr: "undot: \"x\": no such file or folder\n" }
    expect run_command("in.pgm").exit_code == 2
    expect run_command("in.pgm nowhere/out.pgm").exit_code == 3
    expect read_file("old.pgm") == "old"
  })
}

test "whatever fails, OUT is the old file or the whole new page" with scenarios {
  with_tool(() => check_all_or_nothing("in.pgm old.pgm"))
}
