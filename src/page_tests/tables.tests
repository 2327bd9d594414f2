// Type and tables of characters are left alone, and photographs aren't taken for them.
import system { FakeDisk }
import ./checks { Between, Darkness, Skew, check_only_dots_go, descreened, shrunk }
import ../press { add_grain, blank_page, print_type, rect, square_screen }

with Fs, Disk, FileInfo, FileControl = FakeDisk.new()

test "a page of type is left alone" (stroke: Between<0, 40>, seed: u8) {
  var scan = blank_page(150, 150)
  print_type(edit scan, scan.bounds(), 1.0 + F64(stroke) / 10.0, press.all_letters, seed)
  expect descreened(scan) == (scan, [])
}

test "a table of mixed digits or letters is left alone, however close its rows are" (
  tenths: Between<120, 250>,
  skew: Skew,
  height: Between<50, 85>,
  has_letters: Bool,
  seed: u8,
) {
  set_time_limit(120s)
  (grid, area) = (square_screen(F64(tenths) / 10.0, F64(skew)), rect(20, 20, tenths, tenths))
  var table = blank_page(tenths + 40, tenths + 40)
  press.print_table(edit table, area, grid, F64(height) / 100.0, has_letters, seed)
  var soft = press.softened(table)
  add_grain(edit soft, seed)
  for scan in [table, soft] { expect descreened(scan).1.size == 0 }
}

test "a photograph isn't taken for a table, though its dots are upright and differ in size" (
  tenths: Between<120, 250>,
  skew: Skew,
  darkness: Darkness,
) {
  set_time_limit(120s)
  (screen, area) = (square_screen(F64(tenths) * 0.094, F64(skew)), rect(20, 20, 300, 300))
  var scan = blank_page(340, 340)
  press.print(edit scan, area, (x, y) => {
    swing = (x / screen.spacing() / 3.0).sin() * (y / screen.spacing() / 2.0).cos()
    press.is_dot(screen, x, y, F64(darkness) / 100.0 + 0.12 * swing)
  })

  add_grain(edit scan, darkness)
  (_, regions) = descreened(scan)
  expect regions.size == 1 and regions[0].area.contains(area)
}

test "a photograph that's grainy all over, as grass or a crowd is, isn't taken for a table" (
  tenths: Between<80, 160>,
  skew: Skew,
  darkness: Between<35, 60>,
  grain: Between<10, 40>,  // in tenths of a dot
  swing: Between<20, 30>,
  seed: u8,
) {
  set_time_limit(120s)
  (screen, side) = (square_screen(F64(tenths) / 10.0, F64(skew)), 5 * tenths / 2)
  (grass, size) = (press.static_page(30, 30, 1, seed), F64(tenths * grain) / 100.0)
  var scan = blank_page(side, side)
  press.print(edit scan, scan.bounds(), (x, y) => {
    change = F64(swing) * (press.tone_between(grass, x / size, y / size) / 127.5 - 1.0)
    press.is_dot(screen, x, y, (F64(darkness) + change) / 100.0)
  })

  add_grain(edit scan, seed)
  _ = check_only_dots_go(scan, scan.bounds(), shrunk(scan.bounds(), tenths / 5), screen)
}
