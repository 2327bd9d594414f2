// A photograph's grids, stripes and subjects lose their dots, and nothing else.
import system { FakeDisk }
import vectors
import ../cells
import ./checks { Between, Degrees, check_only_dots_go }
import ../picture { Picture, Rect }
import ../press { add_grain, blank_page, print_hatching, rect, square_screen }
import ../screen { Screen }

with Fs, Disk, FileInfo, FileControl = FakeDisk.new()

// A photograph of 300 by 300 pixels at 20, 20, with gentle shading outside the `detail`.
fn detailed_photograph(screen: Screen, detail: Rect, darkness: fn(F64, F64) -> F64) -> Picture {
  var scan = blank_page(340, 340)
  press.print_photograph(edit scan, rect(20, 20, 300, 300), screen, 0.4, 0.1)
  scan.paste(detail, List.filled(detail.width() * detail.height(), u8(press.paper)))
  press.print(edit scan, detail, (x, y) => press.is_dot(screen, x, y, darkness(x, y)))
  add_grain(edit scan, 1)
  scan
}

test "any grid that a photograph shows is kept as a part of the picture" (
  tenths: Between<35, 70>,
  degrees: Degrees,
  apart: Between<25, 60>,  // in tenths of a dot
  is_checked: Bool,
) {
  set_time_limit(120s)
  (screen, period) = (square_screen(F64(tenths) / 10.0, F64(degrees)), F64(tenths * apart) / 100.0)
  scan = detailed_photograph(screen, rect(90, 90, 190, 190), (x, y) => {
    (across, down) = ((x / period).floor_mod(1.0) < 0.5, (y / period).floor_mod(1.0) < 0.55)
    if (if is_checked { across != down } else { across and down }) { 0.8 } else { 0.2 }
  })

  _ = check_only_dots_go(scan, rect(20, 20, 300, 300), rect(30, 30, 280, 280), screen)
}

test "detail loses its dots right up to a photograph's edge, but hatching there stays sharp" (
  tenths: Between<35, 70>,
  degrees: Degrees,
  apart: Between<30, 60>,  // in tenths of a dot
  slant: Between<0, 179>,
  is_soft: Bool,
) {
  set_time_limit(120s)
  check_stripes(tenths, degrees, apart, slant, is_soft)
}

test "detail loses its dots in a corner, where a sliver of a stripe runs on into hatching" {
  check_stripes(70, 0, 46, 89, is_soft: false)
}

fn check_stripes(tenths: Int, degrees: Int, apart: Int, slant: Int, is_soft: Bool) {
  (screen, period) = (square_screen(F64(tenths) / 10.0, F64(degrees)), F64(tenths * apart) / 100.0)
  across = square_screen(1.0 / period, F64(slant)).v
  photograph = detailed_photograph(screen, rect(20, 170, 300, 150), (x, y) => {
    if vectors.vec2(x, y).dot(across).floor_mod(1.0) < 0.5 { 0.75 } else { 0.25 }
  })

  // The hatching has the same stripes in solid ink, and touches the photograph.
  var sharp = blank_page(340, 440)
  sharp.paste(photograph.bounds(), photograph.samples)
  print_hatching(edit sharp, rect(20, 320, 300, 110), period, F64(slant))
  scan = if is_soft { press.softened(sharp) } else { sharp }

  // The last row of cells can have both the photograph and the hatching.
  whole = rect(20, 20, 300, 301 - cells.cell_size(screen))
  region = check_only_dots_go(scan, whole, rect(30, 30, 280, 280), screen)
  expect region.bottom <= 320 + 10 * cells.cell_size(screen)
}

test "any subject in an even sky loses its dots, if it's three dots wide" (
  tenths: Between<35, 70>,
  degrees: Degrees,
  sky: Between<15, 45>,
  subject: Between<55, 85>,
  wide: Between<30, 60>,  // in tenths of a dot
  slant: Between<0, 179>,
  is_night: Bool,
) {
  set_time_limit(120s)
  (screen, axes) = (square_screen(F64(tenths) / 10.0, F64(degrees)), square_screen(1.0, F64(slant)))
  var scan = blank_page(340, 340)
  press.print(edit scan, rect(20, 20, 300, 300), (x, y) => {
    point = vectors.vec2(x - 170.0, y - 170.0)
    (a, b) = (point.dot(axes.u).abs(), point.dot(axes.v).abs())
    is_subject = min(a, b) < F64(tenths * wide) / 200.0 and max(a, b) < F64(tenths)
    darkness = F64(if is_subject { subject } else { sky }) / 100.0
    press.is_dot(screen, x, y, if is_night { 1.0 - darkness } else { darkness })
  })

  add_grain(edit scan, 1)
  _ = check_only_dots_go(scan, rect(20, 20, 300, 300), rect(30, 30, 280, 280), screen)
}
