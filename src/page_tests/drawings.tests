// Hatching and meshes are left alone, even beside a photograph or in step with its dots.
import system { FakeDisk }
import vectors
import ../cells
import ./checks { Between, Darkness, Degrees, descreened, twenty_dots }
import ../picture { Rect }
import ../press { add_grain, blank_page, print_hatching, print_tint, rect, samples_in }
import ../press { square_screen }
import ../screen { Screen }

with Fs, Disk, FileInfo, FileControl = FakeDisk.new()

test "any open cross-hatching is left alone, in a sharp scan or a soft one" (
  tenths: Between<100, 240>,
  degrees: Degrees,
  crossing: Between<60, 90>,
  inset: Between<0, 40>,
) {
  set_time_limit(120s)
  drawing = press.cross_hatching(F64(tenths) / 10.0, F64(degrees), F64(crossing), inset)
  for scan in [press.softened(drawing), drawing] { expect descreened(scan).1.size == 0 }
}

// Each line then has its pixel steps just where the last one had, so they lie on a square lattice.
test "hatching that's in step with the pixels is left alone" (
  across: Between<1, 10>,
  down: Between<1, 10>,
) {
  (step, is_bitmap) = (vectors.vec2(F64(across + 5), F64(down)), each(false, true))
  var page = blank_page(100, 100)
  print_hatching(edit page, page.bounds(), step.length(), step.y.atan2(step.x).to_degrees())
  if is_bitmap {
    for edit tone in page.samples {
      tone = if tone < 130 { 0 } else { 255 }
    }
  }

  expect descreened(page) == (page, [])
}

// The scanner makes each pixel black if it's darker than `threshold`.
fn check_bitmap_hatching(spacing: F64, degrees: F64, threshold: Int) {
  var scan = blank_page(100, 100)
  print_hatching(edit scan, scan.bounds(), spacing, degrees)
  for edit tone in scan.samples {
    tone = if tone < threshold { 0 } else { 255 }
  }

  expect descreened(scan).1.size == 0
}

test "fine hatching is left alone, though a black-and-white scan breaks it into dashes" {
  check_bitmap_hatching(3.5, 70.0, 130)
  check_bitmap_hatching(4.4, 37.0, 70)
}

test "any fine hatching in black and white is left alone" (
  tenths: Between<30, 55>,
  degrees: Degrees,
) {
  set_time_limit(120s)
  spacing = F64(tenths) / 10.0

  // If each line is a whole-pixel step from the last, its dashes can be a true square screen.
  step = square_screen(spacing, F64(degrees)).u
  if (step.x - step.x.round()).hypot(step.y - step.y.round()) < 0.1 { return }

  for threshold in [70, 130, 190] { check_bitmap_hatching(spacing, F64(degrees), threshold) }
}

test "hatching that touches a photograph isn't taken for chains of its dots" {
  (spacing, degrees) = (each(4.0, 5.0, 7.06), each(15.0, 45.0))
  var scan = blank_page(260, 130)
  print_tint(edit scan, rect(10, 10, 110, 110), square_screen(spacing, degrees), 0.4)
  print_hatching(edit scan, rect(120, 10, 130, 110), spacing, degrees)

  beyond = rect(180, 0, 80, 130)
  expect samples_in(descreened(scan).0, beyond) == samples_in(scan, beyond)
}

test "hatching isn't taken for detail, though it's in step with the photograph's dots" {
  set_time_limit(120s)
  (period, gap, is_crossed) = each((7.06, 0, false), (14.12, 22, true), (21.18, 0, true))
  var scan = blank_page(340, 440)
  press.print_photograph(edit scan, rect(20, 20, 300, 300), square_screen(7.06, 45.0), 0.4, 0.1)
  Screen { u, v } = square_screen(1.0 / period, 45.0)
  press.print(edit scan, rect(20, 320 + gap, 300, 90), (x, y) => {
    point = vectors.vec2(x, y)
    point.dot(u).floor_mod(1.0) < 0.2 or (is_crossed and point.dot(v).floor_mod(1.0) < 0.2)
  })

  (_, regions) = descreened(scan)
  expect regions.size == 1 and regions[0].area.bottom <= 320 + 5 * 7
}

test "any mesh that touches a tint is unchanged, though it's in step with the dots" (
  tenths: Between<72, 110>,
  degrees: Degrees,
  darkness: Darkness,
  rows: Between<2, 4>,
  is_diagonal: Bool,
  width: Between<10, 15>,  // near a fifth, a mesh can pass for dots by itself
  offset: Between<0, 99>,
  is_corner: Bool,
) {
  set_time_limit(120s)
  screen = square_screen(F64(tenths) / 10.0, F64(degrees))
  (half, edge) = (twenty_dots(screen), 8 * cells.cell_size(screen))
  area = Rect {
    left: if is_corner { half } else { 0 },
    top: half,
    right: 2 * half,
    bottom: 2 * half,
  }

  (share, shift) = (F64(width) / 100.0, F64(offset) / 100.0)
  mesh = press.Hatching { rows, is_diagonal, is_crossed: true, width: share, offset: shift }
  var scan = blank_page(2 * half, 2 * half)
  press.print_photograph(edit scan, scan.bounds(), screen, F64(darkness) / 100.0, 0.0)
  scan.paste(area, List.filled(area.width() * area.height(), u8(press.paper)))
  press.print_in_step(edit scan, area, screen, mesh)
  add_grain(edit scan, darkness)

  (page, regions) = descreened(scan)
  expect regions.size == 1
  beyond = Rect { ..area, left: area.left + edge, top: area.top + edge }
  expect samples_in(page, beyond) == samples_in(scan, beyond)
}

test "hatching that's in step with a tint isn't a screen of its own, on it or beside it" {
  (spacing, degrees, darkness, area, is_diagonal, width, offset) = each(
    (7.0, 45.0, 0.15, rect(80, 80, 120, 120), false, 0.17, 0.5),
    (7.2, 0.0, 0.15, rect(144, 144, 144, 144), true, 0.1, 0.15),
  )

  screen = square_screen(spacing, degrees)
  var scan = blank_page(2 * twenty_dots(screen), 2 * twenty_dots(screen))
  press.print_photograph(edit scan, scan.bounds(), screen, darkness, 0.0)
  if is_diagonal {
    scan.paste(area, List.filled(area.width() * area.height(), u8(press.paper)))
  }

  lines = press.Hatching { rows: 2, is_diagonal, is_crossed: true, width, offset }
  press.print_in_step(edit scan, area, screen, lines)
  add_grain(edit scan, 15)
  expect descreened(scan).1.size == 1
}
