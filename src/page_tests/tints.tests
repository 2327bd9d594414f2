// An even tint is found and measured, loses its dots and keeps its tone.
import system { FakeDisk }
import ./checks { Between, Darkness, Degrees, angle_between, channel_in, descreened }
import ./checks { is_unchanged_outside, shrunk }
import ../photograph { Region }
import ../picture { Picture, Rect }
import ../press { add_grain, blank_page, mean, print_tint, rect, roughness, samples_in }
import ../press { square_screen }
import ../screen { Screen }

with Fs, Disk, FileInfo, FileControl = FakeDisk.new()

// An offset of 0 puts the tint against the page's edge.
fn check_even_tint(tenths: Int, degrees: Int, darkness: Int, left: Int, top: Int) {
  side = max(130, tenths)
  tint = rect(left, top, side, side)
  screen = square_screen(F64(tenths) / 10.0, F64(degrees))
  var scan = blank_page(side + 40, side + 40)
  print_tint(edit scan, tint, screen, F64(darkness) / 100.0)
  add_grain(edit scan, left)
  check_tint(scan, tint, screen, F64(degrees), 0.01)
}

// The listed spacing may be off by `error`, as a share of it.
fn check_tint(scan: Picture, tint: Rect, screen: Screen, degrees: F64, error: F64) {
  (page, regions) = descreened(scan)
  expect regions.size == 1
  Region { area, screen: measured, .. } = regions[0]
  expect is_unchanged_outside(scan, page, regions)
  expect measured.spacing().is_near(screen.spacing(), error * screen.spacing())
  expect angle_between(measured.degrees(), degrees) < 1.0
  expect mean(samples_in(page, area)).is_near(mean(samples_in(scan, area)), 1.0)

  inside = shrunk(tint, (screen.spacing() + 1.001).to_int_clamped(0, 100))
  expect roughness(samples_in(page, inside)) < 0.15 * roughness(samples_in(scan, inside))
  expect tapered_mean(page, inside).is_near(tapered_mean(scan, inside), 1.0)
}

// Counts an area's middle most, so that it doesn't matter which dots its edges cut through.
fn tapered_mean(page: Picture, area: Rect) -> F64 {
  var total = 0.0, weights = 0.0
  for y in area.top..area.bottom {
    for x in area.left..area.right {
      weight = F64((x - area.left) * (area.right - x) * (y - area.top) * (area.bottom - y)).powi(2)
      total += weight * F64(page.row(y)[x])
      weights += weight
    }
  }

  total / weights
}

test "an even tint is listed, loses its dots and keeps its tone" (
  tenths: Between<30, 235>,
  degrees: Degrees,
  darkness: Darkness,
  left: Between<0, 40>,
  top: Between<0, 40>,
) {
  set_time_limit(120s)
  check_even_tint(tenths, degrees, darkness, left, top)
}

test "a small, dark tint is found though no tile lies wholly on it" {
  check_even_tint(158, 51, 74, 12, 10)
  check_even_tint(123, 0, 84, 0, 5)
}

test "a small tint of coarse dots is found, though its edges hide their pits in every whole tile" {
  check_even_tint(156, 29, 85, 12, 14)
}

test "a small patch of coarse dots isn't measured short, though every tile lies across its edge" {
  check_even_tint(124, 0, 65, 8, 11)
}

test "a patch that has no clear tile is measured at its middle, with fine dots or coarse" {
  check_even_tint(81, 0, 72, 1, 1)
  check_even_tint(31, 19, 85, 2, 2)
  check_even_tint(88, 79, 85, 1, 1)
  check_even_tint(198, 47, 85, 22, 2)
  check_even_tint(207, 41, 82, 0, 16)
}

fn check_oval_tint(side: Int, spacing: F64, degrees: F64, darkness: F64, ovalness: F64) {
  (tint, screen) = (rect(20, 20, side, side), square_screen(spacing, degrees))
  var scan = blank_page(side + 40, side + 40)
  press.print(edit scan, tint, (x, y) => press.is_oval_dot(screen, x, y, darkness, ovalness))
  add_grain(edit scan, side)

  // An oval's pit is long and shallow, so its bottom is harder to place than a round dot's.
  check_tint(scan, tint, screen, degrees, 0.02)
}

test "oval dots are found where they join in chains" {
  set_time_limit(120s)
  check_oval_tint(400, 7.06, 45.0, each(0.3, 0.5, 0.7), 2.0)
}

test "a small patch of coarse chains is found in a quarter of a tile" {
  check_oval_tint(210, 14.0, 69.0, 0.53, 2.0)
  check_oval_tint(190, 12.7, 87.0, 0.57, 1.5)
}

test "a tint of oval dots is listed, loses its dots and keeps its tone" (
  tenths: Between<57, 140>,
  degrees: Degrees,
  darkness: Darkness,
  ovalness: Between<12, 20>,  // in tenths
) {
  set_time_limit(120s)
  (spacing, share) = (F64(tenths) / 10.0, F64(darkness) / 100.0)
  check_oval_tint(max(130, 3 * tenths / 2), spacing, F64(degrees), share, F64(ovalness) / 10.0)
}

test "a photograph of oval dots is one region, through all its tones" {
  (photograph, screen) = (rect(20, 20, 300, 120), square_screen(7.06, 45.0))
  var scan = blank_page(340, 160)
  press.print(edit scan, photograph, (x, y) => {
    press.is_oval_dot(screen, x, y, min(0.15 + x / 500.0, 0.5), 2.0)
  })

  (page, regions) = descreened(scan)
  expect regions.size == 1 and regions[0].area.contains(photograph)
  expect roughness(samples_in(page, rect(200, 30, 110, 100))) < 3.0
}

// A scan in pure black and white has a strong moire, and its finest dots may not be found at all.
fn check_bitmap_tone(tenths: Int, degrees: Int, darkness: Int) -> List<Region> {
  screen = square_screen(F64(tenths) / 10.0, F64(degrees))
  samples = List.filled_by(200 * 200, at => {
    (x, y) = (at % 200, at / 200)
    is_dot = press.is_dot(screen, F64(x) + 0.3, F64(y) + 0.2, F64(darkness) / 100.0)
    if is_dot and rect(20, 20, 160, 160).has(x, y) { u8(0) } else { 255 }
  })

  scan = Picture { width: 200, height: 200, channels: 1, samples }
  (page, regions) = descreened(scan)
  expect is_unchanged_outside(scan, page, regions)
  for region in regions {
    expect mean(samples_in(page, region.area)).is_near(mean(samples_in(scan, region.area)), 1.0)
  }

  regions
}

test "a bitmap's tint keeps its tone" (
  tenths: Between<30, 235>,
  degrees: Degrees,
  darkness: Darkness,
) {
  set_time_limit(120s)
  _ = check_bitmap_tone(tenths, degrees, darkness)
}

test "a bitmap's moire isn't taken for lettering" {
  expect check_bitmap_tone(30, each(15, 45), each(15, 85)).size == 1
}

test "a strong edge doesn't skew the measurement of faint dots" {
  screen = each(square_screen(8.0, 45.0), square_screen(12.4, 45.0))
  var scan = blank_page(300, 300)
  print_tint(edit scan, rect(40, 40, 220, 220), screen, 0.5)
  for y in 40..260 {
    for edit sample in scan.samples[y * 300 + 40..y * 300 + 260] { sample /= 5 }
  }

  (_, regions) = descreened(scan)
  expect regions.map(region => region.screen.spacing().round_to(1))
    == [screen.spacing().round_to(1)]
}

test "dots that repeat on whole pixels become their average, to the nearest level" (
  cell: [u8; 36],
) {
  // A dark spot on a lighter ground makes a dot, and `cell` gives it any texture.
  repeat = List.filled_by(36, at => cell[at] / 8 + if at % 6 < 3 and at / 6 < 3 { 0 } else { 200 })
  samples = List.filled_by(96 * 96, at => repeat[at / 96 % 6 * 6 + at % 6])
  (page, _) = descreened(Picture { width: 96, height: 96, channels: 1, samples })
  expect samples_in(page, rect(6, 6, 84, 84)).all(tone => F64(tone).is_near(mean(repeat), 1.0))
}

test "each color of a yellowed page keeps its own tone" {
  var gray = blank_page(150, 120)
  print_tint(edit gray, rect(25, 15, 100, 90), square_screen(5.3, 30.0), 0.4)
  scan = press.yellowed(gray)

  (page, regions) = descreened(scan)
  expect regions.size == 1 and is_unchanged_outside(scan, page, regions)
  for channel in 0..3 {
    expect mean(channel_in(page, channel, page.bounds()))
      .is_near(mean(channel_in(scan, channel, page.bounds())), 0.5)
    expect roughness(channel_in(page, channel, rect(32, 22, 86, 76))) < 2.0
  }
}
