// The two ways of writing a page, and odd pages. What becomes of each kind of print is tested in
// page_tests/.
import system { FakeDisk }
import vectors
import ./cells
import ./in_order { descreen_in_order }
import ./netpbm
import ./page_tests/checks { Between, Degrees, angle_between, check_only_dots_go, descreened }
import ./page_tests/checks { is_unchanged_outside, shrunk, twenty_dots }
import ./picture { Picture }
import ./press { add_grain, blank_page, mean, print_hatching, print_type, rect, roughness }
import ./press { samples_in, square_screen }
import ./screen { Screen }

with Fs, Disk, FileInfo, FileControl = FakeDisk.new()

test "a jumbled page comes out as the plain version's does" (seed: u32) {
  set_time_limit(120s)
  scan = press.jumbled_page(360, seed)
  (page, regions) = descreened(scan)
  expect is_unchanged_outside(scan, page, regions)
}

test "a photograph that skimming misses is found later, and its rows are written again" {
  var scan = blank_page(600, 260)
  press.print_photograph(edit scan, rect(5, 5, 100, 110), square_screen(5.0, 45.0), 0.4, 0.2)
  missed = rect(395, 10, 100, each(100, 121))
  press.print_photograph(edit scan, missed, square_screen(6.0, 15.0), 0.5, 0.2)
  skimmed = skim(Scan.of(scan), rect(0, 0, 600, 128))
  expect not skimmed.readings.any(reading => reading.tile.overlaps(missed))

  expect descreened(scan).1.size == 2
}

// Its bands are half as high, so a skim's band has four of them.
test "every row of a very wide page is written" {
  scan = press.static_page(2731, each(1, 33), 3, seed: 1)
  expect descreened(scan) == (scan, [])
}

test "a wide page comes out the same in order, or with guesses" (seed: u32) {
  set_time_limit(120s)
  var scan = blank_page(900, 140)
  for i in 0..3 {
    part = press.in_gray(press.jumbled_page(140, Int(seed) + i))
    scan.paste(rect(300 * i + Int(seed) % 150, 0, part.width, part.height), part.samples)
  }

  var samples = List<u8>()
  regions = descreen_in_order(Scan.of(scan), rows => samples.extend(rows))
  expect descreened(scan) == (Picture { ..scan, samples }, regions)
}

test "a box or a photograph in one coarse screen is one region, whatever is on it" (
  tenths: Between<100, 160>,
  degrees: Degrees,
  darkness: Between<15, 40>,
  is_photograph: Bool,
  seed: u8,
) {
  set_time_limit(120s)
  (screen, side) = (square_screen(F64(tenths) / 10.0, F64(degrees)), 4 * tenths)
  var scan = blank_page(side, side)
  swing = if is_photograph { 0.3 } else { 0.0 }
  press.print_photograph(edit scan, scan.bounds(), screen, F64(darkness) / 100.0 + swing, swing)
  lettering = shrunk(scan.bounds(), 3 * tenths / 4)
  print_type(edit scan, lettering, 1.2 * screen.spacing(), press.all_letters, seed)
  add_grain(edit scan, seed)

  expect descreened(scan).1.map(region => region.area) == [scan.bounds()]
}

test "a photograph that's set into a tint is smoothed with its own screen" {
  (outer, inner) = (square_screen(4.0, 0.0), square_screen(7.0, 30.0))
  var scan = blank_page(260, 260)
  press.print(edit scan, rect(10, 10, 240, 240), (x, y) => {
    is_inset = 130.0 < x < 220.0 and 130.0 < y < 220.0
    if is_inset { press.is_dot(inner, x, y, 0.5) } else { press.is_dot(outer, x, y, 0.25) }
  })

  (page, regions) = descreened(scan)
  expect regions.map(region => region.screen.spacing().round()) == [4.0, 7.0]
  inset = samples_in(page, rect(145, 145, 60, 60))
  expect roughness(inset) < 2.0 and mean(inset).is_near(F64(press.paper + press.ink) / 2.0, 1.0)
}

// The photograph has its own region and its true screen. Over four dots from its edge, it's
// as smooth as it would be alone.
fn check_beside(page: Picture, regions: [Region], area: Rect, screen: Screen, alone: Picture) {
  reach = (4.0 * screen.spacing()).to_int_clamped(0, 100)
  own = regions.filter(region => {
    region.screen.spacing().is_near(screen.spacing(), 0.01 * screen.spacing())
      and angle_between(region.screen.degrees(), screen.degrees()) < 1.0
      and region.area.overlaps(area)
  })

  expect own.size == 1
  inside = shrunk(area, reach)
  expect area.grown(reach).contains(own[0].area) and own[0].area.contains(inside)
  var changes = samples_in(page, inside)
  for at, tone in samples_in(descreened(alone).0, inside) {
    changes[at] = max(tone, changes[at]) - min(tone, changes[at])
  }

  expect changes.all(change => change <= 4)
}

// A second screen differs from the first in one of these ways.
type Difference = finer | coarser | turned | far_coarser

fn differing(spacing: F64, degrees: F64, difference: Difference) -> Screen {
  match difference {
    :finer => square_screen(spacing / 1.1, degrees)
    :coarser => square_screen(spacing * 1.1, degrees)
    :turned => square_screen(spacing, degrees + 7.0)
    :far_coarser => square_screen(spacing * 1.5, degrees + 20.0)
  }
}

fn photograph_alone(page: Rect, area: Rect, screen: Screen, darkness: Int) -> Picture {
  var scan = blank_page(page.width(), page.height())
  press.print_photograph(edit scan, area, screen, F64(darkness) / 100.0, 0.1)
  scan
}

test "any two photographs side by side get their own regions, if their screens differ" (
  tenths: Between<45, 90>,
  degrees: Degrees,
  difference: Difference,
  darknesses: (Between<25, 75>, Between<25, 75>),
  gap: Between<0, 8>,
  offset: Between<0, 40>,
) {
  set_time_limit(120s)
  first = square_screen(F64(tenths) / 10.0, F64(degrees))
  second = differing(F64(tenths) / 10.0, F64(degrees), difference)
  left = rect(offset, 10, twenty_dots(first), twenty_dots(first))
  right = rect(left.right + gap, 10, twenty_dots(second), twenty_dots(second))
  bounds = rect(0, 0, right.right + 20, max(left.bottom, right.bottom) + 20)
  (a, b) = (
    photograph_alone(bounds, left, first, darknesses.0),
    photograph_alone(bounds, right, second, darknesses.1),
  )

  var scan = copy a
  scan.paste(right, samples_in(b, right))
  (page, regions) = descreened(scan)
  expect regions.size == 2
  check_beside(page, regions, left, first, a)
  check_beside(page, regions, right, second, b)
}

test "any photograph in a shaded box gets its own region, if their screens differ" (
  tenths: Between<45, 90>,
  degrees: Degrees,
  difference: Difference,
  darknesses: (Between<25, 75>, Between<25, 75>),
  offset: Between<0, 40>,
) {
  set_time_limit(120s)
  check_inset(tenths, degrees, difference, darknesses, offset)
}

test "a box is measured truly, though every tile of it has some of its photograph" {
  check_inset(45, 0, :finer, (25, 41), 0)
}

test "a narrow box isn't taken for its photograph's screen, though both are measured at the join" {
  check_inset(45, 86, :finer, (25, 25), 38)
}

test "a box's rim doesn't reach into its photograph's corner" {
  check_inset(45, 0, :far_coarser, (27, 26), 0)
}

fn check_inset(
  tenths: Int,
  degrees: Int,
  difference: Difference,
  darknesses: (Int, Int),
  offset: Int,
) {
  inner = square_screen(F64(tenths) / 10.0, F64(degrees))
  outer = differing(F64(tenths) / 10.0, F64(degrees), difference)
  (side, frame) = (twenty_dots(inner), twenty_dots(outer) / 2)
  (box, inset) =
    (rect(offset, 0, side + 2 * frame, side + 2 * frame), rect(offset + frame, frame, side, side))
  bounds = rect(0, 0, box.right + 10, box.bottom + 10)
  alone = photograph_alone(bounds, inset, inner, darknesses.0)

  var scan = blank_page(bounds.width(), bounds.height())
  press.print_photograph(edit scan, box, outer, F64(darknesses.1) / 100.0, 0.0)
  scan.paste(inset, samples_in(alone, inset))
  (page, regions) = descreened(scan)
  expect regions.size == 2 and regions[0].area.contains(box)
  expect regions[0].screen.spacing().is_near(outer.spacing(), 0.01 * outer.spacing())
  check_beside(page, regions, inset, inner, alone)
}

// A photograph of 300 by 300 pixels at 20, 20, with gentle shading outside the `detail`.
fn detailed_photograph(screen: Screen, detail: Rect, darkness: fn(F64, F64) -> F64) -> Picture {
  var scan = blank_page(340, 340)
  press.print_photograph(edit scan, rect(20, 20, 300, 300), screen, 0.4, 0.1)
  scan.paste(detail, List.filled(detail.width() * detail.height(), u8(press.paper)))
  press.print(edit scan, detail, (x, y) => press.is_dot(screen, x, y, darkness(x, y)))
  add_grain(edit scan, 1)
  scan
}

test "any grid that a photograph shows is kept as a part of the picture" (
  tenths: Between<35, 70>,
  degrees: Degrees,
  apart: Between<25, 60>,  // in tenths of a dot
  is_checked: Bool,
) {
  set_time_limit(120s)
  (screen, period) = (square_screen(F64(tenths) / 10.0, F64(degrees)), F64(tenths * apart) / 100.0)
  scan = detailed_photograph(screen, rect(90, 90, 190, 190), (x, y) => {
    (across, down) = ((x / period).floor_mod(1.0) < 0.5, (y / period).floor_mod(1.0) < 0.55)
    if (if is_checked { across != down } else { across and down }) { 0.8 } else { 0.2 }
  })

  _ = check_only_dots_go(scan, rect(20, 20, 300, 300), rect(30, 30, 280, 280), screen)
}

test "detail loses its dots right up to a photograph's edge, but hatching there stays sharp" (
  tenths: Between<35, 70>,
  degrees: Degrees,
  apart: Between<30, 60>,  // in tenths of a dot
  slant: Between<0, 179>,
  is_soft: Bool,
) {
  set_time_limit(120s)
  check_stripes(tenths, degrees, apart, slant, is_soft)
}

test "detail loses its dots in a corner, where a sliver of a stripe runs on into hatching" {
  check_stripes(70, 0, 46, 89, is_soft: false)
}

fn check_stripes(tenths: Int, degrees: Int, apart: Int, slant: Int, is_soft: Bool) {
  (screen, period) = (square_screen(F64(tenths) / 10.0, F64(degrees)), F64(tenths * apart) / 100.0)
  across = square_screen(1.0 / period, F64(slant)).v
  photograph = detailed_photograph(screen, rect(20, 170, 300, 150), (x, y) => {
    if vectors.vec2(x, y).dot(across).floor_mod(1.0) < 0.5 { 0.75 } else { 0.25 }
  })

  // The hatching has the same stripes in solid ink, and touches the photograph.
  var sharp = blank_page(340, 440)
  sharp.paste(photograph.bounds(), photograph.samples)
  print_hatching(edit sharp, rect(20, 320, 300, 110), period, F64(slant))
  scan = if is_soft { press.softened(sharp) } else { sharp }

  // The last row of cells can have both the photograph and the hatching.
  whole = rect(20, 20, 300, 301 - cells.cell_size(screen))
  region = check_only_dots_go(scan, whole, rect(30, 30, 280, 280), screen)
  expect region.bottom <= 320 + 10 * cells.cell_size(screen)
}

test "any subject in an even sky loses its dots, if it's three dots wide" (
  tenths: Between<35, 70>,
  degrees: Degrees,
  sky: Between<15, 45>,
  subject: Between<55, 85>,
  wide: Between<30, 60>,  // in tenths of a dot
  slant: Between<0, 179>,
  is_night: Bool,
) {
  set_time_limit(120s)
  (screen, axes) = (square_screen(F64(tenths) / 10.0, F64(degrees)), square_screen(1.0, F64(slant)))
  var scan = blank_page(340, 340)
  press.print(edit scan, rect(20, 20, 300, 300), (x, y) => {
    point = vectors.vec2(x - 170.0, y - 170.0)
    (a, b) = (point.dot(axes.u).abs(), point.dot(axes.v).abs())
    is_subject = min(a, b) < F64(tenths * wide) / 200.0 and max(a, b) < F64(tenths)
    darkness = F64(if is_subject { subject } else { sky }) / 100.0
    press.is_dot(screen, x, y, if is_night { 1.0 - darkness } else { darkness })
  })

  add_grain(edit scan, 1)
  _ = check_only_dots_go(scan, rect(20, 20, 300, 300), rect(30, 30, 280, 280), screen)
}

test "a page of any size or shape is handled" (width: u8, height: u8, is_color: Bool) {
  scan = press.static_page(Int(width) + 1, Int(height) + 1, if is_color { 3 } else { 1 }, width)
  expect descreened(scan) == (scan, [])
}

const narrow_page: [u8] = embed "samples/narrow.pgm"

// It's 31 pixels high, and its dots are clearest in a quarter of a tile that's wholly below it.
test "a region isn't outlined from a mirror image beyond the page's edge" {
  scan = netpbm.decode(copy narrow_page)
  (page, regions) = descreened(scan)
  expect is_unchanged_outside(scan, page, regions)
  expect survey.survey(Scan.of(scan)).all(reading => reading.tile.overlaps(scan.bounds()))
}
