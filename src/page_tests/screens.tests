// One screen gives one region, and two that meet get one each.
import system { FakeDisk }
import ./checks { Between, Degrees, angle_between, descreened, shrunk, twenty_dots }
import ../photograph { Region }
import ../picture { Picture, Rect }
import ../press { add_grain, blank_page, mean, print_type, rect, roughness, samples_in }
import ../press { square_screen }
import ../screen { Screen }

with Fs, Disk, FileInfo, FileControl = FakeDisk.new()

test "a box or a photograph in one coarse screen is one region, whatever is on it" (
  tenths: Between<100, 160>,
  degrees: Degrees,
  darkness: Between<15, 40>,
  is_photograph: Bool,
  seed: u8,
) {
  set_time_limit(120s)
  (screen, side) = (square_screen(F64(tenths) / 10.0, F64(degrees)), 4 * tenths)
  var scan = blank_page(side, side)
  swing = if is_photograph { 0.3 } else { 0.0 }
  press.print_photograph(edit scan, scan.bounds(), screen, F64(darkness) / 100.0 + swing, swing)
  lettering = shrunk(scan.bounds(), 3 * tenths / 4)
  print_type(edit scan, lettering, 1.2 * screen.spacing(), press.all_letters, seed)
  add_grain(edit scan, seed)

  expect descreened(scan).1.map(region => region.area) == [scan.bounds()]
}

test "a photograph that's set into a tint is smoothed with its own screen" {
  (outer, inner) = (square_screen(4.0, 0.0), square_screen(7.0, 30.0))
  var scan = blank_page(260, 260)
  press.print(edit scan, rect(10, 10, 240, 240), (x, y) => {
    is_inset = 130.0 < x < 220.0 and 130.0 < y < 220.0
    if is_inset { press.is_dot(inner, x, y, 0.5) } else { press.is_dot(outer, x, y, 0.25) }
  })

  (page, regions) = descreened(scan)
  expect regions.map(region => region.screen.spacing().round()) == [4.0, 7.0]
  inset = samples_in(page, rect(145, 145, 60, 60))
  expect roughness(inset) < 2.0 and mean(inset).is_near(F64(press.paper + press.ink) / 2.0, 1.0)
}

// The photograph has its own region and its true screen. Over four dots from its edge, it's
// as smooth as it would be alone.
fn check_beside(page: Picture, regions: [Region], area: Rect, screen: Screen, alone: Picture) {
  reach = (4.0 * screen.spacing()).to_int_clamped(0, 100)
  own = regions.filter(region => {
    region.screen.spacing().is_near(screen.spacing(), 0.01 * screen.spacing())
      and angle_between(region.screen.degrees(), screen.degrees()) < 1.0
      and region.area.overlaps(area)
  })

  expect own.size == 1
  inside = shrunk(area, reach)
  expect area.grown(reach).contains(own[0].area) and own[0].area.contains(inside)
  var changes = samples_in(page, inside)
  for at, tone in samples_in(descreened(alone).0, inside) {
    changes[at] = max(tone, changes[at]) - min(tone, changes[at])
  }

  expect changes.all(change => change <= 4)
}

// A second screen differs from the first in one of these ways.
type Difference = finer | coarser | turned | far_coarser

fn differing(spacing: F64, degrees: F64, difference: Difference) -> Screen {
  match difference {
    :finer => square_screen(spacing / 1.1, degrees)
    :coarser => square_screen(spacing * 1.1, degrees)
    :turned => square_screen(spacing, degrees + 7.0)
    :far_coarser => square_screen(spacing * 1.5, degrees + 20.0)
  }
}

fn photograph_alone(page: Rect, area: Rect, screen: Screen, darkness: Int) -> Picture {
  var scan = blank_page(page.width(), page.height())
  press.print_photograph(edit scan, area, screen, F64(darkness) / 100.0, 0.1)
  scan
}

test "any two photographs side by side get their own regions, if their screens differ" (
  tenths: Between<45, 90>,
  degrees: Degrees,
  difference: Difference,
  darknesses: (Between<25, 75>, Between<25, 75>),
  gap: Between<0, 8>,
  offset: Between<0, 40>,
) {
  set_time_limit(120s)
  first = square_screen(F64(tenths) / 10.0, F64(degrees))
  second = differing(F64(tenths) / 10.0, F64(degrees), difference)
  left = rect(offset, 10, twenty_dots(first), twenty_dots(first))
  right = rect(left.right + gap, 10, twenty_dots(second), twenty_dots(second))
  bounds = rect(0, 0, right.right + 20, max(left.bottom, right.bottom) + 20)
  (a, b) = (
    photograph_alone(bounds, left, first, darknesses.0),
    photograph_alone(bounds, right, second, darknesses.1),
  )

  var scan = copy a
  scan.paste(right, samples_in(b, right))
  (page, regions) = descreened(scan)
  expect regions.size == 2
  check_beside(page, regions, left, first, a)
  check_beside(page, regions, right, second, b)
}

test "any photograph in a shaded box gets its own region, if their screens differ" (
  tenths: Between<45, 90>,
  degrees: Degrees,
  difference: Difference,
  darknesses: (Between<25, 75>, Between<25, 75>),
  offset: Between<0, 40>,
) {
  set_time_limit(120s)
  check_inset(tenths, degrees, difference, darknesses, offset)
}

test "a box is measured truly, though every tile of it has some of its photograph" {
  check_inset(45, 0, :finer, (25, 41), 0)
}

test "a narrow box isn't taken for its photograph's screen, though both are measured at the join" {
  check_inset(45, 86, :finer, (25, 25), 38)
}

test "a box's rim doesn't reach into its photograph's corner" {
  check_inset(45, 0, :far_coarser, (27, 26), 0)
}

fn check_inset(
  tenths: Int,
  degrees: Int,
  difference: Difference,
  darknesses: (Int, Int),
  offset: Int,
) {
  inner = square_screen(F64(tenths) / 10.0, F64(degrees))
  outer = differing(F64(tenths) / 10.0, F64(degrees), difference)
  (side, frame) = (twenty_dots(inner), twenty_dots(outer) / 2)
  (box, inset) =
    (rect(offset, 0, side + 2 * frame, side + 2 * frame), rect(offset + frame, frame, side, side))
  bounds = rect(0, 0, box.right + 10, box.bottom + 10)
  alone = photograph_alone(bounds, inset, inner, darknesses.0)

  var scan = blank_page(bounds.width(), bounds.height())
  press.print_photograph(edit scan, box, outer, F64(darknesses.1) / 100.0, 0.0)
  scan.paste(inset, samples_in(alone, inset))
  (page, regions) = descreened(scan)
  expect regions.size == 2 and regions[0].area.contains(box)
  expect regions[0].screen.spacing().is_near(outer.spacing(), 0.01 * outer.spacing())
  check_beside(page, regions, inset, inner, alone)
}
