import ./picture { Picture }
import ./plain/cells as plain
import ./press { add_grain, blank_page, print_hatching, print_tint, print_type, rect }
import ./press { square_screen }

const thresholds = Thresholds { ink_below: 188, solid_below: 109 }
const plain_thresholds = plain.Thresholds { ink_below: 188, solid_below: 109 }

// The share of the cells in the middle of a 120-pixel page that have this content.
fn share(content: plain.Content, page: Picture, screen: Screen) -> F64 {
  window = Rect { left: 1, top: 1, right: 120 / cell_size(screen) - 1, bottom: 8 }
  printing = classify(Scan.of(page), thresholds, screen, window)
  (all, printed) = (window.width() * window.height(), printing.printed.size())
  count = match content {
    :blank => all - printed
    :dotted => printing.dotted.size()
    :inked => printed - printing.dotted.size()
  }

  F64(count) / F64(all)
}

type Tenths = Int where 20 <= it <= 350

test "cells are classified as the plain version does" (seed: u32, spacing: Tenths, degrees: u8) {
  screen = square_screen(F64(spacing) / 10.0, F64(degrees))
  var page = press.in_gray(press.jumbled_page(150, seed))
  press.print_photograph(edit page, rect(0, 0, 50, page.height), screen, 0.5, 0.7)

  window = page.bounds().in_cells(cell_size(screen))
  expected = plain.classify(page, plain_thresholds, screen, window)
  expect classify(Scan.of(page), thresholds, screen, window) == Printing {
    printed: press.mask_of(window, (x, y) => expected[window.index(x, y)] is not :blank),
    dotted: press.mask_of(window, (x, y) => expected[window.index(x, y)] is :dotted),
  }
}

test "the largest cell is judged right, in pure black and white" {
  screen = square_screen(48.0, 0.0)
  samples =
    List.filled_by(144 * 144, at => if at % 48 < 24 and at / 144 % 48 < 24 { u8(0) } else { 255 })
  page = Picture { width: 144, height: 144, channels: 1, samples }
  expect plain.classify(page, plain_thresholds, screen, rect(1, 1, 1, 1)) == [:dotted]
  expect classify(Scan.of(page), thresholds, screen, rect(1, 1, 1, 1)).dotted.has(1, 1)
}

test "a tint's cells are dotted, but not with another screen's dots" {
  (spacing, degrees) = (each(2.6, 3.53, 7.0, 11.4), each(0.0, 15.0, 45.0))
  var page = blank_page(120, 120)
  print_tint(edit page, page.bounds(), square_screen(spacing, degrees), each(0.3, 0.7))
  add_grain(edit page, 1)
  expect share(:dotted, page, square_screen(spacing, degrees)) > 0.9
  expect share(:dotted, page, square_screen(spacing, degrees + 30.0)) < 0.1
}

test "paper is blank, and solid ink is inked" {
  screen = square_screen(6.0, 45.0)
  var page = blank_page(120, 120)
  add_grain(edit page, 1)
  expect share(:blank, page, screen) == 1.0

  press.print(edit page, page.bounds(), (_, _) => true)
  expect share(:inked, page, screen) == 1.0
}

test "hatching isn't dotted, even at the screen's own spacing and angle" {
  degrees = each(0.0, 45.0)
  var page = blank_page(120, 120)
  print_hatching(edit page, page.bounds(), each(8.0, 5.657), degrees + each(0.0, 45.0, 90.0))
  expect share(:dotted, page, square_screen(8.0, degrees)) == 0.0
}

test "type is hardly ever dotted" {
  var page = blank_page(120, 120)
  print_type(edit page, page.bounds(), each(1.0, 2.0, 3.0), press.all_letters, 1)
  expect share(:dotted, page, square_screen(each(4.0, 7.0), each(0.0, 45.0))) < 0.05
}

test "ink is judged against the paper" {
  var page = Picture { ..blank_page(100, 100), samples: List.filled(10_000, u8(150)) }
  press.print(edit page, rect(0, 0, 80, 100), (_, _) => true)
  expect Thresholds.of(Scan.of(page)) == Thresholds { ink_below: 120, solid_below: 75 }
}
