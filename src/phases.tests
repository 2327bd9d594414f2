import ./mask
import ./picture { Picture }
import ./plain/mask as plain_mask
import ./plain/waves as plain
import ./press { add_grain, blank_page, print_hatching, print_tint, print_type, rect }
import ./press { square_screen }

type Tenths = Int where 25 <= it <= 260

test "cells are judged as the plain version does" (seed: u32, spacing: Tenths, degrees: u8) {
  lattice = square_screen(F64(spacing) / 10.0, F64(degrees))
  var page = press.in_gray(press.jumbled_page(200, seed))
  press.print_photograph(edit page, rect(0, 0, 60, page.height), lattice, 0.5, 0.7)

  window = page.bounds().in_cells(cells.cell_size(lattice))
  expected = plain.steady_cells(page, lattice, window)
  expect steady_cells(Scan.of(page), lattice, mask.Mask.full(window))
    == press.mask_of(window, (x, y) => expected.has(x, y))
  even = plain.even_cells(page, lattice, window)
  expect even_cells(Scan.of(page), lattice, mask.Mask.full(window))
    == press.mask_of(window, (x, y) => even.has(x, y))
  expect drifting_rows(Scan.of(page), lattice, mask.Mask.full(window)) == plain.drifting_rows(
    page,
    lattice,
    plain_mask.Mask(window, (_, _) => true),
    probe_step(lattice),
  )
  expect strengths(Scan.of(page), lattice, window).map(strength => Int(strength))
    == plain.strengths(page, lattice, window)
}

// Of the cells in the middle of a 160-pixel page.
fn steady_share(page: Picture, lattice: Screen) -> F64 {
  window = rect(40, 40, 80, 80).in_cells(cells.cell_size(lattice))
  F64(steady_cells(Scan.of(page), lattice, mask.Mask.full(window)).size())
    / F64(window.width() * window.height())
}

test "a tint is steady, but not for a screen that's a tenth or 7 degrees off" {
  (spacing, degrees) = (each(3.53, 7.06), each(0.0, 45.0))
  var page = blank_page(160, 160)
  print_tint(edit page, page.bounds(), square_screen(spacing, degrees), each(0.15, 0.6))
  add_grain(edit page, 1)
  expect steady_share(page, square_screen(1.01 * spacing, degrees)) == 1.0
  for other in [(1.1 * spacing, degrees), (spacing / 1.1, degrees), (spacing, degrees + 7.0)] {
    expect steady_share(page, square_screen(other.0, other.1)) == 0.0
  }
}

test "paper and type aren't steady, and nor is hatching with the screen's own spacing and angle" {
  degrees = each(0.0, 45.0)
  var paper = blank_page(160, 160), lines = blank_page(160, 160), text = blank_page(160, 160)
  print_hatching(edit lines, lines.bounds(), 6.0, degrees)
  print_type(edit text, text.bounds(), 2.3, press.all_letters, 1)
  add_grain(edit paper, 1)
  for page in [paper, lines, text] {
    expect steady_share(page, square_screen(6.0, degrees)) == 0.0
  }
}
