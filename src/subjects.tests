import ./cells
import ./press { Hatching, add_grain, blank_page, rect, square_screen }

type Tenths = Int where 60 <= it <= 120
type Degrees = Int where 0 <= it < 90
type Percent = Int where 15 <= it <= 30
type Rows = Int where 2 <= it <= 4
type Hundredths = Int where 30 <= it <= 70  // of a dot
type Offset = Int where 0 <= it < 100

test "solid hatching on a tint is no subject, though it's in step with the dots" (
  tenths: Tenths,
  degrees: Degrees,
  darkness: Percent,
  rows: Rows,
  is_crossed: Bool,
  line: Hundredths,
  offset: Offset,
) {
  set_time_limit(120s)
  screen = square_screen(F64(tenths) / 10.0, F64(degrees))
  (size, hatched) = (cells.cell_size(screen), rect(8, 8, 16, 16))
  var scan = blank_page(32 * size, 32 * size)
  press.print_photograph(edit scan, scan.bounds(), screen, F64(darkness) / 100.0, 0.0)
  tint = press.mean(scan.samples)
  (width, shift) = (F64(line) / F64(100 * rows), F64(offset) / 100.0)
  lines = Hatching { rows, is_diagonal: false, is_crossed, width, offset: shift }
  press.print_in_step(edit scan, hatched.scaled(size), screen, lines)
  add_grain(edit scan, darkness)

  marks = press.mask_of(scan.bounds().in_cells(size), (x, y) => hatched.grown(2).has(x, y))
  expect subjects_among(Scan.of(scan), screen, marks, tint).seen_through(hatched).size() == 0
}
