import ./evidence { Evidence, for_dots }
import ./sighting { Sighting }
import ./picture { Picture }
import ./plain/cells as plain_cells
import ./plain/outline as plain
import ./plain/survey as plain_survey
import ./press { blank_page, print_hatching, print_tint, print_type, rect, square_screen }

const fine = square_screen(5.0, 45.0)
const thresholds = Thresholds { ink_below: 188, solid_below: 109 }

fn reading_of(screen: Screen, tile: Rect) -> Reading {
  perfect = Evidence { on_dots: (0.0, 0.0), halfway: (1000.0, 1000.0, 1000.0) }
  sighting = Sighting.of(screen, perfect, for_dots) else panic("it wasn't accepted")
  Reading { tile, screen, blur: 0.0, sighting }
}

// The outlines that the reading adds to the `earlier` ones.
fn added(page: Picture, reading: Reading, earlier: [Outline], guess: Rect) -> List<Outline> {
  scan = Scan.of(page)
  var outlines = copy earlier
  add_outlines(scan, thresholds, reading, edit outlines, (_, _, _) => guess)
  expect would_add_outlines(scan, thresholds, reading, earlier, (_, _, _) => guess)
    == (outlines.size > earlier.size)
  outlines.split_off(earlier.size)
}

// The outline mustn't depend on the guess, whether that's far too small or far too large.
fn outline_at(page: Picture, left: Int, top: Int, earlier: [Outline] = []) -> Outline? {
  reading = reading_of(fine, rect(left, top, 64, 64))
  found = added(page, reading, earlier, guess: reading.tile)
  expect found == added(page, reading, earlier, guess: page.bounds())
  expect found.size <= 1 and (found.is_empty() or has_start(page, page.bounds(), reading, earlier))
  found.first()
}

fn covered(outline: Outline?, area: Rect) -> Mask {
  some(found) = outline else panic("nothing was outlined")
  press.mask_of(area, (x, y) => found.cover.has(x / found.cell_size, y / found.cell_size))
}

fn covers_all(outline: Outline?, area: Rect) -> Bool {
  covered(outline, area).size() == area.width() * area.height()
}

fn covers_none(outline: Outline?, area: Rect) -> Bool { covered(outline, area).size() == 0 }

test "the outline reaches every edge of a photograph that's far larger than the tile" {
  photograph = rect(23, 31, 520, 90)
  var page = blank_page(600, 160)
  print_tint(edit page, photograph, fine, each(0.15, 0.8))

  outline = outline_at(page, each(30, 470), 40)
  expect covers_all(outline, photograph)
  expect covered(outline, page.bounds()).size() == covered(outline, photograph.grown(10)).size()
}

test "an outline takes in a shadow, but not a caption, a drawing or a heading" {
  var page = blank_page(300, 220)
  print_tint(edit page, rect(20, 50, 180, 100), fine, 0.4)
  press.print(edit page, rect(100, 50, 40, 100), (_, _) => true)  // the shadow
  press.print(edit page, rect(20, 10, 180, 40), (_, _) => true)   // the heading's bar
  press.print(edit page, rect(200, 99, 40, 2), (_, _) => true)    // a line to the drawing
  print_hatching(edit page, rect(240, 50, 50, 100), 5.0, 45.0)
  print_type(edit page, rect(20, 160, 180, 40), 2.0, press.all_letters, 1)

  outline = outline_at(page, 30, 60)
  expect covers_all(outline, rect(20, 50, 180, 100))
  expect covers_none(outline, rect(0, 0, 300, 30))
  expect covers_none(outline, rect(220, 0, 80, 220))
  expect covers_none(outline, rect(0, 160, 300, 60))
}

test "an outline leaves out a caption on a white inset" {
  var page = blank_page(220, 160)
  inset = rect(70, 60, 100, 40)
  press.print(edit page, page.bounds(), (x, y) => {
    not (70.0 < x < 170.0 and 60.0 < y < 100.0) and press.is_dot(fine, x, y, 0.5)
  })

  caption = rect(inset.left + 10, inset.top + 10, 80, 20)
  print_type(edit page, caption, 2.0, press.all_letters, 1)

  expect covers_none(outline_at(page, 0, 0), caption)
}

test "an outline takes in dots that a highlight cuts off" {
  var page = blank_page(200, 140)
  press.print(edit page, page.bounds(), (x, y) => {
    from_center = (x - 130.0).hypot(y - 70.0)
    not (13.0 < from_center < 45.0) and press.is_dot(fine, x, y, 0.5)
  })

  expect covers_all(outline_at(page, 0, 0), rect(120, 60, 20, 20))
}

test "an outline takes in a detail that sticks out a little" {
  var page = blank_page(180, 120)
  print_tint(edit page, rect(10, 10, 100, 100), fine, 0.4)
  detail = rect(110, 50, 35, 10)
  press.print(edit page, detail, (_, _) => true)
  expect covers_all(outline_at(page, 20, 20), detail)
}

test "dots are outlined only once" {
  var page = blank_page(120, 120)
  print_tint(edit page, rect(10, 10, 100, 100), fine, 0.4)
  first = outline_at(page, 10, 10) else panic("nothing was outlined")
  expect outline_at(page, 40, 40, [first]) is none
}

test "a few dots aren't a photograph" {
  var page = blank_page(100, 100)
  print_tint(edit page, rect(30, 30, 22, 22), fine, 0.4)
  expect outline_at(page, 10, 10) is none
}

test "dots that lead from a highlight to far outside are judged as the plain version does" {
  var page = blank_page(700, 260)
  press.print(edit page, rect(0, 0, 250, 260), (x, y) => {
    not (x > 60.0 and 100.0 < y < 160.0) and press.is_dot(fine, x, y, 0.5)
  })

  print_tint(edit page, rect(90, 115, each(200, 600), 30), fine, 0.5)
  reading = plain_survey.Reading { tile: rect(0, 0, 64, 64), screen: fine, blur: 0.0, height: 11.0 }
  expected = plain.find_outlines(page, plain_cells.thresholds_of(page), reading, [])[0]
  expect covered(outline_at(page, 0, 0), page.bounds())
    == press.mask_of(page.bounds(), (x, y) => expected.cover.has(x / 5, y / 5))
}

type Tenths = Int where 50 <= it <= 160
type Thousandths = Int where 50 <= it <= 65

// A small tile that has a stroke or a detail in it can be that far out.
test "one screen gives one outline, though its tile was read a twentieth or more off" (
  tenths: Tenths,
  degrees: u8,
  error: Thousandths,
  direction: u8,
) {
  set_time_limit(120s)
  screen = square_screen(F64(tenths) / 10.0, F64(degrees))
  var page = blank_page(3 * tenths, 3 * tenths)
  press.print_photograph(edit page, page.bounds(), screen, 0.3, 0.1)

  slip = square_screen(F64(tenths * error) / 10_000.0, 1.41 * F64(direction))
  skewed = Screen { u: screen.u + slip.u, v: screen.v + slip.v }
  reading = reading_of(skewed, rect(tenths, tenths, 32, 32))
  expect added(page, reading, [], guess: page.bounds()).size == 1
}
