import vectors { vec2 }
import ./press { add_grain, blank_page, print_hatching, print_tint, print_type, square_screen }

fn surveyed(page: Picture) -> List<Reading> { survey(Scan.of(page)) }

// Whether each step of the true screen is one of the measured screen's, to within `error` of it.
fn is_measured(truth: Screen, measured: Screen, error: F64) -> Bool {
  steps = [measured.u, measured.v, measured.u + measured.v, measured.u - measured.v]
  measured.spacing().is_near(truth.spacing(), error * truth.spacing())
    and [truth.u, truth.v].all(true_step => steps.any(step => {
      min((step - true_step).length(), (step + true_step).length()) < error * true_step.length()
    }))
}

fn clearest_reading(screen: Screen, darkness: F64) -> Screen {
  var page = blank_page(160, 160)
  print_tint(edit page, page.bounds(), screen, darkness)
  add_grain(edit page, 1)
  surveyed(page).first()?.screen else panic("no dots were found")
}

type Tenths = Int where 30 <= it <= 235
type Degrees = Int where 0 <= it < 180
type Percent = Int where 15 <= it <= 85

test "a screen is measured to 2%" (spacing: Tenths, degrees: Degrees, darkness: Percent) {
  screen = square_screen(F64(spacing) / 10.0, F64(degrees))
  expect is_measured(screen, clearest_reading(screen, F64(darkness) / 100.0), 0.02)
}

test "dots that nearly touch aren't taken for a mesh" {
  screen = square_screen(each(7.8, 9.0, 12.0), each(0.0, 6.0))
  expect is_measured(screen, clearest_reading(screen, each(0.37, 0.38)), 0.02)
}

test "a magazine's screen is measured at 300 dpi" {
  screen = square_screen(300.0 / 133.0, 45.0)
  expect is_measured(screen, clearest_reading(screen, each(0.3, 0.5)), 0.02)
}

test "a screen needn't be quite square" {
  screen = each(
    Screen { u: vec2(6.0, 0.0), v: vec2(0.0, 7.0) },
    Screen { u: vec2(8.0, 0.0), v: vec2(4.0, 6.93) },
  )
  expect is_measured(screen, clearest_reading(screen, 0.3), 0.02)
}

test "hatching repeats in only one direction" (spacing: Tenths, degrees: Degrees) {
  var page = blank_page(160, 160)
  print_hatching(edit page, page.bounds(), F64(spacing) / 10.0, F64(degrees))
  add_grain(edit page, degrees)
  expect surveyed(page).is_empty()
}

test "a ruled table with bold lines one way and fine ones the other is a drawing" {
  spacing = each(8.0, 11.0, 17.0)
  var page = blank_page(160, 160)
  press.print(edit page, page.bounds(), (x, y) => {
    (y / spacing).floor_mod(1.0) < 0.2 or (x / spacing).floor_mod(1.0) < 0.06
  })

  expect surveyed(page).is_empty()
}

type MeshTenths = Int where 60 <= it <= 240

test "a mesh of thin lines is a drawing" (spacing: MeshTenths, degrees: Degrees) {
  lattice = square_screen(F64(spacing) / 10.0, F64(degrees))
  var page = blank_page(160, 160)
  press.print(edit page, page.bounds(), (x, y) => {
    steps = lattice.steps_in(vec2(x, y))
    min(steps.x.floor_mod(1.0), steps.y.floor_mod(1.0)) < 0.12
  })

  expect surveyed(page).is_empty()
}

test "cross-hatching is a drawing, though its lines don't cross squarely" {
  expect surveyed(press.softened(press.cross_hatching(12.0, 0.0, 60.0, 20))).is_empty()
}

test "graph paper is a drawing, though the scan is soft" {
  expect surveyed(press.softened(press.cross_hatching(8.0, 45.0, 90.0, 20))).is_empty()
}

test "square dots aren't a mesh" {
  (screen, side) = (square_screen(8.0, each(0.0, 45.0)), each(0.3, 0.5, 0.6, 0.7, 0.85))
  var page = blank_page(100, 100)
  press.print(edit page, page.bounds(), (x, y) => {
    steps = screen.steps_in(vec2(x, y))
    max(steps.x.floor_mod(1.0), steps.y.floor_mod(1.0)) < side
  })

  expect surveyed(page).any(reading => is_measured(screen, reading.screen, 0.02))
}

type Stroke = Int where 8 <= it <= 60

test "lines of type have no screen" (stroke: Stroke, is_one_letter: Bool, seed: u8) {
  var page = blank_page(160, 160)
  letters = if is_one_letter { 1 } else { press.all_letters }
  print_type(edit page, page.bounds(), F64(stroke) / 10.0, letters, seed)
  expect surveyed(page).is_empty()
}

test "the leader dots of a tightly set table have no screen" {
  var page = blank_page(160, 160)
  print_tint(edit page, page.bounds(), Screen { u: vec2(14.0, 0.0), v: vec2(0.0, 16.7) }, 0.15)
  expect surveyed(page).is_empty()
}

test "static has no screen" (width: u8, height: u8) {
  expect surveyed(press.static_page(Int(width) + 1, Int(height) + 1, 1, width)).is_empty()
}

test "halving averages each four pixels" {
  page = Picture { width: 3, height: 3, channels: 1, samples: [0, 4, 9, 8, 12, 11, 1, 3, 255] }
  expect halved(page) == Picture { width: 2, height: 2, channels: 1, samples: [6, 10, 2, 255] }
}

test "a sliver of a page has no screen" {
  expect surveyed(press.static_page(4, 2, 1, 3)).is_empty()
}

test "neither pits along a trench nor the moire of fine lines make a screen" {
  (spacing, degrees) = each((8.3, 5), (3.3, 3))
  var page = blank_page(160, 160)
  print_hatching(edit page, page.bounds(), spacing, F64(degrees))
  add_grain(edit page, degrees)
  expect surveyed(page).is_empty()
}

test "a coarse screen that's nearly level is measured" {
  screen = square_screen(23.4, 3.0)
  expect is_measured(screen, clearest_reading(screen, 0.15), 0.02)
}

// Halfway along both steps is then just over `max_shift` away, which used to panic.
test "a screen at the very edge of the search is measured" {
  screen = square_screen(17.35, 45.0)
  expect is_measured(screen, clearest_reading(screen, each(0.3, 0.5)), 0.02)
}
