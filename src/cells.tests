import ./press { add_grain, blank_page, print_hatching, print_tint, print_type, rect }
import ./press { square_screen }

// The share of the cells in the middle of a 120-pixel page that have this content.
fn share(content: Content, page: Picture, screen: Screen) -> F64 {
  window = Rect { left: 1, top: 1, right: 120 / cell_size(screen) - 1, bottom: 8 }
  contents = classify(page, 188, screen, window)
  F64(contents.count(each => each == content)) / F64(contents.size)
}

test "a tint's cells are dotted, but not with another screen's dots" {
  (spacing, degrees) = (each(2.6, 3.53, 7.0, 11.4), each(0.0, 15.0, 45.0))
  var page = blank_page(120, 120)
  print_tint(edit page, page.bounds(), square_screen(spacing, degrees), each(0.3, 0.7))
  add_grain(edit page, 1)
  expect share(:dotted, page, square_screen(spacing, degrees)) > 0.9
  expect share(:dotted, page, square_screen(spacing, degrees + 30.0)) < 0.1
}

test "paper is blank, and solid ink is inked" {
  screen = square_screen(6.0, 45.0)
  var page = blank_page(120, 120)
  add_grain(edit page, 1)
  expect share(:blank, page, screen) == 1.0

  press.print(edit page, page.bounds(), (_, _) => true)
  expect share(:inked, page, screen) == 1.0
}

test "hatching isn't dotted, even at the screen's own spacing and angle" {
  degrees = each(0.0, 45.0)
  var page = blank_page(120, 120)
  print_hatching(edit page, page.bounds(), each(8.0, 5.657), degrees + each(0.0, 45.0, 90.0))
  expect share(:dotted, page, square_screen(8.0, degrees)) == 0.0
}

test "type is hardly ever dotted" {
  var page = blank_page(120, 120)
  print_type(edit page, page.bounds(), each(1.0, 2.0, 3.0), press.all_letters, 1)
  expect share(:dotted, page, square_screen(each(4.0, 7.0), each(0.0, 45.0))) < 0.05
}

test "ink is judged against the paper" {
  var page = Picture { ..blank_page(100, 100), samples: List.filled(10_000, u8(150)) }
  press.print(edit page, rect(0, 0, 80, 100), (_, _) => true)
  expect ink_threshold(page) == 120
}
