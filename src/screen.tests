import ./press { square_screen }

test "steps in one direction, or a typewriter's, make no screen" {
  expect Screen.from_steps(vec2(5.0, 1.0), vec2(-5.0, -1.0)) is none
  expect Screen.from_steps(vec2(0.0, 0.0), vec2(0.0, 0.0)) is none
  expect Screen.from_steps(vec2(8.0, 0.0), vec2(0.0, 12.0)) is none
  expect Screen.from_steps(vec2(F64.nan(), 0.0), vec2(0.0, 5.0)) is none
}

test "steps that are longer than any search reaches make no screen" {
  expect Screen.from_steps(vec2(48.0, 0.0), vec2(0.0, 48.0)) is not none
  expect Screen.from_steps(vec2(40.0, 40.0), vec2(-40.0, 40.0)) is none
}

test "the angle is counterclockwise as the page is seen, whichever steps describe it" {
  (u, v) = (vec2(4.0, -3.0), vec2(3.0, 4.0))
  screen = each(Screen { u, v }, Screen { u: -v, v: u }, Screen { u: -u, v: -v })
  expect screen.degrees().to_fixed(1) == "36.9"
  expect screen.spacing() == 5.0
}

test "refining takes the middle of the clearest measurements that agree" {
  clear: List<Screen> = [
    square_screen(9.0, 15.0),
    square_screen(7.2, 45.0),
    square_screen(7.0, 135.0),
  ]
  others = clear + [square_screen(6.9, 225.0)] + List.filled(9, square_screen(7.4, 46.0))
  refined = square_screen(7.1, 45.5).refined_by(others)
  expect refined.spacing().is_near(7.0, 0.001) and refined.degrees().is_near(45.0, 0.001)
}
