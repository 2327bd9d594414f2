import ./press { rect }

// The window doesn't start at the page's corner, so that a mixed-up coordinate shows.
fn drawn(picture: Str) -> Mask {
  rows = picture.words().list()
  Mask(rect(3, 7, rows[0].size, rows.size), (x, y) => rows[y - 7][x - 3] == '#')
}

test "growing reaches corners, and stops at the window" {
  expect drawn("#.... ..... ....#").grown() == drawn("##... ##.## ...##")
}

test "a cell is crowded by its neighbors and itself" {
  expect drawn("####. ####. ###..").crowded(9) == drawn("..... .#... .....")
  expect drawn("##..# ##... .....").crowded(4) == drawn("##... ##... .....")
}

test "cells connect at corners, but not around the window's edge" {
  mask = drawn("#...# #..## .#...")
  expect mask.parts_where(part => part.has((3, 7))) == drawn("#.... #.... .#...")
  expect mask.parts_where(part => part.size == 3) == mask
}

test "a set spans the gaps in its rows and its columns" {
  expect drawn("#..#. ..... #...#").spanned() == drawn("####. #.... #####")
}

test "sets combine cell by cell" {
  (a, b) = (drawn("##.."), drawn("#.#."))
  expect (a.intersection(b), a.union(b), a.without(b))
    == (drawn("#..."), drawn("###."), drawn(".#.."))
}

test "bounds and size count only what's in the set" {
  expect drawn("..... ...#. .#...").bounds() == rect(4, 8, 3, 2)
  expect drawn("..... ...#. .#...").size() == 2
  expect drawn("..").bounds() is none
  expect not drawn("## ##").has(5, 7)
}
