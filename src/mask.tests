import random
import ./plain/mask as plain
import ./press { mask_of, rect }

// The window doesn't start at the page's corner, so that a mixed-up coordinate shows.
fn drawn(picture: Str) -> Mask {
  rows = picture.words().list()
  mask_of(rect(3, 7, rows[0].size, rows.size), (x, y) => rows[y - 7][x - 3] == '#')
}

test "growing reaches corners, and stops at the window" {
  expect drawn("#.... ..... ....#").grown() == drawn("##... ##.## ...##")
}

test "growing and shrinking go as far as they're told" {
  (spot, square) = (drawn("#.... ..... ..... ....."), drawn("##### ##### ##### ##### #####"))
  expect spot.grown(0) == spot and spot.grown(2) == drawn("###.. ###.. ###.. .....")
  expect square.shrunk(0) == square and square.shrunk(2) == drawn("..... ..... ..#.. ..... .....")
}

test "growing through another set doesn't cross its gaps" {
  expect drawn("#.... .....").grown_through(drawn("##.## .#..."), 4) == drawn("##... .#...")
}

test "a cell is crowded by its neighbors and itself" {
  expect drawn("####. ####. ###..").shrunk() == drawn("..... .#... .....")
  expect drawn("##..# ##... .....").crowded() == drawn("##... ##... .....")
}

test "cells connect at corners, but not around the window's edge" {
  mask = drawn("#...# #..## .#...")
  expect mask.parts_where(part => is_among((3, 7), part)) == drawn("#.... #.... .#...")
  expect mask.parts_where(part => size_of(part) == 3) == mask
}

test "a set spans the gaps in its rows and its columns" {
  expect drawn("#..#. ..... #...#").spanned() == drawn("####. #.... #####")
}

test "the cells near each one are counted, as far as the window's edges" {
  expect drawn("##... ..... ...#.").counts_near(1) == [2, 2, 1, 0, 0, 2, 2, 2, 1, 1, 0, 0, 1, 1, 1]
}

test "sets combine cell by cell" {
  (a, b) = (drawn("##.."), drawn("#.#."))
  expect (a.intersection(b), a.union(b), a.without(b))
    == (drawn("#..."), drawn("###."), drawn(".#.."))
}

test "bounds and size count only what's in the set" {
  expect drawn("..... ...#. .#...").bounds() == rect(4, 8, 3, 2)
  expect drawn("..... ...#. .#...").size() == 2
  expect drawn("..").bounds() is none
  expect bounds_of([Run { y: 8, left: 6, right: 7 }, Run { y: 9, left: 4, right: 5 }])
    == rect(4, 8, 3, 2)
  expect not drawn("## ##").has(5, 7)
}

fn packed(cells: plain.Mask) -> Mask { mask_of(cells.window, (x, y) => cells.has(x, y)) }

type Height = Int where 0 <= it <= 9

test "packed sets agree with plain ones, wherever the words begin and end" (
  left: u8,
  width: u8,
  height: Height,
  density: u8,
) {
  window = rect(each(Int(left), 64), 5, each(Int(width), 128), height)
  noise = random.new(Int(left) + width).bytes(window.width() * height)
  cells = plain.Mask(window, (x, y) => noise[window.index(x, y)] < density)
  mask = packed(cells)

  expect mask.grown() == packed(cells.grown())
  expect mask.shrunk() == packed(cells.crowded(9))
  expect mask.crowded() == packed(cells.crowded(4))
  expect mask.spanned() == packed(cells.spanned())
  expect (mask.size(), mask.bounds()) == (cells.size(), cells.bounds())
  expect mask.parts_where(part => size_of(part) % 3 == 1 or mask.shrunk().count_in(part) > 4)
    == packed(cells.parts_where(part => part.size % 3 == 1 or cells.crowded(9).count_in(part) > 4))

  area = rect(density, 6, 70, 5)
  expect mask.seen_through(area) == mask_of(area, (x, y) => cells.has(x, y))
  expect mask.nearest_in(area) == cells.nearest_in(area)
}
