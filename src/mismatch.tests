import ./plain/mismatch as plain
import ./press { blank_page, print_tint, rect, square_screen, static_page }

type WholeShift = Int where -12 <= it <= 12
type Downward = Int where 1 <= it <= 12

test "the vector comparison agrees with a plain one" (dx: WholeShift, dy: Downward, seed: u8) {
  side = each(64, 32)
  page = static_page(100, 100, 1, seed)
  var total = 0
  for y in 20 - dy / 2..20 + side - dy / 2 {
    for x in 17 - dx / 2..17 + side - dx / 2 {
      total += (Int(page.row(y)[x]) - page.row(y + dy)[x + dx]).pow(2)
    }
  }

  mismatch = Mismatch(page, rect(17, 20, side, side))
  shift = vec2(F64(dx), F64(dy))
  expect mismatch.at(shift) == F64(F32(total) / F32(side * side))
  expect mismatch.at(-shift) == mismatch.at(shift)
}

test "pits and heights are the plain version's, to the last bit" (seed: u32, x: i8, y: i8) {
  page = press.in_gray(press.jumbled_page(120, seed))
  side = each(64, 32)
  tile = rect(Int(seed) % page.width, Int(seed) / 7 % page.height, side, side)
  (mismatch, expected) = (Mismatch(page, tile), plain.Mismatch(page, tile))

  shift = vec2(F64(x), F64(y)).scale(0.09)
  expect mismatch.at(shift) == expected.at(shift)
  expect mismatch.roundness() == expected.roundness()
  deep = expected.pits().filter(pit => pit.mismatch < 0.7 * expected.at(pit.shift.scale(0.5)))
  expect mismatch.pits() == deep.map(pit => Pit { shift: pit.shift, mismatch: pit.mismatch })
}

test "the largest difference doesn't wrap" {
  page = Picture { ..blank_page(100, 100), samples: List.filled_by(10_000, i => u8(i % 2 * 255)) }
  expect Mismatch(page, rect(17, 20, 64, 64)).at(vec2(1.0, 0.0)) == 255.0 * 255.0
}

test "dots leave pits at their neighbors, to a fraction of a pixel" {
  screen = square_screen(each(3.5, 6.3), each(20.0, 45.0))
  var page = blank_page(100, 100)
  print_tint(edit page, page.bounds(), screen, 0.4)

  pits = Mismatch(page, rect(17, 20, 64, 64)).pits()
  for step in [-screen.u, screen.v] {
    expect pits[..2].any(pit => (pit.shift - step).length() < 0.1)
  }
}

test "blank paper has no pits" {
  expect Mismatch(blank_page(1, 1), rect(0, 0, 64, 64)).pits().is_empty()
}

test "the bounds that rule out ripples hold for every low point" (seed: u32) {
  page = each(press.in_gray(press.jumbled_page(120, seed)), static_page(80, 80, 1, seed))
  tile = rect(Int(seed) % page.width, Int(seed) / 7 % page.height, 64, 64)
  mismatch = Mismatch(page, tile)
  ceiling = mismatch.far_ceiling()
  for x in 1 - half_reach..half_reach {
    for y in 0..half_reach {
      if (mismatch.lowest_in_column(x) >> y) & 1 == 0 { continue }
      step = mismatch.bowl(x, y).bottom() else continue
      expect mismatch.bowl(x, y).height_at(step) >= mismatch.floor_near(x, y) - 0.001
      halfway = (vec2(F64(x), F64(y)) + step).scale(0.25)
      expect max(x.abs(), y) <= near_reach or mismatch.at(halfway) < ceiling
    }
  }
}
