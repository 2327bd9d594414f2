// Goes over a page tile by tile, and measures the screen wherever there are clear dots.
import parallel
import vectors { Vec2, vec2 }
import ../evidence { Evidence, for_chains, for_dots }
import ./mismatch { Mismatch, Pit, max_shift, tile_size }
import ../picture { Picture, Rect }
import ../screen { Screen }

// The smaller `blur` is, the better the screen was measured. `height` is that of its weaker wave.
pub data Reading { tile: Rect, screen: Screen, blur: F64, height: F64, is_coarse: Bool = false }

// Returns the clearest readings first, but all fine screens before coarse ones. Halving the page,
// to look for coarse dots, can turn fine ones into a moire that looks like a screen of its own.
pub fn survey(gray: Picture) -> List<Reading> {
  require gray.channels == 1

  coarse = read_tiles(halved(gray), is_coarse: true).filter_map(reading => reading.doubled())
  read_tiles(gray, is_coarse: false) + coarse.filter(reading => is_coarse_screen(reading.screen))
}

// The first clear one of a tile and a quarter tile at the patch's middle. Each needs 12 pixels of
// the patch on every side of it.
pub fn read_middle(gray: Picture, patch: Rect, is_coarse: Bool) -> Reading? {
  if is_coarse {
    return read_middle(halved(gray), patch.in_cells(2), false)?.doubled()
  }

  for side in [tile_size, tile_size / 2] {
    (spare_x, spare_y) = (patch.width() - side, patch.height() - side)
    if spare_x < 24 or spare_y < 24 { continue }

    (left, top) = (patch.left + spare_x / 2, patch.top + spare_y / 2)
    tile = Rect { left, top, right: left + side, bottom: top + side }
    if read_tile(gray, tile) is some((reading, true)) { return reading }
  }

  none
}

// Reads the part of a patch that's around a spot, for fine dots or else for coarse ones.
pub fn read_patch(gray: Picture, patch: Rect, spot: Rect) -> Reading? {
  if read_middle(gray, spot.grown(44).within(patch), false) is some(fine) { return fine }

  coarse = try read_middle(gray, spot.grown(88).within(patch), true)
  if is_coarse_screen(coarse.screen) { coarse } else { none }
}

// At this size, a table of small type can repeat almost squarely, so "almost" isn't enough.
fn is_coarse_screen(screen: Screen) -> Bool {
  (a, b) = (screen.u.length(), screen.v.length())
  screen.spacing() > F64(max_shift - 1) and max(a, b) < 1.1 * min(a, b)
}

fn read_tiles(gray: Picture, is_coarse: Bool) -> List<Reading> {
  // A sliver would repeat only because it's mirrored at its edges.
  if min(gray.width, gray.height) <= max_shift { return [] }

  columns = gray.width.ceil_div(tile_size)
  readings = parallel.filled_by(columns * gray.height.ceil_div(tile_size), at => {
    read_tile_or_quarter(gray, tile_at(gray, at % columns, at / columns), is_coarse)
  })

  readings.filter_map(reading => reading).sorted_by(reading => reading.blur)
}

// A tile that would stick out is moved back onto the page.
fn tile_at(gray: Picture, column: Int, row: Int) -> Rect {
  left = min(column * tile_size, max(gray.width - tile_size, 0))
  top = min(row * tile_size, max(gray.height - tile_size, 0))
  Rect { left, top, right: left + tile_size, bottom: top + tile_size }
}

// An edge or a detail may spoil a tile that has dots, and still miss one of its quarters.
fn read_tile_or_quarter(gray: Picture, tile: Rect, is_coarse: Bool) -> Reading? {
  verdict = read_tile(gray, tile)

  // A small, dark patch's edges can outweigh its dots in every coarse tile.
  if verdict is none and (not is_coarse or has_less_ink(gray, tile, 65)) { return none }

  whole: Reading? = if verdict is some((clear, true)) { clear } else { none }
  if whole is some(clear) and not (is_coarse and may_be_skewed(clear)) { return clear }

  half = tile_size / 2
  for top in tile.top..tile.bottom by half {
    for left in tile.left..tile.right by half {
      quarter = Rect { left, top, right: left + half, bottom: top + half }

      // On a narrow page, a quarter may have nothing but a mirror image.
      if not quarter.overlaps(gray.bounds()) { continue }
      if read_tile(gray, quarter) is some((reading, true))
          and (whole is none or reading.blur < 0.25 * (whole?.blur else 0.0)) {
        return reading
      }
    }
  }

  whole
}

// A tile that's clear enough to count may still lie across an edge, which makes it measure short. A
// small patch of coarse dots has no other tiles to outvote it.
fn may_be_skewed(reading: Reading) -> Bool {
  reading.blur > 0.1 and 2.0 * reading.screen.spacing() > F64(max_shift - 1)
}

// Returns the screen that the tile's pits suggest, and whether the evidence for it is good enough.
fn read_tile(gray: Picture, tile: Rect) -> (Reading, Bool)? {
  mismatch = Mismatch(gray, tile)

  // Lines that are only a few pixels apart beat against the pixels, and seem to repeat both ways.
  // They aren't round, but nor are chains of oval dots.
  roundness = mismatch.roundness()
  if roundness < 0.1 { return none }

  // Ripples on a plateau are pits too, but no lower than the way there.
  pits = mismatch.pits().filter(pit => pit.mismatch < 0.7 * mismatch.at(pit.shift.scale(0.5)))
  first = try pits.first()
  second = try pits.first_where(pit => is_across(first, pit))
  rough = try Screen.from_steps(first.shift, second.shift)

  // Large square dots leave a mesh too, but it's a mesh of paper.
  if is_mesh(mismatch, rough)
      and has_less_ink(gray, tile, 40)
      and not are_crosses(gray, tile, rough) {
    return none
  }

  (a, b, c) = rough.halfway_shifts()
  evidence = Evidence {
    on_dots: (first.mismatch, second.mismatch),
    halfway: (mismatch.at(a), mismatch.at(b), mismatch.at(c)),
  }

  // The far pits count most in the measurement, and are the first that an edge pulls out of place.
  // Near an edge, interpolating can even take a pit below 0.
  blur = pits.sum(pit => pit.mismatch.abs()) / F64(pits.size) / evidence.least_halfway()
  reading = Reading {
    tile,
    screen: try refined(rough, pits),
    blur,
    height: (evidence.least_halfway() / 8.0).sqrt(),
  }

  // In pure black and white, fine lines break up into dashes, which hardly ever repeat squarely.
  could_be_dashes = not is_square(reading.screen) and not has_grays(gray, tile)
  are_dots = roundness >= 0.3 and not could_be_dashes and evidence.repeats_both_ways(for_dots)
  (reading, are_dots or (evidence.repeats_both_ways(for_chains) and could_be_chains(gray, reading)))
}

// The pixel steps along slanting lines can repeat just as chains do, if the lines are fine or the
// scan is pure black and white. And a drawing has less ink than it takes to join dots.
fn could_be_chains(gray: Picture, reading: Reading) -> Bool {
  min(reading.screen.u.length(), reading.screen.v.length()) >= 5.5
    and is_square(reading.screen)
    and not has_less_ink(gray, reading.tile, 30)
    and has_grays(gray, reading.tile)
}

fn is_square(screen: Screen) -> Bool {
  (a, b) = (screen.u.length(), screen.v.length())
  max(a, b) < 1.05 * min(a, b) and screen.u.dot(screen.v).abs() < 0.05 * a * b
}

fn has_grays(gray: Picture, tile: Rect) -> Bool {
  area = tile.within(gray.bounds())
  for y in area.top..area.bottom {
    if gray.row(y)[area.left..area.right].any(tone => 0 < tone < 255) { return true }
  }

  false
}

// Graph paper and cross-hatching repeat in two directions too. Unless the lines cross squarely, one
// set of them may run along the diagonal of the steps that were found.
fn is_mesh(mismatch: Mismatch, screen: Screen) -> Bool {
  (u, v, diagonal) = screen.halfway_shifts()
  has_lines_along(mismatch, u, v, diagonal)
    or has_lines_along(mismatch, u, diagonal, v)
    or has_lines_along(mismatch, v, diagonal, u)
}

// Half a step along one set of thin lines leaves that set matching. Moving on toward the point
// `between` the lines then spoils it, mostly in the first half of the way. Dots are fatter, so
// their mismatch grows evenly.
fn has_lines_along(mismatch: Mismatch, a: Vec2<F64>, b: Vec2<F64>, between: Vec2<F64>) -> Bool {
  off_line = mismatch.at(between)
  [(a, b), (b, a)].all(((along, other)) => {
    // Opposite shifts match alike, and the way leads to the one that's `other` from here.
    end = if (between - along).cross(other).abs() < (between + along).cross(other).abs() {
      between
    } else {
      -between
    }

    on_line = mismatch.at(along)
    beside = mismatch.at((along + end).scale(0.5))

    // Round dots that nearly touch come just within both limits.
    is_marginal = on_line > 0.71 * off_line and beside - on_line < 0.66 * (off_line - on_line)
    on_line < 0.75 * off_line and beside - on_line > 0.6 * (off_line - on_line) and not is_marginal
  })
}

// Upright dots that are four pixels apart can be crosses of five, with paper between their arms.
fn are_crosses(gray: Picture, tile: Rect, screen: Screen) -> Bool {
  for step in [screen.u, screen.v] {
    if (step.length() - 4.0).abs() >= 0.03 or min(step.x.abs(), step.y.abs()) >= 0.03 {
      return false
    }
  }

  area = tile.within(gray.bounds())
  var totals = Map<(Int, Int), Int>()
  for y in area.top..area.top + area.height() / 4 * 4 {
    for x in 0..area.width() / 4 * 4 {
      totals.get_or_insert((y % 4, x % 4), 0) += gray.row(y)[area.left + x]
    }
  }

  (y, x) = totals.keys().min_by(place => (totals[place], place)) else return false
  gap = min(totals[(y, (x + 2) % 4)], totals[((y + 2) % 4, x)])
  hole = totals[((y + 2) % 4, (x + 2) % 4)]
  3 * (hole - gap) < hole - totals[(y, x)]
}

// Whether the tile's average is less than `percent` of the way from its paper to its ink.
fn has_less_ink(gray: Picture, tile: Rect, percent: Int) -> Bool {
  area = tile.within(gray.bounds())
  var darkest = 255, lightest = 0, total = 0
  for y in area.top..area.bottom {
    for tone in gray.row(y)[area.left..area.right] {
      (darkest, lightest, total) = (min(darkest, tone), max(lightest, tone), total + tone)
    }
  }

  100 * total > (percent * darkest + (100 - percent) * lightest) * area.width() * area.height()
}

// Whether two pits lie more than 30 degrees out of line.
fn is_across(a: Pit, b: Pit) -> Bool {
  a.shift.cross(b.shift).abs() > 0.5 * a.shift.length() * b.shift.length()
}

// Fits the screen to all the pits that lie on it, by least squares. A pit that's five dots away
// gives the spacing five times as precisely.
fn refined(rough: Screen, pits: [Pit]) -> Screen? {
  var by_u = Vec2<F64>.zero(), by_v = Vec2<F64>.zero()
  var uu = 0.0, uv = 0.0, vv = 0.0
  for pit in pits {
    exact = rough.steps_in(pit.shift)
    steps = vec2(exact.x.round(), exact.y.round())
    if (exact - steps).length() > 0.25 { continue }
    by_u += pit.shift.scale(steps.x)
    by_v += pit.shift.scale(steps.y)
    uu += steps.x * steps.x
    uv += steps.x * steps.y
    vv += steps.y * steps.y
  }

  inverse = 1.0 / (uu * vv - uv * uv)
  Screen.from_steps(
    (by_u.scale(vv) - by_v.scale(uv)).scale(inverse),
    (by_v.scale(uu) - by_u.scale(uv)).scale(inverse),
  )
}

// Each pixel is the average of four. An odd last row or column counts twice.
fn halved(gray: Picture) -> Picture {
  (width, height) = (gray.width.ceil_div(2), gray.height.ceil_div(2))
  var samples = List.filled(width * height, u8(0))
  samples.parallel_chunks(width, (start, edit out) => {
    y = 2 * (start / width)
    halve_rows(gray.row(y), gray.row(min(y + 1, gray.height - 1)), edit out)
  })

  Picture { width, height, channels: 1, samples }
}

fn halve_rows(upper: [u8], lower: [u8], edit out: [u8]) {
  require lower.size == upper.size, out.size == (upper.size + 1) / 2

  for x in 0..upper.size / 2 {
    out[x] = u8((u16(upper[2 * x]) + upper[2 * x + 1] + lower[2 * x] + lower[2 * x + 1] + 2) / 4)
  }

  if upper.size % 2 == 1 {
    out[out.size - 1] = u8((u16(upper[upper.size - 1]) + lower[upper.size - 1] + 1) / 2)
  }
}

fn Reading.doubled(self) -> Reading? {
  Reading { ..self, tile: @tile.scaled(2), screen: try @screen.scaled(2.0), is_coarse: true }
}
