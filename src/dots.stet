// Decides whether a tile shows a printer's dots, or lines that also repeat in two directions.
//
// A tile has to pass the rule in evidence.stet, either as round dots or, within other limits, as
// oval ones that have joined in chains. Three kinds of drawing can pass it too, and are ruled out
// here: a mesh, lines that the pixels have broken into dashes, and lines that look like chains.
//
// Where a mesh or hatching is likely, a tile that has passed gets a second look, by
// `has_dot_shape`. A table of characters takes more than one tile to tell, so it's left to
// typeset.stet.
import vectors { Vec2, vec2 }
import ./cells
import ./evidence { Evidence, for_chains, for_dots }
import ./mismatch { Mismatch, Pit }
import ./picture { Picture, Rect }
import ./reading { Reading }
import ./repeat { Repeat, misfit, variance_of }
import ./scan { Scan }
import ./screen { Screen, is_within }
import ./shifts { is_tile, tile_size }
import ./sighting { Sighting }

pub type Verdict = clear(Reading) | unclear

// Lines that are only a few pixels apart beat against the pixels, and seem to repeat both ways.
// They aren't round, but nor are chains of oval dots, so there are two limits.
const min_chain_roundness = 0.1
const min_dot_roundness = 0.3

// Returns none unless the tile's pits suggest a screen.
pub fn read_tile(gray: Picture, tile: Rect) -> Verdict? {
  require gray.channels == 1, is_tile(tile)
  claim never panics
  claim if result is some(:clear(reading)) {
    reading.tile == tile and is_measured_in(Mismatch(gray, tile), reading.sighting)
  }

  mismatch = Mismatch(gray, tile)
  roundness = mismatch.roundness()
  if roundness < min_chain_roundness { return none }

  pits = mismatch.pits()
  first = try pits.first()
  second = try pits.first_where(pit => is_across(first, pit))
  rough = try Screen.from_steps(first.shift, second.shift)
  if is_mesh(gray, tile, mismatch, rough) { return none }

  (a, b, c) = rough.halfway_shifts()
  evidence = Evidence {
    on_dots: (first.mismatch, second.mismatch),
    halfway: (mismatch.at(a), mismatch.at(b), mismatch.at(c)),
  }

  screen = try refined(rough, pits)
  could_be_dots = roundness >= min_dot_roundness and not could_be_dashes(gray, tile, screen)
  as_dots = if could_be_dots { Sighting.of(rough, evidence, for_dots) } else { none }
  sighting = match as_dots {
    some(seen) => seen
    none => {
      seen = Sighting.of(rough, evidence, for_chains) else return :unclear
      if could_be_chains(gray, tile, screen) { seen } else { return :unclear }
    }
  }

  // The far pits count most in the measurement, and are the first that an edge pulls out of place.
  // Near an edge, interpolating can even take a pit below 0.
  blur = pits.sum(pit => pit.mismatch.abs()) / F64(pits.size) / evidence.least_halfway()
  :clear(Reading { tile, screen, blur, sighting })
}

// A repeat that misfits by less than this share of its variance is roughly the shape of a dot.
const max_misfit = 0.08

// Whether most of the nine repeats at the middle of the reading's tile have that shape, which those
// of a mesh or of hatching don't.
pub fn has_dot_shape(scan: Scan, reading: Reading) -> Bool {
  (tile, size) = (reading.tile, cells.cell_size(reading.screen))
  (x, y) = ((tile.left + tile.right) / 2 / size, (tile.top + tile.bottom) / 2 / size)
  var lead = 0
  for i in 0..9 {
    cell = (x + i % 3 - 1, y + i / 3 - 1)
    if not scan.bounds.in_cells(size).has(cell.0, cell.1) { continue }

    tones = Repeat(scan, reading.screen, cell).tones()
    lead += if misfit(tones) < max_misfit * variance_of(tones) { 1 } else { -1 }
  }

  lead > 0
}

// Whether the steps are two of the pits, and the evidence is the mismatch there and halfway there.
spec fn is_measured_in(mismatch: Mismatch, sighting: Sighting) -> Bool {
  (steps, evidence) = (sighting.steps, sighting.evidence)
  (a, b, c) = steps.halfway_shifts()
  (any pit in mismatch.pits() {
    identical(pit, Pit { shift: steps.u, mismatch: evidence.on_dots.0 })
  })
    and (any pit in mismatch.pits() {
      identical(pit, Pit { shift: steps.v, mismatch: evidence.on_dots.1 })
    })
    and identical(evidence.halfway, (mismatch.at(a), mismatch.at(b), mismatch.at(c)))
}

// The pixel steps along slanting lines can repeat just as chains do, if the lines are fine or the
// scan is pure black and white. And a drawing has less ink than it takes to join dots.
fn could_be_chains(gray: Picture, tile: Rect, screen: Screen) -> Bool {
  require gray.channels == 1, is_tile(tile)
  claim never panics

  min(screen.u.length(), screen.v.length()) >= 5.5
    and is_square(screen)
    and not has_less_ink(gray, tile, 30)
    and gray.has_grays(tile)
}

// In pure black and white, fine lines break up into dashes. Those repeat in two directions, but
// hardly ever squarely, as a printer's screen does.
fn could_be_dashes(gray: Picture, tile: Rect, screen: Screen) -> Bool {
  require gray.channels == 1, is_tile(tile)
  claim never panics

  not is_square(screen) and not gray.has_grays(tile)
}

fn is_square(screen: Screen) -> Bool {
  (a, b) = (screen.u.length(), screen.v.length())
  max(a, b) < 1.05 * min(a, b) and screen.u.dot(screen.v).abs() < 0.05 * a * b
}

// Graph paper and cross-hatching repeat in two directions too. It takes three things to make a
// mesh, since two kinds of dots mismatch just as it does: large square ones, which leave a mesh of
// paper, and the smallest crosses, whose arms don't meet.
fn is_mesh(gray: Picture, tile: Rect, mismatch: Mismatch, screen: Screen) -> Bool {
  require gray.channels == 1, is_tile(tile), is_within(screen.u, 12.6), is_within(screen.v, 12.6)
  claim never panics

  has_crossing_lines(mismatch, screen)
    and has_less_ink(gray, tile, 40)
    and not has_broken_lines(gray, tile, screen)
}

// Unless the lines cross squarely, one set of them may run along the diagonal of the steps that
// were found.
fn has_crossing_lines(mismatch: Mismatch, screen: Screen) -> Bool {
  require is_within(screen.u, 12.6), is_within(screen.v, 12.6)
  claim never panics

  (u, v, diagonal) = screen.halfway_shifts()
  has_lines_along(mismatch, u, v, diagonal)
    or has_lines_along(mismatch, u, diagonal, v)
    or has_lines_along(mismatch, v, diagonal, u)
}

// Half a step along one set of thin lines leaves that set matching. Moving on toward the point
// `between` the lines then spoils it, mostly in the first half of the way. Dots are fatter, so
// their mismatch grows evenly.
fn has_lines_along(mismatch: Mismatch, a: Vec2<F64>, b: Vec2<F64>, between: Vec2<F64>) -> Bool {
  require is_within(a, 12.7), is_within(b, 12.7), is_within(between, 12.7)
  claim never panics

  off_line = mismatch.at(between)
  [(a, b), (b, a)].all(((along, other)) => {
    // Opposite shifts match alike, and the way leads to the one that's `other` from here.
    end = if (between - along).cross(other).abs() < (between + along).cross(other).abs() {
      between
    } else {
      -between
    }

    on_line = mismatch.at(along)
    beside = mismatch.at((along + end).scale(0.5))

    // Round dots that nearly touch come just within both limits.
    is_marginal = on_line > 0.71 * off_line and beside - on_line < 0.66 * (off_line - on_line)
    on_line < 0.75 * off_line and beside - on_line > 0.6 * (off_line - on_line) and not is_marginal
  })
}

// Whether the lines have paper halfway from one crossing to the next. That's only in doubt for
// upright dots that are four pixels apart, each of which can be a cross of five.
fn has_broken_lines(gray: Picture, tile: Rect, screen: Screen) -> Bool {
  require gray.channels == 1, is_tile(tile)
  claim never panics

  if not is_upright_four(screen.u) or not is_upright_four(screen.v) { return false }

  // The total for each pixel of a repeat, over whole repeats.
  area = tile.within(gray.bounds())
  var totals = [0.0; 16]
  for y in area.top..area.bottom - area.height() % 4 {
    for x, tone in gray.run(y, area.left, area.right - area.width() % 4) {
      totals[4 * (y & 3) + (x & 3)] += F64(tone)
    }
  }

  // If the arms are as dark as the middle, this may pick an arm. NOTES.md gives that as a limit.
  var middle = 0
  for at in 1..16 {
    if totals[at] < totals[middle] { middle = at }
  }

  // These are half a repeat from the middle: across or down, and then both.
  (gap, hole) = (min(totals[middle ^ 2], totals[middle ^ 8]), totals[middle ^ 10])
  3.0 * (hole - gap) < hole - totals[middle]
}

fn is_upright_four(step: Vec2<F64>) -> Bool {
  (step.length() - 4.0).abs() < 0.03 and min(step.x.abs(), step.y.abs()) < 0.03
}

// Whether the tile's average is less than `percent` of the way from its paper to its ink.
pub fn has_less_ink(gray: Picture, tile: Rect, percent: Int) -> Bool {
  require gray.channels == 1, is_tile(tile), 0 <= percent <= 100
  claim never panics

  area = tile.within(gray.bounds())
  var darkest = 255, lightest = 0, total = 0
  for y in area.top..area.bottom {
    invariant 0 <= darkest <= 255
      and 0 <= lightest <= 255
      and 0 <= total <= 255 * tile_size * (y - area.top)

    for x, tone in gray.run(y, area.left, area.right) {
      invariant 0 <= darkest <= 255
        and 0 <= lightest <= 255
        and 0 <= total <= 255 * (tile_size * (y - area.top) + x)

      (darkest, lightest, total) = (min(darkest, tone), max(lightest, tone), total + tone)
    }
  }

  100 * total > (percent * darkest + (100 - percent) * lightest) * area.width() * area.height()
}

// Whether two pits lie more than 30 degrees out of line.
fn is_across(a: Pit, b: Pit) -> Bool {
  a.shift.cross(b.shift).abs() > 0.5 * a.shift.length() * b.shift.length()
}

// Fits the screen to all the pits that lie on it, by least squares. A pit that's five dots away
// gives the spacing five times as precisely.
fn refined(rough: Screen, pits: [Pit]) -> Screen? {
  var by_u = Vec2<F64>.zero(), by_v = Vec2<F64>.zero()
  var uu = 0.0, uv = 0.0, vv = 0.0
  for pit in pits {
    exact = rough.steps_in(pit.shift)
    steps = vec2(exact.x.round(), exact.y.round())
    if (exact - steps).length() > 0.25 { continue }
    by_u += pit.shift.scale(steps.x)
    by_v += pit.shift.scale(steps.y)
    uu += steps.x * steps.x
    uv += steps.x * steps.y
    vv += steps.y * steps.y
  }

  inverse = 1.0 / (uu * vv - uv * uv)
  Screen.from_steps(
    (by_u.scale(vv) - by_v.scale(uv)).scale(inverse),
    (by_v.scale(uu) - by_u.scale(uv)).scale(inverse),
  )
}
