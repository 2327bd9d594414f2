// Goes over a page tile by tile, and measures the screen wherever there are clear dots.
import cores
import vectors { Vec2, vec2 }
import cpu/simd512
import ./evidence { Evidence, for_chains, for_dots }
import ./mismatch { Mismatch, Pit, max_shift }
import ./picture { Picture, Rect, is_page }
import ./scan { Scan }
import ./screen { Screen, is_within }
import ./shifts { is_tile, margin, tile_size }
import ./sighting { Sighting }

// The smaller `blur` is, the better the screen was measured. `source` is the tile that was read, of
// which `tile` has the pixels, or a quarter of them.
pub data Reading {
  tile: Rect,
  screen: Screen,
  blur: F64,
  sighting: Sighting,
  source: Tile = Tile { is_coarse: false, row: 0, column: 0 },
}

// A coarse tile is one of the half-size page.
pub data Tile { is_coarse: Bool, row: i32, column: i32 } where row >= 0 and column >= 0

// The clearest readings come first, but all fine screens before coarse ones. Halving the page, to
// look for coarse dots, can turn fine ones into a moire that looks like a screen of its own.
pub fn Reading.rank(self) -> (Bool, F64, i32, i32) {
  (@source.is_coarse, @blur, @source.row, @source.column)
}

// A band is a row of coarse tiles, and the two rows of fine ones in the same place.
pub const band_height = 2 * tile_size

// Reads every tile, and returns the readings by rank.
pub fn survey(scan: Scan) -> List<Reading> {
  claim never panics

  readings = cores.map(scan.bounds.bands(band_height), band => {
    read_tiles(scan, tiles_in(scan.bounds, band))
  })

  readings.flatten().sorted_by(reading => reading.rank())
}

// The tiles should be of one band.
pub fn read_tiles(scan: Scan, tiles: [Tile]) -> List<Reading> {
  claim never panics

  in_blocks(tiles).flat_map(block => {
    view = View(scan, block)
    block.filter_map(tile => view.read(tile))
  })
}

// Reads a tile that's centered on a patch. If that's unclear, or its shifted copies would come near
// the patch's edges, it reads a quarter of one.
pub fn read_middle(scan: Scan, patch: Rect, is_coarse: Bool) -> Reading? {
  require scan.bounds.contains(patch)
  claim never panics

  scale = if is_coarse { 2 } else { 1 }
  Rect { left, top, right, bottom } = patch.in_cells(scale)
  for side in [tile_size, tile_size / 2] {
    if min(right - left, bottom - top) < side + 3 * margin { continue }

    (x, y) = ((left + right - side) / 2, (top + bottom - side) / 2)
    tile = Rect { left: x, top: y, right: x + side, bottom: y + side }
    view = View.around(scan, tile.grown(margin).scaled(scale))
    if read_tile(if is_coarse { view.half } else { view.gray }, tile) is some(:clear(reading)) {
      return if is_coarse { reading.doubled() } else { reading }
    }
  }

  none
}

// Reads the part of a patch that's around a spot, for fine dots or else for coarse ones.
pub fn read_patch(scan: Scan, patch: Rect, spot: Rect) -> Reading? {
  require scan.bounds.contains(patch)

  reach = (tile_size + 3 * margin) / 2
  if read_middle(scan, spot.grown(reach).within(patch), false) is some(fine) { return fine }

  coarse = try read_middle(scan, spot.grown(2 * reach).within(patch), true)
  source = Tile { ..coarse.source, is_coarse: true }
  if is_coarse_screen(coarse.screen) { Reading { ..coarse, source } } else { none }
}

// A band is looked at this many pixels at a time, so that a wide one stays in the cache.
const block_width = 80 * tile_size

fn in_blocks(tiles: [Tile]) -> List<List<Tile>> {
  tiles
    .group_by(
      tile => Int(tile.column) * tile_size * (if tile.is_coarse { 2 } else { 1 }) / block_width
    )
    .values()
}

pub data Skim { readings: List<Reading>, unread: List<Tile> }

// Skimming tries one tile in this many, and then all that are within `skim_reach` columns of any
// dots.
const skim_step = 8
const skim_reach = 3

// Reads most of a band's dotted tiles, and few of the others.
pub fn skim(scan: Scan, band: Rect) -> Skim {
  require scan.bounds.contains(band)
  claim never panics

  parts = in_blocks(tiles_in(scan.bounds, band)).map(block => skim_block(scan, block))
  Skim {
    readings: parts.flat_map(part => part.readings),
    unread: parts.flat_map(part => part.unread),
  }
}

fn skim_block(scan: Scan, take unread: List<Tile>) -> Skim {
  var readings = List<Reading>()
  view = View(scan, unread)

  // Each row starts at another column, so that a narrow photograph isn't missed in all of them.
  var next =
    take_where(edit unread, tile => (Int(tile.column) + 3 * Int(tile.row)) % skim_step == 0)
  while not next.is_empty() {
    found = next.filter_map(tile => view.read(tile))
    readings.extend(found)
    next = take_where(edit unread, tile => found.any(each => is_in_reach(tile, each.source)))
  }

  Skim { readings, unread }
}

fn is_in_reach(a: Tile, b: Tile) -> Bool {
  a.is_coarse == b.is_coarse and (a.column - b.column).abs() <= skim_reach
}

fn take_where(edit tiles: List<Tile>, is_wanted: fn(Tile) -> Bool) -> List<Tile> {
  wanted = tiles.filter(is_wanted)
  tiles.retain(tile => not is_wanted(tile))
  wanted
}

fn tiles_in(page: Rect, band: Rect) -> List<Tile> {
  first = band.top / tile_size
  var tiles = List<Tile>()
  for (is_coarse, row) in [(false, first), (false, first + 1), (true, first / 2)] {
    sheet = if is_coarse { page.in_cells(2) } else { page }

    // A sliver would repeat only because it's mirrored at its edges.
    if min(sheet.width(), sheet.height()) <= max_shift or row * tile_size >= sheet.height() {
      continue
    }

    for column in 0..sheet.width().ceil_div(tile_size) {
      tiles.push(Tile { is_coarse, row: i32(row), column: i32(column) })
    }
  }

  tiles
}

// Its pixels on the page, or on the half-size page. One that would stick out is moved back.
fn Tile.area(self, page: Rect) -> Rect {
  sheet = if @is_coarse { page.in_cells(2) } else { page }
  left = min(Int(@column) * tile_size, max(sheet.width() - tile_size, 0))
  top = min(Int(@row) * tile_size, max(sheet.height() - tile_size, 0))
  Rect { left, top, right: left + tile_size, bottom: top + tile_size }
}

// Where a reading of this tile could have its center.
pub fn Tile.middle(self, page: Rect) -> Rect {
  Rect { left, top, right, bottom } = @area(page)
  inset = tile_size / 4
  middle = Rect {
    left: left + inset,
    top: top + inset,
    right: right - inset,
    bottom: bottom - inset,
  }

  middle.scaled(if @is_coarse { 2 } else { 1 })
}

// As much of the page as it takes to read some tiles.
type View { page: Rect, gray: Picture, half: Picture }
  claim @gray.channels == 1 and @half.channels == 1 and is_page(@page)

fn View.new(scan: Scan, tiles: [Tile]) -> View {
  claim never panics
  claim if succeeds { result.page == scan.bounds }

  var needed: Rect? = none
  for tile in tiles {
    invariant if needed is some(all) {
      all.is_near_page() and all.overlaps(scan.bounds) and not all.is_empty()
    }

    area = tile.area(scan.bounds).grown(margin).scaled(if tile.is_coarse { 2 } else { 1 })
    needed = area.joined(needed else area)
  }

  View.around(scan, needed else Rect { left: 0, top: 0, right: 1, bottom: 1 })
}

fn View.around(scan: Scan, needed: Rect) -> View {
  require needed.is_near_page(), needed.overlaps(scan.bounds), not needed.is_empty()
  claim never panics
  claim if succeeds { result.page == scan.bounds }

  // Halving takes whole pairs of pixels.
  gray = scan.read_gray(needed.in_cells(2).scaled(2).within(scan.bounds))
  View { page: scan.bounds, half: halved(gray), gray }
}

fn View.read(self, tile: Tile) -> Reading? {
  claim never panics

  found = try read_tile_or_quarter(
    if tile.is_coarse { @half } else { @gray },
    tile.area(@page),
    tile.is_coarse,
  )
  reading = Reading { ..found, source: tile }
  if not tile.is_coarse { return reading }

  coarse = try reading.doubled()
  if is_coarse_screen(coarse.screen) { coarse } else { none }
}

// At this size, a table of small type can repeat almost squarely, so "almost" isn't enough.
fn is_coarse_screen(screen: Screen) -> Bool {
  (a, b) = (screen.u.length(), screen.v.length())
  screen.spacing() > F64(max_shift - 1) and max(a, b) < 1.1 * min(a, b)
}

// An edge or a detail may spoil a tile that has dots, and still miss one of its quarters.
fn read_tile_or_quarter(gray: Picture, tile: Rect, is_coarse: Bool) -> Reading? {
  require gray.channels == 1, is_tile(tile), tile.width() == tile_size
  claim never panics
  claim if result is some(reading) { is_tile(reading.tile) }

  whole: Reading? = match read_tile(gray, tile) {
    some(:clear(reading)) if is_coarse and may_be_skewed(reading) => reading
    some(:clear(reading)) => return reading
    some(:unclear) => none

    // A small, dark patch's edges can outweigh its dots in every coarse tile.
    none => if is_coarse and not has_less_ink(gray, tile, 65) { none } else { return none }
  }

  half = tile_size / 2
  for top in tile.top..tile.bottom by half {
    for left in tile.left..tile.right by half {
      quarter = Rect { left, top, right: left + half, bottom: top + half }

      // On a narrow page, a quarter may have nothing but a mirror image.
      if not quarter.overlaps(gray.bounds()) { continue }
      if read_tile(gray, quarter) is some(:clear(reading)) and is_better(reading, whole) {
        return reading
      }
    }
  }

  whole
}

fn is_better(quarter: Reading, whole: Reading?) -> Bool {
  if whole is some(reading) { quarter.blur < 0.25 * reading.blur } else { true }
}

// A tile that's clear enough to count may still lie across an edge, which makes it measure short. A
// small patch of coarse dots has no other tiles to outvote it.
fn may_be_skewed(reading: Reading) -> Bool {
  reading.blur > 0.1 and 2.0 * reading.screen.spacing() > F64(max_shift - 1)
}

type Verdict = clear(Reading) | unclear

// Returns none unless the tile's pits suggest a screen.
fn read_tile(gray: Picture, tile: Rect) -> Verdict? {
  require gray.channels == 1, is_tile(tile)
  claim never panics
  claim if result is some(:clear(reading)) {
    reading.tile == tile and is_measured_in(Mismatch(gray, tile), reading.sighting)
  }

  mismatch = Mismatch(gray, tile)

  // Lines that are only a few pixels apart beat against the pixels, and seem to repeat both ways.
  // They aren't round, but nor are chains of oval dots.
  roundness = mismatch.roundness()
  if roundness < 0.1 { return none }

  pits = mismatch.pits()
  first = try pits.first()
  second = try pits.first_where(pit => is_across(first, pit))
  rough = try Screen.from_steps(first.shift, second.shift)

  // Large square dots leave a mesh too, but it's a mesh of paper.
  if is_mesh(mismatch, rough)
      and has_less_ink(gray, tile, 40)
      and not are_crosses(gray, tile, rough) {
    return none
  }

  (a, b, c) = rough.halfway_shifts()
  evidence = Evidence {
    on_dots: (first.mismatch, second.mismatch),
    halfway: (mismatch.at(a), mismatch.at(b), mismatch.at(c)),
  }

  screen = try refined(rough, pits)
  could_be_dots = roundness >= 0.3 and not could_be_dashes(gray, tile, screen)
  as_dots = if could_be_dots { Sighting.of(rough, evidence, for_dots) } else { none }
  sighting = match as_dots {
    some(seen) => seen
    none => {
      seen = Sighting.of(rough, evidence, for_chains) else return :unclear
      if could_be_chains(gray, tile, screen) { seen } else { return :unclear }
    }
  }

  // The far pits count most in the measurement, and are the first that an edge pulls out of place.
  // Near an edge, interpolating can even take a pit below 0.
  blur = pits.sum(pit => pit.mismatch.abs()) / F64(pits.size) / evidence.least_halfway()
  :clear(Reading { tile, screen, blur, sighting })
}

// Whether the steps are two of the pits, and the evidence is the mismatch there and halfway there.
spec fn is_measured_in(mismatch: Mismatch, sighting: Sighting) -> Bool {
  (steps, evidence) = (sighting.steps, sighting.evidence)
  (a, b, c) = steps.halfway_shifts()
  (any pit in mismatch.pits() {
    identical(pit, Pit { shift: steps.u, mismatch: evidence.on_dots.0 })
  })
    and (any pit in mismatch.pits() {
      identical(pit, Pit { shift: steps.v, mismatch: evidence.on_dots.1 })
    })
    and identical(evidence.halfway, (mismatch.at(a), mismatch.at(b), mismatch.at(c)))
}

// The pixel steps along slanting lines can repeat just as chains do, if the lines are fine or the
// scan is pure black and white. And a drawing has less ink than it takes to join dots.
fn could_be_chains(gray: Picture, tile: Rect, screen: Screen) -> Bool {
  require gray.channels == 1, is_tile(tile)
  claim never panics

  min(screen.u.length(), screen.v.length()) >= 5.5
    and is_square(screen)
    and not has_less_ink(gray, tile, 30)
    and has_grays(gray, tile)
}

// In pure black and white, fine lines break up into dashes. Those repeat in two directions, but
// hardly ever squarely, as a printer's screen does.
fn could_be_dashes(gray: Picture, tile: Rect, screen: Screen) -> Bool {
  require gray.channels == 1, is_tile(tile)
  claim never panics

  not is_square(screen) and not has_grays(gray, tile)
}

fn is_square(screen: Screen) -> Bool {
  (a, b) = (screen.u.length(), screen.v.length())
  max(a, b) < 1.05 * min(a, b) and screen.u.dot(screen.v).abs() < 0.05 * a * b
}

fn has_grays(gray: Picture, tile: Rect) -> Bool {
  claim never panics

  area = tile.within(gray.bounds())
  for y in area.top..area.bottom {
    if gray.run(y, area.left, area.right).any(tone => 0 < tone < 255) { return true }
  }

  false
}

// Graph paper and cross-hatching repeat in two directions too. Unless the lines cross squarely, one
// set of them may run along the diagonal of the steps that were found.
fn is_mesh(mismatch: Mismatch, screen: Screen) -> Bool {
  require is_within(screen.u, 12.6), is_within(screen.v, 12.6)
  claim never panics

  (u, v, diagonal) = screen.halfway_shifts()
  has_lines_along(mismatch, u, v, diagonal)
    or has_lines_along(mismatch, u, diagonal, v)
    or has_lines_along(mismatch, v, diagonal, u)
}

// Half a step along one set of thin lines leaves that set matching. Moving on toward the point
// `between` the lines then spoils it, mostly in the first half of the way. Dots are fatter, so
// their mismatch grows evenly.
fn has_lines_along(mismatch: Mismatch, a: Vec2<F64>, b: Vec2<F64>, between: Vec2<F64>) -> Bool {
  require is_within(a, 12.7), is_within(b, 12.7), is_within(between, 12.7)
  claim never panics

  off_line = mismatch.at(between)
  [(a, b), (b, a)].all(((along, other)) => {
    // Opposite shifts match alike, and the way leads to the one that's `other` from here.
    end = if (between - along).cross(other).abs() < (between + along).cross(other).abs() {
      between
    } else {
      -between
    }

    on_line = mismatch.at(along)
    beside = mismatch.at((along + end).scale(0.5))

    // Round dots that nearly touch come just within both limits.
    is_marginal = on_line > 0.71 * off_line and beside - on_line < 0.66 * (off_line - on_line)
    on_line < 0.75 * off_line and beside - on_line > 0.6 * (off_line - on_line) and not is_marginal
  })
}

// Upright dots that are four pixels apart can each be a cross of five, which mismatches just as a
// mesh does. But there's paper between their arms.
fn are_crosses(gray: Picture, tile: Rect, screen: Screen) -> Bool {
  require gray.channels == 1, is_tile(tile)
  claim never panics

  if not is_upright_four(screen.u) or not is_upright_four(screen.v) { return false }

  // The total for each pixel of a repeat, over whole repeats.
  area = tile.within(gray.bounds())
  var totals = [0.0; 16]
  for y in area.top..area.bottom - area.height() % 4 {
    for x, tone in gray.run(y, area.left, area.right - area.width() % 4) {
      totals[4 * (y & 3) + (x & 3)] += F64(tone)
    }
  }

  var middle = 0
  for at in 1..16 {
    if totals[at] < totals[middle] { middle = at }
  }

  (gap, hole) = (min(totals[middle ^ 2], totals[middle ^ 8]), totals[middle ^ 10])
  3.0 * (hole - gap) < hole - totals[middle]
}

fn is_upright_four(step: Vec2<F64>) -> Bool {
  (step.length() - 4.0).abs() < 0.03 and min(step.x.abs(), step.y.abs()) < 0.03
}

// Whether the tile's average is less than `percent` of the way from its paper to its ink.
fn has_less_ink(gray: Picture, tile: Rect, percent: Int) -> Bool {
  require gray.channels == 1, is_tile(tile), 0 <= percent <= 100
  claim never panics

  area = tile.within(gray.bounds())
  var darkest = 255, lightest = 0, total = 0
  for y in area.top..area.bottom {
    invariant 0 <= darkest <= 255
      and 0 <= lightest <= 255
      and 0 <= total <= 255 * tile_size * (y - area.top)

    for x, tone in gray.run(y, area.left, area.right) {
      invariant 0 <= darkest <= 255
        and 0 <= lightest <= 255
        and 0 <= total <= 255 * (tile_size * (y - area.top) + x)

      (darkest, lightest, total) = (min(darkest, tone), max(lightest, tone), total + tone)
    }
  }

  100 * total > (percent * darkest + (100 - percent) * lightest) * area.width() * area.height()
}

// Whether two pits lie more than 30 degrees out of line.
fn is_across(a: Pit, b: Pit) -> Bool {
  a.shift.cross(b.shift).abs() > 0.5 * a.shift.length() * b.shift.length()
}

// Fits the screen to all the pits that lie on it, by least squares. A pit that's five dots away
// gives the spacing five times as precisely.
fn refined(rough: Screen, pits: [Pit]) -> Screen? {
  var by_u = Vec2<F64>.zero(), by_v = Vec2<F64>.zero()
  var uu = 0.0, uv = 0.0, vv = 0.0
  for pit in pits {
    exact = rough.steps_in(pit.shift)
    steps = vec2(exact.x.round(), exact.y.round())
    if (exact - steps).length() > 0.25 { continue }
    by_u += pit.shift.scale(steps.x)
    by_v += pit.shift.scale(steps.y)
    uu += steps.x * steps.x
    uv += steps.x * steps.y
    vv += steps.y * steps.y
  }

  inverse = 1.0 / (uu * vv - uv * uv)
  Screen.from_steps(
    (by_u.scale(vv) - by_v.scale(uv)).scale(inverse),
    (by_v.scale(uu) - by_u.scale(uv)).scale(inverse),
  )
}

// Each pixel is the average of four. An odd last row or column counts twice.
fn halved(gray: Picture) -> Picture {
  require gray.channels == 1, gray.left % 2 == 0, gray.top % 2 == 0
  claim never panics
  claim result.channels == 1 and result.bounds() == gray.bounds().in_cells(2)

  area = gray.bounds().in_cells(2)
  var samples = List.filled(area.width() * area.height(), u8(0))
  for y in area.top..area.bottom {
    edit out = samples[area.index(area.left, y)..][..area.width()]
    halve_rows(gray.row(2 * y), gray.row(min(2 * y + 1, gray.bounds().bottom - 1)), edit out)
  }

  Picture.at(area, 1, samples)
}

simd fn halve_rows(upper: [u8], lower: [u8], edit out: [u8]) {
  require lower.size == upper.size, out.size == (upper.size + 1) / 2

  simd512.enable()
  for x in 0..upper.size / 2 {
    out[x] = u8((u16(upper[2 * x]) + upper[2 * x + 1] + lower[2 * x] + lower[2 * x + 1] + 2) / 4)
  }

  if upper.size % 2 == 1 {
    out[out.size - 1] = u8((u16(upper[upper.size - 1]) + lower[upper.size - 1] + 1) / 2)
  }
}

fn Reading.doubled(self) -> Reading? {
  Reading { ..self, tile: @tile.scaled(2), screen: try @screen.scaled(2.0) }
}
