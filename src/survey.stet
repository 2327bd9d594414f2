// Goes over a page tile by tile, and measures the screen wherever there are clear dots.
import cores
import vectors { Vec2, vec2 }
import ./evidence { Evidence }
import ./mismatch { Mismatch, Pit, max_shift }
import ./picture { Picture, Rect }
import ./scan { Scan }
import ./screen { Screen }
import ./shifts { margin, tile_size }

// The smaller `blur` is, the better the screen was measured.
pub data Reading { tile: Rect, screen: Screen, blur: F64 }

// A tile has to be clear to be measured, and a photograph only needs one such tile.
const max_blur = 0.4

// Returns the clearest readings first, but all fine screens before coarse ones. Halving the page,
// to look for coarse dots, can turn fine ones into a moire that looks like a screen of its own.
pub fn survey(scan: Scan) -> List<Reading> {
  bands = cores.map(List.filled_by(band_count(scan.bounds), at => at), band => {
    tiles = tiles_in_band(scan.bounds, band)
    view = View(scan, tiles)
    tiles.filter_map(tile => view.read(tile).map(reading => (tile.is_coarse, reading)))
  })

  found = bands.flatten().sorted_by(((is_coarse, reading)) => (is_coarse, reading.blur))
  found.map(((_, reading)) => reading)
}

// A coarse tile is one of the half-size page.
data Tile { is_coarse: Bool, row: Int, column: Int }

// A band is a row of coarse tiles, and the two rows of fine ones in the same place.
fn band_count(page: Rect) -> Int { page.height().ceil_div(2 * tile_size) }

fn tiles_in_band(page: Rect, band: Int) -> List<Tile> {
  var tiles = List<Tile>()
  for (is_coarse, row) in [(false, 2 * band), (false, 2 * band + 1), (true, band)] {
    sheet = if is_coarse { page.in_cells(2) } else { page }

    // A sliver would repeat only because it's mirrored at its edges.
    if min(sheet.width(), sheet.height()) <= max_shift or row * tile_size >= sheet.height() {
      continue
    }

    for column in 0..sheet.width().ceil_div(tile_size) {
      tiles.push(Tile { is_coarse, row, column })
    }
  }

  tiles
}

// Its pixels on the page, or on the half-size page. One that would stick out is moved back.
fn Tile.area(self, page: Rect) -> Rect {
  sheet = if @is_coarse { page.in_cells(2) } else { page }
  left = min(@column * tile_size, max(sheet.width() - tile_size, 0))
  top = min(@row * tile_size, max(sheet.height() - tile_size, 0))
  Rect { left, top, right: left + tile_size, bottom: top + tile_size }
}

// As much of the page as it takes to read some tiles.
type View { page: Rect, gray: Picture, half: Picture }

fn View.new(scan: Scan, tiles: [Tile]) -> View {
  var needed: Rect? = none
  for tile in tiles {
    area = tile.area(scan.bounds).grown(margin).scaled(if tile.is_coarse { 2 } else { 1 })
    needed = area.joined(needed else area)
  }

  // Halving takes whole pairs of pixels.
  pairs = (needed else Rect { left: 0, top: 0, right: 1, bottom: 1 }).in_cells(2)
  gray = scan.read_gray(pairs.scaled(2).within(scan.bounds))
  View { page: scan.bounds, half: halved(gray), gray }
}

fn View.read(self, tile: Tile) -> Reading? {
  if not tile.is_coarse { return read_tile_or_quarter(@gray, tile.area(@page)) }

  reading = try (try read_tile_or_quarter(@half, tile.area(@page))).doubled()
  if is_coarse_screen(reading.screen) { reading } else { none }
}

// At this size, a table of small type can repeat almost squarely, so "almost" isn't enough.
fn is_coarse_screen(screen: Screen) -> Bool {
  (a, b) = (screen.u.length(), screen.v.length())
  screen.spacing() > F64(max_shift - 1) and max(a, b) < 1.1 * min(a, b)
}

// An edge or a detail may spoil a tile that has dots, and still miss one of its quarters.
fn read_tile_or_quarter(gray: Picture, tile: Rect) -> Reading? {
  (whole, is_clear) = try read_tile(gray, tile)
  if is_clear { return whole }

  half = tile_size / 2
  for top in tile.top..tile.bottom by half {
    for left in tile.left..tile.right by half {
      quarter = Rect { left, top, right: left + half, bottom: top + half }
      if read_tile(gray, quarter) is some((reading, true)) { return reading }
    }
  }

  none
}

// Returns the screen that the tile's pits suggest, and whether the evidence for it is good enough.
fn read_tile(gray: Picture, tile: Rect) -> (Reading, Bool)? {
  mismatch = Mismatch(gray, tile)

  // Lines that are only a few pixels apart beat against the pixels, and seem to repeat both ways.
  if mismatch.roundness() < 0.3 { return none }

  pits = mismatch.pits()
  first = try pits.first()
  second = try pits.first_where(pit => is_across(first, pit))
  rough = try Screen.from_steps(first.shift, second.shift)
  if is_mesh(mismatch, rough) and is_mostly_paper(gray, tile) { return none }

  (a, b, c) = rough.halfway_shifts()
  evidence = Evidence {
    on_dots: (first.mismatch, second.mismatch),
    halfway: (mismatch.at(a), mismatch.at(b), mismatch.at(c)),
  }

  // The far pits count most in the measurement, and are the first that an edge pulls out of place.
  // Near an edge, interpolating can even take a pit below 0.
  blur = pits.sum(pit => pit.mismatch.abs()) / F64(pits.size) / evidence.least_halfway()
  reading = Reading { tile, screen: try refined(rough, pits), blur }
  (reading, evidence.repeats_both_ways(max_blur))
}

// Graph paper and cross-hatching repeat in two directions too. Half a step along one set of thin
// lines leaves that set matching, and a mere quarter step sideways then spoils it completely. Dots
// are fatter, so their mismatch grows gradually.
fn is_mesh(mismatch: Mismatch, screen: Screen) -> Bool {
  [(screen.u, screen.v), (screen.v, screen.u)].all(((along, across)) => {
    half_step = along.scale(0.5)
    on_line = mismatch.at(half_step)
    beside = mismatch.at(half_step + across.scale(0.25))
    between = mismatch.at(half_step + across.scale(0.5))
    on_line < 0.7 * between and beside - on_line > 0.75 * (between - on_line)
  })
}

// Large square dots leave a mesh too, but it's a mesh of paper.
fn is_mostly_paper(gray: Picture, tile: Rect) -> Bool {
  area = tile.within(gray.bounds())
  var darkest = 255, lightest = 0, total = 0
  for y in area.top..area.bottom {
    for tone in gray.run(y, area.left, area.right) {
      (darkest, lightest, total) = (min(darkest, tone), max(lightest, tone), total + tone)
    }
  }

  // The average is within 40% of the way from paper to ink.
  5 * total > (2 * darkest + 3 * lightest) * area.width() * area.height()
}

// Whether two pits lie more than 30 degrees out of line.
fn is_across(a: Pit, b: Pit) -> Bool {
  a.shift.cross(b.shift).abs() > 0.5 * a.shift.length() * b.shift.length()
}

// Fits the screen to all the pits that lie on it, by least squares. A pit that's five dots away
// gives the spacing five times as precisely.
fn refined(rough: Screen, pits: [Pit]) -> Screen? {
  var by_u = Vec2<F64>.zero(), by_v = Vec2<F64>.zero()
  var uu = 0.0, uv = 0.0, vv = 0.0
  for pit in pits {
    exact = rough.steps_in(pit.shift)
    steps = vec2(exact.x.round(), exact.y.round())
    if (exact - steps).length() > 0.25 { continue }
    by_u += pit.shift.scale(steps.x)
    by_v += pit.shift.scale(steps.y)
    uu += steps.x * steps.x
    uv += steps.x * steps.y
    vv += steps.y * steps.y
  }

  inverse = 1.0 / (uu * vv - uv * uv)
  Screen.from_steps(
    (by_u.scale(vv) - by_v.scale(uv)).scale(inverse),
    (by_v.scale(uu) - by_u.scale(uv)).scale(inverse),
  )
}

// Each pixel is the average of four. An odd last row or column counts twice.
fn halved(gray: Picture) -> Picture {
  require gray.left % 2 == 0, gray.top % 2 == 0

  area = gray.bounds().in_cells(2)
  var samples = List.filled(area.width() * area.height(), u8(0))
  for y in area.top..area.bottom {
    edit out = samples[area.index(area.left, y)..][..area.width()]
    halve_rows(gray.row(2 * y), gray.row(min(2 * y + 1, gray.bounds().bottom - 1)), edit out)
  }

  Picture.at(area, 1, samples)
}

simd fn halve_rows(upper: [u8], lower: [u8], edit out: [u8]) {
  require lower.size == upper.size, out.size == (upper.size + 1) / 2

  for x in 0..upper.size / 2 {
    out[x] = u8((u16(upper[2 * x]) + upper[2 * x + 1] + lower[2 * x] + lower[2 * x + 1] + 2) / 4)
  }

  if upper.size % 2 == 1 {
    out[out.size - 1] = u8((u16(upper[upper.size - 1]) + lower[upper.size - 1] + 1) / 2)
  }
}

fn Reading.doubled(self) -> Reading? {
  Reading { tile: @tile.scaled(2), screen: try @screen.scaled(2.0), blur: @blur }
}
