// Goes over a page tile by tile, and measures the screen wherever there are clear dots.
import cores
import cpu/simd512
import ./dots { has_less_ink, read_tile }
import ./mismatch { max_shift }
import ./picture { Picture, Rect, is_page }
import ./reading { Reading, Tile }
import ./scan { Scan }
import ./screen { Screen }
import ./shifts { is_tile, margin, tile_size }

// A band is a row of coarse tiles, and the two rows of fine ones in the same place.
pub const band_height = 2 * tile_size

// Reads every tile, and returns the readings by rank.
pub fn survey(scan: Scan) -> List<Reading> {
  claim never panics

  readings = cores.map(scan.bounds.bands(band_height), band => {
    read_tiles(scan, tiles_in(scan.bounds, band))
  })

  readings.flatten().sorted_by(reading => reading.rank())
}

// The tiles should be of one band.
pub fn read_tiles(scan: Scan, tiles: [Tile]) -> List<Reading> {
  claim never panics

  in_blocks(tiles).flat_map(block => {
    view = View(scan, block)
    block.filter_map(tile => view.read(tile))
  })
}

// Reads a tile that's centered on a patch. If that's unclear, or its shifted copies would come near
// the patch's edges, it reads a quarter of one.
pub fn read_middle(scan: Scan, patch: Rect, is_coarse: Bool) -> Reading? {
  require scan.bounds.contains(patch)
  claim never panics

  scale = if is_coarse { 2 } else { 1 }
  Rect { left, top, right, bottom } = patch.in_cells(scale)
  for side in [tile_size, tile_size / 2] {
    if min(right - left, bottom - top) < side + 3 * margin { continue }

    (x, y) = ((left + right - side) / 2, (top + bottom - side) / 2)
    tile = Rect { left: x, top: y, right: x + side, bottom: y + side }
    view = View.around(scan, tile.grown(margin).scaled(scale))
    if read_tile(if is_coarse { view.half } else { view.gray }, tile) is some(:clear(reading)) {
      return if is_coarse { reading.doubled() } else { reading }
    }
  }

  none
}

// Reads the part of a patch that's around a spot, for fine dots or else for coarse ones.
pub fn read_patch(scan: Scan, patch: Rect, spot: Rect) -> Reading? {
  require scan.bounds.contains(patch)

  reach = (tile_size + 3 * margin) / 2
  if read_middle(scan, spot.grown(reach).within(patch), false) is some(fine) { return fine }

  coarse = try read_middle(scan, spot.grown(2 * reach).within(patch), true)
  source = Tile { ..coarse.source, is_coarse: true }
  if is_coarse_screen(coarse.screen) { Reading { ..coarse, source } } else { none }
}

// A band is looked at this many pixels at a time, so that a wide one stays in the cache.
const block_width = 80 * tile_size

fn in_blocks(tiles: [Tile]) -> List<List<Tile>> {
  tiles
    .group_by(
      tile => Int(tile.column) * tile_size * (if tile.is_coarse { 2 } else { 1 }) / block_width
    )
    .values()
}

pub data Skim { readings: List<Reading>, unread: List<Tile> }

// Skimming tries one tile in this many, and then all that are within `skim_reach` columns of any
// dots.
const skim_step = 8
const skim_reach = 3

// Reads most of a band's dotted tiles, and few of the others.
pub fn skim(scan: Scan, band: Rect) -> Skim {
  require scan.bounds.contains(band)
  claim never panics

  parts = in_blocks(tiles_in(scan.bounds, band)).map(block => skim_block(scan, block))
  Skim {
    readings: parts.flat_map(part => part.readings),
    unread: parts.flat_map(part => part.unread),
  }
}

fn skim_block(scan: Scan, take unread: List<Tile>) -> Skim {
  var readings = List<Reading>()
  view = View(scan, unread)

  // Each row starts at another column, so that a narrow photograph isn't missed in all of them.
  var next =
    take_where(edit unread, tile => (Int(tile.column) + 3 * Int(tile.row)) % skim_step == 0)
  while not next.is_empty() {
    found = next.filter_map(tile => view.read(tile))
    readings.extend(found)
    next = take_where(edit unread, tile => found.any(each => is_in_reach(tile, each.source)))
  }

  Skim { readings, unread }
}

fn is_in_reach(a: Tile, b: Tile) -> Bool {
  a.is_coarse == b.is_coarse and (a.column - b.column).abs() <= skim_reach
}

fn take_where(edit tiles: List<Tile>, is_wanted: fn(Tile) -> Bool) -> List<Tile> {
  wanted = tiles.filter(is_wanted)
  tiles.retain(tile => not is_wanted(tile))
  wanted
}

fn tiles_in(page: Rect, band: Rect) -> List<Tile> {
  first = band.top / tile_size
  var tiles = List<Tile>()
  for (is_coarse, row) in [(false, first), (false, first + 1), (true, first / 2)] {
    sheet = if is_coarse { page.in_cells(2) } else { page }

    // A sliver would repeat only because it's mirrored at its edges.
    if min(sheet.width(), sheet.height()) <= max_shift or row * tile_size >= sheet.height() {
      continue
    }

    for column in 0..sheet.width().ceil_div(tile_size) {
      tiles.push(Tile { is_coarse, row: i32(row), column: i32(column) })
    }
  }

  tiles
}

// As much of the page as it takes to read some tiles.
type View { page: Rect, gray: Picture, half: Picture }
  claim @gray.channels == 1 and @half.channels == 1 and is_page(@page)

fn View.new(scan: Scan, tiles: [Tile]) -> View {
  claim never panics
  claim if succeeds { result.page == scan.bounds }

  var needed: Rect? = none
  for tile in tiles {
    invariant if needed is some(all) {
      all.is_near_page() and all.overlaps(scan.bounds) and not all.is_empty()
    }

    area = tile.area(scan.bounds).grown(margin).scaled(if tile.is_coarse { 2 } else { 1 })
    needed = area.joined(needed else area)
  }

  View.around(scan, needed else Rect { left: 0, top: 0, right: 1, bottom: 1 })
}

fn View.around(scan: Scan, needed: Rect) -> View {
  require needed.is_near_page(), needed.overlaps(scan.bounds), not needed.is_empty()
  claim never panics
  claim if succeeds { result.page == scan.bounds }

  // Halving takes whole pairs of pixels.
  gray = scan.read_gray(needed.in_cells(2).scaled(2).within(scan.bounds))
  View { page: scan.bounds, half: halved(gray), gray }
}

fn View.read(self, tile: Tile) -> Reading? {
  claim never panics

  found = try read_tile_or_quarter(
    if tile.is_coarse { @half } else { @gray },
    tile.area(@page),
    tile.is_coarse,
  )
  reading = Reading { ..found, source: tile }
  if not tile.is_coarse { return reading }

  coarse = try reading.doubled()
  if is_coarse_screen(coarse.screen) { coarse } else { none }
}

// At this size, a table of small type can repeat almost squarely, so "almost" isn't enough.
fn is_coarse_screen(screen: Screen) -> Bool {
  (a, b) = (screen.u.length(), screen.v.length())
  screen.spacing() > F64(max_shift - 1) and max(a, b) < 1.1 * min(a, b)
}

// An edge or a detail may spoil a tile that has dots, and still miss one of its quarters.
fn read_tile_or_quarter(gray: Picture, tile: Rect, is_coarse: Bool) -> Reading? {
  require gray.channels == 1, is_tile(tile), tile.width() == tile_size
  claim never panics
  claim if result is some(reading) { is_tile(reading.tile) }

  whole: Reading? = match read_tile(gray, tile) {
    some(:clear(reading)) if is_coarse and may_be_skewed(reading) => reading
    some(:clear(reading)) => return reading
    some(:unclear) => none

    // A small, dark patch's edges can outweigh its dots in every coarse tile.
    none => if is_coarse and not has_less_ink(gray, tile, 65) { none } else { return none }
  }

  half = tile_size / 2
  for top in tile.top..tile.bottom by half {
    for left in tile.left..tile.right by half {
      quarter = Rect { left, top, right: left + half, bottom: top + half }

      // On a narrow page, a quarter may have nothing but a mirror image.
      if not quarter.overlaps(gray.bounds()) { continue }
      if read_tile(gray, quarter) is some(:clear(reading)) and is_better(reading, whole) {
        return reading
      }
    }
  }

  whole
}

fn is_better(quarter: Reading, whole: Reading?) -> Bool {
  if whole is some(reading) { quarter.blur < 0.25 * reading.blur } else { true }
}

// A tile that's clear enough to count may still lie across an edge, which makes it measure short. A
// small patch of coarse dots has no other tiles to outvote it.
fn may_be_skewed(reading: Reading) -> Bool {
  reading.blur > 0.1 and 2.0 * reading.screen.spacing() > F64(max_shift - 1)
}

// Each pixel is the average of four. An odd last row or column counts twice.
fn halved(gray: Picture) -> Picture {
  require gray.channels == 1, gray.left % 2 == 0, gray.top % 2 == 0
  claim never panics
  claim result.channels == 1 and result.bounds() == gray.bounds().in_cells(2)

  area = gray.bounds().in_cells(2)
  var samples = List.filled(area.width() * area.height(), u8(0))
  for y in area.top..area.bottom {
    edit out = samples[area.index(area.left, y)..][..area.width()]
    halve_rows(gray.row(2 * y), gray.row(min(2 * y + 1, gray.bounds().bottom - 1)), edit out)
  }

  Picture.at(area, 1, samples)
}

simd fn halve_rows(upper: [u8], lower: [u8], edit out: [u8]) {
  require lower.size == upper.size, out.size == (upper.size + 1) / 2

  simd512.enable()
  for x in 0..upper.size / 2 {
    out[x] = u8((u16(upper[2 * x]) + upper[2 * x + 1] + lower[2 * x] + lower[2 * x + 1] + 2) / 4)
  }

  if upper.size % 2 == 1 {
    out[out.size - 1] = u8((u16(upper[upper.size - 1]) + lower[upper.size - 1] + 1) / 2)
  }
}
