// Finds a page's photographs from the survey's readings, which may arrive a few at a time.
import cores
import ./cells { Thresholds }
import ./drift { without_drift }
import ./mask { Mask, is_among }
import ./outline { Outline, add_outlines, has_start, start_pixels, would_add_outlines }
import ./photograph { Photograph, Region }
import ./picture { Rect }
import ./reading { Reading, Tile }
import ./scan { Scan }
import ./screen { Screen }
import ./shifts { margin, tile_size }
import ./survey { read_middle }

// Readings are tried by rank, and each that isn't in an outline yet may start one. The outlines are
// always those that this would give for all the readings so far, in whatever order they came.
pub type Search {
  thresholds: Thresholds? = none,  // which a page without readings never needs
  readings: List<Reading> = [],    // by rank
  leads: List<Reading> = [],       // the one that led to each outline
  outlines: List<Outline> = [],
}

pub fn Search.new() -> Search { Search {} }

// Returns false if the outlines are sure to be as they were.
pub fn Search.add(edit self, scan: Scan, more: [Reading]) -> Bool {
  if more.is_empty() { return false }
  thresholds = @thresholds else Thresholds.of(scan)
  @thresholds = thresholds

  had_readings = not @readings.is_empty()
  @readings.extend(more)
  @readings.sort_by(reading => reading.rank())
  if had_readings and not more.any(reading => @is_changed_by(scan, thresholds, reading)) {
    return false
  }

  @leads.clear()
  @outlines.clear()

  // The tiles along a photograph's edges come last, and nearly all fail. So once one has, the
  // others are given a quick test on all cores.
  var has_starts: List<Bool?> = List.filled(@readings.size, none)
  var screened_outlines = 0
  for at, reading in @readings {
    if has_starts[at] == false or is_inside_any(reading, @outlines) { continue }
    add_outlines(scan, thresholds, reading, edit @outlines, (first, earlier, misses) => {
      likely_area(first, @readings, earlier, misses)
    })

    if @outlines.size > @leads.size {
      @leads.grow_to(@outlines.size, reading)
    } else if screened_outlines < @outlines.size {
      screen_edges(
        scan,
        @readings[at + 1..],
        @outlines,
        screened_outlines,
        edit has_starts[at + 1..],
      )
      screened_outlines = @outlines.size
    }
  }

  true
}

// Whether the reading would add an outline, if it were tried in its place by rank.
fn Search.is_changed_by(self, scan: Scan, thresholds: Thresholds, reading: Reading) -> Bool {
  before = @outlines[..@leads.partition_point(lead => lead.rank() < reading.rank())]
  would_add_outlines(scan, thresholds, reading, before, (first, earlier, misses) => {
    likely_area(first, @readings, earlier, misses)
  })
}

// Fills in `has_starts` for the readings that are in or beside an outline, from number `first_new`
// on.
fn screen_edges(
  scan: Scan,
  readings: [Reading],
  outlines: [Outline],
  first_new: Size,
  edit has_starts: [Bool?],
) {
  var edges = List<Int>()
  for at, reading in readings {
    if has_starts[at] is not none { continue }
    if is_inside_any(reading, outlines[first_new..]) {
      has_starts[at] = false
    } else if outlines[first_new..].any(outline => is_near_a_corner(outline, reading.tile)) {
      edges.push(at)
    }
  }

  // Tiles in one row share a piece.
  rows = edges.group_by(at => readings[at].tile.top / tile_size).values()
  answers = cores.map(rows, row => {
    var area = start_pixels(readings[row[0]], scan.bounds)
    for at in row { area = area.joined(start_pixels(readings[at], scan.bounds)) }
    gray = scan.read_gray(area)
    row.map(at => (at, has_start(gray, scan.bounds, readings[at], outlines)))
  })

  for (at, answer) in answers.flatten() { has_starts[at] = answer }
}

fn is_near_a_corner(outline: Outline, area: Rect) -> Bool {
  [area.left, area.right].any(x => [area.top, area.bottom].any(y => outline.is_near(x, y)))
}

// A coarse tile can't measure a screen that's finer than this many pixels.
const min_coarse_cell = 10

// Whether reading the tile would probably change the measurement of a photograph's screen.
pub fn Search.is_curious_about(self, tile: Tile, page: Rect) -> Bool {
  @outlines.any(outline => {
    (outline.cell_size >= min_coarse_cell or not tile.is_coarse)
      and is_near_a_corner(outline, tile.middle(page))
  })
}

// The outlines that are of photographs, once each has made way for the others.
fn Search.treated(self) -> List<Outline> {
  var treated = @outlines.filter(outline => outline.kind is :photograph)
  covers = List.filled_by(treated.size, at => {
    treated[at].cover_beside(treated[..at], treated[at + 1..])
  })

  for at, cover in take covers { treated[at].cover = cover }
  treated
}

// Returns a region for each of those.
pub fn Search.regions(self, scan: Scan) -> List<Region> {
  @treated().map(outline => {
    bounds = outline.cover.bounds() else panic("an outline covers nothing")
    area = bounds.scaled(outline.cell_size).within(scan.bounds)
    screen = measured_screen(scan, @readings, outline)
    Region { area, screen, tile: outline.first.tile, sighting: outline.first.sighting }
  })
}

// Returns them from the top of the page down, given the present `regions`.
pub fn Search.photographs(self, scan: Scan, regions: [Region]) -> List<Photograph> {
  var order = List.filled_by(regions.size, at => at), photographs = List<Photograph>()
  order.sort_by(at => (regions[at].area.top, regions[at].area.left))
  outlines = @treated()
  for at in order {
    photographs.push(Photograph(scan, regions[at], outlines[at], photographs))
  }

  photographs
}

// The rectangle around the tiles that have about the same screen, and lead up to this one.
// Lettering and shadows leave gaps, which it bridges if it has missed already, or would be very
// small.
fn likely_area(first: Reading, readings: [Reading], earlier: [Outline], misses: Size) -> Rect {
  // On a page of many small portraits, each leads up to all the others. But they're of a size.
  limit = if earlier.size < usual_photographs {
    none
  } else {
    size = earlier[earlier.size - 1].window()
    first.tile.grown(max(size.width(), size.height()) * (1 + 2 * misses) / 2)
  }

  spacing = first.screen.spacing()
  var tiles: List<Rect> = [first.tile.in_cells(tile_size)], window = tiles[0]
  for reading in readings {
    if (reading.screen.spacing() - spacing).abs() > 0.1 * spacing { continue }
    if limit?.overlaps(reading.tile) == false or is_inside_any(reading, earlier) { continue }
    tile = reading.tile.in_cells(tile_size)
    window = window.joined(tile)
    tiles.push(tile)
  }

  var alike = Mask.empty(window)
  for tile in tiles { alike.add_all(tile) }
  start = (first.tile.left / tile_size, first.tile.top / tile_size)
  bridged = alike.grown(misses)
  var group = bridged.parts_where(part => is_among(start, part))
  if group.size() < min_likely_tiles {
    group = bridged.grown().parts_where(part => is_among(start, part))
  }

  bounds = group.intersection(alike).bounds() else panic("no first tile")
  bounds.scaled(tile_size)
}

const min_likely_tiles = 100
const usual_photographs = 5

fn measured_screen(scan: Scan, readings: [Reading], outline: Outline) -> Screen {
  // Tiles that lie across a join measure a mixture of both screens.
  first = outline.first
  if outline.has_join {
    return without_drift(scan, first.screen, outline.dots.shrunk())
  }

  inside = readings.filter(reading => outline.has(reading)).sorted_by(each => each.blur)
  voted = first.screen.refined_by(inside.map(reading => reading.screen))

  cells = outline.clear.bounds() else panic("an outline has no dots")
  patch = cells.scaled(outline.cell_size).within(scan.bounds)
  if is_measured_well(patch, first, inside.first_items(inside.size.ceil_div(4))) { return voted }

  // A detail at the middle can skew it as much as an edge does, but then it's much less clear.
  middle = read_middle(scan, patch, first.source.is_coarse) else return voted
  if middle.blur < 2.0 * first.blur and outline.has(middle) {
    voted.refined_by([middle.screen])
  } else {
    voted
  }
}

// In a small patch, even the clearest tiles may be only quarters, or lie across an edge and so
// measure short. A large one has enough others to outvote those.
fn is_measured_well(patch: Rect, first: Reading, clearest: [Reading]) -> Bool {
  scale = if first.source.is_coarse { 2 } else { 1 }
  min(patch.width(), patch.height()) >= 4 * tile_size * scale or clearest.all(reading => {
    reading.tile.width() >= tile_size * scale and patch.contains(reading.tile.grown(margin * scale))
  })
}

fn is_inside_any(reading: Reading, outlines: [Outline]) -> Bool {
  outlines.any(outline => outline.has(reading))
}
