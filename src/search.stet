// Finds a page's photographs from the survey's readings, which may arrive a few at a time.
import ./cells
import ./mask { Mask, is_among }
import ./outline { Outline, find_outline }
import ./photograph { Photograph, Region }
import ./picture { Rect }
import ./scan { Scan }
import ./screen { Screen }
import ./shifts { tile_size }
import ./survey { Reading, Tile }

// Readings are tried by rank, and each that isn't in an outline yet may start one. The outlines are
// always those that this would give for all the readings so far, in whatever order they came.
pub type Search {
  ink_below: Int? = none,        // which a page without readings never needs
  readings: List<Reading> = [],  // by rank
  firsts: List<Reading> = [],    // the one that started each outline
  outlines: List<Outline> = [],
}

pub fn Search.new() -> Search { Search {} }

// Returns false if the outlines are sure to be as they were.
pub fn Search.add(edit self, scan: Scan, more: [Reading]) -> Bool {
  if more.is_empty() { return false }
  ink_below = @ink_below else cells.ink_threshold(scan)
  @ink_below = ink_below

  had_readings = not @readings.is_empty()
  @readings.extend(more)
  @readings.sort_by(reading => reading.rank())
  if had_readings and more.all(reading => @start_outline(scan, ink_below, reading) is none) {
    return false
  }

  @firsts.clear()
  @outlines.clear()
  for reading in @readings {
    @outlines.push(@start_outline(scan, ink_below, reading) else continue)
    @firsts.push(reading)
  }

  true
}

fn Search.start_outline(self, scan: Scan, ink_below: Int, reading: Reading) -> Outline? {
  earlier = @outlines[..@firsts.partition_point(first => first.rank() < reading.rank())]
  if earlier.any(outline => is_inside(reading, outline)) { return none }
  find_outline(scan, ink_below, reading, earlier, () => likely_area(reading, @readings, earlier))
}

// A coarse tile can't measure a screen that's finer than this many pixels.
const min_coarse_cell = 10

// Whether reading the tile would probably change the measurement of a photograph's screen.
pub fn Search.is_curious_about(self, tile: Tile, page: Rect) -> Bool {
  Rect { left, top, right, bottom } = tile.middle(page)
  @outlines.any(outline => {
    (outline.cell_size >= min_coarse_cell or not tile.is_coarse)
      and [(left, top), (right, top), (left, bottom), (right, bottom)].any(
        ((x, y)) => outline.has_dots_near(x, y)
      )
  })
}

// Returns a region for each outline.
pub fn Search.regions(self, page: Rect) -> List<Region> {
  List.filled_by(@outlines.size, at => {
    outline = @outlines[at]
    bounds = outline.cover.bounds() else panic("an outline covers nothing")
    area = bounds.scaled(outline.cell_size).within(page)
    Region { area, screen: measured_screen(@firsts[at], @readings, outline) }
  })
}

// Returns them from the top of the page down, given the present `regions`.
pub fn Search.photographs(self, scan: Scan, regions: [Region]) -> List<Photograph> {
  var order = List.filled_by(regions.size, at => at), photographs = List<Photograph>()
  order.sort_by(at => (regions[at].area.top, regions[at].area.left))
  for at in order {
    var outline = copy @outlines[at]
    outline.make_way_for(@outlines[at + 1..])
    photographs.push(Photograph(scan, regions[at], outline, photographs))
  }

  photographs
}

// The rectangle around the tiles that have about the same screen, and lead up to this one.
fn likely_area(first: Reading, readings: [Reading], earlier: [Outline]) -> Rect {
  spacing = first.screen.spacing()
  var tiles = List<Rect>(), window = first.tile.in_cells(tile_size)
  for reading in readings {
    if (reading.screen.spacing() - spacing).abs() > 0.1 * spacing { continue }
    if earlier.any(outline => is_inside(reading, outline)) { continue }
    tile = reading.tile.in_cells(tile_size)
    window = window.joined(tile)
    tiles.push(tile)
  }

  var alike = Mask.empty(window)
  for tile in tiles { alike.add_all(tile) }
  start = (first.tile.left / tile_size, first.tile.top / tile_size)
  bounds = alike.parts_where(part => is_among(start, part)).bounds() else panic("no first tile")
  bounds.scaled(tile_size)
}

fn measured_screen(first: Reading, readings: [Reading], outline: Outline) -> Screen {
  inside = readings.filter(reading => is_inside(reading, outline))
  first.screen.refined_by(inside.sorted_by(reading => reading.blur).map(reading => reading.screen))
}

fn is_inside(reading: Reading, outline: Outline) -> Bool {
  Rect { left, top, right, bottom } = reading.tile
  outline.has_dots_near((left + right) / 2, (top + bottom) / 2)
}
