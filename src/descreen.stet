// Finds a page's photographs, from what the survey has read.
import ./cells
import ./mask { Mask, is_among }
import ./outline { Outline, find_outline }
import ./photograph { Photograph, Region }
import ./picture { Rect }
import ./scan { Scan }
import ./screen { Screen }
import ./shifts { tile_size }
import ./survey { Reading, survey }

// Returns them from the top of the page down.
pub fn find_photographs(scan: Scan) -> List<Photograph> {
  readings = survey(scan)
  ink_below = cells.ink_threshold(scan)

  var outlines = List<Outline>(), regions = List<Region>()
  for reading in readings {
    if outlines.any(outline => is_inside(reading, outline)) { continue }
    outline = find_outline(scan, ink_below, reading, outlines, () => {
      likely_area(reading, readings, outlines)
    }) else continue

    bounds = outline.cover.bounds() else panic("an outline covers nothing")
    area = bounds.scaled(outline.cell_size).within(scan.bounds)
    regions.push(Region { area, screen: measured_screen(reading, readings, outline) })
    outlines.push(outline)
  }

  for i in 0..outlines.size { outlines[i].make_way_for(outlines[i + 1..]) }

  var order = List.filled_by(regions.size, at => at), photographs = List<Photograph>()
  order.sort_by(at => (regions[at].area.top, regions[at].area.left))
  for at in order {
    photographs.push(Photograph(scan, regions[at], outlines[at], photographs))
  }

  photographs
}

// The rectangle around the tiles that have about the same screen, and lead up to this one.
fn likely_area(first: Reading, readings: [Reading], earlier: [Outline]) -> Rect {
  spacing = first.screen.spacing()
  var tiles = List<Rect>(), window = first.tile.in_cells(tile_size)
  for reading in readings {
    if (reading.screen.spacing() - spacing).abs() > 0.1 * spacing { continue }
    if earlier.any(outline => is_inside(reading, outline)) { continue }
    tile = reading.tile.in_cells(tile_size)
    window = window.joined(tile)
    tiles.push(tile)
  }

  var alike = Mask.empty(window)
  for tile in tiles { alike.add_all(tile) }
  start = (first.tile.left / tile_size, first.tile.top / tile_size)
  bounds = alike.parts_where(part => is_among(start, part)).bounds() else panic("no first tile")
  bounds.scaled(tile_size)
}

fn measured_screen(first: Reading, readings: [Reading], outline: Outline) -> Screen {
  inside = readings.filter(reading => is_inside(reading, outline))
  first.screen.refined_by(inside.sorted_by(reading => reading.blur).map(reading => reading.screen))
}

fn is_inside(reading: Reading, outline: Outline) -> Bool {
  Rect { left, top, right, bottom } = reading.tile
  outline.has_dots_near((left + right) / 2, (top + bottom) / 2)
}
