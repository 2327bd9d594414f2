// The whole job for one page: find the photographs, and smooth them.
import ./cells
import ./filter { Filter }
import ./kernel { Kernel }
import ./lettering { restore_lettering }
import ./mask { Mask, is_among }
import ./outline { Outline, find_outline }
import ./picture { Picture, Rect }
import ./screen { Screen }
import ./shifts { tile_size }
import ./survey { Reading, survey }

// `area` is the rectangle around a photograph, in pixels.
pub data Region { area: Rect, screen: Screen }

data Photograph { region: Region, outline: Outline }

// Returns the regions that were treated, from the top of the page down.
pub fn descreen(edit page: Picture) -> List<Region> {
  // Pixels outside the listed regions are copied exactly.
  claim page.is_same_outside(old page, result.map(region => region.area))

  photographs = if page.channels == 1 {
    find_photographs(page)
  } else {
    find_photographs(page.to_gray())
  }

  var regions = List<Region>()
  for photograph in photographs {
    invariant page.is_same_outside(old page, regions.map(region => region.area))

    page.paste(photograph.region.area, smoothed(page, photograph))
    regions.push(photograph.region)
  }

  regions
}

fn find_photographs(gray: Picture) -> List<Photograph> {
  readings = survey(gray)
  ink_below = cells.ink_threshold(gray)

  var outlines = List<Outline>(), regions = List<Region>()
  for reading in readings {
    if outlines.any(outline => is_inside(reading, outline)) { continue }
    outline = find_outline(gray, ink_below, reading, outlines, () => {
      likely_area(reading, readings, outlines)
    }) else continue

    bounds = outline.cover.bounds() else panic("an outline covers nothing")
    area = bounds.scaled(outline.cell_size).within(gray.bounds())
    regions.push(Region { area, screen: measured_screen(reading, readings, outline) })
    outlines.push(outline)
  }

  for i in 0..outlines.size { outlines[i].make_way_for(outlines[i + 1..]) }

  var photographs = List<Photograph>()
  for i, outline in take outlines { photographs.push(Photograph { region: regions[i], outline }) }
  photographs.sort_by(found => (found.region.area.top, found.region.area.left))
  photographs
}

// The rectangle around the tiles that have about the same screen, and lead up to this one.
fn likely_area(first: Reading, readings: [Reading], earlier: [Outline]) -> Rect {
  spacing = first.screen.spacing()
  var tiles = List<Rect>(), window = first.tile.in_cells(tile_size)
  for reading in readings {
    if (reading.screen.spacing() - spacing).abs() > 0.1 * spacing { continue }
    if earlier.any(outline => is_inside(reading, outline)) { continue }
    tile = reading.tile.in_cells(tile_size)
    window = window.joined(tile)
    tiles.push(tile)
  }

  var alike = Mask.empty(window)
  for tile in tiles { alike.add_all(tile) }
  start = (first.tile.left / tile_size, first.tile.top / tile_size)
  bounds = alike.parts_where(part => is_among(start, part)).bounds() else panic("no first tile")
  bounds.scaled(tile_size)
}

fn measured_screen(first: Reading, readings: [Reading], outline: Outline) -> Screen {
  inside = readings.filter(reading => is_inside(reading, outline))
  first.screen.refined_by(inside.sorted_by(reading => reading.blur).map(reading => reading.screen))
}

fn is_inside(reading: Reading, outline: Outline) -> Bool {
  Rect { left, top, right, bottom } = reading.tile
  outline.has_dots_near((left + right) / 2, (top + bottom) / 2)
}

// Rows are filtered in bands of this many, each on any core.
const band_height = 64

// Returns the new samples of the photograph's rectangle. Those outside its outline are unchanged.
fn smoothed(page: Picture, photograph: Photograph) -> List<u8> {
  area = photograph.region.area
  filter = Filter(Kernel.one_repeat(photograph.region.screen), page.channels)
  stride = area.width() * page.channels

  var patch = List.filled(stride * area.height(), u8(0))
  patch.parallel_chunks(stride * band_height, (start, edit out) => {
    top = area.top + start / stride
    smooth_band(
      page,
      filter,
      photograph.outline,
      Rect { ..area, top, bottom: top + out.size / stride },
      edit out,
    )
  })

  restore_lettering(page, photograph.outline, area, edit patch)
  patch
}

fn smooth_band(page: Picture, filter: Filter, outline: Outline, band: Rect, edit out: [u8]) {
  stride = band.width() * page.channels
  for y in 0..band.height() {
    out[y * stride..][..stride].copy_from(
      page.row(band.top + y)[band.left * page.channels..][..stride]
    )
  }

  tones = filter.apply(page, band)
  for run in outline.runs_in(band) {
    for y in run.top..run.bottom {
      (start, end) = (band.index(run.left, y), band.index(run.right, y))
      out[start * page.channels..end * page.channels].copy_from(
        tones[start * page.channels..end * page.channels]
      )
    }
  }
}
