// The plain version of the whole job, which the tests compare the tuned one with.
//
// This folder has all of the program's rules for what to smooth and how, written a second time with
// none of the tuning. Change it only when the answers are meant to change, and don't have it share
// code with what it checks.
import ./cells
import ./excerpt { Excerpt }
import ./kernel { Kernel }
import ./lettering { restore_lettering }
import ./outline { Outline, find_outlines }
import ../picture { Picture, Rect }
import ../screen { Screen }
import ./survey { Reading, read_middle, survey }
import ./waves { without_drift }

// `area` is the rectangle around a photograph, in pixels.
pub data Region { area: Rect, screen: Screen }

data Photograph { region: Region, outline: Outline }

// Returns the regions that were treated, from the top of the page down.
pub fn descreen(edit page: Picture) -> List<Region> {
  gray = if page.channels == 1 { copy page } else { to_gray(page) }
  var regions = List<Region>()
  for photograph in find_photographs(gray) {
    page.paste(photograph.region.area, smoothed(page, gray, photograph))
    regions.push(photograph.region)
  }

  regions
}

fn to_gray(page: Picture) -> Picture {
  samples = page.samples.chunks(3).map(rgb => u8((Int(rgb[0]) + 2 * Int(rgb[1]) + rgb[2] + 2) / 4))
  Picture { width: page.width, height: page.height, channels: 1, samples }
}

fn find_photographs(gray: Picture) -> List<Photograph> {
  readings = survey(gray)
  thresholds = cells.thresholds_of(gray)

  var outlines = List<Outline>(), photographs = List<Photograph>()
  for reading in readings {
    outlines.append(find_outlines(gray, thresholds, reading, outlines))
  }

  outlines.retain(outline => not outline.is_type)
  for i, outline in outlines {
    cover = outline.cover_beside(outlines[..i], outlines[i + 1..])
    bounds = cover.bounds() else panic("an outline covers nothing")
    area = bounds.scaled(outline.cell_size).within(gray.bounds())
    region = Region { area, screen: measured_screen(gray, readings, outline) }
    photographs.push(Photograph { region, outline: Outline { ..outline, cover } })
  }

  photographs.sort_by(found => (found.region.area.top, found.region.area.left))
  photographs
}

fn measured_screen(gray: Picture, readings: [Reading], outline: Outline) -> Screen {
  first = outline.first
  if outline.has_join {
    return without_drift(gray, first.screen, outline.dots.crowded(9))
  }

  inside = readings.filter(reading => outline.has(reading)).sorted_by(each => each.blur)
  voted = first.screen.refined_by(inside.map(reading => reading.screen))

  // A small patch is measured at its middle, unless the clearest quarter of its readings are of
  // whole tiles that are well inside it, or the middle is twice as blurry as its first reading.
  dots = outline.clear.bounds() else panic("an outline has no dots")
  patch = dots.scaled(outline.cell_size).within(gray.bounds())
  (side, margin) = if first.is_coarse { (128, 16) } else { (64, 8) }
  if patch.width() >= 4 * side and patch.height() >= 4 * side { return voted }

  for voter in inside.first_items(inside.size.ceil_div(4)) {
    if voter.tile.width() >= side and patch.contains(voter.tile.grown(margin)) { continue }
    middle = read_middle(gray, patch, first.is_coarse) else break
    if middle.blur < 2.0 * first.blur and outline.has(middle) {
      return voted.refined_by([middle.screen])
    }
  }

  voted
}

// Rows are filtered in bands of this many, each on any core.
const band_height = 32

// Returns the new samples of the photograph's rectangle. Those outside its outline are unchanged.
fn smoothed(page: Picture, gray: Picture, photograph: Photograph) -> List<u8> {
  area = photograph.region.area
  kernel = Kernel.one_repeat(photograph.region.screen)
  stride = area.width() * page.channels

  var patch = List.filled(stride * area.height(), u8(0))
  patch.parallel_chunks(stride * band_height, (start, edit out) => {
    top = area.top + start / stride
    smooth_band(
      page,
      kernel,
      photograph.outline,
      Rect { ..area, top, bottom: top + out.size / stride },
      edit out,
    )
  })

  restore_lettering(page, gray, photograph.outline, area, edit patch)
  patch
}

fn smooth_band(page: Picture, kernel: Kernel, outline: Outline, band: Rect, edit out: [u8]) {
  stride = band.width() * page.channels
  for y in 0..band.height() {
    out[y * stride..][..stride].copy_from(
      page.row(band.top + y)[band.left * page.channels..][..stride]
    )
  }

  runs = outline.runs_in(band)
  for channel in 0..page.channels {
    source = Excerpt(page, channel, band, kernel.margin())
    tones = kernel.apply(source)
    for run in runs {
      x = run.left - band.left
      for y in run.top - band.top..run.bottom - band.top {
        first = y * stride + x * page.channels + channel
        narrow(tones[y * source.width + x..][..run.width()], page.channels, edit out[first..])
      }
    }
  }
}

// A kernel's weights add up to one, so each tone fits in a byte.
fn narrow(tones: [i16], step: Int, edit out: [u8]) {
  if step == 1 {
    edit adjacent = out[..tones.size]
    for x in 0..tones.size { adjacent[x] = u8(tones[x]) }
  } else {
    for x in 0..tones.size { out[x * step] = u8(tones[x]) }
  }
}
