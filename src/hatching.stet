// Tells hatching in solid ink from a photograph's detail, though both may have its screen's waves.
//
// Dots grow outward from their middles, and show nothing that's thinner than they're apart. So a
// thin line has ink where they would get it last, and none on either side.
import ./mask { Mask, size_of }
import ./scan { Scan }
import ./screen { Screen }
import ./sites { Site, measure_sites }
import ./totals { Term, square_totals, term_for }

// Each cell is judged together with those that are this near.
const reach = 6

// Cells that are in step with the hatching could all miss its lines, so those that are this near
// are measured too.
const measured_margin = 2

// A line is followed for up to five steps from a dot, which stays within this many cells.
const pixel_margin = 7

// Those of the `doubtful` cells where black or white lines have over `min_share` of the dots'
// contrast. A scrap that's mostly near such cells goes with them.
pub fn hatched_cells(scan: Scan, screen: Screen, doubtful: Mask, min_share: F64) -> Mask {
  measured = doubtful.grown(measured_margin)
  window = (measured.bounds() else return measured).grown(reach)
  var black = List.filled(window.width() * window.height(), Term(0)), white = copy black
  scored = measure_sites(scan, screen, measured, pixel_margin, site => {
    (site.cell, scores_at(site, min_share))
  })

  for ((x, y), scores) in scored {
    (black[window.index(x, y)], white[window.index(x, y)]) = scores
  }

  totals = [black, white].map(scores => square_totals(scores, window.width(), reach))
  var lined = copy doubtful
  lined.retain_in(window, (x, y) => totals.any(each => each[window.index(x, y)] > 0))

  near = lined.grown(reach)
  lined.union(doubtful.without(lined).parts_where(part => 2 * near.count_in(part) > size_of(part)))
}

// The scores for black lines and for white ones, which are to the holes as black ones are to dots.
fn scores_at(site: Site, min_share: F64) -> (Term, Term) {
  dot = site.dot()
  for_black = score(min_share, (a, b) => site.tone_from(dot, a, b))
  (for_black, score(min_share, (a, b) => -site.tone_from(dot, a + 0.5, b + 0.5)))
}

// How far the lines at one dot exceed their share. `tone` takes so many steps from that dot, so a
// hole is at 0.5, 0.5, and the gap between two dots is at 0.5, 0.
fn score(min_share: F64, tone: fn(F64, F64) -> F64) -> Term {
  lines = lines_along(tone) + lines_along((x, y) => tone(y, x))
  dots = (tone(0.5, 0.5) - tone(0.0, 0.0)).abs()
  term_for(((lines - min_share * dots) / 2.0).round())
}

// The contrast of the lines that run more or less the way of x.
fn lines_along(tone: fn(F64, F64) -> F64) -> F64 {
  // Any line that crosses a hole makes it darker than the gaps on both sides. No detail does that.
  over_hole = max(flanks(tone, 0.5, 0.5, 0.0, 0.5) - tone(0.5, 0.5), 0.0)

  // One that misses the holes is in step with the dots.
  2.0 * over_hole
    + along_row(tone, 0.0)
    + (along_row(tone, -0.25) + along_row(tone, 0.25)) / 2.0
    + (along_slant(tone, -1.0) + along_slant(tone, 1.0))
}

// The contrast of a line that follows the row of dots, `y` steps from it.
fn along_row(tone: fn(F64, F64) -> F64, y: F64) -> F64 {
  // Oval dots join in chains, but then so do those of the next rows.
  var beside = flanks(tone, 0.5, y, 0.0, 1.0), line = tone(0.5, y)
  if beside <= line { return 0.0 }

  // The gaps between the rows are open, except where other lines cross.
  beside = min(
    beside,
    if y == 0.0 {
      near = max(flanks(tone, 0.0, y, 0.0, 0.5), flanks(tone, 1.0, y, 0.0, 0.5))
      min(near, max(flanks(tone, -1.0, y, 0.0, 0.5), flanks(tone, 2.0, y, 0.0, 0.5)))
    } else {
      flanks(tone, 0.5, y, 0.0, 0.5)
    },
  )

  for x in [-2.5, -1.5, -0.5, 1.5, 2.5, 3.5] {
    if beside > line { line = max(line, tone(x, y)) }
  }

  max(beside - line, 0.0)
}

// The contrast of a line that slants from gap to gap.
fn along_slant(tone: fn(F64, F64) -> F64, slope: F64) -> F64 {
  var beside = min(slant_flanks(tone, slope, 0.0), flanks(tone, 0.5, 0.0, 0.25, -0.25 * slope))
  var line = tone(0.5, 0.0)
  for x in [-2.0, -1.5, -1.0, -0.5, 0.5, 1.0, 1.5, 2.0] {
    if beside <= line { return 0.0 }
    line = max(line, tone(0.5 + x, slope * x))
  }

  // The squares of a check touch at thin corners too, but those are farther apart.
  next = max(slant_flanks(tone, slope, -0.5), slant_flanks(tone, slope, 0.5))
  after = min(slant_flanks(tone, slope, -1.0), slant_flanks(tone, slope, 1.0))
  max(min(beside, max(next, after)) - line, 0.0)
}

fn slant_flanks(tone: fn(F64, F64) -> F64, slope: F64, x: F64) -> F64 {
  flanks(tone, 0.5 + x, slope * x, 0.5, -0.5 * slope)
}

// The darker of the tones on the two sides of a point.
fn flanks(tone: fn(F64, F64) -> F64, x: F64, y: F64, dx: F64, dy: F64) -> F64 {
  min(tone(x - dx, y - dy), tone(x + dx, y + dy))
}
