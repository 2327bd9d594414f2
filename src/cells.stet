// Divides a page into square cells of about one dot each, and says what's printed in each.
import cores
import ./kernel { Blend }
import ./mask { Mask }
import ./picture { Picture, Rect, is_on_a_page }
import ./scan { Scan }
import ./screen { Screen }
import ./strip { CellSize, Strip, max_across }

// `dotted` is dots of the screen in question. `printed` also has anything else: type, a line,
// another screen, or a part of a photograph that's too dark or too detailed to show its dots.
pub data Printing { printed: Mask, dotted: Mask }

// A cell's side in pixels. The filter reaches less far than this.
pub fn cell_size(screen: Screen) -> CellSize {
  claim never panics

  longest = max(screen.u.length(), screen.v.length())
  max(longest.round().to_int() else panic("a screen isn't finite"), 4)
}

// The row or column of cells of another size that's under the middle of this one.
pub fn under(cell: Int, size: Size, other_size: Size) -> Int {
  (cell * size + size / 2) / other_size
}

// A cell with nothing darker than `ink_below` is blank, and one with anything darker than
// `solid_below` is printed. In between, it's blank if it's flat, because paper can be that dark
// where it's yellowed or poorly lit.
pub data Thresholds { ink_below: Int, solid_below: Int }

// They go by the scan's own white and black, since old paper is seldom white, and ink fades.
pub fn Thresholds.of(scan: Scan) -> Thresholds {
  var counts = [0; 256]
  for part in cores.map(scan.bounds.bands(16 * sample_step), band => sample_tones(scan, band)) {
    for tone in 0..256 { counts[tone] += part[tone] }
  }

  white = 255 - tones_before(counts.reversed(), counts.sum().ceil_div(10))
  black = tones_before(counts, counts.sum().ceil_div(1000))
  Thresholds { ink_below: white * 4 / 5, solid_below: black + (white - black) * 2 / 5 }
}

// How many tones come before the one at which the count reaches `pixels`.
fn tones_before(counts: [Int], pixels: Int) -> Int {
  var tone = 0, seen = counts[0]
  while seen < pixels {
    tone += 1
    seen += counts[tone]
  }

  tone
}

// One row in this many is enough to tell white and black.
const sample_step = 16

// How many pixels have each tone.
fn sample_tones(scan: Scan, band: Rect) -> [Int; 256] {
  // Neighbors often have the same tone, and would wait for each other's count.
  var counts = [[0; 256]; 4]
  for y in band.top..band.bottom by sample_step {
    row = scan.read_gray(Rect { ..band, top: y, bottom: y + 1 })
    for x, tone in row.samples { counts[x & 3][Int(tone)] += 1 }
  }

  for tone in 0..256 {
    counts[0][tone] += counts[1][tone] + counts[2][tone] + counts[3][tone]
  }

  counts[0]
}

// Cells are classified in bands of about this many rows of pixels, each on any core.
const band_height = 64

// `window` is measured in cells from the page's corner.
pub fn classify(scan: Scan, thresholds: Thresholds, screen: Screen, window: Rect) -> Printing {
  size = cell_size(screen)
  bands = cores.map(window.bands(band_height.ceil_div(size)), band => {
    classify_piece(scan.read_gray(pixels_for(screen, band)), thresholds, screen, band)
  })

  var printing = Printing { printed: Mask.empty(window), dotted: Mask.empty(window) }
  for band in bands {
    printing.printed.add_rows(band.printed)
    printing.dotted.add_rows(band.dotted)
  }

  printing
}

// The pixels that it takes to classify the cells. No shift reaches as far as half a cell and two
// more.
pub fn pixels_for(screen: Screen, window: Rect) -> Rect {
  size = cell_size(screen)
  window.scaled(size).grown(size / 2 + 2)
}

// Like `classify`, on one core, for a piece that has the `pixels_for` the window.
//
// Copies that are moved half a step in opposite directions are a whole step apart, and
// interpolation has softened both alike.
pub fn classify_piece(
  gray: Picture,
  thresholds: Thresholds,
  screen: Screen,
  window: Rect,
) -> Printing {
  require gray.channels == 1, is_on_a_page(window), is_on_a_page(window.scaled(cell_size(screen)))
  require window.width() * cell_size(screen) <= max_across
  claim never panics

  size = cell_size(screen)
  (u, v) = (screen.u.scale(0.5), screen.v.scale(0.5))
  shifts = [Blend(u), Blend(-u), Blend(v), Blend(-v)]
  var strip = Strip(size, window.width() * size, shifts)
  var printed = Mask.empty(window), dotted = Mask.empty(window)
  for row in window.bands(1) {
    invariant strip.size == size and strip.width >= window.width() * size
    invariant printed.window == window and dotted.window == window

    strip.measure(gray, row.scaled(size))
    dotted.set_row(row.top, x => strip.is_dotted(x - row.left))
    printed.set_row(row.top, x => {
      darkest = strip.darkest(x - row.left)
      darkest < thresholds.ink_below
        and (darkest < thresholds.solid_below
          or strip.is_dotted(x - row.left)
          or not is_flat(gray, Rect { ..row, left: x, right: x + 1 }.scaled(size)))
    })
  }

  Printing { printed: printed.union(dotted), dotted }
}

// Whether its tones are within a sixth of the lightest, as the grain of paper is.
fn is_flat(gray: Picture, cell: Rect) -> Bool {
  require gray.channels == 1
  claim never panics

  area = cell.within(gray.bounds())
  var darkest = u8(255), lightest = u8(0)
  for y in area.top..area.bottom {
    for tone in gray.run(y, area.left, area.right) {
      (darkest, lightest) = (min(darkest, tone), max(lightest, tone))
    }
  }

  6 * Int(darkest) >= 5 * Int(lightest)
}
