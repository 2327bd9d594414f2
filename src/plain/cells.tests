// Divides a page into square cells of about one dot each, and says what's printed in each.
import parallel
import ../evidence { Evidence, Limits }
import ./excerpt { Excerpt }
import ./kernel { Kernel }
import ../picture { Picture, Rect }
import ../screen { Screen }

// `dotted` is dots of the screen in question. `inked` is anything else that's printed: type, a
// line, another screen, or a part of a photograph that's too dark or too detailed to show its dots.
pub type Content = blank | dotted | inked

// One cell is little to go by, so the rule is looser than for a tile, and callers ignore strays.
const max_blur = 0.6

// A cell's side in pixels. The filter reaches less far than this.
pub fn cell_size(screen: Screen) -> Size {
  longest = max(screen.u.length(), screen.v.length())
  max(longest.round().to_int() else panic("a screen isn't finite"), 4)
}

// The row or column of cells of another size that's under the middle of this one.
pub fn under(cell: Int, size: Size, other_size: Size) -> Int {
  (cell * size + size / 2) / other_size
}

// A cell with nothing darker than `ink_below` is blank, and one with anything darker than
// `solid_below` is inked. In between, it's blank if it's flat.
pub data Thresholds { ink_below: Int, solid_below: Int }

// They go by the scan's own white and black, since old paper is seldom white, and ink fades.
pub fn thresholds_of(gray: Picture) -> Thresholds {
  var tones = List<u8>()
  for y in 0..gray.height by 16 { tones.extend(gray.row(y)) }
  tones.sort()

  white = Int(tones[tones.size - tones.size.ceil_div(10)])
  black = Int(tones[tones.size.ceil_div(1000) - 1])
  Thresholds { ink_below: white * 4 / 5, solid_below: black + (white - black) * 2 / 5 }
}

// Returns the contents of `window` row by row. It's measured in cells from the page's corner.
pub fn classify(
  gray: Picture,
  thresholds: Thresholds,
  screen: Screen,
  window: Rect,
) -> List<Content> {
  size = cell_size(screen)
  shifts = [screen.u, -screen.u, screen.v, -screen.v].map(step => Kernel.shifted(step.scale(0.5)))
  rows = parallel.filled_by(window.height(), y => {
    strip = Rect { ..window, top: window.top + y, bottom: window.top + y + 1 }
    classify_strip(gray, thresholds, shifts, strip.scaled(size))
  })

  rows.flat_map(row => row)
}

// The strip is one cell high. Copies that are moved half a step in opposite directions are a whole
// step apart, and interpolation has softened both alike.
fn classify_strip(
  gray: Picture,
  thresholds: Thresholds,
  shifts: [Kernel],
  strip: Rect,
) -> List<Content> {
  margin = shifts.map(shift => shift.margin()).max() else panic("no shifts")
  source = Excerpt(gray, 0, strip, margin)
  here = source.without_margin()
  copies = shifts.map(shift => shift.apply(source))
  [ahead, behind, left, right] = copies[..] else panic("there are four shifts")

  along_u = mismatches(ahead, behind, strip)
  along_v = mismatches(left, right, strip)
  half_u = mismatches(here, ahead, strip)
  half_v = mismatches(here, left, strip)
  diagonal = mismatches(ahead, left, strip)
  darkest = darkest_tones(here, strip)

  // Oval dots may have joined in chains, but in the smallest cells those can't be told from lines.
  min_balance = if strip.height() >= 5 { 0.1 } else { 0.2 }
  List.filled_by(darkest.size, x => {
    evidence = Evidence {
      on_dots: (along_u[x], along_v[x]),
      halfway: (half_u[x], half_v[x], diagonal[x]),
    }

    left_edge = strip.left + x * strip.height()
    cell = Rect { ..strip, left: left_edge, right: left_edge + strip.height() }
    if evidence.repeats_both_ways(Limits { max_blur, min_balance }) {
      Content.dotted
    } else if darkest[x] >= thresholds.ink_below {
      Content.blank
    } else if darkest[x] >= thresholds.solid_below and is_flat(gray, cell.within(gray.bounds())) {
      Content.blank
    } else {
      Content.inked
    }
  })
}

fn is_flat(gray: Picture, cell: Rect) -> Bool {
  var tones = List<u8>()
  for y in cell.top..cell.bottom { tones.extend(gray.row(y)[cell.left..cell.right]) }
  lightest = tones.max() else panic("a cell is empty")
  tones.all(tone => 6 * Int(tone) >= 5 * Int(lightest))
}

// The mean squared difference between two copies of a strip, for each of its cells.
fn mismatches(a: [i16], b: [i16], strip: Rect) -> List<F64> {
  size = strip.height()
  var columns = List.filled(strip.width(), i32(0))
  for y in 0..size {
    (row_a, row_b) =
      (a[y * a.size / size..][..columns.size], b[y * b.size / size..][..columns.size])
    for x in 0..columns.size {
      difference = i32(row_a[x] -% row_b[x])
      columns[x] = columns[x] +% difference * difference
    }
  }

  columns.chunks(size).map(cell => F64(cell.sum(column => Int(column))) / F64(size * size))
}

fn darkest_tones(tones: [i16], strip: Rect) -> List<i16> {
  size = strip.height()
  var columns = List.filled(strip.width(), i16(255))
  for y in 0..size {
    row = tones[y * tones.size / size..][..columns.size]
    for x in 0..columns.size { columns[x] = min(columns[x], row[x]) }
  }

  columns.chunks(size).map(cell => cell.min() else panic("a cell is empty"))
}
