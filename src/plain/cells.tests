// Divides a page into square cells of about one dot each, and says what's printed in each.
import parallel
import ../evidence { Evidence, Limits }
import ./excerpt { Excerpt }
import ./kernel { Kernel }
import ../picture { Picture, Rect }
import ../screen { Screen }

// `dotted` is dots of the screen in question. `inked` is anything else that's printed: type, a
// line, another screen, or a part of a photograph that's too dark or too detailed to show its dots.
pub type Content = blank | dotted | inked

// One cell is little to go by, so the rule is looser than for a tile, and callers ignore strays.
const max_blur = 0.6

// A cell's side in pixels. The filter reaches less far than this.
pub fn cell_size(screen: Screen) -> Size {
  longest = max(screen.u.length(), screen.v.length())
  max(longest.round().to_int() else panic("a screen isn't finite"), 4)
}

// The tone below which a pixel counts as ink. It goes by the page's lighter pixels, since old paper
// is seldom white.
pub fn ink_threshold(gray: Picture) -> Int {
  var counts = [0; 256]
  for y in 0..gray.height by 16 {
    for tone in gray.row(y) { counts[Int(tone)] += 1 }
  }

  var paper = 255, lighter = counts[255]
  lightest_tenth = counts.sum().ceil_div(10)
  while lighter < lightest_tenth {
    paper -= 1
    lighter += counts[paper]
  }

  paper * 4 / 5
}

// Returns the contents of `window` row by row. It's measured in cells from the page's corner.
pub fn classify(gray: Picture, ink_below: Int, screen: Screen, window: Rect) -> List<Content> {
  size = cell_size(screen)
  shifts = [screen.u, -screen.u, screen.v, -screen.v].map(step => Kernel.shifted(step.scale(0.5)))
  rows = parallel.filled_by(window.height(), y => {
    strip = Rect { ..window, top: window.top + y, bottom: window.top + y + 1 }
    classify_strip(gray, ink_below, shifts, strip.scaled(size))
  })

  rows.flat_map(row => row)
}

// The strip is one cell high. Copies that are moved half a step in opposite directions are a whole
// step apart, and interpolation has softened both alike.
fn classify_strip(gray: Picture, ink_below: Int, shifts: [Kernel], strip: Rect) -> List<Content> {
  margin = shifts.map(shift => shift.margin()).max() else panic("no shifts")
  source = Excerpt(gray, 0, strip, margin)
  here = source.without_margin()
  copies = shifts.map(shift => shift.apply(source))
  [ahead, behind, left, right] = copies[..] else panic("there are four shifts")

  along_u = mismatches(ahead, behind, strip)
  along_v = mismatches(left, right, strip)
  half_u = mismatches(here, ahead, strip)
  half_v = mismatches(here, left, strip)
  diagonal = mismatches(ahead, left, strip)
  darkest = darkest_tones(here, strip)

  // Oval dots may have joined in chains, but in the smallest cells those can't be told from lines.
  min_balance = if strip.height() >= 5 { 0.1 } else { 0.2 }
  List.filled_by(darkest.size, x => {
    evidence = Evidence {
      on_dots: (along_u[x], along_v[x]),
      halfway: (half_u[x], half_v[x], diagonal[x]),
    }

    if evidence.repeats_both_ways(Limits { max_blur, min_balance }) {
      Content.dotted
    } else if darkest[x] < ink_below {
      Content.inked
    } else {
      Content.blank
    }
  })
}

// The mean squared difference between two copies of a strip, for each of its cells.
fn mismatches(a: [i16], b: [i16], strip: Rect) -> List<F64> {
  size = strip.height()
  var columns = List.filled(strip.width(), i32(0))
  for y in 0..size {
    (row_a, row_b) =
      (a[y * a.size / size..][..columns.size], b[y * b.size / size..][..columns.size])
    for x in 0..columns.size {
      difference = i32(row_a[x] -% row_b[x])
      columns[x] = columns[x] +% difference * difference
    }
  }

  columns.chunks(size).map(cell => F64(cell.sum(column => Int(column))) / F64(size * size))
}

fn darkest_tones(tones: [i16], strip: Rect) -> List<i16> {
  size = strip.height()
  var columns = List.filled(strip.width(), i16(255))
  for y in 0..size {
    row = tones[y * tones.size / size..][..columns.size]
    for x in 0..columns.size { columns[x] = min(columns[x], row[x]) }
  }

  columns.chunks(size).map(cell => cell.min() else panic("a cell is empty"))
}
