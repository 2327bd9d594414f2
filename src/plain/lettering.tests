// Keeps lettering sharp where it's printed over an even tint, as in a shaded box.
//
// In a photograph, there's no telling a letter from a detail that's made of dots. But a tint has
// one tone, so whatever strays from that tone is lettering, unless it's printed in the same dots.
import ./mask { Cell, Mask }
import ./outline { Outline }
import ../picture { Picture, Rect }
import ./subjects { subjects_among }

// A smoothed tint stays within this many levels of its tone.
const evenness = 12

// Where the smoothed page is this far from the tint's tone, the scan's own pixels are used in full.
const sure_stroke = 40

// A moire can stray from the tone as well, but not by this much. Sharpening it would shift the
// tone.
const solid_stroke = 64

// A tint's edge disturbs this many of the outermost cells that are covered.
const edge_cells = 4

// `patch` is the smoothed version of `area`. Nothing changes unless the outline is of an even tint.
// `gray` is the page before any of it was smoothed.
pub fn restore_lettering(
  scan: Picture,
  gray: Picture,
  outline: Outline,
  area: Rect,
  edit patch: [u8],
) {
  tones = tint_tones(outline, area, scan.channels, patch) else return

  // The tint's own edges aren't lettering, so only what its dots surround counts, and what's well
  // inside them, since a rule can join lettering to an edge.
  window = outline.cover.window
  undotted = Mask(window, (x, y) => not outline.clear.has(x, y))
  inner = outline.cover.crowded(9)
  var core = copy outline.cover
  for _ in 0..edge_cells { core = core.crowded(9) }
  enclosed = undotted.parts_where(part => inner.count_in(part) == part.size)
  strokes = enclosed.union(undotted.intersection(core)).parts_where(part => {
    part.any(cell => has_stroke(pixels_of(cell, outline, area), tones, area, patch))
  })

  tint = if tones.size == 1 {
    Int(tones[0])
  } else {
    (Int(tones[0]) + 2 * Int(tones[1]) + tones[2]) / 4
  }

  subjects = subjects_among(
    gray,
    outline.first.screen,
    strokes.grown().grown().intersection(inner),
    F64(tint),
  )

  var marked = List<Rect>()
  strokes.grown()
    .without(subjects)
    .each_cell((x, y) => marked.push(pixels_of((x, y), outline, area)))
  soft = copy patch
  for cell in marked { restore_cell(scan, cell, tones, area, edit patch) }
  for channel in 0..scan.channels { keep_tone(scan, area, marked, channel, soft, edit patch) }
}

// If the region's tone has moved by over a level, the marked cells are made lighter or darker. That
// stops once it's within three quarters of a level, or all that sharpening moved it is undone.
fn keep_tone(
  scan: Picture,
  area: Rect,
  marked: [Rect],
  channel: Int,
  soft: [u8],
  edit patch: [u8],
) {
  var moved = 0, by_sharpening = 0, places = List<Int>()
  for y in area.top..area.bottom {
    for x in area.left..area.right {
      at = area.index(x, y) * scan.channels + channel
      moved += Int(patch[at]) - scan.row(y)[x * scan.channels + channel]
      by_sharpening += Int(patch[at]) - soft[at]
    }
  }

  pixels = area.width() * area.height()
  if moved.abs() <= pixels { return }

  for cell in marked {
    for y in cell.top..cell.bottom {
      for x in cell.left..cell.right { places.push(area.index(x, y) * scan.channels + channel) }
    }
  }

  way = moved.sign()
  while way * moved > 3 * pixels / 4 and way * by_sharpening > 0 {
    for at in places { patch[at] = u8((patch[at] - way).clamp(0, 255)) }
    moved -= way * places.size
    by_sharpening -= way * places.size
  }
}

fn pixels_of(cell: Cell, outline: Outline, area: Rect) -> Rect {
  (x, y) = cell
  Rect { left: x, top: y, right: x + 1, bottom: y + 1 }.scaled(outline.cell_size).within(area)
}

fn has_stroke(cell: Rect, tones: [u8], area: Rect, patch: [u8]) -> Bool {
  for y in cell.top..cell.bottom {
    row = patch[area.index(cell.left, y) * tones.size..][..cell.width() * tones.size]
    for at, sample in row {
      if (Int(sample) - tones[at % tones.size]).abs() >= solid_stroke { return true }
    }
  }

  false
}

// Returns the tint's tone in each channel, or none if its dotted parts aren't even.
fn tint_tones(outline: Outline, area: Rect, channels: Int, patch: [u8]) -> List<u8>? {
  size = outline.cell_size
  var centers = List<Int>()
  outline.clear.crowded(9).each_cell((x, y) => {
    centers.push(area.index(x * size + size / 2, y * size + size / 2))
  })

  if centers.is_empty() { return none }

  var tones = List<u8>()
  for channel in 0..channels {
    samples = centers.map(center => patch[center * channels + channel])
    tone = u8(samples.sum(sample => Int(sample)) / samples.size)
    strays = samples.count(sample => (Int(sample) - tone).abs() > evenness)
    if 50 * strays > samples.size { return none }
    tones.push(tone)
  }

  tones
}

fn restore_cell(scan: Picture, cell: Rect, tones: [u8], area: Rect, edit patch: [u8]) {
  for y in cell.top..cell.bottom {
    row = scan.row(y)
    for x in cell.left..cell.right {
      for channel, tone in tones {
        edit sample = patch[area.index(x, y) * tones.size + channel]
        sample = restored(row[x * tones.size + channel], sample, tone)
      }
    }
  }
}

// Close to a stroke, the scan's own pixels take over from the tint. A dot there can't be told from
// the stroke, so the paper beside it has to stay as well, or the tone would move.
fn restored(scanned: u8, smooth: u8, tint: u8) -> u8 {
  departure = (Int(smooth) - tint).abs()
  if departure <= evenness / 2 { return smooth }

  range = sure_stroke - evenness
  share = (departure - evenness).clamp(0, range)
  u8((Int(scanned) * share + Int(tint) * (range - share) + range / 2) / range)
}
