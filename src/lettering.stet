// Keeps lettering sharp where it's printed over an even tint, as in a shaded box.
//
// In a photograph, there's no telling a letter from a detail that's made of dots. But a tint has
// one tone, so whatever strays from that tone is lettering, unless it's printed in the same dots.
import cores
import ./contents { Disturbed }
import ./mask { Mask, Run, size_of }
import ./outline { Outline }
import ./picture { Picture, Rect }
import ./scan { Scan }
import ./subjects { subjects_among }

// A smoothed tint stays within this many levels of its tone.
const evenness = 12

// Where the smoothed page is this far from the tint's tone, the scan's own pixels are used in full.
const sure_stroke = 40
const share_range = sure_stroke - evenness

// A moire can stray from the tone as well, but not by this much. Sharpening it would shift the
// tone.
const solid_stroke = 64

// A tint's edge disturbs this many of the outermost cells that are covered.
const edge_cells = 4

// `tones` has the tint's tone in each channel, and `marks` has the cells to make sharp again.
// `lifts` has the levels that are then added to those cells in each channel, which are seldom any.
pub type Lettering { tones: List<u8>, cell_size: Size, marks: Mask, lifts: [Int; 3] = [0; 3] }

// The tint is looked at in bands of about this many rows of pixels, each on any core.
const band_height = 64

// Returns none unless the outline is of an even tint that surrounds something. `smoothed` returns
// any part of `area` as the filter leaves it, and `unsmoothed` a piece that has it as it was.
pub fn find_lettering(
  scan: Scan,
  outline: Outline,
  area: Rect,
  smoothed: concurrent fn(Rect) -> Picture fails Disturbed,
  unsmoothed: concurrent fn(Rect) -> Picture fails Disturbed,
) -> Lettering? {
  (size, channels) = (outline.cell_size, scan.channels)
  cells = area.in_cells(size)
  centers = outline.clear.shrunk()
  total = centers.size()
  if total == 0 { return none }

  // A few rows are enough to show that most photographs have too many strays, whatever the tone.
  sample = Tally.of_all(cores.map(cells.bands(16), band => {
    y = (band.top + band.bottom) / 2
    middle = Rect { ..area, top: y * size + size / 2, bottom: y * size + size / 2 + 1 }
    if area.contains(middle) {
      Tally(smoothed(middle), centers, size, y, y + 1)
    } else {
      Tally.empty()
    }
  }))

  if List.filled_by(256, tone => tone).all(tone => sample.is_uneven(0, tone, total)) { return none }

  // The tint's own edges aren't lettering, so only what its dots surround counts, and what's well
  // inside them, since a rule can join lettering to an edge.
  inner = outline.cover.shrunk()
  undotted = Mask.full(inner.window).without(outline.clear)
  core = inner.shrunk(edge_cells - 1)
  enclosed = undotted.parts_where(part => inner.count_in(part) == size_of(part))
  surrounded = enclosed.union(undotted.intersection(core))
  if surrounded.size() == 0 { return none }

  bands = cores.map(cells.bands(band_height.ceil_div(size)), band => {
    patch = smoothed(band.scaled(size).within(area))
    (Tally(patch, centers, size, band.top, band.bottom), extremes(patch, surrounded, size, band))
  })

  tally = Tally.of_all(bands.map(band => band.0))
  tones = List.filled_by(channels, channel => tally.average(channel))
  for channel, tone in tones {
    if tally.is_uneven(channel, tone, total) { return none }
  }

  var strokes = Mask.empty(inner.window)
  for (_, runs) in bands {
    for each in runs {
      if each.has_stroke(tones) { strokes.add(each.run) }
    }
  }

  strays = surrounded.parts_where(part => strokes.count_in(part) > 0).grown()
  gray = if channels == 1 { Int(tones[0]) } else { (tones[0] + 2 * Int(tones[1]) + tones[2]) / 4 }
  subjects =
    subjects_among(scan, outline.first.screen, strays.grown().intersection(inner), F64(gray))
  marks = strays.without(subjects)
  sharp = Lettering { tones, cell_size: size, marks }
  if marks.size() == 0 { return sharp }

  drifts =
    cores.map(area.bands(band_height), band => sharp.drifts(unsmoothed(band), smoothed(band)))
  var marked = 0, lifts = [0; 3]
  marks.each_rect_in(area, size, rect => { marked += rect.width() * rect.height() })
  for channel in 0..channels {
    drift = Drift {
      whole: drifts.sum(band => band[channel].whole),
      sharpening: drifts.sum(band => band[channel].sharpening),
    }

    lifts[channel] = drift.lift(area.width() * area.height(), marked)
  }

  Lettering { ..sharp, lifts }
}

// How much a channel's total differs from the scan's, and how much of that sharpening did.
data Drift { whole: Int, sharpening: Int }

fn Lettering.drifts(self, scan: Picture, take patch: Picture) -> List<Drift> {
  area = patch.bounds()
  (scanned, soft) = (totals(scan, area), totals(patch, area))
  @restore(scan, edit patch)
  sharp = totals(patch, area)
  List.filled_by(scan.channels, channel => {
    Drift { whole: sharp[channel] - scanned[channel], sharpening: sharp[channel] - soft[channel] }
  })
}

fn totals(picture: Picture, area: Rect) -> [Int; 3] {
  var sums = [0; 3]
  for y in area.top..area.bottom {
    row = picture.run(y, area.left, area.right)
    if picture.channels == 1 {
      sums[0] += row.sum(tone => Int(tone))
    } else {
      for x in 0..area.width() {
        for channel in 0..3 { sums[channel] += row[3 * x + channel] }
      }
    }
  }

  sums
}

// Where strokes are in step with the dots, what's kept beside them is mostly ink or mostly paper.
// If the region's tone is then off by over a level, the `marked` pixels bring it back to three
// quarters of one, as far as sharpening is to blame.
fn Drift.lift(self, pixels: Int, marked: Int) -> Int {
  if @whole.abs() <= pixels { return 0 }

  excess = min(@whole.abs() - 3 * pixels / 4, max(@whole.sign() * @sharpening, 0))
  -@whole.sign() * excess.ceil_div(marked)
}

// How many cells have each tone at their center, for one channel after another.
type Tally { counts: List<Int> }

fn Tally.empty() -> Tally { Tally { counts: List.filled(3 * 256, 0) } }

// Counts the rows of cells from `top` up to `bottom`.
fn Tally.new(patch: Picture, cells: Mask, size: Size, top: Int, bottom: Int) -> Tally {
  var tally = Tally.empty()
  for y in top..bottom {
    cells.each_run_in(y, run => {
      row = patch.run(y * size + size / 2, run.left * size + size / 2, run.right * size)
      for at in 0..row.size by size * patch.channels {
        for channel in 0..patch.channels { tally.counts[channel * 256 + row[at + channel]] += 1 }
      }
    })
  }

  tally
}

fn Tally.of_all(parts: [Tally]) -> Tally {
  var tally = Tally.empty()
  for part in parts {
    for at, count in part.counts { tally.counts[at] += count }
  }

  tally
}

fn Tally.of_channel(self, channel: Int) -> [Int] { @counts[channel * 256..][..256] }

fn Tally.average(self, channel: Int) -> u8 {
  var sum = 0
  for tone, count in @of_channel(channel) { sum += tone * count }
  u8(sum / @of_channel(channel).sum())
}

// Whether more than a fiftieth of a tint's `total` cells are known to stray from the tone.
fn Tally.is_uneven(self, channel: Int, tone: Int, total: Int) -> Bool {
  counts = @of_channel(channel)
  50 * (counts.sum() - counts[max(tone - evenness, 0)..min(tone + evenness + 1, 256)].sum()) > total
}

// The range of tones in a run of cells, for each channel.
data Extremes { run: Run, darkest: [u8; 3], lightest: [u8; 3] }

simd fn extremes(patch: Picture, cells: Mask, size: Size, band: Rect) -> List<Extremes> {
  var found = List<Extremes>()
  var darkest = List.filled(patch.stride(), u8(0)), lightest = List.filled(patch.stride(), u8(0))
  for y in band.top..band.bottom {
    darkest.fill(255)
    lightest.fill(0)
    for row_number in y * size..min((y + 1) * size, patch.bounds().bottom) {
      row = patch.row(row_number)[..darkest.size]
      for at in 0..row.size { darkest[at] = min(darkest[at], row[at]) }
      for at in 0..row.size { lightest[at] = max(lightest[at], row[at]) }
    }

    cells.each_run_in(y, run => {
      var each = Extremes { run, darkest: [255; 3], lightest: [0; 3] }
      for channel in 0..patch.channels {
        for x in run.left * size - patch.left..run.right * size - patch.left {
          each.darkest[channel] = min(each.darkest[channel], darkest[x * patch.channels + channel])
          each.lightest[channel] =
            max(each.lightest[channel], lightest[x * patch.channels + channel])
        }
      }

      found.push(each)
    })
  }

  found
}

fn Extremes.has_stroke(self, tones: [u8]) -> Bool {
  for channel, tone in tones {
    if max(Int(tone) - @darkest[channel], Int(@lightest[channel]) - tone) >= solid_stroke {
      return true
    }
  }

  false
}

// `patch` is the smoothed version of a part of `scan`.
pub fn Lettering.restore(self, scan: Picture, edit patch: Picture) {
  tints = List.filled_by(patch.stride(), at => @tones[at % @tones.size])
  @marks.each_rect_in(patch.bounds(), @cell_size, rect => {
    for y in rect.top..rect.bottom {
      restore_run(
        scan.run(y, rect.left, rect.right),
        tints,
        edit patch.run(y, rect.left, rect.right),
      )

      if @lifts == [0; 3] { continue }
      for at, edit tone in patch.run(y, rect.left, rect.right) {
        tone = u8((tone + @lifts[at % @tones.size]).clamp(0, 255))
      }
    }
  })
}

simd fn restore_run(scanned: [u8], tints: [u8], edit smooth: [u8]) {
  require scanned.size == smooth.size, tints.size >= smooth.size

  for at in 0..smooth.size { smooth[at] = restored(scanned[at], smooth[at], tints[at]) }
}

// Close to a stroke, the scan's own pixels take over from the tint. A dot there can't be told from
// the stroke, so the paper beside it has to stay as well, or the tone would move.
inline fn restored(scanned: u8, smooth: u8, tint: u8) -> u8 {
  departure = max(smooth, tint) - min(smooth, tint)
  share = u16(departure.clamp(evenness, sure_stroke) - evenness)
  mixed = (u16(scanned) * share + u16(tint) * (share_range - share) + share_range / 2) / share_range
  if departure <= evenness / 2 { smooth } else { u8(mixed) }
}
