// Says where a screen's waves keep in step from cell to cell, as they do under its own dots.
//
// That takes more than one cell to tell. But unlike a comparison of shifted copies, it's strict
// about the spacing and the angle, and isn't upset by what the dots show.
import cores
import cpu/simd512
import ./arrows { ArrowSums, Arrows, crest_reach, unit }
import ./cells
import ./mask { Mask }
import ./picture { Rect }
import ./scan { Scan }
import ./screen { Screen }
import ./totals { Term, square_totals, term_for }
import ./waves { Tuner, Waves, in_bands }

// A screen that's a tenth off drifts through a whole repeat in about twice this many cells.
const steady_reach = 4

// One row in this many is enough to come upon another photograph's screen, even a far finer one.
pub fn probe_step(screen: Screen) -> Size {
  if cells.cell_size(screen) < 8 { 8 } else { 4 }
}

// Those of the probed rows in which a wave drifts or fades at four of the `printed` cells in
// succession.
pub fn drifting_rows(scan: Scan, screen: Screen, printed: Mask) -> List<Int> {
  window = (printed.bounds() else return []).grown(steady_reach + 1)
  rows = window.bands(1).filter(row => row.top % probe_step(screen) == 0)
  tuner = Tuner(screen, scan.bounds, window)
  drift = cores.map(rows, row => {
    waves = tuner.measure(scan, row)
    sums = [0, 1].map(wave => Arrows(waves, wave).summed_across(steady_reach + 1))
    var count = 0
    for x in row.left..row.right {
      drifts = printed.has(x, row.top) and sums.any(each => falls_short(each, x - row.left))
      count = if drifts { count + 1 } else { 0 }
      if count == 4 { return row.top }
    }

    none
  })

  drift.filter_map(row => row)
}

// The cells whose two waves are both in step with those around them, of those that are `wanted`.
pub fn steady_cells(scan: Scan, screen: Screen, wanted: Mask) -> Mask {
  where_both(scan, screen, wanted, steady_reach + 1, (waves, wave) => {
    are_steady(Arrows(waves, wave), Arrows.softened(waves, wave))
  })
}

// The cells around which both waves average at least this many levels. That's blind to whatever
// else is there, however strong, but it's slow to notice an edge.
pub fn cells_with_waves(scan: Scan, screen: Screen, window: Rect, levels: F64) -> Mask {
  side = 2 * crest_reach + 1
  where_both(scan, screen, Mask.full(window), crest_reach, (waves, wave) => {
    [xs, ys] = [waves.across[wave], waves.down[wave]].map(parts => {
      halves = parts.map(part => term_for(F64(2.0 * part)))
      square_totals(halves, waves.window.width(), crest_reach)
    }) else panic("an arrow has two parts")

    List.filled_by(xs.size, at => F64(xs[at]).hypot(F64(ys[at])) >= levels * F64(2 * side * side))
  })
}

// The cells around which the weaker wave is 2/5 of the stronger, cell by cell. A dot makes both at
// once, but a line makes only one, even in hatching that's in step with the screen.
pub fn even_cells(scan: Scan, screen: Screen, wanted: Mask) -> Mask {
  where_true(scan, screen, wanted, steady_reach, waves => {
    var weaker = List.filled(waves.tones.size, Term(0))
    var stronger = List.filled(waves.tones.size, Term(0))
    for at in 0..weaker.size {
      (first, second) = (half_levels(waves, 0, at), half_levels(waves, 1, at))
      (weaker[at], stronger[at]) = (min(first, second), max(first, second))
    }

    weak = square_totals(weaker, waves.window.width(), steady_reach)
    strong = square_totals(stronger, waves.window.width(), steady_reach)
    List.filled_by(weak.size, at => 5 * Int(weak[at]) >= 2 * Int(strong[at]))
  })
}

fn half_levels(waves: Waves, wave: Int, at: Size) -> Term {
  (x, y) = (waves.across[wave][at], waves.down[wave][at])
  term_for(F64(2.0 * (x * x + y * y).sqrt()))
}

// `passes` says whether each cell of the waves passes for one of the two.
fn where_both(
  scan: Scan,
  screen: Screen,
  wanted: Mask,
  reach: Size,
  passes: concurrent fn(Waves, Int) -> List<Bool>,
) -> Mask {
  where_true(scan, screen, wanted, reach, waves => {
    var both = passes(waves, 0)
    for at, second in passes(waves, 1) { both[at] &= second }
    both
  })
}

fn where_true(
  scan: Scan,
  screen: Screen,
  wanted: Mask,
  reach: Size,
  judge: concurrent fn(Waves) -> List<Bool>,
) -> Mask {
  bands = in_bands(scan, screen, wanted, reach, (band, waves) => {
    passed = judge(waves)
    var rows = Mask.empty(band)
    for y in band.top..band.bottom {
      start = waves.window.index(0, y)
      rows.set_row(y, x => passed[start + x])
    }

    rows
  })

  var all = Mask.empty(wanted.bounds() else wanted.window)
  for band in bands { all.add_rows(band) }
  all.seen_through(wanted.window).intersection(wanted)
}

// The strength of dots that are perfectly in step.
pub const full_strength = 2 * unit

// How far each cell's arrows go the way of those around it, row by row.
pub fn strengths(scan: Scan, screen: Screen, window: Rect) -> List<i16> {
  bands = in_bands(scan, screen, Mask.full(window), crest_reach, (band, waves) => {
    (first, second) = (strengths_of(Arrows(waves, 0)), strengths_of(Arrows(waves, 1)))
    var both = List<i16>()
    for y in band.top..band.bottom {
      start = waves.window.index(0, y)
      for at in start + band.left..start + band.right { both.push(first[at] + second[at]) }
    }

    both
  })

  bands.flatten()
}

// Whether a sum of arrows comes to under 7/10 of their lengths, or of ten whole ones.
fn falls_short(sums: ArrowSums, at: Int) -> Bool {
  (x, y, length) = (Int(sums.across[at]), Int(sums.down[at]), max(Int(sums.lengths[at]), 10 * unit))
  100 * (x * x + y * y) < 49 * length * length
}

// The softened arrows around a cell have to add up to 7/10 of their lengths, and to be more than
// those of one mark on bare paper. Its own has to go half a unit their way.
simd fn are_steady(own: Arrows, softened: Arrows) -> List<Bool> {
  simd512.enable()
  (sums, size) = (softened.summed(steady_reach), own.across.size)
  (xs, ys, lengths) = (sums.across[..size], sums.down[..size], sums.lengths[..size])
  (own_xs, own_ys) = (own.across[..size], own.down[..size])
  var steady = List.filled(size, false)
  for at in 0..size {
    (x, y) = (F32(xs[at]), F32(ys[at]))
    length = (x * x + y * y).sqrt()
    steady[at] = (length >= 0.7 * F32(lengths[at]))
      & (length >= F32(12 * unit))
      & (F32(own_xs[at]) * x + F32(own_ys[at]) * y >= F32(unit / 2) * length)
  }

  steady
}

// Where the arrows around a cell add up to under a quarter of what they could, it counts for less.
simd fn strengths_of(own: Arrows) -> List<i16> {
  simd512.enable()
  (sums, size, side) = (own.summed(crest_reach), own.across.size, 2 * crest_reach + 1)
  (xs, ys) = (sums.across[..size], sums.down[..size])
  (own_xs, own_ys) = (own.across[..size], own.down[..size])
  var strengths = List.filled(size, i16(0))
  for at in 0..size {
    (x, y) = (F32(xs[at]), F32(ys[at]))
    length = max((x * x + y * y).sqrt(), F32(side * side * unit / 4))
    along = (F32(own_xs[at]) * x + F32(own_ys[at]) * y) / length
    strengths[at] = i16(along.to_int_clamped(-unit, unit))
  }

  strengths
}
