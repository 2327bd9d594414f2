// Says where a screen's waves keep in step from cell to cell, as they do under its own dots.
//
// That takes more than one cell to tell. But unlike a comparison of shifted copies, it's strict
// about the spacing and the angle, and isn't upset by what the dots show.
import cores
import math { tau }
import vectors { Vec2, vec2 }
import cpu/simd512
import ./arrows { ArrowSums, Arrows, unit }
import ./cells
import ./mask { Cell, Mask, Run }
import ./picture { Picture, Rect }
import ./scan { Scan }
import ./screen { Screen }
import ./totals { Term, square_totals, term_for }
import ./waves { Tuner, Waves, in_bands }

// A screen that's a tenth off drifts through a whole repeat in about twice this many cells.
const steady_reach = 4

// One row in this many is enough to come upon another photograph's screen, even a far finer one.
pub fn probe_step(screen: Screen) -> Size {
  if cells.cell_size(screen) < 8 { 8 } else { 4 }
}

// Those of the probed rows in which a wave drifts or fades at four of the `printed` cells in
// succession.
pub fn drifting_rows(scan: Scan, screen: Screen, printed: Mask) -> List<Int> {
  window = (printed.bounds() else return []).grown(steady_reach + 1)
  rows = window.bands(1).filter(row => row.top % probe_step(screen) == 0)
  tuner = Tuner(screen, scan.bounds, window)
  drift = cores.map(rows, row => {
    waves = tuner.measure(scan, row)
    sums = [0, 1].map(wave => Arrows(waves, wave).summed_across(steady_reach + 1))
    var count = 0
    for x in row.left..row.right {
      drifts = printed.has(x, row.top) and sums.any(each => falls_short(each, x - row.left))
      count = if drifts { count + 1 } else { 0 }
      if count == 4 { return row.top }
    }

    none
  })

  drift.filter_map(row => row)
}

// The cells whose two waves are both in step with those around them, of those that are `wanted`.
pub fn steady_cells(scan: Scan, screen: Screen, wanted: Mask) -> Mask {
  where_both(scan, screen, wanted, steady_reach + 1, (waves, wave) => {
    are_steady(Arrows(waves, wave), Arrows.softened(waves, wave))
  })
}

// The cells around which both waves average at least this many levels. That's blind to whatever
// else is there, however strong, but it's slow to notice an edge.
pub fn cells_with_waves(scan: Scan, screen: Screen, window: Rect, levels: F64) -> Mask {
  side = 2 * strength_reach + 1
  where_both(scan, screen, Mask.full(window), strength_reach, (waves, wave) => {
    [xs, ys] = [waves.across[wave], waves.down[wave]].map(parts => {
      halves = parts.map(part => term_for(F64(2.0 * part)))
      square_totals(halves, waves.window.width(), strength_reach)
    }) else panic("an arrow has two parts")

    List.filled_by(xs.size, at => F64(xs[at]).hypot(F64(ys[at])) >= levels * F64(2 * side * side))
  })
}

// The cells around which the weaker wave is 2/5 of the stronger, cell by cell. A dot makes both at
// once, but a line makes only one, even in hatching that's in step with the screen.
pub fn even_cells(scan: Scan, screen: Screen, wanted: Mask) -> Mask {
  where_true(scan, screen, wanted, steady_reach, waves => {
    var weaker = List.filled(waves.tones.size, Term(0))
    var stronger = List.filled(waves.tones.size, Term(0))
    for at in 0..weaker.size {
      (first, second) = (half_levels(waves, 0, at), half_levels(waves, 1, at))
      (weaker[at], stronger[at]) = (min(first, second), max(first, second))
    }

    weak = square_totals(weaker, waves.window.width(), steady_reach)
    strong = square_totals(stronger, waves.window.width(), steady_reach)
    List.filled_by(weak.size, at => 5 * Int(weak[at]) >= 2 * Int(strong[at]))
  })
}

fn half_levels(waves: Waves, wave: Int, at: Size) -> Term {
  (x, y) = (waves.across[wave][at], waves.down[wave][at])
  term_for(F64(2.0 * (x * x + y * y).sqrt()))
}

// `passes` says whether each cell of the waves passes for one of the two.
fn where_both(
  scan: Scan,
  screen: Screen,
  wanted: Mask,
  reach: Size,
  passes: concurrent fn(Waves, Int) -> List<Bool>,
) -> Mask {
  where_true(scan, screen, wanted, reach, waves => {
    var both = passes(waves, 0)
    for at, second in passes(waves, 1) { both[at] &= second }
    both
  })
}

fn where_true(
  scan: Scan,
  screen: Screen,
  wanted: Mask,
  reach: Size,
  judge: concurrent fn(Waves) -> List<Bool>,
) -> Mask {
  bands = in_bands(scan, screen, wanted, reach, (band, waves) => {
    passed = judge(waves)
    var rows = Mask.empty(band)
    for y in band.top..band.bottom {
      start = waves.window.index(0, y)
      rows.set_row(y, x => passed[start + x])
    }

    rows
  })

  var all = Mask.empty(wanted.bounds() else wanted.window)
  for band in bands { all.add_rows(band) }
  all.seen_through(wanted.window).intersection(wanted)
}

// The crests are taken from this far around a cell, so that it's judged by the dots well inside a
// photograph, even at a join.
const strength_reach = 6

// The strength of dots that are perfectly in step.
pub const full_strength = 2 * unit

// How far each cell's arrows go the way of those around it, row by row.
pub fn strengths(scan: Scan, screen: Screen, window: Rect) -> List<i16> {
  bands = in_bands(scan, screen, Mask.full(window), strength_reach, (band, waves) => {
    (first, second) = (strengths_of(Arrows(waves, 0)), strengths_of(Arrows(waves, 1)))
    var both = List<i16>()
    for y in band.top..band.bottom {
      start = waves.window.index(0, y)
      for at in start + band.left..start + band.right { both.push(first[at] + second[at]) }
    }

    both
  })

  bands.flatten()
}

// A cell that's within this many levels of a tint's tone is a part of it.
const same_tone = 20.0

// The scan's tone at the middle of a hole or a dot in a cell, and its average `around` that point.
pub data Spot { cell: Run, middle: F64, around: F64 }

// Returns a hole for each of the `wanted` cells that's clearly darker than `tint`, and a dot for
// each that's clearly lighter.
pub fn spots(scan: Scan, screen: Screen, wanted: Mask, tint: F64) -> List<Spot> {
  size = cells.cell_size(screen)
  bands = in_bands(scan, screen, wanted, strength_reach, (band, waves) => {
    sums = [0, 1].map(wave => Arrows(waves, wave).summed(strength_reach))
    gray = scan.read_gray(band.scaled(size).grown(size))
    var found = List<Spot>()
    wanted.seen_through(band).each_cell((x, y) => {
      at = waves.window.index(x, y)
      if (F64(waves.tones[at]) - tint).abs() < same_tone { return }
      turn = if F64(waves.tones[at]) < tint { 0.0 } else { 0.5 }
      center = center_of((x, y), size)
      point = crest_near(center, screen, sums, at, turn)
      found.push(Spot {
        cell: Run { y, left: x, right: x + 1 },
        middle: blended(point, gray.bounds(), (i, j) => F64(gray.run(j, i, i + 1)[0])),
        around: blended(
          vec2(F64(x), F64(y)) + (point - center).scale(1.0 / F64(size)),
          waves.window.within(scan.bounds.in_cells(size)),
          (i, j) => F64(waves.tones[waves.window.index(i, j)]),
        ),
      })
    })

    found
  })

  bands.flatten()
}

// A piece of the scan that has five steps on each side of a dot's `middle`.
pub type Surroundings { gray: read Picture, screen: Screen, middle: Vec2<F64> }

// The tone at so many of the screen's two steps from the dot.
pub fn Surroundings.tone(self, a: F64, b: F64) -> F64 {
  point = @middle + @screen.u.scale(a) + @screen.v.scale(b)
  blended(point, @gray.bounds(), (i, j) => F64(@gray.run(j, i, i + 1)[0]))
}

// Measures something at the dot in each of the `wanted` cells.
pub fn around_dots<T: Copy + Owned>(
  scan: Scan,
  screen: Screen,
  wanted: Mask,
  measure: concurrent fn(Cell, Surroundings) -> T,
) -> List<T> {
  size = cells.cell_size(screen)
  bands = in_bands(scan, screen, wanted, strength_reach, (band, waves) => {
    sums = [0, 1].map(wave => Arrows(waves, wave).summed(strength_reach))
    gray = scan.read_gray(band.grown(7).scaled(size))
    var found = List<T>()
    wanted.seen_through(band).each_cell((x, y) => {
      middle = crest_near(center_of((x, y), size), screen, sums, waves.window.index(x, y), 0.5)
      found.push(measure((x, y), Surroundings { gray, screen, middle }))
    })

    found
  })

  bands.flatten()
}

fn center_of(cell: Cell, size: Size) -> Vec2<F64> {
  vec2(F64(cell.0 * size + size / 2) - 0.5, F64(cell.1 * size + size / 2) - 0.5)
}

// The nearest hole, going by the `sums` of both waves `at` a cell. With half a `turn`, it's a dot.
fn crest_near(
  point: Vec2<F64>,
  screen: Screen,
  sums: [ArrowSums],
  at: Int,
  turn: F64,
) -> Vec2<F64> {
  origin = screen.u.scale(sums[0].angle_at(at) / tau + turn)
    + screen.v.scale(sums[1].angle_at(at) / tau + turn)
  origin + screen.nearest_dot(point - origin)
}

// Interpolates between the four whole points around it, or the nearest ones in `bounds`.
fn blended(point: Vec2<F64>, bounds: Rect, tone_at: fn(Int, Int) -> F64) -> F64 {
  var tone = 0.0
  for y in [point.y.floor(), point.y.floor() + 1.0] {
    for x in [point.x.floor(), point.x.floor() + 1.0] {
      share = (1.0 - (x - point.x).abs()) * (1.0 - (y - point.y).abs())
      column = x.to_int_clamped(bounds.left, bounds.right - 1)
      tone += share * tone_at(column, y.to_int_clamped(bounds.top, bounds.bottom - 1))
    }
  }

  tone
}

// Whether a sum of arrows comes to under 7/10 of their lengths, or of ten whole ones.
fn falls_short(sums: ArrowSums, at: Int) -> Bool {
  (x, y, length) = (Int(sums.across[at]), Int(sums.down[at]), max(Int(sums.lengths[at]), 10 * unit))
  100 * (x * x + y * y) < 49 * length * length
}

// The softened arrows around a cell have to add up to 7/10 of their lengths, and to be more than
// those of one mark on bare paper. Its own has to go half a unit their way.
simd fn are_steady(own: Arrows, softened: Arrows) -> List<Bool> {
  simd512.enable()
  (sums, size) = (softened.summed(steady_reach), own.across.size)
  (xs, ys, lengths) = (sums.across[..size], sums.down[..size], sums.lengths[..size])
  (own_xs, own_ys) = (own.across[..size], own.down[..size])
  var steady = List.filled(size, false)
  for at in 0..size {
    (x, y) = (F32(xs[at]), F32(ys[at]))
    length = (x * x + y * y).sqrt()
    steady[at] = (length >= 0.7 * F32(lengths[at]))
      & (length >= F32(12 * unit))
      & (F32(own_xs[at]) * x + F32(own_ys[at]) * y >= F32(unit / 2) * length)
  }

  steady
}

// Where the arrows around a cell add up to under a quarter of what they could, it counts for less.
simd fn strengths_of(own: Arrows) -> List<i16> {
  simd512.enable()
  (sums, size, side) = (own.summed(strength_reach), own.across.size, 2 * strength_reach + 1)
  (xs, ys) = (sums.across[..size], sums.down[..size])
  (own_xs, own_ys) = (own.across[..size], own.down[..size])
  var strengths = List.filled(size, i16(0))
  for at in 0..size {
    (x, y) = (F32(xs[at]), F32(ys[at]))
    length = max((x * x + y * y).sqrt(), F32(side * side * unit / 4))
    along = (F32(own_xs[at]) * x + F32(own_ys[at]) * y) / length
    strengths[at] = i16(along.to_int_clamped(-unit, unit))
  }

  strengths
}
