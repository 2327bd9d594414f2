// Tells a table of characters from a photograph, though both repeat in two directions.
//
// No one sign is enough. A small character may scan as little more than a dot, and a detailed
// photograph's dots all differ. So type has to show each of the five that `is_typeset` names.
import cores
import ./mask { Cell, Mask }
import ./repeat { Repeat, Shape, mean, median, misfit, variance_of }
import ./scan { Scan }
import ./screen { Screen }

// Type stands upright, apart from a crooked scan, and can't be read if it's any closer than this.
const max_skew = 10.0
const min_spacing = 8.0

// `dots` are the cells that repeat, and `inside` those that are clear of the pattern's edges.
pub fn is_typeset(scan: Scan, screen: Screen, dots: Mask, inside: Mask) -> Bool {
  if max_skew < screen.degrees() < 90.0 - max_skew or screen.spacing() < min_spacing {
    return false
  }

  chosen = spread_over(dots, inside)
  if chosen.is_empty() { return false }

  samples = cores.map(chosen, cell => Sample(Repeat(scan, screen, cell), cell, inside))
  (variety, spread) = (variety_of(samples), shade_spread(samples))
  may_be_type = differ_from_neighbors(samples, variety)
    and are_misshapen(samples, variety)
    and make_no_picture(samples, spread)
  if not may_be_type { return false }

  // Few photographs get this far, so the shapes are measured only now.
  shapes = cores.map(chosen, cell => Repeat(scan, screen, cell).shape())
  are_evenly_inked(shapes, spread) and are_seldom_round(shapes)
}

// Characters have at least this variety. With no grays, dots are ragged, and so it takes more.
const min_variety = 0.02
const min_variety_without_grays = 0.06

fn differ_from_neighbors(samples: [Sample], variety: F64) -> Bool {
  variety
    > if samples.any(each => each.has_grays) { min_variety } else { min_variety_without_grays }
}

// A plain dot may misfit by this much, and a picture's detail adds a share of its variety.
const dot_misfit = 0.004
const misfit_per_variety = 0.06

fn are_misshapen(samples: [Sample], variety: F64) -> Bool {
  median(samples.map(each => each.misfit)) > dot_misfit + misfit_per_variety * variety
}

// In a picture, distant dots differ in shade this many times as much as neighbors do, and by enough
// to be seen.
const picture_ratio = 2.5
const min_picture_spread = 0.04

fn make_no_picture(samples: [Sample], spread: F64) -> Bool {
  near = median(samples.map(each => each.shade_change))
  spread < max(picture_ratio * near, min_picture_spread)
}

// Dots that all differ in size, as in grass or a crowd, vary in shade more than characters do. Bold
// characters vary more than this too, but only as far as they have clear hollows.
const character_spread = 0.023
const spread_per_hollowness = 35.0

fn are_evenly_inked(shapes: [Shape], spread: F64) -> Bool {
  hollowness = mean(shapes.map(each => each.hollowness))
  spread <= character_spread + spread_per_hollowness * hollowness
}

// Even under dense lettering, a quarter of a tint's dots are less elongated than this.
const min_elongation = 0.008

fn are_seldom_round(shapes: [Shape]) -> Bool {
  lower_quartile(shapes.map(each => each.elongation)) >= min_elongation
}

// A quarter of grain's squares are below a tenth of their mean.
const grain_per_quartile = 10.0

// How much a repeat differs from its neighbors, as a share of its variance. That leaves out the
// grain, which shows on the bare paper between characters.
fn variety_of(samples: [Sample]) -> F64 {
  grain = grain_per_quartile * lower_quartile(samples.flat_map(each => each.squares))
  median(samples.map(each => (mean(each.squares) - grain) / each.variance))
}

// How much repeats that are far apart differ in shade.
fn shade_spread(samples: [Sample]) -> F64 {
  count = samples.size
  median(
    List.filled_by(count, i => (samples[i].shade - samples[(i + count / 2) % count].shade).abs())
  )
}

fn lower_quartile(values: [F64]) -> F64 { values.sorted_by(value => value)[values.size / 4] }

const max_samples = 64

// Chooses cells from all over the pattern, of those that have neighbors to be compared with.
fn spread_over(dots: Mask, inside: Mask) -> List<Cell> {
  var candidates = List<Cell>()
  dots.each_cell((x, y) => {
    if is_between(inside, x, y, 1, 0) or is_between(inside, x, y, 0, 1) { candidates.push((x, y)) }
  })

  count = min(candidates.size, max_samples)
  List.filled_by(count, i => candidates[(2 * i + 1) * candidates.size / (2 * count)])
}

fn is_between(inside: Mask, x: Int, y: Int, dx: Int, dy: Int) -> Bool {
  inside.has(x - dx, y - dy) and inside.has(x + dx, y + dy)
}

// One repeat of the pattern, compared with the mean of the two beside it. That's across or down,
// whichever differs more.
data Sample {
  variance: F64,
  squares: List<F64>,  // the squared difference at each point
  misfit: F64,         // how far it is from a dot's shape, as a share of its variance
  shade: F64,
  shade_change: F64,
  has_grays: Bool,
}

fn Sample.new(repeat: Repeat, cell: Cell, inside: Mask) -> Sample {
  here = repeat.tones()
  var squares = List<F64>(), shade_change = 0.0
  for (dx, dy) in [(1, 0), (0, 1)] {
    if not is_between(inside, cell.0, cell.1, dx, dy) { continue }

    (before, after) = repeat.tones_beside(dx, dy)
    these = List.filled_by(here.size, i => (before[i] + after[i] - 2.0 * here[i]).powi(2) / 6.0)
    if these.sum() >= squares.sum() { squares = these }
    shade_change = max(shade_change, ((shade(before) + shade(after)) / 2.0 - shade(here)).abs())
  }

  variance = variance_of(here)
  Sample {
    variance,
    squares,
    misfit: misfit(here) / variance,
    shade: shade(here),
    shade_change,
    has_grays: repeat.has_grays(),
  }
}

// The average tone as a share of the lightest, which uneven lighting doesn't change.
fn shade(tones: [F64]) -> F64 { mean(tones) / (1.0 + (tones.max() else panic("no tones"))) }
