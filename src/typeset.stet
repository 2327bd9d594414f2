// Tells a table of characters from a photograph, though both repeat in two directions.
//
// No one sign is enough. A small character may scan as little more than a dot, and a detailed
// photograph's dots all differ. So type has to show each of the three that `is_typeset` names.
import cores
import math { tau }
import vectors { vec2 }
import ./cells
import ./mask { Cell, Mask }
import ./picture { Picture, Rect }
import ./scan { Scan }
import ./screen { Screen, Shift }

// Type stands upright, apart from a crooked scan, and can't be read if it's any closer than this.
const max_skew = 10.0
const min_spacing = 8.0

// This many repeats are looked at, each at `points` by `points` places.
const max_repeats = 64
const points = 8

// `dots` are the cells that repeat, and `inside` those that are clear of the pattern's edges.
pub fn is_typeset(scan: Scan, screen: Screen, dots: Mask, inside: Mask) -> Bool {
  if max_skew < screen.degrees() < 90.0 - max_skew or screen.spacing() < min_spacing {
    return false
  }

  var candidates = List<Cell>()
  dots.each_cell((x, y) => {
    if is_between(inside, x, y, 1, 0) or is_between(inside, x, y, 0, 1) { candidates.push((x, y)) }
  })

  count = min(candidates.size, max_repeats)
  if count == 0 { return false }

  chosen = List.filled_by(count, i => candidates[(2 * i + 1) * candidates.size / (2 * count)])
  repeats = cores.map(chosen, cell => Repeat(scan, screen, cell, inside))

  // Characters differ from their neighbors, by more than the grain of the bare paper between them.
  // A quarter of grain's squares are below a tenth of their mean. With no grays, dots are ragged.
  squares = repeats.flat_map(each => each.squares).sorted_by(square => square)
  grain = 10.0 * squares[squares.size / 4]
  variety = median(repeats.map(each => (mean(each.squares) - grain) / each.variance))
  differ = variety > if repeats.any(each => each.has_grays) { 0.02 } else { 0.06 }

  // They aren't shaped like dots, by more than a picture's detail would explain.
  are_misshapen = median(repeats.map(each => each.misfit)) > 0.004 + 0.06 * variety

  // And they make no picture, in which distant dots would differ far more than neighbors do.
  near = median(repeats.map(each => each.shade_change))
  far = List.filled_by(
    count,
    i => (repeats[i].shade - repeats[(i + count / 2) % count].shade).abs(),
  )
  differ
    and are_misshapen
    and median(far) < max(2.5 * near, 0.04)
    and not are_dots_after_all(scan, screen, chosen, median(far))
}

// Dots that all differ in size, as in grass or a crowd, can show those signs too. But they vary in
// shade more than characters do, unless those are bold enough to have clear hollows. And under
// dense lettering, a quarter of a tint's dots are still round.
fn are_dots_after_all(scan: Scan, screen: Screen, chosen: [Cell], shade_spread: F64) -> Bool {
  shapes = cores.map(chosen, cell => Shape(scan, screen, cell))
  elongations = shapes.map(each => each.elongation).sorted_by(elongation => elongation)
  shade_spread > 0.023 + 35.0 * mean(shapes.map(each => each.hollowness))
    or elongations[elongations.size / 4] < 0.008
}

// One repeat, with its ink in the middle.
data Shape {
  hollowness: F64,  // the share of its slopes that get lighter toward the middle
  elongation: F64,  // its change if across and down are swapped, as a share of its variance
}

fn Shape.new(scan: Scan, screen: Screen, cell: Cell) -> Shape {
  (_, gray, center) = surroundings(scan, screen, cell)
  rough = tones_around(gray, screen, center)
  middle = center
    + screen.u.scale(darkest_step(rough, i => i % points))
    + screen.v.scale(darkest_step(rough, i => i / points))
  tones = tones_around(gray, screen, middle)
  swapped = List.filled_by(tones.size, i => tones[i % points * points + i / points])

  var hollow = 0.0, all = 1.0
  for row in (tones + swapped).chunks(points) {
    for i in 1..points / 2 {
      for rise in [row[i] - row[i - 1], row[points - 1 - i] - row[points - i]] {
        hollow += max(rise, 0.0).powi(2)
        all += rise.powi(2)
      }
    }
  }

  change = mean(List.filled_by(tones.size, i => (tones[i] - swapped[i]).powi(2)))
  Shape { hollowness: hollow / all, elongation: change / variance_of(tones) }
}

// How far a wave's trough is from the middle of a repeat, as a share of a step.
fn darkest_step(tones: [F64], line_of: fn(Int) -> Int) -> F64 {
  var along = 0.0, aside = 0.0
  for i, tone in tones {
    angle = tau * ((F64(line_of(i)) + 0.5) / F64(points) - 0.5)
    (along, aside) = (along - tone * angle.cos(), aside - tone * angle.sin())
  }

  aside.atan2(along) / tau
}

// Whether most of the nine repeats at the middle of a tile are roughly the shape of a dot.
pub fn has_dot_shape(scan: Scan, screen: Screen, tile: Rect) -> Bool {
  size = cells.cell_size(screen)
  (x, y) = ((tile.left + tile.right) / 2 / size, (tile.top + tile.bottom) / 2 / size)
  var lead = 0
  for i in 0..9 {
    cell = (x + i % 3 - 1, y + i / 3 - 1)
    if not scan.bounds.in_cells(size).has(cell.0, cell.1) { continue }

    (_, gray, center) = surroundings(scan, screen, cell)
    tones = tones_around(gray, screen, center)
    lead += if misfit(tones) < 0.08 * variance_of(tones) { 1 } else { -1 }
  }

  lead > 0
}

fn is_between(inside: Mask, x: Int, y: Int, dx: Int, dy: Int) -> Bool {
  inside.has(x - dx, y - dy) and inside.has(x + dx, y + dy)
}

// One repeat of the pattern, compared with the mean of the two beside it. That's across or down,
// whichever differs more.
data Repeat {
  variance: F64,
  squares: List<F64>,  // the squared difference at each point
  misfit: F64,         // how far it is from a dot's shape, as a share of its variance
  shade: F64,
  shade_change: F64,
  has_grays: Bool,
}

fn Repeat.new(scan: Scan, screen: Screen, cell: Cell, inside: Mask) -> Repeat {
  ((x, y), (area, gray, center)) = (cell, surroundings(scan, screen, cell))
  here = tones_around(gray, screen, center)

  var squares = List<F64>(), shade_change = 0.0
  for (dx, dy) in [(1, 0), (0, 1)] {
    if not is_between(inside, x, y, dx, dy) { continue }

    step = screen.nearest_dot(vec2(F64(dx), F64(dy)).scale(screen.spacing()))
    before = tones_around(gray, screen, center - step)
    after = tones_around(gray, screen, center + step)
    these = List.filled_by(here.size, i => (before[i] + after[i] - 2.0 * here[i]).powi(2) / 6.0)
    if these.sum() >= squares.sum() { squares = these }
    shade_change = max(shade_change, ((shade(before) + shade(after)) / 2.0 - shade(here)).abs())
  }

  (variance, own) = (variance_of(here), area.within(scan.bounds))
  has_grays = List.filled_by(own.height(), row => own.top + row).any(row => {
    gray.run(row, own.left, own.right).any(tone => 0 < tone < 255)
  })

  Repeat {
    variance,
    squares,
    misfit: misfit(here) / variance,
    shade: shade(here),
    shade_change,
    has_grays,
  }
}

// A cell's pixels, a piece that has the repeats around it, and its center.
fn surroundings(scan: Scan, screen: Screen, cell: Cell) -> (Rect, Picture, Shift) {
  ((x, y), size) = (cell, cells.cell_size(screen))
  area = Rect { left: x, top: y, right: x + 1, bottom: y + 1 }.scaled(size)
  center = vec2(F64(area.left + area.right), F64(area.top + area.bottom)).scale(0.5)
  (area, scan.read_gray(area.grown(2 * size)), center)
}

// It's at least 1, so that it can be divided by.
fn variance_of(tones: [F64]) -> F64 {
  average = mean(tones)
  1.0 + mean(tones.map(tone => (tone - average).powi(2)))
}

// The average tone as a share of the lightest, which uneven lighting doesn't change.
fn shade(tones: [F64]) -> F64 { mean(tones) / (1.0 + (tones.max() else panic("no tones"))) }

// The screen's two waves add up to a hill, which a dot follows from its ink to its paper. This is
// how much the tones have to change to do so. Large square dots leave lines of paper instead.
fn misfit(tones: [F64]) -> F64 {
  across = wave_in(List.filled_by(points, x => mean(tones.chunks(points).map(row => row[x]))))
  down = wave_in(tones.chunks(points).map(row => mean(row)))
  from_round = change_to_follow(tones, i => across[i % points] + down[i / points])
  from_square = change_to_follow(tones, i => max(across[i % points], down[i / points]))
  if median(tones) < mean(tones) and from_square < from_round { 0.0 } else { from_round }
}

// The part of the tones that rises and falls once in a repeat.
fn wave_in(tones: [F64]) -> List<F64> {
  List.filled_by(points, at => {
    List.filled_by(points, i => tones[i] * (tau * F64(at - i) / F64(points)).cos()).sum()
  })
}

// Half the mean squared change, if the tones are rearranged to be in the order of the heights.
fn change_to_follow(tones: [F64], height: fn(Int) -> F64) -> F64 {
  order = List.filled_by(tones.size, i => i).sorted_by(i => height(i))
  sorted = tones.sorted_by(tone => tone)
  mean(List.filled_by(tones.size, i => (tones[order[i]] - sorted[i]).powi(2))) / 2.0
}

fn tones_around(gray: Picture, screen: Screen, center: Shift) -> List<F64> {
  radius = max(screen.spacing() / F64(points), 1.5)
  List.filled_by(points * points, i => {
    steps = vec2(F64(i % points), F64(i / points)).map(at => (at + 0.5) / F64(points) - 0.5)
    tone_at(gray, center + screen.u.scale(steps.x) + screen.v.scale(steps.y), radius)
  })
}

// An average of the pixels within `radius`, in which the nearest count most. Beyond the page's
// edge, it's the tone of the edge.
fn tone_at(gray: Picture, point: Shift, radius: F64) -> F64 {
  Rect { left, top, right, bottom } = gray.bounds()
  (x, y) = (point.x.clamp(F64(left), F64(right - 1)), point.y.clamp(F64(top), F64(bottom - 1)))
  var total = 0.0, weights = 0.0
  for row in first_in(y - radius, top, bottom)..first_in(y + radius, top, bottom) {
    tones = gray.row(row)
    for column in first_in(x - radius, left, right)..first_in(x + radius, left, right) {
      weight = (radius - (F64(column) - x).abs()) * (radius - (F64(row) - y).abs())
      total += weight * F64(tones[column - left])
      weights += weight
    }
  }

  total / weights
}

fn first_in(from: F64, low: Int, high: Int) -> Int { from.ceil().to_int_clamped(low, high) }

fn mean(values: [F64]) -> F64 { values.sum() / F64(values.size) }

fn median(values: [F64]) -> F64 { values.sorted_by(value => value)[values.size / 2] }
