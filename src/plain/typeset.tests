// Tells a table of characters from a photograph, though both repeat in two directions.
import math { tau }
import vectors { vec2 }
import ./cells { cell_size }
import ./mask { Cell, Mask }
import ../picture { Picture, Rect }
import ../screen { Screen, Shift }

// `dots` are the cells that repeat, and `inside` those that are clear of the pattern's edges.
pub fn is_typeset(gray: Picture, screen: Screen, size: Size, dots: Mask, inside: Mask) -> Bool {
  is_upright = min(screen.degrees(), 90.0 - screen.degrees()) <= 10.0
  if not is_upright or screen.spacing() < 8.0 { return false }

  var all = List<Cell>()
  dots.each_cell((x, y) => {
    if not steps_from((x, y), inside, screen).is_empty() { all.push((x, y)) }
  })

  count = min(all.size, 64)
  if count == 0 { return false }

  var squares = List<List<F64>>(), variances = List<F64>(), misfits = List<F64>()
  var shades = List<F64>(), shade_changes = List<F64>(), has_grays = false
  var hollows = List<F64>(), elongations = List<F64>()
  for i in 0..count {
    (x, y) = all[(2 * i + 1) * all.size / (2 * count)]
    center = vec2(F64(x) + 0.5, F64(y) + 0.5).scale(F64(size))
    here = repeat_at(gray, screen, center)
    sides = steps_from((x, y), inside, screen).map(step => {
      (repeat_at(gray, screen, center - step), repeat_at(gray, screen, center + step))
    })

    by_side = sides.map(
      ((a, b)) => List.filled_by(64, at => (a[at] + b[at] - 2.0 * here[at]).powi(2) / 6.0)
    )
    squares.push(by_side.sorted_by(each => each.sum())[sides.size - 1])
    variances.push(variance(here))
    misfits.push(misfit(here) / variances[i])
    shades.push(shade(here))
    dot = repeat_at(gray, screen, center + toward_ink(screen, here))
    hollows.push(hollowness(dot))
    changes_if_swapped = List.filled_by(64, at => (dot[at] - dot[at % 8 * 8 + at / 8]).powi(2))
    elongations.push(mean(changes_if_swapped) / variance(dot))
    changes = sides.map(((a, b)) => ((shade(a) + shade(b)) / 2.0 - shade(here)).abs())
    shade_changes.push(changes.max() else panic("no neighbors"))
    for row in y * size..min((y + 1) * size, gray.height) {
      pixels = gray.row(row)[x * size..min((x + 1) * size, gray.width)]
      if pixels.any(tone => tone != 0 and tone != 255) { has_grays = true }
    }
  }

  // Characters differ from their neighbors, aren't shaped like dots, and make no picture.
  grain = 10.0 * squares.flatten().sorted_by(square => square)[16 * count]
  variety = median(List.filled_by(count, i => (mean(squares[i]) - grain) / variances[i]))
  far = median(List.filled_by(count, i => (shades[i] - shades[(i + count / 2) % count]).abs()))

  // Grainy dots vary in shade and have no hollows, and many of a lettered tint's are round.
  round_ones = elongations.count(elongation => elongation < 0.008)
  if far > 0.023 + 35.0 * mean(hollows) or round_ones > count / 4 { return false }
  variety > (if has_grays { 0.02 } else { 0.06 })
    and median(misfits) > 0.004 + 0.06 * variety
    and (far < 0.04 or far < 2.5 * median(shade_changes))
}

// Whether most of the nine repeats at the middle of a tile are roughly the shape of a dot.
pub fn has_dot_shape(gray: Picture, screen: Screen, tile: Rect) -> Bool {
  size = cell_size(screen)
  (x, y) = ((tile.left + tile.right) / (2 * size), (tile.top + tile.bottom) / (2 * size))
  var votes = List<Bool>()
  for row in [y - 1, y, y + 1] {
    for column in [x - 1, x, x + 1] {
      if not gray.bounds().in_cells(size).has(column, row) { continue }
      tones = repeat_at(gray, screen, vec2(F64(column) + 0.5, F64(row) + 0.5).scale(F64(size)))
      votes.push(misfit(tones) < 0.08 * variance(tones))
    }
  }

  2 * votes.count(vote => vote) > votes.size
}

// The shift from the middle of a repeat to where both of its waves are darkest.
fn toward_ink(screen: Screen, tones: [F64]) -> Shift {
  turns = [1, 8].map(stride => {
    angles = List.filled_by(64, at => tau * (F64(at / stride % 8) - 3.5) / 8.0)
    sine = List.filled_by(64, at => -tones[at] * angles[at].sin()).sum()
    sine.atan2(List.filled_by(64, at => -tones[at] * angles[at].cos()).sum()) / tau
  })

  screen.u.scale(turns[0]) + screen.v.scale(turns[1])
}

// The share of the squared steps between points that get lighter toward the middle.
fn hollowness(tones: [F64]) -> F64 {
  var rises = List<F64>()
  for line in 0..8 {
    for (outer, inner) in [(0, 1), (1, 2), (2, 3), (5, 4), (6, 5), (7, 6)] {
      rises.push(tones[8 * line + inner] - tones[8 * line + outer])
      rises.push(tones[8 * inner + line] - tones[8 * outer + line])
    }
  }

  squares = rises.map(rise => rise * rise)
  rises.filter(rise => rise > 0.0).sum(rise => rise * rise) / (1.0 + squares.sum())
}

// The steps across and down, if the cell has a neighbor on both sides that way.
fn steps_from(cell: Cell, inside: Mask, screen: Screen) -> List<Shift> {
  (x, y) = cell
  [(1, 0), (0, 1)]
    .filter(((dx, dy)) => inside.has(x - dx, y - dy) and inside.has(x + dx, y + dy))
    .map(((dx, dy)) => screen.nearest_dot(vec2(F64(dx), F64(dy)).scale(screen.spacing())))
}

// The tones at 8 by 8 points of one repeat.
fn repeat_at(gray: Picture, screen: Screen, center: Shift) -> List<F64> {
  radius = max(screen.spacing() / 8.0, 1.5)
  List.filled_by(64, at => {
    (a, b) = ((F64(at % 8) - 3.5) / 8.0, (F64(at / 8) - 3.5) / 8.0)
    point = center + screen.u.scale(a) + screen.v.scale(b)
    var total = 0.0, weights = 0.0
    for (y, down) in pixels_near(point.y, radius, gray.height) {
      for (x, across) in pixels_near(point.x, radius, gray.width) {
        total += across * down * F64(gray.row(y)[x])
        weights += across * down
      }
    }

    total / weights
  })
}

// Each comes with its weight.
fn pixels_near(position: F64, radius: F64, size: Int) -> List<(Int, F64)> {
  center = position.clamp(0.0, F64(size - 1))
  List
    .filled_by(15, i => center.to_int_clamped(0, size) + i - 7)
    .map(pixel => (pixel, radius - (F64(pixel) - center).abs()))
    .filter(((pixel, weight)) => 0 <= pixel < size and weight > 0.0)
}

// How far the tones are from following a round dot's shape. Large square dots are let off.
fn misfit(tones: [F64]) -> F64 {
  (across, down) = (wave(tones, at => at % 8), wave(tones, at => at / 8))
  round = change_to_follow(tones, List.filled_by(64, at => across[at % 8] + down[at / 8]))
  square = change_to_follow(tones, List.filled_by(64, at => max(across[at % 8], down[at / 8])))
  if median(tones) < mean(tones) and square < round { 0.0 } else { round }
}

fn wave(tones: [F64], line_of: fn(Int) -> Int) -> List<F64> {
  List.filled_by(8, line => {
    List.filled_by(64, at => tones[at] * (tau * F64(line - line_of(at)) / 8.0).cos()).sum()
  })
}

fn change_to_follow(tones: [F64], heights: [F64]) -> F64 {
  by_height = List.filled_by(64, at => at).sorted_by(at => heights[at])
  by_tone = tones.sorted_by(tone => tone)
  mean(List.filled_by(64, at => (tones[by_height[at]] - by_tone[at]).powi(2))) / 2.0
}

fn shade(tones: [F64]) -> F64 { mean(tones) / (1.0 + tones.sorted_by(tone => tone)[63]) }
fn variance(tones: [F64]) -> F64 { 1.0 + mean(tones.map(tone => (tone - mean(tones)).powi(2))) }
fn mean(values: [F64]) -> F64 { values.sum() / F64(values.size) }
fn median(values: [F64]) -> F64 { values.sorted_by(value => value)[values.size / 2] }
