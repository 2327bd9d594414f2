// Looks closely at one repeat of a pattern, and measures how much it's shaped like a dot.
import math { tau }
import vectors { vec2 }
import ./cells
import ./mask { Cell }
import ./picture { Picture, Rect }
import ./scan { Scan }
import ./screen { Screen, Shift }

// A repeat's tones are taken at this many places along each of its steps, row by row.
const points = 8

// The repeat that's centered on a cell. `gray` has the repeats around it too, and `area` is the
// cell's pixels.
pub type Repeat { screen: Screen, gray: Picture, area: Rect, center: Shift }

pub fn Repeat.new(scan: Scan, screen: Screen, cell: Cell) -> Repeat {
  ((x, y), size) = (cell, cells.cell_size(screen))
  area = Rect { left: x, top: y, right: x + 1, bottom: y + 1 }.scaled(size)
  Repeat {
    screen,
    gray: scan.read_gray(area.grown(2 * size)),
    area,
    center: vec2(F64(area.left + area.right), F64(area.top + area.bottom)).scale(0.5),
  }
}

pub fn Repeat.tones(self) -> List<F64> { @tones_around(@center) }

// The tones of its two neighbors, which are about this many cells away on either side.
pub fn Repeat.tones_beside(self, dx: Int, dy: Int) -> (List<F64>, List<F64>) {
  step = @screen.nearest_dot(vec2(F64(dx), F64(dy)).scale(@screen.spacing()))
  (@tones_around(@center - step), @tones_around(@center + step))
}

fn Repeat.tones_around(self, center: Shift) -> List<F64> {
  radius = max(@screen.spacing() / F64(points), 1.5)
  List.filled_by(points * points, i => {
    steps = vec2(F64(i % points), F64(i / points)).map(at => (at + 0.5) / F64(points) - 0.5)
    tone_at(@gray, center + @screen.u.scale(steps.x) + @screen.v.scale(steps.y), radius)
  })
}

// Whether its cell has anything but pure black and white.
pub fn Repeat.has_grays(self) -> Bool { @gray.has_grays(@area) }

// What a repeat looks like, once it's moved to have its ink in the middle.
pub data Shape {
  hollowness: F64,  // the share of its slopes that get lighter toward the middle
  elongation: F64,  // its change if across and down are swapped, as a share of its variance
}

pub fn Repeat.shape(self) -> Shape {
  rough = @tones()
  middle = @center
    + @screen.u.scale(darkest_step(rough, i => i % points))
    + @screen.v.scale(darkest_step(rough, i => i / points))
  tones = @tones_around(middle)
  swapped = List.filled_by(tones.size, i => tones[i % points * points + i / points])

  var hollow = 0.0, all = 1.0
  for row in (tones + swapped).chunks(points) {
    for i in 1..points / 2 {
      for rise in [row[i] - row[i - 1], row[points - 1 - i] - row[points - i]] {
        hollow += max(rise, 0.0).powi(2)
        all += rise.powi(2)
      }
    }
  }

  change = mean(List.filled_by(tones.size, i => (tones[i] - swapped[i]).powi(2)))
  Shape { hollowness: hollow / all, elongation: change / variance_of(tones) }
}

// How far a wave's trough is from the middle of a repeat, as a share of a step.
fn darkest_step(tones: [F64], line_of: fn(Int) -> Int) -> F64 {
  var along = 0.0, aside = 0.0
  for i, tone in tones {
    angle = tau * ((F64(line_of(i)) + 0.5) / F64(points) - 0.5)
    (along, aside) = (along - tone * angle.cos(), aside - tone * angle.sin())
  }

  aside.atan2(along) / tau
}

// It's at least 1, so that it can be divided by.
pub fn variance_of(tones: [F64]) -> F64 {
  average = mean(tones)
  1.0 + mean(tones.map(tone => (tone - average).powi(2)))
}

// The screen's two waves add up to a hill, which a dot follows from its ink to its paper. This is
// how much the tones have to change to do so. Large square dots leave lines of paper instead.
pub fn misfit(tones: [F64]) -> F64 {
  across = wave_in(List.filled_by(points, x => mean(tones.chunks(points).map(row => row[x]))))
  down = wave_in(tones.chunks(points).map(row => mean(row)))
  from_round = change_to_follow(tones, i => across[i % points] + down[i / points])
  from_square = change_to_follow(tones, i => max(across[i % points], down[i / points]))
  if median(tones) < mean(tones) and from_square < from_round { 0.0 } else { from_round }
}

// The part of the tones that rises and falls once in a repeat.
fn wave_in(tones: [F64]) -> List<F64> {
  List.filled_by(points, at => {
    List.filled_by(points, i => tones[i] * (tau * F64(at - i) / F64(points)).cos()).sum()
  })
}

// Half the mean squared change, if the tones are rearranged to be in the order of the heights.
fn change_to_follow(tones: [F64], height: fn(Int) -> F64) -> F64 {
  order = List.filled_by(tones.size, i => i).sorted_by(i => height(i))
  sorted = tones.sorted_by(tone => tone)
  mean(List.filled_by(tones.size, i => (tones[order[i]] - sorted[i]).powi(2))) / 2.0
}

// An average of the pixels within `radius`, in which the nearest count most. Beyond the page's
// edge, it's the tone of the edge.
fn tone_at(gray: Picture, point: Shift, radius: F64) -> F64 {
  Rect { left, top, right, bottom } = gray.bounds()
  (x, y) = (point.x.clamp(F64(left), F64(right - 1)), point.y.clamp(F64(top), F64(bottom - 1)))
  var total = 0.0, weights = 0.0
  for row in first_in(y - radius, top, bottom)..first_in(y + radius, top, bottom) {
    tones = gray.row(row)
    for column in first_in(x - radius, left, right)..first_in(x + radius, left, right) {
      weight = (radius - (F64(column) - x).abs()) * (radius - (F64(row) - y).abs())
      total += weight * F64(tones[column - left])
      weights += weight
    }
  }

  total / weights
}

fn first_in(from: F64, low: Int, high: Int) -> Int { from.ceil().to_int_clamped(low, high) }

pub fn mean(values: [F64]) -> F64 { values.sum() / F64(values.size) }

pub fn median(values: [F64]) -> F64 { values.sorted_by(value => value)[values.size / 2] }
