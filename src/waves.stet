// Measures a screen's two waves in each cell: how strong they are, and where their crests lie.
//
// Dots of any size and shape make one wave along each of the screen's steps. The crests stay where
// they are throughout a photograph, whatever it shows, and drift under any other screen.
import cores
import math { tau }
import vectors { Vec2, vec2 }
import cpu/simd512
import ./cells
import ./contents { Disturbed }
import ./lanes { lanes }
import ./mask { Mask }
import ./picture { Rect }
import ./scan { Scan }
import ./screen { Screen }

// The cosine and the sine of each wave, and then the tone.
const parts = 5
const tone_part = 4

// Each list has a number for every cell of `window`, row by row, which is 0 beyond the page. A wave
// is an arrow, whose length is in levels of tone and whose direction is where its crests lie.
pub data Waves { window: Rect, across: [List<F32>; 2], down: [List<F32>; 2], tones: List<F32> }

// Bands are this many cells high, and each is measured on any core.
const band_height = 32

// Passes `judge` each band that has `wanted` cells, with its waves and those within `reach` of it.
// All the bands are as wide as the wanted cells are spread.
pub fn in_bands<T: Copy + Owned>(
  scan: Scan,
  screen: Screen,
  wanted: Mask,
  reach: Size,
  judge: concurrent fn(Rect, Waves) -> T fails Disturbed,
) -> List<T> {
  window = wanted.bounds() else return []
  tuner = Tuner(screen, scan.bounds, window.grown(reach))
  bands = window.bands(band_height).filter_map(band => {
    Rect { top, bottom, .. } = try wanted.seen_through(band).bounds()
    Rect { ..band, top, bottom }
  })

  cores.map(bands, band => judge(band, tuner.measure(scan, band.grown(reach))))
}

// What it takes to measure a screen's waves in some columns of cells, from `left` up to `right`.
pub type Tuner {
  screen: Screen,
  size: Size,
  left: Int,
  right: Int,
  weights: List<F32>,  // a cell counts half of each neighbor too, and its own middle most
  width: Size,         // of a row of pixels, padded to whole vectors
  turns: List<F32>,    // a row for each part, with the waves at each column of pixels
  leaks: List<F32>,    // what those rows come to, as `weigh_columns` gives it
}

pub fn Tuner.new(screen: Screen, page: Rect, window: Rect) -> Tuner {
  size = cells.cell_size(screen)
  Rect { left, right, .. } = window.within(page.in_cells(size))
  weights = List.filled_by(2 * size, at => {
    F32(F64(2 * min(at, 2 * size - 1 - at) + 1) / F64(2 * size * size))
  })

  width = ((right - left + 2) * size + lanes).round_up(lanes)
  var turns = List.filled(parts * width, F32(0)), leaks = List.filled(parts * width, F32(0))
  for x in 0..width {
    for part, turn in turns_at(screen, vec2(F64(first_pixel(left, size) + x), 0.0)) {
      turns[part * width + x] = turn
    }
  }

  weigh_columns(turns, weights, edit leaks)
  Tuner { screen, size, left, right, weights, width, turns, leaks }
}

fn first_pixel(cell: Int, size: Size) -> Int { cell * size + size / 2 - size }

fn turns_at(screen: Screen, point: Vec2<F64>) -> [F32; parts] {
  angles = screen.steps_in(point).scale(tau)
  [F32(angles.x.cos()), F32(angles.x.sin()), F32(angles.y.cos()), F32(angles.y.sin()), 1.0]
}

// The scan is read about this many rows of pixels at a time.
const piece_height = 96

// `window` has the columns that the tuner was made for.
pub fn Tuner.measure(self, scan: Scan, window: Rect) -> Waves {
  var waves = Waves {
    window,
    across: [zeros(window), zeros(window)],
    down: [zeros(window), zeros(window)],
    tones: zeros(window),
  }

  var columns = List.filled(parts * @width, F32(0)), sums = List.filled(parts * @width, F32(0))
  var pixels = List<u8>()
  for band in window.within(scan.bounds.in_cells(@size)).bands(piece_height.ceil_div(@size)) {
    (left, top) = (first_pixel(@left, @size), first_pixel(band.top, @size))
    area = Rect { left, top, right: left + @width, bottom: top + (band.height() + 1) * @size }
    pixels.grow_to(@width * area.height(), 0)
    scan.read_gray(area).copy_block(area, @width, edit pixels)

    turns = List.filled_by(area.height(), y => turns_at(@screen, vec2(0.0, F64(top + y))))
    for row in 0..band.height() {
      var weights = List<[F32; parts]>(), leak = [F32(0); parts]
      for y, weight in @weights {
        var weighed = turns[row * @size + y]
        for part in 0..parts {
          weighed[part] *= weight
          leak[part] += weighed[part]
        }

        weights.push(weighed)
      }

      weigh_rows(pixels[row * @size * @width..], weights, @turns, edit columns)
      weigh_columns(columns, @weights, edit sums)
      @store(sums, leak, band.top + row, edit waves)
    }
  }

  waves
}

fn zeros(window: Rect) -> List<F32> { List.filled(window.width() * window.height(), F32(0)) }

// A cell isn't quite one repeat wide, so even a flat tone `leak`s into its waves, and is taken out.
simd fn Tuner.store(self, sums: [F32], leak: [F32; parts], y: Int, edit waves: Waves) {
  (start, count) = (waves.window.index(@left, y), @right - @left)
  tones = sums[tone_part * @width..]
  for x in 0..count { waves.tones[start + x] = tones[x * @size] }
  for wave in 0..2 {
    (cosines, sines) = (sums[2 * wave * @width..], sums[(2 * wave + 1) * @width..])
    (cosine_leaks, sine_leaks) = (@leaks[2 * wave * @width..], @leaks[(2 * wave + 1) * @width..])
    edit across = waves.across[wave][start..][..count]
    edit down = waves.down[wave][start..][..count]
    for x in 0..count {
      at = x * @size
      flat = turned(leak[2 * wave], leak[2 * wave + 1], cosine_leaks[at], sine_leaks[at])
      (across[x], down[x]) = (cosines[at] - tones[at] * flat.0, sines[at] - tones[at] * flat.1)
    }
  }
}

inline fn turned(x: F32, y: F32, cosine: F32, sine: F32) -> (F32, F32) {
  (x * cosine - y * sine, x * sine + y * cosine)
}

// Sums down each column of pixels, and then turns the sums by that column's share of the waves.
simd fn weigh_rows(pixels: [u8], weights: [[F32; parts]], turns: [F32], edit out: [F32]) {
  simd512.enable()
  width = out.size / parts
  for x in 0..width by lanes {
    var sums = [[F32(0); lanes]; parts]
    for y, weight in weights {
      row = pixels[y * width + x..][..lanes]
      for part in 0..parts {
        for k in 0..lanes {
          sums[part][k] = weight[part].mul_add(F32(row[k]), sums[part][k])
        }
      }
    }

    for wave in 0..2 {
      (cosines, sines) =
        (turns[2 * wave * width + x..][..lanes], turns[(2 * wave + 1) * width + x..][..lanes])
      for k in 0..lanes {
        (sums[2 * wave][k], sums[2 * wave + 1][k]) =
          turned(sums[2 * wave][k], sums[2 * wave + 1][k], cosines[k], sines[k])
      }
    }

    for part in 0..parts { out[part * width + x..][..lanes].copy_from(sums[part]) }
  }
}

// Sums for a cell at every column, which takes less time than picking out those where cells begin.
simd fn weigh_columns(columns: [F32], weights: [F32], edit out: [F32]) {
  simd512.enable()
  (width, span) = (out.size / parts, weights.size + lanes - 1)
  for x in 0..width - span + 1 by lanes {
    var sums = [[F32(0); lanes]; parts]
    for at, weight in weights {
      for part in 0..parts {
        row = columns[part * width + x + at..][..lanes]
        for k in 0..lanes { sums[part][k] = weight.mul_add(row[k], sums[part][k]) }
      }
    }

    for part in 0..parts { out[part * width + x..][..lanes].copy_from(sums[part]) }
  }
}
