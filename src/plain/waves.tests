// Measures a screen's two waves in each cell, and says where they keep in step.
//
// Sums of floats are made in the tuned version's order, so that both round alike.
import math { tau }
import vectors { Vec2, vec2 }
import ./cells
import ./mask { Mask }
import ../picture { Picture, Rect }
import ../screen { Screen }

// A wave is an arrow, whose length is in levels of tone and whose direction is where its crests
// lie.
pub data Cell { waves: [(F32, F32); 2], tone: F32 }

// Returns the cells of `window` row by row. Those beyond the page are all 0.
pub fn measure(gray: Picture, screen: Screen, window: Rect) -> List<Cell> {
  size = cells.cell_size(screen)
  var found =
    List.filled(window.width() * window.height(), Cell { waves: [(0.0, 0.0); 2], tone: 0.0 })
  on_page = window.within(gray.bounds().in_cells(size))

  // A cell counts half of each neighbor too, and its own middle most.
  weights = List.filled_by(2 * size, at => {
    F32((F64(size) - (F64(at - size) + 0.5).abs()) / F64(size * size))
  })

  left = on_page.left * size - size.ceil_div(2)
  across = List.filled_by((on_page.width() + 1) * size, x => turns(screen, left + x, 0))
  for row in on_page.top..on_page.bottom {
    top = row * size - size.ceil_div(2)
    var columns = List.filled(across.size, [F32(0); 5]), flat = [F32(0); 5]
    for y, weight in weights {
      (down, pixels) = (turns(screen, 0, top + y), gray.row(mirrored(top + y, gray.height)))
      for part in 0..5 { flat[part] += weight * down[part] }
      for x, edit column in columns {
        tone = F32(pixels[mirrored(left + x, gray.width)])
        for part in 0..5 {
          column[part] = (weight * down[part]).mul_add(tone, column[part])
        }
      }
    }

    for column in on_page.left..on_page.right {
      var sums = [F32(0); 5], flat_across = [F32(0); 5]
      for at, weight in weights {
        x = (column - on_page.left) * size + at
        for part, value in turned(columns[x], across[x]) {
          sums[part] = weight.mul_add(value, sums[part])
        }

        for part, turn in across[x] { flat_across[part] = weight.mul_add(turn, flat_across[part]) }
      }

      // What a flat tone would give is taken out.
      leaks = turned(flat, flat_across)
      net = List.filled_by(4, part => sums[part] - sums[4] * leaks[part])
      found[window.index(column, row)] = Cell {
        waves: [(net[0], net[1]), (net[2], net[3])],
        tone: sums[4],
      }
    }
  }

  found
}

// The cosine and the sine of each wave, and 1 for the tone.
fn turns(screen: Screen, x: Int, y: Int) -> [F32; 5] {
  steps = screen.steps_in(vec2(F64(x), F64(y)))
  (a, b) = (steps.x * tau, steps.y * tau)
  [F32(a.cos()), F32(a.sin()), F32(b.cos()), F32(b.sin()), 1.0]
}

fn turned(a: [F32; 5], by: [F32; 5]) -> [F32; 5] {
  [
    a[0] * by[0] - a[1] * by[1],
    a[0] * by[1] + a[1] * by[0],
    a[2] * by[2] - a[3] * by[3],
    a[2] * by[3] + a[3] * by[2],
    a[4],
  ]
}

fn mirrored(position: Int, size: Int) -> Int {
  folded = position.floor_mod(2 * size)
  min(folded, 2 * size - 1 - folded)
}

// A wave's arrow is made 64 long, unless it's as faint as grain.
data Arrow { x: Int, y: Int, length: Int }

fn arrow_of(wave: (F32, F32)) -> Arrow {
  square = wave.0 * wave.0 + wave.1 * wave.1
  scale = 64.0 / (square + 2.25).sqrt()
  Arrow {
    x: (wave.0 * scale).to_int_clamped(-64, 64),
    y: (wave.1 * scale).to_int_clamped(-64, 64),
    length: (square.sqrt() * scale).to_int_clamped(0, 64),
  }
}

fn length_of(sum: Arrow) -> F32 { (F32(sum.x) * F32(sum.x) + F32(sum.y) * F32(sum.y)).sqrt() }

// For each cell of `window`, how far one wave's arrow goes along the sum of those within `reach`.
// That's multiplied by the length of the sum, which follows it.
fn agreements(cells_around: [Cell], wave: Int, window: Rect, reach: Int) -> List<(F32, F32)> {
  arrows = cells_around.map(cell => arrow_of(cell.waves[wave]))
  var found = List<(F32, F32)>()
  for at, sum in totals_near(window, reach, arrows) {
    (x, y) = (window.left + at % window.width(), window.top + at / window.width())
    own = arrows[window.grown(reach).index(x, y)]
    found.push((F32(own.x * sum.x + own.y * sum.y), length_of(sum)))
  }

  found
}

// For each cell of `window`, the total of the arrows within `reach`. They extend that far beyond
// it.
fn totals_near(window: Rect, reach: Int, arrows: [Arrow]) -> List<Arrow> {
  (width, side) = (window.width() + 2 * reach, 2 * reach + 1)
  var totals = List<Arrow>()
  for y in 0..window.height() {
    columns =
      List.filled_by(width, x => total(List.filled_by(side, dy => arrows[(y + dy) * width + x])))
    for x in 0..window.width() { totals.push(total(columns[x..][..side])) }
  }

  totals
}

fn total(arrows: [Arrow]) -> Arrow {
  var x = 0, y = 0, length = 0
  for arrow in arrows {
    (x, y, length) = (x + arrow.x, y + arrow.y, length + arrow.length)
  }

  Arrow { x, y, length }
}

// Every `step`th row in which a wave drifts or fades at four of the `printed` cells in succession.
pub fn drifting_rows(gray: Picture, screen: Screen, printed: Mask, step: Int) -> List<Int> {
  Rect { left, top, right, bottom } = printed.window
  List.filled_by(bottom - top, at => top + at).filter(y => {
    if y % step != 0 { return false }
    row = measure(gray, screen, Rect { left: left - 5, top: y, right: right + 5, bottom: y + 1 })
    drifts = List.filled_by(
      right - left,
      at => printed.has(left + at, y) and [0, 1].any(wave => {
        sum = total(row[at..at + 11].map(cell => arrow_of(cell.waves[wave])))
        100 * (sum.x * sum.x + sum.y * sum.y) < 49 * max(sum.length, 640) * max(sum.length, 640)
      }),
    )

    List.filled_by(max(drifts.size - 3, 0), at => drifts[at..at + 4].all(each => each)).has(true)
  })
}

// The cells whose two waves are both in step with those around them.
pub fn steady_cells(gray: Picture, screen: Screen, window: Rect) -> Mask {
  (around, wider) = (window.grown(4), window.grown(5))
  measured = measure(gray, screen, wider)
  by_wave = [0, 1].map(wave => {
    var softened = List<Arrow>()
    for y in around.top..around.bottom {
      for x in around.left..around.right {
        columns = [x - 1, x, x + 1].map(column => {
          mean_of_three(
            [y - 1, y, y + 1].map(row => measured[wider.index(column, row)].waves[wave])
          )
        })

        softened.push(arrow_of(mean_of_three(columns)))
      }
    }

    sums = totals_near(window, 4, softened)
    Mask(window, (x, y) => {
      (own, sum) = (arrow_of(measured[wider.index(x, y)].waves[wave]), sums[window.index(x, y)])
      length = length_of(sum)
      length >= 0.7 * F32(sum.length)
        and length >= 12.0 * 64.0
        and F32(own.x * sum.x + own.y * sum.y) >= 32.0 * length
    })
  })

  by_wave[0].intersection(by_wave[1])
}

fn mean_of_three(waves: [(F32, F32)]) -> (F32, F32) {
  third: F32 = 1.0 / 3.0
  ((waves[0].0 + waves[1].0 + waves[2].0) * third, (waves[0].1 + waves[1].1 + waves[2].1) * third)
}

// The cells around which the weaker wave is 2/5 of the stronger, cell by cell.
pub fn even_cells(gray: Picture, screen: Screen, window: Rect) -> Mask {
  totals = totals_near(window, 4, measure(gray, screen, window.grown(4)).map(cell => {
    halves = cell.waves.map(((x, y)) => (2.0 * (x * x + y * y).sqrt()).to_int_clamped(0, 190))
    Arrow { x: min(halves[0], halves[1]), y: max(halves[0], halves[1]), length: 0 }
  }))

  Mask(window, (x, y) => 5 * totals[window.index(x, y)].x >= 2 * totals[window.index(x, y)].y)
}

// The cells around which both waves average at least this many levels, over 13 by 13 cells.
pub fn cells_with_waves(gray: Picture, screen: Screen, window: Rect, levels: F64) -> Mask {
  measured = measure(gray, screen, window.grown(6))
  by_wave = [0, 1].map(wave => {
    totals_near(window, 6, measured.map(cell => {
      (x, y) = cell.waves[wave]
      Arrow {
        x: (2.0 * x).to_int_clamped(-190, 190),
        y: (2.0 * y).to_int_clamped(-190, 190),
        length: 0,
      }
    }))
  })

  Mask(window, (x, y) => by_wave.all(totals => {
    sum = totals[window.index(x, y)]
    F64(sum.x).hypot(F64(sum.y)) >= levels * (2.0 * 13.0 * 13.0)
  }))
}

// How far each cell's arrows go the way of those around it, row by row. At best, that's 128.
pub fn strengths(gray: Picture, screen: Screen, window: Rect) -> List<Int> {
  measured = measure(gray, screen, window.grown(6))
  by_wave = [0, 1].map(wave => agreements(measured, wave, window, 6))
  List.filled_by(window.width() * window.height(), at => by_wave.sum(each => {
    (each[at].0 / max(each[at].1, 13.0 * 13.0 * 16.0)).to_int_clamped(-64, 64)
  }))
}

// The angles of the two waves' crests, over 13 by 13 cells around each cell, row by row.
pub fn crests(gray: Picture, screen: Screen, window: Rect) -> List<(F64, F64)> {
  measured = measure(gray, screen, window.grown(6))
  angles = [0, 1].map(wave => {
    sums = totals_near(window, 6, measured.map(cell => arrow_of(cell.waves[wave])))
    sums.map(sum => F64(sum.y).atan2(F64(sum.x)))
  })

  List.filled_by(angles[0].size, at => (angles[0][at], angles[1][at]))
}

// Corrects a screen that's slightly off, so that its crests don't drift over the cells of `dots`.
pub fn without_drift(gray: Picture, screen: Screen, dots: Mask) -> Screen {
  measured = measure(gray, screen, dots.window)

  // How many of each wave's crests there are to a pixel, across and down.
  rates = [0, 1].map(wave => {
    by_axis = [(1, 0), (0, 1)].map(((dx, dy)) => {
      var along = 0, aside = 0
      dots.each_cell((x, y) => {
        if not dots.has(x + 2 * dx, y + 2 * dy) { return }
        a = arrow_of(measured[dots.window.index(x, y)].waves[wave])
        b = arrow_of(measured[dots.window.index(x + 2 * dx, y + 2 * dy)].waves[wave])
        (along, aside) = (along + a.x * b.x + a.y * b.y, aside + a.x * b.y - a.y * b.x)
      })

      drift = F64(aside).atan2(F64(along)) * (1.0 / (tau * F64(2 * cells.cell_size(screen))))
      screen.steps_in(vec2(F64(dx), F64(dy))).component(wave) - drift
    })

    vec2(by_axis[0], by_axis[1])
  })

  area = 1.0 / rates[0].cross(rates[1])
  (u, v) = (vec2(rates[1].y, -rates[1].x), vec2(-rates[0].y, rates[0].x))
  Screen.from_steps(u.scale(area), v.scale(area)) else screen
}

// Interpolates between the four whole points around it, or the nearest ones in `bounds`.
pub fn between(point: Vec2<F64>, bounds: Rect, value: fn(Int, Int) -> F64) -> F64 {
  var total = 0.0
  for (dx, dy) in [(0.0, 0.0), (1.0, 0.0), (0.0, 1.0), (1.0, 1.0)] {
    (x, y) = (point.x.floor() + dx, point.y.floor() + dy)
    nearest = value(
      x.to_int_clamped(bounds.left, bounds.right - 1),
      y.to_int_clamped(bounds.top, bounds.bottom - 1),
    )
    total += (1.0 - (x - point.x).abs()) * (1.0 - (y - point.y).abs()) * nearest
  }

  total
}
