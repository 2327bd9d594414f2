// Tells hatching in solid ink from a photograph's detail, by lines that are thinner than a dot.
import math { tau }
import vectors { vec2 }
import ./cells
import ./mask { Mask }
import ../picture { Picture, Rect }
import ../screen { Screen }
import ./waves { between, crests }

// Those of the `doubtful` cells where black or white lines have over `min_share` of the dots'
// contrast, over 13 by 13 cells, and the scraps that are mostly within six cells of those.
pub fn hatched_cells(gray: Picture, screen: Screen, doubtful: Mask, min_share: F64) -> Mask {
  (measured, size) = (doubtful.grown().grown(), cells.cell_size(screen))
  window = measured.bounds() else return measured
  angles = crests(gray, screen, window)
  var scores = List.filled(angles.size, [0, 0])
  measured.each_cell((x, y) => {
    at = window.index(x, y)
    origin = screen.u.scale(angles[at].0 / tau + 0.5) + screen.v.scale(angles[at].1 / tau + 0.5)
    center = vec2(F64(x * size + size / 2) - 0.5, F64(y * size + size / 2) - 0.5)
    dot = origin + screen.nearest_dot(center - origin)

    // White lines are black ones in the negative, whose dots are the holes.
    for color, (sign, shift) in [(1.0, 0.0), (-1.0, 0.5)] {
      scores[at][color] = score(min_share, (a, b) => {
        point = dot + screen.u.scale(a + shift) + screen.v.scale(b + shift)
        sign * between(point, gray.bounds(), (i, j) => F64(gray.row(j)[i]))
      })
    }
  })

  lined = Mask(
    doubtful.window,
    (x, y) => doubtful.has(x, y) and [0, 1].any(color => {
      around = Rect { left: x - 6, top: y - 6, right: x + 7, bottom: y + 7 }.within(window)
      var total = 0
      for row in around.top..around.bottom {
        total += scores[window.index(around.left, row)..][..around.width()].sum(each => each[color])
      }

      total > 0
    }),
  )

  near = lined.grown().grown().grown().grown().grown().grown()
  lined.union(doubtful.without(lined).parts_where(part => 2 * near.count_in(part) > part.size))
}

fn score(min_share: F64, tone: fn(F64, F64) -> F64) -> Int {
  lines = contrast(tone) + contrast((x, y) => tone(y, x))
  excess = lines - min_share * (tone(0.5, 0.5) - tone(0.0, 0.0)).abs()
  (excess / 2.0).round().to_int_clamped(-190, 190)
}

// A line's contrast is from its lightest point to the darkest of those that should be beside it.
fn contrast(tone: fn(F64, F64) -> F64) -> F64 {
  over_hole = gap([tone(0.5, 0.5)], [tone(0.5, 0.0), tone(0.5, 1.0)])
  rows = [-0.25, 0.0, 0.25].map(y => {
    open = [-1.0, 0.0, 1.0, 2.0].map(x => min(tone(x, -0.5), tone(x, 0.5)))
    sides = if y == 0.0 {
      (max(open[1], open[2]), max(open[0], open[3]))
    } else {
      (tone(0.5, y - 0.5), tone(0.5, y + 0.5))
    }

    line = List.filled_by(7, i => tone(F64(i) - 2.5, y))
    gap(line, [sides.0, sides.1, tone(0.5, y - 1.0), tone(0.5, y + 1.0)])
  })

  slants = [-1.0, 1.0].map(slope => {
    open = [-1.0, -0.5, 0.0, 0.5, 1.0].map(x => {
      min(tone(x, slope * (x + 0.5)), tone(x + 1.0, slope * (x - 0.5)))
    })

    farther = max(max(open[1], open[3]), min(open[0], open[4]))
    line = List.filled_by(9, i => tone(F64(i - 3) / 2.0, slope * F64(i - 4) / 2.0))
    gap(line, [open[2], farther, tone(0.25, 0.25 * slope), tone(0.75, -0.25 * slope)])
  })

  2.0 * over_hole + rows[1] + (rows[0] + rows[2]) / 2.0 + (slants[0] + slants[1])
}

fn gap(line: [F64], sides: [F64]) -> F64 {
  max((sides.min() else panic("no sides")) - (line.max() else panic("no line")), 0.0)
}
