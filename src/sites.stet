// Finds the exact place of the dot or the hole in each cell, and reads the scan's tones around it.
import math { tau }
import vectors { Vec2, vec2 }
import ./arrows { ArrowSums, Arrows, crest_reach }
import ./cells
import ./mask { Cell, Mask }
import ./picture { Picture, Rect }
import ./scan { Scan }
import ./screen { Screen }
import ./waves { Waves, in_bands }

// A place on the page, in pixels.
pub type Point = Vec2<F64>

// A cell, with the pixels and the waves around it.
pub type Site {
  pub readonly cell: Cell,
  screen: Screen,
  size: Size,
  page: Rect,
  gray: read Picture,
  waves: read Waves,
  sums: [ArrowSums],
}

// Returns what `measure` finds at each of the `wanted` cells. It may look at the pixels of
// `margin` more cells on each side.
pub fn measure_sites<T: Copy + Owned>(
  scan: Scan,
  screen: Screen,
  wanted: Mask,
  margin: Size,
  measure: concurrent fn(Site) -> T?,
) -> List<T> {
  size = cells.cell_size(screen)
  bands = in_bands(scan, screen, wanted, crest_reach, (band, waves) => {
    sums = [0, 1].map(wave => Arrows(waves, wave).summed(crest_reach))
    gray = scan.read_gray(band.grown(margin).scaled(size))
    var found = List<T>()
    wanted.seen_through(band).each_cell((x, y) => {
      site = Site { cell: (x, y), screen, size, page: scan.bounds, gray, waves, sums }
      if measure(site) is some(measured) { found.push(measured) }
    })

    found
  })

  bands.flatten()
}

// The middle of the nearest hole between dots, which is where both waves have a crest.
pub fn Site.hole(self) -> Point { @nearest(0.0) }

// The middle of the nearest dot.
pub fn Site.dot(self) -> Point { @nearest(0.5) }

// The nearest point that's this share of a `turn` past the crests.
fn Site.nearest(self, turn: F64) -> Point {
  at = @waves.window.index(@cell.0, @cell.1)
  origin = @screen.u.scale(@sums[0].angle_at(at) / tau + turn)
    + @screen.v.scale(@sums[1].angle_at(at) / tau + turn)
  origin + @screen.nearest_dot(@center() - origin)
}

fn Site.center(self) -> Point {
  vec2(F64(@cell.0 * @size + @size / 2) - 0.5, F64(@cell.1 * @size + @size / 2) - 0.5)
}

pub fn Site.tone_at(self, point: Point) -> F64 {
  blended(point, @gray.bounds(), (x, y) => F64(@gray.run(y, x, x + 1)[0]))
}

// The tone at so many of the screen's two steps from a point.
pub fn Site.tone_from(self, point: Point, a: F64, b: F64) -> F64 {
  @tone_at(point + @screen.u.scale(a) + @screen.v.scale(b))
}

// The cell's tone, with its dots averaged away.
pub fn Site.average(self) -> F64 { F64(@waves.tones[@waves.window.index(@cell.0, @cell.1)]) }

// The same for a point, between the cells around it.
pub fn Site.average_at(self, point: Point) -> F64 {
  blended(
    vec2(F64(@cell.0), F64(@cell.1)) + (point - @center()).scale(1.0 / F64(@size)),
    @waves.window.within(@page.in_cells(@size)),
    (x, y) => F64(@waves.tones[@waves.window.index(x, y)]),
  )
}

// Interpolates between the four whole points around it, or the nearest ones in `bounds`.
fn blended(point: Vec2<F64>, bounds: Rect, tone_at: fn(Int, Int) -> F64) -> F64 {
  var tone = 0.0
  for y in [point.y.floor(), point.y.floor() + 1.0] {
    for x in [point.x.floor(), point.x.floor() + 1.0] {
      share = (1.0 - (x - point.x).abs()) * (1.0 - (y - point.y).abs())
      column = x.to_int_clamped(bounds.left, bounds.right - 1)
      tone += share * tone_at(column, y.to_int_clamped(bounds.top, bounds.bottom - 1))
    }
  }

  tone
}
