// Measures a screen more exactly than a tile can, by how its waves drift over many dots.
import math { tau }
import vectors { vec2 }
import ./arrows { Arrows }
import ./cells
import ./mask { Mask }
import ./scan { Scan }
import ./screen { Screen }
import ./waves { in_bands }

// The drift is measured between cells that are this far apart.
const drift_reach = 2

// Corrects a screen that's slightly off, so that its crests don't drift over the cells of `dots`.
pub fn without_drift(scan: Scan, screen: Screen, dots: Mask) -> Screen {
  bands = in_bands(scan, screen, dots, drift_reach, (band, waves) => {
    own = dots.seen_through(band)
    [Arrows(waves, 0), Arrows(waves, 1)].map(each => {
      (turn_of(each, own, dots, drift_reach, 0), turn_of(each, own, dots, 0, drift_reach))
    })
  })

  // How many of each wave's crests there are to a pixel, across and down.
  (across, down) = (screen.steps_in(vec2(1.0, 0.0)), screen.steps_in(vec2(0.0, 1.0)))
  rates = List.filled_by(2, wave => {
    drift =
      vec2(angle_of(bands.map(band => band[wave].0)), angle_of(bands.map(band => band[wave].1)))
    vec2(across.component(wave), down.component(wave))
      - drift.scale(1.0 / (tau * F64(drift_reach * cells.cell_size(screen))))
  })

  area = 1.0 / rates[0].cross(rates[1])
  (u, v) = (vec2(rates[1].y, -rates[1].x), vec2(-rates[0].y, rates[0].x))
  Screen.from_steps(u.scale(area), v.scale(area)) else screen
}

fn angle_of(turns: [(Int, Int)]) -> F64 {
  F64(turns.sum(turn => turn.1)).atan2(F64(turns.sum(turn => turn.0)))
}

// An arrow that shows how the arrows turn, from the cells of `from` to those of `to` a step away.
fn turn_of(wave: Arrows, from: Mask, to: Mask, dx: Int, dy: Int) -> (Int, Int) {
  var along = 0, aside = 0
  from.each_cell((x, y) => {
    if not to.has(x + dx, y + dy) { return }
    (a, b) = (wave.window.index(x, y), wave.window.index(x + dx, y + dy))
    along += Int(wave.across[a]) * wave.across[b] + Int(wave.down[a]) * wave.down[b]
    aside += Int(wave.across[a]) * wave.down[b] - Int(wave.down[a]) * wave.across[b]
  })

  (along, aside)
}
