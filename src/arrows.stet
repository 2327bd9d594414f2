// A wave in each cell as a short arrow of whole numbers, which points the way that its crests lie.
//
// Arrows that point one way add up to a long one, and those that drift cancel out.
import cpu/simd512
import ./picture { Rect }
import ./totals { Reach, Term, row_totals, square_totals }
import ./waves { Waves }

// Every cell gets about the same say: its arrow is made this long, unless it's as faint as grain.
pub const unit = 64
const grain: F32 = 1.5

// The crests are taken from this far around a cell, so that it's judged by the dots well inside a
// photograph, even at a join.
pub const crest_reach = 6

// One wave's arrow in each cell of `window`, row by row.
pub data Arrows { window: Rect, across: List<Term>, down: List<Term>, lengths: List<Term> }

// The totals of the arrows around each cell, and of their lengths.
pub data ArrowSums { across: List<i16>, down: List<i16>, lengths: List<i16> }

pub fn Arrows.new(waves: Waves, wave: Int) -> Arrows {
  Arrows.of(waves.window, waves.across[wave], waves.down[wave])
}

// Strong detail shakes the waves from cell to cell, but evens out over 3 by 3 of them.
pub fn Arrows.softened(waves: Waves, wave: Int) -> Arrows {
  width = waves.window.width()
  Arrows.of(
    waves.window,
    means_of_three(means_of_three(waves.across[wave], width), 1),
    means_of_three(means_of_three(waves.down[wave], width), 1),
  )
}

simd fn means_of_three(values: [F32], step: Size) -> List<F32> {
  simd512.enable()
  var means = List.filled(values.size, F32(0))
  edit middle = means[step..values.size - step]
  (before, here, after) =
    (values[..middle.size], values[step..][..middle.size], values[2 * step..][..middle.size])
  for at in 0..middle.size {
    middle[at] = (before[at] + here[at] + after[at]) * (1.0 / 3.0)
  }

  means
}

simd fn Arrows.of(window: Rect, across: [F32], down: [F32]) -> Arrows {
  require down.size == across.size

  simd512.enable()
  var xs = List.filled(across.size, Term(0)), ys = List.filled(across.size, Term(0))
  var lengths = List.filled(across.size, Term(0))
  for at in 0..across.size {
    square = across[at] * across[at] + down[at] * down[at]
    scale = F32(unit) / (square + grain * grain).sqrt()
    xs[at] = i16((across[at] * scale).to_int_clamped(-unit, unit))
    ys[at] = i16((down[at] * scale).to_int_clamped(-unit, unit))
    lengths[at] = i16((square.sqrt() * scale).to_int_clamped(0, unit))
  }

  Arrows { window, across: xs, down: ys, lengths }
}

// The totals over a square around each cell, for those that are `reach` in from the window's edges.
pub fn Arrows.summed(self, reach: Reach) -> ArrowSums {
  width = @window.width()
  ArrowSums {
    across: square_totals(@across, width, reach),
    down: square_totals(@down, width, reach),
    lengths: square_totals(@lengths, width, reach),
  }
}

pub fn Arrows.summed_across(self, reach: Reach) -> ArrowSums {
  ArrowSums {
    across: row_totals(@across, reach),
    down: row_totals(@down, reach),
    lengths: row_totals(@lengths, reach),
  }
}

pub fn ArrowSums.angle_at(self, at: Int) -> F64 { F64(@down[at]).atan2(F64(@across[at])) }
