// The rule that tells dots from everything else.

// How much an area differs from shifted copies of itself, as mean squared differences.
pub data Evidence {
  on_dots: (F64, F64),       // shifted to the next dot, in each of the screen's two directions
  halfway: (F64, F64, F64),  // shifted half as far, in those directions and diagonally
}

// A smaller difference than this is the grain of the paper, or a trace of compression.
const min_contrast = 24.0

// Copies have to match from dot to dot, and differ halfway, whichever way that is. If a pattern
// repeats in only one direction and matches at both whole steps, it matches at a halfway one too.
// `max_blur` is how large the first mismatch may be, as a share of the second.
pub fn Evidence.repeats_both_ways(self, max_blur: F64) -> Bool {
  // Anything that fails to repeat in one of the directions is refused, however well it repeats in
  // the other.
  claim if @on_dots.0 > max_blur * @least_halfway() { not result }
  claim if @on_dots.1 > max_blur * @least_halfway() { not result }

  @worst_on_dots() <= max_blur * @least_halfway()
    and @least_halfway() - @worst_on_dots() >= min_contrast
    and @least_halfway() >= 0.2 * @most_halfway()
}

fn Evidence.worst_on_dots(self) -> F64 { max(@on_dots.0, @on_dots.1) }
pub fn Evidence.least_halfway(self) -> F64 { min(@halfway.0, min(@halfway.1, @halfway.2)) }
fn Evidence.most_halfway(self) -> F64 { max(@halfway.0, max(@halfway.1, @halfway.2)) }

// The evidence for one cell, as sums over its pixels.
pub data CellTotals { on_dots: (i32, i32), halfway: (i32, i32, i32), pixels: i32 }

// One cell is little to go by, so the rule is looser than for a tile, and callers ignore strays.
const max_cell_blur = 0.6

pub fn CellTotals.repeats_both_ways(self) -> Bool {
  pixels = F64(@pixels)
  Evidence {
    on_dots: (F64(@on_dots.0) / pixels, F64(@on_dots.1) / pixels),
    halfway: (F64(@halfway.0) / pixels, F64(@halfway.1) / pixels, F64(@halfway.2) / pixels),
  }.repeats_both_ways(max_cell_blur)
}

// The same rule in whole numbers, for vector loops. It's above 0 if the cell repeats both ways, and
// below 0 if it doesn't. At 0, rounding decides, so ask `repeats_both_ways`.
//
// Nothing wraps for a cell of up to 80 by 80 pixels, which is twice the largest.
pub inline fn CellTotals.leeway(self) -> i32 {
  worst = max(@on_dots.0, @on_dots.1)
  least = min(@halfway.0, min(@halfway.1, @halfway.2))
  most = max(@halfway.0, max(@halfway.1, @halfway.2))
  min(3 *% least -% 5 *% worst, min(least -% worst -% 24 *% @pixels, 5 *% least -% most))
}
