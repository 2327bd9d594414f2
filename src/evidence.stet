// The rule that tells dots from everything else.
part proofs/evidence

import ./screen { max_step }

// How much an area differs from shifted copies of itself, as mean squared differences.
pub data Evidence {
  on_dots: (F64, F64),       // shifted to the next dot, in each of the screen's two directions
  halfway: (F64, F64, F64),  // shifted half as far, in those directions and diagonally
}

// A smaller difference than this is the grain of the paper, or a trace of compression.
const min_contrast = 24.0

// `max_blur` is how large the mismatch from dot to dot may be, as a share of the least one halfway.
// `min_balance` is how small that may be, as a share of the greatest.
pub data Limits { max_blur: F64, min_balance: F64 }

// A tile has to be clear to be measured, and a photograph only needs one such tile.
pub const for_dots = Limits { max_blur: 0.4, min_balance: 0.2 }

// In middle tones, oval dots join in chains, which differ little halfway along. To be told from
// lines, they have to match all the better from dot to dot.
pub const for_chains = Limits { max_blur: 0.15, min_balance: 0.07 }

// Copies have to match from dot to dot, and differ halfway, whichever way that is. If a pattern
// repeats in only one direction and matches at both whole steps, it matches at a halfway one too.
pub fn Evidence.repeats_both_ways(self, limits: Limits) -> Bool {
  // Anything that fails to repeat in one of the directions is refused, however well it repeats in
  // the other.
  claim if @on_dots.0 > limits.max_blur * @least_halfway() { not result }
  claim if @on_dots.1 > limits.max_blur * @least_halfway() { not result }

  @worst_on_dots() <= limits.max_blur * @least_halfway()
    and @least_halfway() - @worst_on_dots() >= min_contrast
    and @least_halfway() >= limits.min_balance * @most_halfway()
}

// Whether, in each direction, a copy that's a whole step away has at most this share of the
// mismatch of any that's halfway, and less of it by more than the paper's grain.
pub spec fn Evidence.is_clear_both_ways(self, share: F64) -> Bool {
  least = min(@halfway.0, min(@halfway.1, @halfway.2))
  @on_dots.0 <= share * least
    and @on_dots.1 <= share * least
    and least - max(@on_dots.0, @on_dots.1) >= 24.0
}

fn Evidence.worst_on_dots(self) -> F64 { max(@on_dots.0, @on_dots.1) }
pub fn Evidence.least_halfway(self) -> F64 { min(@halfway.0, min(@halfway.1, @halfway.2)) }
fn Evidence.most_halfway(self) -> F64 { max(@halfway.0, max(@halfway.1, @halfway.2)) }

// The evidence for one cell, as sums over its pixels.
pub data CellTotals { on_dots: (i32, i32), halfway: (i32, i32, i32), pixels: i32 }

// One cell is little to go by, so the rule is looser than for a tile, and callers ignore strays.
const max_cell_blur = 0.6

// The greatest halfway mismatch may be this many times the least. That lets chains through, except
// in the smallest cells, where interpolating makes lines look just like them.
inline fn CellTotals.max_imbalance(self) -> i32 {
  if @pixels >= 25 { 10 } else { 5 }
}

pub fn CellTotals.repeats_both_ways(self) -> Bool {
  pixels = F64(@pixels)
  Evidence {
    on_dots: (F64(@on_dots.0) / pixels, F64(@on_dots.1) / pixels),
    halfway: (F64(@halfway.0) / pixels, F64(@halfway.1) / pixels, F64(@halfway.2) / pixels),
  }.repeats_both_ways(Limits { max_blur: max_cell_blur, min_balance: 1.0 / F64(@max_imbalance()) })
}

// The most that one pixel adds to a total.
pub const max_square = 255 * 255

// Whether these could be the totals of a cell, which is at most `max_step` pixels wide.
pub spec fn CellTotals.is_in_range(self) -> Bool {
  1 <= @pixels <= max_step * max_step
    and [@on_dots.0, @on_dots.1, @halfway.0, @halfway.1, @halfway.2].all(total => {
      0 <= total <= max_square * @pixels
    })
}

// Whether, in each direction, a whole step has at most 3/5 of the mismatch of every half step, and
// 24 less for each pixel.
pub spec fn CellTotals.is_clear_both_ways(self) -> Bool {
  [@on_dots.0, @on_dots.1].all(on_dot => {
    [@halfway.0, @halfway.1, @halfway.2].all(between => {
      5 * on_dot <= 3 * between and between - on_dot >= 24 * @pixels
    })
  })
}

// The same rule in whole numbers, for vector loops. At 0, rounding decides, so ask
// `repeats_both_ways`.
pub inline fn CellTotals.leeway(self) -> i32 {
  // Within this range, nothing wraps.
  proved require @is_in_range()
  claim result == @exact_leeway()

  worst = max(@on_dots.0, @on_dots.1)
  least = min(@halfway.0, min(@halfway.1, @halfway.2))
  most = max(@halfway.0, max(@halfway.1, @halfway.2))
  min(
    3 *% least -% 5 *% worst,
    min(least -% worst -% 24 *% @pixels, @max_imbalance() *% least -% most),
  )
}

pub spec fn CellTotals.exact_leeway(self) -> Int {
  worst = max(@on_dots.0, @on_dots.1)
  least = min(@halfway.0, min(@halfway.1, @halfway.2))
  most = max(@halfway.0, max(@halfway.1, @halfway.2))
  min(3 * least - 5 * worst, min(least - worst - 24 * @pixels, @max_imbalance() * least - most))
}
