// Adds up the numbers around each cell of a grid, in 16 bits so that a vector holds many.
import cpu/simd512

const max_term = 190
const max_reach = 6

// No total can wrap, since it's of few enough numbers, and they're small enough.
claim (2 * max_reach + 1) * (2 * max_reach + 1) * max_term <= i16.max_value()

pub type Term = i16 where -max_term <= it <= max_term
pub type Reach = Size where it <= max_reach

// Drops any fraction. A number that's too large counts as the largest term.
pub inline fn term_for(value: F64) -> Term { i16(value.to_int_clamped(-max_term, max_term)) }

// The total over a square around each cell of a grid that's `width` wide, row by row. It's right
// for the cells that are `reach` in from the edges.
pub fn square_totals(terms: [Term], width: Size, reach: Reach) -> List<i16> {
  run_totals(run_totals(terms, width, reach), 1, reach)
}

// The same along one row.
pub fn row_totals(terms: [Term], reach: Reach) -> List<i16> { run_totals(terms, 1, reach) }

simd fn run_totals(values: [i16], step: Size, reach: Reach) -> List<i16> {
  simd512.enable()
  var totals = List.filled(values.size, i16(0))
  edit middle = totals[reach * step..values.size - reach * step]
  middle.copy_from(values[..middle.size])
  for i in 1..=2 * reach by 2 {
    (next, after) = (values[i * step..][..middle.size], values[(i + 1) * step..][..middle.size])
    for at in 0..middle.size { middle[at] = middle[at] +% next[at] +% after[at] }
  }

  totals
}
