// The vector operations that the hot loops are made of. Each is one instruction, or a few.

pub const lanes = 16

// Sums wrap, because testing each one would cost more than it does. Each caller says why its own
// fit.
pub type Sums = [i32; lanes]

pub const zeros: Sums = [0; lanes]

// Adds four products of neighboring bytes to each lane.
pub inline fn add_products(edit sums: Sums, a: [u8], b: [i8]) {
  require a.size >= 4 * lanes, b.size >= 4 * lanes
  claim has_products(old sums, sums, a, b)

  for k in 0..lanes {
    first = i32(a[4 * k]) * i32(b[4 * k]) + i32(a[4 * k + 1]) * i32(b[4 * k + 1])
    sums[k] = sums[k]
      +% (first + i32(a[4 * k + 2]) * i32(b[4 * k + 2]) + i32(a[4 * k + 3]) * i32(b[4 * k + 3]))
  }
}

pub spec fn has_products(before: Sums, after: Sums, a: [u8], b: [i8]) -> Bool {
  require a.size >= 4 * lanes, b.size >= 4 * lanes

  every k in 0..lanes {
    is_wrapped(
      after[k],
      before[k]
        + a[4 * k] * Int(b[4 * k])
        + a[4 * k + 1] * Int(b[4 * k + 1])
        + a[4 * k + 2] * Int(b[4 * k + 2])
        + a[4 * k + 3] * Int(b[4 * k + 3]),
    )
  }
}

pub spec fn is_wrapped(sum: Int, exact: Int) -> Bool { (sum - exact) % (1 << 32) == 0 }

pub inline fn plus(a: Sums, b: Sums) -> Sums {
  var out = zeros
  for k in 0..lanes { out[k] = a[k] +% b[k] }
  out
}

pub inline fn minus(a: Sums, b: Sums) -> Sums {
  var out = zeros
  for k in 0..lanes { out[k] = a[k] -% b[k] }
  out
}

// The even lanes of `a` and then of `b`, and their odd lanes.
inline fn unzip(a: Sums, b: Sums) -> (Sums, Sums) {
  var evens = zeros, odds = zeros
  for k in 0..lanes {
    evens[k] = if k < 8 { a[2 * k] } else { b[2 * k - 16] }
  }

  for k in 0..lanes {
    odds[k] = if k < 8 { a[2 * k + 1] } else { b[2 * k - 15] }
  }

  (evens, odds)
}

inline fn pair_sums(a: Sums, b: Sums) -> Sums {
  (evens, odds) = unzip(a, b)
  plus(evens, odds)
}

// Lane k of the first result is the total of the left half of row k, and the second has the right.
pub inline fn half_totals(rows: [Sums; lanes]) -> (Sums, Sums) {
  var sums = [zeros; 8]
  for i in 0..8 { sums[i] = pair_sums(rows[2 * i], rows[2 * i + 1]) }
  for i in 0..4 { sums[i] = pair_sums(sums[2 * i], sums[2 * i + 1]) }
  for i in 0..2 { sums[i] = pair_sums(sums[2 * i], sums[2 * i + 1]) }
  unzip(sums[0], sums[1])
}

pub inline fn transposed(rows: [Sums; lanes]) -> [Sums; lanes] {
  unzip_rows(unzip_rows(unzip_rows(unzip_rows(rows))))
}

inline fn unzip_rows(rows: [Sums; lanes]) -> [Sums; lanes] {
  var out = [zeros; lanes]
  for i in 0..8 { (out[i], out[i + 8]) = unzip(rows[2 * i], rows[2 * i + 1]) }
  out
}
