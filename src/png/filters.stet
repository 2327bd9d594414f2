// A PNG stores each byte as its difference from a guess, which is made from the bytes of the pixels
// to the left and above. Each row says which way it guesses.

// They're in the order of their numbers in a file.
pub type Filter = plain | sub | up | average | paeth

// The number of bytes from one pixel to the next, or 1 if a byte has several.
pub type Step = Int where 1 <= it <= 4

inline fn Filter.guess(self, left: u8, above: u8, corner: u8) -> u8 {
  match self {
    :plain => 0
    :sub => left
    :up => above
    :average => u8((Int(left) + above) / 2)
    :paeth => {
      (across, down) = (Int(above) - corner, Int(left) - corner)
      (to_left, to_above, to_corner) = (across.abs(), down.abs(), (across + down).abs())
      nearer = if to_above <= to_corner { above } else { corner }
      if to_left <= min(to_above, to_corner) { left } else { nearer }
    }
  }
}

pub fn Filter.apply(self, row: [u8], above: [u8], step: Step, edit out: [u8]) {
  require above.size == row.size, out.size == row.size

  for at in 0..min(step, row.size) { out[at] = row[at] -% @guess(0, above[at], 0) }
  for at in step..row.size {
    out[at] = row[at] -% @guess(row[at - step], above[at], above[at - step])
  }
}

pub fn Filter.undo(self, edit row: [u8], above: [u8], step: Step) {
  require above.size == row.size

  for at in 0..min(step, row.size) { row[at] = row[at] +% @guess(0, above[at], 0) }
  for at in step..row.size {
    row[at] = row[at] +% @guess(row[at - step], above[at], above[at - step])
  }
}
