// A halftone screen, which is the lattice that a printed photograph's dots lie on.
import vectors { Vec2 }

// A distance in pixels, with x to the right and y downward.
pub type Shift = Vec2<F64>

// The steps from a dot to its neighbors in two directions. A pattern that repeats in only one
// direction, as lines of type and hatching do, can't be written as a Screen.
pub data Screen { u: Shift, v: Shift } where is_dot_lattice(u, v)

// A printer's screen is square or close to it. A typewriter's letters repeat in two directions too,
// but their lines are at least 1.5 times as far apart as their columns.
const max_elongation = 1.3

// The cosine of 56 degrees, which lets a hexagonal screen through.
const max_cosine = 0.56

fn is_dot_lattice(u: Shift, v: Shift) -> Bool {
  (a, b) = (u.length(), v.length())
  a < max_elongation * b and b < max_elongation * a and u.dot(v).abs() < max_cosine * a * b
}

pub fn Screen.from_steps(u: Shift, v: Shift) -> Screen? {
  if is_dot_lattice(u, v) { Screen { u, v } } else { none }
}
